// An object depends on its own bytes and no others.

part of layout

// An object is the same wherever its bytes are.
pub proof fn same_bytes_same_node(page: [u8], object: Word, other_page: [u8], other: Word) {
  spec size = node_at(page, object).size()

  require end_of(page, object) <= page.size, other * word_size + size <= other_page.size
  require every at in 0..size {
    other_page[other * word_size + at] == page[object * word_size + at]
  }

  claim node_at(other_page, other) == node_at(page, object)
}

pub proof fn write_spares_node(before: [u8], after: [u8], from: Int, to: Int, object: Word) {
  require is_same_outside(before, after, from, to), end_of(before, object) <= before.size
  require end_of(before, object) <= from or to <= object * word_size

  claim node_at(after, object) == node_at(before, object)
}

pub proof fn data_write_spares_links(before: [u8], after: [u8], object: Word, bytes: [u8]) {
  spec was = node_at(before, object)
  spec start = object * 8 + 8 + 4 * was.links.size

  require bytes.size == was.data.size, start + bytes.size <= before.size
  require is_same_outside(before, after, start, start + bytes.size),
    after[start..start + bytes.size] == bytes

  claim is_rewritten(before, after, object)
  claim node_at(after, object).links == was.links and node_at(after, object).data == bytes
}
