// What's true partway through the scan of a page.

part of page_scan

// `before` is what was marked when the scan began. It marks nothing outside `bound`, if that
// `is_bounded`.
spec data Task { page: List<u8>, before: WordSet, bound: List<Bool>, is_bounded: Bool }

// `current` is the object whose links are being followed, if any is.
spec fn Task.is_right(
  self,
  scanned: SpecSet<Int>,
  reached: WordSet,
  far_links: [FarLink],
  current: Word?,
) -> Bool {
  (if @is_bounded {
    every word in 0..page_words {
      if reached.contains(word) { @before.contains(word) or @bound.get(word) == true }
    }
  })
    and (every word in 0..page_words {
      every offset: u32 {
        if scanned.has(word) and has_link(@page, word, offset) {
          is_followed(reached, far_links, word, offset)
        }
      }
    })
    and is_grouped(far_links)
    and every link in far_links {
      link.offset >= page_words
        and has_link(@page, link.holder, link.offset)
        and (scanned.has(link.holder)
          or (current is some(object)
            and link.holder == object == far_links[far_links.size - 1].holder))
    }
}

// Each marked object is in just one of these places, so none is scanned twice or forgotten.
spec fn Task.accounts_for(
  self,
  scanned: SpecSet<Int>,
  reached: WordSet,
  stack: [u16],
  current: Word?,
  next: Word?,
) -> Bool {
  (every word: Int {
    if scanned.has(word) { 0 <= word < page_words }
  })
    and (every word in stack { word < page_words })
    and (every j in 0..stack.size {
      every i in 0..j { stack[i] != stack[j] }
    })
    and every word in 0..page_words {
      Int(reached.contains(word))
        == Int(@before.contains(word))
          + Int(scanned.has(word))
          + Int(stack.has(u16(word)))
          + Int(current == word)
          + Int(next == word)
    }
}

spec fn Task.size(self, scanned: SpecSet<Int>) -> Int {
  opaque

  range_list(0, page_words)
    .sum(word => if scanned.has(word) { node_at(@page, word).size() } else { 0 })
}

// The first `count` of an object's links have been followed.
spec fn has_followed(
  page: [u8],
  reached: WordSet,
  far_links: [FarLink],
  object: Word,
  count: Int,
) -> Bool {
  every index, link in node_at(page, object).links {
    if index < count and link != no_link {
      is_followed(reached, far_links, object, link.offset(object))
    }
  }
}

proof fn finishes_object(
  task: Task,
  scanned: SpecSet<Int>,
  reached: WordSet,
  far_links: [FarLink],
  object: Word,
) {
  spec node = node_at(task.page, object)

  require not scanned.has(object),
    has_followed(task.page, reached, far_links, object, node.links.size)

  claim every offset: u32 {
    if has_link(task.page, object, offset) { is_followed(reached, far_links, object, offset) }
  }

  claim task.size(scanned.with_key(object)) == task.size(scanned) + node.size()

  sum_differs_at(
    range_list(0, page_words),
    object,
    word => if scanned.has(word) { node_at(task.page, word).size() } else { 0 },
    word => if scanned.with_key(object).has(word) { node_at(task.page, word).size() } else { 0 },
  )
}

proof fn scanned_size_is_new(task: Task, scanned: SpecSet<Int>, reached: WordSet) {
  require task.accounts_for(scanned, reached, [], none, none)

  claim size_of(task.page, reached) == size_of(task.page, task.before) + task.size(scanned)
}
