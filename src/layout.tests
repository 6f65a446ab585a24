test "an object's size covers its header, links and data, in whole words" {
  expect Shape { link_count: 0, data_size: 0 }.size() == 8
  expect Shape { link_count: 1, data_size: 4 }.size() == 16
  expect Shape { link_count: 1, data_size: 5 }.size() == 24
  expect Shape { link_count: 0xffff_ffff, data_size: 0xffff_ffff }.size() == 5 * (1 << 32) + 8
}

test "an object's parts don't overlap each other or its neighbors" {
  var page = List.filled(40, u8(0))
  shape = Shape { link_count: 2, data_size: 3 }
  write_shape(edit page, 1, shape)
  write_link(edit page, 1, 0, Link(0x0a0a_0a0a))
  write_link(edit page, 1, 1, Link(0x0b0b_0b0b))
  data_at(edit page, 1).fill(12)

  expect shape_at(page, 1) == shape and link_at(page, 1, 1) == Link(0x0b0b_0b0b)
  expect page[8..27] == [2, 0, 0, 0, 3, 0, 0, 0, 10, 10, 10, 10, 11, 11, 11, 11, 12, 12, 12]
  expect page[..8].all(byte => byte == 0) and page[27..].all(byte => byte == 0)
}

test "a link can lead from any object to any other, or to itself" {
  pages = [first_page, page_number_limit - 1]
  holder = address_of(pages[each(0..2)], each(0, page_words - 2))
  target = address_of(pages[each(0..2)], each(0, 2, page_words - 2))
  expect link_to(target, holder).target(holder) == target
  expect no_link.target(holder) is none
}

test "an object's data isn't taken for links, even at the end of a page" {
  shape = Shape { link_count: u32(each(0..6)), data_size: each(0, 12) }
  var page = List.filled(page_size, u8(7)), visited = List<Link>()
  object = each(0, page_words - shape.size() / word_size)
  write_shape(edit page, object, shape)
  links = List.filled_by(shape.link_count, index => if index == 1 {
    no_link
  } else {
    Link(u32(index + 1))
  })

  var expected = copy page
  for index, link in links {
    write_link(edit page, object, u32(index), link)
    write_link(edit expected, object, u32(index), Link(u32(link) * 2))
  }

  each_link(page, object, shape, (_, link) => visited.push(link))
  expect visited[..links.size] == links and visited[links.size..].all(link => link == no_link)
  change_links(edit page, object, link => Link(u32(link) * 2))
  expect page == expected
}
