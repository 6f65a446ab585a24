import ./layout { address_of }

test "a sweep follows neighbors either way, and otherwise takes the page that has waited longest" {
  var agenda = Agenda.new(), sweep = Sweep.new(), order = List<PageNumber>()
  agenda.cover(12)
  agenda.add_all([7, 2, 10, 5, 3, 6, 9].map(number => address_of(PageNumber(number), 0)))
  while sweep.advance(edit agenda) {
    order.push(sweep.page)
    _ = agenda.take_page(sweep.page)
  }

  expect order == [7, 6, 5, 2, 3, 10, 9]
}
