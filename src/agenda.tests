import ./layout { address_of }

test "a page that's taken out of turn, again and again, is queued only once" {
  var agenda = Agenda.new()
  agenda.cover(4)
  agenda.add(address_of(3, 0))
  for word in 0..10 {
    agenda.add(address_of(2, word))
    expect agenda.take_page(2).has(word) and not agenda.has_page(2)
  }

  agenda.add(address_of(2, 0))
  expect agenda.queue.size == 2
  for number in [3, 2] {
    expect agenda.next_page() == number
    _ = agenda.take_page(number)
  }

  expect agenda.next_page() is none and agenda.queue.size == 0
}
