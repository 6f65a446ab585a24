// Why a collection visits the pages in the order that src/plan.stet gives.

part of collection

proof fn marks_give_order(marks: Marks, from: Space, roots: [Address]) {
  require marks.covers(from),
    every object: Address { marks.contains(object) == reaches(from, roots, object) }

  spec open = from.open_number()
  spec closed = from.occupied.filter(number => fate_in_collection(marks, open, number) is :leaves)
  spec rest = from.occupied.filter(number => fate_in_collection(marks, open, number) is :stays)

  claim closed + rest == plan.packing_order(from, roots)

  prove every number in from.occupied {
    marks.has_any_on(number) == reaches_page(from, roots, number)
  }

  filter_same(
    from.occupied,
    number => fate_in_collection(marks, open, number) is :leaves,
    number => reaches_page(from, roots, number) and number != open,
  )
  prove are_distinct(rest)
  prove rest.size <= 1 by {
    if rest.size > 1 { prove rest[0] == rest[1] }
  }

  if open is some(last) and reaches_page(from, roots, last) {
    prove from.occupied.has(last) and rest.has(last)
    prove rest == [last]
  } else {
    prove rest.size == 0
  }
}
