import ./space { Space }

type Words = Int where 1 <= it <= 1100

test "a demand foretells exactly the pages that its objects take" (
  first: Words,
  rest: List<Words>,
) {
  var space = Space.new(100_000)
  _ = space.allocate(first * 8)
  used_before = space.used
  var demand = space.demand()
  for words in rest {
    demand.add_object(words * 8)
    _ = space.allocate(words * 8)
    expect space.used == used_before + demand.pages
  }
}
