import ./layout { Shape, page_words }

type Node = Int where 0 <= it < 8

// Five of these fill a page, so eight nodes have links within a page and between pages.
const node_shape = Shape { link_count: 8, data_size: 776 }

fn reachable(edges: [(Node, Node)], roots: [Node]) -> Set<Node> {
  var found = Set.of(roots)
  for _ in 0..8 {
    for (from, to) in edges {
      if found.has(from) { found.add(to) }
    }
  }

  found
}

test "the marks are on just what the roots reach" (
  edges: List<(Node, Node)>,
  first_roots: List<Node>,
  later_roots: List<Node>,
) {
  var space = Space.new(2), marks = Marks.new(), agenda = Agenda.new()
  nodes = List.filled_by(8, _ => space.allocate(node_shape.size()))
  for node in nodes {
    layout.write_shape(edit space.page(node.page()), node.word(), node_shape)
  }

  for (from, to) in edges { space.set_link(nodes[from], u32(to), nodes[to]) }

  // An earlier trace mustn't leave anything behind.
  _ = marks.trace(space, nodes, edit agenda, (_, _) => {})
  marks.clear(space)

  var total = 0, links = Set<(Address, Address)>()
  for roots in [first_roots, first_roots + later_roots] {
    expected = reachable(edges, roots)
    total += marks.trace(
      space,
      roots.map(root => nodes[root]),
      edit agenda,
      (from, to) => links.add((from, to)),
    )
    expect total == expected.size * node_shape.size()
    for index, node in nodes { expect marks.has(node) == expected.has(index) }
  }

  marked = reachable(edges, first_roots + later_roots)
  expected_links =
    edges.filter(((from, to)) => marked.has(from) and nodes[from].page() != nodes[to].page())
  expect links == Set.of(expected_links.map(((from, to)) => (nodes[from], nodes[to])))
}

test "every object of a full page can be waiting at once" {
  var space = Space.new(1), marks = Marks.new(), agenda = Agenda.new()
  roots = List.filled_by(page_words, _ => space.allocate(8))
  expect marks.trace(space, roots, edit agenda, (_, _) => {}) == layout.page_size
}

test "a page can be full of links to other pages, and so can a large one" {
  link_count = each(layout.page_links, layout.page_links + 1)
  shape = Shape { link_count: u32(link_count), data_size: 0 }
  var space = Space.new(5), marks = Marks.new(), agenda = Agenda.new(), far_links = 0
  array = space.allocate(shape.size())
  layout.write_shape(edit space.page(array.page()), array.word(), shape)
  for index in 0..shape.link_count { space.set_link(array, index, space.allocate(8)) }

  size = marks.trace(space, [array], edit agenda, (_, _) => { far_links += 1 })
  expect size == shape.size() + 8 * link_count and far_links == link_count
}
