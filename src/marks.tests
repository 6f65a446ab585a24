import ./layout { Shape, page_words }

type Node = Int where 0 <= it < 8

// Five of these fill a page, so eight nodes have links within a page and between pages.
const node_shape = Shape { link_count: 8, data_size: 776 }

fn reachable(edges: [(Node, Node)], roots: [Node]) -> Set<Node> {
  var found = Set.of(roots)
  for _ in 0..8 {
    for (from, to) in edges {
      if found.has(from) { found.add(to) }
    }
  }

  found
}

test "the marks are on just what the roots reach" (
  edges: List<(Node, Node)>,
  first_roots: List<Node>,
  later_roots: List<Node>,
) {
  var space = Space.new(2), marks = Marks.new(), agenda = Agenda.new()
  nodes = List.filled_by(8, _ => space.allocate(node_shape.size()))
  for node in nodes {
    layout.write_shape(edit space.page(node.page()), node.word(), node_shape)
  }

  for (from, to) in edges { space.set_link(nodes[from], u32(to), nodes[to]) }

  // An earlier trace mustn't leave anything behind.
  marks.trace(space, nodes, edit agenda)
  marks.clear(space)

  inside = nodes[each(0, 7)].page()
  is_page_inside = List.filled_by(inside + 1, number => number == inside)
  var total = 0, border = Border.new(is_page_inside)
  for roots in [first_roots, first_roots + later_roots] {
    expected = reachable(edges, roots)
    total += marks.trace_with_border(
      space,
      roots.map(root => nodes[root]),
      edit agenda,
      edit border,
    )
    expect total == expected.size * node_shape.size()
    for index, node in nodes { expect marks.has(node) == expected.has(index) }
  }

  marked = reachable(edges, first_roots + later_roots)
  crossing = edges.filter(((from, to)) => {
    marked.has(from) and nodes[from].page() != inside and nodes[to].page() == inside
  })

  holders = Set.of(crossing.map(((from, _)) => nodes[from]))
  expect Set.of(border.objects) == holders and border.objects.size == holders.size
}

test "every object of a full page can be waiting at once" {
  var space = Space.new(1), marks = Marks.new(), agenda = Agenda.new()
  roots = List.filled_by(page_words, _ => space.allocate(8))
  var border = Border.around_nothing()
  expect marks.trace_with_border(space, roots, edit agenda, edit border) == layout.page_size
}

test "a page can be full of links to other pages, and so can a large one" {
  link_count = each(layout.page_links, layout.page_links + 1)
  shape = Shape { link_count: u32(link_count), data_size: 0 }
  var space = Space.new(5), marks = Marks.new(), agenda = Agenda.new()
  array = space.allocate(shape.size())
  layout.write_shape(edit space.page(array.page()), array.word(), shape)
  for index in 0..shape.link_count { space.set_link(array, index, space.allocate(8)) }

  is_page_inside = List.filled_by(space.pages.size, number => number != array.page())
  var border = Border.new(is_page_inside)
  size = marks.trace_with_border(space, [array], edit agenda, edit border)
  expect size == shape.size() + 8 * link_count and border.objects == [array]
}
