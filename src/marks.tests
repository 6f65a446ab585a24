import ./layout { Shape }

type Node = Int where 0 <= it < 8

// Five of these fill a page, so eight nodes have both near and far links.
const node_shape = Shape { link_count: 8, data_size: 776 }

fn reachable(edges: [(Node, Node)], roots: [Node]) -> Set<Node> {
  var found = Set.of(roots)
  for _ in 0..8 {
    for (from, to) in edges {
      if found.has(from) { found.add(to) }
    }
  }

  found
}

test "the marks are on just what the roots reach" (
  edges: List<(Node, Node)>,
  first_roots: List<Node>,
  later_roots: List<Node>,
) {
  var space = Space.new(2), marks = Marks.new()
  nodes = List.filled_by(8, _ => space.allocate(node_shape.size()))
  for node in nodes {
    layout.write_shape(edit space.page(node.page()), node.word(), node_shape)
  }

  for (from, to) in edges {
    holder = nodes[from].page()
    link = layout.link_to(nodes[to], holder)
    layout.write_link(edit space.page(holder), nodes[from].word(), u32(to), link)
  }

  // An earlier trace mustn't leave anything behind.
  _ = marks.trace(space, nodes)
  marks.clear(space)

  var total = 0
  for roots in [first_roots, first_roots + later_roots] {
    expected = reachable(edges, roots)
    total += marks.trace(space, roots.map(root => nodes[root]))
    expect total == expected.size * node_shape.size()
    for index, node in nodes { expect marks.has(node) == expected.has(index) }
  }

  marked = reachable(edges, first_roots + later_roots)
  for index, node in nodes {
    links_far = edges.any(((from, to)) => from == index and nodes[to].page() != node.page())
    is_listed = marks.with_far_links(node.page()).has(node.word())
    expect is_listed == (marked.has(index) and links_far)
  }
}

test "every object of a full page can be waiting at once" {
  var space = Space.new(1), marks = Marks.new()
  roots = List.filled_by(page_words, _ => space.allocate(8))
  expect marks.trace(space, roots) == layout.page_size
}
