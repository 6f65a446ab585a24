// Large messages, for the benchmark and for test/large.stet. Each of a message's `count` objects
// has a different number from 0 up in its 4 bytes of data.

import random
import ../handover { Heap, Ref }
import ../support/lists { build_list }

pub type Shape = list | tree | tangle

pub fn Shape.build(self, edit heap: Heap, count: Int) -> Ref {
  require count > 0

  match self {
    :list => build_list(edit heap, count)
    :tree => build_tree(edit heap, 0, count) else panic("the tree isn't empty")
    :tangle => build_tangle(edit heap, count)
  }
}

fn add_node(edit heap: Heap, links: handover.Count, number: Int) -> Ref {
  node = heap.allocate(links, 4)
  heap.data(node).store_le32(0, u32(number))
  node
}

fn build_tree(edit heap: Heap, from: Int, to: Int) -> Ref? {
  if from == to { return none }
  middle = (from + to) / 2
  node = add_node(edit heap, 2, middle)

  // allow(may-not-terminate): each call has at most half of the range.
  heap.set_link(node, 0, build_tree(edit heap, from, middle))
  heap.set_link(node, 1, build_tree(edit heap, middle + 1, to))
  node
}

// A ring in a random order, with a second random link from each object. Nearly every link leads to
// another page, which is the worst case for a send.
fn build_tangle(edit heap: Heap, count: Int) -> Ref {
  var rng = random.new(1), nodes = List.filled_by(count, number => add_node(edit heap, 2, number))
  rng.shuffle(edit nodes)
  for index, node in nodes {
    heap.set_link(node, 0, nodes[(index + 1) % count])
    heap.set_link(node, 1, nodes[rng.below(count)])
  }

  nodes[0]
}

// A hash of a message's numbers and of which links to which.
pub fn fingerprint(heap: Heap, message: Ref, count: Int) -> u64 {
  var is_seen = List.filled(count, false), pending: List<Ref> = [message], hash: u64 = 0
  while pending.pop() is some(node) {
    number = heap.data(node).load_le32(0)
    hash = hash *% 1_000_003 +% u64(number)
    if replace(edit is_seen[number], true) { continue }
    for index in 0..heap.link_count(node) {
      if heap.link(node, index) is some(target) { pending.push(target) }
    }
  }

  hash
}
