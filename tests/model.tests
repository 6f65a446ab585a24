// A plain version of a heap, written from the spec. It has no pages and never frees anything, and
// a send is a deep copy. An object is known by its position in `nodes`.

pub data Node { links: List<Int?>, bytes: List<u8> }

// The size that README.md gives for an object.
pub fn Node.size(self) -> Int { (8 + 4 * @links.size + @bytes.size + 7) / 8 * 8 }

pub data Graph { nodes: List<Node> = [] }

pub fn Graph.allocate(edit self, links: Int, take bytes: List<u8>) -> Int {
  @nodes.push(Node { links: List<Int?>.filled(links, none), bytes })
  @nodes.size - 1
}

pub fn Graph.reachable(self, roots: [Int]) -> Set<Int> {
  var found = Set<Int>(), pending = copy roots
  while pending.pop() is some(id) {
    if found.has(id) { continue }
    found.add(id)
    pending.extend(@nodes[id].links.filter_map(link => link))
  }

  found
}

// Returns the receiver's id for each object that the messages reach.
pub fn Graph.send(self, messages: [Int], edit receiver: Graph) -> Map<Int, Int> {
  var copies = Map<Int, Int>()
  for id in @reachable(messages) {
    copies[id] = receiver.allocate(@nodes[id].links.size, @nodes[id].bytes)
  }

  for id, duplicate in copies {
    receiver.nodes[duplicate].links = @nodes[id].links.map(link => link.map(to => copies[to]))
  }

  copies
}

test "a deep copy keeps cycles and sharing, and leaves out what isn't reached" {
  sender = Graph {
    nodes: [
      Node { links: [1], bytes: [7] },
      Node { links: [2, none, 2], bytes: [8] },
      Node { links: [1], bytes: [9] },
    ],
  }

  var receiver = Graph {}
  expect sender.send([1], edit receiver) == Map.of_pairs([(1, 0), (2, 1)])
  expect receiver.nodes
    == [Node { links: [1, none, 1], bytes: [8] }, Node { links: [0], bytes: [9] }]
}
