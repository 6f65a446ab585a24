// A plain version of how a heap fills its pages, which decides every count that a caller can see.
// It has no addresses or marks. Objects are known by their positions in a Graph.

import ./model { Graph }

const page_size = 4096

pub data Page { objects: List<Int>, span: Int = 1, room: Int = 0 }

// The pages are in the order that the heap got them. At most one has any room.
pub data Paging { pages: List<Page> = [] }

pub fn Paging.used(self) -> Int { @pages.sum(page => page.span) }

pub fn Paging.place(edit self, id: Int, size: Int) {
  if size > page_size {
    @pages.push(Page { objects: [id], span: size.ceil_div(page_size) })
  } else if edit @pages.first_where(page => page.room >= size) is some(page) {
    page.objects.push(id)
    page.room -= size
  } else {
    for edit page in @pages { page.room = 0 }
    @pages.push(Page { objects: [id], room: page_size - size })
  }
}

// The page that's being filled goes last.
pub fn Paging.collect(edit self, graph: Graph, kept: Set<Int>) {
  @pages.sort_by(page => page.room > 0)
  for id in @pages.take().flat_map(page => page.objects) {
    if kept.has(id) { @place(id, graph.nodes[id].size()) }
  }
}

// The ways that a send can go, in the order that they're tried.
pub type Way = smaller_side_moves | mixed_pages_stay | packed_copy

pub data Counts { copied: Int = 0, moved: Int = 0, handed_over: Int = 0 }

// `copies` has the receiver's id for each of the message's objects. Whole pages arrive first, and
// then the objects that have to be copied. The sender's objects that move are placed like new ones.
pub fn Paging.send(
  edit self,
  way: Way,
  graph: Graph,
  kept: Set<Int>,
  copies: Map<Int, Int>,
  edit receiver: Paging,
) -> Counts {
  var counts = Counts {}, to_copy = List<Int>(), to_move = List<Int>()
  for page in take @pages.take() {
    sent = page.objects.filter(id => copies.has(id))
    own = page.objects.filter(id => kept.has(id))
    moves = way is :smaller_side_moves and size_of(graph, own) < size_of(graph, sent)
    stays = not own.is_empty() and not moves
    if stays or way is :packed_copy {
      to_copy.extend(sent)
    } else if not sent.is_empty() {
      receiver.pages.push(Page { objects: sent.map(id => copies[id]), span: page.span })
      counts.handed_over += size_of(graph, sent)
    }

    if stays { @pages.push(page) } else { to_move.extend(own) }
  }

  for id in to_copy { receiver.place(copies[id], graph.nodes[id].size()) }
  for id in to_move { @place(id, graph.nodes[id].size()) }
  counts.moved = size_of(graph, to_move)
  counts.copied = size_of(graph, to_copy) + counts.moved
  counts
}

// The ways that a parcel can be received, in the order that they're tried.
pub type Taking = pages_change_owner | packed_copy

// `copies` has this heap's id for each of the parcel's objects.
pub fn Paging.receive(edit self, way: Taking, parcel: Paging, graph: Graph, copies: Map<Int, Int>) {
  for page in parcel.pages {
    match way {
      :pages_change_owner =>
        @pages.push(Page { objects: page.objects.map(id => copies[id]), span: page.span })
      :packed_copy => {
        for id in page.objects { @place(copies[id], graph.nodes[id].size()) }
      }
    }
  }
}

fn size_of(graph: Graph, ids: [Int]) -> Int { ids.sum(id => graph.nodes[id].size()) }

test "a page that's been left behind isn't filled later" {
  var paging = Paging {}
  for id, size in [4000, 5000, 96, 4000, 200, 96] { paging.place(id, size) }
  expect paging.pages.map(page => page.objects) == [[0, 2], [1], [3], [4, 5]]
  expect paging.used() == 5
}
