// The lists that the tests, the scripts and the benchmarks use. A cell has one link and 4 bytes of
// data, so it takes 16 bytes. It holds a number, which is one more than that of the cell that it
// links to, or else 0.

import ../handover { Heap, Ref, page_size }

// Puts this many new cells in front of `tail`, and returns the newest.
pub fn build_list(edit heap: Heap, cells: Int, tail: Ref? = none) -> Ref {
  first = if tail is some(cell) { number_in(heap, cell) + 1 } else { 0 }
  var head = tail
  for number in first..first + cells {
    cell = heap.allocate(1, 4)
    heap.data(cell).store_le32(0, u32(number))
    heap.set_link(cell, 0, head)
    head = cell
  }

  head else panic("the list isn't empty")
}

pub fn add_cell(edit heap: Heap, previous: Ref?) -> Ref { build_list(edit heap, 1, previous) }

// Counts a list's cells, and panics unless their numbers go down to 0 one at a time.
pub fn length(heap: Heap, head: Ref) -> Int {
  count = number_in(heap, head) + 1
  var next: Ref? = head
  for number in reverse 0..count {
    cell = next else panic("the list ends early")
    if number_in(heap, cell) != number { panic("a cell has the wrong number") }
    next = heap.link(cell, 0)
  }

  if next is not none { panic("the list goes on past 0") }
  count
}

fn number_in(heap: Heap, cell: Ref) -> Int { heap.data(cell).load_le32(0) }

// An object with no links that fills a page.
pub fn whole_page(edit heap: Heap) -> Ref { heap.allocate(0, page_size - 8) }
