// A heap in which an example builds two lists, whether it goes on to send or to receive. Its cells
// are a message or garbage, and its entries are what it keeps.

import ../handover { Count, Heap, Ref, Variable }
import ../support/lists { add_cell, build_list }

pub const ample = 10_000

pub data ListHeap {
  heap: Heap = Heap.new(1, ample),
  newest_cell: Ref? = none,
  cache: Variable? = none,
}

pub fn ListHeap.add_cells(edit self, count: Int) {
  @newest_cell = build_list(edit @heap, count, @newest_cell)
}

// One variable holds the newest entry.
pub fn ListHeap.add_entries(edit self, count: Int) {
  for _ in 0..count {
    if @cache is some(variable) {
      @heap.set(variable, add_cell(edit @heap, @heap.get(variable)))
    } else {
      @cache = @heap.keep(add_cell(edit @heap, none))
    }
  }
}

// Makes some cells and then an entry, over and over.
pub fn ListHeap.add_rounds(edit self, rounds: Int, cells: Int) {
  for _ in 0..rounds {
    @add_cells(cells)
    @add_entries(1)
  }
}

pub fn ListHeap.add_garbage(edit self, bytes: Count) { _ = @heap.allocate(0, bytes) }

pub fn ListHeap.message(self) -> Ref { @newest_cell else panic("there's a cell") }

pub fn ListHeap.newest_entry(self) -> Ref { @heap.get(@cache else panic("there's an entry")) }

// Each of its 1,000 pages has one cell.
pub fn scattered_sender() -> ListHeap {
  var sender = ListHeap {}
  for _ in 0..1000 {
    sender.add_cells(1)
    sender.add_garbage(4072)
  }

  sender
}
