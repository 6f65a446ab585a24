// The order in which a trace scans the pages that have objects waiting.
//
// From each page it goes on to a neighbor if it can. Data that was built in one go is then read in
// one sweep, up or down, which is several times faster than following its links.

import ./agenda { Agenda }
import ./layout { Address, PageNumber }
import ./page_scan { Direction }

pub type Sweep { pub readonly page: PageNumber, pub readonly direction: Direction }

// This starts among the reserved numbers, so its first page is the first in the agenda's queue.
pub fn Sweep.new() -> Sweep { Sweep { page: 0, direction: :up } }

// Goes on to a page that has objects waiting. Returns false if none has.
pub inline fn Sweep.advance(edit self, edit agenda: Agenda) -> Bool {
  claim every object: Address { agenda.contains(object) == (old agenda).contains(object) }
  claim if not result { agenda.is_empty() }

  if not agenda.has_page(@page + @direction.step) { @direction = @direction.opposite() }
  if agenda.has_page(@page + @direction.step) { @page += @direction.step }
  if agenda.has_page(@page) { return true }

  @page = agenda.next_page() else return false
  @direction = :up
  true
}
