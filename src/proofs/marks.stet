// What's true partway through a trace, and how a page's offsets relate to addresses.

part of marks

// A trace that began with the marks `start` has made up nothing, and forgotten nothing.
spec fn Marks.is_midway(
  self,
  space: Space,
  roots: [Address],
  start: Marks,
  agenda: Agenda,
  border: Border,
) -> Bool {
  opaque

  can_trace(space, roots)
    and (every object: Address {
      if start.contains(object) { @contains(object) }
    })
    and (every object: Address {
      if @has_gained(start, object) or agenda.contains(object) { reaches(space, roots, object) }
    })
    and (every root in roots { @contains(root) or agenda.contains(root) })
    and (every holder: Address {
      every target: Address {
        if @has_gained(start, holder) and links_to(space, holder, target) {
          @contains(target) or agenda.contains(target)
        }
      }
    })
    and @has_listed(space, start, border)
}

proof fn offsets_are_addresses(space: Space, number: PageNumber) {
  require number < space.pages.size

  spec page = space.pages[number].bytes

  claim every word in 0..page_words {
    every offset: u32 {
      has_link(page, word, offset)
        == links_to(space, address_of(number, word), at_offset(number, offset))
    }
  } by {
    prove space.node(address_of(number, word)) == node_at(page, word)
    prove every link in node_at(page, word).links {
      if link != no_link {
        link.target(address_of(number, word)) == at_offset(number, link.offset(word))
      }
    } by {
      if link != no_link {
        layout.offset_agrees_with_target(link, address_of(number, word))
      }
    }
  }

  claim every holder: Address {
    every target: Address {
      if holder.page() == number and links_to(space, holder, target) {
        has_link(page, holder.word(), offset_of(number, target))
          and at_offset(number, offset_of(number, target)) == target
      }
    }
  }
}

spec fn offset_of(page: PageNumber, target: Address) -> u32 {
  u32(target) -% u32(address_of(page, 0))
}
