// What it means for roots to reach an object. This is all proof code, and knows nothing of marks.

import ./layout { Address }
import ./space { Space }

pub spec fn links_to(space: Space, holder: Address, target: Address) -> Bool {
  opaque

  any index in 0..space.node(holder).links.size { space.target(holder, index) == target }
}

spec data Path { objects: List<Address> }

spec fn Path.leads_to(self, space: Space, roots: [Address], object: Address) -> Bool {
  @objects.size > 0
    and roots.has(@objects[0])
    and (every i in 1..@objects.size { links_to(space, @objects[i - 1], @objects[i]) })
    and @objects[@objects.size - 1] == object
}

pub spec fn reaches(space: Space, roots: [Address], object: Address) -> Bool {
  opaque

  any path: Path { path.leads_to(space, roots, object) }
}

pub spec fn reaches_page(space: Space, roots: [Address], page: Int) -> Bool {
  opaque

  any object: Address { object.page() == page and reaches(space, roots, object) }
}

// There's an object here, and no path of links from it leads to anything but this space's objects.
// That can be false of garbage, whose targets may have been freed or sent away.
pub spec fn is_whole(space: Space, object: Address) -> Bool {
  opaque

  every other: Address {
    if reaches(space, [object], other) { space.has(other) }
  }
}

// Whether no link leads out of a set of objects.
pub spec fn is_closed(space: Space, is_member: fn(Address) -> Bool) -> Bool {
  every holder: Address {
    every target: Address {
      if is_member(holder) and links_to(space, holder, target) { is_member(target) }
    }
  }
}

// `to` has what the roots reach in `from`, with its exact contents, sharing and cycles: each object
// has a place of its own, with the same data, and links that lead to the places of its targets.
pub spec fn is_copy(
  from: Space,
  roots: [Address],
  to: Space,
  place_of: fn(Address) -> Address,
) -> Bool {
  (every object: Address {
    if reaches(from, roots, object) {
      was = from.node(object)
      now = to.node(place_of(object))
      to.has(place_of(object))
        and now.data == was.data
        and now.links.size == was.links.size
        and every index in 0..was.links.size {
          to.target(place_of(object), index)
            == if from.target(object, index) is some(target) { place_of(target) } else { none }
        }
    }
  })
    and every one: Address {
      every other: Address {
        if reaches(from, roots, one)
            and reaches(from, roots, other)
            and place_of(one) == place_of(other) {
          one == other
        }
      }
    }
}

pub proof fn reach_is_closed(space: Space, roots: [Address]) {
  claim every root in roots { reaches(space, roots, root) } by {
    prove Path { objects: [root] }.leads_to(space, roots, root)
  }

  claim every holder: Address {
    every target: Address {
      if reaches(space, roots, holder) and links_to(space, holder, target) {
        reaches(space, roots, target)
      }
    }
  } by {
    prove every path: Path {
      if path.leads_to(space, roots, holder) and links_to(space, holder, target) {
        reaches(space, roots, target)
      }
    } by {
      prove Path { objects: path.objects + [target] }.leads_to(space, roots, target)
    }
  }
}

pub proof fn reach_is_least(space: Space, roots: [Address], is_member: fn(Address) -> Bool) {
  require is_closed(space, is_member), every root in roots { is_member(root) }

  claim every object: Address {
    if reaches(space, roots, object) { is_member(object) }
  } by {
    prove every path: Path {
      if path.leads_to(space, roots, object) { is_member(object) }
    } by {
      prove every i in 0..path.objects.size { is_member(path.objects[i]) }
    }
  }
}

// What's reached depends on nothing but the links of the objects that are reached.
pub proof fn reach_is_local(before: Space, after: Space, roots: [Address]) {
  require every object: Address {
    if reaches(before, roots, object) { after.node(object).links == before.node(object).links }
  }

  claim every object: Address {
    reaches(after, roots, object) == reaches(before, roots, object)
  }

  reach_is_closed(before, roots)
  reach_is_closed(after, roots)
  reach_is_least(after, roots, object => reaches(before, roots, object))
  reach_is_least(before, roots, object => reaches(after, roots, object))
}

pub proof fn closed_set_is_whole(space: Space, is_member: fn(Address) -> Bool) {
  require is_closed(space, is_member),
    every object: Address {
      if is_member(object) { space.has(object) }
    }

  claim every object: Address {
    if is_member(object) { is_whole(space, object) }
  } by {
    reach_is_least(space, [object], is_member)
  }
}

pub proof fn whole_objects_are_closed(space: Space) {
  claim every object: Address {
    if is_whole(space, object) { space.has(object) }
  } by {
    reach_is_closed(space, [object])
  }

  claim every holder: Address {
    every target: Address {
      if is_whole(space, holder) and links_to(space, holder, target) { is_whole(space, target) }
    }
  } by {
    reach_is_closed(space, [holder])
    reach_is_least(space, [target], object => reaches(space, [holder], object))
  }
}

pub proof fn whole_roots_reach_objects(space: Space, roots: [Address]) {
  require every root in roots { is_whole(space, root) }

  claim every object: Address {
    if reaches(space, roots, object) { space.has(object) }
  }

  whole_objects_are_closed(space)
  reach_is_least(space, roots, object => is_whole(space, object))
}

// No link leads out of a copy.
pub proof fn copy_is_whole(
  from: Space,
  roots: [Address],
  to: Space,
  place_of: fn(Address) -> Address,
) {
  require is_copy(from, roots, to, place_of)

  claim every object: Address {
    if reaches(from, roots, object) { is_whole(to, place_of(object)) }
  }

  reach_is_closed(from, roots)
  prove every object: Address {
    every target: Address {
      if reaches(from, roots, object) and links_to(to, place_of(object), target) {
        any source: Address {
          links_to(from, object, source) and place_of(source) == target
        }
      }
    }
  }

  closed_set_is_whole(to, place => any object: Address {
    reaches(from, roots, object) and place_of(object) == place
  })
}

// `places` has the place of each root, and nothing else.
pub spec fn are_places(
  roots: [Address],
  places: [Address],
  place_of: fn(Address) -> Address,
) -> Bool {
  (every root in roots { places.has(place_of(root)) }) and every place in places {
    any root in roots { place_of(root) == place }
  }
}

// The roots' places reach the whole copy, and nothing else.
pub proof fn copy_is_reached(
  from: Space,
  roots: [Address],
  to: Space,
  places: [Address],
  place_of: fn(Address) -> Address,
) {
  require is_copy(from, roots, to, place_of), are_places(roots, places, place_of)

  claim every object: Address {
    if reaches(from, roots, object) { reaches(to, places, place_of(object)) }
  }

  claim every place: Address {
    if reaches(to, places, place) {
      any object: Address { reaches(from, roots, object) and place_of(object) == place }
    }
  }

  reach_is_closed(from, roots)
  reach_is_closed(to, places)

  // Each link has a copy, so each path does.
  prove every object: Address {
    every target: Address {
      if reaches(from, roots, object) and links_to(from, object, target) {
        links_to(to, place_of(object), place_of(target))
      }
    }
  }

  reach_is_least(
    from,
    roots,
    object => reaches(from, roots, object) and reaches(to, places, place_of(object)),
  )

  reach_is_least(to, places, place => any object: Address {
    reaches(from, roots, object) and place_of(object) == place
  })
}
