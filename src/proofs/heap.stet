// `Heap.data` lends a place, and so can't have claims. These functions have them instead.

part of handover

fn Heap.read_data(self, object: Ref) -> List<u8> {
  require @has(object)
  claim result == @space.node(object.address).data

  copy @data(object)
}

// Whatever a caller writes to an object's data, it ends as some bytes of the same size.
fn Heap.write_data(edit self, object: Ref, bytes: [u8]) {
  require @has(object)

  spec before = old self
  spec is_valid = before.is_sound() and before.holds(object)

  claim identical(@variables, before.variables)
  claim if is_valid { @is_sound() and @spares(before, except: object.address) }
  claim if is_valid {
    @space.node(object.address).data == bytes
      and @space.node(object.address).links == before.space.node(object.address).links
  }

  @data(object).copy_from(bytes)
  proof if is_valid {
    reach.whole_objects_are_closed(before.space)
    layout.data_write_spares_links(
      before.space.pages[object.address.page()].bytes,
      @space.pages[object.address.page()].bytes,
      object.address.word(),
      bytes,
    )
    space.rewriting_is_local(before.space, @space, object.address)
    keeps_sound(before, self)
  }
}

// A heap stays sound if no object is lost and no link changes.
proof fn keeps_sound(before: Heap, after: Heap) {
  require before.is_sound(), after.space.is_laid_out()
  require identical(after.variables, before.variables), identical(after.collector, before.collector)
  require every object: Address {
    if before.space.has(object) {
      after.space.has(object) and after.space.node(object).links == before.space.node(object).links
    }
  }

  claim after.is_sound()
  claim every object: Address {
    if is_whole(before.space, object) { is_whole(after.space, object) }
  }

  reach.whole_objects_are_closed(before.space)
  reach.closed_set_is_whole(after.space, object => is_whole(before.space, object))
  staying.stays_sound(before.collector.staying, before.space, after.space)
}
