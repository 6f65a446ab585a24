import ./layout { Shape }

// Three objects with one link each, of which the first links to the second.
fn three_objects(edit space: Space) -> List<Address> {
  shape = Shape { link_count: 1, data_size: 0 }
  objects = List.filled_by(3, _ => space.allocate(shape.size()))
  for object in objects {
    layout.write_shape(edit space.page(object.page()), object.word(), shape)
  }

  space.set_link(objects[0], 0, objects[1])
  objects
}

fn Staying.marked(self, objects: [Address]) -> List<Bool> { objects.map(each => @marks.has(each)) }

test "the marks follow the variables as they're added, changed and removed" {
  var space = Space.new(1), variables = Variables.new(), staying = Staying.new()
  var agenda = Agenda.new()
  objects = three_objects(edit space)
  first = variables.add(objects[0])
  staying.update(space, variables, edit agenda)
  expect staying.marked(objects) == [true, true, false]

  second = variables.add(objects[2])
  staying.update(space, variables, edit agenda)
  expect staying.marked(objects) == [true, true, true]

  variables.get(first) = objects[1]
  staying.update(space, variables, edit agenda)
  expect staying.marked(objects) == [false, true, true]

  variables.remove(second)
  staying.update(space, variables, edit agenda)
  expect staying.marked(objects) == [false, true, false]
}

test "a variable's new object is traced to the end, whether or not it leads to the old one" {
  var space = Space.new(3), variables = Variables.new(), staying = Staying.new()
  var agenda = Agenda.new()
  older = three_objects(edit space)
  slot = variables.add(older[0])
  staying.update(space, variables, edit agenda)

  // The newer objects are on the same page, or on one that has no marks.
  if each(true, false) { _ = space.allocate(layout.page_size) }
  newer = three_objects(edit space)
  (target, expected) =
    each((0, [true, true, false]), (1, [false, true, false]), (2, [false, false, true]))
  space.set_link(newer[1], 0, older[target])
  variables.get(slot) = newer[0]
  staying.update(space, variables, edit agenda)
  expect staying.marked(older) == expected and staying.marked(newer) == [true, true, false]
}

test "only a write to a marked object's link has the marks made again" {
  var space = Space.new(1), variables = Variables.new(), staying = Staying.new()
  var agenda = Agenda.new()
  objects = three_objects(edit space)
  _ = variables.add(objects[0])
  staying.update(space, variables, edit agenda)

  space.set_link(objects[2], 0, objects[0])
  staying.note_write(objects[2], proof_only(space))
  expect not staying.is_stale

  space.set_link(objects[0], 0, objects[2])
  staying.note_write(objects[0], proof_only(space))
  staying.update(space, variables, edit agenda)
  expect staying.marked(objects) == [true, false, true] and not staying.is_stale
}
