// Two devices that each keep their own copy of a document, and a translator between them.

import lenses { Edit, Lens, Location, Removal, Step, Translator, Value, apply, at, get }

pub data Devices {
  lens: Lens,
  translator: Translator,
  older: Value,
  newer: Value,
  // Whether the translator is saved and loaded before every edit or batch.
  restarts: Bool = false,
}

pub fn Devices.new(steps: List<Step>, document: Str, id_field: Str? = none) -> Devices {
  lens = if id_field is some(name) { Lens.new(steps, name) } else { Lens.new(steps) }
  newer = Value.parse(document)
  Devices { lens, translator: Translator.from_new(lens, newer), older: lens.old_view(newer), newer }
}

// The test is run both ways.
pub fn Devices.with_or_without_restarts(take self) -> Devices {
  Devices { ..self, restarts: each(true, false) }
}

// Makes an edit on the old device, and returns what was sent to the new one.
pub fn Devices.edit_old(edit self, change: Edit) -> ignorable List<Edit> {
  if @restarts { @restart() }
  sent = @translator.forward(change)
  apply(edit @older, change)
  for each_edit in sent { apply(edit @newer, each_edit) }
  @expect_in_step()
  sent
}

// The old program may send an edit itself, a rewrite of the whole document, or a batch, in which a
// move is a cut and a paste.
pub type Way = itself | rewrite | batch

pub const single_edit_ways: List<Way> = [:itself, :rewrite]

pub fn Devices.edit_old_as(edit self, way: Way, change: Edit) -> ignorable List<Edit> {
  match way {
    :itself => @edit_old(change)
    :rewrite => {
      var rewritten = copy @older
      apply(edit rewritten, change)
      @edit_old(:set([], rewritten))
    }
    :batch => {
      :move(origin, destination) = change else return @batch_old([change])
      value = copy get(@older, origin) else panic("there's a value to move")
      @batch_old([Edit.remove(origin), :insert(destination, value)])
    }
  }
}

pub fn Devices.drag(edit self, way: Way, origin: Location, destination: Location) {
  @edit_old_as(way, :move(origin, destination))
}

pub fn Devices.restart(edit self) { @translator = Translator.load(@lens, @translator.save()) }

pub fn Devices.edit_new(edit self, change: Edit) -> ignorable List<Edit> {
  if @restarts { @restart() }
  sent = @translator.backward(change)
  apply(edit @newer, change)
  for each_edit in sent { apply(edit @older, each_edit) }
  @expect_in_step()
  sent
}

pub fn Devices.batch_old(edit self, changes: [Edit]) -> ignorable List<Edit> {
  if @restarts { @restart() }
  sent = @translator.forward_batch(changes)
  for change in changes { apply(edit @older, change) }
  for each_edit in sent { apply(edit @newer, each_edit) }
  @expect_in_step()
  sent
}

pub fn Devices.batch_new(edit self, changes: [Edit]) -> ignorable List<Edit> {
  if @restarts { @restart() }
  sent = @translator.backward_batch(changes)
  for change in changes { apply(edit @newer, change) }
  for each_edit in sent { apply(edit @older, each_edit) }
  @expect_in_step()
  sent
}

pub fn Devices.expect_in_step(self) {
  expect @older == @lens.old_view(@newer)
  expect @translator.old_document() == @older and @translator.new_document() == @newer
}

// Checks the new document, and how many removals are remembered.
pub fn Devices.expect_new(self, document: Str, removals: Int) {
  expect @newer.json() == Value.parse(document).json()
  expect @translator.removals().size == removals
}

// They may be in any order.
pub fn Devices.expect_removals(self, expected: [Removal]) {
  removals = @translator.removals()
  expect removals.size == expected.size and removals.all(kept => expected.has(kept))
}

pub fn Devices.expect_unchanged(self, before: Devices) {
  @expect_in_step()
  expect @translator.save() == before.translator.save()
}

pub fn set(path: Str, source: Str) -> Edit { :set(at(path), Value.parse(source)) }

pub fn insert(path: Str, source: Str) -> Edit { :insert(at(path), Value.parse(source)) }

pub fn remove(path: Str) -> Edit { :remove(at(path)) }

pub fn move(origin: Str, destination: Str) -> Edit { :move(at(origin), at(destination)) }
