// Hidden data stays with the object that it was written in, whatever a rewrite does around it.
//
// Each object has an id and a label of its own. The random steps may do anything to the id, but
// they never name the label, so it tells which object is which in the new document.

import lenses { Edit, Lens, Location, Misfit, Segment, Selector, Step, Value }
import lenses { add, apply, at, convert, get, nest, wrap }
import random { Rng }
import ../../core/generators { pick }
import ../models/hidden { Hidden, hidden_data }
import ../support/authors { Author }
import ../support/devices { Devices }
import ../support/documents { locations, value_at }
import ../support/secrets { remembered, with_secrets }

// One is added before the random steps, and the other after them.
const note_fields: List<Text> = ["early", "late"]

type Story {
  rng: Rng,
  // The random steps may convert the number 1, so no id is that.
  serial: Int = 1,
  // The note that was last written in each object, by its label.
  notes: Map<Text, Value> = Map(),
  // Whether an item may move to any list, and not just to one with the same steps.
  moves_anywhere: Bool = false,
}

fn Story.next_number(edit self) -> Value {
  @serial += 1
  Value.of_int(@serial)
}

fn Story.object(edit self, depth: Int) -> Value {
  var fields: Map<Text, Value> = Map.of_pairs([("id", @next_number())])
  if depth > 0 {
    fields["a"] = Value.of_items(List.filled_by(depth - 1 + @rng.below(2), _ => @object(depth - 1)))
    fields["b"] = @object(depth - 1)
    fields["c"] = if @rng.below(3) == 0 { :text("y") } else { @object(0) }
  }

  Value.of_fields(fields)
}

// Gives every object in a value an id and a label that have never been used.
fn Story.renewed(edit self, take value: Value) -> Value {
  for location in objects_in(value) {
    number = @next_number()
    for name in ["id", "label"] { apply(edit value, :set(field_at(location, name), number)) }
  }

  value
}

fn Story.start(edit self, seed: u64) -> Devices {
  var author = Author.new(seed)
  unlabeled = @object(3)
  reshaping = author.steps(unlabeled, reach: 1 + @rng.below(20))
  older = @renewed(unlabeled)
  steps = everywhere(add("early"), older)
    + reshaping
    + everywhere(add("late"), Lens.new(reshaping).upgrade(older))

  Devices.new(steps, Lens.new(steps).upgrade(older).json())
}

// The deepest objects come first, so that the step never applies to what it has made.
fn everywhere(step: Step, document: Value) -> List<Step> {
  deepest = objects_in(document).map(location => location.size).max() else 0
  List.filled_by(deepest + 1, height => {
    Step { ..step, scope: List.filled(deepest - height, Selector.every_child) }
  })
}

fn objects_in(value: Value) -> List<Location> {
  locations(value).filter(location => get(value, location) is :object(_))
}

fn field_at(object: Location, name: Str) -> Location { object + [Segment.field(name)] }

fn labels_in(document: Value) -> List<(Location, Text)> {
  objects_in(document).filter_map(location => {
    (location, (try get(document, field_at(location, "label"))).json())
  })
}

// The new side writes another note in every object.
fn Story.write_notes(edit self, edit devices: Devices) {
  var document = copy devices.newer
  for (location, label) in labels_in(devices.newer) {
    note = Value.text("note {@next_number()}.")
    for name in note_fields { apply(edit document, :set(field_at(location, name), note)) }
    @notes[label] = note
  }

  expect devices.edit_new(:set([], document)).is_empty()
}

// Chooses a part of the old document, and returns it with several changes.
fn Story.next_rewrite(edit self, older: Value) -> (Location, Value) {
  location = if @rng.below(2) == 0 { [] } else { pick(edit @rng, locations(older)) }
  var part = value_at(older, location)
  for _ in 0..=@rng.below(6) { @rework(location, edit part) }
  (location, part)
}

// Makes one of the changes that an old program might make before it rewrites the part at `base`.
fn Story.rework(edit self, base: Location, edit part: Value) {
  if @rng.below(3) == 0 { @replace_an_object(base, edit part) } else { @change_an_item(edit part) }
}

// The newcomer looks just like the object that it replaces, and may take over its lists' items.
fn Story.replace_an_object(edit self, base: Location, edit part: Value) {
  objects = objects_in(part).filter(location => not (base + location).is_empty())
  if objects.is_empty() { return }

  object = pick(edit @rng, objects)
  replaced = value_at(part, object)
  apply(edit part, :set(object, @renewed(replaced)))
  if @rng.below(2) == 0 and get(replaced, at("a")) is some(items) {
    apply(edit part, :set(field_at(object, "a"), items))
  }
}

fn Story.change_an_item(edit self, edit part: Value) {
  items = locations(part).filter(location => location.last() is :item(_))
  if items.is_empty() { return }

  item = pick(edit @rng, items)
  value = value_at(part, item)
  match @rng.below(6) {
    0 => apply(edit part, :remove(item))
    1 => apply(edit part, :insert(item, @renewed(value)))
    2 => apply(edit part, :set(field_at(item, "title"), @next_number()))
    else => {
      apply(edit part, :remove(item))
      fronts = locations(part).map(list => list + [Segment.item(0)])
      places = fronts.filter(place => if @moves_anywhere {
        get(part, place[..place.size - 1]) is :list(_)
      } else {
        pattern_of(place) == pattern_of(item)
      })

      apply(edit part, :insert(pick(edit @rng, places), value))
    }
  }
}

// No step can tell one index from another, so places with one pattern have the same steps.
fn pattern_of(location: [Segment]) -> Location {
  location.map(segment => if segment is :item(_) { Segment.item(0) } else { segment })
}

// Every object has its own latest note, and a newcomer has none.
fn Story.expect_own_notes(self, devices: Devices) {
  for (location, label) in labels_in(devices.newer) {
    for name in note_fields {
      expect get(devices.newer, field_at(location, name)) == @notes.get(label)
    }
  }
}

// An object's note is remembered just if the object has gone.
fn Story.expect_remembered(self, before: Value, devices: Devices) {
  memory = remembered(devices.translator.removals())
  remaining = labels_in(devices.newer).map(((_, label)) => label)
  for (_, label) in labels_in(before) {
    expect memory.contains(@notes[label].json()) == not remaining.has(label)
  }
}

test "each object keeps its own hidden data through a rewrite and its undo" (seed: u64) {
  set_time_limit(120s)
  var story = Story { rng: random.new(seed) }, devices = story.start(seed)
  for _ in 0..3 {
    devices.translator.forget_removals()
    story.write_notes(edit devices)
    before = copy devices.newer

    (location, part) = story.next_rewrite(devices.older)
    original = value_at(devices.older, location)
    devices.edit_old(:set(location, part))
    story.expect_own_notes(devices)
    story.expect_remembered(before, devices)

    story.write_notes(edit devices)
    devices.edit_old(:set(location, original))
    story.expect_own_notes(devices)
  }
}

test "each object keeps its own hidden data when a rewrite moves items to other depths" (
  seed: u64,
) {
  set_time_limit(120s)
  var story = Story { rng: random.new(seed), moves_anywhere: true }, author = Author.new(seed)
  unlabeled = story.object(3)
  older = story.renewed(unlabeled)
  var rewritten = copy older
  for _ in 0..=story.rng.below(6) { story.rework([], edit rewritten) }

  // The steps have to fit the document both before and after the rewrite.
  var reshaping = List<Step>(), upgraded: List<Value> = [older, rewritten]
  for step in author.steps(unlabeled, reach: 1 + story.rng.below(20)) {
    upgraded = upgraded.map(document => Lens.new([step]).upgrade(document)) catch _ { continue }
    reshaping.push(step)
  }

  steps = everywhere(add("early"), Value.of_items([older, rewritten]))
    + reshaping
    + everywhere(add("late"), Value.of_items(upgraded))

  var devices = Devices.new(steps, Lens.new(steps).upgrade(older).json())
  for document in [rewritten, older] {
    story.write_notes(edit devices)
    devices.edit_old(:set([], document))
    story.expect_own_notes(devices)
  }
}

test "what was deleted from an object only comes back to it, whichever side has rewritten since" (
  seed: u64,
) {
  set_time_limit(120s)
  var story = Story { rng: random.new(seed) }, devices = story.start(seed)
  story.write_notes(edit devices)
  location = pick(edit story.rng, objects_in(devices.older)[1..])
  deleted = value_at(devices.older, location)
  var rewritten = copy devices.older
  apply(edit rewritten, :remove(location))
  _ = devices.lens.upgrade(rewritten) catch _ { return }  // A plunge's host can't be deleted.
  devices.edit_old(:remove(location))

  // The rewrite gives other ids to the whole document, and to the nearest few objects around it.
  holders = objects_in(devices.older).filter(other => {
    other.size < location.size and location[..other.size] == other
  })

  replaced = holders.last_items(story.rng.below(holders.size))
  for holder in holders[..1] + replaced {
    apply(edit rewritten, :set(field_at(holder, "id"), story.next_number()))
  }

  if story.rng.below(2) == 0 {
    devices.edit_old(:set([], rewritten))
  } else {
    devices.edit_new(:set([], devices.lens.upgrade(rewritten)))
  }

  devices.edit_old(:insert(location, deleted))
  document = devices.newer.json()
  for (_, label) in labels_in(deleted) {
    expect document.contains(story.notes[label].json()) == replaced.is_empty()
  }
}

// The same goes for the other kinds of hidden data.

// Every object hides one kind of data before the random steps, and another after them.
fn Story.start_with_any_kinds(edit self, seed: u64) -> Devices {
  var author = Author.new(seed)
  unlabeled = @object(3)
  reshaping = author.steps(unlabeled, reach: 1 + @rng.below(20))
  var older = @renewed(unlabeled)
  for object in objects_in(older) {
    for name in note_fields { apply(edit older, :set(field_at(object, name), :bool(true))) }
  }

  steps = everywhere(@hiding_step("early"), older)
    + reshaping
    + everywhere(@hiding_step("late"), Lens.new(reshaping).upgrade(older))

  Devices.new(steps, Lens.new(steps).upgrade(older).json()) catch Misfit(_) {
    // A random step's `*` may lead to a nest's host, which it wasn't chosen to fit.
    @start_with_any_kinds(seed +% 1)
  }
}

fn Story.hiding_step(edit self, field: Str) -> Step {
  match @rng.below(3) {
    0 => wrap(field, blank: :null)
    1 => nest([field], "{field} host")
    else =>
      convert(field, [(Value.bool(true), Value.text("plain")), (:bool(true), :text("special"))])
  }
}

// Names each owner by the label of the object that it's in, and the way from there.
fn hidden_by_label(devices: Devices) -> List<(Value, Hidden)> {
  hidden_data(devices.lens.steps, devices.newer).map(hidden => {
    var object = copy hidden.owner
    while get(devices.older, object) is not :object(_) { _ = object.pop() }
    label = value_at(devices.older, field_at(object, "label"))
    (label, Hidden { ..hidden, owner: hidden.owner[object.size..] })
  })
}

// The new side hides fresh secrets everywhere, and then the old side rewrites a part. An object has
// to end up with just the hidden data that it had, and a newcomer with just what an upgrade gives
// it.
fn Story.check_rewrite(edit self, edit devices: Devices, location: Location, part: Value) {
  filled = with_secrets(edit @rng, devices.lens.steps, devices.older)
  expect devices.edit_new(:set([], filled)).is_empty()
  known = labels_in(devices.older).map(((_, label)) => label)
  before = hidden_by_label(devices)

  devices.edit_old(:set(location, part))
  remaining = labels_in(devices.older).map(((_, label)) => label)
  upgraded = Devices { ..devices, newer: devices.lens.upgrade(devices.older) }
  expected = before.filter(((label, _)) => remaining.has(label.json()))
    + hidden_by_label(upgraded).filter(((label, _)) => not known.has(label.json()))

  found = hidden_by_label(devices)
  expect expected.filter(each_one => not found.has(each_one)) == []
  expect found.size == expected.size
}

test "each object keeps its later items, its host's other fields and its converted values" (
  seed: u64,
) {
  set_time_limit(120s)
  var story = Story { rng: random.new(seed) }, devices = story.start_with_any_kinds(seed)
  for _ in 0..2 {
    (location, part) = story.next_rewrite(devices.older)
    story.check_rewrite(edit devices, location, part)
  }
}

// And for batches, whichever edits they use.

// Adds edits that turn `was`, which is at `location`, into `now`, as some program might.
fn Story.route(edit self, location: Location, was: Value, now: Value, edit changes: List<Edit>) {
  if was == now { return }

  match (was, now, @rng.below(8)) {
    (_, _, 0) if not location.is_empty() =>
      changes.extend([Edit.remove(location), :insert(location, now)])
    (:object(ours), :object(theirs), 2..=7) => {
      for name, _ in ours {
        if not theirs.has(name) { changes.push(:remove(field_at(location, name))) }
      }

      for name, value in theirs {
        if ours.get(name) is some(earlier) {
          @route(field_at(location, name), earlier, value, edit changes)
        } else {
          changes.push(:insert(field_at(location, name), value))
        }
      }
    }

    // Each item is overwritten by the one that should be in its place.
    (:list(ours), :list(theirs), 2..=7) => {
      for index, value in theirs {
        item = location[..] + [Segment.item(index)]
        if ours.get(index) is some(earlier) {
          @route(item, earlier, value, edit changes)
        } else {
          changes.push(:insert(item, value))
        }
      }

      for index in reverse theirs.size..ours.size {
        changes.push(:remove(location[..] + [Segment.item(index)]))
      }
    }
    else => changes.push(:set(location, now))
  }
}

test "each object that's still there keeps its own hidden data, whichever edits a batch uses" (
  seed: u64,
) {
  set_time_limit(120s)
  var story = Story { rng: random.new(seed) }, devices = story.start(seed)
  for _ in 0..2 {
    story.write_notes(edit devices)
    known = labels_in(devices.older).map(((_, label)) => label)
    var rewritten = copy devices.older, changes = List<Edit>()
    for _ in 0..=story.rng.below(6) { story.rework([], edit rewritten) }
    story.route([], devices.older, rewritten, edit changes)
    devices.batch_old(changes)

    // A newcomer that overwrites an object field by field may be taken for it.
    for (location, label) in labels_in(devices.newer) {
      for name in note_fields {
        expect not known.has(label)
          or get(devices.newer, field_at(location, name)) == story.notes[label]
      }
    }

    everything = devices.newer.json() + remembered(devices.translator.removals())
    expect known.all(label => everything.contains(story.notes[label].json()))
  }
}
