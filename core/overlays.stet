// Makes edits on top of a document without changing or copying it, and keeps track of where each
// value came from. It only holds what the edits touched.

import ./edits { BadLocation, Edit, Location, Segment, describe, get, parent_of }
import ./matching { id_of }
import ./placed { Placed }
import ./values { Value }

// The edit at this index of a batch, counting from 0, has a bad location.
pub data BadEdit { index: Size, location: Location }

pub BadEdit is Shown {
  fn text(self) -> Text { "edit {@index} can't be made at {describe(@location)}" }
}

// One value, with the edits that have been made inside it.
pub type Overlay {
  // Where it was in the document, unless an edit wrote it.
  pub readonly origin: Location?,
  // What it held there, or what was written.
  pub readonly base: Value,
  // What has been inserted in it since `insert_noting` wrote it, if that's all that was done to it.
  pub readonly insertions: List<Placed>? = none,
  // The children that have been touched. A field that has been removed is none.
  opened: Map<Segment, Box<Overlay>?> = Map(),
  // Once a list's items have shifted, this has all of them instead.
  slots: List<Slot>? = none,
}

type Slot = untouched(Size) | open(Box<Overlay>)

pub fn Overlay.new(take document: Value) -> Overlay {
  Overlay { origin: Location(), base: document }
}

fn written(take value: Value) -> Overlay { Overlay { origin: none, base: value } }

// It fails just as `apply` does, but a move may then be half made.
pub fn Overlay.apply(edit self, change: Edit) fails BadLocation {
  match change {
    :set(location, value) => if not @put(location, written(value)) { fail BadLocation { location } }
    :insert(location, value) => if not @insert(location, written(value)) {
      fail BadLocation { location }
    }
    :remove(location) => _ = @remove(location) else fail BadLocation { location }
    :move(origin, destination) => {
      value = @remove(origin) else fail BadLocation { location: origin }
      if not @insert(destination, value) { fail BadLocation { location: destination } }
    }
  }
}

// Makes an insertion that counts toward `insertions`.
pub fn Overlay.insert_noting(edit self, location: Location, value: Value) fails BadLocation {
  inserted = Overlay { ..written(value), insertions: List<Placed>() }
  if not @insert(location, inserted) { fail BadLocation { location } }
}

// Sets a value, with the origins that it has. Returns false if there's no place for it.
pub fn Overlay.put(edit self, location: [Segment], take value: Overlay) -> Bool {
  first = location.first() else {
    self = value
    return true
  }

  @insertions = none

  // allow(may-not-terminate): The location is shorter in each call.
  if location.size > 1 {
    return (@open(first) else return false).put(location[1..], value)
  }

  match first {
    :field(_) if @base is :object(_) => @put_child(first, value)
    :item(index) if index < @size() => @put_child(first, value)
    else => return false
  }

  true
}

fn Overlay.insert(edit self, location: [Segment], take value: Overlay) -> Bool {
  first = location.first() else return false
  if value.insertions is none { @insertions = none }
  if edit @insertions is some(noted) { noted.push(Placed { location, value: value.base }) }

  // allow(may-not-terminate): The location is shorter in each call.
  if location.size > 1 {
    return (@open(first) else return false).insert(location[1..], value)
  }

  match first {
    :field(_) if @base is :object(_) and @open(first) is none => @put_child(first, value)
    :item(index) if @base is :list(_) and index <= @size() =>
      @shifting_slots().insert(index, :open(Box.of(value)))
    else => return false
  }

  true
}

fn Overlay.remove(edit self, location: [Segment]) -> Overlay? {
  first = try location.first()
  @insertions = none
  edit child = try @open(first)

  // allow(may-not-terminate): The location is shorter in each call.
  if location.size > 1 { return child.remove(location[1..]) }

  child.insertions = none
  removed = replace(edit child, written(:null))
  match first {
    :field(_) => @opened[first] = none
    :item(index) => _ = @shifting_slots().remove(index)
  }

  removed
}

// Returns a child as something that can be edited.
fn Overlay.open(edit self, segment: Segment) -> edit Overlay? {
  if @child(segment) is none { @put_child(segment, try @unopened(segment)) }
  @child(segment)
}

fn Overlay.put_child(edit self, segment: Segment, take child: Overlay) {
  if segment is :item(index) and edit @slots is some(slots) {
    slots[index] = :open(Box.of(child))
  } else {
    @opened[segment] = Box.of(child)
  }
}

fn Overlay.shifting_slots(edit self) -> edit List<Slot> {
  if @slots is none {
    var slots = List.filled_by(@size(), index => Slot.untouched(index))
    for segment, child in take replace(edit @opened, Map()) {
      if segment is :item(index) and take child is some(overlay) { slots[index] = :open(overlay) }
    }

    @slots = slots
  }

  @slots else panic("they've just been made")
}

// How many items it has now, if it's a list.
pub fn Overlay.size(self) -> Size {
  if @slots is some(slots) { slots.size } else if @base is :list(items) { items.size } else { 0 }
}

pub fn Overlay.has_shifted(self) -> Bool { @slots is not none }

// The places of the children that have been touched, and of the fields that have been removed.
pub fn Overlay.touched(self) -> List<Segment> {
  slots = @slots else return @opened.keys()
  var touched = List<Segment>()
  for index, slot in slots {
    if slot is :open(_) { touched.push(:item(index)) }
  }

  touched
}

// The index that an item had, if it hasn't been touched.
pub fn Overlay.untouched_index(self, index: Size) -> Size? {
  slots = @slots else return if @opened.has(:item(index)) { none } else { index }
  if slots[index] is :untouched(was_at) { was_at } else { none }
}

// If a child was there from the start and still has the id that it had, returns its place then. A
// field has to have the same name too.
pub fn Overlay.first_place_of(self, segment: Segment, id_field: Str) -> Segment? {
  child = try @child(segment)
  origin = try child.origin
  was_at = try origin.last()
  is_in_place = parent_of(origin) == (try @origin) and (was_at is :item(_) or was_at == segment)
  if is_in_place and child.id(id_field) == id_of(child.base, id_field) { was_at } else { none }
}

fn Overlay.id(self, id_field: Str) -> Value? {
  id = try @get([Segment.field(id_field)])
  if id is :null { none } else { id }
}

// The child that's there now, if it has been touched.
pub fn Overlay.child(self, segment: Segment) -> edit Overlay? {
  if segment is :item(index) and edit @slots is some(slots) {
    return if edit slots.get(index) is :open(child) { child.value } else { none }
  }

  (try try @opened.get(segment)).value
}

// The child that's there now, if it hasn't been touched.
fn Overlay.unopened(self, take segment: Segment) -> Overlay? {
  if segment is :item(index) and @slots is some(slots) {
    :untouched(was_at) = try slots.get(index) else return none
    segment = :item(was_at)
  }

  if @opened.has(segment) { return none }
  base = try get(@base, [segment])
  Overlay { origin: @origin.map(location => location + [segment]), base }
}

// The part that's at a location now.
pub fn Overlay.part(self, location: [Segment]) -> Overlay? {
  first = location.first() else return copy self

  // allow(may-not-terminate): The location is shorter in each call.
  if @child(first) is some(child) { return child.part(location[1..]) }
  (try @unopened(first)).part(location[1..])
}

pub fn Overlay.origin_at(self, location: [Segment]) -> Location? {
  first = location.first() else return @origin

  // allow(may-not-terminate): The location is shorter in each call.
  if @child(first) is some(child) { return child.origin_at(location[1..]) }
  (try @unopened(first)).origin_at(location[1..])
}

// The same value, edited to hold something else.
pub fn Overlay.rewritten(take self, take base: Value) -> Overlay {
  Overlay { origin: take @origin, base }
}

// What's at a location now.
pub fn Overlay.get(self, location: [Segment]) -> Value? {
  first = location.first() else return @value()
  if @child(first) is some(child) { return child.get(location[1..]) }
  copy get((try @unopened(first)).base, location[1..])
}

pub fn Overlay.value(self) -> Value {
  match (@base, @slots) {
    (:list(items), some(slots)) => Value.of_items(slots.map(slot => match slot {
      :untouched(index) => copy items[index]
      :open(child) => child.value.value()
    }))
    else => {
      var value = copy @base
      for segment, child in @opened {
        write(edit value, segment, child.map(overlay => overlay.value.value()))
      }

      value
    }
  }
}

fn write(edit parent: Value, segment: Segment, take child: Value?) {
  match (edit parent, segment, take child) {
    (:list(items), :item(index), some(value)) => items.edit_value(own => { own[index] = value })
    (:object(fields), :field(name), some(value)) => fields.edit_value(own => { own[name] = value })
    (:object(fields), :field(name), none) => _ = fields.edit_value(own => own.swap_remove(name))
    else => panic("a child is only opened in a place that its parent has")
  }
}
