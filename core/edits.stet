// Locations in a document, and the edits that can be made there.

import json { Json }
import ./specs/contents { Change, data_of, data_or_absent, is_below, stays_in }
import ./values { Fields, Value }

// One step down into a document.
pub type Segment = field(Text) | item(Size)

// In JSON, a name is a string and an index is a number.
pub Segment is StandIn {
  rejection = "must be a field's name or an index"

  fn stand_in(self) -> json.Tree {
    match self {
      :field(name) => :text(name)
      :item(index) => json.from_int(index)
    }
  }

  fn from_stand_in(take tree: json.Tree) -> Segment? {
    if tree.as_text() is some(name) { return :field(name) }
    :item(try Size.of(try tree.as_int()))
  }
}

// The way from the top of a document to one of its values. The whole document's is empty.
pub type Location = List<Segment>

pub type Edit =
  // Replaces a value, or adds a field.
  | set(Location, Value)
  // Adds an item before the one at that index or at the end, or a field that isn't there yet.
  | insert(Location, Value)
  | remove(Location)
  // Removes a value and then inserts it, so the second location is read after the removal.
  | move(Location, Location)

pub Edit is Json

internal fn Edit.locations(self) -> List<Location> {
  match self {
    :set(location, _) | :insert(location, _) | :remove(location) => [location]
    :move(origin, destination) => [origin, destination]
  }
}

// The edit names a value that isn't there, or inserts one where there's no room for it.
pub data BadLocation { location: Location }

pub BadLocation is Shown {
  fn text(self) -> Text { "the edit can't be made at {describe(@location)}" }
}

// Reads a location such as "tasks/0/title", in which a part that's all digits is an index. It's for
// literals. If a name comes from data, it may be a number or hold a slash, so use a Segment.
pub fn at(path: Str) -> Location {
  if path.is_empty() { return [] }
  path.split('/').map(part => parse_segment(part))
}

fn parse_segment(part: Str) -> Segment {
  if part.to_u64() is some(number) and Size.of(number) is some(index) { return :item(index) }
  :field(part)
}

pub fn describe(location: [Segment]) -> Text {
  parts: List<Text> = location.map(segment => match segment {
    :field(name) => copy name
    :item(index) => "{index}"
  })

  "/" + parts.join("/")
}

// Returns the value at a location, if there is one.
pub fn get(document: Value, location: [Segment]) -> read Value? {
  from document
  claim data_or_absent(result) == data_of(document).at(location)

  var value: read Value = document
  for depth, segment in location {
    invariant data_of(value).at(location[depth..]) == data_of(document).at(location)

    proof contents.data_of_parts(value)
    value = match (value, segment) {
      (:object(fields), :field(name)) => try fields.get(name)
      (:list(items), :item(index)) => try items.get(index)
      else => return none
    }
  }

  value
}

pub fn for_each_child(value: Value, visit: fn(take Segment, Value)) {
  match value {
    :object(fields) => for name, child in fields { visit(:field(name), child) }
    :list(items) => for index, item in items { visit(:item(index), item) }
    else => {}
  }
}

pub fn children_of(value: Value) -> List<(Segment, Value)> {
  var children = List<(Segment, Value)>()
  for_each_child(value, (take segment, child) => children.push((segment, child)))
  children
}

// Applies an edit, and returns the one that undoes it. If it fails, the document is unchanged.
pub fn apply(edit document: Value, change: Edit) -> ignorable Edit fails BadLocation {
  spec before = data_of(old document)
  claim if succeeds { before.after(change) == data_of(document) }
  claim if succeeds { data_of(document).after(result) == before }
  claim if fails { before.after(change) is none and data_of(document) == before }

  match change {
    :set(location, value) => perform(edit document, location, :set(value)).at(location)
    :insert(location, value) => perform(edit document, location, :insert(value)).at(location)
    :remove(location) => perform(edit document, location, :remove).at(location)
    :move(origin, destination) => {
      insertion = perform(edit document, origin, :remove)
      _ = perform(edit document, destination, insertion) catch e {
        _ = perform(edit document, origin, insertion)
        fail e
      }

      :move(destination, origin)
    }
  }
}

// What an edit does at one location.
type Action = set(Value) | insert(Value) | remove

fn Action.at(take self, location: [Segment]) -> Edit {
  match take self {
    :set(value) => :set(location, value)
    :insert(value) => :insert(location, value)
    :remove => :remove(location)
  }
}

spec fn Action.meaning(self) -> Change {
  match self {
    :set(value) => :set(data_of(value))
    :insert(value) => :insert(data_of(value))
    :remove => :remove
  }
}

// Returns the action that undoes this one.
fn perform(edit document: Value, location: [Segment], action: Action) -> Action fails BadLocation {
  spec before = data_of(old document)
  spec expected = before.changed(location, action.meaning())
  claim succeeds == (expected is not none and not (location.is_empty() and action is :remove))
  claim if fails { data_of(document) == before }
  claim if succeeds {
    expected == data_of(document)
      and result.meaning() == action.meaning().inverse(before.at(location))
      and data_of(document).changed(location, result.meaning()) == before
      and if action is :insert(value) { data_of(document).at(location) == data_of(value) }
  }

  proof contents.changes_can_be_undone(document, location, action.meaning())
  perform_inside(edit document, location, action) else fail BadLocation { location }
}

// Returns none, with nothing changed, if the action can't be performed there.
fn perform_inside(edit value: Value, location: [Segment], action: Action) -> Action? {
  spec before = data_of(old value)
  spec expected = before.changed(location, action.meaning())
  claim (result is none) == (expected is none or (location.is_empty() and action is :remove))
  claim if result is none { data_of(value) == before }
  claim if result is some(undo) {
    expected == data_of(value) and undo.meaning() == action.meaning().inverse(before.at(location))
  }

  first = location.first() else {
    :set(newer) = action else return none
    return Action.set(replace(edit value, newer))
  }

  undo: Action? = match (edit value, first) {
    (:object(fields), :field(name)) => fields.edit_value(own => {
      if location.size == 1 { return perform_on_field(edit own, name, action) }
      edit child = try own.get(name)
      perform_inside(edit child, location[1..], action)
    })
    (:list(items), :item(index)) => items.edit_value(own => {
      if location.size == 1 { return perform_on_item(edit own, index, action) }
      edit child = try own.get(index)
      perform_inside(edit child, location[1..], action)
    })
    else => none
  }

  proof {
    contents.data_of_parts(old value)
    contents.data_of_parts(value)
    if value is :object(_) and first is :field(name) {
      contents.one_field_changed(old value, value, name)
    }
  }

  undo
}

fn perform_on_field(edit fields: Fields, name: Text, action: Action) -> Action? {
  match action {
    :insert(_) if fields.has(name) => none
    :set(value) | :insert(value) => {
      if fields.put(name, value) is some(previous) { Action.set(previous) } else { Action.remove }
    }
    :remove => Action.insert(try fields.swap_remove(name))
  }
}

fn perform_on_item(edit items: List<Value>, index: Size, action: Action) -> Action? {
  match action {
    :set(value) if index < items.size => Action.set(replace(edit items[index], value))
    :insert(value) if index <= items.size => {
      items.insert(index, value)
      Action.remove
    }
    :remove if index < items.size => Action.insert(items.remove(index))
    else => none
  }
}

// The value that an edit takes out of a document, and where it was.
pub fn departure_of(document: Value, change: Edit) -> (Location, Value)? {
  (:set(location, _) | :remove(location) | :move(location, _)) = change else return none
  (location, try get(document, location))
}

// The value that an edit puts in a document, and where it goes.
pub fn arrival_of(document: Value, change: Edit) -> (Location, Value)? {
  match change {
    :set(location, value) | :insert(location, value) => (location, value)
    :move(origin, destination) => (destination, try get(document, origin))
    :remove(_) => none
  }
}

// Whether it moves a value within one list or object.
internal fn Edit.only_reorders(self) -> Bool {
  self is :move(origin, destination) and are_siblings(origin, destination)
}

pub fn are_siblings(first: [Segment], second: [Segment]) -> Bool {
  first.size == second.size and (first.is_empty() or parent_of(first) == parent_of(second))
}

pub fn parent_of(location: [Segment]) -> [Segment] {
  require not location.is_empty()

  location[..location.size - 1]
}

// The same, but the whole document is taken to hold itself.
pub fn parent_or_top(location: [Segment]) -> [Segment] { location[..max(location.size - 1, 0)] }

// The innermost list or object that holds all that some edits touch, or else the whole document.
pub fn container_of(changes: [Edit]) -> Location {
  claim every change in changes { stays_in(change, result) }

  var container = copy (changes.first() else return []).locations()[0]
  for change in changes {
    match change {
      :set(location, _) | :insert(location, _) | :remove(location) =>
        widen(edit container, location)
      :move(origin, destination) => {
        widen(edit container, origin)
        widen(edit container, destination)
      }
    }
  }

  container
}

// Goes outward from a container until it holds a location.
fn widen(edit container: Location, location: [Segment]) {
  claim container.is_prefix_of(old container)
  claim container.is_empty() or is_below(location, container)

  while not container.is_empty() and not is_inside(location, container) { _ = container.pop() }
}

// Whether a location is this one, or inside it.
pub fn is_within(location: [Segment], outer: [Segment]) -> Bool {
  location.first_items(outer.size) == outer
}

// The longest key that's this location, or leads to it.
pub fn innermost<T>(places: Map<Location, T>, take location: Location) -> Location? {
  while not places.has(location) { _ = try location.pop() }
  location
}

fn is_inside(location: [Segment], container: [Segment]) -> Bool {
  location.size > container.size and location[..container.size] == container
}

// Returns where a value was before the removal of an item shifted it, or none if no index is that
// large.
pub fn before_removal(take location: Location, removed: [Segment]) -> Location? {
  claim if result is some(earlier) { contents.is_unshifted(earlier, old location, removed) }

  :item(gone) = removed.last() else return location
  list = parent_of(removed)
  if location.get(list.size) is :item(index) and index >= gone and location[..list.size] == list {
    location[list.size] = :item(try Size.of(index + 1))
  }

  location
}
