// Locations in a document, and the edits that can be made there.

import json { Json }
import ./values { Value }

// One step down into a document.
pub type Segment = field(Text) | item(Size)

// In JSON, a name is a string and an index is a number.
pub Segment is StandIn {
  rejection = "must be a field's name or an index"

  fn stand_in(self) -> json.Tree {
    match self {
      :field(name) => :text(name)
      :item(index) => json.from_int(index)
    }
  }

  fn from_stand_in(take tree: json.Tree) -> Segment? {
    if tree.as_text() is some(name) { return :field(name) }
    :item(try Size.of(try tree.as_int()))
  }
}

// The way from the top of a document to one of its values. The whole document's is empty.
pub type Location = List<Segment>

pub type Edit =
  // Replaces a value, or adds a field.
  | set(Location, Value)
  // Adds an item before the one at that index or at the end, or a field that isn't there yet.
  | insert(Location, Value)
  | remove(Location)
  // Removes a value and then inserts it, so the second location is read after the removal.
  | move(Location, Location)

pub Edit is Json

internal fn Edit.locations(self) -> List<Location> {
  match self {
    :set(location, _) | :insert(location, _) | :remove(location) => [location]
    :move(origin, destination) => [origin, destination]
  }
}

// The edit names a value that isn't there, or inserts one where there's no room for it.
pub data BadLocation { location: Location }

pub BadLocation is Shown {
  fn text(self) -> Text { "the edit can't be made at {describe(@location)}" }
}

// Reads a location such as "tasks/0/title", in which a part that's all digits is an index. It's for
// literals. If a name comes from data, it may be a number or hold a slash, so use a Segment.
pub fn at(path: Str) -> Location {
  if path.is_empty() { return [] }
  path.split('/').map(part => parse_segment(part))
}

fn parse_segment(part: Str) -> Segment {
  if part.to_u64() is some(number) and Size.of(number) is some(index) { return :item(index) }
  :field(part)
}

pub fn describe(location: [Segment]) -> Text {
  parts: List<Text> = location.map(segment => match segment {
    :field(name) => copy name
    :item(index) => "{index}"
  })

  "/" + parts.join("/")
}

// Returns the value at a location, if there is one.
pub fn get(document: Value, location: [Segment]) -> read Value? {
  from document

  var value: read Value = document
  for segment in location {
    value = match (value, segment) {
      (:object(fields), :field(name)) => try fields.get(name)
      (:list(items), :item(index)) => try items.get(index)
      else => return none
    }
  }

  value
}

// Applies an edit, and returns the one that undoes it. If it fails, the document is unchanged.
pub fn apply(edit document: Value, change: Edit) -> ignorable Edit fails BadLocation {
  match change {
    :set(location, value) => {
      if get(document, location) is none and location.last() is :field(_) {
        insert(edit document, location, value)
        return :remove(location)
      }

      replaced = change_at(edit document, location, target => replace(edit target, value))
      :set(location, replaced else fail BadLocation { location })
    }
    :insert(location, value) => {
      insert(edit document, location, value)
      :remove(location)
    }
    :remove(location) => :insert(location, remove(edit document, location))
    :move(source, destination) => {
      value = remove(edit document, source)
      insert(edit document, destination, value) catch e {
        insert(edit document, source, value)
        fail e
      }

      :move(destination, source)
    }
  }
}

fn insert(edit document: Value, location: [Segment], value: Value) fails BadLocation {
  last = location.last() else fail BadLocation { location }
  had_room = change_at(edit document, parent_of(location), parent => match (edit parent, last) {
    (:object(fields), :field(name)) if not fields.has(name) => {
      fields.edit_value(own => { own[name] = value })
      true
    }
    (:list(items), :item(index)) if index <= items.size => {
      items.edit_value(own => own.insert(index, value))
      true
    }
    else => false
  })

  if had_room != true { fail BadLocation { location } }
}

fn remove(edit document: Value, location: [Segment]) -> Value fails BadLocation {
  last = location.last() else fail BadLocation { location }
  removed = change_at(edit document, parent_of(location), parent => match (edit parent, last) {
    (:object(fields), :field(name)) => fields.edit_value(own => own.swap_remove(name))
    (:list(items), :item(index)) if index < items.size => {
      some(items.edit_value(own => own.remove(index)))
    }
    else => none
  })

  some(some(value)) = removed else fail BadLocation { location }
  value
}

pub fn parent_of(location: [Segment]) -> [Segment] {
  require not location.is_empty()

  location[..location.size - 1]
}

// The innermost list or object that holds all that some edits touch, or else the whole document.
pub fn container_of(changes: [Edit]) -> Location {
  touched = changes.flat_map(change => change.locations())
  var container = copy touched.first() else return []
  for location in touched {
    while not container.is_empty() and not is_inside(location, container) { _ = container.pop() }
  }

  container
}

fn is_inside(location: [Segment], container: [Segment]) -> Bool {
  location.size > container.size and location[..container.size] == container
}

// Returns where a value was before the removal of an item shifted it.
pub fn before_removal(take location: Location, removed: [Segment]) -> Location {
  :item(gone) = removed.last() else return location
  list = parent_of(removed)
  if location.get(list.size) is :item(index) and index >= gone and location[..list.size] == list {
    location[list.size] = :item(index + 1)
  }

  location
}

// Calls `change` on the value at a location, or returns none if there isn't one.
fn change_at<R: Owned>(
  edit value: Value,
  location: [Segment],
  change: nonblocking fn(edit Value) -> R,
) -> R? {
  first = location.first() else return some(change(edit value))
  match (edit value, first) {
    (:object(fields), :field(name)) => fields.edit_value(own => {
      edit child = try own.get(name)
      change_at(edit child, location[1..], change)
    })
    (:list(items), :item(index)) => items.edit_value(own => {
      edit child = try own.get(index)
      change_at(edit child, location[1..], change)
    })
    else => none
  }
}
