// Remembers hidden data that left the document because the old side deleted what held it. It's
// arranged like the old document, so that it can follow a list's items as they shift.

import ./edits { Edit, Location, Segment, parent_of }
import ./recovery { Piece }
import ./values { Value }

// What the old side deleted, as it saw it, and the parts of it in which data was hidden.
pub data Removal {
  // The way to the parent is up to date. An item's own index is the one that it had.
  location: Location,
  value: Value,
  hidden: List<Piece>,
  // Earlier removals from inside the value, whose locations start at it.
  inside: List<Removal>,
  // The value wasn't deleted, but went elsewhere without this data.
  was_moved: Bool = false,
}

internal fn Removal.hid_nothing(self) -> Bool { @hidden.is_empty() and @inside.is_empty() }

// What's remembered about one value and everything in it.
pub type Node {
  fields: Map<Text, Box<Node>> = Map(),
  // These shift just as the list's items do, and at no more cost. The last is never none.
  items: List<Box<Node>?> = [],
  // What was removed from this object or list, latest last.
  removed: Map<Tag, List<Entry>> = Map(),
}

type Entry {
  last: Segment,
  value: Value,
  hidden: List<Piece>,
  inside: List<Removal>,
  was_moved: Bool,
}

// A field comes back under its own name, and an item at any index.
type Tag { field: Text?, json: Text }

fn tag_of(last: Segment, value: Value) -> Tag {
  Tag { field: if last is :field(name) { copy name } else { none }, json: value.json() }
}

// The whole document can be replaced too, so it's treated as a field of an imaginary parent.
pub type Memory { top: Node = Node {} }

fn anchored(location: [Segment]) -> Location { [Segment.field("")] + location }

pub fn Memory.new() -> Memory { Memory {} }

// Follows the removal of a value, and returns what was remembered about its insides.
pub fn Memory.detach(edit self, location: [Segment]) -> List<Removal> {
  node = @at_parent(location, (edit parent, last) => {
    child = parent.take_child(last)
    if last is :item(index) and index < parent.items.size { _ = parent.items.remove(index) }
    parent.trim()
    child
  })

  if node is some(found) { found.list([]) } else { [] }
}

// Follows the insertion of a value, about whose insides these things are remembered.
pub fn Memory.attach(edit self, location: [Segment], take inside: List<Removal>) {
  @at_parent(location, (edit parent, last) => {
    if last is :item(index) and index < parent.items.size { parent.items.insert(index, none) }
  })

  for removal in take inside {
    @keep(Removal { ..removal, location: location + removal.location })
  }
}

// Follows an edit that leaves nothing to remember, such as any from the new side.
pub fn Memory.follow(edit self, change: Edit) {
  match change {
    :set(location, _) => @reset_inside(location, [])
    :insert(location, _) => @attach(location, [])
    :remove(location) => _ = @detach(location)
    :move(origin, destination) => @attach(destination, @detach(origin))
  }
}

pub fn Memory.copy_inside(edit self, location: [Segment]) -> List<Removal> {
  @top.change_at(anchored(location), (edit node) => node.list([]))
}

pub fn Memory.reset_inside(edit self, location: [Segment], take inside: List<Removal>) {
  _ = @detach(location)
  @attach(location, inside)
}

// Remembers a removal. One that hid nothing is only needed if an equal value is remembered, whose
// hidden data it would otherwise come back with.
pub fn Memory.keep(edit self, take removal: Removal) {
  hid_nothing = removal.hid_nothing()
  Removal { location, value, hidden, inside, was_moved } = take removal
  @at_parent(location, (edit parent, last) => {
    if hid_nothing and parent.removed.is_empty() { return }
    tag = tag_of(last, value)
    if hid_nothing and not parent.removed.has(tag) { return }
    parent.removed.get_or_insert(tag, []).push(Entry { last, value, hidden, inside, was_moved })
  })
}

// Takes out the latest removal of an equal value from the same field or list.
pub fn Memory.recall(edit self, location: [Segment], value: Value) -> Removal? {
  @at_parent(location, (edit parent, last) => {
    if parent.removed.is_empty() { return none }
    tag = tag_of(last, value)
    edit entries = try parent.removed.get(tag)
    Entry { last: left_from, hidden, inside, was_moved, .. } = try entries.pop()
    if entries.is_empty() { parent.removed.swap_remove(tag) }
    was_at = if location.is_empty() { [] } else { parent_of(location) + [left_from] }
    some(Removal { location: was_at, value, hidden, inside, was_moved })
  })
}

// What `recall` would return, after that many other calls for the same value.
pub fn Memory.peek(self, location: [Segment], value: Value, skipped: Size = 0) -> Removal? {
  path = anchored(location)
  var parent: read Node = @top
  for segment in parent_of(path) {
    parent = match segment {
      :field(name) => (try parent.fields.get(name)).value
      :item(index) => (try try parent.items.get(index)).value
    }
  }

  if parent.removed.is_empty() { return none }
  entries = try parent.removed.get(tag_of(path[path.size - 1], value))
  Entry { hidden, inside, was_moved, .. } = try entries.get(entries.size - 1 - skipped)
  Removal { location, value, hidden, inside, was_moved }
}

// Whether `recall` would find anything, or with `only_moved`, something that a move left.
pub fn Memory.has(edit self, location: [Segment], value: Value, only_moved: Bool = false) -> Bool {
  @at_parent(location, (edit parent, last) => {
    not parent.removed.is_empty()
      and parent.removed.get(tag_of(last, value)) is some([.., latest])
      and (latest.was_moved or not only_moved)
  })
}

pub fn Memory.list(self) -> List<Removal> {
  @top.list([]).map(removal => Removal { ..removal, location: removal.location[1..] })
}

fn Memory.at_parent<R: Owned>(
  edit self,
  location: [Segment],
  change: fn(edit Node, Segment) -> R,
) -> R {
  path = anchored(location)
  @top.change_at(parent_of(path), (edit parent) => change(edit parent, path[path.size - 1]))
}

// Nodes are made as they're needed, and dropped once they're empty.
fn Node.change_at<R: Owned>(edit self, path: [Segment], change: fn(edit Node) -> R) -> R {
  first = path.first() else return change(edit self)
  var child = @take_child(first) else Box.of(Node {})

  // allow(may-not-terminate): The path is shorter in each call.
  answer = child.value.change_at(path[1..], change)
  if not child.value.is_empty() { @put_child(first, child) }
  @trim()
  answer
}

fn Node.is_empty(self) -> Bool {
  @fields.is_empty() and @items.is_empty() and @removed.is_empty()
}

fn Node.take_child(edit self, segment: Segment) -> Box<Node>? {
  match segment {
    :field(name) => @fields.swap_remove(name)
    :item(index) => if index < @items.size { @items[index].take() } else { none }
  }
}

fn Node.put_child(edit self, segment: Segment, take child: Box<Node>) {
  match segment {
    :field(name) => @fields[name] = child
    :item(index) => {
      while @items.size <= index { @items.push(none) }
      @items[index] = child
    }
  }
}

fn Node.trim(edit self) {
  while @items.last() is some(none) { _ = @items.pop() }
}

fn Node.list(self, path: [Segment]) -> List<Removal> {
  var removals = List<Removal>()
  for _, entries in @removed {
    for Entry { last, value, hidden, inside, was_moved } in entries {
      removals.push(Removal { location: path + [last], value, hidden, inside, was_moved })
    }
  }

  for name, child in @fields { removals.append(child.list(path + [Segment.field(name)])) }
  for index, item in @items {
    if item is some(child) { removals.append(child.list(path + [Segment.item(index)])) }
  }

  removals
}
