// Remembers hidden data that left the document because the old side deleted what held it. It's
// arranged like the old document, so that it can follow a list's items as they shift.

import ./edits { Edit, Location, Segment, parent_of }
import ./recovery { Piece }
import ./values { Value }

// What the old side deleted, as it saw it, and the parts of it in which data was hidden.
pub data Removal {
  // The way to the parent is up to date. An item's own index is the one that it had.
  location: Location,
  value: Value,
  hidden: List<Piece>,
  // Earlier removals from inside the value, whose locations start at it.
  inside: List<Removal>,
}

internal fn Removal.hid_nothing(self) -> Bool { @hidden.is_empty() and @inside.is_empty() }

// What's remembered about one value and everything in it.
pub type Node {
  children: Map<Segment, Node> = Map(),
  // What was removed from this object or list, latest last.
  removed: Map<Tag, List<Entry>> = Map(),
}

type Entry { last: Segment, value: Value, hidden: List<Piece>, inside: List<Removal> }

// A field comes back under its own name, and an item at any index.
type Tag { field: Text?, json: Text }

fn tag_of(last: Segment, value: Value) -> Tag {
  Tag { field: if last is :field(name) { copy name } else { none }, json: value.json() }
}

// The whole document can be replaced too, so it's treated as a field of an imaginary parent.
pub type Memory { top: Node = Node {} }

fn anchored(location: [Segment]) -> Location { [Segment.field("")] + location }

pub fn Memory.new() -> Memory { Memory {} }

// Follows the removal of a value, and returns what was remembered about its insides.
pub fn Memory.detach(edit self, location: [Segment]) -> List<Removal> {
  node = @at_parent(location, (edit parent, last) => {
    child = parent.children.swap_remove(last)
    if last is :item(index) { parent.shift(from_index: index, by_count: -1) }
    child
  })

  if node is some(found) { found.list([]) } else { [] }
}

// Follows the insertion of a value, about whose insides these things are remembered.
pub fn Memory.attach(edit self, location: [Segment], take inside: List<Removal>) {
  @at_parent(location, (edit parent, last) => {
    if last is :item(index) { parent.shift(from_index: index, by_count: 1) }
  })

  for removal in take inside {
    @keep(Removal { ..removal, location: location + removal.location })
  }
}

// Follows an edit that leaves nothing to remember, such as any from the new side.
pub fn Memory.follow(edit self, change: Edit) {
  match change {
    :set(location, _) => @reset_inside(location, [])
    :insert(location, _) => @attach(location, [])
    :remove(location) => _ = @detach(location)
    :move(origin, destination) => @attach(destination, @detach(origin))
  }
}

pub fn Memory.copy_inside(edit self, location: [Segment]) -> List<Removal> {
  @top.change_at(anchored(location), (edit node) => node.list([]))
}

pub fn Memory.reset_inside(edit self, location: [Segment], take inside: List<Removal>) {
  _ = @detach(location)
  @attach(location, inside)
}

// Remembers a removal. One that hid nothing is only needed if an equal value is remembered, whose
// hidden data it would otherwise come back with.
pub fn Memory.keep(edit self, take removal: Removal) {
  hid_nothing = removal.hid_nothing()
  Removal { location, value, hidden, inside } = take removal
  @at_parent(location, (edit parent, last) => {
    if hid_nothing and parent.removed.is_empty() { return }
    tag = tag_of(last, value)
    if hid_nothing and not parent.removed.has(tag) { return }
    parent.removed.get_or_insert(tag, []).push(Entry { last, value, hidden, inside })
  })
}

// Takes out the latest removal of an equal value from the same field or list.
pub fn Memory.recall(edit self, location: [Segment], value: Value) -> Removal? {
  @at_parent(location, (edit parent, last) => {
    if parent.removed.is_empty() { return none }
    tag = tag_of(last, value)
    edit entries = try parent.removed.get(tag)
    entry = try entries.pop()
    if entries.is_empty() { parent.removed.swap_remove(tag) }
    was_at = if location.is_empty() { [] } else { parent_of(location) + [entry.last] }
    some(Removal { location: was_at, value, hidden: entry.hidden, inside: entry.inside })
  })
}

pub fn Memory.list(self) -> List<Removal> {
  @top.list([]).map(removal => Removal { ..removal, location: removal.location[1..] })
}

fn Memory.at_parent<R: Owned>(
  edit self,
  location: [Segment],
  change: fn(edit Node, Segment) -> R,
) -> R {
  path = anchored(location)
  @top.change_at(parent_of(path), (edit parent) => change(edit parent, path[path.size - 1]))
}

// Nodes are made as they're needed, and dropped once they're empty.
fn Node.change_at<R: Owned>(edit self, path: [Segment], change: fn(edit Node) -> R) -> R {
  first = path.first() else return change(edit self)
  edit child = @children.get_or_insert(first, Node {})

  // allow(may-not-terminate): The path is shorter in each call.
  answer = child.change_at(path[1..], change)
  if child.children.is_empty() and child.removed.is_empty() { @children.swap_remove(first) }
  answer
}

fn Node.shift(edit self, from_index: Size, by_count: Int) {
  for (segment, child) in take replace(edit @children, Map()).into_list() {
    moved = if segment is :item(index) and index >= from_index {
      Segment.item(index + by_count)
    } else {
      segment
    }

    @children[moved] = child
  }
}

fn Node.list(self, path: [Segment]) -> List<Removal> {
  var removals = List<Removal>()
  for _, entries in @removed {
    for Entry { last, value, hidden, inside } in entries {
      removals.push(Removal { location: path + [last], value, hidden, inside })
    }
  }

  for segment, child in @children { removals.append(child.list(path + [segment])) }
  removals
}
