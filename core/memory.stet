// Remembers hidden data that left the document because the old side deleted what held it. It's
// arranged like the old document, so that it can follow a list's items as they shift.

import ./edits { Edit, Location, Segment, parent_of }
import ./matching { item_id }
import ./placed { Placed }
import ./recovery { Piece }
import ./values { Value }

// What the old side deleted, as it saw it, and the parts of it in which data was hidden.
pub data Removal {
  // The way to the parent is up to date. An item's own index is the one that it had.
  location: Location,
  value: Value,
  hidden: List<Piece>,
  // Earlier removals from inside the value, whose locations start at it.
  inside: List<Removal>,
  // The value wasn't deleted, but went elsewhere without this data.
  was_moved: Bool = false,
  standing: Standing = :may_be_back,
  // Its holder has taken it to steps that couldn't give it back, and on from there.
  was_carried: Bool = false,
}

// What has become of a list's item with an id, since it left a removal there.
pub type Standing =
  // It hasn't been back, so any item of that list with its id is another.
  | away
  // An item with its id may have entered the list without taking the data.
  | may_be_back
  // The old side has taken it from the list again, so the data never comes back.
  | outdated

internal fn Removal.hid_nothing(self) -> Bool { @hidden.is_empty() and @inside.is_empty() }

// What's remembered about one value and everything in it.
pub type Node {
  fields: Map<Text, Box<Node>> = Map(),
  // These shift just as the list's items do, and at no more cost. The last is never none.
  items: List<Box<Node>?> = [],
  // What was removed from this object or list, latest last. Their locations start here.
  removed: Map<Tag, List<Removal>> = Map(),
  // Where to look there for the items with an id, which is held as JSON.
  tags: Map<(Text, Standing), Set<Tag>> = Map(),
  // These are only listed.
  outdated: List<Removal> = [],
}

// A field comes back under its own name, and an item at any index.
type Tag { field: Text?, json: Text }

fn tag_of(last: Segment, value: Value) -> Tag {
  Tag { field: if last is :field(name) { copy name } else { none }, json: value.json() }
}

// The whole document can be replaced too, so it's treated as a field of an imaginary parent.
pub type Memory { id_field: Text, top: Node = Node {} }

fn anchored(location: [Segment]) -> Location { [Segment.field("")] + location }

pub fn Memory.new(id_field: Str = "id") -> Memory { Memory { id_field } }

// Follows the removal of a value, and returns what was remembered about its insides.
pub fn Memory.detach(edit self, location: [Segment]) -> List<Removal> {
  node = @at_parent(location, (edit parent, last) => {
    child = parent.take_child(last)
    if last is :item(index) and index < parent.items.size { _ = parent.items.remove(index) }
    parent.trim()
    child
  })

  if node is some(found) { found.list([]) } else { [] }
}

// Follows the insertion of a value, about whose insides these things are remembered.
pub fn Memory.attach(edit self, location: [Segment], take inside: List<Removal>) {
  @at_parent(location, (edit parent, last) => {
    if last is :item(index) and index < parent.items.size { parent.items.insert(index, none) }
  })

  for removal in take inside {
    @keep(Removal { ..removal, location: location + removal.location })
  }
}

// The same for one that the old side puts in. A piece that found no place isn't thrown away.
pub fn Memory.follow_arrival(
  edit self,
  arrival: Placed,
  take inside: List<Removal>,
  take unplaced: List<Piece>,
) {
  Placed { location, value } = arrival
  @attach(location, inside)
  @note_arrival(arrival)
  if not unplaced.is_empty() {
    @keep(Removal { location, value, hidden: unplaced, inside: [] })
  }
}

// Follows an edit that leaves nothing to remember, such as any from the new side.
pub fn Memory.follow(edit self, change: Edit) {
  match change {
    :set(location, _) => @reset_inside(location, [])
    :insert(location, _) => @attach(location, [])
    :remove(location) => _ = @detach(location)
    :move(origin, destination) => @attach(destination, @detach(origin))
  }
}

pub fn Memory.copy_inside(self, location: [Segment]) -> List<Removal> {
  if @top.find(anchored(location)) is some(node) { node.list([]) } else { [] }
}

pub fn Memory.reset_inside(edit self, location: [Segment], take inside: List<Removal>) {
  _ = @detach(location)
  @attach(location, inside)
}

// Remembers a removal. One that hid nothing is only needed if an equal value is remembered, whose
// hidden data it would otherwise come back with.
pub fn Memory.keep(edit self, take removal: Removal) {
  hid_nothing = removal.hid_nothing()
  id = @id_as_json(removal.location, removal.value)
  location = replace(edit removal.location, [])
  @at_parent(location, (edit parent, last) => {
    if hid_nothing and parent.removed.is_empty() { return }
    tag = tag_of(last, removal.value)
    if hid_nothing and not parent.removed.has(tag) { return }
    parent.add(tag, id, Removal { ..removal, location: [last] })
  })
}

// Remembers what a value leaves behind as the old side deletes it, or takes it to other steps.
pub fn Memory.keep_latest(edit self, take removal: Removal) {
  // Ids may be reused, so an item that was deleted is only taken for this one if it looked the
  // same.
  @revise(removal.location, removal.value, :may_be_back, earlier => {
    if earlier.was_moved or earlier.value == removal.value { :outdated } else { :away }
  })

  // If it leaves nothing, it still mustn't return to what an equal value left before it.
  if removal.was_moved
      and removal.hid_nothing()
      and not @has(removal.location, removal.value, earlier => earlier.was_moved) {
    return
  }

  @keep(Removal { ..removal, standing: :away })
}

// The old side takes an item to a list with the same steps, which doesn't concern deleted ones.
pub fn Memory.note_transfer(edit self, item: Placed) {
  @revise(item.location, item.value, :may_be_back, earlier => {
    if earlier.was_moved { :outdated } else { :away }
  })
}

// Either side has put a value in a list or a field that it wasn't in.
pub fn Memory.note_arrival(edit self, item: Placed) {
  @revise(item.location, item.value, :away, _ => :may_be_back)
}

// Changes one standing of the removals that have an item's id, and are from its list.
fn Memory.revise(
  edit self,
  location: [Segment],
  item: Value,
  standing: Standing,
  revised: fn(Removal) -> Standing,
) {
  if @top.is_empty() { return }

  id = @id_as_json(location, item) else return
  @at_parent(location, (edit list, _) => {
    tags = list.tags.swap_remove((id, standing)) else return
    for tag in tags {
      for entry in take list.removed.swap_remove(tag) else [] {
        now = if entry.standing == standing { revised(entry) } else { entry.standing }
        list.add(tag, id, Removal { ..entry, standing: now })
      }
    }
  })
}

fn Memory.id_as_json(self, location: [Segment], value: Value) -> Text? {
  (try item_id(location, value, @id_field)).json()
}

// Takes out the latest removal of an equal value from the same field or list.
pub fn Memory.recall(edit self, location: [Segment], value: Value) -> Removal? {
  @at_parent(location, (edit parent, last) => {
    if parent.removed.is_empty() { return none }
    tag = tag_of(last, value)
    edit entries = try parent.removed.get(tag)
    var latest = try entries.pop()
    if entries.is_empty() { parent.removed.swap_remove(tag) }
    latest.location = if location.is_empty() { [] } else { parent_of(location) + latest.location }
    some(latest)
  })
}

// What `recall` would return, after that many other calls for the same value.
pub fn Memory.peek(self, location: [Segment], value: Value, skipped: Size = 0) -> Removal? {
  path = anchored(location)
  parent = try @top.find(parent_of(path))
  if parent.removed.is_empty() { return none }
  entries = try parent.removed.get(tag_of(path[path.size - 1], value))
  Removal { ..try entries.get(entries.size - 1 - skipped), location }
}

// Whether `recall` would find such a removal.
pub fn Memory.has(
  edit self,
  location: [Segment],
  value: Value,
  is_wanted: fn(Removal) -> Bool,
) -> Bool {
  @at_parent(location, (edit parent, last) => {
    not parent.removed.is_empty()
      and parent.removed.get(tag_of(last, value)) is some([.., latest])
      and is_wanted(latest)
  })
}

pub fn Memory.list(self) -> List<Removal> {
  @top.list([]).map(removal => Removal { ..removal, location: removal.location[1..] })
}

fn Memory.at_parent<R: Owned>(
  edit self,
  location: [Segment],
  change: fn(edit Node, Segment) -> R,
) -> R {
  path = anchored(location)
  @top.change_at(parent_of(path), (edit parent) => change(edit parent, path[path.size - 1]))
}

fn Node.find(self, path: [Segment]) -> read Node? {
  from self

  var node: read Node = self
  for segment in path {
    node = match segment {
      :field(name) => (try node.fields.get(name)).value
      :item(index) => (try try node.items.get(index)).value
    }
  }

  node
}

// Nodes are made as they're needed, and dropped once they're empty.
fn Node.change_at<R: Owned>(edit self, path: [Segment], change: fn(edit Node) -> R) -> R {
  first = path.first() else return change(edit self)
  var child = @take_child(first) else Box.of(Node {})

  // allow(may-not-terminate): The path is shorter in each call.
  answer = child.value.change_at(path[1..], change)
  if not child.value.is_empty() { @put_child(first, child) }
  @trim()
  answer
}

fn Node.add(edit self, tag: Tag, id: Text?, take entry: Removal) {
  if entry.standing is :outdated { return @outdated.push(entry) }
  if id is some(known) { @tags.get_or_insert((known, entry.standing), Set()).add(tag) }
  @removed.get_or_insert(tag, []).push(entry)
}

fn Node.is_empty(self) -> Bool {
  @fields.is_empty() and @items.is_empty() and @removed.is_empty() and @outdated.is_empty()
}

fn Node.take_child(edit self, segment: Segment) -> Box<Node>? {
  match segment {
    :field(name) => @fields.swap_remove(name)
    :item(index) => if index < @items.size { @items[index].take() } else { none }
  }
}

fn Node.put_child(edit self, segment: Segment, take child: Box<Node>) {
  match segment {
    :field(name) => @fields[name] = child
    :item(index) => {
      while @items.size <= index { @items.push(none) }
      @items[index] = child
    }
  }
}

fn Node.trim(edit self) {
  while @items.last() is some(none) { _ = @items.pop() }
}

fn Node.list(self, path: [Segment]) -> List<Removal> {
  var removals = @outdated.map(entry => Removal { ..entry, location: path + entry.location })
  for _, entries in @removed {
    for entry in entries {
      removals.push(Removal { ..entry, location: path + entry.location })
    }
  }

  for name, child in @fields { removals.append(child.list(path + [Segment.field(name)])) }
  for index, item in @items {
    if item is some(child) { removals.append(child.list(path + [Segment.item(index)])) }
  }

  removals
}
