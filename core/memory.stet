// Remembers hidden data that left the document because the old side deleted what held it. It
// follows the old document's lists as their items shift.

import ./edits { Edit, Location, Segment, parent_of }
import ./matching { item_id }
import ./placed { Placed }
import ./recovery { Piece }
import ./trees { Payload, Tree }
import ./values { Value }

// What the old side deleted, as it saw it, and the parts of it in which data was hidden.
pub data Removal {
  // The way to the parent is up to date. An item's own index is the one that it had.
  location: Location,
  value: Value,
  hidden: List<Piece>,
  // Earlier removals from inside the value, whose locations start at it.
  inside: List<Removal>,
  // The value wasn't deleted, but went elsewhere without this data.
  was_moved: Bool = false,
  standing: Standing = :may_be_back,
  // Its holder has taken it to steps that couldn't give it back, and on from there.
  was_carried: Bool = false,
}

// What has become of a list's item with an id, since it left a removal there.
pub type Standing =
  // It hasn't been back, so any item of that list with its id is another.
  | away
  // An item with its id may have entered the list without taking the data.
  | may_be_back
  // The old side has taken it from the list again, so the data never comes back.
  | outdated

internal fn Removal.hid_nothing(self) -> Bool { @hidden.is_empty() and @inside.is_empty() }

// What was removed from one object or list.
type Bin {
  // The latest is last. Their locations start at that object or list.
  removed: Map<Tag, List<Removal>> = Map(),
  // Where to look there for the items with an id, which is held as JSON.
  tags: Map<(Text, Standing), Set<Tag>> = Map(),
  // These are only listed.
  outdated: List<Removal> = [],
}

Bin is Payload {
  fn blank() -> Bin { Bin {} }

  fn is_blank(self) -> Bool { @removed.is_empty() and @outdated.is_empty() }
}

fn Bin.add(edit self, tag: Tag, id: Text?, take entry: Removal) {
  if entry.standing is :outdated { return @outdated.push(entry) }
  if id is some(known) { @tags.get_or_insert((known, entry.standing), Set()).add(tag) }
  @removed.get_or_insert(tag, []).push(entry)
}

// A field comes back under its own name, and an item at any index.
type Tag { field: Text?, json: Text }

fn tag_of(last: Segment, value: Value) -> Tag {
  Tag { field: if last is :field(name) { copy name } else { none }, json: value.json() }
}

// The whole document can be replaced too, so it's treated as a field of an imaginary parent.
pub type Memory { id_field: Text, top: Tree<Bin> }

fn anchored(location: [Segment]) -> Location { [Segment.field("")] + location }

pub fn Memory.new(id_field: Str) -> Memory { Memory { id_field, top: Tree.new() } }

// Follows the removal of a value, and returns what was remembered about its insides.
pub fn Memory.detach(edit self, location: [Segment]) -> List<Removal> {
  node = @at_parent(location, (edit parent, last) => {
    child = parent.follow_removal(last)
    parent.trim()
    child
  })

  if node is some(found) { removals_in(found) } else { [] }
}

// Follows the insertion of a value, about whose insides these things are remembered.
pub fn Memory.attach(edit self, location: [Segment], take inside: List<Removal>) {
  @at_parent(location, (edit parent, last) => parent.follow_insertion(last))

  for removal in take inside {
    @keep(Removal { ..removal, location: location + removal.location })
  }
}

// The same for one that the old side puts in. A piece that found no place isn't thrown away.
pub fn Memory.follow_arrival(
  edit self,
  arrival: Placed,
  take inside: List<Removal>,
  take unplaced: List<Piece>,
) {
  Placed { location, value } = arrival
  @attach(location, inside)
  @note_arrival(arrival)
  if not unplaced.is_empty() {
    @keep(Removal { location, value, hidden: unplaced, inside: [] })
  }
}

// Follows an edit that leaves nothing to remember, such as any from the new side.
pub fn Memory.follow(edit self, change: Edit) {
  match change {
    :set(location, _) => @reset_inside(location, [])
    :insert(location, _) => @attach(location, [])
    :remove(location) => _ = @detach(location)
    :move(origin, destination) => @attach(destination, @detach(origin))
  }
}

pub fn Memory.copy_inside(self, location: [Segment]) -> List<Removal> {
  if @top.find(anchored(location)) is some(node) { removals_in(node) } else { [] }
}

pub fn Memory.reset_inside(edit self, location: [Segment], take inside: List<Removal>) {
  _ = @detach(location)
  @attach(location, inside)
}

// Remembers a removal. One that hid nothing is only needed if an equal value is remembered, whose
// hidden data it would otherwise come back with.
pub fn Memory.keep(edit self, take removal: Removal) {
  hid_nothing = removal.hid_nothing()
  id = @id_as_json(removal.location, removal.value)
  location = replace(edit removal.location, [])
  @at_parent(location, (edit parent, last) => {
    if hid_nothing and parent.own.removed.is_empty() { return }
    tag = tag_of(last, removal.value)
    if hid_nothing and not parent.own.removed.has(tag) { return }
    parent.own.add(tag, id, Removal { ..removal, location: [last] })
  })
}

// Remembers what a value leaves behind as the old side deletes it, or takes it to other steps.
pub fn Memory.keep_latest(edit self, take removal: Removal) {
  // Ids may be reused, so an item that was deleted is only taken for this one if it looked the
  // same.
  @revise(removal.location, removal.value, :may_be_back, earlier => {
    if earlier.was_moved or earlier.value == removal.value { :outdated } else { :away }
  })

  // If it leaves nothing, it still mustn't return to what an equal value left before it.
  if removal.was_moved
      and removal.hid_nothing()
      and not @has(removal.location, removal.value, earlier => earlier.was_moved) {
    return
  }

  @keep(Removal { ..removal, standing: :away })
}

// The old side takes an item to a list with the same steps, which doesn't concern deleted ones.
pub fn Memory.note_transfer(edit self, item: Placed) {
  @revise(item.location, item.value, :may_be_back, earlier => {
    if earlier.was_moved { :outdated } else { :away }
  })
}

// Either side has put a value in a list or a field that it wasn't in.
pub fn Memory.note_arrival(edit self, item: Placed) {
  @revise(item.location, item.value, :away, _ => :may_be_back)
}

// Changes one standing of the removals that have an item's id, and are from its list.
fn Memory.revise(
  edit self,
  location: [Segment],
  item: Value,
  standing: Standing,
  revised: fn(Removal) -> Standing,
) {
  if @top.is_empty() { return }

  id = @id_as_json(location, item) else return
  @at_parent(location, (edit list, _) => {
    tags = list.own.tags.swap_remove((id, standing)) else return
    for tag in tags {
      for entry in take list.own.removed.swap_remove(tag) else [] {
        now = if entry.standing == standing { revised(entry) } else { entry.standing }
        list.own.add(tag, id, Removal { ..entry, standing: now })
      }
    }
  })
}

fn Memory.id_as_json(self, location: [Segment], value: Value) -> Text? {
  (try item_id(location, value, @id_field)).json()
}

// Takes out the latest removal of an equal value from the same field or list.
pub fn Memory.recall(edit self, location: [Segment], value: Value) -> Removal? {
  @at_parent(location, (edit parent, last) => {
    if parent.own.removed.is_empty() { return none }
    tag = tag_of(last, value)
    edit entries = try parent.own.removed.get(tag)
    var latest = try entries.pop()
    if entries.is_empty() { parent.own.removed.swap_remove(tag) }
    latest.location = if location.is_empty() { [] } else { parent_of(location) + latest.location }
    some(latest)
  })
}

// What `recall` would return, after that many other calls for the same value.
pub fn Memory.peek(self, location: [Segment], value: Value, skipped: Size = 0) -> Removal? {
  path = anchored(location)
  parent = try @top.find(parent_of(path))
  if parent.own.removed.is_empty() { return none }
  entries = try parent.own.removed.get(tag_of(path[path.size - 1], value))
  Removal { ..try entries.get(entries.size - 1 - skipped), location }
}

// Whether `recall` would find such a removal.
pub fn Memory.has(
  edit self,
  location: [Segment],
  value: Value,
  is_wanted: fn(Removal) -> Bool,
) -> Bool {
  @at_parent(location, (edit parent, last) => {
    not parent.own.removed.is_empty()
      and parent.own.removed.get(tag_of(last, value)) is some([.., latest])
      and is_wanted(latest)
  })
}

pub fn Memory.list(self) -> List<Removal> {
  removals_in(@top).map(removal => Removal { ..removal, location: removal.location[1..] })
}

fn Memory.at_parent<R: Owned>(
  edit self,
  location: [Segment],
  change: fn(edit Tree<Bin>, Segment) -> R,
) -> R {
  path = anchored(location)
  @top.change_at(parent_of(path), (edit parent) => change(edit parent, path[path.size - 1]))
}

// Their locations start at the node.
fn removals_in(node: Tree<Bin>) -> List<Removal> {
  var removals = List<Removal>()
  node.visit_all((path, bin) => {
    for entry in bin.outdated {
      removals.push(Removal { ..entry, location: path + entry.location })
    }

    for _, entries in bin.removed {
      for entry in entries {
        removals.push(Removal { ..entry, location: path + entry.location })
      }
    }
  })

  removals
}
