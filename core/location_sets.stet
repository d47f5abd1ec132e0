// A set of locations that follows a document's items as they shift. It's arranged like the
// document, so that an insertion or a removal costs no more here than it does there.

import ./edits { Location, Segment, parent_of }

pub type LocationSet {
  top: Node = Node {},
  // Each place has a serial number, which a shift doesn't change. This gives the places their
  // order.
  serials: Set<Int> = Set(),
  next_serial: Int = 0,
}

type Node {
  // This is none unless the node's own location is in the set.
  serial: Int? = none,
  fields: Map<Text, Box<Node>> = Map(),
  items: List<Box<Node>?> = [],
}

pub fn LocationSet.new() -> LocationSet { LocationSet {} }

pub fn LocationSet.add(edit self, location: [Segment]) {
  if not @top.mark(location, @next_serial) { return }
  @serials.add(@next_serial)
  @next_serial += 1
}

pub fn LocationSet.remove(edit self, location: [Segment]) {
  var removed: Int? = none
  @top.change_at(location, (edit node) => { removed = node.serial.take() })
  if removed is some(serial) { @serials.swap_remove(serial) }
}

pub fn LocationSet.list(self) -> List<Location> { @list_in(@top).map(((_, location)) => location) }

// The outermost place that a location is inside.
pub fn LocationSet.outermost_around(self, location: [Segment]) -> Location? {
  var node: read Node = @top
  for depth, segment in location {
    if node.serial is not none { return copy location[..depth] }
    node = try node.child(segment)
  }

  none
}

// Returns the places in the value that was removed, starting at it.
pub fn LocationSet.follow_removal(edit self, removed: [Segment]) -> List<Location> {
  var gone: Box<Node>? = none
  @top.change_at(parent_of(removed), (edit parent) => {
    gone = match removed[removed.size - 1] {
      :field(name) => parent.fields.swap_remove(name)
      :item(index) => if index < parent.items.size { parent.items.remove(index) } else { none }
    }
  })

  inside = @list_in((gone else return []).value)
  for (serial, _) in inside { @serials.swap_remove(serial) }
  inside.map(((_, location)) => location)
}

pub fn LocationSet.follow_insertion(edit self, inserted: [Segment]) {
  :item(index) = inserted.last() else return
  @top.change_at(parent_of(inserted), (edit parent) => {
    if index < parent.items.size { parent.items.insert(index, none) }
  })
}

fn LocationSet.list_in(self, node: Node) -> List<(Int, Location)> {
  var found = List<(Int, Location)>()
  node.collect([], edit found)
  found.sort_by_int(((serial, _)) => @serials.position(serial) else panic("every place is listed"))
  found
}

fn Node.collect(self, location: [Segment], edit found: List<(Int, Location)>) {
  if @serial is some(serial) { found.push((serial, copy location)) }
  for name, child in @fields { child.collect(location + [Segment.field(name)], edit found) }
  for index, item in @items {
    if item is some(child) { child.collect(location + [Segment.item(index)], edit found) }
  }
}

fn Node.child(self, segment: Segment) -> edit Node? {
  match segment {
    :field(name) => (try @fields.get(name)).value
    :item(index) => (try try @items.get(index)).value
  }
}

// Does nothing if there's no node there.
fn Node.change_at(edit self, path: [Segment], change: fn(edit Node)) {
  first = path.first() else return change(edit self)
  edit child = @child(first) else return

  // allow(may-not-terminate): The path is shorter in each call.
  child.change_at(path[1..], change)
}

// Gives a place its serial number. Returns false if it already has one.
fn Node.mark(edit self, path: [Segment], serial: Int) -> Bool {
  first = path.first() else {
    if @serial is not none { return false }
    @serial = serial
    return true
  }

  if @child(first) is none { @add_child(first) }

  // allow(may-not-terminate): The path is shorter in each call.
  (@child(first) else panic("it has just been added")).mark(path[1..], serial)
}

fn Node.add_child(edit self, segment: Segment) {
  match segment {
    :field(name) => @fields[name] = Box.of(Node {})
    :item(index) => {
      while @items.size <= index { @items.push(none) }
      @items[index] = Box.of(Node {})
    }
  }
}
