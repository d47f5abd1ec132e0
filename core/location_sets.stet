// A set of locations that follows a document's items as they shift.

import ./edits { Location, Segment, parent_of }
import ./trees { Payload, Tree }

pub type LocationSet {
  top: Tree<Mark>,
  // Each place has a serial number, which a shift doesn't change. This gives the places their
  // order.
  serials: Set<Int> = Set(),
  next_serial: Int = 0,
}

// The serial number is none unless the location is in the set.
type Mark { serial: Int? = none }

Mark is Payload {
  fn blank() -> Mark { Mark {} }

  fn is_blank(self) -> Bool { @serial is none }
}

pub fn LocationSet.new() -> LocationSet { LocationSet { top: Tree.new() } }

pub fn LocationSet.add(edit self, location: [Segment]) {
  next = @next_serial
  is_new = @top.change_at(location, (edit node) => {
    if not node.own.is_blank() { return false }
    node.own.serial = next
    true
  })

  if not is_new { return }
  @serials.add(next)
  @next_serial += 1
}

// Its node stays, since making one far down a list again would take time in proportion to the list.
pub fn LocationSet.remove(edit self, location: [Segment]) {
  var removed: Int? = none
  @top.change_existing(location, (edit node) => { removed = node.own.serial.take() })
  if removed is some(serial) { @serials.swap_remove(serial) }
}

pub fn LocationSet.list(self) -> List<Location> { @list_in(@top).map(((_, location)) => location) }

// The outermost place that a location is inside.
pub fn LocationSet.outermost_around(self, location: [Segment]) -> Location? {
  var node: read Tree<Mark> = @top
  for depth, segment in location {
    if node.own.serial is not none { return copy location[..depth] }
    node = try node.child(segment)
  }

  none
}

// Returns the places in the value that was removed, starting at it.
pub fn LocationSet.follow_removal(edit self, removed: [Segment]) -> List<Location> {
  var gone: Box<Tree<Mark>>? = none
  @top.change_existing(parent_of(removed), (edit parent) => {
    gone = parent.follow_removal(removed[removed.size - 1])
  })

  inside = @list_in((gone else return []).value)
  for (serial, _) in inside { @serials.swap_remove(serial) }
  inside.map(((_, location)) => location)
}

pub fn LocationSet.follow_insertion(edit self, inserted: [Segment]) {
  last = inserted.last() else return
  @top.change_existing(parent_of(inserted), (edit parent) => parent.follow_insertion(last))
}

fn LocationSet.list_in(self, node: Tree<Mark>) -> List<(Int, Location)> {
  var found = List<(Int, Location)>()
  node.visit_all((location, mark) => {
    if mark.serial is some(serial) { found.push((serial, copy location)) }
  })

  found.sort_by_int(((serial, _)) => @serials.position(serial) else panic("every place is listed"))
  found
}
