// Values together with their locations, and how to look through them.

import ./edits { Location, Segment, for_each_child }
import ./matching { id_of }
import ./values { Value }

// A value, and where it is in a document.
pub data Placed { location: Location, value: Value }

// One value, as it's placed before an edit or a batch and after it.
pub data Counterparts { before: Placed, after: Placed }

// Which of those two documents a value is in.
pub type Side = before | after

pub fn Placed.children_where(self, is_wanted: fn(Segment, Value) -> Bool) -> List<Placed> {
  var children = List<Placed>()
  for_each_child(@value, (take segment, value) => {
    if is_wanted(segment, value) { children.push(@child(segment, value)) }
  })

  children
}

pub fn Placed.child(self, take segment: Segment, take value: Value) -> Placed {
  Placed { location: @location[..] + [segment], value }
}

// The children that are lists or objects. There are none below the depth `deepest`.
pub fn Placed.containers(self, deepest: Int? = none) -> List<Placed> {
  if deepest is some(limit) and @location.size >= limit { return [] }
  @children_where((_, value) => value.is_container())
}

// What a walk does after it has visited an item.
pub type Next = look_inside | pass_over | stop

// Visits the lists' items in a value, with their ids, in the document's order. That includes the
// value itself, but no scalar inside it. Returns whether it was stopped.
pub fn walk_items(
  take start: Placed,
  id_field: Str,
  visit: fn(Placed, read Value?) -> Next,
  deepest: Int? = none,
) -> ignorable Bool {
  var waiting: List<Placed> = [start]

  // allow(may-not-terminate): Each round replaces a value by those inside it.
  while waiting.pop() is some(placed) {
    if placed.location.last() is :item(_) {
      match visit(placed, id_of(placed.value, id_field)) {
        :look_inside => {}
        :pass_over => continue
        :stop => return true
      }
    }

    var inside = placed.containers(deepest)
    while inside.pop() is some(child) { waiting.push(child) }
  }

  false
}
