// Compares values in a later shape than the old one, where steps may have renamed or moved their
// objects' ids. For the comparison, each object is labeled with its id in a spare field.

import ./diffs { Difference, diff_moved }
import ./edits { Edit, Location, Segment, get, is_within }
import ./matching { Ids, have_different_ids, id_of }
import ./placed { Placed }
import ./sharing { id_location, is_in_old_shape }
import ./steps { Lens }
import ./values { Value }

// `before` is placed in the shape that this many steps leave. The result's locations start at it.
pub fn diff_in_shape(lens: Lens, shape: Size, before: Placed, after: Value) -> Difference {
  if before.value == after { return Difference {} }

  field = spare_name(before.value.json() + after.json())
  was = Labeler { lens, shape, field, whole: before }.label([], before.value)
  now = Labeler { lens, shape, field, whole: Placed { ..before, value: after } }.label([], after)

  // If the old side can see the value itself, it has already been matched.
  if have_different_ids(was, now, field) and not is_in_old_shape(lens, shape, before.location) {
    return Difference {
      changes: [:set([], after)],
      departures: [part_of(before.value, [])],
      arrivals: [part_of(after, [])],
    }
  }

  labeled = diff_moved(part_of(was, []), part_of(now, []), Ids { field })
  label = Segment.field(field)
  Difference {
    changes: labeled.changes
      .filter(change => not change.locations()[0].has(label))
      .map(change => match change {
        :set(location, _) => Edit.set(location, part_of(after, location).value)
        :insert(location, _) => :insert(location, part_of(after, location).value)
        else => change
      }),
    departures: labeled.departures
      .filter(gone => not gone.location.has(label))
      .map(gone => part_of(before.value, gone.location)),
    arrivals: labeled.arrivals
      .filter(come => not come.location.has(label))
      .map(come => part_of(after, come.location)),
  }
}

// A name that appears nowhere in some JSON.
fn spare_name(json: Str) -> Text {
  var number = 0
  while json.contains("(label {number})") { number += 1 }
  "(label {number})"
}

fn part_of(whole: Value, location: [Segment]) -> Placed {
  Placed {
    location,
    value: get(whole, location) else panic("labels leave every part in its place"),
  }
}

type Labeler { lens: read Lens, shape: Size, field: Text, whole: Placed }

// The location starts at the whole.
fn Labeler.label(self, location: [Segment], value: Value) -> Value {
  match value {
    :list(items) => Value.of_items(List.filled_by(items.size, index => {
      @label(location + [Segment.item(index)], items[index])
    }))
    :object(fields) => {
      var labeled = copy fields.value
      for name, child in fields {
        labeled[name] = @label(location + [Segment.field(name)], child)
      }

      // An object that lacks one may have been given an id that only the new side knows.
      if (@old_id(location) else copy id_of(value, @lens.id_field)) is some(id) {
        labeled[@field] = id
      }

      Value.of_fields(labeled)
    }
    else => value
  }
}

fn Labeler.old_id(self, object: [Segment]) -> Value? {
  place = try id_location(@lens, @shape, @whole.location[..] + object)
  if not is_within(place, @whole.location) { return none }
  id = try get(@whole.value, place[@whole.location.size..])
  if id is :null { none } else { id }
}
