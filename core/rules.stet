// What each kind of step does to one object. The rest of the package only finds the objects, and
// keeps track of edits.

import ./edits { Location, Segment }
import ./values { Fields, Value }

pub type Rule = rename(old_name: Text, new_name: Text) | add(field: Text, initial: Value?)

// A forward translation goes from the old shape to the new one.
pub type Direction = forward | backward

pub table Problem | message: Str {
  name_taken      | "a step uses this name for something else"
}

// Why an object doesn't have the shape that a rule describes. The location starts at the object.
pub data Flaw { location: Location, problem: Problem }

// The fields that the rule reads or writes, in either shape. It leaves all others alone.
internal fn Rule.names(self) -> List<Text> {
  match self {
    :rename(old_name, new_name) => [old_name, new_name]
    :add(field, _) => [field]
  }
}

// Returns the old view of an object.
internal fn Rule.to_old(self, take fields: Fields) -> Fields fails Flaw {
  match self {
    :rename(old_name, new_name) => rename_field(edit fields, new_name, old_name)
    :add(field, _) => _ = fields.swap_remove(field)
  }

  fields
}

// Returns the new form of an old object. `prior` is the new form that it had until now, which
// supplies whatever the old shape can't express. It's none for an object that was just created.
internal fn Rule.to_new(self, take fields: Fields, prior: Fields?) -> Fields fails Flaw {
  match self {
    :rename(old_name, new_name) => rename_field(edit fields, old_name, new_name)
    :add(field, initial) => {
      check_vacant(fields, field)
      write(edit fields, field, if prior is some(known) { known.get(field) } else { initial })
    }
  }

  fields
}

// Where an edit inside an object lands in the other shape.
pub type Route =
  // The same value is at this location there.
  | to(Location)
  | hidden
  // No one value corresponds to it, so the rule's fields have to be worked out again.
  | recompute

// Routes a location that starts at the object. This is a shortcut for what `to_old` and `to_new`
// would say, which saves comparing values that an edit didn't touch.
internal fn Rule.route(self, direction: Direction, location: [Segment]) -> Route {
  [:field(name), ..] = location else return :to(location)
  rest = location[1..]
  if not @names().has(name) { return :to(location) }

  match (self, direction) {
    (:rename(old_name, new_name), :forward) if name == old_name => :to(under(new_name, rest))
    (:rename(old_name, new_name), :backward) if name == new_name => :to(under(old_name, rest))
    (:add(_, _), :backward) => :hidden
    else => :recompute
  }
}

fn under(name: Text, rest: [Segment]) -> Location { [Segment.field(name)] + rest }

fn rename_field(edit fields: Fields, source: Text, destination: Text) fails Flaw {
  check_vacant(fields, destination)
  value = fields.swap_remove(source)
  write(edit fields, destination, value)
}

// A field that's in the way would be overwritten, or mistaken for the one that belongs there.
fn check_vacant(fields: Fields, name: Text) fails Flaw {
  if fields.has(name) { fail Flaw { location: [:field(name)], problem: :name_taken } }
}

// Sets a field, or removes it if there's no value.
fn write(edit fields: Fields, name: Text, take value: Value?) {
  if take value is some(present) { fields[name] = present } else { _ = fields.swap_remove(name) }
}
