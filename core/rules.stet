// What each kind of step does to one object. The rest of the package only finds the objects, and
// keeps track of edits.

import ./edits { Location, Segment }
import ./specs/routing { can_readdress, hides }
import ./specs/views { is_named }
import ./values { Fields, Value }

pub type Rule =
  | rename(old_name: Text, new_name: Text)
  | add(field: Text, initial: Value?)
  | hoist(host: Text, field: Text)
  | plunge(field: Text, host: Text)
  | nest(members: List<Text>, host: Text)
  | wrap(field: Text, blank: Blank)
  | convert(field: Text, pairs: List<Pair>)
  // The same, but a value that isn't listed passes through.
  | convert_some(field: Text, pairs: List<Pair>)

// An old value and a new one that mean the same. Neither is a list or an object.
pub data Pair { older: Value, newer: Value }

// How the old shape says that a wrapped field has no value.
pub type Blank = null | missing

// A forward translation goes from the old shape to the new one.
pub type Direction = forward | backward

pub table Problem | message: Str {
  name_taken      | "a step uses this name for something else"
  not_an_object   | "it has to be an object"
  not_a_list      | "it has to be a list"
  would_erase     | "clearing it in this way would erase the rest of its list"
  unlisted_value  | "its value isn't one that the step lists"
}

// Why an object doesn't have the shape that a rule describes. The location starts at the object.
pub data Flaw { location: Location, problem: Problem }

// The fields that the rule reads or writes, in either shape. It leaves all others alone.
internal fn Rule.names(self) -> List<Text> {
  match self {
    :rename(old_name, new_name) => [old_name, new_name]
    :add(field, _) | :wrap(field, _) | :convert(field, _) | :convert_some(field, _) => [field]
    :hoist(host, field) | :plunge(field, host) => [host, field]
    :nest(members, host) => members + [host]
  }
}

// The field whose values the rule replaces, if it's that kind of rule.
internal fn Rule.converted_field(self) -> read Text? {
  if self is :convert(field, _) | :convert_some(field, _) { field } else { none }
}

// No name is used for two things, and each new value that's listed has one meaning.
internal spec fn Rule.is_reversible(self) -> Bool {
  match self {
    :rename(first, second) | :hoist(first, second) | :plunge(first, second) => first != second
    :add(_, _) | :wrap(_, _) => true
    :nest(members, host) => not members.has(host) and every j in 0..members.size {
      every i in 0..j { members[i] != members[j] }
    }
    :convert(_, pairs) | :convert_some(_, pairs) => every j, pair in pairs {
      pair.older is not :list(_) | :object(_)
        and pair.newer is not :list(_) | :object(_)
        and every i in 0..j { pairs[i].newer != pair.newer }
    }
  }
}

// Returns the old view of an object.
internal fn Rule.to_old(self, take fields: Fields) -> Fields fails Flaw {
  match self {
    :rename(old_name, new_name) => rename_field(edit fields, new_name, old_name)
    :add(field, _) => _ = fields.swap_remove(field)
    :hoist(host, field) => move_into(edit fields, host, field)
    :plunge(field, host) => {
      check_has_object(fields, host)
      move_out_of(edit fields, host, field)
    }
    :nest(members, host) => {
      inner = fields_of(fields, host)
      _ = fields.swap_remove(host)
      for member in members { check_vacant(fields, member) }
      copy_members(members, inner, edit fields)
    }
    :wrap(field, blank) => match fields.get(field) {
      none | :null => {}
      :list([] | [:null, ..]) => write(edit fields, field, blank.value())
      :list([first, ..]) => fields[field] = first
      else => fail Flaw { location: [:field(field)], problem: :not_a_list }
    }
    :convert(field, pairs) => if fields.get(field) is some(value) {
      pair = pairs.first_where(pair => pair.newer == value) else fail unlisted(field)
      fields[field] = pair.older
    }
    :convert_some(field, pairs) => if fields.get(field) is some(value) {
      if pairs.first_where(pair => pair.newer == value) is some(pair) {
        fields[field] = pair.older
      } else if value.is_container() {
        fail unlisted(field)
      }
    }
  }

  fields
}

// Returns the new form of an old object. `prior` is the new form that it had until now, which
// supplies whatever the old shape can't express. It's none for an object that was just created.
internal fn Rule.to_new(self, take fields: Fields, prior: Fields?) -> Fields fails Flaw {
  match self {
    :rename(old_name, new_name) => rename_field(edit fields, old_name, new_name)
    :add(field, initial) => {
      check_vacant(fields, field)
      write(edit fields, field, if prior is some(known) { known.get(field) } else { initial })
    }
    :hoist(host, field) => {
      move_out_of(edit fields, host, field)

      // If the old view only has a host in order to hold the field, the new side still needs none.
      if prior is some(known) and known.has(field) and known.get(host) is none | :null {
        if fields.has(field) and fields_of(fields, host).is_empty() {
          write(edit fields, host, known.get(host))
        }
      }
    }
    :plunge(field, host) => {
      check_has_object(fields, host)
      move_into(edit fields, host, field)
    }
    :nest(members, host) => {
      check_vacant(fields, host)
      var inner = if prior is some(known) { fields_of(known, host) } else { Fields() }
      copy_members(members, fields, edit inner)
      fields.retain((name, _) => not members.has(name))
      fields[host] = Value.of_fields(inner)
    }
    :wrap(field, blank) => wrap_field(edit fields, field, blank, later_items(prior, field))
    :convert(field, pairs) => if fields.get(field) is some(value) {
      pair = pairs.first_where(pair => pair.older == value) else fail unlisted(field)
      fields[field] = pair.newer
    }
    :convert_some(field, pairs) => if fields.get(field) is some(value) {
      if pairs.first_where(pair => pair.older == value) is some(pair) {
        fields[field] = pair.newer
      } else if value.is_container() or pairs.any(pair => pair.newer == value) {
        // If a listed new value passed through, the old side would be shown its pair's instead.
        fail unlisted(field)
      }
    }
  }

  fields
}

// Makes the named fields of `destination` the same as those of `source`, whether or not it has
// them.
fn copy_members(members: [Text], source: Fields, edit destination: Fields) {
  claim every name: Text {
    identical(
      destination.get(name),
      if members.has(name) { source.get(name) } else { (old destination).get(name) },
    )
  }

  for index, member in members {
    invariant every name: Text {
      identical(
        destination.get(name),
        if members[..index].has(name) { source.get(name) } else { (old destination).get(name) },
      )
    }

    write(edit destination, member, source.get(member))
  }
}

fn Blank.value(self) -> Value? {
  if self is :null { Value.null } else { none }
}

// Puts a field's value at the front of a list, ahead of the later items that the list already had.
fn wrap_field(edit fields: Fields, field: Text, blank: Blank, later: [Value]) fails Flaw {
  match (fields.get(field), blank) {
    (:null, :null) | (none, :missing) => {
      // The null keeps the next item from becoming the old side's value.
      fields[field] = Value.of_items(if later.is_empty() { [] } else { [Value.null] + later })
    }

    // No list looks like this to the old side, so there would be nowhere for the later items.
    (:null | none, _) => if not later.is_empty() {
      fail Flaw { location: [:field(field)], problem: :would_erase }
    }
    (some(first), _) => fields[field] = Value.of_items([first] + later)
  }
}

fn later_items(prior: Fields?, field: Text) -> List<Value> {
  known = prior else return []
  if known.get(field) is :list(items) and items.size > 1 { copy items[1..] } else { [] }
}

// Where an edit inside an object lands in the other shape.
pub type Route =
  // The same value is at this location there.
  | to(Location)
  | hidden
  // No one value corresponds to it, so the rule's fields have to be worked out again.
  | recompute

// Routes a location that starts at the object. This is a shortcut for what `to_old` and `to_new`
// would say, which saves comparing values that an edit didn't touch. `lacks_host` is
// what that method says of the object.
internal fn Rule.route(self, direction: Direction, location: [Segment], lacks_host: Bool) -> Route {
  claim if @is_reversible() and not location.is_empty() and result is :to(there) {
    can_readdress(self, direction, location, there, lacks_host)
  }

  claim if result is :recompute { location is [:field(name), ..] and is_named(self, name) }
  claim (result is :hidden) == (direction is :backward and hides(self, location))

  [:field(name), ..] = location else return :to(location)
  rest = location[1..]
  if not @names().has(name) { return :to(location) }

  match (self, direction) {
    (:rename(old_name, new_name), :forward) if name == old_name => :to(under(new_name, rest))
    (:rename(old_name, new_name), :backward) if name == new_name => :to(under(old_name, rest))
    (:add(_, _), :backward) => :hidden

    // If the new shape lacks the host, these edits may have to create or remove it on one side.
    (:hoist(_, _), :forward) if rest.size <= 1 and lacks_host => :recompute
    (:hoist(_, _), :backward) | (:nest(_, _), :forward) if rest.is_empty() and lacks_host =>
      :recompute

    (:hoist(host, field), :forward) | (:plunge(field, host), :backward) => {
      if name != host or rest.is_empty() { return :recompute }
      if is_in(rest, field) { :to(rest) } else { :to(location) }
    }
    (:hoist(host, field), :backward) | (:plunge(field, host), :forward) => {
      if name == field { return :to(under(host, location)) }
      if rest.is_empty() or is_in(rest, field) { :recompute } else { :to(location) }
    }
    (:nest(_, host), :forward) if name != host => :to(under(host, location))
    (:nest(members, host), :backward) if name == host and not rest.is_empty() => {
      if members.any(member => is_in(rest, member)) { :to(rest) } else { :hidden }
    }
    (:wrap(field, _), :forward) if not rest.is_empty() =>
      :to(under(field, [Segment.item(0)] + rest))
    (:wrap(field, _), :backward) => match rest {
      [:item(0), _, ..] => :to(under(field, rest[1..]))
      [:item(index), ..] if index > 0 => :hidden
      else => :recompute
    }
    else => :recompute
  }
}

// Whether an object in its new shape does without the host that the rule names.
internal fn Rule.lacks_host(self, newer: Fields) -> Bool {
  self is :hoist(host, _) | :nest(_, host) and lacks_object(newer, host)
}

// Where an old value is in the new shape. A hoist splits its host in two, and a name that the rule
// needs for something else leads nowhere. The locations start at the object.
internal fn Rule.new_places(self, location: [Segment]) -> List<Location> {
  match (self, location) {
    (:hoist(host, field), [:field(name)]) if name == host => [under(host, []), under(field, [])]
    (:plunge(_, own) | :wrap(own, _) | :convert(own, _) | :convert_some(own, _), [:field(name)])
      if name == own => [under(own, [])]
    else => if @route(:forward, location, lacks_host: false) is :to(there) { [there] } else { [] }
  }
}

// Where a new value is in the old shape, or none if it's only in the new one. A wrapped field and
// its first item have the same place.
internal fn Rule.old_place(self, location: [Segment]) -> Location? {
  match (self, location) {
    (:hoist(own, _) | :plunge(_, own) | :convert(own, _) | :convert_some(own, _), [:field(name)])
        | (:wrap(own, _), [:field(name)] | [:field(name), :item(0)]) if name == own =>
          under(own, [])
    else => if @route(:backward, location, lacks_host: false) is :to(there) { there } else { none }
  }
}

fn is_in(location: [Segment], name: Text) -> Bool {
  location is [:field(first), ..] and first == name
}

fn under(name: Text, rest: [Segment]) -> Location { [Segment.field(name)] + rest }

fn rename_field(edit fields: Fields, source: Text, destination: Text) fails Flaw {
  check_vacant(fields, destination)
  value = fields.swap_remove(source)
  write(edit fields, destination, value)
}

// Moves a field into the object beside it, which is created if it's needed.
fn move_into(edit fields: Fields, host: Text, field: Text) fails Flaw {
  var inner = fields_of(fields, host)
  if inner.has(field) {
    fail Flaw { location: [:field(host), :field(field)], problem: :name_taken }
  }

  inner[field] = fields.swap_remove(field) else return
  fields[host] = Value.of_fields(inner)
}

fn move_out_of(edit fields: Fields, host: Text, field: Text) fails Flaw {
  check_vacant(fields, field)
  var inner = fields_of(fields, host)
  fields[field] = inner.swap_remove(field) else return
  fields[host] = Value.of_fields(inner)
}

// Returns the fields of a host, which has none if it's missing or null.
fn fields_of(fields: Fields, host: Text) -> Fields fails Flaw {
  match fields.get(host) {
    none | :null => Fields()
    :object(inner) => inner.value
    else => fail Flaw { location: [:field(host)], problem: :not_an_object }
  }
}

// If a plunge created its host, the old view couldn't tell whether to show an empty one.
fn check_has_object(fields: Fields, host: Text) fails Flaw {
  if lacks_object(fields, host) {
    fail Flaw { location: [:field(host)], problem: :not_an_object }
  }
}

fn lacks_object(fields: Fields, host: Text) -> Bool { fields.get(host) is not :object(_) }

// Unless a step says that it may, a value doesn't pass through: the other program may not read it.
fn unlisted(field: Text) -> Flaw { Flaw { location: [:field(field)], problem: :unlisted_value } }

// A field that's in the way would be overwritten, or mistaken for the one that belongs there.
fn check_vacant(fields: Fields, name: Text) fails Flaw {
  if fields.has(name) { fail Flaw { location: [:field(name)], problem: :name_taken } }
}

// Sets a field, or removes it if there's no value.
fn write(edit fields: Fields, name: Text, take value: Value?) {
  if take value is some(present) { fields[name] = present } else { _ = fields.swap_remove(name) }
}
