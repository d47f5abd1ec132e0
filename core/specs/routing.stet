// Why an edit inside an object can just be readdressed: the same edit at the matching location
// keeps the two objects in step, and an edit of hidden data needs no counterpart.

import ../edits { Segment }
import ../rules { Direction, Rule }
import ./contents { Change, Data }
import ./views { is_named, shows }

// Whether an old location and a new one are the same value's. Both start at the rule's object.
pub spec fn correspond(rule: Rule, older: [Segment], newer: [Segment]) -> Bool {
  first = older.first() else return false
  :field(name) = first else return newer == older
  if not is_named(rule, name) { return newer == older }

  match rule {
    :rename(old_name, new_name) =>
      name == old_name and newer == [Segment.field(new_name)] + older[1..]
    :hoist(host, field) => leaves_host(host, field, older, newer)
    :plunge(field, host) => leaves_host(host, field, newer, older)
    :nest(_, host) => name != host and newer == [Segment.field(host)] + older
    :wrap(_, _) => older.size > 1 and newer == [first, Segment.item(0)] + older[1..]
    :add(_, _) | :convert(_, _) | :convert_some(_, _) => false
  }
}

// Of all that's inside a host, just one field is somewhere else in the other shape.
spec fn leaves_host(host: Text, field: Text, inside: [Segment], other: [Segment]) -> Bool {
  inside.size > 1
    and inside[0] == Segment.field(host)
    and other == if inside[1] == Segment.field(field) { inside[1..] } else { inside }
}

// Whether an edit at this old location could create or remove a host that the new object lacks.
pub spec fn needs_host(rule: Rule, older: [Segment]) -> Bool {
  match (rule, older) {
    (:hoist(host, _), [:field(name), _]) => name == host
    (:nest(members, _), [:field(name)]) => members.has(name)
    else => false
  }
}

// If the new side can make an edit inside a host, then it doesn't lack one.
pub spec fn can_readdress(
  rule: Rule,
  direction: Direction,
  here: [Segment],
  there: [Segment],
  lacks_host: Bool,
) -> Bool {
  match direction {
    :forward => correspond(rule, here, there) and not (lacks_host and needs_host(rule, here))
    :backward => correspond(rule, there, here)
      and not (lacks_host and needs_host(rule, there) and here.size == 1)
  }
}

pub spec fn is_without_host(rule: Rule, newer: Data) -> Bool {
  rule is :hoist(host, _) | :nest(_, host) and newer.field(host) is not :object(_)
}

// Whether a new location is in an added field, a nest's other fields or a list's later items.
pub spec fn hides(rule: Rule, newer: [Segment]) -> Bool {
  match (rule, newer) {
    (:add(field, _), [:field(name), ..]) => name == field
    (:nest(members, host), [:field(name), inner, ..]) =>
      name == host and not (inner is :field(member) and members.has(member))
    (:wrap(field, _), [:field(name), :item(index), ..]) => name == field and index > 0
    else => false
  }
}

pub proof fn hidden_changes_are_not_shown(
  rule: Rule,
  newer: Data,
  older: Data,
  location: [Segment],
  action: Change,
) {
  require rule.is_reversible(), shows(rule, newer, older), hides(rule, location)

  claim if newer.changed(location, action) is some(now) { shows(rule, now, older) }
}

// The same change at both locations keeps the objects in step, and whichever side made it, the
// other can.
pub spec fn can_be_mirrored(
  rule: Rule,
  newer: Data,
  older: Data,
  new_place: [Segment],
  old_place: [Segment],
  action: Change,
) -> Bool {
  is_blocked = needs_host(rule, old_place) and is_without_host(rule, newer)
  match (newer.changed(new_place, action), older.changed(old_place, action)) {
    (some(_), _) if is_blocked => new_place.size == 1
    (some(new_now), some(old_now)) => shows(rule, new_now, old_now)
    (none, none) => true
    else => is_blocked
  }
}

pub proof fn corresponding_changes_are_shown(
  rule: Rule,
  newer: Data,
  older: Data,
  new_place: [Segment],
  old_place: [Segment],
  action: Change,
) {
  require rule.is_reversible(), shows(rule, newer, older), correspond(rule, old_place, new_place)

  claim newer.at(new_place) == older.at(old_place)

  claim can_be_mirrored(rule, newer, older, new_place, old_place, action) by {
    unfold newer.changed(new_place, action) 3
    unfold older.changed(old_place, action) 3
    cases rule, old_place[0] is :field(name) and is_named(rule, name), new_place == old_place
  }

  prove if new_place.size == old_place.size { new_place[1..] == old_place[1..] }
  prove if new_place.size > old_place.size { new_place[1..][1..] == old_place[1..] }
  prove if new_place.size < old_place.size { new_place[1..] == old_place[1..][1..] }
}
