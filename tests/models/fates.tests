// Where an edit from the old side takes each value of the old document, by README.md's "What
// happens to hidden data". It uses none of the package's logic.

import lenses { Edit, Location, Rule, Segment, Step, Value, apply, at, get }
import ../support/documents { is_within, locations, value_at }
import ./hidden { Hidden, below_scope, follows }

// Where the README leaves the translator to guess, there's more than one possibility.
pub data Fate { places: List<Location> = [], may_be_deleted: Bool = true }

fn kept_at(place: Location) -> Fate { Fate { places: [place], may_be_deleted: false } }

pub fn Fate.is_certain(self) -> Bool { @places.is_empty() or not @may_be_deleted }

pub fn fate_of(steps: [Step], older: Value, change: Edit, hidden: Hidden) -> Fate {
  location = hidden.owner
  match change {
    :insert(inserted, _) => kept_at(shifted(location, inserted, 1))
    :remove(removed) => {
      if is_within(location, removed) { Fate {} } else { kept_at(shifted(location, removed, -1)) }
    }
    :set(rewritten, after) => {
      if not is_within(location, rewritten) { return kept_at(location) }
      before = value_at(older, rewritten)
      rest = location[rewritten.size..]
      var fate = fate_in_rewrite(before, after, rewritten, rest)
      if fate.may_be_deleted {
        fate.places.append(places_by_id(before, after, rewritten, rest))
      }

      fate
    }
    :move(origin, destination) => {
      if not is_within(location, origin) {
        return kept_at(shifted(shifted(location, origin, -1), destination, 1))
      }

      place = destination + location[origin.size..]
      if not steps_differ(steps, origin, destination) { return kept_at(place) }

      // Whether such a step applies to the same part is left to `expect_shared_data_kept`.
      rule = steps[hidden.step()].rule
      may_go_along = steps_at(steps, destination).any(((index, _)) => steps[index].rule == rule)
      if may_go_along { Fate { places: [place] } } else { Fate {} }
    }
  }
}

// Follows the insertion or removal of some other value.
fn shifted(take location: Location, other: Location, by_count: Int) -> Location {
  :item(first) = other.last() else return location
  depth = other.size - 1
  if is_within(location, other[..depth])
      and location.get(depth) is :item(index)
      and index >= first {
    location[depth] = :item(index + by_count)
  }

  location
}

// `after` has been set over `before`, and is at `place`. This follows the value at `rest` in that.
fn fate_in_rewrite(before: Value, after: Value, place: Location, rest: [Segment]) -> Fate {
  has_other_id = (id_of(before), id_of(after)) is (some(was), some(now)) and was != now
  if has_other_id and not place.is_empty() { return Fate {} }

  match (before, after, rest) {
    (:object(_), :object(_), []) => kept_at(place)
    (:object(was), :object(now), [:field(name), ..]) if now.has(name) => {
      fate_in_rewrite(was[name], now[name], place + rest[..1], rest[1..])
    }
    _ if before == after => kept_at(place + rest)
    (:list(was), :list(now), [:item(index), ..]) => {
      item = was[index]
      is_clear = was.count(other => is_like(item, other)) == 1
        and now.count(other => is_like(item, other)) == 1

      var fate = Fate { may_be_deleted: not is_clear }
      for position, other in now {
        if is_like(item, other) or (not is_clear and may_become(item, other)) {
          inner = fate_in_rewrite(item, other, place + [Segment.item(position)], rest[1..])
          fate.places.extend(inner.places)
          if inner.may_be_deleted { fate.may_be_deleted = true }
        }
      }

      fate
    }
    else => Fate {}
  }
}

// An item is known by its id, or else by its contents.
fn is_like(item: Value, other: Value) -> Bool {
  if id_of(item) is none { item == other } else { id_of(item) == id_of(other) }
}

// An item may only gain or lose its id if nothing else changes.
fn may_become(item: Value, other: Value) -> Bool {
  match (id_of(item), id_of(other)) {
    (some(id), none) => with_id(other, id) == item
    (none, some(id)) => with_id(item, id) == other
    else => id_of(item) == id_of(other)
  }
}

fn with_id(take item: Value, id: Value) -> Value? {
  _ = apply(edit item, :set(at("id"), id)) catch _ { return none }
  item
}

fn id_of(value: Value) -> Value? {
  id = try get(value, at("id"))
  if id is :null { none } else { id }
}

// Where the value at `rest` would be, if an item that holds it had gone to another list.
// sessions/objects_with_unique_ids.tests has unique ids, and so checks that it does.
fn places_by_id(before: Value, after: Value, place: Location, rest: [Segment]) -> List<Location> {
  var places = List<Location>()
  for depth in 1..=rest.size {
    if rest[depth - 1] is not :item(_) { continue }
    id = id_of(value_at(before, rest[..depth])) else continue
    for item in locations(after) {
      if item.last() is :item(_) and id_of(value_at(after, item)) == id {
        places.append(
          fate_in_rewrite(
            value_at(before, rest[..depth]),
            value_at(after, item),
            place + item,
            rest[depth..],
          ).places
        )
      }
    }
  }

  places
}

// Whether some step doesn't apply to two old locations alike.
pub fn steps_differ(steps: [Step], first: Location, second: Location) -> Bool {
  steps_at(steps, first) != steps_at(steps, second)
}

// The steps that apply to an old location or inside it, each with the depth that it has by then.
fn steps_at(steps: [Step], location: Location) -> List<(Size, Int)> {
  var found = List<(Size, Int)>(), places: List<Location> = [location]
  for index, step in steps {
    for place in take replace(edit places, []) {
      inner = below_scope(step, place) else {
        if follows(step.scope, place) { found.push((index, place.size)) }
        places.push(place)
        continue
      }

      if reshapes(step.rule, inner) { found.push((index, place.size)) }
      for part in new_places(step.rule, inner) { places.push(place[..step.scope.size] + part) }
    }
  }

  found
}

// Whether a rule changes the value in a field of its object, and not just where it is.
fn reshapes(rule: Rule, location: Location) -> Bool {
  rule is :hoist(name, _)
      | :plunge(_, name)
      | :wrap(name, _)
      | :convert(name, _)
      | :convert_some(name, _)
    and location == [Segment.field(name)]
}

fn new_places(rule: Rule, location: Location) -> List<Location> {
  [:field(name), ..] = location else return [location]
  rest = location[1..]
  match rule {
    :rename(old_name, new_name) if name == old_name => [[Segment.field(new_name)] + rest]
    :hoist(host, field) if name == host and rest.is_empty() => [location, [Segment.field(field)]]
    :hoist(host, field) if name == host and rest[0] == Segment.field(field) => [copy rest]
    :plunge(field, host) if name == field => [[Segment.field(host)] + location]
    :nest(members, host) if members.has(name) => [[Segment.field(host)] + location]
    :wrap(field, _) if name == field => [location[..1] + [Segment.item(0)] + rest]
    else => [location]
  }
}

test "a rewritten item's fate is certain if its id or its contents tell it apart" {
  before = Value.parse(`[{"id":1},{"id":2},{"a":1},{"a":2}]`)
  after = Value.parse(`[{"a":1},{"a":3},{"id":1,"a":4}]`)
  expect fate_in_rewrite(before, after, [], at("0")) == kept_at(at("2"))
  expect fate_in_rewrite(before, after, [], at("1")) == Fate {}
  expect fate_in_rewrite(before, after, [], at("2")) == kept_at(at("0"))
  expect not fate_in_rewrite(before, after, [], at("3")).is_certain()
}
