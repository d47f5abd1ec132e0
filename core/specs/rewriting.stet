// What a list of edits does to one part of a document.

part of contents

pub spec fn Data.after_all(self, changes: [Edit]) -> Data? {
  decreases changes.size

  last = changes.last() else return self
  (try @after_all(changes[..changes.size - 1])).after(last)
}

pub spec fn Data.with_part(self, location: [Segment], part: Data) -> Data {
  decreases location.size

  if location.is_empty() { return part }
  @with_child(location[0], @child(location[0]).with_part(location[1..], part))
}

pub proof fn edits_are_joined(document: Data, first: [Edit], second: [Edit]) {
  decreases second.size

  claim document.after_all(first + second)
    == if document.after_all(first) is some(halfway) { halfway.after_all(second) } else { none }

  if not second.is_empty() { edits_are_joined(document, first, second[..second.size - 1]) }
}

pub proof fn first_edit_comes_first(document: Data, changes: [Edit]) {
  require not changes.is_empty()

  claim document.after_all(changes)
    == if document.after(changes[0]) is some(next) { next.after_all(changes[1..]) } else { none }
}

pub proof fn locations_are_joined(document: Data, outer: [Segment], inner: [Segment], part: Data) {
  decreases outer.size

  claim document.at(outer + inner) == document.at(outer).at(inner)
  claim document.with_part(outer + inner, part)
    == document.with_part(outer, document.at(outer).with_part(inner, part))

  if not outer.is_empty() {
    locations_are_joined(document.child(outer[0]), outer[1..], inner, part)
  }
}

pub proof fn part_is_put_back(document: Data, location: [Segment], part: Data, other: Data) {
  require document.at(location) is not :absent
  decreases location.size

  spec changed = document.with_part(location, part)
  claim changed.at(location) == part
  claim changed.with_part(location, other) == document.with_part(location, other)
  claim document.with_part(location, document.at(location)) == document
  claim document.changed(location, :set(part)) == changed

  if location.first() is some(first) {
    spec child = document.child(first)
    part_is_put_back(child, location[1..], part, other)
    child_is_put_back(
      document,
      first,
      child.with_part(location[1..], part),
      child.with_part(location[1..], other),
    )
  }
}

pub proof fn change_stays_inside(
  document: Data,
  outer: [Segment],
  inner: [Segment],
  action: Change,
) {
  require not inner.is_empty()
  decreases outer.size

  claim match document.at(outer).changed(inner, action) {
    some(part) => document.changed(outer + inner, action) == document.with_part(outer, part)
      and part is not :absent
      and document.at(outer) is not :absent
    none => document.changed(outer + inner, action) is none
  }

  if not outer.is_empty() {
    change_stays_inside(document.child(outer[0]), outer[1..], inner, action)
  }
}

// Wherever the `earlier` edits leave `was` at a location, the `later` ones leave `now` there, and
// have the same effect everywhere else.
pub spec fn advances(
  earlier: [Edit],
  later: [Edit],
  location: [Segment],
  was: Data,
  now: Data,
) -> Bool {
  opaque

  every start: Data {
    if start.after_all(earlier) is some(document) and document.at(location) == was {
      start.after_all(later) == document.with_part(location, now)
    }
  }
}

// The edits turn `was` into `now`, in any document that has it at that location.
pub spec fn rewrites(changes: [Edit], location: [Segment], was: Data, now: Data) -> Bool {
  advances([], changes, location, was, now)
}

pub proof fn rewrite_applies(document: Data, changes: [Edit], location: [Segment], now: Data) {
  require rewrites(changes, location, document.at(location), now)

  claim document.after_all(changes) == document.with_part(location, now)
}

pub proof fn advance_by_nothing(changes: [Edit], location: [Segment], was: Data) {
  require was is not :absent

  claim advances(changes, changes, location, was, was)

  prove every start: Data {
    if start.after_all(changes) is some(document) and document.at(location) == was {
      start.after_all(changes) == document.with_part(location, was)
    }
  } by {
    if start.after_all(changes) is some(document) { part_is_put_back(document, location, was, was) }
  }
}

pub proof fn advance_twice(
  first: [Edit],
  second: [Edit],
  third: [Edit],
  location: [Segment],
  was: Data,
  between: Data,
  now: Data,
) {
  require was is not :absent
  require advances(first, second, location, was, between)
  require advances(second, third, location, between, now)

  claim advances(first, third, location, was, now)

  prove every start: Data {
    if start.after_all(first) is some(document) and document.at(location) == was {
      start.after_all(third) == document.with_part(location, now)
    }
  } by {
    if start.after_all(first) is some(document) {
      part_is_put_back(document, location, between, now)
    }
  }
}

pub proof fn advance_in_child(
  earlier: [Edit],
  later: [Edit],
  location: [Segment],
  was: Data,
  segment: Segment,
  child: Data,
) {
  require advances(earlier, later, location + [segment], was.child(segment), child)

  claim advances(earlier, later, location, was, was.with_child(segment, child))

  prove every start: Data {
    if start.after_all(earlier) is some(document) and document.at(location) == was {
      start.after_all(later) == document.with_part(location, was.with_child(segment, child))
    }
  } by {
    if start.after_all(earlier) is some(document) {
      locations_are_joined(document, location, [segment], child)
    }
  }
}

pub proof fn advance_by_set(changes: [Edit], location: Location, was: Data, value: Value) {
  require was is not :absent

  claim advances(changes, changes + [Edit.set(location, value)], location, was, data_of(value))

  prove every document: Data {
    if document.at(location) == was {
      document.after(:set(location, value)) == document.with_part(location, data_of(value))
    }
  } by {
    part_is_put_back(document, location, data_of(value), was)
  }
}

// Whether an edit makes this change at this location.
pub spec fn makes(change: Edit, location: [Segment], action: Change) -> Bool {
  match change {
    :set(own, value) => own == location and action == :set(data_of(value))
    :insert(own, value) => own == location and action == :insert(data_of(value))
    :remove(own) => own == location and action is :remove
    :move(_, _) => false
  }
}

pub proof fn advance_by_change(
  changes: [Edit],
  change: Edit,
  location: [Segment],
  was: Data,
  inner: [Segment],
  action: Change,
) {
  require not inner.is_empty(), makes(change, location + inner, action)

  claim if was.changed(inner, action) is some(now) {
    advances(changes, changes + [change], location, was, now)
  }

  if was.changed(inner, action) is some(now) {
    prove every document: Data {
      if document.at(location) == was {
        document.after(change) == document.with_part(location, now)
      }
    } by {
      change_stays_inside(document, location, inner, action)
    }
  }
}

pub proof fn rewrite_goes_on(
  changes: [Edit],
  change: Edit,
  location: [Segment],
  start: Data,
  was: Data,
  inner: [Segment],
  action: Change,
) {
  require start is not :absent, rewrites(changes, location, start, was)
  require not inner.is_empty(), makes(change, location + inner, action)

  claim if was.changed(inner, action) is some(now) {
    rewrites(changes + [change], location, start, now)
  }

  advance_by_change(changes, change, location, was, inner, action)
  if was.changed(inner, action) is some(now) {
    advance_twice([], changes, changes + [change], location, start, was, now)
  }
}

pub proof fn rewrites_are_joined(
  first: [Edit],
  second: [Edit],
  location: [Segment],
  was: Data,
  between: Data,
  now: Data,
) {
  require was is not :absent
  require rewrites(first, location, was, between), rewrites(second, location, between, now)

  claim rewrites(first + second, location, was, now)

  prove every start: Data {
    if start.after_all(first) is some(document) and document.at(location) == between {
      start.after_all(first + second) == document.with_part(location, now)
    }
  } by {
    edits_are_joined(start, first, second)
  }

  advance_twice([], first, first + second, location, was, between, now)
}

pub spec fn with_item_moved<T: Exact>(items: [T], origin: Int, destination: Int) -> [T] {
  require 0 <= origin < items.size, 0 <= destination < items.size

  items.without(origin)[..destination] + [items[origin]] + items.without(origin)[destination..]
}

pub proof fn advance_by_move(
  changes: [Edit],
  change: Edit,
  location: [Segment],
  items: [Data],
  here: Size,
  there: Size,
) {
  require here < items.size, there < items.size
  require change is :move(origin, destination)
    and origin == location + [Segment.item(here)]
    and destination == location + [Segment.item(there)]

  spec now = Data.list(with_item_moved(items, here, there))
  claim advances(changes, changes + [change], location, :list(items), now)

  spec halfway = Data.list(items.without(here))
  prove every document: Data {
    if document.at(location) == :list(items) {
      document.after(change) == document.with_part(location, now)
    }
  } by {
    locations_are_joined(document, location, [Segment.item(here)], now)
    change_stays_inside(document, location, [Segment.item(here)], :remove)
    part_is_put_back(document, location, halfway, now)
    change_stays_inside(
      document.with_part(location, halfway),
      location,
      [Segment.item(there)],
      :insert(items[here]),
    )
  }
}

// Whether an edit touches only what's inside a container.
pub spec fn stays_in(change: Edit, container: [Segment]) -> Bool {
  container.is_empty() or match change {
    :set(location, _) | :insert(location, _) | :remove(location) => is_below(location, container)
    :move(origin, destination) => is_below(origin, container) and is_below(destination, container)
  }
}

pub spec fn is_below(location: [Segment], container: [Segment]) -> Bool {
  location.size > container.size and location[..container.size] == container
}

pub proof fn only_the_container_changes(document: Data, changes: [Edit], container: [Segment]) {
  require every change in changes { stays_in(change, container) }
  require not changes.is_empty()
  decreases changes.size

  claim if document.after_all(changes) is some(now) { differ_only_at(document, now, container) }

  spec earlier = changes[..changes.size - 1]
  if container.is_empty() { return }
  if not earlier.is_empty() { only_the_container_changes(document, earlier, container) }
  if document.after_all(earlier) is some(was) {
    spec last = changes[changes.size - 1]
    if last is :set(location, value) {
      change_is_contained(document, was, container, location, :set(data_of(value)))
    }

    if last is :insert(location, value) {
      change_is_contained(document, was, container, location, :insert(data_of(value)))
    }

    if last is :move(origin, destination) and was.changed(origin, :remove) is some(halfway) {
      change_is_contained(document, halfway, container, destination, :insert(was.at(origin)))
    }
  }
}

pub spec fn differ_only_at(was: Data, now: Data, location: [Segment]) -> Bool {
  (location.is_empty() or was.at(location) is not :absent)
    and now == was.with_part(location, now.at(location))
}

proof fn change_is_contained(
  start: Data,
  was: Data,
  container: [Segment],
  location: [Segment],
  action: Change,
) {
  require not container.is_empty()
  require is_below(location, container), was == start or differ_only_at(start, was, container)

  claim if was.changed(location, action) is some(now) { differ_only_at(start, now, container) }

  spec inner = location[container.size..]
  change_stays_inside(was, container, inner, action)
  if was.at(container).changed(inner, action) is some(part) {
    part_is_put_back(was, container, part, part)
    part_is_put_back(start, container, was.at(container), part)
  }
}

// Whether all the values that some edits write are more than this many levels down.
pub spec fn write_below(changes: [Edit], depth: Int) -> Bool {
  every change in changes {
    if change is :set(location, _) | :insert(location, _) { location.size > depth }
  }
}
