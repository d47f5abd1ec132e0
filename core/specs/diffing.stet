// The terms and lemmas in the proof that a diff turns one value into the other.

part of diffs

// The changes that have been found since `start` turn `was` into `now`.
spec fn Differ.has_turned(self, start: Differ, was: Data, now: Data) -> Bool {
  @location == start.location and advances(start.found.changes, @found.changes, @location, was, now)
}

proof fn turned_by_nothing(start: Differ, was: Data) {
  require was is not :absent

  claim start.has_turned(start, was, was)

  contents.advance_by_nothing(start.found.changes, start.location, was)
}

proof fn turned_further(
  start: Differ,
  last: Differ,
  next: Differ,
  was: Data,
  between: Data,
  now: Data,
) {
  require was is not :absent,
    last.has_turned(start, was, between),
    next.has_turned(last, between, now)

  claim next.has_turned(start, was, now)

  contents.advance_twice(
    start.found.changes, last.found.changes, next.found.changes, start.location, was, between, now,
  )
}

// Whatever holds the child, the latest change does this to it.
spec fn Differ.has_changed_child(self, start: Differ, segment: Segment, action: Change) -> Bool {
  @location == start.location and every was: Data {
    if was.changed([segment], action) is some(now) { @has_turned(start, was, now) }
  }
}

proof fn child_was_changed(start: Differ, next: Differ, segment: Segment, action: Change) {
  require next.location == start.location
  require next.found.changes.last() is some(change)
    and identical(next.found.changes, start.found.changes + [change])
    and contents.makes(change, start.location + [segment], action)

  claim next.has_changed_child(start, segment, action)

  spec change = next.found.changes[start.found.changes.size]
  prove every was: Data {
    if was.changed([segment], action) is some(now) { next.has_turned(start, was, now) }
  } by {
    contents.advance_by_change(start.found.changes, change, start.location, was, [segment], action)
  }
}

spec fn items_at(list: Data, indexes: [Size]) -> List<Data> {
  indexes.map(index => list.child(:item(index)))
}

// The list that has just the items at these indexes.
spec fn chosen(list: Data, indexes: [Size]) -> Data { :list(items_at(list, indexes)) }

proof fn rise_by_one_at_least(numbers: [Int], first: Int, last: Int) {
  require 0 <= first <= last < numbers.size
  require every i in 1..numbers.size { numbers[i - 1] < numbers[i] }
  decreases last

  claim numbers[last] - numbers[first] >= last - first

  if first < last { rise_by_one_at_least(numbers, first, last - 1) }
}

// The changes that have been found since `start` write nothing above this depth.
spec fn Differ.has_kept_to(self, start: Differ, depth: Int) -> Bool {
  every above in 0..depth {
    not write_below(start.found.changes, above) or write_below(@found.changes, above)
  }
}

// Two objects have these fields, and are the same in any others.
pub spec fn differ_in(start: Data, goal: Data, before: Fields, after: Fields) -> Bool {
  start is :object(_) and goal is :object(_) and every name: Text {
    if before.has(name) or after.has(name) {
      start.field(name) == data_or_absent(before.get(name))
        and goal.field(name) == data_or_absent(after.get(name))
    } else {
      start.field(name) == goal.field(name)
    }
  }
}
