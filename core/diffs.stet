// Breaks a change to a whole value into the edits that touch only what differs.

import ./edits { Edit, Location, Segment, container_of, get }
import ./matching { have_different_ids, match_items }
import ./rules { Direction }
import ./values { Fields, Value }

// A value, and where it is in a document.
pub data Placed { location: Location, value: Value }

pub data Difference {
  changes: List<Edit> = [],
  // The lists and objects that the changes take out, placed as they were before the first change.
  departures: List<Placed> = [],
  // Those that they put in, placed as they are after the last.
  arrivals: List<Placed> = [],
}

// Returns edits that have the same effect as `change`, and touch only what it really changes.
pub fn narrow(document: Value, change: Edit, id_field: Str, direction: Direction) -> Difference {
  if change is :set(location, after) and get(document, location) is some(before) {
    var differ = Differ { id_field, direction, origin: location, location }
    differ.compare(before, after)
    return take differ.found
  }

  Difference { changes: [change] }
}

// Returns edits that turn `before`, which is at `location`, into `after`, whatever their own ids.
// None of them replaces a list with a list, or an object with one that could be the same, so what's
// hidden in those is left alone.
pub fn diff(location: [Segment], before: Value, after: Value, id_field: Str) -> List<Edit> {
  diff_moved(
    Placed { location, value: before },
    Placed { location, value: after },
    id_field,
  ).changes
}

// The same for a value that has moved. The edits are made where it ends up.
pub fn diff_moved(before: Placed, after: Placed, id_field: Str) -> Difference {
  var differ = Differ { id_field, origin: before.location, location: after.location }
  differ.compare_contents(before.value, after.value)
  take differ.found
}

// Returns edits with the same effect as `changes`, which turned `before` into `after`, but without
// their detours. It compares only the container that holds all that they touched.
pub fn shorten(changes: [Edit], before: Value, after: Value, id_field: Str) -> List<Edit> {
  if changes.is_empty() { return [] }

  container = container_of(changes)
  (some(was), some(now)) = (get(before, container), get(after, container)) else {
    panic("edits inside a container leave it where it was")
  }

  diff(container, was, now, id_field)
}

// The value that's being compared was at `origin`, and is now at `location`.
type Differ {
  id_field: Str,
  direction: Direction = :forward,
  origin: Location,
  location: Location,
  found: Difference = Difference {},
}

fn Differ.compare(edit self, before: Value, after: Value) {
  if @is_newcomer(before, after) {
    @replace(before, after)
  } else {
    @compare_contents(before, after)
  }
}

fn Differ.compare_contents(edit self, before: Value, after: Value) {
  match (before, after) {
    (:object(was), :object(now)) => @compare_fields(was.value, now.value)
    (:list(was), :list(now)) => @compare_items(was.value, now.value)
    else => if before != after { @replace(before, after) }
  }
}

// An object that takes another's place mustn't inherit its hidden data. The old side has none, so
// it's sent just the differences in a field's object.
fn Differ.is_newcomer(self, before: Value, after: Value) -> Bool {
  can_be_replaced = match @location.last() {
    none => false
    :item(_) => true
    :field(_) => @direction is :forward
  }

  can_be_replaced and have_different_ids(before, after, @id_field)
}

fn Differ.compare_child(edit self, was_at: Segment, now_at: Segment, before: Value, after: Value) {
  if not before.is_container() and before == after { return }

  @origin.push(was_at)
  @location.push(now_at)
  @compare(before, after)
  _ = @origin.pop()
  _ = @location.pop()
}

fn Differ.child(self, segment: Segment) -> Location { @location + [segment] }

fn Differ.replace(edit self, before: Value, after: Value) {
  @found.changes.push(:set(@location, after))
  note_container(edit @found.departures, @origin, before)
  note_container(edit @found.arrivals, @location, after)
}

fn Differ.remove_child(edit self, segment: Segment, value: Value) {
  @found.changes.push(:remove(@child(segment)))
  note_container(edit @found.departures, @origin + [segment], value)
}

fn Differ.add_child(edit self, segment: Segment, value: Value) {
  location = @child(segment)
  @found.changes.push(
    if segment is :item(_) { :insert(location, value) } else { :set(location, value) }
  )
  note_container(edit @found.arrivals, location, value)
}

fn note_container(edit containers: List<Placed>, location: [Segment], value: Value) {
  if value.is_container() { containers.push(Placed { location, value }) }
}

fn Differ.compare_fields(edit self, before: Fields, after: Fields) {
  for name, was in before {
    if not after.has(name) { @remove_child(:field(name), was) }
  }

  for name, now in after {
    if before.get(name) is some(was) {
      @compare_child(:field(name), :field(name), was, now)
    } else {
      @add_child(:field(name), now)
    }
  }
}

fn Differ.compare_items(edit self, before: [Value], after: [Value]) {
  sources = match_items(before, after, @id_field)
  survivors = sources.filter_map(source => source)

  is_kept = Set.of(survivors)
  for index in reverse 0..before.size {
    if not is_kept.has(index) { @remove_child(:item(index), before[index]) }
  }

  @reorder(survivors)

  for index, source in sources {
    if source is some(was_at) {
      @compare_child(:item(was_at), :item(index), before[was_at], after[index])
    } else {
      @add_child(:item(index), after[index])
    }
  }
}

// Puts the surviving items in the wanted order, with as few moves as possible. Each is named by the
// index that it had at first.
fn Differ.reorder(edit self, wanted: [Size]) {
  if wanted.is_sorted() { return }

  stays = longest_rising_run(wanted)
  var current = wanted.sorted()
  var next: Size = 0  // This is just past the last item that was placed.
  for item in wanted {
    if stays.has(item) {
      while current[next] != item { next += 1 }
    } else {
      index = current.find(item) else panic("every wanted item is in the list")
      _ = current.remove(index)
      if index < next { next -= 1 }
      current.insert(next, item)
      @found.changes.push(:move(@child(:item(index)), @child(:item(next))))
    }

    next += 1
  }
}

// Returns the largest set of the numbers that are already in rising order, by patience sorting.
fn longest_rising_run(numbers: [Size]) -> Set<Size> {
  var ends = List<Size>()  // The lowest number that ends a run of each length.
  var previous = Map<Size, Size>()
  for number in numbers {
    length = ends.partition_point(end => end < number)
    if length > 0 { previous[number] = ends[length - 1] }
    if length == ends.size { ends.push(number) } else { ends[length] = number }
  }

  var run = Set<Size>(), link: Size? = ends.last()
  while link is some(number) {
    run.add(number)
    link = previous.get(number)
  }

  run
}
