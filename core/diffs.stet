// Breaks a change to a whole value into the edits that touch only what differs.

import ./edits { Edit, Location, Segment, get }
import ./matching { have_different_ids, match_items }
import ./values { Fields, Value }

// Returns edits that have the same effect as `change`, and touch only what it really changes.
pub fn narrow(document: Value, change: Edit, id_field: Str) -> List<Edit> {
  if change is :set(location, after) and get(document, location) is some(before) {
    // An item that takes another's place mustn't inherit its hidden data.
    is_another = location.last() is :item(_) and have_different_ids(before, after, id_field)
    if not is_another { return diff(location, before, after, id_field) }
  }

  [change]
}

// Returns edits that turn `before`, which is at `location`, into `after`. None of them replaces an
// object with an object or a list with a list, so what's hidden in those is left alone.
pub fn diff(location: [Segment], before: Value, after: Value, id_field: Str) -> List<Edit> {
  var differ = Differ { id_field, location }
  differ.compare(before, after)
  take differ.changes
}

type Differ { id_field: Str, location: Location, changes: List<Edit> = [] }

fn Differ.compare(edit self, before: Value, after: Value) {
  match (before, after) {
    (:object(was), :object(now)) => @compare_fields(was.value, now.value)
    (:list(was), :list(now)) => @compare_items(was.value, now.value)
    else => if before != after { @changes.push(:set(@location, after)) }
  }
}

fn Differ.compare_child(edit self, segment: Segment, before: Value, after: Value) {
  @location.push(segment)
  @compare(before, after)
  _ = @location.pop()
}

fn Differ.child(self, segment: Segment) -> Location { @location + [segment] }

fn Differ.compare_fields(edit self, before: Fields, after: Fields) {
  for name, _ in before {
    if not after.has(name) { @changes.push(:remove(@child(:field(name)))) }
  }

  for name, now in after {
    if before.get(name) is some(was) {
      @compare_child(:field(name), was, now)
    } else {
      @changes.push(:set(@child(:field(name)), now))
    }
  }
}

fn Differ.compare_items(edit self, before: [Value], after: [Value]) {
  sources = match_items(before, after, @id_field)
  survivors = sources.filter_map(source => source)

  is_kept = Set.of(survivors)
  for index in reverse 0..before.size {
    if not is_kept.has(index) { @changes.push(:remove(@child(:item(index)))) }
  }

  @reorder(survivors)

  for index, source in sources {
    if source is some(was_at) {
      @compare_child(:item(index), before[was_at], after[index])
    } else {
      @changes.push(:insert(@child(:item(index)), after[index]))
    }
  }
}

// Puts the surviving items in the wanted order, with as few moves as possible. Each is named by the
// index that it had at first.
fn Differ.reorder(edit self, wanted: [Size]) {
  if wanted.is_sorted() { return }

  stays = longest_rising_run(wanted)
  var current = wanted.sorted()
  var next: Size = 0  // This is just past the last item that was placed.
  for item in wanted {
    if stays.has(item) {
      while current[next] != item { next += 1 }
    } else {
      index = current.find(item) else panic("every wanted item is in the list")
      _ = current.remove(index)
      if index < next { next -= 1 }
      current.insert(next, item)
      @changes.push(:move(@child(:item(index)), @child(:item(next))))
    }

    next += 1
  }
}

// Returns the largest set of the numbers that are already in rising order, by patience sorting.
fn longest_rising_run(numbers: [Size]) -> Set<Size> {
  var ends = List<Size>()  // The lowest number that ends a run of each length.
  var previous = Map<Size, Size>()
  for number in numbers {
    length = ends.partition_point(end => end < number)
    if length > 0 { previous[number] = ends[length - 1] }
    if length == ends.size { ends.push(number) } else { ends[length] = number }
  }

  var run = Set<Size>(), link: Size? = ends.last()
  while link is some(number) {
    run.add(number)
    link = previous.get(number)
  }

  run
}
