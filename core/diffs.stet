// Breaks a change to a whole value into the edits that touch only what differs.

part specs/diffing

import ./edits { Edit, Location, Segment, container_of, get }
import ./matching { Ids, have_different_ids, match_items }
import ./placed { Placed }
import ./rules { Direction }
import ./specs/contents { Change, Data, data_of, data_or_absent, items_of, list_of }
import ./specs/contents { advances, rewrites, write_below }
import ./values { Fields, Value }

pub data Difference {
  changes: List<Edit> = [],
  // The lists and objects that the changes take out, placed as they were before the first change.
  departures: List<Placed> = [],
  // Those that they put in, placed as they are after the last.
  arrivals: List<Placed> = [],
}

// Returns edits that have the same effect as `change`, and touch only what it really changes.
pub fn narrow(document: Value, change: Edit, ids: Ids, direction: Direction) -> Difference {
  claim data_of(document).after_all(result.changes) == data_of(document).after(change)

  if change is :set(location, after) and get(document, location) is some(before) {
    var differ = Differ { ids, direction, origin: location, location }
    differ.compare(before, after)
    proof contents.part_is_put_back(data_of(document), location, data_of(after), :null)
    return take differ.found
  }

  Difference { changes: [change] }
}

// The same for a `set` over a value that's already at hand.
pub fn narrow_set(before: Placed, after: Value, ids: Ids, direction: Direction) -> Difference {
  var differ = Differ { ids, direction, origin: before.location, location: before.location }
  differ.compare(before.value, after)
  take differ.found
}

// Returns edits that turn `before`, which is at `location`, into `after`, whatever their own ids.
// None of them replaces a list with a list, or an object with one that could be the same, so what's
// hidden in those is left alone.
pub fn diff(location: [Segment], before: Value, after: Value, ids: Ids) -> List<Edit> {
  claim rewrites(result, location, data_of(before), data_of(after))

  diff_moved(Placed { location, value: before }, Placed { location, value: after }, ids).changes
}

// The same for a value that has moved. The edits are made where it ends up.
pub fn diff_moved(before: Placed, after: Placed, ids: Ids) -> Difference {
  claim rewrites(result.changes, after.location, data_of(before.value), data_of(after.value))

  var differ = Differ { ids, origin: before.location, location: after.location }
  differ.compare_contents(before.value, after.value)
  take differ.found
}

// The same for some of the fields of an object, which holds `start` and should hold `goal`.
pub fn diff_fields(
  location: Location,
  before: Fields,
  after: Fields,
  ids: Ids,
  start: ProofOnly<Data>,
  goal: ProofOnly<Data>,
) -> List<Edit> {
  proved require differ_in(start, goal, before, after)
  claim rewrites(result, location, start, goal) and write_below(result, location.size)

  var differ = Differ { ids, origin: location, location }
  differ.compare_fields(before, after, start, goal)
  take differ.found.changes
}

// Returns edits with the same effect as `changes`, which turned `before` into `after`, but without
// their detours. It compares only the container that holds all that they touched.
pub fn shorten(changes: [Edit], before: Value, after: Value, ids: Ids) -> List<Edit> {
  claim if data_of(before).after_all(changes) == data_of(after) {
    data_of(before).after_all(result) == data_of(after)
  }

  if changes.is_empty() { return [] }

  container = container_of(changes)
  (some(was), some(now)) = (get(before, container), get(after, container)) else {
    panic("edits inside a container leave it where it was")
  }

  shortened = diff(container, was, now, ids)
  proof contents.only_the_container_changes(data_of(before), changes, container)
  shortened
}

// How to give a list the items that it should have. The parts are to be done in this order.
pub data Rearrangement {
  // The indexes of the items to remove, last first.
  removed: List<Size>,
  moves: List<Edit>,
  // The index of each new item, and the one that the item had which it should be set over.
  added: List<(Size, Size?)>,
}

// `sources` has the index that each item had among the `size` that there were, unless it's new.
pub fn rearrange(location: [Segment], size: Size, sources: [Size?], ids: Ids) -> Rearrangement {
  survivors = sources.filter_map(source => source)
  var is_kept = List.filled(size, false)
  for index in survivors { is_kept[index] = true }

  var differ = Differ { ids, origin: location, location }
  if not survivors.is_sorted() {
    if Set.of(survivors).size < survivors.size { panic("no item is matched twice") }
    differ.reorder(survivors, proof_only(Data.null))
  }

  // Setting an item doesn't shift the others, but there's no use in moving one only to set it.
  var added = List<(Size, Size?)>(), next: Size = 0
  for index, source in sources {
    if source is some(kept) {
      next = kept + 1
    } else if differ.found.changes.is_empty() and is_kept.get(next) is false {
      is_kept[next] = true
      added.push((index, next))
      next += 1
    } else {
      added.push((index, none))
    }
  }

  var removed = List<Size>()
  for index in reverse 0..size {
    if not is_kept[index] { removed.push(index) }
  }

  Rearrangement { removed, moves: take differ.found.changes, added }
}

// The value that's being compared was at `origin`, and is now at `location`.
type Differ {
  ids: read Ids,
  direction: Direction = :forward,
  origin: Location,
  location: Location,
  found: Difference = Difference {},
}
  claim every method {
    @location == old @location and @has_kept_to(old self, @location.size)
  }

  // Only these may replace the value itself.
  claim every method except [compare, compare_contents, replace] {
    @has_kept_to(old self, @location.size + 1)
  }

fn Differ.compare(edit self, before: Value, after: Value) {
  claim @has_turned(old self, data_of(before), data_of(after))

  if @is_newcomer(before, after) {
    @replace(before, after)
  } else {
    @compare_contents(before, after)
  }
}

fn Differ.compare_contents(edit self, before: Value, after: Value) {
  claim @has_turned(old self, data_of(before), data_of(after))

  proof contents.data_of_parts(before)
  proof contents.data_of_parts(after)
  proof turned_by_nothing(self, data_of(before))
  match (before, after) {
    (:object(was), :object(now)) =>
      @compare_fields(was.value, now.value, proof_only(data_of(before)), proof_only(data_of(after)))
    (:list(was), :list(now)) => @compare_items(was.value, now.value)
    else => if before != after { @replace(before, after) }
  }
}

// An object that takes another's place mustn't inherit its hidden data. The old side has none, so
// it's sent just the differences in a field's object.
fn Differ.is_newcomer(self, before: Value, after: Value) -> Bool {
  can_be_replaced = match @location.last() {
    none => false
    :item(_) => true
    :field(_) => @direction is :forward
  }

  can_be_replaced and have_different_ids(before, after, @ids.field)
}

fn Differ.compare_child(edit self, was_at: Segment, now_at: Segment, before: Value, after: Value) {
  claim @location == old @location
  claim advances(
    old @found.changes,
    @found.changes,
    @location + [now_at],
    data_of(before),
    data_of(after),
  )

  proof contents.advance_by_nothing(@found.changes, @location + [now_at], data_of(before))
  if not before.is_container() and before == after { return }

  @origin.push(was_at)
  @location.push(now_at)
  @compare(before, after)
  _ = @origin.pop()
  _ = @location.pop()
}

fn Differ.child(self, segment: Segment) -> Location { @location + [segment] }

fn Differ.replace(edit self, before: Value, after: Value) {
  claim @has_turned(old self, data_of(before), data_of(after))

  proof contents.advance_by_set(@found.changes, @location, data_of(before), after)
  @found.changes.push(:set(@location, after))
  note_container(edit @found.departures, @origin, before)
  note_container(edit @found.arrivals, @location, after)
}

fn Differ.remove_child(edit self, segment: Segment, value: Value) {
  claim @has_changed_child(old self, segment, :remove) by {
    child_was_changed(old self, self, segment, :remove)
  }

  @found.changes.push(:remove(@child(segment)))
  note_container(edit @found.departures, @origin + [segment], value)
}

fn Differ.add_child(edit self, segment: Segment, value: Value) {
  spec action = if segment is :item(_) {
    Change.insert(data_of(value))
  } else {
    :set(data_of(value))
  }

  claim @has_changed_child(old self, segment, action) by {
    child_was_changed(old self, self, segment, action)
  }

  location = @child(segment)
  @found.changes.push(
    if segment is :item(_) { :insert(location, value) } else { :set(location, value) }
  )
  note_container(edit @found.arrivals, location, value)
}

fn note_container(edit containers: List<Placed>, location: [Segment], value: Value) {
  if value.is_container() { containers.push(Placed { location, value }) }
}

fn Differ.compare_fields(
  edit self,
  before: Fields,
  after: Fields,
  start: ProofOnly<Data>,
  goal: ProofOnly<Data>,
) {
  proved require differ_in(start, goal, before, after)
  claim @has_turned(old self, start, goal)

  spec var object: Data = start
  proof turned_by_nothing(self, start)
  for name, was in before {
    invariant object is :object(_) and @has_turned(old self, start, object)
    invariant every other: Text {
      object.field(other)
        == if _rest.has(other) or after.has(other) or not before.has(other) {
          start.field(other)
        } else {
          :absent
        }
    }

    if not after.has(name) {
      spec last = self
      @remove_child(:field(name), was)
      proof turned_further(old self, last, self, start, object, object.with_field(name, :absent))
      spec object = object.with_field(name, :absent)
    }
  }

  for name, now in after {
    invariant object is :object(_) and @has_turned(old self, start, object)
    invariant every other: Text {
      object.field(other) == if _rest.has(other) { start.field(other) } else { goal.field(other) }
    }

    spec last = self
    spec next = object.with_field(name, data_of(now))
    if before.get(name) is some(was) {
      @compare_child(:field(name), :field(name), was, now)
      proof contents.advance_in_child(
        last.found.changes,
        @found.changes,
        @location,
        object,
        :field(name),
        data_of(now),
      )
    } else {
      @add_child(:field(name), now)
    }

    proof turned_further(old self, last, self, start, object, next)
    spec object = next
  }

  proof contents.same_fields_are_equal(object, goal)
}

fn Differ.compare_items(edit self, before: [Value], after: [Value]) {
  claim @has_turned(old self, list_of(before), list_of(after))

  sources = match_items(before, after, @ids)
  survivors = sources.filter_map(source => source)

  @remove_others(before, survivors)
  spec thinned = self
  @reorder(survivors, proof_only(list_of(before)))
  spec reordered = self
  @update_items(before, after, sources)
  proof turned_further(
    old self,
    thinned,
    reordered,
    list_of(before),
    chosen(list_of(before), survivors.sorted()),
    chosen(list_of(before), survivors),
  )
  proof turned_further(
    old self,
    reordered,
    self,
    list_of(before),
    chosen(list_of(before), survivors),
    list_of(after),
  )
}

fn Differ.remove_others(edit self, before: [Value], survivors: [Size]) {
  require every index in survivors { index < before.size }

  spec start = list_of(before)
  claim survivors.all_distinct(index => index)
  claim @has_turned(old self, start, chosen(start, survivors.sorted()))

  is_kept = Set.of(survivors)
  if is_kept.size < survivors.size { panic("no item is matched twice") }

  spec var kept = List<Size>()
  proof turned_by_nothing(self, start)
  for index in reverse 0..before.size {
    invariant every j, later in kept {
      index <= later and every i in 0..j { kept[i] < later }
    }

    invariant every other: Size { kept.has(other) == (other >= index and survivors.has(other)) }
    invariant @has_turned(old self, start, :list(items_of(before[..index]) + items_at(start, kept)))

    spec was = Data.list(items_of(before[..=index]) + items_at(start, kept))
    spec last = self
    if not is_kept.has(index) { @remove_child(:item(index), before[index]) }

    spec kept = if is_kept.has(index) { [index] + kept } else { kept }
    spec now = Data.list(items_of(before[..index]) + items_at(start, kept))
    proof if is_kept.has(index) {
      prove now == was
    } else {
      prove was.changed([Segment.item(index)], :remove) == now
      turned_further(old self, last, self, start, was, now)
    }
  }

  proof same_members_sorted(kept, survivors.sorted(), (first, second) => first < second)
}

// Edits the survivors, which are in their final order, and inserts the new items among them.
fn Differ.update_items(edit self, before: [Value], after: [Value], sources: [Size?]) {
  require sources.size == after.size

  spec start = chosen(list_of(before), sources.filter_map(source => source))
  claim @has_turned(old self, start, list_of(after))

  spec var waiting = sources.filter_map(source => source)
  proof turned_by_nothing(self, start)
  for index, source in sources {
    invariant waiting == sources[index..].filter_map(later => later)
    invariant @has_turned(
      old self,
      start,
      :list(items_of(after[..index]) + items_at(list_of(before), waiting)),
    )

    spec was = Data.list(items_of(after[..index]) + items_at(list_of(before), waiting))
    spec rest = sources[index + 1..].filter_map(later => later)
    prove waiting == if source is some(first) { [first] + rest } else { rest }
    spec waiting = rest
    spec now = Data.list(items_of(after[..=index]) + items_at(list_of(before), waiting))
    spec last = self
    if source is some(was_at) {
      @compare_child(:item(was_at), :item(index), before[was_at], after[index])
      proof contents.advance_in_child(
        last.found.changes,
        @found.changes,
        @location,
        was,
        :item(index),
        data_of(after[index]),
      )
      prove was.with_child(:item(index), data_of(after[index])) == now
    } else {
      @add_child(:item(index), after[index])
    }

    proof turned_further(old self, last, self, start, was, now)
  }
}

// Puts the surviving items in the wanted order, with as few moves as possible. Each is named by the
// index that it had at first, in `list`.
fn Differ.reorder(edit self, wanted: [Size], list: ProofOnly<Data>) {
  proved require wanted.all_distinct(index => index)

  spec start = chosen(list, wanted.sorted())
  claim @has_turned(old self, start, chosen(list, wanted))

  proof turned_by_nothing(self, start)
  if wanted.is_sorted() { return }

  stays = longest_rising_run(wanted)
  var current = wanted.sorted()
  var next: Size = 0  // This is just past the last item that was placed.
  spec var placed = List<Int>()
  for done, item in wanted {
    invariant current.size == wanted.size and placed.size == done and next <= current.size
    invariant every j, place in placed {
      0 <= place < next and current[place] == wanted[j] and every i in 0..j { placed[i] < place }
    }

    // The moves so far have put the list in the order of `current`.
    invariant @has_turned(old self, start, chosen(list, current))

    if stays.has(item) {
      while current[next] != item { next += 1 }
    } else {
      spec last = self
      spec was = current
      index = current.find(item) else panic("every wanted item is in the list")
      _ = current.remove(index)
      if index < next { next -= 1 }
      current.insert(next, item)
      @found.changes.push(:move(@child(:item(index)), @child(:item(next))))
      spec placed = placed.map(place => if place > index { place - 1 } else { place })
      proof contents.advance_by_move(
        last.found.changes,
        @found.changes[last.found.changes.size],
        @location,
        items_at(list, was),
        index,
        next,
      )
      prove items_at(list, current) == contents.with_item_moved(items_at(list, was), index, next)
      proof turned_further(old self, last, self, start, chosen(list, was), chosen(list, current))
    }

    spec placed = placed + [next]
    next += 1
  }

  prove every j in 0..placed.size { placed[j] == j } by {
    rise_by_one_at_least(placed, j, placed.size - 1)
  }

  prove current == wanted
}

// Returns the largest set of the numbers that are already in rising order, by patience sorting.
fn longest_rising_run(numbers: [Size]) -> Set<Size> {
  var ends = List<Size>()  // The lowest number that ends a run of each length.
  var previous = Map<Size, Size>()
  for number in numbers {
    length = ends.partition_point(end => end < number)
    if length > 0 { previous[number] = ends[length - 1] }
    if length == ends.size { ends.push(number) } else { ends[length] = number }
  }

  var run = Set<Size>(), link: Size? = ends.last()
  while link is some(number) {
    run.add(number)
    link = previous.get(number)
  }

  run
}
