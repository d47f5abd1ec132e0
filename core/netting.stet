// Works out the net effect of some edits, at about the cost of what they touched.

import ./diffs { narrow_set, rearrange }
import ./edits { Edit, Location, Segment, get }
import ./matching { Ids, match_items }
import ./overlays { Overlay }
import ./placed { Placed }
import ./rules { Direction }
import ./values { Value }

// `undoing` would turn `document` back into what it was. Returns edits that lead from there to
// `document`, and touch only what differs.
pub fn net_changes(document: Value, undoing: [Edit], ids: Ids, direction: Direction) -> List<Edit> {
  var earlier = Overlay.new(document)
  for undo in undoing {
    earlier.apply(undo) catch _ { panic("an edit's inverse always applies") }
  }

  var netter = Netter { ids, direction }
  netter.compare([], earlier, document)
  take netter.changes
}

type Netter { ids: read Ids, direction: Direction, changes: List<Edit> = [] }

fn Netter.compare(edit self, location: [Segment], earlier: Overlay, now: Value) {
  // allow(may-not-terminate): Each round is about a value that's inside the last.
  if earlier.origin != location { return @compare_values(location, earlier.value(), now) }
  if earlier.has_shifted() and now is :list(items) {
    return @compare_items(location, earlier, items.value)
  }

  for segment in earlier.touched() {
    place = location + [segment]
    was = earlier.child(segment) else {
      if get(now, [segment]) is some(value) { @changes.push(:set(place, value)) }
      continue
    }

    if get(now, [segment]) is some(value) {
      @compare(place, was, value)
    } else {
      @changes.push(:remove(place))
    }
  }
}

fn Netter.compare_values(edit self, location: [Segment], value: Value, now: Value) {
  @changes.append(narrow_set(Placed { location, value }, now, @ids, @direction).changes)
}

fn Netter.compare_items(edit self, location: [Segment], earlier: Overlay, items: [Value]) {
  // As in a rewrite, equal items at the ends stay where they are, however the edits shuffled them.
  size = earlier.size()
  var start: Size = 0, was_end = size, end = items.size
  while start < min(was_end, end) and are_equal(earlier, start, items, start) { start += 1 }
  while start < min(was_end, end) and are_equal(earlier, was_end - 1, items, end - 1) {
    was_end -= 1
    end -= 1
  }

  var sources = List<Size?>.filled(items.size, none), gone = List<Size>()
  for index in 0..start { sources[index] = index }
  for index in end..items.size { sources[index] = index - end + was_end }
  for was_at in start..was_end {
    if index_now(earlier, was_at, @ids) is some(index) and start <= index < end {
      sources[index] = was_at
    } else {
      gone.push(was_at)
    }
  }

  var come = List<Size>()
  for index in start..end {
    if sources[index] is none { come.push(index) }
  }

  lost = gone.map(was_at => item_of(earlier, was_at))
  for index, source in match_items(lost, come.map(index => copy items[index]), @ids) {
    if source is some(found) { sources[come[index]] = gone[found] }
  }

  @rearrange(location, size, sources, items)
  for index in start..end {
    was_at = sources[index] else continue
    if earlier.child(:item(was_at)) is some(was) {
      @compare(location + [Segment.item(index)], was, items[index])
    } else if earlier.untouched_index(was_at) != index {
      @compare_values(location + [Segment.item(index)], item_of(earlier, was_at), items[index])
    }
  }
}

fn Netter.rearrange(edit self, location: [Segment], size: Size, sources: [Size?], items: [Value]) {
  plan = rearrange(location, size, sources, @ids)
  for index in plan.removed { @changes.push(:remove(location + [Segment.item(index)])) }
  @changes.extend(plan.moves)
  for (index, replaced) in plan.added {
    (place, item) = (location + [Segment.item(index)], items[index])
    @changes.push(if replaced is none { :insert(place, item) } else { :set(place, item) })
  }
}

// Where an earlier item is now, if the edits left it in its list with the same id.
fn index_now(earlier: Overlay, was_at: Size, ids: Ids) -> Size? {
  if earlier.untouched_index(was_at) is some(index) { return index }
  if earlier.first_place_of(:item(was_at), ids.field) is :item(index) { index } else { none }
}

fn are_equal(earlier: Overlay, was_at: Size, items: [Value], index: Size) -> Bool {
  earlier.untouched_index(was_at) == index or item_of(earlier, was_at) == items[index]
}

fn item_of(list: Overlay, index: Size) -> Value {
  list.get([Segment.item(index)]) else panic("the list has an item there")
}
