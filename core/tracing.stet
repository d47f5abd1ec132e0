// Follows each value of the old document through a batch's edits. A set is compared with what it
// overwrites, as a single one is, but nothing has to fit the steps.

import ./chain { Chain }
import ./diffs { narrow_set }
import ./edits { BadLocation, Edit, Location, Segment, parent_of }
import ./matching { Ids, has_draft }
import ./moves { find_strangers }
import ./overlays { BadEdit, Overlay }
import ./placed { Placed, walk_items }
import ./values { Value }

// The sets list values by their origins.
pub data Trace {
  overlay: Overlay,
  // The items that a set took to another list. A rewrite only follows some of those.
  moved_by_id: Set<Location> = Set(),
  // The objects that last got an id from a set of more than that field.
  numbered_by_rewrite: Set<Location> = Set(),
}

pub fn Trace.new(chain: Chain, changes: [Edit]) -> Trace fails BadEdit {
  var trace = Trace { overlay: Overlay.new(chain.oldest()) }
  for index, change in changes {
    trace.follow(chain, change) catch BadLocation { location } { fail BadEdit { index, location } }
  }

  trace
}

fn Trace.follow(edit self, chain: Chain, change: Edit) fails BadLocation {
  var ids = chain.lens.ids()
  :set(location, after) = change else return @make(change, ids, is_part: false)
  overwritten = if after.is_container() { @overlay.get(location) } else { none }
  value = overwritten else return @make(change, ids, is_part: false)
  before = Placed { location, value }
  var difference = narrow_set(before, after, ids, :forward)
  if has_draft(value, ids.field) or has_draft(after, ids.field) {
    ids.strangers = find_strangers(chain, difference)
    if not ids.strangers.is_empty() { difference = narrow_set(before, after, ids, :forward) }
  }

  var moves = List<(Overlay, Placed)>()
  departures = items_by_id(difference.departures, ids)
  for id, arrivals in items_by_id(difference.arrivals, ids) {
    if arrivals is [arrival] and departures.get(id) is some([departure]) {
      item = @overlay.part(departure.location) else panic("the comparison has just found it there")
      moves.push((item, arrival))
    }
  }

  for part in difference.changes { @make(part, ids, is_part: part != change) }

  // They go from the outermost in, and from last to first, which shows in the edits' order.
  moves.reverse()
  moves.sort_by_int(((_, arrival)) => arrival.location.size)
  for (item, arrival) in take moves {
    if item.origin is some(origin) {
      // It may have gone along with an item that it's in.
      if @overlay.origin_at(arrival.location) == origin { continue }
      @moved_by_id.add(origin)
    }

    was = Placed { location: arrival.location, value: item.value() }
    _ = @overlay.put(arrival.location, item)
    for part in narrow_set(was, arrival.value, ids, :forward).changes {
      @make(part, ids, is_part: true)
    }
  }
}

// Makes an edit that replaces whatever list or object it overwrites.
fn Trace.make(edit self, change: Edit, ids: Ids, is_part: Bool) fails BadLocation {
  if change is :set(location, value)
      and not value.is_container()
      and @overlay.part(location) is some(part)
      and not part.base.is_container() {
    _ = @overlay.put(location, part.rewritten(value))
  } else if change is :insert(location, value) and not is_part {
    @overlay.insert_noting(location, value)
  } else {
    @overlay.apply(change)
  }

  (:set(location, _) | :insert(location, _) | :move(_, location)) = change else return
  if location.last() != Segment.field(ids.field) { return }
  origin = @overlay.origin_at(parent_of(location)) else return
  if is_part {
    @numbered_by_rewrite.add(origin)
  } else {
    _ = @numbered_by_rewrite.swap_remove(origin)
  }
}

// Lists the items in some values, at any depth. Ids are held as JSON.
fn items_by_id(values: [Placed], ids: Ids) -> Map<Text, List<Placed>> {
  var items = Map<Text, List<Placed>>()
  for placed in values {
    walk_items(placed, ids.field, (item, found) => {
      if found is some(id) and not ids.is_unidentified(item.value) {
        items.get_or_insert(id.json(), []).push(item)
      }

      :look_inside
    })
  }

  items
}
