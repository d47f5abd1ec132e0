// Finds the items that one edit from the old side takes out of one list and puts in another.

import ./chain { Chain }
import ./diffs { Difference, Placed, diff, diff_moved }
import ./edits { Edit, Location, children_of, get, parent_of }
import ./matching { Ids, id_of }
import ./steps { Lens, Reach }
import ./values { Value }

pub data Transfer {
  // The item, as it was before the edit.
  origin: Placed,
  // Where it is after the edit.
  destination: Location,
  // What else the edit does to it, to be applied at its destination.
  changes: List<Edit>,
}

// Returns each transfer ahead of those that start or end inside its item. The chain is only used to
// try edits, and is left as it was. `tries_lifting` leaves out the items that can't be lifted.
pub fn find_transfers(
  edit chain: Chain,
  difference: Difference,
  ids: Ids,
  tries_lifting: Bool = false,
) -> List<Transfer> {
  claim chain.history == old chain.history and identical(chain.lens, old chain.lens)

  if difference.departures.is_empty() or difference.arrivals.is_empty() { return [] }

  var search = Search { deepest: chain.lens.deepest_reach() }, transfers = List<Transfer>()
  search.add(chain.lens, difference)
  while search.take_outermost() is some(groups) {
    for _, group in groups {
      if group.departures is [before]
          and group.arrivals is [after]
          and search.is_told_apart(chain, before)
          and can_be_edited(edit chain, before, after.value, ids)
          and (not tries_lifting or can_be_lifted(edit chain, before)) {
        inner = diff_moved(before, after, ids)
        search.add(chain.lens, inner)
        transfers.push(Transfer {
          origin: before,
          destination: after.location,
          changes: inner.changes,
        })
      } else {
        // These are deleted or created, but the items inside them may have moved.
        search.add_insides(chain.lens, group)
      }
    }
  }

  transfers
}

// Returns the edit's `Ids.strangers`.
pub fn find_strangers(lens: Lens, difference: Difference) -> Set<Text> {
  var search = Search { deepest: lens.deepest_reach() }, strangers = Set<Text>()
  search.add(lens, difference)
  while search.take_outermost() is some(groups) {
    for _, group in groups {
      if group.departures.is_empty() or group.arrivals.is_empty() {
        for item in group.departures + group.arrivals { strangers.add(item.value.json()) }
      }

      search.add_insides(lens, group)
    }
  }

  strangers
}

// An item's hidden data may stand in the way of a change to it, as a wrapped field's later items
// do. Then it's deleted and created, since that's accepted and its hidden data is remembered.
fn can_be_edited(edit chain: Chain, item: Placed, after: Value, ids: Ids) -> Bool {
  chain.accepts(diff(item.location, item.value, after, ids))
}

// Lifting out an item's hidden data creates the item afresh, which the steps may not allow.
fn can_be_lifted(edit chain: Chain, item: Placed) -> Bool {
  chain.accepts([Edit.set(item.location, item.value)])
}

type Side = departure | arrival

// The items that have one id, and left or entered lists with the same steps.
type Group { departures: List<Placed> = [], arrivals: List<Placed> = [] }

// Ids are held as JSON.
type Search {
  deepest: Int,
  waiting: Map<Reach, Map<Text, Group>> = Map(),
  // How often each id occurs, in the lists that have been asked about.
  id_counts: Map<Location, Map<Text, Int>> = Map(),
}

fn Search.add(edit self, lens: Lens, difference: Difference) {
  for placed in difference.departures { @add_value(lens, :departure, placed) }
  for placed in difference.arrivals { @add_value(lens, :arrival, placed) }
}

fn Search.add_insides(edit self, lens: Lens, group: Group) {
  for item in group.departures { @add_children(lens, :departure, item) }
  for item in group.arrivals { @add_children(lens, :arrival, item) }
}

// Adds the outermost items that have ids. What's inside one waits until it's known whether it
// moved.
fn Search.add_value(edit self, lens: Lens, side: Side, placed: Placed) {
  // allow(may-not-terminate): Each round goes one level deeper, as far as `deepest`.
  if placed.location.last() is not :item(_) { return @add_children(lens, side, placed) }

  // If no step reaches an item, nothing can be hidden in it.
  reach = lens.reach_of_item(placed.location)
  if reach.is_empty() { return }

  id = id_of(placed.value, lens.id_field) else return @add_children(lens, side, placed)
  edit group = @waiting.get_or_insert(reach, Map()).get_or_insert(id.json(), Group {})
  match side {
    :departure => group.departures.push(placed)
    :arrival => group.arrivals.push(placed)
  }
}

fn Search.add_children(edit self, lens: Lens, side: Side, parent: Placed) {
  if parent.location.size >= @deepest { return }

  for (segment, value) in children_of(parent.value) {
    if value.is_container() {
      @add_value(lens, side, Placed { location: copy parent.location + [segment], value })
    }
  }
}

// Takes the groups of some lists that aren't inside any waiting item, so that no more can join
// them. Each step that reaches an inner item reaches the item around it too, at a smaller depth.
fn Search.take_outermost(edit self) -> Map<Text, Group>? {
  reaches = @waiting.keys()
  outermost = try reaches.min_by(reach => (-reach.size, reach.sum(contact => contact.depth)))
  @waiting.swap_remove(outermost)
}

// If another item of its list had the same id, then that id is still there.
fn Search.is_told_apart(edit self, chain: Chain, item: Placed) -> Bool {
  list = copy parent_of(item.location)
  counts = @id_counts.get_or_insert_by(list, () => count_ids(chain, list))
  id_of(item.value, chain.lens.id_field) is some(id) and counts[id.json()] == 1
}

fn count_ids(chain: Chain, list: Location) -> Map<Text, Int> {
  :list(items) = get(chain.oldest(), list) else panic("an item that departs was in a list")
  var counts = Map<Text, Int>()
  for item in items {
    if id_of(item, chain.lens.id_field) is some(id) { counts.increment(id.json()) }
  }

  counts
}
