// A move takes the removals from inside an item along, even to steps that can't give them back. So
// a rewrite has to follow that item too, between lists that share no step, or it would strand them.
// It goes on doing so once they could come back, since that rewrite may be undone.

import ./chain { Chain }
import ./diffs { Difference, diff_moved }
import ./edits { Location, innermost }
import ./matching { Ids }
import ./memory { Memory, Removal }
import ./placed { Counterparts, Placed, walk_items }
import ./steps { Lens }
import ./moves { IdCounts, shares_a_step }

// Finds such items in an edit. `followed` has all the other items that it moves.
pub fn find_carriers(
  chain: Chain,
  memory: Memory,
  difference: Difference,
  followed: [Counterparts],
  ids: Ids,
) -> List<Counterparts> {
  holders = holders_of_carried_removals(chain.lens, memory, difference.departures)
  if holders.is_empty() { return [] }

  all = followed.map(item => diff_moved(item.before, item.after, ids)) + [difference]
  departures = outermost_by_id(
    all.flat_map(part => part.departures),
    Set.of(followed.map(item => item.before.location)),
    ids,
  )
  arrivals = outermost_by_id(
    all.flat_map(part => part.arrivals),
    Set.of(followed.map(item => item.after.location)),
    ids,
  )

  var carriers = Map<Location, Counterparts>(), id_counts = IdCounts {}
  for id, items in departures {
    if items is [before]
        and holders.has(before.location)
        and innermost(carriers, before.location) is none
        and arrivals.get(id) is some([after])
        and id_counts.is_told_apart(chain, before)
        and not shares_a_step(chain, before, after.location) {
      carriers[before.location] = Counterparts { before, after }
    }
  }

  carriers.values()
}

fn holders_of_carried_removals(lens: Lens, memory: Memory, values: [Placed]) -> Set<Location> {
  var holders = Set<Location>()
  for Placed { location, .. } in values {
    for removal in memory.copy_inside(location) {
      if not is_carried(lens, location, removal) { continue }
      for depth in 0..removal.location.size {
        holders.add(location[..] + removal.location[..depth])
      }
    }
  }

  holders
}

// Whether some of its data was hidden by a step that doesn't apply to that part of its holder here,
// or didn't in an earlier place.
pub fn is_carried(lens: Lens, holder: Location, removal: Removal) -> Bool {
  if removal.was_carried { return true }

  location = holder[..] + removal.location
  steps = lens.steps_at(location)
  removal.hidden.any(piece => not steps.has((piece.step, piece.location.size)))
    or removal.inside.any(inner => is_carried(lens, location, inner))
}

// Lists the items in some values, outermost first, with their ids as JSON. A card and a subtask may
// share an id, so each only lists those that are inside the fewest other items.
fn outermost_by_id(
  take waiting: List<Placed>,
  skipped: Set<Location>,
  ids: Ids,
) -> Map<Text, List<Placed>> {
  var items = Map<Text, List<Placed>>()

  // allow(may-not-terminate): Each round replaces the items by what's inside them.
  while not waiting.is_empty() {
    found = waiting
      .flat_map(placed => outermost_items(placed, ids))
      .filter(((_, item)) => not skipped.has(item.location))
    for (id, item) in found.filter(((id, _)) => not items.has(id)) {
      items.get_or_insert(id, []).push(item)
    }

    waiting = found.flat_map(((_, item)) => item.containers())
  }

  items
}

fn outermost_items(placed: Placed, ids: Ids) -> List<(Text, Placed)> {
  var items = List<(Text, Placed)>()
  walk_items(placed, ids.field, (item, found) => {
    id = found else return :look_inside
    items.push((id.json(), item))
    :pass_over
  })

  items
}
