// Tells the parts that a rewrite is narrowed to about the items that it moves between lists. A part
// only deletes or creates a value, which may be such an item or hold several.

import ./cargo { Cargo }
import ./chain { Chain }
import ./diffs { Difference }
import ./edits { Edit, Location, get, innermost }
import ./handovers { Handover }
import ./matching { Ids }
import ./moves { Moves }
import ./placed { Counterparts }
import ./steps { Misfit }
import ./values { Value }

// What the parts of one edit have to know about the items that it moves.
pub type Traffic {
  ids: Ids,
  // The items that are only taken out to go in another list, as JSON.
  moving: Set<Text> = Set(),
  // These are listed by the JSON of the value that a part takes out, and their origins start at it.
  leaving: Map<Text, List<Handover>> = Map(),
  // These are listed by where a part puts a value in.
  arriving: Map<Location, Cargo> = Map(),
}

// `whole` is the rewrite's difference, none of which has been made yet.
pub fn Traffic.new(chain: Chain, whole: Difference, moves: Moves, take ids: Ids) -> Traffic
    fails Misfit {
  var traffic = Traffic { ids, moving: Set.of(moves.items.map(item => item.json())) }
  if moves.handovers.is_empty() { return traffic }

  var departures = Map<Location, List<Handover>>()
  for difference in moves.transfers.map(transfer => transfer.inner) + [whole] {
    for placed in difference.departures { departures[placed.location] = [] }
    for placed in difference.arrivals { traffic.arriving[placed.location] = Cargo {} }
  }

  for handover in moves.handovers {
    Counterparts { before, after } = handover.ends
    origin = innermost(departures, before.location) else panic("some part takes the item out")
    destination = innermost(traffic.arriving, after.location) else panic("some part puts it in")
    departures[origin].push(leaving_from(handover, before.location[origin.size..]))

    cargo = handover.pack(chain, traffic.ids)
    edit arriving = traffic.arriving[destination]
    arriving.parcels.append(cargo.parcels)
    arriving.hosts.append(cargo.hosts)
  }

  for location, inside in departures {
    if inside.is_empty() { continue }
    value = get(chain.oldest(), location) else panic("it hasn't been taken out yet")
    traffic.leaving.get_or_insert(value.json(), []).extend(inside)
  }

  traffic
}

pub fn Traffic.moves(self, value: Value) -> Bool { @moving.has(value.json()) }

// What a part puts in the value that it creates, and takes from the one that it deletes.
pub fn Traffic.cargo_of(self, chain: Chain, part: Edit) -> Cargo fails Misfit {
  var cargo = Cargo {}
  if @leaving.is_empty() { return cargo }

  if part is :set(location, _) | :insert(location, _) and @arriving.get(location) is some(brought) {
    cargo = brought
  }

  // Earlier parts may have shifted the items, so their sites are found again.
  if part is :set(location, _) | :remove(location)
      and get(chain.oldest(), location) is some(value)
      and @leaving.get(value.json()) is some(handovers) {
    for handover in handovers {
      shifted = leaving_from(handover, location + handover.ends.before.location)
      cargo.emptied.append(shifted.pack(chain, @ids).emptied)
    }
  }

  cargo
}

fn leaving_from(take handover: Handover, take origin: Location) -> Handover {
  handover.ends.before.location = origin
  handover
}
