// Follows the items that one edit moves between lists which have only some of the same steps. Each
// is deleted and created by the edit's own parts, and these hand its cargo over.

import ./cargo { Cargo, sites_in }
import ./carriers { is_carried }
import ./chain { Chain }
import ./diffs { Difference }
import ./edits { Edit, Location, get, parent_of }
import ./matching { Ids, id_of }
import ./memory { Memory, Removal }
import ./placed { Counterparts, Placed }
import ./rules { Problem }
import ./sharing { Passage }
import ./steps { Lens, Misfit }
import ./values { Value }

pub data Handover {
  ends: Counterparts,
  // The parts that the edit deletes from the item, and that are remembered where it lands. Their
  // locations start at the item. Any other is remembered with what the item leaves behind.
  deleted_parts: List<Location> = [],
}

// `holders` has every location with an item inside that the edit moves.
pub fn Handover.find_deleted_parts(edit self, chain: Chain, ids: Ids, holders: Set<Location>) {
  passage = Passage.new(chain.lens, @ends, ids)
  for part in passage.deleted {
    // Without what's hidden in its id, an object would be taken for another when the item returns.
    if part.has(:field(ids.field)) { continue }

    landing = passage.follow(part) else panic("it's part of the item")
    steps = chain.lens.hiding_places(landing).map(((step, _)) => step)
    can_be_put_back = chain.hidden_at(part).all(piece => steps.has(piece.step))
    if can_be_put_back and not holders.has(part) {
      @deleted_parts.push(part[@ends.before.location.size..])
    }
  }
}

// What a value takes along. It can't have left yet.
pub fn cargo_between(chain: Chain, ends: Counterparts, ids: Ids) -> Cargo fails Misfit {
  Cargo.pack(Passage.new(chain.lens, ends, ids), chain.pieces_at(ends.before.location))
}

pub fn Handover.pack(self, chain: Chain, ids: Ids) -> Cargo fails Misfit {
  var cargo = cargo_between(chain, @ends, ids)
  for part in @deleted_parts {
    cargo.emptied.append(sites_in(chain.lens, chain.pieces_at(@ends.before.location[..] + part)))
  }

  cargo
}

// Takes out the removals from inside the item, with one for each of `deleted_parts`, and returns
// them as they'll be placed after the edit. Those from inside a deleted part stay with that part.
pub fn Handover.take_removals(self, edit memory: Memory, chain: Chain, ids: Ids) -> List<Removal> {
  for part in @deleted_parts {
    location = @ends.before.location[..] + part
    value = get(@ends.before.value, part) else panic("it's part of the item")
    memory.keep_latest(Removal {
      location,
      value,
      hidden: chain.hidden_at(location),
      inside: memory.copy_inside(location),
    })

    memory.reset_inside(location, [])
  }

  passage = Passage.new(chain.lens, @ends, ids)
  var following = List<Removal>(), staying = List<Removal>()
  for removal in memory.copy_inside(@ends.before.location) {
    parent = @ends.before.location[..] + parent_of(removal.location)
    if passage.keeps(parent) and passage.follow(parent) is some(landing) {
      following.push(Removal {
        ..removal,
        location: landing + removal.location.last_items(1),
        was_carried: is_carried(chain.lens, @ends.before.location, removal),
      })
    } else {
      staying.push(removal)
    }
  }

  if not following.is_empty() { memory.reset_inside(@ends.before.location, staying) }
  following
}

// Whether an item's list shares a step with another. Their patterns usually show it, but not if a
// step has renamed or moved the part that they lead to.
pub fn shares_a_step(chain: Chain, item: Placed, destination: Location) -> Bool {
  lens = chain.lens
  if lens.have_a_common_step(item.location, destination) { return true }

  passage = Passage.whole(lens, item.location, destination)
  sites_in(lens, chain.pieces_at(item.location)).any(site => passage.twin(site) is not none)
}

// As between lists with the same steps, an item isn't followed if neither list allows it to be
// created, or if the edit clears a wrapped field in the way that would erase its later items.
pub fn can_be_handed_over(chain: Chain, ends: Counterparts, ids: Ids) -> Bool {
  Counterparts { before, after } = ends
  if not can_create(chain.lens, ends, after.value) { return false }
  if before.value == after.value { return true }

  // If the move alone would erase them, they just don't fit where the item lands.
  unedited = Counterparts { before, after: Placed { ..after, value: before.value } }
  can_create(chain.lens, ends, before.value)
    and (not erases_later_items(chain, ends, ids) or erases_later_items(chain, unedited, ids))
}

fn erases_later_items(chain: Chain, ends: Counterparts, ids: Ids) -> Bool {
  cargo = cargo_between(chain, ends, ids) catch misfit { return misfit.problem is :would_erase }
  problem_creating(chain.lens, ends.after, cargo) is :would_erase
}

// Whether the steps at either end allow this value to be created.
fn can_create(lens: Lens, ends: Counterparts, value: Value) -> Bool {
  [ends.after.location, ends.before.location].any(location => {
    problem_creating(lens, Placed { location, value }, Cargo {}) is none
  })
}

fn problem_creating(lens: Lens, take item: Placed, cargo: Cargo) -> Problem? {
  for (step, location) in lens.hiding_places(item.location) {
    {
      item.value = lens.cross(step, :forward, location, item.value)
      cargo.unpack(lens, step, location, edit item.value)
    } catch misfit {
      return misfit.problem
    }
  }

  none
}

// Objects are only followed by their ids in lists.
pub fn is_identified(lens: Lens, location: Location, value: Value) -> Bool {
  location.last() is :item(_) and id_of(value, lens.id_field) is not none
}

// Splits what's remembered where a value lands into what it's offered, and what stays remembered.
// Only an item's id says for sure that this is the value which left that data. It may be a
// lookalike's, so what the cargo replaces stays remembered, and a deleted one's stays whole.
pub fn share_out(
  lens: Lens,
  cargo: Cargo,
  recalled: Removal?,
  arrival: Placed,
) -> (Removal?, Removal?) {
  removal = recalled else return (none, none)
  if is_identified(lens, arrival.location, arrival.value) { return (removal, none) }

  replaced = removal.hidden.filter(piece => cargo.clashes_with(lens, piece, arrival.location))
  if replaced.is_empty() { return (removal, none) }
  if not removal.was_moved { return (none, removal) }
  (removal, Removal { ..removal, hidden: replaced, inside: [] })
}

// What the parts of one edit have to know about the items that it moves.
pub type Traffic {
  ids: Ids,
  // The items that are only taken out to go in another list, as JSON.
  moving: Set<Text> = Set(),
  // These are listed by the JSON of the value that a part takes out, and their origins start at it.
  leaving: Map<Text, List<Handover>> = Map(),
  // These are listed by where a part puts a value in.
  arriving: Map<Location, Cargo> = Map(),
}

// `differences` has all of the edit's parts, none of which has been made yet.
pub fn Traffic.new(
  chain: Chain,
  take ids: Ids,
  moved: [Value],
  handovers: [Handover],
  differences: [Difference],
) -> Traffic fails Misfit {
  var traffic = Traffic { ids, moving: Set.of(moved.map(item => item.json())) }
  if handovers.is_empty() { return traffic }

  var departures = Map<Location, List<Handover>>()
  for difference in differences {
    for placed in difference.departures { departures[placed.location] = [] }
    for placed in difference.arrivals { traffic.arriving[placed.location] = Cargo {} }
  }

  for handover in handovers {
    Counterparts { before, after } = handover.ends
    origin = innermost(departures, before.location) else panic("some part takes the item out")
    destination = innermost(traffic.arriving, after.location) else panic("some part puts it in")
    departures[origin].push(leaving_from(handover, before.location[origin.size..]))

    cargo = handover.pack(chain, traffic.ids)
    edit arriving = traffic.arriving[destination]
    arriving.parcels.append(cargo.parcels)
    arriving.hosts.append(cargo.hosts)
  }

  for location, inside in departures {
    if inside.is_empty() { continue }
    value = get(chain.oldest(), location) else panic("it hasn't been taken out yet")
    traffic.leaving.get_or_insert(value.json(), []).extend(inside)
  }

  traffic
}

// The longest key that's this location, or leads to it.
pub fn innermost<T>(places: Map<Location, T>, take location: Location) -> Location? {
  while not places.has(location) { _ = try location.pop() }
  location
}

pub fn Traffic.moves(self, value: Value) -> Bool { @moving.has(value.json()) }

// What a part puts in the value that it creates, and takes from the one that it deletes.
pub fn Traffic.cargo_of(self, chain: Chain, part: Edit) -> Cargo fails Misfit {
  var cargo = Cargo {}
  if @leaving.is_empty() { return cargo }

  if part is :set(location, _) | :insert(location, _) and @arriving.get(location) is some(brought) {
    cargo = brought
  }

  // Earlier parts may have shifted the items, so their sites are found again.
  if part is :set(location, _) | :remove(location)
      and get(chain.oldest(), location) is some(value)
      and @leaving.get(value.json()) is some(handovers) {
    for handover in handovers {
      shifted = leaving_from(handover, location + handover.ends.before.location)
      cargo.emptied.append(shifted.pack(chain, @ids).emptied)
    }
  }

  cargo
}

fn leaving_from(take handover: Handover, take origin: Location) -> Handover {
  handover.ends.before.location = origin
  handover
}
