// Carries out the plan for a batch from the old side. What's remembered is only read until all of
// its edits have been accepted.

import ./cargo { Cargo }
import ./carriers { is_carried }
import ./chain { Chain, Trip, patches_nothing }
import ./edits { BadLocation, Edit, Location, Segment, innermost, is_within, parent_or_top }
import ./memory { Memory, Removal }
import ./placed { Placed }
import ./plans { Arrival, Plan }
import ./recovery { Exchange, Piece }
import ./returning { returns_in_batch, share_out }
import ./sharing { Site }
import ./steps { Lens, Misfit }

pub type Settlement {
  plan: Plan,
  // The removals that have been put back, as they're placed before the batch, and how many of them
  // had each value, by its field or list.
  recalled: List<Placed> = [],
  recall_counts: Map<(Location, Text), Size> = Map(),
  // What's to be remembered ahead of the batch's own removals, and after them.
  restored: List<Removal> = [],
  left_over: List<Removal> = [],
}

// If it fails, some of the edits may have been sent.
pub fn Settlement.new(edit chain: Chain, memory: Memory, take plan: Plan) -> Settlement
    fails BadLocation | Misfit {
  claim chain.continues(old chain)
  claim if (old chain).is_in_step() and patches_nothing() { chain.is_in_step() }

  var settlement = Settlement { plan }
  for index in 0..settlement.plan.edits.size { settlement.send_edit(edit chain, memory, index) }
  settlement
}

fn Settlement.send_edit(edit self, edit chain: Chain, memory: Memory, index: Size)
    fails BadLocation | Misfit {
  claim chain.continues(old chain)
  claim if (old chain).is_in_step() and patches_nothing() { chain.is_in_step() }

  planned = copy @plan.edits[index]
  location = copy planned.change.locations()[0]
  displaced = if planned.change is :set(_, _) | :insert(_, _) {
    recalled = @recall(chain.lens, memory, location)
    assembled = if recalled is none { @assemble(edit chain, memory, planned.change) } else { none }
    assembled else @put(edit chain, memory, planned.change, recalled)
  } else {
    chain.send(:forward, planned.change).exchange.displaced
  }

  origin = planned.departure else return
  emptied = shifted(chain.lens, @plan.emptied.get(origin) else [], origin, location)
  @plan.removals[origin].hidden = Cargo { emptied }.left_behind(chain.lens, displaced)
}

// Where a value's sites are, now that earlier edits have shifted it.
fn shifted(lens: Lens, sites: [Site], origin: Location, location: Location) -> List<Site> {
  if sites.is_empty() { return [] }

  (before, after) = (lens.hiding_places(origin), lens.hiding_places(location))
  sites.filter_map(site => {
    index =
      try before.find_where(((step, place)) => step == site.step and is_within(site.object, place))
    (_, place) = after[index]
    some(Site { ..site, object: place + site.object[place.size..] })
  })
}

// Finds what's remembered about an arrival, if it may have that.
fn Settlement.recall(edit self, lens: Lens, memory: Memory, location: Location) -> Removal? {
  arrival = @plan.arrivals[location]
  wanted = Placed { location: try arrival.place_before, value: arrival.value }
  removal = try @peek(memory, wanted)
  takes_all_along = arrival.cargo is not none and not arrival.changes_steps
  if takes_all_along and not returns_in_batch(lens, removal) { return none }

  @note_recalled(wanted)
  removal
}

// The latest removal of a value that the batch hasn't put back yet.
fn Settlement.peek(self, memory: Memory, wanted: Placed) -> Removal? {
  Placed { location, value } = wanted
  if memory.peek(location, value) is none { return none }
  memory.peek(location, value, @recall_counts.get((any_index(location), value.json())) else 0)
}

fn Settlement.note_recalled(edit self, take wanted: Placed) {
  @recall_counts.get_or_insert((any_index(wanted.location), wanted.value.json()), 0) += 1
  @recalled.push(wanted)
}

fn any_index(location: [Segment]) -> Location {
  if location.last() is :item(_) {
    parent_or_top(location) + [Segment.item(0)]
  } else {
    copy location
  }
}

// Sends the edit that puts an arrival in, with its hidden data and that of the arrivals inside it.
// Returns the hidden data that it displaces.
fn Settlement.put(
  edit self,
  edit chain: Chain,
  memory: Memory,
  change: Edit,
  recalled: Removal?,
) -> List<Piece> fails BadLocation | Misfit {
  claim chain.continues(old chain)
  claim if (old chain).is_in_step() and patches_nothing() { chain.is_in_step() }

  location = copy change.locations()[0]
  Arrival { value, cargo, inner, .. } = copy @plan.arrivals[location]
  own = cargo else Cargo {}
  (offered, spared) = share_out(chain.lens, own, recalled, Placed { location, value })

  // The inner arrivals' cargo would overwrite what's put back, so then it comes later.
  var is_loaded = false
  trip = chain.offer(offered?.hidden else [], (edit target, pieces) => {
    is_loaded = pieces.is_empty()
    send_with(edit target, change, pieces, if is_loaded { @all_cargo(location) } else { own })
  })

  for removal in offered?.inside else [] {
    @restored.push(Removal { ..removal, location: location[..] + removal.location })
  }

  @leave(Placed { location, value }, trip.exchange.offered)
  if spared is some(removal) { @left_over.push(Removal { ..removal, location }) }

  // allow(may-not-terminate): Each call is about a value that's inside the last.
  for place in inner { @put_again(edit chain, memory, place, is_loaded) }
  take trip.exchange.displaced
}

// The same for an item whose start is remembered, if its insertions fit singly. Otherwise it
// returns none, with nothing changed.
fn Settlement.assemble(edit self, edit chain: Chain, memory: Memory, change: Edit) -> List<Piece>?
    fails BadLocation | Misfit {
  claim chain.continues(old chain)
  claim if (old chain).is_in_step() and patches_nothing() { chain.is_in_step() }

  arrival = @plan.arrivals[change.locations()[0]]
  assembly = try arrival.assembly
  wanted = Placed { location: try arrival.place_before, value: assembly.start }
  replay = try assembly.replay(edit chain, change, try @peek(memory, wanted))
  inner = copy arrival.inner
  @note_recalled(wanted)
  @restored.append(replay.removals())
  for place in inner { @put_again(edit chain, memory, place, is_loaded: false) }
  copy replay.displaced
}

// Sets an arrival that has just been created as part of another, if it lacks any hidden data.
// Unless it `is_loaded` with its cargo, it has what was put back in the other.
fn Settlement.put_again(
  edit self,
  edit chain: Chain,
  memory: Memory,
  location: Location,
  is_loaded: Bool,
) fails BadLocation | Misfit {
  claim chain.continues(old chain)
  claim if (old chain).is_in_step() and patches_nothing() { chain.is_in_step() }

  var recalled = @recall(chain.lens, memory, location)
  if recalled is none
      and @plan.arrivals[location].assembly is not none
      and (is_loaded or chain.hidden_at(location).is_empty())
      and @assemble(edit chain, memory, :set(location, @plan.arrivals[location].value))
        is not none {
    return
  }

  arrival = @plan.arrivals[location]
  if recalled is none and (is_loaded or arrival.cargo is none) {
    // allow(may-not-terminate): Each call is about a value that's inside the last.
    for place in copy arrival.inner { @put_again(edit chain, memory, place, is_loaded) }
    return
  }

  // If it comes from other steps, that data may be what it left when it went there.
  value = copy arrival.value
  takes_its_place = recalled is none and arrival.changes_steps
  if takes_its_place {
    recalled = Removal {
      location,
      value,
      hidden: chain.hidden_at(location),
      inside: [],
      was_moved: true,
    }
  }

  displaced = @put(edit chain, memory, :set(location, value), recalled)
  if not is_loaded and not takes_its_place { @leave(Placed { location, value }, displaced) }
}

// Hidden data that has found no place isn't thrown away.
fn Settlement.leave(edit self, place: Placed, hidden: List<Piece>) {
  if hidden.is_empty() { return }
  @left_over.push(Removal { location: place.location, value: place.value, hidden, inside: [] })
}

fn Settlement.all_cargo(self, location: Location) -> Cargo {
  var all = Cargo {}, waiting: List<Location> = [location]

  // allow(may-not-terminate): Each round replaces an arrival by those inside it.
  while waiting.pop() is some(place) {
    arrival = @plan.arrivals[place]
    waiting.extend(arrival.inner)
    if arrival.cargo is some(cargo) {
      all.parcels.extend(cargo.parcels)
      all.hosts.extend(cargo.hosts)
    }
  }

  all
}

// A batch may move a converted field without its object. The chain only sees to that itself for a
// `:move`, and here the field is set. If it fails, nothing has changed.
fn send_with(edit chain: Chain, change: Edit, offered: [Piece], cargo: Cargo) -> Trip
    fails BadLocation | Misfit {
  claim chain.continues(old chain)
  claim if (old chain).is_in_step() and patches_nothing() { chain.is_in_step() }

  mark = chain.mark()
  trip =
    chain.send(:forward, change, Exchange { offered, destination: change.locations()[0], cargo })
  chain.send_conversions(cargo.parcels) catch e {
    chain.roll_back_to(mark)
    fail e
  }

  trip
}

// Brings what's remembered up to date.
pub fn Settlement.update(take self, lens: Lens, edit memory: Memory) {
  for Placed { location, value } in @recalled { _ = memory.recall(location, value) }

  var earlier = List<Removal>()
  for planned in @plan.edits {
    origin = planned.departure else {
      memory.follow(planned.change)
      continue
    }

    location = copy planned.change.locations()[0]
    for removal in take memory.detach(location) {
      earlier.push(Removal {
        ..removal,
        location: origin[..] + removal.location,
        was_carried: is_carried(lens, origin, removal),
      })
    }

    if planned.change is :set(_, _) { memory.attach(location, []) }
  }

  for removal in take @restored { memory.keep(removal) }

  // An earlier removal follows the list or object that it came from, or is remembered with that.
  for removal in take earlier {
    parent = copy parent_or_top(removal.location)
    if @plan.heirs.get(parent) is some(heir) {
      memory.keep(Removal { ..removal, location: heir[..] + removal.location.last_items(1) })
    } else {
      outer = innermost(@plan.removals, parent) else panic("it was inside a value that has left")
      @plan.removals[outer].inside.push(Removal {
        ..removal,
        location: removal.location[outer.size..],
      })
    }
  }

  for origin, removal in take @plan.removals {
    if @plan.transferred.has(origin) and removal.hid_nothing() {
      memory.note_transfer(Placed { location: removal.location, value: removal.value })
    } else {
      memory.keep_latest(removal)
    }
  }

  for location, arrival in @plan.arrivals {
    memory.note_arrival(Placed { location, value: arrival.value })
  }

  for removal in take @left_over { memory.keep(removal) }
}
