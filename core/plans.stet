// Works out how to settle a batch from the old side, before anything is changed. A value that ends
// up elsewhere is deleted and created, and its cargo is handed over, so it passes through no other
// place, and nothing between the two documents has to fit.

import ./assemblies { Assembly }
import ./cargo { Cargo, sites_in }
import ./chain { Chain }
import ./diffs { rearrange }
import ./edits { Edit, Location, Segment, innermost, is_within, parent_or_top }
import ./handovers { data_to_put_back }
import ./levels { Level }
import ./lineage { Lineage }
import ./memory { Removal }
import ./placed { Counterparts, Placed }
import ./sharing { Passage, Site }
import ./steps { Lens, Misfit }
import ./values { Value }

// One edit to send. If it takes a value out, `departure` is where that was before the batch.
pub data PlannedEdit { change: Edit, departure: Location? = none }

// A value that's created or moved, unless it's just a part of one.
pub data Arrival {
  value: Value,
  // Its field or list as that was placed before the batch, if it was there.
  place_before: Location? = none,
  // What it brings, if it has moved.
  cargo: Cargo? = none,
  changes_steps: Bool = false,
  // How it was built, if it's an item that insertions alone created.
  assembly: Assembly? = none,
  // The outermost arrivals inside it.
  inner: List<Location> = [],
}

pub data Plan {
  edits: List<PlannedEdit> = [],
  arrivals: Map<Location, Arrival> = Map(),
  // What to remember about each value that leaves its field or list, by where it was. If an edit
  // takes it out, then sending that finds its hidden data.
  removals: Map<Location, Removal> = Map(),
  // For those values, the sites whose data has gone elsewhere.
  emptied: Map<Location, List<Site>> = Map(),
  // Those of them that go to a place with the same steps.
  transferred: Set<Location> = Set(),
  // Where each list or object ends up, by where it was, unless the batch left it in place.
  heirs: Map<Location, Location> = Map(),
}

pub fn Plan.new(chain: Chain, take lineage: Lineage) -> Plan fails Misfit {
  var planner = Planner { chain, lineage }
  for pair in lineage.moves() { planner.add_move(pair) }

  // A level's edits are addressed to where it ends up, so those that hold it come first.
  var order = List.filled_by(lineage.levels.size, index => index)
  order.sort_by_int(index => lineage.levels[index].location.size)
  for index in order { planner.add_level(lineage.levels[index]) }

  planner.pack()
  planner.remember_parts_of_moves()
  planner.find_emptied_sites()
  planner.nest_arrivals()
  planner.add_assemblies()
  Plan { ..take planner.plan, heirs: lineage.heirs }
}

type Planner {
  chain: read Chain,
  lineage: read Lineage,
  plan: Plan = Plan {},
  // The values that move, by where they end up.
  passages: Map<Location, Passage> = Map(),
  // Where they were, and all that held them there.
  origins: Set<Location> = Set(),
  holders: Set<Location> = Set(),
  // What leaves a value that moves.
  losses: List<Loss> = [],
  // The sites whose data goes along with a value, or is remembered with a loss.
  taken: Set<Site> = Set(),
}

type Loss { removal: Removal, origin: Location, changes_steps: Bool }

fn Planner.add_move(edit self, pair: Counterparts) {
  (origin, destination) = (pair.before.location, pair.after.location)
  @passages[destination] = Passage.whole(@chain.lens, origin, destination)
  @origins.add(origin)
  for depth in 0..=origin.size { @holders.add(origin[..depth]) }
  changes_steps = @chain.lens.steps_at(origin) != @chain.lens.steps_at(destination)
  if not changes_steps { @plan.transferred.add(origin) }
  @plan.arrivals[destination] = Arrival { value: pair.after.value, changes_steps }
}

fn Planner.add_level(edit self, level: Level) {
  if level.gone.is_empty() and level.come.is_empty() and level.items is none { return }

  for Placed { location, value } in level.come {
    @plan.arrivals.get_or_insert(location, Arrival { value }).place_before =
      level.origin[..] + location.last_items(1)
  }

  if not @passages.is_empty() and innermost(@passages, level.location) is some(mover) {
    return @add_level_of_move(level, mover)
  }

  // Of several equal items, the first is remembered last, so that it comes back first.
  for child in reverse level.gone { @plan.removals[child.location] = @removal_of(level, child) }
  if level.items is none { @add_field_edits(level) } else { @add_item_edits(level) }
}

fn Planner.removal_of(self, level: Level, child: Placed) -> Removal {
  moving = @lineage.moving
  Removal {
    location: level.location[..] + child.location.last_items(1),
    value: child.value,
    hidden: [],
    inside: [],
    was_moved: @origins.has(child.location)
      or (not moving.is_empty() and moving.has(child.value.json())),
  }
}

// A field that gets another value is set, since it may not fit to be without one.
fn Planner.add_field_edits(edit self, level: Level) {
  filled = Set.of(level.come.map(child => copy child.location.last_items(1)))
  var replaced = Set<Location>()
  for child in level.gone {
    name = child.location.last_items(1)
    if filled.has(name) {
      replaced.add(name)
    } else {
      @plan.edits.push(PlannedEdit {
        change: :remove(level.location[..] + name),
        departure: child.location,
      })
    }
  }

  for Placed { location, value } in level.come {
    name = location.last_items(1)
    departure = if replaced.has(name) { some(level.origin[..] + name) } else { none }
    @plan.edits.push(PlannedEdit { change: :set(location, value), departure })
  }
}

fn Planner.add_item_edits(edit self, level: Level) {
  items = level.items else return
  changes = rearrange(level.location, items.size_before, items.sources, @chain.lens.ids())
  for index in changes.removed {
    change = Edit.remove(item_at(level.location, index))
    @plan.edits.push(PlannedEdit { change, departure: item_at(level.origin, index) })
  }

  for change in changes.moves { @plan.edits.push(PlannedEdit { change }) }
  for (index, replaced) in changes.added {
    location = item_at(level.location, index)
    value = @plan.arrivals[location].value
    change = if replaced is none { Edit.insert(location, value) } else { :set(location, value) }
    @plan.edits.push(PlannedEdit {
      change,
      departure: replaced.map(was_at => item_at(level.origin, was_at)),
    })
  }
}

fn item_at(list: [Segment], index: Size) -> Location { list + [Segment.item(index)] }

// The value that moves is created whole, so this only says what becomes of its parts.
fn Planner.add_level_of_move(edit self, level: Level, mover: Location) {
  if level.items is some(items) {
    for index, source in items.sources {
      if source is some(was_at) and was_at != index {
        @passages[mover].note_index(item_at(level.origin, was_at), index)
      }
    }
  }

  changes_steps = @plan.arrivals[mover].changes_steps
  for child in reverse level.gone {
    // A scalar that's only overwritten or removed is an edit of its object.
    removal = @removal_of(level, child)
    if child.value.is_container()
        or @origins.has(child.location)
        or @passages.has(removal.location) {
      @passages[mover].note_deleted(child.location)
      @losses.push(Loss { removal, origin: child.location, changes_steps })
    }
  }
}

fn Planner.pack(edit self) fails Misfit {
  for destination, passage in @passages {
    var cargo = Cargo.pack(passage, @chain.pieces_at(passage.origin))
    @taken.extend(replace(edit cargo.emptied, []))
    @plan.arrivals[destination].cargo = cargo
  }
}

// The innermost parts come first, so that each site's data is remembered only once.
fn Planner.remember_parts_of_moves(edit self) fails Misfit {
  lens = @chain.lens
  var losses = replace(edit @losses, [])
  losses.sort_by_int(loss => -loss.origin.size)
  for Loss { removal, origin, changes_steps } in losses {
    // A field that's plunged into the part is in its pieces, but isn't its own.
    var own = List<Site>(), others = List<Site>()
    for site in sites_in(lens, @chain.pieces_at(origin)) {
      is_own = not @taken.has(site) and is_within(site.owner(lens), origin)
      if is_own { own.push(site) } else { others.push(site) }
    }

    hidden = data_to_put_back(@chain, origin, removal.location, changes_steps, others) else continue
    @taken.extend(own)
    @plan.removals[origin] = Removal { ..removal, hidden }
  }
}

fn Planner.find_emptied_sites(edit self) {
  for planned in @plan.edits {
    if planned.departure is some(origin) and @holders.has(origin) {
      sites = sites_in(@chain.lens, @chain.pieces_at(origin))
      @plan.emptied[origin] = sites.filter(site => @taken.has(site))
    }
  }
}

// What's remembered about a look goes first to an item that ends with it.
fn Planner.add_assemblies(edit self) {
  if @lineage.assemblies.is_empty() { return }

  looks = Set.of(
    @plan.arrivals.map((location, arrival) => (copy parent_or_top(location), arrival.value.json()))
  )
  for location, assembly in @lineage.assemblies {
    edit arrival = @plan.arrivals.get(location) else continue
    if arrival.cargo is none
        and not looks.has((copy parent_or_top(location), assembly.start.json())) {
      arrival.assembly = assembly
    }
  }
}

fn Planner.nest_arrivals(edit self) {
  if @passages.is_empty() { return }

  var locations = @plan.arrivals.keys()
  locations.sort_by_int(location => if location.last() is :item(index) { index } else { 0 })
  for location in locations {
    if not location.is_empty()
        and innermost(@plan.arrivals, parent_or_top(location)) is some(outer) {
      @plan.arrivals[outer].inner.push(location)
    }
  }
}
