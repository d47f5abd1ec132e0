// Holds a document in every shape that a lens passes through, and carries edits along them.

part specs/chaining

import ./cargo { Parcel }
import ./crossing { Crossing }
import ./diffs { narrow }
import ./edits { BadLocation, Edit, Location, Segment, apply, arrival_of, get, parent_of }
import ./netting { net_changes }
import ./placed { Placed }
import ./recovery { Exchange, Piece, hides_anything, looks_the_same }
import ./rules { Direction }
import ./specs/contents { Data, data_of }
import ./specs/views { agree_across, are_in_step }
import ./steps { Lens, Misfit }
import ./values { Value }

pub type Chain {
  pub readonly lens: Lens,
  // The old document, and then the result of each step. They share whatever they have in common.
  shapes: List<Value>,
  // How to undo each edit since the last commit, oldest first.
  journal: List<Undo> = [],
  // What the shapes held before each of those edits, and then what they hold now.
  pub readonly history: ProofOnly<List<List<Data>>>,
} where shapes.size == lens.steps.size + 1
  claim @history.size == @journal.size + 1
  claim every state in @history { state.size == @shapes.size }
  claim every shape, document in @shapes { @history[@journal.size][shape] == data_of(document) }
  claim every index, undo in @journal { undo.leads(@history[index + 1], @history[index]) }
  claim every method { identical(@lens, old @lens) }

  // So a mark always leads back to the state that it was made in.
  claim every method except [commit, roll_back_to, undo_last] {
    (old @history).is_prefix_of(@history)
  }

type Undo { shape: Size, change: Edit }

// What each shape holds.
pub spec fn Chain.state(self) -> List<Data> { @history[@history.size - 1] }

// Each shape is the old view of the next.
pub spec fn Chain.is_in_step(self) -> Bool { are_in_step(@lens.steps, @state()) }

// It has only had edits added since then, so a mark from then still leads back.
pub spec fn Chain.continues(self, earlier: Chain) -> Bool {
  identical(@lens, earlier.lens) and earlier.history.is_prefix_of(@history)
}

// These two write to each shape by itself, and it's only tested that they leave them in step.
pub spec fn patches_nothing() -> Bool { not Chain.replace_host called and not Chain.put called }

pub fn Chain.new(take lens: Lens, take document: Value) -> Chain fails Misfit {
  claim if succeeds {
    result.is_in_step()
      and identical(result.lens, old lens)
      and identical(result.newest(), old document)
  }

  var shapes = List.filled(lens.steps.size + 1, document)
  for step in reverse 0..lens.steps.size {
    invariant every later in step..lens.steps.size {
      agree_across(
        lens.steps[later],
        :backward,
        0,
        data_of(shapes[later + 1]),
        data_of(shapes[later]),
      )
    }

    shapes[step] = lens.cross(step, :backward, [], shapes[step + 1])
  }

  Chain { lens, history: proof_only([shapes.map(shape => data_of(shape))]), shapes }
}

pub fn Chain.oldest(self) -> read Value { @shapes[0] }

pub fn Chain.newest(self) -> read Value { @shapes[@lens.steps.size] }

// One edit's journey from one end of the chain to the other.
pub data Trip {
  direction: Direction,
  // This is only used going forward, since the new side can see all that it deletes.
  exchange: Exchange = Exchange {},
  // What the edit has become at the far end.
  arrived: List<Edit> = [],
  // Going backward, the same as the old side would have made it, with each newcomer set whole.
  meant: List<Meant> = [],
}

// An edit of the old document, and the value that it brings to a list or a field. An object that's
// given an id counts as arriving, with just that field.
pub data Meant { change: Edit, arrival: Placed? }

fn meaning_of(lens: Lens, document: Value, change: Edit) -> List<Meant> {
  narrow(document, change, lens.ids(), :forward).changes.map(part => {
    if part.only_reorders() { return Meant { change: part, arrival: none } }

    arrival = arrival_of(document, part).map(((location, value)) => {
      if location.last() is :field(name) and name == lens.id_field {
        Placed {
          location: parent_of(location),
          value: Value.of_fields(Map.of_pairs([(copy name, value)])),
        }
      } else {
        Placed { location, value }
      }
    })

    Meant { change: part, arrival }
  })
}

// What the shape holds that edits in this direction start from, and the one that they end at.
pub spec fn Chain.near_end(self, direction: Direction) -> Data {
  @state()[if direction is :forward { 0 } else { @lens.steps.size }]
}

pub spec fn Chain.far_end(self, direction: Direction) -> Data {
  @state()[if direction is :forward { @lens.steps.size } else { 0 }]
}

// Applies an edit at one end, and carries it to the other. A forward edit has to have been
// narrowed. If it fails, nothing has changed.
pub fn Chain.send(
  edit self,
  direction: Direction,
  change: Edit,
  take exchange: Exchange = Exchange {},
) -> Trip fails BadLocation | Misfit {
  claim if (old self).is_in_step() and (direction is :backward or patches_nothing()) {
    @is_in_step()
  }

  claim if fails { @state() == (old self).state() }
  claim if succeeds {
    (old self).near_end(direction).after(change) == @near_end(direction)
  }

  claim if succeeds {
    (old self).far_end(direction).after_all(result.arrived) == @far_end(direction)
  }

  var trip = Trip { direction, exchange }
  start = if direction is :forward { 0 } else { @lens.steps.size }
  if change is :move(origin, destination) and origin == destination {
    proof contents.changes_can_be_undone(@shapes[start], origin, :remove)
    @record(start, change)  // This only checks the location.
    return trip
  }

  mark = @mark()
  {
    if direction is :forward
        and change is :move(origin, destination)
        and trip.exchange.cargo is some(cargo) {
      @pass_with_cargo(edit trip, origin, destination, cargo.parcels)
    } else {
      @pass(edit trip, start, change)
    }
  } catch e {
    @roll_back_to(mark)
    fail e
  }

  trip
}

// Sends a forward edit, with what it's offered if that fits. Its cargo has to fit, since nothing
// else holds that data.
pub fn Chain.send_restoring(edit self, change: Edit, exchange: Exchange) -> Trip
    fails BadLocation | Misfit {
  claim if (old self).is_in_step() and patches_nothing() { @is_in_step() }
  claim if fails { @state() == (old self).state() }
  claim if succeeds {
    (old self).near_end(:forward).after(change) == @near_end(:forward)
  }

  claim if succeeds {
    (old self).far_end(:forward).after_all(result.arrived) == @far_end(:forward)
  }

  @offer(exchange.offered, (edit chain, offered) => {
    chain.send(:forward, change, Exchange { ..exchange, offered })
  })
}

// Remembered data may no longer fit, which is no reason to refuse an edit. Then the edit is sent
// again without it, and the trip lists all of it as still on offer. If `send` fails, it has to
// leave the chain as it was.
pub fn Chain.offer(
  edit self,
  remembered: [Piece],
  send: fn(edit Chain, [Piece]) -> Trip fails BadLocation | Misfit,
) -> Trip fails BadLocation | Misfit {
  send(edit self, remembered) catch e {
    if remembered.is_empty() { fail e }
    var trip = send(edit self, [])
    trip.exchange.offered = remembered
    trip
  }
}

// Gives converted fields the new values that they bring, if they've been put in without their
// objects. If it fails, some of them may have been given theirs.
pub fn Chain.send_conversions(edit self, parcels: [Parcel]) fails BadLocation | Misfit {
  claim if succeeds and (old self).is_in_step() and patches_nothing() { @is_in_step() }

  var trip = Trip { direction: :forward }
  for parcel in parcels { @reconvert(edit trip, parcel) }
}

// Whether these narrowed edits could all be sent forward. It leaves the chain as it was.
pub fn Chain.accepts(edit self, changes: [Edit]) -> Bool {
  claim @history == old @history

  mark = @mark()
  are_accepted = {
    for change in changes { _ = @send(:forward, change) }
    true
  } catch _ {
    false
  }

  @roll_back_to(mark)
  are_accepted
}

// Whether a move from the old side would count as a removal and an insertion, because some step
// treats its ends differently.
pub fn Chain.splits(self, take origin: Location, take destination: Location) -> Bool {
  for step in 0..@lens.steps.size {
    crossed = @crossing(step, step + 1).translate_move(origin, destination)
    some([:move(here, there)]) = crossed else return @landings(step, origin, destination) is none
    origin = here
    destination = there
  }

  false
}

// Returns an old value's parts, as they are after each step that could hide something in them.
pub fn Chain.pieces_at(self, location: Location) -> List<Piece> {
  @lens.hiding_places(location).filter_map(((step, place)) => {
    Piece { step, location: place, value: try get(@shapes[step + 1], place) }
  })
}

// Just those that do hide something.
pub fn Chain.hidden_at(self, location: Location) -> List<Piece> fails Misfit {
  @pieces_at(location)
    .filter(piece => hides_anything(@lens, piece.step, piece.location, piece.value))
}

// Applies an edit to one shape, and passes on what it becomes in the next.
fn Chain.pass(edit self, edit trip: Trip, shape: Size, change: Edit) fails BadLocation | Misfit {
  require shape < @shapes.size
  claim if succeeds { @has_carried(trip, old self, old trip, shape) }
  claim if succeeds and (trip.direction is :backward or patches_nothing()) {
    @has_kept_in_step(old self, shape, trip.direction)
  }

  claim if succeeds { (old self).state()[shape].after(change) == @state()[shape] }

  next = if trip.direction is :forward { shape + 1 } else { shape - 1 }
  if not 0 <= next < @shapes.size {
    if trip.direction is :backward { trip.meant.append(meaning_of(@lens, @shapes[shape], change)) }

    parts = narrow(@shapes[shape], change, @lens.ids(), trip.direction).changes
    for done, part in parts {
      invariant (old self).state()[shape].after_all(parts[..done]) == @state()[shape]

      @record(shape, part)
      trip.arrived.push(part)
    }

    return
  }

  translated = if change is :move(origin, destination) {
    whole = @crossing(shape, next).translate_move(origin, destination) else {
      // allow(may-not-terminate): Each call is one shape further along, or has half of a move.
      return @pass_halves(edit trip, shape, origin, destination)
    }

    @record(shape, change)
    whole
  } else {
    @record(shape, change)
    @crossing(shape, next).translate(change, proof_only((old self).state()[shape]))
  }

  spec all = translated
  for done, crossed in take translated {
    invariant @has_carried(trip, old self, old trip, shape)
      and (old self).state()[shape].after(change) == @state()[shape]
    invariant if (old self).is_in_step_from(shape, trip.direction)
        and (trip.direction is :backward or patches_nothing()) {
      @is_in_step_from(next, trip.direction)
        and @would_agree(
          trip.direction,
          min(shape, next),
          @state()[shape],
          @state()[next].after_all(all[done..]),
        )
    }

    proof contents.first_edit_comes_first(@state()[next], all[done..])
    prove identical(all[done..][1..], all[done + 1..])
    onward = match trip.direction {
      :forward => trip.exchange.handle(@lens, shape, @shapes[next], crossed)
      :backward => crossed
    }

    if trip.direction is :forward
        and onward is :set(host, value)
        and @lens.steps[shape].guest_of(host) is some(guest) {
      @replace_host(edit trip, next, guest, value)
    } else {
      @pass(edit trip, next, onward)
    }
  }
}

// Passes on a move as a removal and an insertion. If the remaining steps treat both ends alike,
// what they hide in the value is then put where it has landed.
fn Chain.pass_halves(
  edit self,
  edit trip: Trip,
  shape: Size,
  origin: Location,
  destination: Location,
) fails BadLocation | Misfit {
  require shape < @shapes.size
  claim if succeeds { @has_carried(trip, old self, old trip, shape) }
  claim if succeeds and (trip.direction is :backward or patches_nothing()) {
    @has_kept_in_step(old self, shape, trip.direction)
  }

  claim if succeeds {
    (old self).state()[shape].after(:move(origin, destination)) == @state()[shape]
  }

  value = copy get(@shapes[shape], origin) else fail BadLocation { location: origin }
  if trip.direction is :forward and @landings(shape, origin, destination) is some(landings) {
    _ = @pass_apart(edit trip, shape, :remove(origin), offered: [])
    _ = @pass_apart(edit trip, shape, :insert(destination, value), offered: [])
    for patch in landings {
      if get(@shapes[patch.shape], patch.location) != patch.value {
        @put(edit trip, patch, patch.value)
      }
    }
  } else {
    @pass(edit trip, shape, :remove(origin))
    @pass(edit trip, shape, :insert(destination, value))
  }
}

// Passes on a move from the old side as a removal and an insertion, which unpacks the parcels.
fn Chain.pass_with_cargo(
  edit self,
  edit trip: Trip,
  origin: Location,
  destination: Location,
  parcels: [Parcel],
) fails BadLocation | Misfit {
  proved require trip.direction is :forward
  claim if succeeds { @has_carried(trip, old self, old trip, 0) }
  claim if succeeds and patches_nothing() { @has_kept_in_step(old self, 0, :forward) }
  claim if succeeds {
    (old self).state()[0].after(:move(origin, destination)) == @state()[0]
  }

  value = copy get(@oldest(), origin) else fail BadLocation { location: origin }
  @pass(edit trip, 0, :remove(origin))
  @pass(edit trip, 0, :insert(destination, value))
  for parcel in parcels { @reconvert(edit trip, parcel) }
}

// A converted field may have moved without its object, so that its parcel is still packed.
fn Chain.reconvert(edit self, edit trip: Trip, parcel: Parcel) fails BadLocation | Misfit {
  proved require trip.direction is :forward
  claim if succeeds { @has_carried(trip, old self, old trip, 1) }
  claim if succeeds and patches_nothing() { @has_kept_in_step(old self, 0, :forward) }

  (step, location) = (parcel.site.step, parcel.site.object)
  name = copy @lens.steps[step].rule.converted_field() else return
  value = parcel.fields.get(name) else return
  object = get(@shapes[step + 1], location) else return
  var converted = copy object
  apply(edit converted, :set([Segment.field(name)], value))
  if converted == object or not looks_the_same(@lens, step, location, converted, object) { return }

  proof recovery.field_is_unseen(
    @lens.steps[step],
    @state()[step + 1],
    @state()[step],
    location,
    name,
    data_of(value),
    data_of(converted),
  )
  @pass(edit trip, step + 1, :set(location + [Segment.field(name)], value))
}

// Says where a move will take each part of a value, in every later shape. Returns none if a step
// treats its ends differently.
fn Chain.landings(self, shape: Size, origin: Location, destination: Location) -> List<Patch>? {
  claim if result is some(patches) {
    every patch in patches { patch.shape > shape }
  }

  decreases max(@lens.steps.size - shape, 0)

  var landings = List<Patch>()
  step = @lens.steps.get(shape) else return landings
  if step.contact_depth(origin) != step.contact_depth(destination) { return none }

  targets = step.own_places(destination)
  for index, part in step.own_places(origin) {
    // If a part has no place there, either it's missing or the step is going to refuse it.
    location = targets.get(index) else continue

    // allow(deep-input): It goes one call deep for each step.
    later = try @landings(shape + 1, part, location)
    value = get(@shapes[shape + 1], part)
    if value is none or (value is :null and step.may_leave_blank(part)) { continue }

    landings.push(Patch { shape: shape + 1, location, value })
    landings.append(later)
  }

  landings
}

// Replaces an object that a field has just been plunged into. To the old side that guest is no part
// of the object, so it's taken out of every later shape meanwhile, with all that's hidden in it.
fn Chain.replace_host(edit self, edit trip: Trip, shape: Size, guest: Location, take value: Value)
    fails BadLocation | Misfit {
  proved require trip.direction is :forward
  claim if succeeds { @has_carried(trip, old self, old trip, shape) }

  host = parent_of(guest)
  patches = @field_patches(shape, guest)
  for patch in patches { @put(edit trip, patch, none) }

  if get(@shapes[shape], guest) is some(shell) {
    // Setting what's left of it over itself displaces its hidden data, which is then put back.
    renewal = Edit.set(guest, shell)
    apply(edit value, :set(guest[host.size..], shell))
    lifted = @pass_apart(edit trip, shape, renewal, offered: []).displaced
    @pass(edit trip, shape, :set(host, value))
    unplaced = @pass_apart(edit trip, shape, renewal, offered: lifted).offered
    trip.exchange.displaced.extend(unplaced)
  } else {
    if get(value, guest[host.size..]) is not none { apply(edit value, :remove(guest[host.size..])) }
    @pass(edit trip, shape, :set(host, value))
  }

  for patch in patches { @put(edit trip, patch, patch.value) }
}

// Passes on an edit whose hidden data is kept apart from that of the rest of the trip.
fn Chain.pass_apart(
  edit self,
  edit trip: Trip,
  shape: Size,
  change: Edit,
  offered: [Piece],
) -> Exchange fails BadLocation | Misfit {
  require shape < @shapes.size
  claim if succeeds { @has_carried(trip, old self, old trip, shape) }
  claim if succeeds and (trip.direction is :backward or patches_nothing()) {
    @has_kept_in_step(old self, shape, trip.direction)
  }

  claim if succeeds { (old self).state()[shape].after(change) == @state()[shape] }

  rest = replace(edit trip.exchange, Exchange { offered })
  @pass(edit trip, shape, change)
  replace(edit trip.exchange, rest)
}

// What one shape has at a location, if anything. `put` writes it to that shape alone.
type Patch { shape: Size, location: Location, value: Value? }

// Finds all of a field's data, in one shape and those after it. If a later step needs it as a
// plunge's host, only what's inside it can be removed.
fn Chain.field_patches(self, first: Size, field: Location) -> List<Patch> {
  claim every patch in result { patch.shape >= first }

  var patches = List<Patch>(), locations: List<Location> = [field]
  for shape in first..@shapes.size {
    for location in locations {
      patches.push(Patch { shape, location, value: get(@shapes[shape], location) })
    }

    step = @lens.steps.get(shape) else break
    if locations.any(location => step.guest_of(location) is not none) {
      :object(fields) = get(@shapes[first], field) else panic("a plunge's host is an object")
      children = fields.keys().map(name => copy field + [Segment.field(name)])

      // allow(may-not-terminate): Each call is about a value that's inside the last.
      return children.flat_map(child => @field_patches(first, child))
    }

    locations = locations.flat_map(location => step.new_places(location))
  }

  patches
}

// Sets or removes a field in just one shape.
fn Chain.put(edit self, edit trip: Trip, patch: Patch, value: Value?) fails BadLocation {
  proved require trip.direction is :forward
  claim if succeeds { @has_carried(trip, old self, old trip, patch.shape) }

  Patch { shape, location, .. } = patch
  if value is none and get(@shapes[shape], location) is none { return }

  change = if value is some(present) { Edit.set(location, present) } else { :remove(location) }
  @record(shape, change)
  if shape == @lens.steps.size { trip.arrived.push(change) }
}

fn Chain.crossing(self, source: Size, target: Size) -> Crossing {
  Crossing {
    lens: @lens,
    step: min(source, target),
    direction: if source < target { :forward } else { :backward },
    source: @shapes[source],
    target: @shapes[target],
  }
}

fn Chain.record(edit self, shape: Size, change: Edit) fails BadLocation {
  require shape < @shapes.size
  claim if fails { @state() == (old self).state() }
  claim if succeeds {
    (old self).state()[shape].after(change) is some(now)
      and @state() == (old self).state().with_item_at(shape, now)
  }

  undo = apply(edit @shapes[shape], change)
  @journal.push(Undo { shape, change: undo })
  @history =
    proof_only(@history + [(old self).state().with_item_at(shape, data_of(@shapes[shape]))])
}

// The net effect on the far end of the edits that have been sent since a mark.
pub fn Chain.net_changes(self, direction: Direction, mark: Size) -> List<Edit> {
  shape = if direction is :forward { @lens.steps.size } else { 0 }
  undoing = @journal[mark..].filter(undo => undo.shape == shape).map(undo => copy undo.change)
  net_changes(@shapes[shape], undoing.reversed(), @lens.ids(), direction)
}

// Makes the edits that have been sent so far final.
pub fn Chain.commit(edit self) {
  claim @state() == (old self).state()

  @history = proof_only([@state()])
  @journal.clear()
}

// A point to roll back to, until the next commit.
pub fn Chain.mark(self) -> Size {
  claim result == @history.size - 1

  @journal.size
}

pub fn Chain.roll_back_to(edit self, mark: Size) {
  proved require mark < @history.size
  claim @history == (old @history)[..=mark]

  while @journal.size > mark { @undo_last() }
}

fn Chain.undo_last(edit self) {
  claim @history == (old @history)[..old @history.size - 1]

  undo = @journal.pop() else panic("there's an edit to undo")
  _ = apply(edit @shapes[undo.shape], undo.change) catch _ {
    panic("an edit's inverse always applies")
  }

  @history = proof_only(@history[..@history.size - 1])
}
