// Sends a single edit from the old side along the chain, and keeps the memory up to date. The edit
// has been narrowed to parts, each of which touches only what it really changes.

part of translator

// Sends all the parts of `change`, and takes them back if one is refused.
fn Translator.send_all_or_none(
  edit self,
  change: Edit,
  parts: [Edit],
  traffic: Traffic?,
) -> List<Edit> fails BadLocation | Misfit {
  claim if succeeds { (old self).newer().after_all(result) == @newer() }
  claim if succeeds { (old self).older().after_all(parts) == @older() }

  // One part may be refused after others have changed what's remembered about the value.
  var backup: (Location, List<Removal>)? = none
  if change is :set(location, _) and parts.size > 1 {
    backup = (location, @memory.copy_inside(location))
  }

  mark = @chain.mark()
  @send_each(parts, traffic) catch e {
    @chain.roll_back_to(mark)
    if backup is some((location, inside)) { @memory.reset_inside(location, inside) }
    fail e
  }
}

// Stops at the first part that's refused, and leaves those before it as they were sent.
fn Translator.send_each(edit self, parts: [Edit], traffic: Traffic?) -> List<Edit>
    fails BadLocation | Misfit {
  claim if succeeds { (old self).newer().after_all(result) == @newer() }
  claim if succeeds { (old self).older().after_all(parts) == @older() }

  var translated = List<Edit>()
  for done, part in parts {
    invariant (old self).newer().after_all(translated) == @newer()
    invariant (old self).older().after_all(parts[..done]) == @older()

    append(edit translated, @send_part(part, traffic))
  }

  translated
}

// Sends one part. A value that it puts in gets what's remembered about it, and any cargo that the
// traffic has for it. If it fails, nothing has changed.
fn Translator.send_part(edit self, change: Edit, traffic: Traffic? = none) -> List<Edit>
    fails BadLocation | Misfit {
  claim if succeeds { (old self).newer().after_all(result) == @newer() }
  claim if succeeds { (old self).older().after(change) == @older() }

  if change is :move(origin, destination) { return @transfer_or_hand_over(origin, destination) }

  var cargo: Cargo? = none, fate = Fate.is_deleted
  if traffic is some(known) {
    cargo = known.cargo_of(@chain, change)
    if departure_of(@chain.oldest(), change) is some((_, value)) and known.moves(value) {
      fate = :goes_elsewhere
    }
  }

  recalled = @recall(change)
  @send_and_remember(change, recalled, cargo, fate) catch e {
    if recalled is some(removal) { @memory.keep(removal) }
    fail e
  }
}

// Sends a `:move`. It's transferred if the value can take all its hidden data along, and has none
// waiting for it. If it fails, nothing has changed.
fn Translator.transfer_or_hand_over(
  edit self,
  origin: Location,
  destination: Location,
) -> List<Edit> fails BadLocation | Misfit {
  claim if succeeds { (old self).newer().after_all(result) == @newer() }
  claim if succeeds {
    (old self).older().after(:move(origin, destination)) == @older()
  }

  change = Edit.move(origin, destination)
  if not @chain.splits(origin, destination)
      and not returns_by_move(@chain.lens, edit @memory, @chain.oldest(), origin, destination) {
    trip = @chain.send(:forward, change)
    @follow_transfer(origin, destination)
    return take trip.arrived
  }

  @hand_over(change, origin, destination)
}

// Follows a move that has taken all of a value's hidden data along.
fn Translator.follow_transfer(edit self, origin: Location, destination: Location) {
  claim identical(@chain, old @chain)

  change = Edit.move(origin, destination)
  if change.only_reorders() { return @memory.follow(change) }

  value = copy get(@chain.oldest(), destination) else panic("it has just been moved there")
  @memory.note_transfer(Placed { location: origin, value })
  @memory.follow(change)
  @memory.note_arrival(Placed { location: destination, value })
}

// The edit takes a value out of one place and puts it in another, or the same one. There it gets
// what it brings, and what's remembered. If it fails, nothing has changed.
fn Translator.hand_over(
  edit self,
  change: Edit,
  origin: Location,
  destination: Location,
) -> List<Edit> fails BadLocation | Misfit {
  claim if succeeds { (old self).newer().after_all(result) == @newer() }
  claim if succeeds { (old self).older().after(change) == @older() }

  value = copy get(@chain.oldest(), origin) else fail BadLocation { location: origin }
  (before, after) = (Placed { location: origin, value }, Placed { location: destination, value })
  cargo = cargo_between(@chain, Counterparts { before, after }, @chain.lens.ids())
  recalled = @recall(change)
  (offered, spared) = share_out(@chain.lens, cargo, recalled, after)
  translated = @send_and_remember(change, offered, cargo, :arrives) catch e {
    if recalled is some(removal) { @memory.keep(removal) }
    fail e
  }

  if spared is some(removal) { @memory.keep(Removal { ..removal, location: destination }) }
  translated
}

// What becomes of the value that an edit takes out. It may be the one that the edit puts in, or go
// elsewhere by another part of the same rewrite.
type Fate = is_deleted | arrives | goes_elsewhere

// Remembers the hidden data of any value that the edit takes out. One that it puts in gets that of
// `recalled` and `cargo`, which the caller has chosen.
fn Translator.send_and_remember(
  edit self,
  change: Edit,
  recalled: Removal?,
  take cargo: Cargo? = none,
  fate: Fate = :is_deleted,
) -> List<Edit> fails BadLocation | Misfit {
  claim if succeeds { (old self).newer().after_all(result) == @newer() }
  claim if succeeds { (old self).older().after(change) == @older() }

  departure = departure_of(@chain.oldest(), change)
  arrival = arrival_of(@chain.oldest(), change)
  trip = @chain.send_restoring(change, Exchange {
    offered: recalled?.hidden else [],
    destination: arrival?.0 else [],
    cargo,
  })

  // What's remembered about the insides of the value that arrives.
  var carried = copy recalled?.inside else []
  if departure is some((location, value)) {
    var inside = @memory.detach(location)
    if fate is :arrives {
      for edit removal in inside {
        removal.was_carried = is_carried(@chain.lens, location, removal)
      }

      carried.append(replace(edit inside, []))
    }

    var hidden = copy trip.exchange.displaced
    if trip.exchange.cargo is some(taken) { hidden = taken.left_behind(@chain.lens, hidden) }
    was_moved = fate is not :is_deleted
    @memory.keep_latest(Removal { location, value, hidden, inside, was_moved })
  }

  if arrival is some((location, value)) {
    @memory.follow_arrival(Placed { location, value }, carried, unplaced: trip.exchange.offered)
  }

  take trip.arrived
}

// Takes out what's remembered about a value that's being put back where it was once removed.
fn Translator.recall(edit self, change: Edit) -> Removal? {
  (location, value) = try arrival_of(@chain.oldest(), change)
  if change is :move(origin, _) {
    return @memory.recall(try before_removal(location, origin), value)
  }

  @memory.recall(location, value)
}

fn append(edit changes: List<Edit>, take later: List<Edit>) {
  claim every start: Data {
    if start.after_all(old changes) is some(halfway) {
      start.after_all(changes) == halfway.after_all(old later)
    }
  } by {
    contents.edits_are_joined(start, old changes, old later)
  }

  changes.append(later)
}
