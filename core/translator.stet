// Keeps one document in step between programs on an old and a new version.

import json
import ./cargo { Cargo }
import ./carriers { is_carried }
import ./chain { Chain, Meant, Trip, patches_nothing }
import ./diffs { Difference, diff_moved, narrow, shorten }
import ./edits { BadLocation, Edit, Location, Segment, apply, before_removal, container_of, get }
import ./edits { arrival_of, departure_of }
import ./handovers { cargo_between }
import ./matching { Ids, has_draft }
import ./lineage { Lineage }
import ./memory { Memory, Removal }
import ./overlays { BadEdit }
import ./placed { Counterparts, Placed }
import ./plans { Plan }
import ./recovery { Exchange }
import ./relaying { relay }
import ./returning { returns_by_move, share_out }
import ./saving { Saved, StrayRemoval, check_removals }
import ./settling { Settlement }
import ./specs/contents { Data, data_of }
import ./steps { Lens, Misfit }
import ./traffic { Traffic }
import ./moves as transfers { Moves, moves_in_rewrite, find_strangers }
import ./values { Value }

// It has to be given every edit that either side makes, in the order that both apply them.
pub type Translator { chain: Chain, memory: Memory }
  claim every method { identical(@chain.lens, old @chain.lens) }
  claim every method except [forward, backward, forward_batch, backward_batch] {
    (old @chain.history).is_prefix_of(@chain.history)
  }

  // The old document stays the old view of the new one.
  claim every method {
    if (old @chain).is_in_step() and patches_nothing() { @chain.is_in_step() }
  }

  // A refused edit leaves the document as it was, in every shape.
  claim every method except [carry_out] { succeeds or @chain.state() == (old @chain).state() }

pub fn Translator.from_new(take lens: Lens, take document: Value) -> Translator fails Misfit {
  claim if succeeds {
    result.chain.is_in_step() and identical(result.chain.lens, old lens)
  }

  claim if succeeds { result.newer() == data_of(old document) }

  Translator { memory: Memory.new(lens.id_field), chain: Chain.new(lens, document) }
}

// The new side starts from `new_document()`, which is this one upgraded.
pub fn Translator.from_old(take lens: Lens, take document: Value) -> Translator fails Misfit {
  claim if succeeds {
    result.chain.is_in_step() and identical(result.chain.lens, old lens)
  }

  claim if succeeds { result.older() == data_of(old document) }

  upgraded = lens.upgrade(document)
  Translator.from_new(lens, upgraded)
}

// Carries on from what `save` returned. The lens has to be the same.
pub fn Translator.load(take lens: Lens, source: Str) -> Translator
    fails json.Error | Misfit | StrayRemoval {
  claim if succeeds {
    result.chain.is_in_step() and identical(result.chain.lens, old lens)
  }

  saved = json.decode_saved<Saved>(source)
  var translator = Translator.from_new(lens, saved.document)
  check_removals(translator.chain.oldest(), saved.removals)
  for removal in saved.removals { translator.memory.keep(removal) }
  translator
}

// Returns the new document and the removals, as JSON.
pub fn Translator.save(self) -> Text fails TooDeep {
  json.encode_deep(Saved { document: @chain.newest(), removals: @memory.list() })
}

pub fn Translator.old_document(self) -> Value { @chain.oldest() }

pub fn Translator.new_document(self) -> Value { @chain.newest() }

spec fn Translator.older(self) -> Data { data_of(@chain.oldest()) }

spec fn Translator.newer(self) -> Data { data_of(@chain.newest()) }

// What it means to a caller that a translator is in step.
pub proof fn old_document_is_the_old_view(translator: Translator) {
  require translator.chain.is_in_step()

  claim if translator.chain.lens.old_view(translator.new_document()) returns view {
    data_of(view) == data_of(translator.old_document())
  }
}

// Lists what the old side has deleted or replaced that had hidden data in it. Each gets that data
// back if it's put back unchanged in the same field or list, unless it's outdated. An equal value
// that's deleted from there later is listed even if it had none, since it comes back first.
pub fn Translator.removals(self) -> List<Removal> {
  var removals = @memory.list()
  removals.retain(removal => not (removal.was_moved and removal.hid_nothing()))
  removals
}

// Lets go of that data for good, as an application might when it clears its undo history.
pub fn Translator.forget_removals(edit self) { @memory = Memory.new(@chain.lens.id_field) }

// Takes an edit that the old side made, and returns those that the new side should apply, in order.
// If it fails, nothing has changed.
pub fn Translator.forward(edit self, change: Edit) -> List<Edit> fails BadLocation | Misfit {
  claim if succeeds { (old self).newer().after_all(result) == @newer() }
  claim if succeeds and not Translator.carry_out called {
    (old self).older().after(change) == @older()
  }

  // Which items may have gained or lost an id depends on what the whole edit does.
  var ids = @chain.lens.ids()
  var difference = narrow(@chain.oldest(), change, ids, :forward)
  ids.strangers = @strangers_in(change, difference)
  if not ids.strangers.is_empty() { difference = narrow(@chain.oldest(), change, ids, :forward) }

  moves = moves_in_rewrite(edit @chain, @memory, difference, ids)
  translated = if moves.follows_nothing() {
    traffic = if moves.items.is_empty() {
      none
    } else {
      some(Traffic.new(@chain, difference, moves, ids))
    }

    @forward_parts(change, difference.changes, traffic)
  } else {
    @forward_with_moves(difference, moves, ids) catch Misfit(_) {
      // An item that can't be lifted is too rare to look for the first time. Any other misfit
      // happens again, and refuses the edit.
      liftable = moves_in_rewrite(edit @chain, @memory, difference, ids, tries_lifting: true)
      @forward_with_moves(difference, liftable, ids)
    }
  }

  @chain.commit()
  translated
}

// Takes edits that the old side made as one change, each in the document that the last one left.
// Only their result has to fit, and hidden data is settled once, between the documents before and
// after them. Returns the differences in the new document, as edits that the new side should apply
// in order. If it fails, nothing has changed.
pub fn Translator.forward_batch(edit self, changes: [Edit]) -> List<Edit> fails BadEdit | Misfit {
  claim if fails and changes.size != 1 { identical(@memory, old @memory) }

  if changes is [change] {
    return @forward(change) catch BadLocation { location } { fail BadEdit { index: 0, location } }
  }

  lineage = Lineage.new(edit @chain, changes, @memory)
  plan = Plan.new(@chain, lineage)
  mark = @chain.mark()
  settlement = Settlement.new(edit @chain, @memory, plan) catch e {
    @chain.roll_back_to(mark)
    Misfit(misfit) = e else panic("a plan's locations are good")
    fail misfit
  }

  translated = @chain.net_changes(:forward, mark)
  @chain.commit()
  settlement.update(@chain.lens, edit @memory)
  translated
}

// They only matter to a rewrite that has some item with no id.
fn Translator.strangers_in(self, change: Edit, difference: Difference) -> Set<Text> {
  :set(location, after) = change else return Set()
  before = get(@chain.oldest(), location) else return Set()
  id_field = @chain.lens.id_field
  if not (has_draft(before, id_field) or has_draft(after, id_field)) { return Set() }
  find_strangers(@chain, difference)
}

// If it fails, nothing has changed.
fn Translator.forward_with_moves(
  edit self,
  difference: Difference,
  moves: Moves,
  ids: Ids,
) -> List<Edit> fails BadLocation | Misfit {
  claim if succeeds { (old self).newer().after_all(result) == @newer() }

  before = @new_document()
  mark = @chain.mark()
  backup = copy @memory
  translated = @carry_out(difference, moves, ids) catch e {
    @chain.roll_back_to(mark)
    @memory = backup
    fail e
  }

  shorten(translated, before, @chain.newest(), @chain.lens.ids())
}

// Lifts the hidden data out of each item that's transferred, so that the parts can delete the item
// and create it again, with whatever holds it. Then it puts that data in the one that was created.
fn Translator.carry_out(edit self, difference: Difference, moves: Moves, ids: Ids) -> List<Edit>
    fails BadLocation | Misfit {
  claim if succeeds { (old self).newer().after_all(result) == @newer() }

  traffic = some(Traffic.new(@chain, difference, moves, ids))
  var following = List<Removal>()
  for handover in moves.handovers {
    following.append(handover.take_removals(edit @memory, @chain, ids))
  }

  var translated = List<Edit>(), lifted = List<Removal>()
  for transfer in reverse moves.transfers {
    // A value that's set without being narrowed replaces the one that's there, even an equal one.
    Placed { location, value } = transfer.ends.before
    trip = @chain.send(:forward, :set(location, value))
    inside = @memory.copy_inside(location)
    @memory.reset_inside(location, [])
    @memory.note_transfer(transfer.ends.before)
    lifted.push(Removal { location, value, hidden: trip.exchange.displaced, inside })
    append(edit translated, trip.arrived)
  }

  for part in difference.changes { append(edit translated, @forward_part(part, traffic)) }

  for transfer in moves.transfers {
    invariant (old self).newer().after_all(translated) == @newer()

    item = lifted.pop() else panic("each transfer's item was lifted")
    append(
      edit translated,
      @forward_restoring(:set(transfer.ends.after.location, item.value), item),
    )
    for part in transfer.inner.changes { append(edit translated, @forward_part(part, traffic)) }
  }

  for removal in take following { @memory.keep(removal) }

  // An item that's handed over is created whole, so a part that's put back in it is set again.
  added = moves.handovers.flat_map(
    handover => diff_moved(handover.ends.before, handover.ends.after, ids).arrivals
  )
  for Placed { location, value } in added {
    invariant (old self).newer().after_all(translated) == @newer()

    if @memory.has(location, value, _ => true) {
      append(edit translated, @forward_with_cargo(:set(location, value), location, location))
    }
  }

  translated
}

fn append(edit changes: List<Edit>, take later: List<Edit>) {
  claim every start: Data {
    if start.after_all(old changes) is some(halfway) {
      start.after_all(changes) == halfway.after_all(old later)
    }
  } by {
    contents.edits_are_joined(start, old changes, old later)
  }

  changes.append(later)
}

// Translates the parts that an edit was narrowed to. If it fails, nothing has changed.
fn Translator.forward_parts(edit self, change: Edit, parts: [Edit], traffic: Traffic?) -> List<Edit>
    fails BadLocation | Misfit {
  claim if succeeds { (old self).newer().after_all(result) == @newer() }
  claim if succeeds { (old self).older().after_all(parts) == @older() }

  // One part may be refused after others have changed what's remembered about the value.
  var backup: (Location, List<Removal>)? = none
  if change is :set(location, _) and parts.size > 1 {
    backup = (location, @memory.copy_inside(location))
  }

  mark = @chain.mark()
  var translated = List<Edit>()
  for done, part in parts {
    invariant (old self).newer().after_all(translated) == @newer()
    invariant (old self).older().after_all(parts[..done]) == @older()

    append(edit translated, @forward_part(part, traffic) catch e {
      @chain.roll_back_to(mark)
      if backup is some((location, inside)) { @memory.reset_inside(location, inside) }
      fail e
    })
  }

  translated
}

// Translates a narrowed edit. If it fails, nothing has changed.
fn Translator.forward_part(edit self, change: Edit, traffic: Traffic? = none) -> List<Edit>
    fails BadLocation | Misfit {
  claim if succeeds { (old self).newer().after_all(result) == @newer() }
  claim if succeeds { (old self).older().after(change) == @older() }

  if change is :move(origin, destination) { return @forward_move(origin, destination) }

  var cargo: Cargo? = none, fate = Fate.is_deleted
  if traffic is some(known) {
    cargo = known.cargo_of(@chain, change)
    if departure_of(@chain.oldest(), change) is some((_, value)) and known.moves(value) {
      fate = :goes_elsewhere
    }
  }

  recalled = @recall(change)
  @forward_restoring(change, recalled, cargo, fate) catch e {
    if recalled is some(removal) { @memory.keep(removal) }
    fail e
  }
}

// If it fails, nothing has changed.
fn Translator.forward_move(edit self, origin: Location, destination: Location) -> List<Edit>
    fails BadLocation | Misfit {
  claim if succeeds { (old self).newer().after_all(result) == @newer() }
  claim if succeeds {
    (old self).older().after(:move(origin, destination)) == @older()
  }

  change = Edit.move(origin, destination)
  if not @chain.splits(origin, destination)
      and not returns_by_move(@chain.lens, edit @memory, @chain.oldest(), origin, destination) {
    trip = @chain.send(:forward, change)
    @follow_transfer(origin, destination)
    return take trip.arrived
  }

  @forward_with_cargo(change, origin, destination)
}

// Follows a move that has taken all of a value's hidden data along.
fn Translator.follow_transfer(edit self, origin: Location, destination: Location) {
  claim identical(@chain, old @chain)

  change = Edit.move(origin, destination)
  if change.only_reorders() { return @memory.follow(change) }

  value = copy get(@chain.oldest(), destination) else panic("it has just been moved there")
  @memory.note_transfer(Placed { location: origin, value })
  @memory.follow(change)
  @memory.note_arrival(Placed { location: destination, value })
}

// The edit takes a value out of one place and puts it in another, or the same one. There it gets
// what it brings, and what's remembered. If it fails, nothing has changed.
fn Translator.forward_with_cargo(
  edit self,
  change: Edit,
  origin: Location,
  destination: Location,
) -> List<Edit> fails BadLocation | Misfit {
  claim if succeeds { (old self).newer().after_all(result) == @newer() }
  claim if succeeds { (old self).older().after(change) == @older() }

  value = copy get(@chain.oldest(), origin) else fail BadLocation { location: origin }
  (before, after) = (Placed { location: origin, value }, Placed { location: destination, value })
  cargo = cargo_between(@chain, Counterparts { before, after }, @chain.lens.ids())
  recalled = @recall(change)
  (offered, spared) = share_out(@chain.lens, cargo, recalled, after)
  translated = @forward_restoring(change, offered, cargo, :arrives) catch e {
    if recalled is some(removal) { @memory.keep(removal) }
    fail e
  }

  if spared is some(removal) { @memory.keep(Removal { ..removal, location: destination }) }
  translated
}

// What becomes of the value that an edit takes out. It may be the one that the edit puts in, or go
// elsewhere by another part of the same rewrite.
type Fate = is_deleted | arrives | goes_elsewhere

// Like any edit, this one may take one value out of the old document, and it may put one in. That
// one gets the hidden data of `recalled` and `cargo`.
fn Translator.forward_restoring(
  edit self,
  change: Edit,
  recalled: Removal?,
  take cargo: Cargo? = none,
  fate: Fate = :is_deleted,
) -> List<Edit> fails BadLocation | Misfit {
  claim if succeeds { (old self).newer().after_all(result) == @newer() }
  claim if succeeds { (old self).older().after(change) == @older() }

  departure = departure_of(@chain.oldest(), change)
  arrival = arrival_of(@chain.oldest(), change)
  trip = @chain.send_restoring(change, Exchange {
    offered: recalled?.hidden else [],
    destination: arrival?.0 else [],
    cargo,
  })

  // What's remembered about the insides of the value that arrives.
  var carried = copy recalled?.inside else []
  if departure is some((location, value)) {
    var inside = @memory.detach(location)
    if fate is :arrives {
      for edit removal in inside {
        removal.was_carried = is_carried(@chain.lens, location, removal)
      }

      carried.append(replace(edit inside, []))
    }

    var hidden = copy trip.exchange.displaced
    if trip.exchange.cargo is some(taken) { hidden = taken.left_behind(@chain.lens, hidden) }
    was_moved = fate is not :is_deleted
    @memory.keep_latest(Removal { location, value, hidden, inside, was_moved })
  }

  if arrival is some((location, value)) {
    @memory.follow_arrival(Placed { location, value }, carried, unplaced: trip.exchange.offered)
  }

  take trip.arrived
}

// Takes out what's remembered about a value that's being put back where it was once removed.
fn Translator.recall(edit self, change: Edit) -> Removal? {
  (location, value) = try arrival_of(@chain.oldest(), change)
  if change is :move(origin, _) {
    return @memory.recall(try before_removal(location, origin), value)
  }

  @memory.recall(location, value)
}

// Takes an edit that the new side made, and returns those that the old side should apply, in order.
// There are none if the old view is the same as it was. If it fails, nothing has changed.
pub fn Translator.backward(edit self, change: Edit) -> List<Edit> fails BadLocation | Misfit {
  claim if (old @chain).is_in_step() { @chain.is_in_step() }
  claim if succeeds { (old self).newer().after(change) == @newer() }
  claim if succeeds { (old self).older().after_all(result) == @older() }
  claim if succeeds and change is :move(_, _) and @older() == (old self).older() {
    result.is_empty()
  }

  claim if fails { identical(@memory, old @memory) }

  // A move may reorder items that look the same, or its two halves may cancel out in the old view.
  before = if change is :move(_, _) { some(@old_document()) } else { none }

  trip = @chain.send(:backward, change) catch Misfit(misfit) {
    @send_move_as_set(change) else fail misfit
  }

  @chain.commit()
  follow_new_side(edit @memory, trip.meant)
  if before is some(was) and have_no_effect(trip.arrived, was, @chain.oldest()) {
    []
  } else {
    take trip.arrived
  }
}

// Takes edits that the new side made as one change, each in the document that the last one left.
// Only their result has to fit. Returns the differences in the old view, as edits that the old side
// should apply in order. If it fails, nothing has changed.
pub fn Translator.backward_batch(edit self, changes: [Edit]) -> List<Edit> fails BadEdit | Misfit {
  claim if (old @chain).is_in_step() { @chain.is_in_step() }
  claim if fails { identical(@memory, old @memory) }

  if changes is [change] {
    return @backward(change) catch BadLocation { location } { fail BadEdit { index: 0, location } }
  }

  mark = @chain.mark()
  meant = relay(edit @chain, changes) catch e {
    @chain.roll_back_to(mark)
    fail e
  }

  translated = @chain.net_changes(:backward, mark)
  @chain.commit()
  follow_new_side(edit @memory, meant)
  translated
}

fn follow_new_side(edit memory: Memory, parts: [Meant]) {
  for Meant { change, arrival } in parts {
    memory.follow(change)
    if arrival is some(item) { memory.note_arrival(item) }
  }
}

// A move that's split may not fit between its halves, though its result does. Returns none, with
// nothing changed, if this isn't such a move.
fn Translator.send_move_as_set(edit self, change: Edit) -> Trip? {
  claim if (old @chain).is_in_step() { @chain.is_in_step() }
  claim if result is some(trip) {
    (old self).newer().after(change) == @newer()
      and (old self).older().after_all(trip.arrived) == @older()
  }

  claim if result is none { @chain.state() == (old @chain).state() }

  if change is not :move(_, _) { return none }

  var after = @new_document()
  _ = apply(edit after, change) catch _ { return none }
  container = container_of([change])
  proof contents.only_the_container_changes(@newer(), [change], container)
  proof contents.part_is_put_back(@newer(), container, data_of(after).at(container), :null)
  rewrite = Edit.set(container, try get(after, container))
  some(@chain.send(:backward, rewrite)) catch _ { none }
}

// Whether the edits that turned `before` into `after` left it the same. It compares only the
// container that holds all that they touched, and looks first at the very values, which nearly
// always differ.
fn have_no_effect(changes: [Edit], before: Value, after: Value) -> Bool {
  claim if data_of(before).after_all(changes) == data_of(after) {
    result == (data_of(before) == data_of(after))
  }

  if changes.is_empty() { return true }

  for location in changes.flat_map(change => change.locations()) {
    if not agree_at(location, before, after) { return false }
  }

  container = container_of(changes)
  proof contents.only_the_container_changes(data_of(before), changes, container)
  proof if data_of(before).at(container) is not :absent {
    contents.part_is_put_back(data_of(before), container, :null, :null)
  }

  agree_at(container, before, after)
}

fn agree_at(location: [Segment], first: Value, second: Value) -> Bool {
  claim result == (data_of(first).at(location) == data_of(second).at(location))

  match (get(first, location), get(second, location)) {
    (some(ours), some(theirs)) => ours.is_same_as(theirs)
    (none, none) => true
    else => false
  }
}
