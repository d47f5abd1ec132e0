// Keeps one document in step between programs on an old and a new version. This file has the
// public calls, and its parts have their private helpers.

part old_edits, rewrites, new_edits

import json
import ./cargo { Cargo }
import ./carriers { is_carried }
import ./chain { Chain, Meant, Trip, patches_nothing }
import ./diffs { Difference, diff_moved, narrow, shorten }
import ./edits { BadLocation, Edit, Location, Segment, apply, before_removal, container_of, get }
import ./edits { arrival_of, departure_of }
import ./handovers { Handover, cargo_between }
import ./lineage { Lineage }
import ./matching { Ids, has_draft }
import ./memory { Memory, Removal }
import ./moves { Moves, Transfer, find_strangers, moves_in_rewrite }
import ./overlays { BadEdit }
import ./placed { Counterparts, Placed }
import ./plans { Plan }
import ./recovery { Exchange }
import ./relaying { relay }
import ./returning { returns_by_move, share_out }
import ./saving { Saved, StrayRemoval, check_removals }
import ./settling { Settlement }
import ./specs/contents { Data, data_of }
import ./steps { Lens, Misfit }
import ./traffic { Traffic }
import ./values { Value }

// It has to be given every edit that either side makes, in the order that both apply them.
pub type Translator { chain: Chain, memory: Memory }
  claim every method { identical(@chain.lens, old @chain.lens) }
  claim every method except [forward, backward, forward_batch, backward_batch] {
    (old @chain.history).is_prefix_of(@chain.history)
  }

  // The old document stays the old view of the new one.
  claim every method {
    if (old @chain).is_in_step() and patches_nothing() { @chain.is_in_step() }
  }

  // A refused edit leaves the document as it was, in every shape. The exceptions are private
  // stages of an edit, which their callers roll back.
  claim every method except [
    send_in_stages,
    lift_transfers,
    send_each,
    land_transfers,
    restore_added_values,
  ] { succeeds or @chain.state() == (old @chain).state() }

pub fn Translator.from_new(take lens: Lens, take document: Value) -> Translator fails Misfit {
  claim if succeeds {
    result.chain.is_in_step() and identical(result.chain.lens, old lens)
  }

  claim if succeeds { result.newer() == data_of(old document) }

  Translator { memory: Memory.new(lens.id_field), chain: Chain.new(lens, document) }
}

// The new side starts from `new_document()`, which is this one upgraded.
pub fn Translator.from_old(take lens: Lens, take document: Value) -> Translator fails Misfit {
  claim if succeeds {
    result.chain.is_in_step() and identical(result.chain.lens, old lens)
  }

  claim if succeeds { result.older() == data_of(old document) }

  upgraded = lens.upgrade(document)
  Translator.from_new(lens, upgraded)
}

// Carries on from what `save` returned. The lens has to be the same.
pub fn Translator.load(take lens: Lens, source: Str) -> Translator
    fails json.Error | Misfit | StrayRemoval {
  claim if succeeds {
    result.chain.is_in_step() and identical(result.chain.lens, old lens)
  }

  saved = json.decode_saved<Saved>(source)
  var translator = Translator.from_new(lens, saved.document)
  check_removals(translator.chain.oldest(), saved.removals)
  for removal in saved.removals { translator.memory.keep(removal) }
  translator
}

// Returns the new document and the removals, as JSON.
pub fn Translator.save(self) -> Text fails TooDeep {
  json.encode_deep(Saved { document: @chain.newest(), removals: @memory.list() })
}

pub fn Translator.old_document(self) -> Value { @chain.oldest() }

pub fn Translator.new_document(self) -> Value { @chain.newest() }

spec fn Translator.older(self) -> Data { data_of(@chain.oldest()) }

spec fn Translator.newer(self) -> Data { data_of(@chain.newest()) }

// What it means to a caller that a translator is in step.
pub proof fn old_document_is_the_old_view(translator: Translator) {
  require translator.chain.is_in_step()

  claim if translator.chain.lens.old_view(translator.new_document()) returns view {
    data_of(view) == data_of(translator.old_document())
  }
}

// Lists what the old side has deleted or replaced that had hidden data in it. Each gets that data
// back if it's put back unchanged in the same field or list, unless it's outdated. An equal value
// that's deleted from there later is listed even if it had none, since it comes back first.
pub fn Translator.removals(self) -> List<Removal> {
  var removals = @memory.list()
  removals.retain(removal => not (removal.was_moved and removal.hid_nothing()))
  removals
}

// Lets go of that data for good, as an application might when it clears its undo history.
pub fn Translator.forget_removals(edit self) { @memory = Memory.new(@chain.lens.id_field) }

// Takes an edit that the old side made, and returns those that the new side should apply, in order.
// If it fails, nothing has changed.
pub fn Translator.forward(edit self, change: Edit) -> List<Edit> fails BadLocation | Misfit {
  claim if succeeds { (old self).newer().after_all(result) == @newer() }
  claim if succeeds and not Translator.send_in_stages called {
    (old self).older().after(change) == @older()
  }

  // Which items may have gained or lost an id depends on what the whole edit does.
  var ids = @chain.lens.ids()
  var difference = narrow(@chain.oldest(), change, ids, :forward)
  ids.strangers = @strangers_in(change, difference)
  if not ids.strangers.is_empty() { difference = narrow(@chain.oldest(), change, ids, :forward) }

  moves = moves_in_rewrite(edit @chain, @memory, difference, ids)
  translated = if moves.follows_nothing() {
    traffic = if moves.items.is_empty() {
      none
    } else {
      some(Traffic.new(@chain, difference, moves, ids))
    }

    @send_all_or_none(change, difference.changes, traffic)
  } else {
    @send_rewrite_with_moves(difference, moves, ids) catch Misfit(_) {
      // An item that can't be lifted is too rare to look for the first time. Any other misfit
      // happens again, and refuses the edit.
      liftable = moves_in_rewrite(edit @chain, @memory, difference, ids, tries_lifting: true)
      @send_rewrite_with_moves(difference, liftable, ids)
    }
  }

  @chain.commit()
  translated
}

// Takes edits that the old side made as one change, each in the document that the last one left.
// Only their result has to fit, and hidden data is settled once, between the documents before and
// after them. Returns the differences in the new document, as edits that the new side should apply
// in order. If it fails, nothing has changed.
pub fn Translator.forward_batch(edit self, changes: [Edit]) -> List<Edit> fails BadEdit | Misfit {
  claim if fails and changes.size != 1 { identical(@memory, old @memory) }

  if changes is [change] {
    return @forward(change) catch BadLocation { location } { fail BadEdit { index: 0, location } }
  }

  lineage = Lineage.new(edit @chain, changes, @memory)
  plan = Plan.new(@chain, lineage)
  mark = @chain.mark()
  settlement = Settlement.new(edit @chain, @memory, plan) catch e {
    @chain.roll_back_to(mark)
    Misfit(misfit) = e else panic("a plan's locations are good")
    fail misfit
  }

  translated = @chain.net_changes(:forward, mark)
  @chain.commit()
  settlement.update(@chain.lens, edit @memory)
  translated
}

// Takes an edit that the new side made, and returns those that the old side should apply, in order.
// There are none if the old view is the same as it was. If it fails, nothing has changed.
pub fn Translator.backward(edit self, change: Edit) -> List<Edit> fails BadLocation | Misfit {
  claim if (old @chain).is_in_step() { @chain.is_in_step() }
  claim if succeeds { (old self).newer().after(change) == @newer() }
  claim if succeeds { (old self).older().after_all(result) == @older() }
  claim if succeeds and change is :move(_, _) and @older() == (old self).older() {
    result.is_empty()
  }

  claim if fails { identical(@memory, old @memory) }

  // A move may reorder items that look the same, or its two halves may cancel out in the old view.
  before = if change is :move(_, _) { some(@old_document()) } else { none }

  trip = @chain.send(:backward, change) catch Misfit(misfit) {
    @send_move_as_set(change) else fail misfit
  }

  @chain.commit()
  follow_new_side(edit @memory, trip.meant)
  if before is some(was) and have_no_effect(trip.arrived, was, @chain.oldest()) {
    []
  } else {
    take trip.arrived
  }
}

// Takes edits that the new side made as one change, each in the document that the last one left.
// Only their result has to fit. Returns the differences in the old view, as edits that the old side
// should apply in order. If it fails, nothing has changed.
pub fn Translator.backward_batch(edit self, changes: [Edit]) -> List<Edit> fails BadEdit | Misfit {
  claim if (old @chain).is_in_step() { @chain.is_in_step() }
  claim if fails { identical(@memory, old @memory) }

  if changes is [change] {
    return @backward(change) catch BadLocation { location } { fail BadEdit { index: 0, location } }
  }

  mark = @chain.mark()
  meant = relay(edit @chain, changes) catch e {
    @chain.roll_back_to(mark)
    fail e
  }

  translated = @chain.net_changes(:backward, mark)
  @chain.commit()
  follow_new_side(edit @memory, meant)
  translated
}
