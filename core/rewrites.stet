// Sends a single edit from the old side that takes items from one list to another by setting what
// holds them both.

part of translator

// Returns the edit's `Ids.strangers`, which only matter to a rewrite that has some item with no id.
fn Translator.strangers_in(self, change: Edit, difference: Difference) -> Set<Text> {
  :set(location, after) = change else return Set()
  before = get(@chain.oldest(), location) else return Set()
  id_field = @chain.lens.id_field
  if not (has_draft(before, id_field) or has_draft(after, id_field)) { return Set() }
  find_strangers(@chain, difference)
}

// Returns just the differences in the new document. If it fails, nothing has changed.
fn Translator.send_rewrite_with_moves(
  edit self,
  difference: Difference,
  moves: Moves,
  ids: Ids,
) -> List<Edit> fails BadLocation | Misfit {
  claim if succeeds { (old self).newer().after_all(result) == @newer() }

  before = @new_document()
  mark = @chain.mark()
  backup = copy @memory
  translated = @send_in_stages(difference, moves, ids) catch e {
    @chain.roll_back_to(mark)
    @memory = backup
    fail e
  }

  shorten(translated, before, @chain.newest(), @chain.lens.ids())
}

// The rewrite's parts only delete each item and create it again, with whatever holds it. A handed
// over item's cargo goes with those parts, as their traffic. All else that has to follow an item is
// taken out before them, and put in afterward. If it fails, the caller has to undo it.
fn Translator.send_in_stages(
  edit self,
  difference: Difference,
  moves: Moves,
  ids: Ids,
) -> List<Edit> fails BadLocation | Misfit {
  claim if succeeds { (old self).newer().after_all(result) == @newer() }

  traffic = some(Traffic.new(@chain, difference, moves, ids))
  following =
    moves.handovers.flat_map(handover => handover.take_removals(edit @memory, @chain, ids))
  var lifted = List<Removal>()
  var translated = @lift_transfers(moves.transfers, edit lifted)

  append(edit translated, @send_each(difference.changes, traffic))

  append(edit translated, @land_transfers(moves.transfers, lifted, traffic))
  for removal in take following { @memory.keep(removal) }
  append(edit translated, @restore_added_values(moves.handovers, ids))
  translated
}

// Moves each item's hidden data into `lifted`, innermost first, so that deleting the item leaves
// nothing to remember.
fn Translator.lift_transfers(
  edit self,
  transfers: [Transfer],
  edit lifted: List<Removal>,
) -> List<Edit> fails BadLocation | Misfit {
  claim if succeeds { (old self).newer().after_all(result) == @newer() }

  var translated = List<Edit>()
  for transfer in reverse transfers {
    invariant (old self).newer().after_all(translated) == @newer()

    // A value that's set without being narrowed replaces the one that's there, even an equal one.
    Placed { location, value } = transfer.ends.before
    trip = @chain.send(:forward, :set(location, value))
    inside = @memory.copy_inside(location)
    @memory.reset_inside(location, [])
    @memory.note_transfer(transfer.ends.before)
    lifted.push(Removal { location, value, hidden: trip.exchange.displaced, inside })
    append(edit translated, trip.arrived)
  }

  translated
}

// Sets each item, as it was lifted, over the one that has been created for it, outermost first.
// Then it makes the rewrite's changes to that item.
fn Translator.land_transfers(
  edit self,
  transfers: [Transfer],
  take lifted: List<Removal>,
  traffic: Traffic?,
) -> List<Edit> fails BadLocation | Misfit {
  claim if succeeds { (old self).newer().after_all(result) == @newer() }

  var translated = List<Edit>()
  for transfer in transfers {
    invariant (old self).newer().after_all(translated) == @newer()

    item = lifted.pop() else panic("each transfer's item was lifted")
    landing = Edit.set(transfer.ends.after.location, item.value)
    append(edit translated, @send_and_remember(landing, item))
    append(edit translated, @send_each(transfer.inner.changes, traffic))
  }

  translated
}

// An item that's handed over is created whole. So if the rewrite puts back a value that was once
// deleted from it, that's set again, to get what's remembered about it.
fn Translator.restore_added_values(edit self, handovers: [Handover], ids: Ids) -> List<Edit>
    fails BadLocation | Misfit {
  claim if succeeds { (old self).newer().after_all(result) == @newer() }

  var translated = List<Edit>()
  added = handovers.flat_map(item => diff_moved(item.ends.before, item.ends.after, ids).arrivals)
  for Placed { location, value } in added {
    if @memory.has(location, value, _ => true) {
      append(edit translated, @hand_over(:set(location, value), location, location))
    }
  }

  translated
}
