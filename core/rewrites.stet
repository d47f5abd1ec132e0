// Sends a single edit from the old side that takes items from one list to another by setting what
// holds them both.

part of translator

// Returns the edit's `Ids.strangers`, which only matter to a rewrite that has some item with no id.
fn Translator.strangers_in(self, change: Edit, difference: Difference) -> Set<Text> {
  :set(location, after) = change else return Set()
  before = get(@chain.oldest(), location) else return Set()
  id_field = @chain.lens.id_field
  if not (has_draft(before, id_field) or has_draft(after, id_field)) { return Set() }
  find_strangers(@chain, difference)
}

// Returns just the differences in the new document. If it fails, nothing has changed.
fn Translator.send_rewrite_with_moves(
  edit self,
  difference: Difference,
  moves: Moves,
  ids: Ids,
) -> List<Edit> fails BadLocation | Misfit {
  claim if succeeds { (old self).newer().after_all(result) == @newer() }

  before = @new_document()
  mark = @chain.mark()
  backup = copy @memory
  translated = @carry_out(difference, moves, ids) catch e {
    @chain.roll_back_to(mark)
    @memory = backup
    fail e
  }

  shorten(translated, before, @chain.newest(), @chain.lens.ids())
}

// Lifts the hidden data out of each item that's transferred, so that the parts can delete the item
// and create it again, with whatever holds it. Then it puts that data in the one that was created.
fn Translator.carry_out(edit self, difference: Difference, moves: Moves, ids: Ids) -> List<Edit>
    fails BadLocation | Misfit {
  claim if succeeds { (old self).newer().after_all(result) == @newer() }

  traffic = some(Traffic.new(@chain, difference, moves, ids))
  var following = List<Removal>()
  for handover in moves.handovers {
    following.append(handover.take_removals(edit @memory, @chain, ids))
  }

  var translated = List<Edit>(), lifted = List<Removal>()
  for transfer in reverse moves.transfers {
    // A value that's set without being narrowed replaces the one that's there, even an equal one.
    Placed { location, value } = transfer.ends.before
    trip = @chain.send(:forward, :set(location, value))
    inside = @memory.copy_inside(location)
    @memory.reset_inside(location, [])
    @memory.note_transfer(transfer.ends.before)
    lifted.push(Removal { location, value, hidden: trip.exchange.displaced, inside })
    append(edit translated, trip.arrived)
  }

  for part in difference.changes { append(edit translated, @send_part(part, traffic)) }

  for transfer in moves.transfers {
    invariant (old self).newer().after_all(translated) == @newer()

    item = lifted.pop() else panic("each transfer's item was lifted")
    append(
      edit translated,
      @send_and_remember(:set(transfer.ends.after.location, item.value), item),
    )
    for part in transfer.inner.changes { append(edit translated, @send_part(part, traffic)) }
  }

  for removal in take following { @memory.keep(removal) }

  // An item that's handed over is created whole, so a part that's put back in it is set again.
  added = moves.handovers.flat_map(
    handover => diff_moved(handover.ends.before, handover.ends.after, ids).arrivals
  )
  for Placed { location, value } in added {
    invariant (old self).newer().after_all(translated) == @newer()

    if @memory.has(location, value, _ => true) {
      append(edit translated, @hand_over(:set(location, value), location, location))
    }
  }

  translated
}
