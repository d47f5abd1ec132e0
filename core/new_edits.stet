// What an edit from the new side needs, beyond being sent along the chain.

part of translator

fn follow_new_side(edit memory: Memory, parts: [Meant]) {
  for Meant { change, arrival } in parts {
    memory.follow(change)
    if arrival is some(item) { memory.note_arrival(item) }
  }
}

// A move that's split may not fit between its halves, though its result does. Returns none, with
// nothing changed, if this isn't such a move.
fn Translator.send_move_as_set(edit self, change: Edit) -> Trip? {
  claim if (old @chain).is_in_step() { @chain.is_in_step() }
  claim if result is some(trip) {
    (old self).newer().after(change) == @newer()
      and (old self).older().after_all(trip.arrived) == @older()
  }

  claim if result is none { @chain.state() == (old @chain).state() }

  if change is not :move(_, _) { return none }

  var after = @new_document()
  _ = apply(edit after, change) catch _ { return none }
  container = container_of([change])
  proof contents.only_the_container_changes(@newer(), [change], container)
  proof contents.part_is_put_back(@newer(), container, data_of(after).at(container), :null)
  rewrite = Edit.set(container, try get(after, container))
  some(@chain.send(:backward, rewrite)) catch _ { none }
}

// Whether the edits that turned `before` into `after` left it the same. It compares only the
// container that holds all that they touched, and looks first at the very values, which nearly
// always differ.
fn have_no_effect(changes: [Edit], before: Value, after: Value) -> Bool {
  claim if data_of(before).after_all(changes) == data_of(after) {
    result == (data_of(before) == data_of(after))
  }

  if changes.is_empty() { return true }

  for location in changes.flat_map(change => change.locations()) {
    if not agree_at(location, before, after) { return false }
  }

  container = container_of(changes)
  proof contents.only_the_container_changes(data_of(before), changes, container)
  proof if data_of(before).at(container) is not :absent {
    contents.part_is_put_back(data_of(before), container, :null, :null)
  }

  agree_at(container, before, after)
}

fn agree_at(location: [Segment], first: Value, second: Value) -> Bool {
  claim result == (data_of(first).at(location) == data_of(second).at(location))

  match (get(first, location), get(second, location)) {
    (some(ours), some(theirs)) => ours.is_same_as(theirs)
    (none, none) => true
    else => false
  }
}
