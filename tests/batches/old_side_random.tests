// Checks random batches from the old side, through random lenses.

import lenses { Edit, Misfit, Removal, Value, apply }
import random { Rng }
import ../models/old_view { model_view }
import ../support/authors { Author }
import ../support/boards { any_board, any_document, any_uneven_board, sideways_move }
import ../support/devices { Devices }
import ../support/secrets { remembered, secrets_in }

fn any_devices(edit rng: Rng, edit author: Author) -> Devices {
  match rng.below(3) {
    0 => any_document(edit author)
    1 => any_board(edit rng, edit author)
    else => any_uneven_board(edit rng, edit author)
  }
}

// Returns an edit that has been made, and the one that undoes it.
fn make_any(edit rng: Rng, edit author: Author, edit document: Value) -> (Edit, Edit) {
  loop {
    change = if rng.below(3) == 0 {
      sideways_move(edit rng, document)
    } else {
      author.change(document, writes_secrets: false)
    }

    return (change, apply(edit document, change) catch _ { continue })
  }
}

// What's remembered, apart from the order that it's in and the indexes that items had.
fn summary_of(removals: [Removal]) -> List<Text> {
  removals
    .map(removal => {
      place = removal.location.filter(segment => segment is :field(_))
      "{place} {removal.value} {summary_of(removal.inside)}"
    })
    .sorted()
}

test "an edit does the same in a batch with one that changes nothing as it does alone" (seed: u64) {
  set_time_limit(120s)
  var rng = random.new(~seed), author = Author.new(seed)
  var devices = any_devices(edit rng, edit author)
  for _ in 0..8 {
    _ = devices.edit_new(author.change(devices.newer, writes_secrets: true)) catch _ { [] }
    var after = copy devices.older
    (change, _) = make_any(edit rng, edit author, edit after)

    // Moving an id from one item to another makes a batch take the one for the other.
    if change is :move(_, destination) and destination.has(:field("id")) { continue }

    var batched = copy devices
    changes = [change, Edit.set([], after)]
    _ = devices.edit_old(change) catch Misfit(_) {
      expect batched.batch_old(changes) fails Misfit { .. }
      continue
    }

    batched.batch_old(changes)
    expect batched.newer == devices.newer
    expect summary_of(batched.translator.removals()) == summary_of(devices.translator.removals())
  }
}

// A batch may only be refused if its result has no new form, or for the sake of hidden data.
fn play_batch(edit devices: Devices, changes: [Edit], after: Value) {
  before = copy devices
  sent = devices.batch_old(changes) catch Misfit(_) {
    devices.expect_unchanged(before)
    var fresh =
      Devices.new(before.lens.steps, (before.lens.upgrade(before.older) catch _ { return }).json())
    _ = before.lens.upgrade(after) catch _ { return }
    fresh.batch_old(changes)
    return
  }

  expect model_view(devices.lens.steps, devices.newer) == after
  expect sent.is_empty() == (devices.newer == before.newer)

  // Whatever was deleted, each secret is still in the document, or else it's remembered.
  hidden = secrets_in(before.newer)
    .map(((_, text)) => text)
    .filter(text => not before.older.json().contains(text))
  document = devices.newer.json()
  everything = document + remembered(devices.translator.removals())
  expect hidden.filter(text => not everything.contains(text)) == []
  devices.restart()
}

test "any batch keeps or remembers every secret, or else changes nothing" (seed: u64) {
  set_time_limit(120s)
  var rng = random.new(~seed), author = Author.new(seed)
  var devices = any_devices(edit rng, edit author)
  for _ in 0..6 {
    _ = devices.edit_new(author.change(devices.newer, writes_secrets: true)) catch _ { [] }
    before = copy devices.older
    var after = copy before
    made = List.filled_by(2 + rng.below(4), _ => make_any(edit rng, edit author, edit after))
    play_batch(edit devices, made.map(((change, _)) => change), after)
    if author.flip() and devices.older == after {
      play_batch(edit devices, made.map(((_, undo)) => undo).reversed(), before)
    }
  }
}
