// Checks the rules in NOTES.md after every edit of long random sessions, through random lenses.

import lenses { Edit, Misfit, Value, apply, get }
import random
import ../models/old_view { model_view }
import ../models/refusals { is_fair_refusal }
import ../support/authors { Author }
import ../support/boards { any_board, any_document, sideways_move }
import ../support/devices { Devices }
import ../support/secrets { remembered, secrets_in }

fn edited(take document: Value, change: Edit) -> Value? {
  _ = apply(edit document, change) catch _ { return none }
  document
}

fn play_new_side(edit devices: Devices, change: Edit) {
  view = if edited(devices.newer, change) is some(after) {
    model_view(devices.lens.steps, after)
  } else {
    none
  }

  view_before = copy devices.older
  removals_before = devices.translator.removals()
  sent = devices.edit_new(change) catch _ {
    expect view is none
    devices.expect_removals(removals_before)
    return devices.expect_in_step()
  }

  expect view == devices.older
  expect sent.is_empty() == (view == view_before)
}

fn play_old_side(edit devices: Devices, change: Edit) {
  hidden = secrets_in(devices.newer).filter(secret => not devices.older.json().contains(secret.1))
  overwritten = match change {
    :set(location, _) | :remove(location) => copy get(devices.older, location)
    else => none
  }

  removals_before = devices.translator.removals()
  _ = devices.edit_old(change) catch e {
    if edited(devices.older, change) is some(after) {
      expect e is Misfit(misfit) and is_fair_refusal(devices, change, after, misfit)
    }

    devices.expect_removals(removals_before)
    return devices.expect_in_step()
  }

  expect model_view(devices.lens.steps, devices.newer) == devices.older
  if overwritten is not :list(_) | :object(_) and change is not :move(_, _) {
    expect hidden.all(secret => devices.newer.json().contains(secret.1))
  }

  // Whatever was deleted, each secret is still in the document, or else it's remembered.
  everything = devices.newer.json() + remembered(devices.translator.removals())
  expect hidden.all(secret => everything.contains(secret.1))
}

// Undoing an edit at once has to leave each secret exactly where it was.
fn try_and_undo(devices: Devices, change: Edit) {
  var trial = copy devices, older = copy devices.older
  trial.translator.forget_removals()

  // Which items of a rewritten list are which is a guess, and its undo may guess differently.
  if change is :set(location, after) and get(older, location) is some(before) {
    if (before, after) is (:list(_), :list(_)) | (:object(_), :object(_)) { return }
  }

  _ = trial.edit_old(change) catch _ { return }
  _ = trial.edit_old(apply(edit older, change)) catch _ {
    // A random lens may contradict itself, so that the new side makes a view that it can't upgrade.
    expect devices.lens.upgrade(devices.older) fails _
    return
  }

  expect trial.older == devices.older
  expect secrets_in(devices.newer)
    .all(((location, text)) => get(trial.newer, location) == Value.text(text))
}

fn play_restart(edit devices: Devices) {
  removals = devices.translator.removals()
  devices.restart()
  devices.expect_removals(removals)
  devices.expect_in_step()
}

test "the main rules hold while both sides edit any document" (seed: u64) {
  set_time_limit(120s)
  var author = Author.new(seed), devices = any_document(edit author)
  for turn in 1..=60 {
    if turn % 10 == 0 { play_restart(edit devices) }
    if author.flip() {
      play_new_side(edit devices, author.change(devices.newer, writes_secrets: true))
    } else {
      change = author.change(devices.older, writes_secrets: false)
      try_and_undo(devices, change)
      play_old_side(edit devices, change)
    }
  }
}

test "the main rules hold while both sides edit a board whose cards all hide something" (
  seed: u64,
) {
  set_time_limit(120s)
  var rng = random.new(~seed), author = Author.new(seed), devices = any_board(edit rng, edit author)
  for _ in 0..8 {
    sideways = sideways_move(edit rng, devices.older)
    try_and_undo(devices, sideways)
    play_old_side(edit devices, sideways)
    play_new_side(edit devices, sideways_move(edit rng, devices.newer))
    play_old_side(edit devices, author.change(devices.older, writes_secrets: false))
    play_new_side(edit devices, author.change(devices.newer, writes_secrets: true))
  }
}
