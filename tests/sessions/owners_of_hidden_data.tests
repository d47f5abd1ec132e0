// Follows every kind of hidden data through every kind of edit from the old side, and its undoing.

import lenses { Edit, Lens, Value, apply, convert }
import random
import ../models/fates { fate_of, steps_differ }
import ../models/hidden { Hidden, hidden_data }
import ../models/shared_data { expect_shared_data_kept }
import ../support/authors { Author }
import ../support/boards { any_board, any_document, sideways_move }
import ../support/devices { Devices, move }
import ../support/documents { is_within }
import ../support/secrets { secrets_in }

// Which new value a converted field had is only remembered if its object is deleted too. After a
// hoist, that may not be the object that the old side sees it in.
fn is_remembered(before: Devices, change: Edit, hidden: Hidden) -> Bool {
  steps = before.lens.steps
  if steps[hidden.step()].rule is not :convert(_, _) | :convert_some(_, _) { return true }
  if hidden.owner.is_empty() or steps[..hidden.step()].any(step => step.rule is :hoist(_, _)) {
    return false
  }

  object = Hidden { ..hidden, owner: hidden.owner[..hidden.owner.size - 1] }
  fate_of(steps, before.older, change, object).places.is_empty()
}

// Which edits may be refused is checked by sessions/both_sides_edit.tests.
fn check_edit(before: Devices, change: Edit) {
  var devices = copy before
  devices.translator.forget_removals()
  _ = devices.edit_old(change) catch _ { return }

  steps = before.lens.steps
  found = hidden_data(steps, devices.newer)
  var allowed = List<Hidden>(), restorable = List<Hidden>()
  for hidden in hidden_data(steps, before.newer) {
    fate = fate_of(steps, before.older, change, hidden)
    moved = fate.places.map(owner => Hidden { ..hidden, owner })
    expect fate.may_be_deleted or moved.any(candidate => found.has(candidate))
    allowed.extend(moved)

    if not fate.may_be_deleted or (fate.is_certain() and is_remembered(before, change, hidden)) {
      restorable.push(hidden)
    }
  }

  // Any other hidden data has to be what a newly created value gets. A random lens may contradict
  // itself, so that the new side makes a view that it can't upgrade.
  fresh = hidden_data(steps, before.lens.upgrade(devices.older)) catch _ { return }
  if change is :move(origin, destination) and steps_differ(steps, origin, destination) {
    expect_shared_data_kept(before, devices, origin, destination)
    arrived = found.filter(hidden => is_within(hidden.owner, destination))
    brought = allowed.map(hidden => hidden.by_rule(steps))
    allowed.append(
      arrived.filter(
        hidden => brought.has(hidden.by_rule(steps)) or is_made_by_its_step(devices, hidden)
      )
    )
  }

  expect found.filter(hidden => not allowed.has(hidden) and not fresh.has(hidden)) == []

  var older = copy before.older
  _ = devices.edit_old(apply(edit older, change)) catch _ { return }
  restored = hidden_data(steps, devices.newer)
  expect restorable.filter(hidden => not restored.has(hidden)) == []
}

// If a move takes hidden data to other steps, what they make of that is new too.
fn is_made_by_its_step(after: Devices, hidden: Hidden) -> Bool {
  (steps, index) = (after.lens.steps, hidden.step())
  remade = Lens.new([steps[index]]).upgrade(Lens.new(copy steps[index..]).old_view(after.newer))
  hidden_data(steps[..=index], remade).has(hidden)
}

test "a converted value that goes along is converted again where it lands" {
  once: List<(Value, Value)> = [(:null, :text("a")), (:null, :text("b"))]
  again: List<(Value, Value)> = [(:text("a"), :text("A")), (:text("b"), :text("B"))]
  var devices = Devices.new(
    [convert("c", once).inside("*/*"), convert("c", again).inside("done/*")],
    `{"todo":[{"c":"b"}],"done":[]}`,
  )

  check_edit(devices, move("todo/0", "done/0"))
  devices.edit_old(move("todo/0", "done/0"))
  devices.expect_new(`{"todo":[],"done":[{"c":"B"}]}`, removals: 0)
}

test "hidden data stays with its owner, and goes to nobody else" (seed: u64) {
  set_time_limit(120s)
  var author = Author.new(seed), devices = any_document(edit author)
  for _ in 0..30 {
    _ = devices.edit_new(author.change(devices.newer, writes_secrets: true)) catch _ { [] }
    change = author.change(devices.older, writes_secrets: false)
    check_edit(devices, change)
    _ = devices.edit_old(change) catch _ { [] }
  }
}

test "hidden data stays with its owner on a board whose cards all hide something" (seed: u64) {
  set_time_limit(120s)
  var rng = random.new(~seed), author = Author.new(seed), devices = any_board(edit rng, edit author)
  for _ in 0..15 {
    _ = devices.edit_new(author.change(devices.newer, writes_secrets: true)) catch _ { [] }
    check_edit(devices, sideways_move(edit rng, devices.older))
    check_edit(devices, author.change(devices.older, writes_secrets: false))
  }
}

// Editing such a secret makes its object look like another, which mustn't get its hidden data.
fn is_in_an_id(devices: Devices, secret: Text) -> Bool {
  any first in 0..=devices.lens.steps.size {
    shape = Lens.new(copy devices.lens.steps[first..]).old_view(devices.newer)
    secrets_in(shape).any(((location, text)) => text == secret and location.has(:field("id")))
  }
}

test "what a move leaves behind comes back, however the new side edits what's hidden" (seed: u64) {
  set_time_limit(120s)
  var rng = random.new(~seed), author = Author.new(seed), devices = any_board(edit rng, edit author)
  before = copy devices
  _ = devices.edit_old(move("a/0", "b/0")) catch _ { return }

  unedited = secrets_in(before.newer).filter(((_, text)) => {
    not devices.newer.json().contains(text) or is_in_an_id(before, text)
  })

  for (location, text) in secrets_in(devices.newer) {
    if is_in_an_id(before, text) { continue }
    expect devices.edit_new(:set(location, :text("edited {text}"))).is_empty()
  }

  devices.edit_old(move("b/0", "a/0"))
  found = secrets_in(devices.newer)
  expect found.size == unedited.size and found.all(secret => unedited.has(secret))
}
