// The new side sends several edits as one batch.

import lenses { BadEdit, Edit, Misfit, Step, add, apply, at, hoist, plunge, rename, wrap }
import random
import ../models/old_view { model_view }
import ../support/authors { Author }
import ../support/boards { any_board, any_document, sideways_move }
import ../support/devices { Devices, insert, move, remove, set }

test "only a new batch's result has to fit, and only its differences are sent" {
  var devices = Devices.new([wrap("owner", blank: :null)], `{"owner":["Ann","Bo"]}`)
  expect devices.batch_new([]).is_empty()
  expect devices.batch_new([set("owner", "5"), set("owner", `["Ann","Cy"]`)]).is_empty()
  expect devices.batch_new([insert("owner/0", `"Di"`), move("owner/1", "owner/0")]).is_empty()
  devices.expect_new(`{"owner":["Ann","Di","Cy"]}`, removals: 0)

  expect devices.batch_new([remove("owner/0"), set("owner", "5")]) fails Misfit { .. }
  devices.expect_in_step()
  expect devices.batch_new([remove("owner/0"), remove("owner/0")]) == [set("owner", `"Cy"`)]
}

test "a bad location is reported with its edit's index, even after one that doesn't fit" {
  var devices = Devices.new([wrap("owner", blank: :null)], `{"owner":["Ann","Bo"]}`)
  index = each(0..=2)
  changes = [remove("owner/0"), set("owner", "5")].first_items(index) + [remove("owner/2")]
  expect devices.batch_new(changes) fails BadEdit { index, location: at("owner/2") }
  devices.expect_in_step()
}

test "a new batch whose edits only fit together is accepted" {
  var devices = Devices.new([plunge("pen", "desk"), hoist("desk", "lamp")], `{"lamp":1}`)
  expect devices.batch_new([remove("lamp"), insert("desk", "\{\}")]) == [remove("desk/lamp")]

  devices = Devices.new([plunge("pen", "desk"), hoist("desk", "lamp")], `{"lamp":1}`)
  expect devices.batch_new([set("pen", "1"), remove("lamp"), set("pen", "2")]) fails Misfit { .. }
}

// Card 1's boss has been deleted, and her email is remembered.
fn without_boss() -> Devices {
  steps: List<Step> = [
    add("email").inside("boss"),
    wrap("owner", blank: :null),
    rename("id", "key"),
  ]
  var devices = Devices.new(
    steps.map(step => step.inside("todo|done/*")),
    `{"todo":[{"key":1,"owner":["Ann"],"boss":{"email":"a"}},{"key":2}],"done":[]}`,
  )

  devices.edit_old(remove("todo/0/boss"))
  devices
}

test "a card's removals follow it, though the document doesn't fit while it moves" {
  var devices = without_boss()
  changes: List<Edit> = each(
    [set("todo/0/owner", "5"), move("todo/0", "done/0"), set("done/0/owner", `["Bo"]`)],
    [set("todo/1/owner", "5"), move("todo/0", "done/0"), remove("todo/0/owner")],
    [insert("done/0", `{"id":3}`), move("todo/0", "done/0"), move("done/1/id", "done/1/key")],
    [set("done", `[{"id":3}]`), remove("done/0/id"), move("todo/0", "done/0")],
  )

  devices.batch_new(changes)
  expect devices.edit_old(set("done/0/boss", "\{\}")) == [set("done/0/boss", `{"email":"a"}`)]
}

test "a card that takes another's place doesn't get its removals" {
  var devices = without_boss()
  devices.batch_new([set("todo/0", `{"key":3,"owner":5}`), remove("todo/0/owner")])
  expect devices.translator.removals().is_empty()
}

// It's accepted just if its result fits. If its edits are accepted singly too, the removals fare as
// they do then.
fn play_batch(edit devices: Devices, changes: [Edit]) {
  before = copy devices
  var after = copy devices.newer
  for index, change in changes {
    _ = apply(edit after, change) catch refusal {
      expect devices.batch_new(changes) fails BadEdit { index, location: refusal.location }
      return devices.expect_unchanged(before)
    }
  }

  view = model_view(devices.lens.steps, after) else {
    expect devices.batch_new(changes) fails Misfit { .. }
    return devices.expect_unchanged(before)
  }

  expect devices.batch_new(changes).is_empty() == (view == before.older)
  expect devices.older == view

  var singly = copy before
  for change in changes {
    _ = singly.edit_new(change) catch Misfit(_) { return }
  }

  devices.expect_removals(singly.translator.removals())
}

test "any batch from the new side is accepted just if its result fits" (seed: u64) {
  set_time_limit(120s)
  var rng = random.new(~seed), author = Author.new(seed)
  var devices = if author.flip() {
    any_document(edit author)
  } else {
    any_board(edit rng, edit author)
  }

  for _ in 0..10 {
    _ = devices.edit_old(author.change(devices.older, writes_secrets: false)) catch _ { [] }

    var document = copy devices.newer, changes = List<Edit>(), undos = List<Edit>()
    for _ in 0..2 + rng.below(5) {
      change = if rng.below(4) == 0 {
        sideways_move(edit rng, document)
      } else {
        author.change(document, writes_secrets: true)
      }

      undos.push(apply(edit document, change) catch _ {
        if rng.below(10) == 0 { changes.push(change) }
        continue
      })

      changes.push(change)
    }

    // Undoing some of the edits often makes the document fit again.
    if author.flip() {
      changes.extend(undos.reversed().first_items(rng.below(undos.size + 1)))
    }

    if changes.size > 1 { play_batch(edit devices, changes) }
  }
}
