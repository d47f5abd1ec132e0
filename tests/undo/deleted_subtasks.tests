// The old side deletes a subtask, and puts it back after its card has been deleted or moved.

import lenses { BadEdit, Edit, Step, add, at, plunge }
import ../support/devices { Devices, Way, insert, move, remove, set }

const start = `{"todo":[{"id":1,"priority":"high","subs":[{"id":5,"note":"n"}]}],"done":[]}`
const reset = `{"todo":[{"id":1,"priority":"normal","subs":[{"id":5}]}],"done":[]}`

fn steps() -> List<Step> {
  [add("priority", :text("normal")).inside("todo/*"), add("note").inside("todo/*/subs/*")]
}

fn deletions() -> List<Edit> { [remove("todo/0/subs/0"), remove("todo/0")] }

fn insertions() -> List<Edit> {
  [insert("todo/0", `{"id":1,"subs":[]}`), insert("todo/0/subs/0", `{"id":5}`)]
}

// Makes single edits. The test is run with and without a restart after each.
fn after(changes: [Edit]) -> Devices {
  var devices = Devices.new(steps(), start)
  restarts = each(true, false)
  for change in changes {
    devices.edit_old(change)
    if restarts { devices.restart() }
  }

  devices
}

test "one batch undoes the deletions of a subtask and its card" {
  var devices = after(deletions())
  before = copy devices
  expect devices.batch_old(insertions() + [remove("done/0")]) fails BadEdit {
    index: 2,
    location: at("done/0"),
  }

  devices.expect_unchanged(before)
  devices.batch_old(insertions())
  devices.expect_new(start, removals: 0)
}

test "a card that was deleted whole may still be put back in parts" {
  var devices = after([remove("todo/0")])
  devices.batch_old(insertions())
  devices.expect_new(start, removals: 0)
}

test "a card that a batch puts back gets nothing if it's then changed by more than insertions" {
  var devices = after(deletions())
  (change, card) = each(
    (set("todo/0/id", "2"), `"id":2,"subs":[]`),
    (set("todo/0/subs", `[{"id":5}]`), `"id":1,"subs":[{"id":5}]`),
    (move("todo/0/subs", "todo/0/parts"), `"id":1,"parts":[]`),
    (remove("todo/0/subs"), `"id":1`),
  )

  devices.batch_old(
    [insertions()[0], change] + each(List<Edit>(), [insert("todo/0/t", "1"), remove("todo/0/t")])
  )
  devices.expect_new(`{"todo":[{#,"priority":"normal"}],"done":[]}`.replace("#", card), removals: 1)
}

test "one rewrite doesn't undo the deletions of a subtask and its card" {
  var devices = after(deletions())
  devices.edit_old(set("", `{"todo":[{"id":1,"subs":[{"id":5}]}],"done":[]}`))
  devices.expect_new(reset, removals: 1)
}

test "if one batch deleted a subtask and its card, the card has to come back whole" {
  var devices = Devices.new(steps(), start)
  devices.batch_old(deletions())
  var singly = copy devices
  for change in insertions() { singly.edit_old(change) }
  singly.expect_new(reset, removals: 1)
  devices.batch_old(insertions())
  devices.expect_new(start, removals: 0)
}

test "a card that ends as the deleted one looked comes ahead of one that only began so" {
  var devices = after(deletions())
  devices.batch_old(insertions() + [insert("todo/1", `{"id":1,"subs":[]}`)])
  devices.expect_new(reset.replace(`]}]`, `]},{"id":1,"priority":"high","subs":[]}]`), removals: 1)
}

test "a card that a batch puts back gets nothing if its insertions only fit together" {
  var devices = Devices.new(steps() + [plunge("t", "d").inside("todo/*/boss")], start)
  for change in deletions() { devices.edit_old(change) }
  devices.batch_old(insertions() + [insert("todo/0/boss", `{}`), insert("todo/0/boss/d", `{}`)])
  devices.expect_new(reset.replace(`"id":1`, `"id":1,"boss":{"d":{}}`), removals: 1)
}

test "a subtask that a batch takes to a card that it puts back keeps its own note" {
  other = `{"id":2,"priority":"low","subs":[{"id":6,"note":"m"}]}`
  var devices = after(deletions())
  devices.edit_new(insert("todo/0", other))
  devices.batch_old(
    [remove("todo/0/subs/0")] + insertions() + [insert("todo/0/subs/1", `{"id":6}`)]
  )
  devices.expect_new(
    `{"todo":[{"id":1,"priority":"high","subs":[{"id":5,"note":"n"},{"id":6,"note":"m"}]},{"id":2,"priority":"low","subs":[]}],"done":[]}`,
    removals: 0,
  )
}

test "a batch that puts a card back in parts may also move the card's column" {
  column = `{"id":"a","todo":[{"id":1,"priority":"high","subs":[{"id":5,"note":"n"}]}]}`
  var devices =
    Devices.new(steps().map(step => step.inside("*/*")), `[[#],[]]`.replace("#", column))
  for path in ["0/0/todo/0/subs/0", "0/0/todo/0"] { devices.edit_old(remove(path)) }
  devices.batch_old([
    insert("0/0/todo/0", `{"id":1,"subs":[]}`),
    move("0/0", "1/0"),
    insert("1/0/todo/0/subs/0", `{"id":5}`),
  ])

  devices.expect_new(`[[],[#]]`.replace("#", column), removals: 0)
}

test "a subtask's note returns though its card has been in a list with no steps" {
  var devices = after([remove("todo/0/subs/0")])
  devices.drag(each(Way.all), at("todo/0"), at("done/0"))
  if each(true, false) { devices.restart() }
  devices.drag(each(Way.all), at("done/0"), at("todo/0"))
  devices.edit_old(insert("todo/0/subs/0", `{"id":5}`))
  devices.expect_new(start, removals: 0)
}

test "a subtask's note returns after its card has been where its step applies to another part" {
  outline = `{"kids":[{"id":1,"kids":[{"id":2,"kids":[{"id":3,"note":"n"}]}]},{"id":4,"kids":[]}]}`
  var devices = Devices.new([add("note").inside("kids/*/kids/*/kids/*")], outline)
  devices.edit_old(remove("kids/0/kids/0"))
  devices.drag(:itself, at("kids/0"), at("kids/0/kids/0"))
  devices.drag(each(Way.all), at("kids/0/kids/0"), at("kids/0"))
  devices.edit_old(insert("kids/0/kids/0", `{"id":2,"kids":[{"id":3}]}`))
  devices.expect_new(outline, removals: 0)
}

test "a subtask's note returns after its card has gone on to the same steps, and come back" {
  board = `{"todo":[{"id":1,"subs":[{"id":5,"note":"n"}]}],"doing":[],"done":[]}`
  var devices = Devices.new([add("note").inside("todo|doing/*/subs/*")], board)
  devices.edit_old(remove("todo/0/subs/0"))
  route = ["todo", "done", "doing", "done", "todo"].map(list => at("{list}/0"))
  for stop in 1..route.size { devices.drag(each(Way.all), route[stop - 1], route[stop]) }
  devices.edit_old(insert("todo/0/subs/0", `{"id":5}`))
  devices.expect_new(board, removals: 0)
}

test "a subtask's note returns if the new side takes its card by a move, but not by a rewrite" {
  var devices = Devices.new(
    [add("note").inside("*/*/subs/*")],
    `{"todo":[{"id":1,"subs":[{"id":5,"note":"n"}]}],"done":[]}`,
  ).with_or_without_restarts()

  moved = `{"todo":[],"done":[{"id":1,"subs":[#]}]}`
  (change, subtask) = each(
    (move("todo/0", "done/0"), `{"id":5,"note":"n"}`),
    (set("", moved.replace("#", "")), `{"id":5}`),
  )

  devices.edit_old(remove("todo/0/subs/0"))
  devices.edit_new(change)
  devices.edit_old(insert("done/0/subs/0", `{"id":5}`))
  devices.expect_new(moved.replace("#", subtask), removals: 0)
}
