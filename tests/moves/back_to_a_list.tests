// The old side drags a card back to a list where something is remembered about it.

import lenses {
  Edit, Misfit, Standing, Step, Translator, Value, add, at, convert, hoist, nest, rename, wrap,
}
import ../support/devices { Devices, Way, insert, move, remove, set }

// A board with one card, which starts in `done`. The test is run for each way of dragging it, with
// and without a restart before every edit.
type Board { devices: Devices, way: Way }

fn Board.new(steps: List<Step>, card: Str) -> Board {
  Board {
    devices: Devices.new(steps, with_done(card)).with_or_without_restarts(),
    way: each(Way.all),
  }
}

fn with_done(card: Str) -> Text { `{"todo":[],"done":[#]}`.replace("#", card) }

fn Board.drag(edit self, origin: Str, destination: Str) {
  @devices.drag(@way, at("{origin}/0"), at("{destination}/0"))
}

fn Board.expect_refused(edit self) {
  before = copy @devices
  expect @drag("todo", "done") fails Misfit { .. }
  @devices.expect_unchanged(before)
  expect @devices.translator.removals().size == 1
}

test "a card can't return with a priority that its list doesn't allow" {
  ranks: List<(Value, Value)> = [
    (:text("normal"), Value.of_int(1)),
    (:text("high"), Value.of_int(2)),
  ]
  var steps: List<Step> = [
    add("notes").inside("*/*"),
    add("priority", :text("normal")).inside("*/*"),
    convert("priority", ranks).inside("done/*"),
  ]

  steps.insert(each(0..=3), add("closedBy").inside("done/*"))
  var board = Board.new(steps, `{"id":1,"priority":1,"closedBy":"Ann"}`)
  board.drag("done", "todo")
  board.devices.edit_new(set("todo/0/priority", `"urgent"`))
  board.devices.edit_new(set("todo/0/notes", `"call Bo"`))
  board.expect_refused()

  board.devices.edit_new(set("todo/0/priority", `"high"`))
  board.drag("todo", "done")
  board.devices.expect_new(
    with_done(`{"id":1,"priority":2,"notes":"call Bo","closedBy":"Ann"}`),
    removals: 0,
  )
}

test "a card can't return with a hidden field whose name its list uses for something else" {
  card = `{"id":1,"m":{"t":"a","x":1,"by":"Ann"}}`
  var board = Board.new([nest(["t"], "m").inside("*/*"), add("by").inside("done/*/m")], card)
  board.drag("done", "todo")
  board.devices.edit_new(set("todo/0/m/by", `"Bo"`))
  board.expect_refused()

  board.devices.edit_new(remove("todo/0/m/by"))
  board.drag("todo", "done")
  board.devices.expect_new(with_done(card), removals: 0)
}

fn approval() -> List<Step> { [add("approved", :bool(false)).inside("done/*")] }

test "a withdrawn approval stays withdrawn" {
  var board = Board.new(approval(), `{"id":1,"approved":true}`)
  board.drag("done", "todo")
  board.devices.edit_new(move("todo/0", "done/0"))
  board.devices.edit_new(set("done/0/approved", "false"))
  board.drag("done", "todo")
  board.drag("todo", "done")
  board.devices.expect_new(with_done(`{"id":1,"approved":false}`), removals: 1)
}

test "a missing approval stays missing, even if the card has no id" {
  name = each(`"id":1`, `"t":"A"`)
  var board =
    Board.new([add("approved").inside("done/*")], `{#,"approved":true}`.replace("#", name))
  board.drag("done", "todo")
  board.devices.edit_new(move("todo/0", "done/0"))
  board.drag("done", "todo")
  board.drag("todo", "done")
  board.devices.expect_new(with_done("\{{name}\}"), removals: 1)
}

test "a withdrawn approval stays withdrawn if an earlier version saved the translator" {
  var board = Board.new(approval(), `{"id":1,"approved":false}`)
  saved = `{"document":{"todo":[],"done":[{"id":1,"approved":false}]},"removals":[{"location":["done",0],"value":{"id":1},"hidden":[{"step":0,"location":["done",0],"value":{"id":1,"approved":true}}],"inside":[],"was_moved":true}]}`
  board.devices.translator = Translator.load(board.devices.lens, saved)
  board.drag("done", "todo")
  board.drag("todo", "done")
  board.devices.expect_new(with_done(`{"id":1,"approved":false}`), removals: 1)
}

test "two cards that were in a list together each find their own approval, though they share an id" {
  cards = each(
    `{"id":1,"approved":true},{"id":1,"approved":false}`,
    `{"id":1,"t":"A","approved":1},{"id":1,"t":"B","approved":2}`,
    `{"approved":true},{"approved":false}`,
  )

  var board = Board.new(approval(), cards)
  for _ in 0..2 { board.drag("done", "todo") }
  for _ in 0..2 { board.drag("todo", "done") }
  board.devices.expect_new(with_done(cards), removals: 0)
}

test "a deletion is still undone after another card has had its id" {
  start = `{"todo":[],"done":[{"id":1,"t":"A","approved":true}],"filed":[]}`
  var devices = Devices.new([add("approved").inside("done|filed/*")], start)
  way = each(Way.all)
  (place, title) = each(("todo/0", "B"), ("filed/0", "A"))
  devices.edit_old(remove("done/0"))
  devices.edit_old(insert(place, `{"id":1,"t":"#"}`.replace("#", title)))
  devices.drag(way, at(place), at("done/0"))
  devices.drag(way, at("done/0"), at(place))
  devices.edit_old(remove(place))
  devices.edit_old(insert("done/0", `{"id":1,"t":"A"}`))
  devices.expect_new(start, removals: 0)
}

// Bo has signed, and the card is in `todo`.
fn signed_by_bo() -> Board {
  steps: List<Step> = [
    wrap("owner", blank: :null).inside("*/*"),
    rename("id", "key").inside("*/*/owner/*"),
    add("signed").inside("done/*/owner/*"),
  ]

  var board = Board.new(steps, `{"id":1,"owner":[{"key":"ann"},{"key":"bo","signed":true}]}`)
  board.drag("done", "todo")
  board
}

test "Cy doesn't get Bo's signature, though a step has renamed their ids" {
  var board = signed_by_bo()
  changes: List<Edit> = each(
    [set("todo/0/owner/1", `{"key":"cy"}`)],
    [remove("todo/0/owner/1"), insert("todo/0/owner/1", `{"key":"cy"}`)],
  )

  for change in changes { board.devices.edit_new(change) }
  board.drag("todo", "done")
  board.devices.expect_new(with_done(`{"id":1,"owner":[{"key":"ann"},{"key":"cy"}]}`), removals: 1)
}

test "Bo gets his signature back if he's only edited while his card is away" {
  var board = signed_by_bo()
  board.devices.edit_new(set("todo/0/owner/1/name", `"Bo"`))
  board.drag("todo", "done")
  card = `{"id":1,"owner":[{"key":"ann"},{"key":"bo","name":"Bo","signed":true}]}`
  board.devices.expect_new(with_done(card), removals: 0)
}

test "Cy doesn't get Bo's signature if they're hoisted out of the value that returns" {
  var devices = Devices.new(
    [add("by").inside("*/boss"), hoist("boss", "by").inside("*"), add("signed").inside("a/by")],
    `{"a":{"boss":{},"by":{"id":"bo","signed":true}},"b":{}}`,
  )

  devices.edit_old(move("a/boss", "b/boss"))
  devices.edit_new(set("b/by", `{"id":"cy"}`))
  devices.edit_old(move("b/boss", "a/boss"))
  devices.expect_new(`{"a":{"boss":{},"by":{"id":"cy"}},"b":{}}`, removals: 1)
}

fn standings(devices: Devices) -> List<Standing> {
  devices.translator.removals().map(removal => removal.standing)
}

test "a removal is away, may be back and is then outdated, going by the lens's own id field" {
  var devices = Devices.new(approval(), with_done(`{"key":1,"approved":true}`), id_field: "key")
    .with_or_without_restarts()
  if each(true, false) { devices.translator.forget_removals() }
  devices.edit_old(move("done/0", "todo/0"))
  expect standings(devices) == [:away]

  devices.edit_new(move("todo/0", "done/0"))
  expect standings(devices) == [:may_be_back]

  devices.edit_new(set("done/0/approved", "false"))
  devices.edit_old(move("done/0", "todo/0"))
  expect standings(devices) == [:outdated]

  devices.edit_old(move("todo/0", "done/0"))
  devices.expect_new(with_done(`{"key":1,"approved":false}`), removals: 1)
  devices.translator.forget_removals()
  expect devices.translator.removals().is_empty()
}
