// The old side drags a card back to a list where something is remembered about it.

import lenses { Edit, Misfit, Step, Value, add, at, convert, nest }
import ./devices { Devices, Drag, remove, set }
import ./relaying { expect_unchanged }

// A board with one card, which starts in `done`. The test is run for each way of dragging it, with
// and without a restart before every edit.
type Board { devices: Devices, way: Drag, restarts: Bool }

fn Board.new(steps: List<Step>, card: Str) -> Board {
  Board {
    devices: Devices.new(steps, with_done(card)),
    way: each(Drag.all),
    restarts: each(true, false),
  }
}

fn with_done(card: Str) -> Text { `{"todo":[],"done":[#]}`.replace("#", card) }

fn Board.drag(edit self, origin: Str, destination: Str) {
  if @restarts { @devices.restart() }
  @devices.drag(@way, at("{origin}/0"), at("{destination}/0"))
}

fn Board.edit_new(edit self, change: Edit) {
  if @restarts { @devices.restart() }
  @devices.edit_new(change)
}

fn Board.expect_refused(edit self) {
  before = copy @devices
  expect @drag("todo", "done") fails Misfit { .. }
  expect_unchanged(@devices, before)
  expect @devices.translator.removals().size == 1
}

test "a card can't return with a priority that its list doesn't allow" {
  ranks: List<(Value, Value)> = [
    (:text("normal"), Value.of_int(1)),
    (:text("high"), Value.of_int(2)),
  ]
  var steps: List<Step> = [
    add("notes").inside("*/*"),
    add("priority", :text("normal")).inside("*/*"),
    convert("priority", ranks).inside("done/*"),
  ]

  steps.insert(each(0..=3), add("closedBy").inside("done/*"))
  var board = Board.new(steps, `{"id":1,"priority":1,"closedBy":"Ann"}`)
  board.drag("done", "todo")
  board.edit_new(set("todo/0/priority", `"urgent"`))
  board.edit_new(set("todo/0/notes", `"call Bo"`))
  board.expect_refused()

  board.edit_new(set("todo/0/priority", `"high"`))
  board.drag("todo", "done")
  board.devices.expect_new(
    with_done(`{"id":1,"priority":2,"notes":"call Bo","closedBy":"Ann"}`),
    removals: 0,
  )
}

test "nor with a hidden field whose name its list uses for something else" {
  card = `{"id":1,"m":{"t":"a","x":1,"by":"Ann"}}`
  var board = Board.new([nest(["t"], "m").inside("*/*"), add("by").inside("done/*/m")], card)
  board.drag("done", "todo")
  board.edit_new(set("todo/0/m/by", `"Bo"`))
  board.expect_refused()

  board.edit_new(remove("todo/0/m/by"))
  board.drag("todo", "done")
  board.devices.expect_new(with_done(card), removals: 0)
}
