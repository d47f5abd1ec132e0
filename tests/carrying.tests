// The old side moves a field to an object with the same steps, one of which has to split the move.

import lenses { Value, add, convert, hoist, nest, wrap }
import ./devices { Devices, insert, move, remove, set }

test "a wrapped value takes its hidden fields along, and each list keeps its later items" {
  var devices = Devices.new(
    [wrap("owner", blank: :missing).inside("*"), add("email").inside("*/owner/*")],
    `[{"owner":[{"id":7,"email":"ann@example.com"},"Bo"]},{"owner":[null,"Cy"]}]`,
  )

  devices.edit_old(move("0/owner", "1/owner"))
  devices.expect_new(
    `[{"owner":[null,"Bo"]},{"owner":[{"id":7,"email":"ann@example.com"},"Cy"]}]`,
    removals: 0,
  )
}

test "a host takes its hidden fields along, and those of the field that's hoisted out of it" {
  var devices = Devices.new(
    [hoist("boss", "home").inside("*"), add("note").inside("*/boss|home")],
    `[{"boss":{"note":1},"home":{"note":2}},{}]`,
  )

  devices.edit_old(move("0/boss", "1/boss"))
  devices.expect_new(`[{},{"boss":{"note":1},"home":{"note":2}}]`, removals: 0)
}

test "a host that only the old side has is created where it lands" {
  var devices = Devices.new(
    [
      hoist("boss", "home").inside("*"),
      wrap("boss", blank: :null).inside("*"),
      add("note").inside("*/home"),
    ],
    `[{"boss":[],"home":{"note":2}},{}]`,
  )

  devices.edit_old(move("0/boss", "1/boss"))
  devices.expect_new(`[{},{"boss":[{}],"home":{"note":2}}]`, removals: 0)
}

test "a host's hidden fields go along though a field that it lacks would have no place" {
  var devices = Devices.new(
    [hoist("boss", "home").inside("*"), add("note").inside("*/boss"), add("home").inside("b")],
    `{"a":{"boss":{"note":1}},"b":{}}`,
  )

  devices.edit_old(move("a/boss", "b/boss"))
  devices.expect_new(`{"a":{},"b":{"boss":{"note":1}}}`, removals: 0)
}

test "a nested field takes its hidden fields to an object that has no host yet" {
  var devices = Devices.new(
    [nest(["home", "work"], "places").inside("*"), add("zip").inside("*/places/*")],
    `[{"places":{"home":{"zip":1}}},{}]`,
  )

  devices.edit_old(move("0/home", "1/work"))
  devices.expect_new(`[{"places":{}},{"places":{"work":{"zip":1}}}]`, removals: 0)
}

test "a converted field is still the same new value after it has moved" {
  pairs: List<(Value, Value)> = [(:bool(false), :text("open")), (:bool(false), :text("blocked"))]
  var devices = Devices.new([convert("done", pairs).inside("*")], `[{"done":"blocked"},{}]`)
  devices.edit_old(move("0/done", "1/done"))
  devices.expect_new(`[{},{"done":"blocked"}]`, removals: 0)
}

test "a move is a deletion and an insertion from the first step that tells its ends apart" {
  var devices = Devices.new(
    [add("early").inside("*/*"), add("local").inside("todo/*"), add("late").inside("*/*")],
    `{"todo":[{"early":1,"local":2,"late":3}],"done":[]}`,
  )

  devices.edit_old(move("todo/0", "done/0"))
  devices.expect_new(`{"todo":[],"done":[{"early":1}]}`, removals: 1)
}

test "what a card left behind comes back, though what went along has been edited" {
  var devices = Devices.new(
    [add("color").inside("*/*"), add("due").inside("todo/*")],
    `{"todo":[{"id":1,"color":"red","due":5}],"archive":[]}`,
  )

  devices.edit_old(move("todo/0", "archive/0"))
  devices.edit_new(set("archive/0/color", `"blue"`))
  devices.edit_old(move("archive/0", "todo/0"))
  devices.expect_new(`{"todo":[{"id":1,"color":"blue","due":5}],"archive":[]}`, removals: 0)
}

test "a card that brings its own color doesn't take the due date of one that was deleted" {
  var devices = Devices.new(
    [add("color").inside("*/*"), add("due").inside("todo/*")],
    `{"todo":[{"color":"red","due":5}],"archive":[{"color":"blue"}]}`,
  )

  for change in [remove("todo/0"), move("archive/0", "todo/0"), insert("todo/0", `{}`)] {
    devices.edit_old(change)
  }

  devices.expect_new(
    `{"todo":[{"color":"red","due":5},{"color":"blue"}],"archive":[]}`,
    removals: 0,
  )
}

test "a deleted card's hidden data comes back though a lookalike has moved in and out" {
  start = `{"todo":[{"color":"red","due":5}],"archive":[{"color":"blue"}]}`
  var devices = Devices.new([add("color").inside("*/*"), add("due").inside("todo/*")], start)
  for change in [remove("todo/0"), move("archive/0", "todo/0")] { devices.edit_old(change) }
  for undo in [move("todo/0", "archive/0"), insert("todo/0", `{}`)] { devices.edit_old(undo) }
  devices.expect_new(start, removals: 0)
}
