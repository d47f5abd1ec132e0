// What each kind of step keeps of a value's hidden data, when the old side moves a value that the
// step reshapes, or moves it to a place that has other steps too.

import lenses { Step, Value, add, convert, hoist, nest, rename, wrap }
import ../support/devices { Devices, insert, move, remove, set }

test "a wrapped value takes its hidden fields along, and each list keeps its later items" {
  var devices = Devices.new(
    [wrap("owner", blank: :missing).inside("*"), add("email").inside("*/owner/*")],
    `[{"owner":[{"id":7,"email":"ann@example.com"},"Bo"]},{"owner":[null,"Cy"]}]`,
  )

  devices.edit_old(move("0/owner", "1/owner"))
  devices.expect_new(
    `[{"owner":[null,"Bo"]},{"owner":[{"id":7,"email":"ann@example.com"},"Cy"]}]`,
    removals: 0,
  )
}

test "a host takes its hidden fields along, and those of the field that's hoisted out of it" {
  var devices = Devices.new(
    [hoist("boss", "home").inside("*"), add("note").inside("*/boss|home")],
    `[{"boss":{"note":1},"home":{"note":2}},{}]`,
  )

  devices.edit_old(move("0/boss", "1/boss"))
  devices.expect_new(`[{},{"boss":{"note":1},"home":{"note":2}}]`, removals: 0)
}

test "a host that only the old side has is created where it lands" {
  var devices = Devices.new(
    [
      hoist("boss", "home").inside("*"),
      wrap("boss", blank: :null).inside("*"),
      add("note").inside("*/home"),
    ],
    `[{"boss":[],"home":{"note":2}},{}]`,
  )

  devices.edit_old(move("0/boss", "1/boss"))
  devices.expect_new(`[{},{"boss":[{}],"home":{"note":2}}]`, removals: 0)
}

test "a host's hidden fields go along though a field that it lacks would have no place" {
  var devices = Devices.new(
    [hoist("boss", "home").inside("*"), add("note").inside("*/boss"), add("home").inside("b")],
    `{"a":{"boss":{"note":1}},"b":{}}`,
  )

  devices.edit_old(move("a/boss", "b/boss"))
  devices.expect_new(`{"a":{},"b":{"boss":{"note":1}}}`, removals: 0)
}

test "a nested field takes its hidden fields to an object that has no host yet" {
  var devices = Devices.new(
    [nest(["home", "work"], "places").inside("*"), add("zip").inside("*/places/*")],
    `[{"places":{"home":{"zip":1}}},{}]`,
  )

  devices.edit_old(move("0/home", "1/work"))
  devices.expect_new(`[{"places":{}},{"places":{"work":{"zip":1}}}]`, removals: 0)
}

test "a converted field is still the same new value after it has moved" {
  pairs: List<(Value, Value)> = [(:bool(false), :text("open")), (:bool(false), :text("blocked"))]
  var devices = Devices.new([convert("done", pairs).inside("*")], `[{"done":"blocked"},{}]`)
  devices.edit_old(move("0/done", "1/done"))
  devices.expect_new(`[{},{"done":"blocked"}]`, removals: 0)
}

test "a move only leaves behind what the steps that tell its ends apart hide" {
  var devices = Devices.new(
    [add("early").inside("*/*"), add("local").inside("todo/*"), add("late").inside("*/*")],
    `{"todo":[{"early":1,"local":2,"late":3}],"done":[]}`,
  )

  devices.edit_old(move("todo/0", "done/0"))
  devices.expect_new(`{"todo":[],"done":[{"early":1,"late":3}]}`, removals: 1)
}

test "what a card left behind comes back, though what went along has been edited" {
  var devices = Devices.new(
    [add("color").inside("*/*"), add("due").inside("todo/*")],
    `{"todo":[{"id":1,"color":"red","due":5}],"archive":[]}`,
  )

  devices.edit_old(move("todo/0", "archive/0"))
  devices.edit_new(set("archive/0/color", `"blue"`))
  devices.edit_old(move("archive/0", "todo/0"))
  devices.expect_new(`{"todo":[{"id":1,"color":"blue","due":5}],"archive":[]}`, removals: 0)
}

test "a card that brings its own color doesn't take the due date of one that was deleted" {
  var devices = Devices.new(
    [add("color").inside("*/*"), add("due").inside("todo/*")],
    `{"todo":[{"color":"red","due":5}],"archive":[{"color":"blue"}]}`,
  )

  for change in [remove("todo/0"), move("archive/0", "todo/0"), insert("todo/0", `{}`)] {
    devices.edit_old(change)
  }

  devices.expect_new(
    `{"todo":[{"color":"red","due":5},{"color":"blue"}],"archive":[]}`,
    removals: 0,
  )
}

test "a deleted card's hidden data comes back though a lookalike has moved in and out" {
  start = `{"todo":[{"color":"red","due":5}],"archive":[{"color":"blue"}]}`
  var devices = Devices.new([add("color").inside("*/*"), add("due").inside("todo/*")], start)
  for change in [remove("todo/0"), move("archive/0", "todo/0")] { devices.edit_old(change) }
  for undo in [move("todo/0", "archive/0"), insert("todo/0", `{}`)] { devices.edit_old(undo) }
  devices.expect_new(start, removals: 0)
}

// Moves the only card from `a` to `b` and back.
fn expect_round_trip(steps: List<Step>, card: Str, landed: Str, removals: Int) {
  start = "\{\"a\":[{card}],\"b\":[]\}"
  var devices = Devices.new(steps, start)
  devices.edit_old(move("a/0", "b/0"))
  devices.expect_new("\{\"a\":[],\"b\":[{landed}]\}", removals)
  devices.edit_old(move("b/0", "a/0"))
  devices.expect_new(start, removals: 0)
}

test "a step is shared by the part that it applies to, whatever that's called" {
  steps: List<Step> = [
    rename("boss", "lead").inside("b/*"),
    rename("aide", "boss").inside("b/*"),
    add("n").inside("*/*/aide|lead"),
    add("n").inside("a/*/boss"),
  ]

  expect_round_trip(
    steps,
    `{"boss":{"n":1},"aide":{"n":2}}`,
    `{"lead":{"n":1},"boss":{}}`,
    removals: 1,
  )
}

test "of two equal steps on one part, the one that both places have is shared" {
  steps: List<Step> = [
    add("x").inside("a/*"),
    rename("x", "y").inside("a/*"),
    add("x").inside("*/*"),
  ]
  expect_round_trip(steps, `{"x":1,"y":2}`, `{"x":1}`, removals: 1)
}

test "two steps that add one field to the same card count as one" {
  steps: List<Step> = [add("x").inside("*/*"), add("x").inside("b/*")]
  expect_round_trip(steps, `{"x":1}`, `{"x":1}`, removals: 0)
}

test "what's hidden inside other hidden data only goes along if both steps are shared" {
  (outer, inner, landed) = each(("*", "a", `{"meta":{"m":1}}`), ("a", "*", `{}`))
  steps: List<Step> = [add("meta").inside("{outer}/*"), add("n").inside("{inner}/*/meta")]
  expect_round_trip(steps, `{"meta":{"m":1,"n":2}}`, landed, removals: 1)
}

test "a nest's host is the same part, though the two places gather different fields in it" {
  steps: List<Step> = [
    nest(["x"], "h").inside("a/*"),
    nest(["y"], "h").inside("b/*"),
    add("n").inside("*/*/h"),
  ]
  expect_round_trip(steps, `{"h":{"x":0,"n":1,"other":2}}`, `{"x":0,"h":{"n":1}}`, removals: 1)
}

test "a host that a card did without is created for the data that it brings back" {
  var devices =
    Devices.new([hoist("h", "x").inside("a/*"), add("n").inside("*/*/h")], `{"a":[{"x":0}],"b":[]}`)

  devices.edit_old(move("a/0", "b/0"))
  devices.edit_new(set("b/0/h/n", "1"))
  devices.edit_old(move("b/0", "a/0"))
  devices.expect_new(`{"a":[{"x":0,"h":{"n":1}}],"b":[]}`, removals: 0)
}

fn states() -> Step {
  convert("s", [(:null, :text("open")), (:null, :text("blocked")), (:bool(true), :text("shut"))])
}

test "a converted field that's moved by itself stays the same, whatever other steps it meets" {
  var devices = Devices.new(
    [states().inside("a"), states().inside("b"), wrap("s", blank: :missing).inside("b")],
    `{"a":{"s":"blocked"},"b":{"s":[null,"later"]}}`,
  )

  devices.edit_old(move("a/s", "b/s"))
  devices.expect_new(`{"a":{},"b":{"s":["blocked","later"]}}`, removals: 0)
}

test "a converted value is remembered if another step changes the field first" {
  steps: List<Step> = [convert("s", [(:null, :bool(true))]).inside("b/*"), states().inside("*/*")]
  expect_round_trip(steps, `{"s":"blocked"}`, `{"s":"shut"}`, removals: 1)
}

test "a wrapped field that's moved to other steps by itself leaves its later items" {
  var devices = Devices.new(
    [
      add("n").inside("b/owner"),
      wrap("owner", blank: :missing).inside("*"),
      add("n").inside("a/owner/*"),
    ],
    `{"a":{"owner":[{"n":1},{"n":2}]},"b":{"owner":[null,"Cy"]}}`,
  )

  devices.edit_old(move("a/owner", "b/owner"))
  devices.expect_new(`{"a":{"owner":[null,{"n":2}]},"b":{"owner":[{"n":1},"Cy"]}}`, removals: 0)
}

test "a wrap isn't shared if another step has taken its field away" {
  steps: List<Step> = [rename("x", "y").inside("b/*"), wrap("x", blank: :missing).inside("*/*")]
  expect_round_trip(steps, `{"x":[1,2]}`, `{"x":[],"y":1}`, removals: 1)
}

test "a wrap is shared though one place nests its field first" {
  wrapping = wrap("x", blank: :null)
  steps: List<Step> = [
    wrapping.inside("a/*"),
    nest(["x"], "h").inside("b/*"),
    wrapping.inside("b/*/h"),
  ]
  expect_round_trip(steps, `{"x":[1,2]}`, `{"h":{"x":[1,2]}}`, removals: 0)
}

test "a reviewer that a card brings doesn't get the email of the one that it left" {
  var devices = Devices.new(
    [add("due").inside("a/*"), add("by").inside("a|b/*"), add("email").inside("a|b/*/by")],
    `{"a":[{"id":1,"by":{"name":"Ann","email":1}}],"b":[],"c":[]}`,
  )

  for change in [move("a/0", "c/0"), move("c/0", "b/0")] { devices.edit_old(change) }
  devices.edit_new(set("b/0/by", `{"name":"Bo"}`))
  devices.edit_old(move("b/0", "a/0"))
  devices.expect_new(`{"a":[{"id":1,"by":{"name":"Bo"}}],"b":[],"c":[]}`, removals: 0)
}

test "a card with no id finds what it left, and what it replaces stays remembered" {
  var devices = Devices.new(
    [add("color").inside("a|b/*"), add("due").inside("a/*")],
    `{"a":[{"color":"red","due":5}],"b":[],"c":[]}`,
  )

  for change in [move("a/0", "c/0"), move("c/0", "b/0")] { devices.edit_old(change) }
  devices.edit_new(set("b/0/color", `"blue"`))
  devices.restart()
  devices.edit_old(move("b/0", "a/0"))
  devices.expect_new(`{"a":[{"color":"blue","due":5}],"b":[],"c":[]}`, removals: 1)
}
