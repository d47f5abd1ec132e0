// The old side puts an object in a place that holds one with a different id.

import lenses { Misfit, Step, Value, add, convert, hoist, plunge, rename, wrap }
import ../support/devices { Devices, insert, remove, set }

const assigned_to_ann = `{"assignee":{"id":7,"name":"Ann","email":"ann@example.com"}}`

test "a new assignee doesn't get the last one's email" {
  var devices = Devices.new([add("email").inside("assignee")], assigned_to_ann)
  devices.edit_old(set("assignee", `{"id":8,"name":"Bo"}`))
  devices.expect_new(`{"assignee":{"id":8,"name":"Bo"}}`, removals: 1)
}

test "an assignee who was replaced by a rewrite gets her email back, even after a restart" {
  start = `{"tasks":[{"id":1,"assignee":{"id":7,"name":"Ann","email":"ann@example.com"}}]}`
  var devices = Devices.new([add("email").inside("tasks/*/assignee")], start)
  rewrite = `{"tasks":[{"id":1,"assignee":{"id":8,"name":"Bo"}}]}`
  devices.edit_old(set("", rewrite))
  devices.expect_new(rewrite, removals: 1)

  devices.restart()
  devices.edit_old(set("tasks/0/assignee", `{"id":7,"name":"Ann"}`))
  devices.expect_new(start, removals: 0)
}

test "the new side's newcomer doesn't get what the old side deleted from the last one" {
  var devices = Devices.new(
    [add("street").inside("assignee/home")],
    `{"assignee":{"id":7,"home":{"city":"Oslo","street":"Ann's"}}}`,
  )

  devices.edit_old(remove("assignee/home"))
  devices.edit_new(set("assignee", `{"id":8}`))
  devices.edit_old(set("assignee/home", `{"city":"Oslo"}`))
  devices.expect_new(`{"assignee":{"id":8,"home":{"city":"Oslo"}}}`, removals: 0)
}

test "a wrapped field's later items stay when its first is replaced" {
  var devices = Devices.new(
    [wrap("assignee", blank: :null), add("email").inside("assignee/*")],
    `{"assignee":[{"id":7,"email":"ann@example.com"},{"id":9,"email":"cy@example.com"}]}`,
  )

  devices.edit_old(set("assignee", `{"id":8}`))
  devices.expect_new(`{"assignee":[{"id":8},{"id":9,"email":"cy@example.com"}]}`, removals: 1)
}

test "setting only an id edits its object, and the whole document is never replaced" {
  var devices = Devices.new(
    [add("theme"), add("email").inside("assignee")],
    `{"id":1,"theme":"dark","assignee":{"id":7,"email":"ann@example.com"}}`,
  )

  devices.edit_old(set("assignee/id", "70"))
  devices.edit_old(set("", `{"id":2,"assignee":{"id":70}}`))
  devices.expect_new(
    `{"id":2,"theme":"dark","assignee":{"id":70,"email":"ann@example.com"}}`,
    removals: 0,
  )
}

test "an object is edited if either has no id or a null one" {
  var devices = Devices.new([add("email").inside("assignee")], assigned_to_ann)
  devices.edit_old(set("assignee", each(`{"name":"Bo"}`, `{"id":null}`)))
  devices.edit_old(set("assignee", `{"id":8}`))
  devices.expect_new(`{"assignee":{"id":8,"email":"ann@example.com"}}`, removals: 0)
}

test "an object is replaced though a step has renamed or hoisted its id" {
  example: (List<Step>, Str, Str) = each(
    (
      [rename("id", "key").inside("a"), wrap("a", blank: :null), add("email").inside("a/*")],
      `{"a":[{"key":7,"email":"ann@example.com"}]}`,
      `{"a":[{"key":8}]}`,
    ),
    (
      [hoist("a", "id"), add("email").inside("a")],
      `{"id":7,"a":{"email":"ann@example.com"}}`,
      `{"id":8,"a":{}}`,
    ),
  )

  (steps, start, expected) = example
  var devices = Devices.new(steps, start)
  devices.edit_old(set("a", `{"id":8}`))
  devices.expect_new(expected, removals: 1)
  devices.edit_old(set("a", `{"id":7}`))
  devices.expect_new(start, removals: 0)
}

test "a newcomer's hoisted fields start afresh, though they look the same" {
  var devices = Devices.new(
    [
      hoist("a", "home"),
      add("zip").inside("home"),
      hoist("a", "rank"),
      convert("rank", [
        (Value.text("staff"), Value.text("junior")),
        (:text("staff"), :text("boss")),
      ]),
    ],
    `{"a":{"id":7},"home":{"zip":1},"rank":"boss"}`,
  )

  devices.edit_old(set("a", `{"id":8,"home":{},"rank":"staff"}`))
  devices.expect_new(`{"a":{"id":8},"home":{},"rank":"junior"}`, removals: 1)
}

test "a field that's hoisted and then wrapped keeps its later items when its host is replaced" {
  var devices =
    Devices.new([hoist("a", "tag"), wrap("tag", blank: :null)], `{"a":{"id":7},"tag":["x","y"]}`)

  devices.edit_old(set("a", `{"id":8,"tag":"z"}`))
  devices.expect_new(`{"a":{"id":8},"tag":["z","y"]}`, removals: 0)
}

test "a newcomer is sent whole to the new side, and as its differences to the old" {
  var devices = Devices.new([add("email", :null).inside("assignee")], assigned_to_ann)
  expect devices.edit_old(set("assignee", `{"id":8}`)) == [set("assignee", `{"id":8,"email":null}`)]
  expect devices.edit_new(set("assignee", `{"id":9}`)) == [set("assignee/id", "9")]
}

test "setting an id that a step wraps edits its object" {
  var devices = Devices.new([wrap("id", blank: :null).inside("a")], `{"a":{"id":[7,9],"n":1}}`)
  expect devices.edit_old(set("a/id", "8")) == [set("a/id/0", "8")]
}

test "a field that's plunged into a replaced object keeps its own hidden data" {
  var devices = Devices.new(
    [
      plunge("desk", "a"),
      wrap("desk", blank: :null).inside("a"),
      add("floor").inside("a/desk/*"),
      add("email").inside("a"),
    ],
    `{"a":{"id":7,"email":"ann@example.com","desk":[{"n":1,"floor":2},"spare"]}}`,
  )

  devices.edit_old(set("a", `{"id":8}`))
  devices.expect_new(`{"a":{"id":8,"desk":[{"n":1,"floor":2},"spare"]}}`, removals: 1)

  devices.edit_new(set("a/desk/0", `{"n":3,"floor":4}`))
  devices.edit_old(set("a", `{"id":7}`))
  devices.expect_new(
    `{"a":{"id":7,"email":"ann@example.com","desk":[{"n":3,"floor":4},"spare"]}}`,
    removals: 0,
  )
}

test "a plunged field doesn't keep what's plunged into it from the replaced object" {
  var devices = Devices.new(
    [
      plunge("desk", "a"),
      plunge("phone", "desk").inside("a"),
      add("email").inside("a"),
      add("n").inside("a/desk"),
      add("n").inside("a/desk/phone"),
    ],
    `{"a":{"id":7,"email":"x","desk":{"n":1,"phone":{"n":2}}}}`,
  )

  devices.edit_old(set("a", `{"id":8,"phone":{}}`))
  devices.expect_new(`{"a":{"id":8,"desk":{"n":1,"phone":{}}}}`, removals: 1)

  devices.edit_old(set("desk/room", "5"))
  devices.edit_old(set("a", `{"id":7,"phone":{}}`))
  devices.expect_new(
    `{"a":{"id":7,"email":"x","desk":{"n":1,"room":5,"phone":{"n":2}}}}`,
    removals: 0,
  )
}

test "a replacement is refused if the steps allow no such object to be created" {
  start = `{"a":{"id":7,"contact":{"email":"ann@example.com"}}}`
  var devices =
    Devices.new([add("contact").inside("a"), plunge("name", "contact").inside("a")], start)
  expect devices.edit_old(set("a", `{"id":8}`)) fails Misfit { problem: :not_an_object, .. }
  devices.expect_in_step()
  devices.expect_new(start, removals: 0)
}

test "cards and the objects inside them are told apart by the lens's own id field" {
  var devices = Devices.new(
    [add("priority", :text("normal")).inside("*/*"), add("email").inside("*/*/boss")],
    `{"todo":[{"key":1,"id":7,"priority":"high","boss":{"key":"ann","email":"a"}}],"done":[]}`,
    id_field: "key",
  ).with_or_without_restarts()

  card = `{"key":1,"id":8,"boss":{"key":"bo"}}`
  if each(true, false) {
    devices.edit_old(set("", `{"todo":[],"done":[#]}`.replace("#", card)))
  } else {
    devices.batch_old([remove("todo/0"), insert("done/0", card)])
  }

  landed = `{"todo":[],"done":[{"key":1,"id":8,"priority":"high","boss":#}]}`
  devices.expect_new(landed.replace("#", `{"key":"bo"}`), removals: 1)
  devices.edit_old(set("done/0/boss", `{"key":"ann"}`))
  devices.expect_new(landed.replace("#", `{"key":"ann","email":"a"}`), removals: 0)
}

test "an assignee and a reviewer who are swapped have no emails until they're swapped back" {
  start = `{"assignee":{"id":7,"email":"a"},"reviewer":{"id":8,"email":"b"}}`
  var devices =
    Devices.new([add("email").inside("assignee|reviewer")], start).with_or_without_restarts()
  swapped = `{"assignee":{"id":8},"reviewer":{"id":7}}`
  devices.edit_old(set("", swapped))
  devices.expect_new(swapped, removals: 2)
  devices.edit_old(set("", `{"assignee":{"id":7},"reviewer":{"id":8}}`))
  devices.expect_new(start, removals: 0)
}

test "a card whose id is written differently is another card" {
  start = `{"todo":[{"id":1,"priority":"high"}]}`
  steps: List<Step> = [add("priority", :text("normal")).inside("todo/*")]
  var devices = Devices.new(steps, start).with_or_without_restarts()
  id = each("1.0", `"1"`)
  devices.edit_old(set("todo", `[{"id":#}]`.replace("#", id)))
  devices.expect_new(`{"todo":[{"id":#,"priority":"normal"}]}`.replace("#", id), removals: 1)
  devices.edit_old(set("todo", `[{"id":1}]`))
  devices.expect_new(start, removals: 0)
}
