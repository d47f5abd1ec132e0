// What edits turn into, whatever the kinds of step.

import lenses { BadLocation, Misfit, add, at, rename }
import ../support/devices { Devices, insert, move, remove, set }

fn board() -> Devices {
  Devices.new(
    [
      rename("name", "title").inside("todo|done/*"),
      add("priority", :text("low")).inside("todo|done/*"),
    ],
    `{"todo":[{"id":1,"title":"a","priority":"high"},{"id":2,"title":"b"}],"done":[],"notes":[]}`,
  )
}

test "an edit is readdressed in each direction" {
  var devices = board()
  expect devices.edit_old(set("todo/0/name", `"x"`)) == [set("todo/0/title", `"x"`)]
  expect devices.edit_new(remove("todo/1/title")) == [remove("todo/1/name")]
  expect devices.edit_new(insert("notes/0", `{"title":1}`)) == [insert("notes/0", `{"title":1}`)]
}

test "a value is reshaped as it's inserted" {
  var devices = board()
  expect devices.edit_old(insert("done/0", `{"name":"c"}`))
    == [insert("done/0", `{"title":"c","priority":"low"}`)]
  expect devices.edit_new(insert("done/0", `{"title":"d","priority":"high"}`))
    == [insert("done/0", `{"name":"d"}`)]
}

test "an edit of hidden data translates to nothing" {
  var devices = board()
  change = each(
    set("todo/0/priority", `"low"`),
    remove("todo/0/priority"),
    move("todo/0/priority", "todo/1/priority"),
    set("todo", `[{"id":1,"title":"a"},{"id":2,"title":"b","priority":"high"}]`),
  )

  expect devices.edit_new(change).is_empty()
}

test "reordering items that differ only in hidden data translates to nothing" {
  var devices = Devices.new([add("rank").inside("*")], `[{"rank":1},{"rank":2}]`)
  expect devices.edit_new(move("0", "1")).is_empty()
  expect devices.edit_old(move("0", "1")) == [move("0", "1")]
}

test "hidden fields follow their items when the old side rewrites the whole document" {
  var devices = board()
  devices.edit_old(set("", `{"todo":[{"id":2,"name":"b"},{"id":1,"name":"x"}],"done":[]}`))
  expect devices.newer.json()
    == `{"done":[],"todo":[{"id":2,"title":"b"},{"id":1,"priority":"high","title":"x"}]}`
}

test "an item with another id doesn't inherit the hidden fields of the one that it replaces" {
  var devices = board()
  expect devices.edit_old(set("todo/0", `{"id":3,"name":"a"}`))
    == [set("todo/0", `{"id":3,"title":"a","priority":"low"}`)]
  expect devices.edit_old(set("todo/0", `{"id":1,"name":"a"}`))
    == [set("todo/0", `{"id":1,"title":"a","priority":"high"}`)]
}

test "an item that moves between lists of the same shape keeps its hidden fields" {
  var devices = board()
  expect devices.edit_old(move("todo/0", "done/0")) == [move("todo/0", "done/0")]
}

test "an item that moves to a list of another shape is reshaped" {
  var devices = board()
  expect devices.edit_old(move("todo/1", "notes/0"))
    == [remove("todo/1"), insert("notes/0", `{"id":2,"name":"b"}`)]
}

test "the old side can't overwrite a hidden field by using its name" {
  var devices = board()
  expect devices.edit_old(set("todo/0/priority", "1")) fails Misfit {
    step: 1,
    location: at("todo/0/priority"),
    problem: :name_taken,
  }

  devices.expect_in_step()
}

test "an edit that's refused partway changes nothing" {
  var devices = board()
  expect devices.edit_old(set("todo", `[{"id":2,"name":"x"},{"title":"c"}]`)) fails Misfit { .. }
  expect devices.edit_old(move("todo/0", "notes/5")) fails BadLocation { location: at("notes/5") }
  expect devices.edit_new(remove("todo/5/priority")) fails BadLocation { .. }
  devices.expect_in_step()
}

test "a move of something that isn't there is refused" {
  var devices = board()
  expect devices.edit_old(move("todo/5", each("done/0", "notes/0", "todo/5"))) fails BadLocation {
    location: at("todo/5"),
  }
}

test "a move into the item with the largest index is refused" {
  var devices = board()
  change = move("todo/0", "todo/{1 << 56}/x")
  expect devices.edit_old(change) fails BadLocation { .. }
  expect devices.edit_new(change) fails BadLocation { .. }
  devices.expect_in_step()
}

test "a lens with no steps sends just what an edit or a batch changes, and remembers nothing" {
  start = `{"todo":[{"id":1,"t":"A"}],"done":[]}`
  var devices = Devices.new([], start).with_or_without_restarts()
  expect devices.edit_old(set("", start.replace("A", "B"))) == [set("todo/0/t", `"B"`)]
  expect devices.edit_new(move("todo/0", "done/0")) == [move("todo/0", "done/0")]
  expect devices.batch_old([set("done/0/t", `"C"`), remove("done/0")]) == [remove("done/0")]
  expect devices.translator.removals().is_empty()
}

expect "{BadLocation { location: at("todo/5") }}" == "the edit can't be made at /todo/5"
