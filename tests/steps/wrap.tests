// Edits to a single value that became a list.

import lenses { Misfit, add, wrap }
import ../support/devices { Devices, insert, move, remove, set }

fn tagged() -> Devices {
  Devices.new([wrap("tag", blank: :null)], `{"tag":["a","b","c"]}`)
}

test "the old side replaces only the first item" {
  var devices = tagged()
  expect devices.edit_old(set("tag", `"b"`)) == [set("tag/0", `"b"`)]
  expect devices.newer.json() == `{"tag":["b","b","c"]}`
}

test "the old side sees whichever item comes first" {
  var devices = tagged()
  expect devices.edit_new(remove("tag/0")) == [set("tag", `"b"`)]
  expect devices.edit_new(move("tag/1", "tag/0")) == [set("tag", `"c"`)]
  expect devices.edit_new(insert("tag/0", `"d"`)) == [set("tag", `"d"`)]
  expect devices.edit_new(set("tag", "[]")) == [set("tag", "null")]
}

test "edits to the later items translate to nothing" {
  var devices = tagged()
  change = each(
    insert("tag/3", `"d"`),
    remove("tag/1"),
    move("tag/2", "tag/1"),
    move("tag/0", "tag/0"),
    insert("tag/0", `"a"`),
    set("tag", `["a"]`),
  )

  expect devices.edit_new(change).is_empty()
}

test "a move whose halves cancel out in the old view translates to nothing" {
  steps = [wrap("tag", blank: :missing), wrap("tag", blank: :missing)]
  var devices = Devices.new(steps, `{"tag":[[null,"a"]]}`)
  expect devices.edit_new(move("tag/0/0", "tag/0")).is_empty()
}

test "clearing a wrapped value leaves the later items in the list" {
  (step, clear) = each(
    (wrap("tag", blank: :null), set("tag", "null")),
    (wrap("tag", blank: :missing), remove("tag")),
  )
  var devices = Devices.new([step], `{"tag":["a","b"]}`)
  expect devices.edit_old(clear) == [set("tag/0", "null")]
  devices.edit_old(set("tag", `"x"`))
  expect devices.newer.json() == `{"tag":["x","b"]}`
}

test "clearing a wrapped value in the other way is refused, unless there are no later items" {
  (step, clear) = each(
    (wrap("tag", blank: :null), remove("tag")),
    (wrap("tag", blank: :missing), set("tag", "null")),
  )

  var devices = Devices.new([step], `{"tag":["a","b"]}`)
  expect devices.edit_old(clear) fails Misfit { problem: :would_erase, .. }
  devices.edit_new(remove("tag/1"))
  expect devices.edit_old(clear) == [clear]
}

test "clearing the only value leaves an empty list" {
  var devices = Devices.new([wrap("tag", blank: :null)], `{"tag":["a"]}`)
  expect devices.edit_old(set("tag", "null")) == [remove("tag/0")]
  expect devices.edit_old(set("tag", `"x"`)) == [insert("tag/0", `"x"`)]
}

test "the first item keeps its own hidden fields" {
  var devices = Devices.new(
    [wrap("owner", blank: :null), add("role").inside("owner/*")],
    `{"owner":[{"name":"Ann","role":"lead"},{"name":"Bo"}]}`,
  )

  expect devices.edit_old(set("owner", `{"name":"Anne"}`)) == [set("owner/0/name", `"Anne"`)]
}

test "a move is accepted if its result fits, though the document wouldn't between its halves" {
  steps = [wrap("a", blank: :missing), wrap("a", blank: :null), wrap("a", blank: :null)]
  var devices = Devices.new(steps, `{"a":[[[],"x"]]}`)
  expect devices.edit_new(move("a/0/0", "a/0")) == [set("a", "null")]
}
