// Edits to a field whose values changed.

import lenses { BadStep, Lens, Misfit, Value, convert, rename }
import ../support/devices { Devices, set }

fn task(status: Str) -> Devices {
  pairs: List<(Value, Value)> = [
    (:bool(false), :text("open")),
    (:bool(false), :text("blocked")),
    (:bool(true), :text("closed")),
  ]

  Devices.new([convert("done", pairs), rename("done", "status")], "\{\"status\":\"{status}\"}")
}

test "a value is converted in each direction" {
  var devices = task("open")
  expect devices.edit_new(set("status", `"closed"`)) == [set("done", "true")]
  expect devices.edit_old(set("done", "false")) == [set("status", `"open"`)]
}

test "a difference that the old side can't see translates to nothing, and survives its rewrites" {
  var devices = task("open")
  expect devices.edit_new(set("status", `"blocked"`)).is_empty()
  expect devices.edit_old(set("", `{"done":false,"x":1}`)) == [set("x", "1")]
}

test "a value that isn't listed is refused" {
  var devices = task("open")
  expect devices.edit_new(set("status", `"lost"`)) fails Misfit { problem: :unlisted_value, .. }
  expect devices.edit_old(set("done", "null")) fails Misfit { problem: :unlisted_value, .. }
}

test "pairs that can't be reversed are refused" {
  expect Lens.new([convert("a", [(:bool(true), :null), (:bool(false), :null)])]) fails BadStep {
    reason: :repeated_value,
    ..,
  }

  expect Lens.new([convert("a", [(:null, Value.parse("[]"))])]) fails BadStep {
    reason: :container_value,
    ..,
  }
}
