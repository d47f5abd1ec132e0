// Edits to fields that moved up or down.

import lenses { add, hoist, nest, plunge }
import ../support/devices { Devices, insert, move, remove, set }

test "a hoisted field is edited in its new place" {
  var devices = Devices.new([hoist("details", "due")], `{"due":[1],"details":{"x":1}}`)
  expect devices.edit_old(insert("details/due/0", "2")) == [insert("due/0", "2")]
  expect devices.edit_old(set("details/x", "2")) == [set("details/x", "2")]
  expect devices.edit_new(set("details", `{"x":3}`)) == [set("details/x", "3")]
  expect devices.edit_old(remove("details")) == [remove("details"), remove("due")]
}

test "the old view has a host for a hoisted field, though the new side dropped it" {
  var devices = Devices.new([hoist("details", "due")], `{"due":1,"details":{}}`)
  expect devices.edit_new(remove("details")).is_empty()
  expect devices.edit_old(set("details/due", "2")) == [set("due", "2")]
  expect devices.edit_new(remove("due")) == [remove("details")]
  expect devices.edit_new(set("due", "3")) == [set("details", `{"due":3}`)]
  expect devices.edit_old(set("details/x", "4")) == [set("details", `{"x":4}`)]
}

test "a move finds the host that's at its destination once the item is gone" {
  var devices = Devices.new([hoist("h", "f").inside("*")], `[{"h":{"x":1}},{"f":2}]`)
  devices.edit_old(move("0", "0/h/y"))
  expect devices.newer.json() == `[{"f":2,"h":{"y":{"h":{"x":1}}}}]`
}

test "a hidden field survives edits to the object that it was hoisted out of" {
  var devices = Devices.new(
    [add("email").inside("author"), hoist("author", "email")],
    `{"author":{"name":"Ann"},"email":"ann@example.com"}`,
  )

  expect devices.edit_old(set("author", `{"age":3}`))
    == [remove("author/name"), set("author/age", "3")]
}

test "a nested field is edited without touching its hidden neighbors" {
  var devices = Devices.new([nest(["city"], "address")], `{"address":{"city":"Oslo","floor":2}}`)
  expect devices.edit_old(remove("city")) == [remove("address/city")]
  expect devices.edit_new(set("address/floor", "3")).is_empty()
  expect devices.edit_new(remove("address")).is_empty()
  expect devices.edit_old(set("city", `"Rome"`)) == [set("address", `{"city":"Rome"}`)]
}

test "a plunged field isn't erased when the old side rewrites its host" {
  var devices = Devices.new([plunge("zip", "address")], `{"address":{"city":"Oslo","zip":1}}`)
  expect devices.edit_old(set("address", `{}`)) == [remove("address/city")]
  expect devices.edit_new(set("address", `{"zip":2}`)) == [set("zip", "2")]
}
