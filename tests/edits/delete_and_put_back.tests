// The old side deletes things that have hidden data inside.

import lenses { BadLocation, Misfit, Step, add, at, hoist, nest, rename, wrap }
import ../support/devices { Devices, insert, move, remove, set }

const ann = `{"name":"Ann"}`
const ann_in_full = `{"name":"Ann","email":"ann@example.com"}`

fn team() -> Devices {
  Devices.new(
    [add("email", :null).inside("*/*"), add("email", :null).inside("*/*/boss")],
    `{"staff":[{"name":"Ann","email":"ann@example.com"},{"name":"Bo","email":null,"boss":{"name":"Ann","email":"ann@example.com"}}],"alumni":[]}`,
  )
}

test "a deleted item gets its hidden data back when it's put back, once" {
  var devices = team()
  expect devices.edit_old(remove("staff/0")) == [remove("staff/0")]
  expect devices.edit_old(insert("staff/1", ann)) == [insert("staff/1", ann_in_full)]
  expect devices.edit_old(insert("staff/1", ann))
    == [insert("staff/1", `{"name":"Ann","email":null}`)]
  expect devices.translator.removals().is_empty()
}

test "a value in a deleted one's place doesn't get its hidden data, which is still remembered" {
  var devices = team()
  devices.edit_old(set("staff/1/boss", "null"))
  expect devices.edit_old(set("staff/1/boss", `{"name":"Cy"}`))
    == [set("staff/1/boss", `{"name":"Cy","email":null}`)]

  [removal] = devices.translator.removals() else panic("expected one removal")
  expect removal.location == at("staff/1/boss") and removal.value.json() == ann
  expect removal.hidden.map(piece => piece.value.json())
    == [`{"email":"ann@example.com","name":"Ann"}`]
}

test "hidden data comes back after either side has moved what held it" {
  var devices = team()
  devices.edit_old(remove("staff/1/boss"))
  devices.edit_new(insert("staff/0", `{"name":"Cy"}`))
  devices.edit_old(move("staff/2", "alumni/0"))
  expect devices.edit_old(set("alumni/0/boss", ann)) == [set("alumni/0/boss", ann_in_full)]
}

test "hidden data stays remembered if its holder has moved to where it doesn't fit" {
  steps: List<Step> = each(
    [add("extra").inside("staff/*/boss")],
    [add("extra").inside("*/*/boss"), rename("a", "b").inside("alumni/*/boss/extra")],
  )

  var devices =
    Devices.new(steps, `{"staff":[{"boss":{"name":"Ann","extra":{"b":1}}}],"alumni":[]}`)
  devices.edit_old(remove("staff/0/boss"))
  devices.edit_old(move("staff/0", "alumni/0"))
  expect devices.edit_old(set("alumni/0/boss", ann)) == [set("alumni/0/boss", ann)]
  expect devices.translator.removals().map(removal => removal.location) == [at("alumni/0/boss")]
}

test "several deletions are undone in turn" {
  var devices = team()
  before = copy devices.newer
  devices.edit_old(remove("staff/1/boss"))
  devices.edit_old(remove("staff/1"))
  devices.edit_old(set("", "null"))
  devices.edit_old(set("", `{"staff":[{"name":"Ann"}],"alumni":[]}`))
  devices.edit_old(insert("staff/1", `{"name":"Bo"}`))
  devices.edit_old(set("staff/1/boss", ann))
  expect devices.newer == before and devices.translator.removals().is_empty()
}

test "nothing is remembered if nothing was hidden, or if the new side deletes it" {
  var devices = team()
  devices.edit_old(insert("alumni/0", `{"name":"Cy"}`))
  devices.edit_old(remove("alumni/0"))
  devices.edit_old(remove("staff/1/boss"))
  devices.edit_new(remove("staff"))
  expect devices.translator.removals().is_empty()
}

test "removals can be forgotten" {
  var devices = team()
  devices.edit_old(remove("staff/0"))
  devices.translator.forget_removals()
  expect devices.edit_old(insert("staff/0", ann))
    == [insert("staff/0", `{"name":"Ann","email":null}`)]
}

test "a refused edit leaves the removals as they were" {
  var devices = team()
  devices.edit_old(remove("staff/1/boss"))
  before = devices.translator.removals()
  expect devices.edit_old(
    set("staff", `[{"name":"Bo","boss":{"name":"Ann"}},{"email":1}]`)
  ) fails Misfit { .. }
  expect devices.translator.removals() == before
  devices.expect_in_step()
}

test "a refused insertion leaves the removal that it matched as it was" {
  var devices = team()
  devices.edit_old(remove("staff/0"))
  before = devices.translator.removals()
  expect devices.edit_old(insert("staff/9", ann)) fails BadLocation { .. }
  expect devices.translator.removals() == before
}

test "hidden data that was hoisted out of the deleted object comes back too" {
  var devices = Devices.new(
    [add("email").inside("author"), hoist("author", "email"), nest(["email"], "contact")],
    `{"author":{"name":"Ann"},"contact":{"email":"ann@example.com"}}`,
  )

  devices.edit_old(remove("author"))
  devices.edit_new(remove("contact"))
  devices.edit_old(set("author", ann))
  expect devices.newer.json() == `{"author":{"name":"Ann"},"contact":{"email":"ann@example.com"}}`
}

test "a wrapped value that's cleared and then put back keeps its hidden fields" {
  var devices = Devices.new(
    [wrap("owner", blank: :null), add("email").inside("owner/*")],
    `{"owner":[{"name":"Ann","email":"ann@example.com"}]}`,
  )

  devices.edit_old(set("owner", "null"))
  expect devices.edit_old(set("owner", ann)) == [insert("owner/0", ann_in_full)]
}
