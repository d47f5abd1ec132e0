// One edit from the old side takes an item out of one list, and puts it in another.

import lenses { Misfit, Value, add, wrap }
import ./devices { Devices, set }

fn board(document: Str) -> Devices {
  Devices.new([add("priority", :text("normal")).inside("todo|doing|done/*")], document)
}

test "a card that a save moves keeps its hidden data, there and back" {
  var devices = board(
    `{"todo":[{"id":1,"t":"A","priority":"high"},{"id":2,"t":"B","priority":"low"}],"done":[]}`
  )

  devices.edit_old(set("", `{"todo":[{"id":2,"t":"B"}],"done":[{"id":1,"t":"A2"}]}`))
  devices.expect_new(
    `{"todo":[{"id":2,"t":"B","priority":"low"}],"done":[{"id":1,"t":"A2","priority":"high"}]}`,
    removals: 0,
  )

  devices.edit_new(set("done/0/priority", `"urgent"`))
  devices.edit_old(set("", `{"todo":[{"id":1,"t":"A"},{"id":2,"t":"B"}],"done":[]}`))
  devices.expect_new(
    `{"todo":[{"id":1,"t":"A","priority":"urgent"},{"id":2,"t":"B","priority":"low"}],"done":[]}`,
    removals: 0,
  )
}

test "a card keeps its second owner when it goes from a deleted column to a new one" {
  var devices = Devices.new(
    [wrap("owner", blank: :null).inside("columns/*/cards/*")],
    `{"columns":[{"id":"a","cards":[{"id":1,"owner":["Ann","Bo"]}]}]}`,
  )

  column = `{"id":"b","cards":[{"id":1,"owner":"Cy"}]}`
  devices.edit_old(each(set("columns", "[{column}]"), set("columns/0", column)))
  devices.expect_new(`{"columns":[{"id":"b","cards":[{"id":1,"owner":["Cy","Bo"]}]}]}`, removals: 0)
}

test "if several cards with one id leave their lists, none is matched" {
  var devices = board(
    `{"todo":[{"id":1,"t":"A","priority":"high"}],"doing":[{"id":1,"t":"B","priority":"low"}],"done":[]}`
  )

  devices.edit_old(set("", `{"todo":[],"doing":[],"done":[{"id":1,"t":"C"}]}`))
  devices.expect_new(
    `{"todo":[],"doing":[],"done":[{"id":1,"t":"C","priority":"normal"}]}`,
    removals: 2,
  )
}

const one_card = `{"todo":[{"id":1,"priority":"high"}],"done":[]}`

test "a card whose id is still in its own list is matched there" {
  var devices = board(one_card)
  devices.edit_old(set("", `{"todo":[{"id":1}],"done":[{"id":1}]}`))
  devices.expect_new(
    `{"todo":[{"id":1,"priority":"high"}],"done":[{"id":1,"priority":"normal"}]}`,
    removals: 0,
  )
}

test "a save that moves a card and is then refused changes nothing" {
  var devices = board(one_card)
  expect devices.edit_old(
    set("", `{"todo":[],"done":[{"id":1},{"id":2,"priority":"x"}]}`)
  ) fails Misfit { .. }
  devices.expect_in_step()
  devices.expect_new(one_card, removals: 0)
}
