// One edit from the old side takes an item out of one list, and puts it in another.

import lenses { Misfit, Step, add, hoist, plunge, rename, wrap }
import ../support/devices { Devices, insert, move, remove, set }
import ../support/secrets { remembered }

// The test is run with just these steps, and again with one more for each list.
fn even_or_not(steps: List<Step>) -> List<Step> {
  own: List<Step> = ["todo", "doing", "done"].map(list => add("{list} only").inside("{list}/*"))
  if each(true, false) { steps } else { own + steps }
}

fn priority() -> Step { add("priority", :text("normal")).inside("todo|doing|done/*") }

fn board(document: Str) -> Devices { Devices.new(even_or_not([priority()]), document) }

test "a card that a rewrite moves keeps its hidden data, there and back" {
  var devices = board(
    `{"todo":[{"id":1,"t":"A","priority":"high"},{"id":2,"t":"B","priority":"low"}],"done":[]}`
  )

  devices.edit_old(set("", `{"todo":[{"id":2,"t":"B"}],"done":[{"id":1,"t":"A2"}]}`))
  devices.expect_new(
    `{"todo":[{"id":2,"t":"B","priority":"low"}],"done":[{"id":1,"t":"A2","priority":"high"}]}`,
    removals: 0,
  )

  devices.edit_new(set("done/0/priority", `"urgent"`))
  devices.edit_old(set("", `{"todo":[{"id":1,"t":"A"},{"id":2,"t":"B"}],"done":[]}`))
  devices.expect_new(
    `{"todo":[{"id":1,"t":"A","priority":"urgent"},{"id":2,"t":"B","priority":"low"}],"done":[]}`,
    removals: 0,
  )
}

test "a card keeps its second owner when it goes from a deleted column to a new one" {
  var devices = Devices.new(
    [wrap("owner", blank: :null).inside("columns/*/cards/*")],
    `{"columns":[{"id":"a","cards":[{"id":1,"owner":["Ann","Bo"]}]}]}`,
  )

  column = `{"id":"b","cards":[{"id":1,"owner":"Cy"}]}`
  devices.edit_old(each(set("columns", "[{column}]"), set("columns/0", column)))
  devices.expect_new(`{"columns":[{"id":"b","cards":[{"id":1,"owner":["Cy","Bo"]}]}]}`, removals: 0)
}

test "if several cards with one id leave their lists, none is matched" {
  var devices = board(
    `{"todo":[{"id":1,"t":"A","priority":"high"}],"doing":[{"id":1,"t":"B","priority":"low"}],"done":[]}`
  )

  devices.edit_old(set("", `{"todo":[],"doing":[],"done":[{"id":1,"t":"C"}]}`))
  devices.expect_new(
    `{"todo":[],"doing":[],"done":[{"id":1,"t":"C","priority":"normal"}]}`,
    removals: 2,
  )
}

const one_card = `{"todo":[{"id":1,"priority":"high"}],"done":[]}`

test "a card whose id is still in its own list is matched there" {
  var devices = board(one_card)
  devices.edit_old(set("", `{"todo":[{"id":1}],"done":[{"id":1}]}`))
  devices.expect_new(
    `{"todo":[{"id":1,"priority":"high"}],"done":[{"id":1,"priority":"normal"}]}`,
    removals: 0,
  )
}

test "a rewrite that moves a card and is then refused changes nothing" {
  var devices = board(one_card)
  expect devices.edit_old(
    set("", `{"todo":[],"done":[{"id":1},{"id":2,"priority":"x"}]}`)
  ) fails Misfit { .. }
  devices.expect_in_step()
  devices.expect_new(one_card, removals: 0)
}

test "a card's hidden data is sent along with it, and nothing else is" {
  var devices = board(one_card)
  expect devices.edit_old(set("", `{"todo":[],"done":[{"id":1}]}`))
    == [remove("todo/0"), insert("done/0", `{"id":1,"priority":"high"}`)]
}

test "a card isn't matched across lists unless its id tells it apart" {
  (before, rewrite) = each(
    (`[{"id":1,"priority":"high"}]`, `{"todo":[],"doing":[{"id":1}],"done":[{"id":1}]}`),
    (`[{"id":1},{"id":1,"priority":"high"}]`, `{"todo":[{"id":1}],"done":[{"id":1}]}`),
    (`[{"t":"A","priority":"high"}]`, `{"todo":[],"done":[{"t":"A"}]}`),
    (`[{"id":null,"priority":"high"}]`, `{"todo":[],"done":[{"id":null}]}`),
  )

  var devices = board("\{\"todo\":{before}\}")
  devices.edit_old(set("", rewrite))
  expect not devices.newer.json().contains("high") and devices.translator.removals().size == 1
}

test "a card that's removed by one edit and inserted by another isn't matched" {
  var devices = board(one_card)
  devices.edit_old(remove("todo/0"))
  devices.edit_old(insert("done/0", `{"id":1}`))
  devices.expect_new(`{"todo":[],"done":[{"id":1,"priority":"normal"}]}`, removals: 1)
}

test "a list with other steps neither gets a card's hidden data nor makes its id ambiguous" {
  var devices = Devices.new(
    [add("priority").inside("todo|done/*"), add("priority").inside("notes/*")],
    `{"todo":[{"id":1,"priority":"high"}]}`,
  )

  devices.edit_old(set("", `{"done":[{"id":1}],"notes":[{"id":1}]}`))
  devices.expect_new(`{"done":[{"id":1,"priority":"high"}],"notes":[{"id":1}]}`, removals: 0)
}

test "lists have the same steps if an earlier step brings them together" {
  var devices = Devices.new(
    [hoist("archive", "done"), rename("id", "key").inside("todo|done/*"), add("p").inside("*/*")],
    `{"todo":[{"key":1,"p":"high"}],"archive":{}}`,
  )

  devices.edit_old(set("", `{"archive":{"done":[{"id":1}]}}`))
  devices.expect_new(`{"done":[{"key":1,"p":"high"}],"archive":{}}`, removals: 0)
}

test "cards that move take their own subtasks, though those share an id" {
  var devices = Devices.new(
    even_or_not([add("p").inside("*/*/subs/*")]),
    `{"todo":[{"id":1,"subs":[{"id":1,"p":"a"}]},{"id":2,"subs":[{"id":1,"p":"b"}]}]}`,
  )

  devices.edit_old(set("", `{"done":[{"id":2,"subs":[{"id":1}]},{"id":1,"subs":[{"id":1}]}]}`))
  devices.expect_new(
    `{"done":[{"id":2,"subs":[{"id":1,"p":"b"}]},{"id":1,"subs":[{"id":1,"p":"a"}]}]}`,
    removals: 0,
  )
}

test "a card that moves doesn't take what an earlier one left, which is still remembered" {
  var devices = Devices.new([priority()], one_card)
  devices.edit_old(remove("todo/0"))
  devices.edit_old(insert("done/0", `{"id":1}`))
  devices.edit_old(set("", `{"todo":[{"id":1}],"done":[]}`))
  devices.expect_new(`{"todo":[{"id":1,"priority":"normal"}],"done":[]}`, removals: 1)
  devices.edit_old(set("", `{"todo":[],"done":[{"id":1}]}`))
  devices.expect_new(`{"todo":[],"done":[{"id":1,"priority":"normal"}]}`, removals: 1)
}

test "what was deleted from a card can be put back after it has moved" {
  var devices = Devices.new(
    even_or_not([add("email").inside("*/*/boss")]),
    `{"todo":[{"id":1,"boss":{"email":"ann@example.com"}}]}`,
  )

  devices.edit_old(remove("todo/0/boss"))
  devices.edit_old(set("", `{"done":[{"id":1}]}`))
  devices.edit_old(set("done/0/boss", `{}`))
  devices.expect_new(`{"done":[{"id":1,"boss":{"email":"ann@example.com"}}]}`, removals: 0)
}

test "the rewrite that moves a card may also delete a part of it, or put one back" {
  var devices = Devices.new(
    even_or_not([add("email").inside("*/*/boss")]),
    `{"todo":[{"id":1,"boss":{"email":"ann@example.com"}}]}`,
  )

  devices.edit_old(set("", `{"doing":[{"id":1}]}`))
  devices.expect_new(`{"doing":[{"id":1}]}`, removals: 1)
  if each(true, false) { devices.edit_old(set("doing/0/boss", `{}`)) }
  devices.edit_old(set("", `{"done":[{"id":1,"boss":{}}]}`))
  devices.expect_new(`{"done":[{"id":1,"boss":{"email":"ann@example.com"}}]}`, removals: 0)
}

test "a moved card whose change would erase hidden data is deleted and created, but no other is" {
  var devices = Devices.new(
    even_or_not([wrap("owner", blank: :null).inside("*/*")]),
    `{"todo":[{"id":1,"owner":["Ann","Bo"]},{"id":2,"owner":["Cy","Di"]}],"done":[]}`,
  )

  devices.edit_old(set("", `{"todo":[],"done":[{"id":1},{"id":2,"owner":"Cy"}]}`))
  devices.expect_new(`{"todo":[],"done":[{"id":1},{"id":2,"owner":["Cy","Di"]}]}`, removals: 1)
  expect remembered(devices.translator.removals()).contains("Bo")
}

// No boss can be created, since there would be nothing to plunge a name into.
fn with_bosses() -> Devices {
  Devices.new(
    even_or_not([
      add("p").inside("*/*"),
      add("p").inside("*/*/subs/*"),
      add("card").inside("*/*/boss"),
      plunge("name", "card").inside("*/*/boss"),
    ]),
    `{"todo":[{"id":1,"p":1,"boss":{"card":{}},"subs":[{"id":3,"p":3}]},{"id":2,"p":2}]}`,
  )
}

test "a moved card that couldn't be created as it was costs no other card its hidden data" {
  var devices = with_bosses()
  devices.edit_old(set("", `{"done":[{"id":1,"subs":[{"id":3}]},{"id":2}]}`))
  devices.expect_new(`{"done":[{"id":1,"subs":[{"id":3,"p":3}]},{"id":2,"p":2}]}`, removals: 1)
}

test "a rewrite is refused if it moves a card that still can't be created" {
  var devices = with_bosses()
  rewrite = set("", `{"done":[{"id":1,"boss":{}},{"id":2}]}`)
  expect devices.edit_old(rewrite) fails Misfit { problem: :not_an_object, .. }
  devices.expect_in_step()
  expect devices.translator.removals().is_empty()
}

fn columns() -> Devices {
  Devices.new(
    [add("color").inside("open|next/*"), add("priority").inside("*/*/cards/*")],
    `{"open":[{"color":"red","cards":[{"id":1,"priority":"high"}]}],"next":[],"closed":[]}`,
  )
}

test "cards keep their hidden data when their column moves to a list with other steps" {
  var devices = columns()
  devices.edit_old(move("open/0", "closed/0"))
  devices.expect_new(
    `{"open":[],"next":[],"closed":[{"cards":[{"id":1,"priority":"high"}]}]}`,
    removals: 1,
  )

  devices.edit_new(set("closed/0/cards/0/priority", `"low"`))
  devices.edit_old(move("closed/0", "open/0"))
  devices.expect_new(
    `{"open":[{"color":"red","cards":[{"id":1,"priority":"low"}]}],"next":[],"closed":[]}`,
    removals: 0,
  )
}

test "a column that moves to a list with the same steps is still sent as a move" {
  var devices = columns()
  expect devices.edit_old(move("open/0", "next/0")) == [move("open/0", "next/0")]
}
