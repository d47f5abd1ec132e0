// The old side sends several edits as one batch.

import lenses { BadEdit, Edit, Misfit, Translator, Value, add, at, convert, wrap }
import ./devices { Devices, insert, move, remove, set }
import ./relaying { expect_unchanged }

const two_cards =
  `{"todo":[{"id":1,"t":"A","priority":"high"},{"id":2,"t":"B","priority":"low"}],"done":[]}`

const card_2 = `{"id":2,"t":"B","priority":"low"}`

fn board(document: Str = two_cards) -> Devices {
  Devices.new([add("priority", :text("normal")).inside("todo|done/*")], document)
}

test "a card that's removed from one list and inserted in another keeps its priority" {
  var devices = board()
  card = `{"id":1,"t":"A2"}`
  devices.batch_old(
    each(
      [remove("todo/0"), insert("done/0", card)],
      [insert("done/0", card), remove("todo/0")],
      [set("todo", `[{"id":2,"t":"B"}]`), set("done", "[{card}]")],
    )
  )

  devices.expect_new(
    `{"todo":[` + card_2 + `],"done":[{"id":1,"t":"A2","priority":"high"}]}`,
    removals: 0,
  )
  devices.edit_new(set("done/0/priority", `"urgent"`))
  devices.batch_old([remove("done/0"), insert("todo/0", `{"id":1,"t":"A"}`)])
  devices.expect_new(two_cards.replace("high", "urgent"), removals: 0)
}

test "however a batch deletes a card, that's all that's sent, and another batch brings it back" {
  var devices = board()
  changes: List<Edit> = each(
    [set("todo/0", `{"id":2,"t":"B"}`), remove("todo/1")],
    [set("todo/0/id", "2"), set("todo/0/t", `"B"`), remove("todo/1")],
    [set("todo/0/t", `"X"`), remove("todo/0")],
  )

  expect devices.batch_old(changes) == [remove("todo/0")]
  devices.expect_new(`{"todo":[` + card_2 + `],"done":[]}`, removals: 1)

  devices.translator = Translator.load(devices.lens, devices.translator.save())
  devices.batch_old([insert("todo/1", `{"id":2,"t":"B"}`), set("todo/0", `{"id":1,"t":"A"}`)])
  devices.expect_new(two_cards, removals: 0)
}

test "a renumbered card is itself wherever it passes through, and a replaced one isn't" {
  var devices = board(two_cards.replace(`"done"`, `"later":[],"done"`))
  (first, priority, removals) =
    each((set("todo/0/id", "99"), "high", 0), (set("todo/0", `{"id":99,"t":"A"}`), "normal", 1))

  devices.batch_old([first, move("todo/0", "later/0"), move("later/0", "done/0")])
  done = `{"id":99,"t":"A","priority":"#"}`.replace("#", priority)
  devices.expect_new(`{"todo":[` + card_2 + `],"later":[],"done":[` + done + `]}`, removals)
}

test "cards with no ids are followed through the edits" {
  var devices = board(`{"todo":[{"t":"A","priority":"high"},{"t":"A","priority":"low"}],"done":[]}`)
  devices.batch_old([
    set("todo/1/t", `"B"`),
    move("todo/1", "done/0"),
    remove("todo/0"),
    insert("todo/0", `{"t":"Z"}`),
  ])

  devices.expect_new(
    `{"todo":[{"t":"Z","priority":"normal"}],"done":[{"t":"B","priority":"low"}]}`,
    removals: 1,
  )
}

test "cards that swap their ids change places, with what's inside them" {
  var devices = Devices.new(
    [add("note").inside("todo/*/subs/*")],
    `{"todo":[{"id":1,"subs":[{"id":1,"note":"a"}]},{"id":2,"subs":[{"id":1,"note":"b"}]}]}`,
  )

  devices.batch_old([set("todo/0/id", "2"), set("todo/1/id", "1")])
  devices.expect_new(
    `{"todo":[{"id":2,"subs":[{"id":1,"note":"b"}]},{"id":1,"subs":[{"id":1,"note":"a"}]}]}`,
    removals: 0,
  )
}

test "only the result has to fit, and a field that ends as it began keeps its new value" {
  pairs: List<(Value, Value)> = [
    (:bool(false), :text("open")),
    (:bool(false), :text("blocked")),
    (:bool(true), :text("closed")),
  ]

  var devices = Devices.new(
    [wrap("owner", blank: :null), convert("done", pairs)],
    `{"owner":["Ann","Bo"],"done":"blocked"}`,
  )

  devices.batch_old([
    remove("owner"),
    set("done", `"maybe"`),
    insert("owner", `"Cy"`),
    set("done", "false"),
  ])
  devices.expect_new(`{"owner":["Cy","Bo"],"done":"blocked"}`, removals: 0)

  before = copy devices
  expect devices.batch_old([set("done", "true"), set("done", "false")]).is_empty()
  expect devices.batch_old([set("owner", `"Di"`), remove("owner")]) fails Misfit {
    problem: :would_erase,
    ..,
  }

  expect_unchanged(devices, before)
}

test "a batch that's refused changes nothing" {
  var devices = board()
  devices.edit_old(remove("todo/1"))
  before = copy devices
  undo = insert("todo/1", `{"id":2,"t":"B"}`)
  expect devices.batch_old([undo, remove("todo/0"), remove("done/0")]) fails BadEdit {
    index: 2,
    location: at("done/0"),
  }

  expect_unchanged(devices, before)
  expect devices.batch_old([undo, remove("todo/0"), set("todo/0/priority", `"x"`)]) fails Misfit {
    ..,
  }

  expect_unchanged(devices, before)
  expect devices.edit_old(undo) == [insert("todo/1", card_2)]
}

test "an empty batch returns nothing, and a batch of one gives what its edit does" {
  var devices = board()
  expect devices.batch_old([]).is_empty()
  expect devices.batch_old([move("todo/0", "done/0")]) == [move("todo/0", "done/0")]
  expect devices.batch_old([remove("todo/1")]) fails BadEdit { index: 0, location: at("todo/1") }
}
