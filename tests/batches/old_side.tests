// The old side sends several edits as one batch.

import lenses { BadEdit, Edit, Misfit, Step, Value, add, at, convert, plunge, wrap }
import ../support/devices { Devices, insert, move, remove, set }
import ../support/secrets { remembered }

const two_cards =
  `{"todo":[{"id":1,"t":"A","priority":"high"},{"id":2,"t":"B","priority":"low"}],"done":[]}`

const card_2 = `{"id":2,"t":"B","priority":"low"}`

fn board(document: Str = two_cards) -> Devices {
  Devices.new([add("priority", :text("normal")).inside("todo|done/*")], document)
}

test "a card that a batch removes from one list and inserts in another keeps its priority" {
  var devices = board()
  card = `{"id":1,"t":"A2"}`
  devices.batch_old(
    each(
      [remove("todo/0"), insert("done/0", card)],
      [insert("done/0", card), remove("todo/0")],
      [set("todo", `[{"id":2,"t":"B"}]`), set("done", "[{card}]")],
    )
  )

  devices.expect_new(
    `{"todo":[` + card_2 + `],"done":[{"id":1,"t":"A2","priority":"high"}]}`,
    removals: 0,
  )
  devices.edit_new(set("done/0/priority", `"urgent"`))
  devices.batch_old([remove("done/0"), insert("todo/0", `{"id":1,"t":"A"}`)])
  devices.expect_new(two_cards.replace("high", "urgent"), removals: 0)
}

test "however a batch deletes a card, that's all that's sent, and another batch brings it back" {
  var devices = board()
  changes: List<Edit> = each(
    [set("todo/0", `{"id":2,"t":"B"}`), remove("todo/1")],
    [set("todo/0/id", "2"), set("todo/0/t", `"B"`), remove("todo/1")],
    [set("todo/0/t", `"X"`), remove("todo/0")],
  )

  expect devices.batch_old(changes) == [remove("todo/0")]
  devices.expect_new(`{"todo":[` + card_2 + `],"done":[]}`, removals: 1)

  devices.restart()
  devices.batch_old([insert("todo/1", `{"id":2,"t":"B"}`), set("todo/0", `{"id":1,"t":"A"}`)])
  devices.expect_new(two_cards, removals: 0)
}

test "a renumbered card is itself wherever it passes through, and a replaced one isn't" {
  var devices = board(two_cards.replace(`"done"`, `"later":[],"done"`))
  (first, priority, removals) =
    each((set("todo/0/id", "99"), "high", 0), (set("todo/0", `{"id":99,"t":"A"}`), "normal", 1))

  devices.batch_old([first, move("todo/0", "later/0"), move("later/0", "done/0")])
  done = `{"id":99,"t":"A","priority":"#"}`.replace("#", priority)
  devices.expect_new(`{"todo":[` + card_2 + `],"later":[],"done":[` + done + `]}`, removals)
}

test "cards with no ids are followed through a batch's edits" {
  var devices = board(`{"todo":[{"t":"A","priority":"high"},{"t":"A","priority":"low"}],"done":[]}`)
  devices.batch_old([
    set("todo/1/t", `"B"`),
    move("todo/1", "done/0"),
    remove("todo/0"),
    insert("todo/0", `{"t":"Z"}`),
  ])

  devices.expect_new(
    `{"todo":[{"t":"Z","priority":"normal"}],"done":[{"t":"B","priority":"low"}]}`,
    removals: 1,
  )
}

test "cards that swap their ids change places, with what's inside them" {
  var devices = Devices.new(
    [add("note").inside("todo/*/subs/*")],
    `{"todo":[{"id":1,"subs":[{"id":1,"note":"a"}]},{"id":2,"subs":[{"id":1,"note":"b"}]}]}`,
  )

  devices.batch_old([set("todo/0/id", "2"), set("todo/1/id", "1")])
  devices.expect_new(
    `{"todo":[{"id":2,"subs":[{"id":1,"note":"b"}]},{"id":1,"subs":[{"id":1,"note":"a"}]}]}`,
    removals: 0,
  )
}

test "only an old batch's result has to fit, and a field that ends as it began keeps its value" {
  pairs: List<(Value, Value)> = [
    (:bool(false), :text("open")),
    (:bool(false), :text("blocked")),
    (:bool(true), :text("closed")),
  ]

  var devices = Devices.new(
    [wrap("owner", blank: :null), convert("done", pairs)],
    `{"owner":["Ann","Bo"],"done":"blocked"}`,
  )

  devices.batch_old([
    remove("owner"),
    set("done", `"maybe"`),
    insert("owner", `"Cy"`),
    set("done", "false"),
  ])
  devices.expect_new(`{"owner":["Cy","Bo"],"done":"blocked"}`, removals: 0)

  before = copy devices
  expect devices.batch_old([set("done", "true"), set("done", "false")]).is_empty()
  expect devices.batch_old([set("owner", `"Di"`), remove("owner")]) fails Misfit {
    problem: :would_erase,
    ..,
  }

  devices.expect_unchanged(before)
}

test "a batch that's refused changes nothing" {
  var devices = board()
  devices.edit_old(remove("todo/1"))
  before = copy devices
  undo = insert("todo/1", `{"id":2,"t":"B"}`)
  expect devices.batch_old([undo, remove("todo/0"), remove("done/0")]) fails BadEdit {
    index: 2,
    location: at("done/0"),
  }

  devices.expect_unchanged(before)
  expect devices.batch_old([undo, remove("todo/0"), set("todo/0/priority", `"x"`)]) fails Misfit {
    ..,
  }

  devices.expect_unchanged(before)
  expect devices.edit_old(undo) == [insert("todo/1", card_2)]
}

test "an empty batch returns nothing, and a batch of one gives what its edit does" {
  var devices = board()
  expect devices.batch_old([]).is_empty()
  expect devices.batch_old([move("todo/0", "done/0")]) == [move("todo/0", "done/0")]
  expect devices.batch_old([remove("todo/1")]) fails BadEdit { index: 0, location: at("todo/1") }
}

test "a card that one batch creates and deletes leaves no trace" {
  var devices = board()
  devices.edit_old(remove("todo/1"))
  before = copy devices
  changes = [insert("todo/1", `{"id":2,"t":"B"}`), set("todo/1/t", `"C"`), remove("todo/1")]
  expect devices.batch_old(changes).is_empty()
  devices.expect_unchanged(before)
}

test "a created card gets what's remembered about how it looks in the end" {
  var devices = board()
  devices.edit_old(remove("todo/1"))
  devices.batch_old([
    insert("done/0", `{"id":2}`),
    move("done/0", "todo/1"),
    set("todo/1/t", `"B"`),
  ])
  devices.expect_new(two_cards, removals: 0)
}

test "a card keeps its priority though a draft is overwritten with it, and it with the draft" {
  var devices = board(`{"todo":[{"id":1,"priority":"high"},{"t":"B","priority":"low"}]}`)
  devices.batch_old([set("todo/0", `{"t":"B"}`), set("todo/1", `{"id":1}`)])
  devices.expect_new(
    `{"todo":[{"t":"B","priority":"low"},{"id":1,"priority":"high"}]}`,
    removals: 0,
  )
}

test "a card that a set moves is still itself when its id is set" {
  var devices = board(`{"todo":[{"id":1,"priority":"high"}]}`)
  devices.batch_old([set("", `{"done":[{"id":1}]}`), set("done/0/id", "9")])
  devices.expect_new(`{"done":[{"id":9,"priority":"high"}]}`, removals: 0)
}

test "of two lookalikes, the one that's deleted is remembered and the one that moves isn't" {
  var devices = board(`{"todo":[{"priority":"high"},{"priority":"low"}],"done":[]}`)
  devices.batch_old([remove("todo/0"), move("todo/0", "done/0")])
  devices.expect_new(`{"todo":[],"done":[{"priority":"low"}]}`, removals: 1)
  expect devices.edit_old(insert("todo/0", "\{\}")) == [insert("todo/0", `{"priority":"high"}`)]
}

test "deleted lookalikes come back in their order" {
  start = `{"todo":[{"priority":1},{"id":1,"priority":2},{"priority":3}]}`
  var devices = board(start)
  devices.batch_old([remove("todo/0"), set("todo/1", "null")])
  devices.batch_old([set("todo/1", "\{\}"), insert("todo/0", "\{\}")])
  devices.expect_new(start, removals: 0)
}

test "a card finds what it left in a list when a batch returns it" {
  start = `{"todo":[],"done":[{"id":1,"priority":"high","closedBy":"Ann"}]}`
  var devices =
    Devices.new([add("closedBy").inside("done/*"), add("priority").inside("*/*")], start)
  devices.batch_old([set("done/0/t", "1"), move("done/0", "todo/0")])
  devices.expect_new(`{"todo":[{"id":1,"t":1,"priority":"high"}],"done":[]}`, removals: 1)
  devices.batch_old([remove("todo/0"), insert("done/0", `{"id":1}`)])
  devices.expect_new(start, removals: 0)
}

test "a move is refused if what goes along doesn't fit where it ends up, but not on the way" {
  steps: List<Step> = [
    add("priority", :text("normal")).inside("*/*"),
    convert("priority", [(:text("normal"), Value.of_int(0))]).inside("done/*"),
  ]

  var devices = Devices.new(steps, `{"todo":[{"priority":"high"}],"done":[],"later":[]}`)
  before = copy devices
  expect devices.batch_old([move("todo/0", "later/0"), move("later/0", "done/0")]) fails Misfit {
    ..,
  }

  devices.expect_unchanged(before)
  devices.batch_old([move("todo/0", "done/0"), move("done/0", "later/0")])
  devices.expect_new(`{"todo":[],"done":[],"later":[{"priority":"high"}]}`, removals: 0)
}

test "erasing a moved card's later owners is refused, unless it's only matched as in a rewrite" {
  var devices = Devices.new(
    [wrap("owner", blank: :null).inside("*/*")],
    `{"todo":[{"id":1,"owner":["Ann","Bo"]}],"done":[]}`,
  )

  expect devices.batch_old([move("todo/0", "done/0"), remove("done/0/owner")]) fails Misfit {
    problem: :would_erase,
    ..,
  }

  devices.batch_old(
    each(
      [remove("todo/0"), insert("done/0", `{"id":1}`)],
      [set("todo/0/owner", `"Cy"`), set("", `{"todo":[],"done":[{"id":1}]}`)],
    )
  )

  devices.expect_new(`{"todo":[],"done":[{"id":1}]}`, removals: 1)
  expect remembered(devices.translator.removals()).contains("Bo")
}

test "a card that can't be created may be moved, but not removed and inserted" {
  var devices = Devices.new(
    [add("card").inside("*/*/boss"), plunge("name", "card").inside("*/*/boss")],
    `{"todo":[{"id":1,"boss":{"card":{"n":1}}}],"done":[]}`,
  )

  expect devices.batch_old([
    remove("todo/0"),
    insert("done/0", `{"id":1,"boss":{}}`),
  ]) fails Misfit { .. }
  devices.batch_old([move("todo/0", "done/0"), set("done/0/t", "1")])
  devices.expect_new(`{"todo":[],"done":[{"id":1,"t":1,"boss":{"card":{"n":1}}}]}`, removals: 0)
}

test "fields that swap places take their hidden data, even if they look the same" {
  states: List<(Value, Value)> = [(:null, :text("open")), (:null, :text("blocked"))]
  (step, ours, theirs) = each(
    (add("n").inside("*/x"), `{"n":1}`, `{"n":2}`),
    (convert("x", states).inside("*"), `"open"`, `"blocked"`),
  )

  var devices = Devices.new([step], "[\{\"x\":{ours}\},\{\"x\":{theirs}\}]")
  devices.batch_old([move("0/x", "0/spare"), move("1/x", "0/x"), move("0/spare", "1/x")])
  devices.expect_new("[\{\"x\":{theirs}\},\{\"x\":{ours}\}]", removals: 0)
}

test "a part that's deleted from a card can be put back wherever a batch takes the card" {
  var devices =
    Devices.new([add("email").inside("*/*/boss")], `{"todo":[{"boss":{"email":1}}],"done":[]}`)
  devices.batch_old([remove("todo/0/boss"), move("todo/0", "done/0")])
  devices.batch_old([move("done/0", "todo/0"), set("todo/0/t", "1")])
  devices.expect_new(`{"todo":[{"t":1}],"done":[]}`, removals: 1)
  devices.batch_old([move("todo/0", "done/0"), insert("done/0/boss", "\{\}")])
  devices.expect_new(`{"todo":[],"done":[{"t":1,"boss":{"email":1}}]}`, removals: 0)
}

fn columns() -> Devices {
  Devices.new(
    [add("color").inside("*"), add("p").inside("*/cards/*")],
    `[{"id":"a","color":"red","cards":[{"p":1}]},{"id":"b","cards":[{"p":2}]}]`,
  )
}

test "a column is remembered as it looked, but without the data of a card that was moved out" {
  var devices = columns()
  devices.batch_old([move("0/cards/0", "1/cards/1"), remove("0")])
  devices.expect_new(`[{"id":"b","cards":[{"p":2},{"p":1}]}]`, removals: 1)
  devices.edit_old(insert("0", `{"id":"a","cards":[{}]}`))
  devices.expect_new(
    `[{"id":"a","color":"red","cards":[{}]},{"id":"b","cards":[{"p":2},{"p":1}]}]`,
    removals: 0,
  )
}

test "a card that's moved into a column that's put back doesn't erase its lookalike's data" {
  var devices = columns()
  devices.edit_old(remove("0"))
  devices.batch_old([insert("0", `{"id":"a","cards":[]}`), move("1/cards/0", "0/cards/0")])
  devices.expect_new(
    `[{"id":"a","color":"red","cards":[{"p":2}]},{"id":"b","cards":[]}]`,
    removals: 1,
  )
  expect devices.edit_old(insert("0/cards/0", "\{\}")) == [insert("0/cards/0", `{"p":1}`)]
}

test "a card that's moved out of a column is itself, though the column is matched by its id" {
  var devices = columns()
  devices.batch_old([
    move("0/cards/0", "1/cards/1"),
    remove("0"),
    insert("1", `{"id":"a","cards":[]}`),
  ])
  devices.expect_new(
    `[{"id":"b","cards":[{"p":2},{"p":1}]},{"id":"a","color":"red","cards":[]}]`,
    removals: 0,
  )
}

test "only an id follows a card into a column that's matched by its id" {
  (id, landed, removals) = each((`"id":7`, `"id":7,"p":2`, 0), (`"t":7`, `"t":7`, 1))
  var devices = Devices.new(
    [add("p").inside("*/cards/*")],
    `[{"id":"a","cards":[]},{"id":"b","cards":[{#,"p":2}]}]`.replace("#", id),
  )

  devices.batch_old([
    remove("0"),
    insert("0", `{"id":"a","cards":[]}`),
    move("1/cards/0", "0/cards/0"),
  ])
  devices.expect_new(
    `[{"id":"a","cards":[{#}]},{"id":"b","cards":[]}]`.replace("#", landed),
    removals,
  )
}
