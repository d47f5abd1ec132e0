// The old side drags a value to a place with only some of the same steps, by a move or a rewrite.

import lenses { Edit, Misfit, Step, Value, add, convert, rename, wrap }
import ../support/devices { Devices, Way, insert, move, remove, set }

fn priority(lists: Str = "todo|done", initial: Str = "normal") -> Step {
  add("priority", :text(initial)).inside("{lists}/*")
}

fn closed_by() -> Step { add("closedBy").inside("done/*") }

// A board whose only card is in this list, and has these other fields.
fn board(list: Str, fields: Str = "") -> Text {
  `{"todo":[],"doing":[],"done":[],"later":[]}`.replace(
    "\"{list}\":[",
    "\"{list}\":[\{\"id\":1,\"t\":\"A\"{fields}\}",
  )
}

const high = `,"priority":"high"`
const low = `,"priority":"low"`

test "a card's priority goes along, and who closed it stays, whichever step comes first" {
  way = each(Way.all)
  steps: List<Step> = each([priority(), closed_by()], [closed_by(), priority()])
  var devices = Devices.new(steps, board("todo", high))
  devices.edit_old_as(way, move("todo/0", "done/0"))
  devices.expect_new(board("done", high), removals: 0)

  devices.edit_new(set("done/0/priority", `"low"`))
  devices.edit_new(set("done/0/closedBy", `"Ann"`))
  devices.edit_old_as(way, move("done/0", "todo/0"))
  devices.expect_new(board("todo", low), removals: 1)

  devices.edit_new(set("todo/0/priority", `"urgent"`))
  devices.restart()
  devices.edit_old_as(way, move("todo/0", "done/0"))
  devices.expect_new(board("done", `,"priority":"urgent","closedBy":"Ann"`), removals: 0)
}

test "an indented node keeps its color, and its child's comes back when a step reaches it again" {
  way = each(Way.all)
  start = `{"nodes":[{"id":1,"color":"red","kids":[]},{"id":2,"color":"blue","kids":[{"id":3,"color":"green"}]}]}`
  color = add("color", :text("none"))
  var devices = Devices.new([color.inside("nodes/*"), color.inside("nodes/*/kids/*")], start)
  devices.edit_old_as(way, move("nodes/1", "nodes/0/kids/0"))
  devices.expect_new(
    `{"nodes":[{"id":1,"color":"red","kids":[{"id":2,"color":"blue","kids":[{"id":3}]}]}]}`,
    removals: 1,
  )

  devices.edit_old_as(way, move("nodes/0/kids/0", "nodes/1"))
  devices.expect_new(start, removals: 0)
}

test "two steps count as one only if they have the same initial value" {
  way = each(Way.all)
  (initial, landed, removals) = each(("none", `,"priority":"none"`, 1), ("normal", high, 0))
  var devices = Devices.new([priority("todo"), priority("done", initial)], board("todo", high))
  devices.edit_old_as(way, move("todo/0", "done/0"))
  devices.expect_new(board("done", landed), removals)
  devices.edit_old_as(way, move("done/0", "todo/0"))
  devices.expect_new(board("todo", high), removals: 0)
}

test "a drag is refused if what goes along doesn't fit where it lands" {
  way = each(Way.all)
  ranks = convert("priority", [(:text("normal"), Value.of_int(0)), (:text("low"), Value.of_int(1))])
  var devices = Devices.new([priority(), ranks.inside("done/*")], board("todo", high))
  expect devices.edit_old_as(way, move("todo/0", "done/0")) fails Misfit {
    problem: :unlisted_value,
    ..,
  }

  devices.expect_in_step()
  devices.expect_new(board("todo", high), removals: 0)

  devices.edit_new(set("todo/0/priority", `"low"`))
  devices.edit_old_as(way, move("todo/0", "done/0"))
  devices.expect_new(board("done", `,"priority":1`), removals: 0)
}

test "what a card brings replaces what it once left, unless a new card would get that" {
  way = each(Way.all)
  steps: List<Step> = each([closed_by(), priority()], [priority(), closed_by()], [priority()])
  var devices = Devices.new(steps, board("todo", high))
  devices.edit_old_as(way, move("todo/0", "later/0"))
  devices.expect_new(board("later"), removals: 1)
  devices.edit_old_as(way, move("later/0", "done/0"))
  devices.expect_new(board("done", `,"priority":"normal"`), removals: 1)

  is_edited = each(true, false)
  if is_edited { devices.edit_new(set("done/0/priority", `"low"`)) }
  devices.edit_old_as(way, move("done/0", "todo/0"))
  devices.expect_new(board("todo", if is_edited { low } else { high }), removals: 0)
}

test "the rewrite that moves a card may change it too" {
  var devices = Devices.new(
    [rename("t", "title").inside("done/*"), wrap("owner", blank: :null).inside("todo|done/*")],
    `{"todo":[{"id":1,"t":"A","owner":["Ann","Bo"]}],"done":[]}`,
  )

  devices.edit_old(set("", `{"todo":[],"done":[{"id":1,"t":"B","owner":"Cy"}]}`))
  devices.expect_new(`{"todo":[],"done":[{"id":1,"title":"B","owner":["Cy","Bo"]}]}`, removals: 0)
}

test "a card is first matched in a list that has all the same steps" {
  var devices = Devices.new([closed_by(), priority("todo|doing|done")], board("todo", high))
  devices.edit_old(set("", `{"todo":[],"doing":[{"id":1,"t":"A"}],"done":[{"id":1,"t":"A"}]}`))
  devices.expect_new(
    `{"todo":[],"doing":[{"id":1,"t":"A","priority":"high"}],"done":[{"id":1,"t":"A","priority":"normal"}]}`,
    removals: 0,
  )
}

test "a card may only fit its new list once the rewrite has changed it" {
  var devices = Devices.new(
    [
      priority(),
      convert("t", [(:text("A"), :text("a"))]).inside("todo/*"),
      convert("t", [(:text("B"), :text("b"))]).inside("done/*"),
    ],
    `{"todo":[{"id":1,"t":"a","priority":"high"}]}`,
  )

  devices.edit_old(set("", `{"done":[{"id":1,"t":"B"}]}`))
  devices.expect_new(`{"done":[{"id":1,"t":"b","priority":"high"}]}`, removals: 0)
}

test "what a card left comes back if it looks the same after the rewrite that returns it" {
  start = board("done", `,"priority":"high","closedBy":"Ann"`)
  var devices = Devices.new([priority(), closed_by()], start)
  devices.edit_old(set("", board("todo", `,"reopened":true`)))
  devices.edit_old(set("", board("done")))
  devices.expect_new(start, removals: 0)
}

test "ticking a card as it's moved doesn't remember which new value it had" {
  states =
    convert("on", [(:null, :text("open")), (:null, :text("blocked")), (:bool(true), :text("shut"))])
  var devices = Devices.new([closed_by(), states.inside("*/*")], board("todo", `,"on":"blocked"`))
  devices.edit_old(set("", board("done", `,"on":true`)))
  devices.expect_new(board("done", `,"on":"shut"`), removals: 0)
}

test "a list shares a step only if that applies to the same part, whatever it's called there" {
  var devices = Devices.new(
    [
      rename("boss", "lead").inside("done/*"),
      add("n").inside("todo/*/boss"),
      add("n").inside("done|notes/*/lead"),
    ],
    `{"todo":[{"id":1,"boss":{"n":1}}]}`,
  )

  devices.edit_old(set("", `{"done":[{"id":1,"boss":{}}],"notes":[{"id":1,"boss":{}}]}`))
  devices.expect_new(`{"done":[{"id":1,"lead":{"n":1}}],"notes":[{"id":1,"boss":{}}]}`, removals: 0)
}

test "cards that change places take their own subtasks, though those share an id" {
  var devices = Devices.new(
    [add("n").inside("todo/*/subs/*"), add("n").inside("done/*/subs/*")],
    `{"todo":[{"id":1,"subs":[{"id":1,"n":1}]}],"done":[{"id":2,"subs":[{"id":1,"n":2}]}]}`,
  )

  devices.edit_old(
    set("", `{"todo":[{"id":2,"subs":[{"id":1}]}],"done":[{"id":1,"subs":[{"id":1}]}]}`)
  )
  devices.expect_new(
    `{"todo":[{"id":2,"subs":[{"id":1,"n":2}]}],"done":[{"id":1,"subs":[{"id":1,"n":1}]}]}`,
    removals: 0,
  )
}

test "a draft that looks like a moved card doesn't take its hidden data" {
  var devices = Devices.new([closed_by(), priority()], board("todo", high))
  devices.edit_old(set("", `{"todo":[{"t":"A"}],"done":[{"id":1,"t":"A"}]}`))
  devices.expect_new(
    `{"todo":[{"t":"A","priority":"normal"}],"done":[{"id":1,"t":"A","priority":"high"}]}`,
    removals: 0,
  )
}

test "undoing a rewrite that moves a card and deletes an id restores the data in and beside it" {
  start = `{"todo":[{"id":1,"boss":{"id":{"site":1},"email":2}}]}`
  var devices =
    Devices.new([add("site").inside("*/*/boss/id"), add("email").inside("todo/*/boss")], start)
  devices.edit_old(set("", `{"done":[{"id":1,"boss":{}}]}`))
  devices.edit_old(set("", `{"todo":[{"id":1,"boss":{"id":{}}}]}`))
  devices.expect_new(start, removals: 0)
}

test "a move is refused if the later items that it brings have no list where it lands" {
  var devices = Devices.new(
    [wrap("x", blank: :missing).inside("a/*"), wrap("x", blank: :null).inside("*/*")],
    `{"a":[{"x":[[],"later"]}],"b":[]}`,
  )

  expect devices.edit_old(move("a/0", "b/0")) fails Misfit { problem: :would_erase, .. }
}

test "a rewrite or a batch that edits a moved card is refused if its later items have no list" {
  start = `{"a":[{"id":1,"x":[[],"later"]}],"b":[]}`
  var devices = Devices.new(
    [wrap("x", blank: :missing).inside("a/*"), wrap("x", blank: :null).inside("*/*")],
    start,
  )

  changes: List<Edit> = each(
    [set("", `{"a":[],"b":[{"id":1,"t":"A"}]}`)],
    [remove("a/0"), insert("b/0", `{"id":1,"t":"A"}`)],
  )

  expect devices.batch_old(changes) fails Misfit { problem: :would_erase, .. }
  devices.expect_new(start, removals: 0)
}
