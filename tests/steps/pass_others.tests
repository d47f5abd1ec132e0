// A conversion that passes the values it doesn't list through.

import lenses { BadStep, Lens, Misfit, Step, Value, at, convert }
import random { Rng }
import ../../core/generators { pick }
import ../support/devices { Devices, Way, insert, move, remove, set, single_edit_ways }

fn statuses(pass_others: Bool = true) -> Step {
  convert("status", [(:text("wip"), :text("doing")), (:text("wip"), :text("review"))], pass_others)
}

const start = `{"todo":[{"id":1,"status":"review"},{"id":2,"status":"parked"}],"done":[]}`

fn board() -> Devices { Devices.new([statuses().inside("todo|done/*")], start) }

test "an upgrade converts just the listed values" {
  older = Value.parse(
    `{"todo":[{"id":1,"status":"wip"},{"id":2,"status":"waiting on Bo"},{"id":3,"status":null},{"id":4}],"done":[]}`
  )

  expect board().lens.upgrade(older).json() == older.json().replace("wip", "doing")

  strict = Lens.new([statuses(pass_others: false).inside("todo|done/*")])
  expect strict.upgrade(older) fails Misfit { location: at("todo/1/status"), .. }
}

test "the old side writes an unlisted value, and then a listed one" {
  var devices = board()
  someday = set("todo/1/status", `"someday"`)
  expect devices.edit_old(someday) == [someday]
  expect devices.edit_old(set("todo/1/status", `"wip"`)) == [set("todo/1/status", `"doing"`)]
  expect devices.edit_old(:set([], devices.older)).is_empty()
  devices.expect_new(start.replace("parked", "doing"), removals: 0)
}

test "the new side writes listed and unlisted values" {
  var devices = board()
  expect devices.edit_new(set("todo/0/status", `"doing"`)).is_empty()
  expect devices.edit_new(set("todo/0/status", "7")) == [set("todo/0/status", "7")]
  expect devices.edit_new(set("todo/0/status", `"review"`)) == [set("todo/0/status", `"wip"`)]
}

test "an empty date becomes null, and a list or an object is still a misfit" {
  steps: List<Step> = [convert("due", [(:text(""), :null)], pass_others: true)]
  expect Lens.new(steps).upgrade(Value.parse(`{"due":""}`)).json() == `{"due":null}`

  var devices = Devices.new(steps, `{"due":null}`)
  expect devices.edit_old(set("due", `"2027-03-01"`)) == [set("due", `"2027-03-01"`)]

  container = set("due", each(`["Mon"]`, `{}`))
  expect devices.edit_old(container) fails Misfit { problem: :unlisted_value, .. }
  expect devices.edit_new(container) fails Misfit { problem: :unlisted_value, .. }
  devices.expect_in_step()
  devices.expect_new(`{"due":"2027-03-01"}`, removals: 0)

  expect devices.edit_new(set("due", "null")) == [set("due", `""`)]
}

test "a value is only converted if it's written just as it's listed" {
  sizes = convert("size", [(Value.of_int(1), :text("small"))], pass_others: true)
  older = Value.parse(`[{"size":1},{"size":1.0},{"size":"1"},{"size":true}]`)
  expect Lens.new([sizes.inside("*")]).upgrade(older).json()
    == `[{"size":"small"},{"size":1.0},{"size":"1"},{"size":true}]`
}

test "an old batch passes one card's value through, and keeps which new value another had" {
  var devices = board()
  devices.batch_old([
    set("todo/0", `{"id":2,"status":"later"}`),
    remove("todo/1"),
    insert("done/0", `{"id":1,"status":"wip"}`),
  ])

  devices.expect_new(
    `{"todo":[{"id":2,"status":"later"}],"done":[{"id":1,"status":"review"}]}`,
    removals: 0,
  )
}

test "conversions that differ in pass_others are different steps" {
  way = each(Way.all)
  var devices =
    Devices.new([statuses().inside("todo/*"), statuses(pass_others: false).inside("done/*")], start)
  expect devices.edit_old_as(way, move("todo/1", "done/0")) fails Misfit { step: 1, .. }

  devices.edit_old_as(way, move("todo/0", "done/0"))
  devices.expect_new(
    `{"todo":[{"id":2,"status":"parked"}],"done":[{"id":1,"status":"doing"}]}`,
    removals: 1,
  )

  devices.restart()
  devices.edit_old_as(way, move("done/0", "todo/0"))
  devices.expect_new(start, removals: 0)
}

test "an unlisted value arrives as it was written, alone or in a batch, from either side" {
  source = each(`""`, `"WIP"`, `"wip "`, "1.50", "-0", "1E400", "true", "false", "null")
  changes = [set("todo/0/status", source), insert("done/0", "\{\"status\":{source}\}")]
  var devices = board()
  sent = match each(0..4) {
    0 => changes.flat_map(change => devices.edit_old(change))
    1 => changes.flat_map(change => devices.edit_new(change))
    2 => devices.batch_old(changes)
    else => devices.batch_new(changes)
  }

  expect sent.size == 2 and changes.all(change => sent.has(change))
  expect devices.newer.json() == devices.older.json()
  expect devices.newer.json().count("\"status\":{source}\}") == 2
}

test "with pass_others, a field that's removed is missing on both sides" {
  var devices = board()
  expect devices.edit_old(remove("todo/0/status")) == [remove("todo/0/status")]
  expect devices.edit_new(remove("todo/1/status")) == [remove("todo/1/status")]
}

test "the old side can't use a value that's only listed as a new one" {
  var devices = board()
  change = set("todo/1/status", each(`"doing"`, `"review"`))
  expect devices.edit_old_as(each(Way.all), change) fails Misfit {
    location: at("todo/1/status"),
    problem: :unlisted_value,
    ..,
  }

  expect devices.batch_old([set("todo/0/status", "1"), change]) fails Misfit {
    problem: :unlisted_value,
    ..,
  }

  expect devices.lens.upgrade(Value.parse(start)) fails Misfit { location: at("todo/0/status"), .. }
  devices.expect_in_step()
  devices.expect_new(start, removals: 0)
}

test "the old side can use a listed new value once that has a pair of its own" {
  pairs: List<(Value, Value)> = [
    (:text("wip"), :text("doing")),
    (:text("doing"), :text("doing (old)")),
  ]
  var devices = Devices.new([convert("status", pairs, pass_others: true)], "\{\}")
  expect devices.edit_old(set("status", `"doing"`)) == [set("status", `"doing (old)"`)]
}

test "the new side can use a value that's only listed as an old one, and it's kept" {
  way = each(Way.all)
  var devices = board()
  expect devices.edit_new(set("todo/0/status", `"wip"`)).is_empty()
  expect devices.edit_new(set("todo/1/status", `"wip"`)) == [set("todo/1/status", `"wip"`)]

  devices.edit_old_as(way, move("todo/0", "done/0"))
  devices.edit_old_as(way, remove("todo/0"))
  devices.edit_old_as(way, insert("todo/0", `{"id":2,"status":"wip"}`))
  devices.expect_new(
    `{"todo":[{"id":2,"status":"wip"}],"done":[{"id":1,"status":"wip"}]}`,
    removals: 0,
  )
}

test "pairs that can't be reversed are refused, even with pass_others" {
  repeated = convert("a", [(:bool(true), :null), (:bool(false), :null)], pass_others: true)
  expect Lens.new([repeated]) fails BadStep { reason: :repeated_value, .. }

  listing = convert("a", [(:null, Value.parse("[]"))], pass_others: true)
  expect Lens.new([listing]) fails BadStep { reason: :container_value, .. }
}

test "a card leaves nothing behind for a conversion that only passes its value through" {
  blanks = convert("status", [(:text(""), :null)], pass_others: true)
  steps: List<Step> = [blanks.inside(each("todo/*", "done/*")), statuses().inside("*/*")]
  var devices = Devices.new(steps, `{"todo":[{"id":1,"status":"review"}],"done":[]}`)
  way = each(Way.all)
  devices.edit_old_as(way, move("todo/0", "done/0"))
  devices.expect_new(`{"todo":[],"done":[{"id":1,"status":"review"}]}`, removals: 0)

  devices.edit_new(set("done/0/status", `"doing"`))
  devices.edit_old_as(way, move("done/0", "todo/0"))
  devices.expect_new(`{"todo":[{"id":1,"status":"doing"}],"done":[]}`, removals: 0)
}

test "which new value a card had is remembered if its next list converts the field first" {
  pauses = convert("status", [(:text("wip"), :text("paused"))], pass_others: true)
  steps: List<Step> = [pauses.inside("done/*"), statuses().inside("*/*")]
  var devices = Devices.new(steps, start)
  way = each(Way.all)
  devices.edit_old_as(way, move("todo/0", "done/0"))
  devices.expect_new(
    `{"todo":[{"id":2,"status":"parked"}],"done":[{"id":1,"status":"paused"}]}`,
    removals: 1,
  )

  devices.edit_old_as(way, move("done/0", "todo/0"))
  devices.expect_new(start, removals: 0)
}

// Most of these values pass through any one step, and each step hides a difference between two.
fn any_conversion(edit rng: Rng) -> Step {
  var values = List.filled_by(6, number => Value.of_int(number))
  rng.shuffle(edit values)
  pairs: List<(Value, Value)> = [(values[0], values[1]), (values[0], values[rng.below(4) + 2])]
  convert("status", pairs, pass_others: true)
}

test "a card that's moved and moved back is as it was, however each list converts it" (seed: u64) {
  var rng = random.new(seed)
  steps = List.filled_by(4, _ => any_conversion(edit rng)
    .inside(pick(edit rng, ["todo/*", "done/*", "*/*"])))
  for status in 0..6 {
    document = `{"todo":[{"id":1,"status":#}],"done":[]}`.replace("#", "{status}")
    var devices = Devices.new(steps, document)
    way = pick(edit rng, single_edit_ways)
    _ = devices.edit_old_as(way, move("todo/0", "done/0")) catch Misfit(_) {
      devices.expect_new(document, removals: 0)
      continue
    }

    devices.edit_old_as(way, move("done/0", "todo/0"))
    expect devices.newer == Value.parse(document)
  }
}
