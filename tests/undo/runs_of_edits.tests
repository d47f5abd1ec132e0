// The old side makes a run of edits or a batch, and then undoes it, which has to bring back all the
// hidden data. Many of the values look the same to it.

import lenses { Edit, Misfit, Segment, Step, Value, add, apply, at, get, hoist, nest, rename, wrap }
import random { Rng }
import ../../core/generators { pick }
import ../models/fates { steps_differ }
import ../models/refusals { is_fair_refusal }
import ../models/shared_data { expect_shared_data_kept }
import ../support/authors { Author }
import ../support/boards { any_uneven_board, cards_in, lists, scattered, sideways_move }
import ../support/devices { Devices, Way, Way, insert, move, remove, set, single_edit_ways }
import ../support/documents { locations, value_at }
import ../support/secrets { secrets_in, with_secrets }

test "a deleted column's cards come back though one that looks like it was moved meanwhile" {
  start = `[{"cards":[{"id":1,"note":1}]},{"cards":[]},"other"]`
  var devices = Devices.new([add("note").inside("*/cards/*")], start)
  for change in [remove("0/cards/0"), remove("0"), move("0", "1")] { devices.edit_old(change) }
  for undo in [move("1", "0"), insert("0", `{"cards":[]}`), insert("0/cards/0", `{"id":1}`)] {
    devices.edit_old(undo)
  }

  devices.expect_new(start, removals: 0)
}

test "of two orders that look the same, the one that had a note gets it back" {
  start = `[{"dish":"soup"},{"dish":"pie"},{"dish":"soup","note":"no nuts"}]`
  var devices = Devices.new([add("note").inside("*")], start)
  soup = `{"dish":"soup"}`
  for change in [remove("2"), remove("0")] { devices.edit_old(change) }
  for undo in [insert("0", soup), insert("2", soup)] { devices.edit_old(undo) }
  devices.expect_new(start, removals: 0)
}

test "a host and a field that's hoisted out of it each get their own note back" {
  start = `{"billing":[{"city":"Oslo","note":1}],"shipping":[{"city":"Oslo","note":2}]}`
  var devices = Devices.new(
    [
      hoist("billing", "shipping"),
      wrap("billing", blank: :missing),
      wrap("shipping", blank: :missing),
      add("note").inside("*/*"),
    ],
    start,
  )

  devices.edit_old(remove("billing"))
  devices.edit_old(insert("billing", `{"city":"Oslo","shipping":{"city":"Oslo"}}`))
  devices.expect_new(start, removals: 0)
}

// All columns look the same to the old side, and so do all cards. About half of them hide
// something.
fn lookalikes(edit rng: Rng) -> Devices {
  var steps: List<Step> = [add("p").inside("*/*"), add("q").inside("*/*/c/*")]
  if rng.below(2) == 0 { steps.push(add("r").inside("a/*")) }
  rng.shuffle(edit steps)

  older = Value.parse(`{"a":[{"c":[{},{}]},{"c":[{}]},{"c":[{}]}],"b":[{"c":[{}]},{"c":[]}]}`)
  var devices = Devices.new(steps, with_secrets(edit rng, steps, older).json())
  for location in locations(devices.newer) {
    if get(devices.newer, location) is :text(_) and rng.below(2) == 0 {
      devices.edit_new(:remove(location))
    }
  }

  devices
}

fn any_removal(edit rng: Rng, document: Value) -> Edit {
  :remove(pick(edit rng, locations(document).filter(location => location.last() is :item(_))))
}

test "a move between the same steps and its undo leave the removals as they were" (seed: u64) {
  var rng = random.new(seed), devices = lookalikes(edit rng)
  for _ in 0..4 {
    devices.edit_old(any_removal(edit rng, devices.older))
    removals = devices.translator.removals()
    for _ in 0..5 {
      :move(origin, destination) = sideways_move(edit rng, devices.older) else panic("it's a move")
      if origin.is_empty() or steps_differ(devices.lens.steps, origin, destination) { continue }

      devices.edit_old(:move(origin, destination))
      devices.edit_old(:move(destination, origin))
      devices.expect_removals(removals)
    }
  }
}

// Removes, inserts or moves an item, or empties its list.
fn any_change(edit rng: Rng, document: Value) -> Edit? {
  items = locations(document).filter(location => location.last() is :item(_))
  item = try rng.choice(items)
  match rng.below(6) {
    0 => Edit.insert(item, try get(document, item))
    1 => Edit.set(item[..item.size - 1], Value.of_items([]))
    2 => sideways_move(edit rng, document)
    else => Edit.remove(item)
  }
}

test "undoing any run of edits restores the new document, even after a restart" (seed: u64) {
  var rng = random.new(seed), devices = lookalikes(edit rng), undos = List<Edit>()
  start = devices.newer.json()
  for _ in 0..rng.below(9) {
    change = any_change(edit rng, devices.older) else break

    // README.md lets such a move take what an equal value left. The next test has them, with ids.
    if change is :move(origin, destination)
        and steps_differ(devices.lens.steps, origin, destination) {
      continue
    }

    var older = copy devices.older
    undos.push(apply(edit older, change) catch _ { continue })
    devices.edit_old(change)
  }

  devices.restart()
  for undo in reverse undos { devices.edit_old(undo) }
  devices.expect_new(start, removals: 0)
}

test "undoing moves and deletions restores cards with ids, whichever steps their lists have" (
  seed: u64,
) {
  set_time_limit(120s)
  var rng = random.new(~seed), author = Author.new(seed)
  var devices = any_uneven_board(edit rng, edit author), undos = List<Edit>()
  start = devices.newer.json()
  var has_left = Set<(Text, Segment)>()
  for _ in 0..rng.below(12) {
    card = rng.choice(cards_in(devices.older)) else break
    look = value_at(devices.older, card).json()
    destination = at("{pick(edit rng, lists)}/0")

    // A card that returns to a list takes what it left there, which the undo then carries off.
    if has_left.has((look, destination[0])) { continue }

    change = if rng.below(6) == 0 { Edit.remove(card) } else { :move(card, destination) }
    before = copy devices
    var older = copy devices.older
    undo = apply(edit older, change)
    _ = devices.edit_old_as(pick(edit rng, single_edit_ways), change) catch Misfit(misfit) {
      expect is_fair_refusal(devices, change, older, misfit)
      continue
    }

    undos.push(undo)
    if change is :remove(_) { continue }

    // Data that was wrongly left behind would come back too, so each move is checked as it's made.
    expect_shared_data_kept(before, devices, card, destination)
    if card[0] != destination[0] { has_left.add((look, card[0])) }
  }

  devices.restart()
  for undo in reverse undos { devices.edit_old_as(pick(edit rng, single_edit_ways), undo) }
  devices.expect_new(start, removals: 0)
}

// A node's id, and that of the node whose list this place is in.
fn node_in_list(outline: Value, node: Value, place: [Segment]) -> Text {
  "{value_at(node, at("id"))} in {value_at(outline, place[..place.size - 2] + at("id"))}"
}

// Each depth has some of the steps.
fn any_outline(edit rng: Rng) -> Devices {
  var steps = List<Step>()
  for depth in 1..=4 {
    for step in [add("color", :text("none")), add("note"), wrap("tag", blank: :missing)] {
      if rng.below(3) > 0 {
        steps.push(step.inside(List.filled(depth, "kids/*").join("/")))
      }
    }
  }

  rng.shuffle(edit steps)
  outline = `{"id":0,"kids":[{"id":1,"kids":[{"id":2,"kids":[{"id":3,"kids":[]}]}]},{"id":4,"kids":[{"id":5,"kids":[]}]}]}`
  Devices.new(steps, with_secrets(edit rng, steps, Value.parse(outline)).json())
}

test "undoing moves and deletions restores an outline, whichever steps each depth has" (seed: u64) {
  var rng = random.new(seed), devices = any_outline(edit rng), undos = List<Edit>()
  var has_left = Set<Text>()
  start = devices.newer.json()
  for _ in 0..rng.below(10) {
    var older = copy devices.older
    origin = rng.choice(locations(older).filter(place => place.last() is :item(_))) else break
    node = value_at(older, origin)
    insertion = apply(edit older, :remove(origin))
    kids = locations(older).filter(place => place.last() == Segment.field("kids"))
    destination = pick(edit rng, kids) + at("0")
    if has_left.has(node_in_list(older, node, destination)) { continue }

    has_left.add(node_in_list(older, node, origin))
    (change, undo) = if rng.below(6) == 0 {
      (Edit.remove(origin), insertion)
    } else {
      (Edit.move(origin, destination), Edit.move(destination, origin))
    }

    devices.edit_old_as(pick(edit rng, single_edit_ways), change)
    undos.push(undo)
  }

  for undo in reverse undos { devices.edit_old_as(pick(edit rng, single_edit_ways), undo) }
  devices.expect_new(start, removals: 0)
}

test "a deleted subtask can be put back, by whatever route its card has returned" (seed: u64) {
  var rng = random.new(seed)
  var steps = scattered(edit rng, add("p")) + [add("note").inside("a/*/subs/*")]
  if rng.below(2) == 0 { steps.push(add("q").inside("d/*")) }
  rng.shuffle(edit steps)

  // Cards and subtasks share no step, so they may share ids.
  older = `{"a":[{"id":1,"subs":[{"id":1},{"id":2}]}],"b":[],"c":[],"d":[]}`
  start = with_secrets(edit rng, steps, Value.parse(older)).json()
  var devices = Devices.new(steps, start), card = at("a/0")
  subtask = at("a/0/subs/{rng.below(2)}")
  undo = Edit.insert(subtask, value_at(devices.older, subtask))
  devices.edit_old(:remove(subtask))
  for stops_left in reverse 0..=rng.below(5) {
    next = at(if stops_left == 0 { "a/0" } else { "{pick(edit rng, lists)}/0" })
    devices.drag(pick(edit rng, Way.all), card, next)
    devices.restart()
    card = next
  }

  devices.edit_old(undo)
  expect get(devices.newer, at("a/0/subs")) == get(Value.parse(start), at("a/0/subs"))
}

// Moves or deletes some items, as one batch. Returns the batch that undoes it.
fn shuffle_items(edit rng: Rng, edit devices: Devices, depth: Size?) -> List<Edit> {
  var older = copy devices.older, changes = List<Edit>(), undos = List<Edit>()
  for _ in 0..2 + rng.below(4) {
    items = locations(older)
      .filter(place => place.last() is :item(_) and place.size == (depth else place.size))
    origin = rng.choice(items) else break
    var rest = copy older
    apply(edit rest, :remove(origin))
    places = locations(rest).map(place => place + at("0")).filter(place => {
      place.size == (depth else place.size) and get(rest, place[..place.size - 1]) is :list(_)
    })

    change = if rng.below(5) == 0 {
      Edit.remove(origin)
    } else {
      :move(origin, pick(edit rng, places))
    }

    undos.push(apply(edit older, change))
    changes.push(change)
  }

  devices.batch_old(changes)
  undos.reversed()
}

test "a batch that moves and deletes the nodes of an outline is undone by another" (seed: u64) {
  var rng = random.new(seed), devices = any_outline(edit rng)
  start = devices.newer.json()
  undos = shuffle_items(edit rng, edit devices, none)
  devices.restart()
  devices.batch_old(undos)
  devices.expect_new(start, removals: 0)
}

test "a batch that moves and deletes cards is undone by another, whatever their steps" (seed: u64) {
  set_time_limit(120s)
  var rng = random.new(~seed), author = Author.new(seed)
  var devices = any_uneven_board(edit rng, edit author)
  start = devices.newer.json()

  // Which batches may be refused is checked by batches/old_side_random.tests.
  undos = shuffle_items(edit rng, edit devices, 2) catch Misfit(_) { return }
  devices.batch_old(undos)
  devices.expect_new(start, removals: 0)
}

test "one batch undoes any run of single deletions from an outline" (seed: u64) {
  var rng = random.new(seed), devices = any_outline(edit rng), undos = List<Edit>()
  start = devices.newer.json()
  while get(devices.older, at("kids/0")) is not none and rng.below(6) > 0 {
    var older = copy devices.older
    change = any_removal(edit rng, older)
    undos.push(apply(edit older, change))
    devices.edit_old(change)
  }

  devices.restart()
  devices.batch_old(undos.reversed())
  devices.expect_new(start, removals: 0)
}

test "a card that was deleted part by part comes back in a batch as it does singly" (seed: u64) {
  set_time_limit(120s)
  var rng = random.new(~seed), author = Author.new(seed)
  var devices = any_uneven_board(edit rng, edit author), undos = List<Edit>()
  card = pick(edit rng, cards_in(devices.older))
  for left in reverse 0..=1 + rng.below(4) {
    var older = copy devices.older
    parts =
      locations(value_at(older, card)).filter(part => not part.is_empty() and part != at("id"))
    change = Edit.remove(if left == 0 { card } else { card + (rng.choice(parts) else continue) })
    _ = devices.edit_old(change) catch Misfit(_) { continue }
    undos.insert(0, apply(edit older, change))
  }

  var singly = copy devices
  for undo in undos { singly.edit_old(undo) }
  devices.batch_old(undos)
  devices.expect_new(singly.newer.json(), singly.translator.removals().size)
}

test "undoing a rewrite that moves a card and deletes a part of it brings back its secrets" (
  seed: u64,
) {
  var rng = random.new(~seed), author = Author.new(seed)
  var devices = any_uneven_board(edit rng, edit author), rewritten = copy devices.older
  before = copy devices
  parts = locations(rewritten).filter(
    part => part is [:field("a"), :item(0), .., :field(_)]
      and value_at(rewritten, part).is_container()
  )
  apply(edit rewritten, :remove(rng.choice(parts) else return))
  apply(edit rewritten, move("a/0", "{pick(edit rng, lists)}/0"))

  // Which edits may be refused is checked by sessions/both_sides_edit.tests.
  _ = devices.edit_old(:set([], rewritten)) catch Misfit(_) { return }
  devices.edit_old(:set([], before.older))
  expect secrets_in(before.newer).filter(secret => not secrets_in(devices.newer).has(secret)) == []
}

// Takes each of a card's fields one level down, to a place that's named like the others'.
fn sinking_steps(fields: [Str], is_wrapped: Bool) -> List<Step> {
  fields.flat_map(field => {
    if is_wrapped { return [wrap(field, blank: :missing)] }
    steps: List<Step> = [rename(field, "inner"), nest(["inner"], field)]
    steps
  })
}

test "each part of a value gets its own hidden data back, however alike the steps make them" {
  var steps: List<Step> = [hoist("a", "b"), hoist("a", "c")]
  depth = each(0..=2)
  for _ in 0..depth {
    steps.append(sinking_steps(["a", "b", "c"], each(true, false)))
  }

  steps.push(add("note").inside("*" + "/*".repeat(depth)))
  steps = steps.map(step => step.inside("*/*"))

  value = `{"id":1,"b":{"id":1},"c":{"id":1}}`
  var rng = random.new(0)
  start =
    with_secrets(edit rng, steps, Value.parse(`{"done":[],"todo":[{"a":` + value + `}]}`)).json()
  var devices = Devices.new(steps, start)
  devices.edit_old(each(remove("todo/0/a"), set("todo/0/a", value.replace("1", "2"))))

  // It's put back while its card is somewhere else.
  card = each("todo/0", "done/0")
  devices.edit_old(move("todo/0", card))
  devices.edit_old(set("{card}/a", value))
  devices.edit_old(move(card, "todo/0"))
  devices.expect_new(start, removals: 0)
}
