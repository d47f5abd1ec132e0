// The new side changes the hidden people on a card while it's out of `done`, where they have
// signed. Whatever the steps do to their ids, it has to end as it does without those steps.

import lenses { Edit, Lens, Step, Value }
import lenses { add, at, convert, get, hoist, nest, plunge, rename, wrap }
import random { Rng }
import ../../core/generators { pick }
import ../support/devices { Devices, Way, insert, move, remove, set }
import ../support/documents { locations }

// Each list of steps applies to a person.
fn disguises() -> List<List<Step>> {
  [
    [rename("id", "key")],
    [rename("id", "key"), rename("name", "id")],
    [nest(["id"], "meta")],
    [plunge("id", "desk")],
    [plunge("id", "desk"), rename("id", "key").inside("desk"), hoist("desk", "key")],
    [wrap("id", blank: :null), rename("id", "keys")],
    [rename("id", "key"), convert("key", [(Value.of_int(2), :text("two"))], pass_others: true)],
  ]
}

fn person(id: Int, other_fields: Str = "") -> Text {
  "\{\"id\":{id},\"name\":\"A\",\"desk\":\{\}{other_fields}\}"
}

// Each signature is its signer's id.
fn signed_board() -> Text {
  var board = `{"todo":[],"done":[{"id":0,"owner":[#1,#2,#3],"by":#4,"aides":[#5,#6]}]}`
  for id in 1..=6 {
    board = board.replace("#{id}", person(id, ",\"signed\":{id}"))
  }

  board
}

fn any_change(edit rng: Rng, newcomer: Text) -> Edit {
  item = pick(edit rng, ["owner/1", "owner/2", "aides/0", "aides/1"])
  place = if rng.below(3) == 0 { "todo/0/by" } else { "todo/0/{item}" }
  match rng.below(6) {
    0 => insert(place, newcomer)
    1 => remove(place)
    2 => set(place, newcomer)
    3 => move("todo/0/{item}", "todo/0/{item.cut('/').0}/1")
    else => set("{place}/name", `"B"`)
  }
}

// Returns the steps that hide a field's people, disguise them and let them sign, in some order.
fn any_order(edit rng: Rng, hider: Step, people: Str, disguise: [Step]) -> List<Step> {
  var steps = disguise.map(step => step.inside("*/*/{people}"))
  early = if hider.rule is :wrap(_, _) { rng.below(steps.size + 1) } else { 0 }
  for index in 0..early { steps[index] = disguise[index].inside("*/*/owner") }
  steps.insert(early, hider.inside("*/*"))
  steps.insert(early + 1 + rng.below(steps.size - early), add("signed").inside("done/*/{people}"))
  steps
}

test "a signature only comes back to its signer, whatever the steps do to ids" (seed: u64) {
  var rng = random.new(seed), plain_steps = List<Step>(), steps = List<Step>(), masks = List<Step>()
  hiders = [(wrap("owner", blank: :null), "owner/*"), (add("by"), "by"), (add("aides"), "aides/*")]
  for (hider, people) in hiders {
    disguise = pick(edit rng, disguises())
    plain_steps.append(any_order(edit rng, hider, people, []))
    steps.append(any_order(edit rng, hider, people, disguise))
    masks.append(disguise.map(step => step.inside("*/*/{people}")))
  }

  mask = Lens.new(masks)
  var plain = Devices.new(plain_steps, signed_board())
  var disguised = Devices.new(steps, mask.upgrade(plain.newer).json())
  plain.drag(:itself, at("done/0"), at("todo/0"))
  disguised.drag(pick(edit rng, Way.all), at("done/0"), at("todo/0"))
  for serial in 0..rng.below(4) {
    _ = plain.edit_new(any_change(edit rng, person(10 + serial))) catch _ { continue }
    disguised.edit_new(:set([], mask.upgrade(plain.newer)))
  }

  plain.drag(:itself, at("todo/0"), at("done/0"))
  disguised.drag(pick(edit rng, Way.all), at("todo/0"), at("done/0"))
  disguised.expect_new(mask.upgrade(plain.newer).json(), plain.translator.removals().size)

  unmasked = mask.old_view(disguised.newer)
  for place in locations(unmasked) {
    if get(unmasked, place + at("signed")) is some(signature) {
      expect get(unmasked, place + at("id")) == signature
    }
  }
}
