// Drags a card between `todo`, which only has shared steps, and `done`, whose own steps apply to
// what those hide. So the own steps alone say whether the card fits, and what it should still hold.

import lenses { Edit, Lens, Misfit, Step, Value }
import lenses { add, apply, at, convert, nest, plunge, rename, wrap }
import random { Rng }
import ../../core/generators { pick }
import ../models/old_view { model_view }
import ../support/devices { Devices, Way, insert, move, remove, set }
import ../support/secrets { with_secrets }

// Each has a shared step, and one that `done` may have after it.
fn step_pairs() -> List<(Step, Step)> {
  ranks: List<(Value, Value)> = [
    (:text("normal"), Value.of_int(1)),
    (:text("high"), Value.of_int(2)),
  ]
  [
    (add("priority", :text("normal")), convert("priority", ranks)),
    (nest(["t"], "m"), add("by").inside("m")),
    (wrap("owner", blank: :null), add("signed").inside("owner/*")),
    (add("notes"), rename("a", "b").inside("notes")),
    (add("desk"), plunge("pen", "tray").inside("desk")),
    (add("tag"), wrap("tag", blank: :null)),
  ]
}

// Returns all the steps, in any order that keeps each pair's, and then just those of `done`.
fn any_steps(edit rng: Rng) -> (List<Step>, List<Step>) {
  var own: List<Step> = [add("closedBy").inside("done/*")]
  var steps = copy own
  for (common, later) in step_pairs() {
    index = rng.below(steps.size + 1)
    steps.insert(index, common.inside("*/*"))
    if rng.below(3) == 0 { continue }
    own.push(later.inside("done/*"))
    steps.insert(index + 1 + rng.below(steps.size - index), later.inside("done/*"))
  }

  (steps, own)
}

fn hidden_edits() -> List<Edit> {
  [
    set("todo/0/priority", `"urgent"`),
    set("todo/0/priority", `"high"`),
    set("todo/0/priority", `"normal"`),
    set("todo/0/m/by", "1"),
    set("todo/0/m/x", "2"),
    insert("todo/0/owner/1", `{"signed":3}`),
    insert("todo/0/owner/1", `{"name":4}`),
    set("todo/0/notes", `{"a":5}`),
    set("todo/0/notes", `{"b":6}`),
    set("todo/0/desk", `{"pen":7}`),
    set("todo/0/desk", `{"pen":8,"tray":{}}`),
    set("todo/0/tag", "9"),
    remove("todo/0/tag"),
  ]
}

test "a drag keeps all that goes along, and is refused just if that doesn't fit" (seed: u64) {
  set_time_limit(120s)
  var rng = random.new(seed)
  (steps, own) = any_steps(edit rng)
  older = Value.parse(`{"todo":[],"done":[{"id":1,"t":"A","owner":{}}]}`)
  var devices = Devices.new(steps, with_secrets(edit rng, steps, older).json())
  devices.drag(pick(edit rng, Way.all), at("done/0"), at("todo/0"))
  for _ in 0..4 {
    _ = devices.edit_new(pick(edit rng, hidden_edits())) catch _ { continue }
    var brought = copy devices.newer
    apply(edit brought, move("todo/0", "done/0"))
    for way in Way.all {
      var trial = copy devices
      _ = Lens.new(own).upgrade(brought) catch _ {
        expect trial.drag(way, at("todo/0"), at("done/0")) fails Misfit { .. }
        trial.expect_unchanged(devices)
        continue
      }

      trial.drag(way, at("todo/0"), at("done/0"))
      expect model_view(own, trial.newer) == brought
    }
  }
}
