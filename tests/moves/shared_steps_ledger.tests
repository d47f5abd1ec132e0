// Drags cards among lists that each have some of the steps, in any order, and keeps a ledger of the
// hidden data that each card should have and has left behind. It's written from README.md.

import lenses { Lens, Location, Rule, Step, Value }
import lenses { add, at, convert, hoist, nest, plunge, rename, wrap }
import random
import ../../core/generators { pick }
import ../models/hidden { hidden_data }
import ../support/boards { cards_in, lists, scattered }
import ../support/devices { Devices, single_edit_ways }
import ../support/documents { value_at }
import ../support/secrets { with_secrets }

fn card(id: Int) -> Text {
  `{"id":#,"t":"A","owner":"Ann","on":true,"st":"wip","tag":"x","due":5,"boss":{"desk":{}},"pen":{},"subs":[{"id":#0},{}]}`.replace(
    "#",
    "{id}",
  )
}

// Each applies to the same part of a card, whichever of the others come first.
fn card_steps() -> List<Step> {
  [
    add("priority", :text("normal")),
    add("note"),
    add("note").inside("subs|tasks/*"),
    add("email").inside("boss"),
    wrap("owner", blank: :null),
    convert("on", [(:bool(true), :text("yes")), (:bool(true), :text("always"))]),
    convert(
      "st",
      [(:text("wip"), :text("doing")), (:text("wip"), :text("review"))],
      pass_others: true,
    ),
    convert("tag", [(:text(""), :null)], pass_others: true),
    nest(["due"], "dates"),
    rename("subs", "tasks"),
    rename("id", "key"),
    hoist("boss", "desk"),
    plunge("pen", "boss"),
  ]
}

// Hidden data that a newly created card wouldn't have. Its owner's location starts at the card.
type Secret { owner: Location, rule: Rule, value: Value }

fn secrets_of(lens: Lens, newer: Value, place: Location) -> List<Secret> {
  fresh = hidden_data(lens.steps, lens.upgrade(lens.old_view(newer)))
  hidden_data(lens.steps, newer)
    .filter(hidden => hidden.owner.first_items(2) == place and not fresh.has(hidden))
    .map(hidden => {
      Secret { owner: hidden.owner[2..], rule: lens.steps[hidden.step()].rule, value: hidden.value }
    })
}

fn Secret.has_rival_in(self, others: [Secret]) -> Bool {
  others.any(other => other.owner == @owner and other.rule == @rule)
}

test "a card takes what shared steps hide, and finds the rest when it returns" (seed: u64) {
  set_time_limit(120s)
  var rng = random.new(seed)
  var steps = card_steps().flat_map(step => scattered(edit rng, step))
  rng.shuffle(edit steps)
  steps.truncate(2 + rng.below(steps.size))

  older = Value.parse("\{\"a\":[{card(1)}],\"b\":[{card(2)}],\"c\":[],\"d\":[]\}")
  var devices = Devices.new(steps, with_secrets(edit rng, steps, older).json())
  var left = Map<(Text, Location), List<Secret>>()
  for _ in 0..8 {
    origin = pick(edit rng, cards_in(devices.older))
    destination = at("{pick(edit rng, lists)}/0")
    if origin[0] == destination[0] { continue }

    look = value_at(devices.older, origin).json()
    had = secrets_of(devices.lens, devices.newer, origin)
    devices.edit_old_as(pick(edit rng, single_edit_ways), :move(origin, destination))

    filled = with_secrets(edit rng, steps, devices.older)
    possible = secrets_of(devices.lens, filled, destination)
    brought = had.filter(secret => secret.has_rival_in(possible))
    waiting = left.swap_remove((look, copy destination[..1])) else []
    left[(look, copy origin[..1])] = had.filter(secret => not brought.has(secret))

    expected = brought + waiting.filter(secret => not secret.has_rival_in(brought))
    found = secrets_of(devices.lens, devices.newer, destination)
    expect expected.filter(secret => not found.has(secret)) == []
    expect found.size == expected.size
    expect devices.translator.removals().size == left.count((_, secrets) => not secrets.is_empty())

    match rng.below(4) {
      0 => devices.edit_new(:set([], filled))
      1 => devices.edit_new(:set([], devices.lens.upgrade(devices.older)))
      else => devices.restart()
    }
  }
}
