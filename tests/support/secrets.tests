// A secret is a text that only the new side writes, and that appears nowhere else. So a test can
// tell where each has got to.

import lenses { Lens, Location, Removal, Rule, Step, Value, apply, at, get }
import random { Rng }
import ../models/hidden { follows }
import ./documents { locations }

// Returns an old document in the new shape, with something hidden wherever a step can hide it.
pub fn with_secrets(edit rng: Rng, steps: [Step], take document: Value) -> Value {
  for index, step in steps {
    document = Lens.new([step]).upgrade(document)
    var filled = copy document
    for object in locations(document) {
      if object.size == step.scope.size
          and follows(step.scope, object)
          and get(document, object) is :object(_) {
        secret = Value.text("secret {rng.below(1 << 50)}.")
        hide(edit filled, object, step.rule, secret)
      }
    }

    // A later step may need what was there.
    _ = Lens.new(copy steps[index + 1..]).upgrade(filled) catch _ { continue }
    document = filled
  }

  document
}

fn hide(edit document: Value, object: Location, rule: Rule, secret: Value) {
  match rule {
    :add(field, _) => apply(edit document, :set(object + at(field), secret))
    :nest(_, host) => apply(edit document, :set(object + at("{host}/extra"), secret))
    :wrap(field, _) => if get(document, object + at(field)) is :list([_, ..]) {
      apply(edit document, :insert(object + at("{field}/1"), secret))
    }
    :convert(field, pairs) => if get(document, object + at(field)) is some(value) {
      meaning = pairs.first_where(pair => pair.newer == value)?.older
      synonym = pairs.last_where(pair => pair.older == meaning) else panic("the value is listed")
      apply(edit document, :set(object + at(field), synonym.newer))
    }
    :convert_some(field, pairs) => {
      value = get(document, object + at(field)) else return
      if pairs.any(pair => pair.newer == value) {
        hide(edit document, object, :convert(field, pairs), secret)
      }
    }
    :rename(_, _) | :hoist(_, _) | :plunge(_, _) => {}
  }
}

pub fn secrets_in(document: Value) -> List<(Location, Text)> {
  locations(document).filter_map(location => match get(document, location) {
    :text(text) if text.starts_with("secret") => (location, copy text)
    else => none
  })
}

// All the hidden data that some removals hold, as one text.
pub fn remembered(removals: [Removal]) -> Text {
  var text = ""
  for removal in removals {
    for piece in removal.hidden { text.add(piece.value.json()) }
    text.add(remembered(removal.inside))
  }

  text
}
