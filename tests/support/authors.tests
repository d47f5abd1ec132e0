// Makes up lenses and edits. They're drawn from the document at hand, so that most of them fit it.

import lenses { Edit, Lens, Location, Pair, Rule, Segment, Selector, Step, Value, apply, get }
import random { Rng }
import ../../core/generators { any_object, any_scalar, any_value, names, pick }
import ./documents { locations }

const new_names: List<Text> = ["p", "q", "r"]

pub type Author { rng: Rng, secrets_made: Int = 0 }

pub fn Author.new(seed: u64) -> Author { Author { rng: random.new(seed) } }

pub fn Author.flip(edit self) -> Bool { @rng.below(2) == 0 }

pub fn Author.document(edit self) -> Value { any_object(edit @rng, 4) }

// Returns up to six steps that an old document fits. Each applies to one of the `reach` objects
// that are nearest the top.
pub fn Author.steps(edit self, older: Value, reach: Int = 4) -> List<Step> {
  var steps = List<Step>(), document = older
  for _ in 0..10 {
    if steps.size == 6 { break }
    objects = locations(document).filter(location => get(document, location) is :object(_))

    // Steps that meet in the same few objects are the likeliest to go wrong.
    location = objects[min(@rng.below(objects.size), @rng.below(reach))]
    :object(fields) = get(document, location) else panic("it was chosen as an object")
    scope = location.map(segment => @selector(segment))
    step = Step { rule: @rule(fields.keys() + [pick(edit @rng, names)]), scope }
    document = Lens.new([step]).upgrade(document) catch _ { continue }
    steps.push(step)
  }

  steps
}

fn Author.selector(edit self, segment: Segment) -> Selector {
  match (segment, @rng.below(4)) {
    (:item(_), _) | (_, 0) => :every_child
    (:field(name), 1) => :fields([name, pick(edit @rng, names)])
    (:field(name), _) => :fields([name])
  }
}

fn Author.rule(edit self, present: [Text]) -> Rule {
  field = pick(edit @rng, present)
  fresh = pick(edit @rng, new_names + names)
  match @rng.below(11) {
    0 => :rename(field, fresh)
    1 => :add(fresh, none)
    2 => :add(fresh, any_value(edit @rng, 1))
    3 | 4 => :hoist(field, fresh)
    5 => :plunge(field, pick(edit @rng, present))
    6 => :wrap(field, :null)
    7 => :wrap(field, :missing)
    8 => :convert(field, [
      Pair { older: :null, newer: :null },
      Pair { older: :text("x"), newer: :text("y") },
      Pair { older: :text("y"), newer: Value.of_int(1) },
      Pair { older: Value.of_int(1), newer: :bool(true) },
      Pair { older: :text("y"), newer: :text("x") },
    ])

    // Some values pass through, and some are only listed for one side.
    9 => :convert_some(field, [
      Pair { older: :text("y"), newer: :bool(true) },
      Pair { older: :text("y"), newer: any_scalar(edit @rng) },
    ])
    else => :nest([field, pick(edit @rng, present)].first_items(1 + @rng.below(2)), fresh)
  }
}

// Only the new side writes secrets, which are texts that appear nowhere else when they're written.
pub fn Author.change(edit self, document: Value, writes_secrets: Bool) -> Edit {
  existing = pick(edit @rng, locations(document))
  match @rng.below(8) {
    0 | 1 => :set(@opening(document), @value(document, writes_secrets))
    2 => :set(existing, @value(document, writes_secrets))
    3 => :insert(@opening(document), @value(document, writes_secrets))
    4 => :remove(existing)
    5 => :move(existing, @opening(document))
    6 if existing.last() is :item(_) => {
      :move(existing, existing[..existing.size - 1] + [Segment.item(@rng.below(3))])
    }
    else => {
      // This is how a program rewrites a part that it has changed in several ways.
      var part = copy get(document, existing) else panic("it was chosen from the document")
      for _ in 0..3 {
        change = @change(part, writes_secrets)
        _ = apply(edit part, change) catch _ { continue }
      }

      :set(existing, part)
    }
  }
}

// A location in one of the document's containers, which may or may not hold a value.
fn Author.opening(edit self, document: Value) -> Location {
  containers =
    locations(document).filter(location => { get(document, location) is :list(_) | :object(_) })

  if containers.is_empty() { return [] }
  parent = pick(edit @rng, containers)
  last = if get(document, parent) is :list(items) {
    Segment.item(@rng.below(items.size + 1))
  } else {
    Segment.field(pick(edit @rng, new_names + names))
  }

  parent + [last]
}

fn Author.value(edit self, document: Value, writes_secrets: Bool) -> Value {
  match @rng.below(4) {
    0 | 1 if writes_secrets => {
      @secrets_made += 1
      :text("secret {@secrets_made}.")
    }
    0 | 1 => any_scalar(edit @rng)
    2 => any_value(edit @rng, 2)
    else => {
      location = pick(edit @rng, locations(document))
      copied = get(document, location) else panic("it was chosen from the document")
      if locations(copied).size < 15 { copied } else { any_value(edit @rng, 1) }
    }
  }
}
