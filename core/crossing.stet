// Translates one edit across one step.

part specs/effects

import ./diffs { diff }
import ./edits { Edit, Location, Segment, apply, before_removal, get }
import ./rules { Direction }
import ./specs/contents { Change, Data, data_of, is_below, is_unshifted }
import ./specs/routing { can_readdress, hides, is_without_host }
import ./specs/scoping { follows, is_reached }
import ./specs/views { agree_across, is_named, is_view }
import ./steps { Lens, Misfit, Step }
import ./values { Fields, Value }

// One step of a lens, with the document as it is on each side of it. Edits go from source to
// target.
pub data Crossing {
  lens: read Lens,
  step: Size,
  direction: Direction,
  source: read Value,
  target: read Value,
} where step < lens.steps.size

// What the step does to the value at a location.
type Effect =
  // The value is the same in the target, at this location.
  | unchanged(Location)
  // The value keeps its location, but the step may apply to it or to objects inside it.
  | reshaped
  | hidden
  // The value is part of what the rule works out, for the object at this location.
  | recomputed(Location)

// A move's destination is read after its removal, so `present` is the way to it until then.
fn Crossing.effect_at(self, location: [Segment], present: [Segment]) -> Effect {
  claim @sides().allow(result, location, @sides().newer().at(@sides().holder(present)))

  step = @lens.steps[@step]
  depth = step.scope.size
  if not step.agrees_with(location) { return :unchanged(location) }
  if location.size <= depth { return :reshaped }

  // If there's no object there, the rule doesn't apply.
  newer = if @direction is :forward { @target } else { @source }
  object = get(newer, present[..depth]) else return :unchanged(location)
  :object(fields) = object else return :unchanged(location)

  proof contents.data_of_parts(object)
  match step.rule.route(@direction, location[depth..], step.rule.lacks_host(fields.value)) {
    :to(rest) => :unchanged(location[..depth] + rest)
    :hidden => :hidden
    :recompute => :recomputed(location[..depth])
  }
}

// Translates an edit that has been applied to the source, and not yet to the target.
pub fn Crossing.translate(self, change: Edit) -> List<Edit> fails Misfit {
  (:set(location, _) | :insert(location, _) | :remove(location)) = change else {
    panic("a move is translated whole by translate_move, or else split in two")
  }

  match @effect_at(location, location) {
    :unchanged(there) => [
      match change {
        :set(_, value) => :set(there, value)
        :insert(_, value) => :insert(there, value)
        else => :remove(there)
      },
    ]
    :reshaped => [
      match change {
        :set(_, value) => :set(location, @lens.cross(@step, @direction, location, value))
        :insert(_, value) => :insert(location, @lens.cross(@step, @direction, location, value))
        else => change
      },
    ]
    :hidden => []
    :recomputed(object) => @recompute(object, change)
  }
}

// Translates a move that hasn't been applied yet. Returns none if the value would have another
// shape where it lands, so that the move has to be split into a removal and an insertion.
pub fn Crossing.translate_move(self, origin: Location, destination: Location) -> List<Edit>? {
  claim if result is some(changes)
      and @sides().agree()
      and @sides().source.moved(origin, destination) is some(now) {
    @sides().would_agree(now, @sides().target.after_all(changes))
  }

  present = try before_removal(destination, origin)
  leaving = @effect_at(origin, origin)
  arriving = @effect_at(destination, present)
  proof if @sides().agree() and are_alike(leaving, arriving, origin, destination) {
    move_is_translated(@sides(), origin, leaving, destination, arriving, @sides().holder(present))
  }

  match (leaving, arriving) {
    (:unchanged(here), :unchanged(there)) => [Edit.move(here, there)]
    (:reshaped, :reshaped) if origin.size == destination.size => [Edit.move(origin, destination)]
    (:hidden, :hidden) => List<Edit>()
    else => none
  }
}

// Returns the edits that bring the rule's fields in the target up to date.
fn Crossing.recompute(self, object: Location, change: Edit) -> List<Edit> fails Misfit {
  names = @lens.steps[@step].rule.names()
  current = some_fields(@target, object, names)
  wanted =
    @lens.cross_object(@step, @direction, object, some_fields(@source, object, names), current)

  match @direction {
    :forward => @update(object, change, Value.of_fields(current), Value.of_fields(wanted))

    // Here whole values are better, since small edits could cancel out in the old view.
    :backward => names.filter(name => wanted.get(name) != current.get(name)).map(name => {
      location = object + [Segment.field(name)]
      if wanted.get(name) is some(value) { Edit.set(location, value) } else { :remove(location) }
    })
  }
}

// Returns forward edits that turn `current`, at `object`, into `wanted`. A later step takes a whole
// value for a new one, without the last one's hidden data. So what `change` sets is set whole,
// however much it looks like the last, and nothing else is.
fn Crossing.update(
  self,
  object: Location,
  change: Edit,
  take current: Value,
  wanted: Value,
) -> List<Edit> {
  rule = @lens.steps[@step].rule
  var changes = List<Edit>()
  if change is :set(location, _) {
    for field in rule.new_places(location[object.size..]) {
      place = if rule is :wrap(_, _) { field + [Segment.item(0)] } else { field }
      if get(wanted, place) is some(now)
          and get(current, place) is some(was)
          and look_alike(was, now) {
        changes.push(:set(object + place, now))
        _ = apply(edit current, :set(place, now)) catch _ { panic("a value was just found there") }
      }
    }
  }

  changes + diff(object, current, wanted, @lens.id_field)
}

// Whether a diff might take one value for the other.
fn look_alike(first: Value, second: Value) -> Bool {
  (first, second) is (:object(_), :object(_)) | (:list(_), :list(_)) or first == second
}

fn some_fields(document: Value, object: Location, names: [Text]) -> Fields {
  :object(fields) = get(document, object) else panic("a step's objects exist on both of its sides")
  var chosen = Fields()
  for name in names {
    if fields.get(name) is some(value) { chosen[name] = value }
  }

  chosen
}
