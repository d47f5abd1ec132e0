// Translates one edit across one step.

part specs/effects

import ./diffs { diff_fields, differ_in }
import ./edits { Edit, Location, Segment, apply, before_removal, get }
import ./rules { Direction }
import ./specs/contents { Change, Data, data_of, data_or_absent, is_below, is_unshifted, object_of }
import ./specs/contents { rewrites, write_below }
import ./specs/routing { can_readdress, hides, is_without_host }
import ./specs/scoping { follows, is_reached }
import ./specs/views { agree_across, is_named, is_view }
import ./steps { Lens, Misfit, Step }
import ./values { Fields, Value }

// One step of a lens, with the document as it is on each side of it. Edits go from source to
// target.
pub data Crossing {
  lens: read Lens,
  step: Size,
  direction: Direction,
  source: read Value,
  target: read Value,
} where step < lens.steps.size

// What the step does to the value at a location.
type Effect =
  // The value is the same in the target, at this location.
  | unchanged(Location)
  // The value keeps its location, but the step may apply to it or to objects inside it.
  | reshaped
  | hidden
  // The value is part of what the rule works out, for the object at this location.
  | recomputed(Location)

// A move's destination is read after its removal, so `present` is the way to it until then.
fn Crossing.effect_at(self, location: [Segment], present: [Segment]) -> Effect {
  claim @sides().allow(result, location, @sides().newer().at(@sides().holder(present)))

  step = @lens.steps[@step]
  depth = step.scope.size
  if not step.agrees_with(location) { return :unchanged(location) }
  if location.size <= depth { return :reshaped }

  // If there's no object there, the rule doesn't apply.
  newer = if @direction is :forward { @target } else { @source }
  object = get(newer, present[..depth]) else return :unchanged(location)
  :object(fields) = object else return :unchanged(location)

  proof contents.data_of_parts(object)
  match step.rule.route(@direction, location[depth..], step.rule.lacks_host(fields.value)) {
    :to(rest) => :unchanged(location[..depth] + rest)
    :hidden => :hidden
    :recompute => :recomputed(location[..depth])
  }
}

// Translates an edit that has been applied to the source, which held `before`, and not yet to the
// target.
pub fn Crossing.translate(self, change: Edit, before: ProofOnly<Data>) -> List<Edit> fails Misfit {
  spec sides = Sides { ..@sides(), source: before }
  proved require before.after(change) == data_of(@source)
  claim if succeeds and sides.agree() {
    sides.would_agree(data_of(@source), sides.target.after_all(result))
  }

  claim if succeeds {
    result.size <= 1 or @direction is :backward or write_below(result, sides.step.scope.size)
  }

  // An edit of what the step hides is accepted, and goes no further.
  claim if @direction is :backward
      and change is :set(location, _) | :insert(location, _) | :remove(location)
      and @sides().hide(location) {
    succeeds and result.is_empty()
  }

  (:set(location, _) | :insert(location, _) | :remove(location)) = change else {
    panic("a move is translated whole by translate_move, or else split in two")
  }

  effect = @effect_at(location, location)
  translated: List<Edit> = match effect {
    :unchanged(there) => [
      match change {
        :set(_, value) => :set(there, value)
        :insert(_, value) => :insert(there, value)
        else => :remove(there)
      },
    ]
    :reshaped => [
      match change {
        :set(_, value) => :set(location, @lens.cross(@step, @direction, location, value))
        :insert(_, value) => :insert(location, @lens.cross(@step, @direction, location, value))
        else => change
      },
    ]
    :hidden => []
    :recomputed(object) => @recompute(object, change)
  }

  proof if sides.agree() {
    action = action_of(change)
    effect_was_the_same(sides, data_of(@source), effect, location, action)
    if effect is :unchanged(there) { change_is_readdressed(sides, location, there, action) }
    if effect is :reshaped {
      change_is_reshaped(sides, location, action, action_of(translated[0]))
    }

    if effect is :hidden { change_is_hidden(sides, location, action) }
    if effect is :recomputed(object) {
      change_is_recomputed(
        sides,
        data_of(@source),
        location,
        action,
        object,
        sides.target.after_all(translated) else :null,
      )
    }
  }

  translated
}

// Translates a move that hasn't been applied yet. Returns none if the value would have another
// shape where it lands, so that the move has to be split into a removal and an insertion.
pub fn Crossing.translate_move(self, origin: Location, destination: Location) -> List<Edit>? {
  claim if result is some(changes)
      and @sides().agree()
      and @sides().source.moved(origin, destination) is some(now) {
    @sides().would_agree(now, @sides().target.after_all(changes))
  }

  present = try before_removal(destination, origin)
  leaving = @effect_at(origin, origin)
  arriving = @effect_at(destination, present)
  proof if @sides().agree() and are_alike(leaving, arriving, origin, destination) {
    move_is_translated(@sides(), origin, leaving, destination, arriving, @sides().holder(present))
  }

  match (leaving, arriving) {
    (:unchanged(here), :unchanged(there)) => [Edit.move(here, there)]
    (:reshaped, :reshaped) if origin.size == destination.size => [Edit.move(origin, destination)]
    (:hidden, :hidden) => List<Edit>()
    else => none
  }
}

// Returns the edits that bring the rule's fields in the target up to date.
fn Crossing.recompute(self, object: Location, change: Edit) -> List<Edit> fails Misfit {
  claim if succeeds {
    data_of(@target).after_all(result) is some(now) and @sides().are_updated_by(now, object)
  }

  claim if succeeds and @direction is :forward { write_below(result, object.size) }

  names = @lens.steps[@step].rule.names()
  current = some_fields(@target, object, names)
  given = some_fields(@source, object, names)
  spec edited = given
  wanted = @lens.cross_object(@step, @direction, object, given, current)

  spec start = data_of(@target).at(object)
  spec goal = start.with_fields(names, object_of(wanted))
  proof contents.fields_of_object(edited)
  proof contents.fields_of_object(wanted)
  proof named_fields_are_enough(@sides(), object, names, object_of(edited), object_of(wanted))
  changes = match @direction {
    :forward => @update(object, change, current, wanted, proof_only(start), proof_only(goal))
    :backward => overwrite(object, names, current, wanted, proof_only(start), proof_only(goal))
  }

  proof contents.rewrite_applies(data_of(@target), changes, object, goal)
  changes
}

// Going backward, whole values are better, since small edits could cancel out in the old view.
fn overwrite(
  object: Location,
  names: [Text],
  current: Fields,
  wanted: Fields,
  start: ProofOnly<Data>,
  goal: ProofOnly<Data>,
) -> List<Edit> {
  proved require differ_in(start, goal, current, wanted)
  proved require every name: Text { names.has(name) or start.field(name) == goal.field(name) }
  proved require names.all_distinct(name => name)
  claim rewrites(result, object, start, goal)

  var changes = List<Edit>()
  spec var now: Data = start
  proof contents.advance_by_nothing([], object, start)
  for index, name in names {
    invariant now is :object(_) and rewrites(changes, object, start, now)
    invariant every other: Text {
      now.field(other)
        == if names[..index].has(other) { goal.field(other) } else { start.field(other) }
    }

    location = object + [Segment.field(name)]
    change = match (current.get(name), wanted.get(name)) {
      (none, none) => continue
      (some(was), some(value)) if was.is_same_as(value) => continue
      (_, some(value)) => Edit.set(location, value)
      (some(_), none) => :remove(location)
    }

    proof contents.rewrite_goes_on(
      changes,
      change,
      object,
      start,
      now,
      [Segment.field(name)],
      action_of(change),
    )
    spec now = now.with_field(name, goal.field(name))
    changes.push(change)
  }

  proof contents.same_fields_are_equal(now, goal)
  changes
}

// Returns forward edits that turn `current`, at `object`, into `wanted`. A later step takes a whole
// value for a new one, without the last one's hidden data. So what `change` sets is set whole,
// however much it looks like the last, and nothing else is.
fn Crossing.update(
  self,
  object: Location,
  change: Edit,
  take current: Fields,
  wanted: Fields,
  start: ProofOnly<Data>,
  goal: ProofOnly<Data>,
) -> List<Edit> {
  proved require differ_in(start, goal, current, wanted)
  claim rewrites(result, object, start, goal) and write_below(result, object.size)

  rule = @lens.steps[@step].rule
  var changes = List<Edit>()
  spec var whole: Data = start
  proof contents.advance_by_nothing([], object, start)
  if change is :set(location, _) {
    for field in rule.new_places(location[object.size..]) {
      invariant differ_in(whole, goal, current, wanted)
      invariant rewrites(changes, object, start, whole) and write_below(changes, object.size)

      place = if rule is :wrap(_, _) { field + [Segment.item(0)] } else { field }
      [:field(name), ..] = place else continue
      if edit current.get(name) is some(ours) and wanted.get(name) is some(theirs) {
        now = renew(edit ours, theirs, place[1..]) else continue
        renewal = Edit.set(object + place, now)
        proof contents.rewrite_goes_on(
          changes,
          renewal,
          object,
          start,
          whole,
          place,
          action_of(renewal),
        )
        spec whole = whole.with_field(name, data_of(ours))
        changes.push(renewal)
      }
    }
  }

  rest = diff_fields(object, current, wanted, @lens.ids(), proof_only(whole), goal)
  proof contents.rewrites_are_joined(changes, rest, object, start, whole, goal)
  changes + rest
}

// If a diff might take what two values have at a location for the same, copies it over and returns
// it.
fn renew(edit current: Value, wanted: Value, location: [Segment]) -> Value? {
  claim match result {
    some(now) => data_of(old current).changed(location, :set(data_of(now))) == data_of(current)
    none => data_of(current) == data_of(old current)
  }

  now = try get(wanted, location)
  if not look_alike(try get(current, location), now) { return none }

  _ = apply(edit current, :set(location, now)) catch _ { panic("a value was just found there") }
  now
}

// Whether a diff might take one value for the other.
fn look_alike(first: Value, second: Value) -> Bool {
  (first, second) is (:object(_), :object(_)) | (:list(_), :list(_)) or first == second
}

fn some_fields(document: Value, object: Location, names: [Text]) -> Fields {
  claim data_of(document).at(object) is :object(_)
  claim every name: Text {
    data_or_absent(result.get(name))
      == if names.has(name) { data_of(document).at(object).field(name) } else { :absent }
  }

  found = get(document, object)
  :object(fields) = found else panic("a step's objects exist on both of its sides")
  proof if found is some(value) { contents.data_of_parts(value) }
  var chosen = Fields()
  for index, name in names {
    invariant every other: Text {
      identical(chosen.get(other), if names[..index].has(other) { fields.get(other) } else { none })
    }

    if fields.get(name) is some(value) { chosen[name] = value }
  }

  chosen
}
