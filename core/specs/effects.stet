// The terms and lemmas in the proof that a translated edit keeps the two sides of a step together.

part of crossing

// A step, with what the document holds on each side of it.
pub spec data Sides { step: Step, direction: Direction, source: Data, target: Data }

pub spec fn Crossing.sides(self) -> Sides {
  Sides {
    step: @lens.steps[@step],
    direction: @direction,
    source: data_of(@source),
    target: data_of(@target),
  }
}

pub spec fn Sides.agree(self) -> Bool {
  @step.rule.is_reversible() and is_view(@step.rule, @step.scope, @newer(), @older())
}

// Whether the two sides would be in step if they held these.
pub spec fn Sides.would_agree(self, source: Data, target: Data?) -> Bool {
  target is some(now) and Sides { ..self, source, target: now }.agree()
}

spec fn Sides.newer(self) -> Data {
  if @direction is :forward { @target } else { @source }
}

spec fn Sides.older(self) -> Data {
  if @direction is :forward { @source } else { @target }
}

// The way to the step's object that a location may be inside.
spec fn Sides.holder(self, location: [Segment]) -> [Segment] {
  location[..min(location.size, @step.scope.size)]
}

// Whether this is an effect that the step has at a location, whose holder has `object` in the new
// shape.
spec fn Sides.allow(self, effect: Effect, location: [Segment], object: Data) -> Bool {
  depth = @step.scope.size
  if is_reached(@step.scope, location) { return effect is :reshaped }
  if not follows(@step.scope, location) or object is not :object(_) {
    return effect is :unchanged(there) and there == location
  }

  match effect {
    :unchanged(there) => is_below(there, location[..depth])
      and can_readdress(
        @step.rule,
        @direction,
        location[depth..],
        there[depth..],
        is_without_host(@step.rule, object),
      )
    :reshaped => false
    :hidden => @direction is :backward and hides(@step.rule, location[depth..])
    :recomputed(holder) =>
      holder == location[..depth] and location[depth] is :field(name) and is_named(@step.rule, name)
  }
}

spec fn Sides.have(self, effect: Effect, location: [Segment]) -> Bool {
  @agree() and @allow(effect, location, @newer().at(@holder(location)))
}

proof fn change_is_readdressed(sides: Sides, here: [Segment], there: Location, action: Change) {
  require sides.have(:unchanged(there), here)

  claim sides.source.at(here) == sides.target.at(there)
  claim if sides.source.changed(here, action) is some(now) {
    sides.would_agree(now, sides.target.changed(there, action))
  }

  Step { rule, scope } = sides.step
  holder = sides.holder(here)
  if not follows(scope, here) or sides.newer().at(holder) is not :object(_) {
    scoping.change_outside_objects(rule, scope, sides.newer(), sides.older(), here, action)
    return
  }

  ours = here[scope.size..]
  theirs = there[scope.size..]
  change_is_inside(sides.source, here, scope.size, action)
  change_is_inside(sides.target, there, scope.size, action)
  parts_agree(
    sides,
    holder,
    sides.source.at(holder).changed(ours, action) else :null,
    sides.target.at(holder).changed(theirs, action) else :null,
  )

  (newer, older) = (sides.newer().at(holder), sides.older().at(holder))
  if sides.direction is :forward {
    routing.corresponding_changes_are_shown(rule, newer, older, theirs, ours, action)
  } else {
    routing.corresponding_changes_are_shown(rule, newer, older, ours, theirs, action)
  }
}

proof fn change_is_hidden(sides: Sides, here: [Segment], action: Change) {
  require sides.have(:hidden, here)

  claim if sides.source.changed(here, action) is some(now) { sides.would_agree(now, sides.target) }

  holder = sides.holder(here)
  (newer, older) = (sides.source.at(holder), sides.target.at(holder))
  change_is_inside(sides.source, here, holder.size, action)
  parts_agree(sides, holder, newer.changed(here[holder.size..], action) else :null, older)
  routing.hidden_changes_are_not_shown(sides.step.rule, newer, older, here[holder.size..], action)
  contents.part_is_put_back(sides.target, holder, older, older)
}

proof fn change_is_reshaped(sides: Sides, here: [Segment], ours: Change, theirs: Change) {
  require sides.agree(), is_reached(sides.step.scope, here)
  require match (ours, theirs) {
    (:set(value), :set(crossed)) | (:insert(value), :insert(crossed)) =>
      agree_across(sides.step, sides.direction, here.size, value, crossed)
    else => ours is :remove and theirs is :remove
  }

  claim if sides.source.changed(here, ours) is some(now) {
    sides.would_agree(now, sides.target.changed(here, theirs))
  }

  Step { rule, scope } = sides.step
  (newer, older) = if sides.direction is :forward { (theirs, ours) } else { (ours, theirs) }
  scoping.change_above_objects(rule, scope, sides.newer(), sides.older(), here, newer, older)
}

proof fn parts_agree(sides: Sides, location: [Segment], ours: Data, theirs: Data) {
  require sides.agree(), is_reached(sides.step.scope, location)

  claim agree_across(
    sides.step,
    sides.direction,
    location.size,
    sides.source.at(location),
    sides.target.at(location),
  )
  claim if agree_across(sides.step, sides.direction, location.size, ours, theirs) {
    sides.would_agree(
      sides.source.with_part(location, ours),
      sides.target.with_part(location, theirs),
    )
  }

  Step { rule, scope } = sides.step
  (newer, older) = if sides.direction is :forward { (theirs, ours) } else { (ours, theirs) }
  scoping.parts_are_views(rule, scope, sides.newer(), sides.older(), location, newer, older)
}

proof fn change_is_inside(document: Data, location: [Segment], depth: Int, action: Change) {
  require 0 <= depth < location.size

  spec holder = document.at(location[..depth])
  claim document.at(location) == holder.at(location[depth..])
  claim match holder.changed(location[depth..], action) {
    some(part) => document.changed(location, action) is some(now)
      and now == document.with_part(location[..depth], part)
      and now.at(location[..depth]) == part
      and (part is :object(_)) == (holder is :object(_))
      and every name: Text {
        location[depth] == Segment.field(name) or part.field(name) == holder.field(name)
      }
    none => document.changed(location, action) is none
  }
}

spec fn Effect.place(self, here: [Segment]) -> [Segment] {
  if self is :unchanged(there) { there } else { here }
}

// The effect at a move's destination may be worked out before its removal.
proof fn effect_will_be_the_same(
  sides: Sides,
  halfway: Sides,
  origin: [Segment],
  leaving: Effect,
  destination: [Segment],
  arriving: Effect,
  holder: [Segment],
) {
  spec removed = if sides.direction is :forward { leaving.place(origin) } else { origin }

  require sides.have(leaving, origin), leaving is not :recomputed(_), not origin.is_empty()
  require identical(halfway.step, sides.step), halfway.direction == sides.direction, halfway.agree()
  require sides.newer().changed(removed, :remove) == halfway.newer()
  require halfway.source.changed(destination, :insert(sides.source.at(origin))) is not none
  require is_unshifted(holder, sides.holder(destination), origin)
  require sides.allow(arriving, destination, sides.newer().at(holder))

  claim halfway.have(arriving, destination)

  depth = sides.step.scope.size
  if destination.size <= depth or not follows(sides.step.scope, destination) { return }

  prove is_unshifted(holder, destination[..depth], removed)
  change_is_inside(halfway.source, destination, depth, :insert(sides.source.at(origin)))
  parts_agree(halfway, destination[..depth], :null, :null)
  (was, now) = (sides.newer().at(holder), halfway.newer().at(destination[..depth]))
  if is_below(removed, destination[..depth]) {
    prove holder == destination[..depth] and origin[..depth] == holder
    prove follows(sides.step.scope, origin)
    change_is_inside(sides.newer(), removed, depth, :remove)
    unfold was.changed(removed[depth..], :remove) 2
    prove is_without_host(sides.step.rule, was) == is_without_host(sides.step.rule, now)
  } else {
    contents.removal_only_shifts(sides.newer(), removed, destination[..depth], holder)
    prove was == now
  }
}

// Whether a move with these effects at its ends can cross a step in one piece.
spec fn are_alike(
  leaving: Effect,
  arriving: Effect,
  origin: [Segment],
  destination: [Segment],
) -> Bool {
  (leaving, arriving) is (:unchanged(_), :unchanged(_)) | (:hidden, :hidden)
    or (leaving is :reshaped and arriving is :reshaped and origin.size == destination.size)
}

proof fn move_is_translated(
  sides: Sides,
  origin: [Segment],
  leaving: Effect,
  destination: [Segment],
  arriving: Effect,
  holder: [Segment],
) {
  require sides.have(leaving, origin), are_alike(leaving, arriving, origin, destination)
  require is_unshifted(holder, sides.holder(destination), origin)
  require sides.allow(arriving, destination, sides.newer().at(holder))

  claim if sides.source.moved(origin, destination) is some(now) {
    sides.would_agree(
      now,
      if leaving is :hidden {
        some(sides.target)
      } else {
        sides.target.moved(leaving.place(origin), arriving.place(destination))
      },
    )
  }

  if sides.source.moved(origin, destination) is none { return }
  if leaving is :unchanged(here) { change_is_readdressed(sides, origin, here, :remove) }
  if leaving is :reshaped {
    parts_agree(sides, origin, :null, :null)
    change_is_reshaped(sides, origin, :remove, :remove)
  }

  source = sides.source.changed(origin, :remove) else :null
  target = if leaving is :hidden {
    sides.target
  } else {
    sides.target.changed(leaving.place(origin), :remove) else :null
  }

  halfway = Sides { ..sides, source, target }
  effect_will_be_the_same(sides, halfway, origin, leaving, destination, arriving, holder)

  insertion = Change.insert(sides.source.at(origin))
  if arriving is :unchanged(there) {
    change_is_readdressed(halfway, destination, there, insertion)
  }

  if arriving is :hidden { change_is_hidden(halfway, destination, insertion) }
  if arriving is :reshaped {
    change_is_reshaped(halfway, destination, insertion, :insert(sides.target.at(origin)))
  }
}

// An edit's effect may be worked out after it has been applied to the source.
proof fn effect_was_the_same(
  before: Sides,
  now: Data,
  effect: Effect,
  here: [Segment],
  action: Change,
) {
  require before.agree(), before.source.changed(here, action) == now
  require before.allow(
    effect,
    here,
    Sides { ..before, source: now }.newer().at(before.holder(here)),
  )

  claim before.have(effect, here)

  if here.size > before.step.scope.size {
    change_is_inside(before.source, here, before.step.scope.size, action)
  }
}

spec fn action_of(change: Edit) -> Change {
  match change {
    :set(_, value) => :set(data_of(value))
    :insert(_, value) => :insert(data_of(value))
    else => :remove
  }
}

spec fn Sides.hide(self, location: [Segment]) -> Bool {
  holder = @holder(location)
  follows(@step.scope, location)
    and @newer().at(holder) is :object(_)
    and hides(@step.rule, location[holder.size..])
}

// `now` is the target, with just the rule's fields of one object brought into line with the source.
spec fn Sides.are_updated_by(self, now: Data, object: [Segment]) -> Bool {
  (ours, theirs) = (@source.at(object), now.at(object))
  now == @target.with_part(object, theirs)
    and theirs is :object(_)
    and (every name: Text {
      is_named(@step.rule, name) or theirs.field(name) == @target.at(object).field(name)
    })
    and match @direction {
      :forward => views.shows_named_fields(@step.rule, theirs, ours)
      :backward => views.shows_named_fields(@step.rule, ours, theirs)
    }
}

// A rule only has to be given the fields that it names.
proof fn named_fields_are_enough(
  sides: Sides,
  object: [Segment],
  names: [Text],
  given: Data,
  wanted: Data,
) {
  require every name: Text { names.has(name) == is_named(sides.step.rule, name) }
  require given is :object(_), wanted is :object(_), sides.target.at(object) is :object(_)
  require every name: Text {
    given.field(name) == if names.has(name) { sides.source.at(object).field(name) } else { :absent }
  }

  require agree_across(sides.step, sides.direction, sides.step.scope.size, given, wanted)

  spec goal = sides.target.at(object).with_fields(names, wanted)
  claim sides.are_updated_by(sides.target.with_part(object, goal), object)

  claim every name: Text { names.has(name) or wanted.field(name) is :absent }

  contents.part_is_put_back(sides.target, object, goal, goal)
}

proof fn change_is_recomputed(
  before: Sides,
  source: Data,
  here: [Segment],
  action: Change,
  object: Location,
  target: Data,
) {
  require before.have(:recomputed(object), here), before.source.changed(here, action) == source
  require Sides { ..before, source }.are_updated_by(target, object)

  claim before.would_agree(source, target)

  change_is_inside(before.source, here, object.size, action)
  parts_agree(before, object, source.at(object), target.at(object))
}
