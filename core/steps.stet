// A lens is the list of steps that lead from an old document shape to a new one.

import ./edits { Edit, Location, Segment, children_of, container_of, describe, parent_of }
import ./matching { Ids, item_id }
import ./rules { Direction, Problem, Rule }
import ./specs/contents { Data, data_of, object_of }
import ./specs/scoping { follows }
import ./specs/views { agree_across, are_in_step }
import ./values { Fields, Value }

// Chooses some of a value's children: the fields with these names, or all of its items or fields.
pub type Selector = fields(List<Text>) | every_child

fn Selector.matches(self, segment: Segment) -> Bool {
  match self {
    :fields(names) => segment is :field(name) and names.has(name)
    :every_child => true
  }
}

fn Selector.overlaps(self, other: Selector) -> Bool {
  (:fields(ours), :fields(theirs)) = (self, other) else return true
  ours.any(name => theirs.has(name))
}

// The rule applies to every object that the scope leads to. Anything else there is left alone.
pub data Step { rule: Rule, scope: List<Selector> = [] }

// Moves a step down into the document. In a pattern such as "todo|done/*", `*` is every item or
// field, and `|` separates alternative names. For a name with those characters, set `scope`.
pub fn Step.inside(self, pattern: Str) -> Step {
  if pattern.is_empty() { return self }
  Step { ..self, scope: pattern.split('/').map(part => parse_selector(part)) + @scope }
}

// Whether the scope leads to a location or through it, so that the step may reshape what's there.
internal fn Step.reaches(self, location: [Segment]) -> Bool {
  location.size <= @scope.size and @agrees_with(location)
}

// Whether a location follows the scope for as long as both go on.
internal fn Step.agrees_with(self, location: [Segment]) -> Bool {
  claim result == follows(@scope, location)

  for index in 0..min(@scope.size, location.size) {
    if not @scope[index].matches(location[index]) { return false }
  }

  true
}

// Where the value at a location is once the step has been applied.
internal fn Step.new_places(self, location: [Segment]) -> List<Location> {
  depth = @scope.size
  if location.size <= depth or not @agrees_with(location) { return [copy location] }
  @rule.new_places(location[depth..]).map(rest => location[..depth] + rest)
}

// The same, but a wrapped value's place is the front of its list, whose later items aren't its own.
internal fn Step.own_places(self, location: [Segment]) -> List<Location> {
  if @rule is :wrap(field, _) and @has_field_at(location, field) {
    [location + [Segment.item(0)]]
  } else {
    @new_places(location)
  }
}

// Where the value at a location was before the step, or none if the step made it.
internal fn Step.old_place(self, location: [Segment]) -> Location? {
  depth = @scope.size
  if location.size <= depth or not @agrees_with(location) { return copy location }
  location[..depth] + (try @rule.old_place(location[depth..]))
}

// The objects that the rule applies to, in a value that the step reaches.
internal fn Step.objects_in(
  self,
  location: Location,
  value: Value,
) -> List<(Location, Frozen<Fields>)> {
  var found: List<(Location, Value)> = [(location, value)]
  for selector in @scope[location.size..] {
    for (place, parent) in take replace(edit found, []) {
      for (segment, child) in children_of(parent) {
        if selector.matches(segment) { found.push((place + [segment], child)) }
      }
    }
  }

  found.filter_map(((place, child)) => if child is :object(fields) {
    (place, fields)
  } else {
    none
  })
}

// Whether this new location is a host that the new side may do without.
internal fn Step.may_lack(self, location: [Segment]) -> Bool {
  @rule is :hoist(host, _) | :nest(_, host) and @has_field_at(location, host)
}

// Whether a null at this new location may only stand for a host or a first item that isn't there.
internal fn Step.may_leave_blank(self, location: [Segment]) -> Bool {
  match @rule {
    :hoist(host, _) => @has_field_at(location, host)
    :wrap(field, _) => location.last() is :item(0) and @has_field_at(parent_of(location), field)
    else => false
  }
}

// The location's depth, if the step may change the value there and not just its place. It treats
// two locations alike if this is the same for both.
internal fn Step.contact_depth(self, location: [Segment]) -> Size? {
  changes_field = @rule is :hoist(name, _)
      | :plunge(_, name)
      | :wrap(name, _)
      | :convert(name, _)
      | :convert_some(name, _)
    and @has_field_at(location, name)
  if changes_field or @reaches(location) { location.size } else { none }
}

// Whether a location is the field with this name, in one of the step's objects.
fn Step.has_field_at(self, location: [Segment], name: Text) -> Bool {
  location.size == @scope.size + 1
    and @agrees_with(location)
    and location.last() == Segment.field(name)
}

// If the step plunges a field into the object at this location, returns where that field ends up.
internal fn Step.guest_of(self, location: [Segment]) -> Location? {
  :plunge(field, host) = @rule else return none
  if @has_field_at(location, host) { location + [Segment.field(field)] } else { none }
}

fn parse_selector(part: Str) -> Selector {
  if part == "*" { :every_child } else { :fields(part.split('|').map(name => copy name)) }
}

// The step at this index could never be reversed.
pub data BadStep { step: Size, reason: Reason }

pub table Reason  | message: Str {
  repeated_name   | "it uses one name for two things"
  repeated_value  | "it gives one new value two meanings"
  container_value | "it converts a list or an object"
}

pub BadStep is Shown {
  fn text(self) -> Text { "step {@step} can't be reversed: {@reason.message}" }
}

// A document or an edit doesn't have the shape that the step at this index describes. The location
// uses the names that the data had when it reached that step.
pub data Misfit { step: Size, location: Location, problem: Problem }

pub Misfit is Shown {
  fn text(self) -> Text {
    "{describe(@location)} doesn't fit step {@step}: {@problem.message}"
  }
}

pub type Lens { pub readonly steps: List<Step>, pub readonly id_field: Text }
  claim every step in @steps { step.rule.is_reversible() }

// `id_field` is the field that identifies an object in the old shape, if it has one. It's used when
// an edit rewrites a whole list or object.
pub fn Lens.new(take steps: List<Step>, id_field: Str = "id") -> Lens fails BadStep {
  claim succeeds == every step in old steps { step.rule.is_reversible() }
  claim if succeeds {
    identical(result.steps, old steps) and result.id_field == id_field
  }

  for index, step in steps {
    if reason_to_refuse(step.rule) is some(reason) { fail BadStep { step: index, reason } }
  }

  Lens { steps, id_field }
}

internal fn Lens.ids(self) -> Ids { Ids { field: @id_field } }

// Whether an old value is a list's item with an id.
internal fn Lens.identifies(self, location: [Segment], value: Value) -> Bool {
  item_id(location, value, @id_field) is not none
}

fn reason_to_refuse(rule: Rule) -> Reason? {
  claim (result is none) == rule.is_reversible()

  names = rule.names()
  if Set.of(names).size < names.size { return :repeated_name }

  (:convert(_, pairs) | :convert_some(_, pairs)) = rule else return none
  if pairs.any(pair => pair.older.is_container() or pair.newer.is_container()) {
    return :container_value
  }

  if Set.of(pairs.map(pair => scalar_of(pair.newer))).size < pairs.size {
    :repeated_value
  } else {
    none
  }
}

// Unlike a Value, this can be put in a Set.
type Scalar = null | bool(Bool) | number(Text) | text(Text)

fn scalar_of(value: Value) -> Scalar? {
  match value {
    :null => Scalar.null
    :bool(truth) => Scalar.bool(truth)
    :number(number) => Scalar.number(number.source)
    :text(text) => Scalar.text(text)
    :list(_) | :object(_) => none
  }
}

// Returns a new document as a program on the old version sees it.
pub fn Lens.old_view(self, take document: Value) -> Value fails Misfit {
  claim if succeeds { @has_shape(0, data_of(old document), data_of(result)) }

  for index in reverse 0..@steps.size {
    invariant @has_shape(index, data_of(old document), data_of(document))

    spec newer = data_of(document)
    document = @cross(index, :backward, [], document)
    proof views.view_is_the_only_one(@steps[index], newer, data_of(document))
  }

  document
}

// A claim about any List would only cover those that fit in memory.
internal spec data Shapes { all: List<Data> }

// A new document can only have this shape before the step at `index`.
internal spec fn Lens.has_shape(self, index: Int, newer: Data, shape: Data) -> Bool {
  every shapes: Shapes {
    if are_in_step(@steps, shapes.all) and shapes.all[@steps.size] == newer {
      shapes.all.get(index) == shape
    }
  }
}

// Returns an old document in the new shape, with initial values for what it lacks.
pub fn Lens.upgrade(self, take document: Value) -> Value fails Misfit {
  claim if succeeds { @has_shape(0, data_of(result), data_of(old document)) }
  claim if succeeds {
    any shapes: Shapes {
      are_in_step(@steps, shapes.all) and shapes.all[@steps.size] == data_of(result)
    }
  }

  spec var passed: List<Data> = [data_of(document)]
  for index in 0..@steps.size {
    invariant are_in_step(@steps[..index], passed) and passed[index] == data_of(document)
    invariant every shapes: Shapes {
      if are_in_step(@steps, shapes.all) and shapes.all[index] == data_of(document) {
        shapes.all[0] == data_of(old document)
      }
    }

    spec older = data_of(document)
    document = @cross(index, :forward, [], document)
    proof views.view_is_the_only_one(@steps[index], data_of(document), older)
    spec passed = passed + [data_of(document)]
  }

  document
}

// The steps that apply to an item or inside it. Items with the same reach are reshaped alike.
pub type Reach = List<Contact>

// The depth is the item's, in the shape that the step starts from.
pub data Contact { step: Size, depth: Size }

// The location is in the old shape. There needn't be an item there yet.
internal fn Lens.reach_of_item(self, take location: Location) -> Reach {
  var reach = Reach()
  for index, step in @steps {
    if step.reaches(location) { reach.push(Contact { step: index, depth: location.size }) }

    // An item is never split, and it only has no place if the step is going to refuse it.
    location = step.new_places(location).first() else break
  }

  reach
}

// Whether one rule applies to two old items, or to a part that has the same location in both.
internal fn Lens.have_a_common_step(self, first: Location, second: Location) -> Bool {
  others = @reach_of_item(second)
  @reach_of_item(first).any(one => others.any(other => {
    ours = @steps[one.step].scope[one.depth..]
    theirs = @steps[other.step].scope[other.depth..]
    @steps[one.step].rule == @steps[other.step].rule
      and ours.size == theirs.size
      and every index, selector in ours { selector.overlaps(theirs[index]) }
  }))
}

// Each step that could hide something in an old value, with the part's location after that step.
internal fn Lens.hiding_places(self, location: Location) -> List<(Size, Location)> {
  var found = List<(Size, Location)>(), places: List<Location> = [location]
  for index, step in @steps {
    for place in places {
      is_converted = step.rule.converted_field() is some(field) and step.has_field_at(place, field)
      if is_converted or step.reaches(place) { found.push((index, place)) }
    }

    places = places.flat_map(place => step.own_places(place))
  }

  found
}

// The same steps, with the depth of the part that each reaches.
internal fn Lens.steps_at(self, location: Location) -> List<(Size, Size)> {
  @hiding_places(location).map(((step, place)) => (step, place.size))
}

// The depth of the innermost container that holds every part of an old value, just after a step.
internal fn Lens.holder_depth(self, step: Size, location: Location) -> Size {
  var places: List<Location> = [location]
  for passed in @steps[..=step] { places = places.flat_map(place => passed.new_places(place)) }
  container_of(places.map(place => Edit.remove(place))).size
}

// No step reaches a value that's deeper than this in the old shape, since each lifts it at most
// once.
internal fn Lens.deepest_reach(self) -> Int {
  (@steps.map(step => step.scope.size).max() else 0) + @steps.size
}

// Takes a value across one step. The step's scope has to lead to its location, or through it.
internal fn Lens.cross(
  self,
  step: Size,
  direction: Direction,
  location: [Segment],
  value: Value,
) -> Value fails Misfit {
  require step < @steps.size
  claim if succeeds {
    agree_across(@steps[step], direction, location.size, data_of(value), data_of(result))
  } by {
    contents.data_of_parts(value)
    contents.data_of_parts(result)
  }

  selector = @steps[step].scope.get(location.size) else {
    :object(fields) = value else return value
    return Value.of_fields(@cross_object(step, direction, location, copy fields.value, none))
  }

  match value {
    :object(fields) => {
      var crossed = Fields()
      for name, child in fields {
        invariant every done: Text {
          crossed.has(done) == (fields.has(done) and not _rest.has(done))
        }

        invariant every done: Text {
          if fields.get(done) is some(was) and crossed.get(done) is some(now) {
            if views.selects(selector, :field(done)) {
              agree_across(@steps[step], direction, location.size + 1, data_of(was), data_of(now))
            } else {
              data_of(was) == data_of(now)
            }
          }
        }

        crossed[name] = if selector.matches(:field(name)) {
          @cross(step, direction, location + [Segment.field(name)], child)
        } else {
          child
        }
      }

      Value.of_fields(crossed)
    }
    :list(items) if selector is :every_child => Value.of_items(List.filled_by(items.size, index => {
      @cross(step, direction, location + [Segment.item(index)], items[index])
    }))
    else => value
  }
}

// Applies a step's rule to the object at `location`. `prior` is as in Rule.to_new.
internal fn Lens.cross_object(
  self,
  step: Size,
  direction: Direction,
  location: [Segment],
  take fields: Fields,
  prior: Fields?,
) -> Fields fails Misfit {
  require step < @steps.size
  claim if succeeds {
    agree_across(
      @steps[step],
      direction,
      @steps[step].scope.size,
      object_of(old fields),
      object_of(result),
    )
  }

  rule = @steps[step].rule
  proof if direction is :forward {
    views.to_new_is_shown(rule, fields, prior)
  } else {
    views.to_old_shows(rule, fields)
  }

  match direction {
    :forward => rule.to_new(fields, prior)
    :backward => rule.to_old(fields)
  } catch flaw {
    fail Misfit { step, location: location + flaw.location, problem: flaw.problem }
  }
}
