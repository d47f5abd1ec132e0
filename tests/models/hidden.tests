// Lists all that a new document hides from the old side, and says whose each part is. Like the
// model of the old view, it's written from README.md and NOTES.md, and not from the package.

import lenses { Location, Rule, Segment, Selector, Step, Value }
import lenses { at, convert, nest, wrap }
import ../support/documents { locations, value_at }
import ./old_view { model_view }

pub data Hidden {
  // Where the old side sees the value that this belongs to.
  owner: Location,
  // The way from there to the data. It's the same wherever the owner moves.
  trail: List<Hop>,
  value: Value,
}

pub data Hop { step: Size, location: Location }

// The step that hides it.
pub fn Hidden.step(self) -> Size { @trail[@trail.size - 1].step }

// Steps that differ only in their `inside` count as one, so this names each by the first of them.
pub fn Hidden.by_rule(take self, steps: [Step]) -> Hidden {
  for edit hop in @trail {
    rule = steps[hop.step].rule
    hop.step = steps.find_where(step => step.rule == rule) else panic("the step itself has it")
  }

  self
}

pub fn hidden_data(steps: [Step], newer: Value) -> List<Hidden> {
  var found = List<Hidden>(), document = newer
  for index, step in reverse steps {
    for location in locations(document) {
      if below_scope(step, location) is some(inner) and hides(step.rule, inner) {
        found.push(Hidden.new(steps, index, location, value_at(document, location)))
      }
    }

    document = model_view([step], document) else panic("the document has the new shape")
  }

  found
}

// The location starts at the rule's object.
fn hides(rule: Rule, location: Location) -> Bool {
  match (rule, location) {
    (:add(field, _) | :convert(field, _) | :convert_some(field, _), [:field(name)]) => name == field
    (:nest(members, host), [:field(outer), :field(name)]) => outer == host and not members.has(name)
    (:wrap(field, _), [:field(name), :item(index)]) => name == field and index > 0
    else => false
  }
}

// Finds the owner of what the step at `index` hides. The location is in the shape after that step.
pub fn Hidden.new(steps: [Step], index: Size, location: Location, value: Value) -> Hidden {
  Step { rule, scope } = steps[index]
  depth = if rule is :wrap(_, _) | :convert(_, _) | :convert_some(_, _) {
    scope.size + 1
  } else {
    scope.size
  }

  trail: List<Hop> = [Hop { step: index, location: location[depth..] }]
  var hidden = Hidden { owner: location[..depth], trail, value }
  hidden.trace_back(steps[..index], is_in_list: rule is :wrap(_, _))
  hidden
}

// The location is in the shape after these steps.
pub fn owner_of(steps: [Step], location: Location) -> Location {
  var hidden = Hidden { owner: location, trail: [], value: :null }
  hidden.trace_back(steps, is_in_list: false)
  hidden.owner
}

// A list's later items belong to the object that has their field, or that it was hoisted to.
fn Hidden.trace_back(edit self, steps: [Step], take is_in_list: Bool) {
  for index, step in reverse steps {
    inner = below_scope(step, @owner) else continue
    is_hoisted = step.rule is :hoist(_, field) and inner == [Segment.field(field)]
    if not (is_in_list and is_hoisted) and old_place(step.rule, inner) is some(before) {
      @owner = @owner[..step.scope.size] + before
    } else {
      @pass_up(index, step.scope.size)
      is_in_list = false
    }
  }

  if is_in_list { @pass_up(@step(), @owner.size - 1) }
}

fn Hidden.pass_up(edit self, step: Size, depth: Size) {
  @trail.insert(0, Hop { step, location: @owner.split_off(depth) })
}

fn old_place(rule: Rule, location: Location) -> Location? {
  [:field(name), ..] = location else return location
  rest = location[1..]
  match rule {
    :rename(old_name, new_name) if name == new_name => [Segment.field(old_name)] + rest
    :add(field, _) | :rename(field, _) | :plunge(field, _) if name == field => none
    :hoist(host, field) if name == host and rest.first() == Segment.field(field) => none
    :nest(members, _) if members.has(name) => none
    :hoist(host, field) if name == field => [Segment.field(host)] + location
    :plunge(field, host) if name == host and rest.first() == Segment.field(field) => copy rest
    :nest(members, host) if name == host => {
      if rest is [:field(member), ..] and members.has(member) { copy rest } else { none }
    }
    :wrap(field, _) if name == field and not rest.is_empty() => {
      if rest[0] is :item(0) { location[..1] + rest[1..] } else { none }
    }
    else => location
  }
}

// If a location is inside one of a step's objects, returns the way from that object.
pub fn below_scope(step: Step, location: [Segment]) -> Location? {
  if location.size <= step.scope.size or not follows(step.scope, location) { return none }
  copy location[step.scope.size..]
}

// Whether a location agrees with a scope, for as long as both go on.
pub fn follows(scope: [Selector], location: [Segment]) -> Bool {
  every index in 0..min(scope.size, location.size) {
    match scope[index] {
      :every_child => true
      :fields(names) => location[index] is :field(name) and names.has(name)
    }
  }
}

test "each kind of hidden data is traced to its owner" {
  steps: List<Step> = [
    nest(["boss"], "team"),
    wrap("boss", blank: :null).inside("team"),
    convert("on", [(Value.bool(true), Value.text("yes"))]).inside("team/boss/*"),
  ]

  found = hidden_data(steps, Value.parse(`{"team":{"boss":[{"on":"yes"},"Bo"],"size":2}}`))
  expect found.map(hidden => (hidden.owner, hidden.value.json()))
    == [(at("boss/on"), `"yes"`), (at(""), `"Bo"`), (at(""), "2")]
}
