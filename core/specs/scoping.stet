// How a view of a whole document follows from the views of its parts.

import ../edits { Segment }
import ../rules { Rule }
import ../steps { Selector }
import ./contents { Change, Data }
import ./views { is_view, selects }

// Whether a location follows a scope for as long as both go on.
pub spec fn follows(scope: [Selector], location: [Segment]) -> Bool {
  every index in 0..min(scope.size, location.size) { selects(scope[index], location[index]) }
}

pub spec fn is_reached(scope: [Selector], location: [Segment]) -> Bool {
  location.size <= scope.size and follows(scope, location)
}

pub proof fn parts_are_views(
  rule: Rule,
  scope: [Selector],
  newer: Data,
  older: Data,
  location: [Segment],
  new_part: Data,
  old_part: Data,
) {
  require is_view(rule, scope, newer, older), is_reached(scope, location)
  decreases location.size

  spec rest = scope[location.size..]
  claim is_view(rule, rest, newer.at(location), older.at(location))
  claim if is_view(rule, rest, new_part, old_part) {
    is_view(rule, scope, newer.with_part(location, new_part), older.with_part(location, old_part))
  }

  if location.first() is some(first) {
    parts_are_views(
      rule,
      scope[1..],
      newer.child(first),
      older.child(first),
      location[1..],
      new_part,
      old_part,
    )
  }
}

// Whether two changes are of one kind, and what the second writes is the view of what the first
// does.
pub spec fn are_parallel(rule: Rule, scope: [Selector], newer: Change, older: Change) -> Bool {
  match (newer, older) {
    (:set(value), :set(view)) | (:insert(value), :insert(view)) => is_view(rule, scope, value, view)
    (:remove, :remove) => true
    else => false
  }
}

// Either a change could be made on both sides and left them in step, or it could be made on
// neither.
pub spec fn end_alike(rule: Rule, scope: [Selector], newer: Data?, older: Data?) -> Bool {
  if newer is some(value) {
    older is some(view) and is_view(rule, scope, value, view)
  } else {
    older is none
  }
}

pub proof fn change_above_objects(
  rule: Rule,
  scope: [Selector],
  newer: Data,
  older: Data,
  location: [Segment],
  new_change: Change,
  old_change: Change,
) {
  require is_view(rule, scope, newer, older), is_reached(scope, location)
  require are_parallel(rule, scope[location.size..], new_change, old_change)
  decreases location.size

  claim end_alike(
    rule,
    scope,
    newer.changed(location, new_change),
    older.changed(location, old_change),
  )

  if location.first() is some(first) {
    change_above_objects(
      rule,
      scope[1..],
      newer.child(first),
      older.child(first),
      location[1..],
      new_change,
      old_change,
    )
  }
}

pub proof fn change_outside_objects(
  rule: Rule,
  scope: [Selector],
  newer: Data,
  older: Data,
  location: [Segment],
  change: Change,
) {
  require is_view(rule, scope, newer, older)
  require not follows(scope, location)
    or (location.size > scope.size and newer.at(location[..scope.size]) is not :object(_))
  decreases location.size

  claim newer.at(location) == older.at(location)
  claim end_alike(rule, scope, newer.changed(location, change), older.changed(location, change))

  if not scope.is_empty() and location.first() is some(first) {
    if selects(scope[0], first) {
      change_outside_objects(
        rule,
        scope[1..],
        newer.child(first),
        older.child(first),
        location[1..],
        change,
      )
    }
  }
}
