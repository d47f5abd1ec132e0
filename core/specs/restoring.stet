// The terms and lemmas in the proof that hidden data which is put back stays hidden.

part of recovery

// Whether a value looks just like the original, from the old side of a step.
pub spec fn can_stand_for(step: Step, location: [Segment], value: Data, original: Data) -> Bool {
  value == original
    or (is_reached(step.scope, location) and every view: Data {
      not agree_across(step, :backward, location.size, original, view)
        or agree_across(step, :backward, location.size, value, view)
    })
}

// The same for two edits of one document.
pub spec fn looks_like(step: Step, document: Data, change: Edit, original: Edit) -> Bool {
  every view: Data {
    if document.after(original) is some(plain)
        and views.is_view(step.rule, step.scope, plain, view) {
      document.after(change) is some(now) and views.is_view(step.rule, step.scope, now, view)
    }
  }
}

proof fn one_view_is_enough(
  step: Step,
  location: [Segment],
  value: Data,
  original: Data,
  view: Data,
) {
  require step.rule.is_reversible(), is_reached(step.scope, location)
  require agree_across(step, :backward, location.size, original, view)

  claim if agree_across(step, :backward, location.size, value, view) {
    can_stand_for(step, location, value, original)
  }

  prove every other: Data {
    not agree_across(step, :backward, location.size, original, other) or other == view
  } by {
    views.there_is_one_view(step.rule, step.scope[location.size..], original, view, other)
  }
}

// Setting a field of one of a step's objects leaves the old view alone, if the object looks the
// same.
pub proof fn field_is_unseen(
  step: Step,
  document: Data,
  view: Data,
  object: Location,
  name: Text,
  value: Data,
  changed: Data,
) {
  require document.at(object).changed([Segment.field(name)], :set(value)) == changed
  require can_stand_for(step, object, changed, document.at(object))

  claim document.changed(object + [Segment.field(name)], :set(value)) is some(now)
    and if views.is_view(step.rule, step.scope, document, view) {
      views.is_view(step.rule, step.scope, now, view)
    }

  contents.change_stays_inside(document, object, [Segment.field(name)], :set(value))
  contents.part_is_put_back(document, object, :null, :null)
  if changed != document.at(object) and views.is_view(step.rule, step.scope, document, view) {
    scoping.parts_are_views(step.rule, step.scope, document, view, object, changed, view.at(object))
    contents.part_is_put_back(view, object, :null, :null)
  }
}

proof fn swap_is_unseen(step: Step, document: Data, change: Edit, original: Edit) {
  require match (change, original) {
    (:set(here, value), :set(there, plain)) | (:insert(here, value), :insert(there, plain)) =>
      here == there and can_stand_for(step, here, data_of(value), data_of(plain))
    else => identical(change, original)
  }

  claim looks_like(step, document, change, original)

  if (change, original) is (:set(here, value), :set(_, plain))
        | (:insert(here, value), :insert(_, plain))
      and data_of(value) != data_of(plain)
      and document.after(original) is some(now) {
    another_value_is_written(
      document,
      here,
      change is :insert(_, _),
      data_of(plain),
      data_of(value),
    )
    prove every view: Data {
      if views.is_view(step.rule, step.scope, now, view) {
        views.is_view(step.rule, step.scope, now.with_part(here, data_of(value)), view)
      }
    } by {
      scoping.parts_are_views(step.rule, step.scope, now, view, here, data_of(value), view.at(here))
      contents.part_is_put_back(view, here, :null, :null)
    }
  }
}

proof fn another_value_is_written(
  document: Data,
  location: [Segment],
  inserts: Bool,
  first: Data,
  second: Data,
) {
  decreases location.size

  claim if document.changed(location, writing(first, inserts)) is some(now) {
    now.at(location) == first
      and document.changed(location, writing(second, inserts)) == now.with_part(location, second)
  }

  if location.first() is some(segment) {
    child = document.child(segment)
    another_value_is_written(child, location[1..], inserts, first, second)
    if document.has_place(segment)
        and child.changed(location[1..], writing(first, inserts)) is some(now) {
      contents.child_is_put_back(document, segment, now, now.with_part(location[1..], second))
    }
  }
}

spec fn writing(value: Data, inserts: Bool) -> Change {
  if inserts { :insert(value) } else { :set(value) }
}
