// The terms that a chain's private methods use in their claims.

part of chain

spec fn Undo.leads(self, later: [Data], earlier: [Data]) -> Bool {
  @shape < later.size
    and later[@shape].after(@change) is some(undone)
    and earlier == later.with_item_at(@shape, undone)
}

// Whether a document in the shape that an edit leaves agrees with one in the shape that it enters.
spec fn Chain.would_agree(
  self,
  direction: Direction,
  step: Int,
  source: Data,
  target: Data?,
) -> Bool {
  0 <= step < @lens.steps.size
    and target is some(now)
    and agree_across(@lens.steps[step], direction, 0, source, now)
}

// Whether the shapes are in step from this one to the far end.
spec fn Chain.is_in_step_from(self, shape: Int, direction: Direction) -> Bool {
  every index, step in @lens.steps {
    is_behind = if direction is :forward { index < shape } else { index >= shape }
    is_behind or views.is_view(step.rule, step.scope, @state()[index + 1], @state()[index])
  }
}

spec fn Chain.has_kept_in_step(self, start: Chain, shape: Int, direction: Direction) -> Bool {
  not start.is_in_step_from(shape, direction) or @is_in_step_from(shape, direction)
}

// Since `start`, the trip has left alone the shapes on its way to `shape`, and has listed all that
// it did to the far end.
spec fn Chain.has_carried(self, trip: Trip, start: Chain, earlier: Trip, shape: Int) -> Bool {
  trip.direction == earlier.direction
    and (every other in 0..min(@shapes.size, start.shapes.size) {
      is_behind = if trip.direction is :forward { other < shape } else { other > shape }
      not is_behind or @state()[other] == start.state()[other]
    })
    and every first: Data {
      first.after_all(earlier.arrived) != start.far_end(trip.direction)
        or first.after_all(trip.arrived) == @far_end(trip.direction)
    }
}
