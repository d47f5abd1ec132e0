// Holds a document in every shape that a lens passes through, and carries edits along them.

import ./crossing { Crossing }
import ./diffs { narrow }
import ./edits { BadLocation, Edit, apply, get }
import ./rules { Direction }
import ./steps { Lens, Misfit }
import ./values { Value }

pub type Chain {
  pub readonly lens: Lens,
  // The old document, and then the result of each step. They share whatever they have in common.
  shapes: List<Value>,
  // How to undo each edit since the last commit, oldest first.
  journal: List<Undo> = [],
} where shapes.size == lens.steps.size + 1

type Undo { shape: Size, change: Edit }

pub fn Chain.new(take lens: Lens, take document: Value) -> Chain fails Misfit {
  var shapes = List.filled(lens.steps.size + 1, document)
  for step in reverse 0..lens.steps.size {
    shapes[step] = lens.cross(step, :backward, [], shapes[step + 1])
  }

  Chain { lens, shapes }
}

pub fn Chain.oldest(self) -> read Value { @shapes[0] }

pub fn Chain.newest(self) -> read Value { @shapes[@lens.steps.size] }

// Applies an edit at one end, and returns the edits that it became at the other. A forward edit has
// to have been narrowed. After a failure, the shapes disagree until they're rolled back.
pub fn Chain.send(edit self, direction: Direction, change: Edit) -> List<Edit>
    fails BadLocation | Misfit {
  start = if direction is :forward { 0 } else { @lens.steps.size }
  if change is :move(origin, destination) and origin == destination {
    @record(start, change)  // This only checks the location.
    return []
  }

  var arrived = List<Edit>()
  @pass(direction, start, change, edit arrived)
  arrived
}

fn Chain.pass(edit self, direction: Direction, shape: Size, change: Edit, edit arrived: List<Edit>)
    fails BadLocation | Misfit {
  next = if direction is :forward { shape + 1 } else { shape - 1 }
  if not 0 <= next < @shapes.size {
    for small in narrow(@shapes[shape], change, @lens.id_field) {
      @record(shape, small)
      arrived.push(small)
    }

    return
  }

  translated = if change is :move(origin, destination) {
    whole = @crossing(shape, next).translate_move(origin, destination) else {
      value = copy get(@shapes[shape], origin) else fail BadLocation { location: origin }
      @pass(direction, shape, :remove(origin), edit arrived)
      return @pass(direction, shape, :insert(destination, value), edit arrived)
    }

    @record(shape, change)
    whole
  } else {
    @record(shape, change)
    @crossing(shape, next).translate(change)
  }

  for onward in translated { @pass(direction, next, onward, edit arrived) }
}

fn Chain.crossing(self, source: Size, target: Size) -> Crossing {
  Crossing {
    lens: @lens,
    step: min(source, target),
    direction: if source < target { :forward } else { :backward },
    source: @shapes[source],
    target: @shapes[target],
  }
}

fn Chain.record(edit self, shape: Size, change: Edit) fails BadLocation {
  @journal.push(Undo { shape, change: apply(edit @shapes[shape], change) })
}

// A point that `roll_back` can return to, until the next commit.
pub fn Chain.mark(self) -> Size { @journal.size }

pub fn Chain.roll_back(edit self, mark: Size) {
  for undo in reverse @journal.split_off(mark) {
    _ = apply(edit @shapes[undo.shape], undo.change) catch _ {
      panic("an edit's inverse always applies")
    }
  }
}

pub fn Chain.commit(edit self) { @journal.clear() }
