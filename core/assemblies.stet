// Replays the insertions by which a batch built an item, so that it gets what they would bring back
// singly. That's how one batch undoes the deletions of some parts, and then of their item.

import ./chain { Chain, patches_nothing }
import ./edits { BadLocation, Edit, Location }
import ./memory { Memory, Removal }
import ./placed { Placed }
import ./recovery { Exchange, Piece }
import ./steps { Misfit }
import ./values { Value }

// A list's item as a batch inserted it, and all that it inserted there afterward, in order. Those
// locations start at the item.
pub data Assembly { start: Value, insertions: List<Placed> }

pub type Replay {
  item: Location,
  // This takes the item for the whole document.
  memory: Memory,
  // The hidden data of what the item replaces.
  pub readonly displaced: List<Piece> = [],
}

// Does the work of `change`, which would put the finished item in. `recalled` is about its start.
// Returns none, with nothing changed, if some insertion doesn't fit.
pub fn Assembly.replay(self, edit chain: Chain, change: Edit, recalled: Removal) -> Replay?
    fails BadLocation {
  claim chain.continues(old chain)
  claim if (old chain).is_in_step() and patches_nothing() { chain.is_in_step() }

  item = copy change.locations()[0]
  var replay = Replay { item, memory: Memory.new(chain.lens.id_field) }
  replay.memory.keep(Removal { ..recalled, location: [] })
  first = if change is :set(_, _) { Edit.set(item, @start) } else { :insert(item, @start) }
  mark = chain.mark()
  {
    replay.displaced = replay.put(edit chain, first, Placed { location: [], value: @start })
    for part in @insertions {
      _ = replay.put(edit chain, :insert(item[..] + part.location, part.value), part)
    }
  } catch Misfit(_) {
    chain.roll_back_to(mark)
    return none
  }

  replay
}

// Sends the edit that puts in a part of the item, and returns the hidden data that it displaces.
fn Replay.put(edit self, edit chain: Chain, change: Edit, part: Placed) -> List<Piece>
    fails BadLocation | Misfit {
  claim chain.continues(old chain)
  claim if (old chain).is_in_step() and patches_nothing() { chain.is_in_step() }

  Placed { location, value } = part
  recalled = @memory.recall(location, value)
  offer = Exchange { offered: recalled?.hidden else [], destination: @item[..] + location }
  Exchange { offered, displaced, .. } = chain.send_restoring(change, offer).exchange
  @memory.follow_arrival(part, recalled?.inside else [], unplaced: offered)
  displaced
}

// What's still to be remembered about the item and its parts.
pub fn Replay.removals(self) -> List<Removal> {
  @memory.list().map(removal => Removal { ..removal, location: @item[..] + removal.location })
}
