// Decides what a value that moves may have of the data that's remembered where it lands.
//
// Between places with all the same steps, a value takes all its hidden data along, and has no use
// for that of one which was deleted. It only gets what's remembered if it's returning: it's a
// list's item with an id, and a removal of an equal value awaits its return. A `:move`, a batch and
// a rewrite differ only in where they can look for that removal.

import ./cargo { Cargo }
import ./edits { Location, are_siblings, before_removal, get }
import ./memory { Memory, Removal }
import ./placed { Placed }
import ./steps { Lens, Reach }
import ./values { Value }

fn awaits_return(removal: Removal) -> Bool {
  removal.was_moved and removal.standing is not :outdated
}

// A `:move` that's about to be made can look in the very list that it leads to.
pub fn returns_by_move(
  lens: Lens,
  edit memory: Memory,
  document: Value,
  origin: Location,
  destination: Location,
) -> Bool {
  item = get(document, origin) else return false
  place = before_removal(destination, origin) else return false
  lens.identifies(place, item)
    and not are_siblings(origin, place)
    and memory.has(place, item, awaits_return)
}

// A batch leaves the memory alone until it's accepted, so it finds the removal itself, passing over
// those that its other arrivals have had.
pub fn returns_in_batch(lens: Lens, found: Removal) -> Bool {
  lens.identifies(found.location, found.value) and awaits_return(found)
}

// A rewrite has to decide before it has made or shifted the list that an item goes to. So it counts
// a removal in any list with the same steps. If that's another list, the item finds nothing where
// it lands, and just keeps what it brings. The items are held as JSON.
pub type Awaited { items: Set<(Reach, Text)> }

pub fn Awaited.new(lens: Lens, memory: Memory) -> Awaited {
  removals = memory.list().filter(awaits_return)
  Awaited {
    items: Set.of(removals.map(left => (lens.reach_of_item(left.location), left.value.json()))),
  }
}

// The item has been matched by its id.
pub fn returns_in_rewrite(lens: Lens, awaited: Awaited, item: Placed) -> Bool {
  not awaited.items.is_empty()
    and awaited.items.has((lens.reach_of_item(item.location), item.value.json()))
}

// Splits what's remembered where a value lands into what it's offered, and what stays remembered.
// Only an item's id says for sure that this is the value which left that data. It may be a
// lookalike's, so what the cargo replaces stays remembered, and a deleted one's stays whole.
pub fn share_out(
  lens: Lens,
  cargo: Cargo,
  recalled: Removal?,
  arrival: Placed,
) -> (Removal?, Removal?) {
  removal = recalled else return (none, none)
  if lens.identifies(arrival.location, arrival.value) { return (removal, none) }

  replaced = removal.hidden.filter(piece => cargo.clashes_with(lens, piece, arrival.location))
  if replaced.is_empty() { return (removal, none) }
  if not removal.was_moved { return (none, removal) }
  (removal, Removal { ..removal, hidden: replaced, inside: [] })
}
