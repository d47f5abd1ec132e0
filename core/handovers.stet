// A value that's handed over is deleted and created, and its cargo goes from the one to the other.
// That's for any value that can't simply take all its hidden data along. Its two places may share
// only some of their steps, or none, or it may be returning to data that it once left behind.

import ./cargo { Cargo, sites_in }
import ./carriers { is_carried }
import ./chain { Chain }
import ./edits { Location, get, parent_of }
import ./matching { Ids }
import ./memory { Memory, Removal }
import ./placed { Counterparts, Placed }
import ./recovery { Piece }
import ./rules { Problem }
import ./sharing { Passage, Site }
import ./steps { Lens, Misfit }
import ./values { Value }

pub data Handover {
  ends: Counterparts,
  // The parts that the edit deletes from the item, and that are remembered where it lands. Their
  // locations start at the item. Any other is remembered with what the item leaves behind.
  deleted_parts: List<Location> = [],
}

// `holders` has every location with an item inside that the rewrite moves. Such a part has that
// item's hidden data too, which only a batch keeps track of well enough to leave out.
pub fn Handover.find_deleted_parts(edit self, chain: Chain, ids: Ids, holders: Set<Location>) {
  passage = Passage.new(chain.lens, @ends, ids)
  for part in passage.deleted {
    landing = passage.follow(part) else panic("it's part of the item")

    // A rewrite only hands over an item that's changing its steps, or returning from others.
    hidden = data_to_put_back(chain, part, landing, changes_steps: true, taken: [])
    if hidden is not none and not holders.has(part) {
      @deleted_parts.push(part[@ends.before.location.size..])
    }
  }
}

// One rewrite or batch may both move a value and delete a part of it. If the part could be put back
// where the value lands, this returns the hidden data to remember there, without the sites that are
// `taken` by others. If not, it's remembered with what the value leaves behind.
pub fn data_to_put_back(
  chain: Chain,
  part: Location,
  landing: Location,
  changes_steps: Bool,
  take taken: List<Site>,
) -> List<Piece>? fails Misfit {
  // Without what's hidden in its id, an object would be taken for another when the value returns.
  if changes_steps and part.has(:field(chain.lens.id_field)) { return none }

  hidden = Cargo { emptied: taken }.left_behind(chain.lens, chain.hidden_at(part))
  steps = chain.lens.hiding_places(landing).map(((step, _)) => step)
  if hidden.all(piece => steps.has(piece.step)) { hidden } else { none }
}

// What a value takes along. It can't have left yet.
pub fn cargo_between(chain: Chain, ends: Counterparts, ids: Ids) -> Cargo fails Misfit {
  Cargo.pack(Passage.new(chain.lens, ends, ids), chain.pieces_at(ends.before.location))
}

pub fn Handover.pack(self, chain: Chain, ids: Ids) -> Cargo fails Misfit {
  var cargo = cargo_between(chain, @ends, ids)
  for part in @deleted_parts {
    cargo.emptied.append(sites_in(chain.lens, chain.pieces_at(@ends.before.location[..] + part)))
  }

  cargo
}

// Takes out the removals from inside the item, with one for each of `deleted_parts`, and returns
// them as they'll be placed after the edit. Those from inside a deleted part stay with that part.
pub fn Handover.take_removals(self, edit memory: Memory, chain: Chain, ids: Ids) -> List<Removal> {
  for part in @deleted_parts {
    location = @ends.before.location[..] + part
    value = get(@ends.before.value, part) else panic("it's part of the item")
    memory.keep_latest(Removal {
      location,
      value,
      hidden: chain.hidden_at(location),
      inside: memory.copy_inside(location),
    })

    memory.reset_inside(location, [])
  }

  passage = Passage.new(chain.lens, @ends, ids)
  var following = List<Removal>(), staying = List<Removal>()
  for removal in memory.copy_inside(@ends.before.location) {
    parent = @ends.before.location[..] + parent_of(removal.location)
    if passage.keeps(parent) and passage.follow(parent) is some(landing) {
      following.push(Removal {
        ..removal,
        location: landing + removal.location.last_items(1),
        was_carried: is_carried(chain.lens, @ends.before.location, removal),
      })
    } else {
      staying.push(removal)
    }
  }

  if not following.is_empty() { memory.reset_inside(@ends.before.location, staying) }
  following
}

// As between lists with the same steps, an item isn't followed if neither list allows it to be
// created, or if the edit clears a wrapped field in the way that would erase its later items.
pub fn can_be_handed_over(chain: Chain, ends: Counterparts, ids: Ids) -> Bool {
  Counterparts { before, after } = ends
  if not can_create(chain.lens, ends, after.value) { return false }
  if before.value == after.value { return true }

  // If the move alone would erase them, they just don't fit where the item lands.
  unedited = Counterparts { before, after: Placed { ..after, value: before.value } }
  can_create(chain.lens, ends, before.value)
    and (not erases_later_items(chain, ends, ids) or erases_later_items(chain, unedited, ids))
}

fn erases_later_items(chain: Chain, ends: Counterparts, ids: Ids) -> Bool {
  cargo = cargo_between(chain, ends, ids) catch misfit { return misfit.problem is :would_erase }
  problem_creating(chain.lens, ends.after, cargo) is :would_erase
}

// Whether the steps at either end allow this value to be created.
fn can_create(lens: Lens, ends: Counterparts, value: Value) -> Bool {
  [ends.after.location, ends.before.location].any(location => {
    problem_creating(lens, Placed { location, value }, Cargo {}) is none
  })
}

fn problem_creating(lens: Lens, take item: Placed, cargo: Cargo) -> Problem? {
  for (step, location) in lens.hiding_places(item.location) {
    {
      item.value = lens.cross(step, :forward, location, item.value)
      cargo.unpack(lens, step, location, edit item.value)
    } catch misfit {
      return misfit.problem
    }
  }

  none
}
