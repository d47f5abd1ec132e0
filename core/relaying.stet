// Carries a batch from the new side along a chain, one edit at a time, so that what's remembered
// fares as it does with single edits. Only the result has to fit, so an edit that doesn't is held
// back, and its place is brought up to date at the end.

import ./chain { Chain, Meant }
import ./edits { BadLocation, Edit, Location, apply, before_removal, container_of, get, parent_of }
import ./overlays { BadEdit }
import ./location_sets { LocationSet }
import ./steps { Misfit }
import ./values { Value }

// Returns the edits as the old side would have made them. If it fails, some may have been sent.
pub fn relay(edit chain: Chain, changes: [Edit]) -> List<Meant> fails BadEdit | Misfit {
  claim chain.continues(old chain)
  claim if (old chain).is_in_step() { chain.is_in_step() }

  var meant = List<Meant>()
  for index, change in changes {
    meant.append(chain.send(:backward, change).meant catch _ {
      var detour = Detour { intended: chain.newest(), meant }
      for later in index..changes.size {
        detour.make(edit chain, changes[later]) catch BadLocation { location } {
          fail BadEdit { index: later, location }
        }
      }

      detour.finish(edit chain)
      return take detour.meant
    })
  }

  meant
}

// The rest of a batch, from the first edit that the chain refused.
type Detour {
  // The new document, with every edit so far.
  intended: Value,
  // The only places where the chain's may differ from it. An item that's held has a stand-in.
  held: LocationSet = LocationSet.new(),
  meant: List<Meant>,
}

fn Detour.make(edit self, edit chain: Chain, change: Edit) fails BadLocation {
  claim chain.continues(old chain)
  claim if (old chain).is_in_step() { chain.is_in_step() }

  :move(origin, destination) = change else {
    apply(edit @intended, change)
    return @write(edit chain, change)
  }

  // A value only takes its removals along if it's sent as a move.
  ends: List<Location> = [origin, before_removal(destination, origin) else []]
  for end in ends {
    if @held.outermost_around(end) is some(place) { _ = @release(edit chain, place) }
  }

  apply(edit @intended, change)
  if ends.all(end => @held.outermost_around(end) is none) and @send(edit chain, change) {
    carried = @held.follow_removal(origin)
    @held.follow_insertion(destination)
    for inner in carried { @held.add(destination[..] + inner) }
  } else {
    value = copy get(@intended, destination) else panic("it has just been moved there")
    @write(edit chain, :remove(origin))
    @write(edit chain, :insert(destination, value))
  }
}

// Sends or holds back an edit that isn't a move.
fn Detour.write(edit self, edit chain: Chain, change: Edit) {
  claim chain.continues(old chain)
  claim if (old chain).is_in_step() { chain.is_in_step() }

  location = copy change.locations()[0]
  if @held.outermost_around(location) is not none { return }

  is_sent = @send(edit chain, change)
  if change is :set(_, _) or location.last() is not :item(_) {
    if is_sent { @held.remove(location) } else { @held.add(location) }
  } else if is_sent and change is :remove(_) {
    _ = @held.follow_removal(location)
  } else if is_sent {
    @held.follow_insertion(location)
  } else if change is :insert(_, _) and @send(edit chain, :insert(location, :null)) {
    @held.follow_insertion(location)
    @held.add(location)
  } else {
    @held.add(parent_of(location))
  }
}

fn Detour.send(edit self, edit chain: Chain, change: Edit) -> Bool {
  claim chain.continues(old chain)
  claim if (old chain).is_in_step() { chain.is_in_step() }

  @meant.append(chain.send(:backward, change).meant catch _ { return false })
  true
}

// Brings a held place up to date, if what should be there fits.
fn Detour.release(edit self, edit chain: Chain, place: Location) -> Bool {
  claim chain.continues(old chain)
  claim if (old chain).is_in_step() { chain.is_in_step() }

  if get(chain.newest(), place) != get(@intended, place)
      and not @send(edit chain, @update_of(place)) {
    return false
  }

  @held.remove(place)
  true
}

fn Detour.update_of(self, place: Location) -> Edit {
  if get(@intended, place) is some(value) { :set(place, value) } else { :remove(place) }
}

fn Detour.finish(edit self, edit chain: Chain) fails Misfit {
  claim chain.continues(old chain)
  claim if (old chain).is_in_step() { chain.is_in_step() }

  var updates = List<Edit>()
  for place in @held.list().filter(place => @held.outermost_around(place) is none) {
    if not @release(edit chain, place) { updates.push(@update_of(place)) }
  }

  // Those that are left may only fit together.
  first = updates.first() else return
  last = if updates.size == 1 { copy first } else { @update_of(container_of(updates)) }
  @meant.append(chain.send(:backward, last).meant catch BadLocation(_) {
    panic("the documents agree on the way to a held place")
  })
}
