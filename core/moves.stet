// Finds the items that a rewrite or a batch from the old side takes out of one list and puts in
// another, by their ids. One that's transferred takes all its hidden data along, and any other is
// handed over.

import ./cargo { sites_in }
import ./carriers { find_carriers }
import ./chain { Chain }
import ./diffs { Difference, diff, diff_moved }
import ./edits { Edit, Location, get, innermost, parent_of }
import ./handovers { Handover, can_be_handed_over }
import ./matching { Ids, id_of }
import ./memory { Memory }
import ./placed { Counterparts, Next, Placed, Side, walk_items }
import ./returning { Awaited, returns_in_rewrite }
import ./sharing { Passage }
import ./steps { Lens, Reach }
import ./values { Value }

pub data Transfer {
  ends: Counterparts,
  // What else the edit does to the item, to be applied where it lands.
  inner: Difference,
}

pub data Moves {
  // Between lists with all the same steps. Each is ahead of those that start or end inside its
  // item.
  transfers: List<Transfer> = [],
  // Between lists that only share some steps, or none if the item carries removals, or all of them
  // if it's returning.
  handovers: List<Handover> = [],
  // Every item that leaves a list and has its id turn up in another, whether or not it's followed.
  items: List<Value> = [],
}

pub fn Moves.follows_nothing(self) -> Bool { @transfers.is_empty() and @handovers.is_empty() }

pub fn Moves.followed(self) -> List<Counterparts> {
  @transfers.map(transfer => transfer.ends) + @handovers.map(handover => handover.ends)
}

// The chain is only used to try edits, and is left as it was. `tries_lifting` leaves out the
// transfers whose items can't be lifted.
pub fn moves_in_rewrite(
  edit chain: Chain,
  memory: Memory,
  difference: Difference,
  ids: Ids,
  tries_lifting: Bool = false,
) -> Moves {
  claim chain.history == old chain.history and identical(chain.lens, old chain.lens)

  var moves = match_by_id(edit chain, difference, ids, tries_lifting)
  moves.hand_over_returning(chain.lens, memory)
  moves.add_carriers(chain, memory, difference, ids)
  moves.choose_handovers(chain, ids)
  moves
}

// The same for what a batch's edits don't account for. A batch only uses these to tell which item
// is which, so it doesn't matter yet whether one is returning.
pub fn moves_in_batch(edit chain: Chain, memory: Memory, leftovers: Difference, ids: Ids) -> Moves {
  claim chain.history == old chain.history and identical(chain.lens, old chain.lens)

  var moves = match_by_id(edit chain, leftovers, ids, tries_lifting: true)
  moves.add_carriers(chain, memory, leftovers, ids)
  moves.choose_handovers(chain, ids)
  moves
}

// Matches items between lists with all the same steps, and then between lists that share one.
fn match_by_id(edit chain: Chain, difference: Difference, ids: Ids, tries_lifting: Bool) -> Moves {
  claim chain.history == old chain.history and identical(chain.lens, old chain.lens)

  if difference.departures.is_empty() or difference.arrivals.is_empty() { return Moves {} }

  var search = Search { deepest: chain.lens.deepest_reach() }, transfers = List<Transfer>()
  search.add(chain.lens, difference)
  while search.take_outermost() is some(groups) {
    for id, group in groups {
      if group.departures is [before]
          and group.arrivals is [after]
          and search.id_counts.is_told_apart(chain, before)
          and can_be_edited(edit chain, before, after.value, ids)
          and (not tries_lifting or can_be_lifted(edit chain, before)) {
        inner = diff_moved(before, after, ids)
        search.add(chain.lens, inner)
        transfers.push(Transfer { ends: Counterparts { before, after }, inner })
      } else {
        search.leave_over(chain.lens, id, group)
      }
    }
  }

  var items = transfers.map(transfer => transfer.ends.before.value)
  var handovers = List<Handover>()
  for id, groups in replace(edit search.leftovers, Map()) {
    if search.out_of_reach.has(id) or groups.any(group => not group.arrivals.is_empty()) {
      for group in groups { items.append(group.departures.map(item => item.value)) }
      handovers.append(search.pair_off(chain, groups))
    }
  }

  Moves { transfers, handovers, items }
}

// A transfer ignores what's remembered where it lands, so a returning item is handed over instead.
fn Moves.hand_over_returning(edit self, lens: Lens, memory: Memory) {
  if @transfers.is_empty() { return }

  awaited = Awaited.new(lens, memory)
  var returning = List<Handover>()
  @transfers.retain(transfer => {
    is_back = returns_in_rewrite(lens, awaited, transfer.ends.after)
    if is_back { returning.push(Handover { ends: transfer.ends }) }
    not is_back
  })

  others = replace(edit @handovers, returning)
  @handovers.append(others)
}

fn Moves.add_carriers(edit self, chain: Chain, memory: Memory, difference: Difference, ids: Ids) {
  if difference.departures.is_empty() or difference.arrivals.is_empty() { return }

  for ends in take find_carriers(chain, memory, difference, @followed(), ids) {
    @items.push(ends.before.value)
    @handovers.push(Handover { ends })
  }
}

// Matches the leftover items that have one id, where each could only be the other.
fn Search.pair_off(edit self, chain: Chain, groups: [Group]) -> List<Handover> {
  departures = links_in(chain, groups)
  var claims = Map<Size, Int>(), handovers = List<Handover>()
  for departure in departures {
    for target in departure.targets { claims.increment(target) }
  }

  for Link { item, group, targets } in departures {
    // If it's in its own group, some exception has already ruled the pair out.
    if targets is [target]
        and target != group
        and claims[target] == 1
        and groups[target].arrivals is [after]
        and @id_counts.is_told_apart(chain, item) {
      handovers.push(Handover { ends: Counterparts { before: item, after } })
    }
  }

  handovers
}

// An item that departs, the index of its group, and those of the groups that it may have arrived
// in.
type Link { item: Placed, group: Size, targets: List<Size> }

fn links_in(chain: Chain, groups: [Group]) -> List<Link> {
  var links = List<Link>()
  for group, own in groups {
    for item in own.departures {
      var targets = List<Size>()
      for index, other in groups {
        if other.arrivals.first() is some(arrival)
            and shares_a_step(chain, item, arrival.location) {
          targets.push(index)
        }
      }

      links.push(Link { item, group, targets })
    }
  }

  links
}

// Whether an item's list shares a step with another. Their patterns usually show it, but not if a
// step has renamed or moved the part that they lead to.
pub fn shares_a_step(chain: Chain, item: Placed, destination: Location) -> Bool {
  lens = chain.lens
  if lens.have_a_common_step(item.location, destination) { return true }

  passage = Passage.whole(lens, item.location, destination)
  sites_in(lens, chain.pieces_at(item.location)).any(site => passage.twin(site) is not none)
}

// Leaves out the handovers that aren't allowed. If an item is still in its own list, inside one
// that's handed over, it goes along with that.
fn Moves.choose_handovers(edit self, chain: Chain, ids: Ids) {
  if @handovers.is_empty() { return }

  var passages = Map<Location, Passage>()
  @handovers.sort_by_int(handover => handover.ends.before.location.size)
  for handover in take replace(edit @handovers, []) {
    ends = handover.ends
    if not goes_along(chain, passages, ends.before) and can_be_handed_over(chain, ends, ids) {
      passages[ends.before.location] = Passage.new(chain.lens, ends, ids)
      @handovers.push(handover)
    }
  }

  @transfers.retain(transfer => not goes_along(chain, passages, transfer.ends.before))

  var holders = Set<Location>()
  for Counterparts { before, .. } in @followed() {
    for depth in 0..=before.location.size { holders.add(before.location[..depth]) }
  }

  for edit handover in @handovers { handover.find_deleted_parts(chain, ids, holders) }
}

fn goes_along(chain: Chain, passages: Map<Location, Passage>, item: Placed) -> Bool {
  passage = passages[innermost(passages, item.location) else return false]
  passage.keeps(item.location)
    and passage.follow(item.location) is some(landing)
    and shares_a_step(chain, item, landing)
}

// Returns the edit's `Ids.strangers`.
pub fn find_strangers(chain: Chain, difference: Difference) -> Set<Text> {
  var search = Search { deepest: chain.lens.deepest_reach() }, strangers = Set<Text>()
  search.add(chain.lens, difference)
  while search.take_outermost() is some(groups) {
    for id, group in groups { search.leave_over(chain.lens, id, group) }
  }

  for _, groups in search.leftovers {
    links = links_in(chain, groups)
    for link in links {
      if link.targets.is_empty() { strangers.add(link.item.value.json()) }
    }

    for index, group in groups {
      if links.any(link => link.targets.has(index)) { continue }
      for item in group.arrivals { strangers.add(item.value.json()) }
    }
  }

  strangers
}

// An item's hidden data may stand in the way of a change to it, as a wrapped field's later items
// do. Then it's deleted and created, since that's accepted and its hidden data is remembered.
fn can_be_edited(edit chain: Chain, item: Placed, after: Value, ids: Ids) -> Bool {
  chain.accepts(diff(item.location, item.value, after, ids))
}

// Lifting out an item's hidden data creates the item afresh, which the steps may not allow.
fn can_be_lifted(edit chain: Chain, item: Placed) -> Bool {
  chain.accepts([Edit.set(item.location, item.value)])
}

// The items that have one id, and left or entered lists with the same steps.
type Group { departures: List<Placed> = [], arrivals: List<Placed> = [] }

// Ids are held as JSON.
type Search {
  deepest: Int,
  waiting: Map<Reach, Map<Text, Group>> = Map(),
  leftovers: Map<Text, List<Group>> = Map(),
  // The ids that arrive in lists with no steps.
  out_of_reach: Set<Text> = Set(),
  id_counts: IdCounts = IdCounts {},
}

fn Search.add(edit self, lens: Lens, difference: Difference) {
  for placed in difference.departures { @add_value(lens, :before, placed) }
  for placed in difference.arrivals { @add_value(lens, :after, placed) }
}

// These items aren't matched with each other, but those inside them may be.
fn Search.leave_over(edit self, lens: Lens, id: Text, group: Group) {
  @leftovers.get_or_insert(id, []).push(group)
  for item in group.departures {
    for child in take item.containers(@deepest) { @add_value(lens, :before, child) }
  }

  for item in group.arrivals {
    for child in take item.containers(@deepest) { @add_value(lens, :after, child) }
  }
}

// Adds the outermost items that have ids. What's inside one waits until it's known whether it
// moved.
fn Search.add_value(edit self, lens: Lens, side: Side, take placed: Placed) {
  deepest = @deepest
  walk_items(placed, lens.id_field, (item, id) => @add_item(lens, side, item, id), deepest)
}

fn Search.add_item(edit self, lens: Lens, side: Side, item: Placed, found: read Value?) -> Next {
  // If no step reaches an item, nothing can be hidden in it.
  reach = lens.reach_of_item(item.location)
  if reach.is_empty() {
    if side is :after and found is some(id) { @out_of_reach.add(id.json()) }
    return :pass_over
  }

  id = found else return :look_inside
  edit group = @waiting.get_or_insert(reach, Map()).get_or_insert(id.json(), Group {})
  match side {
    :before => group.departures.push(item)
    :after => group.arrivals.push(item)
  }

  :pass_over
}

// Takes the groups of some lists that aren't inside any waiting item, so that no more can join
// them. Each step that reaches an inner item reaches the item around it too, at a smaller depth.
fn Search.take_outermost(edit self) -> Map<Text, Group>? {
  reaches = @waiting.keys()
  outermost = try reaches.min_by(reach => (-reach.size, reach.sum(contact => contact.depth)))
  @waiting.swap_remove(outermost)
}

// How often each id occurs, in the lists that have been asked about.
pub data IdCounts { lists: Map<Location, Map<Text, Int>> = Map() }

// If another item of its list had the same id, then that id is still there.
pub fn IdCounts.is_told_apart(edit self, chain: Chain, item: Placed) -> Bool {
  list = copy parent_of(item.location)
  counts = @lists.get_or_insert_by(list, () => count_ids(chain, list))
  id_of(item.value, chain.lens.id_field) is some(id) and counts[id.json()] == 1
}

fn count_ids(chain: Chain, list: Location) -> Map<Text, Int> {
  :list(items) = get(chain.oldest(), list) else panic("an item that departs was in a list")
  var counts = Map<Text, Int>()
  for item in items {
    if id_of(item, chain.lens.id_field) is some(id) { counts.increment(id.json()) }
  }

  counts
}
