// Works out which steps apply to the same part of a value in the place that it leaves and the one
// that it lands in. A part is known by where it came from, whatever the steps have called it since.

import ./diffs { diff_moved }
import ./edits { Location, Segment, is_within }
import ./matching { Ids, match_items }
import ./placed { Counterparts }
import ./rules { Rule }
import ./steps { Lens }
import ./values { Value }

// One object that a step applies to. It has the same location on both sides of that step.
pub data Site { step: Size, object: Location }

// A location in the shape that this many steps leave.
type Part { shape: Size, location: Location }

fn Site.whole(self) -> Part { Part { shape: @step, location: @object } }

// What a step applies to: the field that it wraps or converts, or else its whole object.
fn Site.part(self, lens: Lens) -> Part {
  var part = @whole()
  if @rule(lens) is :wrap(field, _) | :convert(field, _) | :convert_some(field, _) {
    part.location.push(:field(field))
  }

  part
}

pub fn Site.rule(self, lens: Lens) -> read Rule {
  from lens

  lens.steps[@step].rule
}

// The same part one shape earlier, unless this is the first that has it.
fn Part.earlier(self, lens: Lens) -> Part? {
  step = try Size.of(@shape - 1)
  Part { shape: step, location: try lens.steps[step].old_place(@location) }
}

// The same part in the first shape that has it.
fn Part.source(take self, lens: Lens) -> Part {
  // allow(may-not-terminate): Each round goes back one shape.
  while @earlier(lens) is some(earlier) { self = earlier }
  self
}

// Whether the old side can see what's at a location, in the shape that this many steps leave.
pub fn is_in_old_shape(lens: Lens, shape: Size, location: Location) -> Bool {
  Part { shape, location }.source(lens).shape == 0
}

// Where the steps have put an object's id, in the shape that this many of them leave.
pub fn id_location(lens: Lens, shape: Size, object: Location) -> Location? {
  // A wrapped list's later items are shaped like its first, though earlier steps never saw them.
  first = object.map(segment => if segment is :item(_) { Segment.item(0) } else { segment })
  source = Part { shape, location: first }.source(lens)
  var id = source.location[..] + [Segment.field(lens.id_field)]
  for step in lens.steps[source.shape..shape] { id = try step.own_places(id).first() }

  // If the id has been hoisted out of such a list, it's only the first item's.
  var common = object.size
  while not is_within(id, first[..common]) { common -= 1 }
  if object[common..] == first[common..] { object[..common] + id[common..] } else { none }
}

// The step that made a source, which is none if the old side can see it.
fn Part.maker(self, lens: Lens) -> Site? {
  step = try Size.of(@shape - 1)
  Site { step, object: @location[..lens.steps[step].scope.size] }
}

// The hoist or the nest that has just been applied, if this is its host.
fn Part.hosted_by(self, lens: Lens) -> Site? {
  if lens.steps.get(@shape - 1) is some(step) and step.may_lack(@location) {
    @maker(lens)
  } else {
    none
  }
}

// A part in every shape back to the old one. Before a step made it, it's that step's object.
fn Part.trail(self, lens: Lens) -> List<Part> {
  var trail: List<Part> = [self]
  for step in reverse 0..@shape {
    later = trail[trail.size - 1]
    depth = lens.steps[step].scope.size
    trail.push(later.earlier(lens) else Part { shape: step, location: later.location[..depth] })
  }

  trail
}

fn Part.old_location(self, lens: Lens) -> Location { @trail(lens)[@shape].location }

// The old value that a site's hidden data belongs to. For a wrap's later items, that's the object
// which has both the step's object and its field.
pub fn Site.owner(self, lens: Lens) -> Location {
  part = @part(lens).old_location(lens)
  if @rule(lens) is not :wrap(_, _) { return part }

  var object = @whole().old_location(lens)
  while not object.is_empty() and not is_within(part, object) { _ = object.pop() }
  object
}

// The earlier hoists and nests whose hosts have to be there for the object to be.
pub fn Site.hosts(self, lens: Lens) -> List<Site> {
  @whole().trail(lens).filter_map(part => part.hosted_by(lens))
}

// The earlier steps whose hidden data this one applies to, innermost first.
pub fn Site.hiders(self, lens: Lens) -> List<Site> {
  var hiders = List<Site>(), source = @part(lens).source(lens)

  // allow(may-not-terminate): Each maker is an earlier step.
  while source.maker(lens) is some(maker) {
    if source.hosted_by(lens) is none { hiders.push(maker) }
    source = maker.part(lens).source(lens)
  }

  hiders
}

// The steps with such a rule that apply to a source, in order.
fn Part.sites(self, lens: Lens, is_wanted: fn(Rule) -> Bool, is_field: Bool) -> List<Site> {
  var sites = List<Site>(), location = copy @location
  for index in @shape..lens.steps.size {
    step = lens.steps[index]
    if step.agrees_with(location) and step.scope.size <= location.size and is_wanted(step.rule) {
      site = Site { step: index, object: location[..step.scope.size] }
      if site.part(lens).location == location {
        sites.retain(earlier => not site.repeats(lens, earlier))
        sites.push(site)
      }
    }

    // A wrap puts an object in a list, but the field that had it is still the same field.
    places = if is_field { step.new_places(location) } else { step.own_places(location) }
    location = places.first() else break
  }

  sites
}

// Whether it adds the very field that an earlier step did, which then can't hide anything there.
fn Site.repeats(self, lens: Lens, earlier: Site) -> Bool {
  :add(name, _) = @rule(lens) else return false
  field = Part { shape: @step, location: @object + [Segment.field(name)] }
  field.source(lens).maker(lens) == earlier
}

// A value on its way from one place in the old document to another.
pub type Passage {
  pub readonly lens: read Lens,
  pub readonly origin: Location,
  destination: Location,
  // A rewrite may change the value too. These are the lists and objects that it deletes or
  // replaces, and the items that it gives another index, by where they were.
  pub readonly deleted: Set<Location> = Set(),
  indexes: Map<Location, Size> = Map(),
}

pub fn Passage.new(lens: Lens, ends: Counterparts, ids: Ids) -> Passage {
  from lens

  Counterparts { before, after } = ends
  var passage = Passage { lens, origin: before.location, destination: after.location }
  if before.value != after.value {
    passage.deleted.extend(diff_moved(before, after, ids).departures.map(gone => gone.location))
    passage.note_indexes(before.location, before.value, after.value, ids)
  }

  passage
}

// For a value that's unchanged, or a batch, which says itself what becomes of the value's parts.
pub fn Passage.whole(lens: Lens, origin: Location, destination: Location) -> Passage {
  from lens

  Passage { lens, origin, destination }
}

pub fn Passage.note_deleted(edit self, part: Location) { @deleted.add(part) }

pub fn Passage.note_index(edit self, item: Location, index: Size) { @indexes[item] = index }

fn Passage.note_indexes(edit self, location: [Segment], before: Value, after: Value, ids: Ids) {
  if before == after { return }

  match (before, after) {
    (:object(was), :object(now)) => for name, child in was {
      if now.get(name) is some(later) {
        @note_indexes(location + [Segment.field(name)], child, later, ids)
      }
    }
    (:list(was), :list(now)) => for index, source in match_items(was.value, now.value, ids) {
      was_at = source else continue
      item = location + [Segment.item(was_at)]
      if was_at != index { @indexes[item] = index }
      @note_indexes(item, was[was_at], now[index], ids)
    }
    else => {}
  }
}

// Returns the site that's shared with one in the value, where that lands.
pub fn Passage.twin(self, site: Site) -> Site? {
  rule = site.rule(@lens)
  twin = try @twin_among(site, other => other == rule)
  if rule is :wrap(_, _) and @follow(site.owner(@lens)) != twin.owner(@lens) { return none }
  twin
}

// If one part has several such steps, each is its own twin if it can be. The rest pair off in
// order.
fn Passage.twin_among(self, site: Site, is_alike: fn(Rule) -> Bool) -> Site? {
  if not @keeps(site.owner(@lens)) { return none }

  is_field = site.rule(@lens) is :wrap(_, _) | :convert(_, _) | :convert_some(_, _)
  source = site.part(@lens).source(@lens)

  // allow(may-not-terminate): Each call is about an earlier step.
  theirs = (try @landing_of(source)).sites(@lens, is_alike, is_field)
  if theirs.first_where(other => other.step == site.step) is some(twin) { return twin }

  ours = source.sites(@lens, is_alike, is_field)
  without_steps(theirs, ours).get(try without_steps(ours, theirs).find(site))
}

fn without_steps(sites: [Site], others: [Site]) -> List<Site> {
  sites.filter(site => others.all(other => other.step != site.step))
}

fn Passage.landing_of(self, source: Part) -> Part? {
  maker = source.maker(@lens) else return Part { shape: 0, location: try @follow(source.location) }

  // A nest's host isn't hidden data, so it's the same part whichever fields are gathered in it.
  twin = try if source.hosted_by(@lens) is not none and maker.rule(@lens) is :nest(_, host) {
    @twin_among(maker, rule => rule is :nest(_, other) and other == host)
  } else {
    @twin(maker)
  }

  Part { shape: twin.step + 1, location: twin.object + source.location[maker.object.size..] }
}

// Where an old location in the value ends up, whether or not it keeps what's there.
pub fn Passage.follow(self, location: [Segment]) -> Location? {
  if not is_within(location, @origin) { return none }

  var landing = copy @destination
  for depth in @origin.size..location.size {
    landing.push(
      if @indexes.get(location[..=depth]) is some(index) { :item(index) } else { location[depth] }
    )
  }

  landing
}

// Whether what's at an old location is part of the value, and still is when that lands.
pub fn Passage.keeps(self, location: [Segment]) -> Bool {
  is_within(location, @origin)
    and every depth in @origin.size..location.size { not @deleted.has(location[..=depth]) }
}

// Whether a field that reaches a conversion with this value reaches its twin with the same one.
pub fn are_converted_alike(lens: Lens, site: Site, twin: Site, value: Value?) -> Bool {
  site.earlier_conversions(lens, value) == twin.earlier_conversions(lens, value)
}

// Works back from the value that reaches the site, leaving out the steps that just pass it through.
fn Site.earlier_conversions(self, lens: Lens, take value: Value?) -> List<Rule> {
  sites =
    @part(lens).source(lens).sites(lens, rule => rule.converted_field() is not none, is_field: true)
  var conversions = List<Rule>()
  for site in reverse sites {
    if site.step >= @step { continue }

    rule = site.rule(lens)
    (:convert(_, pairs) | :convert_some(_, pairs)) = rule else panic("it was chosen as one")
    is_listed = pairs.any(pair => pair.older == value or pair.newer == value)
    if is_listed or rule is :convert(_, _) { conversions.push(rule) }
    if pairs.first_where(pair => pair.newer == value) is some(pair) { value = pair.older }
  }

  conversions
}
