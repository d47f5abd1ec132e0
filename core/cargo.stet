// Carries what shared steps hide in a value to a place that has some other steps too. The value is
// deleted and created, and this data is taken out of what's remembered and put in what's created.

import ./edits { Location, Segment, apply, get, is_within }
import ./recovery { Piece, hides_anything }
import ./sharing { Passage, Site, are_converted_alike }
import ./steps { Lens, Misfit }
import ./values { Fields, Value }

// The fields that a step names in one of its objects, as they are after that step.
pub data Parcel { site: Site, fields: Fields }

pub data Cargo {
  // These are addressed to where the value lands.
  parcels: List<Parcel> = [],
  // The steps there whose hosts have to hold some parcel.
  hosts: List<Site> = [],
  // The sites that the value leaves nothing behind at.
  emptied: List<Site> = [],
}

// `pieces` has the value in every shape, before it leaves.
pub fn Cargo.pack(passage: Passage, pieces: [Piece]) -> Cargo fails Misfit {
  lens = passage.lens
  parcels = pieces.flat_map(piece => parcels_in(lens, piece))
  var written = Set<Site>(), holders = Set<Site>()
  for parcel in parcels {
    if parcel.is_fresh(lens) { continue }
    written.add(parcel.site)
    hiders = parcel.site.hiders(lens)
    if not hiders.is_empty() and passage.twin(parcel.site) is not none { holders.extend(hiders) }
  }

  var cargo = Cargo {}
  if written.is_empty() { return cargo }

  for parcel in parcels {
    Parcel { site, fields } = parcel

    // What a created value would get is left out, so that it replaces nothing that's remembered.
    // But data that's hidden in other data goes with it, or else it could end up in a stranger.
    is_needed =
      written.has(site) or holders.has(site) or site.hiders(lens).any(hider => written.has(hider))
    if not is_needed { continue }

    twin = passage.twin(site) else continue
    if parcel.can_be_unpacked_at(lens, twin) { cargo.emptied.push(site) }
    cargo.hosts.append(twin.hosts(lens))
    cargo.parcels.push(Parcel { site: twin, fields })
  }

  cargo
}

pub fn sites_in(lens: Lens, pieces: [Piece]) -> List<Site> {
  pieces.flat_map(piece => parcels_in(lens, piece)).map(parcel => parcel.site)
}

fn parcels_in(lens: Lens, piece: Piece) -> List<Parcel> {
  step = lens.steps[piece.step]
  if piece.location.get(step.scope.size) is :field(name) {
    site = Site { step: piece.step, object: piece.location[..step.scope.size] }
    return [Parcel { site, fields: Map.of_pairs([(copy name, piece.value)]) }]
  }

  names = step.rule.names()
  step.objects_in(piece.location, piece.value).map(((object, fields)) => {
    Parcel { site: Site { step: piece.step, object }, fields: only(names, fields.value) }
  })
}

fn only(names: [Text], fields: Fields) -> Fields {
  Map.of_pairs(names.filter_map(name => (copy name, copy try fields.get(name))))
}

// Whether it's just what a newly created object would get.
fn Parcel.is_fresh(self, lens: Lens) -> Bool fails Misfit { @remade(lens, none) == @fields }

// Which new value a converted field had is no use where the field arrives with another old one.
fn Parcel.can_be_unpacked_at(self, lens: Lens, twin: Site) -> Bool fails Misfit {
  field = @site.rule(lens).converted_field() else return true
  are_converted_alike(lens, @site, twin, @old_view(lens).get(field))
}

fn Parcel.old_view(self, lens: Lens) -> Fields fails Misfit {
  lens.cross_object(@site.step, :backward, @site.object, @fields, none)
}

// The fields with the same old view, and the hidden data of `prior`.
fn Parcel.remade(self, lens: Lens, prior: Fields?) -> Fields fails Misfit {
  lens.cross_object(@site.step, :forward, @site.object, @old_view(lens), prior)
}

// Puts one step's parcels in a value that it has just created at this location.
pub fn Cargo.unpack(self, lens: Lens, step: Size, location: Location, edit value: Value)
    fails Misfit {
  for parcel in @parcels {
    if parcel.site.step != step { continue }
    rewrite(lens, parcel.site, location, edit value, created => {
      if created.old_view(lens) == parcel.old_view(lens) { return parcel.fields }
      if parcel.site.rule(lens).converted_field() is not none { return created.fields }
      created.remade(lens, parcel.fields)
    })
  }

  // What's remembered may be that the new side did without one of these.
  rule = lens.steps[step].rule
  (:hoist(host, _) | :nest(_, host)) = rule else return
  for site in @hosts {
    if site.step != step { continue }
    rewrite(lens, site, location, edit value, created => {
      var fields = copy created.fields
      if rule.lacks_host(fields) { fields[host] = Value.of_fields(Fields()) }
      fields
    })
  }
}

// Replaces the fields that a step names in one object, if that's in the value at this location.
fn rewrite(
  lens: Lens,
  site: Site,
  location: Location,
  edit value: Value,
  change: fn(Parcel) -> Fields fails Misfit,
) fails Misfit {
  if not is_within(site.object, location) { return }

  inner = site.object[location.size..]
  :object(object) = get(value, inner) else return
  names = site.rule(lens).names()
  var fields = copy object.value
  fields.retain((name, _) => not names.has(name))
  for name, child in change(Parcel { site, fields: only(names, object.value) }) {
    fields[name] = child
  }

  _ = apply(edit value, :set(inner, Value.of_fields(fields))) catch _ {
    panic("an object was just found there")
  }
}

// Returns what's left to remember of the pieces that the value's deletion displaced.
pub fn Cargo.left_behind(self, lens: Lens, take displaced: List<Piece>) -> List<Piece> {
  if @emptied.is_empty() { return displaced }

  displaced.filter_map(piece => {
    Piece { step, location, .. } = piece
    var value = copy piece.value
    for site in @emptied {
      if site.step == step {
        rewrite(lens, site, location, edit value, full => full.remade(lens, none))
      }
    }

    if hides_anything(lens, step, location, value) { Piece { step, location, value } } else { none }
  }) catch _ {
    panic("a piece was remade once already, when it was displaced")
  }
}

// Whether a parcel would replace some hidden data that's remembered from where the value lands.
pub fn Cargo.clashes_with(self, lens: Lens, piece: Piece, destination: Location) -> Bool {
  depth = piece.location.size
  @parcels.any(parcel => {
    site = parcel.site
    site.step == piece.step
      and depth <= site.object.size
      and piece.belongs_in(site.object[..depth], lens.holder_depth(site.step, destination))
      and get(piece.value, site.object[depth..]) is :object(fields)
      and not (Parcel { site, fields: fields.value }.is_fresh(lens) catch _ { false })
  })
}
