// Keeps one document in step between programs on an old and a new version.

import ./chain { Chain }
import ./diffs { narrow }
import ./edits { BadLocation, Edit, Location, get, parent_of }
import ./steps { Lens, Misfit }
import ./values { Value }

// It has to be given every edit that either side makes, in the order that both apply them.
pub type Translator { chain: Chain }

pub fn Translator.from_new(take lens: Lens, take document: Value) -> Translator fails Misfit {
  Translator { chain: Chain.new(lens, document) }
}

// The new side starts from `new_document()`, which is this one upgraded.
pub fn Translator.from_old(take lens: Lens, take document: Value) -> Translator fails Misfit {
  upgraded = lens.upgrade(document)
  Translator.from_new(lens, upgraded)
}

pub fn Translator.old_document(self) -> Value { @chain.oldest() }

pub fn Translator.new_document(self) -> Value { @chain.newest() }

// Takes an edit that the old side made, and returns those that the new side should apply, in order.
// If it fails, nothing has changed.
pub fn Translator.forward(edit self, change: Edit) -> List<Edit> fails BadLocation | Misfit {
  var translated = List<Edit>()
  for small in narrow(@chain.oldest(), change, @chain.lens.id_field) {
    translated.append(@chain.send(:forward, small) catch e {
      @chain.roll_back(0)
      fail e
    })
  }

  @chain.commit()
  translated
}

// Takes an edit that the new side made, and returns those that the old side should apply, in order.
// There are none if the old view is the same as it was. If it fails, nothing has changed.
pub fn Translator.backward(edit self, change: Edit) -> List<Edit> fails BadLocation | Misfit {
  translated = @chain.send(:backward, change) catch e {
    @chain.roll_back(0)
    fail e
  }

  @chain.commit()
  if translated is [:move(origin, destination)]
      and are_alike(@chain.oldest(), origin, destination) {
    return []
  }

  translated
}

// Whether two locations are in one list, whose items from one to the other all look the same.
fn are_alike(document: Value, first: Location, second: Location) -> Bool {
  (:item(one), :item(other)) = (first.last(), second.last()) else return false
  if parent_of(first) != parent_of(second) { return false }
  :list(items) = get(document, parent_of(first)) else return false
  items[min(one, other)..=max(one, other)].all(item => item == items[one])
}
