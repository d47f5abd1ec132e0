// Translates edits between an old and a new document shape, so that programs on different versions
// can keep working on the same data.

pub module

import ./core/edits
import ./core/memory
import ./core/overlays
import ./core/recovery
import ./core/rules
import ./core/saving
import ./core/steps
import ./core/translator
import ./core/values

pub type Translator = translator.Translator
pub type Removal = memory.Removal
pub type Standing = memory.Standing
pub type Piece = recovery.Piece
pub type StrayRemoval = saving.StrayRemoval

// Documents and edits

pub type Value = values.Value
pub type Segment = edits.Segment
pub type Location = edits.Location
pub type Edit = edits.Edit
pub type BadLocation = edits.BadLocation
pub type BadEdit = overlays.BadEdit

// Reads a location such as "tasks/0/title", in which a part that's all digits is an index. It's for
// literals. If a name comes from data, it may be a number or hold a slash, so use a Segment.
pub fn at(path: Str) -> Location { edits.at(path) }

// Returns the value at a location, if there is one.
pub fn get(document: Value, location: [Segment]) -> read Value? {
  from document

  edits.get(document, location)
}

// Applies an edit, and returns the one that undoes it. If it fails, the document is unchanged.
pub fn apply(edit document: Value, change: Edit) -> ignorable Edit fails BadLocation {
  edits.apply(edit document, change)
}

// Steps. Each applies to the top of the document, until `inside` moves it down.

pub type Lens = steps.Lens
pub type Step = steps.Step
pub type Selector = steps.Selector
pub type Rule = rules.Rule
pub type Blank = rules.Blank
pub type Pair = rules.Pair
pub type BadStep = steps.BadStep
pub type Reason = steps.Reason
pub type Misfit = steps.Misfit
pub type Problem = rules.Problem

pub fn rename(old_name: Str, new_name: Str) -> Step { Step { rule: :rename(old_name, new_name) } }

// A field that only the new shape has. An object that the old side creates gets the initial value,
// if there is one.
pub fn add(field: Str, initial: Value? = none) -> Step { Step { rule: :add(field, initial) } }

// Moves a field up, out of the object in the field `host`.
pub fn hoist(host: Str, field: Str) -> Step { Step { rule: :hoist(host, field) } }

// Moves a field down, into an object that both shapes always have. For a new object, use `nest`.
pub fn plunge(field: Str, host: Str) -> Step { Step { rule: :plunge(field, host) } }

// Gathers fields in an object that only the new shape has. Anything else in it is hidden.
pub fn nest(members: [Str], host: Str) -> Step {
  Step { rule: :nest(members.map(member => copy member), host) }
}

// Turns a single value into a list, whose first item is all that the old side sees. `blank` is how
// the old program clears the value. Clearing it the other way is refused while there are more
// items.
pub fn wrap(field: Str, blank: Blank) -> Step { Step { rule: :wrap(field, blank) } }

// Replaces a field's values, by a list of (old, new) pairs. Several new values may look the same to
// the old side, and then writing that one gives the first of them. A value that isn't listed is a
// misfit, but with `pass_others` it's the same in both shapes. Even then, the field can't hold a
// list or an object, and the old side can't use a value that's only listed as a new one.
pub fn convert(field: Str, pairs: [(Value, Value)], pass_others: Bool = false) -> Step {
  listed = pairs.map(((older, newer)) => Pair { older, newer })
  Step { rule: if pass_others { :convert_some(field, listed) } else { :convert(field, listed) } }
}
