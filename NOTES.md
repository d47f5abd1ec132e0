# Notes

## Open questions about the spec
- **What should happen when the old side deletes something that has hidden data inside?** If the new side kept it, the old document wouldn't equal the old view. If the deletion were refused, an old program could never delete a task again. So the new side is told to delete it, and the translator remembers the hidden data, which comes back when the old side puts the same thing back.
- **What should clearing a single value do to the list that it became?** Removing the first item would show the old side the second, and emptying the list would erase the rest. So a null holds the first place for as long as other items follow it. That can stand for a null or for a missing field, but not both, so the step says which, and the other is refused while it would erase items.
- **May a new version drop a field?** No step does, since the old view couldn't then be worked out from the new document. Rename the field to something that the new program ignores.
- **Who orders edits that were made at the same time?** The caller does. A translator takes one sequence of edits, from either side, each made against the document as it stands.

## Rules that must always hold
1. Once the translated edits are applied, the old document equals the old view of the new one.
2. An edit from the older side never erases a field that it can't see.
3. An edit that touches only hidden data translates to nothing.
4. The steps are reversible: an old document that's upgraded looks just as it did to the old program.
5. An edit that's refused changes nothing.

## Other rules
- Numbers are kept and compared as they're written, so `1` and `1.0` differ, in an id or a `convert` pair too.
- JSON is written with each object's fields in order of name.
- A step passes over anything in its scope that isn't an object, such as a null item.
- Setting a list's item to one with another id replaces it, so the new item inherits no hidden data. Any other object that's set over an object counts as the same one, edited.
- Overwriting or removing a converted field is an edit of a field that the old side can see, so which of several new values it had isn't remembered.
- If the old side deleted several equal values from one place, the latest comes back first.
- When the new side deletes something, nothing is remembered, and earlier removals from inside it are forgotten.
- If a hoist comes before a `wrap`, deleting the host removes the wrapped field, which `blank: :null` refuses while there are later items. With the `wrap` first, the deletion is accepted and remembered.
