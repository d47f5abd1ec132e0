# Notes

## Open questions about the spec
- **Is a card that the old side deleted the same card, for rule 13, as a later one with its id?** Ids get reused, and undoing a run of edits should still restore the deleted one. So it only counts as the same if the later one looks the same as it's taken from that list, and doesn't go to a list with all the same steps.
- **What does rule 13 mean for cards with no id, or two that were in one list with the same id?** They can't be told from their lookalikes. So of those that are dragged out, the latest comes back first, even if it left nothing. But one may still get what an earlier one left, or what a deleted one had.

## Rules that must always hold
1. Once the translated edits are applied, the old document equals the old view of the new one.
2. An edit from the older side never erases a field that it can't see.
3. An edit that touches only hidden data translates to nothing.
4. The steps are reversible: an old document that's upgraded looks just as it did to the old program.
5. An edit that's refused changes nothing.
6. A value that one old edit moves keeps what the shared steps hide in it, if the edit is a `move` or it's a list's item whose id tells it apart. If that doesn't fit, the edit is refused. There are two exceptions, both for saves:
   - If the save also clears a wrapped field in the way that would erase its later items, that card alone counts as deleted and created.
   - If the steps of neither list would allow the card to be created, the save is refused. If it also removes the part that can't be created, that card alone counts as deleted and created.
7. Replacing an object by one with a different id never hands its hidden data to the newcomer. Where the newcomer could only fit by taking that data, the edit is refused as a misfit.
8. Undoing a run of moves and deletions of cards with distinct ids brings back all their hidden data, whichever steps their lists have, unless the run itself returns a card to a list that it had left.
9. A batch is all or nothing. If it's refused, both documents and the removals are as they were. Otherwise rule 1 holds.
10. A list's item whose id tells it apart keeps what the shared steps hide in it, whichever edits a batch used to get it there. Rule 6's exceptions for saves stay.
11. A batch never erases what the old side can't see. A deleted value's hidden data stays remembered, as with single edits.
12. A value that a `convert` passes through arrives exactly as it was written.
13. What only a list's steps hide never comes back older than when the old side last took the card from that list.
14. Hidden data never comes back into an object with a different id, even if a step has renamed or moved the id.

## Other rules
- Numbers are kept and compared as they're written, so `1` and `1.0` differ, in an id or a `convert` pair too.
- JSON is written with each object's fields in order of name.
- A `convert` with `pass_others` is the case `:convert_some` of `Rule`, so a `match` on every case needs an arm for it.
- A step passes over anything in its scope that isn't an object, such as a null item.
- A field that's plunged into an object keeps its hidden data when that object is replaced.
- If an edit deletes or replaces something and moves items out of it, it's remembered as it looked before the edit, but without those items' hidden data. So an undo restores the rest, and moves them back.
- Unless a moved value is a list's item with an id, what it replaces at its destination stays remembered, since that may be a lookalike's. If the equal one was deleted, and had data that would be replaced, the value takes nothing from it.
- An item with an id that moves between lists with all the same steps finds what a move or a save once left at its destination. It doesn't take what was deleted or is outdated, or what an earlier version remembered.
- A part of a value is the same in two places if it comes from the same place in the old shape, whatever steps have renamed or moved it. A nest's host is the same if it has the same name, and a part that's hidden is only the same if the step that hides it is shared.
- If a field reaches a shared `convert` with another value, because only one place converts it first, which new value it had is remembered with the rest of its card.
- The removals from inside a value follow it when the old side moves it, but only come back under the very steps that hid them. Between lists that share no step, a save or a batch only follows a card by its id if it holds a removal that it has taken to steps which couldn't give it back. Otherwise they wait for it in the list that it left.
- If the save that moves a card to other steps also deletes a part of it, that part can be put back where the card lands, if the very steps that hid its data apply there. Otherwise it comes back when the card returns as it was.
- The removals from inside a card are forgotten when the new side moves it by a save, or between different steps. If a wrapped list gets another first item and either has no id, they pass to that one.
- Overwriting or removing a converted field is an edit of a field that the old side can see, so which of several new values it had isn't remembered. That includes deleting or replacing a host that it was hoisted out of before it was converted.
- If an object that a step hid something in has gone by the time its holder is put back, all that the step hid in that holder stays remembered instead.
- When hidden data is put back, an object with no id of the old shape goes by any id field that the new side has given it. So it counts as gone if it's a list's item that has gained one.
- When a removal is outdated, so is any shared data in it, and so are the removals from inside its card that stayed with it.
- If the old side deleted several equal values from one place, the latest comes back first. So `removals()` lists one that hid nothing, if it was deleted after one that did.
- When the new side deletes something, or replaces it by an object with a different id, nothing is remembered, and earlier removals from inside it are forgotten.
- If a hoist comes before a `wrap`, deleting the host removes the wrapped field, which `blank: :null` refuses while there are later items. With the `wrap` first, the deletion is accepted and remembered.
- If a batch takes an item's id away and gives that id to another item, the one that ends with the id is the item.
- A value that a batch moves out of an item that's then matched by its id is still itself, unless comparing the item as in a save finds it a match there.
- A value that a batch creates or moves only gets what was remembered before that batch.
- A batch that has a bad location is refused for that, even if an earlier edit doesn't fit.
- If a new batch moves a card into or out of a value that doesn't fit the steps at that moment, the removals from inside the card are forgotten.
