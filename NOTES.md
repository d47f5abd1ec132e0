# Notes

## Open questions about the spec
- **Should a move between different steps keep the hidden data that both places have?** It counts as a deletion and an insertion. So if only `done` has some step, a card that a save moves there loses its priority too, as does a node that changes depth in a tree. That's remembered, but it strains rule 2. A `move` edit keeps what's hidden by steps before the first that differs, so their order matters, and two values that look the same can end up with each other's remaining data.
- **Should objects be followed by id outside lists, or across edits?** They aren't. A save that swaps an assignee and a reviewer, or moves a card between objects that are keyed by id, deletes and creates them, as a cut and paste does. Their hidden data is only remembered.
- **Should the removals from inside a card follow it when the new side moves it by a save, or between different steps?** They follow the document as the old side sees it, which is sent a removal and an insertion, so they're forgotten. Likewise, if a wrapped list gets another first item and either has no id, they pass to that one.
- **What if a save of a list gives an item an id, or takes it away, and changes the item too?** That looks just like deleting one card and starting another, so it counts as that, and the hidden data is remembered. Matching them by position would keep it, but would give a deleted card's data to a new draft.
- **What if one save moves a card and also clears a wrapped field in the way that would erase its later items?** The card can't keep them, and the save has always been accepted. So that card alone counts as deleted and created, and all its hidden data is remembered.
- **What if an object is replaced where the steps allow no new one to be created?** That happens if, say, a `plunge` needs a host that an `add` gives no initial value. The newcomer could only fit by taking the last one's hidden data, so the edit is refused as a misfit, though it used to be accepted.
- **What if one save moves a card that the steps wouldn't allow to be created?** It's refused, though a `move` edit is accepted. If the save also removes the part that can't be created, that card alone counts as deleted and created, and its hidden data is remembered. Both this and the move that clears a wrapped field are exceptions to rule 6.
- **Whose are the later items of a field that's hoisted out of an object and then wrapped?** They're taken to be the outer object's, as they are for a deletion, so they stay when the inner one is replaced. With the `wrap` first, they go with it. So in the first order, a new assignee gets the last one's second email, despite rule 7.
- **Should an undo restore which new value a converted field had?** It doesn't, so ticking and unticking a task on the old side turns "blocked" into "open".

## Rules that must always hold
1. Once the translated edits are applied, the old document equals the old view of the new one.
2. An edit from the older side never erases a field that it can't see.
3. An edit that touches only hidden data translates to nothing.
4. The steps are reversible: an old document that's upgraded looks just as it did to the old program.
5. An edit that's refused changes nothing.
6. An item that one edit moves between lists with the same steps keeps its hidden data, if its id tells it apart.
7. Replacing an object by one with a different id never hands its hidden data to the newcomer.

## Other rules
- Numbers are kept and compared as they're written, so `1` and `1.0` differ, in an id or a `convert` pair too.
- JSON is written with each object's fields in order of name.
- A step passes over anything in its scope that isn't an object, such as a null item.
- A field that's plunged into an object keeps its hidden data when that object is replaced.
- If an edit deletes or replaces something and moves items out of it, it's remembered as it looked before the edit, but without those items' hidden data. So an undo restores the rest, and moves them back.
- Overwriting or removing a converted field is an edit of a field that the old side can see, so which of several new values it had isn't remembered. That includes deleting or replacing a host that it was hoisted out of before it was converted.
- If an object that a step hid something in has gone by the time its holder is put back, all that the step hid in that holder stays remembered instead.
- If the old side deleted several equal values from one place, the latest comes back first. So `removals()` lists one that hid nothing, if it was deleted after one that did.
- When the new side deletes something, or replaces it by an object with a different id, nothing is remembered, and earlier removals from inside it are forgotten.
- If a hoist comes before a `wrap`, deleting the host removes the wrapped field, which `blank: :null` refuses while there are later items. With the `wrap` first, the deletion is accepted and remembered.
