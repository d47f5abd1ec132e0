# Notes

README.md explains the words that are used here, such as card, rewrite, removal and shared step.

## Rules that must always hold
1. Once the edits that an edit or a batch translates to are applied, the old document equals the old view of the new one.
2. An edit or a batch from the old side never erases a field that it can't see. A deleted value's hidden data stays remembered.
3. An edit that touches only hidden data translates to nothing.
4. The steps are reversible: an old document that's upgraded looks just as it did to the old program.
5. An edit or a batch that's refused changes nothing. Both documents and the removals are as they were.
6. A value that the old side moves keeps what the shared steps hide in it. That covers a `move`, and a list's item whose id tells it apart, whichever rewrite or batch gets it there. If that data doesn't fit, the edit or the batch is refused. There are two exceptions, both for a card that's only matched by its id:
   - If a wrapped field of the card is also cleared in the way that would erase its later items, that card alone counts as deleted and created.
   - If the steps of neither list would allow the card to be created, the change is refused. If it also removes the part that can't be created, that card alone counts as deleted and created.
7. Hidden data never passes to an object with a different id, even if a step has renamed or moved the id. That holds both when an object is replaced and when remembered data comes back. Where a newcomer could only fit by taking the data of the object that it replaces, the edit is refused as a misfit.
8. Undoing a run of moves and deletions of cards with distinct ids brings back all their hidden data, whichever steps their lists have, unless the run itself returns a card to a list that it had left.
9. A value that a `convert` passes through arrives exactly as it was written.
10. What only a list's steps hide never comes back older than when the old side last took the card from that list. An id doesn't always say which card that is:
    - Ids get reused, and undoing a run of edits still has to restore a card that the old side deleted. So a later card with its id only counts as the same one if it looks the same as it's taken from that list, and doesn't go to a list with all the same steps.
    - Cards with no id, or two that were in one list with the same id, can't be told from their lookalikes. Of those that are moved out, the latest comes back first, even if it left nothing. But one may still get what an earlier one left, or what a deleted one had.

## Other rules

### Values and steps
- Numbers are kept and compared as they're written, so `1` and `1.0` differ, in an id or a `convert` pair too.
- JSON is written with each object's fields in order of name.
- A `convert` with `pass_others` is the case `:convert_some` of `Rule`, so a `match` on every case needs an arm for it.
- A step passes over anything in its scope that isn't an object, such as a null item.

### Deleting and replacing
- A field that's plunged into an object keeps its hidden data when that object is replaced.
- If an edit deletes or replaces something and moves items out of it, it's remembered as it looked before the edit, but without those items' hidden data. So an undo restores the rest, and moves them back.
- If a field is hoisted and then converted, deleting or replacing its host counts as overwriting the field, so which new value it had isn't remembered.
- If a hoist comes before a `wrap`, deleting the host removes the wrapped field, which `blank: :null` refuses while there are later items. With the `wrap` first, the deletion is accepted and remembered.
- If the old side deleted several equal values from one place, the latest comes back first. So `removals()` lists one that hid nothing, if it was deleted after one that did.
- If an object that a step hid something in has gone by the time its holder is put back, all that the step hid in that holder stays remembered instead. An object with no id of the old shape goes by any id field that the new side has given it, so a list's item that has gained one counts as gone.

### Moving
- A part of a value is the same in two places if it comes from the same place in the old shape, whatever steps have renamed or moved it. A nest's host is the same if it has the same name, and a part that's hidden is only the same if the step that hides it is shared.
- If a field reaches a shared `convert` with another value, because only one place converts it first, which new value it had is remembered with the rest of its card.
- Unless a moved value is a list's item with an id, what it replaces at its destination stays remembered, since that may be a lookalike's. If the equal one was deleted, and had data that would be replaced, the value takes nothing from it.
- An item with an id that moves between lists with all the same steps finds what a move or a rewrite once left at its destination. It doesn't take what was deleted or is outdated, or what an earlier version remembered.
- If the rewrite that moves a card to other steps also deletes a part of it, that part can be put back where the card lands, if the very steps that hid its data apply there. Otherwise it comes back when the card returns as it was.

### The removals from inside a value
- They follow the value when the old side moves it, but only come back under the very steps that hid them. Between lists that share no step, a rewrite or a batch only follows a card by its id if it holds a removal that it has taken to steps which couldn't give it back. Otherwise they wait for it in the list that it left.
- When a card's removal is outdated, so is any shared data in it, and so are the removals from inside the card that stayed with it.
- They're forgotten when the new side deletes the value, or replaces it by an object with a different id, and nothing is remembered about the value itself. They're also forgotten when it moves a card by a rewrite, between different steps, or by a batch into or out of a value that doesn't fit the steps at that moment.
- If the new side gives a wrapped list another first item, and either has no id, they pass to that one.

### Batches
- If a batch takes an item's id away and gives that id to another item, the one that ends with the id is the item.
- A value that a batch moves out of an item that's then matched by its id is still itself, unless comparing the item as in a rewrite finds it a match there.
- A value that a batch creates or moves only gets what was remembered before that batch.
- A batch that has a bad location is refused for that, even if an earlier edit doesn't fit.
