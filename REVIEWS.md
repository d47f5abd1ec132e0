# Reviews

## 2027-01-08, of f64a398

I read the code, and drove the package through a caller that isn't committed.

- By hand: `pass_others` beside wraps, renamed ids, lookalikes, odd JSON, documents 10,000 levels deep, and cards that both sides move in turn. That found bug 1.
- About 50,000 random runs of edits, saves and batches, with reloads in between. Some checked that the sides stay in step, that a refusal changes nothing and that no hidden value vanishes. The rest checked that cards keep their own data, and that undoing restores it. They found nothing, and no panic.
- Times for large batches, moves, deletions and undos, at 4,000 and 16,000 cards. That found bug 2.

### Bug 1: dragging a card away and back replaces its hidden data by an older value

The one step is `add("approved", :bool(false)).inside("done/*")`, and the new document is `{"todo":[],"done":[{"id":1,"approved":true}]}`.

1. The old side moves `done/0` to `todo/0`.
2. The new side moves it back, and sets `done/0/approved` to false.
3. The old side moves `done/0` to `todo/0`, and undoes that.

**Right:** `approved` is false, as it was just before 3. README.md says that what only the origin's steps hide comes back when the card returns, and rule 8 of NOTES.md says that an undo brings it back. The exception for what a newly created value would get is about shared steps, and none is shared here.

**The program:** `approved` is true, so a withdrawn approval is silently given again. It's the same if the old side drags by saves or by batches. The answer is right if 2 sets a value other than the initial one, or if 3 deletes the card and puts it back.

### Bug 2: a new batch that builds its cards in stages takes quadratic time

The one step is `plunge("t", "d").inside("todo/*")`, and the document is `{"todo":[]}`. One `backward_batch` imports cards: for each `i`, it inserts `{"id":i}` at `todo/i`, and then sets `todo/i/d` to `{"t":"x"}`.

**Right:** about a second, since only a batch's result has to fit, and "a batch costs about what it touches".

**The program,** in single runs:

| Cards | That batch | Each card inserted whole | In two stages from the old side |
|-|-|-|-|
| 4,000 | 0.9 s | 0.07 s | 0.1 s |
| 16,000 | 12 s | 0.2 s | 0.3 s |
| 32,000 | 87 s | 0.6 s | 1.0 s |

At that rate, the README's 100,000 tasks would take a quarter of an hour or more. With a `convert`, inserting each card with an unlisted null and then setting its status took 19 s for 16,000.

### Known gaps, for the owner to decide

README.md or NOTES.md names each of these. I tried them, and they could hurt a user.

Hidden data goes to the wrong object:
- Two items with no ids, `{"t":"a","n":0}` and `{"t":"b","n":1}`, are saved in the other order with `n` renumbered. Each gets the other's hidden data.
- Subtasks are numbered from 1 in each card. Replacing card 1 by card 2 gives the newcomer's subtask 1 the hidden note of the last one's, since ids must be unique across lists.
- A batch overwrites Ann's `id` and `name` with Bo's, and Bo gets her email.
- After a hoist and then a wrap, a new assignee gets the last one's second email.

An older value comes back:
- A "high" card is dragged from `todo` to `done`, by way of a list with no steps. The new side sets it to "low" and then to "normal", the initial value. Dragged to `todo`, it's "high" again. This is like bug 1, but the README allows it for a shared step.

Hidden data is lost, or is only remembered:
- The old side changes a status from "wip" and back, and "review" becomes "doing".
- A card is reset if it's cut and pasted into another list by single edits, or if a save moves it between objects that are keyed by id.
- A card that's retitled while it's out of `done` returns without its `closedBy`.
- The old side deletes a subtask. The new side moves its card by a save, or by a batch into a column that doesn't fit yet. Undoing the deletion no longer restores the subtask's hidden data.

A document won't open:
- With `pass_others` and "" converted to null, as in the README's example, one old due date that's already null is a misfit.
- If edits make a document more than 10,000 levels deep, `save()` succeeds, but its text can't be loaded.

## 2027-01-08, a second look, of 012efc4

The code is the same as above, so bugs 1 and 2 are still open. I looked where that review didn't, through a caller that isn't committed.

- By hand: cards that return to a list after the new side has edited their hidden data. That found bugs 3, 4 and 5.
- About 19,000 random runs that made each old edit in five ways (a move, a save and three kinds of batch) and compared the answers, with hidden edits in between. About 77,000 more moved columns, cards and subtasks between two boards, and traced each hidden value to its owner. There was no panic. The cases that I read among those flagged were bug 3, or were documented.
- Times at 2,000 and 8,000 cards for moving, splitting and restoring whole columns, and for objects keyed by id. Also a lens of 81 steps, 100,000 removals, and a save cut short at every byte. They found no bug.

### Bug 3 (the worst so far): a save that drags a card back erases its hidden data for good

The new document is `{"todo":[],"done":[{"id":1,"priority":1,"closedBy":"Ann"}]}`, and the steps are:

- `add("notes").inside("*/*")`
- `add("priority", :text("normal")).inside("*/*")`
- `convert("priority", …).inside("done/*")`, from "normal" to 1 and from "high" to 2
- `add("closedBy").inside("done/*")`

1. The old side moves `done/0` to `todo/0`.
2. The new side sets `todo/0/priority` to "urgent", and `todo/0/notes` to "call Bo".
3. The old side saves `{"todo":[],"done":[{"id":1}]}`.

**Right:** 3 fails with `Misfit`, and nothing changes. README.md says so "if what goes along doesn't fit the steps where it lands". That's what happens if 3 is a `move` or a batch that removes and inserts the card, or if the card had no `closedBy`.

**The program:** it accepts the save, and the card becomes `{"id":1,"priority":1}`. "call Bo" and "urgent" are in neither the document nor the removals, and undoing the save doesn't bring them back. That's against SPEC.md's "never erases a field it can't see", and rules 2 and 6.

If `closedBy` is the first step, the `move` is accepted too and resets the card, though then its data is remembered. It takes no `convert`: with `nest(["t"], "m")` in both lists and `add("by")` inside `done/*/m`, a card that has `m/by`, and is given another while it's in `todo`, loses `m`'s other hidden fields as well.

### Bug 4: after a step renames the id, a newcomer gets the last person's hidden data

The steps are `wrap("owner", blank: :null).inside("*/*")`, `rename("id", "key").inside("*/*/owner/*")` and `add("signed").inside("done/*/owner/*")`. The new document is `{"todo":[],"done":[{"id":1,"owner":[{"key":"ann"},{"key":"bo","signed":true}]}]}`.

1. The old side moves `done/0` to `todo/0`.
2. The new side sets `todo/0/owner/1` to `{"key":"cy"}`, or removes Bo and inserts Cy.
3. The old side takes the card back to `done/0`, by a move, a save or a batch.

**Right:** Cy has no `signed`, by rule 7, and Bo's stays remembered. That's the answer without the rename.

**The program:** the second owner is `{"key":"cy","signed":true}`, and nothing is remembered. Cy has Bo's signature.

### Bug 5: giving a subtask an id keeps its card's hidden data from coming back

The steps are `add("id").inside("*/*/subs/*")` and `add("ok").inside("done/*/subs/*")`. The new document is `{"todo":[],"done":[{"id":1,"subs":[{"t":"a","ok":true},{"t":"b","ok":true}]}]}`.

1. The old side moves `done/0` to `todo/0`.
2. The new side sets `todo/0/subs/0/id` to 7, which the old side can't see.
3. The old side takes the card back to `done/0`, by a move, a save or a batch.

**Right:** both subtasks have `ok` again. README.md says that it comes back when the card returns looking the same, and neither subtask has gone. That's the answer if the added field is called `uid`.

**The program:** neither has `ok`, which is only remembered.

### More known gaps, for the owner to decide

README.md or NOTES.md names each of these. I tried them, and they could hurt a user.

- With no ids, a new blank card gets the hidden note of a blank one that was deleted from its list, however long ago.
- The old side deletes a subtask and then its card. Undoing both in one batch restores the hidden data of neither, though single edits restore it all. It's the same if two saves delete a list's cards, the second leaving null, and one save brings them back.
- While a card is out of `done`, the new side removes its second owner, who had signed. The card returns without the first owner's `signed` too.
- A save that moves a card and clears its wrapped field in the other way resets all of the card's hidden data. A batch that does the same by a `move` is refused.
- The new side moves a card out of `done` with its `closedBy`. The old side then sees that field, and is refused when it drags the card back.
- One save that deletes the first half of 100,000 tasks took 20 s with five steps, and so did its undo.
