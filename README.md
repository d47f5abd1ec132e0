# lenses

This package lets two programs keep editing one JSON document, though they run different releases of your application and expect different shapes. They're called the *old side* and the *new side*.

You describe how the shape changed as a *lens*, which is a list of reversible steps, such as renaming a field. A *translator* then turns each edit that one side makes into the edits that the other side should apply.

The *old view* is the new document as it looks in the old shape. Whatever that shape can't express, such as an added field, is *hidden data*. The package keeps three main rules:

1. Once the translated edits are applied, the old document equals the old view of the new one.
2. An edit from the old side never erases a field that it can't see. If it deletes something with hidden data inside, the translator remembers that data.
3. An edit that touches only hidden data translates to nothing.

## Getting started

Add the package to a Stet project with `stet add PATH_TO_THIS_FOLDER local/lenses`. Put this program in src/main.stet, and run it with `stet run src/main.stet`.

```stet
import local/lenses { Edit, Lens, Translator, Value, add, apply, at, rename, wrap }

fn main() {
  // The new release renames a field, allows several owners and adds a priority.
  lens = Lens.new([
    rename("name", "title"),
    wrap("owner", blank: :null),
    add("priority", :text("normal")),
  ])

  var older = Value.parse(`{"name": "Paint the fence", "owner": "Ann"}`)
  var translator = Translator.from_old(lens, older)
  var newer = translator.new_document()

  // The new side adds a second owner. The old side can't see that, so it's sent nothing.
  addition = Edit.insert(at("owner/1"), :text("Bo"))
  for change in translator.backward(addition) { apply(edit older, change) }
  apply(edit newer, addition)

  // The old side sets the whole document. The new side is sent only what changed, so Bo stays.
  rewrite = Edit.set(at(""), Value.parse(`{"name": "Paint the shed", "owner": "Cy"}`))
  for change in translator.forward(rewrite) { apply(edit newer, change) }
  apply(edit older, rewrite)

  Console.print("{older}")
  Console.print("{newer}")
}
```

It prints the two documents:

```text
{"name":"Paint the shed","owner":"Cy"}
{"owner":["Cy","Bo"],"priority":"normal","title":"Paint the shed"}
```

Your own program works in the same way:

- Start a translator with `Translator.from_old` or `Translator.from_new`.
- Give `forward` each edit that the old side makes, and `backward` each that the new side makes. Apply what they return to the other side, in order. If one user action arrives as several edits, give them to `forward_batch` or `backward_batch` instead.
- Call the translator before you apply an edit yourself. It refuses an edit that doesn't fit the steps or has a bad location, and then nothing has changed.
- Put concurrent edits in one order first, since the translator doesn't merge them.
- To carry on after a restart, store the JSON that `translator.save()` returns, and give it to `Translator.load(lens, text)`.

demo/main.stet is a longer story, which prints each edit that's sent.

## What's proved and what's only tested

These are proved for every lens and document:

- Every single edit keeps the first main rule, apart from a few kinds by which the old side moves or replaces a value, which are only tested.
- A refused edit or batch leaves both of the translator's documents as they were.
- If an old document can be converted to the new shape and back, it's unchanged.
- One step by itself keeps the fields and items that it hides when the old side edits their object, and sends nothing when the new side sets, inserts or removes them.

These are only tested, mostly with random lenses and edits:

- Batches keep the first main rule, and so do those few kinds of old edit.
- A whole translator keeps the second and third main rules.
- Hidden data stays with the right object as that's moved, deleted and put back.
- A translator accepts the edits that it should, and carries on correctly after it's saved and loaded.

The proofs don't rule out a panic. [The last section](#the-proofs-and-tests-in-detail) says exactly what each of these covers.

## Steps

| Step | Old | New | Hidden from the old side |
|-|-|-|-|
| `rename("a", "b")` | `{"a": 1}` | `{"b": 1}` | |
| `add("b", initial)` | `{}` | `{"b": initial}` | `b`. Without an initial value, it starts out missing |
| `hoist("h", "a")` | `{"h": {"a": 1}}` | `{"a": 1, "h": {}}` | |
| `plunge("a", "h")` | `{"a": 1, "h": {}}` | `{"h": {"a": 1}}` | |
| `nest(["a"], "h")` | `{"a": 1}` | `{"h": {"a": 1}}` | The other fields of `h` |
| `wrap("a", blank: :null)` | `{"a": 1}` | `{"a": [1]}` | The *later items*, which are all but the first |
| `convert("a", [(x, y), (x, z)])` | `{"a": x}` | `{"a": y}` | Whether it's `y` or `z` |
| The same with `pass_others: true` | Also `{"a": w}` | `{"a": w}` | The same |

Each step starts from the shape that the last one left. It applies to the top of the document, or with `.inside("tasks/*")` to every object that the pattern leads to. `*` is any item or field, and `todo|done` is either name. A field that a step names may be missing. `lens.old_view(document)` and `lens.upgrade(document)` convert whole documents.

- A *host* is the object `h` above, which a step moves fields into or out of. `plunge` always needs its host to be an object. For `hoist` and `nest` it may also be null or missing, and it's created when it's needed.
- A *misfit* is data that contradicts a step, such as an old document that has a field named `b` above. The call fails with `Misfit`, which says where it is.
- A wrap's `blank` says whether the old program clears the value with `:null` or by leaving the field `:missing`, and that's how an empty list looks to it. If there are later items, a null takes the first place, as in `[null, "Bo"]`, so the new program should skip it. Clearing the value the other way is refused while it would erase them.
- No step drops a field, since the old view is worked out from the new document. Rename it to something that the new program ignores.

### Converting only some values

`convert` has to list every value that its field can hold, unless you give it `pass_others: true`. Then any other text, number, true, false or null is the same in both shapes.

```stet
lens = Lens.new([
  convert("status", [(:text("wip"), :text("doing"))], pass_others: true).inside("*"),
  convert("due", [(:text(""), :null)], pass_others: true).inside("*"),
])

older = Value.parse(`[{"status": "wip", "due": "2027-03-01"}, {"status": "parked", "due": ""}]`)
newer = lens.upgrade(older)  // [{"due":"2027-03-01","status":"doing"},{"due":null,"status":"parked"}]
```

- A missing field stays missing, and a list or an object is still a misfit.
- An old value that's only listed as a new one is still a misfit, since it would come back as another. Here that's an old status of "doing", or an old due date of null. If old documents may have one, give it a pair with a new value of its own, such as `(:text("doing"), :text("doing (old)"))`.
- The new side may use a value that's only listed as an old one. A new "wip" looks like "wip" to the old side, as "doing" does.

## Edits

A document is a JSON `Value`. An `Edit` is one of these, and `json.encode` and `json.decode` write and read it.

| Edit | What it does |
|-|-|
| `:set(location, value)` | Replaces a value, or adds a field |
| `:insert(location, value)` | Adds an item, or a field that isn't there yet |
| `:remove(location)` | Removes an item or a field |
| `:move(origin, destination)` | Removes a value and then inserts it |

`at("tasks/0/title")` writes a location. For names that come from data, write `[:field(name), :item(0)]`. An edit that can't be made at its location fails with `BadLocation`.

## What happens to hidden data

The rest of this page uses these words:

- A *card* is an object in a list, such as a task on a board with the lists `todo` and `done`. A *subtask* is an object in a list inside a card.
- An object's *id* is its `id` field, unless `Lens.new(steps, id_field: "key")` names another.
- A *rewrite* is a `:set` of a whole list, object or document, which a program sends when it doesn't say just what changed.
- A *removal* is the translator's record of hidden data that has left the document.
- Two places *share* a step if it applies to the same part of a value in both.

**Give your cards ids, and keep those unique across all lists that share a step.** Otherwise the translator may take unrelated cards for one, or miss related ones. This is what the old side's edits then do:

- **When it rewrites something,** only the differences are sent, so hidden data stays put. Cards are matched by id, and one that turns up in another list has moved.
- **When it moves something,** what the shared steps hide goes along. What only the origin's steps hide is remembered, and comes back when the value returns there looking the same. Steps that only the destination has treat the value as newly created.
- **When it deletes something,** the new side deletes it too, and the translator remembers its hidden data. That comes back when the old side puts an equal value in the same field or list, as an undo does.
- **When it replaces an object by one with a different id,** the newcomer gets what a newly created object gets, and the one that it replaces counts as deleted.

`removals()` lists what's remembered, which grows until you call `forget_removals()`.

## Batches

`forward_batch(edits)` and `backward_batch(edits)` translate a list of edits as one change, and return one list for the other side. Say that a program deletes a card by overwriting each card with the next, and removing the last. As a batch, that sends just the one deletion, and every other card keeps its hidden data.

- Each edit's locations refer to the document that the earlier ones left. Only the result has to fit the steps.
- A batch is all or nothing. A bad location fails with `BadEdit`, whose `index` says which edit, counting from 0. Otherwise it fails with `Misfit` if its result doesn't fit, or would erase later items.
- Only the differences between before and after are sent, so a batch returns nothing if the other side's document ends as it began. A value that ends up in another list or field is removed and put in again.
- An empty batch returns nothing, and a batch of one gives just what that edit does alone.

## Limits

- Objects aren't followed by id outside lists, or from one edit or batch to the next. Swapping an assignee and a reviewer in a rewrite, or cutting and pasting a card by single edits, deletes and creates them, and their hidden data is only remembered.
- When the old side overwrites or removes a converted field, which new value it had isn't remembered. So ticking and unticking a task may turn "blocked" into "open".
- After a hoist and then a wrap, the later items belong to the outer object, so a new assignee appears with the last one's second email. Put the wrap first to keep them with the assignee.
- If the new side gives a subtask a hidden `id` while its card is out of a list, none of the card's subtasks gets back what that list's step hid. It stays remembered.
- With `pass_others`, an old value that's only listed as a new one is refused with the message for an unlisted value.
- One edit that deletes the first half of 100,000 tasks is slow. With five steps, it took about 20 seconds.
- JSON is read to a depth of 10,000. If edits make a document deeper than that, what `save()` returns can't be loaded.

## The finer rules

Most programs won't need this section. NOTES.md has the rules that must always hold, and the cases that are rarer still.

### Matching the items of a rewrite

Items with no id are matched by their contents, and then by position and likeness, which is a guess. An item that gains or loses its id is only matched if it's otherwise unchanged.

Across lists, items are matched by id, first between lists with all the same steps, and then between lists that share a step. The rewrite may also change the item, and create or delete either list or what holds it. An item isn't matched across lists in these cases:

- Its id is still in its own list, where it's matched instead.
- The rewrite takes several items with its id out of such lists, or puts several in.
- It has no id, or a null one.
- It's removed by one edit and inserted by another, and they aren't in one batch.
- The rewrite also clears its wrapped field in the way that would erase the later items.

### Replacing an object

An object is replaced whether the edit sets its own place or rewrites something around its field. A wrapped field's later items stay. It's the same object, edited, if either has no id or a null one, if the edit sets only the id field, or if it's the whole document.

### Moving a value

- A step is shared whatever other steps come before or after it. Two steps that differ only in their `inside` count as one, but not if they differ in anything else, even an initial value or `pass_others`.
- What comes back to a returning value is as it was when the old side last took the value from there, even if that was the initial value, or missing.
- If the value once left shared data at its destination, what it brings replaces that, unless it's only what a newly created value would get.
- If what goes along doesn't fit the steps where it lands, the edit fails with `Misfit`, whatever is remembered there.
- A card may get back into a list without what it left there when it was moved or deleted, as when the new side moves it back. Once the old side takes it out again, that data is *outdated*. `removals()` still lists it, with that `standing`, but it never comes back. That takes an id, as NOTES.md explains.
- If the new side has meanwhile replaced a hidden object by one with a different id, the newcomer doesn't get what was remembered about the last one, even if a step has renamed or moved their ids.
- A wrapped field that's moved by itself leaves its later items where they were.
- If the steps differ and an equal value has left the place where it lands, it may be taken for that one, and undoing both edits may not give it all back. Distinct ids prevent that.

### Which value is which in a batch

For a batch from the old side, hidden data is settled once, between the documents before and after it. Which value is which is decided in this order:

1. A value that the batch only moves or edits is itself, wherever it ends up, if it ends with the id that it had, or never had one. A set is compared with what it overwrites, as a single one is.
2. Other list items are matched by id, as one rewrite of the result would match them, with the same exceptions. What's inside such an item is compared as in a rewrite, whatever the edits did there.
3. An object whose id field was set by itself, or that gained or lost its id, is the same object, edited, unless its old id or its new one was matched above. **Overwriting an object field by field can look like this,** and then the newcomer gets the last one's hidden data. To replace an object, set it whole.
4. Of the rest, a field that's there before and after is compared as in a rewrite. An item that's removed, and put back equal in the same list, is itself. Anything else is deleted or created.

A value that ends up elsewhere has moved straight there, by the rules for a move, refusals included. The places that it passed through don't count. A deleted value is remembered as it looked before the batch, and a created one gets back what's remembered about it as it looks afterward. One that's both created and deleted leaves no trace.

If nothing is remembered about a created value, and it's a list's item that the batch inserted with its id and then only inserted into, it gets what those `:insert` edits would bring back singly, provided they'd be accepted singly. So one batch undoes the deletion of a subtask and then of its card. There are two limits:

- One rewrite doesn't undo those two deletions, since the card was remembered without its subtask.
- If one batch made both, the card has to come back whole, since it was remembered as it looked before that batch.

In a batch from the new side, the removals from inside a card that it only moves or edits fare as they do with single edits.

## Costs

The translator holds the document in the shape of every step, sharing what's the same. An insertion, a deletion or a move takes time in proportion to its list, and a batch costs about what it touches. These times are for 100,000 tasks, and five steps that each change all of them (bench/main.stet and bench/batches.stet).

| Job | Time |
|-|-|
| Opening the document | 1.3 s, and 500 MB |
| Editing a field | 10 µs |
| Removing the first task | 1 ms |
| A rewrite that moves one task to another list | 0.1 s, or 0.4 s if that list has one more step |
| A rewrite that moves them all | 4 s and 2 GB, or 5 s if that list has one more step |
| A rewrite that reverses the list | 1 minute |
| A batch that edits two fields in different lists | 20 µs |
| A batch that moves a task and edits another | 2 ms |
| A batch whose task is followed to another list by its id | 20 ms |
| A batch that overwrites every task with the next | 0.6 s, or 1.2 s field by field |
| A batch that moves the whole list | 3.5 s |

When an old batch reorders a list, moves a value to another list or field, or changes a value's id, that costs as much as rewriting it.

A new batch that imported 100,000 cards through one step (bench/imports.stet) took 0.4 s, or 1 s if each card didn't fit until a second edit completed it. A move inside a value that doesn't fit yet costs as much as setting that value, so insert such cards one by one, and not as a whole list.

## The proofs and tests in detail

### The proofs

The proofs cover every lens, document and edit, for calls that return or fail. They don't rule out a panic. The old view is defined by the table of steps above, which core/specs/views.stet restates apart from the code.

Of the three main rules, the first is proved for single edits, with the exceptions below. The two about hidden data are proved of a step by itself. That a translator keeps them is [only tested](#the-tests), even if its lens has just one step, apart from a move by the new side.

**These are proved of `forward` and `backward`** (core/translator.stet):

- The edits that they return can all be applied to the other side's document, and turn it into the translator's copy.
- The translator's copy of the editing side's document gets exactly the edit that was made. That's only tested for an old edit whose items are matched across lists by their ids.
- Its old document is the old view of its new one when it's created or loaded, and each edit keeps it so. That's only tested for an old edit that replaces a `plunge`'s host, or that moves a wrapped or converted field, a hoist's host, or a field whose host the new side lacks.
- Until one of those exceptions is made, then, the old document equals the old view of the new one once the translated edits are applied.
- A refused edit leaves both documents as they were. If it came from the new side it leaves the removals alone too, which for the old side is only tested.
- A move by the new side that leaves the old view the same translates to nothing.

These hold however a list's items are matched, so they don't say that the matches are right. Two things are checked on every call, which panics if either is false: no item is matched twice, and the hidden data that a move takes to other steps doesn't change the old view.

**These are proved of `forward_batch` and `backward_batch`** (core/translator.stet):

- A refused batch leaves both documents and the removals as they were. For the removals, that's only tested of an old batch of one edit.
- The translator's old document stays the old view of its new one. That's only tested for an old batch that replaces a `plunge`'s host, or whose one edit is an exception above.
- It's only tested that the two programs' documents match the translator's copies, once they've applied the batch and the edits that it returns.

**These are proved of a lens** (core/steps.stet and core/proved.stet):

- `Lens.new` refuses a step just if it uses a name twice, lists a new value twice, or converts a list or an object.
- If a document can be upgraded and the result viewed, the view is the document that it started from.

**These are proved of one step** (core/proved.stet, core/fitting.stet and core/crossing.stet):

- It accepts just the objects that have its shape, except where clearing a wrapped field would erase later items. It can always reverse what it has converted.
- Given an edited old object and the new form that it had before, it keeps what it hides: an added field, the other fields of a nest's host, or a wrapped list's later items. A created object has none of those, apart from an initial value. A field that the step doesn't name is left alone.
- Setting, inserting or removing any of that hidden data sends nothing across the step. Neither that nor a change between two new values that `convert` shows alike makes a difference to the old view.
- With `pass_others`, a text, number, true, false or null that no pair has is accepted from either side and stays exactly as it's written, and a missing field stays missing. An object that fits without the option is converted just the same with it.
- Where an edit only needs another location, as after a rename, the step gives the location of the very value that its author saw.

### The tests

No proof says that a whole translator accepts an edit, or follows hidden data through all of its steps. So these are tested, with random lenses and edits, against separately written models in tests/models/ and ledgers beside the tests:

- **An old edit never erases hidden data, or gives it to another object.** Added fields, a nest's other fields, later items and converted values are each traced to their owner through every kind of edit and its undoing. Where matching items is a guess, any candidate passes. With unique ids, each object has to keep exactly its own data as rewrites move items between lists, and a newcomer gets nobody else's.
- **A move keeps what the shared steps hide, and finds the rest when it returns.** A ledger follows cards through move edits and rewrites, among lists that each have some of the steps, in any order.
- **A drag is refused just if what goes along doesn't fit,** whatever is remembered where it lands.
- **A returning card finds nothing older than when the old side last took it from that list,** however either side has moved it. That's tested for cards with distinct ids.
- **Hidden data only comes back to an object with the same id,** whatever the steps do to ids.
- **A new edit translates to nothing just if the old view is unchanged.**
- **A valid edit is accepted.** A new edit may only be refused if its result doesn't fit. An old one may also be refused if its `Misfit` points at later items that it would erase, or at hidden data that a move or a rewrite takes to other steps.
- **Undoing a run of edits brings back all hidden data,** even among values that look the same to the old side. That leaves out overwritten converted values. Moves between different steps are covered for cards with distinct ids, unless the run itself returns a card to a list that it had left.
- **A batch does what its edits do, and the edits that it returns keep the other side in step.** It returns none just if the other side's document is unchanged.
- **An old batch never erases hidden data, and an object with a unique id keeps its own,** whether it's overwritten whole or field by field, or removed and inserted. An edit does the same in a batch as alone, unless it moves a value into an id. A batch of moves and deletions is undone by another, and so is a run of single deletions of items with ids.
- **A new batch is accepted just if its result fits,** and if its edits fit singly too, its removals fare as they do then. An old batch whose result fits is accepted if nothing is hidden.
- **A translator carries on after it's saved and loaded,** and values and edits read back from their JSON.
