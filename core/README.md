# A map of core

Start at translator.stet, which has the public calls. A translator is a `Chain`, which holds the document in the shape of every step, and a `Memory` of the removals. The package's README.md explains the words that are used here.

## Single edits

| File | Its job |
|-|-|
| old_edits | Sends an old edit's parts, and recalls and remembers their hidden data |
| rewrites, traffic | Send an old rewrite that takes items to other lists |
| new_edits | Has the little that a new edit needs beyond the chain |

## Old batches

A batch goes through these in order.

| File | Its job |
|-|-|
| tracing | Follows each value through the edits |
| levels | Lists what may have changed, by list or object |
| lineage | Decides which value before the batch is which value after it |
| plans | Turns that into edits to send |
| settling, assemblies | Send them, and then update the memory |

## New batches

| File | Its job |
|-|-|
| relaying | Sends the edits one by one, and holds back those that don't fit yet |
| location_sets | Keeps track of where those are |

Both kinds of batch use netting to work out the edits that they return, and overlays to try edits without copying the document.

## The rules for a value that the old side moves

Single edits and old batches share these. A value is *transferred* if it can take all its hidden data along. Otherwise it's *handed over*: it's deleted and created, and what the shared steps hide goes across as its *cargo*. A batch sends every moved value as a handover, so that it passes through no other place.

| File | What it decides |
|-|-|
| moves, carriers | Which items have gone to other lists, by their ids |
| sharing | Which steps two places share |
| cargo | What those steps hide, and how it's packed and unpacked |
| handovers | Whether an item can be handed over, and where a part that's deleted from it is remembered |
| returning | What a value may have of the data that's remembered where it lands |

## What every path uses

| File | Its job |
|-|-|
| values, edits, placed | Define documents, locations and edits, and walk a document |
| diffs, matching | Narrow a rewrite to its differences, and match a list's items |
| rules, steps | Say what a step does to one object, and to a document |
| crossing, chain | Take an edit across one step, and across all of them |
| recovery, labels | Collect the hidden data that an old edit takes out, and put it back |
| memory, trees, saving | Keep the removals as the document shifts, and write them as JSON |

## Proofs

specs/ has the terms and lemmas that the claims use, and proved.stet and fitting.stet have the laws of a step. They restate the code on purpose, so don't merge them with it.
