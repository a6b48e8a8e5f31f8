# Notes

## What must always hold
1. Canceling a draft gives me back exactly what its parent held, even if inner drafts were committed or applied to it. If I applied the draft, that's what the parent held after the last apply.
2. A commit or an apply gives the parent exactly what I see in the draft, and the parent sees none of it until then. An apply changes nothing that I see in the draft or in any draft inside it.
3. My saved document changes only when an outermost draft is committed or applied.
4. A handle beneath a canceled draft never works again.
5. Every sector is free, saved or owned by one open draft, and none is leaked.
6. Opening a draft copies no contents.
7. A call that's refused changes nothing.
8. A handle never reads or changes anything in another Document, and never leads to a draft or an entry other than the one that it was given for, even in a copy of its own Document. Chance may defeat this at most once in 2^50.
9. Bytes that this version saved, with one byte damaged, never load as a different document.
10. `changes` shows every difference between a draft and its parent, and nothing else.
11. A revert gives me exactly the parent's bytes, and changes no other stream.
12. A restore gives me exactly what the parent holds under that name, and changes nothing else that I see in the draft.
13. My saved bytes hold no unused sector, and load as exactly the document that I saved.

## Other rules
- `changes` goes by which folder an entry is in, and not by that folder's path. So an entry that's moved to a new folder which took the old one's name is listed, with the same path before and after.
- A restore doesn't revive the handles of an inner draft that removed the entry, applied that and is still open. The entry comes back outside that draft's folder, so they go on failing with `:removed`.
- Writing no bytes doesn't grow a stream, wherever they're written. A read past the end reads nothing.
- `load` refuses saved bytes that have anything added after them, unless they're in the first format.
- The lowest free sector is used first. The saved bytes keep the saved sectors in order, so a loaded document saves the same bytes again, unless an earlier version wrote them.
