# Notes

## Open questions
None.

## What must always hold
1. Canceling a draft gives me back exactly what its parent held, even if inner drafts were committed to it.
2. Committing a draft gives its parent exactly what I saw in the draft, and until then the parent sees none of it.
3. My saved document changes only when an outermost draft is committed.
4. A handle beneath a canceled draft never works again.
5. Every sector is free, saved or owned by one open draft, and none is leaked.
6. Opening a draft copies no contents.
7. A call that's refused changes nothing.
8. A handle never reads or changes anything in a Document other than its own.
9. Bytes that this version saved, with one byte damaged, never load as a different document.

## Other rules
- A draft can't be committed while a draft inside it is open, so no inner work is dropped, or saved without a commit.
- A parent can read what it held in a folder that's open as a draft, but can't change it, and two drafts can't overlap. So a commit never has a conflict. Drafts of separate folders can be open side by side.
- A commit closes the draft, as a cancel does, and its handles stop working.
- A name is any text, even an empty one, and names are compared byte for byte. There are no paths, so `/` isn't special.
- Removing a folder removes all that's in it. Handles to those entries fail with `:removed`, even if the names are used again.
- A move stays within one draft, and never replaces what already has the new name. Handles follow what's moved.
- A draft's own top folder can be opened as a draft again, which gives a point to roll back to.
- Writing no bytes doesn't grow a stream, wherever they're written. A read past the end reads nothing.
- A document is kept in memory, and grows as it needs to. The format allows 2^32 sectors, and streams of 2^56 bytes. A sector size is a power of two from 32 to 65,536.
- `load` refuses saved bytes that have anything added after them, unless they're in the first format.
- The lowest free sector is used first. The saved bytes run to the last saved sector, with zeros for the sectors before it that aren't saved, and then end with a checksum of 4 bytes.
