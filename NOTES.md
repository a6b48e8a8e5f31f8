# Notes

## Open questions
SPEC.md doesn't settle these. Each has the answer that loses no work.
- **May a draft be committed while a draft inside it is open?** No, the commit is refused. It would otherwise have to drop the inner work, or save work that nobody committed.
- **May a parent change a folder that's open as a draft, or may two drafts overlap?** No. The parent can read what it held there, but is refused any change to it, so a commit never has a conflict. Drafts of separate folders can be open side by side.
- **Do handles work after their draft is committed?** No. A commit closes the draft, as a cancel does.

## What must always hold
1. Canceling a draft gives me back exactly what its parent held, even if inner drafts were committed to it.
2. Committing a draft gives its parent exactly what I saw in the draft, and until then the parent sees none of it.
3. My saved document changes only when an outermost draft is committed.
4. A handle beneath a canceled draft never works again.
5. Every sector is free, saved or owned by one open draft, and none is leaked.
6. Opening a draft copies no contents.
7. A call that's refused changes nothing.
