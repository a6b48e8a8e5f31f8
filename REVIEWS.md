# Reviews

## 2027-01-09, after `restore` (cb7602c)
**I found no bug.**

### What I tried
- The example in README.md, from a new program that adds the package.
- 15,280 random sessions through the public calls, beside a model of my own: 60 million calls, with 51,000 accepted restores. They had up to seven open drafts, sectors of 32 to 65,536 bytes, streams of up to 2^56 bytes, long names, old handles, and saves and loads. Every answer and refusal matched. A load never found a saved sector that was unused, and no sector stayed drafted once the drafts were closed.
- 900,000 damaged files in the first format, which has no checksum to hide the checks of structure. I edited, reverted, removed, restored and saved the 310,000 that loaded, with no panic and no leak.
- A saved document kept as a stream of another, and the same bytes twice over.
- Times for `changes`, `apply`, `remove` and `restore` beside 1 MiB and 256 MiB of untouched contents, at three sector sizes, which were within a factor of two. A million applies, removals and restores of empty streams took about a second.

### For the owner to decide
Each of these is a gap that README.md or NOTES.md names, and that could hurt a user. I saw each one.
1. **Getting a hymn back can cost other work.** This is the open question in NOTES.md. In the ticket's document, move Veni/music to Wake/tune, append "!" to it and remove Veni. Restoring Veni fails with `:not_removed`, though Veni was removed, and the problem doesn't say which entry is in the way. The restore is accepted once Wake/tune is removed, and the "!" is then lost.
2. **Undoing many removals one by one can take over a minute.** Save hymns that each have 2,000 bytes of music and a few words. In one draft, remove each, and then restore each. The restores take 0.9 s for 10,000 hymns, 7 s for 30,000 and 77 s for 100,000, where the removals take 0.1 s. The ticket allows that. Reverting 30,000 such streams takes 5 s, so README.md's 6 s for 100,000 holds only for smaller ones.
3. **A handle from a copy can overwrite another stream.** Copy a Document that has a draft open. Create "a" in the original and "b" in the copy. On the copy, `write_all` through the handle to "a" is accepted, and replaces "b". An earlier ticket accepted this limit, but an editor that keeps copies for undo would meet it.
4. **Damage to a file in the first format can go unnoticed.** With one byte changed, "O come" loads as "N come". An earlier ticket accepted this too.

## 2027-01-09, a second look at the same code (8926976)
**I found no bug.** I read the package's code, and tried what the review above didn't.

### What I tried
- Every sequence of up to five accepted calls, from a fixed set, on two folders and two streams: 9.6 million states, starting from four arrangements of one to four drafts. There was no model. I checked each state for changes to other levels and for wrong old handles. Then I overwrote the free sectors, committed every draft, saved, loaded and looked for leaks. The search caught both faults that I put in a scratch copy.
- Files from the package's real earlier versions. 1,200 random documents in the first format (3eca0f8) were loaded, edited and saved by this version, then by the one before `apply` (aba8a36), and then by this one again. Those last two also save the same bytes for the same calls.
- A reader of the format, written in Python, on 3,600 saved files. Their names were empty, all NULs, the format's own marks, or on either side of the 87 bytes that fit in a record. The contents and checksums matched, and every unused sector was zeros.
- A document of 4.4 GB, which was saved, loaded, and had its music removed and restored. A bit flipped past 4 GiB was refused.
- Files of 200,000 entries whose serials I picked to collide in a hash table. They load as quickly as plain ones.
- An editor's habits, 100,000 times each at three sector sizes: saving after each byte typed or deleted, moving to long names, renumbering, and replacing a stream through a temporary name. Each run took at most 2 s.
- Ten million rounds of creating, removing and applying, with two drafts left open. Memory stayed under 1 MB.
- The demo, and making a `Draft` from outside the package, which doesn't compile.

### For the owner to decide
The four points above still stand. README.md names these gaps too, and I saw each one.
1. **Reading a stream from a small file can end the program, and lose every open draft.** Resize an empty stream to 2^50 bytes and save it, which takes 1,028 bytes. Load that, and call `read_all` with no `limit`, as README.md's example does. The program stops, out of memory. With a limit, the call is refused.
2. **A canceled draft can leave the file large for good.** Open drafts of two folders. Write 100 MiB in one, commit "O come" in the other, and cancel the first. Three sectors are saved, but the saved bytes are 106 MB, even after a load and another commit. They fall to 2,052 bytes only once "O come" is written again. An earlier ticket accepted that bytes aren't compacted.
