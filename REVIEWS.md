# Reviews

## 2027-01-09, after `restore` (cb7602c)
**I found no bug.**

### What I tried
- The example in README.md, from a new program that adds the package.
- 15,280 random sessions through the public calls, beside a model of my own: 60 million calls, with 51,000 accepted restores. They had up to seven open drafts, sectors of 32 to 65,536 bytes, streams of up to 2^56 bytes, long names, old handles, and saves and loads. Every answer and refusal matched. A load never found a saved sector that was unused, and no sector stayed drafted once the drafts were closed.
- 900,000 damaged files in the first format, which has no checksum to hide the checks of structure. I edited, reverted, removed, restored and saved the 310,000 that loaded, with no panic and no leak.
- A saved document kept as a stream of another, and the same bytes twice over.
- Times for `changes`, `apply`, `remove` and `restore` beside 1 MiB and 256 MiB of untouched contents, at three sector sizes, which were within a factor of two. A million applies, removals and restores of empty streams took about a second.

### For the owner to decide
Each of these is a gap that README.md or NOTES.md names, and that could hurt a user. I saw each one.
1. **Getting a hymn back can cost other work.** This is the open question in NOTES.md. In the ticket's document, move Veni/music to Wake/tune, append "!" to it and remove Veni. Restoring Veni fails with `:not_removed`, though Veni was removed, and the problem doesn't say which entry is in the way. The restore is accepted once Wake/tune is removed, and the "!" is then lost.
2. **Undoing many removals one by one can take over a minute.** Save hymns that each have 2,000 bytes of music and a few words. In one draft, remove each, and then restore each. The restores take 0.9 s for 10,000 hymns, 7 s for 30,000 and 77 s for 100,000, where the removals take 0.1 s. The ticket allows that. Reverting 30,000 such streams takes 5 s, so README.md's 6 s for 100,000 holds only for smaller ones.
3. **A handle from a copy can overwrite another stream.** Copy a Document that has a draft open. Create "a" in the original and "b" in the copy. On the copy, `write_all` through the handle to "a" is accepted, and replaces "b". An earlier ticket accepted this limit, but an editor that keeps copies for undo would meet it.
4. **Damage to a file in the first format can go unnoticed.** With one byte changed, "O come" loads as "N come". An earlier ticket accepted this too.
