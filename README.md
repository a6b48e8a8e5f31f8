# drafts
A small file system inside one document. The document is made of simulated blocks, called sectors, and holds folders and streams of bytes. Any folder can be opened as a draft, and so can a folder in a draft. A draft is then committed to its parent, or canceled. It can also be applied, which gives the parent its changes and leaves it open. Only the outermost draft's commit or apply changes the saved document.

Add it to a program with `stet add DIR local/drafts`, where DIR is this folder. Then put `may use Random` below its entry in your package.stet, since each Document, draft and new entry draws a random id. These are never saved, so the same calls always give the same saved bytes.

```stet
import local/drafts { Document }

fn main() {
  var hymnal = Document.new()
  book = hymnal.open_draft(hymnal.root())
  advent = hymnal.create_folder(book.root, "Advent")
  veni = hymnal.create_folder(advent, "Veni")
  words = hymnal.create_stream(veni, "words")
  hymnal.write_all(words, "O come")

  section = hymnal.open_draft(advent)
  hymn = hymnal.open_draft(hymnal.folder(section.root, "Veni"))
  hymnal.append(hymnal.stream(hymn.root, "words"), ", ye faithful")
  hymnal.commit(hymn)  // Now the section has the new words.
  hymnal.cancel(section)  // And now they're gone.
  Console.print(hymnal.read_all(words).utf8_lossy())  // This prints "O come".

  hymnal.commit(book)
  loaded = Document.load(hymnal.saved_bytes())
  Console.print(loaded.list(loaded.root())[0].name)  // This prints "Advent".
}
```
demo/main.stet is a longer session. Build it with `stet build demo/main.stet -o tmp/demo`, and run tmp/demo.

## Calls
All of these are on a `Document`. A call that's refused fails with a `Problem`, and changes nothing.

| To | Call |
|-|-|
| Start a document | `Document.new(sector_size = 512)`, or `Document.load(bytes)`, which fails with `Damaged` |
| Get the saved document | `root()` to read it or draft it, and `saved_bytes()` to keep it in a file |
| Use drafts | `open_draft(folder)`, `changes(draft)`, `apply(draft)`, `commit(draft)`, `cancel(draft)` and `is_open(draft)`. `draft.root` is the folder, inside the draft |
| Look in a folder | `list(folder)`, `kind(folder, name)`, `folder(parent, name)` and `stream(parent, name)` |
| Change a folder | `create_folder(parent, name)`, `create_stream(parent, name)`, `remove(parent, name)`, `restore(folder, name)`, `rename(parent, name, new_name)` and `move(from, name, to, new_name)` |
| Read a stream | `size(stream)`, `read(stream, at, edit buffer)` and `read_all(stream, limit = 1 << 30)` |
| Change a stream | `write(stream, at, data)`, `append(stream, data)`, `write_all(stream, data)`, `resize(stream, size)` and `revert(stream)` |
| Count sectors | `usage()`, `sectors_owned(draft)` and `sector_size()` |

- **Every change is made in a draft.** The saved document's own handles fail with `:read_only`.
- **A handle belongs to the draft that it was reached through,** and shows what that draft sees. Once the draft is committed or canceled, it fails with `:closed`.
- **A handle only works with the Document that it came from.** Each Document from `new` or `load` is a different one, even if it's from the same bytes. Any other fails with `:other_document`, before any other reason, and its `is_open` is false.
- **A copy of a Document counts as the same one,** whether you wrote `copy` or just stored it in a second place. So you can keep copies for undo, and copies of those.
  - Handles to drafts and entries from before the copy work in both, whenever you looked them up.
  - A draft that's opened, or an entry that's created, after the copy belongs to just that one of the two. The other refuses its handles, with `:closed` for such a draft, and otherwise with `:removed`. There, `is_open` is false for such a draft. Chance defeats a refusal about once in 2^63.
- **While a folder is open as a draft,** its parent still reads what it held there. It fails with `:busy` if it tries to change that, to move or remove a folder above it, or to open a draft that overlaps it. Drafts of separate folders can be open side by side.
- **A draft can't be committed until those inside it are closed.** Canceling it cancels them too.
- **`apply` gives the parent what the draft sees, and closes nothing.** Every handle keeps working, and the folder stays busy for the parent. Drafts inside it stay open and keep their work, none of which reaches the parent. A later cancel drops only what came after the apply, and canceling the parent still undoes it all.
- **`changes` lists how a draft differs from its parent,** with one `Change` for each entry that was added, removed, renamed, moved or given different bytes. It has a `kind`, the paths `before` and `after`, and `edited`, which is true for a stream that's in both with different bytes. A path is a list of names below the draft's folder, or none on the side that lacks the entry.
  - Only the net result counts, and a gap equals zeros. But an entry that's removed and created again is a removal and an addition.
  - All that's inside an added or removed folder is listed. What only travels along in a moved or renamed one isn't, and nor is work that an inner draft hasn't committed or applied.
  - They're sorted by `after`, or by `before` for a removal, name by name and byte by byte. In a tie, the removal is first.
- **`revert` gives a stream back the bytes that the draft's parent holds for it now.** It keeps its name, its folder and its handles. It's refused as `write_all` would be, and otherwise with `:not_in_parent` if the parent doesn't have that stream.
- **`restore` brings back the stream or folder that the draft's parent now has under a name, in that same folder,** even if the draft has renamed or moved the folder. It copies no contents. It's the same entry as before, so `changes` no longer lists it and this draft's handles to it work again.
  - A folder comes back with all that the parent has in it, with the parent's names and bytes. What the draft had written or put there stays gone.
  - The folder's handle is refused as for `create_folder`. Then it fails with `:not_in_parent` if the parent has nothing of that name there, with `:already_exists` if the name is taken in the draft, and with `:not_removed` if the draft has only renamed or moved the entry.
  - It also fails with `:not_removed` if the draft moved something out of a folder before removing that, and still has it. To restore the folder, remove what was moved, after copying any edits that you want to keep.
- **Damaged bytes fail with `Damaged`.** The saved bytes hold their own size and a CRC-32, so that's certain if one byte is changed or they're cut short. Other accidents get through about once in 2^32. A checksum doesn't stop forgery, so `load` checks the structure too.
- **Bytes in the first format still load.** They start with `DRAFTS01` and have no checksum, so damage to a name, or to a stream's contents or size, can go unnoticed. `saved_bytes` always gives the current format, even with no commit, and versions from before the checksum can't load that.
- **The saved bytes hold just the saved sectors and the checksum.** Their length is `usage().saved` times the sector size, plus 4. Earlier versions left unused sectors in between. Their bytes still load, and then save at this length, even with no commit.
- **Gaps in a stream take no sectors,** so a small document can hold a huge stream. Running out of memory ends the program, so `read_all` fails with `:too_large` for a stream that's over its `limit`. That's 2^30 bytes (1 GiB), unless you pass a higher or lower one.

## How it works
A stream is a tree of sectors. A draft copies a sector, and those above it in the tree, when it first writes there. It also keeps its own version of each directory entry that it changes. A commit or an apply hands these to the parent and frees what they replace, and a cancel frees them, so each takes time in proportion to the draft's changes. `changes` and `revert` go down the draft's tree and the parent's together, and stop wherever the two share a sector or a gap. format.stet describes the saved format. `saved_bytes` copies the saved sectors end to end, renumbers the links in that copy and adds the checksum, so a commit pays for none of that.

test/untouched.stet checks that `changes`, `apply`, `revert` and `restore` take about as long beside 100,000 untouched hymns, sectors or inner drafts as beside 100. test/other_changes.stet checks that a revert or a restore takes about as long after 100,000 other changes in its draft as after 100. Each goes through just the entries and sectors that it undoes or brings back. Reverting or restoring 100,000 hymns of 2,000 bytes, one by one, takes about 0.2 seconds.

test/depth.stet checks that a change takes about as long under 50,000 drafts as under 10. These do take longer as a document gets deeper:
- A draft's changes include those that were committed to it, so each level hands them up again. Committing 10,000 nested drafts that each changed a different stream takes about a second, and 100,000 take over two minutes.
- For each entry that an apply hands up, it may look at every draft inside it that has changed that entry too. With 100,000 of those nested in each other, that takes about 10 ms.
- Listing or removing a folder looks at every name that it has in any open draft.
- A change, or opening or closing a draft, may look at each folder above the one that it's in.

test/scale.stet times large documents. On one machine, with a stream of 256 MiB, opening and canceling a draft took 0.4 µs, and opening one, writing a few bytes and saving took 2 µs. Of that, 0.3 µs is for the draft's random id, and creating an entry pays the same. It also runs 100,000 hymns, 100,000 drafts side by side and 100,000 nested drafts that rewrite one stream, each in a second or two.

## What's proved
These are claims on a Document's own calls, in drafts.stet and proofs/laws.stet. They hold at every sector size, for every call that returns or is refused.

An *entry* is a folder or a stream: its name, the folder that it's in, and which sectors hold its bytes. A *level* is the saved document or an open draft. When a draft stops using a sector that a level above it owns, it marks the sector as *replaced*, for a commit or an apply to free later.

- **A cancel restores the parent.** Open a draft, make any calls in it and in drafts inside it, commit or apply any of the inner ones, and cancel it. The same drafts are then open as before, and the parent sees the same entries. Each sector is free again, or has the owner and the bytes that it had. If you also applied the draft, or worked in other drafts meanwhile, it's proved only that the cancel itself changes no entry or sector of the levels above.
- **A draft's changes stay in it until a commit or an apply.** Until then, the levels above see the same entries, and no other level's sectors change. A commit or an apply gives the parent each entry as the draft saw it, and changes no entry above the parent and no sector of a third level. For an inner draft, it also changes no bytes, gives the parent all of the draft's sectors, and frees just those of the parent's that the draft replaced.
- **Only an outermost commit or apply changes the saved document,** whether that's its entries, its sectors or what `saved_bytes` returns.
- **A closed handle never works again.** A cancel closes the draft and all that are beneath it, and no others. That Document then refuses every call on one of their handles, whatever is opened later, and `is_open` is false. A handle that's reached through a folder closes when that folder's does.
- **Every sector is free, saved or owned by one open draft.** A cancel frees the sectors of the drafts that it closes, and no others. That none is leaked, by being kept when nothing uses it or by never being used again once it's free, is only tested.
- **Opening a draft** takes no sector, writes to none and changes no entry.
- **A refused call changes nothing,** not even the buffer that was given to `read`.
- **Another Document's handle reads and changes nothing.** Each Document has an id that never changes, and puts it in every handle that it gives out. A call fails with `:other_document` exactly when one of its handles has another id, and `is_open` is then false. That two Documents get different ids is only tested, and rests on 122 random bits.
- **Saved bytes never load if any one byte is changed, or they're cut short.** That covers every byte that `saved_bytes` returns, the header's and the checksum's included. That undamaged bytes do load is only tested.
- **`changes` lists just the differences.** It has one change for each entry that was added or removed, or has another name, folder or bytes. Each has the right kind, paths and `edited`, and they're in order.
- **An apply changes no entry that the draft, or any draft inside it, sees.** It closes no draft, and leaves the draft with no changes and no sectors. An inner draft's apply leaves their streams' bytes alone too. That all of their handles keep working is only tested.
- **A revert gives a stream exactly its parent's bytes,** and leaves its name and folder. Every other stream keeps its bytes. It writes to no sector, and frees none but the draft's own for that stream. If the parent has the stream, a revert never fails with `:not_in_parent`.
- **A restore brings back the parent's entry of that name,** and all that the parent finds by name inside it. Each comes back just as the parent has it, with the same sectors. That a restored folder holds nothing more, and that the draft's old handles work again, is only tested.
- **A restore changes no entry that the draft already had,** nor any stream's bytes, and each handle that worked in the draft still does. It doesn't take, free or write to any sector. Just the sectors of the streams that come back stop being marked as replaced.
- **The saved bytes are as long as the saved sectors, plus 4.** That each of those sectors is in use, and that the bytes load as the same document, is only tested.

Of streams and folders:
- `size`, `read` and `read_all` return what the stream holds. They're refused only if the handle doesn't lead to a stream any more, or the stream is over the `limit`. With none given, `read_all` fails with `:too_large` for just the streams of over 2^30 bytes.
- A new stream is empty and *sound*, which means that it uses no sector twice and none that's free, and has only zeros past its end.
- After `write`, `append`, `write_all` or `resize`, a sound stream is still sound, and holds exactly the bytes that a plain list would. Another sound stream keeps its bytes, unless the two share a sector that the draft owns.
- Each sector that those four calls take for a sound stream is in that stream. One that the stream stops using is freed if it's the draft's, and is otherwise marked as replaced. No others are marked.
- `folder`, `stream` and the calls that create them return a handle to an entry of that name and kind, in that folder. A move changes one entry's name and folder, and nothing else.
- `changes`, `apply` and `cancel` are accepted whenever the draft is open, and so is `commit` unless an inner draft is open.

Several of these rules share a gap:
- **Drafts side by side.** That they don't see each other's changes is only tested. So the rules on commits, applies and `changes` leave out any entry that another open draft at the same depth has changed, and this one hasn't.
- **Saving.** The rules on commits and applies cover the entries that an outermost commit or apply saves. That the streams still have the right bytes afterward is only tested.
- **Later calls.** The rules on commits, applies, reverts and restores say what's true as the call returns. That it leaves no stream with a freed sector, which a later write could overwrite, is only tested.

## What's only tested
Most of this runs on random sessions, beside a model that copies each draft in full, with an audit of every sector. They make every call, at every sector size.
- **Streams stay sound and apart.** The proofs above keep a stream sound through its own edits, and through the cancel in the first rule. That every stream is sound after a commit, an apply, a revert, a removal, a restore or a load, and shares no sector with another, is only tested. So it's only tested that a commit or an apply never frees a sector which some other stream, a reverted one or an inner draft uses, and that each sector which is owned is in use, even after a revert.
- **Drafts stay apart.** Two drafts never overlap, so drafts side by side don't see each other's changes, and a parent can't change what's being drafted. A restore changes nothing that an inner draft sees, even through its handles to what it had removed.
- **Names.** The proofs say which entries a level has, but finding them by name uses an index. So it's only tested that `list` and `kind` are right and that a lookup misses nothing, even after a cancel, a commit, an apply or a restore. No name is used twice in a folder, and no folder is moved into itself. `remove` removes all that's under the name and nothing else, and gives up its sectors.
- **Valid calls are accepted,** and the others are refused for the right reason, apart from the cases above.
- **Saving and loading.** An outermost commit or apply saves the draft's bytes and frees what they replace, and the saved bytes load as the same document.
- **Other damage.** Bytes with several changed, or with sectors zeroed, swapped, lost or left from an earlier save, are refused. Forged bytes, and damaged ones in the first format, are refused or else load as a sound document.
- `usage` and `sectors_owned` count correctly.
- **Copies.** Among copies of copies, a handle leads to what it was given for, or is refused. That rests on 63 random bits for each draft and each new entry. A handle that matched by chance still couldn't cause a panic or a leak.

## What's checked at run time
It isn't proved that a call never panics, or that it ends. The proofs rely on these checks, each of which panics if it fails.
- A sector that's handed out was free, and a slot that's given to a new entry was unused. A new entry doesn't have the serial of one whose removal its draft has applied.
- A level never changes an entry that a deeper draft has changed, except by an apply, and it only hands up entries that it has changed.
- Each entry that `changes` lists is inside the draft's folder, and each sector that a revert frees is the draft's. Each entry that an inner draft's restore finds for a folder is in that folder in the parent.
- Each sector that `saved_bytes` reaches from the header is a saved one.
- Indexes and sums that aren't proved safe are in range.
