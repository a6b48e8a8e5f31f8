# drafts
This package keeps a small file system inside one document, and lets you try out changes to any part of it. A document holds folders and streams of bytes. You open a folder as a draft, edit it, and then either commit the draft to its parent or cancel it. A folder in a draft can be opened as a draft too. So a hymnal editor can draft a section, draft one hymn inside that, and still throw the whole section away.

The document lives in memory, in simulated blocks that are called sectors. The package gives you its saved bytes, and you keep them wherever you like.

## Getting started
Start a program with `stet new hymns tool empty`, or use one that you have. In its folder, run `stet add DIR local/drafts`, where DIR is this package's folder. The package draws random ids to tell handles apart, so add the indented line `may use Random` below its entry in your package.stet.

```stet
import local/drafts { Document }

fn main() {
  var hymnal = Document.new()
  book = hymnal.open_draft(hymnal.root())
  advent = hymnal.create_folder(book.root, "Advent")
  veni = hymnal.create_folder(advent, "Veni")
  words = hymnal.create_stream(veni, "words")
  hymnal.write_all(words, "O come")

  section = hymnal.open_draft(advent)
  hymn = hymnal.open_draft(hymnal.folder(section.root, "Veni"))
  hymnal.append(hymnal.stream(hymn.root, "words"), ", ye faithful")
  hymnal.commit(hymn)  // Now the section has the new words.
  hymnal.cancel(section)  // And now they're gone.
  Console.print(hymnal.read_all(words).utf8_lossy())  // This prints "O come".

  hymnal.commit(book)
  loaded = Document.load(hymnal.saved_bytes())
  Console.print(loaded.list(loaded.root())[0].name)  // This prints "Advent".
}
```
Save that as src/main.stet, and run it with `stet run src/main.stet`. For a longer session, run `stet run demo/main.stet` in this package's folder.

## What's proved
The compiler proves these at every sector size, apart from the [gaps](#gaps-in-the-proofs) at the end of this page. An *entry* is a folder or a stream: its name, its folder, and which sectors hold its bytes. An *apply* is a commit that leaves the draft open.

- Opening a draft copies no contents.
- A draft's changes stay in it until a commit or an apply, which gives the parent each entry as the draft saw it. An apply changes no entry that the draft, or any draft inside it, sees.
- A cancel leaves the parent with the entries and sectors that it had, even if inner drafts were committed.
- Only an outermost draft's commit or apply changes the saved document.
- A cancel closes the drafts inside it too, and a closed draft's handles never work again.
- Every sector is free, saved or owned by one open draft.
- A refused call changes nothing, and a handle with another Document's id is always refused.
- Reads return what a stream holds. Writing or resizing a stream gives it the bytes that a plain list would have.
- A handle that you look up or create leads to an entry of that name and kind. Creating, moving or renaming an entry changes no other.
- `changes` lists just the entries that differ from the parent's, in order.
- A revert gives a stream its parent's bytes, and changes no other stream. A restore brings back the parent's entries, and changes none that the draft still had.
- The saved bytes are as long as the saved sectors plus a checksum. They never load if one byte is changed or they're cut short.

## What's only tested
Most of these are tested by random sessions, beside a model that copies each draft in full, and with an audit of every sector.

- Saving keeps each stream's bytes, and the saved bytes load as the same document.
- No sector is leaked, shared by two streams, or freed while a stream still uses it.
- Drafts never overlap, so those that are side by side don't see each other's changes, and a parent can't change what's being drafted.
- Listing a folder and looking up a name miss nothing. No name is used twice in a folder, no folder is moved into itself, and a removal takes just what's under that name.
- Handles keep working after an apply, and work again after a restore. A restored folder holds nothing extra, and inner drafts see no change from a restore.
- Valid calls are accepted, and the others are refused for the right reason. This is proved for a few calls, such as reads, commits and cancels.
- Two Documents get different ids, and a copy refuses the handles that aren't its own.
- Bytes with wider damage are refused. Forged bytes are refused, or else load as a sound document.
- `usage` and `sectors_owned` count correctly.

## Calls
All of these are on a `Document`. A call that's refused fails with a `Problem`, except that `load` fails with `Damaged`.

| To | Call |
|-|-|
| Start a document | `Document.new(sector_size = 512)` or `Document.load(bytes)` |
| Get the saved document | `root()` to read it or draft it, and `saved_bytes()` to keep it |
| Use drafts | `open_draft(folder)`, `changes(draft)`, `apply(draft)`, `commit(draft)`, `cancel(draft)` and `is_open(draft)` |
| Look in a folder | `list(folder)`, `kind(folder, name)`, `folder(parent, name)` and `stream(parent, name)` |
| Change a folder | `create_folder(parent, name)`, `create_stream(parent, name)`, `remove(parent, name)`, `restore(folder, name)`, `rename(parent, name, new_name)` and `move(from, name, to, new_name)` |
| Read a stream | `size(stream)`, `read(stream, at, edit buffer)` and `read_all(stream, limit = 1 << 30)` |
| Change a stream | `write(stream, at, data)`, `append(stream, data)`, `write_all(stream, data)`, `resize(stream, size)` and `revert(stream)` |
| Count sectors | `usage()`, `sectors_owned(draft)` and `sector_size()` |

### Drafts
Every change is made in a draft, starting from `draft.root`, which is the drafted folder. A change through the saved document's own handles fails with `:read_only`.

While a folder is open as a draft, its parent still reads what it held there. The parent gets `:busy` if it tries to change that, to move or remove a folder above it, or to open a draft that overlaps it. Drafts of separate folders can be open side by side. You can also open `draft.root` itself, which gives you a point to roll back to.

A commit fails with `:inner_draft_open` until the drafts inside it are closed. An apply doesn't wait for them, and their work stays with them. It closes nothing, so the folder stays busy for the parent. Canceling a draft drops only what came after its last apply, but canceling its parent undoes the apply too.

### Handles
A `Folder` or a `Stream` is a handle. It belongs to the draft that you reached it through, shows what that draft sees, and follows its entry through moves. It fails with `:closed` once that draft is committed or canceled. It fails with `:removed` once its entry is removed, even if the name is used again.

Each call of `new` or `load` makes a different Document, which refuses any other's handles with `:other_document`, before any other reason. A copy of a Document counts as the same one, whether you wrote `copy` or just stored it in a second place, so you can keep copies for undo. Handles to the drafts and entries from before the copy work in both. A later draft or entry belongs to just the one that made it, and the other refuses it with `:closed` or `:removed`. Chance defeats that about once in 2^63. `is_open` is false for a draft that's closed, or is another Document's or another copy's.

### Folders and streams
A name is any text, even an empty one, and names are compared byte for byte. There are no paths, so `/` isn't special. Removing a folder removes all that's in it. A move stays within one draft, and never replaces what already has the new name.

A stream can hold up to 2^56 bytes. Writing past its end leaves a gap, which reads as zeros and takes no sectors. So a small document can hold a stream that's too large for memory, and `read_all` fails with `:too_large` if a stream is over its `limit`, which is 1 GiB unless you pass another.

### Reviewing and undoing changes
`changes` returns one `Change` for each entry that was added, removed, renamed, moved or given different bytes. A Change has the entry's `kind`, its paths `before` and `after`, and `edited`, which is true for a stream that's on both sides with different bytes. A path is a list of the names below the draft's folder, or none on the side that lacks the entry. The list is sorted by `after`, or by `before` for a removal, name by name. In a tie, the removal comes first.

Only the net result counts, but an entry that's removed and created again is a removal and an addition. Everything inside an added or removed folder is listed. What only travels along in a moved folder isn't, and nor is work that's still in an inner draft.

`revert` gives a stream back the bytes that the draft's parent holds for it now, and leaves its name and folder alone. `restore` brings back the removed entry that the parent has under a name in that same folder, even if the draft has moved the folder. A folder comes back with just what the parent has in it, and the draft's old handles to those entries work again.

Neither call copies any contents. Both check their handle as any change does, and then fail with `:not_in_parent` if the parent has no such entry. Next, a restore fails with `:already_exists` if the name is taken, and with `:not_removed` if the draft still has the entry, or something from inside it, under another name or in another folder. To restore the folder then, remove what you moved out of it, after copying any edits that you want to keep.

### Saving and loading
A sector size is a power of two from 32 to 65,536, and a document can have 2^32 sectors. The saved bytes are `usage().saved` times the sector size, plus 4. The same calls always give the same bytes.

`load` checks the bytes' size, their CRC-32 and their structure. Accidental damage to several bytes gets past the checksum about once in 2^32.

Bytes from every earlier version still load, and are then saved in the current format. The first format, which starts with `DRAFTS01`, has no checksum, so damage to a name or a stream can go unnoticed there. The versions that wrote it can't load the current format.

## Speed
Opening a draft takes under a microsecond, however much is in the folder. A commit, an apply, a cancel or `changes` takes time in proportion to the draft's changes, and a revert or a restore in proportion to what it undoes. `saved_bytes` and `load` go through the whole document, which for 256 MiB took under half a second in all on one machine.

A change takes about as long under 50,000 drafts as under 10, but these do get slower with depth:
- Each commit hands up all that was committed to its draft, so the time for a chain of them grows with the square of its length. Committing 10,000 nested drafts that each changed a different stream took one to three seconds, depending on whether they created the streams or edited them.
- An apply may look at each draft inside it that has changed the same entry.
- Listing or removing a folder looks at every name that it has in any open draft.
- A change, or opening or closing a draft, may look at each folder above it.

## Gaps in the proofs
The claims are on the calls in drafts.stet and in proofs/laws.stet. They leave out the following, which is only tested.

- **Sound streams.** The proofs of what a stream holds after a write or a cancel assume that it was sound: it used no sector twice and none that was free, and had only zeros past its end. A new stream is proved to be sound, and to stay so through its own edits, which also spare any stream that shares none of the draft's sectors with it. It isn't proved to stay sound through a commit, an apply, a revert, a removal, a restore or a load.
- **A cancel after other work.** The whole rule is proved when all the work was in the draft or inside it, and the draft itself was never applied. Otherwise it's proved only that the cancel itself changes no entry or sector of the drafts above it or of the saved document.
- **Drafts side by side.** The proofs about commits, applies and `changes` leave out any entry that another open draft at the same depth has changed, and this one hasn't.
- **Finding by name.** A restored folder is proved to get back each entry that the parent finds in it by name.

It isn't proved that a call ends, or that it never panics. The package checks some of its own bookkeeping as it runs, such as that a sector which it hands out was free, and panics if that's wrong. The proofs rely on those checks.

## Finding your way in the code
A stream is a tree of sectors. When a draft first writes to a sector, it copies that one and those above it in the tree. It also keeps its own version of each entry that it changes. A commit or an apply hands these up to the parent, and a cancel frees them.

| For | Read |
|-|-|
| The public calls, and their handles | drafts.stet and levels.stet |
| Each draft's version of the entries | directory.stet and layers.stet |
| Streams, and who owns each sector | blocks.stet and ledger.stet |
| The saved bytes | format.stet, catalog.stet and seal.stet |
| The rules that must always hold | NOTES.md |
| The tests | tests/, with the model in tests/support/ and the audit in drafts.tests |
| Timings and large documents | test/, which `stet test --scripts` runs |
