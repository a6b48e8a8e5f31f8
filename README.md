# drafts
A small file system inside one document. The document is made of simulated blocks, called sectors, and holds folders and streams of bytes. Any folder can be opened as a draft, and so can a folder in a draft. A draft is then committed to its parent, or canceled. Only the outermost commit changes the saved document.

Add it to a program with `stet add DIR local/drafts`, where DIR is this folder.

```stet
import local/drafts { Document }

fn main() {
  var hymnal = Document.new()
  book = hymnal.open_draft(hymnal.root())
  advent = hymnal.create_folder(book.root, "Advent")
  veni = hymnal.create_folder(advent, "Veni")
  words = hymnal.create_stream(veni, "words")
  hymnal.write_all(words, "O come")

  section = hymnal.open_draft(advent)
  hymn = hymnal.open_draft(hymnal.folder(section.root, "Veni"))
  hymnal.append(hymnal.stream(hymn.root, "words"), ", ye faithful")
  hymnal.commit(hymn)  // Now the section has the new words.
  hymnal.cancel(section)  // And now they're gone.
  Console.print(hymnal.read_all(words).utf8_lossy())  // This prints "O come".

  hymnal.commit(book)
  loaded = Document.load(hymnal.saved_bytes())
  Console.print(loaded.list(loaded.root())[0].name)  // This prints "Advent".
}
```
demo/main.stet is a longer session. Build it with `stet build demo/main.stet -o tmp/demo`, and run tmp/demo.

## Calls
All of these are on a `Document`. A call that's refused fails with a `Problem`, and changes nothing.

| To | Call |
|-|-|
| Start a document | `Document.new(sector_size = 512)`, or `Document.load(bytes)`, which fails with `Damaged` |
| Get the saved document | `root()` to read it or draft it, and `saved_bytes()` to keep it in a file |
| Use drafts | `open_draft(folder)`, `commit(draft)`, `cancel(draft)` and `is_open(draft)`. `draft.root` is the folder, inside the draft |
| Look in a folder | `list(folder)`, `kind(folder, name)`, `folder(parent, name)` and `stream(parent, name)` |
| Change a folder | `create_folder(parent, name)`, `create_stream(parent, name)`, `remove(parent, name)`, `rename(parent, name, new_name)` and `move(from, name, to, new_name)` |
| Read a stream | `size(stream)`, `read(stream, at, edit buffer)` and `read_all(stream)` |
| Change a stream | `write(stream, at, data)`, `append(stream, data)`, `write_all(stream, data)` and `resize(stream, size)` |
| Count sectors | `usage()`, `sectors_owned(draft)` and `sector_size()` |

- **Every change is made in a draft.** The saved document's own handles fail with `:read_only`.
- **A handle belongs to the draft that it was reached through,** and shows what that draft sees. Once the draft is committed or canceled, it fails with `:closed`. Use a handle only with the Document that it came from, since it may match something unrelated in another.
- **While a folder is open as a draft,** its parent still reads what it held there. It fails with `:busy` if it tries to change that, to move or remove a folder above it, or to open a draft that overlaps it. Drafts of separate folders can be open side by side.
- **A draft can't be committed until those inside it are closed.** Canceling it cancels them too.
- **Gaps in a stream take no sectors,** so a small document can hold a huge stream. If the document came from someone else, give `read_all` a `limit`.

## How it works
A stream is a tree of sectors. A draft copies a sector, and those above it in the tree, when it first writes there. It also keeps its own version of each directory entry that it changes. A commit hands these to the parent and frees what they replace, and a cancel frees them, so both take time in proportion to the draft's changes. catalog.stet describes the saved format.

test/scale.stet times large documents. On one machine, with a stream of 256 MiB, opening and canceling a draft took 0.1 µs, and opening one, writing a few bytes and saving took 1.5 µs. It also runs 100,000 hymns, 100,000 drafts side by side and 100,000 nested drafts, each in a second or two.

## What's proved
These hold for every call that returns.
- A sector that the saved document or another draft holds is never changed or freed when a draft writes, resizes or empties a stream, or when a cancel frees the draft's own sectors.
- Every sector is free, or has exactly one owner. A sector that's handed out was free, which is checked on every call.
- After a cancel, a draft owns no sectors. After a commit, its parent owns them all, and no other level's have changed hands.
- For a single directory entry, a level's change is hidden from the levels above it. Folding it gives the parent what the draft saw, and discarding it gives back what the parent saw.

## What's only tested
Those proofs are about the parts. That a Document calls them with the right draft, sectors and entries is only tested, and so is the rest of this list. Most of it runs on random sessions, beside a model that copies each draft in full.
- Streams and folders hold what was put in them, after any mix of commits and cancels.
- Handles beneath a closed draft stop working.
- No sector is leaked: each is owned by the outermost level that uses it, and is free if none does.
- Only an outermost commit changes the saved bytes, and they load as the same document.
- Opening a draft takes no sectors and changes none, and a refused call changes nothing.
- Damaged bytes are refused, or else load as a sound document. There are no checksums, so damage to a stream's contents or a name can go unnoticed.

Indexes and sums that aren't proved safe are checked at run time.
