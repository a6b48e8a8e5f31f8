// Checks that a revert or a restore takes about as long in a draft that has many other changes, of
// any kind, as in one that has a few.
import drafts { Document, Folder }

const few = 100
const many = 100_000
const undone = 20

// Work that grew in step with the other changes would be hundreds of times slower.
const most_slowdown = 10

// What the draft has done to each of the other streams.
type Other = write | write_in_inner_draft | write_and_revert | rename | remove | create

// What's changed in a hymn and then undone.
type Undo = revert_music | restore_music | restore_hymn

// `hymns` is in the draft.
type Editor { document: Document, hymns: Folder }

// The draft's parent has removed many verses from the first hymn. Each level's names are kept
// together, so those can make a restore look elsewhere for what the hymn holds.
fn Editor.new(other: Other, count: Size) -> Editor {
  var document = Document.new()
  book = document.open_draft(document.root())
  hymns = document.create_folder(book.root, "Hymns")
  for number in 0..undone {
    hymn = document.create_folder(hymns, "{number}")
    document.write_all(document.create_stream(hymn, "music"), "m".repeat(2000))
  }

  others = document.create_folder(book.root, "Others")
  for number in 0..count {
    document.write_all(document.create_stream(others, "{number}"), "O come")
    _ = document.create_stream(document.folder(hymns, "0"), "verse {number}")
  }

  parent = document.open_draft(book.root)
  first = document.folder(document.folder(parent.root, "Hymns"), "0")
  for number in 0..count { document.remove(first, "verse {number}") }

  draft = document.open_draft(parent.root)
  for number in 0..count {
    make(edit document, other, document.folder(draft.root, "Others"), "{number}")
  }

  Editor { hymns: document.folder(draft.root, "Hymns"), document }
}

fn make(edit document: Document, other: Other, folder: Folder, name: Str) {
  stream = document.stream(folder, name)
  match other {
    :write => document.write_all(stream, "Amen")
    :write_in_inner_draft => {
      inner = document.open_draft(folder)
      document.write_all(document.stream(inner.root, name), "Amen")
      document.commit(inner)
    }
    :write_and_revert => {
      document.write_all(stream, "Amen")
      document.revert(stream)
    }
    :rename => document.rename(folder, name, "renamed {name}")
    :remove => document.remove(folder, name)
    :create => document.write_all(document.create_stream(folder, "new {name}"), "Amen")
  }
}

// Changes every hymn, and times undoing that. The best try leaves out any pause.
fn Editor.time(edit self, undo: Undo) -> Duration {
  folders = List.filled_by(undone, number => @document.folder(@hymns, "{number}"))
  tunes = folders.map(hymn => @document.stream(hymn, "music"))
  var best = 1h
  for _ in 0..20 {
    for number, hymn in folders {
      match undo {
        :revert_music => @document.write_all(tunes[number], "n".repeat(2000))
        :restore_music => @document.remove(hymn, "music")
        :restore_hymn => @document.remove(@hymns, "{number}")
      }
    }

    start = Clock.monotonic()
    for number, hymn in folders {
      match undo {
        :revert_music => @document.revert(tunes[number])
        :restore_music => @document.restore(hymn, "music")
        :restore_hymn => @document.restore(@hymns, "{number}")
      }
    }

    best = min(best, Clock.monotonic() - start)
  }

  best
}

fn main() -> u8 {
  var status: u8 = 0
  for other in Other.all {
    var small = Editor.new(other, few), large = Editor.new(other, many)
    for undo in Undo.all {
      (usual, taken) = (small.time(undo), large.time(undo))
      Console.print("{undo.name}: {taken} after {many} of {other.name}, and {usual} after {few}")
      if taken > usual * most_slowdown { status = 1 }
    }
  }

  status
}
