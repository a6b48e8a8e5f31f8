// Checks that a revert or a restore takes about as long in a draft that has many other changes, of
// any kind, as in one that has a few.
import drafts { Document, Folder }
import ./timing { Report, best_of, time }

const few = 100
const many = 100_000
const undone = 20

// Work that grew in step with the other changes would be hundreds of times slower.
const most_slowdown = 10

// What the draft has done to each of the other streams.
type Other = write | write_in_inner_draft | write_and_revert | rename | remove | create

// What's changed in a hymn and then undone.
type Undo = revert_music | restore_music | restore_hymn

// `hymns` is in the draft.
type Editor { document: Document, hymns: Folder }

// The draft's parent has removed many verses from the first hymn. Each level's names are kept
// together, so those can make a restore look elsewhere for what the hymn holds.
fn Editor.new(other: Other, count: Size) -> Editor {
  var document = Document.new()
  book = document.open_draft(document.root())
  hymns = document.create_folder(book.root, "Hymns")
  for number in 0..undone {
    hymn = document.create_folder(hymns, "{number}")
    document.write_all(document.create_stream(hymn, "music"), "m".repeat(2000))
  }

  others = document.create_folder(book.root, "Others")
  for number in 0..count {
    document.write_all(document.create_stream(others, "{number}"), "O come")
    _ = document.create_stream(document.folder(hymns, "0"), "verse {number}")
  }

  parent = document.open_draft(book.root)
  first = document.folder(document.folder(parent.root, "Hymns"), "0")
  for number in 0..count { document.remove(first, "verse {number}") }

  draft = document.open_draft(parent.root)
  for number in 0..count {
    make(edit document, other, document.folder(draft.root, "Others"), "{number}")
  }

  Editor { hymns: document.folder(draft.root, "Hymns"), document }
}

fn make(edit document: Document, other: Other, folder: Folder, name: Str) {
  stream = document.stream(folder, name)
  match other {
    :write => document.write_all(stream, "Amen")
    :write_in_inner_draft => {
      inner = document.open_draft(folder)
      document.write_all(document.stream(inner.root, name), "Amen")
      document.commit(inner)
    }
    :write_and_revert => {
      document.write_all(stream, "Amen")
      document.revert(stream)
    }
    :rename => document.rename(folder, name, "renamed {name}")
    :remove => document.remove(folder, name)
    :create => document.write_all(document.create_stream(folder, "new {name}"), "Amen")
  }
}

// Changes every hymn, and times undoing that.
fn Editor.time_undo(edit self, undo: Undo) -> Duration {
  folders = List.filled_by(undone, number => @document.folder(@hymns, "{number}"))
  tunes = folders.map(hymn => @document.stream(hymn, "music"))
  best_of(20, () => {
    for number, hymn in folders {
      match undo {
        :revert_music => @document.write_all(tunes[number], "n".repeat(2000))
        :restore_music => @document.remove(hymn, "music")
        :restore_hymn => @document.remove(@hymns, "{number}")
      }
    }

    time(() => {
      for number, hymn in folders {
        match undo {
          :revert_music => @document.revert(tunes[number])
          :restore_music => @document.restore(hymn, "music")
          :restore_hymn => @document.restore(@hymns, "{number}")
        }
      }
    })
  })
}

fn main() -> u8 {
  var report = Report.new(few, many, most_slowdown)
  for other in Other.all {
    var small = Editor.new(other, few), large = Editor.new(other, many)
    for undo in Undo.all {
      report.compare(undo.name, "of {other.name}", small.time_undo(undo), large.time_undo(undo))
    }
  }

  report.exit_code()
}
