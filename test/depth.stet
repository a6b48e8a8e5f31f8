// Checks that a change, and its commit, apply or cancel, take about as long under many nested
// drafts as under a few. It tries each kind of change, under drafts that have all made each kind.
import drafts { Document, Folder }
import ./timing { Report, best_of, time }

const few = 10
const many = 50_000

// Work that grew in step with the depth would be hundreds of times slower.
const most_slowdown = 10

type Change =
  | write
  | append_and_cut
  | write_all
  | write_and_revert
  | rename
  | move
  | replace
  | remove_and_restore
  | create_folder
  | create_stream

type Ending = commit | list_and_apply | cancel

// Where the stream that's being changed is.
data Place { section: Text, name: Text }

// `root` is the innermost draft's.
type Editor { document: Document, root: Folder, place: Place, names_used: Int = 0 }

// Opens drafts inside each other, and makes the same change in each.
fn Editor.nested(depth: Size, change: Change) -> Editor {
  var document = Document.new(32)
  book = document.open_draft(document.root())
  _ = document.create_folder(book.root, "Lent")
  _ = document.create_stream(document.create_folder(book.root, "Advent"), "words")
  var editor = Editor {
    document,
    root: book.root,
    place: Place { section: "Advent", name: "words" },
  }

  for _ in 0..depth {
    editor.root = editor.document.open_draft(editor.root).root
    editor.place = editor.make(change, editor.root)
  }

  editor
}

// Returns where the stream is afterward.
fn Editor.make(edit self, change: Change, root: Folder) -> Place {
  @names_used += 1
  new_name = "words {@names_used}"
  var place = @place
  folder = @document.folder(root, place.section)
  stream = @document.stream(folder, place.name)
  match change {
    :write => @document.write(stream, 2, "come")
    :append_and_cut => {
      @document.append(stream, "amen")
      @document.resize(stream, 2)
    }
    :write_all => @document.write_all(stream, "O come")
    :write_and_revert => {
      @document.write(stream, 2, "come")
      @document.revert(stream)
    }
    :rename => {
      @document.rename(folder, place.name, new_name)
      place.name = new_name
    }
    :move => {
      place.section = if place.section == "Advent" { "Lent" } else { "Advent" }
      @document.move(folder, place.name, @document.folder(root, place.section), place.name)
    }
    :replace => {
      @document.remove(folder, place.name)
      _ = @document.create_stream(folder, place.name)
    }
    :remove_and_restore => {
      @document.remove(folder, place.name)
      @document.restore(folder, place.name)
    }
    :create_folder => _ = @document.create_folder(folder, new_name)
    :create_stream => _ = @document.create_stream(folder, new_name)
  }

  place
}

// Makes a change in a further draft, and then undoes it.
fn Editor.make_and_undo(edit self, change: Change, ending: Ending) {
  outer = @document.open_draft(@root)
  inner = @document.open_draft(outer.root)
  _ = @make(change, inner.root)
  match ending {
    :commit => @document.commit(inner)
    :list_and_apply => {
      _ = @document.changes(inner)
      @document.apply(inner)
    }
    :cancel => {}
  }

  @document.cancel(outer)
}

fn Editor.time_change(edit self, change: Change, ending: Ending) -> Duration {
  best_of(20, () => time(() => {
    for _ in 0..100 { @make_and_undo(change, ending) }
  }))
}

fn main() -> u8 {
  var report = Report.new(few, many, most_slowdown)
  for earlier in Change.all {
    var shallow = Editor.nested(few, earlier), deep = Editor.nested(many, earlier)
    for change in Change.all {
      for ending in Ending.all {
        (usual, taken) = (shallow.time_change(change, ending), deep.time_change(change, ending))
        report.compare(
          "{change.name} and {ending.name}",
          "drafts that {earlier.name}",
          usual,
          taken,
        )
      }
    }
  }

  report.exit_code()
}
