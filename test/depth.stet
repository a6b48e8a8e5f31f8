// Checks that a change takes about as long under many nested drafts as under a few.
import drafts { Document, Folder }

const few = 10
const many = 50_000

// Work that grew in step with the depth would be hundreds of times slower.
const most_slowdown = 10

type Change = rename | replace

// A document with one stream, and its innermost draft.
type Editor { document: Document, root: Folder, name: Text = "words", names_used: Int = 0 }

// Opens drafts inside each other, and makes the same change in each.
fn Editor.nested(depth: Size, change: Change) -> Editor {
  var document = Document.new(32)
  book = document.open_draft(document.root())
  _ = document.create_stream(book.root, "words")
  var editor = Editor { document, root: book.root }
  for _ in 0..depth {
    editor.root = editor.document.open_draft(editor.root).root
    editor.name = editor.make(change, editor.root)
  }

  editor
}

// Returns the stream's name afterward.
fn Editor.make(edit self, change: Change, folder: Folder) -> Text {
  @names_used += 1
  new_name = "words {@names_used}"
  match change {
    :rename => {
      @document.rename(folder, @name, new_name)
      return new_name
    }
    :replace => {
      @document.remove(folder, @name)
      _ = @document.create_stream(folder, @name)
    }
  }

  @name
}

// Times a change in one more draft, and its cancel. The best of many tries leaves out any pause.
fn Editor.time(edit self, change: Change) -> Duration {
  var best = 1h
  for _ in 0..20 {
    start = Clock.monotonic()
    for _ in 0..100 {
      draft = @document.open_draft(@root)
      _ = @make(change, draft.root)
      @document.cancel(draft)
    }

    best = min(best, Clock.monotonic() - start)
  }

  best
}

fn main() -> u8 {
  var status: u8 = 0
  for change in Change.all {
    var shallow = Editor.nested(few, change), deep = Editor.nested(many, change)
    (usual, taken) = (shallow.time(change), deep.time(change))
    if taken > usual * most_slowdown {
      Log.line("{change.name}: {taken} under {many} drafts, but {usual} under {few}")
      status = 1
    }
  }

  status
}
