// Checks that changes, apply, revert and restore take about as long beside much that they don't
// touch as beside a little.
import drafts { Change, Document, Draft, Stream }
import ./timing { Report, best_of, time }

const few = 100
const many = 100_000
const rounds = 10_000

// Work that grew in step with what's untouched would be hundreds of times slower.
const most_slowdown = 5

// What there's a little or a lot of.
type Bulk =
  | hymns         // They were added to the draft, and applied.
  | sectors       // They're in the stream that's being edited.
  | inner_drafts  // They're open side by side, and each has edited a hymn.
  | inner_work    // One inner draft has edited every hymn.

type Ending = apply | revert

// `words` is Advent/Veni/words, in a draft of Advent.
type Editor { document: Document, section: Draft, words: Stream }

fn Editor.new(bulk: Bulk, count: Size) -> Editor {
  var document = Document.new()
  book = document.open_draft(document.root())
  advent = document.create_folder(book.root, "Advent")
  veni = document.create_folder(advent, "Veni")
  document.write_all(document.create_stream(veni, "words"), "O come")
  wake = document.create_folder(advent, "Wake")
  document.write_all(document.create_stream(wake, "words"), "Wake, awake")
  document.commit(book)

  section = document.open_draft(document.folder(document.root(), "Advent"))
  words = document.stream(document.folder(section.root, "Veni"), "words")
  var editor = Editor { document, section, words }
  editor.add(bulk, count)
  editor.document.apply(section)
  editor
}

fn Editor.add(edit self, bulk: Bulk, count: Size) {
  if bulk is :sectors { return @document.append(@words, "la".repeat(count * 256)) }
  var shelf = if bulk is :hymns {
    @section.root
  } else {
    @document.create_folder(@section.root, "More")
  }

  for number in 0..count {
    hymn = @document.create_folder(shelf, "Hymn {number}")
    @document.write_all(@document.create_stream(hymn, "words"), "words {number}")
  }

  if bulk is :hymns { return }
  if bulk is :inner_work { shelf = @document.open_draft(shelf).root }
  for number in 0..count {
    var hymn = @document.folder(shelf, "Hymn {number}")
    if bulk is :inner_drafts { hymn = @document.open_draft(hymn).root }
    @document.append(@document.stream(hymn, "words"), " amen")
  }
}

// Times rounds of overwriting a byte with a different one, listing that change and ending it.
fn Editor.time_edit(edit self, bulk: Bulk, ending: Ending) -> Duration {
  path: List<Text> = ["Veni", "words"]
  expected = [Change { kind: :stream, before: path, after: path, edited: true }]
  saved = @document.usage().saved
  var byte = [u8(0)]
  best_of(5, () => {
    taken = time(() => {
      for _ in 0..rounds {
        _ = @document.read(@words, 2, edit byte)
        @document.write(@words, 2, [byte[0] ^ 1])
        if @document.changes(@section) != expected { panic("a round has one change") }
        match ending {
          :apply => @document.apply(@section)
          :revert => @document.revert(@words)
        }

        // Counting sectors looks at every draft, so with many of those it's left until the end.
        if bulk is not :inner_drafts { @check_saved(saved) }
      }
    })

    @check_saved(saved)
    taken
  })
}

// Times rounds of removing Wake and restoring it.
fn Editor.time_restore(edit self) -> Duration {
  best_of(5, () => time(() => {
    for _ in 0..rounds {
      @document.remove(@section.root, "Wake")
      @document.restore(@section.root, "Wake")
    }
  }))
}

fn Editor.check_saved(self, count: Size) {
  if @document.usage().saved != count { panic("the count of saved sectors stays the same") }
}

fn main() -> u8 {
  var report = Report.new(few, many, most_slowdown)
  for bulk in Bulk.all {
    var small = Editor.new(bulk, few), large = Editor.new(bulk, many)
    for ending in Ending.all {
      (usual, taken) = (small.time_edit(bulk, ending), large.time_edit(bulk, ending))
      report.compare(ending.name, bulk.name, usual, taken)
    }

    report.compare("restore", bulk.name, small.time_restore(), large.time_restore())
  }

  report.exit_code()
}
