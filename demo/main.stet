// A hymnal editor's session. Each hymn keeps its music, words and notes as separate streams.
import drafts { Document, Folder }

fn create_hymnal() -> Document {
  var hymnal = Document.new()
  book = hymnal.open_draft(hymnal.root())
  hymn = hymnal.create_folder(hymnal.create_folder(book.root, "Advent"), "Veni")
  hymnal.write_all(hymnal.create_stream(hymn, "music"), "E G B B B A C B A G")
  hymnal.write_all(hymnal.create_stream(hymn, "words"), "O come, O come")
  hymnal.write_all(hymnal.create_stream(hymn, "notes"), "15th century")
  hymnal.commit(book)
  hymnal
}

// Opens the hymn as a draft of the section's draft, adds to its words and commits it.
fn add_words(edit hymnal: Document, section: Folder, words: Str) {
  hymn = hymnal.open_draft(hymnal.folder(section, "Veni"))
  hymnal.append(hymnal.stream(hymn.root, "words"), words)
  hymnal.commit(hymn)
}

fn show(label: Str, hymnal: Document, section: Folder) {
  words = hymnal.read_all(hymnal.stream(hymnal.folder(section, "Veni"), "words")).utf8_lossy()
  usage = hymnal.usage()
  sectors = "{usage.saved} saved, {usage.drafted} drafted, {usage.free} free"
  Console.print("{label.pad_end(20)}{words.pad_end(28)}({sectors})")
}

fn main() {
  var hymnal = create_hymnal()
  advent = hymnal.folder(hymnal.root(), "Advent")

  // A hymn that's committed only reaches its section, so canceling the section undoes it.
  mistake = hymnal.open_draft(advent)
  add_words(edit hymnal, mistake.root, ", ye faithful")
  show("In the section:", hymnal, mistake.root)
  show("In the document:", hymnal, advent)
  hymnal.cancel(mistake)
  show("After a cancel:", hymnal, advent)
  _ = hymnal.list(mistake.root) catch problem { Console.print("The old handle:     {problem}") }

  // Committing the outermost draft saves it. You could write these bytes to a file.
  section = hymnal.open_draft(advent)
  add_words(edit hymnal, section.root, ", Emmanuel")
  hymnal.commit(section)
  loaded = Document.load(hymnal.saved_bytes())
  show("Saved and loaded:", loaded, loaded.folder(loaded.root(), "Advent"))
}
