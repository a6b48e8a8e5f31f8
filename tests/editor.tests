// The hymnal that the tests of changes, apply, revert and restore start from.
import ../drafts { Change, Document, Draft, Folder, Kind, Stream }

pub const music = "m".repeat(2000)

// Returns a saved document with Advent/Veni/music, Advent/Veni/words and Advent/Wake/words, and a
// draft of Advent.
pub fn open_section() -> (Document, Draft) {
  var document = Document.new(512)
  book = document.open_draft(document.root())
  advent = document.create_folder(book.root, "Advent")
  veni = document.create_folder(advent, "Veni")
  document.write_all(document.create_stream(veni, "music"), music)
  document.write_all(document.create_stream(veni, "words"), "O come")
  wake = document.create_folder(advent, "Wake")
  document.write_all(document.create_stream(wake, "words"), "Wake, awake")
  document.commit(book)
  section = document.open_draft(document.folder(document.root(), "Advent"))
  (document, section)
}

// These tests write a path with slashes.
pub fn stream_at(document: Document, top: Folder, path: Str) -> Stream {
  (name, rest) = path.cut('/')
  below = rest else return document.stream(top, name)
  stream_at(document, document.folder(top, name), below)
}

pub fn change(kind: Kind, before: Str?, after: Str?, edited: Bool = false) -> Change {
  Change { kind, before: names_in(before), after: names_in(after), edited }
}

fn names_in(path: Str?) -> List<Text>? { (try path).split('/').map(name => copy name) }

pub fn text_of(document: Document, stream: Stream) -> Text {
  document.read_all(stream).utf8_lossy()
}

// Returns what the saved bytes load with.
pub fn saved_text(document: Document, path: Str) -> Text {
  loaded = Document.load(document.saved_bytes())
  text_of(loaded, stream_at(loaded, loaded.root(), path))
}
