// The hymnal that the examples start from, and short ways to reach into a document.
import ../../drafts { Change, Document, Draft, Folder, Kind, SectorSize, Stream }

pub const music = "m".repeat(2000)

// Returns a saved document with Advent/Veni/music, Advent/Veni/words and Advent/Wake/words.
// format.tests pins its bytes, which depend on the order of these calls.
pub fn hymnal(sector_size: SectorSize = 512) -> Document {
  var document = Document.new(sector_size)
  book = document.open_draft(document.root())
  advent = document.create_folder(book.root, "Advent")
  veni = document.create_folder(advent, "Veni")
  document.write_all(document.create_stream(veni, "music"), music)
  document.write_all(document.create_stream(veni, "words"), "O come")
  wake = document.create_folder(advent, "Wake")
  document.write_all(document.create_stream(wake, "words"), "Wake, awake")
  document.commit(book)
  document
}

// The same, with an empty folder Lent beside Advent, and a stream Advent/notes beside the hymns.
pub fn hymnal_with_lent(sector_size: SectorSize = 512) -> Document {
  var document = hymnal(sector_size)
  book = document.open_draft(document.root())
  _ = document.create_folder(book.root, "Lent")
  document.write_all(
    document.create_stream(document.folder(book.root, "Advent"), "notes"),
    "Purple",
  )
  document.commit(book)
  document
}

// Returns the hymnal, and a draft of Advent.
pub fn open_section() -> (Document, Draft) {
  var document = hymnal()
  section = open_folder(edit document, document.root(), "Advent")
  (document, section)
}

pub fn open_folder(edit document: Document, parent: Folder, name: Str) -> Draft {
  document.open_draft(document.folder(parent, name))
}

pub fn names_in(document: Document, folder: Folder) -> List<Text> {
  document.list(folder).map(item => item.name)
}

// These tests write a path with slashes.
pub fn stream_at(document: Document, top: Folder, path: Str) -> Stream {
  (name, rest) = path.cut('/')
  below = rest else return document.stream(top, name)
  stream_at(document, document.folder(top, name), below)
}

pub fn change(kind: Kind, before: Str?, after: Str?, edited: Bool = false) -> Change {
  Change { kind, before: split_path(before), after: split_path(after), edited }
}

fn split_path(path: Str?) -> List<Text>? { (try path).split('/').map(name => copy name) }

pub fn text_of(document: Document, stream: Stream) -> Text {
  document.read_all(stream).utf8_lossy()
}

// Returns what the saved bytes load with.
pub fn saved_text(document: Document, path: Str) -> Text {
  loaded = Document.load(document.saved_bytes())
  text_of(loaded, stream_at(loaded, loaded.root(), path))
}
