// Names, renames and moves.
import ../drafts { Document }
import ./support/hymnal { hymnal_with_lent, names_in, open_folder, open_section }

test "renaming an entry to its own name changes nothing, but is refused as any rename would be" {
  var (document, section) = open_section()
  at_start = document.saved_bytes()
  document.rename(section.root, "Veni", "Veni")
  expect document.changes(section).is_empty()
  expect document.rename(section.root, "Gloria", "Gloria") fails :not_found("Gloria")

  veni = open_folder(edit document, section.root, "Veni")
  expect document.rename(section.root, "Veni", "Veni") fails :busy
  document.cancel(veni)
  document.commit(section)
  expect document.saved_bytes() == at_start
}

test "a moved folder keeps its handles, and a cancel moves it back" {
  var document = hymnal_with_lent()
  book = document.open_draft(document.root())
  trial = document.open_draft(book.root)
  advent = document.folder(trial.root, "Advent")
  lent = document.folder(trial.root, "Lent")
  veni = document.folder(advent, "Veni")
  expect document.move(trial.root, "Advent", each(advent, veni), "Advent") fails :into_itself
  expect document.rename(advent, "Veni", "Wake") fails :already_exists("Wake")

  document.move(advent, "Veni", lent, "O Come")
  document.rename(trial.root, "Lent", "Easter")
  expect document.folder(document.folder(trial.root, "Easter"), "O Come") == veni
  hymn = document.open_draft(veni)
  expect document.move(advent, "Wake", hymn.root, "Wake") fails :different_drafts
  expect document.rename(trial.root, "Easter", "Lent") fails :busy

  document.cancel(trial)
  expect names_in(document, book.root) == ["Advent", "Lent"]
  expect names_in(document, document.folder(book.root, "Advent")) == ["Veni", "Wake", "notes"]
}

test "a name is any text, and names are compared and sorted byte for byte" {
  var document = Document.new()
  book = document.open_draft(document.root())
  sorted: List<Text> = ["", " ", "..", "Z", "a", "a\0", "a/b", "e\u{301}", "z", "\u{e9}"]
  for name in reverse sorted {
    document.write_all(document.create_stream(book.root, name), name)
  }

  expect names_in(document, book.root) == sorted

  document.rename(book.root, "a", "A")
  expect document.kind(book.root, "a") is none
  document.rename(book.root, "A", "a")
  document.commit(book)
  loaded = Document.load(document.saved_bytes())
  expect names_in(loaded, loaded.root()) == sorted
  for name in sorted {
    expect loaded.read_all(loaded.stream(loaded.root(), name)) == name.bytes
  }
}
