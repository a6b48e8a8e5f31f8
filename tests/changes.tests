import ./support/hymnal { change, open_section, stream_at }

test "each entry that differs is listed once, in order, without those that only traveled along" {
  var (document, section) = open_section()
  document.append(stream_at(document, section.root, "Veni/words"), "!")
  document.rename(section.root, "Veni", "Emmanuel")
  document.remove(section.root, "Wake")
  wake = document.create_folder(section.root, "Wake")
  document.write_all(document.create_stream(wake, "notes"), "new")
  expect document.changes(section) == [
    change(:folder, "Veni", "Emmanuel"),
    change(:stream, "Veni/words", "Emmanuel/words", edited: true),
    change(:folder, "Wake", none),
    change(:folder, none, "Wake"),
    change(:stream, none, "Wake/notes"),
    change(:stream, "Wake/words", none),
  ]
}

test "only the net result counts" {
  var (document, section) = open_section()
  words = stream_at(document, section.root, "Veni/words")
  document.write_all(words, "O come")
  document.rename(section.root, "Wake", "X")
  document.rename(section.root, "X", "Wake")
  _ = document.create_stream(section.root, "notes")
  document.remove(section.root, "notes")
  expect document.changes(section).is_empty()

  document.resize(words, 7)
  expect document.changes(section) == [change(:stream, "Veni/words", "Veni/words", edited: true)]
  document.resize(words, 6)
  expect document.changes(section).is_empty()
}

test "an entry that's moved to a new folder is listed, even if its path is the same" {
  var (document, section) = open_section()
  new_wake = document.create_folder(section.root, "new")
  document.move(document.folder(section.root, "Wake"), "words", new_wake, "words")
  document.remove(section.root, "Wake")
  document.rename(section.root, "new", "Wake")
  expect document.changes(section) == [
    change(:folder, "Wake", none),
    change(:folder, none, "Wake"),
    change(:stream, "Wake/words", "Wake/words"),
  ]
}

test "paths are sorted name by name and byte by byte, each before those that extend it" {
  var (document, section) = open_section()
  for name in ["\u{e9}", "a\0", "a b", "a", "Z", ""] {
    _ = document.create_stream(document.create_folder(section.root, name), "z")
  }

  sorted = ["", "/z", "Z", "Z/z", "a", "a/z", "a\0", "a\0/z", "a b", "a b/z", "\u{e9}", "\u{e9}/z"]
  expect document.changes(section)
    == sorted.map(path => change(if path.ends_with("/z") { :stream } else { :folder }, none, path))
}
