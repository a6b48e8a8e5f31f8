import ../drafts { Document }
import ./support/hymnal { change, music, open_folder, open_section, saved_text, stream_at, text_of }

test "a reverted stream has its parent's bytes, and stays where it was moved to" {
  var (document, section) = open_section()
  expect document.usage().saved == 11
  veni = document.folder(section.root, "Veni")
  tune = document.stream(veni, "music")
  document.write(tune, 600, "x")
  document.move(veni, "music", document.folder(section.root, "Wake"), "tune")
  document.revert(tune)
  expect text_of(document, tune) == music and document.sectors_owned(section) == 0
  expect document.changes(section) == [change(:stream, "Veni/music", "Wake/tune")]

  document.commit(section)
  expect saved_text(document, "Advent/Wake/tune") == music and document.usage().saved == 11
}

test "a revert goes back to what the parent holds now, and is refused if it holds nothing" {
  var (document, section) = open_section()
  section_words = stream_at(document, section.root, "Veni/words")
  document.write_all(section_words, "Rejoice")
  veni = open_folder(edit document, section.root, "Veni")
  words = document.stream(veni.root, "words")
  document.write_all(words, "Amen")
  expect document.revert(section_words) fails :busy
  expect document.revert(stream_at(document, document.root(), "Advent/Veni/words")) fails :read_only
  document.revert(words)
  expect text_of(document, words) == "Rejoice"

  notes = document.create_stream(veni.root, "notes")
  document.write_all(notes, "one")
  expect document.revert(notes) fails :not_in_parent
  document.apply(veni)
  document.append(notes, " two")
  document.revert(notes)
  expect text_of(document, notes) == "one"

  document.cancel(veni)
  expect document.changes(veni) fails :closed
  expect document.apply(veni) fails :closed
  expect document.revert(words) fails :closed
  var other = Document.load(document.saved_bytes())
  expect other.changes(veni) fails :other_document
  expect other.apply(veni) fails :other_document
  expect other.revert(words) fails :other_document
}

test "a revert undoes what inner drafts committed or applied, and leaves other streams alone" {
  var (document, section) = open_section()
  veni = open_folder(edit document, section.root, "Veni")
  document.write(document.stream(veni.root, "music"), 600, "x")
  document.apply(veni)
  document.resize(document.stream(veni.root, "music"), each(0, 100, 1000, 100_000))
  document.write_all(document.stream(veni.root, "words"), "Rejoice")
  document.commit(veni)

  document.revert(stream_at(document, section.root, "Veni/music"))
  expect document.changes(section) == [change(:stream, "Veni/words", "Veni/words", edited: true)]
  expect document.sectors_owned(section) == 1
  document.commit(section)
  expect saved_text(document, "Advent/Veni/music") == music and document.usage().saved == 11
  expect saved_text(document, "Advent/Veni/words") == "Rejoice"
}

test "reverting an unchanged stream changes nothing" {
  var (document, section) = open_section()
  before = copy document
  document.revert(stream_at(document, section.root, "Veni/music"))
  expect document == before
}

test "a stream that's removed and created again isn't the parent's" {
  var (document, section) = open_section()
  wake = document.folder(section.root, "Wake")
  removed = document.stream(wake, "words")
  document.remove(wake, "words")
  created = document.create_stream(wake, "words")
  expect document.revert(removed) fails :removed
  expect document.revert(created) fails :not_in_parent
  _ = document.open_draft(wake)
  expect document.revert(created) fails :busy
}
