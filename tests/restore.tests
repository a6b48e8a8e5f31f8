import ../drafts { Document, Item }
import ./support/hymnal {
  change, music, names_in, open_folder, open_section, saved_text, stream_at, text_of,
}

test "a removed hymn comes back with its handles, and the draft's other work stays" {
  var (document, section) = open_section()
  expect document.usage().saved == 11
  tune = stream_at(document, section.root, "Veni/music")
  document.append(stream_at(document, section.root, "Wake/words"), "!")
  document.remove(section.root, "Veni")
  expect document.read_all(tune) fails :removed

  document.restore(section.root, "Veni")
  expect text_of(document, tune) == music
  expect text_of(document, stream_at(document, section.root, "Veni/words")) == "O come"
  expect document.changes(section) == [change(:stream, "Wake/words", "Wake/words", edited: true)]
  expect document.sectors_owned(section) == 1

  document.commit(section)
  expect saved_text(document, "Advent/Veni/music") == music
  expect saved_text(document, "Advent/Veni/words") == "O come"
  expect saved_text(document, "Advent/Wake/words") == "Wake, awake!"
  expect document.usage().saved == 11
}

test "what the draft had written or put in a folder before removing it stays gone" {
  var (document, section) = open_section()
  veni = document.folder(section.root, "Veni")
  words = document.stream(veni, "words")
  document.write_all(words, "Rejoice")
  notes = document.create_stream(veni, "notes")
  document.write_all(notes, "new")
  document.remove(section.root, "Veni")
  document.restore(section.root, "Veni")
  expect document.list(veni)
    == [Item { name: "music", kind: :stream }, Item { name: "words", kind: :stream }]
  expect text_of(document, words) == "O come"
  expect document.read_all(notes) fails :removed
  expect document.changes(section).is_empty() and document.sectors_owned(section) == 0
}

test "a stream comes back in its own folder, even if that has been renamed" {
  var (document, section) = open_section()
  document.remove(document.folder(section.root, "Veni"), "music")
  document.rename(section.root, "Veni", "Emmanuel")
  document.restore(document.folder(section.root, "Emmanuel"), "music")
  expect text_of(document, stream_at(document, section.root, "Emmanuel/music")) == music
  expect document.changes(section) == [change(:folder, "Veni", "Emmanuel")]
}

test "a restore gives what the parent holds now, and undoes an inner draft's removal" {
  var (document, section) = open_section()
  section_veni = document.folder(section.root, "Veni")
  saved_veni = document.folder(document.folder(document.root(), "Advent"), "Veni")
  veni = document.open_draft(section_veni)
  words = document.stream(veni.root, "words")
  document.write_all(words, "Rejoice")
  document.apply(veni)
  document.remove(veni.root, "words")
  document.restore(veni.root, "words")
  expect text_of(document, words) == "Rejoice"

  document.remove(veni.root, "words")
  expect document.restore(section_veni, "words") fails :busy
  expect document.restore(saved_veni, "words") fails :read_only
  if each(false, true) {
    document.commit(veni)
  } else {
    document.apply(veni)
    document.cancel(veni)
  }

  document.restore(section_veni, "words")
  expect text_of(document, document.stream(section_veni, "words")) == "O come"
  expect document.changes(section).is_empty() and document.sectors_owned(section) == 0
}

test "a restore is refused unless the parent has the entry, its name is free and it was removed" {
  var (document, section) = open_section()
  expect document.restore(section.root, "Gloria") fails :not_in_parent
  expect document.restore(section.root, "Veni") fails :already_exists("Veni")
  document.rename(section.root, "Veni", "Emmanuel")
  expect document.restore(section.root, "Veni") fails :not_removed
  expect document.restore(section.root, "Emmanuel") fails :not_in_parent

  document.remove(section.root, "Wake")
  new_wake = document.create_folder(section.root, "Wake")
  expect document.restore(section.root, "Wake") fails :already_exists("Wake")
  expect document.restore(new_wake, "words") fails :not_in_parent
  document.remove(section.root, "Wake")
  document.restore(section.root, "Wake")
  expect text_of(document, stream_at(document, section.root, "Wake/words")) == "Wake, awake"

  document.remove(section.root, "Wake")
  document.apply(section)
  expect document.restore(section.root, "Wake") fails :not_in_parent
}

test "a folder isn't restored while the draft has something from it somewhere else" {
  var (document, section) = open_section()
  wake = document.folder(section.root, "Wake")
  tune = stream_at(document, section.root, "Veni/music")
  document.move(document.folder(section.root, "Veni"), "music", wake, "tune")
  document.append(tune, "!")
  document.remove(section.root, "Veni")
  before = copy document
  expect document.restore(section.root, "Veni") fails :not_removed
  expect document == before

  document.remove(wake, "tune")
  document.restore(section.root, "Veni")
  expect stream_at(document, section.root, "Veni/music") == tune
    and text_of(document, tune) == music
  expect document.changes(section).is_empty() and document.sectors_owned(section) == 0
}

test "what was moved into a folder and removed with it is restored where the parent has it" {
  var (document, section) = open_section()
  veni = document.folder(section.root, "Veni")
  document.move(section.root, "Wake", veni, "Sleepers")
  document.remove(section.root, "Veni")
  document.restore(section.root, "Veni")
  expect document.changes(section)
    == [change(:folder, "Wake", none), change(:stream, "Wake/words", none)]
  expect document.restore(veni, "Sleepers") fails :not_in_parent

  document.restore(section.root, "Wake")
  expect document.changes(section).is_empty()
}

test "a folder comes back without what the parent has removed from it, however much that was" {
  var (document, section) = open_section()
  section_veni = document.folder(section.root, "Veni")
  count = each(0, 1, 20)
  for verse in 0..count { _ = document.create_stream(section_veni, "verse {verse}") }
  _ = document.create_stream(document.create_folder(section_veni, "notes"), "source")
  document.apply(section)
  for verse in 0..count { document.remove(section_veni, "verse {verse}") }

  draft = document.open_draft(section.root)
  veni = document.folder(draft.root, "Veni")
  document.move(document.folder(veni, "notes"), "source", draft.root, "source")
  document.remove(draft.root, "Veni")
  expect document.restore(draft.root, "Veni") fails :not_removed

  document.remove(draft.root, "source")
  document.restore(draft.root, "Veni")
  expect names_in(document, veni) == ["music", "notes", "words"]
  expect document.changes(draft).is_empty()
}

test "an inner draft's handle doesn't follow an entry that's restored outside its folder" {
  var (document, section) = open_section()
  veni = document.folder(section.root, "Veni")
  document.move(veni, "music", document.folder(section.root, "Wake"), "tune")
  wake = open_folder(edit document, section.root, "Wake")
  trial = document.open_draft(wake.root)
  handles = [document.stream(wake.root, "tune"), document.stream(trial.root, "tune")]
  document.remove(trial.root, "tune")
  document.apply(trial)
  document.apply(wake)

  document.restore(veni, "music")
  expect text_of(document, document.stream(veni, "music")) == music
  for tune in handles { expect document.read_all(tune) fails :removed }

  // Nor does it show the work of a draft beside its own.
  beside = document.open_draft(veni)
  document.write_all(document.stream(beside.root, "music"), "descant")
  for tune in handles {
    expect document.read_all(tune) fails :removed
    expect document.write_all(tune, "amen") fails :removed
  }
}

test "a draft that has applied a removal can use the entry that takes its place" {
  var (document, section) = open_section()
  veni = open_folder(edit document, section.root, "Veni")
  removed = document.stream(veni.root, "words")
  document.remove(veni.root, "words")
  document.apply(veni)
  document.apply(section)
  created = document.create_stream(veni.root, "words")
  document.write_all(created, "Rejoice")
  expect text_of(document, created) == "Rejoice"
  expect document.read_all(removed) fails :removed
}

test "a restore follows a move that was applied, even once the parent has applied it too" {
  var (document, section) = open_section()
  outer = document.open_draft(section.root)
  inner = document.open_draft(outer.root)
  veni = document.folder(inner.root, "Veni")
  wake = document.folder(inner.root, "Wake")
  document.move(veni, "music", wake, "tune")
  document.apply(inner)
  document.remove(inner.root, "Wake")
  document.remove(inner.root, "Veni")
  document.apply(outer)

  document.restore(inner.root, "Veni")
  expect names_in(document, veni) == ["words"]
  document.restore(inner.root, "Wake")
  expect names_in(document, wake) == ["tune", "words"]
  expect text_of(document, document.stream(wake, "tune")) == music
  expect document.changes(inner).is_empty() and document.changes(outer).is_empty()
  expect document.changes(section) == [change(:stream, "Veni/music", "Wake/tune")]

  for draft in [inner, outer, section] { document.commit(draft) }
  expect document.usage().saved == 11
}
