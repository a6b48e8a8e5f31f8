// An editor keeps copies of a Document for undo, and still has handles when it goes back to one.
import ../drafts { Document, Item, audit }
import ./support/hymnal {
  change, hymnal_with_lent, music, names_in, open_section, saved_text, stream_at, text_of,
}
import ./support/model { Model }
import ./support/session { Session }

test "a copy of a document accepts its handles" {
  var document = hymnal_with_lent()
  book = document.open_draft(document.root())
  var copied = copy document
  copied.remove(book.root, "Lent")
  expect copied.is_open(book) and names_in(copied, book.root) == ["Advent"]
  expect names_in(document, book.root) == ["Advent", "Lent"]
}

test "an entry that's created after a copy belongs to just that one of the two" {
  var original = Document.new()
  book = original.open_draft(original.root())
  var copied = copy original
  a = original.create_stream(book.root, "a")
  f = original.create_folder(book.root, "F")
  b = copied.create_stream(book.root, "b")
  copied.write_all(b, "Amen")
  g = copied.create_folder(book.root, "G")

  expect copied.write_all(a, "Oops") fails :removed
  expect copied.read_all(a) fails :removed
  expect copied.revert(a) fails :removed
  expect copied.list(f) fails :removed
  expect copied.create_stream(f, "notes") fails :removed
  expect copied.open_draft(f) fails :removed
  expect text_of(copied, b) == "Amen" and copied.list(g).is_empty()
  expect original.read_all(b) fails :removed
}

test "a draft that's opened after a copy belongs to just that one of the two" {
  var original = Document.new(), copied = copy original
  a = original.open_draft(original.root())
  b = copied.open_draft(copied.root())
  _ = copied.create_stream(b.root, "b")

  expect copied.cancel(a) fails :closed
  expect copied.commit(a) fails :closed
  expect copied.apply(a) fails :closed
  expect copied.changes(a) fails :closed
  expect copied.list(a.root) fails :closed
  expect not copied.is_open(a)
  expect copied.is_open(b) and copied.list(b.root) == [Item { name: "b", kind: :stream }]
}

test "what's from before a copy works in both, and the same calls save the same bytes" {
  var (original, section) = open_section()
  var copied = copy original
  words = stream_at(original, section.root, "Veni/words")
  copied.write_all(words, "Rejoice")
  expect text_of(copied, words) == "Rejoice" and text_of(original, words) == "O come"

  original.write_all(words, "Rejoice")
  wake = original.folder(section.root, "Wake")
  _ = original.create_stream(wake, "notes")
  _ = copied.create_stream(wake, "notes")
  original.commit(section)
  copied.commit(section)
  expect original.saved_bytes() == copied.saved_bytes()
  expect copied.read_all(stream_at(original, original.root(), "Advent/Wake/notes")) fails :removed
}

test "a restore in one copy leaves the removal in the other" {
  var (original, section) = open_section()
  trial = original.open_draft(section.root)
  original.remove(trial.root, "Veni")
  var copied = copy original
  original.restore(trial.root, "Veni")
  original.commit(trial)
  original.commit(section)
  expect original.usage().saved == 11 and saved_text(original, "Advent/Veni/music") == music

  expect copied.is_open(trial)
  expect copied.changes(trial) == [
    change(:folder, "Veni", none),
    change(:stream, "Veni/music", none),
    change(:stream, "Veni/words", none),
  ]

  copied.commit(trial)
  copied.commit(section)
  expect copied.usage().saved == 3 and copied.saved_bytes().size == 1540
}

test "among copies of copies, a handle leads to what it was given for or is refused" (seed: u64) {
  set_time_limit(120s)
  var session = Session.with_saved_folders(seed, 2), kept = List<(Document, Model)>()
  for _ in 0..20 {
    kept.push((session.document, session.model))
    (document, model) = kept[session.rng.below(kept.size)]
    session.document = document
    session.model.switch_to(model)
    for _ in 0..8 {
      _ = session.step()
      session.expect_agreement()
      audit(session.document, session.drafts.values())
    }
  }
}
