import ../drafts { Document, Usage }
import ./support/session { Session }

test "only an outermost commit or apply changes the saved bytes" (seed: u64) {
  set_time_limit(120s)
  var session = Session.new(seed)
  for _ in 0..200 {
    before = session.document.saved_bytes()
    saves = session.model.saves
    _ = session.step()
    if session.model.saves == saves { expect session.document.saved_bytes() == before }
  }
}

test "a loaded document has what was saved, and can be edited further" (seed: u64) {
  set_time_limit(120s)
  var session = Session.new(seed)
  for _ in 0..4 {
    for _ in 0..80 { _ = session.step() }
    bytes = session.document.saved_bytes()
    saved = session.document.usage().saved
    session.reload()
    session.expect_agreement()
    expect session.document.saved_bytes() == bytes and session.document.usage().saved == saved
  }
}

test "a draft that's open or canceled leaves no trace in the saved bytes or their seal" {
  var document = Document.new()
  book = document.open_draft(document.root())
  document.write_all(document.create_stream(book.root, "words"), "O come")
  document.commit(book)
  before = document.saved_bytes()
  draft = document.open_draft(document.root())
  document.write_all(document.stream(draft.root, "words"), "x".repeat(5000))
  expect document.saved_bytes() == before
  document.cancel(draft)
  expect document.saved_bytes() == before
  loaded = Document.load(before)
  expect loaded.read_all(loaded.stream(loaded.root(), "words")) == "O come".bytes
}

test "nothing that was canceled, cut off or is still being drafted gets into the saved bytes" {
  var document = Document.new()
  book = document.open_draft(document.root())
  for name in ["Advent", "Lent"] { _ = document.create_folder(book.root, name) }
  document.commit(book)

  secret = "SECRET".repeat(1000)
  lent = document.open_draft(document.folder(document.root(), "Lent"))
  document.write_all(document.create_stream(lent.root, "SECRET"), secret)
  advent = document.open_draft(document.folder(document.root(), "Advent"))
  trial = document.open_draft(advent.root)
  document.write_all(document.create_stream(trial.root, "SECRET"), secret)
  document.cancel(trial)
  words = document.create_stream(advent.root, "words")
  document.write_all(words, "O come {secret}")
  document.resize(words, 6)
  document.commit(advent)
  expect document.saved_bytes().contains("O come") and not document.saved_bytes().contains("SEC")
}

test "removing everything leaves just the header" {
  var document = Document.new()
  first = document.open_draft(document.root())
  advent = document.create_folder(first.root, "Advent")
  for number in 0..300 {
    document.write_all(document.create_stream(advent, "x".repeat(number)), "la".repeat(number))
  }

  document.commit(first)
  second = document.open_draft(document.root())
  document.remove(second.root, "Advent")
  document.commit(second)
  expect document.usage() is Usage { saved: 1, drafted: 0, .. }
  expect document.saved_bytes() == Document.new().saved_bytes()
}

test "editing and saving again and again reuses the same sectors" {
  var document = Document.new()
  first = document.open_draft(document.root())
  document.write_all(document.create_stream(first.root, "words"), "la".repeat(500))
  document.commit(first)
  for number in 0..100 {
    draft = document.open_draft(document.root())
    document.write_all(document.stream(draft.root, "words"), "{number % 10}".repeat(1000))
    document.commit(draft)
  }

  // The stream takes three sectors and the table one, and each has had one other copy.
  expect document.usage() == Usage { free: 4, saved: 5, drafted: 0 }
}
