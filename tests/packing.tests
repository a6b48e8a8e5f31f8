// The saved bytes hold just the saved sectors, wherever those are in the Document.
import ../drafts { Document, Item, Usage }
import ./support/hymnal { open_folder, open_section, saved_text, stream_at, text_of }
import ./support/session { Session }

// What the version before packing saved for the hymnal, once Veni/music was removed.
const unpacked_hymnal: [u8] = embed "unpacked_hymnal.bin"

// test/scale.stet does this with 100 MiB.
test "another draft's sectors don't lengthen the saved bytes, whether it's open or canceled" {
  var document = Document.new()
  book = document.open_draft(document.root())
  for name in ["Advent", "Lent"] { _ = document.create_folder(book.root, name) }
  document.commit(book)
  lent = open_folder(edit document, document.root(), "Lent")
  advent = open_folder(edit document, document.root(), "Advent")
  music = document.create_stream(lent.root, "music")
  document.write_all(music, "la".repeat(50_000))
  document.write_all(document.create_stream(advent.root, "words"), "O come")
  document.commit(advent)

  before = copy document
  bytes = document.saved_bytes()
  expect bytes.size == 1540 and document == before
  expect saved_text(document, "Advent/words") == "O come"
  expect text_of(document, music) == "la".repeat(50_000)
  document.cancel(lent)
  loaded = Document.load(bytes)
  expect document.saved_bytes() == bytes and loaded.saved_bytes() == bytes
  expect loaded.usage().free == 0
}

fn expect_just_the_words(document: Document) {
  expect document.saved_bytes().size == 3076
  expect saved_text(document, "Advent/Veni/words") == "O come"
  expect saved_text(document, "Advent/Wake/words") == "Wake, awake"
}

test "removing a stream shrinks the saved bytes" {
  var (document, section) = open_section()
  document.remove(document.folder(section.root, "Veni"), "music")
  document.commit(section)
  expect_just_the_words(document)
}

test "an earlier version's longer bytes load, and are packed with no commit" {
  expect unpacked_hymnal.size > 3076
  expect_just_the_words(Document.load(unpacked_hymnal))
}

test "a long name and a tall tree are packed too" {
  var document = Document.new(32), last = [u8(9); 5]
  book = document.open_draft(document.root())
  document.write_all(document.create_stream(book.root, "first"), "f".repeat(5000))
  document.apply(book)
  name = "n".repeat(200)
  document.write(document.create_stream(book.root, name), 1 << 40, "Amen")
  document.apply(book)
  document.remove(book.root, "first")
  document.commit(book)
  expect document.usage().saved == 27 and document.saved_bytes().size == 868

  loaded = Document.load(document.saved_bytes())
  expect loaded.list(loaded.root()) == [Item { name, kind: :stream }]
  expect loaded.read(stream_at(loaded, loaded.root(), name), (1 << 40) - 1, edit last) == 5
  expect last == [0, 'A', 'm', 'e', 'n']
}

test "whatever is saved loads as the model has it, from bytes with no unused sector" (seed: u64) {
  set_time_limit(120s)
  var session = Session.new(seed, 32 << (seed % 5))
  for _ in 0..200 {
    saves = session.model.saves
    _ = session.step()
    if session.model.saves == saves { continue }
    saved = session.document.usage().saved
    expect session.document.saved_bytes().size == saved * session.document.sector_size() + 4

    // A load frees any sector that nothing uses.
    var loaded = copy session
    loaded.reload()
    loaded.expect_agreement()
    expect loaded.document.usage() == Usage { free: 0, saved, drafted: 0 }
  }
}
