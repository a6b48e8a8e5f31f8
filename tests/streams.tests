// Writes and reads streams, up to their limits.
import ../drafts { Document }
import ./support/hymnal { hymnal_with_lent }

test "a stream is written, read, padded and cut" {
  var document = hymnal_with_lent(), buffer = [u8(9); 4]
  book = document.open_draft(document.root())
  words = document.create_stream(book.root, "words")
  document.write(words, 2, "come")
  document.append(words, "!")
  expect document.read_all(words) == [0, 0, 'c', 'o', 'm', 'e', '!']
  expect document.read(words, 5, edit buffer) == 2 and buffer == ['e', '!', 9, 9]
  expect document.read(words, each(7, 8), edit buffer) == 0

  document.resize(words, 3)
  document.resize(words, 4)
  expect document.read_all(words) == [0, 0, 'c', 0]
  document.write_all(words, "O")
  expect document.read_all(words) == ['O']
  expect document.folder(book.root, "words") fails :not_a_folder("words")
  expect document.stream(book.root, "Lent") fails :not_a_stream("Lent")
}

test "a stream that's too large is refused" {
  var document = Document.new()
  words = document.create_stream(document.open_draft(document.root()).root, "words")
  document.resize(words, 1 << 56)
  expect document.append(words, "a") fails :too_large(0x100_0000_0000_0000)
  expect document.read_all(words, limit: 1000) fails :too_large(1000)
  expect document.size(words) == 1 << 56 and document.usage().drafted == 0
}

test "a write that would pass the largest size changes nothing, and one that reaches it works" {
  var document = Document.new(), last = [u8(9); 3]
  words = document.create_stream(document.open_draft(document.root()).root, "words")
  document.write_all(words, "O come")
  before = copy document
  expect document.write(words, (1 << 56) - each(0, 1), "ye") fails :too_large(0x100_0000_0000_0000)
  expect document == before

  document.write(words, 1 << 56, "")
  expect document.read_all(words) == "O come".bytes
  document.write(words, (1 << 56) - 2, "ye")
  expect document.read(words, (1 << 56) - 3, edit last) == 3 and last == [0, 'y', 'e']
}

test "a stream of exactly the limit is read, and one that's a byte longer isn't" {
  var document = Document.new()
  words = document.create_stream(document.open_draft(document.root()).root, "words")
  expect document.read_all(words, limit: 0).is_empty()
  document.write_all(words, "O come")
  expect document.read_all(words, limit: 6) == "O come".bytes
  expect document.read_all(words, limit: 5) fails :too_large(5)
}

test "replacing a stream's contents with no bytes empties it, and frees its sectors" {
  var document = Document.new()
  words = document.create_stream(document.open_draft(document.root()).root, "words")
  document.write_all(words, "la".repeat(500))
  document.write_all(words, "")
  expect document.read_all(words).is_empty() and document.usage().drafted == 0
}
