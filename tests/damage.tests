// Damages saved bytes by accident, as a disk would. loading.tests forges them.
import ../drafts { Damaged, Document, SectorSize }

fn saved(sector_size: SectorSize, streams: [(Str, Str)]) -> List<u8> {
  var document = Document.new(sector_size)
  book = document.open_draft(document.root())
  for (name, data) in streams {
    document.write_all(document.create_stream(book.root, name), data)
  }

  document.commit(book)
  document.saved_bytes()
}

fn words_and_notes(sector_size: SectorSize) -> List<u8> {
  saved(sector_size, [("words", "O come"), ("notes", "")])
}

fn position(bytes: [u8], part: [u8]) -> Size { bytes.find_bytes(part) else panic("it was saved") }

test "a flipped bit in the words is refused" {
  var bytes = words_and_notes(512)
  bytes[position(bytes, "O come")] = 'N'
  expect Document.load(bytes) fails Damaged { .. }
}

test "a flipped bit that would make an empty stream huge is refused" {
  var bytes = words_and_notes(512)
  size_at = position(bytes, "notes") - 25
  expect bytes.load_le64(size_at) == 0
  bytes.store_le64(size_at, 1 << 40)
  expect Document.load(bytes) fails Damaged { .. }
}

test "a sector that's zeroed, or swapped with another, is refused" {
  music = ["a", "b", "c", "d"].map(note => note.repeat(512))
  var bytes = saved(512, [("music", music.join(""))])
  (first, second) = (position(bytes, music[0]), position(bytes, music[1]))
  if each(false, true) {
    bytes[first..first + 512].fill(0)
  } else {
    for i in 0..512 { bytes.swap(first + i, second + i) }
  }

  expect Document.load(bytes) fails Damaged { .. }
}
