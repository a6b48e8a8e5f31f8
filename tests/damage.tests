// Damages saved bytes by accident, as a disk would. loading.tests forges them.
import random
import ../drafts { Damaged, Document, SectorSize }
import ./support/session { Session }

fn saved(sector_size: SectorSize, streams: [(Str, Str)]) -> List<u8> {
  var document = Document.new(sector_size)
  book = document.open_draft(document.root())
  for (name, data) in streams {
    document.write_all(document.create_stream(book.root, name), data)
  }

  document.commit(book)
  document.saved_bytes()
}

fn words_and_notes(sector_size: SectorSize) -> List<u8> {
  saved(sector_size, [("words", "O come"), ("notes", "")])
}

fn position(bytes: [u8], part: [u8]) -> Size { bytes.find_bytes(part) else panic("it was saved") }

test "a flipped bit in the words is refused" {
  var bytes = words_and_notes(512)
  bytes[position(bytes, "O come")] = 'N'
  expect Document.load(bytes) fails Damaged { .. }
}

test "a flipped bit that would make an empty stream huge is refused" {
  var bytes = words_and_notes(512)
  size_at = position(bytes, "notes") - 25
  expect bytes.load_le64(size_at) == 0
  bytes.store_le64(size_at, 1 << 40)
  expect Document.load(bytes) fails Damaged { .. }
}

test "a sector that's zeroed, or swapped with another, is refused" {
  music = ["a", "b", "c", "d"].map(note => note.repeat(512))
  var bytes = saved(512, [("music", music.join(""))])
  (first, second) = (position(bytes, music[0]), position(bytes, music[1]))
  if each(false, true) {
    bytes[first..first + 512].fill(0)
  } else {
    for i in 0..512 { bytes.swap(first + i, second + i) }
  }

  expect Document.load(bytes) fails Damaged { .. }
}

test "every change to one byte is refused, and so is every shorter prefix" {
  set_time_limit(120s)
  sound = words_and_notes(32)
  var bytes = copy sound
  for at in 0..sound.size {
    expect Document.load(sound[..at]) fails Damaged { .. }
    for flipped in 1..=255 {
      bytes[at] = sound[at] ^ u8(flipped)
      expect Document.load(bytes) fails Damaged { .. }
    }

    bytes[at] = sound[at]
  }

  expect Document.load(bytes).saved_bytes() == sound
}

type Accident =
  | flip
  | noise
  | zero_sector
  | swap_sectors
  | stale_sector
  | lose_sector
  | cut
  | extend

// `earlier` is what the file held before these bytes were written over it.
fn damage(edit bytes: List<u8>, earlier: [u8], sector_size: Size, edit rng: random.Rng) {
  at = rng.below(bytes.size)
  start = rng.below(bytes.size / sector_size) * sector_size
  end = start + sector_size
  match Accident.all[rng.below(Accident.all.size)] {
    :flip => bytes[at] ^= u8(1 << rng.below(8))
    :noise => for i in at..min(at + rng.below(100), bytes.size) { bytes[i] = u8(rng.below(256)) }
    :zero_sector => bytes[start..end].fill(0)
    :swap_sectors => {
      other = rng.below(bytes.size / sector_size) * sector_size
      for i in 0..sector_size { bytes.swap(start + i, other + i) }
    }
    :stale_sector => if end <= earlier.size { bytes[start..end].copy_from(earlier[start..end]) }
    :lose_sector => bytes.remove_range(start, end)
    :cut => bytes.truncate(if rng.below(2) == 0 { at } else { start })
    :extend => bytes.grow_by(1 + rng.below(sector_size), 0)
  }
}

test "a session's saved bytes are refused after any accident that changes them" (seed: u64) {
  set_time_limit(120s)
  var rng = random.new(seed), session = Session.new(seed, 1 << (5 + rng.below(5)))
  for _ in 0..4 {
    earlier = session.document.saved_bytes()
    for _ in 0..40 { _ = session.step() }
    sound = session.document.saved_bytes()
    expect Document.load(sound).saved_bytes() == sound
    for _ in 0..50 {
      var bytes = copy sound
      damage(edit bytes, earlier, session.document.sector_size(), edit rng)
      if bytes != sound { expect Document.load(bytes) fails Damaged { .. } }
    }
  }
}
