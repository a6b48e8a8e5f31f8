// The random sessions' streams are short. These are mostly gaps, and reach the largest size.
import random
import ../drafts { Document, Draft, Folder }
import ./support/hymnal { change, open_folder, open_section, stream_at }
import ./support/model { largest_size }

// A stream's size, and those of its bytes that aren't zero.
data Sparse { size: Size = 0, bytes: Map<Int, u8> = Map() }

const run = 5

// Picks an offset near where a tree gains a level, or near one that was used before.
fn offset(edit rng: random.Rng, used: [Size]) -> Size {
  near = if used.is_empty() or rng.below(2) == 0 {
    (1 << rng.below(57)) * (1 + rng.below(3))
  } else {
    used[rng.below(used.size)]
  }

  (near + rng.below(7) - 3).clamp(0, largest_size - run)
}

fn expect_same(document: Document, folder: Folder, wanted: Sparse, offsets: [Size]) {
  stream = document.stream(folder, "music")
  expect document.size(stream) == wanted.size
  for at in offsets {
    var buffer = [u8(0xee); run + 1]
    count = document.read(stream, at, edit buffer)
    expect count == (wanted.size - at).clamp(0, buffer.size)
    expect buffer[..count] == List.filled_by(count, i => wanted.bytes.get(at + i) else 0)
  }
}

test "a stream of any size keeps its bytes through drafts and loads, and leaks nothing" (
  seed: u64,
) {
  set_time_limit(120s)
  var rng = random.new(seed), open = List<Draft>(), used = List<Size>()
  var document = Document.new(1 << (5 + rng.below(6))), copies: List<Sparse> = [Sparse {}]
  first = document.open_draft(document.root())
  _ = document.create_stream(first.root, "music")
  document.commit(first)
  for _ in 0..100 {
    if open.is_empty() or rng.below(8) == 0 {
      open.push(document.open_draft(open.last()?.root else document.root()))
      copies.push(copies[copies.size - 1])
    }

    depth = open.size
    stream = document.stream(open[depth - 1].root, "music")
    at = offset(edit rng, used)
    used.push(at)
    match rng.below(13) {
      0 => {
        document.cancel(open.remove(depth - 1))
        copies.remove(depth)
      }
      1..=2 => {
        document.commit(open.remove(depth - 1))
        copies.remove(depth - 1)
      }
      3..=4 => {
        document.resize(stream, at)
        copies[depth].size = at
        copies[depth].bytes.retain((kept, _) => kept < at)
      }
      5 => {
        applied = rng.below(depth)
        document.apply(open[applied])
        copies[applied] = copies[applied + 1]
      }
      6 => {
        document.revert(stream)
        copies[depth] = copies[depth - 1]
      }
      7 => {
        document.write(stream, at, [u8(0); run])
        copies[depth].size = max(copies[depth].size, at + run)
        for i in 0..run { copies[depth].bytes.swap_remove(at + i) }
      }
      else => {
        byte = u8(1 + rng.below(255))
        document.write(stream, at, [byte; run])
        copies[depth].size = max(copies[depth].size, at + run)
        for i in 0..run { copies[depth].bytes[at + i] = byte }
      }
    }

    if open.is_empty() {
      // A load keeps only the sectors that are in use.
      saved = document.usage().saved
      document = Document.load(document.saved_bytes())
      expect document.usage().saved == saved
    }

    for level, root in [document.root()] + open.map(draft => draft.root) {
      expect_same(document, root, copies[level], used.last_items(20))
    }

    for level, draft in open {
      edited = change(:stream, "music", "music", edited: true)
      expect document.changes(draft)
        == if copies[level + 1] == copies[level] { [] } else { [edited] }
    }
  }
}

test "a gap of any length equals zeros, and is skipped by changes, apply and revert" {
  var (document, section) = open_section()
  rests = document.create_stream(section.root, "rests")
  document.resize(rests, 1 << 56)
  document.apply(section)
  document.write(rests, 1 << 55, [0])
  expect document.changes(section).is_empty()

  document.write(rests, 1 << 55, [1])
  expect document.changes(section) == [change(:stream, "rests", "rests", edited: true)]
  document.revert(rests)
  expect document.changes(section).is_empty() and document.sectors_owned(section) == 0
}

test "a huge stream from a small file is refused, and the draft stays open" {
  var document = Document.new()
  book = document.open_draft(document.root())
  document.resize(document.create_stream(book.root, "rests"), 1 << 50)
  document.commit(book)

  document = Document.load(document.saved_bytes())
  draft = document.open_draft(document.root())
  rests = document.stream(draft.root, "rests")
  expect document.read_all(rests) fails :too_large(1_073_741_824)
  expect document.is_open(draft)
  document.resize(rests, (1 << 30) + 1)
  expect document.read_all(rests) fails :too_large(1_073_741_824)
}

test "no call runs out of memory on a stream that's mostly a gap, however large" {
  var (document, section) = open_section()
  size = (1 << each(30..56)) + 1
  document.write(document.create_stream(section.root, "rests"), size - 4, "Amen")
  document.commit(section)

  document = Document.load(document.saved_bytes())
  draft = open_folder(edit document, document.root(), "Advent")
  rests = document.stream(draft.root, "rests")
  expect document.read_all(rests) fails :too_large(1_073_741_824)
  document.append(rests, "!")
  expect document.changes(draft).size == 1
  document.write_all(rests, "O come")
  document.revert(rests)
  document.remove(draft.root, "rests")
  document.restore(draft.root, "rests")
  document.rename(draft.root, "rests", "silence")
  document.commit(draft)
  expect document.size(stream_at(document, document.root(), "Advent/silence")) == size
}
