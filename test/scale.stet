// Runs large and lopsided documents through the package, checks the results and prints the times.
import drafts { Document, Draft, Usage }
import random
import ./timing { best_of, time }

const mebibyte = 1 << 20

data Wrong { what: Text }

Wrong is Shown {
  fn text(self) -> Text { "wrong: {@what}" }
}

fn check(holds: Bool, what: Str) {
  if not holds { fail Wrong { what } }
}

// Prints how long some work took, and fails if that's over the limit.
fn show(label: Str, taken: Duration, limit: Duration? = none) {
  Console.print("{label.pad_end(64)} {taken}")
  if limit is some(most) { check(taken <= most, "that took over {most}") }
}

fn timed<E>(label: Str, work: fn() fails E, limit: Duration? = none) fails E | Wrong {
  show(label, time(work), limit)
}

fn one_large_stream(size: Size) {
  var document = Document.new(), chunk = List.filled_by(mebibyte, i => u8.wrap(i * 7))
  first = document.open_draft(document.root())
  music = document.create_stream(first.root, "music")
  timed("write {size / mebibyte} MiB", () => {
    for _ in 0..size / mebibyte { document.append(music, chunk) }
  })

  timed("  commit it", () => document.commit(first))
  saved = document.usage().saved
  timed("  open and cancel 1,000,000 drafts of it", () => {
    for _ in 0..1_000_000 { document.cancel(document.open_draft(document.root())) }
  })

  var rng = random.new(1)
  second = document.open_draft(document.root())
  edited = document.stream(second.root, "music")
  timed("  write 8 bytes at 1,000,000 random places", () => {
    for _ in 0..1_000_000 { document.write(edited, rng.below(size - 8), "alleluia") }
  })

  timed("  cancel that", () => document.cancel(second))
  expected = copy chunk
  kept = document.stream(document.root(), "music")
  timed("  read and compare it", () => {
    for at in 0..size by mebibyte {
      check(document.read(kept, at, edit chunk) == mebibyte and chunk == expected, "the cancel")
    }
  })

  third = document.open_draft(document.root())
  rewritten = document.stream(third.root, "music")
  for at in 0..size by mebibyte { document.write(rewritten, at, chunk) }
  timed("  list no changes, once it's all rewritten with the same bytes", () => {
    check(document.changes(third).is_empty(), "the net result")
  })

  timed("  revert that", () => document.revert(rewritten))
  check(document.sectors_owned(third) == 0, "the revert")
  document.remove(third.root, "music")
  timed("  restore it, once it's removed", () => document.restore(third.root, "music"))
  document.commit(third)
  timed("  open, write 8 bytes and save, 100,000 times", () => {
    for _ in 0..100_000 {
      draft = document.open_draft(document.root())
      document.write(document.stream(draft.root, "music"), rng.below(size - 8), "alleluia")
      document.commit(draft)
    }
  })

  check(document.usage().saved == saved and document.usage().drafted == 0, "the sector counts")
  timed("  export and load it", () => {
    check(Document.load(document.saved_bytes()).usage().saved == saved, "the loaded sectors")
  })
}

fn largest_read() {
  var document = Document.new()
  rests = document.create_stream(document.open_draft(document.root()).root, "rests")
  size = 1024 * mebibyte
  document.write(rests, size - 4, "Amen")
  timed("read all of 1 GiB with no limit", () => {
    bytes = document.read_all(rests)
    check(bytes.size == size and bytes.ends_with("Amen"), "the largest read")
  })

  document.append(rests, "!")
  timed("  and a byte more, with a limit that allows it", () => {
    bytes = document.read_all(rests, limit: size + 1)
    check(bytes.size == size + 1 and bytes.ends_with("Amen!"), "the read with a higher limit")
  })
}

fn words_beside_a_large_draft(size: Size) {
  var document = Document.new()
  book = document.open_draft(document.root())
  for name in ["Advent", "Lent"] { _ = document.create_folder(book.root, name) }
  document.commit(book)
  lent = document.open_draft(document.folder(document.root(), "Lent"))
  advent = document.open_draft(document.folder(document.root(), "Advent"))
  music = document.create_stream(lent.root, "music")
  notes = List.filled_by(size, i => u8.wrap(i * 7))
  document.write_all(music, notes)
  document.write_all(document.create_stream(advent.root, "words"), "O come")
  document.commit(advent)

  var bytes = List<u8>()
  timed("export a few words beside a draft of {size / mebibyte} MiB", () => {
    bytes = document.saved_bytes()
  })

  check(bytes.size == 1540, "the size of the saved bytes")
  loaded = Document.load(bytes)
  words = loaded.stream(loaded.folder(loaded.root(), "Advent"), "words")
  check(loaded.read_all(words) == "O come".bytes and loaded.usage().free == 0, "the loaded words")
  check(document.read_all(music) == notes, "the large draft")
  document.cancel(lent)
  check(document.saved_bytes() == bytes and loaded.saved_bytes() == bytes, "the later saved bytes")
}

fn many_hymns(count: Size) {
  var document = Document.new()
  book = document.open_draft(document.root())
  timed("create {count.with_commas()} hymns of three streams in one folder", () => {
    for number in 0..count {
      hymn = document.create_folder(book.root, "Hymn {number}")
      for name in ["music", "words", "notes"] {
        document.write_all(document.create_stream(hymn, name), "{name} {number}")
      }
    }
  })

  timed("  list the changes", () => check(document.changes(book).size == count * 4, "the changes"))
  timed("  commit them", () => document.commit(book))
  section = document.open_draft(document.root())
  var open = List<Draft>()
  timed("  open a draft of each, side by side, and edit it", () => {
    for number in 0..count {
      hymn = document.open_draft(document.folder(section.root, "Hymn {number}"))
      document.append(document.stream(hymn.root, "words"), " amen")
      open.push(hymn)
    }
  })

  timed("  commit each, and then their parent", () => {
    for hymn in open { document.commit(hymn) }
    document.commit(section)
  })

  revision = document.open_draft(document.root())
  for number in 0..count {
    open[number] = document.open_draft(document.folder(revision.root, "Hymn {number}"))
    document.append(document.stream(open[number].root, "notes"), " revised")
  }

  timed("  with each open and edited again, apply and save each", () => {
    for hymn in open {
      document.apply(hymn)
      document.apply(revision)
    }
  })

  check(document.usage().drafted == 0, "the applies")
  document.cancel(revision)
  timed("  export, load and list them", () => {
    loaded = Document.load(document.saved_bytes())
    words = loaded.stream(loaded.folder(loaded.root(), "Hymn 7"), "words")
    check(loaded.list(loaded.root()).size == count, "the list")
    check(loaded.read_all(words) == "words 7 amen".bytes, "the words")
  })

  timed("  remove and save, one at a time", () => {
    for number in 0..count {
      draft = document.open_draft(document.root())
      document.remove(draft.root, "Hymn {number}")
      document.commit(draft)
    }
  })

  check(document.usage() is Usage { saved: 1, drafted: 0, .. }, "the sectors left")
}

fn restored_hymns(count: Size) {
  var document = Document.new()
  book = document.open_draft(document.root())
  _ = document.create_folder(book.root, "Advent")
  document.commit(book)
  section = document.open_draft(document.folder(document.root(), "Advent"))
  carols = document.create_folder(section.root, "Carols")
  for number in 0..count {
    hymn = document.create_folder(carols, "Hymn {number}")
    document.write_all(document.create_stream(hymn, "words"), [u8.wrap(number)])
  }

  document.apply(section)
  saved = document.usage().saved
  removing = time(() => document.remove(section.root, "Carols"))
  show("remove a folder of {count.with_commas()} hymns", removing)
  timed("  restore it", () => document.restore(section.root, "Carols"), limit: 2s - removing)
  check(document.changes(section).is_empty(), "the changes after the restore")
  check(document.sectors_owned(section) == 0, "the sectors after the restore")
  timed("  commit that", () => document.commit(section))
  check(document.usage().saved == saved, "the saved sectors")

  loaded = Document.load(document.saved_bytes())
  loaded_carols = loaded.folder(loaded.folder(loaded.root(), "Advent"), "Carols")
  check(loaded.list(loaded_carols).size == count, "the loaded hymns")
  for number in 0..count {
    words = loaded.stream(loaded.folder(loaded_carols, "Hymn {number}"), "words")
    check(loaded.read_all(words) == [u8.wrap(number)], "a loaded hymn's words")
  }
}

fn hymns_undone_one_by_one(count: Size) {
  var document = Document.new()
  names = List.filled_by(count, number => "Hymn {number}")
  book = document.open_draft(document.root())
  for number, name in names {
    hymn = document.create_folder(book.root, name)
    document.write_all(document.create_stream(hymn, "music"), music_of(number))
    document.write_all(document.create_stream(hymn, "words"), number.zero_pad(6))
  }

  document.commit(book)
  saved = document.usage().saved
  draft = document.open_draft(document.root())
  timed("remove {count.with_commas()} hymns with 2,000 bytes of music, one by one", () => {
    for name in names { document.remove(draft.root, name) }
  })

  timed("  restore each", () => {
    for name in names { document.restore(draft.root, name) }
  }, limit: 2s)

  tunes = names.map(name => document.stream(document.folder(draft.root, name), "music"))
  timed("  replace each one's music", () => {
    for number, tune in tunes { document.write_all(tune, music_of(number + 1)) }
  })

  timed("  revert each", () => {
    for tune in tunes { document.revert(tune) }
  }, limit: 2s)

  check(document.changes(draft).is_empty() and document.sectors_owned(draft) == 0, "the undoing")
  document.commit(draft)
  check(document.usage().saved == saved, "the saved sectors")
  loaded = Document.load(document.saved_bytes())
  for number, name in names {
    hymn = loaded.folder(loaded.root(), name)
    check(loaded.read_all(loaded.stream(hymn, "music")) == music_of(number), "a hymn's music")
    check(loaded.read_all(loaded.stream(hymn, "words")).to_int() == number, "a hymn's words")
  }
}

fn music_of(number: Int) -> List<u8> { number.zero_pad(8).repeat(250).into_bytes() }

// A removal looks at every name that the folder has at any level, but a restore mustn't.
fn emptied_folder(count: Size) {
  var document = Document.new()
  book = document.open_draft(document.root())
  carols = document.create_folder(book.root, "Carols")
  for number in 0..=count { _ = document.create_folder(carols, "Hymn {number}") }
  parent = document.open_draft(book.root)
  emptied = document.folder(parent.root, "Carols")
  for number in 1..=count { document.remove(emptied, "Hymn {number}") }

  draft = document.open_draft(parent.root)
  removing = best_of(20, () => {
    taken = time(() => document.remove(draft.root, "Carols"))
    document.restore(draft.root, "Carols")
    taken
  })

  restoring = best_of(20, () => {
    document.remove(draft.root, "Carols")
    time(() => document.restore(draft.root, "Carols"))
  })

  show("restore a folder that the parent took {count.with_commas()} hymns from", restoring)
  check(restoring * 10 < removing, "the time to restore one hymn")
  check(document.changes(draft).is_empty(), "the hymn that was left")
}

fn deep_drafts(depth: Size) {
  var document = Document.new()
  var open: List<Draft> = [document.open_draft(document.root())]
  words = document.create_stream(open[0].root, "words")
  timed("nest {depth.with_commas()} drafts that each rewrite one stream", () => {
    for level in 1..depth {
      open.push(document.open_draft(open[level - 1].root))
      document.write_all(document.stream(open[level].root, "words"), "{level}")
    }
  })

  timed("  read the stream at each level", () => {
    for level in 1..depth {
      bytes = document.read_all(document.stream(open[level].root, "words"))
      check(bytes.to_int() == level, "a level's words")
    }
  })

  timed("  apply one near the top", () => document.apply(open[2]))
  check(document.read_all(document.stream(open[1].root, "words")).to_int() == 2, "the apply")
  timed("  commit the inner half, and cancel the rest at once", () => {
    for level in reverse depth / 2..depth { document.commit(open[level]) }
    document.cancel(open[1])
  })

  check(document.size(words) == 0 and document.usage().drafted == 0, "the outermost draft")
}

fn deep_folders(depth: Size) {
  var document = Document.new()
  timed("nest {depth.with_commas()} folders, and save, load, remove and restore them", () => {
    first = document.open_draft(document.root())
    var folder = first.root
    for _ in 0..depth { folder = document.create_folder(folder, "inner") }
    document.commit(first)

    document = Document.load(document.saved_bytes())
    second = document.open_draft(document.root())
    document.remove(second.root, "inner")
    document.restore(second.root, "inner")
    check(document.changes(second).is_empty(), "the restored folders")
    document.remove(second.root, "inner")
    document.commit(second)
  })

  check(document.usage() is Usage { saved: 1, drafted: 0, .. }, "the sectors left")
}

fn main() {
  one_large_stream(256 * mebibyte)
  largest_read()
  words_beside_a_large_draft(100 * mebibyte)
  many_hymns(100_000)
  restored_hymns(100_000)
  hymns_undone_one_by_one(100_000)
  emptied_folder(100_000)
  deep_drafts(100_000)
  deep_folders(100_000)
}
