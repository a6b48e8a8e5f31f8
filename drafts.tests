import random
import ./tests/sessions { Session }
import ./tests/support/hymnal { hymnal_with_lent, names_in, open_folder }

test "a change moves up one level with each commit" {
  var document = hymnal_with_lent()
  saved_hymn = document.folder(document.folder(document.root(), "Advent"), "Veni")
  section = open_folder(edit document, document.root(), "Advent")
  section_hymn = document.folder(section.root, "Veni")
  hymn = document.open_draft(section_hymn)
  _ = document.create_folder(hymn.root, "descant")
  expect document.kind(section_hymn, "descant") is none

  document.commit(hymn)
  expect document.kind(section_hymn, "descant") == :folder
  expect names_in(document, saved_hymn) == ["music", "words"]
  document.commit(section)
  expect document.list(saved_hymn) == [
    Item { name: "descant", kind: :folder },
    Item { name: "music", kind: :stream },
    Item { name: "words", kind: :stream },
  ]
}

test "a cancel undoes the inner drafts that were committed, and closes the rest" {
  var document = hymnal_with_lent()
  section = open_folder(edit document, document.root(), "Advent")
  committed = document.open_draft(section.root)
  document.remove(committed.root, "Veni")
  document.commit(committed)
  still_open = open_folder(edit document, section.root, "Wake")
  descant = document.create_folder(still_open.root, "descant")
  document.cancel(section)
  expect names_in(document, document.folder(document.root(), "Advent")) == ["Veni", "Wake", "notes"]

  // These take the closed drafts' places.
  again =
    open_folder(edit document, open_folder(edit document, document.root(), "Advent").root, "Wake")
  expect document.create_folder(again.root, "descant").handle.id == descant.handle.id
  expect document.is_open(again) and not document.is_open(still_open)
  expect document.list(descant) fails :closed
  expect document.commit(still_open) fails :closed
  expect document.cancel(section) fails :closed
}

test "a handle in the parent outlives a removal that's canceled, but not one that's committed" {
  var document = hymnal_with_lent()
  lent = document.folder(document.root(), "Lent")
  first = document.open_draft(document.root())
  document.remove(first.root, "Lent")
  document.cancel(first)
  expect document.list(lent).is_empty()

  second = document.open_draft(document.root())
  document.remove(second.root, "Lent")
  _ = document.create_folder(second.root, "Lent")
  document.commit(second)
  expect document.list(lent) fails :removed
}

test "a level can't change, remove or draft again what an inner draft has open" {
  var document = hymnal_with_lent()
  expect document.create_folder(document.root(), "Easter") fails :read_only
  book = document.open_draft(document.root())
  advent = document.folder(book.root, "Advent")
  veni = document.folder(advent, "Veni")
  hymn = document.open_draft(veni)
  expect document.create_folder(veni, "descant") fails :busy
  expect document.remove(book.root, "Advent") fails :busy
  expect document.open_draft(each(veni, advent, document.root())) fails :busy
  expect document.commit(book) fails :inner_draft_open

  document.remove(advent, "Wake")
  document.commit(open_folder(edit document, book.root, "Lent"))
  document.cancel(hymn)
  document.remove(book.root, "Advent")
  expect names_in(document, book.root) == ["Lent"]
}

test "a moved folder keeps its handles, and a cancel moves it back" {
  var document = hymnal_with_lent()
  book = document.open_draft(document.root())
  trial = document.open_draft(book.root)
  advent = document.folder(trial.root, "Advent")
  lent = document.folder(trial.root, "Lent")
  veni = document.folder(advent, "Veni")
  expect document.move(trial.root, "Advent", each(advent, veni), "Advent") fails :into_itself
  expect document.rename(advent, "Veni", "Wake") fails :already_exists("Wake")

  document.move(advent, "Veni", lent, "O Come")
  document.rename(trial.root, "Lent", "Easter")
  expect document.folder(document.folder(trial.root, "Easter"), "O Come") == veni
  hymn = document.open_draft(veni)
  expect document.move(advent, "Wake", hymn.root, "Wake") fails :different_drafts
  expect document.rename(trial.root, "Easter", "Lent") fails :busy

  document.cancel(trial)
  expect names_in(document, book.root) == ["Advent", "Lent"]
  expect names_in(document, document.folder(book.root, "Advent")) == ["Veni", "Wake", "notes"]
}

test "a name is any text, and names are compared and sorted byte for byte" {
  var document = Document.new()
  book = document.open_draft(document.root())
  sorted: List<Text> = ["", " ", "..", "Z", "a", "a\0", "a/b", "e\u{301}", "z", "\u{e9}"]
  for name in reverse sorted {
    document.write_all(document.create_stream(book.root, name), name)
  }

  expect names_in(document, book.root) == sorted

  document.rename(book.root, "a", "A")
  expect document.kind(book.root, "a") is none
  document.rename(book.root, "A", "a")
  document.commit(book)
  loaded = Document.load(document.saved_bytes())
  expect names_in(loaded, loaded.root()) == sorted
  for name in sorted {
    expect loaded.read_all(loaded.stream(loaded.root(), name)) == name.bytes
  }
}

test "a stream is written, read, padded and cut" {
  var document = hymnal_with_lent(), buffer = [u8(9); 4]
  book = document.open_draft(document.root())
  words = document.create_stream(book.root, "words")
  document.write(words, 2, "come")
  document.append(words, "!")
  expect document.read_all(words) == [0, 0, 'c', 'o', 'm', 'e', '!']
  expect document.read(words, 5, edit buffer) == 2 and buffer == ['e', '!', 9, 9]
  expect document.read(words, each(7, 8), edit buffer) == 0

  document.resize(words, 3)
  document.resize(words, 4)
  expect document.read_all(words) == [0, 0, 'c', 0]
  document.write_all(words, "O")
  expect document.read_all(words) == ['O']
  expect document.folder(book.root, "words") fails :not_a_folder("words")
  expect document.stream(book.root, "Lent") fails :not_a_stream("Lent")
}

test "a stream that's too large is refused" {
  var document = Document.new()
  words = document.create_stream(document.open_draft(document.root()).root, "words")
  document.resize(words, 1 << 56)
  expect document.append(words, "a") fails :too_large(0x100_0000_0000_0000)
  expect document.read_all(words, limit: 1000) fails :too_large(1000)
  expect document.size(words) == 1 << 56 and document.usage().drafted == 0
}

test "a write that would pass the largest size changes nothing, and one that reaches it works" {
  var document = Document.new(), last = [u8(9); 3]
  words = document.create_stream(document.open_draft(document.root()).root, "words")
  document.write_all(words, "O come")
  before = copy document
  expect document.write(words, (1 << 56) - each(0, 1), "ye") fails :too_large(0x100_0000_0000_0000)
  expect document == before

  document.write(words, 1 << 56, "")
  expect document.read_all(words) == "O come".bytes
  document.write(words, (1 << 56) - 2, "ye")
  expect document.read(words, (1 << 56) - 3, edit last) == 3 and last == [0, 'y', 'e']
}

test "a stream of exactly the limit is read, and one that's a byte longer isn't" {
  var document = Document.new()
  words = document.create_stream(document.open_draft(document.root()).root, "words")
  expect document.read_all(words, limit: 0).is_empty()
  document.write_all(words, "O come")
  expect document.read_all(words, limit: 6) == "O come".bytes
  expect document.read_all(words, limit: 5) fails :too_large(5)
}

test "replacing a stream's contents with no bytes empties it, and frees its sectors" {
  var document = Document.new()
  words = document.create_stream(document.open_draft(document.root()).root, "words")
  document.write_all(words, "la".repeat(500))
  document.write_all(words, "")
  expect document.read_all(words).is_empty() and document.usage().drafted == 0
}

test "opening a draft takes no sectors, and a cancel frees those that it took" {
  var document = hymnal_with_lent()
  section = open_folder(edit document, document.root(), "Advent")
  descant = document.create_stream(document.folder(section.root, "Veni"), "descant")
  document.write(descant, 0, List.filled(100 * 512, u8(1)))
  before = document.usage()
  hymn = open_folder(edit document, section.root, "Veni")
  expect document.usage() == before and document.sectors_owned(hymn) == 0

  document.write(document.stream(hymn.root, "descant"), 600, [2])
  expect document.sectors_owned(hymn) == 2 and document.sectors_owned(section) == 101
  expect document.write(descant, 0, [3]) fails :busy
  document.commit(hymn)
  expect document.usage() == Usage { ..before, free: before.free + 2 }
  document.cancel(section)
  expect document.usage() == Usage { free: before.free + 103, saved: before.saved, drafted: 0 }
  expect document.size(descant) fails :closed
}

test "a copy of a document accepts its handles" {
  var document = hymnal_with_lent()
  book = document.open_draft(document.root())
  var copied = copy document
  copied.remove(book.root, "Lent")
  expect copied.is_open(book) and names_in(copied, book.root) == ["Advent"]
  expect names_in(document, book.root) == ["Advent", "Lent"]
}

test "a copy's handle can't change what's outside a draft, even if it matches that by chance" {
  var ours = hymnal_with_lent(), theirs = copy ours
  lent = open_folder(edit ours, ours.root(), "Lent")
  their_advent = theirs.folder(theirs.open_draft(theirs.root()).root, "Advent")
  expect ours.remove(their_advent, "Veni") fails :closed

  matching = Handle { ..their_advent.handle, level_serial: lent.root.handle.level_serial }
  expect ours.remove(Folder { handle: matching }, "Veni") fails :removed
}

// Lists a stream's sectors from their bytes, with none of the package's own code for trees.
fn Document.sectors_of(self, tree: Tree) -> List<u32> {
  var row: List<u32> = [tree.root], found = List<u32>(), capacity = Int(@sector_size())
  loop {
    row.retain(sector => sector != 0)
    found.extend(row)
    if capacity >= tree.size { return found }
    row = row.flat_map(sector => @blocks.sector(sector).load_le32s(link => link))
    capacity *= @sector_size() / 4
  }
}

// Follows a stream's last byte down its tree, and expects only zeros after it at each level.
fn Document.expect_zeros_past_the_end(self, tree: Tree) {
  if tree.size == 0 { expect tree.root == 0 }
  var sector = tree.root, last = tree.size - 1, span = Int(@sector_size())
  while span < tree.size { span *= @sector_size() / 4 }
  while sector != 0 {
    bytes = @blocks.sector(sector)
    is_leaf = span == @sector_size()
    span /= if is_leaf { span } else { @sector_size() / 4 }
    slot = last / span
    rest = bytes[(slot + 1) * if is_leaf { 1 } else { 4 }..]
    expect rest == List.filled(rest.size, u8(0))
    sector = if is_leaf { 0 } else { bytes.load_le32(slot * 4) }
    last %= span
  }
}

// Returns the saved table's tree, and those of the names that are too long for its records.
fn Document.catalog_trees(self) -> List<Tree> {
  table = @blocks.read_all(@catalog.table)
  names = table.chunks(128).map(record => {
    Tree { size: Int(record.load_le64(29)), root: record.load_le32(37) }
  })

  [@catalog.table] + names
}

// Walks all that each open level can see. A sector has to be owned by the outermost level that uses
// it, and has to be free if none does. Each stream has to be sound, as the claims about its bytes
// assume. The drafts are given with each one after its parent.
fn Document.audit(self, drafts: [Draft]) {
  var owners = List<Owner?>.filled(@blocks.ledger.sector_count(), none), entries = Set<EntryId>()
  owners[0] = saved
  catalog_sectors = @catalog_trees().flat_map(tree => @sectors_of(tree))
  for sector in catalog_sectors { expect replace(edit owners[sector], saved) is none }
  for root in [@root()] + drafts.filter(draft => @is_open(draft)).map(draft => draft.root) {
    level = @level_of(root.handle)
    var waiting: List<EntryId> = [root.handle.id], used = Set.of(catalog_sectors)
    while waiting.pop() is some(id) {
      entries.add(id)
      waiting.append(@entries.children(level, id))
      :stream(tree) = @entries.entry(level, id).contents else continue
      @expect_zeros_past_the_end(tree)
      for sector in @sectors_of(tree) {
        expect used.add(sector)
        if owners[sector] is none { owners[sector] = level.owner }
      }
    }
  }

  for sector, owner in owners { expect @blocks.ledger.owner(u32(sector)) == owner }
  free = owners.count(owner => owner is none)
  kept = owners.count(owner => owner == saved)
  expect @usage() == Usage { free, saved: kept, drafted: owners.size - free - kept }
  for draft in drafts.filter(draft => @is_open(draft)) {
    expect @sectors_owned(draft) == owners.count(owner => owner == draft.root.handle.owner)
  }

  expect @entries.count() == entries.size
}

test "no sector or entry is ever leaked, shared or freed too soon" (seed: u64) {
  set_time_limit(120s)
  var session = Session.new(seed)
  for step in 0..300 {
    if step == 200 { session.reload() } else { _ = session.step() }
    session.document.audit(session.drafts.values())
  }
}

test "a session of moves, removals and restores matches the model, and leaks nothing" (seed: u64) {
  set_time_limit(120s)
  var session = Session.with_saved_folders(seed, 3)
  for _ in 0..100 {
    session.shuffle()
    session.expect_agreement()
    session.document.audit(session.drafts.values())
  }
}

// The other sessions have sectors of 32 bytes, which give the tallest trees.
test "a session with any larger sector size matches the model, and leaks nothing" (seed: u64) {
  set_time_limit(120s)
  bits = each(6..=16)
  var session = Session.new(seed +% u64(bits), 1 << bits)
  for step in 0..80 {
    if step == 60 { session.reload() } else { _ = session.step() }
    session.expect_agreement()
    session.document.audit(session.drafts.values())
  }
}

test "a refused call changes nothing, and opening a draft changes no sector" (seed: u64) {
  set_time_limit(120s)
  var session = Session.new(seed)
  for _ in 0..200 {
    before = copy session.document
    draft_count = session.drafts.size
    if session.step() is not none { expect session.document == before }
    if session.drafts.size > draft_count {
      after = session.document.blocks
      expect session.document.usage() == before.usage()
      for sector in 0..after.ledger.sector_count() {
        expect after.sector(u32(sector)) == before.blocks.sector(u32(sector))
      }
    }
  }
}

test "handles from a copy of a document never leave it unsound" (seed: u64) {
  set_time_limit(120s)
  var ours = Session.new(seed), theirs = Session { ..ours, rng: random.new(seed +% 1) }
  for _ in 0..60 {
    _ = ours.step()
    _ = theirs.step()
    var document = copy ours.document
    for _, stream in theirs.streams {
      document.write(stream, 30, "amen") catch _ {}
    }

    for _, folder in theirs.folders {
      _ = document.create_stream(folder, "descant") catch _ { continue }
      document.remove(folder, "music") catch _ {}
      document.restore(folder, "w".repeat(87)) catch _ {}
    }

    document.audit(ours.drafts.values())
  }
}

// By chance, a copy's handle can match any open level, and any entry of either kind.
fn Document.any_handle(self, level: Handle, edit rng: random.Rng) -> Handle {
  if rng.below(3) == 0 { return level }
  id = u32(rng.below(@entries.count()))
  Handle { ..level, id, entry_serial: @entries.serial(id) }
}

test "a handle that matches the wrong entry can't make any call panic or leak" (seed: u64) {
  set_time_limit(120s)
  names: List<Text> = ["", "a", "b", "w".repeat(88)]
  var document = Document.new(32), drafts = List<Draft>(), rng = random.new(seed)
  for _ in 0..600 {
    drafts.retain(draft => document.is_open(draft))
    level = rng.choice([document.root()] + drafts.map(draft => draft.root))?.handle
      else panic("the saved document is always there")
    handle = document.any_handle(level, edit rng)
    (folder, stream) = (Folder { handle }, Stream { handle })
    other = Folder { handle: document.any_handle(level, edit rng) }
    (name, new_name) = (names[rng.below(names.size)], names[rng.below(names.size)])
    {
      match rng.below(37) {
        0..=3 => drafts.push(document.open_draft(folder))
        4..=6 => if level.owner != saved { document.commit(Draft { root: folder }) }
        7 => if level.owner != saved { document.cancel(Draft { root: folder }) }
        8..=14 => _ = document.create_folder(folder, name)
        15..=18 => _ = document.create_stream(folder, name)
        19 => document.remove(folder, name)
        20..=24 => document.move(folder, name, other, new_name)
        25..=27 => document.write(stream, rng.below(300), "amen")
        28 => document.resize(stream, rng.below(300))
        29..=30 => if level.owner != saved { document.apply(Draft { root: folder }) }
        31 => if level.owner != saved { _ = document.changes(Draft { root: folder }) }
        32 => document.revert(stream)
        33..=35 => document.restore(folder, name)
        else => _ = document.list(folder)
      }
    } catch _ {}

    document.audit(drafts)
  }

  expect Document.load(document.saved_bytes()).usage().saved == document.usage().saved
}
