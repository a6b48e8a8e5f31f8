// The checks that have to see inside a Document: the audit, which the random sessions call, and the
// tests of forged handles. The tests that a caller could write are in tests/.
import random
import ./tests/support/hymnal { hymnal_with_lent, open_folder }
import ./tests/support/session { pick_by_weight }

// Walks all that each open level can see. A sector has to be owned by the outermost level that uses
// it, and has to be free if none does. Each stream has to be sound, as the claims about its bytes
// assume. The drafts are given with each one after its parent.
pub fn audit(document: Document, drafts: [Draft]) fails Problem {
  var owners = List<Owner?>.filled(document.blocks.ledger.sector_count(), none)
  var entries = Set<EntryId>()
  owners[0] = saved
  catalog_sectors = document.catalog_trees().flat_map(tree => document.sectors_of(tree))
  for sector in catalog_sectors { expect replace(edit owners[sector], saved) is none }
  for root in [document.root()]
      + drafts.filter(draft => document.is_open(draft)).map(draft => draft.root) {
    level = document.level_unless_removed(root.handle)
    var waiting: List<EntryId> = [root.handle.id], used = Set.of(catalog_sectors)
    while waiting.pop() is some(id) {
      entries.add(id)
      waiting.append(document.entries.children(level, id))
      :stream(tree) = document.entries.entry(level, id).contents else continue
      document.expect_zeros_past_the_end(tree)
      for sector in document.sectors_of(tree) {
        expect used.add(sector)
        if owners[sector] is none { owners[sector] = level.owner }
      }
    }
  }

  for sector, owner in owners { expect document.blocks.ledger.owner(u32(sector)) == owner }
  free = owners.count(owner => owner is none)
  kept = owners.count(owner => owner == saved)
  expect document.usage() == Usage { free, saved: kept, drafted: owners.size - free - kept }
  for draft in drafts.filter(draft => document.is_open(draft)) {
    expect document.sectors_owned(draft) == owners.count(owner => owner == draft.root.handle.owner)
  }

  expect document.entries.count() == entries.size
}

// Lists a stream's sectors from their bytes, with none of the package's own code for trees.
fn Document.sectors_of(self, tree: Tree) -> List<u32> {
  var row: List<u32> = [tree.root], found = List<u32>(), capacity = Int(@sector_size())
  loop {
    row.retain(sector => sector != 0)
    found.extend(row)
    if capacity >= tree.size { return found }
    row = row.flat_map(sector => @blocks.sector(sector).load_le32s(link => link))
    capacity *= @sector_size() / 4
  }
}

// Follows a stream's last byte down its tree, and expects only zeros after it at each level.
fn Document.expect_zeros_past_the_end(self, tree: Tree) {
  if tree.size == 0 { expect tree.root == 0 }
  var sector = tree.root, last = tree.size - 1, span = Int(@sector_size())
  while span < tree.size { span *= @sector_size() / 4 }
  while sector != 0 {
    bytes = @blocks.sector(sector)
    is_leaf = span == @sector_size()
    span /= if is_leaf { span } else { @sector_size() / 4 }
    slot = last / span
    rest = bytes[(slot + 1) * if is_leaf { 1 } else { 4 }..]
    expect rest == List.filled(rest.size, u8(0))
    sector = if is_leaf { 0 } else { bytes.load_le32(slot * 4) }
    last %= span
  }
}

// Returns the saved table's tree, and those of the names that are too long for its records.
fn Document.catalog_trees(self) -> List<Tree> {
  table = @blocks.read_all(@catalog.table)
  names = table.chunks(128).map(record => {
    Tree { size: Int(record.load_le64(29)), root: record.load_le32(37) }
  })

  [@catalog.table] + names
}

// Returns what's in every sector, even those that are free.
pub fn sector_bytes(document: Document) -> List<u8> {
  var bytes = List<u8>()
  for sector in 0..document.blocks.ledger.sector_count() {
    bytes.extend(document.blocks.sector(u32(sector)))
  }

  bytes
}

// Whether one folder has taken the other's place in the directory.
pub fn share_a_slot(first: Folder, second: Folder) -> Bool { first.handle.id == second.handle.id }

test "a copy's handle can't change what's outside a draft, even if it matches that by chance" {
  var ours = hymnal_with_lent(), theirs = copy ours
  lent = open_folder(edit ours, ours.root(), "Lent")
  their_advent = theirs.folder(theirs.open_draft(theirs.root()).root, "Advent")
  expect ours.remove(their_advent, "Veni") fails :closed

  matching = Handle { ..their_advent.handle, level_serial: lent.root.handle.level_serial }
  expect ours.remove(Folder { handle: matching }, "Veni") fails :removed
}

// By chance, a copy's handle can match any open level, and any entry of either kind.
fn Document.any_handle(self, level: Handle, edit rng: random.Rng) -> Handle {
  if rng.below(3) == 0 { return level }
  id = u32(rng.below(@entries.count()))
  Handle { ..level, id, entry_serial: @entries.serial(id) }
}

// How often each call is tried with such a handle, compared with the others.
table Attempt   | weight: F64 {
  open_draft    | 4.0
  commit        | 3.0
  cancel        | 1.0
  create_folder | 7.0
  create_stream | 4.0
  remove        | 1.0
  move          | 5.0
  write         | 3.0
  resize        | 1.0
  apply         | 2.0
  changes       | 1.0
  revert        | 1.0
  restore       | 3.0
  list          | 1.0
}

test "a handle that matches the wrong entry can't make any call panic or leak" (seed: u64) {
  set_time_limit(120s)
  names: List<Text> = ["", "a", "b", "w".repeat(88)]
  var document = Document.new(32), drafts = List<Draft>(), rng = random.new(seed)
  for _ in 0..600 {
    drafts.retain(draft => document.is_open(draft))
    level = rng.choice([document.root()] + drafts.map(draft => draft.root))?.handle
      else panic("the saved document is always there")
    handle = document.any_handle(level, edit rng)
    (folder, stream) = (Folder { handle }, Stream { handle })
    other = Folder { handle: document.any_handle(level, edit rng) }
    (name, new_name) = (names[rng.below(names.size)], names[rng.below(names.size)])
    {
      match pick_by_weight(edit rng, Attempt.all, each => each.weight) {
        :open_draft => drafts.push(document.open_draft(folder))
        :commit => if level.owner != saved { document.commit(Draft { root: folder }) }
        :cancel => if level.owner != saved { document.cancel(Draft { root: folder }) }
        :create_folder => _ = document.create_folder(folder, name)
        :create_stream => _ = document.create_stream(folder, name)
        :remove => document.remove(folder, name)
        :move => document.move(folder, name, other, new_name)
        :write => document.write(stream, rng.below(300), "amen")
        :resize => document.resize(stream, rng.below(300))
        :apply => if level.owner != saved { document.apply(Draft { root: folder }) }
        :changes => if level.owner != saved { _ = document.changes(Draft { root: folder }) }
        :revert => document.revert(stream)
        :restore => document.restore(folder, name)
        :list => _ = document.list(folder)
      }
    } catch _ {}

    audit(document, drafts)
  }

  expect Document.load(document.saved_bytes()).usage().saved == document.usage().saved
}
