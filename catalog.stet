// The saved document's directory, as it's kept in the blocks. format.stet has the layout.
//
// The table of records is a stream like any other. So an outermost commit or apply writes its
// records to the draft's own sectors, and the header is the only saved sector that's overwritten.
import ./blocks {
  Blocks, Damaged, Loader, Packer, SectorSize, Tree, header_sector, is_anothers, keeps_sector,
  spares_others,
}
import ./directory { Contents, Directory, Entry, EntryId, Level, top }
import ./format {
  contents_at, folder_kind, kind_at, load_tree, max_inline_name, name_at, name_tree_at, parent_at,
  record_size, sector_size_at, serial_at, store_tree, stream_kind, table_at, unsealed_header,
}
import ./ledger { Owner, Sector }

type Record = [u8; record_size]

pub type Catalog {
  pub readonly table: Tree,
  ids: List<EntryId>,             // The entry that each record is for.
  positions: Map<EntryId, Size>,  // And the other way around.
}

// Starts an empty catalog in new blocks.
pub fn Catalog.new(edit blocks: Blocks) -> Catalog {
  catalog = Catalog { table: Tree {}, ids: [], positions: Map() }
  blocks.write_header(unsealed_header(blocks.sector_size, catalog.table))
  catalog
}

// Records the entries that an outermost draft changed. The draft has to hand them up next.
pub fn Catalog.save(edit self, edit blocks: Blocks, entries: Directory, draft: Level) {
  // Of the sectors that others hold, only the header is written to.
  claim every sector: Sector {
    if is_anothers(old blocks, sector, draft.owner) or is_anothers(blocks, sector, draft.owner) {
      blocks.ledger.owner(sector) == (old blocks).ledger.owner(sector)
        and (sector == header_sector or keeps_sector(old blocks, blocks, sector))
    }
  }

  for id in entries.changed_by(draft.owner) {
    invariant spares_others(old blocks, blocks, draft.owner)

    if @positions.get(id) is some(position) {
      name = saved_tree(@record(blocks, position), name_tree_at)
      if name.size > max_inline_name { _ = blocks.resize(draft.owner, name, 0) }
    }

    if entries.get(draft, id) is some(entry) {
      @put(edit blocks, draft.owner, id, encode(edit blocks, entries, draft.owner, id, entry))
    } else {
      @remove(edit blocks, draft.owner, id)
    }
  }

  @table = blocks.resize(draft.owner, @table, @ids.size * record_size)
  blocks.write_header(unsealed_header(blocks.sector_size, @table))
}

fn Catalog.record(self, blocks: Blocks, position: Size) -> Record {
  var record = [u8(0); record_size]
  blocks.read(@table, position * record_size, edit record)
  record
}

fn Catalog.put(edit self, edit blocks: Blocks, draft: Owner, id: EntryId, record: Record) {
  position = @positions.get_or_insert(id, @ids.size)
  if position == @ids.size { @ids.push(id) }
  @table = blocks.write(draft, @table, position * record_size, record)
}

// The last record fills the gap, so that the table shrinks as entries are removed.
fn Catalog.remove(edit self, edit blocks: Blocks, draft: Owner, id: EntryId) {
  position = @positions.swap_remove(id) else panic("an entry that a draft removes has been saved")
  @ids.swap_remove(position)
  if position == @ids.size { return }
  @positions[@ids[position]] = position
  @table = blocks.write(draft, @table, position * record_size, @record(blocks, @ids.size))
}

// Returns an entry's record, after writing its name elsewhere if that's too long to fit.
fn encode(
  edit blocks: Blocks,
  entries: Directory,
  draft: Owner,
  id: EntryId,
  entry: Entry,
) -> Record {
  var record = [u8(0); record_size]
  record.store_le64(serial_at, entries.serial(id).number)
  record.store_le64(parent_at, entries.serial(entry.parent).number)
  match entry.contents {
    :folder => record[kind_at] = folder_kind
    :stream(tree) => {
      record[kind_at] = stream_kind
      store_tree(edit record, contents_at, tree)
    }
  }

  if entry.name.size > max_inline_name {
    store_tree(edit record, name_tree_at, blocks.write(draft, Tree {}, 0, entry.name))
  } else {
    store_tree(edit record, name_tree_at, Tree { size: entry.name.size })
    record[name_at..name_at + entry.name.size].copy_from(entry.name)
  }

  record
}

// Returns the saved sectors with nothing between them, once every tree has been relinked.
pub fn pack(take sectors: Packer) -> List<u8> {
  claim result.size == sectors.size()

  var packer = sectors
  table = packer.relink(saved_tree(packer.header(), table_at))
  var records = packer.read_all(table)
  for at in 0..records.size by record_size {
    edit record = records[at..at + record_size]
    store_tree(edit record, contents_at, packer.relink(saved_tree(record, contents_at)))
    name = saved_tree(record, name_tree_at)
    if name.size > max_inline_name { store_tree(edit record, name_tree_at, packer.relink(name)) }
  }

  packer.overwrite(table, records)
  packer.finish(unsealed_header(packer.sector_size, table))
}

// Reads a saved document's sectors and checks their structure, since a checksum can be forged.
pub fn load(image: [u8]) -> (Blocks, Directory, Catalog) fails Damaged {
  table = load_tree(image, table_at) else fail Damaged { reason: "its header isn't valid" }
  sector_size = SectorSize.of(image.load_le32(sector_size_at))
    else fail Damaged { reason: "its sector size isn't valid" }

  var loader = Loader.new(sector_size, image)
  entries = decode_table(edit loader, loader.adopt_and_read(table))
  ids = List.filled_by(entries.count() - 1, position => u32(position + 1))
  positions = Map.of(ids, id => (id, Size(id - 1)))
  (loader.finish(), entries, Catalog { table, ids, positions })
}

fn decode_table(edit loader: Loader, table: [u8]) -> Directory fails Damaged {
  claim if succeeds { result.is_all_saved() }

  if table.size % record_size != 0 { fail Damaged { reason: "a record is cut short" } }
  var ids = Map<u64, EntryId>(), loaded = List<(u64, Entry)>()
  ids[0] = top
  for record in table.chunks(record_size) {
    id = u32(ids.size)
    if ids.put(record.load_le64(serial_at), id) is not none {
      fail Damaged { reason: "a serial is used twice" }
    }
  }

  for record in table.chunks(record_size) {
    parent = ids.get(record.load_le64(parent_at))
      else fail Damaged { reason: "a folder is missing" }
    name = decode_name(edit loader, record)
    contents = decode_contents(edit loader, record)
    loaded.push((record.load_le64(serial_at), Entry { parent, name, contents }))
  }

  Directory.of_saved(loaded) else fail Damaged { reason: "its folders don't form a tree" }
}

fn decode_name(edit loader: Loader, record: [u8]) -> Text fails Damaged {
  tree = load_tree(record, name_tree_at) else fail Damaged { reason: "a name's size isn't valid" }
  bytes = if tree.size > max_inline_name {
    loader.adopt_and_read(tree)
  } else {
    copy record[name_at..name_at + tree.size]
  }

  bytes.into_text() else fail Damaged { reason: "a name isn't UTF-8" }
}

fn decode_contents(edit loader: Loader, record: [u8]) -> Contents fails Damaged {
  tree = load_tree(record, contents_at) else fail Damaged { reason: "a stream's size isn't valid" }
  if record[kind_at] == folder_kind and tree == Tree {} { return :folder }
  if record[kind_at] != stream_kind { fail Damaged { reason: "an entry's kind isn't valid" } }
  _ = loader.adopt(tree)
  :stream(tree)
}

fn saved_tree(bytes: [u8], at: Size) -> Tree {
  load_tree(bytes, at) else panic("what's saved is valid")
}
