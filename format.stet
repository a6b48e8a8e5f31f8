// The layout of the saved bytes. catalog.stet reads and writes the directory in them, and seal.stet
// protects them from damage.
//
// They're the saved sectors, end to end, and then a checksum. The first sector starts with the
// header, which leads to a table with one record for each saved entry. The table, each stream's
// contents and each long name are trees of sectors, as blocks.stet describes. Numbers are
// little-endian.
import ./blocks { SectorSize, Tree }

// The header starts with a mark of 8 bytes, and then has these fields. The mark and the total size
// are only filled in as the bytes are sealed.
pub const sector_size_at = 8  // A number, in 4 bytes.
pub const table_at = 12       // A tree, in 12.
pub const total_size_at = 24  // The size of all the bytes, with the checksum, in 8.
pub const header_size = 32

pub const mark = "Nested-2"

// The first format has this mark, and no total size or checksum.
pub const first_format_mark = "DRAFTS01"

// The checksum is a CRC-32 of all that's before it.
pub const checksum_size = 4

// A record's fields. The top folder has no record, and the number of its serial is 0.
pub const serial_at = 0      // The number of the entry's serial, in 8 bytes.
pub const parent_at = 8      // The same for its folder.
pub const contents_at = 16   // A stream's tree, or zeros for a folder.
pub const kind_at = 28       // One of the kinds below.
pub const name_tree_at = 29  // The name's size, and its root if it's too long for the record.
pub const name_at = 41       // The name, if it fits.
pub const record_size = 128
pub const max_inline_name = record_size - name_at

pub const folder_kind: u8 = 1
pub const stream_kind: u8 = 2

// A tree is its size in 8 bytes, and then its root in 4.
const root_at = 8

pub fn unsealed_header(sector_size: SectorSize, table: Tree) -> [u8; header_size] {
  var bytes = [u8(0); header_size]
  bytes.store_le32(sector_size_at, u32(sector_size))
  store_tree(edit bytes, table_at, table)
  bytes
}

pub fn store_tree(edit bytes: [u8], at: Size, tree: Tree) {
  bytes.store_le64(at, u64(tree.size))
  bytes.store_le32(at + root_at, tree.root)
}

pub fn load_tree(bytes: [u8], at: Size) -> Tree? {
  Tree { size: try Size.of(try bytes.le_i64(at)), root: try bytes.le32(at + root_at) }
}
