import crc
import ../drafts { Damaged, Document, Folder, Usage }

const long_name = "n".repeat(88)

// A folder that holds one stream, put together by hand so that a change to the format is noticed.
// It's in the first format, which has no seal.
fn sample_bytes() -> List<u8> {
  concat([
    padded(concat(["DRAFTS01", u32(128).le_bytes(), tree(256, 6)])),
    padded(links([2, 3])),  // Sector 1 is the stream's root.
    padded("a".repeat(128)),
    padded("aa"),
    padded(record(1, 0, tree(0, 0), 1, concat([tree(6, 0), "Advent"]))),
    padded(long_name),
    padded(links([4, 7])),  // Sector 6 is the table's root.
    padded(record(2, 1, tree(130, 1), 2, tree(88, 5))),
  ])
}

fn padded(bytes: [u8]) -> List<u8> { concat([bytes, List.filled(128 - bytes.size, u8(0))]) }
fn tree(size: u64, root: u32) -> List<u8> { concat([size.le_bytes(), root.le_bytes()]) }
fn links(sectors: [u32]) -> List<u8> { sectors.flat_map(sector => sector.le_bytes().list()) }

fn record(serial: u64, parent: u64, contents: [u8], kind: u8, name: [u8]) -> List<u8> {
  concat([serial.le_bytes(), parent.le_bytes(), contents, [kind], name])
}

// Returns the same sectors in the current format. The seal is right whatever they hold.
fn sealed(sectors: [u8]) -> List<u8> {
  body = concat(["Nested-2", sectors[8..24], u64(sectors.size + 4).le_bytes(), sectors[32..]])
  concat([body, crc.crc32(0, body).le_bytes()])
}

const folder_record = 4 * 128
const stream_record = 7 * 128

fn changed(changes: [(Int, u8)]) -> List<u8> {
  var bytes = sample_bytes()
  for (at, byte) in changes { bytes[at] = byte }
  bytes
}

fn why_damaged(bytes: [u8]) -> Text {
  _ = Document.load(bytes) catch damage { return damage.reason }
  "it loaded"
}

// Why bytes in the first format are refused. Forging a seal for them mustn't change that.
fn why_malformed(bytes: [u8]) -> Text {
  if bytes.starts_with("DRAFTS01") and bytes.size >= 32 {
    expect why_damaged(sealed(bytes)) == why_damaged(bytes)
  }

  why_damaged(bytes)
}

test "both formats load, and the sealed one is saved" {
  document = Document.load(each(sample_bytes(), sealed(sample_bytes())))
  words = document.stream(document.folder(document.root(), "Advent"), long_name)
  expect document.read_all(words) == "a".repeat(130).bytes and document.sector_size() == 128
  expect document.saved_bytes() == sealed(sample_bytes())
}

test "once an old document is loaded, its saved bytes are protected with no commit" {
  var bytes = Document.load(sample_bytes()).saved_bytes()
  document = Document.load(bytes)
  words = document.stream(document.folder(document.root(), "Advent"), long_name)
  expect document.read_all(words) == "a".repeat(130).bytes and document.saved_bytes() == bytes
  bytes[2 * 128] = 'b'
  expect Document.load(bytes) fails Damaged { .. }
}

test why_malformed {
  changed([(0, 'X')])                   => "it isn't in this format"
  sample_bytes()[..20]                  => "its header isn't valid"
  changed([(8, 100)])                   => "its sector size isn't valid"
  sample_bytes()[..1000]                => "it ends partway through a sector"
  sample_bytes()[..stream_record]       => "sector 7 is missing"
  changed([(128 + 4, 2)])               => "sector 2 is used twice"
  changed([(128 + 8, 9)])               => "sector 1 has bytes past the end of its stream"
  changed([(3 * 128 + 2, 'a')])         => "sector 3 has bytes past the end of its stream"
  changed([(6 * 128, 0)])               => "the directory has a gap"
  changed([(12, 255), (13, 0)])         => "a record is cut short"
  changed([(stream_record, 1)])         => "a serial is used twice"
  changed([(stream_record + 8, 9)])     => "a folder is missing"
  changed([(stream_record + 16, 0)])    => "an empty stream has a sector"
  changed([(stream_record + 23, 2)])    => "a stream's size isn't valid"
  changed([(stream_record + 28, 1)])    => "an entry's kind isn't valid"
  changed([(stream_record + 36, 2)])    => "a name's size isn't valid"
  changed([(folder_record + 41, 0xff)]) => "a name isn't UTF-8"

  // A folder is its own parent, and then a stream holds a stream.
  changed([(folder_record + 8, 1)])     => "its folders don't form a tree"
  changed([(folder_record + 28, 2)])    => "its folders don't form a tree"
}

test why_damaged {
  sealed(sample_bytes())[..20]                      => "it isn't the size that was saved"
  sealed(sample_bytes())[..1024]                    => "it isn't the size that was saved"
  sealed(sample_bytes())[..1024] + [0, 0, 0, 0]     => "its checksum doesn't match"

  // Even with all of the first format's mark, sealed bytes don't pass as that.
  concat(["DRAFTS01", sealed(sample_bytes())[8..]]) => "it ends partway through a sector"
}

test "the first format's header may hold anything where the size now goes" {
  bytes = changed([(each(24..32), 0xff)])
  expect Document.load(bytes).saved_bytes() == sealed(sample_bytes())
}

test "two entries of one name in a folder are refused" {
  bytes = changed([(folder_record + 29, 0), (stream_record + 29, 0), (stream_record + 8, 0)])
  expect why_malformed(bytes) == "its folders don't form a tree"
}

test "new entries get serials that no loaded one has" {
  var bytes = sample_bytes()
  bytes.store_le64(stream_record, each(2, 3, u64.max_value()))
  var document = Document.load(bytes)
  book = document.open_draft(document.root())
  for name in ["Lent", "Easter"] { _ = document.create_folder(book.root, name) }
  document.commit(book)
  loaded = Document.load(document.saved_bytes())
  expect loaded.list(loaded.root()).map(item => item.name) == ["Advent", "Easter", "Lent"]
}

fn edit_and_remove_all(edit document: Document, folder: Folder) {
  for item in document.list(folder) {
    if item.kind is :folder {
      edit_and_remove_all(edit document, document.folder(folder, item.name))
    } else {
      stream = document.stream(folder, item.name)
      document.write(stream, 100, "amen".repeat(10))
      document.resize(stream, 104)
      expect document.read_all(stream).ends_with("amen")
    }

    document.remove(folder, item.name)
  }
}

test "with any byte forged, a document in either format is refused or sound" {
  set_time_limit(120s)
  is_sealed = each(false, true)
  sound = sample_bytes()
  for at in 0..sound.size {
    for byte in [u8(0), 1, 2, 5, 7, 0x80, 0xff] {
      var bytes = copy sound
      bytes[at] = byte
      if is_sealed { bytes = sealed(bytes) }
      var document = Document.load(bytes) catch Damaged(_) { continue }
      expect Document.load(document.saved_bytes()).usage() == Usage { ..document.usage(), free: 0 }
      book = document.open_draft(document.root())
      edit_and_remove_all(edit document, book.root)
      document.commit(book)
      expect document.usage() is Usage { saved: 1, drafted: 0, .. }
    }
  }
}
