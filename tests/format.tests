// Pins the saved bytes, so that any change to them is noticed.
import ../drafts { Document, Usage }
import ./support/hymnal { open_section, stream_at }

fn size_and_checksum(document: Document) -> (Size, u32) {
  bytes = document.saved_bytes()
  (bytes.size, bytes.load_le32(bytes.size - 4))
}

test "the hymnal saves as known bytes, before and after some edits" {
  var (document, section) = open_section()
  expect size_and_checksum(document) == (5636, 0x8cfb_c2e7)

  document.append(stream_at(document, section.root, "Wake/words"), "!")
  document.remove(document.folder(section.root, "Veni"), "music")
  document.rename(section.root, "Wake", "W".repeat(88))
  document.commit(section)
  expect document.usage() == Usage { free: 9, saved: 7, drafted: 0 }
  expect size_and_checksum(document) == (3588, 0x21c0_54f4)
}

test "an empty document saves as known bytes, with the smallest and the largest sectors" {
  (smallest, largest) = (Document.new(32), Document.new(65_536))
  expect size_and_checksum(smallest) == (36, 0x8812_f345)
  expect size_and_checksum(largest) == (65_540, 0x8f9a_2e6a)
  for document in [smallest, largest] {
    loaded = Document.load(document.saved_bytes())
    expect loaded.sector_size() == document.sector_size()
    expect loaded.list(loaded.root()).is_empty() and loaded.usage().saved == 1
  }
}

test "only bytes in the first format may have more after them, and only whole sectors" {
  (document, _) = open_section()
  sealed = document.saved_bytes()
  unsealed = concat(["DRAFTS01", sealed[8..24], [u8(0); 8], sealed[32..sealed.size - 4]])
  loaded = Document.load(concat([unsealed, "x".repeat(512)]))
  expect loaded.usage() == Usage { free: 1, saved: 11, drafted: 0 }
  expect loaded.saved_bytes() == sealed

  expect Document.load(concat([unsealed, "x"])) fails damage
    and "{damage}" == "can't load the document: it ends partway through a sector"
  expect Document.load(concat([sealed, "x".repeat(512)])) fails damage
    and "{damage}" == "can't load the document: it isn't the size that was saved"
}
