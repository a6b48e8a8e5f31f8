// The seal on saved bytes, which shows whether they've been damaged.
//
// It's the mark and the total size in the header, and the checksum after the last sector, as
// format.stet lays them out. It's put on as the sectors are exported, so a commit or an apply pays
// nothing for it.
//
// The first format has no seal. Damage can't pass sealed bytes off as that, short of rewriting all
// of the mark and also changing their length, since the checksum leaves them ending partway through
// a sector.
import crc
import ./blocks { Damaged }
import ./format { checksum_size, first_format_mark, header_size, mark, total_size_at }

pub fn seal(take sectors: List<u8>) -> List<u8> {
  require sectors.size >= header_size
  claim is_sealed(result)

  var bytes = sectors
  bytes[..mark.size].copy_from(mark)
  bytes.store_le64(total_size_at, u64(bytes.size + checksum_size))
  bytes.put_le32(crc.crc32(0, bytes))
  bytes
}

// Checks the seal, unless the bytes are in the first format, and returns their sectors.
pub fn unseal(bytes: [u8]) -> [u8] fails Damaged {
  claim succeeds == is_accepted(bytes)

  if bytes.starts_with(first_format_mark) { return bytes }
  if not bytes.starts_with(mark) { fail Damaged { reason: "it isn't in this format" } }
  if bytes.size < header_size + checksum_size or bytes.load_le64(total_size_at) != u64(bytes.size) {
    fail Damaged { reason: "it isn't the size that was saved" }
  }

  sectors = bytes[..bytes.size - checksum_size]
  if crc.crc32(0, sectors) != bytes.load_le32(sectors.size) {
    fail Damaged { reason: "its checksum doesn't match" }
  }

  sectors
}

// Claims are written in these terms.

pub spec fn is_sealed(bytes: [u8]) -> Bool {
  end = bytes.size - checksum_size
  end >= header_size
    and bytes.starts_with(mark)
    and bytes.load_le64(total_size_at) == bytes.size
    and bytes.load_le32(end) == crc.crc32_of(0, bytes[..end])
}

pub spec fn is_accepted(bytes: [u8]) -> Bool {
  is_sealed(bytes) or bytes.starts_with(first_format_mark)
}

// One byte can't turn the mark into the first format's, and a CRC shows a change to any one byte.
pub proof fn a_change_breaks_the_seal(bytes: [u8], at: Size, byte: u8) {
  require is_sealed(bytes), at < bytes.size, byte != bytes[at]
  claim not is_accepted(bytes.with_item_at(at, byte))

  changed = bytes.with_item_at(at, byte)
  end = bytes.size - checksum_size
  prove not changed.starts_with(first_format_mark)
  if at < end { crc.crc32_shows_change(0, bytes[..end], at, byte) }
}
