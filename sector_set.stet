// A set of sectors, in which each call takes one step. A stream's sectors are mostly neighbors, so
// they share words, and a large stream needs far fewer entries than it would in a plain Set.
import ./ledger { Sector }

// There's one bit for each sector.
pub type SectorSet { words: Map<u32, u64> = Map() }
  claim every _, bits in @words { bits != 0 }

pub fn SectorSet.new() -> SectorSet {
  claim every sector: Sector { not result.has(sector) }

  SectorSet {}
}

pub fn SectorSet.add(edit self, sector: Sector) {
  claim every each: Sector { @has(each) == (each == sector or (old self).has(each)) }

  edit bits = @words.get_or_insert(sector / 64, 0)
  bits = with_bit(bits, sector % 64)
}

pub fn SectorSet.remove(edit self, sector: Sector) {
  claim every each: Sector { @has(each) == (each != sector and (old self).has(each)) }

  edit bits = @words.get(sector / 64) else return
  bits = without_bit(bits, sector % 64)
  if bits == 0 { @words.swap_remove(sector / 64) }
}

// Removes any one of the sectors, and returns it.
pub fn SectorSet.pop(edit self) -> Sector? {
  claim if result is some(sector) { (old self).has(sector) }
  claim every each: Sector {
    @has(each) == (each != result and (old self).has(each))
      and (result is not none or not @has(each))
  }

  if @words.is_empty() { return none }
  last = @words.size - 1
  sector = @words.key_at(last) * 64 + lowest_bit(@words.value_at(last))
  @remove(sector)
  sector
}

fn with_bit(bits: u64, bit: u32) -> u64 {
  require bit < 64
  claim result != 0
  claim every each in 0..64 {
    has_bit(result, each) == (each == bit or has_bit(bits, each))
  }

  bits | (u64(1) << bit)
}

fn without_bit(bits: u64, bit: u32) -> u64 {
  require bit < 64
  claim every each in 0..64 {
    has_bit(result, each) == (each != bit and has_bit(bits, each))
  }

  bits & ~(u64(1) << bit)
}

fn lowest_bit(bits: u64) -> u32 {
  require bits != 0
  claim result < 64 and has_bit(bits, result)

  u32(bits.trailing_zeros())
}

pub spec fn SectorSet.has(self, sector: Sector) -> Bool {
  opaque

  @words.get(sector / 64) is some(bits) and has_bit(bits, sector % 64)
}
