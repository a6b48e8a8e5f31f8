// Records who holds each sector: nobody, the saved document or one draft.
import ./free_set { FreeSet }

pub type Sector = u32

// The saved document, or a draft. A closed draft's number is used again.
pub type Owner = u32

pub const saved: Owner = 0

// The position is where the sector is in its owner's list, so that it can be removed in one step.
type Holding { owner: Owner, position: u32 }

pub type Ledger {
  holdings: List<Holding?> = [],  // This is none for a sector that's free.
  owned: List<List<Sector>> = [[]],
  free: FreeSet = FreeSet.new(),
}

pub fn Ledger.new() -> Ledger { Ledger {} }

pub fn Ledger.sector_count(self) -> Size { @holdings.size }

// Returns none if the sector is free.
pub fn Ledger.owner(self, sector: Sector) -> Owner? { @holdings[sector]?.owner }

pub fn Ledger.count_owned(self, owner: Owner) -> Size { @owned[owner].size }

pub fn Ledger.count_free(self) -> Size { @holdings.size - @owned.sum(list => list.size) }

pub fn Ledger.add_owner(edit self) -> Owner {
  @owned.push([])
  u32(@owned.size - 1)
}

// Gives the owner the lowest free sector, or a new one if none is free.
pub fn Ledger.allocate(edit self, owner: Owner) -> Sector {
  sector = @free.take_lowest() else {
    @holdings.push(none)
    u32.of(@holdings.size - 1) else panic("a document has at most 2^32 sectors")
  }

  if @holdings[sector] is not none { panic("only a free sector is in the free set") }
  @holdings[sector] = Holding { owner, position: u32(@owned[owner].size) }
  @owned[owner].push(sector)
  sector
}

pub fn Ledger.release(edit self, sector: Sector) {
  holding = @holdings[sector] else panic("a sector is only released once")
  edit list = @owned[holding.owner]
  last = list[list.size - 1]
  list.swap_remove(holding.position)
  @holdings[last] = holding
  @holdings[sector] = none
  @free.add(sector)
}

pub fn Ledger.release_all(edit self, owner: Owner) {
  for sector in @owned[owner].take() {
    @holdings[sector] = none
    @free.add(sector)
  }
}

pub fn Ledger.transfer_all(edit self, owner: Owner, heir: Owner) {
  for sector in @owned[owner].take() {
    @holdings[sector] = Holding { owner: heir, position: u32(@owned[heir].size) }
    @owned[heir].push(sector)
  }
}
