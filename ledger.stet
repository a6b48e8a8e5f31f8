// Records who holds each sector: nobody, the saved document or one draft.
import ./free_set { FreeSet }

pub type Sector = u32

// The saved document, or a draft. A closed draft's number is used again.
pub type Owner = u32

pub const saved: Owner = 0

// The position is where the sector is in its owner's list, so that it can be removed in one step.
type Holding { owner: Owner, position: u32 }

pub type Ledger {
  holdings: List<Holding?> = [],  // This is none for a sector that's free.
  owned: List<List<Sector>> = [[]],
  free: FreeSet = FreeSet.new(),
}
  claim @holdings.size <= 1 << 32

  // A sector that isn't free is in its owner's list.
  claim every sector, holding in @holdings {
    if holding is some(held) {
      held.owner < @owned.size
        and held.position < @owned[held.owner].size
        and @owned[held.owner][held.position] == sector
    }
  }

  // And it's nowhere else, in that list or another. A free sector is in none.
  claim every owner, list in @owned {
    every position, sector in list {
      sector < @holdings.size
        and @holdings[sector] is some(held)
        and held.owner == owner
        and held.position == position
    }
  }

pub fn Ledger.new() -> Ledger { Ledger {} }

pub fn Ledger.sector_count(self) -> Size { @holdings.size }

// Returns none if the sector is free.
pub fn Ledger.owner(self, sector: Sector) -> Owner? { (try (try @holdings.get(sector))).owner }

pub fn Ledger.count_owned(self, owner: Owner) -> Size { @owned[owner].size }

pub fn Ledger.sorted_sectors(self, owner: Owner) -> List<Sector> {
  claim @are_sorted_sectors(result, owner)

  var sectors = copy @owned[owner]
  sectors.sort_by_int(sector => sector)
  sectors
}

pub fn Ledger.count_free(self) -> Size { @holdings.size - @owned.sum(list => list.size) }

pub fn Ledger.add_owner(edit self) -> Owner {
  @owned.push([])
  u32(@owned.size - 1)
}

// Gives the owner the lowest free sector, or a new one if none is free.
pub fn Ledger.allocate(edit self, owner: Owner) -> Sector {
  claim (old self).owner(result) is none and @owner(result) == owner
  claim every other: Sector { other == result or @owner(other) == (old self).owner(other) }
  claim @sector_count() == max((old self).sector_count(), result + 1)
    and result <= (old self).sector_count()

  sector = @free.take_lowest() else {
    @holdings.push(none)
    u32.of(@holdings.size - 1) else panic("a document has at most 2^32 sectors")
  }

  if @holdings[sector] is not none { panic("only a free sector is in the free set") }
  @holdings[sector] = Holding { owner, position: u32(@owned[owner].size) }
  @owned[owner].push(sector)
  sector
}

pub fn Ledger.release(edit self, sector: Sector) {
  claim @owner(sector) is none
  claim every other: Sector { other == sector or @owner(other) == (old self).owner(other) }

  holding = @holdings[sector] else panic("a sector is only released once")
  edit list = @owned[holding.owner]
  last = list[list.size - 1]
  list.swap_remove(holding.position)
  @holdings[last] = holding
  @holdings[sector] = none
  @free.add(sector)
}

pub fn Ledger.release_all(edit self, owner: Owner) {
  claim every sector: Sector {
    before = (old self).owner(sector)
    @owner(sector) == if before == owner { none } else { before }
  }

  for sector in @owned[owner].take() {
    @holdings[sector] = none
    @free.add(sector)
  }
}

pub fn Ledger.transfer_all(edit self, owner: Owner, heir: Owner) {
  require owner != heir
  claim every sector: Sector {
    before = (old self).owner(sector)
    @owner(sector) == if before == owner { some(heir) } else { before }
  }

  moved = @owned[owner].take()
  start = @owned[heir].size
  for at, sector in moved {
    invariant every each, before in old @holdings {
      if before is some(held) and held.owner == owner and held.position < at {
        @holdings[each] is some(now) and now.owner == heir and now.position == start + held.position
      } else {
        @holdings[each] == before
      }
    }

    @holdings[sector] = Holding { owner: heir, position: u32(start + at) }
  }

  @owned[heir].append(moved)
}

// Whether a list has each of an owner's sectors once, lowest first, and no others.
pub spec fn Ledger.are_sorted_sectors(self, sectors: [Sector], owner: Owner) -> Bool {
  owner < @owned.size
    and sectors.size == @owned[owner].size
    and sectors.strictly_sorted((low, high) => low < high)
    and every sector: Sector { sectors.has(sector) == (@owner(sector) == owner) }
}
