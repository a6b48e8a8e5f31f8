// The terms that the claims about Blocks are written in. None of this is compiled.
part of blocks

// How many times a draft has stopped using a sector that a level above it owns.
pub spec fn Blocks.times_replaced(self, draft: Owner, sector: Sector) -> Int {
  if draft < @replaced.size { @replaced[draft].count_of(sector) } else { 0 }
}

pub spec fn is_freed_by_commit(
  blocks: Blocks,
  sector: Sector,
  draft: Owner,
  parent: Owner,
) -> Bool {
  blocks.ledger.owner(sector) == parent and blocks.times_replaced(draft, sector) > 0
}

// Whether a sector is held by the saved document, or by a draft other than this one.
pub spec fn is_anothers(blocks: Blocks, sector: Sector, draft: Owner) -> Bool {
  blocks.ledger.owner(sector) is some(owner) and owner != draft
}

// Whether all but this draft hold just the sectors that they did, with the same bytes.
pub spec fn spares_others(before: Blocks, after: Blocks, draft: Owner) -> Bool {
  after.sector_size == before.sector_size
    and after.bytes.size >= before.bytes.size
    and every sector: Sector {
      if is_anothers(before, sector, draft) or is_anothers(after, sector, draft) {
        keeps_sector(before, after, sector)
      }
    }
}

// Whether an owner holds just the sectors that it did, with the same bytes.
pub spec fn keeps_holdings(before: Blocks, after: Blocks, owner: Owner) -> Bool {
  after.sector_size == before.sector_size and every sector: Sector {
    if before.ledger.owner(sector) == owner or after.ledger.owner(sector) == owner {
      keeps_sector(before, after, sector)
    }
  }
}

pub spec fn keeps_sector(before: Blocks, after: Blocks, sector: Sector) -> Bool {
  after.ledger.owner(sector) == before.ledger.owner(sector)
    and same_bytes(before.image(), after.image(), sector)
}

pub spec fn changes_only(before: Blocks, after: Blocks, sector: Sector) -> Bool {
  identical(after, Blocks { ..before, bytes: after.bytes })
    and after.bytes.size == before.bytes.size
    and every other: Sector {
      other == sector or same_bytes(before.image(), after.image(), other)
    }
}

// What's in the sectors, whoever holds them.
pub spec data Image { sector_size: SectorSize, bytes: List<u8> }

pub spec fn Blocks.image(self) -> Image { Image { sector_size: @sector_size, bytes: @bytes } }

// A sector that hasn't been added yet is all zeros, as it will be when it is.
pub spec fn Image.byte(self, sector: Sector, at: Int) -> u8 {
  @bytes.get(sector * @sector_size + at) else 0
}

pub spec fn same_bytes(before: Image, after: Image, sector: Sector) -> Bool {
  every at in 0..before.sector_size { after.byte(sector, at) == before.byte(sector, at) }
}

// Whether these are the saved document's sectors up to its last, with zeros for any others.
pub spec fn is_saved_image(blocks: Blocks, image: [u8]) -> Bool {
  count = image.size / blocks.sector_size
  image.size == count * blocks.sector_size
    and 0 < count <= 1 << 32
    and blocks.ledger.owner(u32(count - 1)) == saved
    and (every sector: Sector { sector < count or blocks.ledger.owner(sector) != saved })
    and every at, byte in image { byte == blocks.saved_byte(at) }
}

spec fn Blocks.saved_byte(self, at: Int) -> u8 {
  sector = Sector.of(at / @sector_size) else return 0
  if @ledger.owner(sector) == saved { @image().byte(sector, at % @sector_size) } else { 0 }
}

// How many children a sector has, if it isn't a leaf.
spec fn fanout(sector_size: SectorSize) -> Int { sector_size / link_size }

// How many bytes are under a sector at this height.
spec fn span(sector_size: SectorSize, height: Int) -> Int {
  opaque

  claim result >= sector_size and result > height
  claim height > 0 or result == sector_size

  if height <= 0 { sector_size } else { span(sector_size, height - 1) * fanout(sector_size) }
}

// The least height that has room for this many bytes.
spec fn height_for(sector_size: SectorSize, size: Size) -> Size {
  height_from(sector_size, size, 0)
}

spec fn height_from(sector_size: SectorSize, size: Size, lowest: Size) -> Size {
  opaque

  decreases size - lowest
  claim result >= lowest and size <= span(sector_size, result)
  claim every height in lowest..result { size > span(sector_size, height) }

  if size <= span(sector_size, lowest) {
    lowest
  } else {
    height_from(sector_size, size, lowest + 1)
  }
}

// Which child of a sector at this height has the byte at an offset.
spec fn slot_at(sector_size: SectorSize, height: Int, at: Int) -> Int {
  opaque

  claim if at >= 0 and height > 0 {
    result >= 0
      and (result == 0) == (at < span(sector_size, height - 1))
      and (result < fanout(sector_size)) == (at < span(sector_size, height))
  }

  at / span(sector_size, height - 1)
}

// That byte's offset within the child.
spec fn offset_in_child(sector_size: SectorSize, height: Int, at: Int) -> Int {
  opaque

  claim if at >= 0 { 0 <= result <= at and result < span(sector_size, height - 1) }
  claim if 0 <= at < span(sector_size, height - 1) { result == at }

  at % span(sector_size, height - 1)
}

spec fn is_first_part(
  sector_size: SectorSize,
  height: Int,
  at: Int,
  size: Int,
  part: Part,
) -> Bool {
  part.slot == slot_at(sector_size, height, at)
    and part.at == offset_in_child(sector_size, height, at)
    and part.size == min(size, span(sector_size, height - 1) - part.at)
    and child_starts_at(sector_size, height, part.slot, at - part.at)
}

// Whether the bytes under one child are the run that starts at this offset.
spec fn child_starts_at(sector_size: SectorSize, height: Int, slot: Int, start: Int) -> Bool {
  every at: Size {
    (slot_at(sector_size, height, at) < slot) == (at < start)
      and (slot_at(sector_size, height, at) > slot) == (at >= start + span(sector_size, height - 1))
      and (slot_at(sector_size, height, at) != slot
        or offset_in_child(sector_size, height, at) == at - start)
  }
}

spec fn Image.link(self, sector: Sector, slot: Int) -> Sector {
  opaque

  claim 0 <= slot < fanout(@sector_size) or result == hole

  if not (0 <= slot < fanout(@sector_size)) { return hole }
  at = slot * link_size
  u32(
    @byte(sector, at)
      + 0x100 * Int(@byte(sector, at + 1))
      + 0x1_0000 * Int(@byte(sector, at + 2))
      + 0x100_0000 * Int(@byte(sector, at + 3))
  )
}

spec fn Image.byte_under(self, sector: Sector, height: Size, at: Int) -> u8 {
  decreases height

  if sector == hole { return 0 }
  if height == 0 {
    return if 0 <= at < @sector_size { @byte(sector, at) } else { 0 }
  }

  child = @link(sector, slot_at(@sector_size, height, at))
  @byte_under(child, height - 1, offset_in_child(@sector_size, height, at))
}

// What a stream holds at an offset.
pub spec fn Image.byte_at(self, tree: Tree, at: Int) -> u8 {
  @byte_under(tree.root, height_for(@sector_size, tree.size), at)
}
