// The terms that the claims about Blocks are written in. None of this is compiled.
part of blocks

// Whether a draft has stopped using a sector that a level above it owns.
pub spec fn Blocks.has_replaced(self, draft: Owner, sector: Sector) -> Bool {
  draft < @replaced.size and @replaced[draft].has(sector)
}

pub spec fn is_freed_by_hand_up(
  blocks: Blocks,
  sector: Sector,
  draft: Owner,
  parent: Owner,
) -> Bool {
  blocks.ledger.owner(sector) == parent and blocks.has_replaced(draft, sector)
}

// Whether a sector is held by the saved document, or by a draft other than this one.
pub spec fn is_anothers(blocks: Blocks, sector: Sector, draft: Owner) -> Bool {
  blocks.ledger.owner(sector) is some(owner) and owner != draft
}

// Whether all but this draft hold just the sectors that they did, with the same bytes.
pub spec fn spares_others(before: Blocks, after: Blocks, draft: Owner) -> Bool {
  after.sector_size == before.sector_size
    and after.bytes.size >= before.bytes.size
    and every sector: Sector {
      if is_anothers(before, sector, draft) or is_anothers(after, sector, draft) {
        keeps_sector(before, after, sector)
      }
    }
}

// Whether an owner holds just the sectors that it did, with the same bytes.
pub spec fn keeps_holdings(before: Blocks, after: Blocks, owner: Owner) -> Bool {
  after.sector_size == before.sector_size and every sector: Sector {
    if before.ledger.owner(sector) == owner or after.ledger.owner(sector) == owner {
      keeps_sector(before, after, sector)
    }
  }
}

pub spec fn keeps_sector(before: Blocks, after: Blocks, sector: Sector) -> Bool {
  after.ledger.owner(sector) == before.ledger.owner(sector)
    and same_bytes(before.image(), after.image(), sector)
}

// Whether nothing has changed but one sector's bytes.
pub spec fn changes_only(before: Blocks, after: Blocks, sector: Sector) -> Bool {
  identical(after, Blocks { ..before, bytes: after.bytes })
    and after.bytes.size == before.bytes.size
    and every other: Sector {
      other == sector or same_bytes(before.image(), after.image(), other)
    }
}

// What's in the sectors, whoever holds them.
pub spec data Image { sector_size: SectorSize, bytes: List<u8> }

pub spec fn Blocks.image(self) -> Image { Image { sector_size: @sector_size, bytes: @bytes } }

// A sector that hasn't been added yet is all zeros, as it will be when it is.
pub spec fn Image.byte(self, sector: Sector, at: Int) -> u8 {
  @bytes.get(sector * @sector_size + at) else 0
}

pub spec fn same_bytes(before: Image, after: Image, sector: Sector) -> Bool {
  every at in 0..before.sector_size { after.byte(sector, at) == before.byte(sector, at) }
}

pub spec fn Packer.size(self) -> Int { @bytes.size }

// Whether a packer has just the saved sectors, in order and as they are.
pub spec fn holds_the_saved(packer: Packer, source: Blocks) -> Bool {
  packer.sector_size == source.sector_size
    and source.ledger.are_sorted_sectors(packer.numbers, saved)
    and are_end_to_end(packer.bytes, source, packer.numbers)
}

spec fn are_end_to_end(bytes: [u8], source: Blocks, sectors: [Sector]) -> Bool {
  size = source.sector_size
  bytes.size == sectors.size * size
    and every at, byte in bytes { byte == source.image().byte(sectors[at / size], at % size) }
}

// How many children a sector has, if it isn't a leaf.
spec fn fanout(sector_size: SectorSize) -> Int { sector_size / link_size }

// How many bytes are under a sector at this height.
spec fn span(sector_size: SectorSize, height: Int) -> Int {
  opaque

  claim result >= sector_size and result > height
  claim height > 0 or result == sector_size

  if height <= 0 { sector_size } else { span(sector_size, height - 1) * fanout(sector_size) }
}

// The least height that has room for this many bytes.
spec fn height_for(sector_size: SectorSize, size: Size) -> Size {
  height_from(sector_size, size, 0)
}

spec fn height_from(sector_size: SectorSize, size: Size, lowest: Size) -> Size {
  opaque

  decreases size - lowest
  claim result >= lowest and size <= span(sector_size, result)
  claim every height in lowest..result { size > span(sector_size, height) }

  if size <= span(sector_size, lowest) {
    lowest
  } else {
    height_from(sector_size, size, lowest + 1)
  }
}

// Which child of a sector at this height has the byte at an offset.
spec fn slot_at(sector_size: SectorSize, height: Int, at: Int) -> Int {
  opaque

  claim if at >= 0 and height > 0 {
    result >= 0
      and (result == 0) == (at < span(sector_size, height - 1))
      and (result < fanout(sector_size)) == (at < span(sector_size, height))
  }

  at / span(sector_size, height - 1)
}

// That byte's offset within the child.
spec fn offset_in_child(sector_size: SectorSize, height: Int, at: Int) -> Int {
  opaque

  claim if at >= 0 { 0 <= result <= at and result < span(sector_size, height - 1) }
  claim if 0 <= at < span(sector_size, height - 1) { result == at }

  at % span(sector_size, height - 1)
}

// Whether `part` is as much of a range as lies under the child that it starts in.
spec fn is_first_part(
  sector_size: SectorSize,
  height: Int,
  at: Int,
  size: Int,
  part: Part,
) -> Bool {
  part.slot == slot_at(sector_size, height, at)
    and part.at == offset_in_child(sector_size, height, at)
    and part.size == min(size, span(sector_size, height - 1) - part.at)
    and child_starts_at(sector_size, height, part.slot, at - part.at)
}

// Whether the bytes under one child are the run that starts at this offset.
spec fn child_starts_at(sector_size: SectorSize, height: Int, slot: Int, start: Int) -> Bool {
  every at: Size {
    (slot_at(sector_size, height, at) < slot) == (at < start)
      and (slot_at(sector_size, height, at) > slot) == (at >= start + span(sector_size, height - 1))
      and (slot_at(sector_size, height, at) != slot
        or offset_in_child(sector_size, height, at) == at - start)
  }
}

// A child's number is four bytes, lowest first.
spec fn Image.link(self, sector: Sector, slot: Int) -> Sector {
  opaque

  claim 0 <= slot < fanout(@sector_size) or result == hole

  if not (0 <= slot < fanout(@sector_size)) { return hole }
  at = slot * link_size
  u32(
    @byte(sector, at)
      + 0x100 * Int(@byte(sector, at + 1))
      + 0x1_0000 * Int(@byte(sector, at + 2))
      + 0x100_0000 * Int(@byte(sector, at + 3))
  )
}

// Follows an offset down to its leaf. All that's under a hole, or past the last child, is zero.
spec fn Image.byte_under(self, sector: Sector, height: Size, at: Int) -> u8 {
  decreases height
  claim at < span(@sector_size, height) or result == 0

  if sector == hole { return 0 }
  if height == 0 {
    return if 0 <= at < @sector_size { @byte(sector, at) } else { 0 }
  }

  child = @link(sector, slot_at(@sector_size, height, at))
  @byte_under(child, height - 1, offset_in_child(@sector_size, height, at))
}

// What a stream holds at an offset.
pub spec fn Image.byte_at(self, tree: Tree, at: Int) -> u8 {
  @byte_under(tree.root, height_for(@sector_size, tree.size), at)
}

// Whether `other` is this sector, or is anywhere under it.
spec fn Image.reaches(self, sector: Sector, height: Size, other: Sector) -> Bool {
  decreases height
  claim other != hole or not result

  sector != hole
    and (other == sector
      or (height > 0 and any slot in 0..fanout(@sector_size) {
        @reaches(@link(sector, slot), height - 1, other)
      }))
}

// Whether there's just one way down to each sector under this one.
spec fn Image.is_tree(self, sector: Sector, height: Size) -> Bool {
  decreases height

  if sector == hole or height == 0 { return true }
  every slot in 0..fanout(@sector_size) {
    child = @link(sector, slot)
    @is_tree(child, height - 1)
      and not @reaches(child, height - 1, sector)
      and every earlier in 0..slot {
        every other: Sector {
          not (@reaches(child, height - 1, other)
            and @reaches(@link(sector, earlier), height - 1, other))
        }
      }
  }
}

// Whether this is a tree, and neither the header nor any of the tree's sectors is free.
spec fn Blocks.holds_tree(self, root: Sector, height: Size) -> Bool {
  @image().is_tree(root, height)
    and @ledger.owner(header_sector) is not none
    and every sector: Sector {
      if @image().reaches(root, height, sector) { @ledger.owner(sector) is not none }
    }
}

// Whether a stream's tree has no sector twice, none that's free, and only zeros past its end. An
// empty stream has no sectors.
pub spec fn Blocks.is_sound(self, tree: Tree) -> Bool {
  @holds_tree(tree.root, height_for(@sector_size, tree.size))
    and (tree.size > 0 or tree.root == hole)
    and every at: Size { at < tree.size or @image().byte_at(tree, at) == 0 }
}

// Whether a draft has turned one stream into another that's sound, as `reworks` says.
pub spec fn replaces(before: Blocks, after: Blocks, draft: Owner, was: Tree, now: Tree) -> Bool {
  size = before.sector_size
  after.is_sound(now)
    and reworks(
      before,
      after,
      draft,
      was.root,
      height_for(size, was.size),
      now.root,
      height_for(size, now.size),
    )
}

// Whether a draft has turned one tree into another, and has accounted for every sector.
spec fn reworks(
  before: Blocks,
  after: Blocks,
  draft: Owner,
  old_root: Sector,
  old_height: Size,
  new_root: Sector,
  new_height: Size,
) -> Bool {
  after.sector_size == before.sector_size
    and after.holds_tree(new_root, new_height)
    and every sector: Sector {
      accounts_for(
        before,
        after,
        draft,
        sector,
        before.image().reaches(old_root, old_height, sector),
        after.image().reaches(new_root, new_height, sector),
      )
    }
}

// What has to become of a sector, given whether the tree used it and whether it does now.
spec fn accounts_for(
  before: Blocks,
  after: Blocks,
  draft: Owner,
  sector: Sector,
  was_used: Bool,
  is_used: Bool,
) -> Bool {
  owner = before.ledger.owner(sector)
  if was_used and owner != draft {
    // It's another level's, so it's left for `hand_up` to free if it's no longer used.
    after.ledger.owner(sector) == owner and marks(before, after, draft, sector, not is_used)
  } else if was_used or owner is none {
    // It's the draft's if it's used, and otherwise it's free.
    after.ledger.owner(sector) == (if is_used { some(draft) } else { none })
      and marks(before, after, draft, sector, false)
  } else {
    // It belongs to some other stream.
    not is_used
      and keeps_sector(before, after, sector)
      and marks(before, after, draft, sector, false)
  }
}

// Whether the new tree holds what the old one did, with `data` at the offset `at`.
spec fn writes(
  before: Blocks,
  after: Blocks,
  draft: Owner,
  was: Sector,
  now: Sector,
  height: Size,
  at: Int,
  data: [u8],
) -> Bool {
  reworks(before, after, draft, was, height, now, height) and every offset: Size {
    after.image().byte_under(now, height, offset)
      == if at <= offset < at + data.size {
        data[offset - at]
      } else {
        before.image().byte_under(was, height, offset)
      }
  }
}

// Whether the draft uses `own` in place of a sector. That's the same one if it already owned it.
spec fn takes_over(
  before: Blocks,
  after: Blocks,
  draft: Owner,
  sector: Sector,
  own: Sector,
) -> Bool {
  is_kept = sector != hole and before.ledger.owner(sector) == draft
  after.sector_size == before.sector_size
    and after.ledger.owner(own) == draft
    and (if is_kept { own == sector } else { before.ledger.owner(own) is none })
    and every other: Sector {
      (other == own or keeps_sector(before, after, other))
        and marks(before, after, draft, other, other == sector and sector != hole and not is_kept)
    }
}

spec fn is_a_copy(before: Image, sector: Sector, after: Image, own: Sector) -> Bool {
  every at in 0..before.sector_size {
    after.byte(own, at) == if sector == hole { 0 } else { before.byte(sector, at) }
  }
}

spec fn sets_link(before: Blocks, after: Blocks, sector: Sector, slot: Int, child: Sector) -> Bool {
  changes_only(before, after, sector) and every each in 0..fanout(before.sector_size) {
    after.image().link(sector, each)
      == if each == slot { child } else { before.image().link(sector, each) }
  }
}

spec fn clears_from(before: Blocks, after: Blocks, sector: Sector, first: Int) -> Bool {
  changes_only(before, after, sector) and every at in 0..before.sector_size {
    after.image().byte(sector, at) == if at < first { before.image().byte(sector, at) } else { 0 }
  }
}

// A sector that's dropped is freed if it's the draft's own, and is otherwise marked as replaced.
spec fn drops(
  before: Blocks,
  after: Blocks,
  draft: Owner,
  sector: Sector,
  is_dropped: Bool,
) -> Bool {
  owner = before.ledger.owner(sector)
  after.ledger.owner(sector) == (if is_dropped and owner == draft { none } else { owner })
    and marks(before, after, draft, sector, is_dropped and owner != draft)
}

// Whether a draft has marked a sector as replaced if it was to, and otherwise left it as it was.
spec fn marks(before: Blocks, after: Blocks, draft: Owner, sector: Sector, is_due: Bool) -> Bool {
  after.has_replaced(draft, sector) == (is_due or before.has_replaced(draft, sector))
}

// The same, for taking that mark off.
pub spec fn unmarks(
  before: Blocks,
  after: Blocks,
  draft: Owner,
  sector: Sector,
  is_due: Bool,
) -> Bool {
  after.has_replaced(draft, sector) == (not is_due and before.has_replaced(draft, sector))
}

// Whether a sector has the owner that it had, unless it was the draft's, in use, and is now free.
pub spec fn frees_at_most(
  before: Blocks,
  after: Blocks,
  draft: Owner,
  sector: Sector,
  was_used: Bool,
) -> Bool {
  owner = before.ledger.owner(sector)
  after.ledger.owner(sector) == owner
    or (was_used and owner == draft and after.ledger.owner(sector) is none)
}

// Whether the sectors that have been dropped are just those under a range of one sector's children.
spec fn drops_children(
  before: Blocks,
  after: Blocks,
  draft: Owner,
  parent: Sector,
  height: Size,
  first: Int,
  end: Int,
) -> Bool {
  image = before.image()
  height > 0 and every sector: Sector {
    drops(before, after, draft, sector, any slot in first..end {
      image.reaches(image.link(parent, slot), height - 1, sector)
    })
  }
}

pub spec fn Image.bytes_of(self, tree: Tree) -> [u8] {
  claim result.size == tree.size and every at, byte in result { byte == @byte_at(tree, at) }

  range_list(0, tree.size).map(at => @byte_at(tree, at))
}

pub spec fn Blocks.uses(self, tree: Tree, sector: Sector) -> Bool {
  @image().reaches(tree.root, height_for(@sector_size, tree.size), sector)
}

// If a stream was sound, whether a draft has replaced it with one that holds these bytes.
pub spec fn rewrites_tree(
  before: Blocks,
  after: Blocks,
  draft: Owner,
  was: Tree,
  now: Tree,
  bytes: [u8],
) -> Bool {
  not before.is_sound(was)
    or (replaces(before, after, draft, was, now) and after.image().bytes_of(now) == bytes)
}

// Whether a stream is still sound, and holds the same bytes.
pub spec fn keeps_stream(before: Blocks, after: Blocks, tree: Tree) -> Bool {
  after.is_sound(tree) and after.image().bytes_of(tree) == before.image().bytes_of(tree)
}

// Whether the header is saved, and no draft owns a sector.
pub spec fn Blocks.is_all_saved(self) -> Bool {
  @ledger.owner(header_sector) == saved
    and every sector: Sector { not is_anothers(self, sector, saved) }
}
