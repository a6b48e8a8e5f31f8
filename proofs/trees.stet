// Lemmas about what each kind of edit does to a tree.
part of blocks

// Whether a tree has the same sectors and holds the same bytes.
spec fn same_tree(before: Image, after: Image, root: Sector, height: Size) -> Bool {
  after.is_tree(root, height) == before.is_tree(root, height)
    and (every sector: Sector {
      after.reaches(root, height, sector) == before.reaches(root, height, sector)
    })
    and every at: Size {
      after.byte_under(root, height, at) == before.byte_under(root, height, at)
    }
}

proof fn same_links(before: Image, from: Sector, after: Image, to: Sector) {
  require after.sector_size == before.sector_size, is_a_copy(before, from, after, to)
  claim every slot: Int {
    after.link(to, slot) == if from == hole { hole } else { before.link(from, slot) }
  }
}

// A tree depends only on the bytes of its own sectors.
proof fn untouched(before: Image, after: Image, root: Sector, height: Size) {
  require after.sector_size == before.sector_size
  require every sector: Sector {
    if before.reaches(root, height, sector) { same_bytes(before, after, sector) }
  }

  decreases height
  claim same_tree(before, after, root, height)

  if root != hole and height > 0 {
    same_links(before, root, after, root)
    prove every slot in 0..fanout(before.sector_size) {
      same_tree(before, after, before.link(root, slot), height - 1)
    } by {
      untouched(before, after, before.link(root, slot), height - 1)
    }
  }
}

proof fn a_copy_is_the_same_tree(
  before: Blocks,
  after: Blocks,
  draft: Owner,
  sector: Sector,
  own: Sector,
  height: Size,
) {
  require takes_over(before, after, draft, sector, own),
    is_a_copy(before.image(), sector, after.image(), own)
  claim if before.holds_tree(sector, height) {
    own != hole and writes(before, after, draft, sector, own, height, 0, [])
  }

  was = before.image()
  now = after.image()
  if before.holds_tree(sector, height) and height > 0 {
    same_links(was, sector, now, own)
    if sector != hole {
      prove every slot in 0..fanout(before.sector_size) {
        same_tree(was, now, was.link(sector, slot), height - 1)
      } by {
        untouched(was, now, was.link(sector, slot), height - 1)
      }
    }

    prove every other: Sector {
      now.reaches(own, height, other)
        == (other == own or (other != sector and was.reaches(sector, height, other)))
    }

    prove now.is_tree(own, height)
  }
}

// One child of a sector that the draft owns has been reworked, and the link to it updated.
proof fn replace_child(
  before: Blocks,
  below: Blocks,
  after: Blocks,
  draft: Owner,
  own: Sector,
  height: Size,
  slot: Int,
  child: Sector,
) {
  require height > 0, own != hole, 0 <= slot < fanout(before.sector_size)
  require before.holds_tree(own, height), before.ledger.owner(own) == draft
  require reworks(
    before,
    below,
    draft,
    before.image().link(own, slot),
    height - 1,
    child,
    height - 1,
  )
  require sets_link(below, after, own, slot, child)
  claim reworks(before, after, draft, own, height, own, height) and after.ledger.owner(own) == draft
  claim every at: Size {
    after.image().byte_under(own, height, at)
      == if slot_at(before.sector_size, height, at) == slot {
        below.image().byte_under(child, height - 1, offset_in_child(before.sector_size, height, at))
      } else {
        before.image().byte_under(own, height, at)
      }
  }

  was = before.image()
  now = after.image()
  old_child = was.link(own, slot)
  prove not was.reaches(old_child, height - 1, own)
  prove keeps_sector(before, below, own) and not below.image().reaches(child, height - 1, own)
  same_links(was, own, below.image(), own)
  untouched(below.image(), now, child, height - 1)
  prove every other in 0..fanout(before.sector_size) {
    if other != slot { same_tree(was, now, was.link(own, other), height - 1) }
  } by {
    // The other children's sectors belong to neither of the two that were edited.
    prove every sector: Sector {
      if was.reaches(was.link(own, other), height - 1, sector) {
        not was.reaches(old_child, height - 1, sector)
          and sector != own
          and before.ledger.owner(sector) is not none
      }
    }

    untouched(was, now, was.link(own, other), height - 1)
  }

  prove every sector: Sector {
    now.reaches(own, height, sector)
      == (now.reaches(child, height - 1, sector)
        or (was.reaches(own, height, sector) and not was.reaches(old_child, height - 1, sector)))
  }

  prove now.is_tree(own, height)
}

// A new sector has been put above the root, with that as its only child.
proof fn raise(
  before: Blocks,
  added: Blocks,
  after: Blocks,
  draft: Owner,
  root: Sector,
  height: Size,
  above: Sector,
) {
  require height < max_size, before.holds_tree(root, height)
  require takes_over(before, added, draft, hole, above),
    is_a_copy(before.image(), hole, added.image(), above)
  require sets_link(added, after, above, 0, root)
  claim reworks(before, after, draft, root, height, above, height + 1)
  claim every at: Size {
    after.image().byte_under(above, height + 1, at) == before.image().byte_under(root, height, at)
  }

  same_links(before.image(), hole, added.image(), above)
  untouched(before.image(), after.image(), root, height)
  prove after.image().link(above, 0) == root
  prove every sector: Sector {
    after.image().reaches(above, height + 1, sector)
      == (sector == above or before.image().reaches(root, height, sector))
  }
}

// The children from a slot on have been dropped, and the links to them cleared.
proof fn prune(
  before: Blocks,
  dropped: Blocks,
  after: Blocks,
  draft: Owner,
  own: Sector,
  height: Size,
  first: Int,
) {
  require height > 0, own != hole, 0 <= first <= fanout(before.sector_size)
  require before.holds_tree(own, height), before.ledger.owner(own) == draft
  require dropped.image() == before.image(),
    drops_children(before, dropped, draft, own, height, first, fanout(before.sector_size))
  require clears_from(dropped, after, own, first * link_size)
  claim reworks(before, after, draft, own, height, own, height) and after.ledger.owner(own) == draft
  claim every at: Size {
    after.image().byte_under(own, height, at)
      == if slot_at(before.sector_size, height, at) < first {
        before.image().byte_under(own, height, at)
      } else {
        0
      }
  }

  was = before.image()
  now = after.image()
  prove every slot: Int {
    now.link(own, slot) == if slot < first { was.link(own, slot) } else { hole }
  }

  prove every slot in 0..first { same_tree(was, now, was.link(own, slot), height - 1) } by {
    untouched(was, now, was.link(own, slot), height - 1)
  }

  prove every sector: Sector {
    is_dropped = any slot in first..fanout(before.sector_size) {
      was.reaches(was.link(own, slot), height - 1, sector)
    }

    now.reaches(own, height, sector) == (was.reaches(own, height, sector) and not is_dropped)
  }

  prove now.is_tree(own, height)
}

pub proof fn a_stream_needs_only_its_sectors(before: Blocks, after: Blocks, tree: Tree) {
  require before.is_sound(tree),
    after.sector_size == before.sector_size,
    after.ledger.owner(header_sector) is not none
  require every sector: Sector {
    if before.uses(tree, sector) { keeps_sector(before, after, sector) }
  }

  claim keeps_stream(before, after, tree)

  untouched(before.image(), after.image(), tree.root, height_for(before.sector_size, tree.size))
}
