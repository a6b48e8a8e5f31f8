// The terms that a Document's claims are written in. None of this is compiled.
part of drafts

// Whether no open level is the one that a handle belongs to.
spec fn Document.is_closed(self, handle: Handle) -> Bool {
  not @levels.is_open(handle.owner) or @levels.serial_of(handle.owner) != handle.level_serial
}

// Whether a handle is closed, and isn't one that a later draft could be given.
spec fn Document.has_expired(self, handle: Handle) -> Bool {
  @levels.has_expired(handle.owner, handle.level_serial)
}

// Whether the handles of a draft and of those inside it have all expired, and the other levels are
// as they were.
spec fn closes(before: Document, after: Document, draft: Draft) -> Bool {
  every owner: Owner {
    if before.levels.is_within(owner, draft.root.handle.owner) {
      not after.levels.is_open(owner)
        and after.levels.has_expired(owner, before.levels.serial_of(owner))
    } else {
      keeps_level(before.levels, after.levels, owner)
    }
  }
}

// Whether there's one new draft, which is of this folder, and whose serial is the highest.
spec fn opens(before: Document, after: Document, folder: Handle, draft: Draft) -> Bool {
  root = draft.root.handle
  not before.levels.is_open(root.owner)
    and not after.is_closed(root)
    and after.levels.parent_of(root.owner) == folder.owner
    and root.id == folder.id
    and root.entry_serial == folder.entry_serial
    and every other: Owner {
      other == root.owner
        or (keeps_level(before.levels, after.levels, other)
          and before.levels.serial_of(other) < root.level_serial)
    }
}

// Whether the saved document has the same sectors and the same entries.
spec fn keeps_saved(before: Document, after: Document) -> Bool {
  keeps_holdings(before.blocks, after.blocks, saved)
    and keeps_above(before.entries, after.entries, 1)
}

// Whether no other level's sectors have changed, nor any entry that the levels above see.
spec fn changes_only_its_draft(before: Document, after: Document, handle: Handle) -> Bool {
  identical(after.levels, before.levels)
    and spares_others(before.blocks, after.blocks, handle.owner)
    and keeps_above(before.entries, after.entries, before.levels.depth_of(handle.owner))
}

// Whether a draft's parent now sees each entry as the draft did, and the levels above it see no
// change. An entry that another draft at the same depth has changed stays as the parent had it.
spec fn hands_up_entries(before: Document, after: Document, draft: Owner) -> Bool {
  depth = Size(before.levels.depth_of(draft))
  depth > 0 and keeps_above(before.entries, after.entries, depth - 1) and every id: EntryId {
    is_a_neighbors = any other: Owner {
      is_listed_by(before.levels, before.entries, id, depth, other)
    }

    if is_a_neighbors and not before.entries.has_changed(draft, id) {
      keeps_entry(before.entries, after.entries, id, depth - 1)
        and keeps_entry(before.entries, after.entries, id, depth)
    } else {
      after.entries.seen(id, depth - 1) == before.entries.seen(id, depth)
        and (before.entries.seen(id, depth) is none
          or after.entries.serial(id) == before.entries.serial(id))
    }
  }
}

// Whether a draft's sectors are now its parent's, and only those that they replaced were freed.
spec fn hands_up_sectors(before: Document, after: Document, draft: Owner) -> Bool {
  parent = before.levels.parent_of(draft)
  after.blocks.image() == before.blocks.image() and every sector: Sector {
    owner = before.blocks.ledger.owner(sector)
    after.blocks.ledger.owner(sector)
      == if owner == draft {
        some(parent)
      } else if is_freed_by_commit(before.blocks, sector, draft, parent) {
        none
      } else {
        owner
      }
  }
}

spec fn lists_every_version(levels: Levels, entries: Directory) -> Bool {
  every id: EntryId {
    every depth: Size {
      if depth > 0 and entries.has_version(id, depth) {
        any owner: Owner { is_listed_by(levels, entries, id, depth, owner) }
      }
    }
  }
}

spec fn is_listed_by(
  levels: Levels,
  entries: Directory,
  id: EntryId,
  depth: Size,
  draft: Owner,
) -> Bool {
  levels.is_open(draft) and levels.depth_of(draft) == depth and entries.has_changed(draft, id)
}

// Returns none unless the handle works.
spec fn Document.tree_of(self, stream: Stream) -> Tree? {
  handle = stream.handle
  if @is_closed(handle) { return none }
  entry = try @entries.seen(handle.id, Size(@levels.depth_of(handle.owner)))
  if entry.contents is :stream(tree) and @entries.serial(handle.id) == handle.entry_serial {
    tree
  } else {
    none
  }
}

spec fn Document.has_stream(self, stream: Stream) -> Bool { @tree_of(stream) is not none }

// What a stream holds.
spec fn Document.bytes_of(self, stream: Stream) -> [u8] {
  @blocks.image().bytes_of(@tree_of(stream) else Tree {})
}

spec fn Document.is_sound(self, stream: Stream) -> Bool {
  @tree_of(stream) is some(tree) and @blocks.is_sound(tree)
}

spec fn Document.uses(self, stream: Stream, sector: Sector) -> Bool {
  @tree_of(stream) is some(tree) and @blocks.uses(tree, sector)
}

// Whether a stream that was sound still is and now holds these bytes, and no other entry changed.
spec fn rewrites(before: Document, after: Document, stream: Stream, bytes: [u8]) -> Bool {
  before.tree_of(stream) is some(was)
    and after.tree_of(stream) is some(now)
    and rewrites_tree(before.blocks, after.blocks, stream.handle.owner, was, now, bytes)
    and every other: EntryId {
      every depth: Size {
        other == stream.handle.id or keeps_entry(before.entries, after.entries, other, depth)
      }
    }
}

spec fn overwritten(bytes: [u8], at: Size, data: [u8]) -> [u8] {
  if data.is_empty() { return bytes }
  padded = resized(bytes, max(bytes.size, at + data.size))
  padded[..at] + data + padded[at + data.size..]
}

spec fn resized(bytes: [u8], size: Int) -> [u8] {
  if 0 <= size <= bytes.size {
    bytes[..size]
  } else {
    bytes + repeated_byte(0, max(size - bytes.size, 0))
  }
}
