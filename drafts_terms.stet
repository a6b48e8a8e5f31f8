// The terms that a Document's claims are written in. None of this is compiled.
part of drafts

spec fn Document.is_foreign(self, handle: Handle) -> Bool { handle.document != @id }

// Whether a handle is this Document's, and no open level is the one that it belongs to.
spec fn Document.is_closed(self, handle: Handle) -> Bool {
  not @is_foreign(handle)
    and (not @levels.is_open(handle.owner)
      or @levels.serial_of(handle.owner) != handle.level_serial)
}

// Whether a handle is closed, and isn't one that a later draft could be given.
spec fn Document.has_expired(self, handle: Handle) -> Bool {
  @levels.has_expired(handle.owner, handle.level_serial)
}

// Whether the handles of a draft and of those inside it have all expired, and the other levels are
// as they were.
spec fn closes(before: Document, after: Document, draft: Draft) -> Bool {
  every owner: Owner {
    if before.levels.is_within(owner, draft.root.handle.owner) {
      not after.levels.is_open(owner)
        and after.levels.has_expired(owner, before.levels.serial_of(owner))
    } else {
      keeps_level(before.levels, after.levels, owner)
    }
  }
}

// Whether there's one new draft, which is of this folder, and whose serial is the highest.
spec fn opens(before: Document, after: Document, folder: Handle, draft: Draft) -> Bool {
  root = draft.root.handle
  not before.levels.is_open(root.owner)
    and not after.is_foreign(root)
    and not after.is_closed(root)
    and after.levels.parent_of(root.owner) == folder.owner
    and root.id == folder.id
    and root.entry_serial == folder.entry_serial
    and every other: Owner {
      other == root.owner
        or (keeps_level(before.levels, after.levels, other)
          and before.levels.serial_of(other).number < root.level_serial.number)
    }
}

// Whether the saved document has the same sectors and the same entries.
spec fn keeps_saved(before: Document, after: Document) -> Bool {
  keeps_holdings(before.blocks, after.blocks, saved)
    and keeps_above(before.entries, after.entries, 1)
}

// Whether no other level's sectors have changed, nor any entry that the levels above see.
spec fn changes_only_its_draft(before: Document, after: Document, handle: Handle) -> Bool {
  identical(after.levels, before.levels)
    and spares_others(before.blocks, after.blocks, handle.owner)
    and keeps_above(before.entries, after.entries, before.depth_of(handle))
}

// Whether a draft's parent now sees each entry as the draft did, and the levels above it see no
// change. An entry that another draft at the same depth has changed stays as the parent had it.
spec fn hands_up_entries(before: Document, after: Document, draft: Owner) -> Bool {
  depth = Size(before.levels.depth_of(draft))
  depth > 0 and keeps_above(before.entries, after.entries, depth - 1) and every id: EntryId {
    if before.is_another_drafts(draft, id) {
      keeps_entry(before.entries, after.entries, id, depth - 1)
        and keeps_entry(before.entries, after.entries, id, depth)
    } else {
      after.entries.seen(id, depth - 1) == before.entries.seen(id, depth)
        and (before.entries.seen(id, depth) is none
          or after.entries.serial(id) == before.entries.serial(id))
    }
  }
}

// Whether a draft's sectors are now its parent's, and only those that they replaced were freed.
spec fn hands_up_sectors(before: Document, after: Document, draft: Owner) -> Bool {
  parent = before.levels.parent_of(draft)
  after.blocks.image() == before.blocks.image() and every sector: Sector {
    owner = before.blocks.ledger.owner(sector)
    after.blocks.ledger.owner(sector)
      == if owner == draft {
        some(parent)
      } else if is_freed_by_hand_up(before.blocks, sector, draft, parent) {
        none
      } else {
        owner
      }
  }
}

// Whether each version of an entry, but for a saved one, is on the list of an open draft at its
// depth. The drafts that are being closed don't count.
spec fn lists_every_version(levels: Levels, entries: Directory, closing: [Level]) -> Bool {
  every id: EntryId {
    every depth: Size {
      if depth > 0 and entries.has_version(id, depth) {
        any owner: Owner {
          is_listed_by(levels, entries, id, depth, owner) and not lists(closing, owner)
        }
      }
    }
  }
}

spec fn is_listed_by(
  levels: Levels,
  entries: Directory,
  id: EntryId,
  depth: Size,
  draft: Owner,
) -> Bool {
  levels.is_open(draft) and levels.depth_of(draft) == depth and entries.has_changed(draft, id)
}

spec fn Document.depth_of(self, handle: Handle) -> Size { Size(@levels.depth_of(handle.owner)) }

// Returns none if the handle is foreign, its draft is closed, or its entry has been removed.
spec fn Document.entry_of(self, handle: Handle) -> Entry? {
  if @is_foreign(handle) or @is_closed(handle) { return none }
  if @levels.lost_serial(handle.owner, handle.id) == handle.entry_serial { return none }
  entry = try @entries.seen(handle.id, @depth_of(handle))
  if @entries.serial(handle.id) == handle.entry_serial { entry } else { none }
}

spec fn Document.works(self, handle: Handle) -> Bool { @entry_of(handle) is not none }

// Whether a handle is to what has this name in a folder, and closes when the folder's does.
spec fn Document.leads_to(self, handle: Handle, folder: Folder, name: Str, kind: Kind) -> Bool {
  handle.owner == folder.handle.owner
    and handle.level_serial == folder.handle.level_serial
    and @entry_of(handle) is some(entry)
    and entry.parent == folder.handle.id
    and entry.name == name
    and (entry.contents is :folder) == (kind is :folder)
}

// Whether a handle is to a new entry, and nothing else has changed.
spec fn creates(
  before: Document,
  after: Document,
  handle: Handle,
  folder: Folder,
  name: Str,
  kind: Kind,
) -> Bool {
  after.leads_to(handle, folder, name, kind)
    and (every depth: Size { before.entries.seen(handle.id, depth) is none })
    and keeps_other_entries(before, after, handle.id)
    and identical(after.blocks, before.blocks)
}

// Whether one entry has a new place and the same contents, and nothing else has changed.
spec fn moves(
  before: Document,
  after: Document,
  from: Folder,
  name: Str,
  to: Folder,
  new_name: Str,
) -> Bool {
  depth = before.depth_of(from.handle)
  identical(after.blocks, before.blocks) and any id: EntryId {
    before.entries.seen(id, depth) is some(was)
      and was.parent == from.handle.id
      and was.name == name
      and after.entries.seen(id, depth) is some(now)
      and now.parent == to.handle.id
      and now.name == new_name
      and now.contents == was.contents
      and after.entries.serial(id) == before.entries.serial(id)
      and keeps_other_entries(before, after, id)
  }
}

spec fn keeps_other_entries(before: Document, after: Document, id: EntryId) -> Bool {
  every other: EntryId {
    every depth: Size {
      other == id or keeps_entry(before.entries, after.entries, other, depth)
    }
  }
}

spec fn Document.tree_of(self, stream: Stream) -> Tree? {
  if (try @entry_of(stream.handle)).contents is :stream(tree) { tree } else { none }
}

spec fn Document.has_stream(self, stream: Stream) -> Bool { @tree_of(stream) is not none }

// What a stream holds.
spec fn Document.bytes_of(self, stream: Stream) -> [u8] {
  @blocks.image().bytes_of(@tree_of(stream) else Tree {})
}

spec fn Document.is_sound(self, stream: Stream) -> Bool {
  @tree_of(stream) is some(tree) and @blocks.is_sound(tree)
}

spec fn Document.uses(self, stream: Stream, sector: Sector) -> Bool {
  @tree_of(stream) is some(tree) and @blocks.uses(tree, sector)
}

// Whether a stream that was sound still is and now holds these bytes, and no other entry changed.
spec fn rewrites(before: Document, after: Document, stream: Stream, bytes: [u8]) -> Bool {
  before.tree_of(stream) is some(was)
    and after.tree_of(stream) is some(now)
    and rewrites_tree(before.blocks, after.blocks, stream.handle.owner, was, now, bytes)
    and keeps_other_entries(before, after, stream.handle.id)
}

// An entry as a draft's parent sees it, and as the draft does.
spec fn Document.versions(self, draft: Owner, id: EntryId) -> (Entry?, Entry?) {
  depth = @levels.depth_of(draft)
  (@entries.seen(id, Size(max(depth - 1, 0))), @entries.seen(id, Size(depth)))
}

// Whether an entry was added or removed, has another name or folder, or has different bytes.
spec fn Document.differs(self, draft: Owner, id: EntryId) -> Bool {
  match @versions(draft, id) {
    (none, none) => false
    (some(was), some(now)) =>
      was.name != now.name or was.parent != now.parent or @is_edited(draft, id)
    else => true
  }
}

spec fn Document.is_edited(self, draft: Owner, id: EntryId) -> Bool {
  @versions(draft, id) is (some(was), some(now))
    and was.contents is :stream(before)
    and now.contents is :stream(after)
    and @blocks.image().bytes_of(before) != @blocks.image().bytes_of(after)
}

// Whether a change has an entry's kind and its two paths, and says whether its bytes differ.
spec fn Document.describes(self, change: Change, draft: Owner, id: EntryId) -> Bool {
  (was, now) = @versions(draft, id)
  depth = @levels.depth_of(draft)
  root = @levels.root_of(draft)
  depth > 0
    and (now else was) is some(entry)
    and (change.kind is :folder) == (entry.contents is :folder)
    and @entries.is_path(change.before, id, Size(depth - 1), root)
    and @entries.is_path(change.after, id, Size(depth), root)
    and change.edited == @is_edited(draft, id)
}

// Whether only some other open draft at the same depth has changed an entry.
spec fn Document.is_another_drafts(self, draft: Owner, id: EntryId) -> Bool {
  not @entries.has_changed(draft, id) and any other: Owner {
    is_listed_by(@levels, @entries, id, Size(@levels.depth_of(draft)), other)
  }
}

spec fn Document.is_a_difference(self, change: Change, draft: Owner) -> Bool {
  any id: EntryId { @differs(draft, id) and @describes(change, draft, id) }
}

spec fn Document.is_among(self, changes: [Change], draft: Owner, id: EntryId) -> Bool {
  any change in changes { @describes(change, draft, id) }
}

// Whether each change is a real difference, each difference is listed, and none is listed twice.
spec fn Document.are_the_differences(self, changes: [Change], draft: Owner) -> Bool {
  (every change in changes { @is_a_difference(change, draft) })
    and (every id: EntryId {
      if @differs(draft, id) and not @is_another_drafts(draft, id) { @is_among(changes, draft, id) }
    })
    and changes.size == @entries.changed_by(draft).keys().count(id => @differs(draft, id))
}

spec fn are_in_order(changes: [Change]) -> Bool {
  every at in 1..changes.size { is_in_order(changes[at - 1], changes[at]) }
}

// Changes go by their paths in the draft, or in the parent for a removal, which is first in a tie.
spec fn is_in_order(first: Change, second: Change) -> Bool {
  earlier = first.after else first.before else []
  later = second.after else second.before else []
  earlier < later or (earlier == later and (first.after is none or second.after is not none))
}

// Where the parent of a handle's draft has that stream's bytes, if it has the stream.
spec fn Document.tree_in_parent(self, stream: Stream) -> Tree? {
  entry = try @entries.seen(stream.handle.id, try Size.of(@depth_of(stream.handle) - 1))
  if entry.contents is :stream(tree) { tree } else { none }
}

// Whether a stream now has its parent's very sectors, and is still where it was. No byte of any
// sector has changed, nor has any other entry, and only this stream's sectors have been freed.
spec fn reverts(before: Document, after: Document, stream: Stream) -> Bool {
  before.tree_in_parent(stream) is some(original)
    and before.entry_of(stream.handle) is some(was)
    and after.entry_of(stream.handle) == Entry { ..was, contents: :stream(original) }
    and after.blocks.image() == before.blocks.image()
    and keeps_other_entries(before, after, stream.handle.id)
    and every sector: Sector {
      frees_at_most(
        before.blocks,
        after.blocks,
        stream.handle.owner,
        sector,
        before.uses(stream, sector),
      )
    }
}

// Whether the levels at this depth see an entry that they didn't.
spec fn came_back(before: Document, after: Document, id: EntryId, depth: Size) -> Bool {
  before.entries.seen(id, depth) is none and after.entries.seen(id, depth) is not none
}

// Whether the draft has gained the entry that its parent has under this name, and what the parent
// has inside that, and sees every other entry as it did.
spec fn restores(before: Document, after: Document, folder: Folder, name: Str) -> Bool {
  draft = folder.handle.owner
  depth = before.depth_of(folder.handle)
  parent = Level { owner: before.levels.parent_of(draft), depth: Size(max(depth - 1, 0)) }
  (any id: EntryId {
    came_back(before, after, id, depth)
      and after.entries.seen(id, depth) is some(entry)
      and entry.parent == folder.handle.id
      and entry.name == name
  })
    and (every id: EntryId {
      if came_back(before, after, id, depth) {
        before.entries.seen(id, parent.depth) is some(entry)
          and after.entries.seen(id, depth) == entry
          and after.entries.serial(id) == before.entries.serial(id)
          and ((entry.parent == folder.handle.id and entry.name == name)
            or came_back(before, after, entry.parent, depth))
      } else {
        keeps_entry(before.entries, after.entries, id, depth)
      }
    })
    and every id: EntryId {
      if before.entries.seen(id, parent.depth) is some(entry)
          and came_back(before, after, entry.parent, depth)
          and before.entries.is_found(id, parent) {
        after.entries.seen(id, depth) == entry
      }
    }
}

// Whether no sector has been taken, freed or written to, and the draft has stopped marking as
// replaced just the sectors of the streams that came back.
spec fn restores_sectors(before: Document, after: Document, handle: Handle) -> Bool {
  depth = before.depth_of(handle)
  after.blocks.image() == before.blocks.image()
    and identical(after.blocks.ledger, before.blocks.ledger)
    and every sector: Sector {
      is_back = is_restored(before, after, sector, depth)
      unmarks(before.blocks, after.blocks, handle.owner, sector, is_back)
    }
}

// Whether a sector is in a stream that came back.
spec fn is_restored(before: Document, after: Document, sector: Sector, depth: Size) -> Bool {
  any id: EntryId {
    came_back(before, after, id, depth)
      and after.entries.seen(id, depth)?.contents is :stream(tree)
      and after.blocks.uses(tree, sector)
  }
}

// Writing no bytes doesn't grow a stream.
spec fn overwritten(bytes: [u8], at: Size, data: [u8]) -> [u8] {
  if data.is_empty() { return bytes }
  padded = resized(bytes, max(bytes.size, at + data.size))
  padded[..at] + data + padded[at + data.size..]
}

spec fn resized(bytes: [u8], size: Int) -> [u8] {
  if 0 <= size <= bytes.size {
    bytes[..size]
  } else {
    bytes + repeated_byte(0, max(size - bytes.size, 0))
  }
}
