// A small file system inside a document. Any folder can be opened as a draft, and so can a folder
// in a draft. A draft is then committed to its parent, or canceled. Until then, it can be applied
// to its parent, and stay open.
//
// Every change is made in a draft. A call that fails changes nothing.
//
// This file has the public calls and their claims. drafts_handles.stet checks their handles, and
// drafts_terms.stet defines the terms that the claims are written in.

pub module

import uuid { Uuid }
import ./blocks {
  Blocks, Packer, Tree, frees_at_most, is_freed_by_hand_up, keeps_holdings, keeps_sector,
  rewrites_tree, spares_others, unmarks,
}
import ./catalog { Catalog }
import ./directory { Contents, Directory, Entry, EntryId, Level, keeps_above, keeps_entry, top }
import ./ledger { Owner, Sector, saved }
import ./levels { Levels, changes_only_losses, keeps_level, lists }
import ./seal { is_accepted, is_sealed }
import ./serial { Serial, first_serial }

part drafts_changes, drafts_handles, drafts_terms, proofs/laws

// A power of two, from 32 to 65,536 bytes.
pub type SectorSize = blocks.SectorSize

// Why bytes couldn't be loaded.
pub type Damaged = blocks.Damaged

// The id tells this Document's handles from any other's. It's random, and is never saved.
pub type Document { id: Uuid, blocks: Blocks, entries: Directory, levels: Levels, catalog: Catalog }
  // No call makes another Document's handle this one's, or the other way around.
  claim every pub method { @id == old @id }

  // A call that's refused changes nothing.
  claim every pub method {
    if fails { identical(self, old self) }
  }

  // Only a commit or an apply can change the saved document. See also `saved_bytes_stay_the_same`.
  claim every pub method except [commit, apply] { keeps_saved(old self, self) }

  // Each draft's version of an entry is on an open draft's list, so none outlives its draft.
  claim lists_every_version(@levels, @entries, [])

  // The header's sector is never freed.
  claim @blocks.ledger.owner(blocks.header_sector) == saved

  // Every sector is free, saved or owned by an open draft.
  claim every sector: Sector {
    if @blocks.ledger.owner(sector) is some(owner) { @levels.is_open(owner) }
  }

  // A handle whose draft has been closed never works again.
  claim every pub method {
    every handle: Handle {
      if (old self).has_expired(handle) { @has_expired(handle) }
    }
  }

// Handles are plain values, which can be copied and compared, and needn't be closed. Each belongs
// to the draft that it was reached through, and only the Document that it came from accepts it. So
// does a copy of that Document, if the draft and the entry are both from before the copy.
pub type Folder { handle: Handle }
pub type Stream { handle: Handle }

pub type Draft { pub readonly root: Folder }
  claim @root.handle.owner != saved

Folder is Equal
Stream is Equal
Draft is Equal

pub type Kind = folder | stream
pub data Item { name: Text, kind: Kind }

// How an entry differs between a draft and its parent. A path is the names below the draft's
// folder.
pub data Change {
  kind: Kind,
  before: List<Text>?,  // Its path in the parent, or none if it was added.
  after: List<Text>?,   // Its path in the draft, or none if it was removed.
  edited: Bool,         // Whether it's a stream that's in both, with different bytes.
}

// How many sectors are in each state. Those that a draft has replaced still count as its parent's.
pub data Usage { free: Size, saved: Size, drafted: Size }

pub type Problem =
  | other_document  // The handle came from another Document. This comes before any other reason.
  | closed          // The handle's draft was committed or canceled, or is another copy's.
  | removed         // The handle's folder or stream was removed, or is another copy's.
  | read_only       // The handle is of the saved document, and not of a draft.
  | busy            // Another draft has this open.
  | inner_draft_open
  | not_found(Text)
  | already_exists(Text)
  | not_a_folder(Text)
  | not_a_stream(Text)
  | into_itself
  | different_drafts
  | too_large(Size)  // This holds the limit, in bytes.
  | not_in_parent    // The draft's parent doesn't have the folder or stream.
  | not_removed      // The draft still has the entry, or something that its parent has inside it.

Problem is Shown {
  fn text(self) -> Text {
    match self {
      :other_document => "the handle belongs to another document"
      :closed => "the draft has been committed or canceled"
      :removed => "the folder or stream has been removed"
      :read_only => "the saved document can only be changed through a draft"
      :busy => "that's open in another draft"
      :inner_draft_open => "a draft inside this one is still open"
      :not_found(name) => "nothing is named \"{name}\""
      :already_exists(name) => "something is already named \"{name}\""
      :not_a_folder(name) => "\"{name}\" isn't a folder"
      :not_a_stream(name) => "\"{name}\" isn't a stream"
      :into_itself => "a folder can't be moved into itself"
      :different_drafts => "the two folders aren't in the same draft"
      :too_large(limit) => "the stream is over the limit of {limit} bytes"
      :not_in_parent => "the draft's parent doesn't have that folder or stream"
      :not_removed => "that, or something in it, has only been renamed or moved"
    }
  }
}

pub fn Document.new(sector_size: SectorSize = 512) -> Document uses Random.bytes {
  var sectors = Blocks.new(sector_size)
  empty = Catalog.new(edit sectors)
  entries = Directory.new()
  Document { id: new_id(), blocks: sectors, entries, levels: Levels.new(), catalog: empty }
}

// Loads what `saved_bytes` returned, and refuses it if it's damaged. Bytes in the first format have
// no checksum, so only their structure is checked.
pub fn Document.load(bytes: [u8]) -> Document fails Damaged uses Random.bytes {
  claim if succeeds { is_accepted(bytes) }

  (sectors, entries, loaded) = catalog.load(seal.unseal(bytes))
  Document { id: new_id(), blocks: sectors, entries, levels: Levels.new(), catalog: loaded }
}

fn new_id() -> Uuid { uuid.v4(Random.bytes(16)) }

// The saved document, as bytes to keep in a file. They stay the same until an outermost draft is
// committed or applied, and hold just the saved sectors and a checksum.
pub fn Document.saved_bytes(self) -> List<u8> {
  claim is_sealed(result)
  claim result.size == @blocks.ledger.count_owned(saved) * @sector_size() + 4

  seal.seal(catalog.pack(Packer.new(@blocks)))
}

// The top folder of the saved document. You can read through it, or open it as a draft.
pub fn Document.root(self) -> Folder {
  claim not @is_foreign(result.handle)

  Folder {
    handle: Handle {
      document: @id,
      owner: saved,
      level_serial: first_serial,
      id: top,
      entry_serial: first_serial,
    },
  }
}

// Starts a draft of a folder, inside the draft that the handle belongs to, if any. Until the new
// draft is closed, its parent can read what it held in that folder, but can't change it.
pub fn Document.open_draft(edit self, folder: Folder) -> Draft fails Problem uses Random.bytes {
  claim (fails :other_document) == (old self).is_foreign(folder.handle)
  claim (fails :closed) == (old self).is_closed(folder.handle)

  // No sector is taken, and no byte is written.
  claim @blocks.image() == (old @blocks).image()
  claim every sector: Sector {
    @blocks.ledger.owner(sector) == (old @blocks).ledger.owner(sector)
  }

  claim every id: EntryId {
    every depth: Size { keeps_entry(old @entries, @entries, id, depth) }
  }

  // It starts a draft inside the handle's, and leaves the others open.
  claim if succeeds { opens(old self, self, folder.handle, result) }

  parent = @level_unless_removed(folder.handle)
  @check_not_busy(parent, folder.handle)
  id = folder.handle.id
  if @levels.has_draft_under(parent, id) { fail :busy }
  if not @levels.has_vacancy() {
    @entries.add_owner()
    @levels.add_owner(@blocks.add_owner())
  }

  draft = @levels.open(@entries, parent, id)
  handle = Handle { ..folder.handle, owner: draft.owner, level_serial: @levels.serial(draft) }
  Draft { root: Folder { handle } }
}

// Lists the entries that a draft has added, removed, renamed, moved or given different bytes. Only
// the net result counts, and what just travels along in a folder isn't listed. They're sorted by
// their paths in the draft, or in the parent for a removal, which comes first in a tie.
pub fn Document.changes(self, draft: Draft) -> List<Change> fails Problem {
  claim (fails :other_document) == @is_foreign(draft.root.handle)
  claim (fails :closed) == @is_closed(draft.root.handle)
  claim succeeds == @is_open(draft)
  claim if succeeds {
    @are_the_differences(result, draft.root.handle.owner) and are_in_order(result)
  }

  var changes = @unsorted_changes(@level_unless_closed(draft.root.handle))
  sort(edit changes)
  changes
}

// Gives a draft's changes to its parent. If that's the document, they're saved. The draft stays
// open, and so do any inside it, whose work stays theirs.
pub fn Document.apply(edit self, draft: Draft) fails Problem {
  spec owner = draft.root.handle.owner

  claim (fails :other_document) == (old self).is_foreign(draft.root.handle)
  claim (fails :closed) == (old self).is_closed(draft.root.handle)
  claim succeeds == (old self).is_open(draft)
  claim changes_only_losses(old @levels, @levels, owner)
  claim if @levels.parent_of(owner) != saved { keeps_saved(old self, self) }
  claim if succeeds { hands_up_entries(old self, self, owner) }
  claim if succeeds and @levels.parent_of(owner) != saved {
    hands_up_sectors(old self, self, owner)
  }

  // Only the parent sees a change in any entry.
  claim every id: EntryId {
    every depth: Size {
      depth == @levels.depth_of(owner) - 1 or keeps_entry(old @entries, @entries, id, depth)
    }
  }

  // So unless the apply saves, each stream holds what it did for the draft and those inside it.
  claim every stream: Stream {
    if @levels.parent_of(owner) != saved and @depth_of(stream.handle) >= @levels.depth_of(owner) {
      @bytes_of(stream) == (old self).bytes_of(stream)
    }
  }

  // Even an outermost apply leaves the other drafts' sectors alone.
  claim every other: Owner {
    other == owner
      or other == @levels.parent_of(owner)
      or keeps_holdings(old @blocks, @blocks, other)
  }

  // The draft is left with nothing to hand up or to cancel.
  claim if succeeds {
    every id: EntryId { not @entries.has_changed(owner, id) }
  }

  claim if succeeds {
    every sector: Sector { @blocks.ledger.owner(sector) != owner }
  }

  level = @level_unless_closed(draft.root.handle)

  // Nothing can be restored once its removal is saved.
  if @levels.parent(level).owner != saved { @levels.lose_removed(@entries, level) }
  @hand_up(level)
}

// Closes a draft, and gives its changes to its parent. If that's the document, they're saved.
pub fn Document.commit(edit self, draft: Draft) fails Problem {
  claim (fails :other_document) == (old self).is_foreign(draft.root.handle)
  claim (fails :closed) == (old self).is_closed(draft.root.handle)
  claim succeeds
    == ((old self).is_open(draft) and not (old @levels).has_drafts_in(draft.root.handle.owner))
  claim if succeeds { closes(old self, self, draft) }
  claim if (old @levels).parent_of(draft.root.handle.owner) != saved { keeps_saved(old self, self) }
  claim if succeeds { hands_up_entries(old self, self, draft.root.handle.owner) }
  claim if succeeds and (old @levels).parent_of(draft.root.handle.owner) != saved {
    hands_up_sectors(old self, self, draft.root.handle.owner)
  }

  // Even an outermost commit leaves the other drafts' sectors alone.
  claim every other: Owner {
    other == draft.root.handle.owner
      or other == (old @levels).parent_of(draft.root.handle.owner)
      or keeps_holdings(old @blocks, @blocks, other)
  }

  level = @level_unless_closed(draft.root.handle)
  if @levels.has_inner_drafts(level) { fail :inner_draft_open }
  @hand_up(level)
  _ = @levels.close(@entries, level)
}

// Closes a draft and any that are open inside it, and throws away all that was done in them
// and hasn't been applied to its parent.
pub fn Document.cancel(edit self, draft: Draft) fails Problem {
  claim (fails :other_document) == (old self).is_foreign(draft.root.handle)
  claim (fails :closed) == (old self).is_closed(draft.root.handle)
  claim succeeds == (old self).is_open(draft)
  claim if succeeds { closes(old self, self, draft) }

  // The levels above it see just what they did.
  claim keeps_above(old @entries, @entries, (old self).depth_of(draft.root.handle))

  // It frees the sectors of the drafts that it closes, and no others.
  claim @blocks.image() == (old @blocks).image()
  claim if succeeds {
    every sector: Sector {
      before = (old @blocks).ledger.owner(sector)
      is_closed = before is some(owner) and (old @levels).is_within(owner, draft.root.handle.owner)
      @blocks.ledger.owner(sector) == if is_closed { none } else { before }
    }
  }

  closed = @levels.close(@entries, @level_unless_closed(draft.root.handle))
  for done, level in closed {
    invariant keeps_above(old @entries, @entries, (old self).depth_of(draft.root.handle))
    invariant lists_every_version(old @levels, @entries, closed[..done])
    invariant @blocks.image() == (old @blocks).image()
    invariant every sector: Sector {
      before = (old @blocks).ledger.owner(sector)
      @blocks.ledger.owner(sector)
        == if before is some(owner) and lists(closed[..done], owner) { none } else { before }
    }

    @entries.cancel(level)
    @blocks.cancel(level.owner)
  }

  // The drafts that weren't closed are the ones that are still open.
  proof still_listed(old @levels, @levels, @entries, closed)
}

pub fn Document.is_open(self, draft: Draft) -> Bool {
  claim result == not (@is_foreign(draft.root.handle) or @is_closed(draft.root.handle))

  handle = draft.root.handle
  handle.document == @id and @levels.find(handle.owner, handle.level_serial) is not none
}

// Returns what's in a folder, sorted by the bytes of the names.
pub fn Document.list(self, folder: Folder) -> List<Item> fails Problem {
  claim (fails :other_document) == @is_foreign(folder.handle)
  claim (fails :closed) == @is_closed(folder.handle)

  level = @level_unless_removed(folder.handle)
  var items = @entries.children(level, folder.handle.id).map(id => {
    entry = @entries.entry(level, id)
    Item { name: entry.name, kind: kind_of(entry.contents) }
  })

  items.sort_by(item => item.name[..])
  items
}

// Returns none if the folder has nothing of that name.
pub fn Document.kind(self, folder: Folder, name: Str) -> Kind? fails Problem {
  claim (fails :other_document) == @is_foreign(folder.handle)
  claim (fails :closed) == @is_closed(folder.handle)

  level = @level_unless_removed(folder.handle)
  kind_of(@entries.entry(level, try @entries.find(level, folder.handle.id, name)).contents)
}

pub fn Document.folder(self, parent: Folder, name: Str) -> Folder fails Problem {
  claim (fails :other_document) == @is_foreign(parent.handle)
  claim (fails :closed) == @is_closed(parent.handle)
  claim if succeeds { @leads_to(result.handle, parent, name, :folder) }

  level = @level_unless_removed(parent.handle)
  id = @child(level, parent, name)
  if @entries.entry(level, id).contents is not :folder { fail :not_a_folder(name) }
  Folder { handle: @handle_beside(parent, id) }
}

pub fn Document.stream(self, parent: Folder, name: Str) -> Stream fails Problem {
  claim (fails :other_document) == @is_foreign(parent.handle)
  claim (fails :closed) == @is_closed(parent.handle)
  claim if succeeds { @leads_to(result.handle, parent, name, :stream) }

  level = @level_unless_removed(parent.handle)
  id = @child(level, parent, name)
  if @entries.entry(level, id).contents is :folder { fail :not_a_stream(name) }
  Stream { handle: @handle_beside(parent, id) }
}

pub fn Document.create_folder(edit self, parent: Folder, name: Str) -> Folder fails Problem
    uses Random.bytes {
  claim (fails :other_document) == (old self).is_foreign(parent.handle)
  claim (fails :closed) == (old self).is_closed(parent.handle)
  claim changes_only_its_draft(old self, self, parent.handle)
  claim if succeeds {
    creates(old self, self, result.handle, parent, name, :folder)
  }

  Folder { handle: @create(parent, name, :folder) }
}

pub fn Document.create_stream(edit self, parent: Folder, name: Str) -> Stream fails Problem
    uses Random.bytes {
  claim (fails :other_document) == (old self).is_foreign(parent.handle)
  claim (fails :closed) == (old self).is_closed(parent.handle)
  claim changes_only_its_draft(old self, self, parent.handle)
  claim if succeeds { @is_sound(result) and @bytes_of(result).is_empty() }
  claim if succeeds {
    creates(old self, self, result.handle, parent, name, :stream)
  }

  Stream { handle: @create(parent, name, :stream(Tree {})) }
}

// Removes a stream, or a folder and all that's in it.
pub fn Document.remove(edit self, parent: Folder, name: Str) fails Problem {
  claim (fails :other_document) == (old self).is_foreign(parent.handle)
  claim (fails :closed) == (old self).is_closed(parent.handle)
  claim changes_only_its_draft(old self, self, parent.handle)

  level = @level_if_writable(parent.handle)
  var doomed: List<EntryId> = [@child(level, parent, name)]
  if @levels.has_draft_under(level, doomed[0]) { fail :busy }
  while doomed.pop() is some(id) {
    invariant spares_others(old @blocks, @blocks, level.owner)
    invariant keeps_above(old @entries, @entries, level.depth)
      and lists_every_version(@levels, @entries, [])

    match @entries.entry(level, id).contents {
      :folder => doomed.append(@entries.children(level, id))
      :stream(tree) => _ = @blocks.resize(level.owner, tree, 0)
    }

    @entries.set(level, id, none)
  }
}

// Brings back the stream or folder that the draft's parent has under this name in the same folder,
// without copying any contents. A folder comes back with all that the parent has in it.
pub fn Document.restore(edit self, folder: Folder, name: Str) fails Problem {
  claim (fails :other_document) == (old self).is_foreign(folder.handle)
  claim (fails :closed) == (old self).is_closed(folder.handle)
  claim changes_only_its_draft(old self, self, folder.handle)
  claim if succeeds { restores(old self, self, folder, name) }
  claim if succeeds { restores_sectors(old self, self, folder.handle) }

  // Each handle that worked in the draft still leads to the same entry, with the same bytes.
  claim every stream: Stream {
    if stream.handle.owner == folder.handle.owner and (old self).works(stream.handle) {
      @entry_of(stream.handle) == (old self).entry_of(stream.handle)
        and @bytes_of(stream) == (old self).bytes_of(stream)
    }
  }

  level = @level_if_writable(folder.handle)
  parent = @levels.parent(level)
  id = @entries.find(parent, folder.handle.id, name) else fail :not_in_parent
  @check_room(level, folder, name)

  // What the draft has moved out of the folder can't be both in it and where the draft put it.
  removed = @entries.all_removed(level, parent, id) else fail :not_removed
  trees = @entries.trees(parent, removed)
  @blocks.restore(level.owner, trees)
  @entries.restore(level, parent, removed)
  prove every each: EntryId {
    came_back(old self, self, each, level.depth) == removed.has(each)
  }

  prove every sector: Sector {
    is_restored(old self, self, sector, level.depth)
      == any tree in trees { @blocks.uses(tree, sector) }
  }
}

pub fn Document.rename(edit self, parent: Folder, name: Str, new_name: Str) fails Problem {
  claim (fails :other_document) == (old self).is_foreign(parent.handle)
  claim (fails :closed) == (old self).is_closed(parent.handle)
  claim changes_only_its_draft(old self, self, parent.handle)
  claim if succeeds { moves(old self, self, parent, name, parent, new_name) }

  @move(parent, name, parent, new_name)
}

// Moves a stream or a folder within one draft. It copies no contents, and its handles keep working.
pub fn Document.move(edit self, from: Folder, name: Str, to: Folder, new_name: Str) fails Problem {
  claim (fails :other_document)
    == ((old self).is_foreign(from.handle) or (old self).is_foreign(to.handle))
  claim if (old self).is_closed(from.handle) and not (old self).is_foreign(to.handle) {
    fails :closed
  }

  claim if (old self).is_closed(to.handle) { fails }
  claim changes_only_its_draft(old self, self, from.handle)
  claim if succeeds { moves(old self, self, from, name, to, new_name) }

  @check_document(to.handle)  // This reason comes before any that `from` has.
  level = @level_if_writable(from.handle)
  if @level_if_writable(to.handle) != level { fail :different_drafts }
  id = @child(level, from, name)
  if @levels.has_draft_under(level, id) { fail :busy }
  if from == to and name == new_name { return }
  @check_room(level, to, new_name)
  if from != to and @entries.is_within(level, to.handle.id, id) { fail :into_itself }
  contents = @entries.entry(level, id).contents
  @entries.set(level, id, Entry { parent: to.handle.id, name: new_name, contents })
}

pub fn Document.size(self, stream: Stream) -> Size fails Problem {
  claim (fails :other_document) == @is_foreign(stream.handle)
  claim (fails :closed) == @is_closed(stream.handle)
  claim succeeds == @has_stream(stream)
  claim if succeeds { result == @bytes_of(stream).size }

  @tree(@level_unless_removed(stream.handle), stream).size
}

// Fills a buffer from the offset `at`, or as much of it as the stream can. Returns the bytes read.
pub fn Document.read(self, stream: Stream, at: Size, edit buffer: [u8]) -> Size fails Problem {
  claim (fails :other_document) == @is_foreign(stream.handle)
  claim (fails :closed) == @is_closed(stream.handle)
  claim if fails { buffer == old buffer }
  claim succeeds == @has_stream(stream)
  claim if succeeds {
    rest = @bytes_of(stream)[min(at, @bytes_of(stream).size)..]
    result == min(buffer.size, rest.size) and buffer == rest[..result] + (old buffer)[result..]
  }

  tree = @tree(@level_unless_removed(stream.handle), stream)
  if at >= tree.size { return 0 }
  count = min(buffer.size, tree.size - at)
  @blocks.read(tree, at, edit buffer[..count])
  count
}

// A gap in a stream takes no sectors, so a small document can hold a stream that's too large for
// memory. So one of over 1 GiB is refused, unless you pass another limit.
pub fn Document.read_all(self, stream: Stream, limit: Size = 1 << 30) -> List<u8> fails Problem {
  claim (fails :other_document) == @is_foreign(stream.handle)
  claim (fails :closed) == @is_closed(stream.handle)
  claim succeeds == (@has_stream(stream) and @bytes_of(stream).size <= limit)
  claim if succeeds { result == @bytes_of(stream) }

  tree = @tree(@level_unless_removed(stream.handle), stream)
  if tree.size > limit { fail :too_large(limit) }
  @blocks.read_all(tree)
}

// Writes at the offset `at`. If that's past the end of the stream, the gap reads as zeros.
pub fn Document.write(edit self, stream: Stream, at: Size, data: [u8]) fails Problem {
  claim (fails :other_document) == (old self).is_foreign(stream.handle)
  claim (fails :closed) == (old self).is_closed(stream.handle)
  claim changes_only_its_draft(old self, self, stream.handle)
  claim if fails :too_large(_) { at + data.size > 1 << 56 }
  claim if succeeds {
    rewrites(old self, self, stream, overwritten((old self).bytes_of(stream), at, data))
  }

  level = @level_if_writable(stream.handle)
  if at + data.size > blocks.max_size { fail :too_large(blocks.max_size) }
  tree = @blocks.write(level.owner, @tree(level, stream), at, data)
  @entries.set_tree(level, stream.handle.id, tree)
}

pub fn Document.append(edit self, stream: Stream, data: [u8]) fails Problem {
  claim (fails :other_document) == (old self).is_foreign(stream.handle)
  claim (fails :closed) == (old self).is_closed(stream.handle)
  claim changes_only_its_draft(old self, self, stream.handle)
  claim if succeeds {
    rewrites(old self, self, stream, (old self).bytes_of(stream) + data)
  }

  @write(stream, @size(stream), data)
}

// Replaces all of a stream's contents.
pub fn Document.write_all(edit self, stream: Stream, data: [u8]) fails Problem {
  claim (fails :other_document) == (old self).is_foreign(stream.handle)
  claim (fails :closed) == (old self).is_closed(stream.handle)
  claim changes_only_its_draft(old self, self, stream.handle)
  claim if succeeds { rewrites(old self, self, stream, data) }

  level = @level_if_writable(stream.handle)
  emptied = @blocks.resize(level.owner, @tree(level, stream), 0)
  @entries.set_tree(level, stream.handle.id, @blocks.write(level.owner, emptied, 0, data))
}

// Cuts a stream short, or pads it with zeros.
pub fn Document.resize(edit self, stream: Stream, size: Size) fails Problem {
  claim (fails :other_document) == (old self).is_foreign(stream.handle)
  claim (fails :closed) == (old self).is_closed(stream.handle)
  claim changes_only_its_draft(old self, self, stream.handle)
  claim if succeeds {
    rewrites(old self, self, stream, resized((old self).bytes_of(stream), size))
  }

  level = @level_if_writable(stream.handle)
  tree = @blocks.resize(level.owner, @tree(level, stream), size)
  @entries.set_tree(level, stream.handle.id, tree)
}

// Gives a stream back the bytes that its draft's parent holds for it, without copying them. It
// keeps its name and its folder.
pub fn Document.revert(edit self, stream: Stream) fails Problem {
  claim (fails :other_document) == (old self).is_foreign(stream.handle)
  claim (fails :closed) == (old self).is_closed(stream.handle)
  claim changes_only_its_draft(old self, self, stream.handle)
  claim if fails :not_in_parent { (old self).tree_in_parent(stream) is none }
  claim if succeeds { reverts(old self, self, stream) }

  // It reads the same through the draft as through the parent, and no other stream reads
  // differently.
  claim every other: Stream {
    if succeeds and other.handle.id != stream.handle.id {
      @bytes_of(other) == (old self).bytes_of(other)
    } else if succeeds
        and @works(other.handle)
        and other.handle.owner == @levels.parent_of(stream.handle.owner) {
      @bytes_of(stream) == (old self).bytes_of(other)
    } else {
      true
    }
  }

  level = @level_if_writable(stream.handle)
  tree = @tree(level, stream)
  :stream(original) =
    @entries.get(@levels.parent(level), stream.handle.id)?.contents else fail :not_in_parent
  if tree == original { return }
  @blocks.revert(level.owner, tree, original)
  @entries.set_tree(level, stream.handle.id, original)
}

pub fn Document.sector_size(self) -> SectorSize { @blocks.sector_size }

pub fn Document.usage(self) -> Usage {
  claim result.saved == @blocks.ledger.count_owned(saved)

  free = @blocks.ledger.count_free()
  kept = @blocks.ledger.count_owned(saved)
  Usage { free, saved: kept, drafted: @blocks.ledger.sector_count() - free - kept }
}

// Counts the sectors that a draft has written or been given since its last apply. Those of the
// drafts that are still open inside it aren't included.
pub fn Document.sectors_owned(self, draft: Draft) -> Size fails Problem {
  claim (fails :other_document) == @is_foreign(draft.root.handle)
  claim (fails :closed) == @is_closed(draft.root.handle)

  @blocks.ledger.count_owned(@level_unless_closed(draft.root.handle).owner)
}

// Gives a draft's entries and sectors to its parent, for a commit or an apply.
fn Document.hand_up(edit self, draft: Level) {
  spec heir = (old @levels).parent_of(draft.owner)

  proved require @levels.has(draft) and draft.owner != saved
  claim hands_up_entries(old self, self, draft.owner)
  claim if heir != saved {
    keeps_saved(old self, self) and hands_up_sectors(old self, self, draft.owner)
  }

  claim every id: EntryId {
    not @entries.has_changed(draft.owner, id) and every depth: Size {
      depth == draft.depth - 1 or keeps_entry(old @entries, @entries, id, depth)
    }
  }

  claim every other: Owner {
    other == draft.owner or other == heir or keeps_holdings(old @blocks, @blocks, other)
  }

  claim every sector: Sector { @blocks.ledger.owner(sector) != draft.owner }

  parent = @levels.parent(draft)
  if parent.owner == saved { @catalog.save(edit @blocks, @entries, draft) }
  @entries.hand_up(draft, parent)
  @blocks.hand_up(draft.owner, parent.owner)
}

fn Document.create(edit self, parent: Folder, name: Str, contents: Contents) -> Handle
    fails Problem {
  level = @level_if_writable(parent.handle)
  @check_room(level, parent, name)
  id = @entries.add(level, Entry { parent: parent.handle.id, name, contents })
  if @levels.has_lost(level, id, @entries.serial(id)) { panic("a serial is never reused") }
  @handle_beside(parent, id)
}

fn kind_of(contents: Contents) -> Kind {
  match contents {
    :folder => :folder
    :stream(_) => :stream
  }
}
