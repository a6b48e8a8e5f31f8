// A small file system inside a document. Any folder can be opened as a draft, and so can a folder
// in a draft. A draft is then committed to its parent, or canceled.
//
// Every change is made in a draft. A call that fails changes nothing.

pub module

import ./blocks { Blocks, Tree }
import ./directory { Contents, Directory, Entry, EntryId, Level, top }
import ./ledger { Owner, saved }
import ./levels { Levels }

// A power of two, from 32 to 65,536 bytes.
pub type SectorSize = blocks.SectorSize

pub type Document { blocks: Blocks, entries: Directory, levels: Levels }

// An entry, as one level sees it. The serials tell it from whatever takes its place later.
type Handle { owner: Owner, level_serial: Int, id: EntryId, entry_serial: Int }

// Handles are plain values, which can be copied and needn't be closed. Each belongs to the draft
// that it was reached through, and is only for the Document that it came from.
pub type Folder { handle: Handle }
pub type Draft { pub readonly root: Folder }

pub type Kind = folder | stream
pub data Item { name: Text, kind: Kind }

pub type Problem =
  | closed     // The handle's draft was committed or canceled.
  | removed    // The handle's folder or stream was removed.
  | read_only  // The handle is of the saved document, and not of a draft.
  | busy       // Another draft has this open.
  | inner_draft_open
  | not_found(Text)
  | already_exists(Text)
  | not_a_folder(Text)

Problem is Shown {
  fn text(self) -> Text {
    match self {
      :closed => "the draft has been committed or canceled"
      :removed => "the folder or stream has been removed"
      :read_only => "the saved document can only be changed through a draft"
      :busy => "that's open in another draft"
      :inner_draft_open => "a draft inside this one is still open"
      :not_found(name) => "nothing is named \"{name}\""
      :already_exists(name) => "something is already named \"{name}\""
      :not_a_folder(name) => "\"{name}\" isn't a folder"
    }
  }
}

pub fn Document.new(sector_size: SectorSize = 512) -> Document {
  Document { blocks: Blocks.new(sector_size), entries: Directory.new(), levels: Levels.new() }
}

// The top folder of the saved document. You can read through it, or open it as a draft.
pub fn Document.root(self) -> Folder {
  Folder { handle: Handle { owner: saved, level_serial: 0, id: top, entry_serial: 0 } }
}

// Starts a draft of a folder, inside the draft that the handle belongs to, if any. Until the new
// draft is closed, its parent can read what it held in that folder, but can't change it.
pub fn Document.open_draft(edit self, folder: Folder) -> Draft fails Problem {
  parent = @level_to_draft(folder.handle)
  id = folder.handle.id
  if @levels.has_draft_under(parent, id) { fail :busy }
  if not @levels.has_vacancy() {
    @entries.add_owner()
    @levels.add_owner(@blocks.add_owner())
  }

  draft = @levels.open(@entries, parent, id)
  handle = Handle { ..folder.handle, owner: draft.owner, level_serial: @levels.serial(draft) }
  Draft { root: Folder { handle } }
}

// Closes a draft, and gives its changes to its parent. If that's the document, they're saved.
pub fn Document.commit(edit self, draft: Draft) fails Problem {
  level = @level_of(draft.root.handle)
  if @levels.has_inner_drafts(level) { fail :inner_draft_open }
  parent = @levels.parent(level)
  _ = @levels.close(@entries, level)
  @entries.commit(level, parent)
  @blocks.commit(level.owner, parent.owner)
}

// Closes a draft and any that are open inside it, and throws away all that was done in them.
pub fn Document.cancel(edit self, draft: Draft) fails Problem {
  for level in @levels.close(@entries, @level_of(draft.root.handle)) {
    @entries.cancel(level)
    @blocks.cancel(level.owner)
  }
}

pub fn Document.is_open(self, draft: Draft) -> Bool {
  @levels.find(draft.root.handle.owner, draft.root.handle.level_serial) is not none
}

// Returns what's in a folder, sorted by the bytes of the names.
pub fn Document.list(self, folder: Folder) -> List<Item> fails Problem {
  level = @level_of(folder.handle)
  var items = @entries.children(level, folder.handle.id).map(id => {
    entry = @entries.entry(level, id)
    Item { name: entry.name, kind: kind_of(entry.contents) }
  })

  items.sort_by(item => item.name[..])
  items
}

// Returns none if the folder has nothing of that name.
pub fn Document.kind(self, folder: Folder, name: Str) -> Kind? fails Problem {
  level = @level_of(folder.handle)
  kind_of(@entries.entry(level, try @entries.find(level, folder.handle.id, name)).contents)
}

pub fn Document.folder(self, parent: Folder, name: Str) -> Folder fails Problem {
  level = @level_of(parent.handle)
  id = @child(level, parent, name)
  if @entries.entry(level, id).contents is not :folder { fail :not_a_folder(name) }
  Folder { handle: @handle_beside(parent, id) }
}

pub fn Document.create_folder(edit self, parent: Folder, name: Str) -> Folder fails Problem {
  Folder { handle: @create(parent, name, :folder) }
}

// Removes a stream, or a folder and all that's in it.
pub fn Document.remove(edit self, parent: Folder, name: Str) fails Problem {
  level = @level_to_change(parent.handle)
  var doomed: List<EntryId> = [@child(level, parent, name)]
  if @levels.has_draft_under(level, doomed[0]) { fail :busy }
  while doomed.pop() is some(id) {
    doomed.append(@entries.children(level, id))
    @entries.set(level, id, none)
  }
}

fn Document.create(edit self, parent: Folder, name: Str, contents: Contents) -> Handle
    fails Problem {
  level = @level_to_change(parent.handle)
  if @entries.find(level, parent.handle.id, name) is not none { fail :already_exists(name) }
  @handle_beside(parent, @entries.add(level, Entry { parent: parent.handle.id, name, contents }))
}

fn Document.child(self, level: Level, parent: Folder, name: Str) -> EntryId fails Problem {
  @entries.find(level, parent.handle.id, name) else fail :not_found(name)
}

// Returns a handle to an entry, in the same draft as a folder's.
fn Document.handle_beside(self, folder: Folder, id: EntryId) -> Handle {
  entry_serial = @entries.serial(id) else panic("the entry was just found or made")
  Handle { ..folder.handle, id, entry_serial }
}

fn kind_of(contents: Contents) -> Kind {
  match contents {
    :folder => :folder
    :stream(_) => :stream
  }
}

// Every use of a handle starts here. Returns its level, if that's still open and has the entry.
fn Document.level_of(self, handle: Handle) -> Level fails Problem {
  level = @levels.find(handle.owner, handle.level_serial) else fail :closed
  if @entries.serial(handle.id) != handle.entry_serial { fail :removed }
  if @entries.get(level, handle.id) is none { fail :removed }
  level
}

// The same, if the level hasn't handed the entry to an inner draft.
fn Document.level_to_draft(self, handle: Handle) -> Level fails Problem {
  level = @level_of(handle)
  match @levels.access(@entries, level, handle.id) {
    :allowed => level
    :in_inner_draft => fail :busy
    :outside => fail :removed
  }
}

// The same, if the level is a draft.
fn Document.level_to_change(self, handle: Handle) -> Level fails Problem {
  if @level_of(handle).owner == saved { fail :read_only }
  @level_to_draft(handle)
}
