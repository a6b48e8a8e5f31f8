// What a handle holds, and how it's checked before a call uses it.
part of drafts

// An entry, as one level sees it. The serials tell it from whatever takes its place later, or has
// that place in a copy of the Document.
type Handle {
  document: Uuid,
  owner: Owner,
  level_serial: Serial,
  id: EntryId,
  entry_serial: Serial,
}

Handle is Equal

// Returns a handle to an entry, in the same draft as a folder's.
fn Document.handle_beside(self, folder: Folder, id: EntryId) -> Handle {
  Handle { ..folder.handle, id, entry_serial: @entries.serial(id) }
}

fn Document.check_document(self, handle: Handle) fails Problem {
  if handle.document != @id { fail :other_document }
}

// Every use of a handle starts here. Returns its level, if that's still open.
fn Document.open_level_of(self, handle: Handle) -> Level fails Problem {
  @check_document(handle)
  @levels.find(handle.owner, handle.level_serial) else fail :closed
}

// The same, if the level has the entry.
fn Document.level_of(self, handle: Handle) -> Level fails Problem {
  level = @open_level_of(handle)
  if not @entries.has(level, handle.id, handle.entry_serial) { fail :removed }
  if @levels.has_lost(level, handle.id, handle.entry_serial) { fail :removed }
  level
}

// The same, if the level hasn't handed the entry to an inner draft.
fn Document.level_to_draft(self, handle: Handle) -> Level fails Problem {
  level = @level_of(handle)
  match @levels.access(@entries, level, handle.id) {
    :allowed => level
    :in_inner_draft => fail :busy
    :outside => fail :removed
  }
}

// The same, if the level is a draft.
fn Document.level_to_change(self, handle: Handle) -> Level fails Problem {
  if @level_of(handle).owner == saved { fail :read_only }
  @level_to_draft(handle)
}

fn Document.tree(self, level: Level, stream: Stream) -> Tree fails Problem {
  // Only a handle whose stamp matched by chance could lead to a folder.
  :stream(tree) = @entries.entry(level, stream.handle.id).contents else fail :removed
  tree
}

// Fails unless a folder can be given an entry of this name.
fn Document.check_room(self, level: Level, folder: Folder, name: Str) fails Problem {
  // Only a handle whose stamp matched by chance could lead to a stream.
  if @entries.entry(level, folder.handle.id).contents is not :folder { fail :removed }
  if @entries.find(level, folder.handle.id, name) is not none { fail :already_exists(name) }
}

fn Document.child(self, level: Level, parent: Folder, name: Str) -> EntryId fails Problem {
  id = @entries.find(level, parent.handle.id, name) else fail :not_found(name)

  // Only a handle whose stamp matched by chance could lead to an entry that its draft has lost.
  if @levels.has_lost(level, id, @entries.serial(id)) { fail :removed }
  id
}
