// What a handle holds, and how it's checked before a call uses it.
//
// A call that takes a draft needs just `level_unless_closed`, since it works on the whole level,
// and nothing can remove an open draft's top folder. One that reads a folder or a stream needs
// `level_unless_removed`, and one that changes it needs `level_if_writable`. Each of those starts
// with the one before, which gives the reasons their order.
part of drafts

// An entry, as one level sees it. The serials tell it from whatever takes its place later, or has
// that place in a copy of the Document.
type Handle {
  document: Uuid,
  owner: Owner,
  level_serial: Serial,
  id: EntryId,
  entry_serial: Serial,
}

Handle is Equal

// Returns a handle to an entry, in the same draft as a folder's.
fn Document.handle_beside(self, folder: Folder, id: EntryId) -> Handle {
  Handle { ..folder.handle, id, entry_serial: @entries.serial(id) }
}

fn Document.check_document(self, handle: Handle) fails Problem {
  if handle.document != @id { fail :other_document }
}

// Refuses another Document's handle, and then one whose draft is closed.
fn Document.level_unless_closed(self, handle: Handle) -> Level fails Problem {
  @check_document(handle)
  @levels.find(handle.owner, handle.level_serial) else fail :closed
}

// Also refuses a handle to an entry that its level doesn't have.
fn Document.level_unless_removed(self, handle: Handle) -> Level fails Problem {
  level = @level_unless_closed(handle)
  if not @entries.has(level, handle.id, handle.entry_serial) { fail :removed }
  if @levels.has_lost(level, handle.id, handle.entry_serial) { fail :removed }
  level
}

// Also refuses the saved document's handles, and then those to what an inner draft has open.
fn Document.level_if_writable(self, handle: Handle) -> Level fails Problem {
  level = @level_unless_removed(handle)
  if level.owner == saved { fail :read_only }
  @check_not_busy(level, handle)
  level
}

// A copy's handle is told from this Document's own by its serials' random stamps (serial.stet). If
// a stamp matches by chance, the handle gets past the checks above, and may then lead to any entry
// at any open level. The call may act on the wrong entry, but it mustn't panic or leak a sector.
//
// So the four functions below don't trust a handle to be what it was when it was given out. They
// refuse one that leads outside its draft's folder, to a folder in place of a stream, to a stream
// in place of a folder, or to a folder that holds an entry which its draft has lost. No other
// handle can do any of that. drafts.tests forges such handles, and tries them in random calls.
const matched_by_chance: Problem = :removed

// Refuses a handle to what the level has handed to an inner draft.
fn Document.check_not_busy(self, level: Level, handle: Handle) fails Problem {
  match @levels.access(@entries, level, handle.id) {
    :allowed => {}
    :in_inner_draft => fail :busy
    :outside => fail matched_by_chance
  }
}

// Returns where a stream's bytes are.
fn Document.tree(self, level: Level, stream: Stream) -> Tree fails Problem {
  :stream(tree) = @entries.entry(level, stream.handle.id).contents else fail matched_by_chance
  tree
}

// Fails unless a folder can be given an entry of this name.
fn Document.check_room(self, level: Level, folder: Folder, name: Str) fails Problem {
  if @entries.entry(level, folder.handle.id).contents is not :folder { fail matched_by_chance }
  if @entries.find(level, folder.handle.id, name) is not none { fail :already_exists(name) }
}

// Returns the entry that has this name in a folder.
fn Document.child(self, level: Level, parent: Folder, name: Str) -> EntryId fails Problem {
  id = @entries.find(level, parent.handle.id, name) else fail :not_found(name)
  if @levels.has_lost(level, id, @entries.serial(id)) { fail matched_by_chance }
  id
}
