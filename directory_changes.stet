// Which entries each draft has a version of, so that nothing has to search the directory for them.
part of directory

type ChangeLists {
  // What each draft will hand up or cancel. An outermost draft saves its records in this order.
  by_draft: List<Set<EntryId>> = [Set()],

  // The same entries, filed by the folder that the draft's parent has them in, and by the draft's
  // depth. Those that the parent doesn't have aren't filed.
  by_folder: FolderIndex = Map(),
}

type FolderIndex = Map<(EntryId, Size), Set<EntryId>>

// A restore needs all that the parent has in a removed folder. The folder's own names would do, but
// they include each one that a level above the parent has, and the parent may have removed any
// number of those. An outermost draft's parent has no level above it, so that draft is spared the
// cost of filing.
fn is_filed_by_folder(depth: Size) -> Bool { depth > 1 }

fn ChangeLists.add_owner(edit self) { @by_draft.push(Set()) }

// Call this once a level's version of an entry has been set, or handed up to it.
fn ChangeLists.record(edit self, slots: Slots, level: Level, id: EntryId) {
  // If the level has removed what no other level has, there's no version left to hand up.
  if slots.is_unused(id) {
    @by_draft[level.owner].swap_remove(id)
    return
  }

  if level.owner != saved { @by_draft[level.owner].add(id) }
  @file(level, id, filing_folder(slots, level, id))
}

// Empties a draft's list, and returns what was on it. Each entry then has to be unfiled.
fn ChangeLists.take_list(edit self, draft: Level) -> Set<EntryId> {
  replace(edit @by_draft[draft.owner], Set())
}

// Returns the entries that the parent has in a folder and that the draft has changed, or none if
// this draft's changes aren't filed.
fn ChangeLists.in_folder(self, slots: Slots, draft: Level, folder: EntryId) -> List<EntryId>? {
  claim (result is not none) == is_filed_by_folder(draft.depth)
  claim if result is some(ids) {
    (every id: EntryId { ids.has(id) == is_filed(@by_folder, id, folder, draft.depth) })
      and every id in ids { slots.folder_above(id, draft.depth) == folder }
  }

  if not is_filed_by_folder(draft.depth) { return none }
  ids = @by_folder.get((folder, draft.depth))?.keys() else []
  if ids.any(id => filing_folder(slots, draft, id) != folder) {
    panic("an entry is filed by its folder")
  }

  ids
}

// Returns the folder that a level's change to an entry is filed by, if there is one.
fn filing_folder(slots: Slots, level: Level, id: EntryId) -> EntryId? {
  if is_filed_by_folder(level.depth) { slots.get(id, level.depth - 1)?.parent } else { none }
}

fn ChangeLists.file(edit self, level: Level, id: EntryId, folder: EntryId?) {
  claim refiles(old @by_folder, @by_folder, id, folder, level.depth, true)

  if folder is some(above) {
    @by_folder.get_or_insert((above, level.depth), Set()).add(id)
  }
}

fn ChangeLists.unfile(edit self, draft: Level, id: EntryId, folder: EntryId?) {
  claim refiles(old @by_folder, @by_folder, id, folder, draft.depth, false)

  key = (folder else return, draft.depth)
  edit ids = @by_folder[key]
  ids.swap_remove(id)
  if ids.is_empty() { @by_folder.swap_remove(key) }
}
