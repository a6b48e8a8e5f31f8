// The terms that the claims about a Directory are written in. None of this is compiled.
part of directory

// An entry, as the levels at this depth see it.
pub spec fn Directory.seen(self, id: EntryId, depth: Size) -> Entry? { @slots.seen(id, depth) }

spec fn Slots.seen(self, id: EntryId, depth: Size) -> Entry? {
  if id < @list.size { @list[id].versions.get(depth) } else { none }
}

// The folder that's so many steps above an entry.
spec fn Directory.above(self, id: EntryId, depth: Size, steps: Int) -> EntryId {
  if steps <= 0 { id } else { @seen(@above(id, depth, steps - 1), depth)?.parent else top }
}

// Whether these are the names from `outer` down to an entry, or none if the level doesn't have it.
pub spec fn Directory.is_path(
  self,
  path: List<Text>?,
  id: EntryId,
  depth: Size,
  outer: EntryId,
) -> Bool {
  names = path else return @seen(id, depth) is none
  @seen(id, depth) is not none
    and @above(id, depth, names.size) == outer
    and every at, name in names {
      @is_step(name, @above(id, depth, names.size - 1 - at), depth, outer)
    }
}

spec fn Directory.is_step(self, name: Str, id: EntryId, depth: Size, outer: EntryId) -> Bool {
  id != outer and @seen(id, depth) is some(entry) and entry.name == name
}

// Whether the level has an entry, and looking up its name finds it.
pub spec fn Directory.is_found(self, id: EntryId, level: Level) -> Bool {
  entry = @seen(id, level.depth) else return false
  @find(level, entry.parent, entry.name) == id
}

spec fn Directory.folder_of(self, id: EntryId, depth: Size) -> EntryId? { @seen(id, depth)?.parent }

// Whether each of these entries is `outer`, or is in a folder that's among them.
spec fn Directory.are_under(self, ids: [EntryId], outer: EntryId, level: Level) -> Bool {
  every id in ids {
    id == outer or (@folder_of(id, level.depth) is some(folder) and ids.has(folder))
  }
}

// Whether a list has each entry that the parent finds in these folders, if the draft has changed
// it.
spec fn Directory.has_children_of(
  self,
  ids: [EntryId],
  folders: [EntryId],
  draft: Level,
  parent: Level,
) -> Bool {
  every id: EntryId {
    if @folder_of(id, parent.depth) is some(folder)
        and folders.has(folder)
        and @is_found(id, parent)
        and @has_version(id, draft.depth) {
      ids.has(id)
    }
  }
}

// Whether each draft that files its changes has filed all that it has made to its parent's entries.
spec fn Directory.files_every_change(self) -> Bool {
  every id: EntryId {
    every depth: Size {
      if is_filed_by_folder(depth)
          and @has_version(id, depth)
          and @slots.folder_above(id, depth) is some(folder) {
        is_filed(@changes.by_folder, id, folder, depth)
      }
    }
  }
}

// The folder that the parent of a draft at this depth has an entry in.
spec fn Slots.folder_above(self, id: EntryId, depth: Size) -> EntryId? {
  if depth > 0 { @seen(id, depth - 1)?.parent } else { none }
}

spec fn is_filed(index: FolderIndex, id: EntryId, folder: EntryId, depth: Size) -> Bool {
  index.get((folder, depth)) is some(ids) and ids.has(id)
}

// Whether the only change is that one entry is now filed in one place, or now isn't.
spec fn refiles(
  before: FolderIndex,
  after: FolderIndex,
  id: EntryId,
  folder: EntryId?,
  depth: Size,
  is_in: Bool,
) -> Bool {
  every each: EntryId {
    every above: EntryId {
      every at: Size {
        is_filed(after, each, above, at)
          == if each == id and above == folder and at == depth {
            is_in
          } else {
            is_filed(before, each, above, at)
          }
      }
    }
  }
}

// Whether a level at this depth has set or removed an entry.
pub spec fn Directory.has_version(self, id: EntryId, depth: Int) -> Bool {
  @slots.has_version(id, depth)
}

spec fn Slots.has_version(self, id: EntryId, depth: Int) -> Bool {
  id < @list.size and @list[id].versions.has_layer(depth)
}

pub spec fn Directory.is_all_saved(self) -> Bool {
  every id: EntryId {
    every depth: Size { depth == 0 or not @has_version(id, depth) }
  }
}

// Whether an entry is on the list that a draft goes through to hand up or cancel its changes.
pub spec fn Directory.has_changed(self, draft: Owner, id: EntryId) -> Bool {
  draft < @changes.by_draft.size and @changes.by_draft[draft].has(id)
}

// Whether each slot has the serial that it had, and all but this one have the same versions.
spec fn changes_only_entry(before: Slots, after: Slots, id: EntryId) -> Bool {
  id < after.list.size and after.list.size == before.list.size and every at, slot in after.list {
    slot.serial == before.list[at].serial
      and (at == id or identical(slot.versions, before.list[at].versions))
  }
}

// Whether each slot has the serial and the versions that it had.
spec fn changes_only_names(before: Slots, after: Slots) -> Bool {
  after.list.size == before.list.size and every at, slot in after.list {
    slot.serial == before.list[at].serial and identical(slot.versions, before.list[at].versions)
  }
}

// Whether the levels at this depth see the same entry as before, so that its handles still work.
pub spec fn keeps_entry(before: Directory, after: Directory, id: EntryId, depth: Size) -> Bool {
  after.seen(id, depth) == before.seen(id, depth)
    and (before.seen(id, depth) is none or after.serial(id) == before.serial(id))
}

// Whether the levels above this depth see all that they did, and nothing else.
pub spec fn keeps_above(before: Directory, after: Directory, depth: Int) -> Bool {
  every id: EntryId {
    every above: Size { above >= depth or keeps_entry(before, after, id, above) }
  }
}

// Whether the only change is that a level now sees this entry, and will hand it up or cancel it.
pub spec fn sets_entry(
  before: Directory,
  after: Directory,
  level: Level,
  id: EntryId,
  entry: Entry?,
) -> Bool {
  after.seen(id, level.depth) == entry
    and keeps_above(before, after, level.depth)
    and (every other: EntryId { other == id or leaves_entry(before, after, other, none) })
    and tracks_versions(before, after, id, level, none)
}

// Whether the only change is that a draft now sees these entries as its parent does.
spec fn restores_entries(
  before: Directory,
  after: Directory,
  ids: [EntryId],
  draft: Level,
  parent: Level,
) -> Bool {
  keeps_above(before, after, draft.depth) and every id: EntryId {
    if ids.has(id) {
      before.seen(id, parent.depth) is some(entry)
        and after.seen(id, draft.depth) == entry
        and tracks_versions(before, after, id, draft, none)
    } else {
      leaves_entry(before, after, id, none)
    }
  }
}

// Whether the parent now sees an entry as the draft did, and the draft's version is gone. Every
// other level sees it as before.
pub spec fn hands_up_entry(
  before: Directory,
  after: Directory,
  id: EntryId,
  draft: Level,
  parent: Level,
) -> Bool {
  id < after.slots.list.size
    and after.seen(id, parent.depth) == before.seen(id, draft.depth)
    and after.serial(id) == before.serial(id)
    and (every other: Size {
      other == parent.depth or keeps_entry(before, after, id, other)
    })
    and not after.has_version(id, draft.depth)
    and tracks_versions(before, after, id, parent, draft.owner)
}

// Whether the draft's version of an entry is gone, and the others are as they were.
pub spec fn discards_entry(before: Directory, after: Directory, id: EntryId, draft: Level) -> Bool {
  (every above: Size {
    above >= draft.depth or keeps_entry(before, after, id, above)
  })
    and (every depth: Size {
      after.has_version(id, depth) == (depth != draft.depth and before.has_version(id, depth))
    })
    and keeps_listed(before, after, id, draft.owner)
}

// Whether every level sees an entry as it did. Only the draft `emptied`, whose list is being
// handed up or canceled, may have stopped listing it.
pub spec fn leaves_entry(
  before: Directory,
  after: Directory,
  id: EntryId,
  emptied: Owner?,
) -> Bool {
  (every depth: Size {
    keeps_entry(before, after, id, depth)
      and after.has_version(id, depth) == before.has_version(id, depth)
  }) and keeps_listed(before, after, id, emptied)
}

// Whether an entry's only new version is this level's, and each version is still on a list.
spec fn tracks_versions(
  before: Directory,
  after: Directory,
  id: EntryId,
  level: Level,
  emptied: Owner?,
) -> Bool {
  every depth: Size {
    if after.has_version(id, depth) {
      keeps_listed(before, after, id, emptied)
        and (before.has_version(id, depth)
          or (depth == level.depth
            and (level.owner == saved or after.has_changed(level.owner, id))))
    }
  }
}

// Whether the drafts that had an entry on their lists still do, apart from `emptied`.
spec fn keeps_listed(before: Directory, after: Directory, id: EntryId, emptied: Owner?) -> Bool {
  every draft: Owner {
    if draft != emptied and before.has_changed(draft, id) { after.has_changed(draft, id) }
  }
}
