// The folders and streams of a document, as each level sees them.
//
// Callers keep drafts that aren't nested in each other to separate folders, and don't let a level
// change what an inner draft has open. So all the changes to one entry come from a single chain of
// nested drafts, and a depth is enough to choose among them.
//
// Each edit is made to the entry's versions, in directory_slots.stet, and is recorded in the
// drafts' lists of changes, in directory_changes.stet.
import ./blocks { Tree }
import ./layers { Layers }
import ./ledger { Owner, saved }
import ./serial { Serial, first_serial }

part directory_changes, directory_slots, directory_terms

pub type EntryId = u32

// The top folder has no name, and is its own parent.
pub const top: EntryId = 0

pub type Contents = folder | stream(Tree)
pub data Entry { parent: EntryId, name: Text, contents: Contents }

// The saved document, or an open draft.
pub data Level { owner: Owner, depth: Size }

const saved_level = Level { owner: saved, depth: 0 }

pub type Directory {
  slots: Slots,
  next_serial: u64,
  loaded_serials: Set<u64> = Set(),  // The counter skips these, which can be any numbers at all.
  changes: ChangeLists = ChangeLists {},
}
  claim @files_every_change()

pub fn Directory.new() -> Directory { Directory { slots: Slots.new(), next_serial: 1 } }

// Starts with saved entries and their serials, which get the ids from 1 up. Returns none unless
// they form one tree, in which only folders hold entries and no two in a folder have the same name.
pub fn Directory.of_saved(take loaded: List<(u64, Entry)>) -> Directory? {
  claim if result is some(built) { built.is_all_saved() }

  var directory = Directory.new()
  for (number, _) in loaded {
    _ = directory.slots.allocate(Serial { number })
    directory.loaded_serials.add(number)
  }

  for position, (_, entry) in take loaded {
    if directory.find(saved_level, entry.parent, entry.name) is not none { return none }
    directory.set(saved_level, u32(position + 1), entry)
  }

  var waiting: List<EntryId> = [top], reached = 0
  while waiting.pop() is some(id) {
    reached += 1
    if directory.entry(saved_level, id).contents is :folder {
      waiting.append(directory.children(saved_level, id))
    }
  }

  if reached == directory.count() { directory } else { none }
}

pub fn Directory.add_owner(edit self) { @changes.add_owner() }

// Counts the entries that at least one level has.
pub fn Directory.count(self) -> Size { @slots.count_used() }

pub fn Directory.serial(self, id: EntryId) -> Serial { @slots.serial(id) }

// Whether the level sees an entry with this id and serial.
pub fn Directory.has(self, level: Level, id: EntryId, serial: Serial) -> Bool {
  @slots.has(id, serial) and @get(level, id) is not none
}

pub fn Directory.changed_by(self, draft: Owner) -> read Set<EntryId> { @changes.by_draft[draft] }

pub fn Directory.get(self, level: Level, id: EntryId) -> read Entry? { @slots.get(id, level.depth) }

// Returns an entry that the level is known to see.
pub fn Directory.entry(self, level: Level, id: EntryId) -> read Entry {
  @get(level, id) else panic("the entry was found at this level")
}

pub fn Directory.find(self, level: Level, folder: EntryId, name: Str) -> EntryId? {
  claim if result is some(id) {
    @seen(id, level.depth) is some(entry) and entry.parent == folder and entry.name == name
  }

  @slots.find(folder, name, level.depth)
}

// Returns what's in a folder, in no particular order.
pub fn Directory.children(self, level: Level, folder: EntryId) -> List<EntryId> {
  @slots.children(folder, level.depth)
}

// Returns an entry of the parent's and all that the parent has inside it, or none if the draft
// still has any of those.
pub fn Directory.all_removed(self, draft: Level, parent: Level, id: EntryId) -> List<EntryId>? {
  proved require parent.depth == draft.depth - 1
  claim if result is some(ids) {
    ids.has(id)
      and (every each in ids { @seen(each, draft.depth) is none })
      and @are_under(ids, id, parent)
      and @has_children_of(ids, ids, draft, parent)
  }

  var found: List<EntryId> = [id], done = 0
  while done < found.size {
    invariant done <= found.size and found.has(id) and @are_under(found, id, parent)
    invariant every each in found[..done] { @seen(each, draft.depth) is none }
    invariant @has_children_of(found, found[..done], draft, parent)

    folder = found[done]
    if @get(draft, folder) is not none { return none }

    // The draft has changed all that the parent has in a removed folder.
    found.append(@changes.in_folder(@slots, draft, folder) else @children(parent, folder))
    done += 1
  }

  found
}

// Returns the trees of those entries that are streams.
pub fn Directory.trees(self, level: Level, ids: [EntryId]) -> List<Tree> {
  claim every tree: Tree {
    result.has(tree) == any id in ids { @seen(id, level.depth)?.contents == :stream(tree) }
  }

  ids.filter_map(id => if @entry(level, id).contents is :stream(tree) { tree } else { none })
}

// Whether an entry is `outer` itself, or anywhere inside it.
pub fn Directory.is_within(self, level: Level, id: EntryId, outer: EntryId) -> Bool {
  if not @slots.has_names_in(outer) { return id == outer }
  var at = id
  while at != outer and at != top { at = @entry(level, at).parent }
  at == outer
}

// Returns the names that lead from the folder `outer` down to an entry, if the level has that
// entry.
pub fn Directory.path(self, level: Level, id: EntryId, outer: EntryId) -> List<Text>? {
  claim @is_path(result, id, level.depth, outer)

  if @get(level, id) is none { return none }
  var names = List<Text>(), at = id
  while at != outer {
    invariant at == @above(id, level.depth, names.size)

    if at == top { panic("the entry is inside the folder") }
    entry = @entry(level, at)
    names.push(entry.name)
    at = entry.parent
  }

  names.reverse()
  names
}

pub fn Directory.add(edit self, level: Level, take entry: Entry) -> EntryId {
  claim every depth: Size { (old self).seen(result, depth) is none }
  claim sets_entry(old self, self, level, result, entry)

  while @loaded_serials.swap_remove(@next_serial) { @next_serial += 1 }
  id = @slots.allocate(Serial.draw(@next_serial))
  @next_serial += 1
  @set(level, id, entry)
  id
}

// Replaces an entry, or removes it. The levels above still see it as it was.
pub fn Directory.set(edit self, level: Level, id: EntryId, take entry: Entry?) {
  claim sets_entry(old self, self, level, id, entry) and @serial(id) == (old self).serial(id)
  claim old entry is none or keeps_listed(old self, self, id, none)

  @slots.set(id, level.depth, entry)
  @changes.record(@slots, level, id)
}

// Records where a stream's bytes now are. It's a quicker `set`, as the name stays the same.
pub fn Directory.set_tree(edit self, level: Level, id: EntryId, tree: Tree) {
  claim (old self).seen(id, level.depth) is some(entry)
    and sets_entry(old self, self, level, id, Entry { ..entry, contents: :stream(tree) })
  claim @serial(id) == (old self).serial(id)

  if edit @slots.changed_at(id, level.depth) is some(entry) {
    entry.contents = :stream(tree)
    return
  }

  @set(level, id, Entry { ..@entry(level, id), contents: :stream(tree) })
}

// Gives a draft these entries as its parent has them.
pub fn Directory.restore(edit self, draft: Level, parent: Level, ids: [EntryId]) {
  proved require parent.depth == draft.depth - 1
  claim restores_entries(old self, self, ids, draft, parent)

  for done, id in ids {
    invariant restores_entries(old self, self, ids[..done], draft, parent)
    invariant every each: EntryId { keeps_listed(old self, self, each, none) }

    @set(draft, id, @entry(parent, id))
  }
}

// Gives a draft's versions of the entries to its parent, for a commit or an apply. Drafts inside it
// keep theirs.
pub fn Directory.hand_up(edit self, draft: Level, parent: Level) {
  proved require parent.depth == draft.depth - 1
  claim every id: EntryId {
    draft.owner == parent.owner or not @has_changed(draft.owner, id)
  }

  claim every id: EntryId {
    if (old self).has_changed(draft.owner, id) {
      hands_up_entry(old self, self, id, draft, parent)
    } else {
      leaves_entry(old self, self, id, draft.owner)
    }
  }

  changed = @changes.take_list(draft)
  for id in changed {
    invariant every each: EntryId {
      draft.owner == parent.owner or not @has_changed(draft.owner, each)
    }

    // The entries that are done have been handed up, and the rest are as they were.
    invariant every each: EntryId {
      if changed.has(each) and not _rest.has(each) {
        hands_up_entry(old self, self, each, draft, parent)
      } else {
        leaves_entry(old self, self, each, draft.owner)
      }
    }

    @hand_up_entry(id, draft, parent)
  }
}

fn Directory.hand_up_entry(edit self, id: EntryId, draft: Level, parent: Level) {
  proved require parent.depth == draft.depth - 1
  claim hands_up_entry(old self, self, id, draft, parent)
  claim every other: EntryId { other == id or leaves_entry(old self, self, other, none) }
  claim @slots.list.size == old @slots.list.size
    and every at, slot in @slots.list { slot.serial == (old @slots).list[at].serial }

  // This is read from the parent's version, so it has to come before that's overwritten.
  filed_by = filing_folder(@slots, draft, id)
  @slots.hand_up(id, draft.depth)
  @changes.record(@slots, parent, id)
  @changes.unfile(draft, id, filed_by)
}

// Throws away a draft's versions of the entries that it changed.
pub fn Directory.cancel(edit self, draft: Level) {
  proved require draft.depth > 0
  claim every id: EntryId {
    if (old self).has_changed(draft.owner, id) {
      discards_entry(old self, self, id, draft)
    } else {
      leaves_entry(old self, self, id, draft.owner)
    }
  }

  changed = @changes.take_list(draft)
  for id in changed {
    invariant every each: EntryId {
      if changed.has(each) and not _rest.has(each) {
        discards_entry(old self, self, each, draft)
      } else {
        leaves_entry(old self, self, each, draft.owner)
      }
    }

    @changes.unfile(draft, id, filing_folder(@slots, draft, id))
    @slots.discard(id, draft.depth)
  }
}
