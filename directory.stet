// The folders and streams of a document, as each level sees them.
//
// Callers keep drafts that aren't nested in each other to separate folders, and don't let a level
// change what an inner draft has open. So all the changes to one entry come from a single chain of
// nested drafts, and a depth is enough to choose among them.
import ./blocks { Tree }
import ./layers { Layers }
import ./ledger { Owner, saved }
import ./serial { Serial, first_serial }

pub type EntryId = u32

// The top folder has no name, and is its own parent.
pub const top: EntryId = 0

pub type Contents = folder | stream(Tree)
pub data Entry { parent: EntryId, name: Text, contents: Contents }

// The saved document, or an open draft.
pub data Level { owner: Owner, depth: Size }

const saved_level = Level { owner: saved, depth: 0 }

// One of an entry's versions, by its position among the entry's layers. Unlike its depth, that
// stays the same when it's handed up, unless that overwrites one of the entry's other versions.
data Version { id: EntryId, position: Size }

type Slot {
  serial: Serial,  // A slot is reused, but a serial never is.
  versions: Layers<Entry> = Layers.new(),

  // For each name in this folder, the versions that have that name. The deepest is last.
  children: Map<Text, List<Version>> = Map(),
}

// For a folder and a depth, the entries that a draft at that depth has changed, and that its parent
// has in that folder. It lets `all_removed` pass over the names that only the levels above the
// parent have. An outermost draft has no such levels, so its changes aren't filed.
type ChangedIn = Map<(EntryId, Size), Set<EntryId>>

pub type Directory {
  slots: List<Slot>,
  vacant: List<EntryId>,
  next_serial: u64,
  loaded_serials: Set<u64> = Set(),  // The counter skips these, which can be any numbers at all.
  changed: List<Set<EntryId>>,       // For each draft, the entries that it has a version of.
  changed_in: ChangedIn = Map(),
}
  claim every id: EntryId {
    every depth: Size {
      if depth > 1 and @has_version(id, depth) and @folder_of(id, depth - 1) is some(folder) {
        is_filed(@changed_in, id, folder, depth)
      }
    }
  }

pub fn Directory.new() -> Directory {
  var slot = Slot { serial: first_serial }
  _ = slot.versions.set(0, Entry { parent: top, name: "", contents: :folder })
  Directory { slots: [slot], vacant: [], next_serial: 1, changed: [Set()] }
}

// Starts with saved entries and their serials, which get the ids from 1 up. Returns none unless
// they form one tree, in which only folders hold entries and no two in a folder have the same name.
pub fn Directory.of_saved(take loaded: List<(u64, Entry)>) -> Directory? {
  claim if result is some(built) { built.is_all_saved() }

  var directory = Directory.new()
  for (number, _) in loaded {
    directory.slots.push(Slot { serial: Serial { number } })
    directory.loaded_serials.add(number)
  }

  for position, (_, entry) in take loaded {
    if directory.slots[entry.parent].children.has(entry.name) { return none }
    directory.set(saved_level, u32(position + 1), entry)
  }

  var waiting: List<EntryId> = [top], reached = 0
  while waiting.pop() is some(id) {
    reached += 1
    if directory.entry(saved_level, id).contents is :folder {
      waiting.append(directory.children(saved_level, id))
    }
  }

  if reached == directory.count() { directory } else { none }
}

pub fn Directory.add_owner(edit self) { @changed.push(Set()) }

// Counts the entries that at least one level has.
pub fn Directory.count(self) -> Size { @slots.size - @vacant.size }

pub fn Directory.serial(self, id: EntryId) -> Serial { @slots[id].serial }

// Whether the level sees an entry with this id and serial.
pub fn Directory.has(self, level: Level, id: EntryId, serial: Serial) -> Bool {
  @slots.get(id)?.serial == serial and @get(level, id) is not none
}

pub fn Directory.changed_by(self, draft: Owner) -> read Set<EntryId> { @changed[draft] }

pub fn Directory.get(self, level: Level, id: EntryId) -> read Entry? {
  @slots[id].versions.get(level.depth)
}

// Returns an entry that the level is known to see.
pub fn Directory.entry(self, level: Level, id: EntryId) -> read Entry {
  @get(level, id) else panic("the entry was found at this level")
}

pub fn Directory.find(self, level: Level, folder: EntryId, name: Str) -> EntryId? {
  claim if result is some(id) {
    @seen(id, level.depth) is some(entry) and entry.parent == folder and entry.name == name
  }

  // Only the last entry that was given the name can have it, and it may have left since.
  named = try @slots[folder].children.get(name)
  id = (try named.get(named.partition_point(version => @depth_of(version) <= level.depth) - 1)).id
  if (try @get(level, id)).is_at(folder, name) { id } else { none }
}

fn Directory.depth_of(self, version: Version) -> Size {
  @slots[version.id].versions.depth_at(version.position)
}

// Returns what's in a folder, in no particular order.
pub fn Directory.children(self, level: Level, folder: EntryId) -> List<EntryId> {
  @slots[folder].children.filter_map((name, _) => @find(level, folder, name))
}

// Returns an entry of the parent's and all that the parent has inside it, or none if the draft
// still has any of those.
pub fn Directory.all_removed(self, draft: Level, parent: Level, id: EntryId) -> List<EntryId>? {
  proved require parent.depth == draft.depth - 1
  claim if result is some(ids) {
    ids.has(id)
      and (every each in ids { @seen(each, draft.depth) is none })
      and @are_under(ids, id, parent)
      and @has_children_of(ids, ids, draft, parent)
  }

  var found: List<EntryId> = [id], done = 0
  while done < found.size {
    invariant done <= found.size and found.has(id) and @are_under(found, id, parent)
    invariant every each in found[..done] { @seen(each, draft.depth) is none }
    invariant @has_children_of(found, found[..done], draft, parent)

    folder = found[done]
    if @get(draft, folder) is not none { return none }

    // The draft has changed all that the parent has in a removed folder.
    found.append(
      if draft.depth > 1 {
        @changed_children(draft, parent, folder)
      } else {
        @children(parent, folder)
      }
    )
    done += 1
  }

  found
}

// Returns the entries that the parent has in a folder, and that the draft has changed.
fn Directory.changed_children(self, draft: Level, parent: Level, folder: EntryId) -> List<EntryId> {
  claim every id: EntryId {
    result.has(id) == is_filed(@changed_in, id, folder, draft.depth)
  }

  claim every id in result { @folder_of(id, parent.depth) == folder }

  ids = @changed_in.get((folder, draft.depth))?.keys() else []
  if ids.any(id => @entry(parent, id).parent != folder) { panic("an entry is filed by its folder") }
  ids
}

// Returns the trees of those entries that are streams.
pub fn Directory.trees(self, level: Level, ids: [EntryId]) -> List<Tree> {
  claim every tree: Tree {
    result.has(tree) == any id in ids { @seen(id, level.depth)?.contents == :stream(tree) }
  }

  ids.filter_map(id => if @entry(level, id).contents is :stream(tree) { tree } else { none })
}

// Whether an entry is `outer` itself, or anywhere inside it.
pub fn Directory.is_within(self, level: Level, id: EntryId, outer: EntryId) -> Bool {
  if @slots[outer].children.is_empty() { return id == outer }
  var at = id
  while at != outer and at != top { at = @entry(level, at).parent }
  at == outer
}

// Returns the names that lead from the folder `outer` down to an entry, if the level has that
// entry.
pub fn Directory.path(self, level: Level, id: EntryId, outer: EntryId) -> List<Text>? {
  claim @is_path(result, id, level.depth, outer)

  if @get(level, id) is none { return none }
  var names = List<Text>(), at = id
  while at != outer {
    invariant at == @above(id, level.depth, names.size)

    if at == top { panic("the entry is inside the folder") }
    entry = @entry(level, at)
    names.push(entry.name)
    at = entry.parent
  }

  names.reverse()
  names
}

fn Entry.is_at(self, folder: EntryId, name: Str) -> Bool { @parent == folder and @name == name }

pub fn Directory.add(edit self, level: Level, take entry: Entry) -> EntryId {
  claim every depth: Size { (old self).seen(result, depth) is none }
  claim sets_entry(old self, self, level, result, entry)

  id = @vacant.pop() else {
    @slots.push(Slot { serial: first_serial })
    u32.of(@slots.size - 1) else panic("a document has at most 2^32 entries")
  }

  if not @slots[id].versions.is_empty() { panic("only an unused slot is vacant") }
  while @loaded_serials.swap_remove(@next_serial) { @next_serial += 1 }
  @slots[id].serial = Serial.draw(@next_serial)
  @next_serial += 1
  @set(level, id, entry)
  id
}

// Replaces an entry, or removes it. The levels above still see it as it was.
pub fn Directory.set(edit self, level: Level, id: EntryId, take entry: Entry?) {
  claim sets_entry(old self, self, level, id, entry) and @serial(id) == (old self).serial(id)

  file(edit @changed_in, id, @folder_above(level, id), level.depth)
  previous = @slots[id].versions.discard(level.depth)
  version = Version { id, position: @slots[id].versions.count() }
  @forget(version, previous)
  if entry is some(placed) {
    @slots[placed.parent].children.get_or_insert(placed.name, []).push(version)
  }

  _ = @slots[id].versions.set(level.depth, entry)
  @note_change(level, id)
}

// Records where a stream's bytes now are. It's a quicker `set`, as the name stays the same.
pub fn Directory.set_tree(edit self, level: Level, id: EntryId, tree: Tree) {
  claim (old self).seen(id, level.depth) is some(entry)
    and sets_entry(old self, self, level, id, Entry { ..entry, contents: :stream(tree) })
  claim @serial(id) == (old self).serial(id)

  if edit @slots[id].versions.changed_at(level.depth) is some(entry) {
    entry.contents = :stream(tree)
    return
  }

  @set(level, id, Entry { ..@entry(level, id), contents: :stream(tree) })
}

// Gives a draft these entries as its parent has them.
pub fn Directory.restore(edit self, draft: Level, parent: Level, ids: [EntryId]) {
  proved require parent.depth == draft.depth - 1
  claim restores_entries(old self, self, ids, draft, parent)

  for done, id in ids {
    invariant restores_entries(old self, self, ids[..done], draft, parent)

    @set(draft, id, @entry(parent, id))
  }
}

// Gives a draft's versions of the entries to its parent, for a commit or an apply. Drafts inside it
// keep theirs.
pub fn Directory.hand_up(edit self, draft: Level, parent: Level) {
  proved require parent.depth == draft.depth - 1
  claim every id: EntryId {
    draft.owner == parent.owner or not @has_changed(draft.owner, id)
  }

  claim every id: EntryId {
    if (old self).has_changed(draft.owner, id) {
      hands_up_entry(old self, self, id, draft, parent)
    } else {
      leaves_entry(old self, self, id, draft.owner)
    }
  }

  changed = replace(edit @changed[draft.owner], Set())
  for id in changed {
    invariant every each: EntryId {
      draft.owner == parent.owner or not @has_changed(draft.owner, each)
    }

    // The entries that are done have been handed up, and the rest are as they were.
    invariant every each: EntryId {
      if changed.has(each) and not _rest.has(each) {
        hands_up_entry(old self, self, each, draft, parent)
      } else {
        leaves_entry(old self, self, each, draft.owner)
      }
    }

    @hand_up_entry(id, draft, parent)
  }
}

fn Directory.hand_up_entry(edit self, id: EntryId, draft: Level, parent: Level) {
  proved require parent.depth == draft.depth - 1
  claim hands_up_entry(old self, self, id, draft, parent)
  claim every other: EntryId { other == id or leaves_entry(old self, self, other, none) }
  claim @slots.size == old @slots.size
    and every at, slot in @slots { slot.serial == (old @slots)[at].serial }

  count = @slots[id].versions.count_through(draft.depth)
  folder = @folder_above(draft, id)
  file(edit @changed_in, id, @folder_above(parent, id), parent.depth)
  previous = @slots[id].versions.hand_up(draft.depth)
  unfile(edit @changed_in, id, folder, draft.depth)
  if previous is some(overwritten) {
    @forget(Version { id, position: count - 2 }, overwritten)
    for position in count - 2..@slots[id].versions.count() { @renumber(Version { id, position }) }
  }

  @note_change(parent, id)
}

// A version has moved to this position from the next, where its folder still lists it. The entry's
// earlier versions have been renumbered already.
fn Directory.renumber(edit self, version: Version) {
  claim changes_only_names(old self, self)

  depth = @depth_of(version)
  entry = @slots[version.id].versions.get(depth) else return
  folder = entry.parent
  name = @slots[folder].children.position(entry.name) else panic("each version is listed")

  // The entry's later versions aren't where they're listed yet, so their depths can't be asked for.
  at = @slots[folder].children.value_at(name).partition_point(other => {
    if other.id == version.id {
      other.position <= version.position
    } else {
      @depth_of(other) <= depth
    }
  })

  @slots[folder].children.value_at(name)[at] = version
}

// Throws away a draft's versions of the entries that it changed.
pub fn Directory.cancel(edit self, draft: Level) {
  proved require draft.depth > 0
  claim every id: EntryId {
    if (old self).has_changed(draft.owner, id) {
      discards_entry(old self, self, id, draft)
    } else {
      leaves_entry(old self, self, id, draft.owner)
    }
  }

  changed = replace(edit @changed[draft.owner], Set())
  for id in changed {
    invariant every each: EntryId {
      if changed.has(each) and not _rest.has(each) {
        discards_entry(old self, self, each, draft)
      } else {
        leaves_entry(old self, self, each, draft.owner)
      }
    }

    discarded = @slots[id].versions.discard(draft.depth)
    unfile(edit @changed_in, id, @folder_above(draft, id), draft.depth)
    @forget(Version { id, position: @slots[id].versions.count() }, discarded)
    if @slots[id].versions.is_empty() { @vacant.push(id) }
  }
}

fn Directory.note_change(edit self, level: Level, id: EntryId) {
  if @slots[id].versions.is_empty() {
    @changed[level.owner].swap_remove(id)
    @vacant.push(id)
  } else if level.owner != saved {
    @changed[level.owner].add(id)
  }
}

// Returns the folder that a level's change to an entry is filed under, if there is one.
fn Directory.folder_above(self, level: Level, id: EntryId) -> EntryId? {
  if level.depth > 1 { @slots[id].versions.get(level.depth - 1)?.parent } else { none }
}

fn file(edit changed_in: ChangedIn, id: EntryId, folder: EntryId?, depth: Size) {
  claim refiles(old changed_in, changed_in, id, folder, depth, true)

  if folder is some(above) { changed_in.get_or_insert((above, depth), Set()).add(id) }
}

fn unfile(edit changed_in: ChangedIn, id: EntryId, folder: EntryId?, depth: Size) {
  claim refiles(old changed_in, changed_in, id, folder, depth, false)

  key = (folder else return, depth)
  edit ids = changed_in[key]
  ids.swap_remove(id)
  if ids.is_empty() { changed_in.swap_remove(key) }
}

// A version of an entry is gone, so its folder forgets it, and its name too if no other has that.
fn Directory.forget(edit self, version: Version, entry: Entry?) {
  claim changes_only_names(old self, self)

  gone = entry else return
  edit children = @slots[gone.parent].children
  edit named = children[gone.name]
  named.remove(named.find_last(version) else panic("each version is listed in its folder"))
  if named.is_empty() { children.swap_remove(gone.name) }
}

// Claims are written in these terms.

// An entry, as the levels at this depth see it.
pub spec fn Directory.seen(self, id: EntryId, depth: Size) -> Entry? {
  if id < @slots.size { @slots[id].versions.get(depth) } else { none }
}

// The folder that's so many steps above an entry.
spec fn Directory.above(self, id: EntryId, depth: Size, steps: Int) -> EntryId {
  if steps <= 0 { id } else { @seen(@above(id, depth, steps - 1), depth)?.parent else top }
}

// Whether these are the names from `outer` down to an entry, or none if the level doesn't have it.
pub spec fn Directory.is_path(
  self,
  path: List<Text>?,
  id: EntryId,
  depth: Size,
  outer: EntryId,
) -> Bool {
  names = path else return @seen(id, depth) is none
  @seen(id, depth) is not none
    and @above(id, depth, names.size) == outer
    and every at, name in names {
      @is_step(name, @above(id, depth, names.size - 1 - at), depth, outer)
    }
}

spec fn Directory.is_step(self, name: Str, id: EntryId, depth: Size, outer: EntryId) -> Bool {
  id != outer and @seen(id, depth) is some(entry) and entry.name == name
}

// Whether the level has an entry, and looking up its name finds it.
pub spec fn Directory.is_found(self, id: EntryId, level: Level) -> Bool {
  entry = @seen(id, level.depth) else return false
  @find(level, entry.parent, entry.name) == id
}

spec fn Directory.folder_of(self, id: EntryId, depth: Size) -> EntryId? { @seen(id, depth)?.parent }

// Whether each of these entries is `outer`, or is in a folder that's among them.
spec fn Directory.are_under(self, ids: [EntryId], outer: EntryId, level: Level) -> Bool {
  every id in ids {
    id == outer or (@folder_of(id, level.depth) is some(folder) and ids.has(folder))
  }
}

// Whether a list has each entry that the parent finds in these folders, if the draft has changed
// it.
spec fn Directory.has_children_of(
  self,
  ids: [EntryId],
  folders: [EntryId],
  draft: Level,
  parent: Level,
) -> Bool {
  every id: EntryId {
    if @folder_of(id, parent.depth) is some(folder)
        and folders.has(folder)
        and @is_found(id, parent)
        and @has_version(id, draft.depth) {
      ids.has(id)
    }
  }
}

spec fn is_filed(changed_in: ChangedIn, id: EntryId, folder: EntryId, depth: Size) -> Bool {
  changed_in.get((folder, depth)) is some(ids) and ids.has(id)
}

// Whether the only change is that one entry is now filed in one place, or now isn't.
spec fn refiles(
  before: ChangedIn,
  after: ChangedIn,
  id: EntryId,
  folder: EntryId?,
  depth: Size,
  is_in: Bool,
) -> Bool {
  every each: EntryId {
    every above: EntryId {
      every at: Size {
        is_filed(after, each, above, at)
          == if each == id and above == folder and at == depth {
            is_in
          } else {
            is_filed(before, each, above, at)
          }
      }
    }
  }
}

// Whether a level at this depth has set or removed an entry.
pub spec fn Directory.has_version(self, id: EntryId, depth: Int) -> Bool {
  id < @slots.size and @slots[id].versions.has_layer(depth)
}

pub spec fn Directory.is_all_saved(self) -> Bool {
  every id: EntryId {
    every depth: Size { depth == 0 or not @has_version(id, depth) }
  }
}

// Whether an entry is on the list that a draft goes through to hand up or cancel its changes.
pub spec fn Directory.has_changed(self, draft: Owner, id: EntryId) -> Bool {
  draft < @changed.size and @changed[draft].has(id)
}

// Whether nothing has changed in the slots or the drafts' lists, apart from the index of names.
spec fn changes_only_names(before: Directory, after: Directory) -> Bool {
  identical(after.changed, before.changed)
    and after.slots.size == before.slots.size
    and every at, slot in after.slots {
      slot.serial == before.slots[at].serial and identical(slot.versions, before.slots[at].versions)
    }
}

// Whether the levels at this depth see the same entry as before, so that its handles still work.
pub spec fn keeps_entry(before: Directory, after: Directory, id: EntryId, depth: Size) -> Bool {
  after.seen(id, depth) == before.seen(id, depth)
    and (before.seen(id, depth) is none or after.serial(id) == before.serial(id))
}

// Whether the levels above this depth see all that they did, and nothing else.
pub spec fn keeps_above(before: Directory, after: Directory, depth: Int) -> Bool {
  every id: EntryId {
    every above: Size { above >= depth or keeps_entry(before, after, id, above) }
  }
}

// Whether the only change is that a level now sees this entry, and will hand it up or cancel it.
pub spec fn sets_entry(
  before: Directory,
  after: Directory,
  level: Level,
  id: EntryId,
  entry: Entry?,
) -> Bool {
  after.seen(id, level.depth) == entry
    and keeps_above(before, after, level.depth)
    and (every other: EntryId { other == id or leaves_entry(before, after, other, none) })
    and tracks_versions(before, after, id, level, none)
}

// Whether the only change is that a draft now sees these entries as its parent does.
spec fn restores_entries(
  before: Directory,
  after: Directory,
  ids: [EntryId],
  draft: Level,
  parent: Level,
) -> Bool {
  keeps_above(before, after, draft.depth) and every id: EntryId {
    if ids.has(id) {
      before.seen(id, parent.depth) is some(entry)
        and after.seen(id, draft.depth) == entry
        and tracks_versions(before, after, id, draft, none)
    } else {
      leaves_entry(before, after, id, none)
    }
  }
}

// Whether the parent now sees an entry as the draft did, and the draft's version is gone. Every
// other level sees it as before.
pub spec fn hands_up_entry(
  before: Directory,
  after: Directory,
  id: EntryId,
  draft: Level,
  parent: Level,
) -> Bool {
  id < after.slots.size
    and after.seen(id, parent.depth) == before.seen(id, draft.depth)
    and after.serial(id) == before.serial(id)
    and (every other: Size {
      other == parent.depth or keeps_entry(before, after, id, other)
    })
    and not after.has_version(id, draft.depth)
    and tracks_versions(before, after, id, parent, draft.owner)
}

// Whether the draft's version of an entry is gone, and the others are as they were.
pub spec fn discards_entry(before: Directory, after: Directory, id: EntryId, draft: Level) -> Bool {
  (every above: Size {
    above >= draft.depth or keeps_entry(before, after, id, above)
  })
    and (every depth: Size {
      after.has_version(id, depth) == (depth != draft.depth and before.has_version(id, depth))
    })
    and keeps_listed(before, after, id, draft.owner)
}

// Whether every level sees an entry as it did. Only the draft `emptied`, whose list is being
// handed up or canceled, may have stopped listing it.
pub spec fn leaves_entry(
  before: Directory,
  after: Directory,
  id: EntryId,
  emptied: Owner?,
) -> Bool {
  (every depth: Size {
    keeps_entry(before, after, id, depth)
      and after.has_version(id, depth) == before.has_version(id, depth)
  }) and keeps_listed(before, after, id, emptied)
}

// Whether an entry's only new version is this level's, and each version is still on a list.
spec fn tracks_versions(
  before: Directory,
  after: Directory,
  id: EntryId,
  level: Level,
  emptied: Owner?,
) -> Bool {
  every depth: Size {
    if after.has_version(id, depth) {
      keeps_listed(before, after, id, emptied)
        and (before.has_version(id, depth)
          or (depth == level.depth
            and (level.owner == saved or after.has_changed(level.owner, id))))
    }
  }
}

// Whether the drafts that had an entry on their lists still do, apart from `emptied`.
spec fn keeps_listed(before: Directory, after: Directory, id: EntryId, emptied: Owner?) -> Bool {
  every draft: Owner {
    if draft != emptied and before.has_changed(draft, id) { after.has_changed(draft, id) }
  }
}
