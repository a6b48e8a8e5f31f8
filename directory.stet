// The folders and streams of a document, as each level sees them.
//
// Callers keep drafts that aren't nested in each other to separate folders, and don't let a level
// change what an inner draft has open. So all the changes to one entry come from a single chain of
// nested drafts, and a depth is enough to choose among them.
import ./blocks { Tree }
import ./layers { Layers }
import ./ledger { Owner, saved }

pub type EntryId = u32

// The top folder has no name, and is its own parent.
pub const top: EntryId = 0

pub type Contents = folder | stream(Tree)
pub data Entry { parent: EntryId, name: Text, contents: Contents }

// The saved document, or an open draft.
pub data Level { owner: Owner, depth: Size }

const saved_level = Level { owner: saved, depth: 0 }

type Slot {
  serial: u64,  // A slot is reused, but a serial never is.
  versions: Layers<Entry> = Layers.new(),

  // For each name in this folder, the entries that have that name at some level.
  children: Map<Text, List<EntryId>> = Map(),
}

pub type Directory {
  slots: List<Slot>,
  vacant: List<EntryId>,
  next_serial: u64,
  loaded_serials: Set<u64> = Set(),  // The counter skips these, which can be any numbers at all.
  changed: List<Set<EntryId>>,       // For each draft, the entries that it has a version of.
}

pub fn Directory.new() -> Directory {
  var slot = Slot { serial: 0 }
  _ = slot.versions.set(0, Entry { parent: top, name: "", contents: :folder })
  Directory { slots: [slot], vacant: [], next_serial: 1, changed: [Set()] }
}

// Starts with saved entries and their serials, which get the ids from 1 up. Returns none unless
// they form one tree, in which only folders hold entries and no two in a folder have the same name.
pub fn Directory.of_saved(take loaded: List<(u64, Entry)>) -> Directory? {
  var directory = Directory.new()
  for (serial, _) in loaded {
    directory.slots.push(Slot { serial })
    directory.loaded_serials.add(serial)
  }

  for position, (_, entry) in take loaded {
    if directory.slots[entry.parent].children.has(entry.name) { return none }
    directory.set(saved_level, u32(position + 1), entry)
  }

  var waiting: List<EntryId> = [top], reached = 0
  while waiting.pop() is some(id) {
    reached += 1
    if directory.entry(saved_level, id).contents is :folder {
      waiting.append(directory.children(saved_level, id))
    }
  }

  if reached == directory.count() { directory } else { none }
}

pub fn Directory.add_owner(edit self) { @changed.push(Set()) }

// Counts the entries that at least one level has.
pub fn Directory.count(self) -> Size { @slots.size - @vacant.size }

pub fn Directory.serial(self, id: EntryId) -> u64 { @slots[id].serial }

// Whether the level sees an entry with this id and serial.
pub fn Directory.has(self, level: Level, id: EntryId, serial: u64) -> Bool {
  @slots.get(id)?.serial == serial and @get(level, id) is not none
}

pub fn Directory.changed_by(self, draft: Owner) -> read Set<EntryId> { @changed[draft] }

pub fn Directory.get(self, level: Level, id: EntryId) -> read Entry? {
  @slots[id].versions.get(level.depth)
}

// Returns an entry that the level is known to see.
pub fn Directory.entry(self, level: Level, id: EntryId) -> read Entry {
  @get(level, id) else panic("the entry was found at this level")
}

pub fn Directory.find(self, level: Level, folder: EntryId, name: Str) -> EntryId? {
  for id in reverse try @slots[folder].children.get(name) {
    if @get(level, id) is some(entry) and entry.is_at(folder, name) { return id }
  }

  none
}

// Returns what's in a folder, in no particular order.
pub fn Directory.children(self, level: Level, folder: EntryId) -> List<EntryId> {
  @slots[folder].children.filter_map((name, _) => @find(level, folder, name))
}

// Whether an entry is `outer` itself, or anywhere inside it.
pub fn Directory.is_within(self, level: Level, id: EntryId, outer: EntryId) -> Bool {
  if @slots[outer].children.is_empty() { return id == outer }
  var at = id
  while at != outer and at != top { at = @entry(level, at).parent }
  at == outer
}

fn Entry.is_at(self, folder: EntryId, name: Str) -> Bool { @parent == folder and @name == name }

pub fn Directory.add(edit self, level: Level, take entry: Entry) -> EntryId {
  id = @vacant.pop() else {
    @slots.push(Slot { serial: 0 })
    u32.of(@slots.size - 1) else panic("a document has at most 2^32 entries")
  }

  while @loaded_serials.swap_remove(@next_serial) { @next_serial += 1 }
  @slots[id].serial = @next_serial
  @next_serial += 1
  @set(level, id, entry)
  id
}

// Replaces an entry, or removes it. The levels above still see it as it was.
pub fn Directory.set(edit self, level: Level, id: EntryId, take entry: Entry?) {
  if entry is some(placed) {
    @slots[placed.parent].children.get_or_insert(placed.name, []).push_unique(id)
  }

  @forget(id, @slots[id].versions.set(level.depth, entry))
  @note_change(level, id)
}

// Records where a stream's bytes now are. It's a quicker `set`, as the name stays the same.
pub fn Directory.set_tree(edit self, level: Level, id: EntryId, tree: Tree) {
  if edit @slots[id].versions.changed_at(level.depth) is some(entry) {
    entry.contents = :stream(tree)
    return
  }

  entry = Entry { ..@entry(level, id), contents: :stream(tree) }
  _ = @slots[id].versions.set(level.depth, entry)
  @note_change(level, id)
}

pub fn Directory.commit(edit self, draft: Level, parent: Level) {
  for id in replace(edit @changed[draft.owner], Set()) {
    @forget(id, @slots[id].versions.fold(draft.depth))
    @note_change(parent, id)
  }
}

pub fn Directory.cancel(edit self, draft: Level) {
  for id in replace(edit @changed[draft.owner], Set()) {
    @forget(id, @slots[id].versions.discard(draft.depth))
    if @slots[id].versions.is_empty() { @vacant.push(id) }
  }
}

fn Directory.note_change(edit self, level: Level, id: EntryId) {
  if @slots[id].versions.is_empty() {
    @changed[level.owner].swap_remove(id)
    @vacant.push(id)
  } else if level.owner != saved {
    @changed[level.owner].add(id)
  }
}

// A version of an entry is gone, so its folder forgets that name unless another version has it.
fn Directory.forget(edit self, id: EntryId, version: Entry?) {
  gone = version else return
  if @slots[id].versions.any(entry => entry.is_at(gone.parent, gone.name)) { return }
  edit children = @slots[gone.parent].children
  edit ids = children[gone.name]
  ids.remove(ids.find_last(id) else panic("each version is listed in its folder"))
  if ids.is_empty() { children.swap_remove(gone.name) }
}
