// Each level's version of every entry, and the index that finds them by name.
//
// Only `set`, `discard` and `hand_up` add or remove a version. Each of them brings the index up to
// date, and frees the entry's slot once no level has a version of it.
part of directory

// An entry's id is the position of its slot.
type Slots { list: List<Slot>, vacant: List<EntryId> = [] }

type Slot {
  serial: Serial,  // A slot is reused, but a serial never is.
  versions: Layers<Entry> = Layers.new(),

  // For each name in this folder, the versions that have that name. The deepest is last.
  children: Map<Text, List<Version>> = Map(),
}

// One of an entry's versions, by its position among the entry's layers. Unlike its depth, that
// stays the same when it's handed up, unless that overwrites one of the entry's other versions.
data Version { id: EntryId, position: Size }

// Starts with just the top folder, which no folder lists.
fn Slots.new() -> Slots {
  var slot = Slot { serial: first_serial }
  _ = slot.versions.set(0, Entry { parent: top, name: "", contents: :folder })
  Slots { list: [slot] }
}

fn Slots.count_used(self) -> Size { @list.size - @vacant.size }

fn Slots.is_unused(self, id: EntryId) -> Bool { @list[id].versions.is_empty() }

fn Slots.serial(self, id: EntryId) -> Serial { @list[id].serial }

fn Slots.has(self, id: EntryId, serial: Serial) -> Bool { @list.get(id)?.serial == serial }

fn Slots.get(self, id: EntryId, depth: Size) -> read Entry? { @list[id].versions.get(depth) }

// Returns the entry to change in place, if its deepest version is at this depth. The index isn't
// told, so its name and its folder have to stay the same.
fn Slots.changed_at(self, id: EntryId, depth: Size) -> edit Entry? {
  @list[id].versions.changed_at(depth)
}

// Whether any level has something in this folder.
fn Slots.has_names_in(self, folder: EntryId) -> Bool { not @list[folder].children.is_empty() }

fn Slots.find(self, folder: EntryId, name: Str, depth: Size) -> EntryId? {
  // Only the last entry that was given the name can have it, and it may have left since.
  named = try @list[folder].children.get(name)
  id = (try named.get(named.partition_point(version => @depth_of(version) <= depth) - 1)).id
  entry = try @get(id, depth)
  if entry.parent == folder and entry.name == name { id } else { none }
}

// This looks at every name that the folder has at any level.
fn Slots.children(self, folder: EntryId, depth: Size) -> List<EntryId> {
  @list[folder].children.filter_map((name, _) => @find(folder, name, depth))
}

// Returns an unused slot, which now has this serial. It has to be given a version next.
fn Slots.allocate(edit self, serial: Serial) -> EntryId {
  id = @vacant.pop() else {
    @list.push(Slot { serial })
    u32.of(@list.size - 1) else panic("a document has at most 2^32 entries")
  }

  if not @is_unused(id) { panic("only an unused slot is vacant") }
  @list[id].serial = serial
  id
}

// Replaces a level's version of an entry. No deeper level may have one.
fn Slots.set(edit self, id: EntryId, depth: Size, take entry: Entry?) {
  claim changes_only_entry(old self, self, id)
  claim every level: Size {
    @seen(id, level) == if level < depth { (old self).seen(id, level) } else { old entry }
  }

  claim every level: Size {
    level == depth or @has_version(id, level) == (old self).has_version(id, level)
  }

  @drop_version(id, depth)
  if entry is some(placed) { @list_name(@next_version(id), placed) }
  _ = @list[id].versions.set(depth, entry)
  @free_if_unused(id)
}

// Throws away a level's version of an entry. No deeper level may have one.
fn Slots.discard(edit self, id: EntryId, depth: Size) {
  @drop_version(id, depth)
  @free_if_unused(id)
}

// Makes a draft's version of an entry its parent's. Deeper levels keep theirs.
fn Slots.hand_up(edit self, id: EntryId, depth: Size) {
  claim changes_only_entry(old self, self, id)
  claim every level: Size {
    @seen(id, level) == (old self).seen(id, if level == depth - 1 { depth } else { level })
  }

  claim every level: Size {
    if @has_version(id, level) {
      level == depth - 1 or (level != depth and (old self).has_version(id, level))
    }
  }

  if @list[id].versions.hand_up(depth) is some((gap, overwritten)) {
    // The parent's version is gone, so the draft's and each deeper one have moved down a place.
    @unlist_name(Version { id, position: gap }, overwritten)
    for position in gap..@list[id].versions.count() { @renumber(Version { id, position }) }
  }

  @free_if_unused(id)
}

fn Slots.drop_version(edit self, id: EntryId, depth: Size) {
  if @list[id].versions.discard(depth) is some(dropped) { @unlist_name(@next_version(id), dropped) }
}

fn Slots.free_if_unused(edit self, id: EntryId) {
  if @is_unused(id) { @vacant.push(id) }
}

// The place after an entry's last version, where one is about to be added or has just been dropped.
fn Slots.next_version(self, id: EntryId) -> Version {
  Version { id, position: @list[id].versions.count() }
}

fn Slots.depth_of(self, version: Version) -> Size {
  @list[version.id].versions.depth_at(version.position)
}

fn Slots.list_name(edit self, version: Version, entry: Entry) {
  claim changes_only_names(old self, self)

  @list[entry.parent].children.get_or_insert(entry.name, []).push(version)
}

// A version of an entry is gone, so its folder forgets it, and its name too if no other has that.
fn Slots.unlist_name(edit self, version: Version, entry: Entry) {
  claim changes_only_names(old self, self)

  edit children = @list[entry.parent].children
  edit named = children[entry.name]
  named.remove(named.find_last(version) else panic("each version is listed in its folder"))
  if named.is_empty() { children.swap_remove(entry.name) }
}

// A version has moved to this position from the next, where its folder still lists it. The entry's
// earlier versions have been renumbered already.
fn Slots.renumber(edit self, version: Version) {
  claim changes_only_names(old self, self)

  depth = @depth_of(version)
  entry = @get(version.id, depth) else return
  folder = entry.parent
  name = @list[folder].children.position(entry.name) else panic("each version is listed")

  // The entry's later versions aren't where they're listed yet, so their depths can't be asked for.
  at = @list[folder].children.value_at(name).partition_point(other => {
    if other.id == version.id {
      other.position <= version.position
    } else {
      @depth_of(other) <= depth
    }
  })

  @list[folder].children.value_at(name)[at] = version
}
