// The drafts that are open, and which folders each level has handed to the drafts inside it.
import ./directory { Directory, EntryId, Level, top }
import ./ledger { Owner, saved }
import ./serial { Serial, first_serial }

part proofs/levels

type OpenLevel {
  serial: Serial,  // An owner's number is reused, but a serial never is.
  depth: Size,
  parent: Owner,
  root: EntryId,
  inner: Map<EntryId, Owner> = Map(),  // The drafts directly inside this level, by their folders.

  // For those folders and the ones above them, how many of those drafts are at or under each.
  drafts_under: Map<EntryId, Int> = Map(),

  // The serials of the entries whose removal this draft has applied. A level above may restore
  // them, but only outside this draft's folder, where its handles mustn't follow.
  lost: Map<EntryId, Serial> = Map(),
}

pub type Levels { levels: List<OpenLevel?>, vacant: List<Owner>, next_serial: u64 }
  claim @is_open(saved) and @depth_of(saved) == 0 and @serial_of(saved) == first_serial
  claim @levels.size <= 1 << 32
  claim every owner: Owner { @serial_of(owner).number < @next_serial }

  // An open draft's parent is open, and lists it.
  claim every owner: Owner {
    if owner != saved and @level(owner) is some(draft) {
      @level(draft.parent) is some(parent)
        and draft.depth == parent.depth + 1
        and parent.inner.get(draft.root) == owner
    }
  }

  // A level lists no other drafts.
  claim every owner: Owner {
    if @level(owner) is some(level) {
      every folder, inner in level.inner {
        inner != saved
          and @level(inner) is some(draft)
          and draft.parent == owner
          and draft.root == folder
      }
    }
  }

  // No number is given to two drafts at once.
  claim every owner in @vacant { owner < @levels.size and not @is_open(owner) }
  claim every j in 0..@vacant.size {
    every i in 0..j { @vacant[i] != @vacant[j] }
  }

  // A draft that has been closed never opens again.
  claim every pub method { revives_none(old self, self) }

// Whether a level may change an entry. drafts_handles.stet says how a handle could lead to one
// that's outside the level's folder.
pub type Access = allowed | in_inner_draft | outside

pub fn Levels.new() -> Levels {
  document = OpenLevel { serial: first_serial, depth: 0, parent: saved, root: top }
  Levels { levels: [document], vacant: [], next_serial: 1 }
}

// Returns none if that draft has been closed.
pub fn Levels.find(self, owner: Owner, serial: Serial) -> Level? {
  level = try (try @levels.get(owner))
  if level.serial == serial { Level { owner, depth: level.depth } } else { none }
}

pub fn Levels.serial(self, level: Level) -> Serial { @state(level.owner).serial }

// Returns the folder that the level is a draft of.
pub fn Levels.root(self, level: Level) -> EntryId { @state(level.owner).root }

pub fn Levels.parent(self, draft: Level) -> Level {
  Level { owner: @state(draft.owner).parent, depth: draft.depth - 1 }
}

pub fn Levels.has_inner_drafts(self, level: Level) -> Bool {
  claim result == @has_drafts_in(level.owner)
  claim every owner: Owner {
    result or owner == level.owner or not @is_within(owner, level.owner)
  } by {
    is_within_an_inner_draft(self, owner, level.owner)
  }

  not @state(level.owner).inner.is_empty()
}

// Whether one of the level's inner drafts is of this entry, or of a folder under it.
pub fn Levels.has_draft_under(self, level: Level, id: EntryId) -> Bool {
  @state(level.owner).drafts_under.has(id)
}

pub fn Levels.access(self, entries: Directory, level: Level, id: EntryId) -> Access {
  claim if result is :allowed { not @has_draft_of(level.owner, id) }

  state = @state(level.owner)
  var at = id
  loop {
    if state.inner.has(at) { return :in_inner_draft }
    if at == state.root { return :allowed }

    // What a level has changed is inside its folder, so this usually ends the walk at once.
    if state.inner.is_empty() and entries.changed_by(level.owner).has(at) { return :allowed }
    if at == top { return :outside }
    at = entries.entry(level, at).parent
  }
}

pub fn Levels.has_lost(self, level: Level, id: EntryId, serial: Serial) -> Bool {
  @state(level.owner).lost.get(id) == serial
}

// Records the entries that a draft has removed. The draft has to hand them up next.
pub fn Levels.lose_removed(edit self, entries: Directory, draft: Level) {
  claim changes_only_losses(old self, self, draft.owner)
  claim every id: EntryId {
    entries.seen(id, draft.depth) is none
      or @lost_serial(draft.owner, id) == (old self).lost_serial(draft.owner, id)
  }

  edit state = @levels[draft.owner] else panic("the level is open")
  for id in entries.changed_by(draft.owner) {
    if entries.get(draft, id) is none { state.lost[id] = entries.serial(id) }
  }
}

pub fn Levels.has_vacancy(self) -> Bool { not @vacant.is_empty() }

pub fn Levels.add_owner(edit self, owner: Owner) {
  require owner == @levels.size
  claim every each: Owner { keeps_level(old self, self, each) }

  @levels.push(none)
  @vacant.push(owner)
}

pub fn Levels.open(edit self, entries: Directory, parent: Level, folder: EntryId) -> Level {
  require @has_vacancy()
  proved require @has(parent) and not @has_draft_of(parent.owner, folder)
  claim not (old self).is_open(result.owner) and @has(result) and result.depth == parent.depth + 1
  claim @parent_of(result.owner) == parent.owner
  claim every other: Owner { other == result.owner or keeps_level(old self, self, other) }

  owner = @vacant.remove(@vacant.size - 1)
  depth = parent.depth + 1
  serial = Serial.draw(@next_serial)
  @levels[owner] = OpenLevel { serial, depth, parent: parent.owner, root: folder }
  @next_serial += 1
  edit above = @levels[parent.owner] else panic("the level is open")
  above.inner[folder] = owner
  count_draft(edit above.drafts_under, entries, parent, above.root, folder, 1)
  Level { owner, depth }
}

// Closes a draft and all the drafts inside it. Returns them, with each one before its parent.
pub fn Levels.close(edit self, entries: Directory, draft: Level) -> List<Level> {
  proved require @has(draft) and draft.owner != saved
  claim (old self).lists_all_within(result, draft)
  claim every owner: Owner {
    if (old self).is_within(owner, draft.owner) {
      not @is_open(owner)
    } else {
      keeps_level(old self, self, owner)
    }
  }

  var closed = @all_within(draft)
  parent = @parent(draft)
  folder = @state(draft.owner).root
  edit above = @levels[parent.owner] else panic("the level is open")
  above.inner.swap_remove(folder)
  count_draft(edit above.drafts_under, entries, parent, above.root, folder, -1)
  spec detached = @levels
  for done, level in closed {
    invariant @vacant == old @vacant + closed[..done].map(each => each.owner)
    invariant every i in 0..done { @levels[closed[i].owner] is none }
    invariant every owner: Owner {
      if owner < @levels.size and not (old self).is_within(owner, draft.owner) {
        identical(@levels[owner], detached[owner])
      }
    }

    @levels[level.owner] = none
    @vacant.push(level.owner)
  }

  closed.reverse()
  closed
}

// Returns a draft and all the drafts inside it, with each one after its parent.
fn Levels.all_within(self, draft: Level) -> List<Level> {
  proved require @has(draft) and draft.owner != saved
  claim @lists_all_within(result, draft)
  claim has_no_repeats(result)

  var found: List<Level> = [draft], done = 0
  while done < found.size {
    invariant done <= found.size and found.size > 0 and found[0] == draft and has_no_repeats(found)
    invariant every level in found { @has(level) and @is_within(level.owner, draft.owner) }
    invariant every owner: Owner {
      if @is_open(owner) and owner != saved and owner != draft.owner {
        lists(found, owner) == lists(found[..done], @parent_of(owner))
      }
    }

    level = found[done]
    found.append(@inner_drafts(level))
    done += 1
  }

  prove every owner: Owner {
    if @is_within(owner, draft.owner) { lists(found, owner) }
  } by {
    found_by_way_of_parents(self, found, draft.owner, owner)
  }

  found
}

fn Levels.inner_drafts(self, level: Level) -> List<Level> {
  proved require @has(level)
  claim every draft in result { @has(draft) }
  claim every owner: Owner {
    lists(result, owner)
      == (@is_open(owner) and owner != saved and @parent_of(owner) == level.owner)
  }

  claim has_no_repeats(result)

  @state(level.owner).inner.map((_, owner) => Level { owner, depth: level.depth + 1 })
}

// Changes the count of each folder from this one up to the level's root.
fn count_draft(
  edit counts: Map<EntryId, Int>,
  entries: Directory,
  level: Level,
  root: EntryId,
  folder: EntryId,
  change: Int,
) {
  var at = folder
  loop {
    edit count = counts.get_or_insert(at, 0)
    count += change
    if count == 0 { counts.swap_remove(at) }
    if at == root { return }
    at = entries.entry(level, at).parent
  }
}

fn Levels.state(self, owner: Owner) -> read OpenLevel {
  @levels[owner] else panic("the level is open")
}

// Claims are written in these terms.

spec fn Levels.level(self, owner: Owner) -> OpenLevel? {
  if owner < @levels.size { @levels[owner] } else { none }
}

pub spec fn Levels.is_open(self, owner: Owner) -> Bool { @level(owner) is not none }

pub spec fn Levels.serial_of(self, owner: Owner) -> Serial {
  @level(owner)?.serial else first_serial
}

pub spec fn Levels.depth_of(self, owner: Owner) -> Int { @level(owner)?.depth else 0 }
pub spec fn Levels.parent_of(self, owner: Owner) -> Owner { @level(owner)?.parent else saved }
pub spec fn Levels.root_of(self, owner: Owner) -> EntryId { @level(owner)?.root else top }

pub spec fn Levels.lost_serial(self, owner: Owner, id: EntryId) -> Serial? {
  (try @level(owner)).lost.get(id)
}

pub spec fn Levels.has(self, level: Level) -> Bool {
  @is_open(level.owner) and @depth_of(level.owner) == level.depth
}

pub spec fn Levels.has_draft_of(self, owner: Owner, folder: EntryId) -> Bool {
  @level(owner) is some(level) and level.inner.has(folder)
}

pub spec fn Levels.has_drafts_in(self, parent: Owner) -> Bool {
  any owner: Owner {
    owner != saved and @is_open(owner) and @parent_of(owner) == parent
  }
}

// Whether a level is open, and is this draft or is nested in it at any depth.
pub spec fn Levels.is_within(self, owner: Owner, draft: Owner) -> Bool {
  decreases @depth_of(owner)
  claim if result { @is_open(draft) and @depth_of(owner) >= @depth_of(draft) }

  @is_open(owner) and (owner == draft or (owner != saved and @is_within(@parent_of(owner), draft)))
}

// Whether a serial has been given out, and its draft closed.
pub spec fn Levels.has_expired(self, owner: Owner, serial: Serial) -> Bool {
  serial.number < @next_serial and not (@is_open(owner) and @serial_of(owner) == serial)
}

pub spec fn Levels.lists_all_within(self, list: [Level], draft: Level) -> Bool {
  (every level in list { @has(level) })
    and every owner: Owner { lists(list, owner) == @is_within(owner, draft.owner) }
}

pub spec fn lists(list: [Level], owner: Owner) -> Bool {
  any level in list { level.owner == owner }
}

spec fn has_no_repeats(list: [Level]) -> Bool {
  every j in 0..list.size {
    every i in 0..j { list[i].owner != list[j].owner }
  }
}

// Whether a level is the same as before, and has lost no more entries.
pub spec fn keeps_level(before: Levels, after: Levels, owner: Owner) -> Bool {
  is_same_level(before, after, owner)
    and identical(after.level(owner)?.lost, before.level(owner)?.lost)
}

// Whether a number stands for the same level as before, or still stands for none.
spec fn is_same_level(before: Levels, after: Levels, owner: Owner) -> Bool {
  after.is_open(owner) == before.is_open(owner)
    and after.serial_of(owner) == before.serial_of(owner)
    and after.depth_of(owner) == before.depth_of(owner)
    and after.parent_of(owner) == before.parent_of(owner)
}

// Whether nothing has changed but one draft's record of the entries that it has lost.
pub spec fn changes_only_losses(before: Levels, after: Levels, draft: Owner) -> Bool {
  identical(after, Levels { ..before, levels: after.levels })
    and after.levels.size == before.levels.size
    and every owner: Owner {
      if owner == draft and before.level(owner) is some(was) {
        after.level(owner) is some(now) and identical(now, OpenLevel { ..was, lost: now.lost })
      } else {
        identical(after.level(owner), before.level(owner))
      }
    }
}

// Whether each level that wasn't open before has a serial that had never been given out.
pub spec fn revives_none(before: Levels, after: Levels) -> Bool {
  after.next_serial >= before.next_serial and every owner: Owner {
    is_same_level(before, after, owner)
      or not after.is_open(owner)
      or after.serial_of(owner).number >= before.next_serial
  }
}
