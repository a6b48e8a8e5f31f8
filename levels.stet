// The drafts that are open, and which folders each level has handed to the drafts inside it.
import ./directory { Directory, EntryId, Level, top }
import ./ledger { Owner, saved }

type OpenLevel {
  serial: Int,  // An owner's number is reused, but a serial never is.
  depth: Size,
  parent: Owner,
  root: EntryId,
  inner: Map<EntryId, Owner> = Map(),  // The drafts directly inside this level, by their folders.

  // For those folders and the ones above them, how many of those drafts are at or under each.
  drafts_under: Map<EntryId, Int> = Map(),
}

pub type Levels { levels: List<OpenLevel?>, vacant: List<Owner>, next_serial: Int }

// Whether a level may change an entry.
pub type Access = allowed | in_inner_draft | outside

pub fn Levels.new() -> Levels {
  document = OpenLevel { serial: 0, depth: 0, parent: saved, root: top }
  Levels { levels: [document], vacant: [], next_serial: 1 }
}

// Returns none if that draft has been closed.
pub fn Levels.find(self, owner: Owner, serial: Int) -> Level? {
  level = try (try @levels.get(owner))
  if level.serial == serial { Level { owner, depth: level.depth } } else { none }
}

pub fn Levels.serial(self, level: Level) -> Int { @state(level.owner).serial }

pub fn Levels.parent(self, draft: Level) -> Level {
  Level { owner: @state(draft.owner).parent, depth: draft.depth - 1 }
}

pub fn Levels.has_inner_drafts(self, level: Level) -> Bool {
  not @state(level.owner).inner.is_empty()
}

// Whether one of the level's inner drafts is of this entry, or of a folder under it.
pub fn Levels.has_draft_under(self, level: Level, id: EntryId) -> Bool {
  @state(level.owner).drafts_under.has(id)
}

// An entry can only be outside the level's folder if its handle came from another document.
pub fn Levels.access(self, entries: Directory, level: Level, id: EntryId) -> Access {
  state = @state(level.owner)
  var at = id
  loop {
    if state.inner.has(at) { return :in_inner_draft }
    if at == state.root { return :allowed }

    // What a level has changed is inside its folder, so this usually ends the walk at once.
    if state.inner.is_empty() and entries.changed_by(level.owner).has(at) { return :allowed }
    if at == top { return :outside }
    at = entries.entry(level, at).parent
  }
}

pub fn Levels.has_vacancy(self) -> Bool { not @vacant.is_empty() }

pub fn Levels.add_owner(edit self, owner: Owner) {
  require owner == @levels.size

  @levels.push(none)
  @vacant.push(owner)
}

pub fn Levels.open(edit self, entries: Directory, parent: Level, folder: EntryId) -> Level {
  require @has_vacancy()

  owner = @vacant.remove(@vacant.size - 1)
  depth = parent.depth + 1
  @levels[owner] = OpenLevel { serial: @next_serial, depth, parent: parent.owner, root: folder }
  @next_serial += 1
  @state(parent.owner).inner[folder] = owner
  @count_draft(entries, parent, folder, 1)
  Level { owner, depth }
}

// Closes a draft and all the drafts inside it. Returns them, with each one before its parent.
pub fn Levels.close(edit self, entries: Directory, draft: Level) -> List<Level> {
  parent = @parent(draft)
  folder = @state(draft.owner).root
  @state(parent.owner).inner.swap_remove(folder)
  @count_draft(entries, parent, folder, -1)

  var closed: List<Level> = [draft], done = 0
  while done < closed.size {
    level = closed[done]
    for _, owner in @state(level.owner).inner {
      closed.push(Level { owner, depth: level.depth + 1 })
    }

    @levels[level.owner] = none
    @vacant.push(level.owner)
    done += 1
  }

  closed.reverse()
  closed
}

fn Levels.count_draft(edit self, entries: Directory, level: Level, folder: EntryId, change: Int) {
  edit state = @state(level.owner)
  var at = folder
  loop {
    edit count = state.drafts_under.get_or_insert(at, 0)
    count += change
    if count == 0 { state.drafts_under.swap_remove(at) }
    if at == state.root { return }
    at = entries.entry(level, at).parent
  }
}

fn Levels.state(self, owner: Owner) -> edit OpenLevel {
  @levels[owner] else panic("the level is open")
}

// Claims are written in these terms.

pub spec fn Levels.is_open(self, owner: Owner) -> Bool {
  owner < @levels.size and @levels[owner] is not none
}

pub spec fn Levels.serial_of(self, owner: Owner) -> Int {
  if @levels.get(owner) is some(some(level)) { level.serial } else { -1 }
}
