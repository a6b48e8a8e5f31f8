const outer = Level { owner: 1, depth: 1 }
const inner = Level { owner: 2, depth: 2 }

fn with_two_drafts() -> Directory {
  var directory = Directory.new()
  directory.add_owner()
  directory.add_owner()
  directory
}

fn folder(name: Str) -> Entry { Entry { parent: top, name, contents: :folder } }

fn Directory.holds_nothing(self) -> Bool {
  @slots.vacant.size == @slots.list.size - 1
    and @slots.list.all(slot => slot.children.is_empty())
    and @changes.by_draft.all(ids => ids.is_empty())
    and @changes.by_folder.is_empty()
}

test "one name can stand for a different entry at each level" {
  var directory = with_two_drafts()
  first = directory.add(outer, folder("Advent"))
  directory.set(inner, first, none)
  second = directory.add(inner, folder("Advent"))
  expect directory.find(saved_level, top, "Advent") is none
  expect directory.children(outer, top) == [first] and directory.children(inner, top) == [second]

  directory.hand_up(inner, outer)
  expect directory.children(outer, top) == [second] and directory.slots.vacant == [first]
  directory.cancel(outer)
  expect directory.holds_nothing()
}

test "a name passes from one entry to another, whichever of them is handed up first" {
  var directory = with_two_drafts()
  first = directory.add(outer, folder("Advent"))
  second = directory.add(outer, folder("Lent"))
  directory.set(inner, each(first, second), folder("Easter"))
  directory.set(inner, first, folder("Christmas"))
  directory.set(inner, second, folder("Advent"))
  directory.hand_up(inner, outer)
  expect directory.find(outer, top, "Advent") == second
  expect directory.find(outer, top, "Christmas") == first
    and directory.children(outer, top).size == 2

  directory.cancel(outer)
  expect directory.holds_nothing()
}

test "a draft's version is handed up from under an inner draft's, which keeps its name" {
  var directory = with_two_drafts()
  id = directory.add(saved_level, folder("Advent"))
  (outer_name, inner_name) = (each("Advent", "Lent"), each("Advent", "Lent", "Easter"))
  directory.set(outer, id, folder(outer_name))
  directory.set(inner, id, folder(inner_name))
  directory.hand_up(outer, saved_level)
  for level in [saved_level, outer, inner] {
    name = if level == inner { inner_name } else { outer_name }
    expect directory.find(level, top, name) == id and directory.children(level, top) == [id]
  }

  directory.cancel(inner)
  directory.set(saved_level, id, none)
  expect directory.holds_nothing()
}

test "a stream's new tree reaches the parent only when it's handed up" {
  var directory = with_two_drafts()
  id = directory.add(outer, Entry { parent: top, name: "words", contents: :stream(Tree {}) })
  for size in [1, 2] { directory.set_tree(inner, id, Tree { size }) }
  expect directory.entry(outer, id).contents == :stream(Tree {})
  directory.hand_up(inner, outer)
  expect directory.entry(outer, id).contents == :stream(Tree { size: 2 })
}

test "a slot is reused, with a new serial, once no level has its entry" {
  var directory = with_two_drafts()
  id = directory.add(outer, folder("Advent"))
  directory.hand_up(outer, saved_level)
  directory.set(outer, id, folder("Lent"))
  directory.set(outer, id, none)
  expect directory.slots.vacant.is_empty() and directory.find(saved_level, top, "Advent") == id

  directory.hand_up(outer, saved_level)
  expect directory.holds_nothing()
  expect directory.add(outer, folder("Advent")) == id and directory.serial(id).number == 2
}

const names: List<Text> = ["", "a", "A", "w".repeat(88)]

type Name = Int where 0 <= it < 4
type Step = open | commit | apply(u8) | cancel | add(Name) | rename(Name, Name) | remove(Name)

fn level_at(depth: Size) -> Level { Level { owner: u32(depth), depth } }

test "a folder lists just the names that some level has, and each finds its own" (
  steps: List<Step>,
) {
  var directory = Directory.new(), copies: List<Map<Text, EntryId>> = [Map()]
  for step in steps {
    level = level_at(copies.size - 1)
    var held = copy copies[level.depth]
    match step {
      :open => {
        directory.add_owner()
        copies.push(held)
      }
      :commit => if level.depth > 0 {
        directory.hand_up(level, level_at(level.depth - 1))
        copies.remove(level.depth - 1)
      }
      :apply(pick) => if level.depth > 0 {
        applied = 1 + Int(pick) % level.depth
        directory.hand_up(level_at(applied), level_at(applied - 1))
        copies[applied - 1] = copies[applied]
      }
      :cancel => if level.depth > 0 {
        directory.cancel(level)
        copies.pop()
      }
      :add(name) => if not held.has(names[name]) {
        copies[level.depth][names[name]] = directory.add(level, folder(names[name]))
      }
      :rename(from, to) => if not held.has(names[to])
          and held.swap_remove(names[from]) is some(id) {
        directory.set(level, id, folder(names[to]))
        held[names[to]] = id
        copies[level.depth] = held
      }
      :remove(name) => if copies[level.depth].swap_remove(names[name]) is some(id) {
        directory.set(level, id, none)
      }
    }

    // An inner draft's changes to its parent's entries are filed, and nothing is left afterward.
    var filed: FolderIndex = Map()
    for depth in 2..copies.size {
      ids = directory.changes.by_draft[depth].filter(id => copies[depth - 1].values().has(id))
      if not ids.is_empty() { filed[(top, depth)] = ids }
    }

    expect directory.changes.by_folder == filed
    for name in names {
      for depth, each in copies {
        expect directory.find(level_at(depth), top, name) == each.get(name)
      }

      wanted = Set.of(copies.filter_map(each => each.get(name)))
      named = directory.slots.list[top].children.get(name) else []
      expect Set.of(named.map(version => version.id)) == wanted
      expect directory.slots.list[top].children.has(name) == not wanted.is_empty()

      // No version is listed twice, or once it's gone.
      depths = named.map(version => directory.slots.depth_of(version))
      expect depths.is_sorted() and Set.of(depths).size == depths.size
    }
  }
}
