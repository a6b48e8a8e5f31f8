// Plays random editing sessions on a Document and on the model, side by side.
import random
import ../drafts { Document, Draft, Folder, Problem, Stream }
import ./model { Model, Place }

// Every handle is kept, and is tried again after each step, even once it should have stopped
// working.
pub data Session {
  document: Document,
  model: Model,
  drafts: Map<Int, Draft>,  // The keys are the model's levels.
  folders: Map<Place, Folder>,
  streams: Map<Place, Stream>,
  rng: random.Rng,
}

// The second is the longest name that fits in a saved record, and the third is a byte longer.
const names: List<Text> = ["music", "w".repeat(87), "é".repeat(44)]

// With sectors of 32 bytes, the streams here are trees of up to four levels.
pub fn Session.new(seed: u64) -> Session {
  document = Document.new(32)
  folders = Map.of_pairs([(Place { level: 0, node: 0 }, document.root())])
  Session {
    document,
    model: Model.new(),
    drafts: Map(),
    folders,
    streams: Map(),
    rng: random.new(seed),
  }
}

// Goes on with a document that's loaded from the saved bytes, as after a restart.
pub fn Session.reload(edit self) {
  @document = Document.load(@document.saved_bytes())
  for edit level in @model.levels[1..] { level.is_open = false }
  @drafts.clear()
  @streams.clear()
  @folders = Map.of_pairs([(Place { level: 0, node: 0 }, @document.root())])
  @collect_handles()
}

fn refusal(action: fn() fails Problem) -> Problem? {
  action() catch problem { return problem }
  none
}

// Takes one step in both, and expects the same answer. Returns why it was refused, if it was.
pub fn Session.step(edit self) -> Problem? {
  name = names[@rng.below(names.size)]
  place = @pick(@folders.keys())
  folder = @folders[place]
  (got, wanted) = match @rng.below(28) {
    _ if not @has_drafts() => @open_draft(place)
    0..=2 => (
      refusal(() => { _ = @document.create_folder(folder, name) }),
      refusal(() => @model.create(place, name, none)),
    )
    3..=5 => (
      refusal(() => { _ = @document.create_stream(folder, name) }),
      refusal(() => @model.create(place, name, List<u8>())),
    )
    6 => (refusal(() => @document.remove(folder, name)), refusal(() => @model.remove(place, name)))
    7..=8 => @open_draft(place)
    9..=12 => @close_draft()
    13..=16 => @move(place, name)
    else => @change_stream()
  }

  expect got == wanted
  @collect_handles()
  got
}

fn Session.has_drafts(self) -> Bool { @model.levels[1..].any(level => level.is_open) }

// Usually picks a place that can be changed, so that most steps do something.
fn Session.pick(edit self, places: [Place]) -> Place {
  live = places.filter(place => refusal(() => @model.check_changeable(place)) is none)
  if live.is_empty() or @rng.below(8) == 0 { return places[@rng.below(places.size)] }
  live[@rng.below(live.size)]
}

fn Session.open_draft(edit self, chosen: Place) -> (Problem?, Problem?) {
  // Drafts of the saved document's folders would be rare without this.
  in_document = @model.levels[0].nodes.filter((_, node) => node.bytes is none).keys()
  place = if @has_drafts() and @rng.below(4) > 0 {
    chosen
  } else {
    Place { level: 0, node: in_document[@rng.below(in_document.size)] }
  }

  level = @model.levels.size
  got = refusal(() => {
    draft = @document.open_draft(@folders[place])
    @drafts[level] = draft
    @folders[Place { ..place, level }] = draft.root
  })

  (got, refusal(() => @model.open_draft(place)))
}

fn Session.close_draft(edit self) -> (Problem?, Problem?) {
  if @drafts.is_empty() { return (none, none) }
  level =
    @pick(@drafts.map((each, _) => Place { level: each, node: @model.levels[each].root })).level
  draft = @drafts[level]
  if @rng.below(5) == 0 {
    (refusal(() => @document.cancel(draft)), refusal(() => @model.cancel(level)))
  } else {
    (refusal(() => @document.commit(draft)), refusal(() => @model.commit(level)))
  }
}

fn Session.move(edit self, from: Place, name: Str) -> (Problem?, Problem?) {
  to = @pick(@folders.keys())
  new_name = names[@rng.below(names.size)]
  got = refusal(() => @document.move(@folders[from], name, @folders[to], new_name))
  (got, refusal(() => @model.move(from, name, to, new_name)))
}

fn Session.change_stream(edit self) -> (Problem?, Problem?) {
  if @streams.is_empty() { return (none, none) }
  place = @pick(@streams.keys())
  stream = @streams[place]
  at = @rng.below([40, 300, 2200][@rng.below(3)])
  if @rng.below(4) == 0 {
    wanted = refusal(() => @model.edit_bytes(place, (edit bytes) => {
      bytes.truncate(at)
      bytes.grow_to(at, 0)
    }))

    return (refusal(() => @document.resize(stream, at)), wanted)
  }

  first = @rng.below(256)
  data = List.filled_by(@rng.below(100), i => u8.wrap(first + i))
  wanted = refusal(() => @model.edit_bytes(place, (edit bytes) => {
    for i, byte in data {
      bytes.grow_to(at + i + 1, 0)
      bytes[at + i] = byte
    }
  }))

  (refusal(() => @document.write(stream, at, data)), wanted)
}

// Gets a handle to all that each open level holds, and expects any earlier one to be the same.
fn Session.collect_handles(edit self) {
  var done = 0
  while done < @folders.size {
    place = @folders.key_at(done)
    folder = @folders[place]
    done += 1
    for item in @model.list(place) catch _ { continue } {
      child = @model.find(place, item.name) else panic("it was listed")
      if item.kind is :folder {
        found = @document.folder(folder, item.name)
        expect @folders.get_or_insert(child, found) == found
      } else {
        found = @document.stream(folder, item.name)
        expect @streams.get_or_insert(child, found) == found
      }
    }
  }
}

pub fn Session.expect_agreement(self) {
  for level, draft in @drafts {
    expect @document.is_open(draft) == @model.levels[level].is_open
  }

  for place, folder in @folders {
    problem = refusal(() => { _ = @model.node(place) })
    expect refusal(() => { _ = @document.list(folder) }) == problem
    if problem is none { expect @document.list(folder) == @model.list(place) }
  }

  for place, stream in @streams {
    problem = refusal(() => { _ = @model.node(place) })
    expect refusal(() => { _ = @document.size(stream) }) == problem
    if problem is none {
      expect @document.read_all(stream) == @model.node(place).bytes
    }
  }
}

test "every handle shows what it would if each draft were a full copy" (seed: u64) {
  set_time_limit(120s)
  var session = Session.new(seed)
  for _ in 0..200 {
    _ = session.step()
    session.expect_agreement()
  }
}
