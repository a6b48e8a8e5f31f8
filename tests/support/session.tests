// Plays random editing sessions on a Document and on the model, side by side.
import random
import ../../drafts { Document, Draft, Folder, Problem, SectorSize, Stream }
import ./model { Model, Place, largest_size }

// Every handle is kept, and is tried again after each step, even once it should have stopped
// working.
pub data Session {
  document: Document,
  model: Model,
  drafts: Map<Int, Draft>,  // The keys are the model's levels.
  folders: Map<Place, Folder>,
  streams: Map<Place, Stream>,
  rng: random.Rng,
}

// The second is the longest name that fits in a saved record, and the third is a byte longer.
const names: List<Text> = ["music", "w".repeat(87), "é".repeat(44)]

// A session that shuffles creates nothing, so the same entries are moved, removed and restored
// again.
pub type Habit = editing | shuffling

// How often each habit takes each step, compared with the others in its column.
table Step      | editing: F64 | shuffling: F64 {
  create_folder | 3.0          | 0.0
  create_stream | 3.0          | 0.0
  remove        | 3.0          | 4.0
  restore       | 3.0          | 5.0
  move          | 3.0          | 7.0
  rename        | 1.0          | 0.0
  change_stream | 11.0         | 2.0
  open_draft    | 2.0          | 3.0
  apply         | 2.0          | 2.0
  close_draft   | 4.0          | 1.0
}

// The same, for the ways to change a stream.
table StreamEdit | weight: F64 {
  write          | 6.0
  append         | 2.0
  write_all      | 1.0
  resize         | 3.0
  revert         | 2.0
}

// Picks one of the choices, each as often as its share of the weights.
pub fn pick_by_weight<T: Copy>(edit rng: random.Rng, choices: [T], weight: fn(T) -> F64) -> T {
  choices[rng.weighted(choices.map(choice => weight(choice))) else panic("some choice has weight")]
}

// With sectors of 32 bytes, the streams here are trees of up to four levels.
pub fn Session.new(seed: u64, sector_size: SectorSize = 32) -> Session {
  document = Document.new(sector_size)
  folders = Map.of_pairs([(Place { level: 0, node: 0 }, document.root())])
  Session {
    document,
    model: Model.new(),
    drafts: Map(),
    folders,
    streams: Map(),
    rng: random.new(seed),
  }
}

// Goes on with a document that's loaded from the saved bytes. The old one's handles are kept too.
pub fn Session.reload(edit self) {
  @document = Document.load(@document.saved_bytes())
  @model.reload()
  @folders[Place { level: @model.saved, node: 0 }] = @document.root()
  @collect_handles()
}

// Returns why a call was refused, or none if it was accepted.
fn refusal(action: fn() fails Problem) -> Problem? {
  action() catch problem { return problem }
  none
}

// Takes one step in both, and expects the same answer. Returns why it was refused, if it was.
pub fn Session.step(edit self, habit: Habit = :editing) -> Problem? {
  name = names[@rng.below(names.size)]
  place = @pick(@folders.keys())
  folder = @folders[place]
  step = pick_by_weight(edit @rng, Step.all, each => match habit {
    :editing => each.editing
    :shuffling => each.shuffling
  })

  (got, wanted) = match step {
    _ if not @has_drafts() => @open_draft(place)
    :create_folder => (
      refusal(() => { _ = @document.create_folder(folder, name) }),
      refusal(() => @model.create(place, name, none)),
    )
    :create_stream => (
      refusal(() => { _ = @document.create_stream(folder, name) }),
      refusal(() => @model.create(place, name, List<u8>())),
    )
    :remove => @remove(place, name)
    :restore => @restore(place, name)
    :move => @move(place, name)
    :rename => @rename(place, name)
    :change_stream => @change_stream()
    :open_draft => @open_draft(place)
    :apply => @apply()
    :close_draft => @close_draft()
  }

  expect got == wanted
  @collect_handles()
  got
}

// Starts with a saved document that has two folders and a stream in each folder, to this depth.
pub fn Session.with_saved_folders(seed: u64, depth: Size) -> Session {
  var session = Session.new(seed)
  _ = session.open_draft(Place { level: 0, node: 0 })
  session.fill(Place { level: 1, node: 0 }, depth)
  session.document.commit(session.drafts[1])
  session.model.commit(1)
  session.collect_handles()
  session
}

fn Session.fill(edit self, place: Place, depth: Size) {
  if depth == 0 { return }
  bytes = List.filled(@distance(100), u8.wrap(@model.node_count))
  @document.write_all(@document.create_stream(@folders[place], names[0]), bytes)
  @model.create(place, names[0], bytes)
  for name in names[1..] {
    inner = Place { ..place, node: @model.node_count }
    @folders[inner] = @document.create_folder(@folders[place], name)
    @model.create(place, name, none)
    @fill(inner, depth - 1)
  }
}

fn Session.has_drafts(self) -> Bool {
  @model.levels[@model.saved + 1..].any(level => level.is_open)
}

// Usually picks a place that can be changed, so that most steps do something.
fn Session.pick(edit self, places: [Place]) -> Place {
  live = places.filter(place => refusal(() => @model.check_changeable(place)) is none)
  if live.is_empty() or @rng.below(8) == 0 { return places[@rng.below(places.size)] }
  live[@rng.below(live.size)]
}

fn Session.open_draft(edit self, chosen: Place) -> (Problem?, Problem?) {
  // Drafts of the saved document's folders would be rare without this.
  in_document = @model.levels[@model.saved].nodes.filter((_, node) => node.bytes is none).keys()
  place = if @has_drafts() and @rng.below(4) > 0 {
    chosen
  } else {
    Place { level: @model.saved, node: in_document[@rng.below(in_document.size)] }
  }

  level = @model.levels.size
  got = refusal(() => {
    draft = @document.open_draft(@folders[place])
    @drafts[level] = draft
    @folders[Place { ..place, level }] = draft.root
  })

  (got, refusal(() => @model.open_draft(place)))
}

// Picks any open draft half the time, as those with others open inside them matter most here.
fn Session.apply(edit self) -> (Problem?, Problem?) {
  open = @drafts.keys().filter(each => @model.levels[each].is_open)
  level = if @rng.below(2) == 0 { open[@rng.below(open.size)] } else { @pick_draft() }
  (refusal(() => @document.apply(@drafts[level])), refusal(() => @model.apply(level)))
}

fn Session.pick_draft(edit self) -> Int {
  @pick(@drafts.map((each, _) => Place { level: each, node: @model.levels[each].root })).level
}

fn Session.close_draft(edit self) -> (Problem?, Problem?) {
  if @drafts.is_empty() { return (none, none) }
  level = @pick_draft()
  draft = @drafts[level]
  if @rng.below(5) == 0 {
    (refusal(() => @document.cancel(draft)), refusal(() => @model.cancel(level)))
  } else {
    (refusal(() => @document.commit(draft)), refusal(() => @model.commit(level)))
  }
}

fn Session.remove(edit self, folder: Place, name: Str) -> (Problem?, Problem?) {
  got = refusal(() => @document.remove(@folders[folder], name))
  (got, refusal(() => @model.remove(folder, name)))
}

fn Session.move(edit self, from: Place, name: Str) -> (Problem?, Problem?) {
  to = @pick(@folders.keys())
  new_name = names[@rng.below(names.size)]
  got = refusal(() => @document.move(@folders[from], name, @folders[to], new_name))
  (got, refusal(() => @model.move(from, name, to, new_name)))
}

fn Session.rename(edit self, folder: Place, name: Str) -> (Problem?, Problem?) {
  new_name = names[@rng.below(names.size)]
  got = refusal(() => @document.rename(@folders[folder], name, new_name))
  (got, refusal(() => @model.move(folder, name, folder, new_name)))
}

// Returns each name that a draft's parent has in a folder, and the draft doesn't.
fn Session.missing_names(self) -> List<(Place, Text)> {
  var missing = List<(Place, Text)>()
  for place, _ in @folders {
    @model.check_changeable(place) catch _ { continue }
    in_parent = Place { ..place, level: @model.levels[place.level].parent }
    for name in names {
      if @model.find(in_parent, name) is not none and @model.find(place, name) is none {
        missing.push((place, name))
      }
    }
  }

  missing
}

// Usually picks a name that has gone missing, as few others can be restored.
fn Session.restore(edit self, any_folder: Place, any_name: Str) -> (Problem?, Problem?) {
  missing = @missing_names()
  (folder, name) = if missing.is_empty() or @rng.below(4) == 0 {
    (any_folder, copy any_name)
  } else {
    missing[@rng.below(missing.size)]
  }

  got = refusal(() => @document.restore(@folders[folder], name))
  (got, refusal(() => @model.restore(folder, name)))
}

// Returns an offset or a length. Some are at the end of a sector, or a byte to either side.
fn Session.distance(edit self, usual_limit: Size) -> Size {
  match @rng.below(8) {
    0 => 0
    1..=2 => @document.sector_size() * (1 + @rng.below(2)) + @rng.below(3) - 1
    else => @rng.below(usual_limit)
  }
}

fn Session.offset(edit self) -> Size { @distance([40, 300, 2200][@rng.below(3)]) }

fn Session.change_stream(edit self) -> (Problem?, Problem?) {
  if @streams.is_empty() { return (none, none) }
  place = @pick(@streams.keys())
  stream = @streams[place]
  first = @rng.below(256)
  data = List.filled_by(@distance(100), i => u8.wrap(first + i + i / 256))

  // A few writes would end a byte past the largest size.
  is_too_far = not data.is_empty() and @rng.below(20) == 0
  at = @offset()
  write_at = if is_too_far { largest_size + 1 - data.size } else { at }
  match pick_by_weight(edit @rng, StreamEdit.all, each => each.weight) {
    :resize =>
      (refusal(() => @document.resize(stream, at)), refusal(() => @model.resize(place, at)))
    :write_all => (
      refusal(() => @document.write_all(stream, data)),
      refusal(() => @model.write_all(place, data)),
    )
    :append =>
      (refusal(() => @document.append(stream, data)), refusal(() => @model.append(place, data)))
    :revert => (refusal(() => @document.revert(stream)), refusal(() => @model.revert(place)))
    :write => (
      refusal(() => @document.write(stream, write_at, data)),
      refusal(() => @model.write(place, write_at, data)),
    )
  }
}

// Gets a handle to all that each open level holds, and expects any earlier one to be the same.
fn Session.collect_handles(edit self) {
  var done = 0
  while done < @folders.size {
    place = @folders.key_at(done)
    folder = @folders[place]
    done += 1
    for item in @model.list(place) catch _ { continue } {
      child = @model.find(place, item.name) else panic("it was listed")
      if item.kind is :folder {
        found = @document.folder(folder, item.name)
        expect @folders.get_or_insert(child, found) == found
      } else {
        found = @document.stream(folder, item.name)
        expect @streams.get_or_insert(child, found) == found
      }
    }
  }
}

pub fn Session.expect_agreement(edit self) {
  for level, draft in @drafts {
    problem = refusal(() => @model.check_open(level))
    expect @document.is_open(draft) == (problem is none)
    expect refusal(() => { _ = @document.sectors_owned(draft) }) == problem
    expect refusal(() => { _ = @document.changes(draft) }) == problem
    if problem is none { expect @document.changes(draft) == @model.changes(level) }
  }

  name = names[@rng.below(names.size)]
  for place, folder in @folders { @expect_same_folder(place, folder, name) }
  at = @offset()
  length = @distance(100)
  for place, stream in @streams { @expect_same_stream(place, stream, at, length) }
}

fn Session.expect_same_folder(self, place: Place, folder: Folder, name: Str) {
  as_folder = refusal(() => { _ = @document.folder(folder, name) })
  as_stream = refusal(() => { _ = @document.stream(folder, name) })
  items = @model.list(place) catch problem {
    expect refusal(() => { _ = @document.list(folder) }) == problem
    expect refusal(() => { _ = @document.kind(folder, name) }) == problem
    expect as_folder == problem and as_stream == problem
    return
  }

  kind = items.first_where(item => item.name == name)?.kind
  expect @document.list(folder) == items and @document.kind(folder, name) == kind
  match kind {
    none => expect as_folder == :not_found(name) and as_stream == :not_found(name)
    :folder => expect as_folder is none and as_stream == :not_a_stream(name)
    :stream => expect as_folder == :not_a_folder(name) and as_stream is none
  }
}

fn Session.expect_same_stream(self, place: Place, stream: Stream, at: Size, length: Size) {
  node = @model.node(place) catch problem {
    var unused = [u8(0); 1]
    expect refusal(() => { _ = @document.size(stream) }) == problem
    expect refusal(() => { _ = @document.read(stream, at, edit unused) }) == problem
    expect refusal(() => { _ = @document.read_all(stream) }) == problem
    return
  }

  bytes = node.bytes else panic("it's a stream")
  expect @document.size(stream) == bytes.size
  expect @document.read_all(stream, limit: bytes.size) == bytes

  var buffer = List.filled(length, u8(0xee))
  wanted = bytes[min(at, bytes.size)..].first_items(length)
  expect @document.read(stream, at, edit buffer) == wanted.size
  expect buffer == concat([wanted, List.filled(length - wanted.size, u8(0xee))])
}
