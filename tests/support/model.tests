// A slow and obvious document. Opening a draft copies all of its folder, a commit or an apply
// copies it back, and a cancel just forgets it. It uses only the package's names for answers.
import ../../drafts { Change, Item, Problem }

// A folder has no bytes.
pub data Node { parent: Int, name: Text, bytes: List<u8>? }

pub data Copy { parent: Int, root: Int, is_open: Bool, nodes: Map<Int, Node> }

// Neither number is ever reused. Node 0 is the top folder.
pub data Place { level: Int, node: Int }

// `saved` is the saved document's level. Those before it belong to earlier documents.
pub data Model { levels: List<Copy>, saved: Int = 0, node_count: Int, saves: Int = 0 }

pub fn Model.new() -> Model {
  nodes = Map.of_pairs([(0, Node { parent: -1, name: "", bytes: none })])
  Model { levels: [Copy { parent: -1, root: 0, is_open: true, nodes }], node_count: 1 }
}

// Goes on as a different document, which has what this one saved.
pub fn Model.reload(edit self) {
  loaded = copy @levels[@saved]
  for edit level in @levels { level.is_open = false }
  @saved = @levels.size
  @levels.push(loaded)
}

// Goes on as a copy that was kept earlier. The levels and nodes that have been made since then keep
// their numbers, so the copy never has them.
pub fn Model.switch_to(edit self, kept: Model) {
  for number, level in copy @levels {
    @levels[number] = kept.levels.get(number) else Copy { ..level, is_open: false }
  }
}

fn Model.check_document(self, level: Int) fails Problem {
  if level < @saved { fail :other_document }
}

pub fn Model.check_open(self, level: Int) fails Problem {
  @check_document(level)
  if not @levels[level].is_open { fail :closed }
}

// Whether a node is the folder itself, or anywhere inside it.
fn Copy.is_within(self, node: Int, folder: Int) -> Bool {
  node == folder or (@nodes.get(node) is some(found) and @is_within(found.parent, folder))
}

fn Model.inner_roots(self, level: Int) -> List<Int> {
  @levels.filter_map(each => if each.is_open and each.parent == level { each.root } else { none })
}

pub fn Model.node(self, place: Place) -> Node fails Problem {
  @check_open(place.level)
  @levels[place.level].nodes.get(place.node) else fail :removed
}

fn Model.is_in_a_draft(self, place: Place) -> Bool {
  @inner_roots(place.level).any(root => @levels[place.level].is_within(place.node, root))
}

fn Model.holds_a_draft(self, place: Place) -> Bool {
  @inner_roots(place.level).any(root => @levels[place.level].is_within(root, place.node))
}

pub fn Model.check_changeable(self, place: Place) fails Problem {
  _ = @node(place)
  if place.level == @saved { fail :read_only }
  if @is_in_a_draft(place) { fail :busy }
}

pub fn Model.list(self, folder: Place) -> List<Item> fails Problem {
  _ = @node(folder)
  children = @levels[folder.level].nodes.values().filter(node => node.parent == folder.node)
  children
    .sorted_by(node => node.name)
    .map(node => Item { name: node.name, kind: if node.bytes is none { :folder } else { :stream } })
}

pub fn Model.find(self, folder: Place, name: Str) -> Place? {
  for id, node in @levels[folder.level].nodes {
    if node.parent == folder.node and node.name == name { return Place { ..folder, node: id } }
  }

  none
}

pub fn Model.create(edit self, folder: Place, name: Str, bytes: List<u8>?) fails Problem {
  @check_changeable(folder)
  if @find(folder, name) is not none { fail :already_exists(name) }
  @levels[folder.level].nodes[@node_count] = Node { parent: folder.node, name, bytes }
  @node_count += 1
}

pub fn Model.remove(edit self, folder: Place, name: Str) fails Problem {
  @check_changeable(folder)
  target = @find(folder, name) else fail :not_found(name)
  if @holds_a_draft(target) { fail :busy }
  @remove_within(target)
}

pub fn Model.restore(edit self, folder: Place, name: Str) fails Problem {
  @check_changeable(folder)
  parent = copy @levels[@levels[folder.level].parent]
  target =
    @find(Place { ..folder, level: @levels[folder.level].parent }, name) else fail :not_in_parent
  if @find(folder, name) is not none { fail :already_exists(name) }
  wanted = parent.nodes.filter((id, _) => parent.is_within(id, target.node))
  if wanted.any((id, _) => @levels[folder.level].nodes.has(id)) { fail :not_removed }
  for id, node in wanted { @levels[folder.level].nodes[id] = node }
}

pub fn Model.move(edit self, from: Place, name: Str, to: Place, new_name: Str) fails Problem {
  @check_document(to.level)
  @check_changeable(from)
  @check_changeable(to)
  if from.level != to.level { fail :different_drafts }
  target = @find(from, name) else fail :not_found(name)
  if @holds_a_draft(target) { fail :busy }
  if @find(to, new_name) is some(other) and other != target { fail :already_exists(new_name) }
  if @levels[to.level].is_within(to.node, target.node) { fail :into_itself }
  edit node = @levels[to.level].nodes[target.node]
  (node.parent, node.name) = (to.node, new_name)
}

fn Model.remove_within(edit self, place: Place) {
  before = copy @levels[place.level]
  @levels[place.level].nodes.retain((id, _) => not before.is_within(id, place.node))
}

pub const largest_size = 1 << 56

pub fn Model.write(edit self, stream: Place, at: Size, data: [u8]) fails Problem {
  @check_changeable(stream)
  if at + data.size > largest_size { fail :too_large(largest_size) }
  @edit_bytes(stream, (edit bytes) => {
    for i, byte in data {
      bytes.grow_to(at + i + 1, 0)
      bytes[at + i] = byte
    }
  })
}

pub fn Model.append(edit self, stream: Place, data: [u8]) fails Problem {
  @edit_bytes(stream, (edit bytes) => bytes.extend(data))
}

pub fn Model.write_all(edit self, stream: Place, data: [u8]) fails Problem {
  @edit_bytes(stream, (edit bytes) => { bytes = copy data })
}

pub fn Model.resize(edit self, stream: Place, size: Size) fails Problem {
  @edit_bytes(stream, (edit bytes) => {
    bytes.truncate(size)
    bytes.grow_to(size, 0)
  })
}

pub fn Model.revert(edit self, stream: Place) fails Problem {
  @check_changeable(stream)
  original = @levels[@levels[stream.level].parent].nodes.get(stream.node) else fail :not_in_parent
  @levels[stream.level].nodes[stream.node].bytes = original.bytes
}

fn Model.edit_bytes(edit self, stream: Place, change: fn(edit List<u8>)) fails Problem {
  @check_changeable(stream)
  edit bytes = @levels[stream.level].nodes[stream.node].bytes else panic("it's a stream")
  change(edit bytes)
}

pub fn Model.open_draft(edit self, folder: Place) fails Problem {
  _ = @node(folder)
  if @is_in_a_draft(folder) or @holds_a_draft(folder) { fail :busy }
  parent = @levels[folder.level]
  nodes = parent.nodes.filter((id, _) => parent.is_within(id, folder.node))
  @levels.push(Copy { parent: folder.level, root: folder.node, is_open: true, nodes })
}

// Returns none unless the node is inside the folder.
fn Copy.path(self, node: Int, folder: Int) -> List<Text>? {
  if node == folder { return List<Text>() }
  found = try @nodes.get(node)
  (try @path(found.parent, folder)) + [found.name]
}

// Compares every node that there has ever been.
pub fn Model.changes(self, level: Int) -> List<Change> fails Problem {
  @check_open(level)
  draft = @levels[level]
  parent = @levels[draft.parent]
  var removals = List<Change>(), others = List<Change>()
  for id in 0..@node_count {
    (before, after) = (parent.path(id, draft.root), draft.path(id, draft.root))
    if before is none and after is none { continue }
    node = if after is none { parent.nodes[id] } else { draft.nodes[id] }
    is_in_both = before is not none and after is not none
    if is_in_both and node == parent.nodes[id] { continue }
    edited = is_in_both and node.bytes != parent.nodes[id].bytes
    change = Change {
      kind: if node.bytes is none { :folder } else { :stream },
      before,
      after,
      edited,
    }

    if after is none { removals.push(change) } else { others.push(change) }
  }

  // The sort is stable, and no name in these tests has a zero byte.
  (removals + others).sorted_by(change => (change.after else change.before else []).join("\0"))
}

pub fn Model.apply(edit self, level: Int) fails Problem {
  @check_open(level)
  draft = copy @levels[level]
  @remove_within(Place { level: draft.parent, node: draft.root })
  for id, node in draft.nodes { @levels[draft.parent].nodes[id] = node }
  if draft.parent == @saved { @saves += 1 }
}

pub fn Model.commit(edit self, level: Int) fails Problem {
  @check_open(level)
  if not @inner_roots(level).is_empty() { fail :inner_draft_open }
  @apply(level)
  @levels[level].is_open = false
}

pub fn Model.cancel(edit self, level: Int) fails Problem {
  @check_open(level)
  @levels[level].is_open = false

  // A draft comes after its parent in the list.
  for later in level + 1..@levels.size {
    if not @levels[@levels[later].parent].is_open { @levels[later].is_open = false }
  }
}
