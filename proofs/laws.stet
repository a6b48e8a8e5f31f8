// Rules about one or more calls on a Document. They're only here to be proved.
part of drafts

// The saved bytes depend only on the saved sectors.
pub proof fn saved_bytes_stay_the_same(before: Document, after: Document) {
  require keeps_saved(before, after)
  claim if before.saved_bytes() returns was and after.saved_bytes() returns now { now == was }

  if Packer.new(before.blocks) returns first and Packer.new(after.blocks) returns second {
    blocks.packers_agree(before.blocks, after.blocks, first, second)
  }
}

// Saved bytes never load with any one of them changed.
fn loads_with_a_byte_changed(document: Document, at: Size, byte: u8) -> Bool {
  claim not result

  var bytes = document.saved_bytes()
  if at >= bytes.size or bytes[at] == byte { return false }
  proof seal.a_change_breaks_the_seal(bytes, at, byte)
  bytes[at] = byte
  _ = Document.load(bytes) catch _ { return false }
  true
}

// Nor do they load if they're cut short.
fn loads_cut_short(document: Document, size: Size) -> Bool {
  claim not result

  bytes = document.saved_bytes()
  if size >= bytes.size { return false }
  _ = Document.load(bytes[..size]) catch _ { return false }
  true
}

// Unless the caller asks for more, no stream is read into more than 1 GiB of memory.
fn read_with_no_limit(document: Document, stream: Stream) -> List<u8> fails Problem {
  claim if succeeds { result.size <= 1 << 30 }
  claim if document.has_stream(stream) {
    if document.bytes_of(stream).size <= 1 << 30 { succeeds } else { fails :too_large(0x4000_0000) }
  }

  document.read_all(stream)
}

// Rewriting one stream leaves another's bytes alone, unless they share one of the draft's sectors.
pub proof fn other_streams_are_spared(
  before: Document,
  after: Document,
  stream: Stream,
  bytes: [u8],
  other: Stream,
) {
  require rewrites(before, after, stream, bytes),
    changes_only_its_draft(before, after, stream.handle)
  require before.is_sound(stream), before.is_sound(other)
  require other.handle.id != stream.handle.id
    or before.depth_of(other.handle) < before.depth_of(stream.handle)
  require every sector: Sector {
    not (before.uses(stream, sector)
      and before.uses(other, sector)
      and before.blocks.ledger.owner(sector) == stream.handle.owner)
  }

  claim after.is_sound(other) and after.bytes_of(other) == before.bytes_of(other)

  if before.tree_of(other) is some(tree) {
    blocks.a_stream_needs_only_its_sectors(before.blocks, after.blocks, tree)
  }
}

// Each call that can change a Document.
type Call =
  | open_draft(Folder)
  | apply(Draft)
  | commit(Draft)
  | cancel(Draft)
  | create_folder(Folder, Text)
  | create_stream(Folder, Text)
  | remove(Folder, Text)
  | restore(Folder, Text)
  | rename(Folder, Text, Text)
  | move(Folder, Text, Folder, Text)
  | write(Stream, Size, List<u8>)
  | append(Stream, List<u8>)
  | write_all(Stream, List<u8>)
  | resize(Stream, Size)
  | revert(Stream)

// Opens a draft, makes any calls in it and in drafts inside it, and cancels it. The draft itself is
// never applied.
fn try_and_cancel(edit document: Document, folder: Folder, calls: [Call]) fails Problem {
  // Each sector is free or has the owner that it had, and those that are held have the same bytes.
  claim if succeeds {
    every sector: Sector {
      document.blocks.ledger.owner(sector) == (old document).blocks.ledger.owner(sector)
        and (document.blocks.ledger.owner(sector) is none
          or keeps_sector((old document).blocks, document.blocks, sector))
    }
  }

  // The same drafts are open, and the parent and the levels above it see the same entries.
  claim if succeeds {
    every owner: Owner { keeps_level((old document).levels, document.levels, owner) }
  }

  claim keeps_above(
    (old document).entries,
    document.entries,
    (old document).depth_of(folder.handle) + 1,
  )

  // So each sound stream that they see holds the same bytes.
  claim every stream: Stream {
    if succeeds
        and (old document).is_sound(stream)
        and (old document).depth_of(stream.handle) <= (old document).depth_of(folder.handle) {
      document.is_sound(stream) and document.bytes_of(stream) == (old document).bytes_of(stream)
    }
  } by {
    if (old document).tree_of(stream) is some(tree) {
      blocks.a_stream_needs_only_its_sectors((old document).blocks, document.blocks, tree)
    }
  }

  spec start = document
  draft = document.open_draft(folder)
  for call in calls {
    invariant is_trying(start, document, folder, draft)

    // A serial that's at least the draft's belongs to it, or to one that was opened after it.
    if call.handle().level_serial.number < draft.root.handle.level_serial.number { continue }
    if call is :apply(other) | :commit(other) | :cancel(other)
        and other.root.handle.owner == draft.root.handle.owner {
      continue
    }

    make_call(edit document, call, proof_only(start), folder, draft) catch _ {}
  }

  prove every owner: Owner {
    document.levels.is_within(owner, draft.root.handle.owner) == is_new(start, document, owner)
  } by {
    new_drafts_are_within(start, document, folder, draft, owner)
  }

  document.cancel(draft)
}

fn Call.handle(self) -> Handle {
  match self {
    :apply(draft) | :commit(draft) | :cancel(draft) => draft.root.handle
    :open_draft(folder)
      | :create_folder(folder, _)
      | :create_stream(folder, _)
      | :remove(folder, _)
      | :restore(folder, _)
      | :rename(folder, _, _)
      | :move(folder, _, _, _) => folder.handle
    :write(stream, _, _)
      | :append(stream, _)
      | :write_all(stream, _)
      | :resize(stream, _)
      | :revert(stream) => stream.handle
  }
}

fn make_call(
  edit document: Document,
  call: Call,
  start: ProofOnly<Document>,
  folder: Folder,
  draft: Draft,
) fails Problem {
  proved require is_trying(start, document, folder, draft)
  proved require call.handle().level_serial.number >= draft.root.handle.level_serial.number
  proved require if call is :apply(other) | :commit(other) | :cancel(other) {
    other.root.handle.owner != draft.root.handle.owner
  }

  claim is_trying(start, document, folder, draft)

  spec acting = call.handle().owner
  prove every owner: Owner {
    if is_new(start, document, acting) and document.levels.is_within(owner, acting) {
      is_new(start, document, owner)
    }
  } by {
    within_new_is_new(start, document, folder, draft, owner, acting)
  }

  match call {
    :open_draft(inner) => _ = document.open_draft(inner)
    :apply(inner) => document.apply(inner)
    :commit(inner) => document.commit(inner)
    :cancel(inner) => document.cancel(inner)
    :create_folder(parent, name) => _ = document.create_folder(parent, name)
    :create_stream(parent, name) => _ = document.create_stream(parent, name)
    :remove(parent, name) => document.remove(parent, name)
    :restore(parent, name) => document.restore(parent, name)
    :rename(parent, name, new_name) => document.rename(parent, name, new_name)
    :move(from, name, to, new_name) => document.move(from, name, to, new_name)
    :write(stream, at, data) => document.write(stream, at, data)
    :append(stream, data) => document.append(stream, data)
    :write_all(stream, data) => document.write_all(stream, data)
    :resize(stream, size) => document.resize(stream, size)
    :revert(stream) => document.revert(stream)
  }
}

spec fn is_new(start: Document, now: Document, owner: Owner) -> Bool {
  now.levels.is_open(owner) and not start.levels.is_open(owner)
}

// Whether a draft of the folder is open, and all that has changed since the start is inside it.
spec fn is_trying(start: Document, now: Document, folder: Folder, draft: Draft) -> Bool {
  root = draft.root.handle
  depth = start.depth_of(folder.handle) + 1
  now.id == start.id
    and not now.is_foreign(root)
    and not now.is_closed(root)
    and is_new(start, now, root.owner)
    and start.levels.is_open(folder.handle.owner)
    and now.levels.parent_of(root.owner) == folder.handle.owner
    and keeps_above(start.entries, now.entries, depth)
    and (every owner: Owner {
      if start.levels.is_open(owner) {
        keeps_level(start.levels, now.levels, owner)
          and start.levels.serial_of(owner).number < root.level_serial.number
          and keeps_holdings(start.blocks, now.blocks, owner)
      } else if now.levels.is_open(owner) and owner != root.owner {
        is_new(start, now, now.levels.parent_of(owner)) and now.levels.depth_of(owner) > depth
      } else {
        true
      }
    })
}

proof fn new_drafts_are_within(
  start: Document,
  now: Document,
  folder: Folder,
  draft: Draft,
  owner: Owner,
) {
  require is_trying(start, now, folder, draft)
  decreases now.levels.depth_of(owner)
  claim now.levels.is_within(owner, draft.root.handle.owner) == is_new(start, now, owner)

  if now.levels.is_open(owner) and owner != saved {
    new_drafts_are_within(start, now, folder, draft, now.levels.parent_of(owner))
  }
}

proof fn within_new_is_new(
  start: Document,
  now: Document,
  folder: Folder,
  draft: Draft,
  owner: Owner,
  outer: Owner,
) {
  require is_trying(start, now, folder, draft)
  decreases now.levels.depth_of(owner)
  claim if is_new(start, now, outer) and now.levels.is_within(owner, outer) {
    is_new(start, now, owner)
  }

  if now.levels.is_open(owner) and owner != saved {
    within_new_is_new(start, now, folder, draft, now.levels.parent_of(owner), outer)
  }
}

proof fn still_listed(before: Levels, after: Levels, entries: Directory, closed: [Level]) {
  require lists_every_version(before, entries, closed)
  require every owner: Owner { lists(closed, owner) or keeps_level(before, after, owner) }
  claim lists_every_version(after, entries, [])
}
