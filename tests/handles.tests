// Tries every call on handles that shouldn't work.
import ../drafts { Document, Draft, Folder, Problem, Stream }
import ./support/hymnal { hymnal_with_lent, open_folder }

// Expects a call to be refused for this reason, and to leave the document as it was.
fn expect_refused(document: Document, reason: Problem, call: fn(edit Document) fails Problem) {
  var tried = copy document
  expect call(edit tried) fails problem and problem == reason
  expect tried == document
}

fn expect_no_folder_change(document: Document, folder: Folder, other: Folder, reason: Problem) {
  name = each("notes", "Veni", "missing")
  expect_refused(document, reason, (edit it) => { _ = it.create_folder(folder, name) })
  expect_refused(document, reason, (edit it) => { _ = it.create_stream(folder, name) })
  expect_refused(document, reason, (edit it) => it.remove(folder, name))
  expect_refused(document, reason, (edit it) => it.restore(folder, name))
  expect_refused(document, reason, (edit it) => it.rename(folder, name, name))
  expect_refused(document, reason, (edit it) => it.rename(folder, name, "new"))
  expect_refused(document, reason, (edit it) => it.move(folder, name, other, "new"))
  expect_refused(document, reason, (edit it) => it.move(other, name, folder, "new"))
}

fn expect_no_stream_change(document: Document, stream: Stream, reason: Problem) {
  for data in ["", "amen"] {
    expect_refused(document, reason, (edit it) => it.write(stream, 1, data))
    expect_refused(document, reason, (edit it) => it.append(stream, data))
    expect_refused(document, reason, (edit it) => it.write_all(stream, data))
  }

  for size in [0, 6, 1000] {
    expect_refused(document, reason, (edit it) => it.resize(stream, size))
  }

  expect_refused(document, reason, (edit it) => it.revert(stream))
}

fn expect_dead(document: Document, folder: Folder, stream: Stream, live: Folder, reason: Problem) {
  expect_no_folder_change(document, folder, live, reason)
  expect_no_stream_change(document, stream, reason)
  expect_refused(document, reason, (edit it) => { _ = it.open_draft(folder) })
  expect_refused(document, reason, (edit it) => { _ = it.list(folder) })
  for name in ["notes", "Veni", "missing"] {
    expect_refused(document, reason, (edit it) => { _ = it.kind(folder, name) })
    expect_refused(document, reason, (edit it) => { _ = it.folder(folder, name) })
    expect_refused(document, reason, (edit it) => { _ = it.stream(folder, name) })
  }

  expect_refused(document, reason, (edit it) => { _ = it.size(stream) })
  expect_refused(document, reason, (edit it) => { _ = it.read_all(stream) })
  var buffer = [u8(9); 4]
  for at in [0, 1000] {
    expect_refused(document, reason, (edit it) => { _ = it.read(stream, at, edit buffer) })
    expect_refused(document, reason, (edit it) => { _ = it.read(stream, at, edit buffer[..0]) })
  }

  expect buffer == [9, 9, 9, 9]
}

type Ending = committed | canceled | parent_canceled | grandparent_canceled

test "every call on a closed draft's handles fails, even once new drafts have taken its place" {
  var document = hymnal_with_lent(32)
  lent = open_folder(edit document, document.root(), "Lent")
  grandparent = open_folder(edit document, document.root(), "Advent")
  parent = document.open_draft(grandparent.root)
  draft = document.open_draft(parent.root)
  notes = document.stream(draft.root, "notes")
  document.append(notes, "!")
  var innermost = parent
  match each(Ending.all) {
    :committed => document.commit(draft)
    :canceled => document.cancel(draft)
    :parent_canceled => {
      document.cancel(parent)
      innermost = grandparent
    }
    :grandparent_canceled => {
      document.cancel(grandparent)
      innermost = open_folder(edit document, document.root(), "Advent")
    }
  }

  for _ in 0..each(0, 3) {
    innermost = document.open_draft(innermost.root)
    document.append(document.stream(innermost.root, "notes"), "?")
  }

  expect not document.is_open(draft)
  expect_dead(document, draft.root, notes, lent.root, :closed)
  expect_refused(document, :closed, (edit it) => { _ = it.changes(draft) })
  expect_refused(document, :closed, (edit it) => it.apply(draft))
  expect_refused(document, :closed, (edit it) => it.commit(draft))
  expect_refused(document, :closed, (edit it) => it.cancel(draft))
  expect_refused(document, :closed, (edit it) => { _ = it.sectors_owned(draft) })
}

test "every call on a removed entry's handle fails, even once its name is used again" {
  var document = hymnal_with_lent(32)
  book = document.open_draft(document.root())
  name = each("Advent", "Easter")
  if name == "Easter" {
    _ = document.create_stream(document.create_folder(book.root, name), "notes")
  }

  folder = document.folder(book.root, name)
  notes = document.stream(folder, "notes")
  document.remove(book.root, name)
  if each(false, true) {
    _ = document.create_stream(document.create_folder(book.root, name), "notes")
  }

  expect_dead(document, folder, notes, book.root, :removed)
}

test "no change is made through the saved document's handles, or under an inner draft" {
  var document = hymnal_with_lent(32)
  lent = open_folder(edit document, document.root(), "Lent")
  advent = document.folder(document.root(), "Advent")
  expect_no_folder_change(document, advent, lent.root, :read_only)
  expect_no_stream_change(document, document.stream(advent, "notes"), :read_only)

  section = document.open_draft(advent)
  notes = document.stream(section.root, "notes")
  document.append(notes, "!")
  _ = document.open_draft(section.root)
  expect_no_folder_change(document, section.root, lent.root, :busy)
  expect_no_stream_change(document, notes, :busy)
}

test "a canceled draft's handles can't touch a document that's loaded in its place" {
  var document = Document.new()
  book = document.open_draft(document.root())
  document.write_all(document.create_stream(book.root, "words"), "O come")
  document.commit(book)
  bytes = document.saved_bytes()

  document = Document.load(bytes)
  canceled = document.open_draft(document.root())
  old_words = document.stream(canceled.root, "words")
  document.cancel(canceled)
  expect document.write_all(old_words, "Amen") fails :closed

  document = Document.load(bytes)
  draft = document.open_draft(document.root())
  words = document.stream(draft.root, "words")
  document.write_all(words, "Rejoice")
  expect document.write_all(old_words, "Amen") fails :other_document
  expect document.commit(canceled) fails :other_document
  expect document.cancel(canceled) fails :other_document
  expect not document.is_open(canceled)
  expect document.is_open(draft) and document.read_all(words) == "Rejoice".bytes
}

fn draft_amen(edit document: Document) -> (Draft, Folder, Stream) {
  draft = document.open_draft(document.root())
  advent = document.create_folder(draft.root, "Advent")
  words = document.create_stream(draft.root, "words")
  document.write_all(words, "Amen")
  (draft, advent, words)
}

test "two documents that are made alike refuse each other's handles, and save the same bytes" {
  var ours = Document.new(), theirs = Document.new(), buffer = [u8(9); 4]
  (our_draft, _, _) = draft_amen(edit ours)
  (their_draft, their_advent, their_words) = draft_amen(edit theirs)
  expect ours.list(theirs.root()) fails :other_document
  expect ours.open_draft(theirs.root()) fails :other_document
  expect ours.create_stream(theirs.root(), "notes") fails :other_document
  expect ours.read(their_words, 0, edit buffer) fails :other_document
  expect buffer == [9, 9, 9, 9]
  expect ours.move(our_draft.root, "words", their_advent, "words") fails :other_document

  ours.commit(our_draft)
  theirs.commit(their_draft)
  expect ours.saved_bytes() == theirs.saved_bytes()
}

data Handles { draft: Draft, folder: Folder, stream: Stream }

// The state of some handles in their own document.
type State = usable | read_only | busy | removed | closed

// Makes the same calls in any hymnal, so only their document tells the handles apart.
fn handles_in_state(edit document: Document, state: State) -> Handles {
  draft = document.open_draft(document.root())
  folder = document.folder(if state is :read_only { document.root() } else { draft.root }, "Advent")
  stream = document.stream(folder, "notes")
  match state {
    :usable | :read_only => {}
    :busy => _ = document.open_draft(folder)
    :removed => document.remove(draft.root, "Advent")
    :closed => document.cancel(draft)
  }

  Handles { draft, folder, stream }
}

fn new_or_loaded_hymnal() -> Document {
  if each(false, true) {
    Document.load(hymnal_with_lent(32).saved_bytes())
  } else {
    hymnal_with_lent(32)
  }
}

test "every call refuses another document's handles, before it finds any other reason" {
  var ours = new_or_loaded_hymnal(), theirs = new_or_loaded_hymnal()
  own = handles_in_state(edit ours, each(State.all))
  other = handles_in_state(edit theirs, each(State.all))
  expect not ours.is_open(other.draft)
  expect_dead(ours, other.folder, other.stream, own.folder, :other_document)
  expect_refused(ours, :other_document, (edit it) => { _ = it.changes(other.draft) })
  expect_refused(ours, :other_document, (edit it) => it.apply(other.draft))
  expect_refused(ours, :other_document, (edit it) => it.commit(other.draft))
  expect_refused(ours, :other_document, (edit it) => it.cancel(other.draft))
  expect_refused(ours, :other_document, (edit it) => { _ = it.sectors_owned(other.draft) })
  expect_refused(ours, :other_document, (edit it) => it.write(other.stream, 1 << 56, "amen"))
  expect ours.read_all(other.stream, limit: 0) fails :other_document
}
