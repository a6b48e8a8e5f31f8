// Opens, commits and cancels drafts inside drafts.
import ../drafts { Item, Usage, share_a_slot }
import ./support/hymnal { hymnal_with_lent, names_in, open_folder }

test "a change moves up one level with each commit" {
  var document = hymnal_with_lent()
  saved_hymn = document.folder(document.folder(document.root(), "Advent"), "Veni")
  section = open_folder(edit document, document.root(), "Advent")
  section_hymn = document.folder(section.root, "Veni")
  hymn = document.open_draft(section_hymn)
  _ = document.create_folder(hymn.root, "descant")
  expect document.kind(section_hymn, "descant") is none

  document.commit(hymn)
  expect document.kind(section_hymn, "descant") == :folder
  expect names_in(document, saved_hymn) == ["music", "words"]
  document.commit(section)
  expect document.list(saved_hymn) == [
    Item { name: "descant", kind: :folder },
    Item { name: "music", kind: :stream },
    Item { name: "words", kind: :stream },
  ]
}

test "a cancel undoes the inner drafts that were committed, and closes the rest" {
  var document = hymnal_with_lent()
  section = open_folder(edit document, document.root(), "Advent")
  committed = document.open_draft(section.root)
  document.remove(committed.root, "Veni")
  document.commit(committed)
  still_open = open_folder(edit document, section.root, "Wake")
  descant = document.create_folder(still_open.root, "descant")
  document.cancel(section)
  expect names_in(document, document.folder(document.root(), "Advent")) == ["Veni", "Wake", "notes"]

  // These take the closed drafts' places.
  again =
    open_folder(edit document, open_folder(edit document, document.root(), "Advent").root, "Wake")
  expect share_a_slot(document.create_folder(again.root, "descant"), descant)
  expect document.is_open(again) and not document.is_open(still_open)
  expect document.list(descant) fails :closed
  expect document.commit(still_open) fails :closed
  expect document.cancel(section) fails :closed
}

test "a handle in the parent outlives a removal that's canceled, but not one that's committed" {
  var document = hymnal_with_lent()
  lent = document.folder(document.root(), "Lent")
  first = document.open_draft(document.root())
  document.remove(first.root, "Lent")
  document.cancel(first)
  expect document.list(lent).is_empty()

  second = document.open_draft(document.root())
  document.remove(second.root, "Lent")
  _ = document.create_folder(second.root, "Lent")
  document.commit(second)
  expect document.list(lent) fails :removed
}

test "a level can't change, remove or draft again what an inner draft has open" {
  var document = hymnal_with_lent()
  expect document.create_folder(document.root(), "Easter") fails :read_only
  book = document.open_draft(document.root())
  advent = document.folder(book.root, "Advent")
  veni = document.folder(advent, "Veni")
  hymn = document.open_draft(veni)
  expect document.create_folder(veni, "descant") fails :busy
  expect document.remove(book.root, "Advent") fails :busy
  expect document.open_draft(each(veni, advent, document.root())) fails :busy
  expect document.commit(book) fails :inner_draft_open

  document.remove(advent, "Wake")
  document.commit(open_folder(edit document, book.root, "Lent"))
  document.cancel(hymn)
  document.remove(book.root, "Advent")
  expect names_in(document, book.root) == ["Lent"]
}

test "opening a draft takes no sectors, and a cancel frees those that it took" {
  var document = hymnal_with_lent()
  section = open_folder(edit document, document.root(), "Advent")
  descant = document.create_stream(document.folder(section.root, "Veni"), "descant")
  document.write(descant, 0, List.filled(100 * 512, u8(1)))
  before = document.usage()
  hymn = open_folder(edit document, section.root, "Veni")
  expect document.usage() == before and document.sectors_owned(hymn) == 0

  document.write(document.stream(hymn.root, "descant"), 600, [2])
  expect document.sectors_owned(hymn) == 2 and document.sectors_owned(section) == 101
  expect document.write(descant, 0, [3]) fails :busy
  document.commit(hymn)
  expect document.usage() == Usage { ..before, free: before.free + 2 }
  document.cancel(section)
  expect document.usage() == Usage { free: before.free + 103, saved: before.saved, drafted: 0 }
  expect document.size(descant) fails :closed
}
