// Names, renames and moves.
import ./support/hymnal { open_folder, open_section }

test "renaming an entry to its own name changes nothing, but is refused as any rename would be" {
  var (document, section) = open_section()
  at_start = document.saved_bytes()
  document.rename(section.root, "Veni", "Veni")
  expect document.changes(section).is_empty()
  expect document.rename(section.root, "Gloria", "Gloria") fails :not_found("Gloria")

  veni = open_folder(edit document, section.root, "Veni")
  expect document.rename(section.root, "Veni", "Veni") fails :busy
  document.cancel(veni)
  document.commit(section)
  expect document.saved_bytes() == at_start
}
