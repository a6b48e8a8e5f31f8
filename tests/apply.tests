import ./support/hymnal { change, open_folder, open_section, saved_text, stream_at, text_of }

test "one hymn is saved while another stays open, and every handle keeps working" {
  var (document, section) = open_section()
  at_start = document.saved_bytes()
  veni = open_folder(edit document, section.root, "Veni")
  wake = open_folder(edit document, section.root, "Wake")
  veni_words = document.stream(veni.root, "words")
  wake_words = document.stream(wake.root, "words")
  document.write_all(veni_words, "Rejoice")
  document.write_all(wake_words, "Sleepers")
  expect document.changes(section).is_empty()

  document.apply(veni)
  expect document.changes(veni).is_empty()
  expect document.changes(section) == [change(:stream, "Veni/words", "Veni/words", edited: true)]
  expect document.saved_bytes() == at_start

  document.apply(section)
  expect saved_text(document, "Advent/Veni/words") == "Rejoice"
  expect saved_text(document, "Advent/Wake/words") == "Wake, awake"
  expect document.sectors_owned(veni) == 0 and document.sectors_owned(section) == 0
  expect text_of(document, veni_words) == "Rejoice" and text_of(document, wake_words) == "Sleepers"
  expect document.commit(section) fails :inner_draft_open

  applied = document.saved_bytes()
  document.commit(wake)
  document.cancel(section)
  expect document.saved_bytes() == applied and document.usage().drafted == 0
}

test "a cancel drops only what came after the last apply, and canceling the parent drops that too" {
  var (document, section) = open_section()
  at_start = document.saved_bytes()
  saved = document.usage().saved
  section_words = stream_at(document, section.root, "Veni/words")
  veni = open_folder(edit document, section.root, "Veni")
  words = document.stream(veni.root, "words")
  document.write_all(words, "Rejoice")
  document.apply(veni)
  expect document.write(section_words, 0, "r") fails :busy

  document.append(words, "!")
  document.cancel(veni)
  expect text_of(document, section_words) == "Rejoice"
  document.cancel(section)
  expect document.saved_bytes() == at_start
  expect document.usage().saved == saved and document.usage().drafted == 0
}

test "an apply saves a stream as the draft has it, whatever an inner draft has done to it since" {
  var (document, section) = open_section()
  saved = document.usage().saved
  document.write_all(stream_at(document, section.root, "Veni/words"), "Rejoice")
  veni = open_folder(edit document, section.root, "Veni")
  words = document.stream(veni.root, "words")
  document.append(words, "!")
  document.rename(veni.root, "words", "verse")
  is_removed = each(false, true)
  if is_removed { document.remove(veni.root, "verse") }

  document.apply(section)
  expect saved_text(document, "Advent/Veni/words") == "Rejoice" and document.usage().saved == saved
  expect document.kind(veni.root, "words") is none

  document.apply(veni)
  document.apply(section)
  expect document.usage().saved == saved - Int(is_removed) and document.usage().drafted == 0
  if not is_removed {
    expect saved_text(document, "Advent/Veni/verse") == "Rejoice!"
  }
}

test "applying a draft with no changes leaves the saved bytes as they were" {
  var (document, section) = open_section()
  before = (document.saved_bytes(), document.usage())
  document.apply(section)
  expect (document.saved_bytes(), document.usage()) == before and document.is_open(section)
}
