// Plays random sessions beside the model, and audits the sectors as they go.
import ../drafts { audit, sector_bytes }
import ./support/session { Session }

test "every handle shows what it would if each draft were a full copy" (seed: u64) {
  set_time_limit(120s)
  var session = Session.new(seed)
  for _ in 0..200 {
    _ = session.step()
    session.expect_agreement()
  }
}

test "no handle from before a load reads or changes anything after it" (seed: u64) {
  set_time_limit(120s)
  var session = Session.new(seed)
  for step in 1..150 {
    if step % 30 == 0 { session.reload() } else { _ = session.step() }
    session.expect_agreement()
  }
}

test "no sector or entry is ever leaked, shared or freed too soon" (seed: u64) {
  set_time_limit(120s)
  var session = Session.new(seed)
  for step in 0..300 {
    if step == 200 { session.reload() } else { _ = session.step() }
    audit(session.document, session.drafts.values())
  }
}

test "a session of moves, removals and restores matches the model, and leaks nothing" (seed: u64) {
  set_time_limit(120s)
  var session = Session.with_saved_folders(seed, 3)
  for _ in 0..100 {
    _ = session.step(:shuffling)
    session.expect_agreement()
    audit(session.document, session.drafts.values())
  }
}

// The other sessions have sectors of 32 bytes, which give the tallest trees.
test "a session with any larger sector size matches the model, and leaks nothing" (seed: u64) {
  set_time_limit(120s)
  bits = each(6..=16)
  var session = Session.new(seed +% u64(bits), 1 << bits)
  for step in 0..80 {
    if step == 60 { session.reload() } else { _ = session.step() }
    session.expect_agreement()
    audit(session.document, session.drafts.values())
  }
}

test "a refused call changes nothing, and opening a draft changes no sector" (seed: u64) {
  set_time_limit(120s)
  var session = Session.new(seed)
  for _ in 0..200 {
    before = copy session.document
    draft_count = session.drafts.size
    if session.step() is not none { expect session.document == before }
    if session.drafts.size > draft_count {
      expect session.document.usage() == before.usage()
      expect sector_bytes(session.document) == sector_bytes(before)
    }
  }
}
