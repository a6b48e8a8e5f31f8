import system { FakeLog, FakeStdout }

test "the canceled words are gone, and the committed ones are saved" {
  var stdout = FakeStdout.new()
  code = with Console = edit stdout, Log = FakeLog.new() { main() }
  expect code == 0
  expect stdout.out.utf8_lossy().lines() == [
    "In the section:     O come, O come, ye faithful (7 saved, 1 drafted, 0 free)",
    "In the document:    O come, O come              (7 saved, 1 drafted, 0 free)",
    "After a cancel:     O come, O come              (7 saved, 0 drafted, 1 free)",
    "The old handle:     the draft has been committed or canceled",
    "Saved and loaded:   O come, O come, Emmanuel    (7 saved, 0 drafted, 0 free)",
  ]
}
