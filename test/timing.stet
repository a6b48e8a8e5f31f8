// What the scripts in this folder share. They run side by side, so any one try may be held up.

pub fn time<E>(work: fn() fails E) -> Duration fails E {
  start = Clock.monotonic()
  work()
  Clock.monotonic() - start
}

// Returns the shortest time of several tries, which leaves out any pause. Each try times itself, so
// that it can leave out what it has to set up.
pub fn best_of<E>(tries: Size, attempt: fn() -> Duration fails E) -> Duration fails E {
  var best = 1h
  for _ in 0..tries { best = min(best, attempt()) }
  best
}

// Compares the times that the same work takes in a small document and in a large one.
pub type Report { few: Size, many: Size, most_slowdown: Size, has_passed: Bool = true }

pub fn Report.new(few: Size, many: Size, most_slowdown: Size) -> Report {
  Report { few, many, most_slowdown }
}

// `bulk` is what the two documents have a few and many of.
pub fn Report.compare(edit self, work: Str, bulk: Str, with_few: Duration, with_many: Duration) {
  line = "{work}: {with_many} with {@many} {bulk}, and {with_few} with {@few}"
  if with_many <= with_few * @most_slowdown { return Console.print(line) }
  Log.line("too slow: {line}")
  @has_passed = false
}

pub fn Report.exit_code(self) -> u8 {
  if @has_passed { 0 } else { 1 }
}
