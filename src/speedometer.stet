// Measures a caller's pace: how long it takes over a block when it has one to work on. Time that it
// spends waiting for the server doesn't count, or every member of a slow group would look slow.

const sample_count = 32

pub type Speedometer {
  busy_since: MonotonicTime = MonotonicTime.distant_past(),
  samples: Deque<Duration> = Deque(),
  total: Duration = 0s,
}

pub fn Speedometer.new() -> Speedometer { Speedometer {} }

// The caller had nothing to work on, and has now been sent a block.
pub fn Speedometer.start(edit self, now: MonotonicTime) { @busy_since = now }

pub fn Speedometer.record_answer(edit self, now: MonotonicTime) {
  @samples.push_back(now - @busy_since)
  @total += now - @busy_since
  @busy_since = now
  if @samples.size > sample_count and @samples.pop_front() is some(oldest) { @total -= oldest }
}

pub fn Speedometer.pace(self) -> Duration? {
  if @samples.is_empty() { none } else { @total / @samples.size }
}

test "waiting isn't counted, and a stall is forgotten in time" {
  start = Clock.monotonic()
  var speedometer = Speedometer.new()
  expect speedometer.pace() is none

  speedometer.start(start)
  speedometer.record_answer(start + 9s)
  expect speedometer.pace() == 9s

  speedometer.start(start + 1h)
  for n in 1..=sample_count { speedometer.record_answer(start + 1h + 5ms * n) }
  expect speedometer.pace() == 5ms
}
