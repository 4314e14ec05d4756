// Measures a caller's pace: how long it takes to confirm a block when it has one to work on. Time
// that it spends waiting for the server doesn't count, or all of a slow group would look slow.

const sample_count = 32

pub type Speedometer {
  pub readonly busy_since: MonotonicTime? = none,  // when it began on its next block, if it has one
  samples: Deque<Duration> = Deque(),
  total: Duration = 0s,
}

pub fn Speedometer.new() -> Speedometer { Speedometer {} }

// Notes that the caller has a block to get on with.
pub fn Speedometer.record_work(edit self, now: MonotonicTime) {
  // Being sent more, or the same block again, doesn't make a stalled caller look lively.
  claim @busy_since == ((old @busy_since) else now)

  if @busy_since is none { @busy_since = now }
}

pub fn Speedometer.record_confirmation(edit self, now: MonotonicTime, has_more: Bool) {
  sample = @silence(now)
  @samples.push_back(sample)
  @total += sample
  if @samples.size > sample_count and @samples.pop_front() is some(oldest) { @total -= oldest }
  @busy_since = if has_more { now } else { none }
}

// How long the caller has had work without confirming any.
pub fn Speedometer.silence(self, now: MonotonicTime) -> Duration { now - (@busy_since else now) }

pub fn Speedometer.pace(self) -> Duration? {
  if @samples.is_empty() { none } else { @total / @samples.size }
}

// Unlike `pace`, this shows a stall before it's over.
pub fn Speedometer.pace_with_silence(self, now: MonotonicTime) -> Duration {
  (@total + @silence(now)) / max(@samples.size, 1)
}

test "waiting isn't counted, and a stall is forgotten in time" {
  start = Clock.monotonic()
  var speedometer = Speedometer.new()
  speedometer.record_work(start)
  expect speedometer.pace() is none and speedometer.pace_with_silence(start + 4s) == 4s

  speedometer.record_confirmation(start + 9s, has_more: false)
  expect speedometer.pace() == 9s and speedometer.silence(start + 1h) == 0s

  speedometer.record_work(start + 1h)
  for n in 1..=sample_count {
    speedometer.record_confirmation(start + 1h + 5ms * n, has_more: true)
  }

  expect speedometer.pace() == 5ms
}
