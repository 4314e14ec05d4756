// How long a group may wait for members who are much slower than one that has nothing to do.
//
// The allowance belongs to the group and not to each caller, or a stream of slow newcomers could
// hold it up for ever. It comes back slowly, or a caller could do the same with many short waits.

// It takes ten seconds of not being held up to earn back one of waiting.
const recovery_ratio = 10

pub type Lag = Duration where it >= 0s

type Phase = running(since: MonotonicTime, saved: Lag) | held(until: MonotonicTime)

pub type Patience { pub readonly max_lag: Lag, phase: Phase }

pub fn Patience.new(max_lag: Lag) -> Patience {
  Patience { max_lag, phase: :running(MonotonicTime.distant_past(), max_lag) }
}

// When the group stops waiting, if it's held up.
pub fn Patience.deadline(self) -> MonotonicTime? {
  if @phase is :held(until) { until } else { none }
}

// Notes that the group is held up, and returns when it has to stop waiting.
pub fn Patience.hold(edit self, now: MonotonicTime) -> MonotonicTime {
  claim @deadline() == result and @max_lag == old @max_lag

  // A wait ends within the allowed lag of its start, and is never extended.
  claim if (old self).deadline() is some(until) {
    result == until
  } else {
    result - now <= @max_lag
  }

  deadline = match @phase {
    :held(until) => until
    :running(since, saved) => now + min(saved + (now - since) / recovery_ratio, @max_lag)
  }

  @phase = :held(deadline)
  deadline
}

// Notes that the group isn't held up.
pub fn Patience.release(edit self, now: MonotonicTime) {
  claim @deadline() is none and @max_lag == old @max_lag

  if @phase is :held(until) { @phase = :running(now, max(until - now, 0s)) }
}
