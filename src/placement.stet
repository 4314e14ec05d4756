// Chooses a caller's group by its speed. A pace is the time for one block, so less is faster.

// An open group that a caller could join.
pub data Offer { group: Size, pace: Duration }

pub fn is_much_slower(pace: Duration, other: Duration) -> Bool { pace > other * 2 }

// This is stricter than the test that parts them, so that groups don't merge and split by turns.
pub fn can_merge(pace: Duration, other: Duration) -> Bool {
  max(pace, other) - min(pace, other) <= min(pace, other) / 2
}

// A newcomer's speed isn't known. If it's slow, it will be moved, and the others can stay put.
pub fn fastest(offers: [Offer]) -> Size? { offers.min_by(offer => offer.pace)?.group }

pub fn matching(offers: [Offer], pace: Duration) -> Size? {
  claim result is none or any offer in offers { offer.group == result }

  alike = offers.filter(
    offer => not is_much_slower(pace, offer.pace) and not is_much_slower(offer.pace, pace)
  )
  alike.min_by(offer => (offer.pace - pace).abs())?.group
}

// Where to move a caller that's too slow for its group. Each open position costs seeks, so `free`
// is only used if no group matches. Failing that, the caller gets as near its own speed as it can
// without being slowed down, which may mean staying.
pub fn for_slow_caller(
  offers: [Offer],
  free: Size?,
  pace: Duration,
  group_pace: Duration,
) -> Size? {
  claim result is none or result == free or any offer in offers { offer.group == result }

  between = offers.filter(offer => is_much_slower(offer.pace, group_pace) and offer.pace < pace)
  matching(offers, pace) else free else between.max_by(offer => offer.pace)?.group
}

test "a slow caller's choices, from best to worst" {
  offers = [
    Offer { group: 0, pace: 1ms },
    Offer { group: 1, pace: 10ms },
    Offer { group: 2, pace: 1s },
  ]
  expect for_slow_caller(offers, 3, 20ms, 1ms) == 1
  expect for_slow_caller(offers, 3, 21ms, 1ms) == 3
  expect for_slow_caller(offers, none, 21ms, 1ms) == 1
  expect for_slow_caller(offers, none, 21ms, 10ms) is none
}
