test "short waits add up, and time without one earns a tenth back" {
  start = Clock.monotonic()
  var patience = Patience.new(2s)
  expect patience.hold(start) == start + 2s and patience.hold(start + 1s) == start + 2s

  patience.release(start + 1.5s)
  expect patience.hold(start + 2.5s) == start + 2.5s + 600ms

  patience.release(start + 1m)
  expect patience.hold(start + 24h) == start + 24h + 2s
}

test "in any pattern of waits, a group loses at most the lag and a tenth of its other time" (
  pattern: List<(u16, u16)>,
) {
  var patience = Patience.new(2s), now = Clock.monotonic(), held = 0s, running = 0s
  for (stall_ms, run_ms) in pattern {
    wait = min(Duration.from_ms(stall_ms), patience.hold(now) - now)
    held += wait
    expect held <= 2s + running / 10

    patience.release(now + wait)
    running += Duration.from_ms(run_ms)
    now += wait + Duration.from_ms(run_ms)
  }
}
