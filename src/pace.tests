// Returns how many ticks can be played at this moment.
fn Pace.take_all(edit self, now: MonotonicTime) -> Int {
  var ticks = 0
  while @take_tick(now) { ticks += 1 }
  ticks
}

test "it starts paused, and no time in a pause is made up for" {
  var pace = Pace(), now = Clock.monotonic()
  for pause in [1h, 50ms, 0s] {
    now += pause
    expect pace.is_paused() and pace.time_to_tick(now) is none and pace.take_all(now) == 0
    pace.pause_or_resume(now)
    expect pace.time_to_tick(now) == 10ms and pace.take_all(now + 9ms) == 0
    now += 10ms
    expect pace.take_all(now) == 1
    pace.pause_or_resume(now)
  }
}

test "it catches up after a delay of up to 0.1 s, and not after a longer one" {
  (delay, ticks) = each((20ms, 2), (100ms, 10), (100_001us, 1), (1h, 1))
  var pace = Pace()
  began = Clock.monotonic()
  pace.pause_or_resume(began)
  expect pace.take_all(began + delay) == ticks and pace.time_to_tick(began + delay) == 10ms
}

test "the game's clock is never ahead of the time that it has been running" (
  steps: List<(u8, Bool)>,
) {
  var pace = Pace(), now = Clock.monotonic(), running = 0s, ticks = 0
  for (ms, is_space) in steps {
    now += 1ms * Int(ms)
    if not pace.is_paused() {
      running += if ms > 100 { 10ms } else { 1ms * Int(ms) }
    }

    if is_space { pace.pause_or_resume(now) }
    ticks += pace.take_all(now)
    expect 10ms * ticks <= running
  }
}
