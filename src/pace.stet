// When a live game's ticks are played. The game itself never sees the time, so a pause or a stall
// can only put its ticks off.
import ./puck { ticks_per_second }

const tick_time = 1s / ticks_per_second

// After a longer delay than this, the game goes on from where it was, and doesn't catch up.
const longest_delay = 100ms

// It has when the last tick was due, or the game was resumed, and none while it's paused.
pub type Pace { last_due: MonotonicTime? = none }

pub fn Pace.new() -> Pace { Pace {} }

pub fn Pace.is_paused(self) -> Bool { @last_due is none }

pub fn Pace.pause_or_resume(edit self, now: MonotonicTime) {
  @last_due = if @is_paused() { now } else { none }
}

// Returns how long it is until the next tick is due, which is negative if that's late.
pub fn Pace.time_to_tick(self, now: MonotonicTime) -> Duration? {
  (try @last_due) + tick_time - now
}

// Returns whether a tick is due, and if so, counts it as played.
pub fn Pace.take_tick(edit self, now: MonotonicTime) -> Bool {
  claim result == (old @last_due is some(due) and now - due >= 10ms)

  // After a stall, the next tick is a whole tick's time away.
  claim if old @last_due is some(due) and now - due > 100ms { @last_due == now }

  last = @last_due else return false
  if now - last < tick_time { return false }
  @last_due = if now - last > longest_delay { now } else { last + tick_time }
  true
}
