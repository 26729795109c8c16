// Someone at a terminal, playing a live game: the keys that they've pressed, and what they're
// shown.
import ./controls { Key }
import ./game { Game, Tick }
import ./keyboard { Keyboard }
import ./live { LiveGame }
import ./pace { Pace }
import ./referee { Report }
import ./replay { Commentator, Remark }
import ./screen { Screen, Seat }

// In a pause there's no tick to wake for, but the keyboard still has to notice a silence.
const idle_wait = 50ms

pub type Session {
  pub readonly pace: Pace = Pace(),
  pub readonly has_quit: Bool = false,
  keyboard: Keyboard,
  keys: List<Key> = [],  // for the next tick
  display: Screen,
  last_tick: Tick,
  commentator: Commentator = Commentator(),
  remark: Remark = Remark { words: "Press Space to start" },
}

pub fn Session.new(game: Game, take display: Screen, now: MonotonicTime) -> Session {
  last_tick = Tick { action: game.machine.hands.at_rest(), steps: 0, report: Report {} }
  Session { keyboard: Keyboard(now), display, last_tick }
}

// Returns how long to wait for keys. A game that's behind still listens, or Q couldn't end it.
pub fn Session.time_to_wait(self, now: MonotonicTime) -> Duration {
  max(@pace.time_to_tick(now) else idle_wait, 1ms)
}

// Takes what has been typed, if anything, and then plays a tick if one is due.
pub fn Session.advance(edit self, edit live: LiveGame, typed: [u8], now: MonotonicTime) {
  // However long it has been, the machine gets at most one turn, and none in a pause.
  claim Game.run_tick.calls.size == live.game.ticks_played - old live.game.ticks_played <= 1
  claim if @pace.is_paused() { identical(live, old live) }
  claim before LiveGame.run_tick(_, _) { Pace.take_tick returned true }

  for press in @keyboard.hear(typed, now) {
    match press {
      :move(key) => if not @pace.is_paused() { @keys.push(key) }
      :space => @pace.pause_or_resume(now)
      :quit => @has_quit = true
    }
  }

  if @has_quit or not @pace.take_tick(now) { return }
  if live.game.ticks_played == 0 { @remark = Remark { words: "" } }
  @last_tick = live.run_tick(@keys)
  @keys.clear()
  if @commentator.remark(live.game, @last_tick) is some(latest) { @remark = latest }
}

// A terminal that's giving raw keys needs CR LF for a new line.
pub fn Session.frame(self, live: LiveGame, columns: Int) -> Text {
  seat = Seat { your_rod: live.your_rod(), is_paused: @pace.is_paused() }
  @display.frame(live.game, @last_tick, @remark, columns, seat).replace("\n", "\r\n")
}
