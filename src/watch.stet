// Shows a game on the terminal in real time, for `play --watch`.
import io
import ./game { Game }
import ./puck { ticks_per_second }
import ./replay { Commentator, Remark }
import ./screen { Screen, ticks_per_frame }

// Plays the game to its end.
pub fn show(edit game: Game) {
  (columns, rows) = terminal_size()
  display = Screen(game.layout, columns, rows)
  var commentator = Commentator(), remark = Remark { words: "" }
  began = Clock.monotonic()
  io.write_stdout(screen.clear)
  while not game.is_over() {
    tick = game.run_tick()
    if commentator.remark(game, tick) is some(latest) { remark = latest }
    if game.is_over() { remark = replay.final_remark(game.referee.score) }
    if game.ticks_played % ticks_per_frame == 0 or game.is_over() {
      _ = Timer.sleep(began + 1s * game.ticks_played / ticks_per_second - Clock.monotonic())
      io.write_stdout(display.frame(game, tick, remark, terminal_size().0))
    }
  }
}

fn terminal_size() -> (Int, Int) {
  if Terminal.size(:output) is :ok(columns, rows) { (columns, rows) } else { (80, 24) }
}
