// Plays a live game at the terminal, in real time.
import system { FsError }
import tasks
import terminal
import ./game { Game }
import ./live { LiveGame }
import ./recorder { Recorder }
import ./screen { Screen, ticks_per_frame }
import ./session { Session }
import ./terminal_output

// Plays until the game is over or is ended, and saves it before the terminal is restored, since a
// frozen one can't be. A terminal that fails ends the game as Q does.
pub fn play(edit live: LiveGame, edit recorder: Recorder, grace: Duration) {
  claim never uses Game.run_tick except [Session.advance]

  _ = terminal.full_screen(grace, window => {
    var failure: FsError? = none
    play_in(window, edit live) catch e { failure = e }
    recorder.save_once(live)
    if failure is some(e) { fail e }
  }) catch e {
    if not tasks.is_canceled() { Log.line("rodhockey: the terminal failed: {e}") }
  }
}

fn play_in(window: terminal.Screen, edit live: LiveGame) {
  // Any other way to print would block on a frozen terminal.
  claim never uses Stdout except [terminal_output.write, terminal_output.wait_for_resize]

  (columns, rows) = window.size()
  display = Screen(live.game.layout, columns, rows)
  var session = Session(live.game, display, Clock.monotonic())
  var drawn: (Int, Bool)? = none
  while not live.game.is_over() and not session.has_quit {
    due = (live.game.ticks_played / ticks_per_frame, session.pace.is_paused())
    if drawn is none { terminal_output.write(screen.clear) }
    if drawn != due { terminal_output.write(session.frame(live, window.size().0)) }
    (input, redraw) = tasks.limit_waits(session.time_to_wait(Clock.monotonic()), () => {
      tasks.race(() => Stdin.read(4096), () => terminal_output.wait_for_resize(window))
    })

    if input is :closed | :failed(_) or tasks.is_canceled() { return }
    if redraw is some(set_up) { terminal_output.write(set_up) }
    drawn = if redraw is none { due } else { none }
    session.advance(edit live, if input is :ok(typed) { typed } else { [] }, Clock.monotonic())
  }
}
