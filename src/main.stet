// The command line.
import cli
import io
import sockets
import system
import tasks
import terminal
import ./command_line { Command, GameOptions, Live, Options }
import ./terminal_output
import ./game { Game }
import ./ice_map
import ./input_files { BadInput, load, load_layout }
import ./key_file { KeyFile }
import ./layout { Layout }
import ./live { LiveGame }
import ./machine { Machine }
import ./play_command
import ./puck { ticks_per_second }
import ./record_file { RecordFile }
import ./replay
import ./screen { Screen, ticks_per_frame }
import ./session { Session }
import ./settings { Settings }

// After a signal to stop, a live game has this long to save its recording.
const grace = 5s

// Every tick is played with the settings that the command line asked for.
claim before Game.run_tick(game) {
  any cli.read<Options>(_, _, _, _, _) returned options {
    match options.command {
      :map(_) => false
      :play(_, _, asked) => are_as_asked(game.settings, asked.game)
      :live(_, asked) => are_as_asked(game.settings, asked.game)
    }
  }
}

// The machine has no other way to think or to act.
claim never uses Machine.act except [Game.run_tick]

// It only writes to a file that it has made, and only removes a name that it has taken. Before
// either, it has seen that the name still leads straight to that file, as the program left it.
claim before io.File.add(file, _) {
  any io.create_new(path, _) returned made { made.name == file.name and is_as_left(path) }
}

claim before io.remove(path, _) { io.create_new(path, _) returned _ and is_as_left(path) }

// `create_new` and `save_new` fail if anything has the name. There's no other way to open a file
// for writing, or to replace one.
claim never uses files except [
  files.read,
  io.create_new,
  io.save_new,
  io.File.add,
  io.File.sync,
  io.sync_parent,
  io.remove,
]

spec fn is_as_left(path: Path) -> Bool {
  last io.stat_no_follow(path) returned some(found) and io.File.stat(_) returned found
}

spec fn are_as_asked(settings: Settings, asked: GameOptions) -> Bool {
  (skill, usual) = (settings.skill, asked.level.skill)
  is_ticks_of(skill.reaction, asked.reaction, usual.reaction)
    and is_ticks_of(skill.hand_time, asked.hand_time, usual.hand_time)
    and skill.budget == (asked.budget else usual.budget)
    and settings.lines_up == asked.line_up
}

// These are the fewest hundredths of a second that last for the time, if one was given.
spec fn is_ticks_of(ticks: Int, given: Duration?, usual: Int) -> Bool {
  time = given else return ticks == usual
  ticks * 10_000 >= time.micros() > (ticks - 1) * 10_000
}

fn show_map(rods: Layout) { io.with_stdout(add => add(ice_map.draw(rods))) }

fn play_live(table_file: cli.File, options: Live) {
  // Restoring the terminal ends in a flush, which blocks if it's frozen, even after a signal. So
  // there's none between a game's first tick and its save.
  claim before Stdout.flush() { save called or not LiveGame.run_tick called }

  var game = LiveGame(load_layout(table_file), options.game.settings())
  keys = options.keys.map(file => load(file, text => key_file.parse(text)))
  if keys is none and not (Terminal.is_terminal(:input) and Terminal.is_terminal(:output)) {
    fail BadInput { message: "live needs a terminal for its input and output, or else --keys" }
  }

  (failure, _) = sockets.until_signal([:int, :term, :hup, :quit], grace, () => {
    record = options.record.map(file => RecordFile(file.path())) catch e {
      fail BadInput { message: "{e.unquoted()}" }
    }

    unsaved = if keys is some(file) {
      play_keys(edit game, file)
      save(game, record)
    } else {
      play_at_terminal(edit game, record)
    }

    as_cleanup(() => print_ending(game, keys is none, unsaved is not none))
    unsaved
  })

  // Failing any sooner would let a signal take the place of the exit code.
  if failure is some(e) { fail e }
}

fn play_keys(edit game: LiveGame, take keys: KeyFile) {
  ticks = game.game.settings.length
  for tick in 0..min(ticks, keys.quit_tick else ticks) {
    _ = game.run_tick(keys.keys_due(tick))
    if tick % ticks_per_second == 0 and not tasks.yield_now() { return }
  }
}

// Plays the game and saves it, and returns the save's failure. A terminal that fails ends the game
// as Q does.
fn play_at_terminal(edit live: LiveGame, record: RecordFile?) -> io.Error? {
  claim never uses Game.run_tick except [Session.advance]

  var has_screen = false, unsaved: io.Error? = none
  _ = terminal.full_screen(grace, window => {
    // The save comes first, since a frozen terminal can't be restored.
    has_screen = true
    play_in(window, edit live) catch e {
      unsaved = save(live, record)
      fail e
    }

    unsaved = save(live, record)
  }) catch e {
    if not tasks.is_canceled() { Log.line("rodhockey: the terminal failed: {e}") }
  }

  if has_screen { unsaved } else { save(live, record) }
}

fn play_in(window: terminal.Screen, edit live: LiveGame) {
  // Any other way to print would block on a frozen terminal.
  claim never uses Stdout except [terminal_output.write, terminal_output.wait_for_resize]

  (columns, rows) = window.size()
  display = Screen(live.game.layout, columns, rows)
  var session = Session(live.game, display, Clock.monotonic())
  var drawn: (Int, Bool)? = none
  while not live.game.is_over() and not session.has_quit {
    due = (live.game.ticks_played / ticks_per_frame, session.pace.is_paused())
    if drawn is none { terminal_output.write(screen.clear) }
    if drawn != due { terminal_output.write(session.frame(live, window.size().0)) }
    (input, redraw) = tasks.limit_waits(session.time_to_wait(Clock.monotonic()), () => {
      tasks.race(() => Stdin.read(4096), () => terminal_output.wait_for_resize(window))
    })

    if input is :closed | :failed(_) or tasks.is_canceled() { return }
    if redraw is some(set_up) { terminal_output.write(set_up) }
    drawn = if redraw is none { due } else { none }
    session.advance(edit live, if input is :ok(typed) { typed } else { [] }, Clock.monotonic())
  }
}

// Returns its failure, which is reported once the game has been printed.
fn save(live: LiveGame, record: RecordFile?) -> io.Error? {
  file = try record
  as_cleanup(() => file.keep(live.recording())) catch e { return e }
  none
}

fn print_ending(live: LiveGame, is_at_terminal: Bool, has_save_failed: Bool) {
  if has_save_failed and live.recording() is some(text) {
    io.write_stdout(text) catch _ {}  // The save's is the failure to report.
    return
  }

  if not is_at_terminal { return io.write_stdout(live.recording() else "") }

  // If the terminal has been closed, there's nobody to tell.
  io.write_stdout("{replay.final_remark(live.game.referee.score).in_full()}\n") catch _ {}
}

fn run(command: Command) {
  match command {
    :map(table_file) => show_map(load_layout(table_file))
    :play(table_file, script_file, options) => play_command.run(table_file, script_file, options)
    :live(table_file, options) => play_live(table_file, options)
  }
}

fn main() -> u8 {
  options = cli.read<Options>("rodhockey") catch e { return cli.report(e) }
  run(options.command) catch failure {
    return match failure {
      BadInput(bad) => io.report(2, "rodhockey: {system.unquoted_line(bad.message)}")
      io.Error(reason) => io.report(3, "rodhockey: the output is incomplete: {reason}")
    }
  }

  0
}
