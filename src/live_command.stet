// The `live` command: keys play the home side, from the terminal or from a file.
import cli
import io
import sockets
import tasks
import ./command_line { Live }
import ./input_files { BadInput, load, load_layout }
import ./key_file { KeyFile }
import ./live { LiveGame }
import ./live_terminal
import ./puck { ticks_per_second }
import ./record_file { RecordFile }
import ./recorder { Recorder }
import ./replay

// After a signal to stop, the game has this long to be saved.
const grace = 5s

type KeySource = terminal | file(KeyFile)

pub fn run(table_file: cli.File, options: Live) {
  // However the game ends, it's saved just once.
  claim RecordFile.keep.calls.size <= 1
  claim after RecordFile.new(_) returned _ { RecordFile.keep called }

  // Restoring the terminal ends in a flush, which blocks if it's frozen, even after a signal. So
  // there's none between a game's first tick and its save.
  claim before Stdout.flush() { Recorder.save_once called or not LiveGame.run_tick called }

  var live = LiveGame(load_layout(table_file), options.game.settings())
  source = key_source(options.keys)
  (failure, _) = sockets.until_signal([:int, :term, :hup, :quit], grace, () => {
    record = options.record.map(file => RecordFile(file.path())) catch e {
      fail BadInput { message: "{e.unquoted()}" }
    }

    var recorder = Recorder(record)
    match source {
      :terminal => live_terminal.play(edit live, edit recorder, grace)
      :file(keys) => play_keys(edit live, keys)
    }

    // A game at a terminal has been saved already, unless that couldn't be set up.
    recorder.save_once(live)
    as_cleanup(() => print_ending(live, source, recorder))
    recorder.failure
  })

  // Failing any sooner would let a signal take the place of the exit code.
  if failure is some(e) { fail e }
}

fn key_source(keys: cli.File?) -> KeySource {
  if keys is some(file) { return :file(load(file, text => key_file.parse(text))) }
  if Terminal.is_terminal(:input) and Terminal.is_terminal(:output) { return :terminal }
  fail BadInput { message: "live needs a terminal for its input and output, or else --keys" }
}

fn play_keys(edit live: LiveGame, take keys: KeyFile) {
  length = live.game.settings.length
  for tick in 0..min(length, keys.quit_tick else length) {
    _ = live.run_tick(keys.keys_due(tick))
    if tick % ticks_per_second == 0 and not tasks.yield_now() { return }
  }
}

fn print_ending(live: LiveGame, source: KeySource, recorder: Recorder) {
  if recorder.failure is not none and live.recording() is some(text) {
    io.write_stdout(text) catch _ {}  // The save's is the failure to report.
    return
  }

  match source {
    :file(_) => io.write_stdout(live.recording() else "")
    :terminal => {
      score = replay.final_remark(live.game.referee.score).in_full()
      io.write_stdout("{score}\n") catch _ {}  // If it has been closed, there's nobody to tell.
    }
  }
}
