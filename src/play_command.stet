// The `play` command: a script plays the home side.
import cli
import io
import ./command_line { Play }
import ./game { Game }
import ./input_files { load, load_layout }
import ./recording
import ./replay
import ./script
import ./watch

pub fn run(table_file: cli.File, script_file: cli.File, options: Play) {
  rods = load_layout(table_file)
  (moves, summary) =
    load(script_file, text => (script.parse(text, rods.home), recording.read(text)))
  var game = Game(rods, moves, options.game.settings())
  if options.watch {
    watch.show(edit game)
  } else {
    io.with_stdout(add => replay.write(edit game, options.ticks, add))
  }

  if summary?.warning(game.settings, game.referee.score) is some(warning) {
    io.print_error("rodhockey: warning: {warning}")
  }
}
