// Runs the command that was asked for, and chooses the exit code. The claims here are about the
// whole program.
import cli
import io
import system
import ./command_line { Command, GameOptions, Options }
import ./game { Game }
import ./ice_map
import ./input_files { BadInput, load_layout }
import ./live_command
import ./machine { Machine }
import ./play_command
import ./settings { Settings }

// Every tick is played with the settings that the command line asked for.
claim before Game.run_tick(game) {
  any cli.read<Options>(_, _, _, _, _) returned options {
    match options.command {
      :map(_) => false
      :play(_, _, asked) => are_as_asked(game.settings, asked.game)
      :live(_, asked) => are_as_asked(game.settings, asked.game)
    }
  }
}

// The machine has no other way to think or to act.
claim never uses Machine.act except [Game.run_tick]

// It only writes to a file that it has made, and only removes a name that it has taken. Before
// either, it has seen that the name still leads straight to that file, as the program left it.
claim before io.File.add(file, _) {
  any io.create_new(path, _) returned made { made.name == file.name and is_as_left(path) }
}

claim before io.remove(path, _) { io.create_new(path, _) returned _ and is_as_left(path) }

// `create_new` and `save_new` fail if anything has the name. There's no other way to open a file
// for writing, or to replace one.
claim never uses files except [
  files.read,
  io.create_new,
  io.save_new,
  io.File.add,
  io.File.sync,
  io.sync_parent,
  io.remove,
]

spec fn is_as_left(path: Path) -> Bool {
  last io.stat_no_follow(path) returned some(found) and io.File.stat(_) returned found
}

spec fn are_as_asked(settings: Settings, asked: GameOptions) -> Bool {
  (skill, usual) = (settings.skill, asked.level.skill)
  is_ticks_of(skill.reaction, asked.reaction, usual.reaction)
    and is_ticks_of(skill.hand_time, asked.hand_time, usual.hand_time)
    and skill.budget == (asked.budget else usual.budget)
    and settings.lines_up == asked.line_up
}

// These are the fewest hundredths of a second that last for the time, if one was given.
spec fn is_ticks_of(ticks: Int, given: Duration?, usual: Int) -> Bool {
  time = given else return ticks == usual
  ticks * 10_000 >= time.micros() > (ticks - 1) * 10_000
}

fn show_map(table_file: cli.File) {
  rods = load_layout(table_file)
  io.with_stdout(add => add(ice_map.draw(rods)))
}

fn run(command: Command) {
  match command {
    :map(table_file) => show_map(table_file)
    :play(table_file, script_file, options) => play_command.run(table_file, script_file, options)
    :live(table_file, options) => live_command.run(table_file, options)
  }
}

fn main() -> u8 {
  options = cli.read<Options>("rodhockey") catch e { return cli.report(e) }
  run(options.command) catch failure {
    return match failure {
      BadInput(bad) => io.report(2, "rodhockey: {system.unquoted_line(bad.message)}")
      io.Error(reason) => io.report(3, "rodhockey: the output is incomplete: {reason}")
    }
  }

  0
}
