// The command line. This is the only module that reads files or prints.
import cli
import io
import system
import ./game { Game }
import ./ice_map
import ./layout { Layout }
import ./lines { FileError }
import ./machine { Skill }
import ./planner { Budget }
import ./puck { ticks_per_second }
import ./replay
import ./script

// Table hockey against a machine that has only two hands.
data Options { command: Command }

type Command =
  | map(table_file: cli.File)                                // show the ice that nobody can reach
  | play(table_file: cli.File, script_file: cli.File, Play)  // play a script against the machine

type Wait = Duration where it >= 0s, "can't be negative"
type Span = Duration where it > 0s, "has to be more than 0s"

data Play {
  reaction: Wait = 400ms,   // the machine's reaction time
  hand_time: Span = 150ms,  // how long its hand takes from one rod to the next
  budget: Budget = 300,     // how many steps it may plan in a tick
  length: Span = 120s,      // how long the game lasts
  seed: Int = 1,            // chooses how the face-offs fall
  ticks: Bool,              // also print where everything is in every tick
}

Options is cli.Cli { command as "COMMAND" }
Play is cli.Cli

// Holds the message for the user.
data BadInput { message: Text }

fn load<T: Owned>(file: cli.File, parse: fn(Str) -> T fails FileError) -> T {
  text = io.read_text(file.path()) catch e { fail BadInput { message: "{e.unquoted()}" } }
  parse(text) catch e {
    line = if e.line_number is some(number) { ":{number}" } else { "" }
    fail BadInput { message: "{file.text()}{line}: {e.message}" }
  }
}

fn load_layout(file: cli.File) -> Layout { load(file, text => layout.parse(text)) }

// This rounds up, so that the machine is never quicker than it was set to be.
fn to_ticks(time: Duration) -> Int {
  claim result * 10_000 >= time.micros() > (result - 1) * 10_000

  time.micros().ceil_div(1_000_000 / ticks_per_second)
}

fn play(table_file: cli.File, script_file: cli.File, options: Play) {
  rods = load_layout(table_file)
  moves = load(script_file, text => script.parse(text, rods.home))
  skill = Skill {
    reaction: to_ticks(options.reaction),
    travel: to_ticks(options.hand_time),
    budget: options.budget,
  }

  var game = Game(rods, moves, skill, options.seed)
  io.with_stdout(add => replay.write(edit game, to_ticks(options.length), options.ticks, add))
}

fn run(command: Command) {
  match command {
    :map(table_file) => io.with_stdout(add => add(ice_map.draw(load_layout(table_file))))
    :play(table_file, script_file, options) => play(table_file, script_file, options)
  }
}

fn main() -> u8 {
  options = cli.read<Options>("rodhockey") catch e { return cli.report(e) }
  run(options.command) catch failure {
    return match failure {
      BadInput(bad) => io.report(2, "rodhockey: {system.unquoted_line(bad.message)}")
      io.Error(reason) => io.report(3, "rodhockey: the output is incomplete: {reason}")
    }
  }

  0
}
