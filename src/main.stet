// The command line. This is the only module that reads files or prints.
import cli
import io
import system
import ./game { Game, Limits }
import ./ice_map
import ./layout { Layout }
import ./lines { FileError }
import ./machine { Machine }
import ./puck { ticks_per_second }
import ./replay { Commentator, Remark }
import ./screen { Screen }
import ./script
import ./skill { Budget, Level, Skill }

const ticks_per_frame = 3

// Table hockey against a machine that has only two hands.
data Options { command: Command }

type Command =
  | map(table_file: cli.File)                                // show the ice that nobody can reach
  | play(table_file: cli.File, script_file: cli.File, Play)  // play a script against the machine

type Wait = Duration where it >= 0s, "can't be negative"
type Span = Duration where it > 0s, "has to be more than 0s"

data Play {
  level: Level = :easy,  // how good the machine is
  reaction: Wait?,       // its reaction time, in place of the level's
  hand_time: Span?,      // how long its hand takes from one rod to the next
  budget: Budget?,       // how many steps it may plan in a tick
  length: Span = 120s,   // how long the game lasts
  seed: Int = 1,         // chooses how the face-offs fall
  ticks: Bool,           // also print where everything is in every tick
  watch: Bool,           // show the game on the terminal as it's played
} where not (ticks and watch), "--ticks and --watch can't be used together"

Options is cli.Cli { command as "COMMAND" }
Play is cli.Cli { level as "--level" }

// Every tick is played with the reaction time, hand time and budget that the command line asked
// for.
claim before Game.run_tick(game) {
  any cli.read<Options>(_, _, _, _, _) returned options {
    options.command is :play(_, _, asked) and are_as_asked(game.limits(), asked)
  }
}

// The machine has no other way to think or to act.
claim never uses Machine.act except [Game.run_tick]

spec fn are_as_asked(limits: Limits, asked: Play) -> Bool {
  usual = asked.level.skill
  is_ticks_of(limits.reaction, asked.reaction, usual.reaction)
    and is_ticks_of(limits.travel, asked.hand_time, usual.travel)
    and limits.budget == (asked.budget else usual.budget)
}

// These are the fewest hundredths of a second that last for the time, if one was given.
spec fn is_ticks_of(ticks: Int, given: Duration?, usual: Int) -> Bool {
  time = given else return ticks == usual
  ticks * 10_000 >= time.micros() > (ticks - 1) * 10_000
}

// Holds the message for the user.
data BadInput { message: Text }

fn load<T: Owned>(file: cli.File, parse: fn(Str) -> T fails FileError) -> T {
  text = io.read_text(file.path()) catch e { fail BadInput { message: "{e.unquoted()}" } }
  parse(text) catch e {
    line = if e.line_number is some(number) { ":{number}" } else { "" }
    fail BadInput { message: "{file.text()}{line}: {e.message}" }
  }
}

fn load_layout(file: cli.File) -> Layout { load(file, text => layout.parse(text)) }

// This rounds up, so that the machine is never quicker than it was set to be.
fn to_ticks(time: Duration) -> Int {
  claim result * 10_000 >= time.micros() > (result - 1) * 10_000

  time.micros().ceil_div(1_000_000 / ticks_per_second)
}

fn Play.skill(self) -> Skill {
  usual = @level.skill
  Skill {
    ..usual,
    reaction: @reaction.map(time => to_ticks(time)) else usual.reaction,
    travel: @hand_time.map(time => to_ticks(time)) else usual.travel,
    budget: @budget else usual.budget,
  }
}

fn show_map(rods: Layout) { io.with_stdout(add => add(ice_map.draw(rods))) }

fn play(table_file: cli.File, script_file: cli.File, options: Play) {
  rods = load_layout(table_file)
  moves = load(script_file, text => script.parse(text, rods.home))
  var game = Game(rods, moves, options.skill(), options.seed)
  ticks = to_ticks(options.length)
  if options.watch { return watch(edit game, ticks) }
  io.with_stdout(add => replay.write(edit game, ticks, options.ticks, add))
}

fn terminal_size() -> (Int, Int) {
  if Terminal.size(:output) is :ok(columns, rows) { (columns, rows) } else { (80, 24) }
}

fn watch(edit game: Game, ticks: Int) {
  (columns, rows) = terminal_size()
  display = Screen(game.layout, columns, rows)
  var commentator = Commentator(), remark = Remark { words: "" }
  began = Clock.monotonic()
  io.write_stdout(screen.clear)
  for played in 1..=ticks {
    tick = game.run_tick()
    if commentator.remark(game, tick) is some(latest) { remark = latest }
    if played == ticks { remark = replay.final_remark(game.referee.score) }
    if played % ticks_per_frame == 0 or played == ticks {
      // `tasks.sleep` would link the runtime for tasks, which more than doubles the memory in use.
      _ = Timer.sleep(began + 1s * played / ticks_per_second - Clock.monotonic())
      io.write_stdout(display.frame(game, tick, remark, terminal_size().0))
    }
  }
}

fn run(command: Command) {
  match command {
    :map(table_file) => show_map(load_layout(table_file))
    :play(table_file, script_file, options) => play(table_file, script_file, options)
  }
}

fn main() -> u8 {
  options = cli.read<Options>("rodhockey") catch e { return cli.report(e) }
  run(options.command) catch failure {
    return match failure {
      BadInput(bad) => io.report(2, "rodhockey: {system.unquoted_line(bad.message)}")
      io.Error(reason) => io.report(3, "rodhockey: the output is incomplete: {reason}")
    }
  }

  0
}
