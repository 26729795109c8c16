// The commands and their options. The comments beside them are the text of `--help`.
import cli
import ./puck { ticks_per_second }
import ./settings { Settings }
import ./skill { Budget, Level, Skill }

// Table hockey against a machine that has only two hands.
pub data Options { command: Command }

pub type Command =
  | map(table_file: cli.File)  // show the ice that nobody can reach
  | play(table_file: cli.File, script_file: cli.File, Play)  // play a script against the machine
  | live(table_file: cli.File, Live)  // play against the machine from the keyboard

pub type Wait = Duration where it >= 0s, "can't be negative"
pub type Span = Duration where it > 0s, "has to be more than 0s"

// The options that `play` and `live` share.
pub data GameOptions {
  level: Level = :easy,  // how good the machine is
  reaction: Wait?,       // its reaction time, in place of the level's
  hand_time: Span?,      // how long its hand takes from one rod to the next
  budget: Budget?,       // how many steps it may plan in a tick
  length: Span = 120s,   // how long the game lasts
  seed: Int = 1,         // chooses how the face-offs fall
  line_up: Bool,         // after a goal, put every player back where it started
}

pub data Play {
  game: GameOptions,
  ticks: Bool,  // also print where everything is in every tick
  watch: Bool,  // show the game on the terminal as it's played
} where not (ticks and watch), "--ticks and --watch can't be used together"

pub data Live {
  game: GameOptions,
  record: cli.File?,  // save the game in this new file, as a script
  keys: cli.File?,    // take the keys from this file, and print the recording
}

pub Options is cli.Cli { command as "COMMAND" }
pub GameOptions is cli.Cli { level as "--level" }
pub Play is cli.Cli {}
pub Live is cli.Cli {}

pub fn GameOptions.settings(self) -> Settings {
  usual = @level.skill
  skill = Skill {
    ..usual,
    reaction: @reaction.map(time => to_ticks(time)) else usual.reaction,
    hand_time: @hand_time.map(time => to_ticks(time)) else usual.hand_time,
    budget: @budget else usual.budget,
  }

  Settings { level: @level, skill, seed: @seed, length: to_ticks(@length), lines_up: @line_up }
}

// This rounds up, so that the machine is never quicker than it was set to be.
fn to_ticks(time: Duration) -> Int {
  claim result * 10_000 >= time.micros() > (result - 1) * 10_000

  time.micros().ceil_div(1_000_000 / ticks_per_second)
}
