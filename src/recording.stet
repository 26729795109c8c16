// A recording is a script with the game's settings on its first line, and its score on its last.
//
//   # --level easy --reaction 800ms --hand-time 400ms --budget 20 --seed 1 --length 1500ms
//   0.20 centre slide 40
//   # Final score: home 0, machine 0
import ./game { Game }
import ./lines
import ./puck { ticks_per_second }
import ./referee { Score }
import ./replay
import ./skill { Level }

const ms_per_tick = 1000 / ticks_per_second

// How a game was played. The times are in ticks.
pub data Settings {
  level: Level,
  reaction: Int,
  hand_time: Int,
  budget: Int,
  seed: Int,
  length: Int,
  lines_up: Bool,
}

// Returns the settings of the game so far, which doesn't keep its level or its seed.
pub fn Settings.of(game: Game, level: Level, seed: Int) -> Settings {
  Settings {
    level,
    reaction: game.machine.reflex.ticks,
    hand_time: game.machine.hands.hand_time,
    budget: game.machine.planner.budget,
    seed,
    length: game.ticks_played,
    lines_up: game.referee.lines_up,
  }
}

pub fn write(settings: Settings, movements: Str, score: Score) -> Text {
  line_up = if settings.lines_up { " --line-up" } else { "" }
  "# --level {settings.level.name} --reaction {in_ms(settings.reaction)}"
    + " --hand-time {in_ms(settings.hand_time)} --budget {settings.budget}"
    + " --seed {settings.seed} --length {in_ms(settings.length)}{line_up}\n"
    + "{movements}# {replay.final_remark(score).in_full()}\n"
}

fn in_ms(ticks: Int) -> Text { "{ticks * ms_per_tick}ms" }

// What a recording says of its game. `options` is the settings as they're written, and there's no
// score if it has been cut short.
pub type Summary { options: Text, settings: Settings, score: Score? }

// Returns none for a script that isn't a recording.
pub fn read(text: Str) -> Summary? {
  words = lines.first_line(text).words().list()
  settings = try read_settings(words)
  Summary { options: words[1..].join(" "), settings, score: read_score(lines.last_line(text)) }
}

fn read_settings(words: [Str]) -> Settings? {
  lines_up = words.last() == "--line-up"
  [
    "#",
    "--level",
    level,
    "--reaction",
    reaction,
    "--hand-time",
    hand_time,
    "--budget",
    budget,
    "--seed",
    seed,
    "--length",
    length,
  ] = words[..words.size - Int(lines_up)] else return none

  Settings {
    level: try Level.from_name(level),
    reaction: try read_time(reaction),
    hand_time: try read_time(hand_time),
    budget: try budget.parse_digits(10),
    seed: try seed.to_int(),
    length: try read_time(length),
    lines_up,
  }
}

// This rounds up to whole ticks, as the command line does.
fn read_time(word: Str) -> Int? {
  digits = try word.strip_suffix("ms")
  (try digits.parse_digits(10)).ceil_div(ms_per_tick)
}

fn read_score(line: Str) -> Score? {
  ["#", "Final", "score:", "home", home, "machine", machine] = line.words().list() else return none
  digits = try home.strip_suffix(",")
  Score { home: try digits.parse_digits(10), machine: try machine.parse_digits(10) }
}

// Returns the first reason to think that a replay, as it was played, wasn't the recorded game.
pub fn Summary.warning(self, settings: Settings, score: Score) -> Text? {
  claim (result is none) == (@settings == settings and @score == score)

  recorded = @score else return "the recording is cut short, so this may be another game"
  if @settings != settings {
    return "the game was recorded with other options: {@options}"
  }

  if recorded == score { return none }
  "the recorded score was {replay.scoreline(recorded)}, so the table or a movement has changed"
}
