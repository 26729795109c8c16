// A recording is a script with the game's settings on its first line, and its score on its last.
//
//   # --level easy --reaction 800ms --hand-time 400ms --budget 20 --seed 1 --length 1500ms
//   0.20 centre slide 40
//   # Final score: home 0, machine 0
import ./hands { HandTime }
import ./lines
import ./puck { ticks_per_second }
import ./referee { Score }
import ./replay
import ./settings { Settings }
import ./skill { Budget, Level, Skill }

const ms_per_tick = 1000 / ticks_per_second

pub fn write(settings: Settings, movements: Str, score: Score) -> Text {
  skill = settings.skill
  line_up = if settings.lines_up { " --line-up" } else { "" }
  "# --level {settings.level.name} --reaction {in_ms(skill.reaction)}"
    + " --hand-time {in_ms(skill.hand_time)} --budget {skill.budget}"
    + " --seed {settings.seed} --length {in_ms(settings.length)}{line_up}\n"
    + "{movements}# {replay.final_remark(score).in_full()}\n"
}

fn in_ms(ticks: Int) -> Text { "{ticks * ms_per_tick}ms" }

// What a recording says of its game.
pub type Summary {
  options: Text,        // the settings as they're written
  settings: Settings?,  // none if no game could have them, as with a budget of 0
  score: Score?,        // none if the recording has been cut short
}

// Returns none for a script that isn't a recording.
pub fn read(text: Str) -> Summary? {
  words = lines.first_line(text).words().list()
  lines_up = words.last() == "--line-up"
  [
    "#",
    "--level",
    level_name,
    "--reaction",
    reaction,
    "--hand-time",
    hand_time,
    "--budget",
    budget,
    "--seed",
    seed_word,
    "--length",
    length_word,
  ] = words[..words.size - Int(lines_up)] else return none

  level = try Level.from_name(level_name)
  (seed, length) = (try seed_word.to_int(), try read_time(length_word))
  skill = skill_with(
    level,
    try read_time(reaction),
    try read_time(hand_time),
    try budget.parse_digits(10),
  )
  Summary {
    options: words[1..].join(" "),
    settings: skill.map(valid => Settings { level, skill: valid, seed, length, lines_up }),
    score: read_score(lines.last_line(text)),
  }
}

// Returns none if one of the numbers is out of range.
fn skill_with(level: Level, reaction: Int, hand_time: Int, budget: Int) -> Skill? {
  Skill {
    ..level.skill,
    reaction: try Size.of(reaction),
    hand_time: try HandTime.of(hand_time),
    budget: try Budget.of(budget),
  }
}

// This rounds up to whole ticks, as the command line does.
fn read_time(word: Str) -> Int? {
  digits = try word.strip_suffix("ms")
  (try digits.parse_digits(10)).ceil_div(ms_per_tick)
}

fn read_score(line: Str) -> Score? {
  ["#", "Final", "score:", "home", home, "machine", machine] = line.words().list() else return none
  digits = try home.strip_suffix(",")
  Score { home: try digits.parse_digits(10), machine: try machine.parse_digits(10) }
}

// Returns the first reason to think that a replay, as it was played, wasn't the recorded game.
pub fn Summary.warning(self, settings: Settings, score: Score) -> Text? {
  claim (result is none) == (@settings == settings and @score == score)

  recorded = @score else return "the recording is cut short, so this may be another game"
  if @settings != settings {
    return "the game was recorded with other options: {@options}"
  }

  if recorded == score { return none }
  "the recorded score was {replay.scoreline(recorded)}, so the table or a movement has changed"
}
