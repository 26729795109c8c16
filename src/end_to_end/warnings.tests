// `play`'s warnings that a recording may have replayed as another game.
import random
import server/scenarios { CommandResult, run_command, start_command, write_file }
import /src/main { remarks, short_game, with_tool }
import /src/samples

const won_options =
  "--level medium --reaction 500ms --hand-time 250ms --budget 60 --seed 1 --length 8000ms --line-up"

const won_game = """
  # {won_options}
  0.30 centre slide 40
  0.70 centre spin -360
  1.80 centre slide 30
  1.90 left-wing slide 40
  2.10 left-defence spin 360
  2.30 centre slide 20
  2.80 left-defence spin 360
  3.30 left-defence slide 40
  # Final score: home 1, machine 0

  """

const cut_short = "rodhockey: warning: the recording is cut short, so this may be another game\n"

fn other_options(options: Str) -> Text {
  "rodhockey: warning: the game was recorded with other options: {options}\n"
}

fn other_score(score: Str) -> Text {
  "rodhockey: warning: the recorded score was {score}, so the table or a movement has changed\n"
}

// Returns what `play` says on standard error. The rest is as if the script weren't a recording.
fn warning_for(text: Str, options: Str) -> Text {
  write_file("recording", text)
  write_file("plain", "# a script\n{text}")
  played = run_command("play classic recording {options}")
  expect run_command("play classic plain {options}") == CommandResult { stdout: played.stdout }
  expect played.exit_code == 0
  played.stderr
}

// Ways to give each setting, with some that come to the same.
const spellings: List<List<Text>> = [
  ["", "--level easy", "--level medium", "--level hard"],
  ["", "--reaction 0.8s", "--reaction 791ms", "--reaction 500ms", "--reaction 0s"],
  ["", "--hand-time 400ms", "--hand-time 401ms", "--hand-time 0.25s", "--hand-time 100000h"],
  ["", "--budget 20", "--budget 60", "--budget 9223372036854775807"],
  ["", "--seed 1", "--seed 2", "--seed -9223372036854775808"],
  ["--length 30ms", "--length 0.03s", "--length 21ms", "--length 20ms"],
  ["", "--line-up"],
]

test "a recording that's replayed whole, on its table and with its settings, gets no warning"
    with scenarios {
  with_tool(() => {
    options = "--level medium --line-up --length 8s"
    expect warning_for(won_game, options) == ""
    expect remarks("classic recording {options}") == [
      "0:01.00  face-off",
      "0:02.82  machine centre passes to right-wing",
      "0:04.27  machine right-wing passes to right-defence",
      "0:04.74  machine right-defence passes to right-wing",
      "0:06.20  machine left-defence passes to centre",
      "0:07.29  GOAL for home, off machine goalie: home 1, machine 0",
      "Final score: home 1, machine 0",
    ]
  })
}

test "a recording that replays as another game gets a warning" with scenarios {
  with_tool(() => {
    expect warning_for(won_game, "--length 8s") == other_options(won_options)
    expect remarks("classic recording --length 8s") == [
      "0:01.00  face-off",
      "0:06.07  the puck is frozen at 924,73: still home 0, machine 0",
      "0:07.07  face-off",
      "Final score: home 0, machine 0",
    ]

    expect warning_for(won_game.cut_text("1.80").0, won_options) == cut_short
    expect remarks("classic recording {won_options}").last() == "Final score: home 0, machine 0"

    write_file("classic", samples.classic.replace("470,270", "470,280"))
    expect warning_for(won_game, won_options) == other_score("home 1, machine 0")
    expect remarks("classic recording {won_options}").last() == "Final score: home 0, machine 0"
  })
}

test "play warns of other options just when live would have recorded others" (seed: u32)
    with scenarios {
  var rng = random.new(seed)
  first = spellings.map(ways => "{ways[rng.below(ways.size)]}")
  changed = each(0..spellings.size)
  var second = copy first
  second[changed] = spellings[changed][rng.below(spellings[changed].size)]
  with_tool(() => {
    recording = run_command("live classic --keys empty {first.join(" ")}").stdout
    options = recording.lines()[0].trim_prefix("# ")
    is_same = run_command("live classic --keys empty {second.join(" ")}").stdout == recording
    expect warning_for(recording, second.join(" "))
      == if is_same { "" } else { other_options(options) }
    expect run_command("play classic recording {options}").stderr == ""
  })
}

test "only the first warning that applies is given, however the lines end" with scenarios {
  (last_line, usual) = each(
    ("# Final score: home 0, machine 0", ""),
    ("# Final score: home 0, machine 0 \n\n \t\n", ""),
    ("# Final score: home 0, machine 12\n", other_score("home 0, machine 12")),
    ("# Final score: home 0, machine", cut_short),
    ("# Final score: home 0, machine 0\n# a comment\n", cut_short),
    ("", cut_short),
  )

  (line_end, seed) = (each("\n", "\r\n", "\r"), each(1, 2))
  with_tool(() => {
    text = "{short_game.cut_text("# Final").0}{last_line}".replace("\n", line_end)
    options = short_game.lines()[0].trim_prefix("# ")
    expect warning_for(text, "--length 100ms --seed {seed}")
      == if seed == 1 or usual == cut_short { usual } else { other_options(options) }
  })
}

test "the warning comes after the game, with --watch and --ticks too" with scenarios {
  option = each("", "--watch", "--ticks")
  with_tool(() => {
    write_file("game", short_game.replace("home 0", "home 3"))
    process = start_command("play small game --length 100ms {option}", has_terminal: true)
    expect process.wait_for_exit(1m) == 0
    (before, some(after)) = process.terminal_output().replace("\r", "").cut_text("rodhockey:")
      else panic("there's a warning")
    expect before.contains("Final score: home 0, machine 0")
    expect "rodhockey:{after}" == other_score("home 3, machine 0")
  })
}
