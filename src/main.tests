// These tests run the real main on a simulated machine.
import server/scenarios { CommandResult, run_command, start_command, write_file }

const classic: [u8] = embed "../tables/classic.txt"
const beginner: [u8] = embed "../scripts/beginner.txt"

const files = [
  ("small", "both centre stick 56 slot 400,256 700,256\n"),
  ("strip", "both a stick 150 slot 20,88 1004,88\n"),
  ("broken", "# a table\nboth centre stick 5 slot 400,256\n"),
  ("empty", ""),
  ("spinner", "0 centre slide 25\n0 centre spin 99999\n"),
  ("stranger", "0 goalie spin 90\n"),
]

fn with_tool(scene: fn()) {
  scenarios.run(main, autostart: false, files: files.map(x => (x.0, x.1.bytes)), scene)
}

fn refusal(message: Str) -> CommandResult {
  CommandResult { exit_code: 2, stderr: "rodhockey: {message}\n" }
}

test "the map shows the slots and the unreachable ice" with scenarios {
  with_tool(() => {
    expect run_command("map small") == CommandResult { stdout: small_map }
  })
}

// Each side reaches to within 3 mm of the middle, all the way along the rink.
test "the map shows a strip of unreachable ice that's only 6 mm wide" with scenarios {
  with_tool(() => {
    replay = run_command("play strip empty --reaction 1h").stdout
    expect replay.contains("the puck stops beyond everyone's reach")
    expect not replay.contains("Nobody can reach 0.0%")
    for row in replay.lines()[8..10] { expect row.contains(":".repeat(46)) }
  })
}

test "a bad table is refused" with scenarios {
  with_tool(() => {
    expect run_command("map missing") == refusal("missing: no such file or folder")
    expect run_command("map empty") == refusal("empty: each side needs at least one rod")
    expect run_command("map broken")
      == refusal("broken:2: a stick's length has to be a whole number from 10 to 150, not '5'")
  })
}

test "a bad script or setting is refused" with scenarios {
  with_tool(() => {
    expect run_command("play small stranger")
      == refusal("stranger:1: the home side has no rod called goalie")
    for option in [
      "--reaction=-1s", "--hand-time 0s", "--length 0s", "--length soon", "--budget 0",
      "--level pro", "--ticks --watch",
    ] {
      expect run_command("play small empty {option}")
        is CommandResult { exit_code: 2, stdout: "", .. }
    }
  })
}

const two_rod_lines: List<Text> = [
  "# a small table",
  "both goalie stick 20 slot 152,212 152,300",
  "both centre stick 56 slot 400,256 600,256",
  "",
]

test "a script with CR line ends is played, though it begins with a comment" with scenarios {
  with_tool(() => {
    write_file("table", two_rod_lines.join("\n"))
    write_file("script", "# warm up\r0 centre spin 40\r0.01 centre slide 100 speed 5 # go\r")
    expect run_command("play table script --length 30ms --ticks").stdout.lines()[21..24] == [
      "tick 1 puck - hands 0 0 steps 1 home 152,256,0 500,256,16 machine 872,256,180 524,256,180",
      "tick 2 puck - hands 0 0 steps 0 home 152,256,0 505,256,32 machine 872,256,180 524,256,180",
      "tick 3 puck - hands 0 0 steps 0 home 152,256,0 510,256,40 machine 872,256,180 524,256,180",
    ]
  })
}

test "a table with CR line ends has the same map as with LF" with scenarios {
  with_tool(() => {
    write_file("cr", two_rod_lines.join("\r"))
    write_file("lf", two_rod_lines.join("\n"))
    drawn = run_command("map cr")
    expect drawn == run_command("map lf")
    expect drawn.stdout.ends_with("Nobody can reach 86.5% of the ice.\n")
  })
}

test "a mistake's line number counts each CR, CR LF and LF once" with scenarios {
  with_tool(() => {
    write_file("mixed", "# one\r0 centre spin 40\r\n\n\r0 centre jump 3\r")
    expect run_command("play small mixed")
      == refusal("mixed:5: a movement has to be slide, spin or face, not 'jump'")
  })
}

// The machine is too slow to move here, so these replays don't depend on how it plans.
test "a replay has the map, each stoppage and the score" with scenarios {
  with_tool(() => {
    expect run_command("play small spinner --reaction 1h --length 14s")
      == CommandResult { stdout: "{small_map}\n{spinner_game}" }
  })
}

test "--ticks adds a line for each tick, and a time is rounded up to whole ticks" with scenarios {
  with_tool(() => {
    expect run_command("play small spinner --reaction 1h --length 11ms --ticks").stdout
      == small_map + """

        tick 1 puck - hands 0 0 steps 1 home 542,256,16 machine 474,256,180
        tick 2 puck - hands 0 0 steps 0 home 534,256,32 machine 474,256,180

        Final score: home 0, machine 0

        """
  })
}

// The sweeper's slot is 106 mm from centre ice, and the checker's is 54 mm from it.
fn sweeper_and_checker(sweeper: Int, checker: Int) -> Text {
  """
    home idle stick 10 slot 950,70
    machine sweeper stick {sweeper} slot 400,150 620,150
    machine left stick 56 slot 900,60 900,100
    machine right stick 56 slot 900,400 900,440
    machine goalie stick 20 slot 872,212 872,300
    machine checker stick {checker} slot 400,310 620,310
    """
}

// From the goalie at 30, the second hand goes down toward the sweeper or up toward the checker.
test "for a face-off, a hand goes to the nearest rod that reaches centre ice" with scenarios {
  (sweeper, checker, way) = each(
    (150, 10, -1),  // Only the sweeper reaches.
    (92, 39, -1),   // It only just does, and the checker only just doesn't.
    (150, 56, 1),   // Both do.
    (150, 40, 1),
    (70, 10, 1),  // Neither does.
    (91, 10, 1),
  )

  with_tool(() => {
    write_file("uneven", sweeper_and_checker(sweeper, checker))
    replay = run_command("play uneven empty --reaction 0ms --hand-time 100ms --length 40ms --ticks")
    for tick in 1..=4 {
      expect replay.stdout.lines()[20 + tick]
        == "tick {tick} puck - hands 30 {30 + way * tick} steps {Int(tick == 1)} home 950,70,0"
          + " machine 510,150,180 900,80,180 900,420,180 872,256,{180 - 16 * tick} 510,310,180"
    }
  })
}

test "the easy machine plays a face-off that only a far rod's long stick reaches" with scenarios {
  set_time_limit(120s)
  with_tool(() => {
    write_file("uneven", sweeper_and_checker(150, 10))
    var replays = ""
    for seed in 1..=10 {
      replays.add(run_command("play uneven empty --seed {seed}").stdout)
    }

    expect replays.count("face-off") >= 10
    expect 10 * replays.count("frozen") <= replays.count("face-off")
  })
}

fn skill_for(options: Str) -> Skill { cli.parse<Play>("play", options.words().list()).skill() }

test "an option replaces just its own part of the level, and is never rounded down" {
  options = cli.parse<Play>("play", ["--level", "medium", "--reaction", "301ms", "--budget", "7"])
  expect options.skill() == Skill { reaction: 31, travel: 25, budget: 7, power: 12, blur: 15 }
  expect cli.parse<Play>("play", ["--hand-time", "1ms"]).skill()
    == Skill { ..Level.easy.skill, travel: 1 }
}

test "each level is as README.md gives it, and easy is the default" {
  (level, settings, power, blur) = each(
    ("", "--reaction 800ms --hand-time 400ms --budget 20", 6, 30),
    ("--level easy", "--reaction 800ms --hand-time 400ms --budget 20", 6, 30),
    ("--level medium", "--reaction 500ms --hand-time 250ms --budget 60", 12, 15),
    ("--level hard", "--reaction 250ms --hand-time 120ms --budget 400", 16, 0),
  )

  expect skill_for(level) == Skill { ..skill_for(settings), power, blur }
}

test "--watch shows the same game, in real time, on 24 rows" with scenarios {
  with_tool(() => {
    began = Clock.monotonic()
    shown = run_command("play small spinner --reaction 1h --length 12s --watch")
    expect 12s <= Clock.monotonic() - began < 13s
    expect shown.exit_code == 0 and shown.stdout.contains("0:11.36  GOAL for home, by centre")
    frames = shown.stdout.split_text("\u{1b}[H").list()
    expect frames.size == 1 + 400
    last = frames[400].lines()
    expect last.size == 23 and last[1].count("▀") == 80
    expect last[22] == "Final score: home 1, machine 0\u{1b}[K"
  })
}

test "--watch fits its frames to the terminal" with scenarios {
  with_tool(() => {
    process = start_command("play small spinner --length 10ms --watch", has_terminal: true)
    process.resize(120, 50)
    expect process.wait_for_exit(1m) == 0
    expect process.terminal_output().count("▀") == 120 * 30
  })
}

test "--watch leaves the score off a remark that's too long for the terminal" with scenarios {
  (columns, ending) = each((80, ""), (100, ": still home 0, machine 0"))
  with_tool(() => {
    write_file("classic", classic)
    write_file("beginner", beginner)
    process = start_command("play classic beginner --length 17.2s --watch", has_terminal: true)
    process.resize(columns, 24)
    expect process.wait_for_exit(1m) == 0
    expect process.terminal_output().lines().filter(line => line.starts_with("0:17.07")).last()
      == "0:17.07  the puck stops beyond everyone's reach at 505,148{ending}\u{1b}[K"
  })
}

test "--watch keeps its text within a terminal that's made narrower in mid-game" with scenarios {
  (columns, ending) = each((80, " reach at 957,26"), (50, " reac..."))
  with_tool(() => {
    command = "play small spinner --reaction 1h --length 3.3s --watch"
    process = start_command(command, has_terminal: true)
    process.resize(100, 24)
    expect process.wait_for_exit(2800ms) is none
    process.resize(columns, 24)
    expect process.wait_for_exit(1m) == 0
    remark = "0:02.40  the puck stops beyond everyone's"
    shown = process.terminal_output()
      .lines()
      .filter(line => line.starts_with(remark))
      .map(line => "{line}")
    expect shown.first() == "{remark} reach at 957,26: still home 0, machine 0\u{1b}[K"
    expect shown.last() == "{remark}{ending}\u{1b}[K"
  })
}

test "a reader that goes away ends the tool with 141" with scenarios {
  with_tool(() => {
    process = start_command("map small")
    process.close_output()
    expect process.wait_for_exit(1m) == 141
  })
}

const small_map = """
  +----------------------------------------------------------------+
  |   ##########################################################   |
  | ############################################################## |
  |################################################################|
  |################################################################|
  |################################################################|
  |##################::::::::::::::::::::::::::::##################|
  |#####===########:::..........................:::########===#####|
  |#####===#######::..............................::#######===#####|
  |#####===#######::...MMMMMMMMMMMMMMMMMMMMHHHH...::#######===#####|
  |#####===########:::..........................:::########===#####|
  |##################::::::::::::::::::::::::::::##################|
  |################################################################|
  |################################################################|
  |################################################################|
  | ############################################################## |
  |   ##########################################################   |
  +----------------------------------------------------------------+
  H home   M machine   = net   # unreachable   : partly unreachable
  Nobody can reach 85.4% of the ice.

  """

const spinner_game = """
  0:01.00  face-off
  0:02.40  the puck stops beyond everyone's reach at 957,26: still home 0, machine 0
  0:03.40  face-off
  0:04.95  the puck stops beyond everyone's reach at 996,196: still home 0, machine 0
  0:05.95  face-off
  0:07.33  the puck stops beyond everyone's reach at 926,166: still home 0, machine 0
  0:08.33  face-off
  0:09.83  the puck stops beyond everyone's reach at 943,129: still home 0, machine 0
  0:10.83  face-off
  0:11.36  GOAL for home, by centre: home 1, machine 0
  0:12.36  face-off
  0:13.63  the puck stops beyond everyone's reach at 924,71: still home 1, machine 0

  Final score: home 1, machine 0

  """
