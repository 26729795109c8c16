// What the tests in end_to_end/ share. They run the real main on a simulated machine.
import file_details
import sim
import tasks
import extra/tui
import server/scenarios {
  CommandResult, HostProcess, main_host, read_file, run_command, start_command, write_file,
}
import ./samples

// Each test starts with these on its disk.
const files = [
  ("classic", samples.classic),
  ("beginner", samples.beginner),
  ("small", "both centre stick 56 slot 400,256 700,256\n"),
  ("strip", "both a stick 150 slot 20,88 1004,88\n"),
  ("broken", "# a table\nboth centre stick 5 slot 400,256\n"),
  ("empty", ""),
  ("spinner", "0 centre slide 25\n0 centre spin 99999\n"),
  ("stranger", "0 goalie spin 90\n"),
]

pub fn with_tool(scene: fn()) {
  scenarios.run(main, autostart: false, files: files.map(x => (x.0, x.1.bytes)), scene)
}

pub fn refusal(message: Str) -> CommandResult {
  CommandResult { exit_code: 2, stderr: "rodhockey: {message}\n" }
}

// Returns a replay's lines after the map.
pub fn remarks(options: Str) -> List<Text> {
  played = run_command("play {options}")
  expect played.exit_code == 0
  played.stdout.lines()[21..].filter(line => line != "").map(line => "{line}")
}

// The recording of a 100 ms game on easy, in which X is pressed at the start.
pub const short_game = """
  # --level easy --reaction 800ms --hand-time 400ms --budget 20 --seed 1 --length 100ms
  0.00 centre spin 360
  # Final score: home 0, machine 0

  """

test "--record saves the game, and play gives the same game from it" with scenarios {
  with_tool(() => {
    write_file(
      "keys",
      """
        0.2 left
        0.3 left
        0.4 left
        0.5 left
        1.10 down
        1.50 right
        1.90 left
        2.30 x
        2.70 x
        3.10 x
        3.50 right
        3.90 down
        4.30 z
        4.70 right
        5.10 x
        5.50 up
        5.90 x
        6.30 down
        6.70 up
        """,
    )

    played = run_command("live classic --keys keys --seed 9 --length 8s --record game")
    expect played == CommandResult {
      stdout: """
        # --level easy --reaction 800ms --hand-time 400ms --budget 20 --seed 9 --length 8000ms
        0.20 centre slide 40
        0.30 centre slide 30
        0.40 centre slide 20
        0.50 centre slide 10
        1.10 goalie slide 60
        1.50 centre slide 20
        1.90 centre slide 10
        2.30 centre spin 360
        2.70 centre spin 360
        3.10 right-wing spin 360
        3.50 centre slide 20
        3.90 goalie slide 70
        4.30 centre spin -360
        4.70 centre slide 30
        5.10 left-defence spin 360
        5.50 goalie slide 60
        5.90 left-wing spin 360
        6.30 goalie slide 70
        6.70 goalie slide 60
        # Final score: home 1, machine 0

        """,
    }

    expect read_file("game") == played.stdout
    options = played.stdout.lines()[0].trim_prefix("# ")
    expect run_command("play classic game {options}").stdout.ends_with("""
      Nobody can reach 2.1% of the ice.

      0:01.00  face-off
      0:01.75  GOAL for home, by centre: home 1, machine 0
      0:02.75  face-off
      0:04.68  machine centre passes to right-wing
      0:06.05  machine right-wing passes to left-wing

      Final score: home 1, machine 0

      """)
  })
}

test "--record refuses a file that exists or can't be made, and leaves it as it was"
    with scenarios {
  with_tool(() => {
    for name in ["small", "empty"] {
      before = read_file(name)
      expect run_command("live small --keys empty --record {name}")
        == refusal("{name}: it already exists")
      expect read_file(name) == before
    }

    expect run_command("live small --keys empty --record no/game")
      == refusal("no/game: no such file or folder")
  })
}

test "a game that's refused, or ends before its first tick, leaves no file" with scenarios {
  (keys, code) = each(("0 q", 0), ("0 jump", 2))
  with_tool(() => {
    write_file("keys", keys)
    expect run_command("live small --keys keys --record game").exit_code == code
    expect read_file("game") is none
  })
}

test "the game is saved even if nobody reads what's printed" with scenarios {
  with_tool(() => {
    process = start_command("live small --keys empty --length 1s --record game")
    process.close_output()
    expect process.wait_for_exit(1m) == 3
    expect (read_file("game") else "").ends_with("1000ms\n# Final score: home 0, machine 0\n")
  })
}

test "of two games that are given one file at once, just one is played" with scenarios {
  with_tool(() => {
    games = [1, 2].map(
      seed => start_command("live small --keys empty --length 1s --seed {seed} --record game")
    )
    expect games.map(game => game.wait_for_exit(1m) else -1).sorted() == [0, 2]
    expect read_file("game") == games[0].stdout() + games[1].stdout()
  })
}

test "--line-up puts the players back after each goal, and a repeat keeps its beat" with scenarios {
  with_tool(() => {
    expect remarks("classic beginner --line-up --reaction 60s --seed 14 --length 20s") == [
      "0:01.00  face-off",
      "0:03.69  GOAL for home, by centre: home 1, machine 0",
      "0:04.69  face-off",
      "0:12.00  the puck is frozen at 435,469: still home 1, machine 0",
      "0:13.00  face-off",
      "0:16.05  GOAL for machine, off home centre: home 1, machine 1",
      "0:17.05  face-off",
      "Final score: home 1, machine 1",
    ]
  })
}

test "--line-up changes nothing in a game with no goal" with scenarios {
  with_tool(() => {
    expect remarks("classic beginner --line-up --seed 1 --length 25s") == [
      "0:01.00  face-off",
      "0:04.34  machine right-wing passes to centre",
      "0:09.19  machine left-wing passes to centre",
      "0:17.07  the puck stops beyond everyone's reach at 505,148: still home 0, machine 0",
      "0:18.07  face-off",
      "0:23.09  the puck is frozen at 453,173: still home 0, machine 0",
      "0:24.09  face-off",
      "Final score: home 0, machine 0",
    ]
  })
}

// With seed 98 and a machine that's too slow to move, this lets in a goal at 1.94 s.
const own_goal = """
  0.2 centre slide 20
  1.3 centre spin -360
  0.5 goalie slide 0
  0.5 right-wing slide 100
  1.0 left-defence spin 3600 speed 1

  """

const until_own_goal: List<Text> = [
  "0:01.00  face-off",
  "0:01.94  GOAL for machine, off home goalie: home 0, machine 1",
]

test "only --line-up skips the movements between a goal and its face-off" with scenarios {
  with_tool(() => {
    write_file(
      "script",
      own_goal + """
        1.94 centre spin 90
        2.93 centre spin -70
        2.94 centre slide 20
        3.34 centre spin -360
        """,
    )

    game = "classic script --reaction 60s --seed 98 --length 9s"
    expect remarks("{game} --line-up")
      == until_own_goal + [
        "0:02.94  face-off",
        "0:04.36  GOAL for machine, off home left-defence: home 0, machine 2",
        "0:05.36  face-off",
        "Final score: home 0, machine 2",
      ]

    expect remarks(game)
      == until_own_goal + [
        "0:02.94  face-off",
        "0:08.33  the puck is frozen at 279,169: still home 0, machine 1",
        "Final score: home 0, machine 1",
      ]
  })
}

test "the face-off waits for a player with a long way back, and the game may end first"
    with scenarios {
  with_tool(() => {
    rover =
      "home rover stick 10 slot 200,490 800,490 800,470 200,470 200,450 800,450 800,430 200,430"
    write_file("table", "{samples.classic}{rover}")
    write_file("script", "{own_goal}0 rover slide 0")
    game = "table script --line-up --reaction 60s --seed 98"
    expect remarks("{game} --length 3530ms")
      == until_own_goal + ["0:03.48  face-off", "Final score: home 0, machine 1"]
    expect remarks("{game} --length 3470ms") == until_own_goal + ["Final score: home 0, machine 1"]
  })
}

test "while the teams line up, live drops keys and resets the targets, and its recording replays"
    with scenarios {
  with_tool(() => {
    write_file(
      "keys",
      """
        0.20 left
        0.30 left
        0.40 left
        0.50 left
        0.60 down
        0.70 down
        1.40 x
        1.78 down
        1.79 down
        2.29 x
        2.78 left
        2.79 left
        2.84 left
        2.89 left
        2.94 up
        3.29 z
        """,
    )

    played = run_command(
      "live classic --keys keys --line-up --reaction 60s --seed 164 --length 7s --record game"
    )
    options = "--level easy --reaction 60000ms --hand-time 400ms --budget 20 --seed 164"
      + " --length 7000ms --line-up"
    expect played == CommandResult {
      stdout: """
        # {options}
        0.20 centre slide 40
        0.30 centre slide 30
        0.40 centre slide 20
        0.50 centre slide 10
        0.60 goalie slide 60
        0.70 goalie slide 70
        1.40 centre spin 360
        1.78 goalie slide 80
        2.79 centre slide 40
        2.84 centre slide 30
        2.89 centre slide 20
        2.94 goalie slide 40
        3.29 centre spin -360
        # Final score: home 1, machine 1

        """,
    }

    expect remarks("classic game {options}") == [
      "0:01.00  face-off",
      "0:01.79  GOAL for home, off machine goalie: home 1, machine 0",
      "0:02.79  face-off",
      "0:03.92  GOAL for machine, off home centre: home 1, machine 1",
      "0:04.92  face-off",
      "Final score: home 1, machine 1",
    ]
  })
}

fn screen_of(process: HostProcess) -> Text {
  var pane = tui.Pane.new(80, 24, 0)
  _ = pane.push(process.terminal_output().bytes)
  pane.frame(0).text()
}

// Returns what was printed once the terminal had been restored.
fn after_screen(process: HostProcess) -> Text {
  output = process.terminal_output()
  (_, some(rest)) = output.cut_text("\u{1b}[?1049l") else panic("it left the full screen")
  rest.replace("\r\n", "\n")
}

// Returns once the game is showing, paused.
fn start_live(options: Str) -> HostProcess {
  process = start_command("live {options}", has_terminal: true)
  _ = tasks.sleep(1s)
  process
}

// Types the keys, and then lets some time go by.
fn press(process: HostProcess, keys: Str, time: Duration) {
  process.type_text(keys)
  _ = tasks.sleep(time)
}

fn recorded() -> List<Text> {
  (read_file("game") else panic("there's a recording")).lines().map(line => "{line}")
}

test "live needs a terminal for both its input and its output" with scenarios {
  with_tool(() => {
    expect run_command("live small --record game")
      == refusal("live needs a terminal for its input and output, or else --keys")
    piped_in = start_command("live small --record game", piped_input: " ".bytes, has_terminal: true)
    piped_out =
      start_command("live small --record game", has_piped_output: true, has_terminal: true)
    expect piped_in.wait_for_exit(1m) == 2 and piped_out.wait_for_exit(1m) == 2
    expect read_file("game") is none
  })
}

test "a live game starts paused, fills 80 by 24, and runs in real time to its end" with scenarios {
  with_tool(() => {
    process = start_live("small --length 1.5s --reaction 1h")
    rows = screen_of(process).lines().map(line => "{line}")
    expect rows.size == 24 and rows[0] == "0:00.00  home 0, machine 0  PAUSED  your rod: centre"
    expect rows[1..21].all(row => row == "▀".repeat(80))
    expect rows[22] == "Press Space to start" and rows[23].ends_with("Q quit")

    press(process, " ", 1215ms)
    expect screen_of(process).starts_with("0:01.20  home 0, machine 0  your rod: centre\n")
    expect screen_of(process).lines()[22] == "0:01.00  face-off"
    expect process.wait_for_exit(280ms) is none and process.wait_for_exit(20ms) == 0
    expect screen_of(process).trim() == "Final score: home 0, machine 0"
  })
}

test "a key acts in the next tick, and a pause drops the keys that are pressed in it"
    with scenarios {
  with_tool(() => {
    process = start_live("small --record game")
    press(process, "z ", 205ms)
    press(process, "\u{1b}[DbX", 100ms)
    press(process, "s a\u{1b}[D", 3s)
    expect screen_of(process).starts_with("0:00.30  home 0, machine 0  PAUSED")
    press(process, " ", 105ms)
    press(process, "\u{1b}[D", 100ms)
    press(process, "xq", 0s)
    expect process.wait_for_exit(1s) == 0
    expect recorded() == [
      "# --level easy --reaction 800ms --hand-time 400ms --budget 20 --seed 1 --length 500ms",
      "0.20 centre slide 40",
      "0.20 centre spin 360",
      "0.30 centre spin 30 speed 2",
      "0.40 centre slide 30",
      "# Final score: home 0, machine 0",
    ]
  })
}

test "Space, Q and Ctrl-C work while the teams line up" with scenarios {
  ending = each("q", "\u{3}")
  with_tool(() => {
    process = start_live("classic --line-up --reaction 60s --seed 164 --record game")
    press(process, " ", 205ms)
    for arrow in ["D", "D", "D", "D", "B", "B"] { press(process, "\u{1b}[{arrow}", 100ms) }
    press(process, "", 600ms)
    press(process, "x", 700ms)
    press(process, "z ", 3s)
    expect screen_of(process).starts_with("0:02.10  home 1, machine 0  PAUSED")
    press(process, " ", 105ms)
    press(process, ending, 0s)
    expect process.wait_for_exit(1s) == 0
    expect recorded()[0].ends_with("--length 2200ms --line-up")
    expect recorded()[7..] == ["1.40 centre spin 360", "# Final score: home 1, machine 0"]
  })
}

test "a live game doesn't rush after a stall" with scenarios {
  stall = each(110ms, 5s)
  with_tool(() => {
    process = start_live("small --record game")
    press(process, " ", 205ms)
    main_host().pause(stall)
    _ = tasks.sleep(stall + 95ms)
    press(process, "q", 0s)
    expect process.wait_for_exit(1s) == 0 and recorded()[0].ends_with("--length 300ms")
  })
}

const endings: List<Text> = ["q", "Q", "\u{3}", "int", "term", "hup", "quit", "close"]

fn end_game(process: HostProcess, ending: Str) {
  match ending {
    "int" => process.signal(:int)
    "term" => process.signal(:term)
    "hup" => process.signal(:hup)
    "quit" => process.signal(:quit)
    "close" => process.close_input()
    else => process.type_text(ending)
  }
}

test "however a live game ends, it's saved, and the screen gives way to the score" with scenarios {
  ending = each(endings)
  (keys, has_begun) = each(("x", false), (" x", true))
  is_paused = has_begun and each(false, true)
  with_tool(() => {
    process = start_live("small --record game")
    press(process, keys, 105ms)
    if is_paused { press(process, " ", 1s) }
    end_game(process, ending)
    expect process.wait_for_exit(1s) == 0
    expect screen_of(process).trim() == "Final score: home 0, machine 0"
    expect read_file("game") == if has_begun { short_game } else { none }
  })
}

test "a game that's saved under the name meanwhile is neither removed nor replaced" with scenarios {
  (keys, code) = each(("", 0), (" x", 3))
  with_tool(() => {
    process = start_live("small --record game")
    press(process, keys, 105ms)
    scenarios.remove_file("game")
    other = run_command("live small --keys empty --length 1s --record game").stdout
    press(process, "q", 1s)
    expect read_file("game") == other and process.exit_code() == code
  })
}

// What someone else may do with the name "game" while it's being recorded.
type Meddling =
  | remove
  | write
  | empty
  | move_aside
  | move_back
  | link_aside
  | link_to_table
  | make_folder

// This fails if it can't be done just now.
fn Meddling.apply(self) {
  match self {
    :remove => io.remove("game")
    :write => io.open_to_write("game").add("theirs")
    :empty => io.open_to_write("game").resize(0)
    :move_aside => io.rename_new("game", "aside")
    :move_back => io.rename("aside", "game")
    :link_aside => file_details.make_symlink("aside", "game")
    :link_to_table => file_details.make_symlink("strip", "game")
    :make_folder => io.make_folders("game")
  }
}

fn look_at(path: Path) -> io.Stat? { main_host().run_function(() => io.stat_no_follow(path)) }

test "whatever is done with the name, live only uses it if it's free or as live left it" (
  meddlings: [Meddling?; 4],
  has_begun: Bool,
) with scenarios {
  with_tool(() => {
    process = start_live("small --record game")
    made = look_at("game")
    press(process, if has_begun { " x" } else { "" }, 105ms)
    if has_begun { process.type_text(" ") }
    for meddling in meddlings {
      _ = tasks.sleep(1s)
      main_host().run_function(() => if meddling is some(it) {
        it.apply() catch _ {}
      })
    }

    (found, text) = (look_at("game"), read_file("game"))
    others = (look_at("aside"), look_at("strip"))
    press(process, "q", 1s)
    expect (look_at("aside"), look_at("strip")) == others
    if found is none or found == made {
      expect read_file("game") == if has_begun { short_game } else { none }
      expect process.exit_code() == 0
    } else {
      expect look_at("game") == found and read_file("game") == text
      expect process.exit_code() == if has_begun { 3 } else { 0 }
    }
  })
}

test "a file that takes the name at any moment of the save is left alone" with scenarios {
  (operation, is_free, theirs) = (each(1..=20), each(false, true), each("", "theirs"))
  with_tool(() => {
    process = start_live("small --record game")
    if is_free { scenarios.remove_file("game") }
    press(process, " x", 105ms)
    (_, moved) = sim.pause_at_file_operation(
      operation,
      1m,
      () => press(process, "q", 1s),
      _ => {
        scenarios.remove_file("game")
        write_file("game", theirs)
      },
    )

    if operation == 20 { expect moved is none }  // So no moment was left out.
    expect process.wait_for_exit(1s) is some(0 | 3)
    expect read_file("game") == if moved is none { short_game } else { theirs }
  })
}

test "a recording that can't be written is printed in place of the score, and reported"
    with scenarios {
  with_tool(() => {
    process = start_live("small --length 100ms --record game")
    scenarios.set_disk_fault(:full)
    press(process, " x", 0s)
    expect process.wait_for_exit(1s) == 3 and read_file("game") is none
    expect after_screen(process).starts_with("{short_game}rodhockey: the output is incomplete")
  })
}

test "however it ends, and whatever stops the save, the game is printed once with exit code 3"
    with scenarios {
  (ending, trouble) =
    (each(endings), each("full", "file's sync", "folder's sync", "taken", "moved"))
  with_tool(() => {
    main_host().run_function(() => io.make_folders("games"))
    process = start_live("small --record games/game")
    press(process, " x", 105ms)
    press(process, " ", 1s)
    match trouble {
      "full" => scenarios.set_disk_fault(:full)
      "file's sync" => scenarios.set_disk_fault(:error_after(0))
      "folder's sync" => scenarios.set_disk_fault(:error_after(1))
      "taken" => write_file("games/game", "theirs")
      else => main_host().run_function(() => io.rename("games", "moved"))
    }

    end_game(process, ending)
    expect process.wait_for_exit(1s) == 3
    expect read_file("games/game") == if trouble == "taken" { "theirs" } else { none }
    printed = after_screen(process)
    expect printed.starts_with("{short_game}rodhockey: ") and printed.lines().size == 4
  })
}

test "with --keys too, a game that can't be saved is printed just once" with scenarios {
  with_tool(() => {
    write_file("keys", "0 x")
    scenarios.set_disk_fault(:error_after(0))
    played = run_command("live small --keys keys --length 100ms --record game")
    expect played.exit_code == 3 and played.stdout == short_game and played.stderr != ""
  })
}

test "a paused game's text follows a terminal that's resized" with scenarios {
  with_tool(() => {
    process = start_live("small")
    process.resize(40, 24)
    press(process, "", 1s)
    expect process.terminal_output().ends_with("Left/Right slide  Up/Down goalie  Z/...\u{1b}[K")
    press(process, "q", 1s)
  })
}
