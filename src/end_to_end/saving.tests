// `live --record`: the game is saved however it ends, or else printed, and no other file is harmed.
import file_details
import io
import sim
import tasks
import server/scenarios {
  CommandResult, HostProcess, main_host, read_file, run_command, start_command, write_file,
}
import /src/main { refusal, short_game, with_tool }
import ./terminal { after_screen, press, screen_of, start_live }

const endings: List<Text> = ["q", "Q", "\u{3}", "int", "term", "hup", "quit", "close"]

fn end_game(process: HostProcess, ending: Str) {
  match ending {
    "int" => process.signal(:int)
    "term" => process.signal(:term)
    "hup" => process.signal(:hup)
    "quit" => process.signal(:quit)
    "close" => process.close_input()
    else => process.type_text(ending)
  }
}

// What someone else may do with the name "game" while it's being recorded.
type Meddling =
  | remove
  | write
  | empty
  | move_aside
  | move_back
  | link_aside
  | link_to_table
  | make_folder

// This fails if it can't be done just now.
fn Meddling.apply(self) {
  match self {
    :remove => io.remove("game")
    :write => io.open_to_write("game").add("theirs")
    :empty => io.open_to_write("game").resize(0)
    :move_aside => io.rename_new("game", "aside")
    :move_back => io.rename("aside", "game")
    :link_aside => file_details.make_symlink("aside", "game")
    :link_to_table => file_details.make_symlink("strip", "game")
    :make_folder => io.make_folders("game")
  }
}

fn look_at(path: Path) -> io.Stat? { main_host().run_function(() => io.stat_no_follow(path)) }

test "--record saves the game, and play gives the same game from it" with scenarios {
  with_tool(() => {
    write_file(
      "keys",
      """
        0.2 left
        0.3 left
        0.4 left
        0.5 left
        1.10 down
        1.50 right
        1.90 left
        2.30 x
        2.70 x
        3.10 x
        3.50 right
        3.90 down
        4.30 z
        4.70 right
        5.10 x
        5.50 up
        5.90 x
        6.30 down
        6.70 up
        """,
    )

    played = run_command("live classic --keys keys --seed 9 --length 8s --record game")
    expect played == CommandResult {
      stdout: """
        # --level easy --reaction 800ms --hand-time 400ms --budget 20 --seed 9 --length 8000ms
        0.20 centre slide 40
        0.30 centre slide 30
        0.40 centre slide 20
        0.50 centre slide 10
        1.10 goalie slide 60
        1.50 centre slide 20
        1.90 centre slide 10
        2.30 centre spin 360
        2.70 centre spin 360
        3.10 right-wing spin 360
        3.50 centre slide 20
        3.90 goalie slide 70
        4.30 centre spin -360
        4.70 centre slide 30
        5.10 left-defence spin 360
        5.50 goalie slide 60
        5.90 left-wing spin 360
        6.30 goalie slide 70
        6.70 goalie slide 60
        # Final score: home 1, machine 0

        """,
    }

    expect read_file("game") == played.stdout
    options = played.stdout.lines()[0].trim_prefix("# ")
    expect run_command("play classic game {options}").stdout.ends_with("""
      Nobody can reach 2.1% of the ice.

      0:01.00  face-off
      0:01.75  GOAL for home, by centre: home 1, machine 0
      0:02.75  face-off
      0:04.68  machine centre passes to right-wing
      0:06.05  machine right-wing passes to left-wing

      Final score: home 1, machine 0

      """)
  })
}

test "--record refuses a file that exists or can't be made, and leaves it as it was"
    with scenarios {
  with_tool(() => {
    for name in ["small", "empty"] {
      before = read_file(name)
      expect run_command("live small --keys empty --record {name}")
        == refusal("{name}: it already exists")
      expect read_file(name) == before
    }

    expect run_command("live small --keys empty --record no/game")
      == refusal("no/game: no such file or folder")
  })
}

test "a game that's refused, or ends before its first tick, leaves no file" with scenarios {
  (keys, code) = each(("0 q", 0), ("0 jump", 2))
  with_tool(() => {
    write_file("keys", keys)
    expect run_command("live small --keys keys --record game").exit_code == code
    expect read_file("game") is none
  })
}

test "the game is saved even if nobody reads what's printed" with scenarios {
  with_tool(() => {
    process = start_command("live small --keys empty --length 1s --record game")
    process.close_output()
    expect process.wait_for_exit(1m) == 3
    expect (read_file("game") else "").ends_with("1000ms\n# Final score: home 0, machine 0\n")
  })
}

test "of two games that are given one file at once, just one is played" with scenarios {
  with_tool(() => {
    games = [1, 2].map(
      seed => start_command("live small --keys empty --length 1s --seed {seed} --record game")
    )
    expect games.map(game => game.wait_for_exit(1m) else -1).sorted() == [0, 2]
    expect read_file("game") == games[0].stdout() + games[1].stdout()
  })
}

test "however a live game ends, it's saved, and the screen gives way to the score" with scenarios {
  ending = each(endings)
  (keys, has_begun) = each(("x", false), (" x", true))
  is_paused = has_begun and each(false, true)
  with_tool(() => {
    process = start_live("small --record game")
    press(process, keys, 105ms)
    if is_paused { press(process, " ", 1s) }
    end_game(process, ending)
    expect process.wait_for_exit(1s) == 0
    expect screen_of(process).trim() == "Final score: home 0, machine 0"
    expect read_file("game") == if has_begun { short_game } else { none }
  })
}

test "a game that's saved under the name meanwhile is neither removed nor replaced" with scenarios {
  (keys, code) = each(("", 0), (" x", 3))
  with_tool(() => {
    process = start_live("small --record game")
    press(process, keys, 105ms)
    scenarios.remove_file("game")
    other = run_command("live small --keys empty --length 1s --record game").stdout
    press(process, "q", 1s)
    expect read_file("game") == other and process.exit_code() == code
  })
}

test "whatever is done with the name, live only uses it if it's free or as live left it" (
  meddlings: [Meddling?; 4],
  has_begun: Bool,
) with scenarios {
  with_tool(() => {
    process = start_live("small --record game")
    made = look_at("game")
    press(process, if has_begun { " x" } else { "" }, 105ms)
    if has_begun { process.type_text(" ") }
    for meddling in meddlings {
      _ = tasks.sleep(1s)
      main_host().run_function(() => if meddling is some(it) {
        it.apply() catch _ {}
      })
    }

    (found, text) = (look_at("game"), read_file("game"))
    others = (look_at("aside"), look_at("strip"))
    press(process, "q", 1s)
    expect (look_at("aside"), look_at("strip")) == others
    if found is none or found == made {
      expect read_file("game") == if has_begun { short_game } else { none }
      expect process.exit_code() == 0
    } else {
      expect look_at("game") == found and read_file("game") == text
      expect process.exit_code() == if has_begun { 3 } else { 0 }
    }
  })
}

test "a file that takes the name at any moment of the save is left alone" with scenarios {
  (operation, is_free, theirs) = (each(1..=20), each(false, true), each("", "theirs"))
  with_tool(() => {
    process = start_live("small --record game")
    if is_free { scenarios.remove_file("game") }
    press(process, " x", 105ms)
    (_, moved) = sim.pause_at_file_operation(
      operation,
      1m,
      () => press(process, "q", 1s),
      _ => {
        scenarios.remove_file("game")
        write_file("game", theirs)
      },
    )

    if operation == 20 { expect moved is none }  // So no moment was left out.
    expect process.wait_for_exit(1s) is some(0 | 3)
    expect read_file("game") == if moved is none { short_game } else { theirs }
  })
}

test "a recording that can't be written is printed in place of the score, and reported"
    with scenarios {
  with_tool(() => {
    process = start_live("small --length 100ms --record game")
    scenarios.set_disk_fault(:full)
    press(process, " x", 0s)
    expect process.wait_for_exit(1s) == 3 and read_file("game") is none
    expect after_screen(process).starts_with("{short_game}rodhockey: the output is incomplete")
  })
}

test "however it ends, and whatever stops the save, the game is printed once with exit code 3"
    with scenarios {
  (ending, trouble) =
    (each(endings), each("full", "file's sync", "folder's sync", "taken", "moved"))
  with_tool(() => {
    main_host().run_function(() => io.make_folders("games"))
    process = start_live("small --record games/game")
    press(process, " x", 105ms)
    press(process, " ", 1s)
    match trouble {
      "full" => scenarios.set_disk_fault(:full)
      "file's sync" => scenarios.set_disk_fault(:error_after(0))
      "folder's sync" => scenarios.set_disk_fault(:error_after(1))
      "taken" => write_file("games/game", "theirs")
      else => main_host().run_function(() => io.rename("games", "moved"))
    }

    end_game(process, ending)
    expect process.wait_for_exit(1s) == 3
    expect read_file("games/game") == if trouble == "taken" { "theirs" } else { none }
    printed = after_screen(process)
    expect printed.starts_with("{short_game}rodhockey: ") and printed.lines().size == 4
  })
}

test "with --keys too, a game that can't be saved is printed just once" with scenarios {
  with_tool(() => {
    write_file("keys", "0 x")
    scenarios.set_disk_fault(:error_after(0))
    played = run_command("live small --keys keys --length 100ms --record game")
    expect played.exit_code == 3 and played.stdout == short_game and played.stderr != ""
  })
}
