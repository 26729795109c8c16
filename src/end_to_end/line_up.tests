// `--line-up`, in `play` and in `live`.
import server/scenarios { CommandResult, run_command, write_file }
import /src/main { remarks, with_tool }
import /src/samples
import ./terminal { press, recorded, screen_of, start_live }

// With seed 98 and a machine that's too slow to move, this lets in a goal at 1.94 s.
const own_goal = """
  0.2 centre slide 20
  1.3 centre spin -360
  0.5 goalie slide 0
  0.5 right-wing slide 100
  1.0 left-defence spin 3600 speed 1

  """

const until_own_goal: List<Text> = [
  "0:01.00  face-off",
  "0:01.94  GOAL for machine, off home goalie: home 0, machine 1",
]

test "--line-up puts the players back after each goal, and a repeat keeps its beat" with scenarios {
  with_tool(() => {
    expect remarks("classic beginner --line-up --reaction 60s --seed 14 --length 20s") == [
      "0:01.00  face-off",
      "0:03.69  GOAL for home, by centre: home 1, machine 0",
      "0:04.69  face-off",
      "0:12.00  the puck is frozen at 435,469: still home 1, machine 0",
      "0:13.00  face-off",
      "0:16.05  GOAL for machine, off home centre: home 1, machine 1",
      "0:17.05  face-off",
      "Final score: home 1, machine 1",
    ]
  })
}

test "--line-up changes nothing in a game with no goal" with scenarios {
  with_tool(() => {
    expect remarks("classic beginner --line-up --seed 1 --length 25s") == [
      "0:01.00  face-off",
      "0:04.34  machine right-wing passes to centre",
      "0:09.19  machine left-wing passes to centre",
      "0:17.07  the puck stops beyond everyone's reach at 505,148: still home 0, machine 0",
      "0:18.07  face-off",
      "0:23.09  the puck is frozen at 453,173: still home 0, machine 0",
      "0:24.09  face-off",
      "Final score: home 0, machine 0",
    ]
  })
}

test "every option reaches the game at once, with goalies on the goal line" with scenarios {
  with_tool(() => {
    write_file("table", samples.classic.replace("152,212 152,300", "128,220 128,292"))
    options = "--level medium --reaction 301ms --hand-time 0.15s --budget 150 --seed 144"
    expect remarks("table beginner {options} --length 20s --line-up") == [
      "0:01.00  face-off",
      "0:01.48  machine centre passes to right-wing",
      "0:02.95  machine right-wing passes to left-wing",
      "0:03.49  machine right-wing passes to left-wing",
      "0:04.99  machine left-defence shoots",
      "0:06.68  machine left-defence shoots",
      "0:09.31  machine centre shoots",
      "0:09.37  GOAL for machine, by centre: home 0, machine 1",
      "0:10.84  face-off",
      "0:11.31  machine centre passes to right-wing",
      "0:12.36  machine right-defence passes to right-wing",
      "0:13.16  machine right-wing passes to left-wing",
      "0:14.23  the puck stops beyond everyone's reach at 74,272: still home 0, machine 1",
      "0:15.23  face-off",
      "0:16.29  GOAL for home, off machine goalie: home 1, machine 1",
      "0:17.56  face-off",
      "0:18.06  machine centre passes to right-wing",
      "0:18.81  machine right-wing passes to left-wing",
      "0:19.96  GOAL for machine, by centre: home 1, machine 2",
      "Final score: home 1, machine 2",
    ]
  })
}

test "only --line-up skips the movements between a goal and its face-off" with scenarios {
  with_tool(() => {
    write_file(
      "script",
      own_goal + """
        1.94 centre spin 90
        2.93 centre spin -70
        2.94 centre slide 20
        3.34 centre spin -360
        """,
    )

    game = "classic script --reaction 60s --seed 98 --length 9s"
    expect remarks("{game} --line-up")
      == until_own_goal + [
        "0:02.94  face-off",
        "0:04.36  GOAL for machine, off home left-defence: home 0, machine 2",
        "0:05.36  face-off",
        "Final score: home 0, machine 2",
      ]

    expect remarks(game)
      == until_own_goal + [
        "0:02.94  face-off",
        "0:08.33  the puck is frozen at 279,169: still home 0, machine 1",
        "Final score: home 0, machine 1",
      ]
  })
}

test "the face-off waits for a player with a long way back, and the game may end first"
    with scenarios {
  with_tool(() => {
    rover =
      "home rover stick 10 slot 200,490 800,490 800,470 200,470 200,450 800,450 800,430 200,430"
    write_file("table", "{samples.classic}{rover}")
    write_file("script", "{own_goal}0 rover slide 0")
    game = "table script --line-up --reaction 60s --seed 98"
    expect remarks("{game} --length 3530ms")
      == until_own_goal + ["0:03.48  face-off", "Final score: home 0, machine 1"]
    expect remarks("{game} --length 3470ms") == until_own_goal + ["Final score: home 0, machine 1"]
  })
}

test "while the teams line up, live drops keys and resets the targets, and its recording replays"
    with scenarios {
  with_tool(() => {
    write_file(
      "keys",
      """
        0.20 left
        0.30 left
        0.40 left
        0.50 left
        0.60 down
        0.70 down
        1.40 x
        1.78 down
        1.79 down
        2.29 x
        2.78 left
        2.79 left
        2.84 left
        2.89 left
        2.94 up
        3.29 z
        """,
    )

    played = run_command(
      "live classic --keys keys --line-up --reaction 60s --seed 164 --length 7s --record game"
    )
    options = "--level easy --reaction 60000ms --hand-time 400ms --budget 20 --seed 164"
      + " --length 7000ms --line-up"
    expect played == CommandResult {
      stdout: """
        # {options}
        0.20 centre slide 40
        0.30 centre slide 30
        0.40 centre slide 20
        0.50 centre slide 10
        0.60 goalie slide 60
        0.70 goalie slide 70
        1.40 centre spin 360
        1.78 goalie slide 80
        2.79 centre slide 40
        2.84 centre slide 30
        2.89 centre slide 20
        2.94 goalie slide 40
        3.29 centre spin -360
        # Final score: home 1, machine 1

        """,
    }

    expect remarks("classic game {options}") == [
      "0:01.00  face-off",
      "0:01.79  GOAL for home, off machine goalie: home 1, machine 0",
      "0:02.79  face-off",
      "0:03.92  GOAL for machine, off home centre: home 1, machine 1",
      "0:04.92  face-off",
      "Final score: home 1, machine 1",
    ]
  })
}

test "Space, Q and Ctrl-C work while the teams line up" with scenarios {
  ending = each("q", "\u{3}")
  with_tool(() => {
    process = start_live("classic --line-up --reaction 60s --seed 164 --record game")
    press(process, " ", 205ms)
    for arrow in ["D", "D", "D", "D", "B", "B"] { press(process, "\u{1b}[{arrow}", 100ms) }
    press(process, "", 600ms)
    press(process, "x", 700ms)
    press(process, "z ", 3s)
    expect screen_of(process).starts_with("0:02.10  home 1, machine 0  PAUSED")
    press(process, " ", 105ms)
    press(process, ending, 0s)
    expect process.wait_for_exit(1s) == 0
    expect recorded()[0].ends_with("--length 2200ms --line-up")
    expect recorded()[7..] == ["1.40 centre spin 360", "# Final score: home 1, machine 0"]
  })
}
