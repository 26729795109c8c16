// The replay that `play` prints.
import server/scenarios { CommandResult, run_command, start_command, write_file }
import /src/main { remarks, with_tool }
import ./map { small_map }

const spinner_game = """
  0:01.00  face-off
  0:02.40  the puck stops beyond everyone's reach at 957,26: still home 0, machine 0
  0:03.40  face-off
  0:04.95  the puck stops beyond everyone's reach at 996,196: still home 0, machine 0
  0:05.95  face-off
  0:07.33  the puck stops beyond everyone's reach at 926,166: still home 0, machine 0
  0:08.33  face-off
  0:09.83  the puck stops beyond everyone's reach at 943,129: still home 0, machine 0
  0:10.83  face-off
  0:11.36  GOAL for home, by centre: home 1, machine 0
  0:12.36  face-off
  0:13.63  the puck stops beyond everyone's reach at 924,71: still home 1, machine 0

  Final score: home 1, machine 0

  """

// The sweeper's slot is 106 mm from centre ice, and the checker's is 54 mm from it.
fn sweeper_and_checker(sweeper: Int, checker: Int) -> Text {
  """
    home idle stick 10 slot 950,70
    machine sweeper stick {sweeper} slot 400,150 620,150
    machine left stick 56 slot 900,60 900,100
    machine right stick 56 slot 900,400 900,440
    machine goalie stick 20 slot 872,212 872,300
    machine checker stick {checker} slot 400,310 620,310
    """
}

// The machine is too slow to move here, so these replays don't depend on how it plans.
test "a replay has the map, each stoppage and the score" with scenarios {
  with_tool(() => {
    expect run_command("play small spinner --reaction 1h --length 14s")
      == CommandResult { stdout: "{small_map}\n{spinner_game}" }
  })
}

test "--ticks adds a line for each tick, and a time is rounded up to whole ticks" with scenarios {
  with_tool(() => {
    expect run_command("play small spinner --reaction 1h --length 11ms --ticks").stdout
      == small_map + """

        tick 1 puck - hands 0 0 steps 1 home 542,256,16 machine 474,256,180
        tick 2 puck - hands 0 0 steps 0 home 534,256,32 machine 474,256,180

        Final score: home 0, machine 0

        """
  })
}

test "a script's lines may come in any order, replace each other and repeat" with scenarios {
  with_tool(() => {
    write_file(
      "table",
      "both a stick 40 slot 300,100 400,100\nboth b stick 40 slot 300,200 400,200",
    )
    write_file(
      "script",
      """
        0.02 a spin 5
        0 a spin 9000
        0 b slide 10
        0 b slide 70 speed 6
        repeat 0.05
        0.01 b face 350 speed 2
        """,
    )

    expect remarks("table script --length 70ms --ticks") == [
      "tick 1 puck - hands 40 40 steps 1 home 350,100,16 356,200,0 machine 674,412,180 674,312,180",
      "tick 2 puck - hands 40 40 steps 0 home 350,100,32 362,200,356 machine 674,412,180 674,312,180",
      "tick 3 puck - hands 40 40 steps 0 home 350,100,37 368,200,352 machine 674,412,180 674,312,180",
      "tick 4 puck - hands 40 40 steps 0 home 350,100,37 370,200,350 machine 674,412,180 674,312,180",
      "tick 5 puck - hands 40 40 steps 0 home 350,100,37 370,200,350 machine 674,412,180 674,312,180",
      "tick 6 puck - hands 40 40 steps 0 home 350,100,53 370,200,350 machine 674,412,180 674,312,180",
      "tick 7 puck - hands 40 40 steps 0 home 350,100,69 370,200,350 machine 674,412,180 674,312,180",
      "Final score: home 0, machine 0",
    ]
  })
}

// From the goalie at 30, the second hand goes down toward the sweeper or up toward the checker.
test "for a face-off, a hand goes to the nearest rod that reaches centre ice" with scenarios {
  (sweeper, checker, way) = each(
    (150, 10, -1),  // Only the sweeper reaches.
    (92, 39, -1),   // It only just does, and the checker only just doesn't.
    (150, 56, 1),   // Both do.
    (150, 40, 1),
    (70, 10, 1),  // Neither does.
    (91, 10, 1),
  )

  with_tool(() => {
    write_file("uneven", sweeper_and_checker(sweeper, checker))
    replay = run_command("play uneven empty --reaction 0ms --hand-time 100ms --length 40ms --ticks")
    for tick in 1..=4 {
      expect replay.stdout.lines()[20 + tick]
        == "tick {tick} puck - hands 30 {30 + way * tick} steps {Int(tick == 1)} home 950,70,0"
          + " machine 510,150,180 900,80,180 900,420,180 872,256,{180 - 16 * tick} 510,310,180"
    }
  })
}

test "the easy machine plays a face-off that only a far rod's long stick reaches" with scenarios {
  set_time_limit(120s)
  with_tool(() => {
    write_file("uneven", sweeper_and_checker(150, 10))
    var replays = ""
    for seed in 1..=10 {
      replays.add(run_command("play uneven empty --seed {seed}").stdout)
    }

    expect replays.count("face-off") >= 10
    expect 10 * replays.count("frozen") <= replays.count("face-off")
  })
}

test "a reader that goes away ends the tool with 141" with scenarios {
  with_tool(() => {
    process = start_command("map small")
    process.close_output()
    expect process.wait_for_exit(1m) == 141
  })
}
