// `live --keys`, which plays from a file of keys.
import server/scenarios { CommandResult, run_command, write_file }
import /src/main { refusal, with_tool }

test "each key starts a movement, and --keys prints the recording" with scenarios {
  with_tool(() => {
    write_file(
      "keys",
      """
        0 left
        0.1 left
        0.2 left
        0.3 left
        0.4 left
        0.5 left  # already at 0
        0.55 right
        0.6 up
        0.7 down
        0.7 down
        0.8 a
        0.85 S
        0.9 Z
        0.99 x
        """,
    )

    expect run_command("live classic --keys keys --length 1s") == CommandResult {
      stdout: """
        # --level easy --reaction 800ms --hand-time 400ms --budget 20 --seed 1 --length 1000ms
        0.00 centre slide 40
        0.10 centre slide 30
        0.20 centre slide 20
        0.30 centre slide 10
        0.40 centre slide 0
        0.55 centre slide 10
        0.60 goalie slide 40
        0.70 goalie slide 50
        0.70 goalie slide 60
        0.80 centre spin -30 speed 2
        0.85 centre spin 30 speed 2
        0.90 centre spin -360
        0.99 centre spin 360
        # Final score: home 0, machine 0

        """,
    }
  })
}

test "your rod is chosen by reach, and the goalie and the arrows go by where the slots are"
    with scenarios {
  with_tool(() => {
    write_file(
      "table",
      """
        home stubby stick 10 slot 400,300 620,300
        home backward stick 56 slot 620,196 400,196
        home twin stick 56 slot 400,316 620,316
        home goalie stick 20 slot 300,100 300,140
        home minder stick 20 slot 152,300 152,212
        machine goalie stick 20 slot 872,212 872,300
        """,
    )

    write_file("keys", "0.1 right\n0.2 right\n0.3 left\n0.4 down\n0.5 up\n0.6 up\n0.7 x\n")
    expect run_command("live table --keys keys --length 900ms") == CommandResult {
      stdout: """
        # --level easy --reaction 800ms --hand-time 400ms --budget 20 --seed 1 --length 900ms
        0.10 backward slide 40
        0.20 backward slide 30
        0.30 backward slide 40
        0.40 minder slide 40
        0.50 minder slide 50
        0.60 minder slide 60
        0.70 backward spin 360
        # Final score: home 0, machine 0

        """,
    }
  })
}

test "a q ends the game at its time, and the recording has the settings as played" with scenarios {
  with_tool(() => {
    write_file("table", "both solo stick 10 slot 300,300 400,200\n")
    write_file(
      "keys",
      "# warm up\r0.75 x\r\n0.75 q\n0.9 z\r0.3 up\n0.3 z\n0.3 left\n0.05 right\n0.74 down\n",
    )
    options = "--level medium --reaction 333ms --budget 7 --seed 9"
    expect run_command("live table --keys keys {options}") == CommandResult {
      stdout: """
        # --level medium --reaction 340ms --hand-time 250ms --budget 7 --seed 9 --length 750ms
        0.05 solo slide 60
        0.30 solo slide 50
        0.30 solo spin -360
        0.30 solo slide 40
        0.74 solo slide 50
        # Final score: home 0, machine 0

        """,
    }
  })
}

test "keys at or after the end do nothing, and a q at the start leaves no recording"
    with scenarios {
  with_tool(() => {
    write_file("late", "0.02 x\n0.03 x\n5 q")
    expect run_command("live small --keys late --length 11ms --hand-time 1ms --reaction 0s").stdout
      == "# --level easy --reaction 0ms --hand-time 10ms --budget 20 --seed 1 --length 20ms\n"
        + "# Final score: home 0, machine 0\n"

    write_file("early", "0 x\n0 q")
    expect run_command("live small --keys early") == CommandResult {}
  })
}

test "a bad key or setting is refused by live" with scenarios {
  with_tool(() => {
    write_file("keys", "# keys\n0.5 x\n1 jump\n")
    expect run_command("live small --keys keys")
      == refusal("keys:3: a key has to be left, right, up, down, x, z, s, a or q, not 'jump'")
    expect run_command("live small --keys missing") == refusal("missing: no such file or folder")
    for option in [
      "--reaction=-1s", "--hand-time 0s", "--length 0s", "--budget 0", "--ticks", "--watch",
    ] {
      expect run_command("live small --keys empty {option}")
        is CommandResult { exit_code: 2, stdout: "", .. }
    }
  })
}

test "live has the same defaults as play" with scenarios {
  with_tool(() => {
    expect run_command("live small --keys empty").stdout.lines()[0]
      == "# --level easy --reaction 800ms --hand-time 400ms --budget 20 --seed 1 --length 120000ms"
  })
}
