// Files and options that are refused, and the ways that a line can end.
import server/scenarios { CommandResult, run_command, write_file }
import /src/main { refusal, with_tool }

const two_rod_lines: List<Text> = [
  "# a small table",
  "both goalie stick 20 slot 152,212 152,300",
  "both centre stick 56 slot 400,256 600,256",
  "",
]

test "a bad table is refused" with scenarios {
  with_tool(() => {
    expect run_command("map missing") == refusal("missing: no such file or folder")
    expect run_command("map empty") == refusal("empty: each side needs at least one rod")
    expect run_command("map broken")
      == refusal("broken:2: a stick's length has to be a whole number from 10 to 150, not '5'")
  })
}

test "a bad script or setting is refused" with scenarios {
  with_tool(() => {
    expect run_command("play small stranger")
      == refusal("stranger:1: the home side has no rod called goalie")
    for option in [
      "--reaction=-1s", "--hand-time 0s", "--length 0s", "--length soon", "--budget 0",
      "--level pro", "--ticks --watch",
    ] {
      expect run_command("play small empty {option}")
        is CommandResult { exit_code: 2, stdout: "", .. }
    }
  })
}

test "--ticks and --watch are refused together" with scenarios {
  with_tool(() => {
    expect run_command("play small empty --ticks --watch").stderr.contains("together")
  })
}

test "a script with CR line ends is played, though it begins with a comment" with scenarios {
  with_tool(() => {
    write_file("table", two_rod_lines.join("\n"))
    write_file("script", "# warm up\r0 centre spin 40\r0.01 centre slide 100 speed 5 # go\r")
    expect run_command("play table script --length 30ms --ticks").stdout.lines()[21..24] == [
      "tick 1 puck - hands 0 0 steps 1 home 152,256,0 500,256,16 machine 872,256,180 524,256,180",
      "tick 2 puck - hands 0 0 steps 0 home 152,256,0 505,256,32 machine 872,256,180 524,256,180",
      "tick 3 puck - hands 0 0 steps 0 home 152,256,0 510,256,40 machine 872,256,180 524,256,180",
    ]
  })
}

test "a table with CR line ends has the same map as with LF" with scenarios {
  with_tool(() => {
    write_file("cr", two_rod_lines.join("\r"))
    write_file("lf", two_rod_lines.join("\n"))
    drawn = run_command("map cr")
    expect drawn == run_command("map lf")
    expect drawn.stdout.ends_with("Nobody can reach 86.5% of the ice.\n")
  })
}

test "a mistake's line number counts each CR, CR LF and LF once" with scenarios {
  with_tool(() => {
    write_file("mixed", "# one\r0 centre spin 40\r\n\n\r0 centre jump 3\r")
    expect run_command("play small mixed")
      == refusal("mixed:5: a movement has to be slide, spin or face, not 'jump'")
  })
}
