// What `play --watch` shows.
import server/scenarios { run_command, start_command }
import /src/main { with_tool }

test "--watch shows the same game, in real time, on 24 rows" with scenarios {
  with_tool(() => {
    began = Clock.monotonic()
    shown = run_command("play small spinner --reaction 1h --length 12s --watch")
    expect 12s <= Clock.monotonic() - began < 13s
    expect shown.exit_code == 0 and shown.stdout.contains("0:11.36  GOAL for home, by centre")
    frames = shown.stdout.split_text("\u{1b}[H").list()
    expect frames.size == 1 + 400
    last = frames[400].lines()
    expect last.size == 23 and last[1].count("▀") == 80
    expect last[22] == "Final score: home 1, machine 0\u{1b}[K"
  })
}

test "--watch fits its frames to the terminal" with scenarios {
  with_tool(() => {
    process = start_command("play small spinner --length 10ms --watch", has_terminal: true)
    process.resize(120, 50)
    expect process.wait_for_exit(1m) == 0
    expect process.terminal_output().count("▀") == 120 * 30
  })
}

test "--watch leaves the score off a remark that's too long for the terminal" with scenarios {
  (columns, ending) = each((80, ""), (100, ": still home 0, machine 0"))
  with_tool(() => {
    process = start_command("play classic beginner --length 17.2s --watch", has_terminal: true)
    process.resize(columns, 24)
    expect process.wait_for_exit(1m) == 0
    expect process.terminal_output().lines().filter(line => line.starts_with("0:17.07")).last()
      == "0:17.07  the puck stops beyond everyone's reach at 505,148{ending}\u{1b}[K"
  })
}

test "--watch keeps its text within a terminal that's made narrower in mid-game" with scenarios {
  (columns, ending) = each((80, " reach at 957,26"), (50, " reac..."))
  with_tool(() => {
    command = "play small spinner --reaction 1h --length 3.3s --watch"
    process = start_command(command, has_terminal: true)
    process.resize(100, 24)
    expect process.wait_for_exit(2800ms) is none
    process.resize(columns, 24)
    expect process.wait_for_exit(1m) == 0
    remark = "0:02.40  the puck stops beyond everyone's"
    shown = process.terminal_output()
      .lines()
      .filter(line => line.starts_with(remark))
      .map(line => "{line}")
    expect shown.first() == "{remark} reach at 957,26: still home 0, machine 0\u{1b}[K"
    expect shown.last() == "{remark}{ending}\u{1b}[K"
  })
}
