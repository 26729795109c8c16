// `live` at a terminal, and the helpers for playing it there.
import tasks
import extra/tui
import server/scenarios { HostProcess, main_host, read_file, run_command, start_command }
import /src/main { refusal, with_tool }

pub fn screen_of(process: HostProcess) -> Text {
  var pane = tui.Pane.new(80, 24, 0)
  _ = pane.push(process.terminal_output().bytes)
  pane.frame(0).text()
}

// Returns what was printed once the terminal had been restored.
pub fn after_screen(process: HostProcess) -> Text {
  output = process.terminal_output()
  (_, some(rest)) = output.cut_text("\u{1b}[?1049l") else panic("it left the full screen")
  rest.replace("\r\n", "\n")
}

// Returns once the game is showing, paused.
pub fn start_live(options: Str) -> HostProcess {
  process = start_command("live {options}", has_terminal: true)
  _ = tasks.sleep(1s)
  process
}

// Types the keys, and then lets some time go by.
pub fn press(process: HostProcess, keys: Str, time: Duration) {
  process.type_text(keys)
  _ = tasks.sleep(time)
}

pub fn recorded() -> List<Text> {
  (read_file("game") else panic("there's a recording")).lines().map(line => "{line}")
}

test "live needs a terminal for both its input and its output" with scenarios {
  with_tool(() => {
    expect run_command("live small --record game")
      == refusal("live needs a terminal for its input and output, or else --keys")
    piped_in = start_command("live small --record game", piped_input: " ".bytes, has_terminal: true)
    piped_out =
      start_command("live small --record game", has_piped_output: true, has_terminal: true)
    expect piped_in.wait_for_exit(1m) == 2 and piped_out.wait_for_exit(1m) == 2
    expect read_file("game") is none
  })
}

test "a live game starts paused, fills 80 by 24, and runs in real time to its end" with scenarios {
  with_tool(() => {
    process = start_live("small --length 1.5s --reaction 1h")
    rows = screen_of(process).lines().map(line => "{line}")
    expect rows.size == 24 and rows[0] == "0:00.00  home 0, machine 0  PAUSED  your rod: centre"
    expect rows[1..21].all(row => row == "▀".repeat(80))
    expect rows[22] == "Press Space to start" and rows[23].ends_with("Q quit")

    press(process, " ", 1215ms)
    expect screen_of(process).starts_with("0:01.20  home 0, machine 0  your rod: centre\n")
    expect screen_of(process).lines()[22] == "0:01.00  face-off"
    expect process.wait_for_exit(280ms) is none and process.wait_for_exit(20ms) == 0
    expect screen_of(process).trim() == "Final score: home 0, machine 0"
  })
}

test "a key acts in the next tick, and a pause drops the keys that are pressed in it"
    with scenarios {
  with_tool(() => {
    process = start_live("small --record game")
    press(process, "z ", 205ms)
    press(process, "\u{1b}[DbX", 100ms)
    press(process, "s a\u{1b}[D", 3s)
    expect screen_of(process).starts_with("0:00.30  home 0, machine 0  PAUSED")
    press(process, " ", 105ms)
    press(process, "\u{1b}[D", 100ms)
    press(process, "xq", 0s)
    expect process.wait_for_exit(1s) == 0
    expect recorded() == [
      "# --level easy --reaction 800ms --hand-time 400ms --budget 20 --seed 1 --length 500ms",
      "0.20 centre slide 40",
      "0.20 centre spin 360",
      "0.30 centre spin 30 speed 2",
      "0.40 centre slide 30",
      "# Final score: home 0, machine 0",
    ]
  })
}

test "a live game doesn't rush after a stall" with scenarios {
  stall = each(110ms, 5s)
  with_tool(() => {
    process = start_live("small --record game")
    press(process, " ", 205ms)
    main_host().pause(stall)
    _ = tasks.sleep(stall + 95ms)
    press(process, "q", 0s)
    expect process.wait_for_exit(1s) == 0 and recorded()[0].ends_with("--length 300ms")
  })
}

test "a paused game's text follows a terminal that's resized" with scenarios {
  with_tool(() => {
    process = start_live("small")
    process.resize(40, 24)
    press(process, "", 1s)
    expect process.terminal_output().ends_with("Left/Right slide  Up/Down goalie  Z/...\u{1b}[K")
    press(process, "q", 1s)
  })
}
