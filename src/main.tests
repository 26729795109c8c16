// What the tests in end_to_end/ share. They run the real main on a simulated machine.
import server/scenarios { CommandResult, run_command }
import ./samples

// Each test starts with these on its disk.
const files = [
  ("classic", samples.classic),
  ("beginner", samples.beginner),
  ("small", "both centre stick 56 slot 400,256 700,256\n"),
  ("strip", "both a stick 150 slot 20,88 1004,88\n"),
  ("broken", "# a table\nboth centre stick 5 slot 400,256\n"),
  ("empty", ""),
  ("spinner", "0 centre slide 25\n0 centre spin 99999\n"),
  ("stranger", "0 goalie spin 90\n"),
]

pub fn with_tool(scene: fn()) {
  scenarios.run(main, autostart: false, files: files.map(x => (x.0, x.1.bytes)), scene)
}

pub fn refusal(message: Str) -> CommandResult {
  CommandResult { exit_code: 2, stderr: "rodhockey: {message}\n" }
}

// Returns a replay's lines after the map.
pub fn remarks(options: Str) -> List<Text> {
  played = run_command("play {options}")
  expect played.exit_code == 0
  played.stdout.lines()[21..].filter(line => line != "").map(line => "{line}")
}

// The recording of a 100 ms game on easy, in which X is pressed at the start.
pub const short_game = """
  # --level easy --reaction 800ms --hand-time 400ms --budget 20 --seed 1 --length 100ms
  0.00 centre spin 360
  # Final score: home 0, machine 0

  """
