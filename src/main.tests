// These tests run the real main on a simulated machine.
import server/scenarios { CommandResult, run_command, start_command }

const files = [
  ("small", "both centre stick 56 slot 400,256 700,256\n"),
  ("broken", "# a table\nboth centre stick 5 slot 400,256\n"),
  ("empty", ""),
]

fn with_tool(scene: fn()) {
  scenarios.run(main, autostart: false, files: files.map(x => (x.0, x.1.bytes)), scene)
}

fn refusal(message: Str) -> CommandResult {
  CommandResult { exit_code: 2, stderr: "rodhockey: {message}\n" }
}

test "the map shows the slots and the unreachable ice" with scenarios {
  with_tool(() => {
    expect run_command("map small") == CommandResult { stdout: small_map }
  })
}

test "a bad table is refused" with scenarios {
  with_tool(() => {
    expect run_command("map missing") == refusal("missing: no such file or folder")
    expect run_command("map empty") == refusal("empty: each side needs at least one rod")
    expect run_command("map broken")
      == refusal("broken:2: a stick's length has to be a whole number from 10 to 150, not '5'")
  })
}

test "a reader that goes away ends the tool with 141" with scenarios {
  with_tool(() => {
    process = start_command("map small")
    process.close_output()
    expect process.wait_for_exit(1m) == 141
  })
}

const small_map = """
  +----------------------------------------------------------------+
  |   ##########################################################   |
  | ############################################################## |
  | ############################################################## |
  |################################################################|
  |################################################################|
  |###################::::::::::::::::::::::::::###################|
  |#####===########::............................::########===#####|
  |#####===########................................########===#####|
  |#####===########....MMMMMMMMMMMMMMMMMMMMHHHH....########===#####|
  |#####===########::............................::########===#####|
  |###################::::::::::::::::::::::::::###################|
  |################################################################|
  |################################################################|
  | ############################################################## |
  | ############################################################## |
  |   ##########################################################   |
  +----------------------------------------------------------------+
  H home   M machine   = net   # unreachable   : partly unreachable
  Nobody can reach 85.3% of the ice.

  """
