// The `map` command, and the map at the top of a replay.
import server/scenarios { CommandResult, run_command, write_file }
import /src/main { refusal, with_tool }

pub const small_map = """
  +----------------------------------------------------------------+
  |   ##########################################################   |
  | ############################################################## |
  |################################################################|
  |################################################################|
  |################################################################|
  |##################::::::::::::::::::::::::::::##################|
  |#####===########:::..........................:::########===#####|
  |#####===#######::..............................::#######===#####|
  |#####===#######::...MMMMMMMMMMMMMMMMMMMMHHHH...::#######===#####|
  |#####===########:::..........................:::########===#####|
  |##################::::::::::::::::::::::::::::##################|
  |################################################################|
  |################################################################|
  |################################################################|
  | ############################################################## |
  |   ##########################################################   |
  +----------------------------------------------------------------+
  H home   M machine   = net   # unreachable   : partly unreachable
  Nobody can reach 85.4% of the ice.

  """

const goal_line_map = """
  +----------------------------------------------------------------+
  |   ##########################################################   |
  | ############################################################## |
  |##########::::::::::::::::::::::::::::::::::::::::::::##########|
  |######::::............................................::::######|
  |####::....................................................::####|
  |###::......................................................::###|
  |##:..===H...............................................M==..:##|
  |##:..===H...............................................M==..:##|
  |##:..===H...HHHHHHHHHHHHHHHHHHHHMMMMMMMMMMMMMMMMMMMM....M==..:##|
  |##:..===H...............................................M==..:##|
  |###::......................................................::###|
  |####::....................................................::####|
  |######::::............................................::::######|
  |##########::::::::::::::::::::::::::::::::::::::::::::##########|
  | ############################################################## |
  |   ##########################################################   |
  +----------------------------------------------------------------+
  H home   M machine   = net   # unreachable   : partly unreachable
  Nobody can reach 41.0% of the ice.

  """

const in_net_map = """
  +----------------------------------------------------------------+
  |   ##########################################################   |
  | ############################################################## |
  |##########::::::::::::::::::::::::::::::::::::::::::::##########|
  |######::::............................................::::######|
  |####::....................................................::####|
  |###::......................................................::###|
  |##:..===................................................===..:##|
  |##:..=HHHH............................................MMMM=..:##|
  |##:..=HHHH..HHHHHHHHHHHHHHHHHHHHMMMMMMMMMMMMMMMMMMMM..MMMM=..:##|
  |##:..===................................................===..:##|
  |###::......................................................::###|
  |####::....................................................::####|
  |######::::............................................::::######|
  |##########::::::::::::::::::::::::::::::::::::::::::::##########|
  | ############################################################## |
  |   ##########################################################   |
  +----------------------------------------------------------------+
  H home   M machine   = net   # unreachable   : partly unreachable
  Nobody can reach 41.0% of the ice.

  """

fn map_with_goalie(corners: Str) -> CommandResult {
  write_file(
    "t.txt",
    "both sweeper stick 150 slot 200,256 500,256\nboth goalie stick 20 slot {corners}\n",
  )
  run_command("map t.txt")
}

test "the map shows the slots and the unreachable ice" with scenarios {
  with_tool(() => {
    expect run_command("map small") == CommandResult { stdout: small_map }
  })
}

// Each side reaches to within 3 mm of the middle, all the way along the rink.
test "the map shows a strip of unreachable ice that's only 6 mm wide" with scenarios {
  with_tool(() => {
    replay = run_command("play strip empty --reaction 1h").stdout
    expect replay.contains("the puck stops beyond everyone's reach")
    expect not replay.contains("Nobody can reach 0.0%")
    for row in replay.lines()[8..10] { expect row.contains(":".repeat(46)) }
  })
}

test "the map shows a goalie on the goal line or in the net, if it clears the frame"
    with scenarios {
  with_tool(() => {
    expect map_with_goalie("128,206 128,306") == CommandResult { stdout: goal_line_map }
    expect map_with_goalie("150,240 98,240 98,272 150,272") == CommandResult { stdout: in_net_map }
    expect map_with_goalie("128,205 128,306")
      == refusal("t.txt:2: goalie would hit the boards or a net at 128,205")
    expect map_with_goalie("150,240 97,240 97,272 150,272")
      == refusal("t.txt:2: goalie would hit the boards or a net at 97,240")
  })
}
