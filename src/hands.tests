const three_rods = """
  both a stick 40 slot 300,100 400,100
  both b stick 40 slot 300,200 400,200
  both c stick 40 slot 300,300 400,300
  """

fn spin(rod: Size) -> Order { Order { rod, push: Push { spin: 1 } } }

// Gives the same orders in each tick, and returns how far each rod has spun.
fn spun(edit hands: Hands, ticks: Int, orders: [Order; 2]) -> List<Int> {
  rods = layout.parse(three_rods)
  var players = rods.starting_positions().machine
  for _ in 0..ticks { apply(hands.obey(orders), rods.machine, edit players) }
  players.map(player => player.angle - 180)
}

test "a hand loses time for each handle on its way, and leaves those rods alone" {
  var hands = Hands(10, 0, 0)
  expect hands.ticks_to_reach(1, 2) == 20
  expect spun(edit hands, 25, [spin(0), spin(2)]) == [25, 0, 5]
  expect spun(edit hands, 25, [spin(1), spin(0)]) == [5, 15, 0]
}

test "a hand that turns back has to come all the way back" {
  var hands = Hands(10, 0, 2)
  expect spun(edit hands, 7, [spin(1), spin(2)]) == [0, 0, 7]
  expect spun(edit hands, 8, [spin(0), spin(2)]) == [1, 0, 8]
}

test "two hands don't make one rod twice as fast" {
  var hands = Hands(10, 1, 1)
  expect spun(edit hands, 5, [spin(1), spin(1)]) == [0, 5, 0]
}
