import ./geometry { millimetres }

// The home player reaches 55 mm from 300,100, and the machine's from 724,412.
fn two_posts() -> Layout { layout.parse("both post stick 40 slot 300,100") }

// Returns the referee's next call, and how many ticks it took.
fn Referee.next_call(edit self) -> (Call, Int) {
  rods = two_posts()
  for tick in 1..=1000 {
    if @run_tick(rods, rods.starting_lineup()).call is some(call) { return (call, tick) }
  }

  panic("the game has stalled")
}

fn in_play(x: Int, y: Int, velocity: Point = geometry.zero) -> Referee {
  require rink.has_room(millimetres(x, y), rink.puck_radius)

  at = millimetres(x, y)
  Referee {
    ..Referee(1),
    score: Score { home: 2, machine: 3 },
    puck: Puck { at, velocity },
    spot: at,
  }
}

test "a game opens with a face-off at centre ice" (seed: Int) {
  var referee = Referee(seed)
  expect referee.next_call() == (:drop, 100)
  expect referee.puck?.at == millimetres(512, 256)
}

test "a puck that stops just beyond reach brings a face-off, with the score unchanged" {
  var referee = in_play(300, 155)
  expect referee.next_call() == (:dead_puck(millimetres(300, 155)), 1)
  expect referee.next_call() == (:drop, 100)
  expect referee.score == Score { home: 2, machine: 3 }
}

test "a puck just within either side's reach is left for four seconds" {
  for (x, y) in [(300, 154), (724, 358)] {
    var referee = in_play(x, y)
    expect referee.next_call() == (:frozen_puck(millimetres(x, y)), 400)
    expect referee.next_call() == (:drop, 100)
    expect referee.score == Score { home: 2, machine: 3 }
  }
}

test "play goes on while the puck slides over unreachable ice" {
  var referee = in_play(512, 256, millimetres(1, 0))
  expect referee.next_call() is (:dead_puck(_), 45)
}

test "a goal counts once, for the side that shoots at that net" {
  var referee = in_play(850, 256, millimetres(2, 0))
  expect referee.next_call().0 == :goal(:home) and referee.next_call() == (:drop, 100)
  expect referee.score == Score { home: 3, machine: 3 }

  referee = in_play(170, 256, millimetres(-2, 0))
  expect referee.next_call().0 == :goal(:machine)
  expect referee.score == Score { home: 2, machine: 4 }
}
