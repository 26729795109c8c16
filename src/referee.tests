import ./geometry { millimetres }

// The home player reaches 55 mm from 300,100, and the machine's from 724,412.
fn two_posts() -> Layout { layout.parse("both post stick 40 slot 300,100") }

// Returns the referee's next call, and how many ticks it took.
fn Referee.next_call(edit self) -> (Call, Int) {
  rods = two_posts()
  for tick in 1..=1000 {
    if @run_tick(rods, rods.starting_positions()).call is some(call) { return (call, tick) }
  }

  panic("the game has stalled")
}

fn in_play(x: Int, y: Int, velocity: Point = geometry.zero) -> Referee {
  require rink.has_room_for_puck(millimetres(x, y))

  at = millimetres(x, y)
  Referee {
    ..Referee(1, lines_up: false),
    score: Score { home: 2, machine: 3 },
    puck: Puck { at, velocity },
    spot: at,
  }
}

test "a game opens with a face-off at centre ice" (seed: Int) {
  var referee = Referee(seed, lines_up: false)
  expect referee.next_call() == (:drop, 100)
  expect referee.puck?.at == millimetres(512, 256)
}

test "a puck that stops just beyond reach brings a face-off, with the score unchanged" {
  var referee = in_play(300, 155)
  expect referee.next_call() == (:dead_puck(millimetres(300, 155)), 1)
  expect referee.next_call() == (:drop, 100)
  expect referee.score == Score { home: 2, machine: 3 }
}

test "a puck just within either side's reach is left for four seconds" {
  for (x, y) in [(300, 154), (724, 358)] {
    var referee = in_play(x, y)
    expect referee.next_call() == (:frozen_puck(millimetres(x, y)), 400)
    expect referee.next_call() == (:drop, 100)
    expect referee.score == Score { home: 2, machine: 3 }
  }
}

test "play goes on while the puck slides over unreachable ice" {
  var referee = in_play(512, 256, millimetres(1, 0))
  expect referee.next_call() is (:dead_puck(_), 45)
}

test "a goal counts once, for the side that shoots at that net" {
  var referee = in_play(850, 256, millimetres(2, 0))
  expect referee.next_call().0 == :goal(:home) and referee.next_call() == (:drop, 100)
  expect referee.score == Score { home: 3, machine: 3 }

  referee = in_play(170, 256, millimetres(-2, 0))
  expect referee.next_call().0 == :goal(:machine)
  expect referee.score == Score { home: 2, machine: 4 }
}

test "after a goal, the drop waits for a second and for each player's place and stick" {
  rods = layout.parse("both post stick 40 slot 300,100 320,100")
  (back_at, drop_at) = each((1, 100), (100, 100), (101, 101), (700, 700))
  var astray = rods.starting_positions()
  edit player = if each(Side.all) is :home { astray.home[0] } else { astray.machine[0] }
  if each(false, true) { player.position += 1 } else { player.angle += 1 }

  var referee = Referee { ..in_play(170, 256, millimetres(-2, 0)), lines_up: true }
  expect referee.next_call().0 == :goal(:machine)
  for tick in 1..=drop_at {
    expect referee.is_lining_up
    report = referee.run_tick(rods, if tick < back_at { astray } else { rods.starting_positions() })
    expect (report.call == :drop) == (tick == drop_at)
  }

  expect not referee.is_lining_up
}

test "nobody lines up for the opening face-off, or for a dead or frozen puck" {
  var referee = each(
    Referee(1, lines_up: true),
    Referee { ..in_play(300, 155), lines_up: true },
    Referee { ..in_play(300, 154), lines_up: true },
  )

  if referee.puck is not none {
    expect referee.next_call().0 is :dead_puck(_) | :frozen_puck(_)
  }

  var astray = two_posts().starting_positions()
  astray.home[0].angle = 90
  for tick in 1..=100 {
    expect not referee.is_lining_up
    expect (referee.run_tick(two_posts(), astray).call == :drop) == (tick == 100)
  }
}
