import ./geometry { millimetres }
import ./hands { Intent }
import ./rink { Side }
import ./slot { Pose }

type SmallBudget = Int where 1 <= it <= 40

const sharp = Skill { reaction: 10, hand_time: 5, budget: 300 }

// The home player is out of the way in a corner. The machine has a goalie and these other rods.
fn table_with(machine_rods: Str) -> Layout {
  layout.parse(
    "home idle stick 10 slot 950,70\nmachine goalie stick 20 slot 872,212 872,300\n{machine_rods}"
  )
}

data Rally { scorer: Side? = none, most_steps: Int = 0, strokes: List<(Int, Intent?)> = [] }

// Leaves the machine alone with the puck, until there's a goal or the time is up.
fn rally(rods: Layout, skill: Skill, seed: Int, take puck: Puck, ticks: Int) -> Rally {
  var machine = Machine(rods, skill, seed), positions = rods.starting_positions(), seen = Rally {}
  for tick in 0..ticks {
    turn = machine.act(rods, tick, puck, positions, is_lining_up: false)
    hands.apply(turn.action, rods.machine, edit positions.machine)
    seen.most_steps = max(seen.most_steps, turn.steps)
    outcome = puck.advance(rods, positions)
    for move in turn.action {
      if move.order is some(order) and outcome.touched_by?.index == order.rod {
        seen.strokes.push_unique((order.rod, order.intent))
      }
    }

    seen.scorer = outcome.scorer
    if seen.scorer is not none { break }
  }

  seen
}

test "it scores on an empty net" {
  rods = table_with("machine centre stick 56 slot 250,256 550,256")
  for seed in 0..10 {
    expect rally(rods, sharp, seed, Puck { at: millimetres(300, 290) }, 200).scorer == :machine
  }
}

test "from deep in its own end, it passes to a winger who then scores" {
  rods = table_with("""
    machine defence stick 22 slot 900,60 900,160
    machine wing stick 56 slot 700,100 200,100
    """)

  // At this power, no swing from there gets the puck as far as the net.
  skill = Skill { ..sharp, power: 8, budget: 1000 }
  puck = Puck { at: millimetres(874, 145) }
  rallies = List.filled_by(20, seed => rally(rods, skill, seed, puck, 600))
  expect rallies.all(seen => seen.scorer == :machine and seen.strokes.any(stroke => stroke.0 == 2))

  // The search is random, and sometimes the puck gets there in a way that isn't called a pass.
  expect rallies.count(seen => seen.strokes.any(stroke => stroke.1 == :pass(2))) > 10
  expect rallies.count(seen => seen.strokes.has((2, :shot))) > 10
}

test "it saves a shot, unless its reaction is too slow" {
  rods = table_with("")
  shot = Puck { at: millimetres(400, 215), velocity: millimetres(3, 0) }
  expect rally(rods, sharp, 1, shot, 150).scorer is none
  expect rally(rods, Skill { ..sharp, reaction: 60 }, 1, shot, 150).scorer == :home
}

test "it uses its whole budget and no more, however small that is" (
  budget: SmallBudget,
  reaction: u8,
) {
  rods = table_with("machine centre stick 56 slot 250,256 550,256")
  skill = Skill { reaction, hand_time: 5, budget }
  expect rally(rods, skill, 1, Puck { at: millimetres(300, 290) }, 300).most_steps == budget
}

test "a search ends even if its budget doesn't" {
  rods = table_with("machine centre stick 56 slot 250,256 550,256")
  skill = Skill { ..sharp, budget: Int.max_value() }
  expect rally(rods, skill, 1, Puck { at: millimetres(300, 290) }, 12).most_steps < 1_000_000
}

test "it starts to line up a reaction time after it's told to, and then waits on its rods" (
  reaction: u8,
) {
  rods = table_with("machine centre stick 56 slot 250,256 550,256")
  var machine = Machine(rods, Skill { ..sharp, reaction }, 1), positions = rods.starting_positions()
  var poses = List<List<Pose>>()
  for tick in 0..500 {
    turn = machine.act(rods, tick, none, positions, is_lining_up: tick >= 100)
    hands.apply(turn.action, rods.machine, edit positions.machine)
    poses.push(positions.machine.map(player => player.pose()))
  }

  // It had got ready for a face-off, which took the centre 150 mm along, or 19 ticks.
  start = rods.starting_positions().machine.map(player => player.pose())
  (ready, from) = (poses[50 + Int(reaction)], 100 + Int(reaction))
  expect ready != start and poses[from - 1] == ready and poses[from] != ready
  expect poses[from + 18..].all(now => now == start) and poses[from + 17] != start
  expect machine.hands.places == [0, sharp.hand_time]
}
