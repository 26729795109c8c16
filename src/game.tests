const classic: [u8] = embed "../tables/classic.txt"
const beginner: [u8] = embed "../scripts/beginner.txt"

type Reaction = Int where 0 <= it <= 60
type Travel = Int where 1 <= it <= 20

fn classic_game(script_text: Str, skill: Skill, seed: Int) -> Game {
  rods = layout.parse(classic.utf8_lossy())
  Game(rods, script.parse(script_text, rods.home), skill, seed)
}

// Returns which of the machine's rods look different after a tick.
fn Game.moved_rods(edit self) -> List<Int> {
  before = copy @lineup.machine
  _ = @run_tick()
  var moved = List<Int>()
  for rod, now in @lineup.machine {
    if now.position != before[rod].position or now.angle != before[rod].angle { moved.push(rod) }
  }

  moved
}

// This goes only by how the rods move, as someone who was watching would.
test "two hands, at their set speed, could have made all the machine's moves" (
  reaction: Reaction,
  travel: Travel,
  seed: u8,
) {
  var game =
    classic_game(beginner.utf8_lossy(), Skill { reaction, travel, budget: 60, blur: 10 }, seed)
  var last_moved: List<Int?> = List.filled(6, none), total = 0
  for tick in 0..500 {
    moved = game.moved_rods()
    expect moved.size <= 2
    total += moved.size
    for rod in moved { last_moved[rod] = tick }

    // Of any three rods' latest moves, one hand made two, and had to travel between them.
    for a in 0..6 {
      for b in 0..a {
        for c in 0..b {
          expect [(a, b), (a, c), (b, c)].any(((far, near)) => {
            first = last_moved[far] else return true
            second = last_moved[near] else return true
            (first - second).abs() > (far - near) * travel
          })
        }
      }
    }
  }

  expect total > 0
}

test "the machine can't answer a move before its reaction time" (reaction: Reaction, seed: u8) {
  skill = Skill { reaction, travel: 5, budget: 60 }
  var quiet = classic_game("", skill, seed)
  var lively = classic_game("1.05 centre slide 0\n1.05 centre spin 5000", skill, seed)
  for _ in 0..105 + reaction + 1 {
    expect quiet.run_tick().action == lively.run_tick().action
    expect quiet.lineup.machine == lively.lineup.machine
  }
}

test "the machine's first move comes when its reaction time is up" (reaction: Reaction) {
  var game = classic_game("", Skill { reaction, travel: 5, budget: 60 }, 1)
  for _ in 0..reaction { expect game.moved_rods().is_empty() }
  expect not game.moved_rods().is_empty()
}
