import ./plain_planner
import ./referee { Referee }
import ./script
import ./skill { Level }

const classic: [u8] = embed "../tables/classic.txt"
const beginner: [u8] = embed "../scripts/beginner.txt"

// Plays a game, and shows each tick of it to both planners.
fn compare_with_plain(table_text: Str, script_text: Str, skill: Skill, seed: Int, ticks: Int) {
  rods = layout.parse(table_text)
  var moves = script.parse(script_text, rods.home), referee = Referee(seed)
  var pair = Hands(skill.travel, 0, 0), queue = Reflex(skill.reaction, pair.at_rest())
  var lineup = rods.starting_lineup(), ahead = rods.starting_lineup().machine
  var fast = Planner(rods, pair, skill, seed)
  var plain = plain_planner.Planner(rods, pair, skill, seed)
  for tick in 0..ticks {
    view = View { tick, puck: referee.puck, lineup, reflex: queue, hands: pair }
    expect (tick, fast.think(rods, view)) == (tick, plain.think(rods, view))
    expect (tick, fast.plan) == (tick, plain.plan)
    decided = fast.plan.follow(tick + skill.reaction, rods.machine, edit pair, edit ahead)
    hands.apply(queue.pass(decided), rods.machine, edit lineup.machine)
    moves.play(rods.home, edit lineup.home)
    _ = referee.run_tick(rods, lineup)
  }
}

test "on the classic table, it plans as the plain planner does" {
  set_time_limit(120s)
  level = each(Level.all)
  compare_with_plain(classic.utf8_lossy(), beginner.utf8_lossy(), level.skill, 7, 1500)
}

// A rod that's near centre ice is sure to get the puck. Others may go anywhere, and bend.
fn any_rod(edit rng: random.Rng, side: Str, name: Str, spread: Int) -> Text {
  loop {
    stick = if rng.below(4) == 0 { rng.between(10, 150) } else { rng.between(20, 60) }
    var corners = ""
    for _ in 0..rng.between(1, 4) {
      corners.add(
        " {512 + rng.between(-2 * spread, 2 * spread)},{256 + rng.between(-spread, spread)}"
      )
    }

    _ = layout.parse("both {name} stick {stick} slot{corners}") catch _ { continue }
    return "{side} {name} stick {stick} slot{corners}\n"
  }
}

test "on any table and at any skill, it plans as the plain planner does" (seed: u32) {
  set_time_limit(120s)
  var rng = random.new(seed), table_text = "", script_text = "repeat 2\n"
  most_rods = [1, 3, 6, 20][rng.below(4)]
  for rod in 0..rng.between(1, most_rods) {
    table_text.add(any_rod(edit rng, "home", "r{rod}", if rod == 0 { 50 } else { 250 }))
    script_text.add("0 r{rod} spin {rng.between(-3000, 3000)}\n")
    script_text.add("0 r{rod} slide {rng.below(50)}\n1 r{rod} slide {rng.between(50, 100)}\n")
  }

  for rod in 0..rng.between(1, most_rods) {
    table_text.add(any_rod(edit rng, "machine", "r{rod}", if rod == 0 { 50 } else { 250 }))
  }

  skill = Skill {
    reaction: [0, 1, 10, 60][rng.below(4)],
    travel: [1, 3, 12, 1 << 40][rng.below(4)],
    budget: rng.between(1, [10, 60, 150, 400][rng.below(4)]),
    power: rng.between(4, 16),
  }

  compare_with_plain(table_text, script_text, skill, seed, 300)
}
