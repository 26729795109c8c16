import ./odd_tables
import ./plain_planner
import ./referee { Referee }
import ./samples
import ./script
import ./skill { Level }

// Plays a game, and shows each tick of it to both planners.
fn compare_with_plain(table_text: Str, script_text: Str, skill: Skill, seed: Int, ticks: Int) {
  rods = layout.parse(table_text)
  var moves = script.parse(script_text, rods.home), referee = Referee(seed, lines_up: false)
  var pair = Hands(skill.hand_time, 0, 0), queue = Reflex(skill.reaction, pair.at_rest())
  var positions = rods.starting_positions(), ahead = rods.starting_positions().machine
  var fast = Planner(rods, pair, skill, seed)
  var plain = plain_planner.Planner(rods, pair, skill, seed)
  for tick in 0..ticks {
    view = View { tick, puck: referee.puck, positions, reflex: queue, hands: pair }
    expect (tick, fast.think(rods, view)) == (tick, plain.think(rods, view))
    expect (tick, fast.plan) == (tick, plain.plan)
    decided = fast.plan.follow(tick + skill.reaction, rods.machine, edit pair, edit ahead)
    hands.apply(queue.pass(decided), rods.machine, edit positions.machine)
    moves.play(rods.home, edit positions.home, is_lining_up: false)
    _ = referee.run_tick(rods, positions)
  }
}

test "on the classic table, it plans as the plain planner does" {
  set_time_limit(120s)
  level = each(Level.all)
  compare_with_plain(samples.classic, samples.beginner, level.skill, 7, 1500)
}

test "on any table and at any skill, it plans as the plain planner does" (seed: u32) {
  set_time_limit(120s)
  var rng = random.new(seed)
  table_text = odd_tables.any_table(edit rng)
  script_text = odd_tables.restless_script(edit rng, layout.parse(table_text).home)
  skill = Skill {
    reaction: [0, 1, 10, 60][rng.below(4)],
    hand_time: [1, 3, 12, 1 << 40][rng.below(4)],
    budget: rng.between(1, [10, 60, 150, 400][rng.below(4)]),
    power: rng.between(4, 16),
  }

  compare_with_plain(table_text, script_text, skill, seed, 300)
}
