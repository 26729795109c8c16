import random
import ./odd_tables
import ./referee { Score }
import ./samples
import ./skill { Level, Skill }

type Reaction = Int where 0 <= it <= 60
type HandTime = Int where 1 <= it <= 20

fn classic_game(script_text: Str, skill: Skill, seed: Int, lines_up: Bool = false) -> Game {
  rods = samples.classic_layout()
  Game(rods, script.parse(script_text, rods.home), settings.with_skill(skill, seed, lines_up))
}

// Returns which of the machine's rods look different after a tick.
fn Game.moved_rods(edit self) -> List<Int> {
  before = copy @positions.machine
  _ = @run_tick()
  var moved = List<Int>()
  for rod, now in @positions.machine {
    if now.position != before[rod].position or now.angle != before[rod].angle { moved.push(rod) }
  }

  moved
}

// This goes only by how the rods move, as someone who was watching would.
test "two hands, at their set speed, could have made all the machine's moves" (
  reaction: Reaction,
  hand_time: HandTime,
  seed: u8,
) {
  var game =
    classic_game(samples.beginner, Skill { reaction, hand_time, budget: 60, blur: 10 }, seed)
  var last_moved: List<Int?> = List.filled(6, none), total = 0
  for tick in 0..500 {
    moved = game.moved_rods()
    expect moved.size <= 2
    total += moved.size
    for rod in moved { last_moved[rod] = tick }

    // Of any three rods' latest moves, one hand made two, and had to travel between them.
    for a in 0..6 {
      for b in 0..a {
        for c in 0..b {
          expect [(a, b), (a, c), (b, c)].any(((far, near)) => {
            first = last_moved[far] else return true
            second = last_moved[near] else return true
            (first - second).abs() > (far - near) * hand_time
          })
        }
      }
    }
  }

  expect total > 0
}

test "the machine can't answer a move before its reaction time" (reaction: Reaction, seed: u8) {
  skill = Skill { reaction, hand_time: 5, budget: 60 }
  var quiet = classic_game("", skill, seed)
  var lively = classic_game("1.05 centre slide 0\n1.05 centre spin 5000", skill, seed)
  for _ in 0..105 + reaction + 1 {
    expect quiet.run_tick().action == lively.run_tick().action
    expect quiet.positions.machine == lively.positions.machine
  }
}

test "the machine's first move comes when its reaction time is up" (reaction: Reaction) {
  var game = classic_game("", Skill { reaction, hand_time: 5, budget: 60 }, 1)
  for _ in 0..reaction { expect game.moved_rods().is_empty() }
  expect not game.moved_rods().is_empty()
}

type X = Int where 10 <= it <= 1014
type Y = Int where 10 <= it <= 502
type Stick = Int where 10 <= it <= 150
data OddRod { stick: Stick, x: X, y: Y, to_x: X, to_y: Y }

// Slots that cross or share their ice, sticks that sweep through the nets, and a single rod.
test "the rules hold on any table" (
  odd: [OddRod; 3],
  reaction: Reaction,
  hand_time: HandTime,
  seed: u8,
) {
  var text = "both centre stick 56 slot 470,270 560,250\n", moves = "0 centre spin 99999\n"
  for index, rod in odd {
    line = "both r{index} stick {rod.stick} slot {rod.x},{rod.y} {rod.to_x},{rod.to_y}\n"
    _ = layout.parse(line) catch _ { continue }  // It runs into a corner or a net.
    text.add(line)
    moves.add("0 r{index} spin -99999\n1 r{index} slide 0\n2 r{index} slide 100\n")
  }

  rods = layout.parse(text)
  skill = Skill { reaction, hand_time, budget: 50, blur: 30 }
  var game = Game(rods, script.parse(moves, rods.home), settings.with_skill(skill, seed))
  for _ in 0..400 {
    expect game.moved_rods().size <= 2
    if game.referee.puck is some(puck) {
      expect 12 <= puck.at.x / 1024 <= 1012 and 12 <= puck.at.y / 1024 <= 500
    }
  }
}

test "a damaged table or script is refused or played, and never panics" (
  is_table: Bool,
  position: u16,
  new_byte: u8,
) {
  var table_text = copy samples.classic.bytes, script_text = copy samples.beginner.bytes
  edit damaged = if is_table { table_text } else { script_text }
  damaged[damaged.size - 1 - Int(position) % damaged.size] = new_byte
  rods = layout.parse(table_text.utf8_lossy()) catch _ { return }
  var moves = script.parse(script_text.utf8_lossy(), rods.home) catch _ { return }
  var players = rods.starting_positions().home
  for _ in 0..320 { moves.play(rods.home, edit players, is_lining_up: false) }
}

// Checks each tick from a goal to its face-off, and returns how many ticks those waits took.
fn Game.waits_after_goals(edit self, ticks: Int) -> List<Int> {
  start = (@positions.home + @positions.machine).map(player => player.pose())
  var waits = List<Int>(), waited: Int? = none
  for _ in 0..ticks {
    call = @run_tick().report.call
    if waited is some(before) {
      are_back = (@positions.home + @positions.machine).map(player => player.pose()) == start
      expect (call == :drop) == (are_back and before + 1 >= 100)
      waited = if call == :drop { none } else { before + 1 }
      if call == :drop { waits.push(before + 1) }
    }

    if call is some(:goal(_)) { waited = 0 }
  }

  // The last wait may not be over, but mustn't be overlooked if it never would be.
  if waited is some(so_far) { waits.push(so_far) }
  waits
}

test "at each level, everyone is back for a face-off within five seconds of each goal" {
  set_time_limit(120s)
  skill = each(Level.all).skill
  var waits = List<Int>()
  for seed in 0..10 {
    var game = classic_game(samples.beginner, skill, seed, lines_up: true)
    waits.append(game.waits_after_goals(6000))
  }

  expect waits.size >= 5 and waits.all(wait => wait <= 500) and waits.any(wait => wait > 100)
}

// Returns a game on a generated table, in which home's players never stop moving.
fn odd_game(seed: Int, reaction: Reaction, hand_time: HandTime, lines_up: Bool) -> Game {
  var rng = random.new(seed)

  // This stick sweeps the puck away from centre ice, which makes goals common enough to test.
  rods = layout.parse("{odd_tables.any_table(edit rng)}home sweeper stick 90 slot 512,200 512,312")
  moves = odd_tables.restless_script(edit rng, rods.home)
  skill = Skill { reaction, hand_time, budget: 20 }
  Game(rods, script.parse(moves, rods.home), settings.with_skill(skill, seed, lines_up))
}

test "on any table, a game is the same until its first goal, and then the teams line up" (
  seed: u32,
  reaction: Reaction,
  hand_time: HandTime,
) {
  set_time_limit(120s)
  var plain = odd_game(seed, reaction, hand_time, false)
  var lining = odd_game(seed, reaction, hand_time, true), again = copy lining
  while plain.ticks_played < 1500 and plain.referee.score == Score {} {
    expect lining.run_tick() == plain.run_tick()
    expect lining.positions == plain.positions and lining.referee.puck == plain.referee.puck
  }

  // The machine can't know of the goal, or of the lining up, before its reaction time.
  for _ in 0..reaction { expect lining.run_tick().action == plain.run_tick().action }
  _ = again.waits_after_goals(plain.ticks_played + 300)
}
