import random
import ./geometry { millimetres }
import ./odd_tables
import ./plain_puck
import ./samples
import ./slot { Push }

// The players are out of the way, along the top of the rink.
fn open_table() -> Layout {
  layout.parse("home a stick 50 slot 300,80\nmachine a stick 50 slot 700,80")
}

// Returns how many millimetres it's moving in a second.
fn Puck.speed(self) -> Int { @velocity.length() * substeps * ticks_per_second / mm }

// Lets the puck go until it stops or scores. Its velocity is in millimetres a substep.
fn shoot(from: Point, x: Int, y: Int) -> (Puck, Outcome) {
  rods = open_table()
  var puck = Puck { at: from, velocity: millimetres(x, y) }
  loop {
    outcome = puck.advance(rods, rods.starting_positions())
    if puck.is_stopped() or outcome.scorer is not none { return (puck, outcome) }
  }
}

test "friction stops the puck where physics says it should" {
  // At 0.4 m/s, and slowing by 0.9 m/s each second, it should slide 89 mm.
  (puck, _) = shoot(rink.centre, 1, 0)
  expect puck.at.is_within(3 * mm, millimetres(512 + 89, 256))
}

test "a shot scores from the front, and bounces off a post or the back of the net" {
  expect shoot(rink.centre, 5, 0).1.scorer == :home
  expect shoot(rink.centre, -5, 0).1.scorer == :machine
  (off_post, post_outcome) = shoot(millimetres(800, 316), 2, 0)
  expect post_outcome.scorer is none and off_post.at.x < 850 * mm
  (behind, back_outcome) = shoot(millimetres(1000, 256), -6, 0)
  expect back_outcome.scorer is none and behind.at.x > 936 * mm
}

test "the boards send the puck back" {
  (puck, _) = shoot(millimetres(512, 450), 0, 2)
  expect puck.at.x == 512 * mm and 300 * mm < puck.at.y < 400 * mm
}

test "a spinning stick shoots the puck at right angles to itself" (is_clockwise: Bool) {
  rods = open_table()
  spin = if is_clockwise { 16 } else { -16 }
  var positions = rods.starting_positions(), puck = Puck { at: millimetres(300, 125) }
  positions.home[0].angle = 90 - 2 * spin
  positions.home[0] = rods.home[0].slot.moved(positions.home[0], Push { spin })
  expect puck.advance(rods, positions).touched_by == RodId { side: :home, index: 0 }
  expect 1500 < puck.speed() < 2000
  expect puck.velocity.x * spin < 0 and puck.velocity.x.abs() > 2 * puck.velocity.y.abs()
}

test "the fastest shot doesn't pass through a stick" {
  rods = open_table()
  for start in 200..224 {
    var puck = Puck { at: millimetres(335, start), velocity: millimetres(0, -6) }
    for _ in 0..10 { _ = puck.advance(rods, rods.starting_positions()) }
    expect puck.at.y > 80 * mm and puck.velocity.y > 0
  }
}

// Returns how far a point is along the stick's line and across it, with this many substeps of the
// player's move still to come.
fn seen_from_stick(at: Point, rod: Rod, player: Player, left: Int) -> Point {
  offset = at.minus(rod.slot.track[player.position - player.motion.slide * left / 4])
  stick = geometry.direction(geometry.turned(player.angle, -player.motion.spin * left / 4))
  Point { x: offset.dot(stick) / unit, y: offset.dot(stick.quarter_turn()) / unit }
}

// Whether the straight way between two such points goes through a stick of this length.
fn crosses_stick(from: Point, to: Point, stick: Int) -> Bool {
  (from.y > 0) != (to.y > 0) and 0 <= from.x + (to.x - from.x) * from.y / (from.y - to.y) <= stick
}

// Runs a tick with one player on open ice, a substep at a time. Returns whether it hit the puck.
fn Puck.expect_no_jump(edit self, rods: Layout, positions: Positions) -> Bool {
  (rod, player) = (rods.home[0], positions.home[0])
  var stepped = Puck { ..self, velocity: glide.slowed(@velocity) }
  for left in reverse 0..4 {
    var substep = Substep { from: stepped.at, left }
    stepped.at = stepped.at.plus(stepped.velocity)
    _ = stepped.meet_player(rod, player, edit substep)
    if stepped.meet_rink(substep) is not none { break }
    before = seen_from_stick(substep.from, rod, player, left + 1)
    expect not crosses_stick(before, seen_from_stick(stepped.at, rod, player, left), rod.stick)
  }

  outcome = @advance(rods, positions)
  expect self == stepped
  outcome.touched_by is not none
}

// Swings a stick at a thousand pucks, which start ahead of it and between two distances along it.
// Most swings are at the fastest spin and slide, and most pucks are still or at their fastest.
fn swing_at_pucks(stick: Int, nearest: Int, farthest: Int, seed: Int) {
  rods = layout.parse("home a stick {stick} slot 472,256 552,256\nmachine a stick 10 slot 60,60")
  var rng = random.new(seed), hits = 0
  for _ in 0..1000 {
    way = 1 - 2 * rng.below(2)
    push = Push {
      slide: [-8, 8, rng.between(-8, 8)][rng.below(3)],
      spin: way * min(rng.below(48), 16),
    }

    var positions = rods.starting_positions()
    positions.home[0].angle = rng.below(360)
    along = geometry.direction(positions.home[0].angle)
    at = rink.centre
      .plus(along.scaled(rng.between(nearest * mm, farthest * mm), unit))
      .plus(along.quarter_turn().scaled(way * rng.between(22 * mm, 60 * mm), unit))

    speed = [0, max_speed - 1, max_speed - 1, rng.below(max_speed)][rng.below(4)]
    var puck = Puck { at, velocity: geometry.direction(rng.below(360)).scaled(speed, unit) }
    var was_hit = false
    for _ in 0..5 {
      positions.home[0] = rods.home[0].slot.moved(positions.home[0], push)
      was_hit |= puck.expect_no_jump(rods, positions)
    }

    hits += Int(was_hit)
  }

  expect hits > 50
}

// The end of a long stick used to pass through about one in ten of the pucks that it met.
test "the end of a stick doesn't pass through the puck, at any length, spin and slide" {
  for stick in [56, 100, 101, 120, 135, 150] {
    for seed in 0..10 { swing_at_pucks(stick, stick - 20, stick + 15, seed) }
  }
}

// A fast puck that grazed the body used to slip through the stick beside it.
test "the root of a stick doesn't pass through the puck" {
  for seed in 0..30 { swing_at_pucks(56, 0, 30, seed) }
}

type Stick = Int where 10 <= it <= 150

test "no part of any stick passes through the puck" (stick: Stick, seed: u32) {
  swing_at_pucks(stick, 0, stick + 15, seed)
}

test "the longest stick can't sweep the puck into the boards, or through the side or back of a net" {
  // Each player's stick drives the puck into one of those, at the fastest spin.
  (player_at, puck_at, spin) = each(
    ("512,130", millimetres(600, 40), -16),
    ("780,160", millimetres(916, 170), 16),
    ("970,120", millimetres(960, 256), 16),
  )

  rods = layout.parse("home a stick 150 slot {player_at}\nmachine a stick 10 slot 60,60")
  for angle in 0..16 {
    var positions = rods.starting_positions(), puck = Puck { at: puck_at }, was_hit = false
    positions.home[0].angle = geometry.turned(
      puck_at.minus(rods.home[0].slot.track[0]).bearing(),
      -2 * spin - angle * spin.sign(),
    )
    for _ in 0..6 {
      positions.home[0] = rods.home[0].slot.moved(positions.home[0], Push { spin })
      var plain = copy puck
      outcome = puck.advance(rods, positions)
      expect outcome == plain_puck.advance(edit plain, rods, positions) and puck == plain
      expect outcome.scorer is none and rink.has_room_for_puck(puck.at)
      was_hit |= outcome.touched_by is not none
    }

    expect was_hit
  }
}

fn flail(edit rng: random.Rng, rods: [Rod], edit players: [Player]) {
  for index, rod in rods {
    if rng.below(10) == 0 {
      players[index].motion = Push { slide: rng.between(-8, 8), spin: rng.between(-16, 16) }
    }

    players[index] = rod.slot.moved(players[index], players[index].motion)
  }
}

test "among flailing players, the short cuts change nothing and the puck stays on the ice" (
  seed: u32,
  is_classic: Bool,
) {
  var rng = random.new(seed)
  rods = layout.parse(if is_classic { samples.classic } else { odd_tables.any_table(edit rng) })
  compare_among_flailing(edit rng, rods, rink.centre)
}

test "the same holds in front of a net and behind it, with players inside" (seed: u32) {
  var rng = random.new(seed)
  rods = layout.parse(
    odd_tables.rod_in_net(edit rng, "both", "a") + odd_tables.rod_in_net(edit rng, "both", "b")
  )

  for x in [70, 145, 879, 954] {
    compare_among_flailing(edit rng, rods, millimetres(x, rng.between(180, 332)))
  }
}

fn compare_among_flailing(edit rng: random.Rng, rods: Layout, start: Point) {
  var positions = rods.starting_positions()
  var puck = Puck { at: start, velocity: millimetres(rng.between(-4, 4), rng.between(-4, 4)) }
  for _ in 0..400 {
    flail(edit rng, rods.home, edit positions.home)
    flail(edit rng, rods.machine, edit positions.machine)
    var plain = copy puck
    outcome = puck.advance(rods, positions)
    expect outcome == plain_puck.advance(edit plain, rods, positions)
    expect puck == plain
    if outcome.scorer is not none { return }
    expect rink.has_room_for_puck(puck.at) and puck.speed() <= 2400
  }
}
