import random
import ./geometry { millimetres }
import ./odd_tables
import ./plain_puck
import ./slot { Push }

const classic: [u8] = embed "../tables/classic.txt"

// The players are out of the way, along the top of the rink.
fn open_table() -> Layout {
  layout.parse("home a stick 50 slot 300,80\nmachine a stick 50 slot 700,80")
}

// Returns how many millimetres it's moving in a second.
fn Puck.speed(self) -> Int { @velocity.length() * substeps * ticks_per_second / mm }

// Lets the puck go until it stops or scores. Its velocity is in millimetres a substep.
fn shoot(from: Point, x: Int, y: Int) -> (Puck, Outcome) {
  rods = open_table()
  var puck = Puck { at: from, velocity: millimetres(x, y) }
  loop {
    outcome = puck.advance(rods, rods.starting_lineup())
    if puck.is_stopped() or outcome.scorer is not none { return (puck, outcome) }
  }
}

test "friction stops the puck where physics says it should" {
  // At 0.4 m/s, and slowing by 0.9 m/s each second, it should slide 89 mm.
  (puck, _) = shoot(rink.centre, 1, 0)
  expect puck.at.is_within(3 * mm, millimetres(512 + 89, 256))
}

test "a shot scores from the front, and bounces off a post or the back of the net" {
  expect shoot(rink.centre, 5, 0).1.scorer == :home
  expect shoot(rink.centre, -5, 0).1.scorer == :machine
  (off_post, post_outcome) = shoot(millimetres(800, 316), 2, 0)
  expect post_outcome.scorer is none and off_post.at.x < 850 * mm
  (behind, back_outcome) = shoot(millimetres(1000, 256), -6, 0)
  expect back_outcome.scorer is none and behind.at.x > 936 * mm
}

test "the boards send the puck back" {
  (puck, _) = shoot(millimetres(512, 450), 0, 2)
  expect puck.at.x == 512 * mm and 300 * mm < puck.at.y < 400 * mm
}

test "a spinning stick shoots the puck at right angles to itself" (is_clockwise: Bool) {
  rods = open_table()
  spin = if is_clockwise { 16 } else { -16 }
  var lineup = rods.starting_lineup(), puck = Puck { at: millimetres(300, 125) }
  lineup.home[0].angle = 90 - 2 * spin
  lineup.home[0] = rods.home[0].slot.moved(lineup.home[0], Push { spin })
  expect puck.advance(rods, lineup).touched_by == RodId { side: :home, index: 0 }
  expect 1500 < puck.speed() < 2000
  expect puck.velocity.x * spin < 0 and puck.velocity.x.abs() > 2 * puck.velocity.y.abs()
}

test "the fastest shot doesn't pass through a stick" {
  rods = open_table()
  for start in 200..224 {
    var puck = Puck { at: millimetres(335, start), velocity: millimetres(0, -6) }
    for _ in 0..10 { _ = puck.advance(rods, rods.starting_lineup()) }
    expect puck.at.y > 80 * mm and puck.velocity.y > 0
  }
}

fn flail(edit rng: random.Rng, rods: [Rod], edit players: [Player]) {
  for index, rod in rods {
    if rng.below(10) == 0 {
      players[index].motion = Push { slide: rng.between(-8, 8), spin: rng.between(-16, 16) }
    }

    players[index] = rod.slot.moved(players[index], players[index].motion)
  }
}

test "among flailing players, the short cuts change nothing and the puck stays on the ice" (
  seed: u32,
  is_classic: Bool,
) {
  var rng = random.new(seed)
  rods =
    layout.parse(if is_classic { classic.utf8_lossy() } else { odd_tables.any_table(edit rng) })
  var lineup = rods.starting_lineup()
  var puck = Puck { at: rink.centre, velocity: millimetres(rng.between(-4, 4), rng.between(-4, 4)) }
  for _ in 0..400 {
    flail(edit rng, rods.home, edit lineup.home)
    flail(edit rng, rods.machine, edit lineup.machine)
    var plain = copy puck
    outcome = puck.advance(rods, lineup)
    expect outcome == plain_puck.advance(edit plain, rods, lineup)
    expect puck == plain
    if outcome.scorer is not none { return }
    expect rink.has_room(puck.at, rink.puck_radius) and puck.speed() <= 2400
  }
}
