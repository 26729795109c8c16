import random
import ./geometry { unit }
import ./hands { HandMove, Order }
import ./odd_tables
import ./plain_puck

// The puck is by one of the players, often overlapping it, and has any speed.
fn any_puck(edit rng: random.Rng, rods: Layout, positions: Positions) -> Puck {
  loop {
    rod = rng.below(rods.machine.size)
    offset =
      geometry.direction(rng.below(360)).scaled(rng.below(2 * rods.machine[rod].reach()), unit)
    at = rods.machine[rod].slot.track[positions.machine[rod].position].plus(offset)
    speed = rng.below([1, 60, 1000, glide.max_speed][rng.below(4)])
    if rink.has_room_for_puck(at) {
      return Puck { at, velocity: geometry.direction(rng.below(360)).scaled(speed, unit) }
    }
  }
}

fn any_push(edit rng: random.Rng, rod: Size) -> HandMove {
  push = Push { slide: rng.between(-8, 8), spin: rng.between(-16, 16) }
  HandMove { place: 0, order: if rng.below(4) == 0 { none } else { Order { rod, push } } }
}

test "whatever the hands do, the puck goes just where the plain physics takes it" (seed: u32) {
  var rng = random.new(seed)
  rods = layout.parse(odd_tables.any_table(edit rng))
  home_reach = reach.of_team(rods.home)
  var scene = Scene(rods, home_reach), positions = rods.starting_positions()
  for _ in 0..10 {
    var plain = any_puck(edit rng, rods, positions)
    scene.set(rods, 0, plain, positions)
    var outcome = Outcome {}
    while scene.tick < 60 and outcome.scorer is none {
      rod = rng.below(rods.machine.size)
      other = if rod == 0 { HandMove { place: 0 } } else { any_push(edit rng, rng.below(rod)) }
      action = [any_push(edit rng, rod), other]
      end = scene.tick + rng.between(1, lanes)
      scene.repeat(rods, action, end - scene.tick)
      while scene.tick < end and outcome.scorer is none {
        from = scene.tick
        outcome = scene.run(rods, end, end)
        for tick in from + 1..=scene.tick {
          hands.apply(action, rods.machine, edit positions.machine)
          expected = plain_puck.advance(edit plain, rods, positions)
          if expected.scorer is not none or expected.touched_by?.side == :machine {
            expect tick == scene.tick and outcome == expected
          }
        }

        expect scene.puck() == plain
      }

      scene.halt(rods)
    }
  }
}

// Runs a tick a substep at a time, and returns each place where a player could have met the puck.
fn places_met(take puck: Puck, rods: Layout, positions: Positions) -> List<Point> {
  var places = List<Point>()
  puck.velocity = glide.slowed(puck.velocity)
  for left in reverse 0..substeps {
    var substep = Substep { from: puck.at, left }
    puck.at = puck.at.plus(puck.velocity)
    for index, player in positions.home {
      _ = puck.meet_player(rods.home[index], player, edit substep)
    }

    for index, player in positions.machine {
      places.push(puck.at)
      _ = puck.meet_player(rods.machine[index], player, edit substep)
    }

    places.push(puck.at)
    if puck.meet_rink(substep) is not none { break }
  }

  places
}

test "in each tick of a trail, the puck keeps within the margin, however it bounces" (seed: u32) {
  var rng = random.new(seed)
  rods = layout.parse(odd_tables.any_table(edit rng))
  positions = rods.starting_positions()
  var scene = Scene(rods, reach.of_team(rods.home))
  for _ in 0..10 {
    var puck = any_puck(edit rng, rods, positions)
    scene.set(rods, 0, puck, positions)
    scene.mark_trail()
    while scene.tick < 40 and scene.run(rods, 40, 40).scorer is none {}
    for tick in 0..scene.tick {
      (block, lane) = (scene.trail.paths[tick / lanes], tick % lanes)
      for place in places_met(puck, rods, positions) {
        (x, y) = (F32(place.x) - block.x[lane], F32(place.y) - block.y[lane])
        expect (x * x + y * y).sqrt() <= block.margin[lane]
      }

      puck = scene.trail.marks[tick].puck
    }
  }
}
