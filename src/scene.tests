import random
import ./geometry { unit }
import ./hands { HandMove, Order }
import ./odd_tables
import ./plain_puck

// The puck is by one of the players, often overlapping it, and has any speed.
fn any_puck(edit rng: random.Rng, rods: Layout, lineup: Lineup) -> Puck {
  loop {
    rod = rng.below(rods.machine.size)
    offset =
      geometry.direction(rng.below(360)).scaled(rng.below(2 * rods.machine[rod].reach()), unit)
    at = rods.machine[rod].slot.track[lineup.machine[rod].position].plus(offset)
    speed = rng.below([1, 60, 1000, glide.max_speed][rng.below(4)])
    if rink.has_room(at, rink.puck_radius) {
      return Puck { at, velocity: geometry.direction(rng.below(360)).scaled(speed, unit) }
    }
  }
}

fn any_push(edit rng: random.Rng, rod: Size) -> HandMove {
  push = Push { slide: rng.between(-8, 8), spin: rng.between(-16, 16) }
  HandMove { place: 0, order: if rng.below(4) == 0 { none } else { Order { rod, push } } }
}

test "whatever the hands do, the puck goes just where the plain physics takes it" (seed: u32) {
  var rng = random.new(seed)
  rods = layout.parse(odd_tables.any_table(edit rng))
  home_reach = reach.of_team(rods.home)
  var scene = Scene(rods, home_reach), lineup = rods.starting_lineup()
  for _ in 0..10 {
    var plain = any_puck(edit rng, rods, lineup)
    scene.set(rods, 0, plain, lineup)
    var outcome = Outcome {}
    while scene.tick < 60 and outcome.scorer is none {
      rod = rng.below(rods.machine.size)
      other = if rod == 0 { HandMove { place: 0 } } else { any_push(edit rng, rng.below(rod)) }
      action = [any_push(edit rng, rod), other]
      end = scene.tick + rng.between(1, lanes)
      scene.repeat(rods, action, end - scene.tick)
      while scene.tick < end and outcome.scorer is none {
        from = scene.tick
        outcome = scene.run(rods, end, end)
        for tick in from + 1..=scene.tick {
          hands.apply(action, rods.machine, edit lineup.machine)
          expected = plain_puck.advance(edit plain, rods, lineup)
          if expected.scorer is not none or expected.touched_by?.side == :machine {
            expect tick == scene.tick and outcome == expected
          }
        }

        expect scene.puck() == plain
      }

      scene.halt(rods)
    }
  }
}
