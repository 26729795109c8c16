import ./geometry { Point, mm }
import ./layout { Rod }
import ./machine { Machine }
import ./referee { Referee, Score }
import ./rink
import ./samples
import ./slot { Player, Push }

// A child who watches the puck, as no script can, but is 0.4 s behind it and has no plan. She uses
// one rod at a time: she slides the nearest player to the puck, and spins it to send the puck on.
fn child_plays(puck: Point, rods: [Rod], edit players: [Player]) {
  nearest = rods.find_min_by(rod => rod.slot.track[rod.slot.nearest(puck)].minus(puck).length())
  for index, rod in rods {
    var push = Push {}
    if index == nearest {
      player = players[index]
      behind = rod.slot.nearest(Point { ..puck, x: puck.x - 20 * mm })
      push.slide = (behind - player.position).clamp(-5, 5)
      push.spin = if puck.y < rod.slot.track[player.position].y { 14 } else { -14 }
    }

    players[index] = rod.slot.moved(players[index], push)
  }
}

fn child_against(level: Level, seed: Int, seconds: Int) -> Score {
  rods = samples.classic_layout()
  var machine = Machine(rods, level.skill, seed), referee = Referee(seed, lines_up: false)
  var positions = rods.starting_positions(), seen = List.filled(40, rink.centre)
  for tick in 0..seconds * 100 {
    turn = machine.act(rods, tick, referee.puck, positions, is_lining_up: false)
    hands.apply(turn.action, rods.machine, edit positions.machine)
    seen.push(referee.puck?.at else rink.centre)
    child_plays(seen[tick], rods.home, edit positions.home)
    _ = referee.run_tick(rods, positions)
  }

  referee.score
}

test "a child beats the easy machine over twice as often as it beats her, but it still scores" {
  set_time_limit(120s)
  scores = List.filled_by(40, seed => child_against(:easy, seed, 120))
  expect scores.count(score => score.home > score.machine)
    > 2 * scores.count(score => score.home < score.machine)
  expect scores.sum(score => score.machine) >= 20
}

test "the same child loses to the hard machine" {
  set_time_limit(120s)
  score = child_against(:hard, 1, 40)
  expect score.machine > score.home
}
