// The short cuts rule touches out with floats and margins. A margin that's too small only shows
// when the puck barely touches something, which random play almost never brings about. So these
// tests search for the very edge between a touch and a miss, and compare with the plain physics
// there.
import random
import ./geometry { Point, mm, unit }
import ./glide { max_speed }
import ./hands { Hands }
import ./jobs { Job, Plan, Stroke }
import ./layout { Layout, Lineup }
import ./plain_puck
import ./puck { Puck }
import ./reach
import ./rink
import ./scene { Scene }
import ./slot { Player, Pose, Push }

// The machine's only rod follows the plan for some ticks, and the puck starts with this velocity.
data Play { lineup: Lineup, plan: Plan, ticks: Int, velocity: Point }

// Returns a number up to `most` either way. Half of them are at one of the limits.
fn any_amount(edit rng: random.Rng, most: Int) -> Int {
  rng.between(-2 * most, 2 * most).clamp(-most, most)
}

fn any_vector(edit rng: random.Rng, longest: Int) -> Point {
  Point { x: rng.between(-longest, longest), y: rng.between(-longest, longest) }.at_most(longest)
}

// Each side has one rod, whose slot may run in any direction.
fn any_table(edit rng: random.Rng) -> Layout {
  stick = [10, 56, 150, rng.between(10, 150)][rng.below(4)]
  corners = List.filled_by(2, _ => "{rng.between(200, 480)},{rng.between(60, 450)}")
  layout.parse("both a stick {stick} slot {corners.join(" ")}")
}

fn any_pose(edit rng: random.Rng, rods: Layout) -> Pose {
  Pose { position: rng.below(rods.machine[0].slot.track.size), angle: rng.below(360) }
}

fn any_play(edit rng: random.Rng, rods: Layout, most_ticks: Int) -> Play {
  start = any_pose(edit rng, rods)
  player = Player { position: start.position, angle: start.angle }
  job = Job { rod: 0, pose: if rng.below(2) == 0 { start } else { any_pose(edit rng, rods) } }
  push = Push { slide: any_amount(edit rng, 8), spin: any_amount(edit rng, 16) * rng.below(2) }
  begin = rng.below(most_ticks)
  stroke = Stroke { hand: 0, start: begin, end: begin + rng.between(1, 11), push }
  Play {
    lineup: Lineup { home: [player], machine: [player] },
    plan: Plan { jobs: [job; 2], stroke: if rng.below(4) == 0 { none } else { stroke } },
    ticks: min(rng.between(1, 2 * most_ticks), most_ticks),
    velocity: any_vector(edit rng, [0, 400, 2000, max_speed][rng.below(4)]),
  }
}

fn Play.standing_still(self) -> Play {
  Play { ..self, plan: @plan.standing_still(@lineup.machine) }
}

// Returns the puck as the plain physics leaves it, and checks `Puck.advance` against that if asked.
fn Play.run(self, rods: Layout, at: Point, checks_advance: Bool = false) -> Puck {
  var plain = Puck { at, velocity: @velocity }, lineup = copy @lineup, pair = Hands(1, 0, 0)
  for tick in 0..@ticks {
    _ = @plan.follow(tick, rods.machine, edit pair, edit lineup.machine)
    var fast = copy plain
    outcome = plain_puck.advance(edit plain, rods, lineup)
    if checks_advance {
      expect fast.advance(rods, lineup) == outcome and fast == plain
    }

    if outcome.scorer is not none { break }
  }

  plain
}

// Returns the puck as it would be if it touched nothing.
fn Play.slide(self, at: Point) -> Puck {
  var puck = Puck { at, velocity: @velocity }
  for _ in 0..@ticks {
    plain_puck.slow_down(edit puck)
    puck.at = puck.at.plus(puck.velocity.scaled(4, 1))
  }

  puck
}

// Returns a place on the ice where `is_touch` holds, and which is within a 1,024th of a millimetre
// of one where it doesn't. It's none if it finds no such pair near this point.
fn edge(edit rng: random.Rng, near: Point, is_touch: fn(Point) -> Bool) -> Point? {
  var touch = near.plus(any_vector(edit rng, 150 * mm))
  var miss = touch.plus(any_vector(edit rng, 200 * mm))
  if not [touch, miss].all(at => rink.has_room(at, rink.puck_radius)) { return none }
  if is_touch(miss) { (touch, miss) = (miss, touch) }
  if is_touch(miss) or not is_touch(touch) { return none }
  while not touch.is_within(2, miss) {
    middle = touch.plus(miss).scaled(1, 2)
    if not rink.has_room(middle, rink.puck_radius) { return none }
    if is_touch(middle) { touch = middle } else { miss = middle }
  }

  touch
}

fn Scene.run_to(edit self, rods: Layout, until: Int) {
  while @tick < until and @run(rods, until, until).scorer is none {}
}

const tables = 40
const edges_a_table = 150

test "a puck that barely touches a player or the rink goes where the plain physics takes it" {
  set_time_limit(120s)
  var rng = random.new(1)
  for _ in 0..tables {
    rods = any_table(edit rng)
    var scene = Scene(rods, reach.of_team(rods.home)), edges = 0
    while edges < edges_a_table {
      play = any_play(edit rng, rods, 16)
      near = geometry.millimetres(rng.below(1024), rng.below(512))
      at = edge(edit rng, near, at => play.run(rods, at) != play.slide(at)) else continue
      edges += 1

      scene.set(rods, 0, Puck { at, velocity: play.velocity }, play.lineup)
      _ = scene.follow(rods, play.plan, Hands(1, 0, 0))
      scene.run_to(rods, play.ticks)
      expect scene.puck() == play.run(rods, at, checks_advance: true)
    }
  }
}

test "a trial leaves the trail in time for a move that barely changes the puck's path" {
  set_time_limit(120s)
  var rng = random.new(2)
  for _ in 0..tables {
    rods = any_table(edit rng)
    var scene = Scene(rods, reach.of_team(rods.home)), edges = 0
    while edges < edges_a_table {
      play = any_play(edit rng, rods, 20)
      still = play.standing_still()
      near = rods.machine[0].slot.track[play.lineup.machine[0].position]
      at = edge(edit rng, near, at => play.run(rods, at) != still.run(rods, at)) else continue
      edges += 1

      puck = Puck { at, velocity: play.velocity }
      scene.set(rods, 0, puck, play.lineup)
      _ = scene.follow(rods, still.plan, Hands(1, 0, 0))
      scene.mark_trail()
      scene.run_to(rods, play.ticks + 1)
      scene.rewind(rods, puck)

      _ = scene.follow(rods, play.plan, Hands(1, 0, 0))
      scene.join_trail(rods, play.ticks)
      scene.run_to(rods, play.ticks)
      expect scene.puck() == play.run(rods, at)
    }
  }
}
