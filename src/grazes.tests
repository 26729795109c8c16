// The short cuts rule touches out with floats and margins. A margin that's too small only shows
// when the puck barely touches something, which random play almost never brings about. So these
// tests search for the very edge between a touch and a miss, and compare with the plain physics
// there.
import random
import ./geometry { Point, mm, unit }
import ./glide { max_speed }
import ./hands { Hands }
import ./jobs { Job, Plan, Stroke }
import ./layout { Layout, Positions, Rod }
import ./mover
import ./obstacles { Obstacles }
import ./path { Substeps }
import ./plain_puck
import ./puck { Puck, Substep }
import ./reach
import ./rink
import ./scene { Scene }
import ./slot { Player, Pose, Push }

// The machine's only rod follows the plan for some ticks, and the puck starts with this velocity.
data Play { positions: Positions, plan: Plan, ticks: Int, velocity: Point }

// Returns a number up to `most` either way, and usually 0 or one of the limits.
fn any_amount(edit rng: random.Rng, most: Int) -> Int {
  [0, -most, most, rng.between(-most, most)][rng.below(4)]
}

fn any_vector(edit rng: random.Rng, longest: Int) -> Point {
  Point { x: rng.between(-longest, longest), y: rng.between(-longest, longest) }.at_most(longest)
}

fn anywhere(edit rng: random.Rng) -> Point {
  Point { x: rng.below(rink.length), y: rng.below(rink.width) }
}

// Each side has one rod, whose slot may run in any direction.
fn one_rod_table(edit rng: random.Rng) -> Layout {
  stick = [10, 56, 150, rng.between(10, 150)][rng.below(4)]
  corners = List.filled_by(2, _ => "{rng.between(200, 480)},{rng.between(60, 450)}")
  layout.parse("both a stick {stick} slot {corners.join(" ")}")
}

fn any_pose(edit rng: random.Rng, rods: Layout) -> Pose {
  Pose { position: rng.below(rods.machine[0].slot.track.size), angle: rng.below(360) }
}

fn any_player(edit rng: random.Rng, rods: Layout) -> Player {
  pose = any_pose(edit rng, rods)
  Player { position: pose.position, angle: pose.angle }
}

fn any_play(edit rng: random.Rng, rods: Layout, most_ticks: Int) -> Play {
  player = any_player(edit rng, rods)
  start = Pose { position: player.position, angle: player.angle }
  job = Job { rod: 0, pose: if rng.below(2) == 0 { start } else { any_pose(edit rng, rods) } }
  push = Push { slide: any_amount(edit rng, 8), spin: any_amount(edit rng, 16) }
  begin = rng.below(most_ticks)
  stroke = Stroke { hand: 0, start: begin, end: begin + rng.between(1, 11), push }
  Play {
    positions: Positions { home: [player], machine: [player] },
    plan: Plan { jobs: [job; 2], stroke: if rng.below(4) == 0 { none } else { stroke } },
    ticks: min(rng.between(1, 2 * most_ticks), most_ticks),
    velocity: any_vector(edit rng, [0, 400, 2000, max_speed][rng.below(4)]),
  }
}

// Returns a start from which the puck is likely to pass the machine's player.
fn Play.near_machine(self, edit rng: random.Rng, rods: Layout) -> Point {
  rod = rods.machine[0]
  rod.slot.track[@positions.machine[0].position].plus(any_vector(edit rng, rod.reach() + 20 * mm))
    .minus(@velocity.scaled(rng.below(4 * @ticks), 1))
}

fn Play.standing_still(self) -> Play {
  Play { ..self, plan: @plan.standing_still(@positions.machine) }
}

// Returns the puck as the plain physics leaves it, and checks `Puck.advance` against that if asked.
fn Play.run(self, rods: Layout, at: Point, checks_advance: Bool = false) -> Puck {
  var plain = Puck { at, velocity: @velocity }, positions = copy @positions, pair = Hands(1, 0, 0)
  for tick in 0..@ticks {
    _ = @plan.follow(tick, rods.machine, edit pair, edit positions.machine)
    var fast = copy plain
    outcome = plain_puck.advance(edit plain, rods, positions)
    if checks_advance {
      expect fast.advance(rods, positions) == outcome and fast == plain
    }

    if outcome.scorer is not none { break }
  }

  plain
}

// Returns the puck as it would be if it touched nothing.
fn Play.slide(self, at: Point) -> Puck {
  var puck = Puck { at, velocity: @velocity }
  for _ in 0..@ticks {
    plain_puck.slow_down(edit puck)
    puck.at = puck.at.plus(puck.velocity.scaled(4, 1))
  }

  puck
}

// Returns a place on the ice where `is_touch` holds, and which is within a 1,024th of a millimetre
// of one where it doesn't. It searches from `touch`, and is none if that isn't one or it finds no
// miss.
fn edge(edit rng: random.Rng, take touch: Point, is_touch: fn(Point) -> Bool) -> Point? {
  var miss = touch.plus(any_vector(edit rng, 200 * mm))
  if not rink.has_room_for_puck(touch) or not rink.has_room_for_puck(miss) { return none }
  if not is_touch(touch) or is_touch(miss) { return none }
  while not touch.is_within(2, miss) {
    middle = touch.plus(miss).scaled(1, 2)
    if not rink.has_room_for_puck(middle) { return none }
    if is_touch(middle) { touch = middle } else { miss = middle }
  }

  touch
}

fn Scene.run_to(edit self, rods: Layout, until: Int) {
  while @tick < until and @run(rods, until, until).scorer is none {}
}

const tables = 40
const edges_a_table = 200

test "a puck that barely touches a player or the rink goes where the plain physics takes it" {
  set_time_limit(120s)
  var rng = random.new(1)
  for _ in 0..tables {
    rods = one_rod_table(edit rng)
    var scene = Scene(rods, reach.of_team(rods.home)), edges = 0
    while edges < edges_a_table {
      play = any_play(edit rng, rods, if edges % 3 == 0 { 1 } else { 16 })
      near = if edges % 2 == 0 { play.near_machine(edit rng, rods) } else { anywhere(edit rng) }
      at = edge(edit rng, near, at => play.run(rods, at) != play.slide(at)) else continue
      edges += 1

      scene.set(rods, 0, Puck { at, velocity: play.velocity }, play.positions)
      _ = scene.follow(rods, play.plan, Hands(1, 0, 0))
      scene.run_to(rods, play.ticks)
      expect scene.puck() == play.run(rods, at, checks_advance: true)
    }
  }
}

test "a trial leaves the trail in time for a move that barely changes the puck's path" {
  set_time_limit(120s)
  var rng = random.new(2)
  for _ in 0..tables {
    rods = one_rod_table(edit rng)
    var scene = Scene(rods, reach.of_team(rods.home)), edges = 0
    while edges < edges_a_table {
      play = any_play(edit rng, rods, 20)
      still = play.standing_still()
      near = play.near_machine(edit rng, rods)
      at = edge(edit rng, near, at => play.run(rods, at) != still.run(rods, at)) else continue
      edges += 1

      puck = Puck { at, velocity: play.velocity }
      scene.set(rods, 0, puck, play.positions)
      _ = scene.follow(rods, still.plan, Hands(1, 0, 0))
      scene.mark_trail()
      scene.run_to(rods, play.ticks + 1)
      scene.rewind(rods, puck)

      _ = scene.follow(rods, play.plan, Hands(1, 0, 0))
      scene.join_trail(rods, play.ticks)
      scene.run_to(rods, play.ticks)
      expect scene.puck() == play.run(rods, at)
    }
  }
}

// Returns the substeps of a still puck at each of some points a 64th of a millimetre from this one.
fn all_around(at: Point) -> List<Substeps> {
  List.filled_by(12, hour => {
    Substeps(at.plus(geometry.direction(30 * hour).scaled(mm / 64, unit)), geometry.zero, 0)
  })
}

fn is_touching(at: Point, rod: Rod, player: Player) -> Bool {
  var puck = Puck { at }, substep = Substep { from: at, left: 0 }
  puck.meet_player(rod, player, edit substep) is not :missed
}

// A search can't be sure to find the worst rounding, so the next two ask for some slack to spare.
test "the floats still see a touch of a player from a little further off" {
  var rng = random.new(3)
  for _ in 0..tables {
    rods = one_rod_table(edit rng)
    rod = rods.machine[0]
    track = mover.packed_track(rod.slot)
    var standing = Obstacles(1), edges = 0
    while edges < edges_a_table {
      player = any_player(edit rng, rods)
      near = rod.slot.track[player.position].plus(any_vector(edit rng, rod.reach()))
      at = edge(edit rng, near, at => is_touching(at, rod, player)) else continue
      edges += 1

      standing.place(0, rod, player)
      for ends in all_around(at) {
        expect standing.groups[0].near(ends.x[0], ends.y[0]) == 1
        expect mover.near_substeps(player, track, rod.stick, ends) == 0b1111
      }
    }
  }
}

test "the floats still see a touch of the boards or a net from a little further off" {
  var rng = random.new(4)
  for _ in 0..20_000 {
    var touch = anywhere(edit rng)
    var miss = touch.plus(any_vector(edit rng, 100 * mm))
    if rink.has_room_for_puck(touch) or not rink.has_room_for_puck(miss) { continue }
    while not touch.is_within(2, miss) {
      middle = touch.plus(miss).scaled(1, 2)
      if rink.has_room_for_puck(middle) { miss = middle } else { touch = middle }
    }

    for ends in all_around(touch) { expect ends.near_rink() == 0b1111 }
  }
}
