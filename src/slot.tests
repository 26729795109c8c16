import random
import ./geometry { millimetres }

fn bent() -> Slot {
  Slot([millimetres(100, 100), millimetres(200, 100), millimetres(230, 140)])
}

test "the track follows the slot round a corner, a millimetre at a time" {
  track = bent().track
  expect track.size == 151
  expect track[0] == millimetres(100, 100) and track[100] == millimetres(200, 100)
  expect track[125] == millimetres(215, 120) and track[150] == millimetres(230, 140)
}

fn apart(a: Point, b: Point) -> F64 { F64(b.minus(a).dot(b.minus(a))).sqrt() }

// Returns the point that's this far along the lines, or else their end.
fn walk(corners: [Point], distance: F64) -> Point {
  var left = distance
  for i in 1..corners.size {
    (a, b) = (corners[i - 1], corners[i])
    if left < apart(a, b) {
      return a.plus(
        b.minus(a).scaled((left / apart(a, b) * 1e9).to_int_clamped(0, 1 << 30), 1_000_000_000)
      )
    }

    left -= apart(a, b)
  }

  corners[corners.size - 1]
}

test "however a slot is drawn, its points are evenly spaced along it, a millimetre apart" (
  seed: u32,
) {
  var rng = random.new(seed), corners: List<Point> = [millimetres(500, 250)], length = 0.0
  for i in 0..rng.between(1, 40) {
    most = [1, 3, 10, 100][rng.below(4)]
    corners.push(corners[i].plus(millimetres(rng.between(-most, most), rng.between(-most, most))))
    length += apart(corners[i], corners[i + 1])
  }

  track = Slot(corners).track
  steps = track.size - 1
  expect -0.05 < F64(steps) - length / F64(mm) < 1.0
  expect track[0] == corners[0] and track[steps] == corners[corners.size - 1]
  for step in 1..=steps {
    expect track[step].is_within(mm / 16, walk(corners, length * F64(step) / F64(steps)))

    // The planner's margins allow for this much.
    expect track[step].is_within(mm + 3, track[step - 1])
  }
}

test "a slot may be a single point, or name a corner twice" {
  expect Slot([millimetres(9, 9)]).track.size == 1
  expect Slot([millimetres(9, 9), millimetres(9, 9), millimetres(9, 11)]).track.size == 3
}

test "a rod stops at the ends of its slot, and still spins" {
  expect bent().moved(Player { position: 3, angle: 5 }, Push { slide: -8, spin: -10 })
    == Player { position: 0, angle: 355, motion: Push { slide: -3, spin: -10 } }
  expect bent().moved(Player { position: 149, angle: 0 }, Push { slide: 8 }).position == 150
}

test "pushing toward a pose gets there" (from: Angle, to: Angle, position: u8) {
  slot = bent()
  pose = Pose { position: position % 151, angle: to }
  var player = Player { position: 75, angle: from }
  for _ in 0..player.ticks_to(pose) { player = slot.moved(player, player.push_toward(pose)) }
  expect player.position == pose.position and player.angle == to
}

test "the nearest position is found" {
  expect bent().nearest(millimetres(0, 0)) == 0 and bent().nearest(millimetres(500, 500)) == 150
  expect bent().nearest(millimetres(133, 20)) == 33
  expect Slot([millimetres(9, 9)]).nearest(millimetres(50, 50)) == 0
}

fn plain_nearest(track: [Point], point: Point) -> Int {
  stride = track.size.ceil_div(24)
  coarse = plain_look(track, point, 0, track.size, stride)
  to = min(coarse + stride + 1, track.size)
  plain_look(track, point, max(coarse - stride, 0), to, stride.ceil_div(12))
}

fn plain_look(track: [Point], point: Point, from: Int, to: Int, stride: Int) -> Int {
  var best = from, least = Int.max_value()
  for position in from..to by stride {
    gap = track[position].minus(point)
    if gap.dot(gap) < least { (best, least) = (position, gap.dot(gap)) }
  }

  best
}

// Whole millimetres, and slots that double back, make for many ties.
test "the vector search for the nearest position agrees with a plain one" (seed: u32) {
  var rng = random.new(seed)
  size = [3, 40, 512][rng.below(3)]
  var corners = List<Point>()
  for _ in 0..rng.between(1, 4) {
    corners.push(millimetres(rng.below(2 * size), size * rng.below(2)))
  }

  slot = Slot(corners)
  for _ in 0..50 {
    grain = if rng.below(2) == 0 { mm / 2 } else { 1 }
    point = Point { x: rng.below(2 * size * mm) / grain * grain, y: rng.below(size * mm) }
    expect slot.nearest(point) == plain_nearest(slot.track, point)
  }
}

test "a slot comes within a distance just when its very nearest point does" (seed: u32) {
  var rng = random.new(seed)
  slot = Slot(List.filled_by(rng.between(1, 8), _ => millimetres(rng.below(1024), rng.below(512))))
  for _ in 0..20 {
    point = Point { x: rng.below(1024 * mm), y: rng.below(512 * mm) }
    least = slot.track.map(at => at.minus(point).length()).min() else panic("a track has a point")
    expect slot.comes_within(least + 1, point) and not slot.comes_within(least, point)
  }
}
