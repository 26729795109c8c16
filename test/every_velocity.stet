// Checks the short cuts for a sliding puck on every velocity that it can have, some 30 million of
// them if mirror images count as one. That takes too long for an ordinary test, which isn't
// optimized.
import /src/geometry { Point, millimetres }
import /src/glide { Glide, friction, max_speed, substeps }
import /src/path { Ray, lanes, most_drift }

// Floats are at their coarsest in the far corner.
const start = millimetres(1000, 500)

// Returns what's wrong, if anything is.
fn fault(velocity: Point) -> Str? {
  if not slows_plainly(velocity) { return "a short cut for friction is wrong" }
  ray = Ray(start, velocity)
  ahead = ray.path()
  var sliding = Glide(velocity), at = start
  for k in 0..lanes {
    // A tick's substeps are in a line, so the first and the last are the furthest out.
    sliding.slow_down()
    first = at.plus(sliding.velocity())
    at = at.plus(sliding.velocity().scaled(substeps, 1))
    for end in [first, at] {
      (x, y) = (F32(end.x) - ahead.x[k], F32(end.y) - ahead.y[k])
      if x * x + y * y > ahead.margin[k] * ahead.margin[k] { return "`drift` is too small" }
    }

    if not is_in_strip(ray, at) { return "`most_drift` is too small" }
  }

  none
}

fn slows_plainly(velocity: Point) -> Bool {
  speed = velocity.dot(velocity).isqrt()
  plain = if speed <= friction { geometry.zero } else { velocity.scaled(speed - friction, speed) }
  var sliding = Glide(velocity)
  sliding.slow_down()
  glide.slowed(velocity) == plain
    and sliding.velocity() == plain
    and sliding.speed == plain.dot(plain).isqrt()
}

// The scene only looks at standing players who reach into this strip.
inline fn is_in_strip(ray: Ray, at: Point) -> Bool {
  (x, y) = (F32(at.x) - ray.x, F32(at.y) - ray.y)
  (along, across) = (x * ray.cos + y * ray.sin, y * ray.cos - x * ray.sin)
  -most_drift < along < ray.distance(F32(lanes)) + most_drift and across.abs() < most_drift
}

fn main() -> u8 {
  for x in 0..=max_speed {
    for y in 0..=(max_speed * max_speed - x * x).isqrt() {
      // The four mirror images take turns.
      velocity = Point { x: if y % 2 == 0 { x } else { -x }, y: if x % 2 == 0 { y } else { -y } }
      if fault(velocity) is some(message) {
        Console.print("at the velocity {velocity.x},{velocity.y}, {message}")
        return 1
      }
    }
  }

  0
}
