// Roughly where the puck is in each of 16 ticks, so that vector code can look at them all at once.
//
// Floats are only ever used to rule a touch out. They err toward saying that there may be one, and
// what then happens is worked out in fixed point. So a game is the same on every computer.
import masks
import ./geometry { Point, mm }
import ./glide { friction, substeps }
import ./layout { blade_radius }
import ./rink

pub const lanes = 16

// A number for each of 16 ticks, or for each of 16 players.
pub type Row = [F32; lanes]

// A set of ticks or of players, with a bit for each lane.
pub type Lanes = u16

// This is about twice what floats, and the rounding in the puck's own physics, can be out by.
// grazes.tests checks that there's some to spare.
pub const slack = mm / 16

// The puck can only touch a blade or a body whose middle is this near to its own.
pub const blade_gap = F32(blade_radius + rink.puck_radius + slack)
pub const body_gap = F32(rink.body_radius + rink.puck_radius + slack)

// This is rounded up.
pub const radians_per_degree = F32(0.0175)

// Rounding bends the puck's velocity by less than 2.5 a tick, and it moves by four velocities in
// each. So after n ticks it's within `drift * n * (n + 1)` of where exact friction would leave it.
// test/every_velocity.stet checks that.
const drift = F32(6)
pub const most_drift = drift * F32(lanes * (lanes + 1))

// In each tick, every substep leaves the puck within `margin` of x,y.
pub data Path { x: Row = [0.0; lanes], y: Row = [0.0; lanes], margin: Row = [0.0; lanes] }

// The line that the puck follows if it touches nothing. `cos` and `sin` are its direction.
pub data Ray { x: F32, y: F32, cos: F32, sin: F32, speed: F32 }

pub inline fn Ray.new(at: Point, velocity: Point) -> Ray {
  // A puck that's stopped may as well point along the rink.
  (x, y) = (F32(velocity.x) + 0.001, F32(velocity.y))
  speed = squared(x, y).sqrt()
  Ray { x: F32(at.x), y: F32(at.y), cos: x / speed, sin: y / speed, speed }
}

// How far the puck slides in this many ticks. If it stops sooner, this is up to 12 too long.
pub inline fn Ray.distance(self, ticks: F32) -> F32 {
  moving = least(ticks, @speed * (1.0 / F32(friction)))
  moving * moving.mul_add(F32(-2 * friction), @speed.mul_add(4.0, F32(-2 * friction)))
}

pub inline fn Ray.path(self) -> Path {
  var path = Path {}
  for k in 0..lanes {
    // A tick's substeps end from one to four velocities away.
    speed = most(@speed - F32(friction * (k + 1)), 0.0)
    middle = speed.mul_add(2.5, @distance(F32(k)))
    path.x[k] = middle.mul_add(@cos, @x)
    path.y[k] = middle.mul_add(@sin, @y)
    path.margin[k] = speed.mul_add(1.5, drift * F32((k + 1) * (k + 2)))
  }

  path
}

// Returns the ticks in which the puck might touch the boards, or touch or enter a net.
pub inline fn Path.near_rink(self) -> Lanes {
  masks.bitmask_x16(k => is_near_rink(@x[k], @y[k], @margin[k]))
}

pub data Circle { x: F32 = 0.0, y: F32 = 0.0, radius: F32 = 0.0 }

// Whether the puck's middle might be inside the circle in any tick.
pub inline fn Path.enters(self, circle: Circle) -> Bool {
  masks.bitmask_x16(k => {
    limit = circle.radius + @margin[k]
    squared(@x[k] - circle.x, @y[k] - circle.y) < limit * limit
  }) != 0
}

// Where each substep of one tick leaves the puck.
pub data Substeps { x: [F32; substeps] = [0.0; substeps], y: [F32; substeps] = [0.0; substeps] }

// The puck is at this point as substep `first` begins.
pub inline fn Substeps.new(at: Point, velocity: Point, first: Int) -> Substeps {
  (x, y) = (F32(at.x - first * velocity.x), F32(at.y - first * velocity.y))
  var ends = Substeps {}
  for k in 0..substeps {
    ends.x[k] = F32(velocity.x).mul_add(F32(k + 1), x)
    ends.y[k] = F32(velocity.y).mul_add(F32(k + 1), y)
  }

  ends
}

pub inline fn Substeps.near_rink(self) -> Lanes {
  var found: u32 = 0
  for k in 0..substeps {
    found |= if is_near_rink(@x[k], @y[k], 0.0) { u32(1) << k } else { 0 }
  }

  u16(found)
}

inline fn is_near_rink(at_x: F32, at_y: F32, margin: F32) -> Bool {
  (x, y) = ((at_x - F32(rink.centre.x)).abs(), (at_y - F32(rink.centre.y)).abs())
  gap = margin + F32(rink.puck_radius + slack)
  past_corner = squared(
    most(x - F32(rink.centre.x - rink.corner_radius), 0.0),
    most(y - F32(rink.centre.y - rink.corner_radius), 0.0),
  )

  from_net = squared(
    x - least(most(x, F32(rink.goal_line)), F32(rink.net_back)),
    most(y - F32(rink.net_side), 0.0),
  )

  room = F32(rink.corner_radius) - gap
  (past_corner > room * room) | (from_net < gap * gap)
}

// Whether a puck at x,y from a player might touch the body, or a stick that points along cos,sin.
pub inline fn is_near_player(
  x: F32,
  y: F32,
  cos: F32,
  sin: F32,
  stick: F32,
  body_margin: F32,
  blade_margin: F32,
) -> Bool {
  along = x.mul_add(cos, y * sin)
  across = (-x).mul_add(sin, y * cos)
  (to_body, to_blade) = (body_gap + body_margin, blade_gap + blade_margin)
  (squared(x, y) < to_body * to_body)
    | (squared(along - least(most(along, 0.0), stick), across) < to_blade * to_blade)
}

inline fn squared(x: F32, y: F32) -> F32 { x.mul_add(x, y * y) }

// These are one instruction each, where `min` and `max` take three in order to handle NaN.
pub inline fn least(a: F32, b: F32) -> F32 {
  if a < b { a } else { b }
}

pub inline fn most(a: F32, b: F32) -> F32 {
  if a > b { a } else { b }
}
