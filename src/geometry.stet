// Fixed-point geometry. No answer depends on how floats round, so a game is the same everywhere.
import math { tau }

// Lengths are in 1,024ths of a millimetre.
pub const mm = 1024

// The length of a direction vector.
pub const unit = 1 << 14

// A place or a displacement. x runs toward the machine's end, and y runs down the page.
pub data Point { x: Int, y: Int }

// Degrees clockwise from the x axis.
pub type Angle = Int where 0 <= it < 360

pub const zero = Point { x: 0, y: 0 }

const directions: List<Point> = List.filled_by(360, degrees => {
  radians = tau * F64(degrees) / 360.0
  Point { x: fixed(radians.cos()), y: fixed(radians.sin()) }
})

fn fixed(fraction: F64) -> Int {
  (fraction * F64(unit)).round().to_int() else panic("a sine is between -1 and 1")
}

pub fn millimetres(x: Int, y: Int) -> Point { Point { x: x * mm, y: y * mm } }

pub fn Point.plus(self, other: Point) -> Point { Point { x: @x + other.x, y: @y + other.y } }
pub fn Point.minus(self, other: Point) -> Point { Point { x: @x - other.x, y: @y - other.y } }
pub fn Point.dot(self, other: Point) -> Int { @x * other.x + @y * other.y }
pub fn Point.quarter_turn(self) -> Point { Point { x: -@y, y: @x } }

// Rounds down. A float's root is exact enough for that below 2^52, and a rink's square is below
// 2^41.
pub inline fn Point.length(self) -> Int {
  claim @x.abs() <= result + 1 and @y.abs() <= result + 1

  root(@dot(self))
}

inline fn root(square: Int) -> Int {
  require square < 1 << 52
  claim if square >= 0 { result >= 0 and square < (result + 2) * (result + 2) }

  F64(square).sqrt().to_int() else panic("a square root is a number")
}

// Rounds toward zero, so that neither end of the rink is favoured.
pub inline fn Point.scaled(self, times: Int, over: Int) -> Point {
  require over > 0
  claim if times >= 0 and @x.abs() <= over and @y.abs() <= over {
    result.x.abs() <= times and result.y.abs() <= times
  }

  Point { x: @x * times / over, y: @y * times / over }
}

pub fn Point.is_within(self, distance: Int, other: Point) -> Bool {
  gap = @minus(other)
  gap.dot(gap) < distance * distance
}

// Shortens the vector if it's longer than the limit.
pub inline fn Point.at_most(self, limit: Int) -> Point {
  claim if limit >= 0 { result.x.abs() <= limit and result.y.abs() <= limit }

  if @dot(self) <= limit * limit { self } else { @scaled(limit, @length() + 1) }
}

pub fn direction(angle: Angle) -> Point { directions[angle] }

pub inline fn turned(angle: Angle, degrees: Int) -> Angle {
  require -360 <= degrees <= 360

  sum = angle + degrees
  sum + 360 * (Int(sum < 0) - Int(sum >= 360))
}

// Returns the shorter turn from one angle to another, which is negative if it's anticlockwise.
pub fn turn_between(from: Angle, to: Angle) -> Int {
  claim -180 <= result < 180 and turned(from, result) == to

  turn = to - from
  turn + 360 * (Int(turn < -180) - Int(turn >= 180))
}

// Returns the vector's angle, to within a degree. That's the last direction in its half of the
// circle that it isn't anticlockwise from.
pub fn Point.bearing(self) -> Angle {
  first = 180 * Int(@y < 0)
  if self == zero { return 179 }

  // This guess is out by less than a quarter of a degree, so the answer is one of two.
  (across, down) = (F32(if @y < 0 { -@x } else { @x }), F32(@y.abs()))
  lean = (across.abs() - down) / (across.abs() + down)
  from_upright = 45.0 + lean * (45.0 + 15.64 * (1.0 - lean.abs()))
  guess = first + (90.5 - from_upright.copysign(across)).to_int_clamped(1, 179)
  guess - Int(@dot(directions[guess].quarter_turn()) < 0)
}

expect direction(0) == Point { x: unit, y: 0 } and direction(270) == Point { x: 0, y: -unit }
expect turn_between(350, 10) == 20 and turn_between(10, 350) == -20
expect millimetres(30, 40).length() == 50 * mm

test "a direction's bearing is its angle" {
  for angle in 0..360 {
    expect turn_between(angle, direction(angle).bearing()).abs() <= 1
  }
}

test "a bearing is what a plain search finds" (x: i16, y: i16, angle: Angle) {
  for vector in [
    Point { x, y },
    Point { x: x % 2, y: y % 2 },
    direction(angle),
    Point { x, y: y % 2 },
  ] {
    first = if vector.y >= 0 { 0 } else { 180 }
    ways = directions[first + 1..first + 180]
    expect vector.bearing() == first + ways.count(way => vector.dot(way.quarter_turn()) >= 0)
  }
}

test "a vector is only shortened if it's too long" (x: i16, y: i16, limit: u16) {
  vector = Point { x, y }
  expect vector.at_most(limit).length() <= limit
  if vector.length() < limit { expect vector.at_most(limit) == vector }
}
