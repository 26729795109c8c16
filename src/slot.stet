// A slot in the ice, and the player that slides and spins in it.
import ./geometry { Angle, Point, mm }
import ./nearest { Finder }

// The most that a rod can move in one tick, in millimetres and in degrees.
pub const max_slide = 8
pub const max_spin = 16

pub type Slide = Int where -max_slide <= it <= max_slide
pub type Spin = Int where -max_spin <= it <= max_spin

// What's done to a rod in one tick.
pub data Push { slide: Slide = 0, spin: Spin = 0 }

// A player has no coordinates of its own, only a position in its slot's track. `motion` is how it
// really moved in the last tick.
pub data Player { position: Size, angle: Angle, motion: Push = Push {} }

// Where a rod is being taken.
pub data Pose { position: Size, angle: Angle }

pub fn Pose.player(self) -> Player { Player { position: @position, angle: @angle } }
pub fn Player.pose(self) -> Pose { Pose { position: @position, angle: @angle } }

// A slot runs in straight lines from corner to corner. The track's points are evenly spaced along
// the whole of that, about a millimetre apart, so a corner may fall between two of them.
pub type Slot { corners: List<Point>, pub readonly track: List<Point>, finder: Box<Finder> }
  where track.size > 0
  claim every point in @track { is_on_line(@corners, point) }

spec fn is_on_line(corners: [Point], point: Point) -> Bool {
  corners.has(point) or any i in 1..corners.size { is_between(corners[i - 1], corners[i], point) }
}

// The point is in the box that the two ends span, and on the line through them but for rounding.
spec fn is_between(a: Point, b: Point, point: Point) -> Bool {
  cross = (b.x - a.x) * (point.y - a.y) - (b.y - a.y) * (point.x - a.x)
  min(a.x, b.x) <= point.x <= max(a.x, b.x)
    and min(a.y, b.y) <= point.y <= max(a.y, b.y)
    and cross.abs() <= (b.x - a.x).abs() + (b.y - a.y).abs()
}

pub fn Slot.new(take corners: List<Point>) -> Slot {
  require corners.size > 0
  claim result.corners == old corners

  lengths = List.filled_by(corners.size - 1, i => corners[i + 1].minus(corners[i]).length())
  total = lengths.sum()
  steps = total.ceil_div(mm)
  var track: List<Point> = [corners[0]], to_corner = 0
  for i, length in lengths {
    while track.size <= steps {
      along = track.size * total / steps - to_corner
      if along > length { break }
      track.push(part_way(corners[i], corners[i + 1], along, length))
    }

    to_corner += length
  }

  Slot { corners, finder: Box.of(Finder(track)), track }
}

fn part_way(a: Point, b: Point, along: Int, length: Int) -> Point {
  require 0 < along <= length
  claim is_between(a, b, result)

  proof rounding_is_small(b.x - a.x, b.y - a.y, along, length)
  a.plus(b.minus(a).scaled(along, length))
}

// Scaled up by `length`, the cross product depends only on the two remainders.
proof fn rounding_is_small(x: Int, y: Int, along: Int, length: Int) {
  require 0 < along <= length
  claim (x * (y * along / length) - y * (x * along / length)).abs() <= x.abs() + y.abs()

  spec x_left = x * along % length
  spec y_left = y * along % length
  spec cross = x * (y * along / length) - y * (x * along / length)
  prove cross * length == y * x_left - x * y_left

  // Each remainder is less than `length`, which bounds both terms.
  prove (y * x_left).abs() <= y.abs() * length
  prove (x * y_left).abs() <= x.abs() * length
}

pub fn Slot.last_position(self) -> Size { @track.size - 1 }

// Returns the position that's about the nearest to a point. It's an estimate, from a sample of the
// track.
pub fn Slot.nearest(self, point: Point) -> Size { @finder.nearest(point) }

// Whether any point of the track is less than this far from a point. Unlike `nearest`, it's exact.
pub fn Slot.comes_within(self, distance: Int, point: Point) -> Bool {
  var position = 0
  while @track.get(position) is some(at) {
    shortfall = at.minus(point).length() - distance
    if shortfall < 0 { return true }

    // The points are well under 2 mm apart, so those that this skips can't make up the shortfall.
    position += 1 + shortfall / (2 * mm)
  }

  false
}

// Returns the square of the distance to the track's nearest point. It's exact too.
pub fn Slot.squared_distance(self, point: Point) -> Int {
  var least = Int.max_value()
  for at in @track {
    gap = at.minus(point)
    least = min(least, gap.dot(gap))
  }

  least
}

// The player has slid at most 8 mm and spun at most 16°, and its `motion` says truly how far.
pub spec fn is_one_tick_apart(before: Player, after: Player) -> Bool {
  after.motion.slide.abs() <= 8
    and after.motion.spin.abs() <= 16
    and after.position == before.position + after.motion.slide
    and after.angle == (before.angle + after.motion.spin).floor_mod(360)
}

// Returns the player after a push. A rod that's pushed past the end of its slot stops there.
pub fn Slot.moved(self, player: Player, push: Push) -> Player {
  require player.position < @track.size
  claim result.position < @track.size
  claim is_one_tick_apart(player, result)
  claim if 0 <= player.position + push.slide < @track.size { result.motion == push }

  position = (player.position + push.slide).clamp(0, @last_position())
  Player {
    position,
    angle: geometry.turned(player.angle, push.spin),
    motion: Push { slide: position - player.position, spin: push.spin },
  }
}

// Returns the push that takes the player toward a pose as quickly as a rod can move.
pub fn Player.push_toward(self, pose: Pose) -> Push {
  Push {
    slide: (pose.position - @position).clamp(-max_slide, max_slide),
    spin: geometry.turn_between(@angle, pose.angle).clamp(-max_spin, max_spin),
  }
}

// Returns how many ticks of `push_toward` it takes to get to a pose.
pub fn Player.ticks_to(self, pose: Pose) -> Int {
  max(
    (pose.position - @position).abs().ceil_div(max_slide),
    geometry.turn_between(@angle, pose.angle).abs().ceil_div(max_spin),
  )
}
