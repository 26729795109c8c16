// The rink: boards with round corners, and two nets with ice behind them.
import ./geometry { Point, mm, unit }

pub const length = 1024 * mm
pub const width = 512 * mm
pub const centre = Point { x: length / 2, y: width / 2 }
pub const puck_radius = 12 * mm
pub const body_radius = 10 * mm  // of a player

pub const corner_radius = 112 * mm

// These are measured from centre ice.
pub const goal_line = 384 * mm
pub const net_back = 424 * mm
pub const net_side = 60 * mm

// The script plays the home side, which defends the left net.
pub type Side = home | machine

// How far something has sunk into an obstacle, and the direction that leads out of it.
pub data Overlap { depth: Int, outward: Point }

// Returns the middle of the goal mouth that this side defends.
pub fn Side.net(self) -> Point {
  Point { ..centre, x: if self is :home { centre.x - goal_line } else { centre.x + goal_line } }
}

// These specs give the rink in millimetres, and share nothing with the code that they judge.

// The point is inside the net that this side shoots at, which is 120 mm wide and 40 mm deep.
pub spec fn is_in_goal(scorer: Side, at: Point) -> Bool {
  196 * mm < at.y < 316 * mm
    and if scorer is :home { 896 * mm <= at.x <= 936 * mm } else { 88 * mm <= at.x <= 128 * mm }
}

// The move starts in front of the goal lines, and ends on or over this side's, between the posts.
pub spec fn crosses_goal_line(scorer: Side, from: Point, to: Point) -> Bool {
  128 * mm < from.x < 896 * mm
    and 196 * mm < to.y < 316 * mm
    and if scorer is :home { to.x >= 896 * mm } else { to.x <= 128 * mm }
}

// A puck here is in neither net, and isn't in the boards at the sides or the ends.
pub spec fn is_on_ice(at: Point) -> Bool {
  12 * mm <= at.x <= 1012 * mm
    and 12 * mm <= at.y <= 500 * mm
    and not is_in_goal(:home, at)
    and not is_in_goal(:machine, at)
}

// A puck here overlaps no round corner of the boards, and no part of either net's frame.
pub spec fn is_clear_of_corners_and_frames(at: Point) -> Bool {
  (x, y) = ((at.x - 512 * mm).abs() - 400 * mm, (at.y - 256 * mm).abs() - 144 * mm)
  (if x > 0 and y > 0 { x * x + y * y < (100 * mm + 1) * (100 * mm + 1) }) and every point: Point {
    if is_on_frame(point) {
      (at.x - point.x) * (at.x - point.x) + (at.y - point.y) * (at.y - point.y) >= 144 * mm * mm
    }
  }
}

// A net's frame is its two sides, which end at the posts, and its back.
spec fn is_on_frame(at: Point) -> Bool {
  ((88 * mm <= at.x <= 128 * mm or 896 * mm <= at.x <= 936 * mm)
      and (at.y == 196 * mm or at.y == 316 * mm))
    or ((at.x == 88 * mm or at.x == 936 * mm) and 196 * mm <= at.y <= 316 * mm)
}

// Whether a puck here is inside the boards and clear of both nets, whose insides count too.
pub fn has_room_for_puck(at: Point) -> Bool {
  claim if result { is_on_ice(at) }
  claim if result { is_clear_of_corners_and_frames(at) }

  is_inside_boards(at, puck_radius) and not from_net(at).is_within(puck_radius, geometry.zero)
}

// Whether a player's body here is inside the boards and clear of both nets' frames. Unlike the
// puck, it may be inside a net.
pub fn has_room_for_player(at: Point) -> Bool {
  claim result
    == (is_inside_boards(at, 10 * mm) and every point: Point {
      if is_on_frame(point) {
        (at.x - point.x) * (at.x - point.x) + (at.y - point.y) * (at.y - point.y) >= 100 * mm * mm
      }
    })

  // These are the nearest points of a net's side and of its back.
  offset = folded(at)
  side = Point { x: offset.x.clamp(goal_line, net_back), y: net_side }
  back = Point { x: net_back, y: min(offset.y, net_side) }

  // Both are on the frame, and no point of it is nearer than the nearer of them.
  prove is_on_frame(centre.plus(unfolded(side, at)))
    and is_on_frame(centre.plus(unfolded(back, at)))
  prove every point: Point {
    if is_on_frame(point) {
      is_no_longer(offset.x - side.x, offset.y - side.y, at.x - point.x, at.y - point.y)
        or is_no_longer(offset.x - back.x, offset.y - back.y, at.x - point.x, at.y - point.y)
    }
  }

  is_inside_boards(at, body_radius)
    and not offset.is_within(body_radius, side)
    and not offset.is_within(body_radius, back)
}

spec fn is_no_longer(x: Int, y: Int, other_x: Int, other_y: Int) -> Bool {
  x * x + y * y <= other_x * other_x + other_y * other_y
}

pub fn is_inside_boards(at: Point, radius: Int) -> Bool {
  past_corner(at).is_within(corner_radius - radius + 1, geometry.zero)
}

pub fn is_in_net(at: Point) -> Bool { from_net(at) == geometry.zero }

// Whether no board or net is within `margin` of this point. It may say no for a point that's clear.
pub inline fn is_open_ice(at: Point, margin: Int) -> Bool {
  offset = folded(at)
  offset.x < goal_line - margin and offset.y < centre.y - margin
}

// Returns who scores if the puck's centre makes this short move. It has to go in from the front.
pub fn scorer(from: Point, to: Point) -> Side? {
  claim every side: Side { (result == side) == crosses_goal_line(side, from, to) }

  is_goal = folded(from).x < goal_line <= folded(to).x and folded(to).y < net_side
  if not is_goal { none } else if to.x < centre.x { :machine } else { :home }
}

// Returns the puck's overlap with the boards or a net. It's none if the puck's centre is inside a
// net, since no direction then leads out.
pub fn puck_overlap(at: Point) -> Overlap? {
  corner = past_corner(at)
  if not corner.is_within(corner_radius - puck_radius + 1, geometry.zero) {
    distance = corner.length()
    depth = distance - (corner_radius - puck_radius)
    return Overlap { depth, outward: unfolded(corner, at).scaled(-unit, distance) }
  }

  gap = from_net(at)
  if gap == geometry.zero or not gap.is_within(puck_radius, geometry.zero) { return none }
  distance = gap.length()
  Overlap { depth: puck_radius - distance, outward: unfolded(gap, at).scaled(unit, distance) }
}

// The rink's four quarters are alike, so each question is answered in one of them.
fn folded(at: Point) -> Point {
  Point { x: (at.x - centre.x).abs(), y: (at.y - centre.y).abs() }
}

fn unfolded(vector: Point, at: Point) -> Point {
  Point {
    x: if at.x < centre.x { -vector.x } else { vector.x },
    y: if at.y < centre.y { -vector.y } else { vector.y },
  }
}

// The boards are everywhere one corner radius from a rectangle. This is the offset from that.
fn past_corner(at: Point) -> Point {
  offset = folded(at)
  Point {
    x: max(offset.x - (centre.x - corner_radius), 0),
    y: max(offset.y - (centre.y - corner_radius), 0),
  }
}

// The offset from the nearest part of a net. From the front that's a post, as the mouth is open.
fn from_net(at: Point) -> Point {
  offset = folded(at)
  if offset.x < goal_line { return offset.minus(Point { x: goal_line, y: net_side }) }
  Point { x: max(offset.x - net_back, 0), y: max(offset.y - net_side, 0) }
}
