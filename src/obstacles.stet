// Everything that the puck can run into, laid out so that vector code looks at 16 things at once.
//
// This only rules things out. Its floats are rough, but it errs toward saying that a thing is near,
// and what then happens to the puck is worked out in fixed point. So a game is the same everywhere.
import masks
import ./geometry { Point, mm, unit }
import ./layout { Layout, Rod, blade_radius, body_radius }
import ./rink { Side }
import ./slot { Player }

pub const lanes = 16

// A number for each of 16 things, or for each of 16 ticks.
pub type Row = [F32; lanes]

// The boards and the two nets come first, and then the home players and the machine's, in order.
pub const first_player = 3
const boards = 0

// This is several times what floats, and the rounding in the puck's own physics, can be out by.
const slack = mm / 16

// The puck can only touch a blade or a body whose middle is this near to its own.
pub const blade_gap = F32(blade_radius + rink.puck_radius + slack)
pub const body_gap = F32(body_radius + rink.puck_radius + slack)

// Each thing is the ice within `gap` of a rectangle, along with a player's body at its origin. The
// rectangle runs from `start` to `end` along its own axis, and `half_width` to each side. The
// boards are what's outside such a shape, so their gap is negative.
pub type Group {
  cos: Row = [0.0; lanes],
  sin: Row = [0.0; lanes],
  along: Row = [0.0; lanes],  // where the rink's top left corner is, from the thing's point of view
  across: Row = [0.0; lanes],
  start: Row = [0.0; lanes],
  end: Row = [0.0; lanes],
  half_width: Row = [0.0; lanes],
  gap: Row = [blade_gap; lanes],
  inside_out: u16 = 0,
  standing: u16 = 0,             // the lanes that say where their thing is
  pub readonly moving: u16 = 0,  // the players who may be anywhere in their slots
}

pub type Obstacles { pub readonly groups: List<Group> } where groups.size > 0

// The players are left out until they're placed.
pub fn Obstacles.new(layout: Layout) -> Obstacles {
  count = first_player + layout.home.size + layout.machine.size
  var groups = List.filled(count.ceil_div(lanes), Group {})
  corner = rink.corner_radius
  groups[0].set_box(boards, corner, rink.length - corner, rink.centre.y - corner)
  groups[0].gap[boards] = F32(slack + rink.puck_radius - corner)
  groups[0].inside_out = 1 << boards

  depth = rink.net_back - rink.goal_line
  for side in Side.all {
    left = if side is :home { side.net().x - depth } else { side.net().x }
    groups[0].set_box(1 + Int(side), left, left + depth, rink.net_side)
    groups[0].gap[1 + Int(side)] = F32(rink.puck_radius + slack)
  }

  Obstacles { groups }
}

// Returns the standing things that could touch a puck that's within `margin` of x,y, as bits.
pub inline fn Group.near(self, x: F32, y: F32, margin: F32) -> u16 {
  var to_shape = [F32(0); lanes], to_body = [F32(0); lanes], limit = [F32(0); lanes]
  for k in 0..lanes {
    along = @cos[k].mul_add(x, @sin[k].mul_add(y, @along[k]))
    across = @cos[k].mul_add(y, (-@sin[k]).mul_add(x, @across[k]))
    past_end = along - least(most(along, @start[k]), @end[k])
    past_side = most(across.abs() - @half_width[k], 0.0)
    side_squared = past_side * past_side
    to_shape[k] = past_end.mul_add(past_end, side_squared)
    to_body[k] = along.mul_add(along, side_squared)
    limit[k] = (@gap[k] + margin) * (@gap[k] + margin)
  }

  body_limit = (body_gap + margin) * (body_gap + margin)
  inside = masks.bitmask_x16(k => (to_shape[k] < limit[k]) | (to_body[k] < body_limit))
  (inside ^ @inside_out) & @standing
}

// These are one instruction each, where `min` and `max` take three in order to handle NaN.
pub inline fn least(a: F32, b: F32) -> F32 {
  if a < b { a } else { b }
}

pub inline fn most(a: F32, b: F32) -> F32 {
  if a > b { a } else { b }
}

// Says where a player is standing still.
pub fn Obstacles.place(edit self, number: Size, rod: Rod, player: Player) {
  @groups[number / lanes].set(
    number % lanes,
    rod.slot.track[player.position],
    geometry.direction(player.angle),
    rod.stick,
  )
}

// Says that a player is on the move.
pub fn Obstacles.lift(edit self, number: Size) {
  edit group = @groups[number / lanes]
  group.standing &= ~(u16(1) << (number % lanes))
  group.moving |= u16(1) << (number % lanes)
}

fn Group.set_box(edit self, lane: Int, left: Int, right: Int, half_width: Int) {
  half_length = (right - left) / 2
  @set(lane, Point { ..rink.centre, x: left + half_length }, geometry.direction(0), half_length)
  (@start[lane], @half_width[lane]) = (F32(-half_length), F32(half_width))
}

inline fn Group.set(edit self, lane: Int, origin: Point, axis: Point, length: Int) {
  (cos, sin) = (F32(axis.x) / F32(unit), F32(axis.y) / F32(unit))
  (x, y) = (F32(origin.x), F32(origin.y))
  (@cos[lane], @sin[lane], @end[lane]) = (cos, sin, F32(length))
  (@along[lane], @across[lane]) = (-(x * cos + y * sin), x * sin - y * cos)
  @standing |= u16(1) << lane
  @moving &= ~(u16(1) << lane)
}
