// The players who are standing still, laid out so that vector code looks at 16 of them at once.
import masks
import ./geometry { unit }
import ./layout { Rod }
import ./path { Lanes, Path, Ray, Row, blade_gap, body_gap, lanes, least, most }
import ./slot { Player }

pub type Group {
  x: Row = [0.0; lanes],
  y: Row = [0.0; lanes],
  cos: Row = [0.0; lanes],
  sin: Row = [0.0; lanes],
  stick: Row = [0.0; lanes],
  standing: Lanes = 0,
}

// The players are numbered from 0, and each group has 16 of them.
pub type Obstacles { pub readonly groups: List<Group> }

// The players are left out until they're placed.
pub fn Obstacles.new(players: Size) -> Obstacles {
  Obstacles { groups: List.filled(players.ceil_div(lanes), Group {}) }
}

// Says where a player is standing still.
pub inline fn Obstacles.place(edit self, number: Size, rod: Rod, player: Player) {
  edit group = @groups[number / lanes]
  lane = number % lanes
  (at, stick) = (rod.slot.track[player.position], geometry.direction(player.angle))
  (group.x[lane], group.y[lane], group.stick[lane]) = (F32(at.x), F32(at.y), F32(rod.stick))
  (group.cos[lane], group.sin[lane]) = (F32(stick.x) / F32(unit), F32(stick.y) / F32(unit))
  group.standing |= u16(1) << lane
}

// Says that a player is on the move, and leaves it out.
pub inline fn Obstacles.lift(edit self, number: Size) {
  edit group = @groups[number / lanes]
  group.standing &= ~(u16(1) << (number % lanes))
}

// Returns the ticks of the ray's path in which the puck might touch a standing player.
pub inline fn Obstacles.near_path(self, ray: Ray, ahead: Path) -> Lanes {
  var ticks: Lanes = 0
  for group in @groups {
    var players = group.beside(ray)
    while players != 0 {
      lane = players.trailing_zeros()
      players &= players - 1
      (x, y) = (group.x[lane], group.y[lane])
      (cos, sin, stick) = (group.cos[lane], group.sin[lane], group.stick[lane])
      ticks |= masks.bitmask_x16(k => {
        margin = ahead.margin[k]
        path.is_near_player(ahead.x[k] - x, ahead.y[k] - y, cos, sin, stick, margin, margin)
      })
    }
  }

  ticks
}

// Returns the standing players who might reach into the strip that the puck sweeps in 16 ticks.
inline fn Group.beside(self, ray: Ray) -> Lanes {
  half_length = 0.5 * ray.distance(F32(lanes))
  (middle_x, middle_y) = (half_length.mul_add(ray.cos, ray.x), half_length.mul_add(ray.sin, ray.y))
  @standing & masks.bitmask_x16(k => {
    (x, y) = (@x[k] - middle_x, @y[k] - middle_y)
    (tip_x, tip_y) = (@stick[k].mul_add(@cos[k], x), @stick[k].mul_add(@sin[k], y))
    along = shortfall(x.mul_add(ray.cos, y * ray.sin), tip_x.mul_add(ray.cos, tip_y * ray.sin))
    across =
      shortfall((-x).mul_add(ray.sin, y * ray.cos), (-tip_x).mul_add(ray.sin, tip_y * ray.cos))
    most(along - half_length, across) < path.most_drift
  })
}

// Along one axis, how far a puck at 0 is from touching a player whose middle and tip are here.
inline fn shortfall(middle: F32, tip: F32) -> F32 {
  most(least(middle - body_gap, tip - blade_gap), least(-body_gap - middle, -blade_gap - tip))
}

// Returns the standing players who might touch a puck that's here.
pub inline fn Group.near(self, x: F32, y: F32) -> Lanes {
  @standing & masks.bitmask_x16(k => {
    path.is_near_player(x - @x[k], y - @y[k], @cos[k], @sin[k], @stick[k], 0.0, 0.0)
  })
}
