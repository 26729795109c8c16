// How one of the machine's players moves while its hand follows a plan, as a formula of the time.
// It gives just what `Plan.follow` would, without going through the ticks before.
import masks
import cpu/simd
import ./geometry { mm, unit }
import ./glide { substeps }
import ./layout { Rod }
import ./path { Circle, Lanes, Path, Substeps, lanes, least }
import ./slot { Player, Pose, Push, Slot, max_slide, max_spin }

// A mover is good for this many ticks, so anything that comes later is as good as never.
pub const lifetime = 512
const farthest = max_slide * lifetime

// Sixteen-bit numbers make for quicker vector code.
pub type Ticks = i16 where 0 <= it <= lifetime
type Offset = i16 where -farthest <= it <= farthest
type Turn = i16 where -180 <= it <= 180
type Slide = i16 where -max_slide <= it <= max_slide
type Spin = i16 where -max_spin <= it <= max_spin

// From tick `arrival`, the player heads for its pose. From `swing_start` until `swing_end`, it gets
// the same push in each tick. The ticks count from the mover's start, and the offsets from
// `origin`.
pub type Mover {
  pub readonly rod: Size,
  pub readonly origin: Player,
  // Before this tick it stands still, and a touch can't be a stroke.
  pub readonly starts: Ticks = 0,
  arrival: Ticks = 0,
  pose_offset: Offset = 0,
  pose_turn: Turn = 0,
  swing_start: Ticks = 0,
  swing_end: Ticks = 0,
  slide: Slide = 0,
  spin: Spin = 0,
  lowest: Offset = 0,  // the ends of the slot
  highest: Offset = 0,
  pub readonly settles: Ticks = 0,  // It's still from this tick on.
}

// Where a mover is after each of 16 ticks, and how it moved in that tick.
pub type Moves {
  offset: [i16; lanes] = [0; lanes],
  turn: [i16; lanes] = [0; lanes],
  slide: [i16; lanes] = [0; lanes],
  spin: [i16; lanes] = [0; lanes],
}

pub fn Moves.new() -> Moves { Moves {} }

pub fn Mover.still(rod: Size, origin: Player) -> Mover { Mover { rod, origin } }

// The hand gets to the rod after `arrival` ticks, and has until `deadline` to bring it to the pose.
pub inline fn Mover.heading_for(
  rod: Size,
  origin: Player,
  pose: Pose,
  arrival: Int,
  deadline: Int,
) -> Mover {
  start = Int(within_lifetime(arrival))
  ticks = max(Int(within_lifetime(deadline)) - start, 0)
  offset = (pose.position - origin.position).clamp(-max_slide * ticks, max_slide * ticks)
  turn = geometry.turn_between(origin.angle, pose.angle).clamp(-max_spin * ticks, max_spin * ticks)
  needed = max(offset.abs().ceil_div(max_slide), turn.abs().ceil_div(max_spin))
  Mover {
    rod,
    origin,
    starts: i16(start),
    arrival: i16(start),
    pose_offset: i16(offset),
    pose_turn: i16(turn),
    lowest: i16(min(offset, 0)),
    highest: i16(max(offset, 0)),
    settles: i16(if needed == 0 { 0 } else { start + needed }),
  }
}

// Adds a swing, of less than half a turn unless that's all that the mover does.
pub inline fn Mover.swing(edit self, slot: Slot, push: Push, start: Int, end: Int) {
  @starts = min(@starts, within_lifetime(start))
  @swing_start = max(within_lifetime(start), @arrival)
  @swing_end = max(within_lifetime(end), @swing_start)
  (@slide, @spin) = (i16(push.slide), i16(push.spin))
  @lowest = i16(max(-@origin.position, -farthest))
  @highest = i16(min(slot.last_position() - @origin.position, farthest))
  @settles = @swing_end
}

inline fn within_lifetime(ticks: Int) -> Ticks { i16(ticks.clamp(0, lifetime)) }

type LaneTicks = i16 where 0 <= it <= lifetime + lanes

// How far the player has slid and turned after this many ticks.
inline fn Mover.progress(self, ticks: LaneTicks) -> (i16, i16) {
  heading = max(ticks - @arrival, 0)
  swinging = max(min(ticks, @swing_end) - @swing_start, 0)
  (most_slide, most_spin) = (max_slide * heading, max_spin * heading)
  to_pose = min(max(@pose_offset, -most_slide), most_slide)
  turn = min(max(@pose_turn, -most_spin), most_spin)
  (min(max(to_pose + @slide * swinging, @lowest), @highest), turn + @spin * swinging)
}

// Returns the player standing where it is after this many ticks.
pub inline fn Mover.after(self, ticks: Int) -> Player {
  (offset, turn) = @progress(i16(ticks))
  Player { position: @origin.position + offset, angle: geometry.turned(@origin.angle, turn) }
}

// Returns a circle that the puck has to be in for this player ever to touch it.
pub inline fn Mover.range(self, rod: Rod) -> Circle {
  last = (@pose_offset + @slide * (@swing_end - @swing_start)).clamp(@lowest, @highest)
  (low, high) = (Int(min(min(@pose_offset, last), 0)), Int(max(max(@pose_offset, last), 0)))
  middle = rod.slot.track[@origin.position + ((low + high) >> 1)]
  radius = ((high - low + 1) >> 1) * (mm + 3) + rod.reach() + path.slack
  Circle { x: F32(middle.x), y: F32(middle.y), radius: F32(radius) }
}

// Returns its moves in the 16 ticks from `now`.
pub inline fn Mover.moves(self, now: Ticks) -> Moves {
  var moves = Moves {}
  for k in 0..lanes {
    (last_offset, last_turn) = @progress(now + i16(k))
    (offset, turn) = @progress(now + i16(k) + 1)
    (moves.offset[k], moves.turn[k]) = (offset, turn)
    (moves.slide[k], moves.spin[k]) = (offset - last_offset, turn - last_turn)
  }

  moves
}

// Returns the player as one of those ticks leaves it.
pub inline fn Mover.during(self, moves: Moves, tick: Int) -> Player {
  Player {
    position: @origin.position + moves.offset[tick],
    angle: geometry.turned(@origin.angle, moves.turn[tick]),
    motion: Push { slide: moves.slide[tick], spin: moves.spin[tick] },
  }
}

// A point as two 16-bit numbers, so that one gather fetches both. Places are in 64ths of a
// millimetre.
pub type Packed = u32
const place_step = mm / 64

pub fn packed_track(slot: Slot) -> List<Packed> {
  slot.track.map(point => u32(point.x / place_step) | (u32(point.y / place_step) << 16))
}

// These run from a turn below 0 to a turn above 360.
const packed_directions: List<Packed> = List.filled_by(3 * 360, degrees => {
  way = geometry.direction(degrees % 360)
  u32(way.x + unit) | (u32(way.y + unit) << 16)
})

inline fn low_half(pair: Packed) -> F32 { F32(i32(pair & 0xffff)) }
inline fn high_half(pair: Packed) -> F32 { F32(i32(pair >> 16)) }

// Whether a puck within `margin` of x,y might touch a player at a place, whose stick points within
// `spun` degrees of one way.
inline fn is_near(
  place: Packed,
  way: Packed,
  stick: F32,
  x: F32,
  y: F32,
  margin: F32,
  spun: F32,
) -> Bool {
  across = low_half(place).mul_add(F32(-place_step), x)
  down = high_half(place).mul_add(F32(-place_step), y)
  cos = low_half(way).mul_add(1.0 / F32(unit), -1.0)
  sin = high_half(way).mul_add(1.0 / F32(unit), -1.0)
  blade_margin =
    (spun * path.radians_per_degree).mul_add(least(across.abs() + down.abs(), stick), margin)
  path.is_near_player(across, down, cos, sin, stick, margin, blade_margin)
}

// Returns the ticks of the path in which these moves might touch the puck.
pub inline fn Mover.near_path(
  self,
  moves: Moves,
  track: [Packed],
  stick: Int,
  ahead: Path,
) -> Lanes {
  simd.enable_gathers()
  stretch = track[@origin.position + @lowest..=@origin.position + @highest]
  var position = [i32(0); lanes], angle = [i32(0); lanes]
  var slid = [F32(0); lanes], spun = [F32(0); lanes]
  for k in 0..lanes {
    // The substeps cover the last three quarters of the move. This is the middle of that, and how
    // far they are from it.
    (slide, spin) = (moves.slide[k], moves.spin[k])
    position[k] = i32(moves.offset[k] - three_eighths(slide) - @lowest)
    angle[k] = i32(i16(@origin.angle + 360) + moves.turn[k] - three_eighths(spin))
    (slid[k], spun[k]) =
      (F32(i32(three_eighths(max(slide, -slide)))), F32(i32(three_eighths(max(spin, -spin)))))
  }

  var places = [Packed(0); lanes], ways = [Packed(0); lanes]
  for k in 0..lanes { places[k] = stretch[Int(position[k])] }
  for k in 0..lanes { ways[k] = packed_directions[Int(angle[k])] }
  masks.bitmask_x16(k => {
    // Neighbouring points of a track can be a little over a millimetre apart.
    margin = slid[k].mul_add(F32(mm + 3), ahead.margin[k])
    is_near(places[k], ways[k], F32(stick), ahead.x[k], ahead.y[k], margin, spun[k])
  })
}

inline fn three_eighths(amount: i16) -> i16 { (3 * amount + 4) >> 3 }

// How much of a slide or a spin is still to come after each substep, from the most negative up.
const to_come: List<[i8; substeps]> = List.filled_by(2 * max_spin + 1, index => {
  amount = index - max_spin
  [i8(amount * 3 / substeps), i8(amount * 2 / substeps), i8(amount / substeps), 0]
})

// Returns the substeps of one tick in which a player might touch the puck.
pub inline fn near_substeps(player: Player, track: [Packed], stick: Int, ends: Substeps) -> Lanes {
  var places = [Packed(0); substeps], ways = [Packed(0); substeps]
  (slides, spins) =
    (to_come[player.motion.slide + max_spin], to_come[player.motion.spin + max_spin])
  for k in 0..substeps {
    places[k] = track[player.position - slides[k]]
    ways[k] = packed_directions[player.angle + 360 - spins[k]]
  }

  var found: u32 = 0
  for k in 0..substeps {
    may_touch = is_near(places[k], ways[k], F32(stick), ends.x[k], ends.y[k], 0.0, 0.0)
    found |= if may_touch { u32(1) << k } else { 0 }
  }

  u16(found)
}
