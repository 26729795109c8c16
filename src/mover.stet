// How one of the machine's players moves while its hand follows a plan, as a formula of the time.
// It gives just what `Plan.follow` would, without going through the ticks before.
import masks
import cpu/simd
import ./geometry { Point, mm, unit }
import ./path { Lanes, Path, lanes, least }
import ./slot { Player, Pose, Push, Slot, max_slide, max_spin }

// A mover is good for this many ticks, so anything that comes later is as good as never.
pub const lifetime = 512
const farthest = max_slide * lifetime

pub type Ticks = Int where 0 <= it <= lifetime
type Offset = Int where -farthest <= it <= farthest
type Turn = Int where -180 <= it <= 180

// From tick `arrival`, the player heads for its pose. From `swing_start` until `swing_end`, it gets
// the same push in each tick. The ticks count from the mover's start, and the offsets from
// `origin`.
pub type Mover {
  pub readonly rod: Size,
  pub readonly origin: Player,
  pub readonly arrival: Ticks = 0,
  pose_offset: Offset = 0,
  pose_turn: Turn = 0,
  swing_start: Ticks = 0,
  swing_end: Ticks = 0,
  push: Push = Push {},
  lowest: Offset = 0,  // the ends of the slot
  highest: Offset = 0,
  pub readonly settles: Ticks = 0,  // It's still from this tick on.
}

pub fn Mover.still(rod: Size, origin: Player) -> Mover { Mover { rod, origin } }

// The hand gets to the rod after `arrival` ticks, and has until `deadline` to bring it to the pose.
pub inline fn Mover.heading_for(
  rod: Size,
  origin: Player,
  pose: Pose,
  arrival: Int,
  deadline: Int,
) -> Mover {
  start = within_lifetime(arrival)
  ticks = max(within_lifetime(deadline) - start, 0)
  offset = (pose.position - origin.position).clamp(-max_slide * ticks, max_slide * ticks)
  turn = geometry.turn_between(origin.angle, pose.angle).clamp(-max_spin * ticks, max_spin * ticks)
  needed = max(offset.abs().ceil_div(max_slide), turn.abs().ceil_div(max_spin))
  Mover {
    rod,
    origin,
    arrival: start,
    pose_offset: offset,
    pose_turn: turn,
    lowest: min(offset, 0),
    highest: max(offset, 0),
    settles: if needed == 0 { 0 } else { start + needed },
  }
}

// Adds a swing, of less than half a turn unless that's all that the mover does.
pub inline fn Mover.swing(edit self, slot: Slot, push: Push, start: Int, end: Int) {
  @swing_start = max(within_lifetime(start), @arrival)
  @swing_end = max(within_lifetime(end), @swing_start)
  @push = push
  @lowest = max(-@origin.position, -farthest)
  @highest = min(slot.last_position() - @origin.position, farthest)
  @settles = @swing_end
}

inline fn within_lifetime(ticks: Int) -> Ticks { ticks.clamp(0, lifetime) }

type LaneTicks = i32 where 0 <= it <= lifetime + lanes

// How far the player has slid and turned after this many ticks. It's in i32s to fill a vector.
inline fn Mover.progress(self, ticks: LaneTicks) -> (i32, i32) {
  heading = max(ticks - i32(@arrival), 0)
  swinging = max(min(ticks, i32(@swing_end)) - i32(@swing_start), 0)
  to_pose = min(max(i32(@pose_offset), -max_slide * heading), max_slide * heading)
  turn = min(max(i32(@pose_turn), -max_spin * heading), max_spin * heading)
  offset = min(max(to_pose + i32(@push.slide) * swinging, i32(@lowest)), i32(@highest))
  (offset, turn + i32(@push.spin) * swinging)
}

// Returns the player standing where it is after this many ticks.
pub inline fn Mover.after(self, ticks: Ticks) -> Player {
  (offset, turn) = @progress(i32(ticks))
  Player { position: @origin.position + offset, angle: geometry.turned(@origin.angle, turn) }
}

// Returns the player as this tick leaves it, with its motion in the tick.
pub inline fn Mover.during(self, tick: Ticks) -> Player {
  (last_offset, last_turn) = @progress(i32(tick))
  (offset, turn) = @progress(i32(tick) + 1)
  Player {
    position: @origin.position + offset,
    angle: geometry.turned(@origin.angle, turn),
    motion: Push { slide: offset - last_offset, spin: turn - last_turn },
  }
}

// A point as two 16-bit numbers, so that one gather fetches both. Places are in 64ths of a
// millimetre.
pub type Packed = u32
const place_step = mm / 64

pub fn packed_track(slot: Slot) -> List<Packed> {
  slot.track.map(point => u32(point.x / place_step) | (u32(point.y / place_step) << 16))
}

// These run from a turn below 0 to a turn above 360.
const packed_directions: List<Packed> = List.filled_by(3 * 360, degrees => {
  way = geometry.direction(degrees % 360)
  u32(way.x + unit) | (u32(way.y + unit) << 16)
})

inline fn low_half(pair: Packed) -> F32 { F32(i32(pair & 0xffff)) }
inline fn high_half(pair: Packed) -> F32 { F32(i32(pair >> 16)) }

// Returns the ticks of the path in which the player might touch the puck. The path begins at `now`.
pub inline fn Mover.near_path(self, track: [Packed], stick: Int, now: Ticks, ahead: Path) -> Lanes {
  simd.enable_gathers()
  stretch = track[@origin.position + @lowest..=@origin.position + @highest]
  var position = [i32(0); lanes], angle = [i32(0); lanes]
  var slid = [F32(0); lanes], spun = [F32(0); lanes]
  for k in 0..lanes {
    (last_offset, last_turn) = @progress(i32(now) + i32(k))
    (offset, turn) = @progress(i32(now) + i32(k) + 1)

    // The substeps cover the last three quarters of the move. This is the middle of that, and how
    // far they are from it.
    (slide, spin) = (offset - last_offset, turn - last_turn)
    position[k] = offset - ((3 * slide + 4) >> 3) - i32(@lowest)
    angle[k] = i32(@origin.angle) + 360 + turn - ((3 * spin + 4) >> 3)
    slid[k] = F32((3 * slide.abs() + 4) >> 3)
    spun[k] = F32((3 * spin.abs() + 4) >> 3)
  }

  var places = [Packed(0); lanes], ways = [Packed(0); lanes]
  for k in 0..lanes { places[k] = stretch[Int(position[k])] }
  for k in 0..lanes { ways[k] = packed_directions[Int(angle[k])] }

  length = F32(stick)
  masks.bitmask_x16(k => {
    x = low_half(places[k]).mul_add(F32(-place_step), ahead.x[k])
    y = high_half(places[k]).mul_add(F32(-place_step), ahead.y[k])
    cos = low_half(ways[k]).mul_add(1.0 / F32(unit), -1.0)
    sin = high_half(ways[k]).mul_add(1.0 / F32(unit), -1.0)

    // Neighbouring points of a track can be a little over a millimetre apart.
    margin = slid[k].mul_add(F32(mm + 3), ahead.margin[k])
    arc = spun[k] * least(x.abs() + y.abs(), length)
    path.is_near_player(x, y, cos, sin, length, margin, arc.mul_add(radians_per_degree, margin))
  })
}

const radians_per_degree = F32(0.0175)
