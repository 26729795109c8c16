// How the puck slides and bounces. The game and the machine's planner both run this.
import ./geometry { Point, mm, unit, zero }
import ./glide { max_speed, substeps }
import ./layout { Layout, Positions, Rod, blade_radius }
import ./path
import ./rink { Overlap, Side }
import ./slot { Player }

pub const ticks_per_second = 100

// However hard it's pushed, the puck moves no further than this in a substep.
const max_substep = 9 * mm

// The blade of a stick that's longer than this can move further than that, so it may sweep the puck
// further too. That's still less than the puck's radius, so that it can't be swept through a post.
const long_stick = 100 * mm
const max_sweep = rink.puck_radius - mm / 16

// These are the percentages of its speed that the puck keeps in a head-on bounce.
const board_bounce = 70
const player_bounce = 45

// This is a little more than rounding can lose when the puck is moved out of an obstacle.
const clearance = 4

// The velocity is how far it moves in a substep.
pub data Puck { at: Point, velocity: Point = zero }

// A quarter of a tick: where the puck began it, how many more the tick has, and whether a long
// stick has touched the puck in it.
pub data Substep { from: Point, left: Int, is_swept: Bool = false }

pub data RodId { side: Side, index: Size }

// What happened to the puck in a tick. If several players touched it, this has the last.
pub data Outcome { scorer: Side? = none, touched_by: RodId? = none }

pub fn Puck.is_stopped(self) -> Bool { @velocity == zero }

// Runs one tick, in which the players have just moved to these positions.
pub fn Puck.advance(edit self, layout: Layout, positions: Positions) -> Outcome {
  // The puck only leaves the ice by going into a goal.
  claim if rink.has_room_for_puck(old @at) and result.scorer is none { rink.has_room_for_puck(@at) }

  // A side scores exactly when the tick ends with the puck in the other's net.
  claim if rink.is_on_ice(old @at) {
    (result.scorer is not none or rink.is_on_ice(@at))
      and every side: Side { (result.scorer == side) == rink.is_in_goal(side, @at) }
  }

  // And it got there over the goal line, in one substep from the ice in front.
  claim if rink.is_on_ice(old @at) and result.scorer is some(side) {
    any Puck.meet_rink(_, substep) returned _ {
      rink.is_on_ice(substep.from) and rink.crosses_goal_line(side, substep.from, @at)
    }
  }

  @velocity = glide.slowed(@velocity)

  // Until the puck is disturbed, only the players who are near its path need a look.
  var home = near_path(layout.home, positions.home, self)
  var machine = near_path(layout.machine, positions.machine, self)

  // With nothing nearby, a whole tick is one addition.
  end = @at.plus(@velocity.scaled(substeps, 1))
  if home.is_empty()
      and machine.is_empty()
      and rink.is_open_ice(@at, rink.puck_radius)
      and rink.is_open_ice(end, rink.puck_radius) {
    @at = end
    return Outcome {}
  }

  var outcome = Outcome {}
  for left in reverse 0..substeps {
    invariant if rink.is_on_ice(old @at) { rink.is_on_ice(@at) }

    var substep = Substep { from: @at, left }
    free = Puck { at: @at.plus(@velocity), velocity: @velocity }
    self = free
    if @meet_team(layout.home, positions.home, home, edit substep) is some(index) {
      outcome.touched_by = RodId { side: :home, index }
    }

    if self != free { machine = everyone(layout.machine) }
    if @meet_team(layout.machine, positions.machine, machine, edit substep) is some(index) {
      outcome.touched_by = RodId { side: :machine, index }
    }

    if self != free or not rink.has_room_for_puck(@at) {
      outcome.scorer = @meet_rink(substep)
      if outcome.scorer is not none { break }
      (home, machine) = (everyone(layout.home), everyone(layout.machine))
    }
  }

  outcome
}

// Whether the player's stick might touch a puck that's within `margin` of a point in this tick.
pub inline fn is_near(rod: Rod, player: Player, point: Point, margin: Int) -> Bool {
  gap = point.minus(rod.slot.track[player.position])
  max(gap.x.abs(), gap.y.abs()) <= rod.reach() + (slot.max_slide + 1) * mm + margin
}

// The rods from `first` up to `end`.
data Rods { first: Size, end: Size }

inline fn Rods.is_empty(self) -> Bool { @first >= @end }
inline fn everyone(rods: [Rod]) -> Rods { Rods { first: 0, end: rods.size } }

// Returns a run of rods that has all those that might touch the puck if it slides freely for a
// tick.
inline fn near_path(rods: [Rod], players: [Player], puck: Puck) -> Rods {
  // The substeps end from one to four velocities away.
  middle = puck.at.plus(puck.velocity.scaled(5, 2))
  margin = 3 * (puck.velocity.x.abs() + puck.velocity.y.abs()) / 2 + 2
  var near = Rods { first: rods.size, end: 0 }
  for index, rod in rods {
    if is_near(rod, players[index], middle, margin)
        and may_touch(rod, players[index], middle, margin) {
      near = Rods { first: min(near.first, index), end: index + 1 }
    }
  }

  near
}

// A closer look than `is_near`, which allows for where the stick points.
fn may_touch(rod: Rod, player: Player, point: Point, margin: Int) -> Bool {
  offset = point.minus(rod.slot.track[player.position])
  stick = geometry.direction(player.angle)
  slid = F32(margin + player.motion.slide.abs() * mm)
  swung = F32(player.motion.spin.abs() * rod.stick) * (0.75 * path.radians_per_degree)
  (cos, sin) = (F32(stick.x) / F32(unit), F32(stick.y) / F32(unit))
  path.is_near_player(F32(offset.x), F32(offset.y), cos, sin, F32(rod.stick), slid, slid + swung)
}

// Returns the last of these players to hit the puck. Once one has moved it, all the later ones
// count.
inline fn Puck.meet_team(
  edit self,
  rods: [Rod],
  players: [Player],
  near: Rods,
  edit substep: Substep,
) -> Size? {
  var last: Size? = none, index = near.first, end = near.end
  while index < end {
    if is_near(rods[index], players[index], @at, 0) {
      meeting = @meet_player(rods[index], players[index], edit substep)
      if meeting is :hit { last = index }
      if meeting is not :missed { end = rods.size }
    }

    index += 1
  }

  last
}

// A puck is only nudged if it was already moving away.
pub type Meeting = missed | nudged | hit

// Runs the player's body and stick into the puck.
pub fn Puck.meet_player(edit self, rod: Rod, player: Player, edit substep: Substep) -> Meeting {
  claim substep.from == old substep.from

  motion = player.motion
  track = rod.slot.track[..]
  Bearings { offset, stick, along, from_blade } = bearings(@at, rod, player, substep.left)
  on_body = overlap(offset, rink.body_radius, stick)
  var contact = on_body else overlap(from_blade, blade_radius, stick) else return :missed
  if on_body is none {
    substep.is_swept |= rod.stick > long_stick
    came_from = bearings(substep.from, rod, player, substep.left + 1).from_blade
    contact = deep_overlap(came_from, from_blade) else contact
  }

  var surface = track[player.position].minus(track[player.position - motion.slide])
  if on_body is none {
    // A degree is 71/4068 of a radian.
    surface = surface.plus(stick.quarter_turn().scaled(along * motion.spin * 71, 4068 * unit))
  }

  if @bounce(contact, surface.scaled(1, substeps), player_bounce) { :hit } else { :nudged }
}

// Where a point is from a player's middle, which way the stick points, how far along that the point
// is, and where it is from there.
data Bearings { offset: Point, stick: Point, along: Int, from_blade: Point }

// This is for when the player has this many substeps of its move still to make.
inline fn bearings(at: Point, rod: Rod, player: Player, left: Int) -> Bearings {
  offset = at.minus(rod.slot.track[player.position - player.motion.slide * left / substeps])
  stick = geometry.direction(geometry.turned(player.angle, -player.motion.spin * left / substeps))
  along = (offset.dot(stick) / unit).clamp(0, rod.stick)
  Bearings { offset, stick, along, from_blade: offset.minus(stick.scaled(along, unit)) }
}

// In one substep, a blade can get to the puck's middle or past it, if it's long or the puck has
// just glanced off the body. The nearest way out may then be on the far side, so the puck goes back
// the way that it came.
inline fn deep_overlap(came_from: Point, from_blade: Point) -> Overlap? {
  // Nearly every touch is plainly shallow, and needs no square root. This length is never too
  // short.
  rough_length = came_from.x.abs() + came_from.y.abs()
  if from_blade.dot(came_from) >= (blade_radius + clearance) * rough_length { return none }

  outward = came_from.scaled(unit, came_from.length())
  distance = from_blade.dot(outward) / unit
  if distance >= blade_radius { return none }
  Overlap { depth: blade_radius + rink.puck_radius - distance, outward }
}

// `gap` leads from the middle of a round obstacle to the middle of the puck.
inline fn overlap(gap: Point, radius: Int, stick: Point) -> Overlap? {
  limit = radius + rink.puck_radius
  if not gap.is_within(limit, zero) { return none }
  distance = gap.length()
  outward = if distance == 0 { stick.quarter_turn() } else { gap.scaled(unit, distance) }
  Overlap { depth: limit - distance, outward }
}

// Ends a substep, and returns who scored.
pub fn Puck.meet_rink(edit self, substep: Substep) -> Side? {
  claim result is not none or @at == substep.from or rink.has_room_for_puck(@at)
  claim result is not none or @at == substep.from or rink.is_on_ice(@at)

  // A goal is the puck's middle crossing the line from the front, and every such move is one.
  claim if result is some(side) {
    rink.crosses_goal_line(side, substep.from, @at) and rink.is_in_goal(side, @at)
  }

  claim every side: Side {
    if (old @at).is_within(max_substep, substep.from)
        and rink.crosses_goal_line(side, substep.from, old @at) {
      result == side
    }
  }

  from = substep.from
  @velocity = @velocity.at_most(max_speed)
  @at = from.plus(@at.minus(from).at_most(if substep.is_swept { max_sweep } else { max_substep }))
  if rink.scorer(from, @at) is some(side) { return side }
  if rink.puck_overlap(@at) is some(contact) { _ = @bounce(contact, zero, board_bounce) }

  // If it's been squeezed into something, it stays where it was, and the stick rides over it.
  if not rink.has_room_for_puck(@at) { self = Puck { at: from } }
  none
}

// Moves the puck out of an obstacle whose surface has this velocity. Returns whether they collided,
// which they don't if they were already moving apart.
fn Puck.bounce(edit self, contact: Overlap, surface: Point, percent: Int) -> Bool {
  @at = @at.plus(contact.outward.scaled(contact.depth + clearance, unit))
  closing = surface.minus(@velocity).dot(contact.outward) / unit
  if closing <= 0 { return false }
  @velocity = @velocity.plus(contact.outward.scaled(closing * (100 + percent), 100 * unit))
  true
}
