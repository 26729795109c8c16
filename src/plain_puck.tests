// The puck's physics with no short cuts, which the tests compare the fast code with. It takes every
// substep, and tries the puck against every player.
import ./geometry { Point, mm, unit, zero }
import ./layout { Layout, Positions, Rod, blade_radius }
import ./puck { Outcome, Puck, RodId }
import ./rink { Overlap, Side }
import ./slot { Player }

const substeps = 4
const max_speed = 6 * mm
const max_substep = 9 * mm
const max_sweep = 12 * mm - 64
const long_stick = 100 * mm
const friction = 23
const board_bounce = 70
const player_bounce = 45
const clearance = 4

pub fn advance(edit puck: Puck, rods: Layout, positions: Positions) -> Outcome {
  slow_down(edit puck)
  var outcome = Outcome {}
  for substeps_left in reverse 0..substeps {
    from = puck.at
    var limit = max_substep
    puck.at = puck.at.plus(puck.velocity)
    for side in Side.all {
      for index, rod in rods.team(side) {
        player = if side is :home { positions.home[index] } else { positions.machine[index] }
        if meet_player(edit puck, rod, player, substeps_left, from, edit limit) {
          outcome.touched_by = RodId { side, index }
        }
      }
    }

    outcome.scorer = meet_rink(edit puck, from, limit)
    if outcome.scorer is not none { break }
  }

  outcome
}

pub fn slow_down(edit puck: Puck) {
  speed = puck.velocity.length()
  puck.velocity = if speed <= friction {
    zero
  } else {
    puck.velocity.scaled(speed - friction, speed)
  }
}

// Returns whether the player's body or stick hit the puck, which began the substep at `from`.
fn meet_player(
  edit puck: Puck,
  rod: Rod,
  player: Player,
  substeps_left: Int,
  from: Point,
  edit limit: Int,
) -> Bool {
  motion = player.motion
  track = rod.slot.track[..]
  offset = puck.at.minus(track[player.position - motion.slide * substeps_left / substeps])
  stick = geometry.direction(geometry.turned(player.angle, -motion.spin * substeps_left / substeps))

  along = (offset.dot(stick) / unit).clamp(0, rod.stick)
  from_blade = offset.minus(stick.scaled(along, unit))
  on_body = overlap(offset, rink.body_radius, stick)
  var contact = on_body else overlap(from_blade, blade_radius, stick) else return false

  // A long stick may sweep the puck further. If any blade is at the puck's middle or past it, the
  // puck goes back the way that it came.
  if on_body is none {
    if rod.stick > long_stick { limit = max_sweep }
    earlier = substeps_left + 1
    old_offset = from.minus(track[player.position - motion.slide * earlier / substeps])
    old_stick = geometry.direction(geometry.turned(player.angle, -motion.spin * earlier / substeps))
    old_along = (old_offset.dot(old_stick) / unit).clamp(0, rod.stick)
    way_back = old_offset.minus(old_stick.scaled(old_along, unit))
    if way_back != zero {
      outward = way_back.scaled(unit, way_back.length())
      depth = blade_radius + rink.puck_radius - from_blade.dot(outward) / unit
      if depth > rink.puck_radius { contact = Overlap { depth, outward } }
    }
  }

  var surface = track[player.position].minus(track[player.position - motion.slide])
  if on_body is none {
    // A degree is 71/4068 of a radian.
    surface = surface.plus(stick.quarter_turn().scaled(along * motion.spin * 71, 4068 * unit))
  }

  bounce(edit puck, contact, surface.scaled(1, substeps), player_bounce)
}

// `gap` leads from the middle of a round obstacle to the middle of the puck.
fn overlap(gap: Point, radius: Int, stick: Point) -> Overlap? {
  limit = radius + rink.puck_radius
  if not gap.is_within(limit, zero) { return none }
  distance = gap.length()
  outward = if distance == 0 { stick.quarter_turn() } else { gap.scaled(unit, distance) }
  Overlap { depth: limit - distance, outward }
}

// Ends a substep that began at `from`, and returns who scored.
fn meet_rink(edit puck: Puck, from: Point, limit: Int) -> Side? {
  puck.velocity = puck.velocity.at_most(max_speed)
  puck.at = from.plus(puck.at.minus(from).at_most(limit))
  if rink.scorer(from, puck.at) is some(side) { return side }
  if rink.puck_overlap(puck.at) is some(contact) {
    _ = bounce(edit puck, contact, zero, board_bounce)
  }

  // If it's been squeezed into something, it stays where it was, and the stick rides over it.
  if not rink.has_room_for_puck(puck.at) { puck = Puck { at: from } }
  none
}

// Moves the puck out of an obstacle whose surface has this velocity. Returns whether they collided,
// which they don't if they were already moving apart.
fn bounce(edit puck: Puck, contact: Overlap, surface: Point, percent: Int) -> Bool {
  puck.at = puck.at.plus(contact.outward.scaled(contact.depth + clearance, unit))
  closing = surface.minus(puck.velocity).dot(contact.outward) / unit
  if closing <= 0 { return false }
  puck.velocity = puck.velocity.plus(contact.outward.scaled(closing * (100 + percent), 100 * unit))
  true
}
