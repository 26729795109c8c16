// Proposes strokes that might meet the puck. The planner finds out whether they do.
import random
import ./geometry { Point, mm }
import ./jobs { Job, Plan, Stroke }
import ./layout { Rod }
import ./reach { Mask }
import ./skill { Power }
import ./slot { Player, Pose, Push }
import ./trial { Start }

// The degrees that a stick swings before it gets to the puck, and in all.
const backswing = 55
const full_swing = 120

// In degrees a tick.
const softest_swing = 4

// The puck's path if the machine stands still, with a point for the start of each tick.
pub data Forecast {
  path: [Point; trial.horizon] = [geometry.zero; trial.horizon],
  size: Size = 0,
  ends_at_rest: Bool = false,
}

pub fn Forecast.add(edit self, point: Point) {
  if @size == trial.horizon { return }
  @path[@size] = point
  @size += 1
}

// Picks a point of the forecast, and a stick that reaches it. Returns a plan to hit the puck there,
// if a hand can have that stick ready in time.
pub fn propose(
  base: Plan,
  start: Start,
  players: [Player],
  forecast: Forecast,
  rods: [Rod],
  masks: [Mask],
  power: Power,
  edit rng: random.Rng,
) -> Plan? {
  moment = rng.below(forecast.size)
  target = forecast.path[moment]
  rod = try reaching_rod(masks, target, rng.below(rods.size))
  position = try stance(rods[rod], target, edit rng)

  // A swing at full power is tried more often than any one softer swing.
  speed = min(rng.between(softest_swing, power + power / 4), power)
  spin = if rng.below(2) == 0 { speed } else { -speed }
  bearing = target.minus(rods[rod].slot.track[position]).bearing()
  pose = Pose { position, angle: geometry.turned(bearing, -backswing * spin.sign()) }

  hand = Int(start.hands.ticks_to_reach(1, rod) < start.hands.ticks_to_reach(0, rod))
  ready = start.hands.ticks_to_reach(hand, rod) + players[rod].ticks_to(pose)
  on_time = moment - backswing * 2 / 3 / spin.abs()
  is_waiting = forecast.ends_at_rest and target.is_within(4 * mm, forecast.path[forecast.size - 1])
  if ready > (if is_waiting { trial.horizon } else { on_time }) { return none }

  begin = start.tick + max(ready, on_time)
  slide = if rng.below(2) == 0 { 0 } else { rng.between(-power / 2, power / 2) }
  end = begin + full_swing.ceil_div(spin.abs())
  base.with_stroke(
    Job { rod, pose },
    Stroke { hand, start: begin, end, push: Push { slide, spin } },
  )
}

// Searches round from `first`, so that where sticks share some ice, each of them gets tried.
fn reaching_rod(masks: [Mask], target: Point, first: Size) -> Size? {
  for offset in 0..masks.size {
    rod = (first + offset) % masks.size
    if masks[rod].has(target) { return rod }
  }

  none
}

// Picks somewhere in the slot to hit the target from. Each place sends the puck a different way.
fn stance(rod: Rod, target: Point, edit rng: random.Rng) -> Size? {
  nearest = rod.slot.nearest(target)
  spread = rod.reach() / mm
  position = rng.between(max(nearest - spread, 0), min(nearest + spread, rod.slot.last_position()))
  if rod.slot.track[position].is_within(rod.reach(), target) { position } else { none }
}
