// Proposes strokes that might meet the puck. The planner finds out whether they do.
import random
import ./geometry { Point, mm }
import ./jobs { Job, Plan, Stroke }
import ./layout { Rod }
import ./reach { Mask }
import ./skill { Power }
import ./slot { Player, Pose, Push }
import ./trail { Trail }
import ./trial { Start }

// The degrees that a stick swings before it gets to the puck, and in all.
const backswing = 55
const full_swing = 120

// In degrees a tick.
const softest_swing = 4

// A rod, and the position in its slot that's nearest to some point.
data Approach { rod: Size = 0, position: Size = 0 }

// The sticks that reach one point of the forecast. It's worked out when a proposal first needs it.
data Chance {
  first: Approach = Approach {},  // by the first of those rods
  other: Approach = Approach {},  // by whichever other one was last asked about
  last_rod: Size = 0,
}

// Whether a stick reaches one point of the forecast, and if so, whether its Chance is worked out.
type ChanceStatus = out_of_reach | in_reach | studied

// The puck's path if the machine stands still, with a point for the start of each tick.
pub type Forecast {
  path: [Point; trial.horizon] = [geometry.zero; trial.horizon],
  size: Size = 0,
  ends_at_rest: Bool = false,
  statuses: [ChanceStatus; trial.horizon] = [:out_of_reach; trial.horizon],
  chances: [Chance; trial.horizon] = [Chance {}; trial.horizon],
}

pub fn Forecast.new() -> Forecast { Forecast {} }

// The puck began at `start`, and has left this trail. `reach` is where the machine can touch it.
pub fn Forecast.set(edit self, start: Point, trail: Trail, reach: Mask) {
  @size = min(trail.size, trial.horizon)
  @ends_at_rest = trail.marks[trail.size - 1].puck.is_stopped()
  for moment in 0..@size {
    @path[moment] = if moment == 0 { start } else { trail.marks[moment - 1].puck.at }
    @statuses[moment] = if reach.has(@path[moment]) { :in_reach } else { :out_of_reach }
  }
}

pub fn Forecast.has_chance(self) -> Bool { @statuses[..@size].has(:in_reach) }

// Makes up to this many proposals, until one is worth a trial. Returns how many it made.
pub fn Forecast.propose(
  edit self,
  most: Int,
  base: Plan,
  start: Start,
  players: [Player],
  rods: [Rod],
  masks: [Mask],
  power: Power,
  edit rng: random.Rng,
) -> (Int, Plan?) {
  require most > 0
  claim 0 < result.0 <= most and Forecast.propose_one.calls.size == result.0

  // A copy stays in registers.
  var draws = copy rng, made = 0, plan: Plan? = none
  while made < most {
    made += 1
    if @propose_one(start, players, rods, masks, power, edit draws) is some((job, stroke)) {
      plan = base.with_stroke(job, stroke)
      break
    }
  }

  rng = draws
  (made, plan)
}

// Picks a moment of the forecast, and a stick that reaches the puck then.
inline fn Forecast.propose_one(
  edit self,
  start: Start,
  players: [Player],
  rods: [Rod],
  masks: [Mask],
  power: Power,
  edit rng: random.Rng,
) -> (Job, Stroke)? {
  claim Forecast.stroke.calls.size <= 1

  (moment, first_rod) = (rng.below(@size), rng.below(rods.size))
  if @statuses[moment] is :out_of_reach { return none }
  approach = @approach(moment, rods, masks, first_rod)
  @stroke(moment, approach, start, players, rods, power, edit rng)
}

// Returns a way to hit the puck at this moment, if a hand can have the stick ready in time.
inline fn Forecast.stroke(
  self,
  moment: Size,
  approach: Approach,
  start: Start,
  players: [Player],
  rods: [Rod],
  power: Power,
  edit rng: random.Rng,
) -> (Job, Stroke)? {
  (target, rod) = (@path[moment], approach.rod)
  position = try stance(rods[rod], approach.position, target, edit rng)

  // A swing at full power is tried more often than any one softer swing.
  speed = min(rng.between(softest_swing, power + power / 4), power)
  way = 1 - 2 * rng.below(2)

  hand = Int(start.hands.ticks_to_reach(1, rod) < start.hands.ticks_to_reach(0, rod))
  arrival = start.hands.ticks_to_reach(hand, rod)
  on_time = moment - backswing * 2 / 3 / speed
  is_waiting = @ends_at_rest & target.is_within(4 * mm, @path[@size - 1])
  latest = if is_waiting { trial.horizon } else { on_time }

  // Most proposals that are too late would be so even if the stick had no turning to do.
  if arrival + (position - players[rod].position).abs().ceil_div(slot.max_slide) > latest {
    return none
  }

  bearing = target.minus(rods[rod].slot.track[position]).bearing()
  pose = Pose { position, angle: geometry.turned(bearing, -backswing * way) }
  ready = arrival + players[rod].ticks_to(pose)
  if ready > latest { return none }

  begin = start.tick + max(ready, on_time)
  slide = if rng.below(2) == 0 { 0 } else { rng.between(-power / 2, power / 2) }
  end = begin + full_swing.ceil_div(speed)
  (Job { rod, pose }, Stroke { hand, start: begin, end, push: Push { slide, spin: way * speed } })
}

// Searches round from rod `from`, so that where sticks share some ice, each of them gets tried.
inline fn Forecast.approach(
  edit self,
  moment: Size,
  rods: [Rod],
  masks: [Mask],
  from: Size,
) -> Approach {
  if @statuses[moment] is :in_reach { @study(moment, rods, masks) }
  edit chance = @chances[moment]
  if (from <= chance.first.rod) | (from > chance.last_rod) { return chance.first }

  var rod = from
  while not masks[rod].has(@path[moment]) { rod += 1 }
  if chance.other.rod != rod {
    chance.other = Approach { rod, position: rods[rod].slot.nearest(@path[moment]) }
  }

  chance.other
}

fn Forecast.study(edit self, moment: Size, rods: [Rod], masks: [Mask]) {
  target = @path[moment]
  var first_rod = masks.size, last_rod = 0
  for rod, mask in masks {
    reaches = mask.has(target)
    first_rod = min(first_rod, if reaches { rod } else { masks.size })
    last_rod = if reaches { rod } else { last_rod }
  }

  first = Approach { rod: first_rod, position: rods[first_rod].slot.nearest(target) }
  (@statuses[moment], @chances[moment]) = (:studied, Chance { first, other: first, last_rod })
}

// Picks somewhere in the slot to hit the target from. Each place sends the puck a different way.
inline fn stance(rod: Rod, nearest: Size, target: Point, edit rng: random.Rng) -> Size? {
  spread = rod.reach() / mm
  position = rng.between(max(nearest - spread, 0), min(nearest + spread, rod.slot.last_position()))
  if rod.slot.track[position].is_within(rod.reach(), target) { position } else { none }
}
