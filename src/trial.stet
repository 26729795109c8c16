// The machine's imagination: a copy of the table, on which it tries a plan and rates the result.
import ./geometry { Point, mm }
import ./hands { Hands, Intent }
import ./jobs { Plan }
import ./layout { Layout }
import ./puck { Outcome, Puck, RodId }
import ./reach { Mask }
import ./rink { Side }
import ./scene { Scene, has_worked_at_most }

// The machine looks for chances to hit the puck up to this many ticks ahead.
pub const horizon = 100

// A trial follows the puck until it stops, which nearly always takes fewer ticks than this.
const longest_slide = 200

// A rating is in points. Moving the puck a millimetre toward the home net is worth about one.
const goal_points = 3000
const scoring_spot_points = 400
const possession_points = 200
const pass_points = 200
const miss_cost = 2 * goal_points
const dead_puck_cost = 800
const idleness_cost = 400
const waiting_cost = 4   // for each tick before the stroke
const exposure_cost = 4  // for each tick that a home player could cut the puck off

// The best place to have the puck, a little way in front of the home net.
const scoring_spot = Side.home.net().plus(geometry.millimetres(120, 0))

// A stick can barely play a puck at the very edge of its reach, so the machine doesn't leave it
// there.
const edge = 10 * mm

pub data Masks {
  sticks: List<Mask>,     // what each of the machine's sticks can touch
  machine: Mask,          // what any of them can
  receivers: List<Mask>,  // where each can take a pass
  playable: Mask,         // where any can
  home: Mask,
  goalie: Size,
}

pub fn Masks.new(layout: Layout) -> Masks {
  sticks = layout.machine.map(rod => reach.of_rod(rod))
  receivers = layout.machine.map(rod => reach.of_rod(rod, edge))
  Masks {
    machine: reach.union(sticks),
    sticks,
    playable: reach.union(receivers),
    receivers,
    home: reach.of_team(layout.home),
    goalie: jobs.estimated_goalie(layout.machine),
  }
}

// The table as it stands when a trial begins. The scene has the players.
pub data Start { tick: Int, puck: Puck, hands: Hands }

// How good a trial's end looks, what its stroke turned out to be, and where it left the puck.
pub data Rating { points: Int, intent: Intent? = none, puck: Point }

pub type Trial {
  pub readonly plan: Plan,
  start: Int = 0,
  stroke_end: Int = 0,
  rests_from: Int = 0,  // From this tick on, the trial is over if the puck is stopped.
  awaits_stroke: Bool = false,
}

pub fn Trial.new(plan: Plan) -> Trial { Trial { plan } }

pub inline fn Trial.begin(edit scene: Scene, layout: Layout, plan: Plan, pair: Hands) -> Trial {
  stroke_end = plan.stroke?.end else scene.tick
  rests_from = max(scene.follow(layout, plan, pair), stroke_end)
  Trial { plan, start: scene.tick, stroke_end, rests_from, awaits_stroke: plan.stroke is not none }
}

// The tick at which the trial ends, unless the stroke meets the puck first.
pub fn Trial.deadline(self) -> Int {
  @stroke_end + if @awaits_stroke { 0 } else { longest_slide }
}

// Runs the trial up to tick `until`. Returns the rating if it ends by then.
pub fn Trial.advance(
  edit self,
  edit scene: Scene,
  layout: Layout,
  masks: Masks,
  until: Int,
) -> Rating? {
  require scene.tick <= until
  claim old scene.tick <= scene.tick <= until
  claim if result is none { scene.tick == until } else { old scene.tick < scene.tick }
  claim has_worked_at_most(scene.tick - old scene.tick)

  while scene.tick < until {
    outcome = scene.run(layout, min(until, @deadline()), @rests_from)
    if @judge(scene, outcome, masks) is some(rating) { return rating }
  }

  none
}

// Returns the rating if the tick that was just run is the trial's last.
inline fn Trial.judge(edit self, scene: Scene, outcome: Outcome, masks: Masks) -> Rating? {
  puck = scene.puck().at
  if outcome.scorer == :home { return Rating { points: -@goal_worth(scene), puck } }

  // Bumping the puck while getting ready doesn't count as the stroke, even if it goes in.
  if @awaits_stroke and @plan.stroke is some(stroke) {
    has_struck = scene.tick > stroke.start
      and outcome.touched_by == RodId { side: :machine, index: @plan.jobs[stroke.hand].rod }
    @awaits_stroke = not has_struck
    if not has_struck and (scene.tick >= @stroke_end or outcome.scorer is not none) {
      return Rating { points: -miss_cost, puck }
    }
  }

  if outcome.scorer == :machine {
    return Rating { points: @goal_worth(scene), intent: :shot, puck }
  }

  if not scene.is_at_rest(@rests_from) and scene.tick < @stroke_end + longest_slide { return none }
  pass: Intent? = @receiver(scene.puck(), masks).map(rod => Intent.pass(rod))
  points = @position_points(scene, masks) + if pass is none { 0 } else { pass_points }
  Rating { points, intent: pass, puck }
}

// A stroke is a pass if the puck stops out of the striker's reach and in a teammate's.
// Leaving it by the machine's own net earns nothing.
fn Trial.receiver(self, puck: Puck, masks: Masks) -> Size? {
  striker = try @plan.striker()
  if not puck.is_stopped() or masks.sticks[striker].has(puck.at) { return none }
  for rod, mask in masks.receivers {
    if rod != masks.goalie and mask.has(puck.at) { return rod }
  }

  none
}

// It's better to score early and to concede late, since less can go wrong and more can go right.
fn Trial.goal_worth(self, scene: Scene) -> Int {
  goal_points - waiting_cost * (scene.tick - @start + scene.exposed_ticks())
}

fn Trial.position_points(self, scene: Scene, masks: Masks) -> Int {
  puck = scene.puck()
  (is_ours, is_theirs) = (masks.playable.has(puck.at), masks.home.has(puck.at))

  // A face-off might suit the machine, but it's no fun to play someone who kills the puck.
  if puck.is_stopped() and not is_ours and not is_theirs { return -dead_puck_cost }

  distance = puck.at.minus(scoring_spot).length() / mm
  possession = Int(is_ours) - Int(is_theirs)
  wait = @plan.stroke.map(stroke => waiting_cost * (stroke.start - @start)) else idleness_cost
  scoring_spot_points
    - distance
    + possession_points * possession
    - exposure_cost * scene.exposed_ticks()
    - wait
}
