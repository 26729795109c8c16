// The machine's imagination: a copy of the table, on which it tries a plan and rates the result.
import ./geometry { Point, mm }
import ./hands { Action, Hands, Intent }
import ./jobs { Plan }
import ./layout { Layout, Lineup, Rod }
import ./puck { Outcome, Puck, RodId }
import ./reach { Mask }
import ./rink { Side }
import ./scene { Scene }

// The machine looks for chances to hit the puck up to this many ticks ahead.
pub const horizon = 100

// A trial follows the puck until it stops, which nearly always takes fewer ticks than this.
const longest_slide = 200

// A rating is in points. Moving the puck a millimetre toward the home net is worth about one.
const goal_points = 3000
const scoring_spot_points = 400
const possession_points = 200
const pass_points = 200
const miss_cost = 2 * goal_points
const dead_puck_cost = 800
const idleness_cost = 400
const waiting_cost = 4   // for each tick before the stroke
const exposure_cost = 4  // for each tick that a home player could cut the puck off

// The best place to have the puck, a little way in front of the home net.
const scoring_spot = Side.home.net().plus(geometry.millimetres(120, 0))

// A stick can barely play a puck at the very edge of its reach, so the machine doesn't leave it
// there.
const edge = 10 * mm

pub data Masks {
  sticks: List<Mask>,     // what each of the machine's sticks can touch
  machine: Mask,          // what any of them can
  receivers: List<Mask>,  // where each can take a pass
  playable: Mask,         // where any can
  home: Mask,
  goalie: Size,
}

pub fn Masks.new(layout: Layout) -> Masks {
  Masks {
    sticks: layout.machine.map(rod => reach.of_rod(rod)),
    machine: reach.of_team(layout.machine),
    receivers: layout.machine.map(rod => reach.of_rod(rod, edge)),
    playable: reach.of_team(layout.machine, edge),
    home: reach.of_team(layout.home),
    goalie: jobs.goalie(layout.machine),
  }
}

// The table as it stands when a trial begins.
pub data Start { tick: Int, puck: Puck, lineup: Lineup, hands: Hands }

// A plan, how good it looks, and where it leaves the puck.
pub data Rated { plan: Plan, points: Int, puck: Point }

pub data Trial {
  plan: Plan,
  start: Int,
  hands: Hands,
  has_struck: Bool = false,
  exposed_ticks: Int = 0,
}

// Runs one tick of the trial, and returns the rating if that's the end of it.
pub fn Trial.advance(edit self, edit scene: Scene, layout: Layout, masks: Masks) -> Rated? {
  outcome = scene.run_action(layout, @plan.action(scene.tick, edit @hands, scene.lineup.machine))
  puck = scene.puck.at
  if masks.home.has(puck) { @exposed_ticks += 1 }
  if outcome.scorer == :home {
    return @rated(-@goal_worth(scene.tick), none, layout.machine, puck)
  }

  // Bumping the puck while getting ready doesn't count as the stroke, even if it goes in.
  stroke_end = @plan.stroke?.end else @start
  if @plan.stroke is some(stroke) and not @has_struck {
    @has_struck = scene.tick > stroke.start
      and outcome.touched_by == RodId { side: :machine, index: @plan.jobs[stroke.hand].rod }
    if not @has_struck and (scene.tick >= stroke_end or outcome.scorer is not none) {
      return @rated(-miss_cost, none, layout.machine, puck)
    }
  }

  if outcome.scorer == :machine {
    return @rated(@goal_worth(scene.tick), :shot, layout.machine, puck)
  }

  if scene.tick < stroke_end { return none }
  is_over = scene.puck.is_stopped() and @plan.is_in_position(scene.lineup.machine)
  if not is_over and scene.tick < stroke_end + longest_slide { return none }
  pass: Intent? = @receiver(scene.puck, masks).map(rod => Intent.pass(rod))
  points = @position_points(scene.puck, masks) + if pass is none { 0 } else { pass_points }
  @rated(points, pass, layout.machine, puck)
}

fn Trial.rated(self, points: Int, intent: Intent?, rods: [Rod], puck: Point) -> Rated {
  Rated { plan: @plan.with_intent(intent, rods, puck), points, puck }
}

// A stroke is a pass if the puck stops out of the striker's reach and in a teammate's.
// Leaving it by the machine's own net earns nothing.
fn Trial.receiver(self, puck: Puck, masks: Masks) -> Size? {
  striker = try @plan.striker()
  if not puck.is_stopped() or masks.sticks[striker].has(puck.at) { return none }
  for rod, mask in masks.receivers {
    if rod != masks.goalie and mask.has(puck.at) { return rod }
  }

  none
}

// It's better to score early and to concede late, since less can go wrong and more can go right.
fn Trial.goal_worth(self, tick: Int) -> Int {
  goal_points - waiting_cost * (tick - @start + @exposed_ticks)
}

fn Trial.position_points(self, puck: Puck, masks: Masks) -> Int {
  (is_ours, is_theirs) = (masks.playable.has(puck.at), masks.home.has(puck.at))

  // A face-off might suit the machine, but it's no fun to play someone who kills the puck.
  if puck.is_stopped() and not is_ours and not is_theirs { return -dead_puck_cost }

  distance = puck.at.minus(scoring_spot).length() / mm
  possession = Int(is_ours) - Int(is_theirs)
  wait = @plan.stroke.map(stroke => waiting_cost * (stroke.start - @start)) else idleness_cost
  scoring_spot_points
    - distance
    + possession_points * possession
    - exposure_cost * @exposed_ticks
    - wait
}
