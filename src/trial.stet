// The machine's imagination: a copy of the table, on which it tries a plan and rates the result.
import ./geometry { Point, mm }
import ./hands { Action, Hands }
import ./jobs { Plan }
import ./layout { Layout, Lineup }
import ./puck { Outcome, Puck, RodId }
import ./reach { Mask }
import ./rink { Side }

// A trial follows the puck for this many ticks after its stroke, or its start if it has none.
pub const horizon = 100

// A rating is in points. Moving the puck a millimetre toward the home net is worth about one.
const goal_points = 3000
const possession_points = 200
const idleness_cost = 400
const waiting_cost = 4   // for each tick before the stroke
const exposure_cost = 4  // for each tick that a home player could cut the puck off

// The best place to have the puck, a little way in front of the home net.
const scoring_spot = Side.home.net().plus(geometry.millimetres(120, 0))

// What each of the machine's sticks can reach, and what each side can.
pub data Masks { rods: List<Mask>, machine: Mask, home: Mask }

pub fn Masks.new(layout: Layout) -> Masks {
  Masks {
    rods: layout.machine.map(rod => reach.of_rod(rod)),
    machine: reach.of_team(layout.machine),
    home: reach.of_team(layout.home),
  }
}

// The table as the machine expects it to be when a tick begins. The home players stand still.
pub data Scene { tick: Int, puck: Puck, lineup: Lineup, hands: Hands }

// This reuses the lists, so that planning doesn't allocate.
pub fn Scene.set(edit self, tick: Int, puck: Puck, lineup: Lineup, pair: Hands) {
  (@tick, @puck, @hands) = (tick, puck, pair)
  @lineup.home[..].copy_from(lineup.home)
  @lineup.machine[..].copy_from(lineup.machine)
}

// Runs a tick whose action is already settled. The hands are set to where such actions leave them.
pub fn Scene.run_action(edit self, layout: Layout, action: Action) -> Outcome {
  hands.apply(action, layout.machine, edit @lineup.machine)
  @tick += 1
  @puck.advance(layout, @lineup)
}

pub fn Scene.run_plan(edit self, layout: Layout, plan: Plan) -> Outcome {
  _ = plan.follow(@tick, layout.machine, edit @hands, edit @lineup.machine)
  @tick += 1
  @puck.advance(layout, @lineup)
}

// A plan, how good it looks, and where it leaves the puck.
pub data Rated { plan: Plan, points: Int, puck: Point }

pub data Trial { plan: Plan, start: Int, has_struck: Bool = false, exposed_ticks: Int = 0 }

// Runs one tick of the trial, and returns the rating if that's the end of it.
pub fn Trial.advance(edit self, edit scene: Scene, layout: Layout, masks: Masks) -> Rated? {
  outcome = scene.run_plan(layout, @plan)
  if outcome.touched_by is some(RodId { side: :machine, index }) and index == @plan.striker() {
    @has_struck = true
  }

  if outcome.scorer is some(side) { return @rate_goal(side, scene) }
  if masks.home.has(scene.puck.at) { @exposed_ticks += 1 }

  stroke_end = @plan.stroke?.end else @start
  if scene.tick < stroke_end { return none }
  if @plan.stroke is not none and not @has_struck {
    return Rated { plan: @plan, points: -2 * goal_points, puck: scene.puck.at }
  }

  if scene.puck.is_stopped() or scene.tick >= stroke_end + horizon {
    return @rate_position(scene.puck.at, masks)
  }

  none
}

// It's better to score early and to concede late, since less can go wrong and more can go right.
fn Trial.rate_goal(self, scorer: Side, scene: Scene) -> Rated {
  worth = goal_points - waiting_cost * (scene.tick - @start + @exposed_ticks)
  Rated {
    plan: @plan,
    points: if scorer is :machine { worth } else { -worth },
    puck: scene.puck.at,
  }
}

fn Trial.rate_position(self, puck: Point, masks: Masks) -> Rated {
  wait = if @plan.stroke is some(stroke) {
    waiting_cost * (stroke.start - @start)
  } else {
    idleness_cost
  }

  possession = Int(masks.machine.has(puck)) - Int(masks.home.has(puck))
  points = 400
    - puck.minus(scoring_spot).length() / mm
    + possession_points * possession
    - exposure_cost * @exposed_ticks
    - wait
  Rated { plan: @plan, points, puck }
}
