// The machine's search for a plan, cut into steps so that it can stop when a tick's budget is
// spent.
//
// It works in rounds of a few ticks. In each it looks at the table once, imagines it forward to the
// tick when a new plan could take effect, and tries plans from there until the round is over.
import random
import ./hands { Hands }
import ./jobs { Plan }
import ./layout { Layout, Lineup }
import ./puck { Puck }
import ./reflex { Reflex }
import ./rink
import ./skill { Budget, Power, Skill }
import ./strokes { Forecast }
import ./trial { Masks, Rated, Start, Trial }
import ./scene { Scene }

const shortest_round = 6

// A small budget makes the rounds longer, so that there's time for about this many trials in each.
const fewest_trials = 8

// After this many in a round it has seen enough, so that even a huge budget lets the game go on.
const most_proposals = 1000

// A new plan has to be this many points better, so that the hands don't dither between two.
const margin = 15

// What the machine knows as a tick begins. The hands are as they'll be after the queued actions.
pub data View { tick: Int, puck: Puck?, lineup: read Lineup, reflex: read Reflex, hands: Hands }

type Phase =
  | looking
  | catching_up(queue_end: Int)
  | forecasting(Trial)  // standing still, and noting the puck's path
  | trying_cover(Trial)
  | proposing
  | trying(Trial)
  | resting

pub type Planner {
  pub readonly budget: Budget,
  pub readonly plan: Plan,  // the one that the hands are following
  power: Power,
  best: Rated,  // the one that they'll follow from tick `due`
  base: Plan,   // the one that this round's proposals are changes to
  due: Int = 0,
  proposals: Int = 0,
  phase: Phase = :resting,
  start: Start,  // tick `due`, where each trial begins
  scene: Scene,
  forecast: Forecast = Forecast {},
  masks: Masks,
  rng: random.Rng,
}

pub fn Planner.new(layout: Layout, pair: Hands, skill: Skill, seed: Int) -> Planner {
  claim result.budget == skill.budget

  plan = jobs.covering(layout.machine, pair, rink.centre, rink.centre)
  masks = Masks(layout)
  start = Start {
    tick: 0,
    puck: Puck { at: rink.centre },
    lineup: layout.starting_lineup(),
    hands: pair,
  }

  Planner {
    budget: skill.budget,
    power: skill.power,
    plan,
    best: Rated { plan, points: 0, puck: rink.centre },
    base: plan,
    start,
    scene: Scene(layout, masks.home),
    masks,
    rng: random.stream(seed, 1),
  }
}

// Does one tick's planning, and returns how many steps it took.
pub fn Planner.think(edit self, layout: Layout, view: View) -> Int {
  claim 0 <= result <= @budget and @budget == old @budget
  claim Planner.step.calls.size == result
  claim never allocates

  takes_effect = view.tick + view.reflex.ticks
  if takes_effect >= @due {
    @plan = @best.plan
    @due = takes_effect + round_length(@budget, view.reflex.ticks)
    (@phase, @proposals) = (:looking, 0)
  }

  var steps = 0
  while steps < @budget and @phase is not :resting {
    @step(layout, view)
    steps += 1
  }

  steps
}

// Catching up takes a step for each tick of the reaction time, and of the round itself.
fn round_length(budget: Budget, reaction: Size) -> Int {
  max((reaction + fewest_trials * trial.horizon).ceil_div(max(budget - 1, 1)), shortest_round)
}

fn Planner.step(edit self, layout: Layout, view: View) {
  claim Scene.run_action.calls.size <= 1 and @budget == old @budget

  match @phase {
    :looking => @look(layout, view)
    :catching_up(queue_end) => @catch_up(layout, view, queue_end)
    :forecasting(run) => @extend_forecast(layout, run)
    :trying_cover(run) => @extend_cover(layout, run)
    :proposing => @propose(layout)
    :trying(run) => @extend_trial(layout, run)
    :resting => {}
  }
}

// This runs a tick too, so that even on a budget of one the scene keeps up with the queue.
fn Planner.look(edit self, layout: Layout, view: View) {
  puck = view.puck else return @await_face_off(layout, view.hands)
  (@scene.tick, @scene.puck, @start.hands) = (view.tick, puck, view.hands)
  @scene.line_up(layout, view.lineup)
  @catch_up(layout, view, view.tick + view.reflex.ticks)
}

fn Planner.await_face_off(edit self, layout: Layout, pair: Hands) {
  plan = jobs.covering(layout.machine, pair, rink.centre, rink.centre)
  @best = Rated { plan, points: 0, puck: rink.centre }
  @phase = :resting
}

fn Planner.catch_up(edit self, layout: Layout, view: View, queue_end: Int) {
  action = if @scene.tick < queue_end {
    view.reflex.upcoming(@scene.tick - view.tick)
  } else {
    @plan.action(@scene.tick, edit @start.hands, @scene.lineup.machine)
  }

  outcome = @scene.run_action(layout, action)
  if outcome.scorer is not none { return @await_face_off(layout, @start.hands) }
  @phase = :catching_up(queue_end)
  if @scene.tick < @due { return }

  (@start.tick, @start.puck) = (@scene.tick, @scene.puck)
  @start.lineup.machine[..].copy_from(@scene.lineup.machine)
  @base = jobs.covering(layout.machine, @start.hands, @scene.puck.at, @best.puck)
  @forecast.size = 0
  @phase = :forecasting(Trial {
    plan: @base.standing_still(@scene.lineup.machine),
    start: @due,
    hands: @start.hands,
  })
}

fn Planner.extend_forecast(edit self, layout: Layout, take run: Trial) {
  @forecast.add(@scene.puck.at)
  rated = run.advance(edit @scene, layout, @masks) else {
    @phase = :forecasting(run)
    return
  }

  @best = rated
  @forecast.ends_at_rest = @scene.puck.is_stopped()
  @phase = :trying_cover(@begin_trial(layout, @base))
}

fn Planner.extend_cover(edit self, layout: Layout, take run: Trial) {
  rated = run.advance(edit @scene, layout, @masks) else {
    @phase = :trying_cover(run)
    return
  }

  // It only stands still if covering would knock the puck somewhere worse.
  if rated.points >= @best.points - margin { @best = rated }
  if @plan.stroke is some(stroke) and stroke.end > @due {
    @phase = :trying(@begin_trial(layout, @plan))
    return
  }

  has_chance = @forecast.path[..@forecast.size].any(point => @masks.machine.has(point))
  @phase = if has_chance { :proposing } else { :resting }
}

fn Planner.propose(edit self, layout: Layout) {
  if @proposals == most_proposals {
    @phase = :resting
    return
  }

  @proposals += 1
  proposal =
    strokes.propose(@base, @start, @forecast, layout.machine, @masks.sticks, @power, edit @rng)
  if proposal is some(plan) { @phase = :trying(@begin_trial(layout, plan)) }
}

fn Planner.begin_trial(edit self, layout: Layout, plan: Plan) -> Trial {
  (@scene.tick, @scene.puck) = (@start.tick, @start.puck)
  for rod, player in @start.lineup.machine { @scene.stand(layout, rod, player) }
  Trial { plan, start: @due, hands: @start.hands }
}

fn Planner.extend_trial(edit self, layout: Layout, take run: Trial) {
  rated = run.advance(edit @scene, layout, @masks) else {
    @phase = :trying(run)
    return
  }

  if rated.points > @best.points + margin { @best = rated }
  @phase = :proposing
}
