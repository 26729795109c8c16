// The machine's search for a plan, cut into steps so that it can stop when a tick's budget is
// spent.
//
// It works in rounds of a few ticks. In each it looks at the table once, imagines it forward to the
// tick when a new plan could take effect, and tries plans from there until the round is over.
import random
import ./hands { Action, HandMove, Hands }
import ./jobs { Plan }
import ./layout { Layout, Positions }
import ./mover
import ./path { lanes }
import ./puck { Puck }
import ./reflex { Reflex }
import ./rink
import ./scene { Scene }
import ./skill { Budget, Power, Skill }
import ./slot { Push }
import ./strokes { Forecast }
import ./trial { Masks, Rating, Start, Trial }

const shortest_round = 6

// A small budget makes the rounds longer, so that there's time for about this many trials in each.
const fewest_trials = 8

// After this many in a round it has seen enough, so that even a huge budget lets the game go on.
const most_proposals = 1000

// A new plan has to be this many points better, so that the hands don't dither between two.
const margin = 15

// Catching up starts its movers afresh after this many steps, so that it never outlives them.
const longest_stint = mover.lifetime / 2

// What the machine knows as a tick begins. The hands are as they'll be after the queued actions.
pub data View {
  tick: Int,
  puck: Puck?,
  positions: read Positions,
  reflex: read Reflex,
  hands: Hands,
}

type Phase =
  | looking
  | catching_up
  | forecasting  // standing still, and noting the puck's path
  | trying_cover
  | proposing
  | trying
  | resting

// A plan, and how it went in its trial.
data Rated { plan: Plan, rating: Rating }

pub type Planner {
  pub readonly budget: Budget,
  pub readonly plan: Plan,  // the one that the hands are following
  power: Power,
  best: Rated,  // the one that they'll follow from tick `due`
  base: Plan,   // the one that this round's proposals are changes to
  due: Int = 0,
  queue_end: Int = 0,  // the first tick whose action wasn't settled when the round began
  proposals: Int = 0,
  phase: Phase = :resting,
  start: Start,  // tick `due`, where each trial begins
  scene: Scene,
  trial: Trial,
  forecast: Forecast = Forecast(),
  masks: Masks,
  rng: random.Rng,
}

pub fn Planner.new(layout: Layout, pair: Hands, skill: Skill, seed: Int) -> Planner {
  claim result.budget == skill.budget

  masks = Masks(layout)
  best = face_off_plan(layout, masks.goalie, pair)
  Planner {
    budget: skill.budget,
    power: skill.power,
    plan: best.plan,
    best,
    base: best.plan,
    start: Start { tick: 0, puck: Puck { at: rink.centre }, hands: pair },
    scene: Scene(layout, masks.home),
    trial: Trial(best.plan),
    masks,
    rng: random.stream(seed, 1),
  }
}

fn face_off_plan(layout: Layout, keeper: Size, pair: Hands) -> Rated {
  plan = jobs.covering(layout.machine, keeper, pair, rink.centre, rink.centre)
  Rated { plan, rating: Rating { points: 0, puck: rink.centre } }
}

// These steps pay for all the planning so far: one for each proposal, and one for each tick that
// was simulated. It counts the calls that do the work, and trusts no counter.
pub spec fn is_paid_for(steps: Int) -> Bool {
  scene.has_worked_at_most(steps - Forecast.propose_one.calls.size)
}

// Does one tick's planning, and returns how many steps it took.
pub fn Planner.think(edit self, layout: Layout, view: View) -> Int {
  claim 0 <= result <= @budget and @budget == old @budget
  claim is_paid_for(result)
  claim never allocates

  takes_effect = view.tick + view.reflex.ticks
  if takes_effect >= @due {
    @plan = @best.plan.with_intent(@best.rating.intent, layout.machine, @best.rating.puck)
    @due = takes_effect + round_length(@budget, view.reflex.ticks)
    (@phase, @proposals) = (:looking, 0)
  }

  var steps = 0
  while steps < @budget and @phase is not :resting {
    steps += @work(layout, view, min(@budget - steps, longest_stint))
  }

  steps
}

// Catching up takes a step for each tick of the reaction time, and of the round itself.
fn round_length(budget: Budget, reaction: Size) -> Int {
  max((reaction + fewest_trials * trial.horizon).ceil_div(max(budget - 1, 1)), shortest_round)
}

// Takes up to this many steps of the current phase, and returns how many. A step is a proposal, or
// a tick of the scene.
fn Planner.work(edit self, layout: Layout, view: View, steps: Int) -> Int {
  require steps > 0
  claim 0 < result <= steps and @budget == old @budget
  claim is_paid_for(result)

  if @phase is :proposing { return @propose(layout, steps) }
  if @phase is :looking {
    puck = view.puck else {
      @await_face_off(layout, view.hands)
      return 1
    }

    // Looking takes no step of its own, so that even on a budget of one the scene keeps up with the
    // queue.
    @scene.set(layout, view.tick, puck, view.positions)
    (@start.hands, @queue_end, @phase) = (view.hands, view.tick + view.reflex.ticks, :catching_up)
  }

  from = @scene.tick
  if @phase is :catching_up {
    return @catch_up(layout, view, min(from + steps, @due)) - from
  }

  rating = @trial.advance(edit @scene, layout, @masks, from + steps) else return steps
  taken = @scene.tick - from
  @end_trial(layout, rating)
  taken
}

fn Planner.await_face_off(edit self, layout: Layout, pair: Hands) {
  (@best, @phase) = (face_off_plan(layout, @masks.goalie, pair), :resting)
}

// Runs the scene toward tick `until`, with the queued actions and then the current plan. Returns
// the tick that it got to.
fn Planner.catch_up(edit self, layout: Layout, view: View, until: Int) -> Int {
  require @scene.tick < until
  claim old @scene.tick < result <= until and @budget == old @budget
  claim is_paid_for(result - old @scene.tick)

  from = @scene.tick
  var end = until
  if from < @queue_end {
    action = view.reflex.upcoming(from - view.tick)
    end = from + 1
    while end < min(min(until, @queue_end), from + lanes)
        and is_same_push(action, view.reflex.upcoming(end - view.tick)) {
      end += 1
    }

    @scene.repeat(layout, action, end - from)
  } else {
    _ = @scene.follow(layout, @plan, @start.hands)
  }

  var is_goal = false
  while @scene.tick < end and not is_goal {
    is_goal = @scene.run(layout, end, end).scorer is not none
  }

  @scene.halt(layout)
  if from >= @queue_end {
    @start.hands = @start.hands.after(@scene.tick - from, [@plan.jobs[0].rod, @plan.jobs[1].rod])
  }

  if is_goal {
    @await_face_off(layout, @start.hands)
  } else if @scene.tick == @due {
    (@start.tick, @start.puck) = (@due, @scene.puck())
    @base = jobs.covering(
      layout.machine,
      @masks.goalie,
      @start.hands,
      @scene.puck().at,
      @best.rating.puck,
    )
    @begin_trial(layout, :forecasting, @base.standing_still(@scene.positions.machine))
  }

  @scene.tick
}

inline fn is_same_push(one: Action, other: Action) -> Bool {
  pushing(one[0]) == pushing(other[0]) and pushing(one[1]) == pushing(other[1])
}

inline fn pushing(move: HandMove) -> (Size, Push) {
  if move.order is some(order) and order.push != Push {} {
    (order.rod, order.push)
  } else {
    (0, Push {})
  }
}

fn Planner.begin_trial(edit self, layout: Layout, phase: Phase, plan: Plan) {
  (@phase, @trial) = (phase, Trial.begin(edit @scene, layout, plan, @start.hands))
  if phase is :forecasting {
    @scene.mark_trail()
  } else {
    @scene.join_trail(layout, @trial.deadline() - @due)
  }
}

fn Planner.end_trial(edit self, layout: Layout, rating: Rating) {
  is_best = match @phase {
    :forecasting => true

    // It only stands still if covering would knock the puck somewhere worse.
    :trying_cover => rating.points >= @best.rating.points - margin
    else => rating.points > @best.rating.points + margin
  }

  if is_best { @best = Rated { plan: @trial.plan, rating } }
  if @phase is :forecasting { @forecast.set(@start.puck.at, @scene.trail, @masks.machine) }
  @scene.rewind(layout, @start.puck)
  if @phase is :trying {
    @phase = :proposing
  } else if @phase is :forecasting {
    @begin_trial(layout, :trying_cover, @base)
  } else if @plan.stroke is some(stroke) and stroke.end > @due {
    @begin_trial(layout, :trying, @plan)
  } else {
    @phase = if @forecast.has_chance() { :proposing } else { :resting }
  }
}

// Makes up to this many proposals, until one is worth a trial. Returns the steps that it took.
fn Planner.propose(edit self, layout: Layout, steps: Int) -> Int {
  require steps > 0
  claim 0 < result <= steps and @budget == old @budget
  claim is_paid_for(result)

  if @proposals == most_proposals {
    @phase = :resting
    return 1
  }

  most = min(steps, most_proposals - @proposals)
  (taken, proposal) = @forecast.propose(
    most,
    @base,
    @start,
    @scene.positions.machine,
    layout.machine,
    @masks.sticks,
    @power,
    edit @rng,
  )
  @proposals += taken
  if proposal is some(plan) { @begin_trial(layout, :trying, plan) }
  taken
}
