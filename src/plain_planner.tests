// The machine's planner with no short cuts, which the tests compare the real one with. It takes one
// step at a time, and moves the hands, the players and the puck in every tick of every trial.
import random
import ./geometry { Point, mm }
import ./hands { Action, Hands, Intent }
import ./jobs { Job, Plan, Stroke }
import ./layout { Layout, Positions, Rod }
import ./plain_puck
import ./planner { View }
import ./puck { Outcome, Puck, RodId }
import ./reach { Mask }
import ./rink { Side }
import ./skill { Budget, Power, Skill }
import ./slot { Player, Pose, Push }

const shortest_round = 6

// A small budget makes the rounds longer, so that there's time for about this many trials in each.
const fewest_trials = 8

// After this many in a round it has seen enough, so that even a huge budget lets the game go on.
const most_proposals = 1000

// A new plan has to be this many points better, so that the hands don't dither between two.
const margin = 15

type Phase =
  | looking
  | catching_up(queue_end: Int)
  | forecasting(Trial)  // standing still, and noting the puck's path
  | trying_cover(Trial)
  | proposing
  | trying(Trial)
  | resting

pub type Planner {
  pub readonly budget: Budget,
  pub readonly plan: Plan,  // the one that the hands are following
  power: Power,
  best: Rated,  // the one that they'll follow from tick `due`
  base: Plan,   // the one that this round's proposals are changes to
  due: Int = 0,
  proposals: Int = 0,
  phase: Phase = :resting,
  start: Scene,  // tick `due`, where each trial begins
  scene: Scene,
  forecast: Forecast = Forecast {},
  masks: Masks,
  rng: random.Rng,
}

pub fn Planner.new(layout: Layout, pair: Hands, skill: Skill, seed: Int) -> Planner {
  plan = jobs.covering(
    layout.machine,
    jobs.estimated_goalie(layout.machine),
    pair,
    rink.centre,
    rink.centre,
  )
  scene = Scene {
    tick: 0,
    puck: Puck { at: rink.centre },
    positions: layout.starting_positions(),
    hands: pair,
  }

  Planner {
    budget: skill.budget,
    power: skill.power,
    plan,
    best: Rated { plan, points: 0, puck: rink.centre },
    base: plan,
    start: scene,
    scene,
    masks: Masks(layout),
    rng: random.stream(seed, 1),
  }
}

// Does one tick's planning, and returns how many steps it took.
pub fn Planner.think(edit self, layout: Layout, view: View) -> Int {
  takes_effect = view.tick + view.reflex.ticks
  if takes_effect >= @due {
    @plan = @best.plan
    @due = takes_effect + round_length(@budget, view.reflex.ticks)
    (@phase, @proposals) = (:looking, 0)
  }

  var steps = 0
  while steps < @budget and @phase is not :resting {
    @step(layout, view)
    steps += 1
  }

  steps
}

// Catching up takes a step for each tick of the reaction time, and of the round itself.
fn round_length(budget: Budget, reaction: Size) -> Int {
  max((reaction + fewest_trials * horizon).ceil_div(max(budget - 1, 1)), shortest_round)
}

fn Planner.step(edit self, layout: Layout, view: View) {
  match @phase {
    :looking => @look(layout, view)
    :catching_up(queue_end) => @catch_up(layout, view, queue_end)
    :forecasting(run) => @extend_forecast(layout, run)
    :trying_cover(run) => @extend_cover(layout, run)
    :proposing => @propose(layout)
    :trying(run) => @extend_trial(layout, run)
    :resting => {}
  }
}

// This runs a tick too, so that even on a budget of one the scene keeps up with the queue.
fn Planner.look(edit self, layout: Layout, view: View) {
  puck = view.puck else return @await_face_off(layout, view.hands)
  @scene.set(view.tick, puck, view.positions, view.hands)
  for edit player in @scene.positions.home { player.motion = Push {} }
  @catch_up(layout, view, view.tick + view.reflex.ticks)
}

fn Planner.await_face_off(edit self, layout: Layout, pair: Hands) {
  plan = jobs.covering(
    layout.machine,
    jobs.estimated_goalie(layout.machine),
    pair,
    rink.centre,
    rink.centre,
  )
  @best = Rated { plan, points: 0, puck: rink.centre }
  @phase = :resting
}

fn Planner.catch_up(edit self, layout: Layout, view: View, queue_end: Int) {
  outcome = if @scene.tick < queue_end {
    @scene.run_action(layout, view.reflex.upcoming(@scene.tick - view.tick))
  } else {
    @scene.run_plan(layout, @plan)
  }

  if outcome.scorer is not none { return @await_face_off(layout, @scene.hands) }
  @phase = :catching_up(queue_end)
  if @scene.tick < @due { return }

  @start.set(@scene.tick, @scene.puck, @scene.positions, @scene.hands)
  @base = jobs.covering(
    layout.machine,
    jobs.estimated_goalie(layout.machine),
    @scene.hands,
    @scene.puck.at,
    @best.puck,
  )
  @forecast.size = 0
  @phase = :forecasting(Trial { plan: @base.standing_still(@scene.positions.machine), start: @due })
}

fn Planner.extend_forecast(edit self, layout: Layout, take run: Trial) {
  @forecast.add(@scene.puck.at)
  rated = run.advance(edit @scene, layout, @masks) else {
    @phase = :forecasting(run)
    return
  }

  @best = rated
  @forecast.ends_at_rest = @scene.puck.is_stopped()
  @phase = :trying_cover(@begin_trial(@base))
}

fn Planner.extend_cover(edit self, layout: Layout, take run: Trial) {
  rated = run.advance(edit @scene, layout, @masks) else {
    @phase = :trying_cover(run)
    return
  }

  // It only stands still if covering would knock the puck somewhere worse.
  if rated.points >= @best.points - margin { @best = rated }
  if @plan.stroke is some(stroke) and stroke.end > @due {
    @phase = :trying(@begin_trial(@plan))
    return
  }

  has_chance = @forecast.path[..@forecast.size].any(point => @masks.machine.has(point))
  @phase = if has_chance { :proposing } else { :resting }
}

fn Planner.propose(edit self, layout: Layout) {
  if @proposals == most_proposals {
    @phase = :resting
    return
  }

  @proposals += 1
  proposal = propose(@base, @start, @forecast, layout.machine, @masks.sticks, @power, edit @rng)
  if proposal is some(plan) { @phase = :trying(@begin_trial(plan)) }
}

fn Planner.begin_trial(edit self, plan: Plan) -> Trial {
  @scene.set(@start.tick, @start.puck, @start.positions, @start.hands)
  Trial { plan, start: @due }
}

fn Planner.extend_trial(edit self, layout: Layout, take run: Trial) {
  rated = run.advance(edit @scene, layout, @masks) else {
    @phase = :trying(run)
    return
  }

  if rated.points > @best.points + margin { @best = rated }
  @phase = :proposing
}

// The machine looks for chances to hit the puck up to this many ticks ahead.
const horizon = 100

// A trial follows the puck until it stops, which nearly always takes fewer ticks than this.
const longest_slide = 200

// A rating is in points. Moving the puck a millimetre toward the home net is worth about one.
const goal_points = 3000
const scoring_spot_points = 400
const possession_points = 200
const pass_points = 200
const miss_cost = 2 * goal_points
const dead_puck_cost = 800
const idleness_cost = 400
const waiting_cost = 4   // for each tick before the stroke
const exposure_cost = 4  // for each tick that a home player could cut the puck off

// The best place to have the puck, a little way in front of the home net.
const scoring_spot = Side.home.net().plus(geometry.millimetres(120, 0))

// A stick can barely play a puck at the very edge of its reach, so the machine doesn't leave it
// there.
const edge = 10 * mm

data Masks {
  sticks: List<Mask>,     // what each of the machine's sticks can touch
  machine: Mask,          // what any of them can
  receivers: List<Mask>,  // where each can take a pass
  playable: Mask,         // where any can
  home: Mask,
  goalie: Size,
}

fn Masks.new(layout: Layout) -> Masks {
  Masks {
    sticks: layout.machine.map(rod => reach.of_rod(rod)),
    machine: reach.of_team(layout.machine),
    receivers: layout.machine.map(rod => reach.of_rod(rod, edge)),
    playable: reach.union(layout.machine.map(rod => reach.of_rod(rod, edge))),
    home: reach.of_team(layout.home),
    goalie: jobs.estimated_goalie(layout.machine),
  }
}

// The table as the machine expects it to be when a tick begins. The home players stand still.
data Scene { tick: Int, puck: Puck, positions: Positions, hands: Hands }

// This reuses the lists, so that planning doesn't allocate.
fn Scene.set(edit self, tick: Int, puck: Puck, positions: Positions, pair: Hands) {
  (@tick, @puck, @hands) = (tick, puck, pair)
  @positions.home[..].copy_from(positions.home)
  @positions.machine[..].copy_from(positions.machine)
}

// Runs a tick whose action is already settled. The hands are set to where such actions leave them.
fn Scene.run_action(edit self, layout: Layout, action: Action) -> Outcome {
  hands.apply(action, layout.machine, edit @positions.machine)
  @tick += 1
  plain_puck.advance(edit @puck, layout, @positions)
}

fn Scene.run_plan(edit self, layout: Layout, plan: Plan) -> Outcome {
  _ = plan.follow(@tick, layout.machine, edit @hands, edit @positions.machine)
  @tick += 1
  plain_puck.advance(edit @puck, layout, @positions)
}

// A plan, how good it looks, and where it leaves the puck.
data Rated { plan: Plan, points: Int, puck: Point }

data Trial { plan: Plan, start: Int, has_struck: Bool = false, exposed_ticks: Int = 0 }

// Runs one tick of the trial, and returns the rating if that's the end of it.
fn Trial.advance(edit self, edit scene: Scene, layout: Layout, masks: Masks) -> Rated? {
  outcome = scene.run_plan(layout, @plan)
  puck = scene.puck.at
  if masks.home.has(puck) { @exposed_ticks += 1 }
  if outcome.scorer == :home {
    return @rated(-@goal_worth(scene.tick), none, layout.machine, puck)
  }

  // Bumping the puck while getting ready doesn't count as the stroke, even if it goes in.
  stroke_end = @plan.stroke?.end else @start
  if @plan.stroke is some(stroke) and not @has_struck {
    @has_struck = scene.tick > stroke.start
      and outcome.touched_by == RodId { side: :machine, index: @plan.jobs[stroke.hand].rod }
    if not @has_struck and (scene.tick >= stroke_end or outcome.scorer is not none) {
      return @rated(-miss_cost, none, layout.machine, puck)
    }
  }

  if outcome.scorer == :machine {
    return @rated(@goal_worth(scene.tick), :shot, layout.machine, puck)
  }

  if scene.tick < stroke_end { return none }
  is_over = scene.puck.is_stopped() and is_in_position(@plan, scene.positions.machine)
  if not is_over and scene.tick < stroke_end + longest_slide { return none }
  pass: Intent? = @receiver(scene.puck, masks).map(rod => Intent.pass(rod))
  points = @position_points(scene.puck, masks) + if pass is none { 0 } else { pass_points }
  @rated(points, pass, layout.machine, puck)
}

// Whether each hand that has no stroke to make has brought its rod to its pose.
fn is_in_position(plan: Plan, players: [Player]) -> Bool {
  [0, 1].all(hand => {
    job = plan.jobs[hand]
    plan.stroke?.hand == hand or players[job.rod].ticks_to(job.pose) == 0
  })
}

fn Trial.rated(self, points: Int, intent: Intent?, rods: [Rod], puck: Point) -> Rated {
  Rated { plan: @plan.with_intent(intent, rods, puck), points, puck }
}

// A stroke is a pass if the puck stops out of the striker's reach and in a teammate's.
// Leaving it by the machine's own net earns nothing.
fn Trial.receiver(self, puck: Puck, masks: Masks) -> Size? {
  striker = try @plan.striker()
  if not puck.is_stopped() or masks.sticks[striker].has(puck.at) { return none }
  for rod, mask in masks.receivers {
    if rod != masks.goalie and mask.has(puck.at) { return rod }
  }

  none
}

// It's better to score early and to concede late, since less can go wrong and more can go right.
fn Trial.goal_worth(self, tick: Int) -> Int {
  goal_points - waiting_cost * (tick - @start + @exposed_ticks)
}

fn Trial.position_points(self, puck: Puck, masks: Masks) -> Int {
  (is_ours, is_theirs) = (masks.playable.has(puck.at), masks.home.has(puck.at))

  // A face-off might suit the machine, but it's no fun to play someone who kills the puck.
  if puck.is_stopped() and not is_ours and not is_theirs { return -dead_puck_cost }

  distance = puck.at.minus(scoring_spot).length() / mm
  possession = Int(is_ours) - Int(is_theirs)
  wait = @plan.stroke.map(stroke => waiting_cost * (stroke.start - @start)) else idleness_cost
  scoring_spot_points
    - distance
    + possession_points * possession
    - exposure_cost * @exposed_ticks
    - wait
}

// The degrees that a stick swings before it gets to the puck, and in all.
const backswing = 55
const full_swing = 120

// In degrees a tick.
const softest_swing = 4

// The puck's path if the machine stands still, with a point for the start of each tick.
data Forecast {
  path: [Point; horizon] = [geometry.zero; horizon],
  size: Size = 0,
  ends_at_rest: Bool = false,
}

fn Forecast.add(edit self, point: Point) {
  if @size == horizon { return }
  @path[@size] = point
  @size += 1
}

// Picks a point of the forecast, and a stick that reaches it. Returns a plan to hit the puck there,
// if a hand can have that stick ready in time.
fn propose(
  base: Plan,
  start: Scene,
  forecast: Forecast,
  rods: [Rod],
  masks: [Mask],
  power: Power,
  edit rng: random.Rng,
) -> Plan? {
  moment = rng.below(forecast.size)
  target = forecast.path[moment]
  rod = try reaching_rod(masks, target, rng.below(rods.size))
  position = try stance(rods[rod], target, edit rng)

  // A swing at full power is tried more often than any one softer swing.
  speed = min(rng.between(softest_swing, power + power / 4), power)
  spin = if rng.below(2) == 0 { speed } else { -speed }
  bearing = target.minus(rods[rod].slot.track[position]).bearing()
  pose = Pose { position, angle: geometry.turned(bearing, -backswing * spin.sign()) }

  hand = Int(start.hands.ticks_to_reach(1, rod) < start.hands.ticks_to_reach(0, rod))
  ready = start.hands.ticks_to_reach(hand, rod) + start.positions.machine[rod].ticks_to(pose)
  on_time = moment - backswing * 2 / 3 / spin.abs()
  is_waiting = forecast.ends_at_rest and target.is_within(4 * mm, forecast.path[forecast.size - 1])
  if ready > (if is_waiting { horizon } else { on_time }) { return none }

  begin = start.tick + max(ready, on_time)
  slide = if rng.below(2) == 0 { 0 } else { rng.between(-power / 2, power / 2) }
  end = begin + full_swing.ceil_div(spin.abs())
  base.with_stroke(
    Job { rod, pose },
    Stroke { hand, start: begin, end, push: Push { slide, spin } },
  )
}

// Searches round from `first`, so that where sticks share some ice, each of them gets tried.
fn reaching_rod(masks: [Mask], target: Point, first: Size) -> Size? {
  for offset in 0..masks.size {
    rod = (first + offset) % masks.size
    if masks[rod].has(target) { return rod }
  }

  none
}

// Picks somewhere in the slot to hit the target from. Each place sends the puck a different way.
fn stance(rod: Rod, target: Point, edit rng: random.Rng) -> Size? {
  nearest = rod.slot.nearest(target)
  spread = rod.reach() / mm
  position = rng.between(max(nearest - spread, 0), min(nearest + spread, rod.slot.last_position()))
  if rod.slot.track[position].is_within(rod.reach(), target) { position } else { none }
}
