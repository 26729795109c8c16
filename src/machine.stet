// The machine: it sees the table, decides, and acts one reaction time later.
//
// Since its actions wait in a queue, it always knows where its own hands and players will be when
// the next one happens. It doesn't know what the home side will do meanwhile.
import random
import ./geometry { Point, mm, unit }
import ./glide
import ./hands { Action, Hands }
import ./jobs
import ./layout { Layout, Positions }
import ./planner { Planner, View }
import ./puck { Puck }
import ./reflex { Reflex }
import ./rink
import ./scene { Scene }
import ./skill { Skill }
import ./slot { Player }
import ./strokes { Forecast }

// It keeps to one misjudgement for this many ticks, which is long enough to act on it.
const glance_ticks = 150

// What the hands did in a tick, and how many steps of planning went on meanwhile.
pub data Turn { action: Action, steps: Int }

// The hands and players are as they will be once every action in the queue has happened.
pub type Machine {
  pub readonly reflex: Reflex,
  pub readonly planner: Planner,
  pub readonly hands: Hands,
  pub readonly last_action: ProofOnly<Action>,  // the one that last came out of the queue
  players: List<Player>,
  eyes: Eyes,
}
  // The queued actions carry on from that one, and lead to where the hands will be.
  claim every wait in 0..@reflex.ticks {
    hands.can_follow(
      action_before(wait, @last_action, @reflex),
      @reflex.upcoming(wait),
      @hands.hand_time,
    )
  }

  claim every hand in 0..2 {
    action_before(@reflex.ticks, @last_action, @reflex)[hand].place == @hands.places[hand]
  }

spec fn action_before(wait: Int, last: Action, queue: Reflex) -> Action {
  if 0 < wait <= queue.ticks { queue.upcoming(wait - 1) } else { last }
}

pub fn Machine.new(layout: Layout, skill: Skill, seed: Int) -> Machine {
  claim result.reflex.ticks == skill.reaction and result.planner.budget == skill.budget
  claim result.hands.hand_time == skill.hand_time
  claim every wait in 0..skill.reaction { hands.is_idle(result.reflex.upcoming(wait)) }

  keeper = jobs.estimated_goalie(layout.machine)
  pair = Hands(skill.hand_time, keeper, keeper)
  Machine {
    reflex: Reflex(skill.reaction, pair.at_rest()),
    planner: Planner(layout, pair, skill, seed),
    hands: pair,
    last_action: proof_only(pair.at_rest()),
    players: layout.starting_positions().machine,
    eyes: Eyes { blur: skill.blur, rng: random.stream(seed, 2) },
  }
}

// Shows the machine the table as a tick begins.
pub fn Machine.act(
  edit self,
  layout: Layout,
  tick: Int,
  puck: Puck?,
  positions: Positions,
  is_lining_up: Bool,
) -> Turn {
  // Nothing that it sees can change what it does until its reaction time is up.
  claim reflex.has_moved_up(old @reflex, @reflex)
  claim if @reflex.ticks > 0 { result.action == (old @reflex).upcoming(0) }

  claim hands.can_follow(old @last_action, result.action, @hands.hand_time)
  claim @last_action == result.action and @hands.hand_time == old @hands.hand_time

  claim result.steps <= @planner.budget and @planner.budget == old @planner.budget
  claim planner.is_paid_for(result.steps)

  // It has no other way to simulate the puck, or to think up a stroke.
  claim never uses glide.slowed
  claim never uses Puck.meet_player except [Scene.collide]
  claim never uses Puck.meet_rink except [Scene.collide]
  claim never uses Forecast.stroke except [Forecast.propose_one]

  seen = @eyes.see(tick, puck)
  steps =
    @planner.think(layout, View { tick, puck: seen, positions, reflex: @reflex, hands: @hands })
  plan = if is_lining_up {
    @planner.plan.lining_up(layout.machine, @hands, @players)
  } else {
    @planner.plan
  }

  decided = plan.follow(tick + @reflex.ticks, layout.machine, edit @hands, edit @players)
  action = @reflex.pass(decided)
  @last_action = proof_only(action)
  Turn { action, steps }
}

// A machine that saw perfectly would place its shots better than any child, however slow it was.
type Eyes { blur: Size, rng: random.Rng, error: Point = geometry.zero }

fn Eyes.see(edit self, tick: Int, puck: Puck?) -> Puck? {
  if tick % glance_ticks == 0 {
    @error = geometry.direction(@rng.below(360)).scaled(@rng.between(0, @blur) * mm, unit)
  }

  // It knows that the puck isn't in the boards or a net.
  real = try puck
  at = real.at.plus(@error)
  if rink.has_room_for_puck(at) { Puck { ..real, at } } else { real }
}
