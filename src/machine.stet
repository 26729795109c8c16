// The machine: it sees the table, decides, and acts one reaction time later.
//
// Since its actions wait in a queue, it always knows where its own hands and players will be when
// the next one happens. It doesn't know what the home side will do meanwhile.
import random
import ./geometry { Point, mm, unit }
import ./hands { Action, Hands }
import ./jobs
import ./layout { Layout, Lineup }
import ./planner { Planner, View }
import ./puck { Puck }
import ./reflex { Reflex }
import ./rink
import ./skill { Skill }
import ./slot { Player }

// It keeps to one misjudgement for this many ticks, which is long enough to act on it.
const glance_ticks = 150

// What the hands did in a tick, and how many steps of planning went on meanwhile.
pub data Turn { action: Action, steps: Int }

// The hands and players are as they will be once every action in the queue has happened.
pub type Machine {
  pub readonly reflex: Reflex,
  pub readonly planner: Planner,
  hands: Hands,
  players: List<Player>,
  eyes: Eyes,
}

pub fn Machine.new(layout: Layout, skill: Skill, seed: Int) -> Machine {
  claim result.reflex.ticks == skill.reaction and result.planner.budget == skill.budget

  keeper = jobs.goalie(layout.machine)
  pair = Hands(skill.travel, keeper, keeper)
  Machine {
    reflex: Reflex(skill.reaction, pair.at_rest()),
    planner: Planner(layout, pair, skill, seed),
    hands: pair,
    players: layout.starting_lineup().machine,
    eyes: Eyes { blur: skill.blur, rng: random.stream(seed, 2) },
  }
}

// Shows the machine the table as a tick begins.
pub fn Machine.act(edit self, layout: Layout, tick: Int, puck: Puck?, lineup: Lineup) -> Turn {
  // Nothing that it sees can change what it does until its reaction time is up.
  claim reflex.has_moved_up(old @reflex, @reflex)
  claim if @reflex.ticks > 0 { result.action == (old @reflex).upcoming(0) }

  claim result.steps <= @planner.budget and @planner.budget == old @planner.budget
  claim planner.is_paid_for(result.steps)

  seen = @eyes.see(tick, puck)
  steps = @planner.think(layout, View { tick, puck: seen, lineup, reflex: @reflex, hands: @hands })
  decided = @planner.plan.follow(tick + @reflex.ticks, layout.machine, edit @hands, edit @players)
  Turn { action: @reflex.pass(decided), steps }
}

// A machine that saw perfectly would place its shots better than any child, however slow it was.
type Eyes { blur: Size, rng: random.Rng, error: Point = geometry.zero }

fn Eyes.see(edit self, tick: Int, puck: Puck?) -> Puck? {
  if tick % glance_ticks == 0 {
    @error = geometry.direction(@rng.below(360)).scaled(@rng.between(0, @blur) * mm, unit)
  }

  // It knows that the puck isn't in the boards or a net.
  real = try puck
  at = real.at.plus(@error)
  if rink.has_room(at, rink.puck_radius) { Puck { ..real, at } } else { real }
}
