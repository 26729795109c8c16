// The machine: it sees the table, decides, and acts one reaction time later.
//
// Since its actions wait in a queue, it always knows where its own hands and players will be when
// the next one happens. It doesn't know what the home side will do meanwhile.
import ./hands { Action, Hands, Travel }
import ./jobs
import ./layout { Layout, Lineup }
import ./planner { Budget, Planner, View }
import ./puck { Puck }
import ./reflex { Reflex }
import ./slot { Player }

// The reaction time and the hands' travel from one rod to the next are in ticks.
pub data Skill { reaction: Size, travel: Travel, budget: Budget }

// What the hands did in a tick, and how many steps of planning went on meanwhile.
pub data Turn { action: Action, steps: Int }

// The hands and players are as they will be once every action in the queue has happened.
pub type Machine {
  pub readonly reflex: Reflex,
  pub readonly planner: Planner,
  hands: Hands,
  players: List<Player>,
}

pub fn Machine.new(layout: Layout, skill: Skill, seed: Int) -> Machine {
  claim result.reflex.ticks == skill.reaction and result.planner.budget == skill.budget

  keeper = jobs.goalie(layout.machine)
  pair = Hands(skill.travel, keeper, keeper)
  Machine {
    reflex: Reflex(skill.reaction, pair.at_rest()),
    planner: Planner(layout, pair, skill.budget, seed),
    hands: pair,
    players: layout.starting_lineup().machine,
  }
}

// Shows the machine the table as a tick begins.
pub fn Machine.act(edit self, layout: Layout, tick: Int, puck: Puck?, lineup: Lineup) -> Turn {
  // Nothing that it sees can change what it does until its reaction time is up.
  claim reflex.has_moved_up(old @reflex, @reflex)
  claim if @reflex.ticks > 0 { result.action == (old @reflex).upcoming(0) }

  claim result.steps <= @planner.budget and @planner.budget == old @planner.budget

  steps = @planner.think(layout, View { tick, puck, lineup, reflex: @reflex, hands: @hands })
  decided = @planner.plan.follow(tick + @reflex.ticks, layout.machine, edit @hands, edit @players)
  Turn { action: @reflex.pass(decided), steps }
}
