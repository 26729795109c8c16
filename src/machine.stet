// The machine: it sees the table, decides, and acts one reaction time later.
//
// Since its actions wait in a queue, it always knows where its own hands and players will be when
// the next one happens. It doesn't know what the home side will do meanwhile.
import ./hands { Action, Hands, Travel }
import ./jobs
import ./layout { Layout }
import ./puck { Puck }
import ./reflex { Reflex }
import ./rink
import ./slot { Player }

// Both of these are in ticks.
pub data Skill { reaction: Size, travel: Travel }

// The hands and players are as they will be once every action in the queue has happened.
pub type Machine { pub readonly reflex: Reflex, hands: Hands, players: List<Player> }

pub fn Machine.new(layout: Layout, skill: Skill) -> Machine {
  claim result.reflex.ticks == skill.reaction

  keeper = jobs.goalie(layout.machine)
  pair = Hands(skill.travel, keeper, keeper)
  Machine {
    reflex: Reflex(skill.reaction, pair.at_rest()),
    hands: pair,
    players: layout.starting_lineup().machine,
  }
}

// Shows the machine the table as a tick begins, and returns what its hands do in that tick.
pub fn Machine.act(edit self, layout: Layout, puck: Puck?) -> Action {
  // Nothing that it sees can change what it does until its reaction time is up.
  claim reflex.has_moved_up(old @reflex, @reflex)
  claim if @reflex.ticks > 0 { result == (old @reflex).upcoming(0) }

  cover = jobs.covering(layout.machine, @hands, puck?.at else rink.centre)
  @reflex.pass(jobs.work(cover, layout.machine, edit @hands, edit @players))
}
