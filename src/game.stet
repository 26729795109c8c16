// A whole game, one tick at a time.
import ./geometry
import ./hands { Action, HandMove }
import ./layout { Layout, Positions, are_in_slots, are_one_tick_apart, is_as_started }
import ./machine { Machine }
import ./planner
import ./puck { Puck }
import ./referee { Referee, Report, Score }
import ./reflex
import ./rink
import ./script { Script }
import ./settings { Settings }

pub type Game {
  pub readonly layout: Layout,
  pub readonly settings: Settings,
  pub readonly positions: Positions,
  pub readonly referee: Referee,
  pub readonly machine: Machine,
  pub readonly ticks_played: Size = 0,
  script: Script,
  last_holds: ProofOnly<[Hold?; 2]> = proof_only([none, none]),
}
  claim are_in_slots(@layout.home, @positions.home)
    and are_in_slots(@layout.machine, @positions.machine)

  // The table and the settings never change.
  claim every method {
    identical(@layout, old @layout) and @settings == old @settings
  }

  // The machine and the referee keep to the settings. The other claims in this file say how each of
  // these holds the machine back.
  claim @machine.reflex.ticks == @settings.skill.reaction
  claim @machine.hands.hand_time == @settings.skill.hand_time
  claim @machine.planner.budget == @settings.skill.budget
  claim @referee.lines_up == @settings.lines_up

  // Nobody lines up until there's been a goal.
  claim @referee.score.home >= 0 and @referee.score.machine >= 0
  claim if @referee.is_lining_up { @referee.score != Score {} }

  // What's left of the first reaction time has no moves in it.
  claim every wait in 0..@machine.reflex.ticks {
    if @ticks_played + wait < @machine.reflex.ticks {
      hands.is_idle(@machine.reflex.upcoming(wait))
    }
  }

  // A hand is no further from the last rod that it held than it has had the time to go.
  claim every hand in 0..2 {
    if @last_holds[hand] is some(hold) {
      (@machine.last_action[hand].place - hold.rod * @machine.hands.hand_time).abs()
        <= @ticks_played - hold.tick
    }
  }

// The rod that one of the machine's hands held, and how many ticks had been played when it let go.
data Hold { rod: Size, tick: Int }

spec fn latest_hold(earlier: Hold?, move: HandMove, tick: Int) -> Hold? {
  if move.order is some(order) { Hold { rod: order.rod, tick } } else { earlier }
}

// What happened in a tick.
pub data Tick { action: Action, steps: Int, report: Report }

pub fn Game.new(take layout: Layout, take script: Script, settings: Settings) -> Game {
  claim result.settings == settings and is_as_started(result.layout, result.positions)

  positions = layout.starting_positions()
  machine = Machine(layout, settings.skill, settings.seed)
  referee = Referee(settings.seed, settings.lines_up)
  Game { layout, settings, positions, referee, machine, script }
}

pub fn Game.is_over(self) -> Bool { @ticks_played >= @settings.length }

// Starts a home rod's movement in the next tick, and returns its line of the script.
pub fn Game.add_movement(edit self, movement: Str) -> Text {
  claim identical(self, Game { ..old self, script: @script })

  @script.append(movement, @layout.home)
}

pub fn Game.run_tick(edit self) -> Tick {
  // Of any three of the machine's rods, at least one stands still.
  claim every a in 0..@positions.machine.size {
    every b in 0..a {
      every c in 0..b {
        not [a, b, c].all(rod => has_moved(old @positions, @positions, rod))
      }
    }
  }

  // Its rods are only moved by an action that was settled a whole reaction time ago.
  claim every rod in 0..@positions.machine.size {
    if has_moved(old @positions, @positions, rod) { hands.holds(result.action, rod) }
  }

  claim hands.is_carried_out(
    result.action,
    @layout.machine,
    old @positions.machine,
    @positions.machine,
  )
  claim if @machine.reflex.ticks > 0 { result.action == (old @machine.reflex).upcoming(0) }
  claim reflex.has_moved_up(old @machine.reflex, @machine.reflex)

  // So it moves nothing at all until a game is a reaction time old.
  claim if old @ticks_played < @machine.reflex.ticks {
    every rod in 0..@positions.machine.size { not has_moved(old @positions, @positions, rod) }
  }

  // No player of either side jumps along its slot, or gets two pushes in a tick.
  claim are_one_tick_apart(old @positions.home, @positions.home)
  claim are_one_tick_apart(old @positions.machine, @positions.machine)

  // Each hand makes one move, from where the last tick left it.
  claim hands.can_follow(old @machine.last_action, result.action, @machine.hands.hand_time)
  claim @machine.last_action == result.action

  // So between holding one rod and another, it spends the hand time for each handle on the way.
  claim every hand in 0..2 {
    if result.action[hand].order is some(order) and (old @last_holds)[hand] is some(hold) {
      old @ticks_played - hold.tick >= (order.rod - hold.rod).abs() * @machine.hands.hand_time
    }
  }

  claim @ticks_played == old @ticks_played + 1
  claim every hand in 0..2 {
    @last_holds[hand] == latest_hold((old @last_holds)[hand], result.action[hand], @ticks_played)
  }

  // The score changes only when the puck goes into a net, and then by one, for the other side.
  claim Puck.advance.calls.size <= 1
  claim @referee.score.home == old @referee.score.home + Int(referee.has_gone_in(:home))
  claim @referee.score.machine == old @referee.score.machine + Int(referee.has_gone_in(:machine))

  // Play never goes on with the puck off the ice, or stopped beyond everyone's reach.
  claim if old @referee.puck is not none and @referee.puck is some(puck) {
    rink.is_on_ice(puck.at)
      and not (puck.velocity == geometry.zero and referee.is_beyond_reach(@layout, puck.at))
  }

  // The referee sees every tick, so its second's wait for a face-off is a second of this game.
  claim Referee.run_tick.calls.size == 1 and Referee.run_tick returned result.report
  claim every at: geometry.Point {
    (result.report.call == :dead_puck(at))
      == (referee.has_stopped_at(at) and referee.is_beyond_reach(@layout, at))
  }

  // If the teams are to line up, each goal starts that, and it only ends with a face-off at which
  // every player is as it started the game. There's no puck until then.
  claim if @referee.lines_up and @referee.score != old @referee.score { @referee.is_lining_up }
  claim if old @referee.is_lining_up {
    if @referee.puck is none { @referee.is_lining_up } else { is_as_started(@layout, @positions) }
  }

  // It simulates no more ticks, and makes no more proposals, than its budget has steps.
  claim result.steps <= @machine.planner.budget and planner.is_paid_for(result.steps)

  turn = @machine.act(@layout, @ticks_played, @referee.puck, @positions, @referee.is_lining_up)
  hands.apply(turn.action, @layout.machine, edit @positions.machine)
  @script.play(@layout.home, edit @positions.home, @referee.is_lining_up)
  @ticks_played += 1
  @last_holds = proof_only(
    [
      latest_hold(@last_holds[0], turn.action[0], @ticks_played),
      latest_hold(@last_holds[1], turn.action[1], @ticks_played),
    ]
  )

  Tick { action: turn.action, steps: turn.steps, report: @referee.run_tick(@layout, @positions) }
}

spec fn has_moved(before: Positions, after: Positions, rod: Int) -> Bool {
  0 <= rod < min(before.machine.size, after.machine.size)
    and hands.has_moved(before.machine[rod], after.machine[rod])
}
