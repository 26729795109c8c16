// The referee, who drops the puck, stops play and keeps the score.
import random
import ./geometry { Point, mm, unit }
import ./layout { Layout, Positions, Rod, is_as_started }
import ./puck { Puck, RodId, ticks_per_second }
import ./rink { Side }

const face_off_ticks = ticks_per_second

// The puck is frozen if it stays this near one spot for this long.
const frozen_distance = 40 * mm
const frozen_ticks = 4 * ticks_per_second

pub data Score { home: Int = 0, machine: Int = 0 }

// Every call but the drop stops play for a face-off. Each of those says where the puck was.
pub type Call = drop | goal(Side) | dead_puck(Point) | frozen_puck(Point)

pub data Report { call: Call? = none, touched_by: RodId? = none }

// A point of a rod's track.
data Reacher { rod: RodId, position: Size }

pub type Referee {
  pub readonly score: Score = Score {},
  pub readonly puck: Puck? = none,  // There's none from a whistle until its face-off.
  pub readonly lines_up: Bool,  // Whether the teams go back to how they started after each goal.
  pub readonly is_lining_up: Bool = false,  // from such a goal until its face-off
  rng: random.Rng,
  ticks_since_whistle: Int = 0,  // It runs while there's no puck, and times the face-off.
  spot: Point = rink.centre,     // The puck has stayed near here lately.
  ticks_near_spot: Int = 0,      // It runs while the puck is in play, and tells when it's frozen.
  reacher: Reacher? = none,      // who last reached a stopped puck, and is tried first
}
  claim if @puck is some(puck) { rink.has_room_for_puck(puck.at) }
  claim if @puck is some(puck) { rink.is_on_ice(puck.at) }
  claim if @puck is some(puck) { rink.is_clear_of_corners_and_frames(puck.at) }
  claim if @is_lining_up { @lines_up and @puck is none }

pub fn Referee.new(seed: Int, lines_up: Bool) -> Referee {
  Referee { lines_up, rng: random.new(seed) }
}

// No stick can touch a puck here, wherever its player slides and however it spins.
pub spec fn is_beyond_reach(layout: Layout, at: Point) -> Bool {
  (every rod in layout.home { misses(rod, at) }) and every rod in layout.machine { misses(rod, at) }
}

spec fn misses(rod: Rod, at: Point) -> Bool {
  // The blade is 3 mm thick on each side, and the puck's radius is 12 mm.
  limit = rod.stick + 15 * mm
  every point in rod.slot.track {
    (point.x - at.x) * (point.x - at.x) + (point.y - at.y) * (point.y - at.y) >= limit * limit
  }
}

// The puck has been moved into the net that this side shoots at.
pub spec fn has_gone_in(scorer: Side) -> Bool {
  any Puck.advance(puck, _, _) returned _ { rink.is_in_goal(scorer, puck.at) }
}

// The puck has been moved, and has come to a stop here without going into a net.
pub spec fn has_stopped_at(at: Point) -> Bool {
  any Puck.advance(puck, _, _) returned outcome {
    puck.at == at and puck.velocity == geometry.zero and outcome.scorer is none
  }
}

// Runs one tick of play, in which the players have just moved to these positions.
pub fn Referee.run_tick(edit self, layout: Layout, positions: Positions) -> Report {
  // Play never goes on with the puck stopped beyond everyone's reach.
  claim if old @puck is not none and @puck is some(puck) {
    not (puck.velocity == geometry.zero and is_beyond_reach(layout, puck.at))
  }

  // A puck is called dead if, and only if, it has stopped beyond everyone's reach.
  claim if result.call is some(:dead_puck(at)) {
    has_stopped_at(at) and is_beyond_reach(layout, at)
  }

  claim every at: Point {
    if has_stopped_at(at) and is_beyond_reach(layout, at) { result.call == :dead_puck(at) }
  }

  // The referee never touches a puck that's in play.
  claim if old @puck is not none and @puck is some(now) {
    any Puck.advance(puck, _, _) returned _ { puck == now }
  }

  // A goal is called if, and only if, the puck has gone into a net.
  claim (result.call == :goal(:home)) == has_gone_in(:home)
  claim (result.call == :goal(:machine)) == has_gone_in(:machine)

  // Only a goal changes the score, and by one.
  claim @score.home == old @score.home + Int(result.call == :goal(:home))
  claim @score.machine == old @score.machine + Int(result.call == :goal(:machine))

  // Every stoppage brings a face-off. The puck is dropped at centre ice a second later, or if the
  // teams are lining up, as soon after that as they're all back.
  claim if result.call is some(call) and call is not :drop {
    @puck is none and @ticks_since_whistle == 0
  }

  claim if old @puck is not none and result.call is none { @puck is not none }
  claim if old @puck is none {
    if old @ticks_since_whistle + 1 >= 100
        and (not old @is_lining_up or is_as_started(layout, positions)) {
      @puck?.at == geometry.millimetres(512, 256)
    } else {
      @puck is none and @ticks_since_whistle == old @ticks_since_whistle + 1
    }
  }

  claim (result.call == :drop) == (old @puck is none and @puck is not none)

  // If they're to line up at all, they do so from each goal until its face-off, and at no other
  // time.
  claim @lines_up == old @lines_up
  claim @is_lining_up
    == if result.call is some(:goal(_)) {
      @lines_up
    } else {
      old @is_lining_up and result.call != :drop
    }

  some(before) = @puck else return @prepare_face_off(layout, positions)
  var puck = copy before
  outcome = puck.advance(layout, positions)

  // Only a goal takes the puck off the ice, and that stops play.
  prove if outcome.scorer is none { rink.has_room_for_puck(puck.at) }
  @ticks_near_spot += 1
  if not puck.at.is_within(frozen_distance, @spot) { (@spot, @ticks_near_spot) = (puck.at, 0) }

  is_dead = puck.is_stopped() and not can_reach(layout, puck.at, edit @reacher)
  call = stoppage(puck.at, outcome.scorer, is_dead, @ticks_near_spot)
  if call is none { @puck = puck } else { (@puck, @ticks_since_whistle) = (none, 0) }
  if call == :goal(:home) { @score.home += 1 }
  if call == :goal(:machine) { @score.machine += 1 }
  @is_lining_up = @lines_up and outcome.scorer is not none
  Report { call, touched_by: outcome.touched_by }
}

fn stoppage(at: Point, scorer: Side?, is_dead: Bool, ticks_near_spot: Int) -> Call? {
  if scorer is some(side) { return :goal(side) }
  if is_dead { return :dead_puck(at) }
  if ticks_near_spot >= frozen_ticks { :frozen_puck(at) } else { none }
}

// This measures to the puck itself, since a reach mask is only right at the centres of its cells.
// A puck may lie still for hundreds of ticks, so the last answer saves a search in all but the
// first.
fn can_reach(layout: Layout, at: Point, edit last: Reacher?) -> Bool {
  claim result == not is_beyond_reach(layout, at)

  if last is some(reacher)
      and layout.team(reacher.rod.side).get(reacher.rod.index) is some(rod)
      and rod.slot.track.get(reacher.position) is some(point)
      and point.is_within(rod.reach(), at) {
    return true
  }

  last = find_reacher(layout.home, :home, at) else find_reacher(layout.machine, :machine, at)
  last is not none
}

fn find_reacher(team: [Rod], side: Side, at: Point) -> Reacher? {
  claim (result is none) == every rod in team { misses(rod, at) }

  for index, rod in team {
    if rod.slot.track.find_where(point => point.is_within(rod.reach(), at)) is some(position) {
      return Reacher { rod: RodId { side, index }, position }
    }
  }

  none
}

// The puck lands at centre ice, and skids a little way in a direction that nobody can foresee.
fn Referee.prepare_face_off(edit self, layout: Layout, positions: Positions) -> Report {
  @ticks_since_whistle += 1
  if @ticks_since_whistle < face_off_ticks { return Report {} }
  if @is_lining_up and not layout.is_lined_up(positions) { return Report {} }
  @is_lining_up = false
  velocity = geometry.direction(@rng.below(360)).scaled(@rng.between(mm / 4, 3 * mm / 4), unit)
  (@puck, @spot, @ticks_near_spot) = (Puck { at: rink.centre, velocity }, rink.centre, 0)
  Report { call: :drop }
}
