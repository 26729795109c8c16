// The table as the machine imagines it. The home players stand still.
//
// It gives the puck just the path that `Puck.advance` would. But in most ticks the puck touches
// nothing, so it looks ahead for those, slides the puck through them in a tight loop, and only
// takes substeps in the rest.
part scene_sliding, scene_touching

import cpu/simd512
import ./geometry { Point }
import ./glide { Glide, friction, substeps }
import ./hands { Action, Hands }
import ./jobs { Hand, Plan }
import ./layout { Layout, Positions }
import ./mover { Mover, Moves, Packed }
import ./obstacles { Obstacles }
import ./path { Circle, Lanes, Ray, Substeps, lanes }
import ./puck { Outcome, Puck, RodId, Substep }
import ./reach { Mask }
import ./rink
import ./slot { Player, Push }
import ./trail { Bounds, Mark, Trail }

// This is the table as a tick begins.
pub type Scene {
  pub readonly tick: Int = 0,
  pub readonly positions: Positions,  // They can be out of date for a player who's moving.
  obstacles: Obstacles,               // the players who aren't

  // The puck, and how many of a trial's ticks have ended with it in a home player's reach, leaving
  // out the last.
  at: Point = rink.centre,
  glide: Glide = Glide(geometry.zero),
  exposure: Int = 0,

  // What each hand is doing to its rod, from tick `movers_start`.
  movers: [Mover; 2],
  movers_start: Int = 0,
  is_moving: [Bool; 2] = [false; 2],
  ranges: [Circle; 2] = [Circle {}; 2],
  moves: [Moves; 2] = [Moves(); 2],  // from the last look ahead

  pub readonly trail: Trail = Trail(),
  is_marking: Bool = false,
  on_trail_until: Int = 0,

  tracks: List<List<Packed>>,
  home_reach: Mask,
}

pub fn Scene.new(layout: Layout, home_reach: Mask) -> Scene {
  positions = layout.starting_positions()
  Scene {
    obstacles: Obstacles(layout.home.size + layout.machine.size),
    movers: [Mover.still(0, positions.machine[0]); 2],
    positions,
    tracks: layout.machine.map(rod => mover.packed_track(rod.slot)),
    home_reach,
  }
}

pub inline fn Scene.puck(self) -> Puck { Puck { at: @at, velocity: @glide.velocity() } }

inline fn Scene.put(edit self, puck: Puck) { (@at, @glide) = (puck.at, Glide(puck.velocity)) }

// How many ticks of following the plan have ended with the puck in a home player's reach.
pub inline fn Scene.exposed_ticks(self) -> Int { @exposure + Int(@home_reach.has(@at)) }

// Copies the real table, with all the players standing still.
pub fn Scene.set(edit self, layout: Layout, tick: Int, puck: Puck, positions: Positions) {
  (@tick, @is_moving, @is_marking, @on_trail_until) = (tick, [false; 2], false, tick)
  @put(puck)
  for index, player in positions.home {
    @positions.home[index] = Player { ..player, motion: Push {} }
    @obstacles.place(index, layout.home[index], player)
  }

  for rod, player in positions.machine { @stand(layout, rod, Player { ..player, motion: Push {} }) }
}

fn Scene.stand(edit self, layout: Layout, rod: Size, player: Player) {
  @positions.machine[rod] = player
  @obstacles.place(layout.home.size + rod, layout.machine[rod], player)
}

// Has the hands do the same thing in each of the next few ticks. No player may be moving already.
pub fn Scene.repeat(edit self, layout: Layout, action: Action, ticks: Int) {
  require 0 < ticks <= lanes

  @movers_start = @tick
  for hand, move in action {
    @movers[hand] = Mover.still(0, @positions.machine[0])
    if move.order is some(order) and order.push != Push {} {
      @movers[hand] = Mover.still(order.rod, @positions.machine[order.rod])
      @movers[hand].swing(layout.machine[order.rod].slot, order.push, 0, ticks)
      @start_moving(layout, hand)
    }
  }
}

// Has the hands follow a plan, from where they are now. Returns the tick from which each hand that
// has no stroke to make has brought its rod to its pose. No player may be moving already, and two
// hands may only be given one rod if the first is on it.
pub fn Scene.follow(edit self, layout: Layout, plan: Plan, pair: Hands) -> Int {
  (@movers_start, @exposure) = (@tick, -Int(@home_reach.has(@at)))
  var settles = 0
  for hand, job in plan.jobs {
    origin = @positions.machine[job.rod]
    arrival = pair.ticks_to_reach(hand, job.rod)
    if hand == 1 and job.rod == plan.jobs[0].rod {
      // That's the machine's only rod. The first hand never leaves it, so the second never pushes.
      @movers[1] = Mover.still(job.rod, origin)
      if @movers[0].after(mover.lifetime).ticks_to(job.pose) > 0 { settles = mover.lifetime }
    } else if plan.stroke is some(stroke) and stroke.hand == hand {
      (start, end) = (stroke.start - @tick, stroke.end - @tick)
      @movers[hand] = Mover.heading_for(job.rod, origin, job.pose, arrival, start)
      @movers[hand].swing(layout.machine[job.rod].slot, stroke.push, start, end)
    } else {
      @movers[hand] = Mover.heading_for(job.rod, origin, job.pose, arrival, mover.lifetime)
      is_too_far = arrival >= mover.lifetime and origin.ticks_to(job.pose) > 0
      settles = max(settles, if is_too_far { mover.lifetime } else { Int(@movers[hand].settles) })
    }

    if @movers[hand].settles > 0 { @start_moving(layout, hand) }
  }

  @tick + settles
}

// Marks the puck's trail from here until the scene is rewound. The plan has to stand still.
pub fn Scene.mark_trail(edit self) {
  @trail.clear()
  @is_marking = true
}

// Has the puck keep to the trail, for up to this many ticks, while the plan can't have changed it.
pub simd fn Scene.join_trail(edit self, layout: Layout, most_ticks: Int) {
  simd512.enable()

  // The trail's last tick may be a goal, which has to be run in order to be reported.
  var ticks = min(most_ticks, @trail.size - 1)
  for hand in 0..2 {
    if not @is_moving[hand] { continue }
    moving = @movers[hand]
    (track, stick) = (@tracks[moving.rod], layout.machine[moving.rod].stick)
    var now = Int(moving.starts) / lanes * lanes
    while now < ticks {
      ahead = @trail.paths[now / lanes]
      swipes = if ahead.enters(@ranges[hand]) {
        moving.near_path(moving.moves(i16(now)), track, stick, ahead)
      } else {
        0
      }

      passed = max(moving.starts - now, 0)
      doubts = (swipes | @trail.bumps[now / lanes]) >> passed
      if doubts != 0 {
        ticks = min(ticks, now + passed + doubts.trailing_zeros())
        break
      }

      now += lanes
    }
  }

  @on_trail_until = @tick + ticks
}

inline fn Scene.start_moving(edit self, layout: Layout, hand: Hand) {
  @ranges[hand] = @movers[hand].range(layout.machine[@movers[hand].rod])
  @is_moving[hand] = true
  @obstacles.lift(@positions.home.size + @movers[hand].rod)
}

// Stands the moving players still, where they've got to.
pub fn Scene.halt(edit self, layout: Layout) {
  for hand in 0..2 {
    if @is_moving[hand] { @settle(layout, hand) }
  }
}

fn Scene.settle(edit self, layout: Layout, hand: Hand) {
  @is_moving[hand] = false
  @stand(layout, @movers[hand].rod, @movers[hand].after(@tick - @movers_start))
}

// Goes back to when the hands began to follow their plan, and the puck was here.
pub fn Scene.rewind(edit self, layout: Layout, puck: Puck) {
  for hand in 0..2 {
    if @movers[hand].settles > 0 { @stand(layout, @movers[hand].rod, @movers[hand].origin) }
  }

  (@tick, @is_moving, @is_marking) = (@movers_start, [false; 2], false)
  @put(puck)
}

// Whether the puck is stopped, and it's at least this tick.
pub inline fn Scene.is_at_rest(self, from: Int) -> Bool { (@glide.speed == 0) & (@tick >= from) }
