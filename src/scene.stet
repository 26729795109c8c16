// The table as the machine imagines it. The home players stand still.
//
// It gives the puck just the path that `Puck.advance` would. But in most ticks the puck touches
// nothing, so it looks ahead for those, slides the puck through them in a tight loop, and only
// takes substeps in the rest.
import hint
import ./geometry { Point }
import ./hands { Action, Hands }
import ./jobs { Hand, Plan }
import ./layout { Layout, Lineup }
import ./mover { Mover, Packed, Ticks }
import ./obstacles { Obstacles }
import ./path { Lanes, Path, Ray, lanes }
import ./puck { Glide, Outcome, Puck, RodId, substeps }
import ./reach { Mask }
import ./rink
import ./slot { Player, Push }

// This is the table as a tick begins.
pub type Scene {
  pub readonly tick: Int = 0,
  pub readonly puck: Puck = Puck { at: rink.centre },
  // how many have ended with the puck in a home player's reach
  pub readonly exposed_ticks: Int = 0,
  pub readonly lineup: Lineup,  // It can be out of date for a player who's moving.
  obstacles: Obstacles,
  movers: [Mover; 2],
  is_moving: [Bool; 2] = [false; 2],
  movers_start: Int = 0,
  tracks: List<List<Packed>>,
  home_reach: Mask,
}

pub fn Scene.new(layout: Layout, home_reach: Mask) -> Scene {
  lineup = layout.starting_lineup()
  Scene {
    obstacles: Obstacles(layout.home.size + layout.machine.size),
    movers: [Mover.still(0, lineup.machine[0]); 2],
    lineup,
    tracks: layout.machine.map(rod => mover.packed_track(rod.slot)),
    home_reach,
  }
}

// Copies the real table, with all the players standing still.
pub fn Scene.set(edit self, layout: Layout, tick: Int, puck: Puck, lineup: Lineup) {
  (@tick, @puck, @is_moving) = (tick, puck, [false; 2])
  for index, player in lineup.home {
    @lineup.home[index] = Player { ..player, motion: Push {} }
    @obstacles.place(index, layout.home[index], player)
  }

  for rod, player in lineup.machine { @stand(layout, rod, Player { ..player, motion: Push {} }) }
}

fn Scene.stand(edit self, layout: Layout, rod: Size, player: Player) {
  @lineup.machine[rod] = player
  @obstacles.place(layout.home.size + rod, layout.machine[rod], player)
}

// Has the hands do the same thing in each of the next few ticks.
pub fn Scene.repeat(edit self, layout: Layout, action: Action, ticks: Int) {
  require 0 < ticks <= lanes

  @movers_start = @tick
  for hand, move in action {
    @movers[hand] = Mover.still(0, @lineup.machine[0])
    if move.order is some(order) and order.push != Push {} {
      @movers[hand] = Mover.still(order.rod, @lineup.machine[order.rod])
      @movers[hand].swing(layout.machine[order.rod].slot, order.push, 0, ticks)
      @start_moving(hand)
    }
  }
}

// Has the hands follow a plan, from where they are now. Returns the tick from which each hand that
// has no stroke to make has brought its rod to its pose.
pub fn Scene.follow(edit self, layout: Layout, plan: Plan, pair: Hands) -> Int {
  (@movers_start, @exposed_ticks) = (@tick, 0)
  var settles = 0
  for hand, job in plan.jobs {
    origin = @lineup.machine[job.rod]
    arrival = pair.ticks_to_reach(hand, job.rod)
    if hand == 1 and job.rod == plan.jobs[0].rod {
      // That's the machine's only rod. The first hand never leaves it, so the second never pushes.
      @movers[1] = Mover.still(job.rod, origin)
      if @movers[0].after(mover.lifetime).ticks_to(job.pose) > 0 { settles = mover.lifetime }
    } else if plan.stroke is some(stroke) and stroke.hand == hand {
      (start, end) = (stroke.start - @tick, stroke.end - @tick)
      @movers[hand] = Mover.heading_for(job.rod, origin, job.pose, arrival, start)
      @movers[hand].swing(layout.machine[job.rod].slot, stroke.push, start, end)
    } else {
      @movers[hand] = Mover.heading_for(job.rod, origin, job.pose, arrival, mover.lifetime)
      is_too_far = arrival >= mover.lifetime and origin.ticks_to(job.pose) > 0
      settles = max(settles, if is_too_far { mover.lifetime } else { @movers[hand].settles })
    }

    if @movers[hand].settles > 0 { @start_moving(hand) }
  }

  @tick + settles
}

inline fn Scene.start_moving(edit self, hand: Hand) {
  @is_moving[hand] = true
  @obstacles.lift(@lineup.home.size + @movers[hand].rod)
}

// Stands the moving players still, where they've got to.
pub fn Scene.halt(edit self, layout: Layout) {
  for hand in 0..2 {
    if @is_moving[hand] { @settle(layout, hand) }
  }
}

fn Scene.settle(edit self, layout: Layout, hand: Hand) {
  @is_moving[hand] = false
  @stand(layout, @movers[hand].rod, @movers[hand].after(@tick - @movers_start))
}

// Goes back to when the hands began to follow their plan, and the puck was here.
pub fn Scene.rewind(edit self, layout: Layout, puck: Puck) {
  for hand in 0..2 {
    if @movers[hand].settles > 0 { @stand(layout, @movers[hand].rod, @movers[hand].origin) }
  }

  (@tick, @puck, @is_moving) = (@movers_start, puck, [false; 2])
}

// Whether the puck is stopped, and it's at least this tick.
pub inline fn Scene.is_at_rest(self, from: Int) -> Bool { @puck.is_stopped() & (@tick >= from) }

// Runs at least one tick, and goes on to tick `until`. It leaves off early after a goal or a touch
// by the machine, and returns what happened in that tick. It also leaves off when it `is_at_rest`.
pub simd fn Scene.run(edit self, layout: Layout, until: Int, rests_from: Int) -> Outcome {
  require @tick < until

  loop {
    ray = Ray(@puck)
    ahead = ray.path()
    now = @tick - @movers_start
    var swiped: Lanes = 0
    for hand in 0..2 {
      if not @is_moving[hand] { continue }
      if now >= @movers[hand].settles {
        @settle(layout, hand)
      } else {
        rod = @movers[hand].rod
        swiped |= @movers[hand].near_path(@tracks[rod], layout.machine[rod].stick, now, ahead)
      }
    }

    clear_ticks = (swiped | ahead.near_rink() | @obstacles.near_path(ray, ahead)).trailing_zeros()
    if clear_ticks > 0 {
      @slide(min(clear_ticks, until - @tick), rests_from)
      if @tick == until or @is_at_rest(rests_from) { return Outcome {} }
      if clear_ticks == lanes { continue }
    }

    outcome = @run_tick(layout, (swiped >> clear_ticks) & 1 == 1)
    is_news = outcome.scorer is not none or outcome.touched_by?.side == :machine
    if is_news or @tick == until or @is_at_rest(rests_from) { return outcome }
  }
}

// Runs this many ticks in which the puck touches nothing, or fewer if it comes to rest.
fn Scene.slide(edit self, ticks: Int, rests_from: Int) {
  hint.no_inline()
  var glide = Glide(@puck.velocity), at = @puck.at, left = ticks, exposed_ticks = 0
  while left > 0 and glide.speed > 0 {
    glide.slow_down()
    at = Point { x: at.x + substeps * glide.x, y: at.y + substeps * glide.y }
    exposed_ticks += Int(@home_reach.has(at))
    left -= 1
  }

  @puck = Puck { at, velocity: Point { x: glide.x, y: glide.y } }
  @tick += ticks - left
  idle_ticks = min(left, max(rests_from - @tick, Int(left == ticks)))
  @tick += idle_ticks
  @exposed_ticks += exposed_ticks + idle_ticks * Int(@home_reach.has(at))
}

// Runs one tick in substeps. Unless it `may_be_swiped`, no moving player is in the puck's way.
simd fn Scene.run_tick(edit self, layout: Layout, may_be_swiped: Bool) -> Outcome {
  hint.no_inline()
  for hand in 0..2 {
    if @is_moving[hand] {
      @lineup.machine[@movers[hand].rod] = @movers[hand].during(@tick - @movers_start)
    }
  }

  var puck = copy @puck, outcome = Outcome {}
  var watched: Lanes = if may_be_swiped { 0xffff } else { 0 }
  puck.slow_down()
  for substeps_left in reverse 0..substeps {
    from = puck.at
    puck.at = from.plus(puck.velocity)
    var is_disturbed = false
    for index, group in @obstacles.groups {
      var near = group.near(puck.at) | (group.moving & watched)
      while near != 0 {
        lane = near.trailing_zeros()
        near &= near - 1
        id = rod_id(layout, index * lanes + lane)
        player = if id.side is :home { @lineup.home[id.index] } else { @lineup.machine[id.index] }
        meeting = puck.meet_player(layout.team(id.side)[id.index], player, substeps_left)
        if meeting is :missed { continue }
        if meeting is :hit { outcome.touched_by = id }

        // The puck has moved, so the later players need another look.
        (is_disturbed, watched) = (true, 0xffff)
        near = (group.near(puck.at) | group.moving) & (u16(0xfffe) <<% lane)
      }
    }

    if is_disturbed or not rink.has_room(puck.at, rink.puck_radius) {
      watched = 0xffff
      outcome.scorer = puck.meet_rink(from)
      if outcome.scorer is not none { break }
    }
  }

  @puck = puck
  @tick += 1
  @exposed_ticks += Int(@home_reach.has(puck.at))
  outcome
}

// The obstacles have the home players and then the machine's, which is the order that they meet the
// puck in.
inline fn rod_id(layout: Layout, number: Size) -> RodId {
  if number < layout.home.size {
    RodId { side: :home, index: number }
  } else {
    RodId { side: :machine, index: number - layout.home.size }
  }
}
