// The table as the machine imagines it. The home players stand still.
//
// It gives the puck just the path that `Puck.advance` would. But in most ticks the puck touches
// nothing, so it looks ahead for those, slides the puck through them in a tight loop, and only
// takes substeps in the rest.
import hint
import cpu/simd512
import ./geometry { Point }
import ./hands { Action, Hands }
import ./jobs { Hand, Plan }
import ./layout { Layout, Lineup }
import ./mover { Mover, Moves, Packed }
import ./obstacles { Obstacles }
import ./path { Circle, Lanes, Path, Ray, Substeps, lanes }
import ./puck { Glide, Outcome, Puck, RodId, substeps }
import ./reach { Mask }
import ./rink
import ./trail { Bounds, Mark, Trail }
import ./slot { Player, Push }

// This is the table as a tick begins.
pub type Scene {
  pub readonly tick: Int = 0,
  at: Point = rink.centre,  // the puck
  glide: Glide = Glide(geometry.zero),
  // how many have ended with the puck in a home player's reach
  exposure: Int = 0,  // one less than `exposed_ticks` if the puck is in a home player's reach now
  pub readonly lineup: Lineup,  // It can be out of date for a player who's moving.
  obstacles: Obstacles,
  movers: [Mover; 2],
  moves: [Moves; 2] = [Moves(); 2],  // from the last look ahead
  ranges: [Circle; 2] = [Circle {}; 2],
  is_moving: [Bool; 2] = [false; 2],
  movers_start: Int = 0,
  pub readonly trail: Trail = Trail(),
  is_marking: Bool = false,
  on_trail_until: Int = 0,
  tracks: List<List<Packed>>,
  home_reach: Mask,
}

pub fn Scene.new(layout: Layout, home_reach: Mask) -> Scene {
  lineup = layout.starting_lineup()
  Scene {
    obstacles: Obstacles(layout.home.size + layout.machine.size),
    movers: [Mover.still(0, lineup.machine[0]); 2],
    lineup,
    tracks: layout.machine.map(rod => mover.packed_track(rod.slot)),
    home_reach,
  }
}

pub inline fn Scene.puck(self) -> Puck { Puck { at: @at, velocity: @glide.velocity() } }

inline fn Scene.put(edit self, puck: Puck) { (@at, @glide) = (puck.at, Glide(puck.velocity)) }

// How many ticks of following the plan have ended with the puck in a home player's reach.
pub inline fn Scene.exposed_ticks(self) -> Int { @exposure + Int(@home_reach.has(@at)) }

// Copies the real table, with all the players standing still.
pub fn Scene.set(edit self, layout: Layout, tick: Int, puck: Puck, lineup: Lineup) {
  (@tick, @is_moving, @is_marking, @on_trail_until) = (tick, [false; 2], false, tick)
  @put(puck)
  for index, player in lineup.home {
    @lineup.home[index] = Player { ..player, motion: Push {} }
    @obstacles.place(index, layout.home[index], player)
  }

  for rod, player in lineup.machine { @stand(layout, rod, Player { ..player, motion: Push {} }) }
}

fn Scene.stand(edit self, layout: Layout, rod: Size, player: Player) {
  @lineup.machine[rod] = player
  @obstacles.place(layout.home.size + rod, layout.machine[rod], player)
}

// Has the hands do the same thing in each of the next few ticks.
pub fn Scene.repeat(edit self, layout: Layout, action: Action, ticks: Int) {
  require 0 < ticks <= lanes

  @movers_start = @tick
  for hand, move in action {
    @movers[hand] = Mover.still(0, @lineup.machine[0])
    if move.order is some(order) and order.push != Push {} {
      @movers[hand] = Mover.still(order.rod, @lineup.machine[order.rod])
      @movers[hand].swing(layout.machine[order.rod].slot, order.push, 0, ticks)
      @start_moving(layout, hand)
    }
  }
}

// Has the hands follow a plan, from where they are now. Returns the tick from which each hand that
// has no stroke to make has brought its rod to its pose.
pub fn Scene.follow(edit self, layout: Layout, plan: Plan, pair: Hands) -> Int {
  (@movers_start, @exposure) = (@tick, -Int(@home_reach.has(@at)))
  var settles = 0
  for hand, job in plan.jobs {
    origin = @lineup.machine[job.rod]
    arrival = pair.ticks_to_reach(hand, job.rod)
    if hand == 1 and job.rod == plan.jobs[0].rod {
      // That's the machine's only rod. The first hand never leaves it, so the second never pushes.
      @movers[1] = Mover.still(job.rod, origin)
      if @movers[0].after(mover.lifetime).ticks_to(job.pose) > 0 { settles = mover.lifetime }
    } else if plan.stroke is some(stroke) and stroke.hand == hand {
      (start, end) = (stroke.start - @tick, stroke.end - @tick)
      @movers[hand] = Mover.heading_for(job.rod, origin, job.pose, arrival, start)
      @movers[hand].swing(layout.machine[job.rod].slot, stroke.push, start, end)
    } else {
      @movers[hand] = Mover.heading_for(job.rod, origin, job.pose, arrival, mover.lifetime)
      is_too_far = arrival >= mover.lifetime and origin.ticks_to(job.pose) > 0
      settles = max(settles, if is_too_far { mover.lifetime } else { Int(@movers[hand].settles) })
    }

    if @movers[hand].settles > 0 { @start_moving(layout, hand) }
  }

  @tick + settles
}

// Marks the puck's trail from here until the scene is rewound. The plan has to stand still.
pub fn Scene.mark_trail(edit self) {
  @trail.clear()
  @is_marking = true
}

// Has the puck keep to the trail, for up to this many ticks, while the plan can't have changed it.
pub simd fn Scene.join_trail(edit self, layout: Layout, most_ticks: Int) {
  simd512.enable()

  // The trail's last tick may be a goal, which has to be run in order to be reported.
  var ticks = min(most_ticks, @trail.size - 1)
  for hand in 0..2 {
    if not @is_moving[hand] { continue }
    moving = @movers[hand]
    (track, stick) = (@tracks[moving.rod], layout.machine[moving.rod].stick)
    var now = Int(moving.starts) / lanes * lanes
    while now < ticks {
      ahead = @trail.paths[now / lanes]
      swipes = if ahead.enters(@ranges[hand]) {
        moving.near_path(moving.moves(i16(now)), track, stick, ahead)
      } else {
        0
      }

      passed = max(moving.starts - now, 0)
      doubts = (swipes | @trail.bumps[now / lanes]) >> passed
      if doubts != 0 {
        ticks = min(ticks, now + passed + doubts.trailing_zeros())
        break
      }

      now += lanes
    }
  }

  @on_trail_until = @tick + ticks
}

inline fn Scene.start_moving(edit self, layout: Layout, hand: Hand) {
  @ranges[hand] = @movers[hand].range(layout.machine[@movers[hand].rod])
  @is_moving[hand] = true
  @obstacles.lift(@lineup.home.size + @movers[hand].rod)
}

// Stands the moving players still, where they've got to.
pub fn Scene.halt(edit self, layout: Layout) {
  for hand in 0..2 {
    if @is_moving[hand] { @settle(layout, hand) }
  }
}

fn Scene.settle(edit self, layout: Layout, hand: Hand) {
  @is_moving[hand] = false
  @stand(layout, @movers[hand].rod, @movers[hand].after(@tick - @movers_start))
}

// Goes back to when the hands began to follow their plan, and the puck was here.
pub fn Scene.rewind(edit self, layout: Layout, puck: Puck) {
  for hand in 0..2 {
    if @movers[hand].settles > 0 { @stand(layout, @movers[hand].rod, @movers[hand].origin) }
  }

  (@tick, @is_moving, @is_marking) = (@movers_start, [false; 2], false)
  @put(puck)
}

// Whether the puck is stopped, and it's at least this tick.
pub inline fn Scene.is_at_rest(self, from: Int) -> Bool { (@glide.speed == 0) & (@tick >= from) }

// Runs at least one tick, and goes on to tick `until`. It leaves off early after a goal or a touch
// by the machine, and returns what happened in that tick. It also leaves off when it `is_at_rest`.
pub simd fn Scene.run(edit self, layout: Layout, until: Int, rests_from: Int) -> Outcome {
  require @tick < until

  if @tick < @on_trail_until {
    @tick = min(until, @on_trail_until)
    mark = @trail.marks[@tick - @movers_start - 1]
    @put(mark.puck)
    @exposure = mark.exposure
    if @tick == until { return Outcome {} }
  }

  loop {
    first = @tick
    doubts = @look_ahead(layout)
    last = min(until, first + lanes)
    loop {
      // It slides through the next tick that's in doubt, and takes that back if the puck touched.
      doubtful = @tick + (doubts.all >> (@tick - first)).trailing_zeros()
      ticks = min(doubtful + 1, last) - @tick
      if @is_marking { @slide_and_mark(ticks) } else { @slide(ticks, rests_from) }
      if @tick > doubtful {
        lane = doubtful - first
        from = @at.minus(@glide.velocity().scaled(substeps, 1))
        touch =
          @first_touch(layout, Substeps(from, @glide.velocity(), 0), 0, lane, doubts.in_tick(lane))
        if substep_of(touch) < substeps {
          outcome = @collide(layout, from, touch, lane)
          is_news = outcome.scorer is not none or outcome.touched_by?.side == :machine
          if is_news or @tick == until or @is_at_rest(rests_from) { return outcome }
          break
        }
      }

      if @tick == until or @is_at_rest(rests_from) { return Outcome {} }
      if @tick == last { break }
    }
  }
}

// The ticks in which the puck might touch anything at all, a standing player, and each mover.
data Doubts { all: Lanes, standing: Lanes, movers: [Lanes; 2] }

// Which of the players need a closer look.
data Suspects { standing: Bool, movers: [Bool; 2] }

inline fn Doubts.in_tick(self, lane: Int) -> Suspects {
  Suspects {
    standing: (@standing >> lane) & 1 == 1,
    movers: [(@movers[0] >> lane) & 1 == 1, (@movers[1] >> lane) & 1 == 1],
  }
}

// Looks at the next 16 ticks.
inline fn Scene.look_ahead(edit self, layout: Layout) -> Doubts {
  now = @tick - @movers_start
  for hand in 0..2 {
    if @is_moving[hand] & (now >= @movers[hand].settles) { @settle(layout, hand) }
  }

  ray = Ray(@at, @glide.velocity())
  ahead = ray.path()
  var swipes = [Lanes(0); 2]
  for hand in 0..2 {
    if @is_moving[hand] {
      rod = @movers[hand].rod
      moves = @movers[hand].moves(i16(now))
      @moves[hand] = moves
      if not ahead.enters(@ranges[hand]) { continue }
      swipes[hand] = @movers[hand].near_path(moves, @tracks[rod], layout.machine[rod].stick, ahead)
    }
  }

  standing = @obstacles.near_path(ray, ahead)
  Doubts { all: swipes[0] | swipes[1] | standing | ahead.near_rink(), standing, movers: swipes }
}

// Runs this many ticks in which the puck touches nothing, or fewer if it comes to rest.
simd fn Scene.slide(edit self, ticks: Int, rests_from: Int) {
  hint.no_inline()
  var glide = copy @glide, at = @at, left = ticks, exposure = 0
  while glide.speed > puck.friction {
    exposure += Int(@home_reach.has(at))
    glide.slow_down()
    at = Point { x: at.x + substeps * glide.x, y: at.y + substeps * glide.y }
    left -= 1
    if left == 0 { break }
  }

  (@at, @glide) = (at, glide)
  @tick += ticks - left
  @exposure += exposure
  if left > 0 {
    // It's stopped already, or it stops in the next tick without moving.
    idle_ticks = min(left, max(rests_from - @tick, Int(left == ticks or glide.speed > 0)))
    @glide.slow_down()
    @tick += idle_ticks
    @exposure += idle_ticks * Int(@home_reach.has(at))
  }
}

// The same, but it marks the trail, and goes no further once the puck has stopped.
fn Scene.slide_and_mark(edit self, ticks: Int) {
  hint.no_inline()
  for _ in 0..ticks {
    @exposure += Int(@home_reach.has(@at))
    @glide.slow_down()
    @at = @at.plus(@glide.velocity().scaled(substeps, 1))
    @tick += 1
    @trail.add_slide(Mark { puck: @puck(), exposure: @exposure }, @glide.speed)
    if @glide.speed == 0 { return }
  }
}

// A substep in which the puck might touch something. Touches are ordered as they happen.
type Touch = Int

// What's touched is a player's number, or this. The puck meets the rink after the players.
const the_rink = (1 << 56) - 1

inline fn touch_at(substep: Int, number: Size) -> Touch { (substep << 56) + number }
inline fn substep_of(touch: Touch) -> Int { touch >> 56 }
inline fn number_of(touch: Touch) -> Size { touch & the_rink }

// Returns the first touch from substep `first` on, by the rink or a suspect.
inline fn Scene.first_touch(
  self,
  layout: Layout,
  ends: Substeps,
  first: Int,
  lane: Int,
  suspects: Suspects,
) -> Touch {
  var touch = earliest(ends.near_rink(), first, the_rink)
  for index, group in @obstacles.groups {
    if not suspects.standing { break }
    var near: u64 = 0
    for k in 0..substeps { near |= u64(group.near(ends.x[k], ends.y[k])) << (k * lanes) }
    bit = (near >> (first * lanes)).trailing_zeros() + first * lanes
    touch = min(touch, touch_at(bit / lanes, index * lanes + bit % lanes))
  }

  for hand in 0..2 {
    if suspects.movers[hand] {
      rod = @movers[hand].rod
      player = @movers[hand].during(@moves[hand], lane)
      near = mover.near_substeps(player, @tracks[rod], layout.machine[rod].stick, ends)
      touch = min(touch, earliest(near, first, layout.home.size + rod))
    }
  }

  touch
}

inline fn earliest(near: Lanes, first: Int, number: Size) -> Touch {
  touch_at(first + (near >> first).trailing_zeros(), number)
}

// Runs the last tick again from its start, in substeps. It passes over those that touch nothing.
simd fn Scene.collide(edit self, layout: Layout, start: Point, first: Touch, lane: Int) -> Outcome {
  hint.no_inline()
  simd512.enable()
  for hand in 0..2 {
    if @is_moving[hand] {
      @lineup.machine[@movers[hand].rod] = @movers[hand].during(@moves[hand], lane)
    }
  }

  var puck = Puck { at: start, velocity: @glide.velocity() }, outcome = Outcome {}
  var touch = first, done = 0
  var box = Bounds.around(start.plus(puck.velocity)), is_bump = false
  loop {
    from = puck.at.plus(puck.velocity.scaled(substep_of(touch) - done, 1))
    puck.at = from.plus(puck.velocity)
    if @is_marking { box.include(puck.at) }
    var number = number_of(touch)
    while number != the_rink {
      id = rod_id(layout, number)
      player = if id.side is :home { @lineup.home[id.index] } else { @lineup.machine[id.index] }
      if puck.meet_player(layout.team(id.side)[id.index], player, substeps - 1 - substep_of(touch))
          is :hit {
        outcome.touched_by = id
      }

      if @is_marking {
        box.include(puck.at)
        is_bump |= id.side is :machine
      }

      number = @next_near(layout, puck.at, number)
    }

    outcome.scorer = puck.meet_rink(from)
    if @is_marking { box.include(puck.at) }
    done = substep_of(touch) + 1
    if done == substeps or outcome.scorer is not none { break }

    travel = (substeps - done) * max(puck.velocity.x.abs(), puck.velocity.y.abs())
    movers = [
      @is_mover_near(layout, 0, puck.at, travel),
      @is_mover_near(layout, 1, puck.at, travel),
    ]
    touch = @first_touch(layout, Substeps(puck.at, puck.velocity, done), done, lane, Suspects {
      standing: true,
      movers,
    })

    if substep_of(touch) >= substeps {
      puck.at = puck.at.plus(puck.velocity.scaled(substeps - done, 1))
      break
    }
  }

  @put(puck)
  if @is_marking {
    box.include(puck.at)
    @trail.correct(Mark { puck, exposure: @exposure }, box, is_bump)
  }

  outcome
}

// Returns the first player after this one who might touch a puck that's here, or else the rink.
inline fn Scene.next_near(self, layout: Layout, at: Point, after: Size) -> Size {
  var next = the_rink
  for hand in 0..2 {
    number = layout.home.size + @movers[hand].rod
    if number > after and @is_mover_near(layout, hand, at, 0) { next = min(next, number) }
  }

  for index in after / lanes..@obstacles.groups.size {
    passed = max(after + 1 - index * lanes, 0)
    near = u32(@obstacles.groups[index].near(F32(at.x), F32(at.y))) >> passed
    if near != 0 {
      return min(next, index * lanes + passed + near.trailing_zeros())
    }
  }

  next
}

inline fn Scene.is_mover_near(self, layout: Layout, hand: Hand, at: Point, margin: Int) -> Bool {
  rod = @movers[hand].rod
  @is_moving[hand] and puck.is_near(layout.machine[rod], @lineup.machine[rod], at, margin)
}

// The obstacles have the home players and then the machine's, which is the order that they meet the
// puck in.
inline fn rod_id(layout: Layout, number: Size) -> RodId {
  if number < layout.home.size {
    RodId { side: :home, index: number }
  } else {
    RodId { side: :machine, index: number - layout.home.size }
  }
}
