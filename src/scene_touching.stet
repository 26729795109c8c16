// Finds out whether the puck touches anything in a tick that's in doubt, and bounces it if so.
part of scene

// A substep in which the puck might touch something. Touches are ordered as they happen.
type Touch = Int

// What's touched is a player's number, or this. The puck meets the rink after the players.
const the_rink = (1 << 56) - 1

inline fn touch_at(substep: Int, number: Size) -> Touch { (substep << 56) + number }
inline fn substep_of(touch: Touch) -> Int { touch >> 56 }
inline fn number_of(touch: Touch) -> Size { touch & the_rink }

// Returns the first touch from substep `first` on, by the rink or a suspect.
inline fn Scene.first_touch(
  self,
  layout: Layout,
  ends: Substeps,
  first: Int,
  lane: Int,
  suspects: Suspects,
) -> Touch {
  claim substep_of(result) >= first

  var touch = earliest(ends.near_rink(), first, the_rink)
  for index, group in @obstacles.groups {
    if not suspects.standing { break }
    var near: u64 = 0
    for k in 0..substeps { near |= u64(group.near(ends.x[k], ends.y[k])) << (k * lanes) }
    bit = (near >> (first * lanes)).trailing_zeros() + first * lanes
    touch = min(touch, touch_at(bit / lanes, index * lanes + bit % lanes))
  }

  for hand in 0..2 {
    if suspects.movers[hand] {
      rod = @movers[hand].rod
      player = @movers[hand].during(@moves[hand], lane)
      near = mover.near_substeps(player, @tracks[rod], layout.machine[rod].stick, ends)
      touch = min(touch, earliest(near, first, layout.home.size + rod))
    }
  }

  touch
}

inline fn earliest(near: Lanes, first: Int, number: Size) -> Touch {
  touch_at(first + (near >> first).trailing_zeros(), number)
}

// Runs the last tick again from its start, in substeps. It passes over those that touch nothing.
simd fn Scene.collide(edit self, layout: Layout, start: Point, first: Touch, lane: Int) -> Outcome {
  proved require 0 <= substep_of(first) < substeps
  claim Puck.meet_rink.calls.size <= substeps

  simd512.enable()
  for hand in 0..2 {
    if @is_moving[hand] {
      @positions.machine[@movers[hand].rod] = @movers[hand].during(@moves[hand], lane)
    }
  }

  var puck = Puck { at: start, velocity: @glide.velocity() }, outcome = Outcome {}
  var touch = first, done = 0
  var box = Bounds.around(start.plus(puck.velocity)), is_bump = false
  loop {
    invariant Puck.meet_rink.calls.size <= substep_of(touch) < substeps

    from = puck.at.plus(puck.velocity.scaled(substep_of(touch) - done, 1))
    var substep = Substep { from, left: substeps - 1 - substep_of(touch) }
    puck.at = from.plus(puck.velocity)
    if @is_marking { box.include(puck.at) }
    var number = number_of(touch)
    while number != the_rink {
      id = rod_id(layout, number)
      player = if id.side is :home {
        @positions.home[id.index]
      } else {
        @positions.machine[id.index]
      }

      if puck.meet_player(layout.team(id.side)[id.index], player, edit substep) is :hit {
        outcome.touched_by = id
      }

      if @is_marking {
        box.include(puck.at)
        is_bump |= id.side is :machine
      }

      number = @next_near(layout, puck.at, number)
    }

    outcome.scorer = puck.meet_rink(substep)
    if @is_marking { box.include(puck.at) }
    done = substep_of(touch) + 1
    if done == substeps or outcome.scorer is not none { break }

    travel = (substeps - done) * max(puck.velocity.x.abs(), puck.velocity.y.abs())
    movers = [
      @is_mover_near(layout, 0, puck.at, travel),
      @is_mover_near(layout, 1, puck.at, travel),
    ]
    touch = @first_touch(layout, Substeps(puck.at, puck.velocity, done), done, lane, Suspects {
      standing: true,
      movers,
    })

    if substep_of(touch) >= substeps {
      puck.at = puck.at.plus(puck.velocity.scaled(substeps - done, 1))
      break
    }
  }

  @put(puck)
  if @is_marking {
    box.include(puck.at)
    @trail.correct(Mark { puck, exposure: @exposure }, box, is_bump)
  }

  outcome
}

// Returns the first player after this one who might touch a puck that's here, or else the rink.
inline fn Scene.next_near(self, layout: Layout, at: Point, after: Size) -> Size {
  var next = the_rink
  for hand in 0..2 {
    number = layout.home.size + @movers[hand].rod
    if number > after and @is_mover_near(layout, hand, at, 0) { next = min(next, number) }
  }

  for index in after / lanes..@obstacles.groups.size {
    passed = max(after + 1 - index * lanes, 0)
    near = u32(@obstacles.groups[index].near(F32(at.x), F32(at.y))) >> passed
    if near != 0 {
      return min(next, index * lanes + passed + near.trailing_zeros())
    }
  }

  next
}

inline fn Scene.is_mover_near(self, layout: Layout, hand: Hand, at: Point, margin: Int) -> Bool {
  rod = @movers[hand].rod
  @is_moving[hand] and puck.is_near(layout.machine[rod], @positions.machine[rod], at, margin)
}

// The obstacles have the home players and then the machine's, which is the order that they meet the
// puck in.
inline fn rod_id(layout: Layout, number: Size) -> RodId {
  if number < layout.home.size {
    RodId { side: :home, index: number }
  } else {
    RodId { side: :machine, index: number - layout.home.size }
  }
}
