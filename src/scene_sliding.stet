// Runs the scene through the ticks in which the puck touches nothing.
part of scene

// The scene has done no more than this many ticks' work. In a tick it may look ahead, slide the
// puck, and run that slide again in substeps.
pub spec fn has_worked_at_most(ticks: Int) -> Bool {
  Scene.look_ahead.calls.size <= ticks
    and Glide.slow_down.calls.size <= ticks
    and Scene.collide.calls.size <= ticks
}

// Runs at least one tick, and goes on to tick `until`. It leaves off early after a goal or a touch
// by the machine, and returns what happened in that tick. It also leaves off when it `is_at_rest`.
pub simd fn Scene.run(edit self, layout: Layout, until: Int, rests_from: Int) -> Outcome {
  require @tick < until
  claim old @tick < @tick <= until
  claim has_worked_at_most(@tick - old @tick)

  if @tick < @on_trail_until {
    @tick = min(until, @on_trail_until)
    mark = @trail.marks[@tick - @movers_start - 1]
    @put(mark.puck)
    @exposure = mark.exposure
    if @tick == until { return Outcome {} }
  }

  loop {
    invariant old @tick <= @tick < until and has_worked_at_most(@tick - old @tick)

    first = @tick
    doubts = @look_ahead(layout)
    last = min(until, first + lanes)
    loop {
      invariant Glide.slow_down.calls.size <= @tick - old @tick
      invariant Scene.collide.calls.size <= @tick - old @tick

      // The look ahead is paid for by the first tick that follows it.
      invariant Scene.look_ahead.calls.size <= first + 1 - old @tick

      // No claim needs this, but without it the season takes about 6% longer.
      invariant first <= @tick < last

      // It slides through the next tick that's in doubt, and takes that back if the puck touched.
      doubtful = @tick + (doubts.all >> (@tick - first)).trailing_zeros()
      ticks = min(doubtful + 1, last) - @tick
      if @is_marking { @slide_and_mark(ticks) } else { @slide(ticks, rests_from) }
      if @tick > doubtful {
        lane = doubtful - first
        from = @at.minus(@glide.velocity().scaled(substeps, 1))
        touch =
          @first_touch(layout, Substeps(from, @glide.velocity(), 0), 0, lane, doubts.in_tick(lane))
        if substep_of(touch) < substeps {
          outcome = @collide(layout, from, touch, lane)
          is_news = outcome.scorer is not none or outcome.touched_by?.side == :machine
          if is_news or @tick == until or @is_at_rest(rests_from) { return outcome }
          break
        }
      }

      if @tick == until or @is_at_rest(rests_from) { return Outcome {} }
      if @tick == last { break }
    }
  }
}

// The ticks in which the puck might touch anything at all, a standing player, and each mover.
data Doubts { all: Lanes, standing: Lanes, movers: [Lanes; 2] }

// Which of the players need a closer look.
data Suspects { standing: Bool, movers: [Bool; 2] }

inline fn Doubts.in_tick(self, lane: Int) -> Suspects {
  Suspects {
    standing: (@standing >> lane) & 1 == 1,
    movers: [(@movers[0] >> lane) & 1 == 1, (@movers[1] >> lane) & 1 == 1],
  }
}

// Looks at the next 16 ticks.
inline fn Scene.look_ahead(edit self, layout: Layout) -> Doubts {
  now = @tick - @movers_start
  for hand in 0..2 {
    if @is_moving[hand] & (now >= @movers[hand].settles) { @settle(layout, hand) }
  }

  ray = Ray(@at, @glide.velocity())
  ahead = ray.path()
  var swipes = [Lanes(0); 2]
  for hand in 0..2 {
    if @is_moving[hand] {
      rod = @movers[hand].rod
      moves = @movers[hand].moves(i16(now))
      @moves[hand] = moves
      if not ahead.enters(@ranges[hand]) { continue }
      swipes[hand] = @movers[hand].near_path(moves, @tracks[rod], layout.machine[rod].stick, ahead)
    }
  }

  standing = @obstacles.near_path(ray, ahead)
  Doubts { all: swipes[0] | swipes[1] | standing | ahead.near_rink(), standing, movers: swipes }
}

// Runs this many ticks in which the puck touches nothing, or fewer if it comes to rest.
simd fn Scene.slide(edit self, ticks: Int, rests_from: Int) {
  require ticks > 0
  claim old @tick < @tick <= old @tick + ticks
  claim Glide.slow_down.calls.size <= @tick - old @tick

  var glide = copy @glide, at = @at, left = ticks, exposure = 0
  while glide.speed > friction {
    exposure += Int(@home_reach.has(at))
    glide.slow_down()
    at = Point { x: at.x + substeps * glide.x, y: at.y + substeps * glide.y }
    left -= 1
    if left == 0 { break }
  }

  (@at, @glide) = (at, glide)
  @tick += ticks - left
  @exposure += exposure
  if left > 0 {
    // It's stopped already, or it stops in the next tick without moving.
    idle_ticks = min(left, max(rests_from - @tick, Int(left == ticks or glide.speed > 0)))
    @glide.stop()
    @tick += idle_ticks
    @exposure += idle_ticks * Int(@home_reach.has(at))
  }
}

// The same, but it marks the trail, and goes no further once the puck has stopped.
fn Scene.slide_and_mark(edit self, ticks: Int) {
  require ticks > 0
  claim old @tick < @tick <= old @tick + ticks
  claim Glide.slow_down.calls.size <= @tick - old @tick

  for _ in 0..ticks {
    @exposure += Int(@home_reach.has(@at))
    @glide.slow_down()
    @at = @at.plus(@glide.velocity().scaled(substeps, 1))
    @tick += 1
    @trail.add_slide(Mark { puck: @puck(), exposure: @exposure }, @glide.speed)
    if @glide.speed == 0 { return }
  }
}
