// The table as the machine imagines it. The home players stand still.
//
// It gives the puck just the path that `Puck.advance` would. But in most ticks the puck touches
// nothing, so it slides the puck through those in a tight loop, and only takes substeps in the
// rest.
import ./geometry { Point }
import ./hands { Action }
import ./layout { Layout, Lineup }
import ./obstacles { Group, Obstacles, first_player, lanes }
import ./puck { Outcome, Puck, RodId, substeps }
import ./reach { Mask }
import ./slot { Player, Push }
import ./rink

// This is the table as a tick begins.
pub type Scene {
  pub tick: Int = 0,
  pub puck: Puck,
  pub exposed_ticks: Int = 0,  // how often the puck has ended a tick within a home player's reach
  pub readonly lineup: Lineup,
  obstacles: Obstacles,
  home_reach: Mask,
}

pub fn Scene.new(layout: Layout, home_reach: Mask) -> Scene {
  Scene {
    puck: Puck { at: rink.centre },
    lineup: layout.starting_lineup(),
    obstacles: Obstacles(layout),
    home_reach,
  }
}

// Stands all the players still, where they are in this lineup.
pub fn Scene.line_up(edit self, layout: Layout, lineup: Lineup) {
  for index, player in lineup.home {
    @lineup.home[index] = Player { ..player, motion: Push {} }
    @obstacles.place(first_player + index, layout.home[index], player)
  }

  for rod, player in lineup.machine { @stand(layout, rod, player) }
}

// Stands one of the machine's players still.
pub fn Scene.stand(edit self, layout: Layout, rod: Size, player: Player) {
  @lineup.machine[rod] = Player { ..player, motion: Push {} }
  @obstacles.place(first_player + layout.home.size + rod, layout.machine[rod], player)
}

// Says how one of the machine's players moves in the coming tick. Until it stands still again,
// `slide` doesn't look out for it.
pub inline fn Scene.move(edit self, rod: Size, player: Player) {
  @lineup.machine[rod] = player
  @obstacles.lift(first_player + @lineup.home.size + rod)
}

// Runs one tick, in which the machine's hands do this.
pub fn Scene.run_action(edit self, layout: Layout, action: Action) -> Outcome {
  var has_moved = false
  for move in action {
    if move.order is some(order) and order.push != Push {} {
      @move(order.rod, layout.machine[order.rod].slot.moved(@lineup.machine[order.rod], order.push))
      has_moved = true
    }
  }

  if not has_moved and @slide(1) == 1 { return Outcome {} }
  outcome = @run_tick(layout)
  for move in action {
    if move.order is some(order) and order.push != Push {} {
      @stand(layout, order.rod, @lineup.machine[order.rod])
    }
  }

  outcome
}

// Slides the puck for up to this many ticks, and returns how many it did. It leaves off before a
// tick in which the puck might touch something that's standing, and after the one that it stops in.
pub simd fn Scene.slide(edit self, most_ticks: Int) -> Int {
  require most_ticks > 0

  first = copy @obstacles.groups[0]
  others = @obstacles.groups[1..]
  var glide = puck.Glide(@puck.velocity), at = @puck.at, velocity = @puck.velocity
  var ticks = 0, exposed_ticks = 0
  while ticks < most_ticks {
    glide.slow_down()

    // The four substeps end from one to four velocities away.
    (x, y) = (F32(2 * at.x + 5 * glide.x) * 0.5, F32(2 * at.y + 5 * glide.y) * 0.5)
    margin = F32(glide.speed + 1) * 1.5
    if first.near(x, y, margin) != 0 or is_near_any(others, x, y, margin) { break }

    velocity = Point { x: glide.x, y: glide.y }
    at = at.plus(velocity.scaled(substeps, 1))
    exposed_ticks += Int(@home_reach.has(at))
    ticks += 1
    if glide.speed <= 0 { break }
  }

  @puck = Puck { at, velocity }
  @tick += ticks
  @exposed_ticks += exposed_ticks
  ticks
}

inline fn is_near_any(groups: [Group], x: F32, y: F32, margin: F32) -> Bool {
  for group in groups {
    if group.near(x, y, margin) != 0 { return true }
  }

  false
}

// Runs one tick in substeps.
pub simd fn Scene.run_tick(edit self, layout: Layout) -> Outcome {
  var puck = copy @puck, outcome = Outcome {}
  puck.slow_down()
  for substeps_left in reverse 0..substeps {
    from = puck.at
    puck.at = from.plus(puck.velocity)
    var is_disturbed = false
    for index, group in @obstacles.groups {
      var near = group.near(F32(puck.at.x), F32(puck.at.y), 0.0) | group.moving
      while near != 0 {
        lane = near.trailing_zeros()
        near &= near - 1
        number = index * lanes + lane - first_player
        if number < 0 {
          is_disturbed = true
          continue
        }

        is_home = number < layout.home.size
        id = if is_home {
          RodId { side: :home, index: number }
        } else {
          RodId { side: :machine, index: number - layout.home.size }
        }

        player = if is_home { @lineup.home[id.index] } else { @lineup.machine[id.index] }
        meeting = puck.meet_player(layout.team(id.side)[id.index], player, substeps_left)
        if meeting is :missed { continue }
        if meeting is :hit { outcome.touched_by = id }

        // The puck has moved, and may now be near other players.
        is_disturbed = true
        near =
          (group.near(F32(puck.at.x), F32(puck.at.y), 0.0) | group.moving) & (u16(0xfffe) <<% lane)
      }
    }

    if is_disturbed {
      outcome.scorer = puck.meet_rink(from)
      if outcome.scorer is not none { break }
    }
  }

  @puck = puck
  @tick += 1
  @exposed_ticks += Int(@home_reach.has(puck.at))
  outcome
}
