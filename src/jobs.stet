// What each of the machine's hands is trying to do, over the next second or so.
import ./geometry { Point, mm }
import ./hands { Action, Hands, Order }
import ./layout { Rod }
import ./rink { Side }
import ./slot { Player, Pose }

// A covering player keeps this far from the puck, so as not to bump it.
const cover_gap = 55 * mm

// A hand goes to the rod, and brings it to the pose.
pub data Job { rod: Size, pose: Pose }

pub type Jobs = [Job; 2]

fn Job.order(self, player: Player) -> Order { Order { rod: @rod, push: player.push_toward(@pose) } }

// Works at the jobs for one tick, and returns what the hands did.
pub fn work(jobs: Jobs, rods: [Rod], edit pair: Hands, edit players: [Player]) -> Action {
  action = pair.obey([jobs[0].order(players[jobs[0].rod]), jobs[1].order(players[jobs[1].rod])])
  hands.apply(action, rods, edit players)
  action
}

// The goalie is whichever rod can get nearest to the net, whatever it's called.
pub fn goalie(rods: [Rod]) -> Size { nearest_rod(rods, Side.machine.net(), none) }

// Returns the rod that can get nearest to a point. It's only the one to avoid if there's no other.
fn nearest_rod(rods: [Rod], point: Point, avoid: Size?) -> Size {
  var best = 0, least = Int.max_value()
  for index, rod in rods {
    gap = rod.slot.track[rod.slot.nearest(point)].minus(point)
    if index != avoid and gap.dot(gap) < least { (best, least) = (index, gap.dot(gap)) }
  }

  best
}

// With nothing better to do, one hand minds the net and the other follows the puck.
pub fn covering(rods: [Rod], pair: Hands, puck: Point) -> Jobs {
  keeper = goalie(rods)
  chaser = nearest_rod(rods, puck, keeper)
  net = Side.machine.net()
  guard = block(rods, keeper, net.plus(puck.minus(net).at_most(cover_gap)))
  chase = block(rods, chaser, puck.plus(net.minus(puck).at_most(cover_gap)))
  straight = max(pair.ticks_to_reach(0, keeper), pair.ticks_to_reach(1, chaser))
  crossed = max(pair.ticks_to_reach(1, keeper), pair.ticks_to_reach(0, chaser))
  if straight <= crossed { [guard, chase] } else { [chase, guard] }
}

// Stands as near to a point as it can, with its stick across the ice toward the middle.
fn block(rods: [Rod], rod: Size, point: Point) -> Job {
  position = rods[rod].slot.nearest(point)
  angle = if rods[rod].slot.track[position].y > rink.centre.y { 270 } else { 90 }
  Job { rod, pose: Pose { position, angle } }
}
