// What the machine's hands are trying to do, over the next second or so.
import ./geometry { Point, mm }
import ./hands { Action, Hands, Intent, Order }
import ./layout { Rod }
import ./rink { Side }
import ./slot { Player, Pose, Push }

// A covering player keeps this far from the puck, so as not to bump it.
const cover_gap = 55 * mm

pub type Hand = Int where 0 <= it < 2

// A hand goes to the rod, and brings it to the pose.
pub data Job { rod: Size, pose: Pose }

// From tick `start` until tick `end`, one hand swings its rod out of its pose. Then it holds still.
pub data Stroke { hand: Hand, start: Int, end: Int, push: Push, intent: Intent? = none }

pub data Plan { jobs: [Job; 2], stroke: Stroke? = none }

// Follows the plan for one tick, and returns what the hands did.
pub fn Plan.follow(
  self,
  tick: Int,
  rods: [Rod],
  edit pair: Hands,
  edit players: [Player],
) -> Action {
  action = pair.obey([@order(0, tick, players), @order(1, tick, players)])
  hands.apply(action, rods, edit players)
  action
}

fn Plan.order(self, hand: Hand, tick: Int, players: [Player]) -> Order {
  job = @jobs[hand]
  if @stroke is some(stroke) and stroke.hand == hand and tick >= stroke.start {
    if tick >= stroke.end { return Order { rod: job.rod } }
    return Order { rod: job.rod, push: stroke.push, intent: stroke.intent }
  }

  Order { rod: job.rod, push: players[job.rod].push_toward(job.pose) }
}

// Returns a plan in which the hands go to the same rods as in this one, but don't move them.
pub fn Plan.standing_still(self, players: [Player]) -> Plan {
  Plan { jobs: [stay(@jobs[0].rod, players), stay(@jobs[1].rod, players)] }
}

fn stay(rod: Size, players: [Player]) -> Job { Job { rod, pose: players[rod].pose() } }

// Returns what to do in this plan's place, for one tick, while the teams line up. The hands work
// inward from the outermost rods that are out of place, so they never have to pass each other.
pub fn Plan.lining_up(self, rods: [Rod], pair: Hands, players: [Player]) -> Plan {
  var first: Job? = none, last: Job? = none
  for rod, player in players {
    job = Job { rod, pose: rods[rod].starting_pose(:machine) }
    if player.pose() != job.pose { (first, last) = (first else job, job) }
  }

  (some(low), some(high)) = (first, last) else return @standing_still(players)
  Plan { jobs: if pair.places[0] <= pair.places[1] { [low, high] } else { [high, low] } }
}

// Returns the rod that makes the stroke.
pub fn Plan.striker(self) -> Size? { @stroke.map(stroke => @jobs[stroke.hand].rod) }

// Returns this plan with a new stroke. If the other hand was after the same rod, they trade jobs.
pub fn Plan.with_stroke(self, job: Job, stroke: Stroke) -> Plan {
  var jobs = @jobs
  if jobs[1 - stroke.hand].rod == job.rod { jobs.swap(0, 1) }
  jobs[stroke.hand] = job
  Plan { jobs, stroke }
}

// Records what the stroke turned out to be in its trial, which left the puck at a point. For a
// pass, the other hand sets off for the receiver at once, even if that leaves the net unguarded.
pub fn Plan.with_intent(self, intent: Intent?, rods: [Rod], puck: Point) -> Plan {
  stroke = @stroke else return self
  var jobs = @jobs
  if intent is some(:pass(receiver)) { jobs[1 - stroke.hand] = wait_for(rods, receiver, puck) }
  Plan { jobs, stroke: Stroke { ..stroke, intent } }
}

// Returns the rod that the machine takes to be nearest to its net, whatever it's called. On a close
// call, that isn't the one that `controls.exact_goalie` would choose.
pub fn estimated_goalie(rods: [Rod]) -> Size {
  estimated_nearest_rod(rods, Side.machine.net(), _ => true) else panic("a side has a rod")
}

// Of the rods that will do, returns the one that seems nearest to a point. The first wins a tie.
//
// The machine asks this in every round of planning, so it goes by a sample of each slot, which
// costs the same however long the slot is. The keys' rods are measured exactly, in controls.stet.
// Don't merge the two: the machine's misjudgements are part of its play, and without them some
// recordings would replay as other games.
fn estimated_nearest_rod(rods: [Rod], point: Point, will_do: fn(Size) -> Bool) -> Size? {
  var best: Size? = none, least = Int.max_value()
  for index, rod in rods {
    if not will_do(index) { continue }
    gap = rod.slot.track[rod.slot.nearest(point)].minus(point)
    if gap.dot(gap) < least { (best, least) = (index, gap.dot(gap)) }
  }

  best
}

// Returns the rod for the hand that isn't minding the net. It's only the goalie if there's no
// other.
fn rod_to_chase(rods: [Rod], keeper: Size, point: Point) -> Size {
  nearest = estimated_nearest_rod(rods, point, index => index != keeper) else return keeper
  if not does_reach_count(rods, keeper) { return nearest }
  estimated_nearest_rod(rods, point, index => index != keeper and rods[index].reaches(point))
    else nearest
}

// A rod that reaches the puck is only preferred if the sticks but the goalie's differ in length,
// since only then can a farther slot reach a puck that a nearer one can't.
//
// This is a rule, and not just a short cut. Reach is exact and nearness is an estimate, so even
// among equal sticks, asking about reach would overrule the estimate on a close call, and change
// games.
fn does_reach_count(rods: [Rod], keeper: Size) -> Bool {
  var last_stick: Int? = none
  for index, rod in rods {
    if index == keeper { continue }
    if last_stick is some(stick) and stick != rod.stick { return true }
    last_stick = rod.stick
  }

  false
}

// With nothing better to do, one hand minds the net and the other goes where the puck is heading.
pub fn covering(rods: [Rod], keeper: Size, pair: Hands, puck: Point, heading_for: Point) -> Plan {
  chaser = rod_to_chase(rods, keeper, heading_for)
  net = Side.machine.net()
  guard = block(rods, keeper, net.plus(puck.minus(net).at_most(cover_gap)))
  chase = wait_for(rods, chaser, heading_for)
  straight = max(pair.ticks_to_reach(0, keeper), pair.ticks_to_reach(1, chaser))
  crossed = max(pair.ticks_to_reach(1, keeper), pair.ticks_to_reach(0, chaser))
  Plan { jobs: if straight <= crossed { [guard, chase] } else { [chase, guard] } }
}

// Waits for the puck at a point, on the side of it that's nearer the machine's own net.
fn wait_for(rods: [Rod], rod: Size, point: Point) -> Job {
  block(rods, rod, point.plus(Side.machine.net().minus(point).at_most(cover_gap)))
}

// Stands as near to a point as it can, with its stick across the ice toward the middle.
fn block(rods: [Rod], rod: Size, point: Point) -> Job {
  position = rods[rod].slot.nearest(point)
  angle = if rods[rod].slot.track[position].y > rink.centre.y { 270 } else { 90 }
  Job { rod, pose: Pose { position, angle } }
}
