import random
import ./controls
import ./geometry { millimetres }
import ./layout { Layout }
import ./odd_tables
import ./samples
import ./skill { Level }

// Returns the rod that a hand waits on while the other minds the net.
fn waiting_rod(rods: [Rod], expected_at: Point) -> Size {
  keeper = estimated_goalie(rods)
  plan = covering(rods, keeper, Hands(1, keeper, keeper), rink.centre, expected_at)
  expect plan.jobs[0].rod == keeper
  plan.jobs[1].rod
}

// The machine's rods but for its goalie, in the order of their slots' distance from a place. Of two
// that are as near, the first handle comes first.
fn skaters_by_distance(rods: [Rod], at: Point) -> List<Int> {
  List
    .filled_by(rods.size, index => index)
    .filter(index => index != estimated_goalie(rods))
    .sorted_by(index => {
      gap = rods[index].slot.track[rods[index].slot.nearest(at)].minus(at)
      gap.dot(gap)
    })
}

test "on any table, a hand waits on the nearest rod that reaches the puck, if there is one" (
  seed: u32,
) {
  var rng = random.new(seed)
  both = layout.parse(odd_tables.any_table(edit rng))
  rods = both.machine[..]
  for _ in 0..50 {
    at = odd_tables.at_edge_of_reach(edit rng, both)
    skaters = skaters_by_distance(rods, at)
    nearest = skaters.first() else estimated_goalie(rods)

    // The next test has the tables whose sticks are all alike.
    if skaters.size > 1 and skaters.all(index => rods[index].stick == rods[nearest].stick) {
      return
    }

    reacher = skaters.first_where(index => {
      rods[index].slot.track.any(point => point.is_within(rods[index].stick + 15 * mm, at))
    })

    expect waiting_rod(rods, at) == (reacher else nearest)
  }
}

test "if the sticks but the goalie's are all one length, a hand waits on the nearest rod" (
  seed: u32,
) {
  var rng = random.new(seed), both = layout.parse(odd_tables.any_table(edit rng))
  (keeper, stick) = (estimated_goalie(both.machine), rng.between(10, 150) * mm)
  for index in 0..both.machine.size {
    if index != keeper { both.machine[index].stick = stick }
  }

  for _ in 0..50 {
    at = odd_tables.at_edge_of_reach(edit rng, both)
    expect waiting_rod(both.machine, at)
      == (skaters_by_distance(both.machine, at).first() else keeper)
  }
}

test "a tie goes to the first handle, and the goalie is left to mind the net" {
  rods = layout.parse("""
    home idle stick 10 slot 950,70
    machine goalie stick 150 slot 872,256
    machine short stick 10 slot 512,300
    machine upper stick 100 slot 512,156
    machine lower stick 150 slot 512,356
    """).machine

  expect rods[waiting_rod(rods, rink.centre)].name == "upper"
  expect rods[waiting_rod(rods, millimetres(800, 256))].name == "short"
  expect waiting_rod(rods[..1], rink.centre) == 0
}

// Both slots come as near to their net, but the sample of the long one misses its nearest point.
test "the machine estimates which rod is its goalie, where the keys measure exactly" {
  rods = layout.parse("both long stick 20 slot 164,21 164,491\nboth post stick 20 slot 164,256")
  expect rods.machine[estimated_goalie(rods.machine)].name == "post"
  expect controls.Controls(rods.home).press(:down, rods.home, 1) == "long slide 60"
}

// The loop passes 25 mm from centre ice, but its sample makes it seem farther than the post, which
// is 31 mm away.
test "the machine only asks which rod reaches the puck if its sticks differ in length" {
  (post_stick, chosen) = each((15, "post"), (14, "loop"))
  rods = layout.parse("""
    home idle stick 10 slot 950,70
    machine loop stick 15 slot 200,223 690,223 690,281 200,281
    machine goalie stick 20 slot 872,212 872,300
    machine post stick {post_stick} slot 512,287
    """).machine

  expect rods[0].reaches(rink.centre) and not rods[2].reaches(rink.centre)
  expect rods[waiting_rod(rods, rink.centre)].name == chosen
}

// Returns how many ticks the hands take to put every player back. None that's back may move again.
fn ticks_to_line_up(rods: Layout, take pair: Hands, take players: List<Player>) -> Int {
  start = rods.starting_positions().machine.map(player => player.pose())
  plan = covering(rods.machine, estimated_goalie(rods.machine), pair, rink.centre, rink.centre)
  for tick in 0..100_000 {
    before = players.map(player => player.pose())
    if before == start { return tick }
    _ = plan.lining_up(rods.machine, pair, players)
      .follow(tick, rods.machine, edit pair, edit players)
    for rod, pose in start {
      if before[rod] == pose { expect players[rod].pose() == pose }
    }
  }

  panic("the players never got back")
}

test "on any table, the hands put every player back, from wherever they are" (seed: u32) {
  var rng = random.new(seed)
  rods = layout.parse(odd_tables.any_table(edit rng))
  var players = rods.starting_positions().machine
  for rod, edit player in players {
    if rng.below(2) == 0 {
      player.position = rng.below(rods.machine[rod].slot.track.size)
    }

    if rng.below(2) == 0 { player.angle = rng.below(360) }
  }

  (hand_time, count) = (rng.between(1, 12), players.size)
  pair = Hands(hand_time, rng.below(count), rng.below(count))
    .after(rng.below(hand_time), [rng.below(count), rng.below(count)])

  // Even one hand alone could go to the first handle, and then work its way along.
  expect ticks_to_line_up(rods, pair, players)
    <= 2 * (count - 1) * hand_time
      + rods.machine.sum(rod => max(rod.slot.track.size.ceil_div(16), 12))
}

// This tries each choice of rods to be as far out of place as they can, from each pair of handles.
test "on the classic table, each level reacts and puts its players back within five seconds" {
  set_time_limit(120s)
  (rods, skill) = (samples.classic_layout(), each(Level.all).skill)
  for strays in 0..1 << 6 {
    var players = rods.starting_positions().machine
    for rod, edit player in players {
      if ((strays >> rod) & 1) == 1 {
        player = Player { position: rods.machine[rod].slot.last_position(), angle: 0 }
      }
    }

    for first in 0..6 {
      for second in 0..6 {
        pair = Hands(skill.hand_time, first, second)
        expect skill.reaction + ticks_to_line_up(rods, pair, players) <= 500
      }
    }
  }
}
