import random
import ./geometry { millimetres }
import ./layout { Layout }
import ./odd_tables

// Returns the rod that a hand waits on while the other minds the net.
fn waiting_rod(rods: [Rod], expected_at: Point) -> Size {
  keeper = goalie(rods)
  plan = covering(rods, keeper, Hands(1, keeper, keeper), rink.centre, expected_at)
  expect plan.jobs[0].rod == keeper
  plan.jobs[1].rod
}

// The machine's rods but for its goalie, in the order of their slots' distance from a place. Of two
// that are as near, the first handle comes first.
fn skaters_by_distance(rods: [Rod], at: Point) -> List<Int> {
  List
    .filled_by(rods.size, index => index)
    .filter(index => index != goalie(rods))
    .sorted_by(index => {
      gap = rods[index].slot.track[rods[index].slot.nearest(at)].minus(at)
      gap.dot(gap)
    })
}

// Returns a place that's within 2 mm, either way, of the end of a stick's reach.
fn at_edge_of_reach(edit rng: random.Rng, rods: Layout) -> Point {
  odd_tables.just_out_of_reach(edit rng, rods)
    .plus(Point { x: rng.between(-mm, mm), y: rng.between(-mm, mm) })
}

test "on any table, a hand waits on the nearest rod that reaches the puck, if there is one" (
  seed: u32,
) {
  var rng = random.new(seed)
  both = layout.parse(odd_tables.any_table(edit rng))
  rods = both.machine[..]
  for _ in 0..50 {
    at = at_edge_of_reach(edit rng, both)
    skaters = skaters_by_distance(rods, at)
    nearest = skaters.first() else goalie(rods)

    // The next test has the tables whose sticks are all alike.
    if skaters.size > 1 and skaters.all(index => rods[index].stick == rods[nearest].stick) {
      return
    }

    reacher = skaters.first_where(index => {
      rods[index].slot.track.any(point => point.is_within(rods[index].stick + 15 * mm, at))
    })

    expect waiting_rod(rods, at) == (reacher else nearest)
  }
}

test "if the sticks but the goalie's are all one length, a hand waits on the nearest rod" (
  seed: u32,
) {
  var rng = random.new(seed), both = layout.parse(odd_tables.any_table(edit rng))
  (keeper, stick) = (goalie(both.machine), rng.between(10, 150) * mm)
  for index in 0..both.machine.size {
    if index != keeper { both.machine[index].stick = stick }
  }

  for _ in 0..50 {
    at = at_edge_of_reach(edit rng, both)
    expect waiting_rod(both.machine, at)
      == (skaters_by_distance(both.machine, at).first() else keeper)
  }
}

test "a tie goes to the first handle, and the goalie is left to mind the net" {
  rods = layout.parse("""
    home idle stick 10 slot 950,70
    machine goalie stick 150 slot 872,256
    machine short stick 10 slot 512,300
    machine upper stick 100 slot 512,156
    machine lower stick 150 slot 512,356
    """).machine

  expect rods[waiting_rod(rods, rink.centre)].name == "upper"
  expect rods[waiting_rod(rods, millimetres(800, 256))].name == "short"
  expect waiting_rod(rods[..1], rink.centre) == 0
}
