import random
import ./geometry { millimetres, mm }
import ./odd_tables

fn home_team(lines: Str) -> Team { layout.parse("{lines}\nmachine a stick 10 slot 950,70").home }

// The first slot is 44 mm from centre ice, and the others are both 60 mm from it.
const three_rods = """
  home stubby stick 10 slot 400,300 620,300
  home upper stick 56 slot 620,196 400,196
  home lower stick 56 slot 400,316 620,316
  """

test "your rod is the nearest that reaches the puck, or else the nearest, and the first in a tie" {
  rods = home_team(three_rods)
  expect your_rod(rods, none) == 1 and your_rod(rods, millimetres(512, 256)) == 1
  expect your_rod(rods, Point { x: 512 * mm, y: 256 * mm + 1 }) == 2
  expect your_rod(rods, millimetres(512, 275)) == 2  // The stubby stick only just misses.
  expect your_rod(rods, Point { x: 512 * mm, y: 275 * mm + 1 }) == 0
  expect your_rod(rods, millimetres(200, 290)) == 0  // None reaches.
}

// A quick look at the long slot only sees every other millimetre, and so would miss this tie.
test "a long slot is measured as exactly as a short one" {
  rods =
    home_team("home long stick 56 slot 200,196 800,196\nhome short stick 56 slot 490,316 530,316")
  for x in 490..=530 { expect your_rod(rods, millimetres(x, 256)) == 0 }
}

test "the goalie is the rod that gets nearest to the home net, and it can be your rod" {
  rods = home_team("""
    home goalie stick 150 slot 200,256
    home minder stick 20 slot 152,300 152,212
    home twin stick 20 slot 152,256 400,256
    """)

  expect exact_goalie(rods) == 1 and your_rod(rods, millimetres(140, 230)) == 1
}

// Tries each place where a player can stand, in the order of the handles.
fn plain_nearest(rods: [Rod], place: Point, must_reach: Bool) -> Size? {
  var best: Size? = none, least = Int.max_value()
  for index, rod in rods {
    for point in rod.slot.track {
      square = (point.x - place.x).pow(2) + (point.y - place.y).pow(2)
      if must_reach and square >= (rod.stick + 15 * mm).pow(2) { continue }
      if square < least { (best, least) = (index, square) }
    }
  }

  best
}

test "on any table, your rod and the goalie are what a plain search finds" (seed: u32) {
  var rng = random.new(seed)
  rods = layout.parse(odd_tables.any_table(edit rng))
  expect exact_goalie(rods.home) == plain_nearest(rods.home, millimetres(128, 256), false)
  for _ in 0..20 {
    at = odd_tables.at_edge_of_reach(edit rng, rods)
    expect your_rod(rods.home, at)
      == (plain_nearest(rods.home, at, true) else plain_nearest(rods.home, at, false))
  }
}

// Returns what each key starts while the first rod is yours.
fn movements(table_text: Str, keys: [Key]) -> List<Text> {
  rods = home_team(table_text)
  var controls = Controls(rods)
  keys.map(key => controls.press(key, rods, 0) else "nothing")
}

const wing_and_keeper =
  "home wing stick 56 slot 400,60 600,60\nhome keeper stick 20 slot 152,212 152,300"

test "the letters spin your rod, Left and Right slide it, and Up and Down slide the goalie" {
  expect movements(wing_and_keeper, [:x, :z, :s, :a, :left, :down, :down, :right, :up]) == [
    "wing spin 360",
    "wing spin -360",
    "wing spin 30 speed 2",
    "wing spin -30 speed 2",
    "wing slide 40",
    "keeper slide 60",
    "keeper slide 70",
    "wing slide 50",
    "keeper slide 60",
  ]
}

test "an arrow does nothing at the end of a slot" {
  (key, back, last, after) = each((Key.left, Key.right, 0, 10), (Key.right, Key.left, 100, 90))
  expect movements(wing_and_keeper, [key, key, key, key, key, key, back])[4..]
    == ["wing slide {last}", "nothing", "wing slide {after}"]
}

test "Right and Down head for the end whose x + y is greater, or the last point on a tie" {
  (corners, target) = each(
    ("300,300 401,200", 60),
    ("401,200 300,300", 40),
    ("300,300 399,200", 40),
    ("300,300 400,200", 60),
    ("400,200 300,300", 60),
    ("300,300 700,400 299,300", 40),
    ("300,300", 60),
  )

  // A goalie that's your rod too has only one target.
  expect movements("home solo stick 10 slot {corners}", [:right, :up, :down, :left])
    == ["solo slide {target}", "solo slide 50", "solo slide {target}", "solo slide 50"]
}
