import ./geometry { millimetres }
import ./lines { complaint }

test "a rod for both sides is turned half way round for the machine" {
  layout = parse("# a comment\n\nboth wing stick 40 slot 500,60 800,60 # another\r\n")
  expect layout.home[0].name == "wing" and layout.home[0].stick == 40 * mm
  expect layout.home[0].slot.track[0] == millimetres(500, 60)
  expect layout.machine[0].slot.track[0] == millimetres(524, 452)
  expect layout.machine[0].slot.track[300] == millimetres(224, 452)
  expect layout.starting_positions().machine == [Player { position: 150, angle: 180 }]
}

test "the sides may differ" {
  layout = parse("""
    home a stick 10 slot 300,99
    home b stick 150 slot 400,99
    machine a stick 50 slot 700,99
    """)
  expect layout.team(:home).size == 2 and layout.team(:machine).size == 1
}

test "a mistake is reported with its line" {
  expect complaint(parse, "\nboth a stick 40 slot")
    == "2: expected SIDE NAME stick LENGTH slot X,Y X,Y ..."
  expect complaint(parse, "away a stick 40 slot 300,99")
    == "1: the side has to be home, machine or both, not 'away'"
  expect complaint(parse, "both a stick 151 slot 300,99")
    == "1: a stick's length has to be a whole number from 10 to 150, not '151'"
  expect complaint(parse, "both a stick 40 slot 300") == "1: expected X,Y, not '300'"
  expect complaint(parse, "both a stick 40 slot 300,513")
    == "1: y has to be a whole number from 0 to 512, not '513'"
  expect complaint(parse, "both a stick 40 slot 300,99\nmachine a stick 40 slot 400,99")
    == "2: that side already has a rod called a"
  expect complaint(parse, "both a\u{1b} stick 40 slot 300,99")
    == "1: a rod's name can't have control characters"
  expect complaint(parse, "home a stick 40 slot 300,99") == "0: each side needs at least one rod"
}

test "a slot can't run into the boards, or through a net between its corners" {
  expect complaint(parse, "both a stick 40 slot 300,20 300,0")
    == "1: a would hit the boards or a net at 300,9"
  expect complaint(parse, "both a stick 40 slot 100,100 100,400")
    == "1: a would hit the boards or a net at 100,187"
}

// Returns the square of the distance to the left net's sides or back, all in millimetres.
fn from_frame(x: Int, y: Int) -> Int {
  var least = Int.max_value()
  for along in 88..=128 {
    for side in [196, 316] { least = min(least, (x - along).pow(2) + (y - side).pow(2)) }
  }

  for along in 196..=316 { least = min(least, (x - 88).pow(2) + (y - along).pow(2)) }
  least
}

test "in and around each net, a player is refused just where it's under 10 mm from the frame" {
  for x in 76..=140 {
    for y in 184..=328 {
      is_clear = from_frame(x, y) >= 100
      for place in ["{x},{y}", "{1024 - x},{y}"] {
        table_text = "home a stick 20 slot {place}\nmachine a stick 20 slot 512,256"
        expect (complaint(parse, table_text) == "accepted") == is_clear
      }
    }
  }
}
