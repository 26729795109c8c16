import ./lines { complaint }

// Both slots have positions from 0 to 100, and the players start at 50.
const two_rods = "both a stick 40 slot 300,100 400,100\nboth b stick 40 slot 300,200 400,200"

// Returns each home player's position and angle after this many ticks. They line up between the
// times of the goal and the face-off.
fn after(ticks: Int, text: Str, goal: Int = 0, face_off: Int = 0) -> List<(Int, Int)> {
  rods = layout.parse(two_rods)
  var script = parse(text, rods.home), players = rods.starting_positions().home
  for tick in 0..ticks {
    script.play(rods.home, edit players, goal <= tick < face_off)
  }

  players.map(player => (Int(player.position), Int(player.angle)))
}

fn parse_for_two_rods(text: Str) -> Script { parse(text, layout.parse(two_rods).home) }

test "an empty script moves nothing" { expect after(10, "") == [(50, 0), (50, 0)] }

test "a movement starts on time, keeps to its speed and stops when it's done" {
  text = "0.1 a slide 90\n0.1 a spin -100\n0.05 b slide 0 speed 2\n0 b face 270 speed 1"
  expect after(10, text) == [(50, 0), (40, 340)]
  expect after(11, text) == [(58, 344), (38, 338)]
  expect after(99, text) == [(90, 260), (0, 270)]
}

test "a later movement replaces an unfinished one, and on a tie the later line wins" {
  expect after(99, "0 a spin 9000\n0.02 a spin 5\n0 b slide 10\n0 b slide 70")
    == [(50, 37), (70, 0)]
}

test "a repeat starts the script again" {
  expect after(150, "repeat 0.5\n0 a spin 10") == [(50, 30), (50, 0)]
  expect after(151, "repeat 0.5\n0 a spin 10") == [(50, 40), (50, 0)]
}

type Percent = Int where 0 <= it <= 100

test "lining up is a slide 50 and a face 0, in place of any unfinished movements" (
  percent: Percent,
  degrees: i16,
  speed: Speed,
) {
  text = "0 a slide {percent} speed {speed}\n0 a spin {degrees} speed {speed}\n0 b face 180\n"
  by_hand = text + "0.2 a slide 50\n0.2 a face 0\n0.2 b slide 50\n0.2 b face 0"
  for ticks in 20..45 {
    expect after(ticks, text, goal: 20, face_off: 40) == after(ticks, by_hand)
  }
}

test "a movement is skipped from the goal's time until just before the face-off's" {
  (time, expected) = each(
    ("0.19", [(58, 16), (50, 0), (50, 0)]),
    ("0.20", [(50, 0), (50, 0), (50, 0)]),
    ("0.39", [(50, 0), (50, 0), (50, 0)]),
    ("0.40", [(50, 0), (50, 0), (58, 16)]),
  )

  text = "{time} a slide 100\n{time} a spin 9000"
  expect [20, 21, 41].map(ticks => after(ticks, text, goal: 20, face_off: 40)[0]) == expected
}

test "a repeat keeps its beat while the players line up" {
  text = "repeat 0.5\n0.1 a spin 10"
  expect after(160, text, goal: 30, face_off: 130) == [(50, 0), (50, 0)]
  expect after(161, text, goal: 30, face_off: 130) == [(50, 10), (50, 0)]
}

test "the largest spins and far-off times are fine" {
  expect after(1, "0 a spin -9223372036854775808\n90000000000000000 b spin 1")
    == [(50, 344), (50, 0)]
}

// The slot goes 141 mm on the slant, with a corner at each millimetre across, and then 141 mm
// level.
test "halfway along a slot is its middle, even if a part of it is drawn point by point" {
  slant = List.filled_by(101, step => "{200 + step},{100 + step}").join(" ")
  rods = layout.parse("both a stick 20 slot {slant} 441,200")
  (track, middle) = (rods.home[0].slot.track[..], geometry.millimetres(300, 200))
  var script = parse("0 a slide 0\n1 a slide 50", rods.home)
  var players = rods.starting_positions().home
  expect track[players[0].position].is_within(2 * geometry.mm, middle)
  for _ in 0..200 { script.play(rods.home, edit players, is_lining_up: false) }
  expect track[players[0].position].is_within(2 * geometry.mm, middle)
}

test "a mistake is reported" {
  expect complaint(parse_for_two_rods, "\n0 c spin 1") == "2: the home side has no rod called c"
  expect complaint(parse_for_two_rods, "0 a spin")
    == "1: expected SECONDS ROD slide|spin|face AMOUNT [speed N]"
  expect complaint(parse_for_two_rods, "0 a jump 1")
    == "1: a movement has to be slide, spin or face, not 'jump'"
  expect complaint(parse_for_two_rods, "0 a spin x")
    == "1: a spin has to be a whole number of degrees, not 'x'"
  expect complaint(parse_for_two_rods, "0 a slide 101")
    == "1: a slide has to be a whole number from 0 to 100, not '101'"
  expect complaint(parse_for_two_rods, "0 a face 360")
    == "1: an angle has to be a whole number from 0 to 359, not '360'"
  expect complaint(parse_for_two_rods, "0 a spin 1 speed 0")
    == "1: a speed has to be a whole number from 1 to 8, not '0'"
  expect complaint(parse_for_two_rods, "repeat 1\nrepeat 2") == "2: there's already a repeat"
  for text in ["repeat 0", "repeat 1\n1 a spin 1"] {
    expect complaint(parse_for_two_rods, text)
      == "0: the repeat has to come after the start and after every movement"
  }

  for time in ["-1", "1.", ".5", "0.001", "1.-5", "9223372036854775807"] {
    expect complaint(parse_for_two_rods, "{time} a spin 1")
      == "1: expected seconds with up to two decimal places, not '{time}'"
  }
}
