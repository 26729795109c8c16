import ./geometry { millimetres }

fn fits(x: Int, y: Int) -> Bool { has_room_for_puck(millimetres(x, y)) }

// Whether there would be room for a puck whose radius was a millimetre less.
pub fn has_room_for_smaller_puck(at: Point) -> Bool {
  radius = puck_radius - mm
  is_inside_boards(at, radius) and not from_net(at).is_within(radius, geometry.zero)
}

test "the puck fits on open ice, along the boards, in the goal mouth and behind a net" {
  expect fits(512, 256) and fits(512, 12) and fits(512, 500) and fits(129, 256) and fits(50, 256)
}

test "the puck doesn't fit in the boards, a corner, a post or a net" {
  expect not fits(512, 11) and not fits(1013, 256) and not fits(20, 20) and not fits(-500, 256)
  expect not fits(135, 196) and not fits(110, 256) and not fits(914, 256) and not fits(80, 256)
}

test "a goal goes in from the front, between the posts" {
  expect scorer(millimetres(130, 256), millimetres(126, 256)) == :machine
  expect scorer(millimetres(894, 290), millimetres(898, 290)) == :home
  expect scorer(millimetres(130, 340), millimetres(126, 340)) is none
  expect scorer(millimetres(86, 256), millimetres(90, 256)) is none
  expect scorer(millimetres(110, 194), millimetres(110, 198)) is none
}

test "an overlap leads back onto the ice" {
  expect puck_overlap(millimetres(512, 10))
    == Overlap { depth: 2 * mm, outward: Point { x: 0, y: unit } }
  expect puck_overlap(millimetres(945, 256))
    == Overlap { depth: 3 * mm, outward: Point { x: unit, y: 0 } }
  expect puck_overlap(centre) is none
}

test "there's always room on open ice" {
  for x in 0..1024 by 3 {
    for y in 0..512 by 3 {
      if is_open_ice(millimetres(x, y), puck_radius) { expect fits(x, y) }
    }
  }
}
