import ./geometry { millimetres }

fn bent() -> Slot {
  Slot([millimetres(100, 100), millimetres(200, 100), millimetres(230, 140)])
}

test "the track passes through each corner, a millimetre at a time" {
  track = bent().track
  expect track.size == 151
  expect track[0] == millimetres(100, 100) and track[100] == millimetres(200, 100)
  expect track[125] == millimetres(215, 120) and track[150] == millimetres(230, 140)
}

test "a slot may be a single point, or name a corner twice" {
  expect Slot([millimetres(9, 9)]).track.size == 1
  expect Slot([millimetres(9, 9), millimetres(9, 9), millimetres(9, 11)]).track.size == 3
}

test "a rod stops at the ends of its slot, and still spins" {
  expect bent().moved(Player { position: 3, angle: 5 }, Push { slide: -8, spin: -10 })
    == Player { position: 0, angle: 355, motion: Push { slide: -3, spin: -10 } }
  expect bent().moved(Player { position: 149, angle: 0 }, Push { slide: 8 }).position == 150
}

test "pushing toward a pose gets there" (from: Angle, to: Angle, position: u8) {
  slot = bent()
  pose = Pose { position: position % 151, angle: to }
  var player = Player { position: 75, angle: from }
  for _ in 0..player.ticks_to(pose) { player = slot.moved(player, player.push_toward(pose)) }
  expect player.position == pose.position and player.angle == to
}

test "the nearest position is found" {
  expect bent().nearest(millimetres(0, 0)) == 0 and bent().nearest(millimetres(500, 500)) == 150
  expect bent().nearest(millimetres(133, 20)) == 33
  expect Slot([millimetres(9, 9)]).nearest(millimetres(50, 50)) == 0
}
