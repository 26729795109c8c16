import ./geometry { millimetres }

fn unreachable_ice(table_text: Str) -> List<Square> {
  var patches = List<Square>()
  each_unreachable_patch(layout.parse(table_text), patch => patches.push(patch))
  patches
}

fn has(patches: [Square], at: Point) -> Bool { patches.any(patch => patch.nearest_to(at) == at) }

test "ice that either side reaches isn't unreachable" {
  dead = unreachable_ice("both a stick 40 slot 300,100 400,100")
  expect has(dead, rink.centre) and has(dead, millimetres(350, 160))
  expect not has(dead, millimetres(350, 150)) and not has(dead, millimetres(674, 362))
  expect not has(dead, millimetres(4, 4)) and not has(dead, millimetres(108, 256))
}

test "long sticks can leave no ice unreachable" {
  expect unreachable_ice("both a stick 150 slot 60,128 964,128").is_empty()
}

test "all the ice is each square millimetre that the puck can lie in, just once" {
  var times_found = List.filled(1024 * 512, 0)
  each_ice_patch(patch => {
    for y in patch.top_left.y / mm..=patch.bottom_right().y / mm {
      for x in patch.top_left.x / mm..=patch.bottom_right().x / mm {
        times_found[1024 * y + x] += 1
      }
    }
  })

  for index, times in times_found {
    square = Square { top_left: millimetres(index % 1024, index / 1024), size: mm }
    expect times == Int(square.corners().any(corner => is_ice(corner)))
  }
}
