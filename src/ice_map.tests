import random
import ./odd_tables

fn map_of(rods: Layout) -> List<Text> { draw(rods).lines().map(line => "{line}") }

fn symbol_at(map: [Text], at: Point) -> u8 { map[1 + at.y / (32 * mm)][1 + at.x / (16 * mm)] }

fn percentage(map: [Text]) -> F64 {
  map[19].trim_prefix("Nobody can reach ").cut('%').0.to_float() else panic("it's a number")
}

type Gap = Int where 1 <= it <= 16
type Shift = Int where 0 <= it < 8

// The nets take 104 mm of the strip's 1,000, and the puck can lie on 463,660 mm² in all.
test "the percentage is that of the ice's area, however a strip lies" (gap: Gap, shift: Shift) {
  top = 80 + shift
  bottom = top + 2 * 165 + gap
  rods = layout.parse("""
    home a stick 150 slot 20,{top} 1004,{top}
    machine a stick 150 slot 20,{bottom} 1004,{bottom}
    """)

  exact = 100.0 * F64(896 * gap) / 463_660.0
  expect exact <= percentage(map_of(rods)) < exact + 0.5
}

// A sliver lies between two sticks' reaches, so these places are all at the very edge of one.
test "on any table, the map shows every place where a stopped puck would be out of reach" (
  seed: u32,
) {
  var rng = random.new(seed)
  rods = layout.parse(odd_tables.any_table(edit rng))
  map = map_of(rods)
  for _ in 0..300 {
    at = odd_tables.just_out_of_reach(edit rng, rods)
    if rink.has_room_for_puck(at) and odd_tables.is_out_of_reach(rods, at, 0) {
      expect "#:HM".has(symbol_at(map, at)) and percentage(map) > 0.0
    }
  }
}

// This tries the middle of each square millimetre, which is less than one from any point in it.
test "on any table, the map shows no unreachable ice that isn't there" (seed: u32) {
  var rng = random.new(seed)
  rods = layout.parse(odd_tables.any_table(edit rng))
  map = map_of(rods)

  // A symbol at the edge of a stick's reach is seldom a #, so it tries a place anywhere too.
  anywhere = Point { x: rng.below(rink.length), y: rng.below(rink.width) }
  for near in List.filled_by(3, _ => odd_tables.just_out_of_reach(edit rng, rods)) + [anywhere] {
    if not rink.has_room_for_puck(near) { continue }
    corner = Point { x: near.x - near.x % (16 * mm), y: near.y - near.y % (32 * mm) }
    places = List.filled_by(16 * 32, index => {
      corner.plus(Point { x: index % 16 * mm + mm / 2, y: index / 16 * mm + mm / 2 })
    })

    match symbol_at(map, near) {
      ':' => expect places.any(at => {
        rink.has_room_for_smaller_puck(at) and odd_tables.is_out_of_reach(rods, at, mm)
      })
      '#' => expect places.all(at => {
        not rink.has_room_for_puck(at) or odd_tables.is_out_of_reach(rods, at, mm)
      })
      else => {}
    }
  }
}
