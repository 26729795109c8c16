// Draws the slots and the unreachable ice as text.
import ./geometry { Point, mm }
import ./layout { Layout }
import ./rink
import ./survey { Square }

// A character is about twice as tall as it's wide.
const symbol_width = 16 * mm
const symbol_height = 32 * mm
const map_width = rink.length / symbol_width
const map_height = rink.width / symbol_height

// How much ice each symbol stands for.
const ice_areas: List<Int> = measure_ice()

fn measure_ice() -> List<Int> {
  var areas = List.filled(map_width * map_height, 0)
  survey.each_ice_patch(patch => add_area(edit areas, patch))
  areas
}

pub fn draw(layout: Layout) -> Text {
  var dead_areas = List.filled(ice_areas.size, 0)
  survey.each_unreachable_patch(layout, patch => add_area(edit dead_areas, patch))
  var symbols = List.filled_by(dead_areas.size, index => ice_symbol(index, dead_areas[index]))
  for rod in layout.home {
    for point in rod.slot.track { symbols[index_of(point)] = 'H' }
  }

  for rod in layout.machine {
    for point in rod.slot.track { symbols[index_of(point)] = 'M' }
  }

  border = "+{"-".repeat(map_width)}+\n"
  var text = copy border
  for row in symbols.chunks(map_width) { text.add("|{row.utf8_lossy()}|\n") }
  text.add(border)
  text.add("H home   M machine   = net   # unreachable   : partly unreachable\n")

  // This rounds up, so that 0.0% means that there's none.
  tenths = (1000 * dead_areas.sum()).ceil_div(ice_areas.sum())
  text.add("Nobody can reach {tenths / 10}.{tenths % 10}% of the ice.\n")
  text
}

fn index_of(point: Point) -> Int { point.y / symbol_height * map_width + point.x / symbol_width }

// No patch lies across two symbols.
fn add_area(edit areas: [Int], patch: Square) {
  areas[index_of(patch.top_left)] += patch.size * patch.size
}

fn ice_symbol(index: Int, dead_area: Int) -> u8 {
  if ice_areas[index] == 0 {
    middle = Point {
      x: index % map_width * symbol_width + symbol_width / 2,
      y: index / map_width * symbol_height + symbol_height / 2,
    }

    return if rink.is_in_net(middle) { '=' } else { ' ' }
  }

  if dead_area == 0 { '.' } else if dead_area < ice_areas[index] { ':' } else { '#' }
}
