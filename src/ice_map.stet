// Draws the slots and the unreachable ice as text.
import ./geometry { Point }
import ./layout { Layout }
import ./reach { Mask }
import ./rink

// A character is about twice as tall as it's wide. These are in cells.
const symbol_width = 2
const symbol_height = 4
const map_width = reach.columns / symbol_width
const map_height = reach.rows / symbol_height

// `dead` is the ice that nobody can reach.
pub fn draw(layout: Layout, dead: Mask) -> Text {
  var symbols = List.filled_by(map_width * map_height, index => {
    ice_symbol(dead, index % map_width, index / map_width)
  })

  for rod in layout.home {
    for point in rod.slot.track { symbols[index_of(point)] = 'H' }
  }

  for rod in layout.machine {
    for point in rod.slot.track { symbols[index_of(point)] = 'M' }
  }

  border = "+{"-".repeat(map_width)}+\n"
  var text = copy border
  for row in symbols.chunks(map_width) { text.add("|{row.utf8_lossy()}|\n") }
  text.add(border)
  text.add("H home   M machine   = net   # unreachable   : partly unreachable\n")

  // This rounds up, so that 0.0% means that there's none.
  tenths = (1000 * dead.count()).ceil_div(reach.ice.count())
  text.add("Nobody can reach {tenths / 10}.{tenths % 10}% of the ice.\n")
  text
}

fn index_of(point: Point) -> Int {
  point.y * map_height / rink.width * map_width + point.x * map_width / rink.length
}

fn ice_symbol(dead: Mask, across: Int, down: Int) -> u8 {
  (first_column, first_row) = (across * symbol_width, down * symbol_height)
  ice_cells = reach.ice.count_in(first_column, first_row, symbol_width, symbol_height)
  dead_cells = dead.count_in(first_column, first_row, symbol_width, symbol_height)
  if ice_cells == 0 {
    return if reach.nets.count_in(first_column, first_row, symbol_width, symbol_height) > 0 {
      '='
    } else {
      ' '
    }
  }

  if dead_cells == 0 { '.' } else if dead_cells < ice_cells { ':' } else { '#' }
}
