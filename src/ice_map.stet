// Draws the slots and the unreachable ice as text.
import ./geometry { Point }
import ./layout { Layout }
import ./reach { Mask }
import ./rink

// A character is about twice as tall as it's wide. These are in cells.
const symbol_width = 2
const symbol_height = 4
const map_width = reach.columns / symbol_width
const map_height = reach.rows / symbol_height

pub fn draw(layout: Layout) -> Text {
  ice = reach.ice()
  dead = reach.unreachable_ice(layout)
  var symbols = List.filled_by(map_width * map_height, index => {
    ice_symbol(ice, dead, index % map_width, index / map_width)
  })

  for rod in layout.home {
    for point in rod.slot.track { symbols[index_of(point)] = 'H' }
  }

  for rod in layout.machine {
    for point in rod.slot.track { symbols[index_of(point)] = 'M' }
  }

  border = "+{"-".repeat(map_width)}+\n"
  var text = copy border
  for row in symbols.chunks(map_width) { text.add("|{row.utf8_lossy()}|\n") }
  text.add(border)
  text.add("H home   M machine   = net   # unreachable   : partly unreachable\n")

  // This rounds up, so that 0.0% means that there's none.
  tenths = (1000 * dead.count()).ceil_div(ice.count())
  text.add("Nobody can reach {tenths / 10}.{tenths % 10}% of the ice.\n")
  text
}

fn index_of(point: Point) -> Int {
  point.y * map_height / rink.width * map_width + point.x * map_width / rink.length
}

fn ice_symbol(ice: Mask, dead: Mask, across: Int, down: Int) -> u8 {
  var ice_cells = 0, dead_cells = 0, net_cells = 0
  for column in across * symbol_width..(across + 1) * symbol_width {
    for row in down * symbol_height..(down + 1) * symbol_height {
      cell = reach.cell_centre(column, row)
      ice_cells += Int(ice.has(cell))
      dead_cells += Int(dead.has(cell))
      net_cells += Int(rink.is_in_net(cell))
    }
  }

  if ice_cells == 0 {
    return if net_cells > 0 { '=' } else { ' ' }
  }

  if dead_cells == 0 { '.' } else if dead_cells < ice_cells { ':' } else { '#' }
}
