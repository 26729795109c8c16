// Bit masks of the ice that each stick can reach, which are worked out once before a game.
import ./geometry { Point, mm }
import ./layout { Layout, Rod }
import ./rink

// The rink is 128 cells long and 64 wide, so one word holds a whole column.
const cell_bits = 13
pub const cell_size = 1 << cell_bits
pub const columns = rink.length / cell_size
pub const rows = 64

expect cell_size == 8 * mm

// A set of cells. A cell stands for a puck at its centre.
pub type Mask { words: [u64; columns] = [0; columns] }

pub fn cell_centre(column: Int, row: Int) -> Point {
  Point { x: column * cell_size + cell_size / 2, y: row * cell_size + cell_size / 2 }
}

// The point has to be inside the rink.
pub inline fn Mask.has(self, point: Point) -> Bool {
  (@words[point.x >> cell_bits] >> (point.y >> cell_bits)) & 1 == 1
}

pub fn Mask.count(self) -> Int { @words.sum(word => word.count_ones()) }

pub fn Mask.without(self, other: Mask) -> Mask {
  var rest = Mask {}
  for column in 0..columns { rest.words[column] = @words[column] & ~other.words[column] }
  rest
}

// Sweeps a disc along the rod's slot. With a margin, it leaves out that much at the edge.
pub fn of_rod(rod: Rod, margin: Int = 0) -> Mask {
  var mask = Mask {}
  for point in rod.slot.track { mask.add_disc(point, rod.reach() - margin) }
  mask
}

pub fn of_team(team: [Rod], margin: Int = 0) -> Mask {
  var mask = Mask {}
  for rod in team {
    part = of_rod(rod, margin)
    for column in 0..columns { mask.words[column] |= part.words[column] }
  }

  mask
}

// Everywhere that the puck can lie.
pub fn ice() -> Mask {
  var mask = Mask {}
  for column in 0..columns {
    for row in 0..rows {
      if rink.has_room(cell_centre(column, row), rink.puck_radius) {
        mask.words[column] |= u64(1) << row
      }
    }
  }

  mask
}

pub fn unreachable_ice(layout: Layout) -> Mask {
  ice().without(of_team(layout.home)).without(of_team(layout.machine))
}

// A disc covers one run of bits in each column, so it takes a square root and an OR for each.
fn Mask.add_disc(edit self, centre: Point, radius: Int) {
  (left, right) = cells_near(centre.x, radius - 1, columns)
  for column in left..right {
    across = cell_centre(column, 0).x - centre.x
    (top, bottom) = cells_near(centre.y, (radius * radius - across * across - 1).isqrt(), rows)
    if top < bottom {
      @words[column] |= (u64.max_value() >> (rows - (bottom - top))) << top
    }
  }
}

// Returns the range of cells along one axis whose centres are at most `distance` from `middle`.
fn cells_near(middle: Int, distance: Int, count: Int) -> (Int, Int) {
  first = (middle - distance - cell_size / 2 + cell_size - 1).floor_div(cell_size)
  last = (middle + distance - cell_size / 2).floor_div(cell_size)
  (max(first, 0), min(last + 1, count))
}
