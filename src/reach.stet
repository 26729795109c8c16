// Bit masks of the ice that each stick can reach, which are worked out once before a game.
import cpu/simd512
import ./geometry { Point, mm }
import ./layout { Rod }
import ./rink

// The rink is 128 cells long and 64 wide, so one word holds a whole column.
const cell_bits = 13
const cell_size = 1 << cell_bits
const columns = rink.length / cell_size
const rows = 64

expect cell_size == 8 * mm

// A set of cells. A cell stands for a puck at its centre.
pub type Mask { words: [u64; columns] = [0; columns] }

fn cell_centre(column: Int, row: Int) -> Point {
  Point { x: column * cell_size + cell_size / 2, y: row * cell_size + cell_size / 2 }
}

// The point has to be inside the rink.
pub inline fn Mask.has(self, point: Point) -> Bool {
  (@words[point.x >> cell_bits] >> (point.y >> cell_bits)) & 1 == 1
}

pub fn union(masks: [Mask]) -> Mask {
  var all = Mask {}
  for mask in masks { all.add(mask) }
  all
}

fn Mask.add(edit self, other: Mask) {
  for column in 0..columns { @words[column] |= other.words[column] }
}

// Sweeps a disc along the rod's slot. With a margin, it leaves out that much at the edge.
pub simd fn of_rod(rod: Rod, margin: Int = 0) -> Mask {
  simd512.enable()
  var mask = Mask {}
  for point in rod.slot.track { mask.add_disc(point, rod.reach() - margin) }
  mask
}

pub fn of_team(team: [Rod]) -> Mask {
  var mask = Mask {}
  for rod in team { mask.add(of_rod(rod)) }
  mask
}

// A disc covers one run of bits in each column, so it takes a square root and an OR for each. It
// does eight columns at once. A root that isn't whole is much further from a whole number than an
// F64 can be out by, so this finds just the cells whose centres are less than the radius away.
inline fn Mask.add_disc(edit self, centre: Point, radius: Int) {
  (left, right) = (max(centre.x - radius, 0), min(centre.x + radius, rink.length - 1))
  limit = F64(radius * radius - 1)
  middle_row = F64(centre.y - cell_size / 2) / F64(cell_size)
  for block in left / (8 * cell_size)..=right / (8 * cell_size) {
    edit words = @words[8 * block..8 * block + 8]
    first_across = F64(cell_centre(8 * block, 0).x - centre.x)
    for k in 0..8 {
      across = first_across + F64(k * cell_size)
      room = limit - across * across
      half_height = room.abs().sqrt() / F64(cell_size)
      top = (middle_row - half_height).ceil().to_int_clamped(0, rows - 1)
      bottom = (middle_row + half_height).floor().to_int_clamped(0, rows - 1)
      run = (u64.max_value() <<% top) & (u64.max_value() >> (rows - 1 - bottom))
      is_on_rink = (middle_row + half_height >= 0.0) & (middle_row - half_height <= F64(rows - 1))
      words[k] |= if (room >= 0.0) & is_on_rink { run } else { 0 }
    }
  }
}
