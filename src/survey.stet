// Finds the ice that nobody can reach, down to the thinnest sliver. The reach masks won't do for
// that, since a strip can run between the centres of their cells.
//
// It splits the rink into ever smaller squares, until each is all within reach or all beyond it.
import ./geometry { Point, mm }
import ./layout { Layout }
import ./rink { Side }

// A square this small only has ice if a corner does, since the farthest that it gets from the
// boards or from a net is at a corner.
const largest_patch = 8 * mm

// The size is a power of two, and the corner's coordinates are multiples of it.
pub data Square { top_left: Point, size: Int }

const halves = [
  Square { top_left: geometry.zero, size: rink.width },
  Square { top_left: Point { x: rink.centre.x, y: 0 }, size: rink.width },
]

// Where a stick can touch the puck, from one point of its slot. A table has thousands of these.
data Disc { x: i32, y: i32, radius: i32 }

fn Disc.centre(self) -> Point { Point { x: @x, y: @y } }
fn Disc.has(self, point: Point) -> Bool { point.is_within(@radius, @centre()) }

// Passes on patches that don't overlap, and that have all the unreachable ice between them. A
// square millimetre is included if any of it is unreachable ice.
pub fn each_unreachable_patch(layout: Layout, handle: fn(Square)) {
  var discs = List<Disc>()
  discs.reserve(Side.all.sum(side => layout.team(side).sum(rod => rod.slot.track.size)))
  for side in Side.all {
    for rod in layout.team(side) {
      for point in rod.slot.track {
        discs.push(Disc { x: i32(point.x), y: i32(point.y), radius: i32(rod.reach()) })
      }
    }
  }

  for half in halves { each_patch(half, edit discs, handle) }
}

// The same, for everywhere that the puck can lie.
pub fn each_ice_patch(handle: fn(Square)) {
  var discs = List<Disc>()
  for half in halves { each_patch(half, edit discs, handle) }
}

// Passes on the ice in the square that's outside all the discs, which it reorders.
fn each_patch(square: Square, edit discs: [Disc], handle: fn(Square)) {
  if square.size == mm {
    if has_ice_outside(square, edit discs) { handle(square) }
    return
  }

  near = gather(square, edit discs) else return
  if square.size <= largest_patch {
    corners_on_ice = square.corners().count(corner => is_ice(corner))
    if corners_on_ice == 0 { return }
    if corners_on_ice == 4 and near == 0 { return handle(square) }
  }

  for quarter in square.quarters() { each_patch(quarter, edit discs[..near], handle) }
}

// The splitting ends at a single point, since no disc has only a part of that.
fn has_ice_outside(square: Square, edit discs: [Disc]) -> Bool {
  near = gather(square, edit discs) else return false
  var has_ice = false
  for corner in square.corners() {
    if not is_ice(corner) { continue }
    if not discs[..near].any(disc => disc.has(corner)) { return true }
    has_ice = true
  }

  has_ice and square.quarters().any(quarter => has_ice_outside(quarter, edit discs[..near]))
}

// Moves the discs that have some of the square in them to the front, and returns how many there
// are. It's none if one of them has all of the square.
fn gather(square: Square, edit discs: [Disc]) -> Size? {
  var near = 0
  for index in 0..discs.size {
    disc = discs[index]
    if not disc.has(square.nearest_to(disc.centre())) { continue }
    if disc.has(square.farthest_from(disc.centre())) { return none }
    discs.swap(index, near)
    near += 1
  }

  near
}

fn is_ice(at: Point) -> Bool { rink.has_room_for_puck(at) }

// This is the last point that's in the square.
pub fn Square.bottom_right(self) -> Point { @top_left.plus(Point { x: @size - 1, y: @size - 1 }) }

fn Square.nearest_to(self, point: Point) -> Point {
  (low, high) = (@top_left, @bottom_right())
  Point { x: point.x.clamp(low.x, high.x), y: point.y.clamp(low.y, high.y) }
}

fn Square.farthest_from(self, point: Point) -> Point {
  (low, high) = (@top_left, @bottom_right())
  Point {
    x: if point.x - low.x > high.x - point.x { low.x } else { high.x },
    y: if point.y - low.y > high.y - point.y { low.y } else { high.y },
  }
}

fn Square.corners(self) -> [Point; 4] {
  (low, high) = (@top_left, @bottom_right())
  [low, Point { ..low, x: high.x }, Point { ..low, y: high.y }, high]
}

fn Square.quarters(self) -> [Square; 4] {
  [@quarter(0, 0), @quarter(1, 0), @quarter(0, 1), @quarter(1, 1)]
}

fn Square.quarter(self, column: Int, row: Int) -> Square {
  size = @size / 2
  Square { top_left: @top_left.plus(Point { x: column * size, y: row * size }), size }
}
