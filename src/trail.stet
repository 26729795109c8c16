// Where the puck goes while the machine stands still. Every trial of a round starts the same way,
// so each takes the puck from here until one of its moving players might make a difference.
import ./geometry { Point }
import ./path { Lanes, Path, lanes }
import ./puck { Puck }

// This is enough for the longest slide that a trial follows.
const blocks = 13
const capacity = blocks * lanes

// The puck as a tick leaves it, and the scene's count of exposed ticks.
pub data Mark { puck: Puck = Puck { at: geometry.zero }, exposure: Int = 0 }

pub type Trail {
  pub readonly size: Size = 0,
  pub readonly marks: [Mark; capacity] = [Mark {}; capacity],
  pub readonly paths: [Path; blocks] = [Path {}; blocks],
  pub readonly bumps: [Lanes; blocks] = [0; blocks],  // when it met one of the machine's players
}

pub fn Trail.new() -> Trail { Trail {} }

pub fn Trail.clear(edit self) { (@size, @bumps) = (0, [0; blocks]) }

// Adds a tick in which the puck touched nothing.
pub inline fn Trail.add_slide(edit self, mark: Mark, speed: Int) {
  (at, velocity) = (mark.puck.at, mark.puck.velocity)
  x = F32(velocity.x).mul_add(-1.5, F32(at.x))
  y = F32(velocity.y).mul_add(-1.5, F32(at.y))
  @add(mark, x, y, 1.5 * F32(speed + 1))
}

// Replaces the last tick with one in which the puck bounced about inside a box.
pub fn Trail.correct(edit self, mark: Mark, box: Bounds, is_bump: Bool) {
  @size -= 1
  @bumps[@size / lanes] |= u16(is_bump) << (@size % lanes)
  (middle, diagonal) = (box.low.plus(box.high), box.high.minus(box.low))
  @add(mark, 0.5 * F32(middle.x), 0.5 * F32(middle.y), 0.5 * F32(diagonal.length() + 1))
}

inline fn Trail.add(edit self, mark: Mark, x: F32, y: F32, margin: F32) {
  @marks[@size] = mark
  edit block = @paths[@size / lanes]
  (block.x[@size % lanes], block.y[@size % lanes], block.margin[@size % lanes]) = (x, y, margin)
  @size += 1
}

// The smallest upright box around some points.
pub data Bounds { low: Point, high: Point }

pub inline fn Bounds.around(point: Point) -> Bounds { Bounds { low: point, high: point } }

pub inline fn Bounds.include(edit self, point: Point) {
  @low = Point { x: min(@low.x, point.x), y: min(@low.y, point.y) }
  @high = Point { x: max(@high.x, point.x), y: max(@high.y, point.y) }
}
