import ./geometry { millimetres }
import ./slot { Slot }

type X = Int where 0 <= it <= 1024
type Y = Int where 0 <= it <= 512
type Stick = Int where 10 <= it <= 150
type Bend = Int where -12 <= it <= 12

// The plain version measures from every cell to every point of the track.
test "a mask has just the cells that the stick reaches" (
  x: X,
  y: Y,
  right: Bend,
  down: Bend,
  stick: Stick,
) {
  slot = Slot([millimetres(x, y), millimetres(x + right, y + down)])
  mask = of_rod(Rod { name: "", stick: stick * mm, slot })
  limit = (stick + 15) * 1024
  for column in 0..128 {
    for row in 0..64 {
      cell = millimetres(column * 8 + 4, row * 8 + 4)
      is_near = slot.track.any(point => {
        across = point.x - cell.x
        along = point.y - cell.y
        across * across + along * along < limit * limit
      })

      expect mask.has(cell) == is_near
    }
  }
}
