// Finds the position in a track that's about the nearest to a point. It takes a coarse look and
// then a fine one, so that a long slot costs no more than a short one. Each look is vector code.
import ./geometry { Point }

const coarse_samples = 24

// The fine look covers a coarse stride on each side in 12 steps or fewer, so it has up to 25
// points.
const fine_steps = 12
const fine_samples = 32

// Vector code loads these at once, where it would build a row of the counter one lane at a time.
const ordinals: List<u8> = List.filled_by(fine_samples, k => u8(k))

// This is sixteen times the rink's length.
type Coordinate = i32 where -(1 << 24) <= it <= 1 << 24

// A run of the finder's points, which are every `step`th of the track from position `from`.
data Stretch { from: Size = 0, start: Size = 0, count: Int = 0 }

pub type Finder {
  // If the track has too few coarse points, the last is repeated.
  coarse_x: [Coordinate; coarse_samples] = [0; coarse_samples],
  coarse_y: [Coordinate; coarse_samples] = [0; coarse_samples],
  stretches: [Stretch; coarse_samples] = [Stretch {}; coarse_samples],

  // The track is dealt into `step` piles, so that the points of a fine look lie side by side.
  step: Size,
  x: List<Coordinate>,
  y: List<Coordinate>,
}

pub fn Finder.new(track: [Point]) -> Finder {
  require track.size > 0

  stride = track.size.ceil_div(coarse_samples)
  step = stride.ceil_div(fine_steps)
  pile_size = track.size.ceil_div(step)
  size = step * pile_size + fine_samples
  var finder = Finder { step, x: List.filled(size, 0), y: List.filled(size, 0) }
  for pile in 0..step {
    var index = pile * pile_size
    for position in pile..track.size by step {
      (finder.x[index], finder.y[index]) = (i32(track[position].x), i32(track[position].y))
      index += 1
    }
  }

  for k in 0..coarse_samples {
    position = min(k, (track.size - 1) / stride) * stride
    (finder.coarse_x[k], finder.coarse_y[k]) = (i32(track[position].x), i32(track[position].y))
    (from, to) = (max(position - stride, 0), min(position + stride + 1, track.size))
    start = from % step * pile_size + from / step
    finder.stretches[k] = Stretch { from, start, count: (to - from).ceil_div(step) }
  }

  finder
}

pub simd fn Finder.nearest(self, point: Point) -> Size {
  x: Coordinate = i32(point.x)
  y: Coordinate = i32(point.y)
  var least = Int.max_value()
  for k in 0..coarse_samples {
    least = min(least, rank(@coarse_x[k] - x, @coarse_y[k] - y, ordinals[k]))
  }

  stretch = @stretches[least & 31]
  xs = @x[stretch.start..stretch.start + fine_samples]
  ys = @y[stretch.start..stretch.start + fine_samples]
  least = Int.max_value()
  for k in 0..fine_samples {
    key = rank(xs[k] - x, ys[k] - y, ordinals[k])
    least = min(least, if k < stretch.count { key } else { Int.max_value() })
  }

  stretch.from + (least & 31) * @step
}

// Of two samples that are as near, the first ranks lower. The low five bits say which it is.
inline fn rank(across: i32, down: i32, sample: Int) -> Int {
  (Int(across) * Int(across) + Int(down) * Int(down)) * 32 + sample
}
