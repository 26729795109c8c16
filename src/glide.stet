// How the puck slides when nothing is in its way. A velocity is how far it moves in a substep.
import ./geometry { Point, mm }

// A tick is split up so that the puck never moves as far as its own radius at once, and can't jump
// over a post or a stick that's standing still.
pub const substeps = 4
pub const max_speed = 6 * mm

// This is the speed that's lost in each tick, which comes to 0.9 m/s each second.
pub const friction = 23

// For each speed, the share of it that friction leaves, in 2^32ths. It's rounded up, so that a
// product with it comes out just as a division by the speed would.
const kept_shares: List<u32> = List.filled_by(max_speed + 1, speed => kept_share(speed))

fn kept_share(speed: Int) -> u32 {
  if speed <= friction { 0 } else { u32(((speed - friction) << 32) / speed + 1) }
}

// Returns the velocity after a tick's friction.
pub inline fn slowed(velocity: Point) -> Point {
  velocity.scaled(kept_shares[velocity.length()], 1 << 32)
}

type Component = Int where -max_speed <= it <= max_speed
type Speed = Int where 0 <= it <= max_speed

// A velocity that nothing but friction changes, from tick to tick.
pub type Glide {
  pub readonly x: Component,
  pub readonly y: Component,
  pub readonly speed: Speed,
  x_bias: u32,  // These make a shift round toward zero.
  y_bias: u32,
}

pub inline fn Glide.new(velocity: Point) -> Glide {
  speed = velocity.length()
  Glide {
    x: velocity.x,
    y: velocity.y,
    speed,
    x_bias: if velocity.x < 0 { u32.max_value() } else { 0 },
    y_bias: if velocity.y < 0 { u32.max_value() } else { 0 },
  }
}

pub inline fn Glide.velocity(self) -> Point { Point { x: @x, y: @y } }

pub inline fn Glide.stop(edit self) { (@x, @y, @speed) = (0, 0, 0) }

// Does what `slowed` does, with no square root. Rounding takes less than 1.5 more off the
// speed than friction does, so the new one is the first of three whose square fits.
pub inline fn Glide.slow_down(edit self) {
  if @speed <= friction { return @stop() }

  share = Int(kept_shares[@speed])
  @x = (@x * share + Int(@x_bias)) >> 32
  @y = (@y * share + Int(@y_bias)) >> 32
  high = @speed - friction
  spare = @x * @x + @y * @y - high * high
  @speed = high + (spare >> 63) + ((spare + 2 * high - 1) >> 63)
}
