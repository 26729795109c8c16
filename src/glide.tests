import ./geometry { unit, zero }
import ./plain_puck
import ./puck { Puck }

test "a glide slows down as the plain puck does, until it stops" {
  for angle in 0..360 by 7 {
    for speed in [6143, 1000 + angle, 24, 23] {
      var plain = Puck { at: zero, velocity: geometry.direction(angle).scaled(speed, unit) }
      var glide = Glide(plain.velocity)
      while not plain.is_stopped() {
        before = plain.velocity
        plain_puck.slow_down(edit plain)
        expect slowed(before) == plain.velocity
        glide.slow_down()
        expect glide.velocity() == plain.velocity
        expect glide.speed == plain.velocity.length()
      }
    }
  }
}
