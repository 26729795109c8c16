// Generates tables, and scripts and places for them, for the tests that try any table.
import random
import ./geometry { Point, mm, unit }
import ./layout { Layout, Rod }
import ./rink { Side }

// Each side has from one rod to more than a vector holds. They're called r0, r1 and so on.
pub fn any_table(edit rng: random.Rng) -> Text {
  most_rods = [1, 3, 6, 20][rng.below(4)]
  var text = ""
  for side in ["home", "machine"] {
    for rod in 0..rng.between(1, most_rods) {
      text.add(
        if rod > 0 and rng.below(8) == 0 {
          rod_in_net(edit rng, side, "r{rod}")
        } else {
          any_rod(edit rng, side, "r{rod}", if rod == 0 { 50 } else { 250 })
        }
      )
    }
  }

  text
}

// A rod that's near centre ice is sure to get the puck. Others may go anywhere, and bend.
fn any_rod(edit rng: random.Rng, side: Str, name: Str, spread: Int) -> Text {
  loop {
    stick = if rng.below(4) == 0 { rng.between(10, 150) } else { rng.between(20, 60) }
    var corners = ""
    for _ in 0..rng.between(1, 4) {
      corners.add(
        " {512 + rng.between(-2 * spread, 2 * spread)},{256 + rng.between(-spread, spread)}"
      )
    }

    _ = layout.parse("both {name} stick {stick} slot{corners}") catch _ { continue }
    return "{side} {name} stick {stick} slot{corners}\n"
  }
}

// It starts inside either net or on its goal line, and may come out in front.
pub fn rod_in_net(edit rng: random.Rng, side: Str, name: Str) -> Text {
  is_left = rng.below(2) == 0
  var corners = ""
  for corner in 0..rng.between(1, 3) {
    x = rng.between(98, if corner == 0 { 128 } else { 160 })
    corners.add(" {if is_left { x } else { 1024 - x }},{rng.between(206, 306)}")
  }

  "{side} {name} stick {rng.between(10, 150)} slot{corners}\n"
}

// Returns a script in which these rods never stop moving.
pub fn restless_script(edit rng: random.Rng, rods: [Rod]) -> Text {
  var text = "repeat 2\n"
  for rod in rods {
    text.add("0 {rod.name} spin {rng.between(-3000, 3000)}\n")
    text.add("0 {rod.name} slide {rng.below(50)}\n1 {rod.name} slide {rng.between(50, 100)}\n")
  }

  text
}

// Returns a place that one player just fails to reach. Another may, and it may be off the ice.
pub fn just_out_of_reach(edit rng: random.Rng, rods: Layout) -> Point {
  team = rods.team(Side.all[rng.below(2)])
  rod = team[rng.below(team.size)]
  distance = rod.stick + 15 * mm + rng.below(mm)
  rod.slot.track[rng.below(rod.slot.track.size)].plus(
    geometry.direction(rng.below(360)).scaled(distance, unit)
  )
}

// Returns a place that's within 2 mm, either way, of the end of a stick's reach.
pub fn at_edge_of_reach(edit rng: random.Rng, rods: Layout) -> Point {
  just_out_of_reach(edit rng, rods).plus(Point { x: rng.between(-mm, mm), y: rng.between(-mm, mm) })
}

// Whether no stick could touch a puck here, if each were this much shorter.
pub fn is_out_of_reach(rods: Layout, at: Point, shortening: Int) -> Bool {
  Side.all.all(side => rods.team(side).all(rod => {
    not rod.slot.track.any(point => point.is_within(rod.stick + 15 * mm - shortening, at))
  }))
}
