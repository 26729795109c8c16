// How someone at the keyboard works the home side's rods.
import ./geometry { Point }
import ./layout { Team }
import ./rink { Side }

// Returns the rod that the keys work while the puck is here, or while there's no puck.
pub fn your_rod(rods: Team, puck: Point?) -> Size {
  place = puck else rink.centre
  rods.find_min_by(rod => (not rod.reaches(place), rod.slot.squared_distance(place)))
    else panic("a side has a rod")
}

// The goalie is whichever rod can get nearest to the net, whatever it's called.
pub fn goalie(rods: Team) -> Size {
  rods.find_min_by(rod => rod.slot.squared_distance(Side.home.net())) else panic("a side has a rod")
}
