// How someone at the keyboard works the home side's rods.
//
// Rods are chosen here by exact distance, so that the keys work the rod that really is nearest,
// however long its slot is. The machine's choices in jobs.stet look alike, but are estimates on
// purpose, and the two can disagree on a close call.
import ./geometry { Point }
import ./layout { Rod, Team }
import ./rink { Side }

// The keys that move a rod, by the names that they have in a file of keys.
pub type Key = left | right | up | down | x | z | s | a

// An arrow moves a rod's target by this much of its slot.
const stride = 10

// Each player starts this far along its slot.
const halfway = 50

type Percent = Int where 0 <= it <= 100

// Each rod has a target, which is where its last slide was to.
pub type Controls { goalie: Size, targets: List<Percent> }

pub fn Controls.new(rods: Team) -> Controls {
  Controls { goalie: exact_goalie(rods), targets: List.filled(rods.size, halfway) }
}

pub fn Controls.reset_targets(edit self) {
  for edit target in @targets { target = halfway }
}

// Returns the movement that the key starts, as a script has it after the time.
pub fn Controls.press(edit self, key: Key, rods: Team, yours: Size) -> Text? {
  match key {
    :left => @slide(rods, yours, -stride)
    :right => @slide(rods, yours, stride)
    :up => @slide(rods, @goalie, -stride)
    :down => @slide(rods, @goalie, stride)
    :x => "{rods[yours].name} spin 360"
    :z => "{rods[yours].name} spin -360"
    :s => "{rods[yours].name} spin 30 speed 2"
    :a => "{rods[yours].name} spin -30 speed 2"
  }
}

// A positive change is toward the right or the bottom of the screen, however the slot was drawn.
fn Controls.slide(edit self, rods: Team, rod: Size, change: Int) -> Text? {
  target =
    try Percent.of(@targets[rod] + if is_drawn_backward(rods[rod]) { -change } else { change })
  @targets[rod] = target
  "{rods[rod].name} slide {target}"
}

fn is_drawn_backward(rod: Rod) -> Bool {
  (first, last) = (rod.slot.track[0], rod.slot.track[rod.slot.last_position()])
  first.x + first.y > last.x + last.y
}

// Returns the rod that the keys work while the puck is here, or while there's no puck.
pub fn your_rod(rods: Team, puck: Point?) -> Size {
  place = puck else rink.centre
  rods.find_min_by(rod => (not rod.reaches(place), rod.slot.squared_distance(place)))
    else panic("a side has a rod")
}

// Returns the rod that can get nearest to home's net, whatever it's called.
fn exact_goalie(rods: Team) -> Size {
  rods.find_min_by(rod => rod.slot.squared_distance(Side.home.net())) else panic("a side has a rod")
}
