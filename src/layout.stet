// The user's table: each side's rods, read from lines such as
//
//   both goalie stick 26 slot 150,216 150,296
import ./geometry { Point, mm }
import ./lines { FileError, Mistake }
import ./rink { Side }
import ./slot { Player, Pose, Slot }

pub const blade_radius = 3 * mm

// A shorter stick is inside the body. The tip of a longer one could jump over the puck.
const shortest_stick = 10
const longest_stick = 150

// The stick runs straight out from the middle of the player.
pub data Rod { name: Text, stick: Int, slot: Slot }

// A side's rods are in the order that their handles are in.
pub type Team = List<Rod> where it.size > 0

pub data Layout { home: Team, machine: Team }

// Where every player is in one tick, in the same order as the rods.
pub data Positions { home: List<Player>, machine: List<Player> }

// Each rod has a player, who's at a point of that rod's track.
pub spec fn are_in_slots(rods: [Rod], players: [Player]) -> Bool {
  players.size == rods.size
    and every index in 0..rods.size { players[index].position < rods[index].slot.track.size }
}

// Each player has made one tick's move.
pub spec fn are_one_tick_apart(before: [Player], after: [Player]) -> Bool {
  after.size == before.size
    and every index in 0..before.size { slot.is_one_tick_apart(before[index], after[index]) }
}

// Every player is halfway along its slot, with its stick toward the other end.
pub spec fn is_as_started(layout: Layout, positions: Positions) -> Bool {
  are_halfway(layout.home, positions.home, 0)
    and are_halfway(layout.machine, positions.machine, 180)
}

spec fn are_halfway(rods: [Rod], players: [Player], angle: Int) -> Bool {
  every index in 0..rods.size {
    index < players.size
      and players[index].position == (rods[index].slot.track.size - 1) / 2
      and players[index].angle == angle
  }
}

// The stick can touch a puck whose centre is less than this far from the player's.
pub fn Rod.reach(self) -> Int { @stick + blade_radius + rink.puck_radius }

pub fn Rod.reaches(self, puck: Point) -> Bool { @slot.comes_within(@reach(), puck) }

pub fn Layout.team(self, side: Side) -> [Rod] {
  if side is :home { @home } else { @machine }
}

// Players start halfway along their slots, with their sticks toward the other end.
pub fn Rod.starting_pose(self, side: Side) -> Pose {
  Pose { position: @slot.last_position() / 2, angle: if side is :home { 0 } else { 180 } }
}

pub fn Layout.starting_positions(self) -> Positions {
  claim are_in_slots(@home, result.home) and are_in_slots(@machine, result.machine)
  claim is_as_started(self, result)

  Positions {
    home: @home.map(rod => rod.starting_pose(:home).player()),
    machine: @machine.map(rod => rod.starting_pose(:machine).player()),
  }
}

// Whether every player is in its starting pose, even if it has only just got there.
pub fn Layout.is_lined_up(self, positions: Positions) -> Bool {
  claim result == is_as_started(self, positions)

  is_back(@home, :home, positions.home) and is_back(@machine, :machine, positions.machine)
}

fn is_back(rods: [Rod], side: Side, players: [Player]) -> Bool {
  for index, rod in rods {
    if players[index].pose() != rod.starting_pose(side) { return false }
  }

  true
}

pub fn parse(text: Str) -> Layout {
  var home = List<Rod>(), machine = List<Rod>()
  lines.each_line(text, words => {
    [side, name, "stick", stick_word, "slot", _, ..] = words
      else fail Mistake { message: "expected SIDE NAME stick LENGTH slot X,Y X,Y ..." }

    stick = lines.number(stick_word, "a stick's length", shortest_stick, longest_stick) * mm
    var corners = List<Point>()
    for word in words[5..] { corners.push(parse_point(word)) }
    match side {
      "home" => add_rod(edit home, name, stick, corners)
      "machine" => add_rod(edit machine, name, stick, corners)
      "both" => {
        add_rod(edit home, name, stick, corners)
        add_rod(edit machine, name, stick, corners.map(corner => from_other_end(corner)))
      }
      else => fail Mistake { message: "the side has to be home, machine or both, not '{side}'" }
    }
  })

  if home.is_empty() or machine.is_empty() {
    fail FileError { line_number: none, message: "each side needs at least one rod" }
  }

  Layout { home, machine }
}

fn parse_point(word: Str) -> Point {
  (x, some(y)) = word.cut(',') else fail Mistake { message: "expected X,Y, not '{word}'" }
  geometry.millimetres(
    lines.number(x, "x", 0, rink.length / mm),
    lines.number(y, "y", 0, rink.width / mm),
  )
}

fn from_other_end(point: Point) -> Point {
  Point { x: rink.length - point.x, y: rink.width - point.y }
}

fn add_rod(edit team: List<Rod>, name: Str, stick: Int, take corners: List<Point>) {
  if name.char_list().any(letter => letter.is_unsafe_to_print()) {
    fail Mistake { message: "a rod's name can't have control characters" }
  }

  if team.any(rod => rod.name == name) {
    fail Mistake { message: "that side already has a rod called {name}" }
  }

  rod = Rod { name, stick, slot: Slot(corners) }
  if rod.slot.track.first_where(point => not rink.has_room_for_player(point)) is some(point) {
    fail Mistake {
      message: "{name} would hit the boards or a net at {point.x / mm},{point.y / mm}",
    }
  }

  team.push(rod)
}
