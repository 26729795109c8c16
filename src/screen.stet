// Draws a game on a colour terminal. Each character holds two square pixels, one above the other.
import unicode
import ./game { Game, Tick }
import ./geometry { Point, mm, unit }
import ./hands { Action, HandMove }
import ./layout { Layout, Rod }
import ./replay { Remark }
import ./rink
import ./slot { Player }
import ./survey { Square }

pub const clear = "\u{1b}[2J"
pub const ticks_per_frame = 3

// The rows of text around the rink, and one for the cursor or the keys.
const text_rows = 4
const narrowest = 32
const widest = 160

const keys_line = "Left/Right slide  Up/Down goalie  Z/X spin  A/S turn  Space play/pause  Q quit"

// The codes are from the terminal's palette of 256 colours.
table Colour  | code: Int {
  boards      | 238
  ice         | 231
  unreachable | 222
  marking     | 217
  groove      | 252
  net         | 245
  home        | 28
  yours       | 201
  machine     | 68
  held        | 196
  puck        | 16
}

type Picture { width: Int, pixels: List<Colour> }

// What a live game's screen shows as well.
pub data Seat { your_rod: Size, is_paused: Bool }

pub type Screen { background: Picture }

// Makes the rink as large as fits in a terminal of this size.
pub fn Screen.new(layout: Layout, columns: Int, rows: Int) -> Screen {
  width = min(columns, 4 * (rows - text_rows)).clamp(narrowest, widest) / 4 * 4
  var background = Picture { width, pixels: List.filled(width * width / 2, Colour.ice) }
  for index in 0..background.pixels.size {
    at = background.middle_of(index % width, index / width)
    background.pixels[index] = paint(at, rink.length / width)
  }

  survey.each_unreachable_patch(layout, patch => background.fill(patch, :unreachable))
  for side in rink.Side.all {
    for rod in layout.team(side) {
      for point in rod.slot.track { background.dot(point, :groove) }
    }
  }

  Screen { background }
}

// The lines that are painted on the ice are one pixel wide.
fn paint(at: Point, pixel_size: Int) -> Colour {
  if not rink.is_inside_boards(at, 0) { return :boards }
  if rink.is_in_net(at) { return :net }
  from_centre = (at.x - rink.centre.x).abs()
  is_line = from_centre < pixel_size or rink.goal_line - pixel_size < from_centre <= rink.goal_line
  if is_line { :marking } else { :ice }
}

// Returns what to print to draw the game over the last frame, on a terminal that's now this wide.
pub fn Screen.frame(
  self,
  game: Game,
  tick: Tick,
  remark: Remark,
  columns: Int,
  seat: Seat? = none,
) -> Text {
  var picture = copy @background
  for index, player in game.positions.home {
    picture.player(game.layout.home[index], player, :home)
  }

  for index, player in game.positions.machine {
    is_held = tick.action.any(move => move.order?.rod == index)
    picture.player(game.layout.machine[index], player, if is_held { :held } else { :machine })
  }

  // No other player ever hides yours.
  if seat?.your_rod is some(rod) {
    picture.player(game.layout.home[rod], game.positions.home[rod], :yours)
  }

  if game.referee.puck is some(puck) { picture.disc(puck.at, rink.puck_radius, :puck) }

  room = max(columns, narrowest) - 1
  var text = "\u{1b}[H"
  if seat is some(yours) {
    add_seat_line(edit text, game, yours, room)
  } else {
    add_line(edit text, top_line(game), room)
  }

  picture.add_to(edit text)
  add_line(edit text, hands_line(game, tick.action), room)
  add_line(edit text, remark_line(remark, room), room)

  // The keys may be on the terminal's last row, where a line end would scroll it.
  if seat is not none { text.add(fitted(keys_line, room)) }
  text
}

fn fitted(line: Str, room: Int) -> Text { "{unicode.truncate(line, room, "...")}\u{1b}[K" }

fn add_line(edit text: Text, line: Str, room: Int) { text.add("{fitted(line, room)}\n") }

// The colour goes in once the line has been fitted, since it takes no columns.
fn add_seat_line(edit text: Text, game: Game, seat: Seat, room: Int) {
  state = if seat.is_paused { "  PAUSED" } else { "" }
  line = "{top_line(game)}{state}  your rod: {game.layout.home[seat.your_rod].name}"
  text.add(fitted(line, room).replace("your rod: ", "your rod: \u{1b}[38;5;{Colour.yours.code}m"))
  text.add("\u{1b}[0m\n")
}

fn top_line(game: Game) -> Text {
  "{replay.clock(game.ticks_played)}  {replay.scoreline(game.referee.score)}"
}

// The score is the first thing to go, since the top line has it too.
fn remark_line(remark: Remark, room: Int) -> Text {
  whole = remark.in_full()
  if unicode.display_width(whole) <= room { whole } else { remark.words }
}

fn hands_line(game: Game, action: Action) -> Text {
  rods = game.layout.machine[..]
  "machine's hands: {whereabouts(action[0], rods).pad_end(16)} {whereabouts(action[1], rods)}"
}

fn whereabouts(move: HandMove, rods: [Rod]) -> Str {
  if move.order is some(order) { rods[order.rod].name } else { "..." }
}

fn Picture.middle_of(self, column: Int, row: Int) -> Point {
  Point { x: 2 * column + 1, y: 2 * row + 1 }.scaled(rink.length, 2 * @width)
}

// A stick may reach over the boards, and so out of the picture.
fn Picture.dot(edit self, at: Point, colour: Colour) {
  if 0 <= at.x < rink.length and 0 <= at.y < rink.width {
    @pixels[@pixel_at(at.y) * @width + @pixel_at(at.x)] = colour
  }
}

// Returns the column or the row that's this far from the left or the top.
fn Picture.pixel_at(self, distance: Int) -> Int { distance * @width / rink.length }

// Fills every pixel that has any of the square in it, so that a thin strip doesn't vanish.
fn Picture.fill(edit self, square: Square, colour: Colour) {
  (low, high) = (square.top_left, square.bottom_right())
  for row in @pixel_at(low.y)..=@pixel_at(high.y) {
    for column in @pixel_at(low.x)..=@pixel_at(high.x) { @pixels[row * @width + column] = colour }
  }
}

// A pixel is filled if the disc's inner part touches it, so a disc never vanishes between pixels.
fn Picture.disc(edit self, centre: Point, radius: Int, colour: Colour) {
  @dot(centre, colour)
  for angle in 0..360 by 30 {
    @dot(centre.plus(geometry.direction(angle).scaled(radius * 2 / 3, unit)), colour)
  }
}

fn Picture.player(edit self, rod: Rod, player: Player, colour: Colour) {
  at = rod.slot.track[player.position]
  @disc(at, rink.body_radius, colour)
  for along in 0..=rod.stick by 2 * mm {
    @dot(at.plus(geometry.direction(player.angle).scaled(along, unit)), colour)
  }
}

fn Picture.add_to(self, edit text: Text) {
  for top in 0..@pixels.size by 2 * @width {
    var last: (Colour, Colour)? = none
    for index in top..top + @width {
      pair = (@pixels[index], @pixels[index + @width])
      if pair != last { text.add("\u{1b}[38;5;{pair.0.code};48;5;{pair.1.code}m") }
      last = pair
      text.add("▀")
    }

    text.add("\u{1b}[0m\n")
  }
}
