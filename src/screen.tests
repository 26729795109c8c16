import random
import ./hands { Intent, Order }
import ./odd_tables
import ./puck { RodId }
import ./referee { Call, Report, Score }
import ./replay { Commentator }
import ./script
import ./settings
import ./skill { Level }

const two_rods =
  "both goalie stick 20 slot 152,212 152,300\nboth wing stick 100 slot 450,100 850,100"

const silence = Remark { words: "" }

// A frame as a terminal would show it. Each pixel is a letter for its colour.
data Shown { top: Text, pixels: List<Text>, hands: Text, remark: Text }

// In the terminal's palette, 28 is green, 201 is magenta, 68 is blue, 196 is red, 222 is yellow and
// 16 is black.
table letter_for(code: Str) -> Str {
  "238" => " "
  "231" => "."
  "222" => "y"
  "217" => "|"
  "252" => "-"
  "245" => "="
  "28"  => "G"
  "201" => "M"
  "68"  => "B"
  "196" => "R"
  "16"  => "@"
  else  => "?"
}

fn read_frame(frame: Str) -> Shown {
  lines = (frame.strip_prefix("\u{1b}[H") else panic("a frame starts at the top left")).lines()
  var pixels = List<Text>()
  for line in lines[1..lines.size - 2] {
    expect line.ends_with("\u{1b}[0m")
    var upper = "", lower = ""
    for run in line.split_text("\u{1b}[38;5;").list()[1..] {
      codes = run.cut('m').0.split(';').list()
      upper.add(letter_for(codes[0]).repeat(run.count("▀")))
      lower.add(letter_for(codes[3]).repeat(run.count("▀")))
    }

    pixels.append([upper, lower])
  }

  Shown {
    top: words_of(lines[0]),
    pixels,
    hands: words_of(lines[lines.size - 2]),
    remark: words_of(lines[lines.size - 1]),
  }
}

fn words_of(line: Str) -> Text {
  line.strip_suffix("\u{1b}[K") else panic("a line wipes out the rest of the last frame's")
}

// Returns the pixel that a point of the rink is in.
fn Shown.at(self, point: Point) -> u8 {
  width = @pixels[0].size
  @pixels[point.y * width / (1024 * mm)][point.x * width / (1024 * mm)]
}

fn new_game(table_text: Str, script_text: Str, seed: Int) -> Game {
  rods = layout.parse(table_text)
  Game(rods, script.parse(script_text, rods.home), settings.with_skill(Level.hard.skill, seed))
}

// The first hand is on its way somewhere, and the second may be holding a rod.
fn holding(rod: Size?) -> Tick {
  Tick {
    action: [
      HandMove { place: 1 },
      HandMove { place: 0, order: rod.map(held => Order { rod: held }) },
    ],
    steps: 0,
    report: Report {},
  }
}

test "a frame shows the rink, the slots, the unreachable ice and each player's stick" {
  game = new_game(two_rods, "", 1)
  shown = read_frame(
    Screen(game.layout, 64, 24).frame(game, holding(1), Remark { words: "a remark" }, 64)
  )
  expect shown.top == "0:00.00  home 0, machine 0" and shown.remark == "a remark"
  expect shown.hands == "machine's hands: ...              wing"
  expect shown.pixels.map(row => "[{row}]").join("\n") == opening
}

test "a rod is only red while a hand holds it" {
  game = new_game(two_rods, "", 1)
  (goalie, wing) = (geometry.millimetres(872, 256), geometry.millimetres(374, 412))
  for (held, colours) in [(none, "BB"), (some(0), "RB"), (some(1), "BR")] {
    shown = read_frame(Screen(game.layout, 80, 24).frame(game, holding(held), silence, 80))
    expect [shown.at(goalie), shown.at(wing)] == colours.bytes
  }
}

test "the rink is as large as fits, from 32 columns to 160, and a long line is cut short" {
  (columns, rows, width) = each(
    (80, 24, 80),
    (80, 23, 76),
    (83, 99, 80),
    (200, 24, 80),
    (999, 999, 160),
    (32, 12, 32),
    (0, 0, 32),
  )

  game = new_game(two_rods, "", 1)
  remark = Remark { words: "é".repeat(999) }
  shown = read_frame(Screen(game.layout, columns, rows).frame(game, holding(none), remark, columns))
  expect shown.pixels.size == width / 2 and shown.pixels.all(row => row.size == width)
  expect shown.remark == "é".repeat(max(columns, width) - 4) + "..."
}

test "a stick that reaches over the boards is cut off, and doesn't come back on the other side" {
  (x, y) = each((512, 20), (512, 492), (20, 256), (1004, 256))
  table_text = "home a stick 150 slot {x},{y}\nmachine a stick 10 slot 512,256"
  var game = new_game(table_text, "0 a spin 360", 1)
  display = Screen(game.layout, 64, 24)
  for _ in 0..23 {
    tick = game.run_tick()
    for row, pixels in read_frame(display.frame(game, tick, silence, 64)).pixels {
      for column, pixel in pixels.bytes {
        if pixel == 'G' {
          expect (16 * column - x).abs() < 170 and (16 * row - y).abs() < 170
        }
      }
    }
  }
}

type Columns = Int where 32 <= it <= 200
type Rows = Int where 12 <= it <= 60

// Sticks may reach out of the picture, and players may hide each other.
test "on any table, each frame fits the terminal and shows the puck and the players where they are" (
  seed: u32,
  columns: Columns,
  rows: Rows,
) {
  var rng = random.new(seed)
  var game = new_game(odd_tables.any_table(edit rng), "0 r0 spin 99999\n0.5 r0 slide 0", seed)
  display = Screen(game.layout, columns, rows)
  for _ in 0..8 {
    for _ in 0..24 { _ = game.run_tick() }
    tick = game.run_tick()
    frame = display.frame(game, tick, silence, columns)
    shown = read_frame(frame)
    expect frame.count("\n") < rows and shown.pixels[0].size <= columns
    expect shown.top.size < columns and shown.hands.size < columns

    // The puck is drawn over the players, and there's none before a face-off.
    expect shown.pixels.any(row => row.has('@')) == (game.referee.puck is not none)
    if game.referee.puck is some(puck) { expect shown.at(puck.at) == '@' }
    for index, player in game.positions.home {
      expect "GBR@".has(shown.at(game.layout.home[index].slot.track[player.position]))
    }

    for index, player in game.positions.machine {
      expect "BR@".has(shown.at(game.layout.machine[index].slot.track[player.position]))
    }
  }
}

// A Chinese character takes two columns, and an accent that follows its letter takes none.
const letters: List<Text> = ["a", ":", "é", "e\u{301}", "漢"]

fn columns_of(line: Str) -> Int { line.char_count() + line.count("漢") - line.count("\u{301}") }

// The line is shown whole if it fits. Otherwise as much of it is shown as leaves room for "...".
fn expect_fitted(shown: Str, line: Str, room: Int) {
  if columns_of(line) <= room {
    expect shown == line
    return
  }

  expect shown.ends_with("...")
  kept = shown.trim_suffix("...")
  expect line.starts_with(kept) and columns_of(shown) <= room
  expect columns_of(shown) + columns_of("{line[kept.size..].char_list()[0]}") > room
}

test "on any terminal, each line of text fits, and loses only its score or ends in three dots" (
  seed: u32,
  columns: u8,
  rows: Rows,
) {
  var rng = random.new(seed)
  name = List.filled_by(rng.between(1, 50), _ => letters[rng.below(letters.size)]).join("")
  game = new_game("both {name} stick 40 slot 300,100", "", 1)
  display = Screen(game.layout, columns, rows)
  at = geometry.millimetres(505, 148)
  happenings: List<(Call?, Text, Text)> = [
    (:drop, "face-off", ""),
    (:goal(:machine), "GOAL for machine, by {name}", ": home 0, machine 0"),
    (:goal(:home), "GOAL for home, off machine {name}", ": home 0, machine 0"),
    (
      :dead_puck(at),
      "the puck stops beyond everyone's reach at 505,148",
      ": still home 0, machine 0",
    ),
    (:frozen_puck(at), "the puck is frozen at 505,148", ": still home 0, machine 0"),
    (none, "machine {name} passes to {name}", ""),
  ]

  for (call, words, score) in happenings {
    var tick = holding(none), commentator = Commentator()
    tick.action[1].order = Order { rod: 0, intent: Intent.pass(0) }
    tick.report = Report { call, touched_by: RodId { side: :machine, index: 0 } }
    remark = commentator.remark(game, tick) else panic("each of these is worth a remark")
    shown = read_frame(display.frame(game, tick, remark, columns))

    room = max(Int(columns), shown.pixels[0].size) - 1
    whole = "0:00.00  {words}{score}"
    expect_fitted(
      shown.remark,
      if columns_of(whole) <= room { whole } else { "0:00.00  {words}" },
      room,
    )
    expect_fitted(shown.hands, "machine's hands: ...              {name}", room)
    expect_fitted(shown.top, "0:00.00  home 0, machine 0", room)
  }
}

test "a final score that's a column too long is left to the top line" {
  (columns, line) = each((33, "Final score: home 10, machine 10"), (32, "Final score"))
  game = new_game(two_rods, "", 1)
  remark = replay.final_remark(Score { home: 10, machine: 10 })
  frame = Screen(game.layout, columns, 24).frame(game, holding(none), remark, columns)
  expect read_frame(frame).remark == line
}

test "on any table, ice that's out of reach is yellow, unless a slot or a player hides it" (
  seed: u32,
  columns: Columns,
) {
  var rng = random.new(seed)
  game = new_game(odd_tables.any_table(edit rng), "", seed)
  shown = read_frame(Screen(game.layout, columns, 60).frame(game, holding(none), silence, columns))
  for _ in 0..100 {
    at = odd_tables.just_out_of_reach(edit rng, game.layout)
    if rink.has_room_for_puck(at) and odd_tables.is_out_of_reach(game.layout, at, 0) {
      expect "y-GB".has(shown.at(at))
    }
  }
}

// Returns a live frame without its colour for the name, and without its keys, and then those keys.
fn read_live_frame(frame: Str) -> (Shown, Text) {
  (above, some(keys)) = frame.cut_last('\n') else panic("a frame has several lines")
  plain = above.replace("your rod: \u{1b}[38;5;201m", "your rod: ").replace("[K\u{1b}[0m", "[K")
  (read_frame(plain), words_of(keys))
}

test "a live frame has the keys, and your rod by name and in its own colour, in 80 by 24" {
  (your_rod, is_paused, top, colours) =
    each((0, true, "PAUSED  your rod: goalie", "MG"), (1, false, "your rod: wing", "GM"))

  game = new_game(two_rods, "", 1)
  frame = Screen(game.layout, 80, 24)
    .frame(game, holding(none), silence, 80, Seat { your_rod, is_paused })
  (shown, keys) = read_live_frame(frame)
  expect frame.count("\n") == 23 and shown.pixels[0].size == 80
  expect shown.top == "0:00.00  home 0, machine 0  {top}"
    and frame.contains("your rod: \u{1b}[38;5;201m")
  expect keys == "Left/Right slide  Up/Down goalie  Z/X spin  A/S turn  Space play/pause  Q quit"
  expect [shown.at(geometry.millimetres(152, 256)), shown.at(geometry.millimetres(650, 100))]
    == colours.bytes
}

test "on any terminal, a live frame fits, and your rod shows though others stand on it" (
  seed: u32,
  columns: Columns,
  rows: Rows,
) {
  var rng = random.new(seed)
  name = List.filled_by(rng.between(1, 50), _ => letters[rng.below(letters.size)]).join("")
  game = new_game("both {name} stick 40 slot 512,256\nhome twin stick 40 slot 512,256", "", 1)
  seat = Seat { your_rod: 0, is_paused: true }
  frame = Screen(game.layout, columns, rows).frame(game, holding(none), silence, columns, seat)
  (shown, keys) = read_live_frame(frame)
  expect frame.count("\n") < rows and shown.at(rink.centre) == 'M'
  expect_fitted(shown.top, "0:00.00  home 0, machine 0  PAUSED  your rod: {name}", columns - 1)
  expect_fitted(keys, keys_line, columns - 1)
}

const opening = """
  [    .yyyyyyyyyyyyyyyyyyy.......||......................|.yy.    ]
  [   yyyyyyyyyyyyyyyyyyyyy.......||......................|..yyy   ]
  [  yyyyyyyyyyyyyyyyyyyyy........||......................|..yyyy  ]
  [ yyyyyyyyyyyyyyyyyyyyy.........||......................|...yyyy ]
  [.yyyyyyyyyyyyyyyyyyyyy.........||......................|...yyyy.]
  [yyyyyyyyyyyyyyyyyyyyyy.........||.......G..............|....yyyy]
  [yyyyyyyyyyyyyyyyyyyyy.......------------GGGGGGG-------.|....yyyy]
  [yyyyyyyyyyyyyyyyyyyyyy.........||......................|....yyyy]
  [yyyyyyyyyyyyyyyyyyyyyy.........||......................|...yyyyy]
  [yyyyyyyyyyyyyyyyyyyyyy.........||......................|...yyyyy]
  [yyyyyyyyyyyyyyyyyyyyyyy........||......................|..yyyyyy]
  [yyyyyyyyyyyyyyyyyyyyyyyy.......||......................|..yyyyyy]
  [yyyyy===|..yyyyyyyyyyyyyyy.....||......................|===yyyyy]
  [yyyyy===|-.yyyyyyyyyyyyyyyyyyyyyyyyyyyyyyyyyyyyyyyyyy.-|===yyyyy]
  [yyyyy===|-.yyyyyyyyyyyyyyyyyyyyyyyyyyyyyyyyyyyyyyyyyy.-|===yyyyy]
  [yyyyy===|G.yyyyyyyyyyyyyyyyyyyyyyyyyyyyyyyyyyyyyyyyyy.B|===yyyyy]
  [yyyyy===|GGyyyyyyyyyyyyyyyyyyyyyyyyyyyyyyyyyyyyyyyyyyBB|===yyyyy]
  [yyyyy===|-.yyyyyyyyyyyyyyyyyyyyyyyyyyyyyyyyyyyyyyyyyy.-|===yyyyy]
  [yyyyy===|-.yyyyyyyyyyyyyyyyyyyyyyyyyyyyyyyyyyyyyyyyyy.-|===yyyyy]
  [yyyyy===|......................||.....yyyyyyyyyyyyyyy..|===yyyyy]
  [yyyyyy..|......................||.......yyyyyyyyyyyyyyyyyyyyyyyy]
  [yyyyyy..|......................||........yyyyyyyyyyyyyyyyyyyyyyy]
  [yyyyy...|......................||.........yyyyyyyyyyyyyyyyyyyyyy]
  [yyyyy...|......................||.........yyyyyyyyyyyyyyyyyyyyyy]
  [yyyy....|......................||.........yyyyyyyyyyyyyyyyyyyyyy]
  [yyyy....|.-------RRRRRRR------------.......yyyyyyyyyyyyyyyyyyyyy]
  [yyyy....|..............R.......||.........yyyyyyyyyyyyyyyyyyyyyy]
  [.yyyy...|......................||.........yyyyyyyyyyyyyyyyyyyyy.]
  [ yyyy...|......................||.........yyyyyyyyyyyyyyyyyyyyy ]
  [  yyyy..|......................||........yyyyyyyyyyyyyyyyyyyyy  ]
  [   yyy..|......................||.......yyyyyyyyyyyyyyyyyyyyy   ]
  [    .yy.|......................||.......yyyyyyyyyyyyyyyyyyy.    ]
  """
