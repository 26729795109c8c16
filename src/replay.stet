// A game's replay as text: the map, what happened, and if it's wanted, where everything was.
import io
import ./game { Game, Tick }
import ./geometry { Point, mm }
import ./ice_map
import ./layout { Layout, Rod }
import ./puck { RodId, ticks_per_second }
import ./referee { Call, Score }
import ./rink { Side }
import ./slot { Player }

// A line about the game, which may close with the score.
pub data Remark { words: Text, score: Text? = none }

pub fn Remark.in_full(self) -> Text {
  if @score is some(score) { "{@words}: {score}" } else { @words }
}

pub fn final_remark(score: Score) -> Remark {
  Remark { words: "Final score", score: scoreline(score) }
}

// Puts a game into words as it's played.
pub type Commentator { last_touch: RodId? = none, told_stroke: Text? = none }

pub fn Commentator.new() -> Commentator { Commentator {} }

// Returns a line about the tick that was just played, if anything happened that's worth one.
pub fn Commentator.remark(edit self, game: Game, tick: Tick) -> Remark? {
  @last_touch = tick.report.touched_by else @last_touch
  said = try @describe_tick(game, tick)
  Remark { ..said, words: "{clock(game.ticks_played)}  {said.words}" }
}

fn Commentator.describe_tick(edit self, game: Game, tick: Tick) -> Remark? {
  if tick.report.call is some(call) {
    said = @describe(call, game)
    @last_touch = none
    return said
  }

  // A stick may touch the puck several times in one stroke, and another may follow with no pause.
  if tick.action.all(move => move.order?.intent is none) { @told_stroke = none }
  words = try describe_stroke(game.layout.machine, tick)
  if @told_stroke == words { return none }
  @told_stroke = words
  Remark { words }
}

fn describe_stroke(rods: [Rod], tick: Tick) -> Text? {
  some(RodId { side: :machine, index }) = tick.report.touched_by else return none
  move = try tick.action.first_where(each => each.order?.rod == index)
  match try move.order?.intent {
    :shot => "machine {rods[index].name} shoots"
    :pass(receiver) => "machine {rods[index].name} passes to {rods[receiver].name}"
  }
}

fn Commentator.describe(self, call: Call, game: Game) -> Remark {
  score = scoreline(game.referee.score)
  match call {
    :drop => Remark { words: "face-off" }
    :goal(side) => Remark { words: "GOAL for {side.name}{@credit(side, game.layout)}", score }
    :dead_puck(at) => Remark {
      words: "the puck stops beyond everyone's reach at {place(at)}",
      score: "still {score}",
    }
    :frozen_puck(at) => Remark {
      words: "the puck is frozen at {place(at)}",
      score: "still {score}",
    }
  }
}

fn Commentator.credit(self, scorer: Side, layout: Layout) -> Text {
  touch = @last_touch else return ""
  name = layout.team(touch.side)[touch.index].name
  if touch.side == scorer { ", by {name}" } else { ", off {touch.side.name} {name}" }
}

pub fn scoreline(score: Score) -> Text { "home {score.home}, machine {score.machine}" }

pub fn clock(ticks: Int) -> Text {
  seconds = ticks / ticks_per_second
  "{seconds / 60}:{(seconds % 60).zero_pad(2)}.{(ticks % ticks_per_second).zero_pad(2)}"
}

// Positions are written about this many bytes at a time, which saves calls to the system.
const batch_bytes = 30_000

// Plays the game to its end, and writes it out as it goes.
pub fn write(edit game: Game, has_positions: Bool, add: fn([u8]) fails io.Error) {
  add("{ice_map.draw(game.layout)}\n")
  var commentator = Commentator(), lines = List<u8>()
  lines.reserve(batch_bytes + 1024)
  while not game.is_over() {
    tick = game.run_tick()
    if has_positions { add_positions(edit lines, game, tick) }
    if commentator.remark(game, tick) is some(remark) { lines.extend("{remark.in_full()}\n") }
    if lines.size > (if has_positions { batch_bytes } else { 0 }) {
      add(lines)
      lines.clear()
    }
  }

  add(lines)
  add("\n{final_remark(game.referee.score).in_full()}\n")
}

fn add_positions(edit line: List<u8>, game: Game, tick: Tick) {
  line.extend("tick ")
  line.extend_number(game.ticks_played, 10)
  if game.referee.puck is some(puck) {
    line.extend(" puck")
    add_number(edit line, ' ', whole_mm(puck.at.x))
    add_number(edit line, ',', whole_mm(puck.at.y))
  } else {
    line.extend(" puck -")
  }

  line.extend(" hands")
  add_number(edit line, ' ', tick.action[0].place)
  add_number(edit line, ' ', tick.action[1].place)
  line.extend(" steps")
  add_number(edit line, ' ', tick.steps)
  line.extend(" home")
  add_players(edit line, game.layout.home, game.positions.home)
  line.extend(" machine")
  add_players(edit line, game.layout.machine, game.positions.machine)
  line.push('\n')
}

fn add_players(edit line: List<u8>, rods: [Rod], players: [Player]) {
  for index, player in players {
    at = rods[index].slot.track[player.position]
    add_number(edit line, ' ', whole_mm(at.x))
    add_number(edit line, ',', whole_mm(at.y))
    add_number(edit line, ',', player.angle)
  }
}

// The digits of each number up to the rink's length, from the second byte on. The top byte has how
// many bytes that takes, with the first.
const numerals: List<u64> = List.filled_by(rink.length / mm + 1, number => {
  digits = "{number}"
  (digits.bytes.load_le64_padded() << 8) | (u64(digits.size + 1) << 56)
})

// Adds a separator and a number. For a small one, that's a single store, of which it keeps a part.
inline fn add_number(edit line: List<u8>, separator: u8, number: Int) {
  if numerals.get(number) is some(numeral) {
    end = line.size + Int(numeral >> 56)
    line.put_le64(numeral | u64(separator))
    line.truncate(end)
  } else {
    line.push(separator)
    line.extend_number(number, 10)
  }
}

fn place(at: Point) -> Text { "{whole_mm(at.x)},{whole_mm(at.y)}" }

fn whole_mm(length: Int) -> Int { (length + mm / 2) / mm }

expect clock(0) == "0:00.00" and clock(6105) == "1:01.05"
