// The home side's rod movements, read from lines such as
//
//   1.25 centre slide 80
//   1.50 centre spin -360 speed 4
//   repeat 3
import ./geometry { Angle }
import ./layout { Rod }
import ./lines { FileError, Mistake }
import ./puck { ticks_per_second }
import ./slot { Player, Pose, Push }

const top_speed = 8

// In eighths of the fastest that a rod can move.
type Speed = Int where 1 <= it <= top_speed

type Movement = slide_to(Size) | spin_by(Int) | face(Angle)

type Cue { tick: Int, rod: Size, movement: Movement, speed: Speed }

// What's left of a rod's movements. It can slide and spin at once.
type Progress {
  destination: Size? = none,
  slide_speed: Speed = top_speed,
  degrees_left: Int = 0,
  spin_speed: Speed = top_speed,
}

// A script, and how far it has been played. The cues are in order of time.
pub type Script {
  cues: List<Cue>,
  period: Int?,
  progress: List<Progress>,
  tick: Int = 0,
  next_cue: Size = 0,
}

pub fn empty(rods: [Rod]) -> Script {
  Script { cues: [], period: none, progress: List.filled(rods.size, Progress {}) }
}

pub fn parse(text: Str, rods: [Rod]) -> Script {
  var cues = List<Cue>(), period: Int? = none
  lines.each_line(text, words => {
    if words is ["repeat", time] {
      if period is not none { fail Mistake { message: "there's already a repeat" } }
      period = parse_time(time)
    } else {
      cues.push(parse_cue(words, rods))
    }
  })

  if period is some(ticks) and (ticks == 0 or cues.any(cue => cue.tick >= ticks)) {
    fail FileError {
      line_number: none,
      message: "the repeat has to come after the start and after every movement",
    }
  }

  cues.sort_by_int(cue => cue.tick)
  Script { cues, period, progress: List.filled(rods.size, Progress {}) }
}

fn parse_cue(words: [Str], rods: [Rod]) -> Cue {
  speed = match words {
    [_, _, _, _] => top_speed
    [_, _, _, _, "speed", word] => lines.number(word, "a speed", 1, top_speed)
    else => fail Mistake { message: "expected SECONDS ROD slide|spin|face AMOUNT [speed N]" }
  }

  rod = rods.find_where(each => each.name == words[1])
    else fail Mistake { message: "the home side has no rod called {words[1]}" }

  Cue {
    tick: parse_time(words[0]),
    rod,
    movement: parse_movement(words[2], words[3], rods[rod]),
    speed,
  }
}

fn parse_movement(verb: Str, amount: Str, rod: Rod) -> Movement {
  match verb {
    "slide" => :slide_to(lines.number(amount, "a slide", 0, 100) * rod.slot.last_position() / 100)
    "face" => :face(lines.number(amount, "an angle", 0, 359))
    "spin" => :spin_by(amount.to_int()
      else fail Mistake { message: "a spin has to be a whole number of degrees, not '{amount}'" })
    else => fail Mistake { message: "a movement has to be slide, spin or face, not '{verb}'" }
  }
}

pub fn parse_time(word: Str) -> Int {
  to_ticks(word)
    else fail Mistake { message: "expected seconds with up to two decimal places, not '{word}'" }
}

// A tick is a hundredth of a second.
fn to_ticks(word: Str) -> Int? {
  (whole, fraction) = word.cut('.')
  places = fraction else "0"
  if places.size > 2 { return none }
  seconds = try Int.of(try whole.parse_digits(10))
  hundredths = Int(try places.parse_digits(10)) * if places.size == 1 { 10 } else { 1 }
  (try seconds.checked_mul(ticks_per_second)).checked_add(hundredths)
}

// Adds a movement, such as "centre slide 80", that starts in the next tick. It's for a script
// that's written as it's played, and reads the line as `parse` would. Returns that line.
pub fn Script.append(edit self, movement: Str, rods: [Rod]) -> Text {
  require @period is none

  line = "{@tick / ticks_per_second}.{(@tick % ticks_per_second).zero_pad(2)} {movement}"
  cue = parse_cue(line.words().list(), rods) catch _ { panic("the program wrote this line") }
  @cues.push(cue)
  line
}

// Moves the home players through the next tick. While they're lining up, the script keeps time,
// but its own movements are dropped.
pub fn Script.play(edit self, rods: [Rod], edit players: [Player], is_lining_up: Bool) {
  claim if layout.are_in_slots(rods, old players) { layout.are_in_slots(rods, players) }
  claim if players.size == rods.size { layout.are_one_tick_apart(old players, players) }

  while @cues.get(@next_cue) is some(cue) and cue.tick == @tick {
    @progress[cue.rod].begin(cue, players[cue.rod])
    @next_cue += 1
  }

  for index, rod in rods {
    if is_lining_up {
      @progress[index] = Progress.heading_for(rod.starting_pose(:home), players[index])
    }

    players[index] = rod.slot.moved(players[index], @progress[index].next_push(players[index]))
  }

  @tick += 1
  if @tick == @period { (@tick, @next_cue) = (0, 0) }
}

fn Progress.heading_for(pose: Pose, player: Player) -> Progress {
  Progress {
    destination: pose.position,
    degrees_left: geometry.turn_between(player.angle, pose.angle),
  }
}

// A slide replaces any unfinished slide, and a turn any unfinished turn.
fn Progress.begin(edit self, cue: Cue, player: Player) {
  match cue.movement {
    :slide_to(position) => (@destination, @slide_speed) = (position, cue.speed)
    :spin_by(degrees) => (@degrees_left, @spin_speed) = (degrees, cue.speed)
    :face(angle) => {
      (@degrees_left, @spin_speed) = (geometry.turn_between(player.angle, angle), cue.speed)
    }
  }
}

fn Progress.next_push(edit self, player: Player) -> Push {
  slide_limit = slot.max_slide * @slide_speed / top_speed
  spin_limit = slot.max_spin * @spin_speed / top_speed
  distance = if @destination is some(position) { position - player.position } else { 0 }
  spin = @degrees_left.clamp(-spin_limit, spin_limit)
  @degrees_left -= spin
  Push { slide: distance.clamp(-slide_limit, slide_limit), spin }
}
