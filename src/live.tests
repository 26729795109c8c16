import random
import ./geometry { Point, mm }
import ./odd_tables
import ./referee { Score }
import ./rink
import ./samples
import ./skill { Level, Skill }

fn easy_game(table_text: Str, seed: Int = 1, lines_up: Bool = false) -> LiveGame {
  LiveGame(layout.parse(table_text), settings.with_skill(Level.easy.skill, seed, lines_up))
}

test "a recording has the settings, each movement in the order pressed, and the score" {
  var live = easy_game("both centre stick 56 slot 470,270 800,236")
  expect live.recording() is none
  for tick in 0..150 {
    _ = live.run_tick(if tick == 20 { [:left] } else if tick == 105 { [:x, :a] } else { [] })
  }

  expect live.recording() == """
    # --level easy --reaction 800ms --hand-time 400ms --budget 20 --seed 1 --length 1500ms
    0.20 centre slide 40
    1.05 centre spin 360
    1.05 centre spin -30 speed 2
    # Final score: home 0, machine 0

    """
}

// The rods tie for centre ice, and with this seed the puck skids toward the upper one.
test "a rod that you lose finishes its movement" {
  var live = easy_game("""
    home lower stick 10 slot 512,356
    home upper stick 10 slot 512,156
    machine far stick 10 slot 950,70
    """)

  for _ in 0..99 { _ = live.run_tick([]) }
  expect live.your_rod() == 0
  _ = live.run_tick([:s])
  for _ in 0..3 { _ = live.run_tick([]) }
  expect live.your_rod() == 1 and live.game.positions.home[0].angle == 16
  for _ in 0..20 { _ = live.run_tick([]) }
  expect live.game.positions.home.map(player => Int(player.angle)) == [30, 0]
}

// Plays random keys, checks that the recording plays the same game, and returns the score.
fn compare_with_recording(
  rods: Layout,
  level: Level,
  seed: Int,
  lines_up: Bool,
  ticks: Int,
) -> Score {
  skill = Skill { ..level.skill, budget: 20 }
  chosen = Settings { level, skill, seed, length: ticks, lines_up }
  var rng = random.stream(seed, 3), live = LiveGame(rods, chosen)
  played = List.filled_by(ticks, _ => {
    keys = List.filled_by(max(rng.between(-12, 3), 0), _ => Key.all[rng.below(Key.all.size)])
    (live.run_tick(keys), copy live.game.positions, live.game.referee.puck)
  })

  recording = live.recording() else panic("a tick was played")
  var again = Game(rods, script.parse(recording, rods.home), chosen)
  for (tick, positions, puck) in played {
    expect again.run_tick() == tick and again.positions == positions and again.referee.puck == puck
  }

  again.referee.score
}

test "on any table, the recording's script plays the same game, tick for tick" (
  seed: u32,
  level: Level,
) {
  var rng = random.new(seed)
  rods = layout.parse(odd_tables.any_table(edit rng))
  _ = compare_with_recording(rods, level, seed, each(false, true), rng.between(1, 400))
}

// Few of those games are long enough for a goal.
test "a recording plays the same game through many line-ups" {
  rods = samples.classic_layout()
  scores =
    List.filled_by(18, seed => compare_with_recording(rods, Level.all[seed % 3], seed, true, 6000))
  expect scores.sum(score => score.home) >= 3 and scores.sum(score => score.machine) >= 3
}

// What a child takes in from the screen: the puck or centre ice, and the rod that it gave her.
data Glance { puck: Point, rod: Size }

fn LiveGame.glance(self) -> Glance {
  Glance { puck: @game.referee.puck?.at else rink.centre, rod: @your_rod() }
}

// She slides toward the puck, and once she's level with it, swings at it toward the other end.
fn Glance.key(self, game: Game) -> Key {
  slot = game.layout.home[@rod].slot
  (at, wanted) = (slot.track[game.positions.home[@rod].position], slot.track[slot.nearest(@puck)])
  if at.is_within(40 * mm, wanted) {
    return if @puck.y < at.y { :x } else { :z }
  }

  if wanted.x + wanted.y > at.x + at.y { :right } else { :left }
}

// She presses a key every 0.2 s, going by a glance that's 0.4 s old. She knows where she has put
// her own players.
fn child_against_easy(seed: Int, lines_up: Bool) -> Score {
  var live = easy_game(samples.classic, seed, lines_up), glances = Deque<Glance>()
  for _ in 0..120 * 5 {
    glances.push_back(live.glance())
    var keys = List<Key>()
    if glances.size > 2 and glances.pop_front() is some(seen) { keys.push(seen.key(live.game)) }

    _ = live.run_tick(keys)
    for _ in 1..20 { _ = live.run_tick([]) }
  }

  live.game.referee.score
}

test "a child who's 0.4 s behind, at five keys a second, beats easy more often than she loses" {
  set_time_limit(120s)
  lines_up = each(false, true)
  scores = List.filled_by(200, seed => child_against_easy(seed, lines_up))
  wins = scores.count(score => score.home > score.machine)
  losses = scores.count(score => score.home < score.machine)
  expect wins > losses
}
