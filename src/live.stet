// A game whose home side is played by keys. They write its script as it goes, and that script is
// the recording, so `play` can play the same game again.
import ./controls { Controls, Key }
import ./game { Game, Tick }
import ./layout { Layout }
import ./recording { Settings }
import ./script
import ./skill { Level, Skill }

pub type LiveGame {
  pub readonly game: Game,
  level: Level,
  seed: Int,
  controls: Controls,
  movements: Text = "",
}

// The skill is the level's, apart from what the options can change.
pub fn LiveGame.new(
  take layout: Layout,
  level: Level,
  skill: Skill,
  seed: Int,
  lines_up: Bool = false,
) -> LiveGame {
  (moves, keys) = (script.empty(layout.home), Controls(layout.home))
  LiveGame { game: Game(layout, moves, skill, seed, lines_up), level, seed, controls: keys }
}

// Returns the rod that the keys will work in the next tick.
pub fn LiveGame.your_rod(self) -> Size {
  controls.your_rod(@game.layout.home, @game.referee.puck?.at)
}

// Plays a tick, with the keys that were pressed since the last one.
pub fn LiveGame.run_tick(edit self, keys: [Key]) -> Tick {
  // The machine gets one turn for each tick of the game's clock, whatever is pressed.
  claim Game.run_tick.calls.size == 1 and @game.ticks_played == old @game.ticks_played + 1
  claim @game.limits() == (old self).game.limits()
  claim @game.referee.lines_up == old @game.referee.lines_up

  // While the teams line up, no key starts a movement or gets into the recording.
  claim if old @game.referee.is_lining_up {
    Game.add_movement never called and @movements == old @movements
  }

  if @game.referee.is_lining_up {
    @controls.reset_targets()
  } else if not keys.is_empty() {
    yours = @your_rod()
    for key in keys {
      movement = @controls.press(key, @game.layout.home, yours) else continue
      @movements.add("{@game.add_movement(movement)}\n")
    }
  }

  @game.run_tick()
}

// Returns the game so far as a script. There's none before the first tick, since `play` has no game
// that short.
pub fn LiveGame.recording(self) -> Text? {
  if @game.ticks_played == 0 { return none }
  recording.write(Settings.of(@game, @level, @seed), @movements, @game.referee.score)
}
