// A game whose home side is played by keys. They write its script as it goes, and that script is
// the recording, so `play` can play the same game again.
import ./controls { Controls, Key }
import ./game { Game, Tick }
import ./layout { Layout }
import ./recording
import ./script
import ./settings { Settings }

pub type LiveGame { pub readonly game: Game, controls: Controls, movements: Text = "" }

pub fn LiveGame.new(take layout: Layout, settings: Settings) -> LiveGame {
  (moves, keys) = (script.empty(layout.home), Controls(layout.home))
  LiveGame { game: Game(layout, moves, settings), controls: keys }
}

// Returns the rod that the keys will work in the next tick.
pub fn LiveGame.your_rod(self) -> Size {
  controls.your_rod(@game.layout.home, @game.referee.puck?.at)
}

// Plays a tick, with the keys that were pressed since the last one.
pub fn LiveGame.run_tick(edit self, keys: [Key]) -> Tick {
  // The machine gets one turn for each tick of the game's clock, whatever is pressed.
  claim Game.run_tick.calls.size == 1 and @game.ticks_played == old @game.ticks_played + 1
  claim @game.settings == old @game.settings

  // While the teams line up, no key starts a movement or gets into the recording.
  claim if old @game.referee.is_lining_up {
    Game.add_movement never called and @movements == old @movements
  }

  if @game.referee.is_lining_up {
    @controls.reset_targets()
  } else if not keys.is_empty() {
    yours = @your_rod()
    for key in keys {
      movement = @controls.press(key, @game.layout.home, yours) else continue
      @movements.add("{@game.add_movement(movement)}\n")
    }
  }

  @game.run_tick()
}

// Returns the game so far as a script. There's none before the first tick, since `play` has no game
// that short.
pub fn LiveGame.recording(self) -> Text? {
  if @game.ticks_played == 0 { return none }
  as_played = Settings { ..@game.settings, length: @game.ticks_played }
  recording.write(as_played, @movements, @game.referee.score)
}
