// How a game is to be played. The command line chooses the settings, the game keeps them, and a
// recording has them on its first line.
import ./skill { Level, Skill }

pub data Settings {
  level: Level,
  skill: Skill,  // the level's, apart from what the options have replaced
  seed: Int,
  length: Int,     // in ticks
  lines_up: Bool,  // whether the teams go back to how they started after each goal
}
