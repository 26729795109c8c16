// Returns the settings of a two-minute game against a machine with any skill.
pub fn with_skill(skill: Skill, seed: Int, lines_up: Bool = false) -> Settings {
  Settings { level: :easy, skill, seed, length: 12_000, lines_up }
}
