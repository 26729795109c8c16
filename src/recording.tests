const options =
  "--level easy --reaction 800ms --hand-time 400ms --budget 20 --seed 1 --length 1500ms"

type WrittenHandTime = u32 where it >= 1

test "a recording reads back as it was written, and no shorter part of it does" (
  level: Level,
  times: [u32; 2],
  hand_time: WrittenHandTime,
  budget: Budget,
  seed: Int,
  lines_up: Bool,
  goals: [u16; 2],
) {
  [reaction, length] = times
  skill = Skill { ..level.skill, reaction, hand_time, budget }
  settings = Settings { level, skill, seed, length, lines_up }
  score = Score { home: goals[0], machine: goals[1] }
  text = write(settings, "0.20 centre slide 40\n", score)
  for size in text.lines()[0].size..=text.size {
    summary = read(text[..size]) else panic("it has its first line")
    expect (summary.warning(settings, score) is none) == (size >= text.size - 1)
  }
}

test "a recording whose options no game could have is still one, and has other options" {
  (right, wrong) = each((" 400ms", " 0ms"), (" 20 ", " 0 "), ("800ms", "{Int.max_value()}ms"[..]))
  usual = Settings { level: :easy, skill: Level.easy.skill, seed: 1, length: 150, lines_up: false }
  edited = options.replace(right, wrong)
  summary = read("# {edited}\n# Final score: home 0, machine 0") else panic("it's a recording")
  expect summary.warning(usual, Score {}) == "the game was recorded with other options: {edited}"
}

test "a script is only a recording if its first line has the form that live writes" {
  expect read("# {options}") is not none and read("# {options} --line-up \r") is not none
  for text in [
    "",
    "#",
    "--line-up",
    options,
    "\n# {options}",
    "# a game\r# {options}",
    "# {options} --watch",
    "# {options} --line-up --line-up",
    "# --line-up {options}",
    "# Final score: home 0, machine 0",
  ] {
    expect read(text) is none
  }

  for (right, wrong) in [
    ("easy", "pro"),
    ("800ms", "-800ms"),
    ("400ms", "400"),
    (" 20", " many"),
    (" --seed 1", ""),
    ("1500ms", "1.5s"),
    ("1500", "9".repeat(30)[..]),
  ] {
    expect read("# {options.replace(right, wrong)}") is none
  }
}
