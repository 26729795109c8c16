fn skill_for(options: Str) -> Skill {
  cli.parse<GameOptions>("play", options.words().list()).settings().skill
}

test "an option replaces just its own part of the level, and is never rounded down" {
  options =
    cli.parse<GameOptions>("play", ["--level", "medium", "--reaction", "301ms", "--budget", "7"])
  expect options.settings().skill
    == Skill { reaction: 31, hand_time: 25, budget: 7, power: 12, blur: 15 }
  expect cli.parse<GameOptions>("play", ["--hand-time", "1ms"]).settings().skill
    == Skill { ..Level.easy.skill, hand_time: 1 }
}

test "each level is as README.md gives it, and easy is the default" {
  (level, settings, power, blur) = each(
    ("", "--reaction 800ms --hand-time 400ms --budget 20", 6, 30),
    ("--level easy", "--reaction 800ms --hand-time 400ms --budget 20", 6, 30),
    ("--level medium", "--reaction 500ms --hand-time 250ms --budget 60", 12, 15),
    ("--level hard", "--reaction 250ms --hand-time 120ms --budget 400", 16, 0),
  )

  expect skill_for(level) == Skill { ..skill_for(settings), power, blur }
}
