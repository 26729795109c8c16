import random
import ./hands { HandMove, Intent, Order }
import ./referee { Report }
import ./script
import ./settings
import ./skill { Level }

// The machine's first hand holds rod a, and one of its rods may touch the puck.
fn stroke(intent: Intent?, toucher: Size?) -> Tick {
  Tick {
    action: [HandMove { place: 0, order: Order { rod: 0, intent } }, HandMove { place: 0 }],
    steps: 0,
    report: Report { touched_by: toucher.map(index => RodId { side: :machine, index }) },
  }
}

fn whistle(call: Call) -> Tick { Tick { ..stroke(none, none), report: Report { call } } }

fn remarks(ticks: [Tick]) -> List<Text> {
  rods = layout.parse("both a stick 40 slot 300,100\nboth b stick 40 slot 300,200")
  still = Game(rods, script.parse("", rods.home), settings.with_skill(Level.easy.skill, 1))
  var commentator = Commentator(), said = List<Text>()
  for tick in ticks {
    if commentator.remark(still, tick) is some(line) {
      said.push(line.in_full().trim_prefix("0:00.00  "))
    }
  }

  said
}

test "a stroke is told once, and only if it meets the puck" {
  expect remarks([stroke(:shot, none), stroke(:shot, 1), stroke(none, 0)]).is_empty()
  expect remarks([stroke(:pass(1), 0), stroke(:pass(1), 0), stroke(none, none), stroke(:shot, 0)])
    == ["machine a passes to b", "machine a shoots"]
}

test "a shot is told, even if it follows a pass with no pause" {
  expect remarks([stroke(:pass(1), 0), stroke(:shot, none), stroke(:shot, 0), stroke(:shot, 0)])
    == ["machine a passes to b", "machine a shoots"]
}

test "whenever a stroke meets the puck, it's the last one told, and it's told only once" (
  seed: u32,
) {
  var rng = random.new(seed), ticks = List<Tick>()
  for _ in 0..8 {
    // A rod keeps to one purpose for a few ticks, and then either rod takes up another.
    rod = rng.below(2)
    (intent, words) = [
      (some(Intent.shot), "shoots"),
      (some(Intent.pass(1 - rod)), "passes to {["b", "a"][rod]}"),
      (none, ""),
    ][rng.below(3)]

    told_before = remarks(ticks).size
    for _ in 0..rng.between(1, 4) {
      is_touch = rng.below(2) == 0
      var tick = stroke(none, if is_touch { rod } else { none })
      tick.action[rod] = HandMove { place: 0, order: Order { rod, intent } }
      ticks.push(tick)
      said = remarks(ticks)
      expect said.size <= told_before + 1
      if is_touch and intent is not none {
        expect said.last() == "machine {["a", "b"][rod]} {words}"
      }
    }
  }
}

test "a goal is credited to the last touch since the face-off" {
  expect remarks([stroke(none, 1), whistle(:goal(:machine)), whistle(:goal(:home))])
    == ["GOAL for machine, by b: home 0, machine 0", "GOAL for home: home 0, machine 0"]
  expect remarks([stroke(none, 1), whistle(:goal(:home))])
    == ["GOAL for home, off machine b: home 0, machine 0"]
}

test "a stoppage says why, and where the puck was" {
  at = geometry.millimetres(300, 154)
  expect remarks([whistle(:dead_puck(at)), whistle(:frozen_puck(at)), whistle(:drop)]) == [
    "the puck stops beyond everyone's reach at 300,154: still home 0, machine 0",
    "the puck is frozen at 300,154: still home 0, machine 0",
    "face-off",
  ]
}
