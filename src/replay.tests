import ./hands { HandMove, Intent, Order }
import ./referee { Report }
import ./script
import ./skill { Level }

// The machine's first hand holds rod a, and one of its rods may touch the puck.
fn stroke(intent: Intent?, toucher: Size?) -> Tick {
  Tick {
    action: [HandMove { place: 0, order: Order { rod: 0, intent } }, HandMove { place: 0 }],
    steps: 0,
    report: Report { touched_by: toucher.map(index => RodId { side: :machine, index }) },
  }
}

fn whistle(call: Call) -> Tick { Tick { ..stroke(none, none), report: Report { call } } }

fn remarks(ticks: [Tick]) -> List<Text> {
  rods = layout.parse("both a stick 40 slot 300,100\nboth b stick 40 slot 300,200")
  still = Game(rods, script.parse("", rods.home), Level.easy.skill, 1)
  var commentator = Commentator(), said = List<Text>()
  for tick in ticks {
    if commentator.remark(still, tick) is some(line) { said.push(line.trim_prefix("0:00.00  ")) }
  }

  said
}

test "a stroke is told once, and only if it meets the puck" {
  expect remarks([stroke(:shot, none), stroke(:shot, 1), stroke(none, 0)]).is_empty()
  expect remarks([stroke(:pass(1), 0), stroke(:pass(1), 0), stroke(none, none), stroke(:shot, 0)])
    == ["machine a passes to b", "machine a shoots"]
}

test "a shot is told, even if it follows a pass with no pause" {
  expect remarks([stroke(:pass(1), 0), stroke(:shot, none), stroke(:shot, 0), stroke(:shot, 0)])
    == ["machine a passes to b", "machine a shoots"]
}

test "a goal is credited to the last touch since the face-off" {
  expect remarks([stroke(none, 1), whistle(:goal(:machine)), whistle(:goal(:home))])
    == ["GOAL for machine, by b: home 0, machine 0", "GOAL for home: home 0, machine 0"]
  expect remarks([stroke(none, 1), whistle(:goal(:home))])
    == ["GOAL for home, off machine b: home 0, machine 0"]
}

test "a stoppage says why, and where the puck was" {
  at = geometry.millimetres(300, 154)
  expect remarks([whistle(:dead_puck(at)), whistle(:frozen_puck(at)), whistle(:drop)]) == [
    "the puck stops beyond everyone's reach at 300,154: still home 0, machine 0",
    "the puck is frozen at 300,154: still home 0, machine 0",
    "face-off",
  ]
}
