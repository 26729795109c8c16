// The machine's reaction time: a queue that each of its actions waits in before it happens.
import ./hands { Action }

// The queue fills as the game begins. Until it's full, the hands are at rest.
pub type Reflex { pub readonly ticks: Size, at_rest: Action, queue: Deque<Action> = Deque() }
  claim @queue.size <= @ticks

pub fn Reflex.new(ticks: Size, at_rest: Action) -> Reflex {
  claim result.ticks == ticks and every wait in 0..ticks { result.upcoming(wait) == at_rest }

  Reflex { ticks, at_rest }
}

// Returns the action that will happen after this many others.
pub fn Reflex.upcoming(self, wait: Int) -> Action {
  require 0 <= wait < @ticks

  index = wait - (@ticks - @queue.size)
  if index < 0 { @at_rest } else { @queue[index] }
}

// The actions that were waiting are unchanged, and each is one tick nearer.
pub spec fn has_moved_up(before: Reflex, after: Reflex) -> Bool {
  after.ticks == before.ticks
    and every wait in 1..before.ticks { after.upcoming(wait - 1) == before.upcoming(wait) }
}

// Takes the action that was decided in this tick, and returns the one that happens in it.
pub fn Reflex.pass(edit self, decided: Action) -> Action {
  claim has_moved_up(old self, self)
  claim if @ticks == 0 {
    result == decided
  } else {
    result == (old self).upcoming(0) and @upcoming(@ticks - 1) == decided
  }

  @queue.push_back(decided)
  if @queue.size <= @ticks { return @at_rest }
  @queue.pop_front() else panic("an action was just added")
}

test "each action comes out exactly the reaction time after it went in" (ticks: u8) {
  numbered = List.filled_by(300, place => hands.Hands(1, place, place).at_rest())
  var reflex = Reflex(ticks, numbered[0])
  for tick in 1..300 {
    expect reflex.pass(numbered[tick]) == numbered[max(tick - ticks, 0)]
  }
}
