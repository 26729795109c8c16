// The machine's two hands. Whatever it plans, this is the only way that it can move a rod.
import ./layout { Rod }
import ./slot { Player, Push }

// What a stroke is meant to be. A pass names the rod that it's for.
pub type Intent = shot | pass(Size)

// What the planner wants of one hand in one tick. The intent is only for the replay.
pub data Order { rod: Size, push: Push = Push {}, intent: Intent? = none }

// What one hand did in one tick. The order is there if the hand was on its rod, and carried it out.
pub data HandMove { place: Int, order: Order? = none }

pub type Action = [HandMove; 2]

// The ticks that a hand takes from one rod to the next.
pub type HandTime = Int where it >= 1

// The handles are in a row, `hand_time` ticks apart. A place is measured in ticks from the first
// one.
pub type Hands { pub readonly hand_time: HandTime, pub readonly places: [Int; 2] }

pub fn Hands.new(hand_time: HandTime, first_rod: Size, second_rod: Size) -> Hands {
  Hands { hand_time, places: [first_rod * hand_time, second_rod * hand_time] }
}

pub fn Hands.at_rest(self) -> Action {
  [HandMove { place: @places[0] }, HandMove { place: @places[1] }]
}

pub fn Hands.ticks_to_reach(self, hand: Int, rod: Size) -> Int {
  require 0 <= hand < 2

  (rod * @hand_time - @places[hand]).abs()
}

// Returns where the hands would be after heading for these rods for this many ticks.
pub fn Hands.after(self, ticks: Size, rods: [Size; 2]) -> Hands {
  var places = @places
  for hand, edit place in places {
    place += (rods[hand] * @hand_time - place).clamp(-ticks, ticks)
  }

  Hands { ..self, places }
}

// Two hands can do one of these actions in the tick after the other. Each covers at most one tick's
// distance, and only pushes a rod if it spends the whole tick on that rod's handle.
pub spec fn can_follow(before: Action, after: Action, hand_time: Int) -> Bool {
  has_one_hand_to_a_rod(after) and every hand in 0..2 {
    (after[hand].place - before[hand].place).abs() <= 1
      and if after[hand].order is some(order) {
        before[hand].place == after[hand].place == order.rod * hand_time
      }
  }
}

pub spec fn has_one_hand_to_a_rod(action: Action) -> Bool {
  action[0].order is none or action[0].order?.rod != action[1].order?.rod
}

// A hand that isn't on its rod moves toward it. If both are on one rod, only the first pushes it.
pub fn Hands.obey(edit self, orders: [Order; 2]) -> Action {
  claim @hand_time == old @hand_time
  claim every hand in 0..2 {
    result[hand].place == @places[hand] and (@places[hand] - old @places[hand]).abs() <= 1
  }

  // A hand only pushes a rod if it spends the whole tick on that rod's handle.
  claim every hand in 0..2 {
    if result[hand].order is some(order) {
      order == orders[hand] and old @places[hand] == @places[hand] == order.rod * @hand_time
    }
  }

  claim has_one_hand_to_a_rod(result)

  first = move_hand(@places[0], @hand_time, orders[0])
  var second = move_hand(@places[1], @hand_time, orders[1])
  if first.order is not none and orders[0].rod == orders[1].rod { second.order = none }
  @places = [first.place, second.place]
  [first, second]
}

fn move_hand(place: Int, hand_time: HandTime, order: Order) -> HandMove {
  distance = order.rod * hand_time - place
  if distance == 0 {
    HandMove { place, order }
  } else {
    HandMove { place: place + distance.sign() }
  }
}

pub spec fn is_idle(action: Action) -> Bool { action[0].order is none and action[1].order is none }

pub spec fn holds(action: Action, rod: Int) -> Bool {
  action[0].order?.rod == rod or action[1].order?.rod == rod
}

pub spec fn has_moved(before: Player, after: Player) -> Bool {
  after.position != before.position or after.angle != before.angle or after.motion != Push {}
}

// Each rod that a hand held has moved just as it was pushed, but for stopping at its slot's end.
pub spec fn is_carried_out(action: Action, rods: [Rod], before: [Player], after: [Player]) -> Bool {
  every hand in 0..2 {
    if action[hand].order is some(Order { rod, push, .. }) {
      rod < min(rods.size, min(before.size, after.size))
        and after[rod].angle == (before[rod].angle + push.spin).floor_mod(360)
        and after[rod].position
          == (before[rod].position + push.slide).clamp(0, rods[rod].slot.track.size - 1)
    }
  }
}

// Moves the machine's players through one tick.
pub fn apply(action: Action, rods: [Rod], edit players: [Player]) {
  claim if layout.are_in_slots(rods, old players) { layout.are_in_slots(rods, players) }

  claim if has_one_hand_to_a_rod(action) {
    layout.are_one_tick_apart(old players, players)
      and is_carried_out(action, rods, old players, players)
  }

  // A rod that no hand is holding stands still.
  claim every rod in 0..players.size {
    if has_moved(old players[rod], players[rod]) { holds(action, rod) }
  }

  for edit player in players { player.motion = Push {} }
  if action[0].order is some(order) { push_rod(order, rods, edit players) }
  if action[1].order is some(order) { push_rod(order, rods, edit players) }
}

inline fn push_rod(order: Order, rods: [Rod], edit players: [Player]) {
  players[order.rod] = rods[order.rod].slot.moved(players[order.rod], order.push)
}
