// How good the machine is.
import ./hands { HandTime }
import ./slot

// How many steps the planner may take in one tick. A step runs the puck for at most one tick.
pub type Budget = Int where it >= 1

// The fastest swing that it makes, in degrees a tick.
pub type Power = Int where 4 <= it <= slot.max_spin

pub data Skill {
  reaction: Size,  // in ticks
  hand_time: HandTime,
  budget: Budget,
  power: Power = slot.max_spin,
  blur: Size = 0,  // the most that it misjudges the puck's place by, in millimetres
}

pub table Level | skill: Skill {
  easy          | Skill { reaction: 80, hand_time: 40, budget: 20, power: 6, blur: 30 }
  medium        | Skill { reaction: 50, hand_time: 25, budget: 60, power: 12, blur: 15 }
  hard          | Skill { reaction: 25, hand_time: 12, budget: 400 }
}
