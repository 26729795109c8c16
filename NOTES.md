# Notes

## Open questions
- **What if the puck stops within reach, and nobody plays it?** SPEC.md only covers a puck beyond
  everyone's reach, but a script can't see the puck, so the game would stall. For now, a puck that
  stays in one small patch of ice for four seconds also brings a face-off, with the score unchanged.
- **Does the scripted side have only two hands too?** SPEC.md limits just the machine, so a script
  may move all of its rods at once, as several children sharing a side would.
- **Is the planning budget time or work?** It's work, counted in steps, so that a game replays the
  same on every computer.

## Rules that must always hold
1. The machine never moves more than two rods at once.
2. The machine's hands take time to get from one rod to another, and move no rod on the way.
3. The machine never acts sooner than its reaction time.
4. Players stay in their slots, and the puck stays on the ice.
5. A puck that stops beyond everyone's reach brings a face-off, and only a goal changes the score.
6. The machine never plans for more than its budget in one tick.
7. A child can beat the easy machine.
