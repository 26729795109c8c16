# Notes

## Open questions
None.

## Rules that must always hold
1. The machine never moves more than two rods at once.
2. The machine's hands take time to get from one rod to another, and move no rod on the way.
3. The machine never acts sooner than its reaction time.
4. Players stay in their slots, and the puck stays on the ice.
5. A puck that stops beyond everyone's reach brings a face-off, and only a goal changes the score.
6. The machine never plans for more than its budget in one tick.
7. A child can beat the easy machine.
8. A table, a script or a file of keys gives the same answer whether its lines end in LF, CR LF or CR.
9. In `--watch` and `live`, a line of text is never cut in mid-word without `...`, and never wraps on
   a terminal of 32 columns or more.
10. `play`, given a recording and the options on its first line, plays the very same game, tick for
    tick, and gives no warning.
11. In `live`, the machine has the same limits as in `play`, and gains nothing from a pause or a stall.
12. On the classic table, a simulated child who is 0.4 s behind the puck, and presses at most five keys
    a second, beats easy more often than she loses. She's late on the puck and on the rod that it gives
    her, but knows where her own players are.
13. With `--line-up`, when the puck is dropped after a goal, every player is as it started the game.
14. On the classic table, at each level's own settings, that face-off comes within five seconds of the
    goal.
15. Until its first goal, a game is the same with or without `--line-up`.
16. `live` never changes or removes a file that it didn't make, or that someone else has written to.

## Other rules
- A game lasts two minutes unless `--length` says otherwise. The clock never stops, and a tie stands.
- A face-off is at centre ice. Unless the teams are lining up, it takes one second, and the players
  stay where they are and may move meanwhile. The puck skids a little way as it's dropped, in a
  direction that the seed chooses.
- A puck that stays in one small patch of ice for four seconds is frozen. That brings a face-off too,
  with the score unchanged.
- A table where nobody reaches centre ice is played. The puck can skid into reach as it's dropped, and
  if it doesn't, there's another face-off.
- A goal is the puck's centre crossing the goal line from the front. The net is 120 mm wide, and the
  puck can be played behind it.
- A rod slides at most 8 mm and spins at most 16° in a tick. Times on the command line are rounded up
  to whole ticks.
- Players start halfway along their slots, with their sticks toward the other end. Both of the
  machine's hands start on its goalie, which is its rod that gets nearest to its net.
- Slots may cross. Players and sticks touch only the puck, and pass through each other, the nets and
  the boards. A stick doesn't pass through the puck, unless the puck is squeezed against the
  boards, a net or another player.
- A stick rides over a squeezed puck, and its rod doesn't jam.
- The map shows all the unreachable ice, however thin, unless a slot's letter is over it. Its
  percentage counts each square millimetre that has any, and is rounded up, so 0.0% means that there's
  none. In `--watch`, a pixel that has any is yellow.
- A script isn't limited to two hands, and may move all of its rods at once.
- In a script, lines may come in any order. A new slide replaces an unfinished one, and a new spin or
  face replaces an unfinished turn. Of two at the same time, the later line wins.
- The hand that isn't minding the net waits on a rod whose stick reaches the place where the machine
  expects the puck, which is centre ice before a face-off. Of several, it takes the one whose slot is
  nearest, and if there's none, just the nearest slot. The first handle wins a tie, and it only takes
  the goalie if there's no other rod. A hand goes no more than a second's way for a stroke.
- The machine judges how near a slot is from a sample of its points, so it may misjudge a close call.
  If its sticks but the goalie's are all one length, that alone chooses the rod to wait on.
- The machine plans as if the home players will stand still, and tries not to leave the puck on
  unreachable ice. A pass or a shot in the replay is what it meant, and may not come off. If it
  changes its mind in mid-swing and meets the puck again, the replay has both. A tick with a whistle
  has only the whistle.
- In `--watch` and `live`, a line of text may use one column less than the terminal has, or than the rink has on
  a terminal of under 32. A remark that's too long first loses its closing score, even "Final score",
  since the top line has it. Any line that's still too long is cut to fit, and ends in `...`. A wide
  character counts as two columns. The text follows a terminal that's resized, but the rink keeps
  its size.
- In a table or a script, LF, CR LF and a lone CR each end one line, and any comment on it. They may
  be mixed, and the line numbers in errors count them all alike.
- The planning budget is counted in steps and not time, so a game is the same on every computer.
- On a very small budget it plans seldom, and on a budget of 1 it only gets ready for face-offs.

## Other rules of `--line-up`
- After a goal for either side, the teams line up: every player goes back to how it started the game.
  The puck is dropped in the first tick that ends with them all back, even one that's still moving, but
  no sooner than a second after the goal. The clock runs meanwhile, and the game may end first.
- Home's players set off in the tick after the goal, as if each had `slide 50` and `face 0`, which
  replace any unfinished movements.
- A script's movement is skipped if it would start at or after the goal's time, and before the
  face-off's. A `repeat` keeps its beat.
- In `live`, keys that move rods do nothing for that same time, and every rod's target goes back to 50.
- Rules 1 to 3 hold meanwhile. The machine carries on for a reaction time after the goal, and then puts
  its rods back by hand, so a slow machine makes for a long wait. That needs no planning steps.
- Its hands take the first and the last of the rods that are out of place, and work inward. Then they
  go where they'd wait for any face-off, and keep the rods still until it has reacted to the drop.
- Neither a recording nor a replay has any line for lining up.

## Other rules of `live`
- Your rod is chosen before each tick, by where the puck is, or by centre ice if there's none. It's
  the home rod, goalie included, with the nearest slot among those whose sticks reach that place, or
  among all if none does. The first handle wins a tie.
- Home's goalie is its rod that gets nearest to the middle of its own goal mouth. For this and for your
  rod, a slot is measured at every place where its player can stand, as reach is.
- Each key starts one script movement in the next tick, so a rod that you lose finishes its movement.
- Each rod has a target, at first 50. An arrow changes it by 10, within 0 to 100, and starts a slide to
  it. If it can't change, nothing happens. Right and Down head for the end of the slot whose x + y is
  greater, or its last point on a tie.
- The game starts paused. A pause drops every key but Space, Q and Ctrl-C. A key that came just before
  the pause acts in the first tick after it. One that came after the last tick isn't recorded.
- Letters work in either case. Other keys do nothing, and that includes an arrow with Shift, and any
  key with Alt or Ctrl but Ctrl-C.
- After a pause, or a stall of over 0.1 s, the game goes on at its usual pace from where it was. It
  does catch up after a shorter delay.
- A signal to stop, or a terminal that closes, ends the game as Q does. So does Ctrl-C with `--keys`.
- If the terminal has stopped taking output, a signal still saves the game at once. The program then
  waits for the terminal, and dies of the signal after about ten seconds. If the terminal stopped before
  `live` could set it up, there's no game, and the empty file stays.
- A recording's first line has all six settings as played, so its length is the ticks that were played.
  It ends with `--line-up` if that was given. Its movements are in the order pressed.
- `--record` makes its file, empty, before the game, and exits with 2 if it's there already or can't be
  made. It fills it when the game ends. A game that ends before its first tick has no recording, and
  leaves no file. A program that's killed outright leaves the file empty, or cut short if it was just
  being filled.
- Whatever has taken the `--record` name when the game ends is left alone, and the recording can't be
  saved. With no recording, that's no failure. A name that's free again is used. `live`'s own file
  counts as taken once its size or its time of last change differs, even if it's empty again or was only
  touched.
- To `play`, a script is a recording if its first line has the words that `live` writes there, in that
  order, with times in whole `ms`. It's cut short unless its last line that isn't blank is a whole
  `# Final score` line. In both, spacing doesn't matter, and the last needs no line end.
- Settings are compared as played, so in whole ticks, and with the level's numbers filled in. Two levels
  always differ. The warning gives the recording's options, or its score.
- In a file of keys, lines may come in any order, and those with one time act in the file's order. The
  earliest `q` ends the game at its time. Keys at or after the end do nothing, but a mistake in one is
  still refused.
