# Notes

## Open questions
None.

## Rules that must always hold
1. The machine never moves more than two rods at once. Its hands take time to get from one rod to
   another, and move no rod on the way.
2. The machine never acts sooner than its reaction time.
3. The machine never plans for more than its budget in one tick, and gains nothing from a pause or a
   stall.
4. Players stay in their slots, and the puck stays on the ice.
5. A puck that stops beyond everyone's reach brings a face-off, and only a goal changes the score.
6. A child can beat the easy machine. On the classic table, a simulated one who presses at most five
   keys a second wins more often than she loses. She's 0.4 s late on the puck and on the rod that it
   gives her, but knows where her own players are.
7. `--line-up` changes nothing until the first goal. When the puck is dropped after a goal, every player
   is as it started the game. On the classic table, at each level's own settings, that's within five
   seconds of the goal.
8. `play`, given a recording and the options on its first line, plays the very same game, tick for
   tick, and gives no warning.
9. `live` never changes or removes a file that it didn't make, or that someone else has written to.
10. A table, a script or a file of keys gives the same answer, down to the line numbers in errors,
    whether its lines and comments end in LF, CR LF, CR or a mix of them.
11. In `--watch` and `live`, a line of text is never cut in mid-word without `...`, and never wraps on
    a terminal of 32 columns or more.

## Other rules

### The game
- The clock never stops, and a tie stands.
- Players start halfway along their slots, with their sticks toward the other end.
- Unless the teams are lining up, the players stay where they are for a face-off, and may move meanwhile.
- The puck skids a little way as it's dropped, in a direction that the seed chooses. So it can come into
  reach even on a table where nobody reaches centre ice.
- A puck that stays in one small patch of ice for four seconds is frozen, which brings a face-off.
- A net is 120 mm wide, and the puck can be played behind it.
- Slots may cross. Players and sticks touch only the puck, and pass through each other, the nets and
  the boards. A stick only passes through the puck if that's squeezed against the boards, a net or
  another player. It then rides over the puck, and its rod doesn't jam.

### The machine
- A side's goalie is its rod that gets nearest to the middle of its own goal mouth. Both of the machine's
  hands start on its goalie.
- The hand that isn't minding the net waits on a rod whose stick reaches the place where the machine
  expects the puck, which is centre ice before a face-off. Of several, it takes the one whose slot is
  nearest, and if there's none, just the nearest slot. If its sticks but the goalie's are all one length,
  it always takes the nearest slot. The first handle wins a tie, and it only takes the goalie if there's
  no other rod.
- The machine judges how near a slot is from a sample of its points, so it may misjudge a close call,
  even in choosing its goalie.
- A hand goes no more than a second's way for a stroke.
- The machine plans as if the home players will stand still, and tries not to leave the puck on
  unreachable ice.
- On a very small budget it plans seldom, and on a budget of 1 it only gets ready for face-offs.

### Scripts and files of keys
- A script isn't limited to two hands, and may move all of its rods at once.
- Lines may come in any order, and those with one time act in the file's order. A new slide replaces an
  unfinished one, and a new spin or face replaces an unfinished turn.
- The earliest `q` in a file of keys ends the game at its time. Keys at or after the end do nothing, but
  a mistake in one is still refused.

### What's shown
- The map shows all the unreachable ice, however thin, unless a slot's letter is over it. Its
  percentage counts each square millimetre that has any, and is rounded up, so 0.0% means that there's
  none. In `--watch`, a pixel that has any is yellow.
- A pass or a shot in the replay is what the machine meant, and may not come off. If it changes its mind
  in mid-swing and meets the puck again, the replay has both. A tick with a whistle has only the whistle.
- In `--watch` and `live`, a line of text may use one column less than the terminal has, or than the
  rink has on a terminal of under 32. A remark that's too long first loses its closing score, even
  "Final score", since the top line has it. Any line that's still too long is cut to fit. A wide
  character counts as two columns. The text follows a terminal that's resized, but the rink keeps
  its size.

### Lining up
- A player counts as back even if it's still moving. The game may end before they're all back.
- Home's players set off in the tick after the goal, as if each had `slide 50` and `face 0`, which
  replace any unfinished movements.
- The movements and keys that are skipped are those that would start at or after the goal's time, and
  before the face-off's. A `repeat` keeps its beat, and in `live`, every rod's target goes back to 50.
- The machine carries on for a reaction time after the goal. Then its hands take the first and the last
  of the rods that are out of place, and work inward, which needs no planning steps. After that they go
  where they'd wait for any face-off, and keep the rods still until it has reacted to the drop.

### Playing live
- Your rod is chosen before each tick, by where the puck is, or by centre ice if there's none. It may be
  the goalie, and the first handle wins a tie. For your rod and for home's goalie, a slot is measured at
  every place where its player can stand, as reach is.
- Each key starts one script movement in the next tick, so a rod that you lose finishes its movement.
- Each rod has a target, at first 50. An arrow changes it by 10, within 0 to 100, and starts a slide to
  it. If it can't change, nothing happens. Right and Down head for the end of the slot whose x + y is
  greater, or its last point on a tie.
- A pause drops every key but Space, Q and Ctrl-C. A key that came just before the pause acts in the
  first tick after it. One that came after the last tick isn't recorded.
- Letters work in either case. Other keys do nothing, and that includes an arrow with Shift, and any
  key with Alt or Ctrl but Ctrl-C.
- The game catches up after a delay of up to 0.1 s. After a pause, it goes on from where it was.
- A signal to stop, or a terminal that closes, ends the game as Q does. So does Ctrl-C with `--keys`.
- If the terminal has stopped taking output, the program waits for it once the game is saved, and dies of
  the signal after about ten seconds. If the terminal stopped before `live` could set it up, there's no
  game, and the empty `--record` file stays.

### Recordings
- A recording's first line has all six settings as played, so its length is the ticks that were played.
  It ends with `--line-up` if that was given. Its movements are in the order pressed.
- `--record` makes its file, empty, before the game, and exits with 2 if it can't. It fills it when the
  game ends. A program that's killed outright leaves the file empty, or cut short if it was just being
  filled.
- A game that ends before its first tick has no recording, and leaves no file. It's then no failure if
  something else has taken the name.
- A `--record` name that's free again when the game ends is used. `live`'s own file counts as taken once
  its size or its time of last change differs, even if it's empty again or was only touched.
- To `play`, a script is a recording if its first line has the words that `live` writes there, in that
  order, with times in whole `ms`. It's cut short unless its last line that isn't blank is a whole
  `# Final score` line. In both, spacing doesn't matter, and the last needs no line end.
- For a warning, settings are compared as played, so in whole ticks, and with the level's numbers filled
  in. Two levels always differ. The warning gives the recording's options, or its score.
