# rodhockey

Table hockey against a machine that has only two hands. You draw the slots, and script the home
side's rods or play them from the keyboard. The machine has to move its hands from rod to rod, reacts
late, and plans its passes on a small budget. You get a replay, and a map of the ice that nobody can
reach.

    stet build -o rodhockey
    ./rodhockey map tables/classic.txt
    ./rodhockey play tables/classic.txt scripts/beginner.txt
    ./rodhockey play tables/classic.txt scripts/beginner.txt --level hard --length 20s --watch
    ./rodhockey live tables/classic.txt --record game.txt

`play` prints the map, the machine's passes and shots, each goal and face-off, and the score. The
same files, options and `--seed` always give the same game. A bad file or option exits with 2.

`--watch` shows the game in real time on a colour terminal instead. Home is green, the machine is
blue, a rod that it's holding is red, and unreachable ice is yellow.

`--ticks` adds a line for every tick, which is a hundredth of a second. It has the puck's `x,y`, how
many ticks each hand is from the first rod, the planning steps used, and each player's `x,y,angle`.

`--line-up` gives a fresh start after each goal. Every player goes back to how it started the game,
and the puck is dropped once they're all there, but no sooner than a second after the goal. Meanwhile
the clock runs, and a script's movements and the keys that move rods are skipped. The machine has to
put its players back with its two hands, so on the classic table the wait is about 2.3 s on easy,
1.7 s on medium and 1 s on hard. A longer `--reaction` or `--hand-time` makes it longer.

## Playing live

`live` takes `play`'s options, except `--ticks` and `--watch`. Its screen is as in `--watch`, and fits
80 by 24. Your rod is magenta, and is named on the top line. It's the nearest one that reaches the
puck, or else just the nearest. The game starts paused.

| Key | What it does |
|-|-|
| Space | starts, pauses and resumes |
| Left, Right | slide your rod a tenth of its slot |
| Up, Down | slide the goalie, whichever rod you have |
| X, Z | spin your rod once round, clockwise or anticlockwise |
| S, A | turn it gently by 30°, clockwise or anticlockwise |
| Q, Ctrl-C | end the game |

`--record FILE` saves the game as a script, however early you end it. The file has to be new.

    # --level easy --reaction 800ms --hand-time 400ms --budget 20 --seed 1 --length 1500ms
    0.20 centre slide 40
    1.05 centre spin -30 speed 2
    # Final score: home 0, machine 0

If the game can't be saved, as when the disk is full or something else has taken the name, `live`
prints the recording in place of the final score, says why on standard error, and exits with 3.

To see it again, give `play` the same table, and the options on its first line:

    ./rodhockey play tables/classic.txt game.txt $(head -1 game.txt | cut -c3-) --watch

After the game, `play` warns on standard error if the recording is cut short, or else if it was recorded
with other options, or else if the score isn't the recorded one. A changed table or movement is noticed
only if the score changes. A warning doesn't change the exit code, and other scripts never get one.

`--keys FILE` plays with no terminal, at full speed, and prints only the recording. Each line is
`SECONDS KEY`, and a key is `left`, `right`, `up`, `down`, `x`, `z`, `s`, `a` or `q`. Times and
comments are as in a script.

In 2,000 games on the classic table, a simulated child who sees the puck 0.4 s late and presses five
keys a second won 45% and lost 33% against easy. She slides level with the puck and swings, and never
uses Up or Down. She does know where she has put her own players. One who saw those 0.4 s late too
won 32% and lost 41%. With `--line-up`, the first child won 50% and lost 27%.

## The machine

| `--level` | `--reaction` | `--hand-time`, from one rod to the next | `--budget`, in steps a tick | Swings at | Misjudges the puck by up to |
|-|-|-|-|-|-|
| easy (the default) | 800ms | 400ms | 20 | 6° a tick | 30 mm |
| medium | 500ms | 250ms | 60 | 12° a tick | 15 mm |
| hard | 250ms | 120ms | 400 | 16° a tick | 0 mm |

It looks the puck's path up in a bit mask of each stick's reach, and tries strokes in short
fixed-point simulations. A step is at most one tick of one of those, and takes about 25 ns on the
classic table. In 2,000 games there, a simulated child who just chases the puck and spins won 57% and
lost 22% against easy, and won 28% and lost 54% against medium.

Most ticks of a simulation touch nothing, so vector code looks 16 ticks ahead and rules those out.
It uses floats with room to spare, and every bounce is still worked out in fixed point.
slow/season.sh plays the 151 games that the program is timed on, in about 6 s and 3 MB.

## A table

The rink is 1024 mm by 512 mm, with 0,0 at the top left. Home defends the left net. Each line is a
rod, in the order of the handles, and `#` starts a comment.

    both goalie stick 20 slot 152,212 152,300
    home centre stick 56 slot 470,270 700,200 800,236
    machine centre stick 40 slot 554,242 224,276

`both` also gives the machine the same slot at the other end. A slot runs straight from each point to
the next, and has to keep 10 mm from the boards and from each net's sides and back. It may lie on the
goal line or inside a net. A stick is 10 to 150 mm long.

## A script

Each line starts one movement of a home rod, at a time in seconds.

    0.0  centre slide 80           # to 80% of the way along its slot
    0.5  centre spin -360 speed 4  # degrees clockwise; speeds run from 1 to 8, the default
    1.25 goalie face 90            # 0 points the stick right, and 90 down
    repeat 2                       # start again every 2 seconds

## What's proved

These hold in every tick of a game that `play` or `live` plays. Nothing proves that the program never
crashes. The proofs are about the game itself, so reading your files and options, and what's printed,
drawn or recorded, are only tested.

- **The settings.** The machine has the reaction time, hand time and budget that the options give,
  or else the level's. Times are rounded up to whole ticks. The levels' numbers are only tested.
- **Two hands.** The machine never moves more than two rods in a tick, and only rods that its hands
  hold. Each hand makes one move in a tick, and only pushes a rod whose handle it was already on. So
  between one rod and another, it spends the hand time for each handle on the way.
- **Reaction.** Which rods the machine moves in a tick, and how far each slides and spins, was
  settled a whole reaction time before. Nothing that it has seen since can change that. It moves no
  rod until the game is that old.
- **Slots.** Every player is always on its slot's line, but for rounding. In a tick, it spins at most
  16°, and slides at most 8 notches along the slot. That a notch is about a millimetre is only tested.
- **Goals.** The score changes only when the puck's centre goes into a net, and then always, by one,
  for the side that shoots at that net. It can only get in over the goal line, from the front and
  between the posts.
- **Face-offs.** A puck is called unreachable in the very tick that it stops beyond everyone's reach,
  and never while it's moving or a stick can reach it. Unless the teams are lining up, every
  stoppage brings a face-off at centre ice, a second later. When a puck counts as frozen is only tested.
- **Lining up.** With `--line-up`, when the puck is dropped after a goal, every player is as it started
  the game. It's dropped at centre ice, in the first tick that ends with them all back and at least a
  second after the goal. No key starts a movement or is recorded meanwhile. The referee waits for
  nobody at any other face-off, or without `--line-up`. That the players do get back is only tested.
- **The puck.** In play, no part of it is ever in the boards or in a net's frame, and its centre
  isn't in a net. Near the boards and nets this is checked on every move, and a puck that would be
  squeezed into them stays where it was.
- **The budget.** The machine never takes more planning steps in a tick than its budget. Each stroke
  that it thinks up costs a step, and so does each tick that it simulates. Other work is free, such as
  setting a simulation up, rating its result and lining up. Nothing is proved about how long any of
  it takes.
- **Pauses and stalls.** In `live`, the machine gets one turn for each tick of the game's clock, and
  no tick is played in a pause. After a delay of over 0.1 s, the game doesn't rush to catch up. That
  Space pauses, that your keys are read before each tick, and that the game keeps real time, are only
  tested.
- **Your files.** The program only makes a file under a name that's free, and only writes through a file
  that it made. It only removes a name that it took. Before it writes or removes, it looks whether the
  name leads straight to a file that it has opened. That this tells its own untouched file from any other
  is only tested. The look and the act are two steps, so a change in the instant between can be missed.

## What's only tested

Reading tables and scripts, the puck's bounces, the reach masks and the map, how well the machine
plays, that a child can beat it, the replay, the drawing for `--watch` and `live`, and `live`'s keys.

- **A recording plays the very same game.** A key acts by adding its line to the game's script, and
  those lines are the recording. The two games are compared tick for tick on generated tables and keys.
- **`play`'s warnings.** They're tried on generated options in several spellings, and on recordings that
  are cut at every byte after their first line. One that's whole, with its own settings, gets none.
- **Your rod and the goalie** are compared with a plain search, at the very edge of the sticks' reach.
- **A child at the keys beats easy** more often than she loses, in 200 games, and in 200 with
  `--line-up`.
- **With `--line-up`, play goes on.** The machine's hands put every player back on generated tables. On
  the classic table, at each level, that's within five seconds of the goal. That's tried in whole games,
  and from each pair of handles, with each choice of rods as far out of place as they can be.
- **Until its first goal, a game is the same with or without `--line-up`.** The two are compared tick for
  tick on generated tables. Which of a script's movements are skipped is tried at both ends of the wait.
- **However `live` ends,** it saves the game, restores the terminal and prints the score. That's tried
  with each key and signal, and test/live.py tries some on a real terminal, with a stall. The game is
  lost if the program is killed outright.
- **A signal saves the game even if the terminal is frozen.** test/recordings.py tries each signal in
  each state of a game.
- **A game that can't be saved is printed,** once. That's tried with each way of ending, on a disk
  that's full or failing, with the name taken, and with the folder moved.
- **Whatever takes the `--record` name is left alone.** That's tried on generated series of removals,
  writes, moves and links, and with a new file at each moment of the save. test/recordings.py tries a
  real disk.
- **A slot is refused just where it's too near a net's frame.** That's tried at each millimetre in and
  around both nets. The rule for one place is proved, but reading a table isn't.
- **A stick doesn't pass through the puck** on open ice. That's tried from its root to its end, up
  to the longest stick at the fastest spin and slide.
- **The machine's free hand goes to a rod that reaches the puck,** as NOTES.md sets out. That's tried
  at the very edge of the sticks' reach on generated tables.
- **Lines may end in LF, CR LF or CR,** in a table, a script or a file of keys. That's tried on
  generated mixes for the first two.
- **The text in `--watch` and `live` fits the terminal,** and a line that's cut ends in `...`. That's
  tried on each kind of remark, at generated widths, and with rods' names in wide characters.
- **The map shows all the unreachable ice,** and so does `--watch`. That's tried at the very edge of
  the sticks' reach on generated tables, and the percentage on strips of a known area.
- **The short cuts change nothing.** The masks, the puck's short cuts, the machine's simulations and
  its whole planner are compared with plain versions, on generated tables too.
- **The floats' margins are wide enough.** src/grazes.tests searches for the very edge between a
  touch and a miss, and makes the comparison there. test/every_velocity.stet checks the allowance
  for rounding in a slide on every velocity, counting mirror images as one.
- test/audit.py checks the rules again from the built program's replays, and test/replays.py checks
  that some whole games haven't changed.
