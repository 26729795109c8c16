# rodhockey

rodhockey simulates table hockey against a machine that children can beat. Each player slides and spins
in a fixed slot, and is worked by a rod. The machine has only two hands, which it has to move from rod
to rod. It also reacts late, and plans its passes on a small budget.

You give the program a *table*, which is a text file that says where the slots are. You play the home
side, either from the keyboard or with a *script*, which is a text file of timed rod movements. You get
a replay, and a map of the ice that nobody can reach.

## A first game

These commands build the program, and play half a minute with the table and script that come with it.

    stet build -o rodhockey
    ./rodhockey play tables/classic.txt scripts/beginner.txt --length 30s --seed 6

The game prints the map, the machine's passes and shots, each goal and face-off, and the score.

    +----------------------------------------------------------------+
    |   ..........................................................   |
    | #:....MMMMMMMMMMMMMMMMMMMMMMMM..HHHHHHHHHHHHHHHHHHHHHHHHH..... |
    |#::......................................................HHH....|
    |::....HHHHHH..................:::::........................HH...|
    |....HHH....HHHHHHHHHHHHHHHH...:##:.....................::...H...|
    |...HH.........................::::...MMMMMMMMMMMMMMM...::...H...|
    |...H.===.H.::::.......................................M.===.....|
    |.....===.H................MMMMMMMMM..HHHHHHHHHHHHHH...M.===:::::|
    |:::::===.H....MMMMMMMMMMMMM..HHHHHHHHH................M.===.....|
    |.....===.H.......................................::::.M.===.M...|
    |...M...::...HHHHHHHHHHHHHHH...::::.........................MM...|
    |...M...::.....................:##:...MMMMMMMMMMMMMMMM....MMM....|
    |...MM........................:::::..................MMMMMM....::|
    |....MMM......................................................::#|
    | .....MMMMMMMMMMMMMMMMMMMMMMMMM..HHHHHHHHHHHHHHHHHHHHHHHH....:# |
    |   ..........................................................   |
    +----------------------------------------------------------------+
    H home   M machine   = net   # unreachable   : partly unreachable
    Nobody can reach 2.1% of the ice.

    0:01.00  face-off
    0:03.69  GOAL for home, by centre: home 1, machine 0
    0:04.69  face-off
    0:12.54  machine left-wing passes to centre
    0:12.69  GOAL for machine, off home goalie: home 1, machine 1
    0:13.69  face-off
    0:15.17  the puck stops beyond everyone's reach at 994,450: still home 1, machine 1
    0:16.17  face-off
    0:24.95  GOAL for home, by right-wing: home 2, machine 1
    0:25.95  face-off

    Final score: home 2, machine 1

The letters on the map are each side's slots. To see just the map, run
`./rodhockey map tables/classic.txt`. The same files and options always give the same game. If a file
or an option has a mistake, the program says what it is and exits with 2.

## A table

The rink is 1024 mm by 512 mm, with 0,0 at the top left. Home defends the left net. Each line is a
rod, in the order of the handles, and `#` starts a comment.

    both goalie stick 20 slot 152,212 152,300
    home centre stick 56 slot 470,270 700,200 800,236
    machine centre stick 40 slot 554,242 224,276

`both` also gives the machine the same slot at the other end. A slot runs straight from each point to
the next, and has to keep 10 mm from the boards and from each net's sides and back. It may lie on the
goal line or inside a net. A stick is 10 to 150 mm long.

## A script

Each line starts one movement of a home rod, at a time in seconds.

    0.0  centre slide 80           # to 80% of the way along its slot
    0.5  centre spin -360 speed 4  # degrees clockwise; speeds run from 1 to 8, the default
    1.25 goalie face 90            # 0 points the stick right, and 90 down
    repeat 2                       # start again every 2 seconds

## Options

The game moves in *ticks*, which are hundredths of a second. A time such as `1.5s` or `250ms` is rounded
up to whole ticks.

`--length` says how long the game lasts, which is otherwise two minutes. `--seed` chooses how the
face-offs fall, so another number gives another game.

`--watch` shows the game in real time on a colour terminal, in place of the replay. Home is green, the
machine is blue, a rod that it's holding is red, and unreachable ice is yellow.

`--ticks` adds a line to the replay for every tick. It has the puck's `x,y`, how many ticks each hand is
from the first rod, the planning steps used, and each player's `x,y,angle`.

`--line-up` gives a fresh start after each goal. Every player goes back to how it started the game,
and the puck is dropped once they're all there, but no sooner than a second after the goal. Meanwhile
the clock runs, and a script's movements and the keys that move rods are skipped. The machine has to
put its players back with its two hands, so on the classic table the wait is about 2.3 s on easy,
1.7 s on medium and 1 s on hard. A longer `--reaction` or `--hand-time` makes it longer.

## The machine

A level sets how good the machine is. `--reaction`, `--hand-time` and `--budget` each replace one of
the level's numbers.

| `--level` | `--reaction` | `--hand-time`, from one rod to the next | `--budget`, in steps a tick | Swings at | Misjudges the puck by up to |
|-|-|-|-|-|-|
| easy (the default) | 800ms | 400ms | 20 | 6° a tick | 30 mm |
| medium | 500ms | 250ms | 60 | 12° a tick | 15 mm |
| hard | 250ms | 120ms | 400 | 16° a tick | 0 mm |

The machine looks the puck's path up in a bit mask of each stick's reach, and tries strokes in short
fixed-point simulations. A step is at most one tick of one of those, and takes about 25 ns on the
classic table. The budget counts steps and not time, so a game is the same on every computer.

In 2,000 games on the classic table, a simulated child who just chases the puck and spins won 57% and
lost 22% against easy, and won 28% and lost 54% against medium.

## Playing live

`live` lets you play the home side from the keyboard.

    ./rodhockey live tables/classic.txt --record game.txt

It takes `play`'s options, except `--ticks` and `--watch`. Its screen is as in `--watch`, and fits
80 by 24. Your rod is magenta, and is named on the top line. It's the nearest one that reaches the
puck, or else just the nearest. The game starts paused.

| Key | What it does |
|-|-|
| Space | starts, pauses and resumes |
| Left, Right | slide your rod a tenth of its slot |
| Up, Down | slide the goalie, whichever rod you have |
| X, Z | spin your rod once round, clockwise or anticlockwise |
| S, A | turn it gently by 30°, clockwise or anticlockwise |
| Q, Ctrl-C | end the game |

`--record FILE` saves the game as a script, however early you end it. The file has to be new.

    # --level easy --reaction 800ms --hand-time 400ms --budget 20 --seed 1 --length 1500ms
    0.20 centre slide 40
    1.05 centre spin -30 speed 2
    # Final score: home 0, machine 0

If the game can't be saved, as when the disk is full or something else has taken the name, `live`
prints the recording in place of the final score, says why on standard error, and exits with 3.

To see a recorded game again, give `play` the same table, and the options on its first line:

    ./rodhockey play tables/classic.txt game.txt $(head -1 game.txt | cut -c3-) --watch

After the game, `play` warns on standard error if the recording is cut short, or else if it was recorded
with other options, or else if the score isn't the recorded one. A changed table or movement is noticed
only if the score changes. A warning doesn't change the exit code, and other scripts never get one.

`--keys FILE` plays with no terminal, at full speed, and prints only the recording. Each line is
`SECONDS KEY`, and a key is `left`, `right`, `up`, `down`, `x`, `z`, `s`, `a` or `q`. Times and
comments are as in a script.

In 2,000 games on the classic table, a simulated child who sees the puck 0.4 s late and presses five
keys a second won 45% and lost 33% against easy. She slides level with the puck and swings, and never
uses Up or Down. She does know where she has put her own players. One who saw those 0.4 s late too
won 32% and lost 41%. With `--line-up`, the first child won 50% and lost 27%.

## What's proved

These hold in every tick of a game that `play` or `live` plays. Nothing proves that the program never
crashes. The proofs are about the game itself, so reading your files and options, and what's printed,
drawn or recorded, are only tested.

- **The settings.** The machine has the reaction time, hand time and budget that the options give,
  or else the level's. Times are rounded up to whole ticks. The levels' numbers are only tested.
- **Two hands.** The machine never moves more than two rods in a tick, and only rods that its hands
  hold. Each hand makes one move in a tick, and only pushes a rod whose handle it was already on. So
  between one rod and another, it spends the hand time for each handle on the way.
- **Reaction.** Which rods the machine moves in a tick, and how far each slides and spins, was
  settled a whole reaction time before. Nothing that it has seen since can change that. It moves no
  rod until the game is that old.
- **Slots.** Every player is always on its slot's line, but for rounding. In a tick, it spins at most
  16°, and slides at most 8 notches along the slot. That a notch is about a millimetre is only tested.
- **Goals.** The score changes only when the puck's centre goes into a net, and then always, by one,
  for the side that shoots at that net. It can only get in over the goal line, from the front and
  between the posts.
- **Face-offs.** A puck is called unreachable in the very tick that it stops beyond everyone's reach,
  and never while it's moving or a stick can reach it. Unless the teams are lining up, every
  stoppage brings a face-off at centre ice, a second later. When a puck counts as frozen is only tested.
- **Lining up.** With `--line-up`, when the puck is dropped after a goal, every player is as it started
  the game. It's dropped at centre ice, in the first tick that ends with them all back and at least a
  second after the goal. No key starts a movement or is recorded meanwhile. The referee waits for
  nobody at any other face-off, or without `--line-up`. That the players do get back is only tested.
- **The puck.** In play, no part of it is ever in the boards or in a net's frame, and its centre
  isn't in a net. Near the boards and nets this is checked on every move, and a puck that would be
  squeezed into them stays where it was.
- **The budget.** The machine never takes more planning steps in a tick than its budget. Each stroke
  that it thinks up costs a step, and so does each tick that it simulates. Other work is free, such as
  setting a simulation up, rating its result and lining up. Nothing is proved about how long any of
  it takes.
- **Pauses and stalls.** In `live`, the machine gets one turn for each tick of the game's clock, and
  no tick is played in a pause. After a delay of over 0.1 s, the game doesn't rush to catch up. That
  Space pauses, that your keys are read before each tick, and that the game keeps real time, are only
  tested.
- **Saving.** Once `--record` has made its file, `live` makes exactly one attempt to save the game,
  however that ends, unless the program is killed or crashes. What it saves is only tested.
- **Your files.** The program only makes a file under a name that's free, and only writes through a file
  that it made. It only removes a name that it took. Before it writes or removes, it looks whether the
  name leads straight to a file that it has opened. That this tells its own untouched file from any other
  is only tested. The look and the act are two steps, so a change in the instant between can be missed.

## What's only tested

Tests check these rules, on chosen and generated cases, but nothing proves them.

- **A child can win.** On the classic table, a simulated child beats easy more often than she loses,
  with or without `--line-up`.
- **The puck's play.** It slides and bounces as it should, and a stick doesn't pass through it on open ice.
- **The machine's play.** It passes, shoots and saves, and its free hand goes to a rod that reaches the
  puck, as NOTES.md sets out. The short cuts that make it and the puck fast don't change any game.
- **Reading files.** Tables, scripts and files of keys mean what this page says, whether their lines end
  in LF, CR LF or CR, and a mistake is refused. A slot is refused just where it's too near a net's
  frame. The rule for one place is proved, but reading a table isn't.
- **What you see.** The replay tells what happened. The map and `--watch` show all the unreachable ice.
  The text in `--watch` and `live` fits the terminal, and a line that's cut ends in `...`.
- **The keys.** Each does what its table says, to your rod or to the goalie.
- **Lining up.** A game is the same with or without `--line-up` until its first goal. After a goal, the
  script's movements are skipped and every player gets back. On the classic table, at each level, that
  takes at most five seconds.
- **Replaying a recording.** It plays the very same game, tick for tick. `play` warns about one that's
  cut short, has other options or ends with another score, and never about a faithful replay.
- **Ending a live game.** However it ends, `live` saves the game, restores the terminal and prints the
  score. A signal saves it even if the terminal is frozen. The game is lost if the program is killed
  outright.
- **A save that goes wrong.** Whatever takes the `--record` name is left alone, and a game that can't be
  saved is printed, once.

## Working on the program

`stet prove --thorough` proves the claims, and `stet test --thorough --scripts` runs the tests. NOTES.md
has the rules that must always hold, and the finer ones that this page leaves out.

Start with src/main.stet, which hands each command to its module, and src/game.stet, which plays one
tick. To add an option for a game, declare it in command_line.stet, keep it in settings.stet, and write
and read it in recording.stet. Most modules have their tests beside them. Those in src/end_to_end/ run
whole commands on a simulated computer, and the scripts in test/ run the built program.

The spec functions, src/plain_planner.tests, src/plain_puck.tests, the plain searches in tests and
test/audit.py say the rules a second time, in order to check the code. Don't merge them with it.

Most ticks of the machine's simulations touch nothing, so vector code looks 16 ticks ahead and rules
those out. It uses floats with room to spare, and every bounce is still worked out in fixed point.
slow/season.sh plays the 151 games that the program is timed on, in about 6 s and 3 MB.
