# rodhockey

Table hockey against a machine that has only two hands. You draw the slots and script the home
side's rods. The machine has to move its hands from rod to rod, reacts late, and plans its passes on
a small budget. You get a replay, and a map of the ice that nobody can reach.

    stet build -o rodhockey
    ./rodhockey map tables/classic.txt
    ./rodhockey play tables/classic.txt scripts/beginner.txt
    ./rodhockey play tables/classic.txt scripts/beginner.txt --level hard --length 20s --watch

`play` prints the map, the machine's passes and shots, each goal and face-off, and the score. The
same files, options and `--seed` always give the same game. A bad file or option exits with 2.

`--watch` shows the game in real time on a colour terminal instead. Home is green, the machine is
blue, a rod that it's holding is red, and unreachable ice is yellow.

`--ticks` adds a line for every tick, which is a hundredth of a second. It has the puck's `x,y`, how
many ticks each hand is from the first rod, the planning steps used, and each player's `x,y,angle`.

## The machine

| `--level` | `--reaction` | `--hand-time`, from one rod to the next | `--budget`, in steps a tick | Swings at | Misjudges the puck by up to |
|-|-|-|-|-|-|
| easy (the default) | 800ms | 400ms | 20 | 6° a tick | 30 mm |
| medium | 500ms | 250ms | 60 | 12° a tick | 15 mm |
| hard | 250ms | 120ms | 400 | 16° a tick | 0 mm |

It looks the puck's path up in a bit mask of each stick's reach, and tries strokes in short
fixed-point simulations. A step is at most one tick of one of those, and takes about 25 ns on the
classic table. In 2,000 games there, a simulated child who just chases the puck and spins won 57% and
lost 22% against easy, and won 28% and lost 54% against medium.

Most ticks of a simulation touch nothing, so vector code looks 16 ticks ahead and rules those out.
It uses floats with room to spare, and every bounce is still worked out in fixed point.
slow/season.sh plays the 151 games that the program is timed on, in about 6 s and 3 MB.

## A table

The rink is 1024 mm by 512 mm, with 0,0 at the top left. Home defends the left net. Each line is a
rod, in the order of the handles, and `#` starts a comment.

    both goalie stick 20 slot 152,212 152,300
    home centre stick 56 slot 470,270 700,200 800,236
    machine centre stick 40 slot 554,242 224,276

`both` also gives the machine the same slot at the other end. A slot runs straight from each point to
the next, and has to keep 10 mm from the boards and the nets' frames, though it may run across a goal
mouth. A stick is 10 to 150 mm long.

## A script

Each line starts one movement of a home rod, at a time in seconds.

    0.0  centre slide 80           # to 80% of the way along its slot
    0.5  centre spin -360 speed 4  # degrees clockwise; speeds run from 1 to 8, the default
    1.25 goalie face 90            # 0 points the stick right, and 90 down
    repeat 2                       # start again every 2 seconds

## What's proved

These hold in every tick of the game that `play` plays. They're about runs that don't panic, and
nothing proves that there's no panic.

- **The settings.** The machine has the reaction time, hand time and budget that the options give,
  or else the level's. Times are rounded up to whole ticks. Reading the options, and the levels'
  numbers, are only tested.
- **Two hands.** The machine never moves more than two rods in a tick, and only rods that its hands
  hold. Each hand makes one move in a tick, and only pushes a rod whose handle it was already on. So
  between one rod and another, it spends the hand time for each handle on the way.
- **Reaction.** Which rods the machine moves in a tick, and how far each slides and spins, was
  settled a whole reaction time before. Nothing that it has seen since can change that. It moves no
  rod until the game is that old.
- **Slots.** Every player is always at a point of its slot's track, and every such point is on the
  slot's lines, but for rounding. In a tick, a player moves at most 8 points along and spins at most
  16°. That the points are a millimetre apart is only tested.
- **Goals.** The score changes only when the puck's centre goes into a net, and then always, by one,
  for the side that shoots at that net. It can only get in over the goal line, from the front and
  between the posts.
- **Face-offs.** A puck is called unreachable in the very tick that it stops beyond everyone's reach,
  and never while it's moving or a stick can reach it. Every stoppage brings a face-off at centre
  ice, a second later. When a puck counts as frozen is only tested.
- **The puck.** In play, no part of it is ever in the boards or in a net's frame, and its centre
  isn't in a net. Near those, this is checked on every move, and a puck that would be squeezed into
  one stays where it was.
- **The budget.** In a tick, the proposals that the machine makes and the ticks that it simulates
  come to no more than the steps that it counts, and those to no more than its budget. The proof
  counts the calls that do that work. For each step there's at most one look ahead, one tick's slide
  and four substeps, and planning never allocates. Setting a trial up and rating it take no step,
  and the proof says nothing about how long those or a step take.

## What's only tested

Reading tables and scripts, the puck's bounces, the reach masks and the map, how well the machine
plays, that a child can beat it, the replay, and the drawing for `--watch`.

- **A stick doesn't pass through the puck** on open ice. That's tried from its root to its end, up
  to the longest stick at the fastest spin and slide.
- **The machine's free hand goes to a rod that reaches the puck,** as NOTES.md sets out. That's tried
  at the very edge of the sticks' reach on generated tables.
- **Lines may end in LF, CR LF or CR,** in a table or a script. That's tried on generated mixes.
- **The text in `--watch` fits the terminal,** and a line that's cut ends in `...`. That's tried on
  each kind of remark, at generated widths, and with rods' names in wide characters.
- **The map shows all the unreachable ice,** and so does `--watch`. That's tried at the very edge of
  the sticks' reach on generated tables, and the percentage on strips of a known area.
- **The short cuts change nothing.** The masks, the puck's short cuts, the machine's simulations and
  its whole planner are compared with plain versions, on generated tables too.
- **The floats' margins are wide enough.** src/grazes.tests searches for the very edge between a
  touch and a miss, and makes the comparison there. test/every_velocity.stet checks the allowance
  for rounding in a slide on every velocity, counting mirror images as one.
- test/audit.py checks the rules again from the built program's replays, and test/replays.py checks
  that some whole games haven't changed.
