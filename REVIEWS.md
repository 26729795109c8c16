# Reviews

Bugs 1 to 3 below have been fixed, and the owner has settled the questions. README.md and NOTES.md say
what holds now.

## 2027-01-09, second look, at eb6d7cc

One small bug, in reading a table. The code hasn't changed since the review below, so its two bugs are
still open, and both matter more than this one.

### Bugs

**3. A goalie's slot along the goal line is refused, though README.md allows it.**

    sed 's/152,212 152,300/128,220 128,292/' tables/classic.txt > table.txt
    rodhockey map table.txt

- Right: the map. README.md says that a slot "has to keep 10 mm from the boards and the nets' frames,
  though it may run across a goal mouth". This one runs right across the mouth, 24 mm from each post
  and 40 mm from the back of the net.
- Seen: `table.txt:7: goalie would hit the boards or a net at 128,220`, and exit code 2. The same slot
  at x = 129 is accepted. At the machine's end, x = 896 is refused too, and so is a slot that dips into
  a net well clear of its frame, such as `150,220 115,256 150,292`. If that's meant, neither README.md
  nor NOTES.md says so.

### For the owner to decide

- **A puck can be called frozen just after it's been shot.** In `play tables/classic.txt
  scripts/beginner.txt --level medium --seed 195`, the machine shoots at 1:34.77. At 1:34.80 the puck is
  "frozen", while it's moving at 1 m/s. It hasn't yet left its patch, so NOTES.md allows it. In 3,000
  games on the classic table with random scripts, that stopped 27 pucks at over 0.8 m/s. Two would have
  gone in if everyone had stood still. Should the whistle wait for a puck that's on its way?
- **A recording that's cut short between lines replays as another game, with no warning.** One that
  ended 2 to 1 replayed as 1 to 1 from its first 200 lines. Its last line has the score, but to `play`
  that's only a comment. Should `play` warn if that line is missing, or the score differs?
- **NOTES.md says that a game where nobody reaches centre ice is "nothing but face-offs".** But the puck
  can skid into reach. With only `both centre stick 56 slot 590,256 800,256` and an empty script, hard
  won 7 to 0. The game seems right, and the line too strong.

### What was tried, and held

- The puck, a quarter of a tick at a time, in 12,000 whole games with random scripts. A quarter were on
  the classic table, and the rest had slots of up to 8 corners and sticks of 10 to 150 mm. None
  panicked. No stick passed through a puck that wasn't squeezed, and no fast puck stopped dead unless a
  player met it. In 228 million glancing bounces at top speed, none left the puck too fast.
- The same game everywhere: 300 generated tables gave the same `--ticks` in a `--dev` build, and 60 did
  under valgrind, which has no AVX-512. No other processor was tried.
- The map: all 4,124 dead pucks in 300 games were on ice that it shows as unreachable, or under a slot's
  letter. Reaches that only just meet each other or the boards were mapped at once.
- The machine's choice of rods, against exact distances, on 5,000 tables. Before a face-off, its free
  hand always went to a rod that reached centre ice, if one did. It took the wrong rod for its goalie
  by over 1 mm on 16 tables. The worst was 37 mm, on a table with a zigzag slot of 2.2 m.
- Budgets from 1 to 5,000, reactions up to 5 s and hand times up to 3 s, in 40 games each. More budget
  or speed broadly made it stronger. README.md's waits for lining up, and the season's time, are right.
- `live` on a pseudo-terminal: some 17,000 keys at 150 a second, among resizes and stalls. Each was
  recorded once and in order, and each recording replayed to its score. Without stalls it kept real time.
- Ending `live` twice, 0 to 30 ms apart, with signals, Q, Ctrl-C or a closed terminal. The game was saved
  in all 288 tries.
- 262 key sequences, most from terminfo. Only the plain arrows' moved a rod, though rxvt lists the same
  ones for Ctrl-Shift and an arrow. In rxvt, Shift-F11 and Shift-F12 swallow a key that comes half a
  second later, even Space or Q. An Up whose bytes come 60 ms apart is taken for A.
- `--watch` in tmux, with Ctrl-C, Ctrl-Z and typing. After Ctrl-Z it skips the time that it was stopped.
- A full or closed output, odd ways to write times, and rods named in Cree syllabics, in emoji or after
  a script's own words.

## 2027-01-09, at 8ed6e08

Two bugs, both of which lose a recording in `live --record`. None was found in the game itself.

### Bugs

**1. `live` deletes or overwrites another game that has since been saved under its file's name.**

In one terminal, start a game and leave it at "Press Space to start":

    rodhockey live tables/classic.txt --record game.txt

In another, the same name is refused as existing. The file is empty, so remove it and play:

    printf '0.2 left\n1 x\n2 q\n' > keys.txt
    rm game.txt
    rodhockey live tables/classic.txt --keys keys.txt --record game.txt

Then press Q in the first terminal.

- Right: the second game stays in game.txt. README.md says that the file has to be new, and the first
  program didn't make this one.
- Seen: game.txt is deleted, with no warning, and the exit code is 0. If the first game had played a
  tick, its recording replaces the second game, just as silently.
- The same happens to any file that's moved to that name, or written there, during the game. If the
  name has become a symbolic link, the file that it leads to is overwritten.

**2. A signal to stop loses the game if the terminal has stopped taking output.**

Run `live tables/classic.txt --record game.txt` on a pseudo-terminal, press Space and X, and play for
half a second. Then stop reading the terminal without closing it, as a frozen window or a dropped
remote link does. Two seconds later, send SIGTERM.

- Right: the game so far is in game.txt. NOTES.md says that a signal to stop ends the game as Q does,
  and README.md that it's saved however `live` ends. Saving needs no terminal.
- Seen: the program dies of the signal about 10 s later, and game.txt is empty. SIGHUP, SIGINT and
  SIGQUIT do the same. The game was saved when the terminal was read again 2 s after the signal, or
  was closed with no signal first.

### For the owner to decide

README.md or NOTES.md allows each of these, but they could hurt a user.

- **A recording is only written at the end.** SIGKILL leaves an empty file, which then blocks its name.
  If the folder is renamed during a game at a terminal, `live` exits with 3, and the game is kept
  nowhere. Should it be written as it goes, or printed when it can't be saved?
- **`play` doesn't notice that a recording was made with other options.** A game on medium with
  `--line-up` ended 0 to 3. Replayed without its first line's options, it ended 0 to 0, with no
  warning. A recording doesn't name its table either. Should `play` warn?
- **Lining up has no time limit.** With `--reaction 10s`, each goal took about 12 s off the clock. That's
  a setting that someone might choose for a small child.
- **The rink keeps its size in a terminal that shrinks.** From 80 by 24 to 60 by 20, `live` still draws
  24 rows and an 80-column rink, so part of it is out of sight.

### What was tried, and held

- 12,000 generated tables and settings, less the tables that were rightly refused, played by keys and
  replayed from their recordings. They had 1 to 34 lines, one-point slots, sticks of 10 and 150 mm,
  reactions of 0 to 8 s, hand times of up to an hour, budgets from 1 to the largest, and the extreme
  seeds. None panicked, and each replay had the recording's score.
- 1,500 games with and without `--line-up`, with 12,917 goals. Each pair was the same until its first
  goal. In the 1,000 on generated tables, a separate model agreed on every home player in every tick,
  and on the tick of each face-off after a goal. Those scripts had ties, unsorted lines and repeats of
  0.01 to 3.1 s. The longest wait on the classic table was 3.31 s.
- `live` on a pseudo-terminal: closed under a shell, paused or not, sizes from 0 by 0 to 2,000 by 500,
  Ctrl-Z and other control keys, and unfinished escape sequences. An unfinished paste or mouse report
  swallows the keys that follow, Q included, but no ordinary key sends one.
- `--record` with odd and long names, links, folders and the program's own input files. Files with a
  byte-order mark or bad UTF-8, extreme numbers, pipes, and `live` piped into `play`.
- Large input: a script of a million lines took 0.5 s, a slot of 100,000 corners 0.4 s, and a slot of
  1.4 km 2.4 s. The slowest was 2,000 rods a side, packed together: 32 s for two minutes on hard.
