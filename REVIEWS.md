# Reviews

## 2027-01-09, at 8ed6e08

Two bugs, both of which lose a recording in `live --record`. None was found in the game itself.

### Bugs

**1. `live` deletes or overwrites another game that has since been saved under its file's name.**

In one terminal, start a game and leave it at "Press Space to start":

    rodhockey live tables/classic.txt --record game.txt

In another, the same name is refused as existing. The file is empty, so remove it and play:

    printf '0.2 left\n1 x\n2 q\n' > keys.txt
    rm game.txt
    rodhockey live tables/classic.txt --keys keys.txt --record game.txt

Then press Q in the first terminal.

- Right: the second game stays in game.txt. README.md says that the file has to be new, and the first
  program didn't make this one.
- Seen: game.txt is deleted, with no warning, and the exit code is 0. If the first game had played a
  tick, its recording replaces the second game, just as silently.
- The same happens to any file that's moved to that name, or written there, during the game. If the
  name has become a symbolic link, the file that it leads to is overwritten.

**2. A signal to stop loses the game if the terminal has stopped taking output.**

Run `live tables/classic.txt --record game.txt` on a pseudo-terminal, press Space and X, and play for
half a second. Then stop reading the terminal without closing it, as a frozen window or a dropped
remote link does. Two seconds later, send SIGTERM.

- Right: the game so far is in game.txt. NOTES.md says that a signal to stop ends the game as Q does,
  and README.md that it's saved however `live` ends. Saving needs no terminal.
- Seen: the program dies of the signal about 10 s later, and game.txt is empty. SIGHUP, SIGINT and
  SIGQUIT do the same. The game was saved when the terminal was read again 2 s after the signal, or
  was closed with no signal first.

### For the owner to decide

README.md or NOTES.md allows each of these, but they could hurt a user.

- **A recording is only written at the end.** SIGKILL leaves an empty file, which then blocks its name.
  If the folder is renamed during a game at a terminal, `live` exits with 3, and the game is kept
  nowhere. Should it be written as it goes, or printed when it can't be saved?
- **`play` doesn't notice that a recording was made with other options.** A game on medium with
  `--line-up` ended 0 to 3. Replayed without its first line's options, it ended 0 to 0, with no
  warning. A recording doesn't name its table either. Should `play` warn?
- **Lining up has no time limit.** With `--reaction 10s`, each goal took about 12 s off the clock. That's
  a setting that someone might choose for a small child.
- **The rink keeps its size in a terminal that shrinks.** From 80 by 24 to 60 by 20, `live` still draws
  24 rows and an 80-column rink, so part of it is out of sight.

### What was tried, and held

- 12,000 generated tables and settings, less the tables that were rightly refused, played by keys and
  replayed from their recordings. They had 1 to 34 lines, one-point slots, sticks of 10 and 150 mm,
  reactions of 0 to 8 s, hand times of up to an hour, budgets from 1 to the largest, and the extreme
  seeds. None panicked, and each replay had the recording's score.
- 1,500 games with and without `--line-up`, with 12,917 goals. Each pair was the same until its first
  goal. In the 1,000 on generated tables, a separate model agreed on every home player in every tick,
  and on the tick of each face-off after a goal. Those scripts had ties, unsorted lines and repeats of
  0.01 to 3.1 s. The longest wait on the classic table was 3.31 s.
- `live` on a pseudo-terminal: closed under a shell, paused or not, sizes from 0 by 0 to 2,000 by 500,
  Ctrl-Z and other control keys, and unfinished escape sequences. An unfinished paste or mouse report
  swallows the keys that follow, Q included, but no ordinary key sends one.
- `--record` with odd and long names, links, folders and the program's own input files. Files with a
  byte-order mark or bad UTF-8, extreme numbers, pipes, and `live` piped into `play`.
- Large input: a script of a million lines took 0.5 s, a slot of 100,000 corners 0.4 s, and a slot of
  1.4 km 2.4 s. The slowest was 2,000 rods a side, packed together: 32 s for two minutes on hard.
