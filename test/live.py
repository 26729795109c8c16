#!/usr/bin/env python3
"""Plays the built program live, on a real terminal and from long files of keys, and replays each game."""
import os
import random
import signal
import subprocess
import termios
import time

from helpers import CLASSIC, LEAVE_FULL_SCREEN, PROGRAM, Terminal, live_game, reset_signals


def replayed(path):
    """Checks that `play` gets the recording's score with no warning, and returns the recording's lines."""
    lines = open(path).read().splitlines()
    replay = subprocess.run(
        [PROGRAM, "play", CLASSIC, path, *lines[0].split()[1:]], check=True, capture_output=True, text=True)
    assert "# " + replay.stdout.splitlines()[-1] == lines[-1] and replay.stderr == "", path
    return lines


def play_at_terminal(ending):
    terminal = Terminal()
    terminal.resize(80, 24)
    modes = termios.tcgetattr(terminal.its_end)
    with terminal.live_game("--record", ending, stderr=terminal.its_end) as process:
        terminal.read_until(b"Q quit")
        began = time.monotonic()
        terminal.press(b" \x1b[DX")
        terminal.read_until(b"0:00.30")
        process.send_signal(signal.SIGSTOP)
        time.sleep(1)
        process.send_signal(signal.SIGCONT)
        terminal.read_until(b"0:01.20")
        if ending == "closed":
            os.close(terminal.our_end)
        else:
            process.terminate() if ending == "term" else terminal.press({"q": b"q", "ctrl-c": b"\x03"}[ending])
            assert b"Final score" in terminal.read_until(b", machine 0\r\n").split(LEAVE_FULL_SCREEN)[-1]
        assert process.wait(30) == 0, ending
        lasted = time.monotonic() - began
    assert ending == "closed" or termios.tcgetattr(terminal.its_end) == modes
    lines = replayed(ending)
    assert lines[1:-1] == ["0.00 centre slide 40", "0.00 centre spin 360"], lines

    # The second's stall wasn't made up for.
    assert 1200 <= int(lines[0].split()[-1][:-2]) <= 1000 * (lasted - 0.9)


for ending in ["q", "ctrl-c", "term", "closed"]:
    play_at_terminal(ending)

# An hour's game has 200,000 keys, in no order.
rng = random.Random(1)
with open("keys", "w") as file:
    for _ in range(200_000):
        print(f"{rng.randrange(360_000) / 100:.2f}", rng.choice("left right up down x z s a".split()), file=file)
printed = subprocess.check_output(
    [PROGRAM, "live", CLASSIC, "--keys", "keys", "--length", "1h", "--seed", "-7", "--record", "hour"], text=True)
assert replayed("hour") == printed.splitlines()
subprocess.check_output([PROGRAM, "live", CLASSIC, "--keys", "keys", "--length", "1h", "--line-up", "--record", "lined"])
assert replayed("lined")[0].endswith(" --line-up")

# Ctrl-C ends a game that would go on for days, and it's saved.
with live_game("--keys", "keys", "--length", "100000h", "--record", "endless", stdout=subprocess.DEVNULL,
               preexec_fn=reset_signals) as process:
    while not os.path.exists("endless"):
        assert process.poll() is None
        time.sleep(0.1)
    time.sleep(0.5)
    process.send_signal(signal.SIGINT)
    assert process.wait(30) == 0
replayed("endless")
