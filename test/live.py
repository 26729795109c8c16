#!/usr/bin/env python3
"""Plays the built program live, on a real terminal and from long files of keys, and replays each game."""
import contextlib
import fcntl
import os
import random
import select
import signal
import struct
import subprocess
import termios
import time

PROGRAM = os.environ["PROGRAM"]
CLASSIC = os.path.join(os.path.dirname(os.path.abspath(__file__)), "..", "tables", "classic.txt")
LEAVE_FULL_SCREEN = b"\x1b[?1049l"


def replayed(path):
    """Checks that `play` gets the recording's score with no warning, and returns the recording's lines."""
    lines = open(path).read().splitlines()
    replay = subprocess.run(
        [PROGRAM, "play", CLASSIC, path, *lines[0].split()[1:]], check=True, capture_output=True, text=True)
    assert "# " + replay.stdout.splitlines()[-1] == lines[-1] and replay.stderr == "", path
    return lines


@contextlib.contextmanager
def started(*options, **how):
    process = subprocess.Popen([PROGRAM, "live", CLASSIC, *options], **how)
    try:
        yield process
    finally:
        process.kill()
        process.wait()


def read_until(terminal, text):
    shown, deadline = b"", time.monotonic() + 30
    while text not in shown:
        assert select.select([terminal], [], [], max(deadline - time.monotonic(), 0))[0], text
        shown += os.read(terminal, 1 << 16)
    return shown


def play_at_terminal(ending):
    terminal, its_end = os.openpty()
    fcntl.ioctl(terminal, termios.TIOCSWINSZ, struct.pack("4H", 24, 80, 0, 0))
    modes = termios.tcgetattr(its_end)
    with started("--record", ending, stdin=its_end, stdout=its_end, stderr=its_end, start_new_session=True,
                 preexec_fn=lambda: fcntl.ioctl(0, termios.TIOCSCTTY, 0)) as process:
        read_until(terminal, b"Q quit")
        began = time.monotonic()
        os.write(terminal, b" \x1b[DX")
        read_until(terminal, b"0:00.30")
        process.send_signal(signal.SIGSTOP)
        time.sleep(1)
        process.send_signal(signal.SIGCONT)
        read_until(terminal, b"0:01.20")
        if ending == "closed":
            os.close(terminal)
        else:
            process.terminate() if ending == "term" else os.write(terminal, {"q": b"q", "ctrl-c": b"\x03"}[ending])
            assert b"Final score" in read_until(terminal, b", machine 0\r\n").split(LEAVE_FULL_SCREEN)[-1]
        assert process.wait(30) == 0, ending
        lasted = time.monotonic() - began
    assert ending == "closed" or termios.tcgetattr(its_end) == modes
    lines = replayed(ending)
    assert lines[1:-1] == ["0.00 centre slide 40", "0.00 centre spin 360"], lines

    # The second's stall wasn't made up for.
    assert 1200 <= int(lines[0].split()[-1][:-2]) <= 1000 * (lasted - 0.9)


for ending in ["q", "ctrl-c", "term", "closed"]:
    play_at_terminal(ending)

# An hour's game has 200,000 keys, in no order.
rng = random.Random(1)
with open("keys", "w") as file:
    for _ in range(200_000):
        print(f"{rng.randrange(360_000) / 100:.2f}", rng.choice("left right up down x z s a".split()), file=file)
printed = subprocess.check_output(
    [PROGRAM, "live", CLASSIC, "--keys", "keys", "--length", "1h", "--seed", "-7", "--record", "hour"], text=True)
assert replayed("hour") == printed.splitlines()
subprocess.check_output([PROGRAM, "live", CLASSIC, "--keys", "keys", "--length", "1h", "--line-up", "--record", "lined"])
assert replayed("lined")[0].endswith(" --line-up")

# Ctrl-C ends a game that would go on for days, and it's saved.
with started("--keys", "keys", "--length", "100000h", "--record", "endless", stdout=subprocess.DEVNULL,
             preexec_fn=lambda: signal.signal(signal.SIGINT, signal.SIG_DFL)) as process:
    while not os.path.exists("endless"):
        assert process.poll() is None
        time.sleep(0.1)
    time.sleep(0.5)
    process.send_signal(signal.SIGINT)
    assert process.wait(30) == 0
replayed("endless")
