"""What the scripts here share: files to play, and a real terminal. It holds none of the game's rules."""
import contextlib
import fcntl
import os
import select
import signal
import struct
import subprocess
import termios
import time

PROGRAM = os.environ["PROGRAM"]
PROJECT = os.path.join(os.path.dirname(os.path.abspath(__file__)), "..")
CLASSIC = os.path.join(PROJECT, "tables", "classic.txt")
BEGINNER = os.path.join(PROJECT, "scripts", "beginner.txt")

STOP_SIGNALS = [signal.SIGTERM, signal.SIGHUP, signal.SIGINT, signal.SIGQUIT]
LEAVE_FULL_SCREEN = b"\x1b[?1049l"

# Most of this table's ice is out of reach.
ONE_ROD = "both centre stick 56 slot 400,270 700,240\n"

# This table has 100 rods a side.
CROWDED = "".join(
    f"both {rod or 'centre'} stick 12 slot {x},{y} {x + 30},{y}\n"
    for rod in range(100) for x, y in [(200 + 60 * (rod % 10), 40 + 45 * (rod // 10))])

# This script suits any table that has a centre.
SPINNER = "0 centre slide 25\n0 centre spin 9999999\n"


def write_file(name, text):
    """Returns the name."""
    with open(name, "w") as file:
        file.write(text)
    return name


def reset_signals():
    """A child would otherwise ignore any that this script was started ignoring."""
    for number in STOP_SIGNALS:
        signal.signal(number, signal.SIG_DFL)


@contextlib.contextmanager
def live_game(*options, **how):
    """Starts `live` on the classic table, and kills it afterward if it's still running."""
    process = subprocess.Popen([PROGRAM, "live", CLASSIC, *options], **how)
    try:
        yield process
    finally:
        process.kill()
        process.wait()


class Terminal:
    """A pseudo-terminal, which has no size until it's given one. The program gets `its_end`."""

    def __init__(self):
        self.our_end, self.its_end = os.openpty()

    def resize(self, columns, rows):
        fcntl.ioctl(self.our_end, termios.TIOCSWINSZ, struct.pack("4H", rows, columns, 0, 0))

    def live_game(self, *options, stderr):
        def set_up():
            fcntl.ioctl(0, termios.TIOCSCTTY, 0)
            reset_signals()

        return live_game(*options, stdin=self.its_end, stdout=self.its_end, stderr=stderr,
                         start_new_session=True, preexec_fn=set_up)

    def press(self, keys):
        os.write(self.our_end, keys)

    def read_until(self, text):
        """Returns what was shown up to the text that it waits for."""
        shown, deadline = b"", time.monotonic() + 30
        while text not in shown:
            assert select.select([self.our_end], [], [], max(deadline - time.monotonic(), 0))[0], text
            shown += os.read(self.our_end, 1 << 16)
        return shown
