#!/usr/bin/env python3
"""Tries to make the built program lose a recording or another file, on a real disk and terminal."""
import contextlib
import fcntl
import itertools
import multiprocessing
import os
import select
import signal
import stat
import struct
import subprocess
import tempfile
import termios
import time

PROGRAM = os.environ["PROGRAM"]
CLASSIC = os.path.join(os.path.dirname(os.path.abspath(__file__)), "..", "tables", "classic.txt")
NAME = "games/game"
SCORE = "Final score: home 0, machine 0"
SIGNALS = [signal.SIGTERM, signal.SIGHUP, signal.SIGINT, signal.SIGQUIT]
LEAVE_FULL_SCREEN = b"\x1b[?1049l"


class Live:
    """A game on a terminal of its own, which is recorded as NAME."""

    def __init__(self):
        self.terminal, self.its_end = os.openpty()
        self.process = subprocess.Popen(
            [PROGRAM, "live", CLASSIC, "--record", NAME], stdin=self.its_end, stdout=self.its_end,
            stderr=subprocess.PIPE, start_new_session=True, preexec_fn=self.set_up)

    @staticmethod
    def set_up():
        fcntl.ioctl(0, termios.TIOCSCTTY, 0)
        for number in SIGNALS:
            signal.signal(number, signal.SIG_DFL)

    def press(self, keys, until):
        """Returns what was shown up to the text that it waits for."""
        os.write(self.terminal, keys)
        shown, deadline = b"", time.monotonic() + 30
        while until not in shown:
            assert select.select([self.terminal], [], [], max(deadline - time.monotonic(), 0))[0], until
            shown += os.read(self.terminal, 1 << 16)
        return shown

    def check_ending(self, keys, is_printed):
        """Checks that it restores the terminal, and then prints either the recording or the score."""
        shown = self.press(keys, until=SCORE.encode() + b"\r\n").split(LEAVE_FULL_SCREEN)[-1].decode()
        assert is_whole(shown) if is_printed else shown == SCORE + "\r\n", shown
        assert self.process.wait(30) == (3 if is_printed else 0)
        assert (NAME.encode() in self.process.stderr.read()) == is_printed


@contextlib.contextmanager
def started(has_begun):
    os.chdir(tempfile.mkdtemp(dir=TOP))
    os.mkdir("games")
    live = Live()
    try:
        live.press(b"", until=b"Q quit")
        if has_begun:
            live.press(b" x", until=b"0:00.30")
        yield live
    finally:
        live.process.kill()
        live.process.wait()


def is_whole(recording):
    lines = recording.splitlines()
    return recording.startswith("# --level") and lines[1:] == ["0.00 centre spin 360", f"# {SCORE}"]


def everything():
    """Returns each file and link below this folder, with what would show any change to it."""
    found = {}
    for folder, folders, files in os.walk("."):
        for name in folders + files:
            info = os.lstat(path := os.path.join(folder, name))
            found[path] = stat.S_ISDIR(info.st_mode) or (info.st_ino, info.st_size, info.st_ctime_ns)
    return found


def meddle(command, is_usable, has_begun):
    with started(has_begun) as live:
        subprocess.run(["sh", "-ec", command], check=True)
        before = everything()
        live.check_ending(b"q", is_printed=has_begun and not is_usable)
        after = everything()
        if is_usable:
            assert is_whole(open(NAME).read()) if has_begun else not os.path.lexists(NAME), command
            before.pop(f"./{NAME}", None), after.pop(f"./{NAME}", None)
        assert after == before, command


TOP = os.getcwd()
for has_begun in [False, True]:
    for command in [
        f"echo theirs >> {NAME}",
        f"rm {NAME}; echo theirs > {NAME}",
        f"rm {NAME}; touch {NAME}",
        f"rm {NAME}; mkdir {NAME}",
        f"rm {NAME}; mkfifo {NAME}",
        f"echo theirs > other; ln -sf ../other {NAME}",
        f"touch other; ln -f other {NAME}",
        f"ln -sf nowhere {NAME}",
        f"mv {NAME} games/moved; ln -s moved {NAME}",
        "mv games moved",
        "mv games moved; touch games",
        f"mv games moved; mkdir games; touch {NAME}",
        "mv games moved; mkdir other; touch other/game; ln -s other games",
    ]:
        meddle(command, False, has_begun)
    for command in [
        f"rm {NAME}",
        f"chmod 600 {NAME}",
        f"mv {NAME} moved",
        f"mv {NAME} moved; mv moved {NAME}",
        "mv games moved; mkdir games",
    ]:
        meddle(command, True, has_begun)

# A signal doesn't take the place of exit code 3.
for number in SIGNALS:
    with started(True) as live:
        os.rename("games", "moved")
        live.process.send_signal(number)
        live.check_ending(b"", is_printed=True)


def signal_on_frozen_terminal(state, numbers):
    with started(has_begun=state != "not begun") as live:
        if state in ["paused", "quit", "resized"]:
            live.press(b" ", until=b"PAUSED")
        if state == "unread":
            time.sleep(3)  # The frames fill the terminal's buffer, which stops one part of the way.
        termios.tcflow(live.its_end, termios.TCOOFF)
        if state == "quit":
            os.write(live.terminal, b"q")
        if state == "resized":
            fcntl.ioctl(live.terminal, termios.TIOCSWINSZ, struct.pack("4H", 30, 100, 0, 0))
        for number in numbers:
            time.sleep(1)
            live.process.send_signal(number)

        # It takes ten seconds to give up on the terminal.
        live.process.wait(15)
        assert not os.path.exists(NAME) if state == "not begun" else is_whole(open(NAME).read()), (state, numbers)


# SIGCONT, which comes with a hang-up or from `timeout`, has the screen set up again. A second SIGINT
# ends the program at once.
cases = list(itertools.product(
    ["not begun", "playing", "unread", "paused", "quit", "resized"],
    [[number] for number in SIGNALS] + [[signal.SIGCONT, signal.SIGTERM], [signal.SIGINT, signal.SIGINT]]))
with multiprocessing.get_context("fork").Pool(len(cases)) as pool:
    pool.starmap(signal_on_frozen_terminal, cases, chunksize=1)

# A terminal that comes back in time is restored as usual.
for is_printed in [False, True]:
    with started(True) as live:
        termios.tcflow(live.its_end, termios.TCOOFF)
        if is_printed:
            os.rename("games", "moved")
        live.process.terminate()
        time.sleep(1)
        termios.tcflow(live.its_end, termios.TCOON)
        live.check_ending(b"", is_printed)
