#!/usr/bin/env python3
"""Tries to make the built program lose a recording or another file, on a real disk and terminal."""
import contextlib
import itertools
import multiprocessing
import os
import signal
import stat
import subprocess
import tempfile
import termios
import time

from helpers import LEAVE_FULL_SCREEN, STOP_SIGNALS, Terminal

NAME = "games/game"
SCORE = "Final score: home 0, machine 0"


@contextlib.contextmanager
def started(has_begun):
    """Gives a terminal, and the process of a game on it that's recorded as NAME in a new folder."""
    os.chdir(tempfile.mkdtemp(dir=TOP))
    os.mkdir("games")
    terminal = Terminal()
    with terminal.live_game("--record", NAME, stderr=subprocess.PIPE) as process:
        terminal.read_until(b"Q quit")
        if has_begun:
            terminal.press(b" x")
            terminal.read_until(b"0:00.30")
        yield terminal, process


def check_ending(terminal, process, is_printed):
    """Checks that it restores the terminal, and then prints either the recording or the score."""
    shown = terminal.read_until(SCORE.encode() + b"\r\n").split(LEAVE_FULL_SCREEN)[-1].decode()
    assert is_whole(shown) if is_printed else shown == SCORE + "\r\n", shown
    assert process.wait(30) == (3 if is_printed else 0)
    assert (NAME.encode() in process.stderr.read()) == is_printed


def is_whole(recording):
    lines = recording.splitlines()
    return recording.startswith("# --level") and lines[1:] == ["0.00 centre spin 360", f"# {SCORE}"]


def everything():
    """Returns each file and link below this folder, with what would show any change to it."""
    found = {}
    for folder, folders, files in os.walk("."):
        for name in folders + files:
            info = os.lstat(path := os.path.join(folder, name))
            found[path] = stat.S_ISDIR(info.st_mode) or (info.st_ino, info.st_size, info.st_ctime_ns)
    return found


def meddle(command, is_usable, has_begun):
    with started(has_begun) as (terminal, process):
        subprocess.run(["sh", "-ec", command], check=True)
        before = everything()
        terminal.press(b"q")
        check_ending(terminal, process, is_printed=has_begun and not is_usable)
        after = everything()
        if is_usable:
            assert is_whole(open(NAME).read()) if has_begun else not os.path.lexists(NAME), command
            before.pop(f"./{NAME}", None), after.pop(f"./{NAME}", None)
        assert after == before, command


TOP = os.getcwd()
for has_begun in [False, True]:
    for command in [
        f"echo theirs >> {NAME}",
        f"rm {NAME}; echo theirs > {NAME}",
        f"rm {NAME}; touch {NAME}",
        f"rm {NAME}; mkdir {NAME}",
        f"rm {NAME}; mkfifo {NAME}",
        f"echo theirs > other; ln -sf ../other {NAME}",
        f"touch other; ln -f other {NAME}",
        f"ln -sf nowhere {NAME}",
        f"mv {NAME} games/moved; ln -s moved {NAME}",
        "mv games moved",
        "mv games moved; touch games",
        f"mv games moved; mkdir games; touch {NAME}",
        "mv games moved; mkdir other; touch other/game; ln -s other games",
    ]:
        meddle(command, False, has_begun)
    for command in [
        f"rm {NAME}",
        f"chmod 600 {NAME}",
        f"mv {NAME} moved",
        f"mv {NAME} moved; mv moved {NAME}",
        "mv games moved; mkdir games",
    ]:
        meddle(command, True, has_begun)

# A signal doesn't take the place of exit code 3.
for number in STOP_SIGNALS:
    with started(True) as (terminal, process):
        os.rename("games", "moved")
        process.send_signal(number)
        check_ending(terminal, process, is_printed=True)


def signal_on_frozen_terminal(state, numbers):
    with started(has_begun=state != "not begun") as (terminal, process):
        if state in ["paused", "quit", "resized"]:
            terminal.press(b" ")
            terminal.read_until(b"PAUSED")
        if state == "unread":
            time.sleep(3)  # The frames fill the terminal's buffer, which stops one part of the way.
        termios.tcflow(terminal.its_end, termios.TCOOFF)
        if state == "quit":
            terminal.press(b"q")
        if state == "resized":
            terminal.resize(100, 30)
        for number in numbers:
            time.sleep(1)
            process.send_signal(number)

        # It takes ten seconds to give up on the terminal.
        process.wait(15)
        assert not os.path.exists(NAME) if state == "not begun" else is_whole(open(NAME).read()), (state, numbers)


# SIGCONT, which comes with a hang-up or from `timeout`, has the screen set up again. A second SIGINT
# ends the program at once.
cases = list(itertools.product(
    ["not begun", "playing", "unread", "paused", "quit", "resized"],
    [[number] for number in STOP_SIGNALS] + [[signal.SIGCONT, signal.SIGTERM], [signal.SIGINT, signal.SIGINT]]))
with multiprocessing.get_context("fork").Pool(len(cases)) as pool:
    pool.starmap(signal_on_frozen_terminal, cases, chunksize=1)

# A terminal that comes back in time is restored as usual.
for is_printed in [False, True]:
    with started(True) as (terminal, process):
        termios.tcflow(terminal.its_end, termios.TCOOFF)
        if is_printed:
            os.rename("games", "moved")
        process.terminate()
        time.sleep(1)
        termios.tcflow(terminal.its_end, termios.TCOON)
        check_ending(terminal, process, is_printed)
