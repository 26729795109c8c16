#!/usr/bin/env python3
"""Plays whole games with the built program, and checks the rules from their replays alone."""
import math
import re
import subprocess

from helpers import BEGINNER, CLASSIC, CROWDED, ONE_ROD, PROGRAM, SPINNER, write_file

# A replay gives places to the nearest millimetre.
ROUNDING = 0.75


def point(word):
    return tuple(int(part) for part in word.split(","))


def read_table(path):
    """Returns each side's (stick, corners) pairs. Every rod in these tables is for both sides."""
    home = []
    for line in open(path):
        if words := line.split("#")[0].split():
            home.append((int(words[3]), [point(word) for word in words[5:]]))
    return home, [(stick, [(1024 - x, 512 - y) for x, y in corners]) for stick, corners in home]


def distance_to_slot(x, y, corners):
    def to_segment(a, b):
        dx, dy = b[0] - a[0], b[1] - a[1]
        along = max(0, min(1, ((x - a[0]) * dx + (y - a[1]) * dy) / (dx * dx + dy * dy)))
        return math.hypot(x - a[0] - along * dx, y - a[1] - along * dy)

    return min(to_segment(a, b) for a, b in zip(corners, corners[1:]))


def play(table, script, *options):
    command = [PROGRAM, "play", table, script, *options]
    return subprocess.run(command, check=True, capture_output=True, text=True).stdout


def starting_players(table):
    """Nobody moves in the first tick of a game with an empty script."""
    write_file("empty", "")
    line = next(line for line in play(table, "empty", "--ticks", "--length", "10ms").splitlines() if "tick " in line)
    return [point(word) for word in line.split()[10:] if word != "machine"]


def audit(table, script, seconds, reaction, hand_time, budget, *options):
    """Returns how many dead pucks there were. The reaction time and the hand time are in ticks."""
    home, machine = read_table(table)
    replay = play(table, script, "--ticks", "--length", f"{seconds}s", "--budget", str(budget),
                  "--reaction", f"{reaction}0ms", "--hand-time", f"{hand_time}0ms", *options)
    tick, before, goals, dead_pucks, drop_due = 0, None, {"home": 0, "machine": 0}, 0, 100
    puck, start, is_lining_up = None, starting_players(table), False
    for line in replay.splitlines():
        words = line.split()
        if line.startswith("tick "):
            tick += 1
            last_puck, puck = puck, None if words[3] == "-" else point(words[3])
            hands = [int(words[5]), int(words[6])]
            players = [point(word) for word in words[10:] if word != "machine"]
            assert int(words[8]) <= budget, line
            for (x, y, _), (_, corners) in zip(players, home + machine, strict=True):
                assert distance_to_slot(x, y, corners) <= ROUNDING, line

            now = players[len(home):]
            if before:
                moved = [rod for rod in range(len(now)) if now[rod] != before[0][rod]]
                assert len(moved) <= 2 and (tick > reaction or not moved), line
                assert all(abs(a - b) <= 1 for a, b in zip(hands, before[1])), line
                for rod in moved:
                    assert any(a == b == rod * hand_time for a, b in zip(hands, before[1])), line
            before = now, hands

            # The drop is put off for as long as anyone isn't back.
            if is_lining_up and tick == drop_due and players != start:
                drop_due += 1
            assert drop_due is None or tick <= drop_due, line
        elif line.endswith("face-off"):
            assert tick == drop_due, line
            drop_due = None
        elif score := re.search(r"home (\d+), machine (\d+)$", line):
            drop_due = tick + 100
            is_lining_up = words[1] == "GOAL" and "--line-up" in options
            if words[1] == "GOAL":
                side = words[3].rstrip(",:")
                goals[side] += 1

                # A tick earlier, the puck was within four substeps of the other side's goal mouth.
                mouth = [(x, y) for x in [896 if side == "home" else 128] for y in [196, 316]]
                assert distance_to_slot(*last_puck, mouth) <= 4 * 12, line
            assert (int(score[1]), int(score[2])) == (goals["home"], goals["machine"]), line
            if dead := re.search(r"beyond everyone's reach at (\d+,\d+)", line):
                dead_pucks += 1
                for stick, corners in home + machine:
                    assert distance_to_slot(*point(dead[1]), corners) >= stick + 15 - ROUNDING, line

    assert tick == 100 * seconds
    return dead_pucks


audit(CLASSIC, BEGINNER, 120, reaction=80, hand_time=40, budget=20)
audit(CLASSIC, BEGINNER, 120, reaction=1, hand_time=1, budget=400)

# The machine has the same limits while the teams line up, even if it takes seconds to react.
for reaction, hand_time, budget in [(80, 40, 20), (0, 1, 400), (300, 100, 1)]:
    audit(CLASSIC, BEGINNER, 300, reaction, hand_time, budget, "--line-up")

# Goalies on the goal line and in the net change none of the rules.
for slot in ["128,206 128,306", "150,240 98,240 98,272 150,272"]:
    deep = write_file("deep", open(CLASSIC).read().replace("152,212 152,300", slot))
    audit(deep, BEGINNER, 120, 25, 12, 400, "--level", "hard")

spinner = write_file("spinner", SPINNER)
assert audit(write_file("one-rod", ONE_ROD), spinner, 120, reaction=30, hand_time=10, budget=100) >= 10
audit(write_file("crowded", CROWDED), spinner, 10, reaction=30, hand_time=2, budget=400)

# An hour's game is the same each time, and another seed gives another game.
hour = play(CLASSIC, BEGINNER, "--length", "1h")
assert hour == play(CLASSIC, BEGINNER, "--length", "1h")
assert hour != play(CLASSIC, BEGINNER, "--length", "1h", "--seed", "2")
assert " passes to " in hour and " shoots" in hour
