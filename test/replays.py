#!/usr/bin/env python3
"""Checks that the built program still plays the very same games. Only a change of rules may alter one."""
import hashlib
import os
import subprocess

PROJECT = os.path.join(os.path.dirname(os.path.abspath(__file__)), "..")
CLASSIC = os.path.join(PROJECT, "tables", "classic.txt")
BEGINNER = os.path.join(PROJECT, "scripts", "beginner.txt")

FILES = {
    "spinner": "0 centre slide 25\n0 centre spin 9999999\n",
    "single": "both centre stick 56 slot 400,270 700,240\n",
    "long": "both centre stick 150 slot 60,128 964,128 700,140 800,400 200,90 300,420\n"
            "both post stick 150 slot 150,256\n",
    "crowded": "".join(
        f"both {rod or 'centre'} stick 12 slot {x},{y} {x + 30},{y}\n"
        for rod in range(100) for x, y in [(200 + 60 * (rod % 10), 40 + 45 * (rod // 10))]),
}

# Each digest is of a replay with every tick's positions and planning steps.
GAMES = [
    ("b0d3f7e1735d", CLASSIC, BEGINNER, "--level easy --length 10m"),
    ("13fe00068a02", CLASSIC, BEGINNER, "--level medium --length 10m"),
    ("65db08a1826b", CLASSIC, BEGINNER, "--level hard --length 10m"),
    ("98103317c1d6", CLASSIC, BEGINNER, "--budget 1"),
    ("4470478484ba", CLASSIC, BEGINNER, "--budget 2 --reaction 0s"),
    ("030f71f49c26", CLASSIC, BEGINNER, "--budget 99999999 --length 10s"),
    ("7b3c2f18b3ff", CLASSIC, BEGINNER, "--level hard --hand-time 100000h"),
    ("aa575740a407", CLASSIC, BEGINNER, "--level hard --reaction 3s --hand-time 1ms"),
    ("45380a86a290", "single", "spinner", "--level hard"),
    ("2cba59e54140", "long", "spinner", "--level hard"),
    ("a1374cf70f5c", "crowded", "spinner", "--level hard --length 30s"),
]

for name, text in FILES.items():
    with open(name, "w") as file:
        file.write(text)

for digest, table, script, options in GAMES:
    command = [os.environ["PROGRAM"], "play", table, script, "--ticks", *options.split()]
    replay = subprocess.run(command, check=True, capture_output=True).stdout
    assert hashlib.sha256(replay).hexdigest()[:12] == digest, command
