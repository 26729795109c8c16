#!/usr/bin/env python3
"""Checks that the built program still plays the very same games. Only a change of rules may alter one."""
import hashlib
import os
import subprocess

PROJECT = os.path.join(os.path.dirname(os.path.abspath(__file__)), "..")
CLASSIC = os.path.join(PROJECT, "tables", "classic.txt")
BEGINNER = os.path.join(PROJECT, "scripts", "beginner.txt")

FILES = {
    "spinner": "0 centre slide 25\n0 centre spin 9999999\n",
    "single": "both centre stick 56 slot 400,270 700,240\n",
    "long": "both centre stick 150 slot 60,128 964,128 700,140 800,400 200,90 300,420\n"
            "both post stick 150 slot 150,256\n",
    "crowded": "".join(
        f"both {rod or 'centre'} stick 12 slot {x},{y} {x + 30},{y}\n"
        for rod in range(100) for x, y in [(200 + 60 * (rod % 10), 40 + 45 * (rod // 10))]),
}

# Each digest is of a replay with every tick's positions and planning steps.
GAMES = [
    ("ccd250122253", CLASSIC, BEGINNER, "--level easy --length 10m"),
    ("37ef5f21096d", CLASSIC, BEGINNER, "--level medium --length 10m"),
    ("dd7c02b03e2e", CLASSIC, BEGINNER, "--level hard --length 10m"),
    ("bbc05bc88b85", CLASSIC, BEGINNER, "--budget 1"),
    ("80159a3cadfc", CLASSIC, BEGINNER, "--budget 2 --reaction 0s"),
    ("79a5f67f8d9f", CLASSIC, BEGINNER, "--budget 99999999 --length 10s"),
    ("b89932101153", CLASSIC, BEGINNER, "--level hard --hand-time 100000h"),
    ("6d3077ec85a5", CLASSIC, BEGINNER, "--level hard --reaction 3s --hand-time 1ms"),
    ("94069a9580ba", "single", "spinner", "--level hard"),
    ("407ab7add04b", "long", "spinner", "--level hard"),
    ("6c9342ccd69e", "crowded", "spinner", "--level hard --length 30s"),
]

for name, text in FILES.items():
    with open(name, "w") as file:
        file.write(text)

for digest, table, script, options in GAMES:
    command = [os.environ["PROGRAM"], "play", table, script, "--ticks", *options.split()]
    replay = subprocess.run(command, check=True, capture_output=True).stdout
    assert hashlib.sha256(replay).hexdigest()[:12] == digest, command
