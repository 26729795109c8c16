#!/usr/bin/env python3
"""Checks that the built program still plays the very same games. Only a change of rules may alter one."""
import hashlib
import os
import subprocess

PROJECT = os.path.join(os.path.dirname(os.path.abspath(__file__)), "..")
CLASSIC = os.path.join(PROJECT, "tables", "classic.txt")
BEGINNER = os.path.join(PROJECT, "scripts", "beginner.txt")

FILES = {
    "spinner": "0 centre slide 25\n0 centre spin 9999999\n",
    "single": "both centre stick 56 slot 400,270 700,240\n",
    "long": "both centre stick 150 slot 60,128 964,128 700,140 800,400 200,90 300,420\n"
            "both post stick 150 slot 150,256\n",
    "crowded": "".join(
        f"both {rod or 'centre'} stick 12 slot {x},{y} {x + 30},{y}\n"
        for rod in range(100) for x, y in [(200 + 60 * (rod % 10), 40 + 45 * (rod // 10))]),
}

# Each digest is of a replay with every tick's positions and planning steps.
GAMES = [
    ("aa030a61370d", CLASSIC, BEGINNER, "--level easy --length 10m"),
    ("bf9c00fed734", CLASSIC, BEGINNER, "--level medium --length 10m"),
    ("141f0e33c3d8", CLASSIC, BEGINNER, "--level hard --length 10m"),
    ("301678343f83", CLASSIC, BEGINNER, "--budget 1"),
    ("6fe1dc7b1ba3", CLASSIC, BEGINNER, "--budget 2 --reaction 0s"),
    ("6ca8afd841a0", CLASSIC, BEGINNER, "--budget 99999999 --length 10s"),
    ("39826a6ce790", CLASSIC, BEGINNER, "--level hard --hand-time 100000h"),
    ("8e441ab19355", CLASSIC, BEGINNER, "--level hard --reaction 3s --hand-time 1ms"),
    ("656f8f426716", "single", "spinner", "--level hard"),
    ("65849ac93a12", "long", "spinner", "--level hard"),
    ("a1374cf70f5c", "crowded", "spinner", "--level hard --length 30s"),
]

for name, text in FILES.items():
    with open(name, "w") as file:
        file.write(text)

for digest, table, script, options in GAMES:
    command = [os.environ["PROGRAM"], "play", table, script, "--ticks", *options.split()]
    replay = subprocess.run(command, check=True, capture_output=True).stdout
    assert hashlib.sha256(replay).hexdigest()[:12] == digest, command
