#!/usr/bin/env python3
"""Checks that the built program still plays the very same games. Only a change of rules may alter one."""
import hashlib
import subprocess

from helpers import BEGINNER, CLASSIC, CROWDED, ONE_ROD, PROGRAM, SPINNER, write_file

write_file("spinner", SPINNER)
write_file("one-rod", ONE_ROD)
write_file("crowded", CROWDED)
write_file("long", "both centre stick 150 slot 60,128 964,128 700,140 800,400 200,90 300,420\n"
                   "both post stick 150 slot 150,256\n")

# Each digest is of a replay with every tick's positions and planning steps.
GAMES = [
    ("b0d3f7e1735d", CLASSIC, BEGINNER, "--level easy --length 10m"),
    ("13fe00068a02", CLASSIC, BEGINNER, "--level medium --length 10m"),
    ("65db08a1826b", CLASSIC, BEGINNER, "--level hard --length 10m"),
    ("98103317c1d6", CLASSIC, BEGINNER, "--budget 1"),
    ("4470478484ba", CLASSIC, BEGINNER, "--budget 2 --reaction 0s"),
    ("030f71f49c26", CLASSIC, BEGINNER, "--budget 99999999 --length 10s"),
    ("7b3c2f18b3ff", CLASSIC, BEGINNER, "--level hard --hand-time 100000h"),
    ("aa575740a407", CLASSIC, BEGINNER, "--level hard --reaction 3s --hand-time 1ms"),
    ("45380a86a290", "one-rod", "spinner", "--level hard"),
    ("2cba59e54140", "long", "spinner", "--level hard"),
    ("a1374cf70f5c", "crowded", "spinner", "--level hard --length 30s"),
]

for digest, table, script, options in GAMES:
    command = [PROGRAM, "play", table, script, "--ticks", *options.split()]
    replay = subprocess.run(command, check=True, capture_output=True).stdout
    assert hashlib.sha256(replay).hexdigest()[:12] == digest, command
