#!/usr/bin/env python3
"""Reads a history of the longest riddles, and times it.

The ball has 300 parts with the longest names. Each other object lacks one or a few of them, so every
riddle is about the ball. The arguments, if any, are the numbers of clues in a riddle, of travelers,
and of riddles for each. With 3 190 100, it reads a history of 19,000 short ones.
"""
import os
import socket
import subprocess
import sys
import time
from concurrent.futures import ThreadPoolExecutor

CLUES, TRAVELERS, ROUNDS = map(int, sys.argv[1:] or [296, 3, 4])
PORT = int(os.environ["PORT"])
BALL = "b" * 40


class Player:
    def __init__(self, name):
        self.socket = socket.create_connection(("127.0.0.1", PORT), timeout=120)
        self.lines = self.socket.makefile("r")
        self.ask(f"join {name} sand and stone", "Welcome")

    def ask(self, typed, start):
        self.socket.sendall(typed.encode() + b"\n")
        for line in self.lines:
            assert not line.startswith(("!", "* The sphinx needs")), line
            if line.startswith(start):
                return line
        raise AssertionError(f"the connection closed before {start!r}")


def stock():
    objects = [BALL] + [f"thing {n}" for n in range(CLUES)]
    for first in range(0, len(objects), 100):
        donor = Player(f"donor-{first}")
        for name in objects[first : first + 100]:
            donor.ask(f"add {name}", "Added")
    for number in range(6):
        witness, first = Player(f"witness-{number}"), number // 2 * 100
        for part in range(first, first + 100):
            witness.ask(f"vouch {BALL} has {part:040}", "Noted")
            witness.ask(f"vouch thing {part % CLUES} has no {part:040}", "Noted")


def solve_riddles(number):
    """Returns each riddle's number, and the line that the history should have for it."""
    traveler, solved = Player(f"traveler-{number}"), []
    for _ in range(ROUNDS):
        riddle = traveler.ask("wait", "* Riddle")[2:-1]
        assert riddle.count("I have") == CLUES, riddle
        traveler.ask(f"answer {BALL}", "Yes")
        solved.append((int(riddle.split()[1][:-1]), f"  {riddle} Answer: {BALL}.\n"))
    return solved


command = [os.environ["PROGRAM"], "--listen", f"127.0.0.1:{PORT}", "--data", "data"]
server = subprocess.Popen(command, stdout=subprocess.PIPE)
try:
    assert server.stdout.readline().startswith(b"listening"), "the server didn't start"
    stock()
    with ThreadPoolExecutor(TRAVELERS) as pool:
        solved = sorted(sum(pool.map(solve_riddles, range(TRAVELERS)), []), reverse=True)
    reader = Player("reader")
    for typed in ["history", f"history {BALL}"]:
        began = time.monotonic()
        reader.ask(typed, f"{len(solved):,} past riddles:\n")
        for _, line in solved[:10]:
            assert next(reader.lines) == line, line
        print(f"{typed}: {time.monotonic() - began:.4f} s", flush=True)
finally:
    server.kill()
