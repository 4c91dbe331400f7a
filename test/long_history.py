#!/usr/bin/env python3
"""Reads a history of the longest riddles, and times it.

The ball has 300 parts with the longest names. Each other object lacks one or a few of them, so every
riddle is about the ball. The arguments, if any, are the numbers of clues in a riddle, of travelers,
and of riddles for each. With 3 190 100, it reads a history of 19,000 short ones.
"""
import sys
import time
from concurrent.futures import ThreadPoolExecutor

from harness import Player, Server

CLUES, TRAVELERS, ROUNDS = map(int, sys.argv[1:] or [296, 3, 4])
BALL = "b" * 40


def stock():
    objects = [BALL] + [f"thing {n}" for n in range(CLUES)]
    for first in range(0, len(objects), 100):
        donor = Player(f"donor-{first}")
        for name in objects[first : first + 100]:
            donor.ask(f"add {name}", "Added")
    for number in range(6):
        witness, first = Player(f"witness-{number}"), number // 2 * 100
        for part in range(first, first + 100):
            witness.ask(f"vouch {BALL} has {part:040}", "Noted")
            witness.ask(f"vouch thing {part % CLUES} has no {part:040}", "Noted")


def solve_riddles(number):
    """Returns each riddle's number, and the line that the history should have for it."""
    traveler, solved = Player(f"traveler-{number}"), []
    for _ in range(ROUNDS):
        riddle = traveler.ask("wait", "* Riddle")[2:-1]
        assert riddle.count("I have") == CLUES, riddle
        traveler.ask(f"answer {BALL}", "Yes")
        solved.append((int(riddle.split()[1][:-1]), f"  {riddle} Answer: {BALL}.\n"))
    return solved


with Server():
    stock()
    with ThreadPoolExecutor(TRAVELERS) as pool:
        solved = sorted(sum(pool.map(solve_riddles, range(TRAVELERS)), []), reverse=True)
    reader = Player("reader")
    for typed in ["history", f"history {BALL}"]:
        began = time.monotonic()
        reader.ask(typed, f"{len(solved):,} past riddles:\n")
        for _, line in solved[:10]:
            assert next(reader.lines) == line, line
        print(f"{typed}: {time.monotonic() - began:.4f} s", flush=True)
