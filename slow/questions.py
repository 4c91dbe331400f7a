#!/usr/bin/env python3
"""Times her questions in the largest museum that still has room for answers.

Run it in an empty folder, with the built server's path in PROGRAM and a free port in PORT. It takes
a few minutes. Each of 1,000 objects has 299 confirmed facts. The argument says how many objects
share each trait, up to 500. With 1, the default, there are 299,000 traits, and every object is a
lookalike of every other.
"""
import random
import sys
import time
from concurrent.futures import ThreadPoolExecutor
from pathlib import Path

sys.path.insert(0, str(Path(__file__).resolve().parents[1] / "test"))
from harness import Player, Server

OBJECTS, FACTS, CROWD = 1000, 299, 20
[SHARING] = map(int, sys.argv[1:] or [1])


def donate(first):
    donor = Player(f"donor-{first}")
    for thing in range(first, first + 100):
        donor.ask(f"add thing {thing}", "Added")


def describe(number):
    """Two witnesses share each slice of the museum, which is up to 100 facts of some objects."""
    witness, rng = Player(f"witness-{number}"), random.Random(number // 2)
    hundreds, first_thing = divmod(number // 2, 10)
    for thing in range(first_thing, OBJECTS, 10):
        for fact in range(hundreds * 100, min(hundreds * 100 + 100, FACTS)):
            verb = rng.choice(["has", "has no"])
            witness.ask(f"vouch thing {thing} {verb} part {thing // SHARING} {fact}", "Noted")


def seconds_to_hear(player, typed, start):
    began = time.monotonic()
    player.ask(typed, start)
    return time.monotonic() - began


def time_askers(askers, typed):
    """They all type the line at once, while a bystander keeps changing the museum."""
    asked = [pool.submit(seconds_to_hear, asker, typed, "Is it true") for asker in askers]
    delays = []
    while not all(it.done() for it in asked):
        delays.append(seconds_to_hear(bystander, "vouch thing 0 is busy", "Noted"))
        delays.append(seconds_to_hear(bystander, "scores", "You have"))
        time.sleep(0.01)
    slowest = max(it.result() for it in asked)
    print(f"{len(askers)} x {typed}: {slowest:.2f} s; others waited {max(delays):.3f} s", flush=True)


with Server():
    with ThreadPoolExecutor(60) as pool:
        list(pool.map(donate, range(0, OBJECTS, 100)))
        list(pool.map(describe, range(60)))
        bystander = Player("bystander")
        crowd = [Player(f"asker-{n}") for n in range(CROWD)]
        for typed in ["question", "skip", "no", "yes", "question thing 999"]:
            time_askers(crowd[:1], typed)
        time_askers(crowd, "question")
