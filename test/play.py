#!/usr/bin/env python3
"""Plays the built server over real sockets, with a crowd, a kill and a shutdown.

The test runner sets PROGRAM and PORT. The arguments, if any, are the numbers of objects, traits and
travelers. Every riddle is checked against this script's own record of the facts.
"""
import random
import re
import sys
import time
from concurrent.futures import ThreadPoolExecutor
from functools import partial

import harness

Player = partial(harness.Player, line_end="\r\n")  # as telnet sends them

OBJECTS, TRAITS, TRAVELERS = map(int, sys.argv[1:] or [60, 30, 50])
ROUNDS = 5

rng = random.Random(1)
facts = [[rng.choice([True, False]) for _ in range(TRAITS)] for _ in range(OBJECTS)]
solved = {}  # each riddle's answer and its line in the history, by its number


def in_parallel(title, work, items):
    began = time.monotonic()
    with ThreadPoolExecutor(100) as pool:
        results = list(pool.map(work, items))
    print(f"{title}: {time.monotonic() - began:.2f} s", flush=True)
    return results


def donate(first):
    donor = Player(f"donor-{first}")
    for thing in range(first, min(first + 100, OBJECTS)):
        donor.ask(f"add thing {thing}", "Added")


def admit(witnesses):
    """Brings every object into the museum, and leaves them all with no facts."""
    for verb, reply in [("vouch", "Noted"), ("retract", "Retracted")]:
        for witness in witnesses:
            for thing in range(OBJECTS):
                witness.ask(f"{verb} thing {thing} is new", reply)


def describe(number):
    """Two witnesses share each slice of the museum, which is up to 100 traits of some objects."""
    witness = Player(f"witness-{number}")
    first_trait, first_thing = divmod(number // 2, 10)
    for thing in range(first_thing, OBJECTS, 10):
        for trait in range(first_trait * 100, min(first_trait * 100 + 100, TRAITS)):
            verb = "has" if facts[thing][trait] else "has no"
            witness.ask(f"vouch thing {thing} {verb} part {trait}", "Noted")


def fitting(clues):
    return [n for n, row in enumerate(facts) if all(row[trait] == holds for trait, holds in clues)]


def solve_riddles(traveler):
    heard = []
    for _ in range(ROUNDS):
        riddle = traveler.ask("wait", "* Riddle")
        clues = frozenset((int(n), not no) for no, n in re.findall(r"I have (no )?part (\d+)", riddle))
        [answer] = fitting(clues)
        assert all(len(fitting(clues - {clue})) > 1 for clue in clues), riddle
        traveler.ask(f"answer thing {answer}", "Yes")
        heard.append(clues)
        number = int(re.search(r"\d+", riddle)[0])
        solved[number] = answer, f"  {riddle[2:-1]} Answer: thing {answer}.\n"
    return heard


def check_history(reader, thing):
    """Reads the history of one object, or all of it if `thing` is None."""
    lines = [line for _, (answer, line) in sorted(solved.items())[::-1] if thing in (None, answer)]
    noun = "past riddle" if len(lines) == 1 else "past riddles"
    heading = f"{len(lines):,} {noun}:\n" if lines else "No past riddles.\n"
    reader.ask("history" if thing is None else f"history thing {thing}", heading)
    for line in lines[:10]:
        assert next(reader.lines) == line, line


def crowd(command):
    travelers = in_parallel(command, lambda n: Player(f"traveler-{n}", command), range(TRAVELERS))
    heard = in_parallel(f"{TRAVELERS * ROUNDS} riddles", solve_riddles, travelers)
    return travelers, [clues for each in heard for clues in each]


with harness.Server() as server:
    in_parallel("add", donate, range(0, OBJECTS, 100))
    visitor = Player("visitor")
    for line in ["museum", "notebook"]:
        [stored] = in_parallel(f"stored {line}", lambda _: visitor.ask(line, "In the storeroom"), [0])
        assert stored.count("thing") == OBJECTS, stored
    in_parallel("admit", admit, [[visitor, Player("curator")]])
    in_parallel("full notebook", lambda _: visitor.ask("notebook", "She cannot tell"), [0])
    in_parallel("vouch", describe, range(20 * -(-TRAITS // 100)))
    for line, reply in [
        ("notebook", "Her notebook is empty"),
        ("look thing 0", "thing 0, given by"),
        ("museum", f"The museum holds {OBJECTS:,} objects"),
    ]:
        in_parallel(line, lambda _: visitor.ask(line, reply), [0])
    _, before = crowd("join")

    server.kill()
    in_parallel("restart", lambda _: server.start(), [0])
    travelers, after = crowd("login")
    assert len(set(before + after)) == 2 * TRAVELERS * ROUNDS, "a riddle was asked twice"
    assert f"{2 * ROUNDS} passages" in travelers[0].ask("scores", "You have")
    for thing in [None, *range(OBJECTS)]:
        check_history(travelers[0], thing)

    server.process.terminate()
    assert server.process.wait(20) == 0, "the server didn't stop cleanly"
