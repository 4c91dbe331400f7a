#!/usr/bin/env python3
"""Times her questions in the largest museum that still has room for answers.

Run it in an empty folder, with the built server's path in PROGRAM and a free port in PORT. It takes
a few minutes. Each of 1,000 objects has 299 confirmed facts. The argument says how many objects
share each trait, up to 500. With 1, the default, there are 299,000 traits, and every object is a
lookalike of every other.
"""
import os
import random
import socket
import subprocess
import sys
import time
from concurrent.futures import ThreadPoolExecutor

OBJECTS, FACTS, CROWD = 1000, 299, 20
[SHARING] = map(int, sys.argv[1:] or [1])
PORT = int(os.environ["PORT"])


class Player:
    def __init__(self, name):
        self.socket = socket.create_connection(("127.0.0.1", PORT), timeout=120)
        self.lines = self.socket.makefile("r")
        self.ask(f"join {name} sand and stone", "Welcome")

    def ask(self, typed, start):
        """Returns how long it took to hear a line that begins so."""
        began = time.monotonic()
        self.socket.sendall(typed.encode() + b"\n")
        for line in self.lines:
            assert not line.startswith(("!", "She has no more")), line
            if line.startswith(start):
                return time.monotonic() - began
        raise AssertionError(f"the connection closed before {start!r}")


def donate(first):
    donor = Player(f"donor-{first}")
    for thing in range(first, first + 100):
        donor.ask(f"add thing {thing}", "Added")


def describe(number):
    """Two witnesses share each slice of the museum, which is up to 100 facts of some objects."""
    witness, rng = Player(f"witness-{number}"), random.Random(number // 2)
    hundreds, first_thing = divmod(number // 2, 10)
    for thing in range(first_thing, OBJECTS, 10):
        for fact in range(hundreds * 100, min(hundreds * 100 + 100, FACTS)):
            verb = rng.choice(["has", "has no"])
            witness.ask(f"vouch thing {thing} {verb} part {thing // SHARING} {fact}", "Noted")


def time_askers(askers, typed):
    """They all type the line at once, while a bystander keeps changing the museum."""
    asked = [pool.submit(asker.ask, typed, "Is it true") for asker in askers]
    delays = []
    while not all(it.done() for it in asked):
        delays.append(bystander.ask("vouch thing 0 is busy", "Noted"))
        delays.append(bystander.ask("scores", "You have"))
        time.sleep(0.01)
    slowest = max(it.result() for it in asked)
    print(f"{len(askers)} x {typed}: {slowest:.2f} s; others waited {max(delays):.3f} s", flush=True)


command = [os.environ["PROGRAM"], "--listen", f"127.0.0.1:{PORT}", "--data", "data"]
server = subprocess.Popen(command, stdout=subprocess.PIPE)
try:
    assert server.stdout.readline().startswith(b"listening"), "the server didn't start"
    with ThreadPoolExecutor(60) as pool:
        list(pool.map(donate, range(0, OBJECTS, 100)))
        list(pool.map(describe, range(60)))
        bystander = Player("bystander")
        crowd = [Player(f"asker-{n}") for n in range(CROWD)]
        for typed in ["question", "skip", "no", "yes", "question thing 999"]:
            time_askers(crowd[:1], typed)
        time_askers(crowd, "question")
finally:
    server.kill()
