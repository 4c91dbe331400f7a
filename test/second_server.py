#!/usr/bin/env python3
"""Starts a second server beside a running one, in three ways that each have their own exit code."""
import subprocess

from harness import PORT, PROGRAM, Player, Server

with Server():
    player = Player("ann")
    for options, code in [
        (["--listen", f"127.0.0.1:{PORT + 1}", "--data", "data"], 3),
        (["--listen", f"127.0.0.1:{PORT}", "--data", "other"], 1),
        ([], 2),
    ]:
        second = subprocess.run([PROGRAM, *options], capture_output=True, timeout=60)
        assert second.returncode == code, second
        player.ask(f"add thing {code}", "Added")
