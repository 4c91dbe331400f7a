"""Starts the built server and plays it, for the scripts in test/ and slow/.

They run in an empty folder, with the built server's path in PROGRAM and a free port in PORT.
"""
import os
import socket
import subprocess

PROGRAM = os.environ["PROGRAM"]
PORT = int(os.environ["PORT"])

# A script that heard one of these would wait in vain for the line that it wants.
SETBACKS = ("!", "* The sphinx needs", "She has no more")


class Server:
    """Runs on the folder `data` until the end of its `with` block, where it's killed."""

    def __enter__(self):
        self.start()
        return self

    def __exit__(self, *_):
        self.kill()

    def start(self):
        command = [PROGRAM, "--listen", f"127.0.0.1:{PORT}", "--data", "data"]
        self.process = subprocess.Popen(command, stdout=subprocess.PIPE)
        if not self.process.stdout.readline().startswith(b"listening"):
            self.kill()
            raise AssertionError("the server didn't start")

    def kill(self):
        self.process.kill()
        self.process.wait()


def connect():
    return socket.create_connection(("127.0.0.1", PORT), timeout=120)


class Player:
    def __init__(self, name, command="join", line_end="\n"):
        self.socket, self.line_end = connect(), line_end
        self.lines = self.socket.makefile("r")
        self.ask(f"{command} {name} sand and stone", "Welcome")

    def ask(self, typed, start):
        """Sends a line, and returns the first line heard that begins with `start`."""
        self.socket.sendall((typed + self.line_end).encode())
        for line in self.lines:
            assert not line.startswith(SETBACKS), line
            if line.startswith(start):
                return line
        raise AssertionError(f"the connection closed before {start!r}")
