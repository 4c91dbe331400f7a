#!/bin/sh
# Plays in the largest museum that the limits allow, which takes about a minute. Run it in an empty
# folder, with the built server's path in PROGRAM and a free port in PORT.
set -e
exec "$(dirname "$0")/../test/play.py" 1000 300 20
