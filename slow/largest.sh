#!/bin/sh
# Runs test/largest.py with a game that has all 5,000 prices and 1,000 sales, which can take over a
# minute. Run it from an empty folder, with the built server's path in PROGRAM and a free port in PORT.
set -e
BUSY_PRICES=5000 "$(dirname "$0")/../test/largest.py"
