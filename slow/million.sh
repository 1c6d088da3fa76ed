#!/bin/sh
# Runs test/largest.py with a million visitors, which is the most that an experiment may have.
# Give it the built server's full path, and optionally a free port.
set -e
export PROGRAM="$1" PORT="${2:-8099}"
python3 "$(dirname "$0")/../test/largest.py" 100
