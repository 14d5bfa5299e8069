#!/bin/sh
# Runs test/large.py with --keep-away. Start it in an empty folder, with the built program's path in
# $PROGRAM. The two runs together write 10 GB, which takes about a minute.
exec python3 "$(dirname "$0")/../test/large.py" --keep-away
