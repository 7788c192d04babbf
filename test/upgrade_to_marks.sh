#!/bin/sh
# Starts the built server on data from before "Returned before" and "Two chargers". upgrade_to_marks.py says what's in that.
exec python3 "$(dirname "$0")/upgrade_to_marks.py" "$PROGRAM"
