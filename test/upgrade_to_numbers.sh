#!/bin/sh
# Starts the built server on data from before claim numbers. upgrade_to_numbers.py says what's in that.
exec python3 "$(dirname "$0")/upgrade_to_numbers.py" "$PROGRAM"
