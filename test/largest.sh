#!/bin/sh
# Runs a year of prices and claims through the built server. largest.py says how.
exec python3 "$(dirname "$0")/largest.py" "$PROGRAM"
