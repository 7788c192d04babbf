#!/bin/sh
# Starts the built server on data that an earlier release saved. upgrade.py says what's in that.
exec python3 "$(dirname "$0")/upgrade.py" "$PROGRAM"
