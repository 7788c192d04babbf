#!/bin/sh
# Starts the built server on data from before tariffs. upgrade_to_tariffs.py says what's in that.
exec python3 "$(dirname "$0")/upgrade_to_tariffs.py" "$PROGRAM"
