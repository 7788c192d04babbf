#!/bin/sh
# Starts the built server on data from before chargers had dates. upgrade_to_dated_chargers.py says what's in that.
exec python3 "$(dirname "$0")/upgrade_to_dated_chargers.py" "$PROGRAM"
