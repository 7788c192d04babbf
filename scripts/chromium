#!/bin/sh
# Starts Chromium for test/play.sh, which says why, with a new profile in the folder PROFILES.
for arg; do
  shift
  case $arg in --user-data-dir=*) arg=--user-data-dir=$PROFILES/$$ ;; esac
  set -- "$@" "$arg"
done
exec "$REAL_CHROME" "$@"
