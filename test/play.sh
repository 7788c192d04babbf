#!/bin/sh
# Starts the built server, opens its first screen in Chromium, and saves a picture in tmp/frames.png.
# It fails on a 500, or if the page is blank, or logs or throws an error.
# It's skipped if Chromium doesn't start. To have it fail instead, as in CI, remove --skip-without-chromium.
cd "$(dirname "$0")/.." || exit

# Chromium's helper processes can still write to its profile after Chromium has exited. On a busy machine,
# screenshots.mjs is removing the profile just then, and fails with ENOTEMPTY although the page is fine.
# So Chromium gets a profile of ours. If removing that fails too, we give the helpers time to finish.
REAL_CHROME=${CHROME:-$(command -v chromium)}
if [ -n "$REAL_CHROME" ]; then
  PROFILES=$(mktemp -d) || exit
  trap 'rm -rf "$PROFILES" 2>/dev/null || { sleep 2; rm -rf "$PROFILES"; }' EXIT
  export REAL_CHROME PROFILES CHROME="$PWD/scripts/chromium"
fi

node "$STET_ROOT/web/browser/screenshots.mjs" --skip-without-chromium "$PROGRAM" tmp/frames.png
