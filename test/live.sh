#!/bin/sh
# Runs src/live.js against the built server, in the stand-in for a browser that fake_tab.js has. It
# needs Node 20 or later. If that isn't installed as `nodejs`, name it in NODE.
node=${NODE:-nodejs}
if ! command -v "$node" >/dev/null; then
  echo "$node isn't installed" >"$SKIP_FILE"
  exit 0
fi

exec "$node" "$(dirname "$0")/live_test.js"
