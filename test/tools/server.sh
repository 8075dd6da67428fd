# What the scripts share, to start the built server and call it.

fail() { echo "$1" >&2; exit 1; }
expect() { [ "$2" = "$3" ] || fail "$1: got $2, and expected $3"; }

wait_for() {
  for _ in $(seq 600); do
    if grep -qs "$1" "$2"; then return; fi
    sleep 0.1
  done
  fail "$2 never had $1"
}

start() {
  rm -f started.txt
  "$PROGRAM" >started.txt 2>>server.log &
  server=$!
  wait_for ready started.txt
}

stop() {
  kill $server
  wait $server || fail "the server didn't stop cleanly"
}

call() { curl -sS --noproxy '*' --max-time 60 -b cookies "$@"; }
submit() { call -c cookies --fail -o /dev/null -w '%{redirect_url}' "$@"; }
status() { call -o /dev/null -w '%{http_code}' "$@"; }

# Adds $scene to the production $1, with all the marks and shots that it can have. Every name is as
# long as it can be, in the widest characters. If $2 is -1 every cut is flagged, and if it's 1 none is.
add_full_scene() {
  scene=$(submit "$1/scenes" -d "title=$(printf '🎬%.0s' $(seq 120))")
  wide=$(printf '🎬%.0s' $(seq 37))
  for i in $(seq 100 299); do
    submit "$scene/marks" -d "name=$wide$i&x=${i}000&y=0" >/dev/null
  done
  submit "$scene/axis" -d "from=${wide}100&to=${wide}299" >/dev/null
  y=1000000
  for i in $(seq 100 599); do
    y=$((y * $2))
    submit "$scene/shots" -d "label=$wide$i&x=-${i}000&y=$y&end_x=${i}000&end_y=$y" >/dev/null
  done
}

# Gives that scene all the walks and turns that it can have, without changing a verdict. Each has a
# shot to itself, for the most diagrams, and they come last, with the most shots to look back over.
add_all_actions() {
  i=250
  for id in $(call "$scene" | grep -o '/shots/[0-9a-f]\{1,\}' | tail -50); do
    if [ $i -lt 299 ]; then
      submit "$scene$id/walks" -d "name=$wide$i&x=-${i}000&y=${i}000" >/dev/null
    else
      submit "$scene$id/turn" -d "from=${wide}299&to=${wide}100" >/dev/null
    fi
    i=$((i + 1))
  done
}

trap 'kill -9 $server $watcher 2>/dev/null || true' EXIT
