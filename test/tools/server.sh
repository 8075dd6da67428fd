# What the scripts share, to start the built server and call it.

fail() { echo "$1" >&2; exit 1; }
expect() { [ "$2" = "$3" ] || fail "$1: got $2, and expected $3"; }

wait_for() {
  for _ in $(seq 600); do
    if grep -qs "$1" "$2"; then return; fi
    sleep 0.1
  done
  fail "$2 never had $1"
}

start() {
  rm -f started.txt
  "$PROGRAM" >started.txt 2>>server.log &
  server=$!
  wait_for ready started.txt
}

stop() {
  kill $server
  wait $server || fail "the server didn't stop cleanly"
}

call() { curl -sS --noproxy '*' --max-time 60 -b cookies "$@"; }
submit() { call -c cookies --fail -o /dev/null -w '%{redirect_url}' "$@"; }
status() { call -o /dev/null -w '%{http_code}' "$@"; }

# Adds $scene to the production $1, with all the marks and shots that it can have. Every name is as
# long as it can be, in the widest characters. If $2 is -1 every cut is flagged, and if it's 1 none is.
add_full_scene() {
  scene=$(submit "$1/scenes" -d "title=$(printf '🎬%.0s' $(seq 120))")
  wide=$(printf '🎬%.0s' $(seq 37))
  for i in $(seq 100 299); do
    submit "$scene/marks" -d "name=$wide$i&x=${i}000&y=0" >/dev/null
  done
  submit "$scene/axis" -d "from=${wide}100&to=${wide}299" >/dev/null
  y=1000000
  for i in $(seq 100 599); do
    y=$((y * $2))
    submit "$scene/shots" -d "label=$wide$i&x=-${i}000&y=$y&end_x=${i}000&end_y=$y" >/dev/null
  done
}

trap 'kill -9 $server $watcher 2>/dev/null || true' EXIT
