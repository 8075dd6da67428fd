#!/bin/sh
# Runs the largest scene and photo through the built server, on real sockets and files. It starts in
# an empty folder, with the program's path in PROGRAM, a free port in PORT and its address in URL.
set -e

fail() { echo "$1" >&2; exit 1; }
expect() { [ "$2" = "$3" ] || fail "$1: got $2, and expected $3"; }

wait_for() {
  for _ in $(seq 600); do
    if grep -qs "$1" "$2"; then return; fi
    sleep 0.1
  done
  fail "$2 never had $1"
}

start() {
  rm -f started.txt
  "$PROGRAM" >started.txt 2>>server.log &
  server=$!
  wait_for ready started.txt
}

call() { curl -sS --noproxy '*' --max-time 60 -b cookies -c cookies "$@"; }
submit() { call --fail -o /dev/null -w '%{redirect_url}' "$@"; }
status() { call -o /dev/null -w '%{http_code}' "$@"; }

trap 'kill -9 $server $watcher 2>/dev/null || true' EXIT
start
submit "$URL/join" -d 'name=ann&password=a+long+password' >/dev/null
film=$(submit "$URL/productions" -d title=Rope)

# Every name is as long as it can be, in the widest characters, and every cut is flagged.
wide=$(printf '🎬%.0s' $(seq 37))
scene=$(submit "$film/scenes" -d "title=$(printf '🎬%.0s' $(seq 120))")
for i in $(seq 100 299); do
  submit "$scene/marks" -d "name=$wide$i&x=${i}000&y=0" >/dev/null
done
submit "$scene/axis" -d "from=${wide}100&to=${wide}299" >/dev/null
for i in $(seq 100 599); do
  y=$((i % 2 * 2000000 - 1000000))
  submit "$scene/shots" -d "label=$wide$i&x=-${i}000&y=$y&end_x=${i}000&end_y=$y" >/dev/null
done
expect "a mark too many" "$(status "$scene/marks" -d 'name=Sam&x=0&y=0')" 409
expect "a shot too many" "$(status "$scene/shots" -d 'label=Z&x=0&y=0')" 409

# An open page hears about the photo.
curl -sN --noproxy '*' --max-time 120 -b cookies "$scene/changes" >events.txt &
watcher=$!
wait_for changed events.txt
{ printf '\377\330\377'; head -c $((25 * 1024 * 1024 - 3)) /dev/urandom; } >plan.jpg
submit "$scene/photo" -F photo=@plan.jpg >/dev/null
for _ in $(seq 100); do
  if [ "$(grep -c changed events.txt)" = 2 ]; then break; fi
  sleep 0.1
done
expect "events" "$(grep -c changed events.txt)" 2
{ cat plan.jpg; printf x; } >larger.jpg
expect "a byte too many" "$(status "$scene/photo" -F photo=@larger.jpg)" 413

# All of it is really on the disk.
kill -9 $server
wait $server 2>/dev/null || true
start
expect "flags on the scene's page" "$(call "$scene" | grep -o 'Crosses the axis' | wc -l)" 499
expect "flags on their own page" "$(call "$scene/flags" | grep -o '<h2>Cut ' | wc -l)" 499
expect "lines in the scene's sheet" "$(call "$scene/flags.csv" | wc -l)" 500
expect "lines in the production's sheet" "$(call "$film/flags.csv" | wc -l)" 500
call "$scene/photo" | cmp - plan.jpg

kill $server
wait $server || fail "the server didn't stop cleanly"
