#!/bin/sh
# Runs the largest productions through the built server. It starts in an empty folder, with the
# program's path in PROGRAM, a free port in PORT and its address in URL.
set -e
tools=$(cd "$(dirname "$0")/tools" && pwd)
. "$tools/server.sh"

# Adds a scene that has one flagged cut, which a sheet that's cut short won't have.
add_last_scene() {
  scene=$(submit "$1/scenes" -d title=Finale)
  submit "$scene/marks" -d 'name=Rick&x=0&y=0' >/dev/null
  submit "$scene/marks" -d 'name=Ilsa&x=200&y=0' >/dev/null
  submit "$scene/axis" -d 'from=Rick&to=Ilsa' >/dev/null
  submit "$scene/shots" -d 'label=A&x=0&y=100' >/dev/null
  submit "$scene/shots" -d 'label=B&x=0&y=-100' >/dev/null
  expect "a scene too many" "$(status "$1/scenes" -d title=Encore)" 409
}

# Several people fetch $2 at once, and each should get $4 lines that have $3.
expect_each_to_get() {
  readers=
  for i in $(seq "$1"); do
    { call --max-time 300 "$2" | grep -c "$3" || true; } >"count$i" &
    readers="$readers $!"
  done
  wait $readers
  for i in $(seq "$1"); do expect "lines with $3 in $2" "$(cat "count$i")" "$4"; done
}

start
submit "$URL/join" -d 'name=ann&password=a+long+password' >/dev/null
clean=$(submit "$URL/productions" -d title=Clean)
add_full_scene "$clean" 1
flagged=$(submit "$URL/productions" -d title=Flagged)
add_full_scene "$flagged" -1
add_all_actions
stop
DATA=$PWD/data stet run "$tools/fill_productions.stet"
start

# Whatever reads a whole production gets to its end, whether it has nothing to send or the most.
for film in "$clean" "$flagged"; do
  add_last_scene "$film"
  expect_each_to_get 16 "$film" Finale 1
done
expect_each_to_get 128 "$clean/flags.csv" Finale 1
expect_each_to_get 2 "$flagged/flags.csv" ',' $((1 + 999 * 499 + 1))

# If access is lost partway, the download stops, and doesn't pass for a whole sheet.
{ call "$flagged/flags.csv" 2>/dev/null && echo 0 >exit.txt || echo $? >exit.txt; } | {
  head -c 1000 >/dev/null
  submit "$flagged/delete" -d '' >/dev/null
  expect "the last scene's flags" "$(grep -c Finale || true)" 0
}
expect "curl's code for a partial download" "$(cat exit.txt)" 18
stop
