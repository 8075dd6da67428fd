#!/bin/sh
# Runs the largest productions through the built server. It starts in an empty folder, with the
# program's path in PROGRAM, a free port in PORT and its address in URL.
set -e
tools=$(cd "$(dirname "$0")/tools" && pwd)
. "$tools/server.sh"

# Adds a scene that has one flagged cut, which a sheet that's cut short won't have.
add_last_scene() {
  scene=$(submit "$1/scenes" -d title=Finale)
  submit "$scene/marks" -d 'name=Rick&x=0&y=0' >/dev/null
  submit "$scene/marks" -d 'name=Ilsa&x=200&y=0' >/dev/null
  submit "$scene/axis" -d 'from=Rick&to=Ilsa' >/dev/null
  submit "$scene/shots" -d 'label=A&x=0&y=100' >/dev/null
  submit "$scene/shots" -d 'label=B&x=0&y=-100' >/dev/null
  expect "a scene too many" "$(status "$1/scenes" -d title=Encore)" 409
}

# Several people fetch $2 at once, and each should get $4 lines that have $3.
expect_each_to_get() {
  readers=
  for i in $(seq "$1"); do
    { call "$2" | grep -c "$3" || true; } >"count$i" &
    readers="$readers $!"
  done
  wait $readers
  for i in $(seq "$1"); do expect "lines with $3 in $2" "$(cat "count$i")" "$4"; done
}

start
submit "$URL/join" -d 'name=ann&password=a+long+password' >/dev/null
clean=$(submit "$URL/productions" -d title=Clean)
add_full_scene "$clean" 1
stop
DATA=$PWD/data stet run "$tools/fill_productions.stet"
start

add_last_scene "$clean"
expect_each_to_get 128 "$clean/flags.csv" Finale 1
stop
