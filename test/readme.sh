#!/bin/sh
# Runs README.md's examples against the built server, and then its command for the sheet once that's
# refused. It starts in an empty folder, with the program's path in PROGRAM and a free port in PORT.
set -e
. "$(dirname "$0")/tools/server.sh"
readme=$(dirname "$0")/../README.md
export no_proxy='*'

# Prints the example that begins with $1.
example() { sed -n "\\|^    $1|,/^\$/p" "$readme" | sed "s/:8080/:$PORT/"; }

# Runs it. A post that's accepted prints just an address, and one that's refused prints a page.
run_example() {
  [ -n "$(example "$1")" ] || fail "no example begins with $1"
  eval "$(example "$1")" >printed.txt
  if grep -q '<html' printed.txt; then fail "a post was refused in the example for $1"; fi
}

download=$(example 'post() ' | grep flags.csv)
rows() { eval "$download" | tail -n +2 | tr -d '\r'; }
flag=$(sed -n 's/^    "Cafe"/"Cafe"/p' "$readme")

start
run_example 'post() '
expect "the sheet" "$(rows)" "$flag"
run_example 'shot='
expect "the sheet after the walk" "$(rows)" ""
run_example 'post $shot/walks/delete'
expect "the sheet without the walk" "$(rows)" "$flag"
run_example 'post $shot/neutral'
expect "the sheet after the press" "$(rows)" ""
expect "1B's camera" "$(call "$scene" | grep -c '<td>1B</td><td>(250, 0)</td>')" 1

expect_refusal() {
  if eval "$download" >sheet.csv 2>error.txt; then fail "$1: the download succeeded"; fi
  expect "$1: the sheet" "$(cat sheet.csv)" ""
  grep -q "$2" error.txt || fail "$1: the download didn't say $2"
}

call "$URL/logout" -d ''
expect_refusal "logged out" 401
submit "$URL/join" -d 'name=bo&password=a+long+password' >/dev/null
expect_refusal "an outsider" 404
stop

# The settings for a trusted network, without HOST, so that the test stays on this machine.
export $(example 'HOST=' | sed 's/HOST=[^ ]*//; s|tmp/main||')
start
expect "a login by name" "$(status "$URL/login" -H "Host: $HOSTS" -d 'name=ann&password=a+long+password')" 303
stop
