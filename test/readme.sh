#!/bin/sh
# Runs README.md's script against the built server, and then its command for the sheet once that's
# refused. It starts in an empty folder, with the program's path in PROGRAM and a free port in PORT.
set -e
. "$(dirname "$0")/tools/server.sh"
readme=$(dirname "$0")/../README.md
export no_proxy='*'

script=$(sed -n '/^    post() /,/^$/p' "$readme" | sed "s/:8080/:$PORT/")
download=$(echo "$script" | tail -1)

start
eval "$script" >printed.txt
expect "the sheet" "$(eval "$download" | tail -n +2 | tr -d '\r')" "$(sed -n 's/^    "Cafe"/"Cafe"/p' "$readme")"

expect_refusal() {
  if eval "$download" >sheet.csv 2>error.txt; then fail "$1: the download succeeded"; fi
  expect "$1: the sheet" "$(cat sheet.csv)" ""
  grep -q "$2" error.txt || fail "$1: the download didn't say $2"
}

call "$URL/logout" -d ''
expect_refusal "logged out" 401
submit "$URL/join" -d 'name=bo&password=a+long+password' >/dev/null
expect_refusal "an outsider" 404
stop
