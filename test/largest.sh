#!/bin/sh
# Runs the largest scene and photo through the built server, on real sockets and files. It starts in
# an empty folder, with the program's path in PROGRAM, a free port in PORT and its address in URL.
set -e
. "$(dirname "$0")/tools/server.sh"

start
submit "$URL/join" -d 'name=ann&password=a+long+password' >/dev/null
film=$(submit "$URL/productions" -d title=Rope)

add_full_scene "$film" -1
expect "a mark too many" "$(status "$scene/marks" -d 'name=Sam&x=0&y=0')" 409
expect "a shot too many" "$(status "$scene/shots" -d 'label=Z&x=0&y=0')" 409

# A form that takes the scene's last place isn't refused when it's sent again, even after a crash.
last=$scene$(call "$scene" | grep -o '/shots/[0-9a-f]\{1,\}' | tail -1)
submit "$last/delete" -d '' >/dev/null
form_id=$(call "$scene" | sed -n "s/.*name='form_id' value='\([^']*\)'.*/\1/p")
form="label=${wide}599&x=-599000&y=1000000&end_x=599000&end_y=1000000&form_id=$form_id"
for _ in 1 2; do expect "a tap" "$(submit "$scene/shots" -d "$form")" "$scene"; done

add_all_actions
first=$scene$(call "$scene" | grep -o '/shots/[0-9a-f]\{1,\}' | sed -n 1p)
expect "a walk too many" "$(status "$first/walks" -d "name=${wide}200&x=0&y=0")" 409
expect "a turn too many" "$(status "$first/turn" -d "from=${wide}100&to=${wide}200")" 409

# A full scene still takes another spelling of a name, and refuses a form that's out of date.
submit "$scene/marks/delete" -d "name=${wide}101" >/dev/null
for name in "$wide' x" "$wide’ x"; do
  submit "$scene/marks" -d "name=$name&x=0&y=0" >/dev/null
done
shot=$scene/shots/$(call "$scene" | grep -o '/shots/[0-9a-f]*' | tail -1 | cut -d/ -f3)
seen="{\"label\":\"${wide}599\",\"camera\":{\"start\":{\"x\":0,\"y\":0}}}"
expect "an old form" "$(status "$shot" -d "label=${wide}600&x=0&y=0&seen=$seen")" 409

# An open page hears about the photo.
curl -sN --noproxy '*' --max-time 120 -b cookies "$scene/changes" >events.txt &
watcher=$!
wait_for changed events.txt
{ printf '\377\330\377'; head -c $((25 * 1024 * 1024 - 3)) /dev/urandom; } >plan.jpg
submit "$scene/photo" -F photo=@plan.jpg >/dev/null
for _ in $(seq 100); do
  if [ "$(grep -c changed events.txt)" = 2 ]; then break; fi
  sleep 0.1
done
expect "events" "$(grep -c changed events.txt)" 2
{ cat plan.jpg; printf x; } >larger.jpg
expect "a byte too many" "$(status "$scene/photo" -F photo=@larger.jpg)" 413

# All of it is really on the disk.
kill -9 $server
wait $server 2>/dev/null || true
start
expect "a tap after the crash" "$(submit "$scene/shots" -d "$form")" "$scene"
expect "flags on the scene's page" "$(call "$scene" | grep -o 'Crosses the axis' | wc -l)" 499
expect "diagrams" "$(call "$scene" | grep -o '<figure>' | wc -l)" 51
expect "flags in the diagrams" "$(call "$scene" | grep -o "class='jump'" | wc -l)" 499
expect "flags on their own page" "$(call "$scene/flags" | grep -o '<h2>Cut ' | wc -l)" 499
expect "lines in the scene's sheet" "$(call "$scene/flags.csv" | wc -l)" 500
expect "lines in the production's sheet" "$(call "$film/flags.csv" | wc -l)" 500
call "$scene/photo" | cmp - plan.jpg

# The last shot has the most walks to look back over. Putting it on the axis clears the cut to it.
expect "its forecast" "$(call "$shot" | grep -c 'would go to (-599000, 0), 1000000 cm away')" 1
expect "a press" "$(submit "$shot/neutral" -d '')" "$scene"
expect "its camera" "$(call "$scene" | grep -c '<td>(-599000, 0) → (599000, 1000000)</td>')" 1
expect "lines in the sheet after it" "$(call "$scene/flags.csv" | wc -l)" 499
stop
