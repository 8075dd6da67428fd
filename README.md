# Screen Direction Checker

A web service for script supervisors. For each scene you enter the characters' marks on a centimetre
grid, the action axis between two of them, and each shot's camera in shooting order. It draws the
diagram, and flags every cut that jumps across the axis. You can attach a photo of the floor plan,
let your crew watch the scene's page update, and download the flags as CSV for the continuity report.

## Running it

    stet build
    tmp/main

Open http://127.0.0.1:8080, sign up, and start a production. The data is kept in the folder that
`DATA` names, or in data/. `PORT` and `HOST` say where it listens. To reach it by a name, list that
in `HOSTS`. Outside a trusted network, put it behind an https proxy and set `STET_BEHIND_PROXY=https`.

Every page is plain HTML with forms, so a script can use it too:

    post() { curl -s -b cookies -c cookies -w '%{redirect_url}\n' "$@"; }
    post 127.0.0.1:8080/join -d 'name=ann&password=a+long+password'
    film=$(post 127.0.0.1:8080/productions -d title=Casablanca)
    scene=$(post $film/scenes -d title=Cafe)
    post $scene/marks -d 'name=Rick&x=0&y=0'
    post $scene/marks -d 'name=Ilsa&x=200&y=0'
    post $scene/axis -d 'from=Rick&to=Ilsa'
    post $scene/shots -d 'label=1A&x=0&y=-150&end_x=100&end_y=150'
    post $scene/shots -d 'label=1B&x=250&y=100'
    post $scene/shots -d 'label=1C&x=250&y=-100'
    curl -s -b cookies $film/flags.csv

1A's move carries the camera across the axis, so only the second cut is flagged:

    Scene,Cut,From shot,From x (cm),From y (cm),From side,To shot,To x (cm),To y (cm),To side,Axis from,Axis to
    "Cafe","2","1B","250","100","left","1C","250","-100","right","Rick","Ilsa"

## What's proved
- A camera's side is the sign of the exact cross product, and it's neutral just when that is zero.
- A scene's list of flags has exactly the cuts where the outgoing camera ends on one side of the
  axis and the incoming one starts on the other, each once and in order. The axis is the one through
  its two marks as they stand now.
- Those are exactly the cuts at which the two characters would swap sides on screen, whichever of
  them the axis was drawn from.
- Once drawn, the axis always runs through two marks at different places.
- No route lets anyone but the supervisor change a production, its scenes or its crew, except that a
  crew member may leave. Every edit to a scene raises the number that open pages watch. These are
  checked at every save too.
- A production's title, crew names and scenes are only opened for its supervisor or its crew, and by
  those checks. That trusts the library's login and store, and doesn't follow a row once it's open.

## What's only tested
- That a form makes the edit that was asked for, and that the pages, drawings and sheets show the
  flags that were found. Random edits are compared with a plain model.
- That a saved edit or photo survives crashes, disk faults and other edits at the same time.
- That no reply shows a production to an outsider, and that the server tells open pages of each edit.
- The largest scene and photo, on the built program.

Quotas are checked at run time. No test runs a browser, so src/style.css and src/live.js, the script
that refreshes an open page, are untested.

## Where things are
src/axis.stet and src/diagram.stet have the rules of screen direction. src/state.stet has the stored
data, and src/access.stet says who may see it. The other modules have the routes and pages.
