# Screen Direction Checker

A web service for script supervisors. For each scene you enter the characters' marks on a centimetre
grid, the action axis between two of them, and each shot's camera in shooting order. If the actors
walk or turn to someone else during a shot, you enter that too, and the line goes with them. It draws
the diagrams, and flags every cut that jumps across the line. You can attach a photo of the floor plan,
let your crew watch the scene's page update, and download the flags as CSV for the continuity report.

## Running it

    stet build
    tmp/main

Open http://127.0.0.1:8080, sign up, and start a production. The data is kept in the folder that
`DATA` names, or in data/. `PORT` and `HOST` say where it listens. To reach it by a name, list that
in `HOSTS`. Outside a trusted network, put it behind an https proxy that lets in only your own
people, and set `STET_BEHIND_PROXY=https`.

**Only the production's own people should be able to reach the service.** Anyone who can reach it can
sign up, add anyone to a crew and fill its disk.

Data from an older build opens as it is. But an older build may refuse data that this one has saved, so
take a backup before you upgrade.

Every page is plain HTML with forms, so a script can use it too:

    post() { curl -s -b cookies -c cookies -w '%{redirect_url}\n' "$@"; }
    post 127.0.0.1:8080/join -d 'name=ann&password=a+long+password'
    film=$(post 127.0.0.1:8080/productions -d title=Casablanca)
    scene=$(post $film/scenes -d title=Cafe)
    post $scene/marks -d 'name=Rick&x=0&y=0'
    post $scene/marks -d 'name=Ilsa&x=200&y=0'
    post $scene/axis -d 'from=Rick&to=Ilsa'
    post $scene/shots -d 'label=1A&x=0&y=-150&end_x=100&end_y=150'
    post $scene/shots -d 'label=1B&x=250&y=100'
    post $scene/shots -d 'label=1C&x=250&y=-100'
    curl -sS --fail -b cookies $film/flags.csv

1A's move carries the camera across the axis, so only the second cut is flagged:

    Scene,Cut,From shot,From x (cm),From y (cm),From side,To shot,To x (cm),To y (cm),To side,Axis from,Axis to
    "Cafe","2","1B","250","100","left","1C","250","-100","right","Rick","Ilsa"

A scene that has two or more shots and no axis gets one row, whose Cut is `not judged: no axis`.

A login ends when you log out, or after 30 days. An account keeps 20 at once, so one more ends the one
that was used least recently. A sheet then gets 401, and with `--fail` that last command exits with an
error. To log in again, post the same name and password to `/login`.

A double tap on the button that adds a production, a scene or a shot adds just one. Its form has a
hidden `form_id` for that. A script that leaves it out, as this one does, adds one with every post.

## Walks and turns
The marks and the axis say how a scene opens. A walk takes a character to a new point, and a turn makes
the axis run between two named characters. They take effect as their shot ends, and each cut is judged
against the line as it then stands.

Enter them on a shot's page, which its Edit link leads to. A script posts below that page's address:

    post $shot/walks -d 'name=Ilsa&x=0&y=300'
    post $shot/walks/delete -d name=Ilsa
    post $shot/turn -d 'from=Ilsa&to=Rick'
    post $shot/turn/delete -d ''

## Putting a camera on the axis
For a neutral shot, enter its camera roughly, and press "Put it on the axis" on the shot's page, or:

    post $shot/neutral -d ''

The camera then starts at the nearest whole-centimetre point that's exactly on the line, as that stands
when the shot begins. A camera move keeps its end. It's one edit, so the camera doesn't follow if the
line changes later.

On a slanted line those points can be far apart, or on a character, and there's no undo. So beside the
button, the page gives the spot where the saved camera would go, how far that is, and anyone who stands
there as the shot begins. Or it says that the camera is already on the line, or that there's no axis.
That page doesn't update by itself, so open it again if the scene has changed.

## Characters' names
For a mark, the axis, a walk or a turn, two names are one character if they differ only in:
- case, or whether an accent was typed as part of its letter
- which of I, i, İ and ı they have
- the spaces around them, or the run of spaces between two words, no-break ones included
- which of ' and ‘ and ’ they have

No other guess is made. MaryAnn and Mary-Ann aren't Mary Ann, Zoe isn't Zoë, and Oʼ (U+02BC) isn't O'.
Each of those gets a mark of its own, and the axis stays where it was.

A name doesn't say what language it's in, so those four are one letter in every name. ASLI is Aslı, but
so is Asli, and two characters called Sıla and Sila need something more to tell them apart. Other
accents still count, so Isik isn't Işık.

## Labels in a diagram
The names or slates at one spot share a label, which moves in from the edge as far as it has to. It has
room for 79 letters. A longer one shows as many whole names as fit, and ends with a count of the rest,
such as "and 47 more". The tables below the diagram have them all.

That takes every letter to be 8 pixels wide, in a picture that's 640 across. Fonts differ, so a label in
wider letters, such as capitals or Chinese, can still lose its end at the edge. Labels of spots that are
close together can overlap.

## What's proved
Flags:
- A camera's side is the sign of the exact cross product, and it's neutral just when that is zero.
- A scene's list of flags has exactly the cuts where the outgoing camera ends on one side of the
  line and the incoming one starts on the other, each once and in order. Each other cut is given the
  right reason.
- The flagged cuts are exactly those at which the line's two characters would swap sides on screen,
  whichever of them the line runs from.
- The line at a cut joins the characters of the latest turn before it, or else those of the opening
  axis. Each stands where their latest walk before the cut took them, or else on their mark. So in a
  scene with no walks or turns, it's always the opening axis.
- Setting or removing a walk or turn changes no verdict on a cut before its shot.
- A scene gives the sheets as many rows as it has flags, or one if it has cuts and no axis. So a scene
  that gives no row has no cut that's flagged or unjudged.

Showing these results is only tested. That means a shot's Side, the cuts on a page or in a picture,
what's in a row's cells, which cells get a ', and that every scene's rows reach the sheet.

Edits:
- Once the axis is drawn, the line joins two characters at different places, as the scene opens and as
  each shot ends.
- An accepted edit does what was asked. The mark is placed or gone, the axis runs from the first
  character named to the second, the walk or turn is set or gone, or the shot is at its place in the
  order, with its walks and turn, or gone. The other marks, walks and turns stay as entered, and the
  other shots keep their labels, their cameras and their order.
- Once "Put it on the axis" is accepted, the shot starts exactly on the line as it begins, and no point
  of the grid on that line is nearer to where it started before. So one that was on it stays put.
  Nothing else in the diagram changes. Which of two equally near points it takes is only tested.
- That's the spot that's worked out for the shot's page, if the scene hasn't changed, and the distance to
  it is right to the nearest centimetre. Showing those, and who stands there, is only tested.
- A refused edit changes nothing. An edit is refused just when it:
  - names a mark, shot, walk or turn that isn't there, or has a name that could mean several marks
  - asks for a place outside the order, or leaves a scene over its limits
  - turns the axis, or puts a camera on it, before it's drawn
  - removes a mark that a walk or turn names
  - would leave the line without two characters at different places
  - would change a shot's label, camera or move, from a form that's out of date
- Placing a mark adds no second one for a name that counts as the same. Which names count as the same
  is only tested, and the proof doesn't show that they're the ones under "Characters' names".
- Saving a shot's form never overwrites a label, camera or move that the form didn't show. There's no
  such check on removing a shot, or on a script that leaves out the form's hidden field, `seen`.
- The supervisor's edit is made to the diagram as it's stored, and its result is what's stored next.
  The scene keeps its title and photo, and no other scene changes.
- The check for a repeated form saves a receipt along with what's added, and changes nothing if that
  receipt is there already. No route changes or removes a receipt.

These proofs start once a form has been read, and stop before the disk. The rest is only tested:
- that each form and route asks for the right edit, and which reason and shot a refusal gives
- that each form which adds something makes that check, finds its receipt just when it's sent with the
  same values, and then leads where it first did
- that a Remove button is refused once its own mark has gone
- that the limits are 200 marks, 500 shots, and 50 walks and turns
- changes to titles and photos

Who may do what:
- No route lets anyone but the supervisor change a production, its scenes or its crew, except that a
  crew member may leave. A deleted production leaves no scene or crew behind. Every edit to a scene
  raises the number that its open pages watch for changes. These are checked at every save too.
- Apart from those checks, a production's title, crew names and scenes are read only for its supervisor
  or its crew. The proof doesn't follow where they go once they've been read.
- The productions that are found for someone's list are just those that they supervise or are crew on.
  Showing that list is only tested.
- An outsider who is logged in, and asks for any of a production's pages, sheets, photos or live
  updates, gets the same 404 as if it didn't exist. No page, sheet or photo of a scene depends on
  another production.

These trust the library's login and store, and say nothing of how long a reply takes. The last covers
the routes that src/privacy.stet lists, and only until a download or a live update starts. It trusts
each route to say who is really asking, and to send the refusal.

## What's only tested
- That each form and link does what its label says, and that the tables, pictures and sheets show
  the scene and its flags. Random edits are entered through the forms and compared with a plain
  model, and each picture is read back against its own grid and its legend.
- That each label lies inside its picture, next to its spot, and shows or counts every name there.
- That a shot's form says how it saw the shot, and that its refusal shows the shot as it now is. Old
  forms are saved among random edits, scripts and crashes, and several at once.
- That a second tap on a form of a production, scene or shot does no more than the first, and that a
  form which adds one does so once, among other taps, crashes and disk faults.
- That a saved edit or photo survives crashes, disk faults and other edits at the same time.
- That an outsider learns nothing from any other reply, such as their own production's page or a
  refused form, and that every route under a production gives them the same 404.
- That a login ends when this page says, and that every sheet then gets 401. test/readme.sh runs the
  script under "Running it", and checks that its last command fails when it's refused.
- That an open page catches up: the server tells it of each edit, and it loads src/live.js.
  test/live.sh runs that script against the built server, through late replies, a restart, a hidden
  tab and a silent network. It needs Node, and is skipped where there's none.
- The largest scene, photo and production, on the built program, and that a production's sheet breaks
  off if access is lost during the download.

The limits on productions, scenes and crew are checked at run time, and tested. The quota on photos
is left to the library, and tested with a smaller one than 10 GB. No test runs a real browser: live.js
runs in a small stand-in for one, and of src/style.css only the diagram's colours are checked.

## Where things are
src/axis.stet and src/diagram.stet have the rules of screen direction, and src/blocking.stet says where
walks and turns leave the line. src/state.stet has the stored data, src/access.stet says who may see
it, and src/privacy.stet has the proofs about outsiders. The other modules have the routes and pages.
