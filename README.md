# Screen Direction Checker

This is a web service for script supervisors, who keep screen direction consistent so that two
characters who face each other in one shot still do after the cut.

For each scene, you enter the characters' marks, the action axis between two of them, and each shot's
camera in shooting order. The service draws the scene from above, and flags every cut that jumps across
the line. A neutral shot on the line clears that flag, and so does a camera move that crosses it on
screen. You can attach a photo of the floor plan, let your crew watch the scene's page update, and
download the flags as a CSV sheet for the continuity report.

## Running it

    stet build
    tmp/main

Open http://127.0.0.1:8080, sign up, and start a production. Set `PORT` to use another port.

The data is kept in data/, or in the folder that `DATA` names. Data from an older build opens as it is.
But an older build may refuse data that this one has saved, so take a backup before you upgrade.

At first, only this machine can reach the service. To share it over plain http on a network that you
trust, give the address to listen on, and the name that people will reach it by:

    HOST=0.0.0.0 HOSTS=continuity.local STET_BEHIND_PROXY=none tmp/main

Without that last setting it won't start, because logins would travel unencrypted. On any other network,
put it behind an https proxy that lets in only your own people, list the proxy's name in `HOSTS`, and
set `STET_BEHIND_PROXY=https`.

**Only the production's own people should be able to reach the service.** Anyone who can reach it can
sign up, add anyone to a crew and fill its disk.

## Checking a scene
You can do all of this in a browser. Every page is plain HTML with forms, so a script can use it too.
While the server runs, paste the examples below into one shell, in order.

### Enter the scene and download its flags
Positions are in whole centimetres, with x running to the right and y up the page. Left and right are as
seen from the axis's first character, facing its second.

    post() { curl -s -b cookies -c cookies -w '%{redirect_url}\n' "$@"; }
    post 127.0.0.1:8080/join -d 'name=ann&password=a+long+password'
    film=$(post 127.0.0.1:8080/productions -d title=Casablanca)
    scene=$(post $film/scenes -d title=Cafe)
    post $scene/marks -d 'name=Rick&x=0&y=0'
    post $scene/marks -d 'name=Ilsa&x=200&y=0'
    post $scene/axis -d 'from=Rick&to=Ilsa'
    post $scene/shots -d 'label=1A&x=0&y=-150&end_x=100&end_y=150'
    post $scene/shots -d 'label=1B&x=250&y=100'
    post $scene/shots -d 'label=1C&x=250&y=-100'
    curl -sS --fail -b cookies $film/flags.csv

Each post prints the page that it leads to. 1A's move carries the camera across the axis, so the sheet
has only the second cut:

    Scene,Cut,From shot,From x (cm),From y (cm),From side,To shot,To x (cm),To y (cm),To side,Axis from,Axis to
    "Cafe","2","1B","250","100","left","1C","250","-100","right","Rick","Ilsa"

A scene that has two or more shots and no axis gets one row, whose Cut is `not judged: no axis`.

### Follow the actors as they walk and turn
The marks and the axis say how a scene opens. A walk takes a character to a new point, and a turn makes
the axis run between two named characters. They take effect as their shot ends, and each cut is judged
against the line as it then stands.

You enter them on a shot's page, which its Edit link leads to. This takes the second of those links,
which is 1B's, and has Ilsa walk during that shot. The line goes with her, so the flag clears:

    shot=$scene$(curl -s -b cookies $scene | grep -o '/shots/[0-9a-f]*' | sed -n 2p)
    post $shot/walks -d 'name=Ilsa&x=0&y=300'

This removes the walk, which brings the flag back. It then sets a turn, and removes that too:

    post $shot/walks/delete -d name=Ilsa
    post $shot/turn -d 'from=Ilsa&to=Rick'
    post $shot/turn/delete -d ''

### Make a shot neutral
Enter the camera roughly, and press "Put it on the axis" on the shot's page. This does so for 1B, which
takes its camera to (250, 0) and clears the flag:

    post $shot/neutral -d ''

The camera then starts at the nearest whole-centimetre point that's exactly on the line, as that stands
when the shot begins. A camera move keeps its end. The camera doesn't follow if the line changes later.

On a slanted line those points can be far apart, or on a character, and there's no undo. So beside the
button, the page gives the spot where the saved camera would go, how far that is, and anyone who stands
there as the shot begins. Or it says that the camera is already on the line, or that there's no axis.
That page doesn't update by itself, so open it again if the scene has changed.

## Good to know
### Logins
A login ends when you log out, or after 30 days. An account keeps 20 at once, so one more ends the one
that was used least recently. A page or a photo then leads to the login page. Any sheet, whether or not
it exists, gets 401 and a link to log in, so `curl --fail` exits with an error. To log a script in again,
post the same name and password to `/login`.

### Double taps
A double tap on the button that adds a production, a scene or a shot adds just one, and both taps lead
to the same page. The form has a hidden `form_id` for that. A script that leaves it out, as the examples
do, adds one with every post.

### Characters' names
For a mark, the axis, a walk or a turn, two names are one character if they differ only in:
- case, or whether an accent was typed as part of its letter
- which of I, i, İ and ı they have
- the spaces around them, or the run of spaces between two words, no-break ones included
- which of ' and ‘ and ’ they have

No other guess is made. MaryAnn and Mary-Ann aren't Mary Ann, Zoe isn't Zoë, and Oʼ (U+02BC) isn't O'.
Each of those gets a mark of its own, and the axis stays where it was.

A name doesn't say what language it's in, so those four are one letter in every name. ASLI is Aslı, but
so is Asli, and two characters called Sıla and Sila need something more to tell them apart. Other
accents still count, so Isik isn't Işık.

### Labels in a diagram
The names or slates at one spot share a label, which moves in from the edge as far as it has to. It has
room for 79 letters. A longer one shows as many whole names as fit, and ends with a count of the rest,
such as "and 47 more". The tables below the diagram have them all.

That takes every letter to be 8 pixels wide, in a picture that's 640 across. Fonts differ, so a label in
wider letters, such as capitals or Chinese, can still lose its end at the edge. Labels of spots that are
close together can overlap.

## What's proved
`stet prove` checks these for every input.

### Flags
- A camera's side is the sign of the exact cross product, and it's neutral just when that is zero.
- A scene's list of flags has exactly the cuts where the outgoing camera ends on one side of the
  line and the incoming one starts on the other, each once and in order. Each other cut is given the
  right reason.
- The flagged cuts are exactly those at which the line's two characters would swap sides on screen,
  whichever of them the line runs from.
- The line at a cut joins the characters of the latest turn before it, or else those of the opening
  axis. Each stands where their latest walk before the cut took them, or else on their mark. So in a
  scene with no walks or turns, it's always the opening axis.
- Setting or removing a walk or turn changes no verdict on a cut before its shot.
- A scene gives the sheets as many rows as it has flags, or one if it has cuts and no axis. So a scene
  that gives no row has no cut that's flagged or unjudged.

### Edits
These proofs start once a form has been read, and stop before the disk.
- Once the axis is drawn, the line joins two characters at different places, as the scene opens and as
  each shot ends.
- An accepted edit does what was asked. The mark is placed or gone, the axis runs from the first
  character named to the second, the walk or turn is set or gone, or the shot is at its place in the
  order, with its walks and turn, or gone. The other marks, walks and turns stay as entered, and the
  other shots keep their labels, their cameras and their order.
- Once "Put it on the axis" is accepted, the shot starts exactly on the line as it begins, and no point
  of the grid on that line is nearer to where it started before. So one that was on it stays put.
  Nothing else in the diagram changes.
- That's the spot that's worked out for the shot's page, if the scene hasn't changed, and the distance to
  it is right to the nearest centimetre.
- A refused edit changes nothing. An edit is refused just when it:
  - names a mark, shot, walk or turn that isn't there, or has a name that could mean several marks
  - asks for a place outside the order, or leaves a scene over its limits
  - turns the axis, or puts a camera on it, before it's drawn
  - removes a mark that a walk or turn names
  - would leave the line without two characters at different places
  - would change a shot's label, camera or move, from a form that's out of date
- Placing a mark adds no second one for a name that the program counts as the same.
- Saving a shot's form never overwrites a label, camera or move that the form didn't show. There's no
  such check on removing a shot, or on a script that leaves out the form's hidden field, `seen`.
- The supervisor's edit is made to the diagram as it's stored, and its result is what's stored next.
  The scene keeps its title and photo, and no other scene changes.
- The check for a repeated form saves a receipt along with what's added, and changes nothing if that
  receipt is there already. No route changes or removes a receipt.

### Who may do what
These proofs trust the library's login and store, and say nothing of how long a reply takes.
- No route lets anyone but the supervisor change a production, its scenes or its crew, except that a
  crew member may leave. A deleted production leaves no scene or crew behind. Every edit to a scene
  raises the number that its open pages watch for changes. These are checked at every save too.
- Apart from those checks, a production's title, crew names and scenes are read only for its supervisor
  or its crew. The proof doesn't follow where they go once they've been read.
- The productions that are found for someone's list are just those that they supervise or are crew on.
- An outsider who is logged in, and asks for any of a production's pages, sheets, photos or live
  updates, gets the same 404 as if it didn't exist. No page, sheet or photo of a scene depends on
  another production. This covers the routes that src/privacy.stet lists, and only until a download or
  a live update starts. It trusts each route to say who is really asking, and to send the refusal.

## What's only tested
`stet test --scripts` checks these on examples and on random input.

### What's shown
- The tables, pictures and sheets show the scene and its flags. That includes a shot's Side, what's in a
  row's cells, which cells get a ', and that every scene's rows reach the sheet. Random edits are entered
  through the forms and compared with a plain model, and each picture is read back against its own grid
  and its legend.
- Each label lies inside its picture, next to its spot, and shows or counts every name there.
- A shot's page shows where "Put it on the axis" would go, how far that is, and who stands there.
- The list of someone's productions shows the ones that were found for them.
- An open page catches up, because the server tells it of each edit and it loads src/live.js. A script
  runs that file against the built server, through late replies, a restart, a hidden tab and a silent
  network. It needs Node, and is skipped where there's none.

No test runs a real browser. live.js runs in a small stand-in for one, and of src/style.css only the
diagram's colours, its dashed axis and its labels' size and alignment are checked.

### Forms and edits
- Each form and link does what its label says, including those for titles and photos. Each route asks
  for the right edit, and each refusal gives the right reason and shot.
- The names that count as one character are the ones under "Characters' names".
- Of two equally near points, "Put it on the axis" takes the one that NOTES.md gives.
- A Remove button is refused once its own mark has gone.
- A shot's form says how it saw the shot, and its refusal shows the shot as it now is. Old forms are
  saved among random edits, scripts and crashes, and several at once.
- Each form that adds something makes the check for a repeat, finds its receipt just when it's sent with
  the same values, and then leads where it first did. So it adds once, among other taps, crashes and disk
  faults. A second tap on any form of a production, scene or shot does no more than the first.
- A saved edit or photo survives crashes, disk faults and other edits at the same time.

### Access and limits
- An outsider learns nothing from any other reply, such as their own production's page or a refused
  form, and every route under a production gives them the same 404.
- A login ends when this page says, and every sheet then gets 401.
- A scene's limits are 200 marks, 500 shots, and 50 walks and turns. The limits on productions, scenes and
  crew are checked at run time. The quota on photos is left to the library, and is tested with a smaller
  one than 10 GB.
- The built program takes the largest scene, photo and production. A production's sheet breaks off if
  access is lost during the download.
- The examples under "Checking a scene" do what this page says, and the download fails when it's refused.
  The settings for a trusted network are tried too, but only from this machine.

## Where things are
NOTES.md has the rules that must always hold, and the finer ones that this page leaves out. AGENTS.md
says how to work on the code. These files are in src/:

| Files | What they hold |
|-|-|
| diagram/cuts.stet | The central rule, which says which cuts are flagged. Start here. |
| axis.stet, axis_lemmas.stet | A camera's side, the verdict on one cut, and the nearest point on a line. |
| diagram.stet, blocking.stet | A scene's stored diagram, and where walks and turns leave its line. |
| The rest of diagram/ | The edits to a diagram, and the reasons to refuse one. |
| names.stet | Which mark a typed name means. |
| state.stet, access.stet, privacy.stet | The stored data and its rules, who may see it, and the proofs about outsiders. |
| scene_edits.stet, refusals.stet, repeats.stet | How an edit is saved, the words of a refusal, and the check for a double tap. |
| drawing.stet, labels.stet, canvas.stet | The pictures. |
| addresses.stet, forms.stet, layout.stet, maps.stet, words.stet | Small things that several modules share. |

main.stet starts the server, and the other modules have its routes and pages. The .tests files are beside
the code. The scripts in test/ run the built program, and test/readme.sh runs this page's examples.
