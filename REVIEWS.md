# Reviews

## 2027-01-07, of commit c650625
One bug, which only affects names with a Turkish ı or İ.

### Bug: a Turkish name typed in capitals gets a second mark, and a crossing is missed
**Input.** In a new scene, with the names in UTF-8:

    post $scene/marks -d 'name=Rick&x=0&y=0'
    post $scene/marks -d 'name=Aslı&x=200&y=0'
    post $scene/axis -d 'from=Rick&to=Aslı'
    post $scene/shots -d 'label=1A&x=50&y=100'
    post $scene/shots -d 'label=1B&x=150&y=200'
    post $scene/marks -d 'name=ASLI&x=200&y=300'

**The right answer.** ASLI is Aslı in capitals, as a screenplay writes it, and README.md says that two
names are one character if they differ only in case. So she moves to (200, 300), the axis goes with
her, and the sheet has the row `Cafe,1,1A,50,100,left,1B,150,200,right,Rick,ASLI`. That's what
happens if she's first placed as Asli.

**What it did.** It accepted the post and added a third mark. The axis stayed on the first, cut 1 read
"OK: same side", and the sheet had no row. Işık and IŞIK, Ali and ALİ, and İpek and ipek get two marks
in the same way. And in a scene that has only Aslı, a walk or an axis for ASLI gets 404.

### For the owner to decide
I saw each of these. None is counted as a bug, since it's documented or could be what you want.
- **"Put it on the axis" often lands on a character.** With Rick at (0, 0) and Ilsa at (317, 140), a
  camera at (158, 70) is 2 mm off the line. The press took it 173 cm, onto Rick, with no warning. For
  about 6 in 10 pairs of marks picked at random to the centimetre, no spot between the two is on the
  line. This is the open question in NOTES.md.
- **A form that's sent twice adds its shot twice,** as a double tap on "Add the shot" may do. If that
  shot's camera moves across the line, the cut between the two copies is flagged in the sheet.
- **"Remove the shot" on an old page removes the shot as it now is,** with a correction and a walk
  that were saved since. It doesn't ask first, and there's no undo.
- **Names that you may take for one get two marks,** so the axis stays behind, as in the bug above.
  Greek capitals drop their accents, so ΝΙΚΟΣ isn't Νίκος. Nor is Ilsa the same as Ilsa followed by an
  invisible U+200E, which pasted text can have.
- **A title such as MAY 5 gets no ' in the sheet,** and nor does a label such as `1 A`. A spreadsheet
  may read those as a date and a time. I had no spreadsheet to try.
- **Already settled by you, and still so:** a repeated upload replaces a newer photo, the crew get a
  photo with any record of where it was taken, and a stranger who signs up can put a production
  with the same title as yours in your crew's lists.

### What I tried
All of this was on the built program, and showed nothing else wrong.
- 12,000 random edits, with walks, turns and presses, on tiny, ordinary and edge-of-grid coordinates.
  After each I compared the status, the table of shots and the sheet with a model of my own.
- About 70 odd labels through the form and the sheet, odd numbers and orders, and 15 pairs of names.
- The pages, sheets, photo and edits as crew, as an outsider and logged out, with another production's
  ids, and a post from another site. A live stream when its reader is taken off the crew.
- Repeats under one key, 16 saves of one form at once, 520 shots from 32 callers, eight large uploads
  at once, and kill -9 during writes.
- Data from before walks and turns, a log and a photo cut short, a linked data folder, and a second
  server on the same data.
- Photos at and over 25 MB, the largest scene, and a production of 999 such scenes. No page or sheet
  that I timed took as much as a second.

There was no browser, so I read src/live.js and the pages' HTML, but didn't see them run or drawn.

## 2027-01-07, a second review, of commit 6211fe9
No new bug. I looked where the review above didn't. Its bug is still there, since the code hasn't changed.

### For the owner to decide
None of these changes a verdict, and I count none as a bug.
- **A script whose login has ended downloads an empty report.** README.md's `curl` for flags.csv then
  gets a redirect to the login page, prints nothing and exits with 0, even with `--fail`. Only the
  missing heading tells that from a sheet with no flags. Twenty newer logins to the account ended
  mine, and the library's default ends one after 30 days. Neither README.md nor NOTES.md says so.
- **README.md leaves out a setting for a trusted network.** With just `HOSTS=continuity.local`, as it
  says, the server refuses to start, because its cookies would go unencrypted. The error names the
  cure, and with `STET_BEHIND_PROXY=none` as well, it works.
- **A file that only begins like a photo replaces a good one.** I sent just the three bytes FF D8 FF.
  They were accepted, and became the scene's photo. An upload that breaks off does keep the old one.
- **Some diagrams will be hard to read.** I worked these out from the SVG, and didn't see them drawn.
  - With Rick at (0, 0) and Ilsa at (200, 0), shoot 12A to 12M (no 12I) from (-150, -60) and
    (350, -60) in turn. Each spot's six slates share a label that's centred 56 pixels from the edge,
    so one slate at each side falls outside the picture.
  - One far mark shrinks all the rest. With a mark for an eyeline 200 m away, Rick and Ilsa are 4
    pixels apart, and the cameras cover the red line of a flagged cut.
- **Two oddities in the sheet.** 12E with a space after it, as a phone's keyboard may add, still gets
  its '. And a ' can go inside a cell: `INT. CAFE,-DAY` is written `INT. CAFE,'-DAY`.
- **Renaming a production doesn't reach its open scene pages,** whose link to it keeps the old title.

### What I tried
All of this was on the built program, and showed nothing else wrong.
- src/live.js on a real clock, with Node's own EventSource and a stand-in for the page, through 200
  quick edits, a stop, kill -9, being taken off the crew and put back, a silent network and a deleted
  scene. It warned of the silence after 76 seconds, and caught up 54 seconds after the network did.
- 65,761 Unicode characters in labels and names, through a shot's form, the sheet, the list of marks and
  the Remove buttons. And 3,510 letters in their other cases and with separate accents. Only ı failed.
- 3,000 cameras' drawn sides against their exact ones. Four differed, all within a pixel of the line.
- 27 odd login names through sign-up, login and the crew, odd passwords, eight sign-ups for one name
  at once, wrong guesses, and old cookies.
- One photo in three scenes, two of which were then deleted. An upload that took 100 seconds, broke
  off, or had its scene edited or deleted meanwhile. A photo replaced while it was being read.
- Writes that fail for lack of room, by a limit on file size. Each got 507, and after kill -9 the scene
  had just the 175 shots that were accepted. A copy of an idle server's data folder opened whole.
- The order of 600 scenes across crashes, one key on two different edits, an https proxy's headers,
  and links followed from another site.
- 50 readers refreshing a scene at every limit, whose page is 4 MB, during edits. None waited a second.

There was still no browser or spreadsheet.
