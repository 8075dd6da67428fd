# Notes

## Open questions about the spec
None.

## Rules that must always hold
1. A cut is flagged exactly when the camera jumps from one side of the line to the other, as the line
   stands at that cut. A neutral shot between, or a move that carried the camera across on screen,
   means that it didn't jump.
2. A camera's side is exact. One on the axis is neutral, and one a centimetre off it isn't.
3. The flags that I see or export are for the axis, shots, walks and turns as they are now.
4. Only I, the supervisor, can change my production, and only my crew and I can see it.
5. An edit that I was told is saved isn't lost to a crash, or to another edit, unless I replace it
   on purpose.
6. A scene page that's open on set catches up with every edit.
7. A scene with no row in the sheet has no cut that's flagged or unjudged.
8. A walk or turn never changes the verdict on a cut before its shot.
9. Once the axis is drawn, the line always joins two characters at different places.
10. Once "Put it on the axis" is accepted, the shot starts neutral, and nothing has changed but where that
    one camera starts. That's the spot that the shot's page gave, if the scene hasn't changed since I
    opened it.
11. Two names that differ only in case are one character, Turkish ones included.
12. One form, however often it's sent unchanged, adds at most one thing, and a changed form is never
    taken for a repeat.

## Other rules that a user would notice
These are the ones that neither SPEC.md nor README.md gives.

### People
- A login name can be any free one, and nothing checks one that looks like an email address. A password
  has at least 8 characters, and can't be a common one or the name itself. There's no password reset,
  and an account can't be deleted.
- Whoever starts a production is its supervisor, and that never changes. Deleting a production or a
  scene is for good.
- The supervisor adds the crew by their login names, without asking them. They can see and download
  everything.

### The line and its cuts
- The axis is the endless line through two marks, and moves with them. For an eyeline to a door or a
  car, give that a mark.
- A move across the axis excuses a cut to the new side, but a cut straight back to the old side is
  flagged, and a move after a cut doesn't excuse that cut. A moving shot is neutral at a cut only if
  its camera is on the axis at that cut.
- The line at a cut also judges the start of the outgoing move, for the reason that's given, and gives
  a sheet its sides and axis. But a shot's Side gives its start by the line as it begins, and its end by
  the line as it ends.
- Until the axis is drawn, no cut is judged, and the pages say so. A turn or "Put it on the axis" is
  then refused with 409, though a missing shot still gets 404.

### Edits
- Placing a mark for a name that has one moves it, and it shows the spelling last placed. A space in a
  name is any that Unicode lists as one (Zs).
- A scene that was saved with several marks for one name keeps them, despite rule 11. A spelling picks
  among them by which of i (or I), İ and ı it has, and then by its apostrophes and spaces if that leaves
  several. One that picks none is refused with 409. Once just one is left, every spelling picks that
  one. But a page's Remove button for a mark that has gone gets 404.
- An edit that would break rule 9 gets 409, as does removing one of the opening axis's marks, or a mark
  that a walk or turn names. If a shot is in the way, the refusal names the first such by its label. A
  turn from a character to themselves is refused in that way.
- Shots may share a label. Cut 1 goes from the first shot to the second.
- A shot has at most one walk for each character, and one turn, which take effect together. A walk to where
  the character already stands, or a turn to the line that's already there, is kept like any other.
  Removing a walk or turn that isn't there gets 404.
- Of two points as near, "Put it on the axis" takes the one further in the direction that the line runs.
  It acts on the camera as it's saved at that moment, and not on what the page shows or has typed in it.

### Forms that are late or sent again
- A shot's form is out of date if the shot's label, camera or move differs from when it was opened, as
  it may after "Put it on the axis". No other edit does that, not even one to the order, or to the shot's
  walks or turn. The form then gets 409, with a form for the shot as it now is. But if it asks for just
  what the shot now has, it's accepted, along with any order that it gives.
- The later save wins for a mark, the axis, a walk, a turn, a title or a photo.
- A form that adds something counts as a repeat with no time limit, even if what it added has been
  edited or deleted. For that, an id and a hash of each accepted form are kept for good. It isn't a
  repeat if it was refused before, or if its page has been loaded again, as some browsers do on Back.
- A script may repeat a form under one `idempotency-key`, and the edit is made once. But a repeated
  photo is attached again, in place of any newer one.

### Pages and sheets
- A scene's page has a diagram for the opening, and one for the end of each shot that has a walk or
  turn. Each has the whole camera move of every shot that begins or ends while it applies, and only
  the flagged cuts that its line judged.
- A mark's label is above it, and a camera's is below. But one that would run into another after moving
  in from the edge goes on the other side, if that's clear. In a label's count, "1A ends" is a name too.
- Only a scene's own page updates by itself. It shows a warning while it can't, which on a silent
  network takes up to 80 seconds, or two seconds when its tab is shown again.
- Scenes are listed and exported in the order that they were added. A production's sheet has each
  scene as it was when the download reached it. The row for a scene that isn't judged is in both sheets,
  with its title and ten empty cells.
- In a sheet, a ' goes before text that a spreadsheet would run or turn into a number. But a title,
  label or name that's only digits (0 to 9) and then one E or e, such as 12E, is written bare.

### Limits
- A coordinate is from -1,000,000 to 1,000,000. A title is one line of up to 120 characters, and a
  character's name or a shot's label up to 40.
- A scene has one photo, a JPEG, PNG or WebP of up to 25 MB. It's kept as sent, with any record of
  where it was taken.
- A supervisor has up to 100 productions and 10 GB of photos, and a production 1,000 scenes and 1,000
  crew.
