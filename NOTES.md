# Notes

## Open questions about the spec
None.

## Rules that must always hold
1. A cut is flagged exactly when the camera jumps from one side of the line to the other, as the line
   stands at that cut. A neutral shot between, or a move that carried the camera across on screen,
   means that it didn't jump.
2. A camera's side is exact. One on the axis is neutral, and one a centimetre off it isn't.
3. The flags that I see or export are for the axis, shots, walks and turns as they are now.
4. Only I, the supervisor, can change my production, and only my crew and I can see it.
5. An edit that I was told is saved isn't lost to a crash, or to another edit, unless I replace it
   on purpose.
6. A scene page that's open on set catches up with every edit.
7. A scene with no row in the sheet has no cut that's flagged or unjudged.
8. A walk or turn never changes the verdict on a cut before its shot.
9. Once the axis is drawn, the line always joins two characters at different places.
10. A scene with no walks or turns, whenever it was saved, has the verdicts and the sheet that it had
    before those were added, except that text such as 12E has lost its '.
11. Once "Put it on the axis" is accepted, the shot starts neutral.
12. That press changes nothing but where that one camera starts.
13. Two names that differ only in case are one character, Turkish ones included.
14. One form, however often it's sent unchanged, adds at most one thing, and a changed form is never
    taken for a repeat.
15. If the scene hasn't changed since I opened the shot's page, "Put it on the axis" takes the camera to
    the spot that the page gave.

## Other rules that a user would notice
- Anyone may sign up with any free name, and nothing checks one that looks like an email address.
  A password has at least 8 characters, and can't be a common one or the name itself.
  There's no password reset, and an account can't be deleted.
- The crew are accounts that the supervisor adds, by their login names and without asking them. They
  can see and download everything, and may leave. To anyone else, a production is not found.
- Someone who isn't logged in gets 401 for a sheet, whether or not it exists, with a link to log in.
  A page or a photo leads them to the login page.
- Whoever starts a production is its supervisor, and that never changes. Deleting a production or a
  scene is for good.
- x runs to the right and y up the page, in whole centimetres from -1,000,000 to 1,000,000. Left and
  right are as seen from the axis's first character, facing its second.
- A cut is judged from where the outgoing camera ends to where the incoming one starts. So a move
  across the axis excuses a cut to the new side, but a cut straight back to the old side is flagged,
  and a move after a cut doesn't excuse that cut.
- A moving shot counts as neutral at a cut only if its camera is on the axis at that cut.
- The axis is the endless line through two marks, and moves with them. For an eyeline to a door or a
  car, give that a mark.
- A scene's marks and axis say how it opens. Changing them leaves its walks and turns as entered.
- Until the axis is drawn, a turn is refused with 409, no cut is judged, and the pages say so. If the
  scene has two or more shots, it has one row in its own sheet and at its place in the production's:
  its title, `not judged: no axis` under Cut, and ten empty cells.
- A shot has at most one walk for each character, and one turn. They take effect together as it ends,
  and last until a later shot changes them. They stay with it when it's saved, reordered or removed.
- Both cameras of a cut are judged against the one line at that cut, and so is the start of the
  outgoing move, for the reason that's given. A sheet's sides and axis are those at the cut too.
- A shot's Side gives its start by the line as it begins, and its end by the line as it ends.
- "Put it on the axis" moves a camera's start to the nearest point of the grid that's exactly on the
  line as its shot begins. Of two as near, it takes the one further in the direction that the line runs.
- It acts on the camera as it's saved at that moment, and not on what the page shows or has typed in it.
  If the camera moves, that puts the shot's open forms out of date. It doesn't follow the line later.
- Until the axis is drawn, that press is refused with 409. A missing shot gets 404, axis or not.
- The opening axis's two marks can't be removed, or put on the same spot. Nor can a mark that a walk
  or turn names be removed, and that 409 names the first such shot.
- Any edit that would leave the line's two characters on one spot as a shot ends is refused with 409,
  naming the first such shot by its label. So is a turn from a character to themselves.
- A walk to where the character already stands, or a turn to the line that's already there, is kept
  like any other. Removing a walk or turn that isn't there gets 404.
- A scene's page has a diagram for the opening, and one for the end of each shot that has a walk or
  turn. Each has the whole camera move of every shot that begins or ends while it applies, and only
  the flagged cuts that its line judged.
- A mark's label is above it, and a camera's is below. But one that would run into another after moving
  in from the edge goes on the other side, if that's clear. In a label's count, "1A ends" is a name too.
- Placing a mark for a name that has one moves it, and it shows the spelling last placed. README.md
  says which spellings are one name. A space there is any that Unicode lists as one (Zs).
- A scene that was saved with several marks for one name keeps them, despite rule 13. A spelling picks
  among them by which of i (or I), İ and ı it has, and then by its apostrophes and spaces if that leaves
  several. One that picks none is refused with 409. Once just one is left, every spelling picks that
  one. But a page's Remove button for a mark that has gone gets 404.
- Shots may share a label. Cut 1 goes from the first shot to the second.
- A shot's form is refused with 409, and changes nothing, if the shot's label, camera or move differs
  from when the form was opened. The reply says so, and has a form for the shot as it now is.
- But a form that asks for the label, camera and move that the shot now has is accepted, along with
  any order that it gives. No other edit puts a form out of date, not even one to the order,
  or to the shot's walks or turn.
- The later save wins for a mark, the axis, a walk, a turn, a title or a photo, for removing a shot,
  and for a script that sends a shot without the form's hidden field, `seen`.
- A form for a new production, scene or shot that's sent again with the same values adds nothing, and
  leads where it first did. That has no time limit, and holds even if what it added has been edited or
  deleted. For that, an id and a hash of each accepted form are kept for good. A form that was
  refused can be sent again.
- That form adds a new one if any value differs, if its page has been loaded again (as some browsers do
  on Back), or if a script leaves out its hidden field, `form_id`.
- A script may repeat a form under one `idempotency-key`, and the edit is made once. But a repeated
  photo is attached again, in place of any newer one.
- Scenes are listed and exported in the order that they were added. A production's sheet has each
  scene as it was when the download reached it.
- Only a scene's own page updates by itself. It shows a warning while it can't, which on a silent
  network takes up to 80 seconds, or two seconds when its tab is shown again.
- A scene has one photo, a JPEG, PNG or WebP of up to 25 MB. It's kept as sent, with any record of
  where it was taken.
- In a sheet, a ' goes before text that a spreadsheet would run or turn into a number. But a title,
  label or name that's only digits (0 to 9) and then one E or e, such as 12E, is written bare.
- A title is one line of up to 120 characters, and a character's name or a shot's label up to 40.
- A supervisor has up to 100 productions and 10 GB of photos, a production 1,000 scenes and 1,000
  crew, and a scene 200 marks, 500 shots, and 50 walks and turns in all.
