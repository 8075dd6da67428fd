# Notes

## Open questions about the spec
- **Where does a moving camera stand?** The spec gives a shot one position, but lets it move. Here a
  shot has a start and may have an end, and a cut is judged from where the outgoing shot ends to
  where the incoming one starts. So a move across the axis excuses a cut to the new side, but a cut
  straight back to the old side is flagged, and a move after a cut doesn't excuse that cut.
- **Is the axis tied to the characters?** The spec calls it the axis "between them". Here it is the
  endless line through two characters' marks. It's redrawn by choosing two others, or by moving one
  of the two. For an eyeline to a door or a car, give that a mark.
- **Who are "other people on set"?** Here scenes belong to a production. Whoever starts one is its
  supervisor, and adds other accounts to its crew.

## Rules that must always hold
1. A cut is flagged exactly when the camera jumps from one side of the axis to the other. A neutral
   shot between, or a move that carried the camera across on screen, means that it didn't jump.
2. A camera's side is exact. One on the axis is neutral, and one a centimetre off it isn't.
3. The flags that I see or export are for the axis and the shots as they are now.
4. Only I, the supervisor, can change my production, and only my crew and I can see it.
5. An edit that I was told is saved isn't lost, to a crash or to another edit at the same time.
6. A scene page that's open on set catches up with every edit.
