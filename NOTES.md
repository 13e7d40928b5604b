# Notes

## Open questions
None.

## Rules that must always hold
1. Converting a system's settings back gives the place and tilt that were surveyed, within rounding.
   For a calibrated sensor it gives the calibrated tilt, which is the same from every system.
2. If two routes to a point disagree beyond tolerance, I'm told, and no settings are written. That
   includes any one check of a pivot, or of a point that a pivot is measured from, that would move a
   point beyond tolerance in any position.
3. Routes are never averaged: a second route changes no number in any setting.
4. Lowering a mount changes the entries to or from its sensors, and every other entry stays
   identical.
5. Every system gets settings for every mount position, and none is left over from an older survey.
6. Writing settings never destroys a file of mine, even one that I save meanwhile, nor any hidden file,
   not even `.DS_Store`.
7. Hidden files change no byte of the settings and drawings. One that appears, changes or goes away
   between two runs doesn't stop the second, unless it can't be copied, since rule 6 comes first.
8. Where I've said how a mount stood while I measured a point, or measured it directly from a pivot,
   the program never guesses what that point rides on.
9. In the system and position where it was found, a calibration changes its entry's angles by just
   its corrections, within rounding. Only entries to its sensor or in that sensor's own axes change. No
   point moves, and no verdict on routes changes.
10. Commenting out a statement's first line, at the margin, never gives its other lines to another
    statement.

## Other rules

### Surveys
- A name has ASCII letters, digits, - and _, and can't start with -. Two of a kind can't differ only
  by capitals.
- A comment above a survey's first statement ends nothing, so that statement may be indented.
- No length is over 10 km, nor is a point at rest further than that from the reference on any axis.
  No angle is over a full turn. `write` refuses over 10,000 combinations of mount positions.
- A mount needs two positions or more, and something on it. Each position after the first has to
  move it. It swings first, and then travels.
- No mount rides on another, and nor does its pivot. Such a pair can be described as one mount, with a
  position for each combination, if everything on it moves together.
- `on` is needed even if `with` names a first position, or if the pivot is the reference or its mount
  only slides. Any `on` will do, so `with` can be a note of how things stood. The refusal offers the
  hull, and each mount that the statement names, starts on or starts at the pivot of.

### Routes
- A route starts at the reference, and follows measurements and checks only in the direction that they
  were taken, so a check's direction can change the verdict. It may end with a loop back to a point
  that it has passed. Any two routes to a point are compared, so checks that each pass can still
  disagree with each other, or add up.
- The tolerance is a straight-line distance, and the size of the one turn between two tilts. A
  difference that equals it passes.
- Routes are only too many to compare if a point has over 64 of them, and over a thousand in a survey
  of up to 50 measurements. It also takes checks of tilt, legs measured with a mount swung, checks that
  run both ways among more than 12 points, or routes within a hair of the tolerance.
- Where routes disagree, each measurement ends at most one reported pair, which may not be the widest.
  Reporting those of a 1,000-leg traverse may take about 30 s.
- A check that was taken with a mount swung ends where the surveyed pivot puts it. A check that's
  followed through the swings gets a report of its own, unless it already fails at its point. That
  gives the point and position with the widest gap, the gap, and the lines of the check and of its
  point. If the check is of the reference, every point moves with it. Once a chain of pivots has put a
  point 10,000 km out, the gap that's reported may not be the widest.

### Settings
- An entry with both ends on one sliding mount doesn't change. On a mount that swings, it changes only
  if it's in the ship's axes. A movement that's smaller than a system's last digit may not show.
- Lengths round to the nearest last digit, with ties away from zero. No angle is written as -180°
  or 360°, and a half turn is positive in radians too. Where the middle turn is exactly a right
  angle, the last turn is written as 0.
- `back` converts by the conventions and mount positions at the top of the settings file. If that has
  a `# system` line, the survey needs a system of that name with the same conventions and entries,
  in any order. Without one, only the file's own rows are judged. The ship's name and the
  `# calibrated` lines aren't compared, so an older file passes if its numbers still do.
- `back` passes a row if each of its numbers is within half a digit of the survey's. Other angles
  pass only if the tilt as a whole is within half a digit, as it can be near a right angle. It says
  `but calibrated to` only of a sensor with a calibration that applies.

### Calibrations
- A calibration is read in the axes as they were calibrated on its date. A later calibration of those
  axes changes the entry, and leaves the sensor's tilt alone.
- Without `--as-of`, every calibration applies, even one that's dated in the future. One that
  `--as-of` leaves out is still worked out on top of the earlier ones, to find its mistakes, and still
  makes an origin or entry from its sensor say whose axes it's in.
- A calibration needs `with` for a mount only if one of its positions has a swing. A pivot alone isn't
  enough. Any other `with` is allowed, and changes nothing.
- A middle turn of exactly 89° passes. It's counted from -180° to 180°, so a compass yaw of 359° is -1°.
- An entry that a system lists twice counts as two, so it can't be calibrated in that system.

### The output folder
- Its parent has to exist, and it can't be a link or `.`. Its own name can't be over 238 bytes, since
  the folder beside it is named after it.
- A second `write` to the folder at the same time fails as busy. If the first is another user's,
  running or killed, the message names the folder that it made beside the output, to be moved aside.
- A refused `write` leaves the earlier folder as it was, with its older settings. One that only fails
  to print its last line, or to move a late file out of the old folder, exits with 3 too, but has
  written the new ones. A `write` that's refused for a very late file shows its settings for a moment.
- Any edit to checksums.txt stops `write`. An earlier version's list, with no seal, is trusted if all
  its lines are checksums.
- A hidden file's copy keeps its bytes, and stays private or executable, but loses its date, its owner
  and other attributes, such as Windows' mark for hiding it. If its folder's name changes only in its
  capitals, it follows the folder. One that appears or changes between the copying and the swap stops
  `write` and is named, and then the next try works.
- A folder that's kept only for its hidden files gets a comment line in checksums.txt, so that it still
  counts as one that `write` made, and it goes at the first `write` that finds none in it. A folder of
  mine stops `write` even if it holds only hidden files, and the message names the folder.
