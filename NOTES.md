# Notes

## Open questions
None.

## Rules that must always hold
1. Converting a system's settings back gives the place and tilt that were surveyed, within rounding.
   For a calibrated sensor it gives the calibrated tilt, which is the same from every system.
2. If two routes to a point disagree beyond tolerance, I'm told, and no settings are written.
3. Routes are never averaged: a second route changes no number in any setting.
4. Lowering a mount changes the entries to or from its sensors, and every other entry stays
   identical.
5. Every system gets settings for every mount position, and none is left over from an older survey.
6. Writing settings never destroys a file of mine, even one that I save meanwhile, nor any hidden file,
   not even `.DS_Store`.
7. Where I've said how a mount stood while I measured a point, or measured it directly from a pivot,
   the program never guesses what that point rides on.
8. No settings are written if any one check of a pivot, or of a point that a pivot is measured from,
   would move a point beyond tolerance, in any position.
9. In the system and position where it was found, a calibration changes its entry's angles by just
   its corrections, within rounding.
10. When a calibration takes effect, only entries to its sensor or in its own axes change. No point
    moves, and no verdict on routes changes.
11. A survey that still passes gets the same files as before, byte for byte. If it has no
    calibrations, it also gets the answers that it got before there were any.
12. With or without hidden files, `write` gives the same settings and drawings, byte for byte.
13. A hidden file that appears, changes or goes away between two runs doesn't stop the second.
14. Commenting out a statement's first line, at the margin, never gives its other lines to another
    statement.

## Other rules
- A route starts at the reference, and follows measurements and checks only in the direction that they
  were taken, so a check's direction can change the verdict. It may end with a loop back to a point
  that it has passed. Any two routes to a point are compared, so checks that each pass can still
  disagree with each other, or add up.
- A survey whose routes are too many to compare is refused with exit code 1, even if it's good. That
  takes a point with over 64 routes, and over a thousand in a survey of up to 50 measurements. It also
  takes checks of tilt, legs measured with a mount swung, checks that run both ways among more than
  12 points, or routes within a hair of the tolerance.
- Reporting the disagreements of a 1,000-leg traverse may take about 30 s.
- Routes are compared with the mounts at rest, swinging about each pivot as surveyed. That also says
  where a check ends, if it was taken with a mount swung.
- Where routes disagree, each measurement ends at most one reported pair, which may not be the widest.
- Each check of a pivot, or of a point that one is measured from, is also taken by itself. Its point
  moves to where it ends, with its tilt left alone, and the other points are worked out again from
  their own statements. Two routes disagree if any point, in any position of its mount, is then beyond
  tolerance from its surveyed place. If the check is of the reference, every point moves with it.
- Each such check gets a report of its own: the point and position with the widest gap, that gap, and
  the lines of the check and of its point. One that already fails at its point is only reported there.
  Once a chain of pivots has put a point 10,000 km out, the gap that's reported may not be the widest.
- The tolerance is a straight-line distance, and the size of the one turn between two tilts. A
  difference that equals it passes.
- A comment above a survey's first statement ends nothing, so that statement may be indented.
- A point's place comes from its own `point` or `sensor` statement.
- A `point` or `sensor` that has `with`, even for a first position, needs `on`. Any `on` will do, so
  `with` can be a note of how things stood. So does one that's measured directly from a pivot, even
  if that's the reference or its mount only slides. The refusal offers the hull, and each mount that
  the statement names, starts on or starts at the pivot of.
- Settings are CSV files, to be typed in or imported. None is written while routes disagree.
- An entry with both ends on one sliding mount doesn't change. On a mount that swings, it changes only
  if it's in the ship's axes.
- A movement that's smaller than a system's last digit may not show in its settings.
- Lengths round to the nearest last digit, with ties away from zero. No angle is written as -180°
  or 360°, and a half turn is positive in radians too. Where the middle turn is exactly a right
  angle, the last turn is written as 0.
- A name has ASCII letters, digits, - and _, and can't start with -. Two of a kind can't differ only
  by capitals.
- A mount needs two positions or more, and something on it. Each position after the first has to
  move it. It swings first, and then travels. Its pivot can't be on another mount.
- No mount rides on another. Such a pair can be described as one mount, with a position for each
  combination, if everything on it moves together.
- No length is over 10 km, nor is a point at rest further than that from the reference on any axis.
  No angle is over a full turn. `write` refuses over 10,000 combinations of mount positions.
- A refused `write` leaves the earlier folder as it was, with its older settings. One that only fails
  to print its last line, or to move a late file out of the old folder, exits with 3 too, but has
  written the new ones. A `write` that's refused for a very late file shows its settings for a moment.
- The output folder's parent has to exist, and the folder can't be a link or `.`. Its own name can't
  be over 238 bytes, since the folder beside it is named after it. A second `write` to the folder at
  the same time fails as busy. If the first is another user's, running or killed, the message names
  the folder that it made beside the output, to be moved aside.
- The folder's checksums.txt is how `write` knows its own files, and any edit to that list stops
  `write`. An earlier version's list, with no seal, is trusted if all its lines are checksums.
- A hidden file is copied to the same place in the new folder. It keeps its bytes, and stays private or
  executable, but loses its date, its owner and other attributes, such as Windows' mark for hiding it.
  If its folder's name changes only in its capitals, it follows the folder.
- Rule 6 outranks rule 13: a hidden file that can't be copied, such as one that `write` may not read,
  stops it with exit code 3, and is named. So does one that appears or changes between the copying and
  the swap, and then the next try works.
- A folder that's kept only for its hidden files gets a comment line in checksums.txt, so that it still
  counts as one that `write` made. It goes at the first `write` that finds none in it.
- A folder of mine stops `write` even if it holds only hidden files, and the message names the folder.
- `back` converts by the conventions and mount positions at the top of the settings file. If that has
  a `# system` line, the survey needs a system of that name with the same conventions and entries,
  in any order. Without one, only the file's own rows are judged. The ship's name isn't compared.
- `back` passes a row if each of its numbers is within half a digit of the survey's. Other angles
  pass only if the tilt as a whole is within half a digit, as it can be near a right angle.
- A calibration is read in the axes as they were calibrated on its date. A later calibration of those
  axes changes the entry, and leaves the sensor's tilt alone.
- Without `--as-of`, every calibration applies, even one that's dated in the future. One that
  `--as-of` leaves out is still worked out on top of the earlier ones, to find its mistakes, and still
  makes an origin or entry from its sensor say whose axes it's in.
- A calibration needs `with` for a mount only if one of its positions has a swing. A pivot alone isn't
  enough. Any other `with` is allowed, and changes nothing.
- A middle turn of exactly 89° passes. It's counted from -180° to 180°, so a compass yaw of 359° is -1°.
- An entry that a system lists twice counts as two, so it can't be calibrated in that system.
- Measuring a point or a check from a calibrated sensor needs no more words than it did.
- `back` ignores what the `# calibrated` lines say, so an older file passes if its numbers still do.
  It says `but calibrated to` only of a sensor with a calibration that applies.
- Even where a survey has no calibrations, `back` passes over those lines, and the refusal of an unknown
  statement lists `calibration` among the known ones.
