# offsets

Each system on a research ship needs to be told where the instruments are, and each wants that in its
own way. One measures from the mast with down as positive, and another from the keel with up as
positive. With `offsets`, you describe the ship once, in a survey. It then writes the settings for
every system, in every position of the mounts that can be lowered, with top and side drawings.

## An example

This survey is in examples/tern.survey. It has an antenna on the mast, a current profiler on a keel
that can be lowered, and two systems. Each thing is measured from any other, in words that need no
signs. The `check` line measures the antenna by a second route, and if the two routes were over 5 mm
apart, no settings would be written.

    ship R/V Tern
    reference granite
    tolerance 5 mm, 0.05 deg

    point mast from granite 8.2 m forward, 19.4 m up
    point keel from granite 5.1 m down
    sensor gnss from mast 1.5 m port, 0.65 m up
    check gnss from keel 8.202 m forward, 1.5 m port, 25.15 m up

    mount drop-keel
      position flush
      position lowered 2.8 m down
    sensor adcp from keel on drop-keel
      4 m forward, 45 deg bow-starboard

    system navigation
      origin mast
      axes forward starboard down
      positive port-up bow-up bow-starboard

    system sonar
      origin keel
      axes starboard forward up
      positive starboard-up bow-up bow-starboard
      entry adcp
      entry gnss from adcp ship-axes

Build the program, and write the settings:

    stet release -o out/offsets
    out/offsets write examples/tern.survey out/tern

It answers:

    Wrote out/tern: 2 systems, in 2 arrangements of the mounts.

There's now a folder for each position of the keel. Each holds the drawings, top.svg and side.svg, and
a CSV file for each system, which you can type in or import. This is
out/tern/drop-keel=lowered/navigation.csv, in which the profiler is 27.3 m below the mast:

    # ship R/V Tern
    # system navigation
    # with drop-keel lowered
    # axes forward starboard down
    # lengths m 3 places
    # angles deg 3 places
    # positive port-up bow-up bow-starboard
    # order yaw pitch roll
    # yaw signed
    entry,from,axes,x,y,z,roll,pitch,yaw
    gnss,mast,ship-axes,0.000,-1.500,-0.650,0.000,0.000,0.000
    adcp,mast,ship-axes,-4.200,0.000,27.300,0.000,0.000,45.000

Beside it is sonar.csv. That system measures up from the keel, so there the same profiler is at -2.8 m:

    # ship R/V Tern
    # system sonar
    # with drop-keel lowered
    # axes starboard forward up
    # lengths m 3 places
    # angles deg 3 places
    # positive starboard-up bow-up bow-starboard
    # order yaw pitch roll
    # yaw signed
    entry,from,axes,x,y,z,roll,pitch,yaw
    adcp,keel,ship-axes,0.000,4.000,-2.800,0.000,0.000,45.000
    gnss,adcp,ship-axes,-1.500,4.200,27.950,0.000,0.000,0.000

To see later whether a file still agrees with the survey, convert it back:

    out/offsets back examples/tern.survey out/tern/drop-keel=lowered/sonar.csv

It answers:

    From granite, with drop-keel lowered:
      adcp  4.0000 m forward  0.0000 m starboard   7.9000 m down  45.000 deg bow-starboard
      gnss  8.2000 m forward  1.5000 m port       20.0500 m up

    Every entry matches the survey, within rounding.

A larger survey, examples/petrel.survey, uses every kind of statement.

## The commands

- `offsets check SURVEY` prints where each point is, lists any calibrations, and compares the routes to
  each point.
- `offsets write SURVEY FOLDER` writes the settings and drawings for each combination of mount
  positions. It replaces the whole of an earlier run's folder, but refuses if you've added a file or a
  folder there, or edited a file, unless it's a [hidden file](#hidden-files). It knows its own files by
  the folder's checksums.txt.
- `offsets back SURVEY SETTINGS` converts a settings file back to places on the ship. It says whether
  the survey still agrees with that file, in each number and in its system's conventions and entries.

Each command takes `--as-of YYYY-MM-DD`, which leaves out the [calibrations](#calibrations) after that
day. It exits with 1 if routes or settings disagree, with 2 for a mistake in the input, and with 3 if
it can't write.

## What's proved, and what's only tested

A proof holds for every input, on runs that don't panic. A test tries only some inputs, and many of the
tests compare generated surveys with a separate model, under generated conventions. Three jobs that all
the rules below share are only tested. They are reading the survey's text, working out distances and
angles and what counts as within tolerance, and putting the right rows in each system's file for each
position.

**Settings convert back.**

- It's proved that an entry's lengths convert back to within half of their last digit, whatever the
  system's axes, unit and places. The comparison that `back` uses fails a length just when it's further
  off than that.
- It's only tested that the lengths are from the right origin, with the right signs and size of unit. A
  mistake that's made both ways would still convert back.
- All angles are only tested, including that `back` notices one that's a digit off. So are the text of
  the settings files, `back`'s verdict on a whole file, and the places that `check` and `back` print.

**Routes that disagree are reported.**

- It's proved that no command succeeds, and no file is written, until the routes have been compared
  with no disagreement found. The survey that's written is the one that was compared. If it has a
  tolerance, the comparison is given that, and every measurement and `check`. It passes only if it says
  that it has covered every route.
- It's only tested that it really does cover every route and find any disagreement, and that routes
  which agree do pass. On small surveys, its verdict is compared with a walk of every route, right at
  the tolerance. On traverses with millions of routes, it's compared with a formula for the widest
  pair. Routes that run against a measurement's direction aren't compared at all.
- It's proved that each check of a pivot, or of a point that one is measured from, directly or through
  others, is tried on every point in every position. Routes pass only if no point is then found beyond
  tolerance from its surveyed place.
- Where such a check would put each point is only tested, as is that the report gives the widest gap.
  Surveys with two swinging mounts are compared with a separate model, to a micrometer.

**Routes are never averaged.**

- It's proved that checks and the tolerance have no part in placing or calibrating a point, or in the
  text of a settings file. A point that's measured in the ship's axes, with neither end swung, is
  exactly where its own measurement puts it.
- A point's tilt is only tested, and so is its place if it's measured in another's own axes or across a
  swing. It's also only tested that adding checks to a survey's text changes no byte in the folder.

**Lowering a mount changes only its own entries.**

- It's proved that moving mounts leaves the text of an entry's row identical, unless one of its ends is
  on one of them. When mounts slide, an entry in the ship's axes changes, before rounding, by exactly
  the travel of the point that it's to, less that of the point that it's from.
- How an entry changes when a mount swings, or when it's in a point's own axes, is only tested.

**A calibration changes only its own entries.**

- It's proved that applying a calibration moves no point, in any position, and turns no other sensor.
  It leaves the text of an entry's row identical, unless that entry is to its sensor or in that
  sensor's own axes. Every command compares the routes by the surveyed places and tilts.
- It's proved that, given a last day, the calibrations that are listed as applied are just those up to
  and on that day, once each. The later ones are still checked for mistakes.
- It's only tested that each command is given `--as-of`'s day, and that the settings then have the
  tilts of just the listed calibrations, or the surveyed tilts if there are none.
- It's only tested that the tested entry gains just its corrections, that every system converts back to
  the same tilt, and that the drawings stay as surveyed. So are the order of the dates, each refusal,
  the `# calibrated` lines, and what `check` and `back` print.
- This rule doesn't cover adding, editing or removing an earlier calibration. That can also turn
  another sensor, if it was calibrated later in this one's own axes.

**Every position is written, and your files are kept.**

- It's proved that the list of mount positions that's handed over to be written leaves out no
  combination. That each then gets its files is only tested.
- It's proved that a folder is only replaced successfully if that same folder was searched for your
  files, or was found not to exist. What that search finds is only tested.
- It's only tested that your own files and folders are kept, and that the folder holds all old or all
  new files after a crash or a second run at once. The tests save a file before each of `write`'s file
  operations in turn, and follow a late one with a kill or with another save.
- It's only tested which files count as hidden, and that they're kept, stop no later run and change no
  setting or drawing. That includes generated runs in which they come and go as the positions change.

**The rest is only tested.** A point that mentions a mount or its pivot has to say what it's on, which
is tried on every mix of `from`, `with`, `on` and pivots over two mounts. A statement that's commented
out gives no lines to another, which is tried on generated mixes of statements, comments and blank
lines. The drawings are read back by their own grid and caption, and each marker, resting mark and
label is compared with the model.

## Writing a survey

Statements come in any order. Indented lines continue one, and commas are optional. `#` starts a
comment anywhere, even in a ship's name, so `ship Hull #42` gives the title "Hull".

A line whose first character is `#` ends the statement above it, whatever it says. An indented line
that would continue that statement is refused. So to take a statement out, comment out all its lines,
and to put a comment inside one, indent the comment. Blank lines and indented comments end nothing.

Directions are words, so a measurement has no sign convention to get wrong:

- **A length** is in `m`, `cm`, `mm`, `ft` or `inch`, and goes `forward`, `aft`, `starboard`, `port`,
  `down` or `up`.
- **An angle** is in `deg` or `rad`. A roll is `port-up` or `starboard-up`, a pitch `bow-up` or
  `bow-down`, and a yaw `bow-starboard` or `bow-port`. They're applied as yaw, then pitch, then roll.

| Statement | Says |
|-|-|
| `ship NAME` | the title of every file |
| `reference NAME` | the point that the survey starts from, whose axes are the ship's |
| `point NAME from POINT …`, `sensor NAME from POINT …` | where something is. This measurement is the one that places it. Lengths and angles that are left out are zero |
| `check NAME from POINT …` | a second route to it, which is compared but never used. With no angles it checks only the place, and with no lengths only the tilt |
| `tolerance LENGTH, ANGLE` | how far apart two routes may end |
| `mount NAME`, then each `position NAME …` | how far a mount moves from its first position, in the ship's axes. One that swings has angles, and begins `mount NAME pivot POINT` |
| `hull …` | how far the hull reaches from the reference in all six directions, to sketch it in the drawings |
| `system NAME …` | one onboard system |
| `calibration DATE SENSOR in SYSTEM …` | the corrections from a patch test |

A measurement can also say:

| Words | Meaning |
|-|-|
| `ship-axes`, `own-axes` | Its lengths and angles are in the ship's axes, or in those of the point that it's from. Required if that point may be tilted |
| `on MOUNT`, `on hull` | What it rides on. A `point` or `sensor` needs it if it's measured from something on a mount, or directly from any mount's pivot, or has `with`. Otherwise it's on the hull |
| `with MOUNT POSITION` | Where a mount was at the time, if not in its first position |

A system has these lines, of which the first three are required:

| Line | Meaning | Default |
|-|-|-|
| `origin POINT` | where it measures from. Add `ship-axes` or `own-axes` as above | |
| `axes forward starboard down` | which way x, y and z point | |
| `positive port-up bow-up bow-starboard` | which way roll, pitch and yaw are positive | |
| `lengths cm 1 place` | the unit, and 0 to 5 places | `m`, to about a millimeter |
| `angles rad 6 places` | the unit, and 0 to 9 places | `deg`, to about 0.001° |
| `order roll pitch yaw` | the order of the turns, each about the sensor's own axis as the earlier ones left it. For turns about fixed axes, reverse it | `yaw pitch roll` |
| `yaw compass` | yaw runs from 0 to 360° | `signed`, up to ±180° |
| `entry NAME`, `entry NAME from POINT` | a row of its settings, from the origin or another point | every sensor |

### Calibrations

A patch test gives corrections to one system's angles. Leave the surveyed angles alone, and add them
as a statement:

    calibration 2026-05-14 usbl in acoustics with pole deployed
      roll 0.15 deg, pitch -0.3 deg, yaw +0.6 deg

It has one to three corrections, in `deg` or `rad`. Each is added to the angle of that name in that
system's entry to the sensor, as the system writes it, before rounding. The result is the sensor's
calibrated tilt. It swings with the mount, and every system gets it, in every position. Calibrations
apply in order of date, each on top of the earlier ones.

**Corrections are read by their system's present conventions.** If you change that system's
`positive` or `order`, or the axes that the entry is in, its old corrections mean something else, and
nothing warns you. **Remove a sensor's calibrations when it's surveyed again,** or they'll be added to
the new survey too. **One error that's entered as a calibration in two systems is corrected twice,** so
enter it once, unless the second system already had the first correction when it was tested.

- An entry in a calibrated sensor's own axes uses the calibrated axes, for lengths and angles. So an
  origin or entry that's measured from that sensor has to say `ship-axes` or `own-axes`.
- Measurements and checks were taken on the housing, so they ignore calibrations. The drawings and
  `check`'s tables stay as surveyed. Below those, `check` says how far each calibration leaves its
  sensor from the surveyed tilt.
- A settings file has a line `# calibrated DATE SENSOR` for each calibration that it already includes.
  Don't apply those again in the system. `back` compares with the calibrated settings, so give it
  `--as-of` for an older file.

A calibration is refused, even if `--as-of` leaves it out, when:

- its system hasn't exactly one entry to the sensor, or that entry is in the sensor's own axes
- either end of the entry is on a mount that swings, and `with` doesn't give its position
- the entry's middle turn is beyond ±89°, before or after the correction
- another on the same date is of the same sensor, or of the one whose own axes the entry is in.

## Rare cases and limits

### Routes

**The tolerance is on points, so an entry can be in doubt by more.** If two sensors' checks are each
5 mm off, in opposite directions, the entry between them is in doubt by 10 mm. A doubt about an
origin's tilt also moves every entry that's in its own axes.

A survey whose routes may disagree, and are too many to compare, is refused with exit code 1 even if
it's good. NOTES.md says what that takes. The order of the `point` lines can decide it, so try listing
neighboring points together before you leave out any checks.

### Checks of a pivot

A swing can magnify a doubt about its pivot: a hinge that's 4 mm off puts a sensor 5.66 mm off after a
quarter turn. So for each check of a pivot, or of a point that a pivot is measured from, directly or
through other points, the checked point is moved to where that check ends. Its tilt is left alone, and
the other points are worked out again. If any is then beyond tolerance, in any position of its mount,
two routes disagree.

Routes are otherwise compared with the mounts at rest, swinging about the pivot as surveyed. That has
three limits:

- Several checks together aren't followed through a swing.
- Nor are a check's angles, even if the pivot is measured in the checked point's own axes.
- A sensor that's measured in two positions can be refused when a check on the way to it is near the
  tolerance, even if both measurements are exact. That errs on the safe side.

### Replacing the folder

The output folder is made anew by each `write`, so it can lose permissions that you gave it. **Only the
folder's owner can replace it,** even if everyone may change it, so move another user's folder aside,
or name a new one. Nor can `write` be run from inside its output folder. Either way it exits with 3.

### Hidden files

A Mac or Windows leaves hidden files in the folders that it opens. They don't stop `write`, whether
they're at the top of its folder or in one that it made there. A hidden file is an ordinary file:

- whose name begins with a dot, such as `.DS_Store` or `._nav.csv`, or
- whose whole name is `Thumbs.db` or `desktop.ini`, in any mix of capitals.

So `old.DS_Store` and `Thumbs.db.txt` aren't hidden, and nor is any folder or link.

A hidden file may be one of yours, so `write` copies each to the same place in the new folder.
checksums.txt doesn't list them. If a position has left the survey, its settings and drawings go, but
its folder stays while there's a hidden file in it. You can delete that folder yourself.

A hidden file that can't be copied stops `write`, which names it and exits with 3. That happens to one
that `write` may not read, and to one whose name begins with `.partial-tree-of-`.

### Saving a file during a write

A file that you save in the folder while `write` runs is kept. Either it lands among the new settings,
or `write` stops with 3, names it, and leaves the old settings. For that, `write` builds the new folder
in `.partial-tree-of-NAME`, beside the output folder, swaps the two, and then looks at the old one
again. If anything there has changed, it swaps them back. These limits remain:

- **A program that holds a hidden file open through a `write` loses what it adds afterwards,** since
  it's still writing to the original, which has been copied and removed. The same goes for a settings
  file that's held open.
- A program that's working inside the folder, such as a shell, is left in the old one, and its saves
  fail once that's gone. Until then they're kept, unless one overwrites a file in the instant between
  that file's last check and its removal.
- If `write` is killed, a file that was saved just then may be in `.partial-tree-of-NAME`. Don't delete
  that folder, since the next `write` moves the file back.
- A file can't be moved back if its name is taken, as when you've saved it in both the old folder and
  the new. It then stays in `.partial-tree-of-NAME`, and each `write` exits with 3 and gives its path,
  until you move it.
