# Reviews

## 2027-01-09, of cd4265f

**No bug found.**

### What I tried
All of it was on the built program, on a local Linux disk. I had no Mac, Windows or shared drive.

- 3,000 random surveys against a model of my own, with swings, own axes, calibrations, random
  conventions and angles next to a right angle. Every row matched, and every file converted back.
- 5,000 small networks against a walk of every route and pivot, with the tolerance just above and just
  below the widest gap. Every verdict matched. Noisy networks of up to 150 points took under 3 s each.
- Hidden files with odd names (`.git`, not UTF-8, a newline, 255 bytes, twins but for capitals) and
  modes. Links, pipes and folders with hidden names. 1,500 writes as positions and hidden files came
  and went.
- A kill or a disk error at each step of `write`, also with the one-step swap failing as it does on a
  shared drive. Two writes at once, and one output folder inside another. No hidden file was lost.
- `back` on files that were cut short, edited or given CR LF. Odd dates, ship names and system names.

### For the owner to decide
These look deliberate, or follow from a rule that's written down, but each could hurt. The worst are
first. The surveys have `reference r` and `tolerance 5 mm, 0.05 deg`.

1. **The same check passes or fails by its direction.** Take `point plate from r 1 m forward` and
   `sensor gnss from plate own-axes 30 m up`. With `check plate from r 0.04 deg port-up`, the routes to
   gnss differ by 20.94 mm, and `write` refuses. With `check r from plate own-axes 0.04 deg
   starboard-up`, which says the same, it writes the settings and exits with 0. Should checks be
   followed both ways?
2. **A doubt one step before a hinge isn't followed through the swing.** Take `point deck from r 1 m
   forward`, `point hinge from deck 1 m forward`, and a pole with a sensor that swings 180° about the
   hinge. `check hinge from r 2.005 m forward` is refused, since it moves the sensor 10 mm. `check deck
   from r 1.005 m forward` moves it just as far, and the settings are written.
3. **Commenting out a statement's first line gives its other lines to the statement above.** Here gnss
   gets a roll of 0.5° in its settings, with no warning. Should this be refused?

       sensor gnss from r 1 m up
       #sensor mru from r 1 m aft
         0.5 deg port-up

4. **A file can still be lost without a word, in two ways.** Both times `write` exits with 0.
   - The "moment" that README.md names grows with the folder. With 10,000 arrangements, a `notes.txt`
     that was saved 0.7 s before the swap was lost, and so was a `.notes`.
   - A hidden file is copied, so a program that has it open goes on writing to the deleted original.
     After `exec 7>>out/.log`, then `write`, then `echo after >&7`, that line isn't in `out/.log`.
5. **Only the folder's owner can run `write`.** If it's another user's, even with mode 777, `write`
   exits with 3: "it belongs to another user". On the ship's shared drive that could stop the next
   technician, and neither README.md nor NOTES.md says so.
6. **A good network can be refused.** I measured 49 sensors from the reference, and checked each from
   two neighbors on either side, with errors of about 0.03 mm. The routes were "too many to compare".
   The way out is to delete checks.
7. **A mistyped year puts a calibration last.** `calibration 2062-05-01 …` is applied with no warning,
   after all the others, and `--as-of` with today's date leaves it out. Should a future date be refused?

## 2027-01-09, of b22976d

**No bug found.** This review looked where the one above didn't.

### What I tried
All of it was on the built program, on a local Linux disk.

- 2,400 drawings, parsed as XML and compared with a model of my own: places, scale, labels and their
  spacing, and each sensor's forward line. They had flat and 4 km extents, long names, and markup in
  the ship's name. All matched. I had nothing to show them with, so I didn't see them.
- 12,000 mangled copies of the example, with extreme numbers and swapped names and lines. None
  panicked, `check` and `write` gave the same exit code, and every file that was written converted back.
- 600 networks of 13 to 22 points that are checked both ways, against a walk of every route. No bad
  one passed. Of the good ones, just inside the tolerance, 80 were "too many to compare".
- 500 noisy networks of up to 600 points, many with own axes and checks of tilt. The slowest took 12 s.
- Odd names for the output folder, a file in its place, and a link or a pipe as checksums.txt. Hidden
  files with each byte in their names. Surveys that were piped in, doubled, in UTF-16 or with CR alone,
  and each command given the wrong kind of file.

### For the owner to decide
These follow from rules that are written down, but each could hurt. The worst are first. The surveys
have `reference r` and `tolerance 5 mm, 0.05 deg`.

8. **Changing a system's signs turns its old calibrations around, for every system.** With
   `calibration 2026-05-14 a in sonar roll 0.3 deg`, I changed sonar's `port-up` to `starboard-up`.
   Sonar's row kept its 0.300, and another system's went from 0.300 to -0.300. README.md warns of this,
   but the program doesn't. Should a correction carry its own direction, as a measurement does?
9. **A sensor that's measured from a hinge stays on the hull if its `on` is forgotten.** With
   `sensor a from hinge on pole 9 m aft` and `sensor b from hinge 8 m aft`, b has the same row with the
   pole in and out, and nothing is said. Should a point that's measured from a pivot need `on` too?
10. **The tolerance is on points, so a setting can be in doubt by more.** Each of these is written:
    - `sensor mru from r 1 m aft`, `sensor gnss from r 30 m up` and `check mru from r 0.04 deg port-up`,
      in a system with `origin mru own-axes`. By the check, gnss's y would be -0.021 m and not 0.000.
    - An entry between two sensors whose checks are each 5 mm off, in opposite directions, so 10 mm.
    - Two checks of a hinge, 2.5 mm to either side of it. They put a sensor 10 mm apart after a half turn.
11. **One error that's found in two systems is corrected twice.** `roll 0.3 deg` for a sensor in one
    system on 14 May, and in another on 15 May, gives both 0.600. That's right only if the second system
    already had the first correction when it was tested.
12. **`back` passes a file whose `# calibrated` lines are wrong.** I took the line out of the example's
    navigation.csv, and got "Every entry matches the survey". Someone who trusted that file would apply
    the calibration again.
13. **The order of the statements can decide whether a good survey is refused.** I measured p1 to p20
    from r, checked each from two neighbors on either side with errors of up to 0.1 mm, and set the
    tolerance to 3 mm. It passes. With the `point` lines sorted as text (p1, p10, p11, …), the routes are
    "too many to compare". The message advises deleting checks, though putting the lines back is enough.
14. **Three small surprises.** `ship Hull #42` gives the title "Hull". `write` exits with 3, "access
    is denied", if it's run from inside the output folder, even given that folder's whole path. And a
    hidden file whose name begins `.partial-tree-of-` can't be copied, so it stops `write`.
