# Reviews

## 2027-01-09, of cd4265f

**No bug found.**

### What I tried
All of it was on the built program, on a local Linux disk. I had no Mac, Windows or shared drive.

- 3,000 random surveys against a model of my own, with swings, own axes, calibrations, random
  conventions and angles next to a right angle. Every row matched, and every file converted back.
- 5,000 small networks against a walk of every route and pivot, with the tolerance just above and just
  below the widest gap. Every verdict matched. Noisy networks of up to 150 points took under 3 s each.
- Hidden files with odd names (`.git`, not UTF-8, a newline, 255 bytes, twins but for capitals) and
  modes. Links, pipes and folders with hidden names. 1,500 writes as positions and hidden files came
  and went.
- A kill or a disk error at each step of `write`, also with the one-step swap failing as it does on a
  shared drive. Two writes at once, and one output folder inside another. No hidden file was lost.
- `back` on files that were cut short, edited or given CR LF. Odd dates, ship names and system names.

### For the owner to decide
These look deliberate, or follow from a rule that's written down, but each could hurt. The worst are
first. The surveys have `reference r` and `tolerance 5 mm, 0.05 deg`.

1. **The same check passes or fails by its direction.** Take `point plate from r 1 m forward` and
   `sensor gnss from plate own-axes 30 m up`. With `check plate from r 0.04 deg port-up`, the routes to
   gnss differ by 20.94 mm, and `write` refuses. With `check r from plate own-axes 0.04 deg
   starboard-up`, which says the same, it writes the settings and exits with 0. Should checks be
   followed both ways?
2. **A doubt one step before a hinge isn't followed through the swing.** Take `point deck from r 1 m
   forward`, `point hinge from deck 1 m forward`, and a pole with a sensor that swings 180° about the
   hinge. `check hinge from r 2.005 m forward` is refused, since it moves the sensor 10 mm. `check deck
   from r 1.005 m forward` moves it just as far, and the settings are written.
3. **Commenting out a statement's first line gives its other lines to the statement above.** Here gnss
   gets a roll of 0.5° in its settings, with no warning. Should this be refused?

       sensor gnss from r 1 m up
       #sensor mru from r 1 m aft
         0.5 deg port-up

4. **A file can still be lost without a word, in two ways.** Both times `write` exits with 0.
   - The "moment" that README.md names grows with the folder. With 10,000 arrangements, a `notes.txt`
     that was saved 0.7 s before the swap was lost, and so was a `.notes`.
   - A hidden file is copied, so a program that has it open goes on writing to the deleted original.
     After `exec 7>>out/.log`, then `write`, then `echo after >&7`, that line isn't in `out/.log`.
5. **Only the folder's owner can run `write`.** If it's another user's, even with mode 777, `write`
   exits with 3: "it belongs to another user". On the ship's shared drive that could stop the next
   technician, and neither README.md nor NOTES.md says so.
6. **A good network can be refused.** I measured 49 sensors from the reference, and checked each from
   two neighbors on either side, with errors of about 0.03 mm. The routes were "too many to compare".
   The way out is to delete checks.
7. **A mistyped year puts a calibration last.** `calibration 2062-05-01 …` is applied with no warning,
   after all the others, and `--as-of` with today's date leaves it out. Should a future date be refused?
