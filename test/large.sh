#!/bin/sh
# Runs the built program on surveys that are far larger than a real ship's.
set -eu
. "$(dirname "$0")/helpers.sh"

survey() {
  echo 'ship Giant'
  echo 'reference p0'
  echo 'tolerance 100 mm, 1 deg'
  echo 'system all origin p0, axes forward port up, positive port-up bow-up bow-port'
  awk "BEGIN { $1 }"
}

# A chain of 5,000 sensors, whose first link has a second route.
survey '
  for (i = 1; i <= 5000; i++) print "sensor p" i " from p" (i - 1) " 1.001 m aft"
  print "check p1 from p0 1 m aft"
' > chain
"$PROGRAM" write chain chain-out
grep -q '^p5000,p0,ship-axes,-5005.000,0.000,0.000,' chain-out/all.csv
"$PROGRAM" back chain chain-out/all.csv > /dev/null

# Converting back takes a few seconds, and would take minutes if each row searched every point.
survey 'for (i = 1; i <= 400000; i++) print "sensor p" i " from p0 1 m aft"' > many
head -n 9 chain-out/all.csv > many.csv
awk 'BEGIN { for (i = 1; i <= 400000; i++) print "p" i ",p0,ship-axes,-1,0,0,0,0,0" }' >> many.csv
timeout 40 "$PROGRAM" back many many.csv > /dev/null

# A network in which every sensor is checked from its neighbors on both sides.
survey '
  for (i = 1; i <= 100; i++) {
    print "sensor p" i " from p0 " i " m aft"
    for (j = i - 3; j <= i + 3; j++) {
      if (j < 1 || j > 100 || j == i) continue
      print "check p" i " from p" j " " (i - j) " m aft, " (i * j % 17 - 8) / 10 " mm up"
    }
  }
' > network
"$PROGRAM" check network | grep -q 'routes agree within tolerance, with 588 checks'

# Two of its routes are 91 mm apart. No search finds those among so many, but they mustn't pass.
sed 's/^tolerance 100 mm/tolerance 80 mm/' network > tighter
expect_exit 1 "$PROGRAM" write tighter tighter-out
[ ! -e tighter-out ]
grep -q '^offsets: the routes to p[0-9]* may disagree beyond tolerance, and are too many' err

# A traverse whose 1,000 legs are each measured twice, with errors in every direction.
survey '
  for (i = 1; i <= 1000; i++) {
    print "sensor p" i " from p" (i - 1) " 1 m aft"
    print "check p" i " from p" (i - 1) " " 1000 + (i % 7 - 3) / 20 " mm aft"
    print "  " (i % 11 - 5) / 40 " mm port, " (i % 13 - 6) / 40 " mm up"
  }
' > traverse
"$PROGRAM" check traverse | grep -q 'routes agree within tolerance, with 1,000 checks'

# A gap from a hinge is reported even where the other routes are too many to compare.
cat >> tighter <<'END'
point hinge from p0 1 m up
check hinge from p0 1.05 m up
mount pole pivot hinge position in position out 180 deg bow-up
sensor tip from p0 2 m up on pole
END
expect_exit 1 "$PROGRAM" write tighter tighter-out
grep -q '^Two routes to tip differ by 100.00 mm, with pole out' err

# A pole with 5,000 sensors, whose hinge is checked 1,000 times. Only the last check is too far off.
survey '
  print "point hinge from p0 1 m aft"
  print "mount pole pivot hinge position in position out 180 deg bow-up"
  for (i = 1; i <= 5000; i++) print "sensor p" i " from p0 " i " cm aft on pole"
  for (i = 1; i < 1000; i++) print "check hinge from p0 " 1000 + i / 20 " mm aft"
  print "check hinge from p0 1.051 m aft"
' > hinge
expect_exit 1 "$PROGRAM" write hinge hinge-out
grep -q '^offsets: 1 pair of routes disagrees' err
grep -q '^Two routes to p[0-9]* differ by 102.00 mm, with pole out' err

# A hinge at the end of a traverse whose 3,000 legs are each checked. Only the first is too far off.
survey '
  for (i = 1; i <= 3000; i++) {
    print "sensor p" i " from p" (i - 1) " 1 m aft"
    print "check p" i " from p" (i - 1) " " (i == 1 ? 1051 : 1000) " mm aft"
  }
  print "mount pole pivot p3000 position in position out 180 deg bow-up"
  print "sensor tip from p0 3009 m aft on pole"
' > far-hinge
expect_exit 1 "$PROGRAM" write far-hinge far-hinge-out
grep -q '^offsets: 1 pair of routes disagrees' err
grep -q '^Two routes to tip differ by 102.00 mm, with pole out' err
grep -q '^  by p1 as checked' err

# 100,000 sensors that are each calibrated twice, the later time first. That takes a few seconds, and
# would take minutes if each calibration searched every entry, or every other calibration.
survey '
  for (i = 1; i <= 100000; i++) {
    print "sensor p" i " from p0 1 m aft"
    print "calibration 2026-06-01 p" i " in all yaw 0.25 deg"
    print "calibration 2026-05-01 p" i " in all yaw 0.5 deg"
  }
' > patched
timeout 40 "$PROGRAM" write patched patched-out > /dev/null
[ "$(grep -c '^# calibrated ' patched-out/all.csv)" = 200000 ]
[ "$(grep -c ',-1.000,0.000,0.000,0.000,0.000,0.750$' patched-out/all.csv)" = 100000 ]
expect_exit 1 timeout 40 "$PROGRAM" back patched patched-out/all.csv --as-of 2026-05-31
[ "$(grep -c 'but calibrated to .* 0.500 deg bow-port$' out)" = 100000 ]

# Two sensors that are calibrated in each other's axes, in turn, 100,000 times. Nothing drifts.
survey '
  for (i = 1; i <= 2; i++) {
    print "sensor p" i " from p0 1 m aft, " 10 * i " deg bow-up, " 20 * i " deg port-up"
    print "system s" i " origin p" (3 - i) " own-axes, entry p" i
    print "  axes forward port up, positive port-up bow-up bow-port"
  }
  for (i = 0; i < 100000; i++) {
    printf "calibration %04d-%02d-01", 1000 + i / 12, i % 12 + 1
    print " p" (i % 2 + 1) " in s" (i % 2 + 1) " roll 0 deg"
  }
' > turns
"$PROGRAM" check turns > out
[ "$(grep -c ': 0.000 deg from its survey$' out)" = 100000 ]

# The most combinations of mount positions that are allowed.
survey '
  for (m = 0; m < 4; m++) {
    print "mount m" m " position at0"
    for (k = 1; k < 10; k++) print "  position at" k " " k " m down"
    print "sensor s" m " from p0 " m " m aft on m" m
  }
' > mounts
"$PROGRAM" write mounts mounts-out | grep -q '10,000 arrangements'
grep -q '^s2,p0,ship-axes,-2.000,0.000,-7.000,' mounts-out/m0=at9/m1=at0/m2=at7/m3=at1/all.csv
[ "$(grep -c '\.csv$' mounts-out/checksums.txt)" = 10000 ]

# Each of those folders gets a hidden file, and one is large. They're kept when a position is renamed.
for folder in mounts-out/*/*/*/*; do echo Bud1 > "$folder/.DS_Store"; done
seq 5000000 > mounts-out/.recording
sed 's/mount m0 position at0/mount m0 position home/' mounts > renamed
"$PROGRAM" write renamed mounts-out | grep -q '10,000 arrangements'
seq 5000000 | cmp - mounts-out/.recording
[ "$(cat mounts-out/*/*/*/*/.DS_Store | grep -c Bud1)" = 10000 ]
[ "$(ls -A mounts-out/m0=at0/m1=at0/m2=at7/m3=at1)" = .DS_Store ]

# A hull whose lengths would add up to more nanometers than an Int holds.
survey '
  printf "sensor p1 from p0 1 m up\nhull"
  for (i = 0; i < 1000000; i++) printf " 1e4 m aft"
' > hull
expect_exit 2 "$PROGRAM" check hull
grep -q 'a hull has one length each for' err
