# A made-up research ship, which uses every kind of statement.
ship R/V Petrel
reference granite
tolerance 5 mm, 0.05 deg
hull 38 m forward, 32 m aft, 7.5 m port, 7.5 m starboard, 4.2 m up, 5.1 m down

# Surveyed points
point keel from granite 5.100 m down
point mast from granite 8.200 m forward, 19.400 m up
point bow-mark from granite 33.015 m forward, 4.180 m up
point hinge from granite 14.500 m aft, 7.800 m starboard, 3.000 m up

# Sensors on the hull
sensor mru from granite
  0.412 m aft, 0.250 m port, 0.180 m up
  0.12 deg port-up, 0.08 deg bow-down, 0.31 deg bow-starboard
sensor gnss-1 from mast 1.502 m port, 0.655 m up
sensor gnss-2 from mast 1.498 m starboard, 0.651 m up
sensor wind from bow-mark 21 ft up
sensor multibeam from keel
  17.250 m forward, 0.310 m port, 0.120 m down
  0.45 deg bow-up, 0.20 deg bow-port

# A keel that slides down. Its plate was surveyed in dock, with the keel lowered.
mount drop-keel
  position flush
  position lowered 2.800 m down
point plate from keel on drop-keel with drop-keel lowered
  4.000 m forward, 2.800 m down, 0.5 deg bow-up
sensor adcp from plate own-axes on drop-keel
  900 mm forward, 35 mm down, 45 deg bow-starboard
sensor sounder from plate own-axes on drop-keel
  750 mm aft, 35 mm down

# A pole that swings down over the side.
mount pole pivot hinge
  position stowed
  position deployed 90 deg bow-up
sensor usbl from hinge on pole
  9.500 m aft, 90 deg bow-down

# Second routes
check gnss-1 from bow-mark 24.813 m aft, 1.503 m port, 15.877 m up
check mru from granite 0.13 deg port-up, 0.07 deg bow-down, 0.30 deg bow-starboard

system navigation
  origin mast
  axes forward starboard down
  positive port-up bow-up bow-starboard
  entry gnss-1
  entry gnss-2
  entry mru
  entry usbl

system acoustics
  origin keel
  axes starboard forward up
  lengths cm 1 place
  positive starboard-up bow-up bow-starboard
  angles deg 2 places
  order yaw roll pitch
  yaw compass
  entry multibeam
  entry adcp
  entry sounder
  entry gnss-1 from adcp ship-axes

# Patch tests, each in the signs of the system that was tested
calibration 2026-05-14 multibeam in acoustics roll 0.08 deg, yaw -0.25 deg
calibration 2026-05-15 usbl in navigation with pole deployed
  roll 0.15 deg, pitch -0.3 deg, yaw +0.6 deg
