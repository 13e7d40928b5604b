ship R/V Tern
reference granite
tolerance 5 mm, 0.05 deg

point mast from granite 8.2 m forward, 19.4 m up
point keel from granite 5.1 m down
sensor gnss from mast 1.5 m port, 0.65 m up
check gnss from keel 8.202 m forward, 1.5 m port, 25.15 m up

mount drop-keel
  position flush
  position lowered 2.8 m down
sensor adcp from keel on drop-keel
  4 m forward, 45 deg bow-starboard

system navigation
  origin mast
  axes forward starboard down
  positive port-up bow-up bow-starboard

system sonar
  origin keel
  axes starboard forward up
  positive starboard-up bow-up bow-starboard
  entry adcp
  entry gnss from adcp ship-axes
