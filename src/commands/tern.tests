// The parts of one small ship, from which the tests of the commands put their surveys together.

// Each part starts a new line, and the first is on line 3.
pub fn tern(parts: [Str]) -> Text { "ship Tern\nreference granite\n{parts.join("\n")}\n" }

pub const tolerance = "tolerance 5 mm, 0.05 deg"

pub const mast = """
  point mast from granite 10 m forward, 20 m up
  sensor gnss from mast 1.5 m port, 2 deg bow-down
  """

pub const drop_keel = """
  point keel from granite 5 m down
  mount drop-keel
    position flush
    position lowered 2.8 m down
  sensor adcp from keel on drop-keel 4 m forward
  """

pub const hinge = "point hinge from granite 10 m aft, 7 m starboard"

// A pole that swings bow-up about the hinge, to each of `positions`. `usbl` measures its sensor.
pub fn pole(usbl: Str, positions: Str = "position deployed 90 deg bow-up") -> Text {
  """
    mount pole pivot hinge
      position stowed
      {positions}
    sensor usbl {usbl} on pole
    """
}

pub fn nav(origin: Str = "granite") -> Text {
  """
    system nav
      origin {origin}
      axes forward starboard down
      positive port-up bow-up bow-starboard
    """
}

// Its settings go at the top of the output folder.
pub const fixed_ship: Text = tern([mast, nav("mast")])

// Its settings go in drop-keel=flush and drop-keel=lowered.
pub const keel_ship: Text = tern([tolerance, drop_keel, nav()])
