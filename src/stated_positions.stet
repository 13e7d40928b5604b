// Where `with` says that the mounts were, in a measurement, a calibration or a settings file.
import ./statements { Statement }
import ./survey { Arrangement, Mount, MountId }

pub type StatedPositions { by_mount: List<Size?> }

pub fn StatedPositions.new(mounts: [Mount]) -> StatedPositions {
  StatedPositions { by_mount: List<Size?>.filled(mounts.size, none) }
}

// Reads one more `with MOUNT POSITION`, if one is next.
pub fn StatedPositions.accept(edit self, edit statement: Statement, mounts: [Mount]) -> Bool {
  if not statement.accept("with") { return false }
  id = statement.read_as("a mount", word => mounts.find_where(mount => mount.name == word))
  mount = mounts[id]
  position = statement.read_as("a position of {mount.name}", word => {
    mount.positions.find_where(known => known.name == word)
  })

  statement.set_once(edit @by_mount[id], "the position of {mount.name}", position)
  true
}

pub fn StatedPositions.get(self, mount: MountId) -> Size? { @by_mount[mount] }

// A mount that wasn't named is in its first position.
pub fn StatedPositions.arrangement(self) -> Arrangement {
  @by_mount.map(position => position else 0)
}
