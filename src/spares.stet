// Which files and folders may be removed: those that this program wrote, and hidden files that it
// has copied. A file is known by its name and its bytes, so one that's edited is spare no longer.
import bytes { Bytes }
import codec
import io
import sha256 { Sha256 }
import ./refusal { Refusal }

// A name may have a checksum in the old folder, and another in the new one.
pub data Spares { checksums: Map<Text, List<Text>> = Map(), folders: Set<Text> = Set() }

pub Spares is Bytes { is_saved = true }

pub fn checksum(contents: [u8]) -> Text { codec.hex(sha256.sha256(contents)) }

// Passes a file on in pieces, since it may be large, and returns its checksum.
pub fn read_summed<E>(file: io.File, add: fn([u8]) fails E | io.Error) -> Text {
  var hash = Sha256.new()
  file.read_with(chunk => {
    hash.add(chunk)
    add(chunk)
  })

  codec.hex(hash.digest())
}

pub fn is_hidden_file(entry: io.Entry) -> Bool {
  (before, after) = entry.name.cut_last('/')
  name = after else before
  entry.stat.kind == :file
    and (name.starts_with(".") or name.lower_ascii() is "thumbs.db" | "desktop.ini")
}

// The folders that hold these files, at any depth.
pub fn folders_of(names: [Text]) -> Set<Text> {
  var folders = Set<Text>()
  for name in names {
    for at, byte in name.bytes {
      if byte == '/' { folders.add(name[..at]) }
    }
  }

  folders
}

// Adds a file, and the folders that it's in.
pub fn Spares.add(edit self, name: Str, sum: Str) {
  @checksums.get_or_insert(name, []).push_unique(sum)
  @folders.add_all(folders_of([name]))
}

// Whether nothing would be lost with an entry of `tree`. For a folder, that's once it's empty.
pub fn Spares.covers(self, tree: io.Folder, entry: io.Entry) -> Bool {
  if entry.stat.kind == :folder { return @folders.has(entry.name) }
  if entry.stat.kind != :file { return false }
  sums = @checksums.get(entry.name) else return false
  file = tree.open(entry.name) catch io.Error { reason: :missing, .. } { return true }
  sums.has(read_summed(file, _ => {}))
}

// The one test of whether anything is the user's. It fails for the first of `entries` that isn't
// spare. Files come before folders, since a file's name tells its owner more.
pub fn Spares.refuse_others(self, tree: io.Folder, entries: [io.Entry]) {
  for wants_folders in [false, true] {
    for entry in entries {
      if (entry.stat.kind == :folder) != wants_folders or @covers(tree, entry) { continue }
      if not is_hidden_file(entry) { fail Refusal.foreign_file(entry.name) }

      // Hidden files are only judged once they've been copied, so this one is newer than that.
      fail Refusal.hidden_file_not_kept(entry.name, "it changed just now, so try again")
    }
  }
}

pub fn Spares.refuse_unless_all_spare(self, tree: io.Folder) {
  @refuse_others(tree, tree.walk("", _ => true))
}
