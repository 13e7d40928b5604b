// The output folder's checksums.txt, which tells this program's files from the user's.
import codec
import io
import ./refusal { Refusal }
import ./spares { Spares, checksum, folders_of }

pub const file_name = "checksums.txt"

const title = "# Written by offsets, which replaces this folder if nothing in it has changed."

// Begins a line that names a folder with none of this program's files left in it.
const kept_label = "# Kept for the hidden files in it: "

pub data Listed { name: Text, sum: Text }

// Without its line, the next run would take one of `kept_folders` for the user's.
pub fn write(files: [Listed], kept_folders: [Text]) -> Text {
  var lines = ""
  for file in files { lines.add("{file.sum}  {file.name}\n") }  // As `sha256sum -c` reads them.
  for name in kept_folders { lines.add("{kept_label}{name}/\n") }
  sealed(lines)
}

// The title ends with a checksum of the lines below it, so a line of the user's can't pass as ours.
fn sealed(lines: Str) -> Text { "{title} Seal: {checksum(lines)}\n{lines}" }

// Returns the listed files, the list itself and the folders that this program made. An earlier
// version's list has no seal.
pub fn read(folder: io.Folder) -> Spares {
  bytes = folder.read(file_name) catch io.Error { reason: :missing, .. } { return Spares {} }
  edited = Refusal.foreign_file(file_name)
  text = bytes.utf8() else fail edited
  (first_line, some(lines)) = text.cut('\n') else fail edited
  is_sealed = text == sealed(lines)
  if not is_sealed and first_line != title { fail edited }
  var ours = Spares {}
  ours.add(file_name, checksum(bytes))
  for line in lines.lines() {
    if is_sealed and line.strip_prefix(kept_label) is some(name) {
      ours.folders.add_all(folders_of([name]))
      continue
    }

    (sum, some(name)) = line.cut_text("  ") else fail edited
    if sum.size != 64 or codec.from_hex(sum) is none or name.contains(" ") { fail edited }
    ours.add(name, sum)
  }

  ours
}
