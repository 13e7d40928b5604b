// Replaces the output folder as a whole, so that it never mixes two surveys. A list of checksums in
// it tells this program's files from the user's, which are never removed.
import codec
import error
import file_trees
import io
import sha256
import system

const list_name = "checksums.txt"

const list_title =
  "# Written by offsets, which replaces this folder if nothing in it has changed.\n"

// A file in the output folder that this program didn't write, or that has been edited since.
pub data ForeignFile { name: Text }

// The form that `sha256sum -c` reads.
fn checksum_line(name: Str, contents: [u8]) -> Text {
  "{codec.hex(sha256.sha256(contents))}  {name}"
}

fn is_checksum_line(line: Str) -> Bool {
  (checksum, some(name)) = line.cut_text("  ") else return false
  checksum.size == 64 and codec.from_hex(checksum) is not none and not name.contains(" ")
}

fn listed_lines(folder: Path) -> Set<Text> {
  bytes = io.read("{folder}/{list_name}") catch io.Error { reason: :missing, .. } { return Set() }
  lines = bytes.utf8()?.strip_prefix(list_title) else fail ForeignFile { name: list_name }
  if not lines.lines().all(is_checksum_line) { fail ForeignFile { name: list_name } }
  Set.of(lines.lines().map(line => Text(line)))
}

fn refuse_foreign_files(folder: Path) {
  if not io.exists(folder) { return }
  listed = listed_lines(folder)
  for entry in io.walk(folder, _ => true) {
    if entry.stat.kind == :folder or entry.name == list_name { continue }
    is_ours = entry.stat.kind == :file
      and not listed.is_empty()
      and listed.has(checksum_line(entry.name, io.read(entry.path)))
    if not is_ours { fail ForeignFile { name: entry.name } }
  }
}

// `fill` is given a function that takes each file's name and text.
pub fn replace(folder: Path, fill: fn(fn(Str, Str) fails error.Error) fails error.Error) {
  claim if succeeds { refuse_foreign_files(folder) returned _ }

  options = system.TreeOptions {
    max_total_bytes: Size.largest(),
    max_entries: Size.largest(),
    mode: 0o666,
    replace_target: true,
  }

  file_trees.save_tree_with(folder, options, (edit tree) => {
    var list = Text(list_title)
    fill((name, text) => {
      tree.add_file(name, add => add(text))
      list.add("{checksum_line(name, text)}\n")
    })

    tree.add_file(list_name, add => add(list))

    // Here no other run can be replacing the folder, and the swap comes right after.
    refuse_foreign_files(folder)
  })
}
