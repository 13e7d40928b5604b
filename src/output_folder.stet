// Replaces the output folder as a whole, so that it never mixes two surveys. A list of checksums in
// it tells this program's files from the user's, which are never removed. Hidden files are carried
// over to the new folder, and anything else of the user's stops the replacement.
import codec
import error
import file_details
import file_trees
import io
import sha256
import system

const list_name = "checksums.txt"

const list_title = "# Written by offsets, which replaces this folder if nothing in it has changed."

// Begins a line of the list that names a folder with none of this program's files left in it.
const kept_label = "# Kept for the hidden files in it: "

// A file or folder that this program didn't write, or that has been edited since.
pub data ForeignFile { name: Text }

// A hidden file that couldn't be carried over.
pub data NotKept { name: Text, reason: Text }

fn checksum(contents: [u8]) -> Text { codec.hex(sha256.sha256(contents)) }

// The form that `sha256sum -c` reads.
fn checksum_line(name: Str, contents: [u8]) -> Text { "{checksum(contents)}  {name}\n" }

// The title ends with a checksum of the lines below it, so a line of the user's can't pass as ours.
fn sealed(lines: Str) -> Text { "{list_title} Seal: {checksum(lines)}\n{lines}" }

// Returns each listed file's checksum, by its name, and the folders that this program made. An
// earlier version's list has no seal.
fn read_list(folder: Path) -> (Map<Text, Text>, Set<Text>) {
  bytes = io.read("{folder}/{list_name}") catch io.Error { reason: :missing, .. } {
    return (Map(), Set())
  }

  edited = ForeignFile { name: list_name }
  text = bytes.utf8() else fail edited
  (title, some(lines)) = text.cut('\n') else fail edited
  is_sealed = text == sealed(lines)
  if not is_sealed and title != list_title { fail edited }
  var listed = Map<Text, Text>(), kept = List<Text>()
  for line in lines.lines() {
    if is_sealed and line.strip_prefix(kept_label) is some(name) {
      kept.push(name)
      continue
    }

    (sum, some(name)) = line.cut_text("  ") else fail edited
    if sum.size != 64 or codec.from_hex(sum) is none or name.contains(" ") { fail edited }
    listed[name] = sum
  }

  folders = folders_of(listed.keys() + kept)
  (listed, folders)
}

// The folders that hold these files, at any depth.
fn folders_of(names: [Text]) -> Set<Text> {
  var folders = Set<Text>()
  for name in names {
    for at, byte in name.bytes {
      if byte == '/' { folders.add(name[..at]) }
    }
  }

  folders
}

fn is_hidden_file(entry: io.WalkEntry) -> Bool {
  (before, after) = entry.name.cut_last('/')
  name = after else before
  entry.stat.kind == :file
    and (name.starts_with(".") or name.lower_ascii() is "thumbs.db" | "desktop.ini")
}

// Returns the hidden files, which are all in folders that this program made.
fn refuse_foreign_files(folder: Path) -> List<io.WalkEntry> {
  if not io.exists(folder) { return [] }
  (listed, our_folders) = read_list(folder)
  entries = io.walk(folder, _ => true)
  for entry in entries {
    if entry.stat.kind == :folder or entry.name == list_name or is_hidden_file(entry) { continue }
    is_ours = entry.stat.kind == :file
      and listed.get(entry.name) is some(sum)
      and checksum(io.read(entry.path)) == sum
    if not is_ours { fail ForeignFile { name: entry.name } }
  }

  for entry in entries {
    if entry.stat.kind == :folder and not our_folders.has(entry.name) {
      fail ForeignFile { name: entry.name }
    }
  }

  entries.filter(is_hidden_file)
}

// Gives a file's folders the capitals that they have now, since a shared drive may not tell k=In
// from k=in. `new_folders` has each folder's name, by that name in lower case.
fn respelled(name: Str, new_folders: Map<Text, Text>) -> Text {
  for at, byte in reverse name.bytes {
    if byte == '/' and new_folders.get(name[..at].lower_ascii()) is some(folder) {
      return "{folder}{name[at..]}"
    }
  }

  name
}

// Returns false if the file has gone since it was found.
fn carry_over(edit tree: file_trees.TreeWriter, hidden: io.WalkEntry, new_name: Str) -> Bool {
  {
    file = file_details.open_regular_file(hidden.path)
    mode = file_details.metadata_of(file).mode
    tree.add_file(new_name, mode, add => file.read_with(chunk => add(chunk)))
  } catch e {
    reason = match e {
      io.Error { reason: :missing, .. } => return false
      io.Error(failure) => failure.unquoted()
      error.Error(failure) => "{failure}"
    }

    fail NotKept { name: hidden.name, reason }
  }

  true
}

// Copying may take a while, and what was saved in the folder meanwhile would go with the old one.
fn refuse_changes_since(folder: Path, copied: Map<Text, io.Stat>) {
  for entry in refuse_foreign_files(folder) {
    if copied.get(entry.name) != entry.stat {
      fail NotKept { name: entry.name, reason: "it changed just now, so try again" }
    }
  }
}

// `fill` is given a function that takes each file's name and text.
pub fn replace(folder: Path, fill: fn(fn(Str, Str) fails error.Error) fails error.Error) {
  claim if succeeds { refuse_foreign_files(folder) returned _ }

  options = system.TreeOptions {
    max_total_bytes: Size.largest(),
    max_entries: Size.largest(),
    mode: 0o666,
    replace_target: true,
    // A hidden file may have any name and mode.
    allow_control_chars: true,
    allow_executable: true,
  }

  file_trees.save_tree_with(folder, options, (edit tree) => {
    var lines = "", written = List<Text>()
    fill((name, text) => {
      tree.add_file(name, add => add(text))
      lines.add(checksum_line(name, text))
      written.push(name)
    })

    new_folders = Map.of(folders_of(written).keys(), name => (name.lower_ascii(), name))

    // Here no other run can be replacing the folder, and the swap comes soon after the last look.
    hidden = refuse_foreign_files(folder)
    new_names = hidden.map(entry => respelled(entry.name, new_folders))
    var copied = Map<Text, io.Stat>()
    for at, entry in hidden {
      if carry_over(edit tree, entry, new_names[at]) { copied[entry.name] = entry.stat }
    }

    // Without its line, the next run would take such a folder for the user's.
    for name in folders_of(new_names) {
      if not new_folders.has(name.lower_ascii()) { lines.add("{kept_label}{name}/\n") }
    }

    tree.add_file(list_name, add => add(sealed(lines)))
    if not hidden.is_empty() { refuse_changes_since(folder, copied) }
  })
}
