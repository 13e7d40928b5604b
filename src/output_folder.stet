// Replaces the output folder as a whole, so that it never mixes two surveys. A list of checksums in
// it tells this program's files from the user's, which are never removed. Hidden files are carried
// over to the new folder, and anything else of the user's stops the replacement.
import codec
import error
import file_details
import file_trees { TreeWriter }
import io
import system
import ./refusal { Refusal }
import ./spares { Spares, checksum, folders_of, is_hidden_file, read_summed }
import ./stage

const list_name = "checksums.txt"

const list_title = "# Written by offsets, which replaces this folder if nothing in it has changed."

// Begins a line of the list that names a folder with none of this program's files left in it.
const kept_label = "# Kept for the hidden files in it: "

// The title ends with a checksum of the lines below it, so a line of the user's can't pass as ours.
fn sealed(lines: Str) -> Text { "{list_title} Seal: {checksum(lines)}\n{lines}" }

// Returns the listed files, the list itself and the folders that this program made. An earlier
// version's list has no seal.
fn read_list(folder: io.Folder) -> Spares {
  bytes = folder.read(list_name) catch io.Error { reason: :missing, .. } { return Spares {} }
  edited = Refusal.foreign_file(list_name)
  text = bytes.utf8() else fail edited
  (title, some(lines)) = text.cut('\n') else fail edited
  is_sealed = text == sealed(lines)
  if not is_sealed and title != list_title { fail edited }
  var ours = Spares {}
  ours.add(list_name, checksum(bytes))
  for line in lines.lines() {
    if is_sealed and line.strip_prefix(kept_label) is some(name) {
      ours.folders.add_all(folders_of([name]))
      continue
    }

    (sum, some(name)) = line.cut_text("  ") else fail edited
    if sum.size != 64 or codec.from_hex(sum) is none or name.contains(" ") { fail edited }
    ours.add(name, sum)
  }

  ours
}

// Returns the hidden files, which are all in folders that this program made.
fn refuse_foreign_files(folder: io.Folder, ours: Spares) -> List<io.Entry> {
  entries = folder.walk("", _ => true)
  ours.refuse_others(folder, entries.filter(entry => not is_hidden_file(entry)))
  entries.filter(is_hidden_file)
}

// Gives a file's folders the capitals that they have now, since a shared drive may not tell k=In
// from k=in. `new_folders` has each folder's name, by that name in lower case.
fn respelled(name: Str, new_folders: Map<Text, Text>) -> Text {
  for at, byte in reverse name.bytes {
    if byte == '/' and new_folders.get(name[..at].lower_ascii()) is some(folder) {
      return "{folder}{name[at..]}"
    }
  }

  name
}

// Returns the copy's checksum, or none if the file has gone since it was found.
fn carry_over(edit tree: TreeWriter, folder: io.Folder, name: Str, new_name: Str) -> Text? {
  var sum: Text? = none
  {
    file = folder.open(name)
    mode = file_details.metadata_of(file).mode
    tree.add_file(new_name, mode, add => sum = read_summed(file, chunk => add(chunk)))
  } catch e {
    reason = match e {
      io.Error { reason: :missing, .. } => return none
      io.Error(failure) => failure.unquoted()
      error.Error(failure) => "{failure}"
    }

    fail Refusal.hidden_file_not_kept(name, reason)
  }

  sum
}

// Builds the new tree, with a copy of each hidden file. Returns what's spare in it and in the old.
fn build(
  edit tree: TreeWriter,
  output: Path,
  fill: fn(fn(Str, Str) fails error.Error) fails error.Error,
) -> Spares {
  claim if succeeds {
    refuse_foreign_files(_, _) returned _ or io.exists(output) returned false
  }

  var lines = "", written = List<(Text, Text)>()
  fill((name, text) => {
    tree.add_file(name, add => add(text))
    sum = checksum(text)
    lines.add("{sum}  {name}\n")  // The form that `sha256sum -c` reads.
    written.push((name, sum))
  })

  var spares = Spares {}
  if io.exists(output) {
    folder = io.Folder.open_to_read(output)
    spares = read_list(folder)
    hidden = refuse_foreign_files(folder, spares)
    new_folders =
      Map.of(folders_of(written.map(file => file.0)).keys(), name => (name.lower_ascii(), name))
    new_names = hidden.map(entry => respelled(entry.name, new_folders))
    for at, entry in hidden {
      sum = carry_over(edit tree, folder, entry.name, new_names[at]) else continue
      spares.add(entry.name, sum)
      spares.add(new_names[at], sum)
    }

    // Without its line, the next run would take such a folder for the user's.
    for name in folders_of(new_names) {
      if not new_folders.has(name.lower_ascii()) { lines.add("{kept_label}{name}/\n") }
    }
  }

  list = sealed(lines)
  tree.add_file(list_name, add => add(list))
  spares.add(list_name, checksum(list))
  for (name, sum) in written { spares.add(name, sum) }
  spares
}

// `fill` is given a function that takes each file's name and text.
pub fn replace(folder: Path, fill: fn(fn(Str, Str) fails error.Error) fails error.Error) {
  claim if succeeds {
    refuse_foreign_files(_, _) returned _ or io.exists(folder) returned false
  }

  options = system.TreeOptions {
    max_total_bytes: Size.largest(),
    max_entries: Size.largest(),
    mode: 0o666,
    // A hidden file may have any name and mode.
    allow_control_chars: true,
    allow_executable: true,
  }

  stage.replace(folder, options, (edit tree) => build(edit tree, folder, fill))
}
