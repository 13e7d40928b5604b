// Replaces the output folder as a whole, so that it never mixes two surveys. No file of the user's
// is lost, because:
//
// 1. A file only counts as spare if this program wrote it, or has copied it, and its bytes are
//    still the same (spares.stet). The list of checksums says what an earlier run wrote.
// 2. Hidden files are copied to the new folder, and anything else that isn't spare stops the
//    replacement (this file).
// 3. The old folder is looked at again once it has been swapped out, and only what's spare is ever
//    removed from it (stage.stet).
import error
import file_details
import file_trees { TreeWriter }
import io
import system
import ./checksum_list { Listed }
import ./refusal { Refusal }
import ./spares { Spares, checksum, folders_of, is_hidden_file, read_summed }
import ./stage

// `fill` is given a function that takes each file's name and text.
pub fn replace(output: Path, fill: fn(fn(Str, Str) fails error.Error) fails error.Error) {
  // The folder that's replaced is the one that was looked at for the user's files.
  claim if succeeds { refuse_foreign_files(output) returned _ }
  claim before stage.replace(replaced, _, _) { identical(replaced, output) }

  options = system.TreeOptions {
    max_total_bytes: Size.largest(),
    max_entries: Size.largest(),
    mode: 0o666,
    // A hidden file may have any name and mode.
    allow_control_chars: true,
    allow_executable: true,
  }

  stage.replace(output, options, (edit tree) => build(edit tree, output, fill))
}

// Builds the new tree. Returns what's spare in it and in the old one.
fn build(
  edit tree: TreeWriter,
  output: Path,
  fill: fn(fn(Str, Str) fails error.Error) fails error.Error,
) -> Spares {
  claim if succeeds { refuse_foreign_files(output) returned _ }

  var written = List<Listed>()
  fill((name, text) => written.push(add_file(edit tree, name, text)))

  var spares = Spares {}, kept_folders = List<Text>()
  if take refuse_foreign_files(output) is some(found) {
    OldFolder { folder, ours, hidden } = take found
    spares = ours
    kept_folders = carry_over_all(edit tree, folder, hidden, written, edit spares)
  }

  list = add_file(edit tree, checksum_list.file_name, checksum_list.write(written, kept_folders))
  spares.add(list.name, list.sum)
  for file in written { spares.add(file.name, file.sum) }
  spares
}

fn add_file(edit tree: TreeWriter, name: Str, text: Str) -> Listed {
  tree.add_file(name, add => add(text))
  Listed { name, sum: checksum(text) }
}

// An output folder that holds only what this program wrote, and hidden files in its folders.
type OldFolder { folder: io.Folder, ours: Spares, hidden: List<io.Entry> }

// Returns none if there's no output folder yet.
fn refuse_foreign_files(output: Path) -> OldFolder? {
  // If there is one, then that's the folder whose entries are judged.
  claim if succeeds {
    io.exists(output) returned false or any io.Folder.open_to_read(path) returned opened {
      identical(path, output)
        and any Spares.refuse_others(_, judged, _) returned _ { identical(judged, opened) }
    }
  }

  if not io.exists(output) { return none }
  folder = io.Folder.open_to_read(output)
  ours = checksum_list.read(folder)
  entries = folder.walk("", _ => true)
  ours.refuse_others(folder, entries.filter(entry => not is_hidden_file(entry)))
  OldFolder { folder, ours, hidden: entries.filter(is_hidden_file) }
}

// Copies the hidden files, which makes both the originals and the copies spare. Returns the folders
// that are kept just for them.
fn carry_over_all(
  edit tree: TreeWriter,
  folder: io.Folder,
  hidden: [io.Entry],
  written: [Listed],
  edit spares: Spares,
) -> List<Text> {
  new_folders =
    Map.of(folders_of(written.map(file => file.name)).keys(), name => (name.lower_ascii(), name))
  new_names = hidden.map(entry => respelled(entry.name, new_folders))
  for at, entry in hidden {
    sum = carry_over(edit tree, folder, entry.name, new_names[at]) else continue
    spares.add(entry.name, sum)
    spares.add(new_names[at], sum)
  }

  folders_of(new_names).keys().filter(name => not new_folders.has(name.lower_ascii()))
}

// Gives a file's folders the capitals that they have now, since a shared drive may not tell k=In
// from k=in. `new_folders` has each folder's name, by that name in lower case.
fn respelled(name: Str, new_folders: Map<Text, Text>) -> Text {
  for at, byte in reverse name.bytes {
    if byte == '/' and new_folders.get(name[..at].lower_ascii()) is some(folder) {
      return "{folder}{name[at..]}"
    }
  }

  name
}

// Returns the copy's checksum, or none if the file has gone since it was found.
fn carry_over(edit tree: TreeWriter, folder: io.Folder, name: Str, new_name: Str) -> Text? {
  var sum: Text? = none
  {
    file = folder.open(name)
    mode = file_details.metadata_of(file).mode
    tree.add_file(new_name, mode, add => sum = read_summed(file, chunk => add(chunk)))
  } catch e {
    reason = match e {
      io.Error { reason: :missing, .. } => return none
      io.Error(failure) => failure.unquoted()
      error.Error(failure) => "{failure}"
    }

    fail Refusal.hidden_file_not_kept(name, reason)
  }

  sum
}
