// What the tests of `write` share.
import io
import sim
import server/scenarios { CommandResult, run_command, write_file }
import ./tern { keel_ship }

// What `write survey out` says of a ship with one mount, which has two positions.
pub const wrote_both = CommandResult {
  stdout: "Wrote out: 1 system, in 2 arrangements of the mounts.\n",
}

pub const stage_folder: Path = ".partial-tree-of-out"

pub fn files_in(folder: Path) -> Map<Text, Text> {
  files = io.walk(folder, _ => true).filter(entry => entry.stat.kind == :file)
  Map.of(files, entry => (entry.name, io.read_text(entry.path)))
}

// Returns the files that a write leaves in a folder that had just a hidden file.
fn written_with_hidden_file(folder: Path) -> Map<Text, Text> {
  write_file("{folder.display()}/.DS_Store", "Bud1")
  expect run_command("write survey {folder.display()}").exit_code == 0
  files_in(folder)
}

// Returns the files that are now in out, and those that the next write should leave there.
pub fn write_then_change_survey() -> (Map<Text, Text>, Map<Text, Text>) {
  old_files = written_with_hidden_file("out")
  write_file("survey", keel_ship.replace("2.8 m", "3.2 m"))
  (old_files, written_with_hidden_file("new"))
}

// More than any write in these tests makes.
const max_file_operations = 700

// Runs `write survey out`, and calls `act` just before one of its file operations. The test is run
// again for each of those. Also returns what `act` did, or none if the write ended first.
pub fn write_meanwhile<T: Owned>(act: concurrent fn(Int) -> T) -> (CommandResult, T?) {
  operation = each(1..=max_file_operations)
  (run, acted) =
    sim.pause_at_file_operation(operation, 1m, () => run_command("write survey out"), act)

  if operation == max_file_operations { expect acted is none }  // So no operation was left out.
  (run, acted)
}
