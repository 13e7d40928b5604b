import codec
import file_details
import sha256
import system { FakeDisk }
import unix { FakeProcess }

const written = ["top.svg", "k=in/a.csv", "k=out/p=up/a.csv"]
const names = ["top.svg", "k=in/a.csv", "a.csv", "k=in/notes.txt", "k/a.csv", "k=out/p=down/a.csv"]
const folders = ["k=in", "k=out/p=up", "k", "k=in/old", "p=up", "top"]

// What a user may do in the folder. A number picks one of those names, or a line of the list.
type Change =
  | save(u8)
  | save_and_list(u8)
  | make_folder(u8)
  | delete(u8)
  | repeat_line(u8)
  | drop_line(u8)

fn make(change: Change) {
  var lines = io.read_text("out/checksums.txt").lines().map(line => "{line}\n")
  match change {
    :save(at) => save_mine(names[Int(at) % names.size])
    :save_and_list(at) => {
      name = names[Int(at) % names.size]
      save_mine(name)
      lines.retain(line => not line.ends_with("  {name}\n"))
      lines.push("{codec.hex(sha256.sha256("mine"))}  {name}\n")
    }
    :make_folder(at) => io.make_folders(path_of(folders[Int(at) % folders.size]))
    :delete(at) => io.remove(path_of(written[Int(at) % written.size]))
    :repeat_line(at) => lines.push(lines[Int(at) % lines.size])
    :drop_line(at) => _ = lines.remove(Int(at) % lines.size)
  }

  io.save("out/checksums.txt", lines.join(""))
}

fn path_of(name: Str) -> Path {
  folder: Path = "out"
  folder.inside(name) else panic("the test's names are plain")
}

fn save_mine(name: Str) {
  if name.cut_last('/') is (folder, some(_)) { io.make_folders(path_of(folder)) }
  io.save(path_of(name), "mine")
}

// Each name in the folder, with its text if it's a file.
fn contents() -> List<(Text, Text?)> {
  var found = List<(Text, Text?)>()
  for entry in io.walk("out", _ => true) {
    found.push((entry.name, if entry.stat.kind == :file { io.read_text(entry.path) } else { none }))
  }

  found
}

test "a folder is replaced just when all that's in it is as it was written" (changes: [Change?; 3])
    with Fs, Disk, FileInfo, FileControl = FakeDisk.new(), Process = FakeProcess {} {
  replace("out", add => {
    for name in written { add(name, "old") }
  })

  ours = contents()
  for change in changes { make(change else continue) }
  before = contents()
  is_all_ours = before.all(entry => ours.has(entry))
  replace("out", add => add("b.csv", "new")) catch Refusal(:foreign_file(_)) {
    expect not is_all_ours and contents() == before
    return
  }

  expect is_all_ours and contents().map(((name, _)) => name) == ["b.csv", "checksums.txt"]
}

// A file of the user's may be of any size, and its name is enough to refuse it.
test "no file is read unless one of that name was written" (saved: [u8; 2])
    with Fs, Disk, FileInfo, FileControl = FakeDisk.new(), Process = FakeProcess {} {
  replace("out", add => {
    for name in written { add(name, "old") }
  })

  for at in saved { make(:save(at)) }
  for entry in io.walk("out", _ => true) {
    if names.has(entry.name) and not written.has(entry.name) { file_details.chmod(entry.path, 0) }
  }

  expect replace("out", add => add("b.csv", "new")) fails Refusal(:foreign_file(_))
}

const hidden_names = [".DS_Store", "._a.csv", "Thumbs.db", "DESKTOP.ini"]

const surveys: List<List<Text>> = [
  ["a.csv"],
  ["k=in/a.csv", "k=out/a.csv"],
  ["k=in/p=up/a.csv", "k=in/p=down/a.csv", "k=deep/p=up/a.csv"],
]

// What happens between two runs. A number picks one of those names, or a folder or a hidden file
// that's there.
type Visit = leave_hidden(folder: u8, name: u8, text: u8) | delete_hidden(u8)

fn is_hidden_name(name: Str) -> Bool { hidden_names.any(hidden => name.ends_with(hidden)) }

fn hidden_contents() -> List<(Text, Text?)> {
  contents().filter(((name, _)) => is_hidden_name(name))
}

fn pay(visit: Visit) {
  match visit {
    :leave_hidden(folder, name, text) => {
      var places: List<Text> = [""]
      for (found, held) in contents() {
        if held is none { places.push("{found}/") }
      }

      place = places[Int(folder) % places.size]
      io.save(path_of("{place}{hidden_names[Int(name) % hidden_names.size]}"), "{text}")
    }
    :delete_hidden(at) => {
      found = hidden_contents()
      if not found.is_empty() { io.remove(path_of(found[Int(at) % found.size].0)) }
    }
  }
}

test "hidden files stop no run, are all kept, and change nothing else" (
  runs: [([Visit?; 3], u8); 5],
) with Fs, Disk, FileInfo, FileControl = FakeDisk.new(), Process = FakeProcess {} {
  io.make_folders("out")
  for run, (visits, pick) in runs {
    for visit in visits { pay(visit else continue) }
    hidden = hidden_contents()
    files = surveys[Int(pick) % surveys.size]
    replace("out", add => {
      for name in files { add(name, "run {run}") }
    })

    expect hidden_contents() == hidden
    list = io.read_text("out/checksums.txt")
    expect not hidden_names.any(name => list.contains(name))
    for name in files { expect io.read_text(path_of(name)) == "run {run}" }

    // Nothing is left but those files, and the folders that they're in.
    wanted = files + hidden.map(((name, _)) => name) + ["checksums.txt"]
    for (name, _) in contents() {
      expect wanted.any(file => file == name or file.starts_with("{name}/"))
    }
  }
}

test "a hidden file follows a folder whose name changes only in its capitals"
    with Fs, Disk, FileInfo, FileControl = FakeDisk.new(), Process = FakeProcess {} {
  Fs.ignores_case = each(true, false)
  replace("out", add => {
    for name in ["K=in/p=Up/a.csv", "K=in/p=down/a.csv"] { add(name, "old") }
  })

  for name in ["K=in/Thumbs.db", "K=in/p=Up/.Notes", "K=in/p=down/.Notes"] { save_mine(name) }
  for _ in 0..2 {
    replace("out", add => add("k=In/p=up/a.csv", "new"))
    expect contents().filter(((_, text)) => text == "mine").map(((name, _)) => name)
      == ["k=In/Thumbs.db", "k=In/p=down/.Notes", "k=In/p=up/.Notes"]
  }
}
