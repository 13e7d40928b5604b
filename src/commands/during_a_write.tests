// What happens while `write` runs: a save, a kill, a failing disk or a second write.
import io
import sim
import server/scenarios {
  CommandResult, check_all_or_nothing, check_concurrent, read_file, run_command, write_file,
}
import ../main { with_survey }
import ./tern { fixed_ship, keel_ship }
import ./writing { files_in, stage_folder, write_meanwhile, write_then_change_survey, wrote_both }

test "a note that's saved at any moment of a write survives" with scenarios {
  name = each("notes.txt", ".notes")
  with_survey(fixed_ship, () => {
    expect run_command("write survey out").exit_code == 0
    (_, saved) = write_meanwhile(_ => write_file("out/{name}", "mine"))
    if saved is not none { expect read_file("out/{name}") == "mine" }
  })
}

test "a file that's saved while the hidden files are being copied is never destroyed"
    with scenarios {
  (name, reason) = each(
    ("notes.txt", "that would destroy notes.txt, which isn't as offsets wrote it"),
    (".first", "the hidden file .first couldn't be kept: it changed just now, so try again"),
    (".new", "the hidden file .new couldn't be kept: it changed just now, so try again"),
  )
  with_survey(fixed_ship, () => {
    write_file("out/.first", "first hidden file")
    write_file("out/.second", "second hidden file")
    (run, was_saved) = write_meanwhile(_ => {
      is_copying = scenarios.count_files_containing("first hidden file") == 2
        and scenarios.count_files_containing("second hidden file") == 1
        and read_file("out/checksums.txt") is none
      if is_copying { write_file("out/{name}", "mine") }
      is_copying
    })

    if was_saved == true {
      expect run == CommandResult { exit_code: 3, stderr: "offsets: can't write out: {reason}\n" }
      expect read_file("out/{name}") == "mine"
    } else {
      expect run.exit_code == 0
    }
  })
}

// New files and edits, of the user's own files and of the program's.
const saved_names = [
  "drop-keel=lowered/notes.txt",
  "drop-keel=flush/.notes",
  ".DS_Store",
  "drop-keel=lowered/nav.csv",
  "checksums.txt",
  "cruise-12/log",
]

test "whatever is saved during a write stays, among all the old settings or all the new ones"
    with scenarios {
  set_time_limit(300s)
  name = saved_names[each(0..saved_names.size)]
  can_swap = each(true, false)
  with_survey(keel_ship, () => {
    scenarios.main_host().edit_disk(disk => disk.supports_swaps = can_swap)
    (old_files, new_files) = write_then_change_survey()
    (run, _) = write_meanwhile(_ => {
      // Where the disk can't swap, the folder is missing for a moment, and a save would fail.
      if io.exists("out") {
        write_file("out/{name}", "mine")
        write_file("saved", "")
      }
    })

    var expected = if run == wrote_both { new_files } else { old_files }
    if io.exists("saved") { expected[name] = "mine" }
    expect files_in("out") == expected
    if run != wrote_both { expect run.exit_code == 3 and run.stderr.contains(name) }
    expect not io.exists(stage_folder)
  })
}

test "a program that works inside the folder keeps what it manages to save" with scenarios {
  with_survey(keel_ship, () => {
    (old_files, new_files) = write_then_change_survey()
    inside = io.Folder.open_to_edit("out/drop-keel=flush")
    (run, _) = write_meanwhile(_ => {
      inside.save("log", "mine") catch io.Error { reason: :missing, .. } { return }
      write_file("saved", "")
    })

    var expected = if run == wrote_both { new_files } else { old_files }
    if io.exists("saved") { expected["drop-keel=flush/log"] = "mine" }
    expect files_in("out") == expected and not io.exists(stage_folder)
  })
}

// Runs `write survey out`, with `name` saved in the old folder just as that's swapped out. Then
// calls `act`, at each of the file operations that follow in turn.
fn write_with_late_file(name: Str, act: concurrent fn(Int)) -> scenarios.HostProcess {
  (old_folder, old_list) = (io.Folder.open_to_edit("out"), read_file("out/checksums.txt"))
  process = scenarios.start_command("write survey out")
  var is_swapped = false
  while not is_swapped {
    expect process.exit_code() is none
    is_swapped = sim.pause_at_file_operation(
      1,
      1m,
      () => sim.sleep(1ms),
      _ => {
        if read_file("out/checksums.txt") == old_list { return false }
        old_folder.save(name, "first save")
        true
      },
    ).1 else false
  }

  operation = each(1..=300)
  (_, acted) = sim.pause_at_file_operation(operation, 1m, () => process.wait_for_exit(1m), act)
  if operation == 300 { expect acted is none }  // So no operation was left out.
  process
}

test "a late file outlasts a kill, and the next write finds it" with scenarios {
  set_time_limit(120s)
  (name, can_swap) = (each("notes.txt", ".notes"), each(true, false))
  with_survey(keel_ship, () => {
    scenarios.main_host().edit_disk(disk => disk.supports_swaps = can_swap)
    (old_files, new_files) = write_then_change_survey()
    _ = write_with_late_file(name, caller => sim.kill(caller))
    expect run_command("write survey out").exit_code == if name == ".notes" { 0 } else { 3 }
    var found = files_in("out")
    expect found.swap_remove(name) == "first save"
    expect found == new_files or name == "notes.txt" and found == old_files
    expect not io.exists(stage_folder)
  })
}

test "after a kill, a hidden file's late edit takes the place of its copy" with scenarios {
  with_survey(keel_ship, () => {
    var expected = write_then_change_survey().1
    expected[".DS_Store"] = "first save"
    _ = write_with_late_file(".DS_Store", caller => sim.kill(caller))
    expect run_command("write survey out") == wrote_both
    expect files_in("out") == expected and not io.exists(stage_folder)
  })
}

test "after a kill, a late edit of the old settings is kept, and replaces none of the new ones"
    with scenarios {
  name = "drop-keel=lowered/nav.csv"
  with_survey(keel_ship, () => {
    (old_files, new_files) = write_then_change_survey()
    _ = write_with_late_file(name, caller => sim.kill(caller))
    run = run_command("write survey out")
    expect run.exit_code == 3 and run.stderr.contains(name)
    if io.exists(stage_folder) {
      expect read_file("{stage_folder}/tree/{name}") == "first save"
      expect files_in("out") == new_files
    } else {
      var expected = copy old_files
      expected[name] = "first save"
      expect files_in("out") == expected
    }
  })
}

test "a file that's saved while a late one is being refused is kept too" with scenarios {
  set_time_limit(120s)
  name = each("more.txt", "notes.txt")
  with_survey(keel_ship, () => {
    (old_files, _) = write_then_change_survey()
    process = write_with_late_file("notes.txt", _ => {
      write_file("out/{name}", "second save")
      write_file("saved", "")
    })

    expect process.exit_code() == 3
    var expected = copy old_files
    expected["notes.txt"] = "first save"
    stranded = ".partial-tree-of-out/tree/notes.txt"
    if name == "notes.txt" and read_file(stranded) == "second save" {
      stderr = "offsets: can't write out: {stranded} may hold work of yours, and couldn't be put back. Move it somewhere safe\n"
      expect process.stderr() == stderr
      expect run_command("write survey out") == CommandResult { exit_code: 3, stderr }
      expect read_file(stranded) == "second save"
      scenarios.remove_file(stranded)
    } else if io.exists("saved") {
      expected[name] = "second save"
    }

    expect files_in("out") == expected
    for saved in ["notes.txt", name] { io.remove("out/{saved}") }
    expect run_command("write survey out") == wrote_both and not io.exists(stage_folder)
  })
}

test "whatever fails, the folder holds the old settings or the new ones" with scenarios {
  with_survey(fixed_ship, () => {
    expect run_command("write survey out").exit_code == 0
    write_file("survey", keel_ship)
    check_all_or_nothing("write survey out")
  })
}

test "on a disk that can't swap, the next write mends whatever failed, with the hidden files"
    with scenarios {
  with_survey(keel_ship, () => {
    scenarios.main_host().edit_disk(disk => disk.supports_swaps = false)
    (_, new_files) = write_then_change_survey()
    simulate(() => _ = run_command("write survey out"))
    expect run_command("write survey out") == wrote_both
    expect files_in("out") == new_files and not io.exists(stage_folder)
  })
}

test "a folder that an earlier version had set aside when it was killed is put back"
    with scenarios {
  with_survey(keel_ship, () => {
    (_, new_files) = write_then_change_survey()
    write_file(".partial-tree-of-out/.partial-tree-lock", "")
    write_file(".partial-tree-of-out/.partial-tree-77/top.svg", "unfinished")
    io.rename("out", "{stage_folder}/.partial-tree-77-old")
    expect run_command("write survey out") == wrote_both
    expect files_in("out") == new_files and not io.exists(stage_folder)
  })
}

test "two writes at once act as if one ran after the other" with scenarios {
  with_survey(fixed_ship, () => {
    expect run_command("write survey out").exit_code == 0
    write_file("other", keel_ship)
    check_concurrent("write survey out", "write other out", busy: ["it's busy"])
  })
}
