// `write` carries hidden files over to the new folder.
import file_details
import io
import server/scenarios {
  CommandResult, check_all_or_nothing, check_concurrent, read_file, run_command, write_file,
}
import ../main { with_survey }
import ./tern { fixed_ship, keel_ship, mast, tern }
import ./writing { write_meanwhile, wrote_both }

test "hidden files don't stop write, and are kept" with scenarios {
  hidden = [
    ("out/.DS_Store", "Bud1 again\n"),
    ("out/Desktop.ini", "[.ShellClassInfo]\n"),
    ("out/drop-keel=flush/THUMBS.DB", "thumbs\n"),
    ("out/drop-keel=lowered/._nav.csv", "Mac OS X\n"),
  ]
  stdout = """
    From granite, with drop-keel lowered:
      adcp  4.0000 m forward  0.0000 m starboard  8.3000 m down

    Every entry matches the survey, within rounding.

    """
  survey = keel_ship.replace("granite 5 m", "granite 5.1 m")
  with_survey(survey, () => {
    write_file("out/.DS_Store", "Bud1\n")
    expect run_command("write survey out") == wrote_both
    expect read_file("out/.DS_Store") == "Bud1\n"

    write_file("survey", survey.replace("2.8 m", "3.2 m"))
    for (path, text) in hidden { write_file(path, text) }
    expect run_command("write survey out") == wrote_both
    for (path, text) in hidden { expect read_file(path) == text }
    expect run_command("back survey out/drop-keel=lowered/nav.csv") == CommandResult { stdout }

    // The list has a checksum of each of the settings and drawings.
    expect run_command("write survey plain").exit_code == 0
    expect read_file("out/checksums.txt") == read_file("plain/checksums.txt")
  })
}

test "whatever else stops write is named, though there are hidden files beside it" with scenarios {
  (path, named) = each(
    ("drop-keel=lowered/nav.csv", "drop-keel=lowered/nav.csv"),
    ("notes.txt", "notes.txt"),
    ("Thumbs.db.txt", "Thumbs.db.txt"),
    ("my-desktop.ini", "my-desktop.ini"),
    ("old.DS_Store", "old.DS_Store"),
    ("drop-keel=flush/old.DS_Store", "drop-keel=flush/old.DS_Store"),
    (".backup/nav.csv", ".backup/nav.csv"),
    (".backup/.DS_Store", ".backup"),
    ("Thumbs.db/.DS_Store", "Thumbs.db"),
    ("drop-keel=half/Thumbs.db", "drop-keel=half"),
  )
  was_written = each(true, false)
  with_survey(keel_ship, () => {
    if was_written {
      expect run_command("write survey out") == wrote_both
      write_file("out/drop-keel=flush/.DS_Store", "Bud1\n")
    }

    write_file("out/.DS_Store", "Bud1\n")
    write_file("out/thumbs.db", "thumbs\n")
    write_file("out/{path}", "mine")
    stderr =
      "offsets: can't write out: that would destroy {named}, which isn't as offsets wrote it\n"
    expect run_command("write survey out") == CommandResult { exit_code: 3, stderr }
    expect read_file("out/{path}") == "mine" and read_file("out/.DS_Store") == "Bud1\n"
  })
}

test "a position that has left the survey keeps only its hidden files, and stops no later write"
    with scenarios {
  with_survey(keel_ship, () => {
    expect run_command("write survey out") == wrote_both
    write_file("out/drop-keel=lowered/.notes", "mine")
    write_file("survey", keel_ship.replace("lowered", "deep"))
    for _ in 0..2 {
      expect run_command("write survey out") == wrote_both
      expect io.list_names("out/drop-keel=lowered") == [".notes"]
      expect read_file("out/drop-keel=lowered/.notes") == "mine"
      expect read_file("out/checksums.txt")?.contains(".notes") == false
    }

    scenarios.remove_file("out/drop-keel=lowered/.notes")
    expect run_command("write survey out") == wrote_both
    expect io.list_names("out") == ["checksums.txt", "drop-keel=deep", "drop-keel=flush"]
  })
}

test "a draft of a survey that's hidden in such a position can still be checked" with scenarios {
  with_survey(keel_ship, () => {
    expect run_command("write survey out") == wrote_both
    write_file("out/drop-keel=lowered/.draft", tern([mast]))
    checked = run_command("check out/drop-keel=lowered/.draft")
    write_file("survey", keel_ship.replace("lowered 2.8 m", "deep 3.2 m"))
    expect run_command("write survey out") == wrote_both
    expect io.list_names("out/drop-keel=lowered") == [".draft"]
    expect checked.exit_code == 0 and run_command("check out/drop-keel=lowered/.draft") == checked
  })
}

test "a hidden file that can't be copied is named, and never destroyed" with scenarios {
  (name, mode, reason) = each(
    (".notes", 0, "out/.notes: access is denied"),
    (".partial-tree-of-x", 0o644, "the path or the operation is invalid"),
  )
  with_survey(keel_ship, () => {
    write_file("out/{name}", "mine")
    file_details.chmod("out/{name}", mode)
    stderr = "offsets: can't write out: the hidden file {name} couldn't be kept: {reason}\n"
    expect run_command("write survey out") == CommandResult { exit_code: 3, stderr }
    expect read_file("out/{name}") == "mine"
  })
}

test "whatever fails, the hidden files are kept" with scenarios {
  with_survey(keel_ship, () => {
    expect run_command("write survey out").exit_code == 0
    write_file("out/.notes", "mine")
    write_file("out/drop-keel=lowered/.notes", "mine too")
    write_file("survey", fixed_ship)
    check_all_or_nothing("write survey out")
    expect read_file("out/.notes") == "mine"
      and read_file("out/drop-keel=lowered/.notes") == "mine too"
  })
}

test "two writes at once keep a hidden file" with scenarios {
  with_survey(fixed_ship, () => {
    write_file("out/.notes", "mine")
    write_file("other", keel_ship)
    check_concurrent("write survey out", "write other out", busy: ["it's busy"])
    expect read_file("out/.notes") == "mine"
  })
}

test "a hidden file that goes away during a write doesn't stop it" with scenarios {
  with_survey(keel_ship, () => {
    write_file("out/.DS_Store", "Bud1")
    (run, _) = write_meanwhile(_ => io.remove("out/.DS_Store"))
    expect run == wrote_both
  })
}
