// `write` refuses a folder that holds anything of the user's.
import codec
import io
import sha256
import server/scenarios { CommandResult, read_file, run_command, write_file }
import ../main { with_survey }
import ./tern { fixed_ship, keel_ship }
import ./writing { wrote_both }

test "a file that was added or edited is never destroyed" with scenarios {
  name = each("notes.txt", "nav.csv", "old/survey", "checksums.txt")
  was_written = each(true, false)
  with_survey(fixed_ship, () => {
    if was_written { expect run_command("write survey out").exit_code == 0 }
    write_file("out/{name}", "mine")
    stderr =
      "offsets: can't write out: that would destroy {name}, which isn't as offsets wrote it\n"
    expect run_command("write survey out") == CommandResult { exit_code: 3, stderr }
    expect read_file("out/{name}") == "mine"
  })
}

test "a note that's added to the list of checksums is never destroyed" with scenarios {
  with_survey(fixed_ship, () => {
    expect run_command("write survey out").exit_code == 0
    list = read_file("out/checksums.txt") else ""
    edited = each(list + "Loaded on Monday.\n", list.replace("nav.csv", "nav.csv (loaded)"))
    write_file("out/checksums.txt", edited)
    expect run_command("write survey out").exit_code == 3
    expect read_file("out/checksums.txt") == edited
  })
}

test "a file isn't destroyed because its checksum was added to the list" with scenarios {
  name = each("notes.txt", "nav.csv")
  with_survey(fixed_ship, () => {
    expect run_command("write survey out").exit_code == 0
    write_file("out/{name}", "mine")
    list = read_file("out/checksums.txt") else ""
    write_file("out/checksums.txt", "{list}{codec.hex(sha256.sha256("mine"))}  {name}\n")
    expect run_command("write survey out").exit_code == 3
    expect read_file("out/{name}") == "mine"
  })
}

test "a folder of the user's isn't destroyed because it's empty" with scenarios {
  was_written = each(true, false)
  with_survey(fixed_ship, () => {
    if was_written { expect run_command("write survey out").exit_code == 0 }
    write_file("out/cruise-12/x", "")
    scenarios.remove_file("out/cruise-12/x")
    stderr =
      "offsets: can't write out: that would destroy cruise-12, which isn't as offsets wrote it\n"
    expect run_command("write survey out") == CommandResult { exit_code: 3, stderr }
  })
}

test "a file that's named in place of the folder is never destroyed" with scenarios {
  with_survey(fixed_ship, () => {
    stderr = "offsets: can't write survey: it's a file, and only a folder can be replaced\n"
    expect run_command("write survey survey") == CommandResult { exit_code: 3, stderr }
    expect read_file("survey") == fixed_ship
  })
}

test "a folder of the user's isn't taken for a kept one because the list was edited to say so"
    with scenarios {
  has_seal = each(true, false)
  with_survey(keel_ship, () => {
    expect run_command("write survey out") == wrote_both
    io.make_folders("out/cruise-12")
    list =
      (read_file("out/checksums.txt") else "") + "# Kept for the hidden files in it: cruise-12/\n"
    unsealed = "{list.cut_text(" Seal: ").0}\n{list.cut('\n').1 else ""}"
    write_file("out/checksums.txt", if has_seal { list } else { unsealed })
    stderr = "offsets: can't write out: that would destroy checksums.txt, which isn't as offsets wrote it\n"
    expect run_command("write survey out") == CommandResult { exit_code: 3, stderr }
  })
}
