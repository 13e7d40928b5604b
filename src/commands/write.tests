// What `write` makes, and which folders it will replace.
import codec
import file_details
import io
import sha256
import server/scenarios { CommandResult, read_file, run_command, write_file }
import ../main { with_survey }
import ./tern { drop_keel, fixed_ship, keel_ship, mast, nav, tern }
import ./writing { files_in, stage_folder, write_then_change_survey, wrote_both }

test "write makes settings and drawings for every combination of positions" with scenarios {
  sliding_pole = """
    mount pole position up position half 1 m down position down 2 m down
    sensor usbl from granite 1 m port on pole
    """
  with_survey(tern([mast, drop_keel, sliding_pole, nav("mast")]), () => {
    expect run_command("write survey out")
      == CommandResult { stdout: "Wrote out: 1 system, in 6 arrangements of the mounts.\n" }
    for (keel_at, adcp) in [("flush", "25.000"), ("lowered", "27.800")] {
      for (pole_at, usbl) in [("up", 20), ("half", 21), ("down", 22)] {
        for (view, title) in [("top", "Top view"), ("side", "Side view, from starboard")] {
          svg = read_file("out/drop-keel={keel_at}/pole={pole_at}/{view}.svg") else ""
          expect svg.contains(">{title}, with drop-keel {keel_at}, with pole {pole_at}<")
        }

        text = read_file("out/drop-keel={keel_at}/pole={pole_at}/nav.csv") else ""
        expect text.contains("# with drop-keel {keel_at}\n# with pole {pole_at}\n")
        expect text.contains("\nadcp,mast,ship-axes,-6.000,0.000,{adcp},")
        expect text.contains("\nusbl,mast,ship-axes,-10.000,-1.000,{usbl}.000,")
      }
    }
  })
}

test "nothing is left over from an older survey" with scenarios {
  with_survey(keel_ship, () => {
    expect run_command("write survey out").exit_code == 0
    write_file("survey", fixed_ship)
    expect run_command("write survey out").exit_code == 0
    expect read_file("out/drop-keel=lowered/nav.csv") is none
    expect read_file("out/nav.csv") is not none
  })
}

test "too many combinations are refused before anything is written" with scenarios {
  var text = tern([mast])
  for at in 0..40 {
    text.add("mount m{at} position a position b 1 m up\npoint p{at} from mast 1 m up on m{at}\n")
  }

  with_survey(text, () => {
    stderr = "offsets: survey:31: the mounts have over 10,000 combinations of positions\n"
    expect run_command("write survey out") == CommandResult { exit_code: 2, stderr }
  })
}

test "a folder from which a file was deleted is still replaced" with scenarios {
  with_survey(fixed_ship, () => {
    expect run_command("write survey out").exit_code == 0
    write_file("survey", keel_ship)
    expect run_command("write survey other").exit_code == 0
    write_file("copy/checksums.txt", read_file("out/checksums.txt") else "")
    write_file("copy/top.svg", read_file("out/top.svg") else "")
    expect run_command("write survey copy").exit_code == 0
    expect read_file("copy/checksums.txt") == read_file("other/checksums.txt")
  })
}

test "a folder whose list has no seal, as an earlier version wrote it, is still replaced"
    with scenarios {
  title = "# Written by offsets, which replaces this folder if nothing in it has changed.\n"
  (note, exit_code) = each(("", 0), ("Loaded on Monday.\n", 3), ("Loaded  on Monday.\n", 3))
  with_survey(fixed_ship, () => {
    write_file("out/top.svg", "old")
    write_file("out/checksums.txt", "{title}{codec.hex(sha256.sha256("old"))}  top.svg\n{note}")
    expect run_command("write survey out").exit_code == exit_code
  })
}

test "a folder of settings that was made read-only is still replaced" with scenarios {
  with_survey(keel_ship, () => {
    (_, new_files) = write_then_change_survey()
    file_details.chmod("out/drop-keel=flush", 0o555)
    expect run_command("write survey out") == wrote_both
    expect files_in("out") == new_files and not io.exists(stage_folder)
  })
}

test "another user's folder is refused with advice that works" with scenarios {
  stderr = "offsets: can't write out: it belongs to another user, so move that folder aside, or name a new one\n"
  with_survey(keel_ship, () => {
    (old_files, _) = write_then_change_survey()
    file_details.chmod("out", 0o777)
    file_details.chown("out", 1001, none)
    expect run_command("write survey out") == CommandResult { exit_code: 3, stderr }
    expect files_in("out") == old_files and not io.exists(stage_folder)

    expect run_command("write survey other").exit_code == 0
    io.rename("out", "theirs")
    expect run_command("write survey out") == wrote_both
  })
}

test "so is what another user's write has left beside the folder" with scenarios {
  is_private = each(true, false)
  stderr = "offsets: can't write out: .partial-tree-of-out is from another user's write. Unless that's still running, move that folder aside, or name a new output folder\n"
  with_survey(keel_ship, () => {
    write_file("{stage_folder}/tree/notes.txt", "theirs")
    file_details.chown(stage_folder, 1001, none)
    if is_private {
      scenarios.main_host().edit_disk(disk => disk.denied = ["{stage_folder}/lock"])
    }

    expect run_command("write survey out") == CommandResult { exit_code: 3, stderr }
    io.rename(stage_folder, "theirs")
    scenarios.main_host().edit_disk(disk => disk.denied = [])
    expect run_command("write survey out") == wrote_both
    expect read_file("theirs/tree/notes.txt") == "theirs"
  })
}

test "a shared drive that gives this user's files to another name refuses nothing" with scenarios {
  with_survey(keel_ship, () => {
    scenarios.main_host().edit_disk(disk => disk.mapped_user = 65534)
    for _ in 0..2 { expect run_command("write survey out") == wrote_both }
  })
}
