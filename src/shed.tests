// Trouble with the folder itself. The tests of the lock, saving and onlookers are in shed/.
import server/scenarios { remove_file, run_command, start_command, write_file }
import ./harness { ann_has_filed, interrupt, lobby, saved_season, with_game }
import ./probes { probes }

test "a damaged season is reported, and left as it is" (position: u16, flip: u8) with scenarios {
  with_game(lobby, () => {
    var saved = saved_season()
    at = Int(position) % saved.size
    if flip == 0 { saved.truncate(at) } else { saved[at] ^= flip }
    write_file("season", saved)
    expect run_command("join cat").exit_code == 4
    expect saved_season() == saved
  })
}

test "every command that uses the folder refuses a sticky one" with scenarios {
  with_game(ann_has_filed, () => {
    file_details.chmod(".", 0o1777)
    command = start_command("--as ann {each(probes.filter(probe => probe != "rules"))}")
    expect command.wait_for_exit(1s) == 4 and command.stderr().contains("sticky")
  })
}

test "a command whose folder is removed at any point says so, and blames nobody" with scenarios {
  (command, has_season) = each(("new", false), ("join bob", true))
  has_lock = each(false, true)
  with_game(["-f lane new", "-f lane join ann"], () => {
    if not has_season { remove_file("lane/season") }
    if not has_lock { remove_file("lane/.lock") }
    (result, removal) = interrupt("-f lane {command}", () => io.remove_tree("lane"))

    expect (result.exit_code, result.stderr) == (0, "")
      or (result.exit_code, result.stderr) == (4, "fence: the folder is missing\n")
      or (result.exit_code == 4 and has_season and result.stderr.contains("no season"))
  })
}
