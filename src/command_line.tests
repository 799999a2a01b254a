// The options, and the samples in `fence rules` and README.md.
import server/scenarios { read_file_bytes, run_command }
import ./ahead
import ./harness { fence, lobby, with_game }

test "the folder comes from the option, or else the variable" with scenarios {
  with_game(["new --folder lane"], () => {
    _ = fence("FENCE_FOLDER=lane join ann")
    expect fence("FENCE_FOLDER=elsewhere -f lane").contains("ann")
    expect run_command("").exit_code == 4 and run_command("-f elsewhere").exit_code == 4
    expect read_file_bytes(".lock") is none
  })
}

test "the rules need no season, and their sample plans can be filed" with scenarios {
  with_game(lobby, () => {
    lines = fence("-f nowhere rules").lines().map(line => Text(line.trim()))
    samples = lines.filter(line => line.starts_with("fence plan 1 ") or line.starts_with("pay "))
    expect samples.size == 4

    _ = fence("start")
    for sample in samples {
      _ = fence("--as ann plan 1 {sample.trim_prefix("fence plan 1 ")}")
    }
  })
}

test "the rules' sample plan ahead can be left, and they give every reason to skip" with scenarios {
  with_game(lobby, () => {
    text = fence("rules")
    sample = text.lines().first_where(line => line.starts_with("    fence ahead ")) else ""
    expect fence("--as ann {sample.trim_prefix("    fence ")}").lines().size == 3
    expect ahead.Reason.all.all(reason => text.contains("\n  {reason.words}  "))
  })
}

test "the rules' sample try works" with scenarios {
  with_game(lobby, () => {
    sample = fence("rules").lines().first_where(line => line.starts_with("    fence try ")) else ""
    expect fence("--as ann {sample.trim_prefix("    fence ")}").lines() == [
      "Trying week 1: sow tomato c1, pay bob 3",
      "  c1 tomato: +4, now 4",
      "  paid bob 3 coins",
      "  ended the week with 7 coins",
      "Nothing was filed.",
    ]
  })
}

const readme: Str = embed "../README.md"

test "the commands in README.md run as shown, and draw its map" with scenarios {
  samples = readme.lines().filter(line => line.starts_with("    fence"))
  map_rows = readme.lines().filter(line => line.contains("╫"))
  with_game([], () => {
    told = samples.map(sample => fence(sample.trim_prefix("    fence"))).join("")
    expect not samples.is_empty() and not map_rows.is_empty()
    expect map_rows.all(row => told.contains(row.trim_prefix("    ")))
  })
}
