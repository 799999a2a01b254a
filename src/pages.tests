// What the overview, the accounts and the show say, in games that are played through the real main.
import server/scenarios { move_clock, run_command }
import ./harness { ann_has_filed, fence, replay_line, started, with_game }

test "the forecast is the weather that comes" with scenarios {
  with_game(ann_has_filed, () => {
    var forecast = "fair", seen = Set<Text>()
    for week in 1..=12 {
      outlook = fence("")
          .lines()
          .first_where(line => line.starts_with("Week "))
          .map(line => Text(line))
        else ""
      move_clock(24h)
      expect outlook.starts_with("Week {week} of 12 is {forecast}")
      expect fence("account").starts_with("Week {week} was {forecast}.")
      seen.add(forecast)

      expect outlook.ends_with("Then comes the show.") == (week == 12)
      forecast = outlook.cut_last(' ').1?.trim_suffix(".") else ""
    }

    expect seen.size == 3
  })
}

test "the deadline that's shown is the one that counts" with scenarios {
  with_game(ann_has_filed, () => {
    move_clock(90m)
    expect fence("").contains("or at 2027-03-02 09:00 UTC (in 22h 29m).")
    move_clock(22h + 29m)
    expect fence("").contains("Week 1 of 12")
    move_clock(1m)
    expect fence("").contains("or at 2027-03-03 09:00 UTC (in 23h 59m).")
  })
}

test "the account tells each gardener what their neighbor did to them" with scenarios {
  with_game(started, () => {
    expect run_command("account").exit_code == 1
    _ = fence("--as ann plan 1 sow beans c1, sow flowers c3, sow lettuce b1")
    _ = fence("--as bob plan 1 sow tomato a1, sow pumpkin a2")
    _ = fence("--as ann plan 2 water b, water c")
    _ = fence("--as bob plan 2 water a, pay ann 2 if flowers c3, pay ann 3 unless beans c1")
    expect fence("account") == fence("account 2") and run_command("account 3").exit_code == 1
    expect fence("account").starts_with("""
      Week 2 was wet.

      ann: water b, water c
        b1 lettuce: +5, now 7 and ripe, in the shade of own beans
        c1 beans: +4, now 8
        weeds will choke c1, c2, c3
        weeds blew into a2, a3
        got 2 coins from bob
        ended the week with 12 coins

      bob: water a, pay ann 2 if flowers c3, pay ann 3 unless beans c1
        a1 tomato: +1, now 5, in the shade of ann's beans
        a2 pumpkin: +4, now 6 lb, with pollen from ann's flowers
        weeds will choke c1, c2, c3
        weeds blew into a2, a3
        paid ann 2 coins
        kept 3 coins, as ann didn't meet the terms
        ended the week with 8 coins
      """)
  })
}

test "a week's account and its map read the same for the rest of the season" with scenarios {
  with_game(ann_has_filed, () => {
    var accounts = List<Text>()
    for week in 1..=12 {
      _ = fence("--as bob say Week {week}")
      move_clock(24h)
      accounts.push(fence("account"))
    }

    for at, account in accounts {
      expect fence("account {at + 1}") == account
      expect account.starts_with("Week {at + 1} was") and account.contains("in week {at + 1}:")
      expect fence("wait {at + 1}").starts_with(account.cut_text("\nSaid").0)
    }

    expect fence("wait") == fence("wait 12")
  })
}

test "the season ends with the show" with scenarios {
  with_game(ann_has_filed, () => {
    _ = fence("--as bob plan 1 sow pumpkin b1")
    move_clock(11 * 24h)
    expect fence("").lines().last_items(5) == [
      "         score  purse  last crops  pumpkin",
      "1.  bob     30     10           0    10 lb  best in show +10",
      "2.  ann     10     10           0     0 lb",
      "",
      replay_line(1).trim_end(),
    ]
    expect run_command("--as ann plan 12 rest").exit_code == 3
  })
}

test "a pumpkin that has a neighbor's flowers all season wins a rosette" with scenarios {
  with_game(started, () => {
    for week in 1..=12 {
      (anns, bobs) = match week {
        1 => ("sow pumpkin c2, sow flowers c1", "sow flowers a2")
        7 => ("sow flowers c1", "sow flowers a2")
        10 => ("", "sow tomato a3")
        else => ("", "")
      }

      _ = fence("--as ann plan {week} hoe c, water c {anns}")
      _ = fence("--as bob plan {week} hoe a, water a {bobs}")
    }

    expect fence("").lines().last_items(4) == [
      "1.  ann     99     10           0    54 lb  rosette +25, best in show +10",
      "2.  bob     25     10          15     0 lb",
      "",
      replay_line(1).trim_end(),
    ]
  })
}

test "the show sells every ripe crop" with scenarios {
  with_game(started, () => {
    for week in 1..=12 {
      plan = match week {
        9 => "hoe a, hoe b, hoe c"
        10 => "sow tomato b1, sow tomato b2, sow lettuce b3, water b"
        12 => "hoe b, water b"
        else => "rest"
      }

      _ = fence("--as ann plan {week} {plan}")
      _ = fence("--as bob plan {week} rest")
    }

    expect fence("").contains("""
      1.  ann     38     10          28     0 lb
      2.  bob     10     10           0     0 lb
      """)
  })
}

// The map and the show's table, after a season in which nobody files.
fn last_page(name: Str) -> Text {
  var page = ""
  with_game(["new --seed 1", "join {name}", "join bob", "start"], () => {
    move_clock(12 * 24h)
    page = fence("")
  })

  page
}

test "the map and the show's table stay lined up, whatever marks a name has" with scenarios {
  (name, columns) = each(("राम", 3), ("น้ำ", 2), ("தமிழ்", 4), ("Zoe\u{308}", 3), ("कृष्णकुमारी", 8))
  stand_in = "Q".repeat(columns)
  expect last_page(name) == last_page(stand_in).replace(stand_in, name)
}

test "a name that's too long for the map keeps its letters' marks" with scenarios {
  expect last_page("e\u{308}".repeat(50)) == last_page("Q".repeat(50)).replace("Q", "e\u{308}")
}
