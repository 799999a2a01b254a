# Over the Garden Fence

A gardening game for two or more neighbors who share a folder on a Linux machine. There's no server.
Each of you files a sealed plan for the week, and whoever files last, or first notices the deadline,
resolves them all. Your beans shade the next plot, your flowers feed it and your weeds invade it, so
a prize pumpkin takes bargaining. [RULES.txt](RULES.txt) has the rules, and so does `fence rules`.

     ╫════a═══════b═══════c════╫════a═══════b═══════c════╫
     ╫         lettuce beans   ╫ tomato                  ╫
    1╫         2       4       ╫ 4                       ╫
     ╫ ....... ░░░░░░░ v...... ╫ ░░░░░░░ ....... v...... ╫

## Playing
Build it with `stet release -o out/fence`, and put out/ on everyone's PATH. To try it alone, take two
plots:

    export FENCE_FOLDER=lane
    fence new --round 24h --seed 1
    fence join ann
    fence join bob
    fence start
    fence --as bob say "2 coins for flowers in c3?"
    fence --as ann plan 1 sow beans c1, sow flowers c3, sow lettuce b1
    fence --as bob plan 1 sow tomato a1, sow pumpkin a2, pay ann 2 if flowers c3
    fence account
    fence

`fence` alone shows the map, the weather and who has filed. `fence wait` prints what's said until the
week resolves, and then its account.

To play with others, use a folder that you can all write to, such as one of mode 770 in a group that
you share. Each of you joins from your own account, and needs no `--as`.

The exit code is 1 if the game refuses something, 2 for a mistyped command or plan, 3 for a late
plan, and 4 for trouble with the folder.

Plans are sealed as an envelope is. No command shows or replaces another user's, but anyone who may
write to the folder could cheat with a program of their own.

## What's proved
- A plan that's taken is recorded whole, for the week that it names, and leaves the others' alone.
  One that's refused changes nothing. It's late just if its week has closed or its deadline has come.
- Filing closes the week just if everyone else has filed. Otherwise a week closes as of its deadline,
  and only once that has come.
- If two gardeners' first plans for a week are both in time, swapping their arrival leaves exactly
  the same season. The code that resolves a week is given neither the time nor the user.
- No command saves a season that has lost or altered a resolved week of the one that it loaded.
- Payments neither make nor lose coins, and nobody is ever in debt.
- A user is only given the right to read and file plans for a plot that they joined with.
- Without a neighbor's pollen, a week's growth adds at most 3 pounds to a pumpkin, and twelve of
  those are short of a rosette.

## What's only tested
- That the lock and the save make each change happen once or not at all. That's tried with simulated
  races, kills, power cuts and failing disks, and with sixteen real processes that are killed at
  random.
- Growth, shade, pollen, weeds and which payments fall due, against a separate model over whole
  seasons. Reading plans, the map, the accounts and the show have examples.
- That no command shows another user's plan. The other user is a simulated one, and the files' modes
  are checked on a real disk. Neither real separate accounts nor a network mount has been tried.

A checksum on the saved season, and the version of the rules that wrote it, are checked at each read.
