# Over the Garden Fence

A gardening game for two or more neighbors who share a folder on a Linux machine. There's no server.
Each of you files a sealed plan for the week, and whoever files last, or first notices the deadline,
resolves them all. Your beans shade the next plot, your flowers feed it and your weeds invade it, so
a prize pumpkin takes bargaining. [RULES.txt](RULES.txt) has the rules, and so does `fence rules`.

     ╫════a═══════b═══════c════╫════a═══════b═══════c════╫
     ╫         lettuce beans   ╫ tomato                  ╫
    1╫         2       4       ╫ 4                       ╫
     ╫ ....... ░░░░░░░ v...... ╫ ░░░░░░░ ....... v...... ╫

## Playing
Build it with `stet release -o out/fence`, and put out/ on everyone's PATH. To try it alone, take two
plots:

    export FENCE_FOLDER=lane
    fence new --round 24h --seed 1
    fence join ann
    fence join bob
    fence start
    fence --as bob say "2 coins for flowers in c3?"
    fence --as ann plan 1 sow beans c1, sow flowers c3, sow lettuce b1
    fence --as bob plan 1 sow tomato a1, sow pumpkin a2, pay ann 2 if flowers c3
    fence account
    fence

`fence` alone shows the map, the weather and who has filed. `fence wait` prints what's said until the
week resolves, and then its account.

If another season takes this one's place, `wait` exits with 4 and prints nothing of it. A season is
another if its seed differs, or if it doesn't begin with the gardeners and resolved weeks that this
`wait` has already seen. So it can't tell an older copy that only lacks talk, plans or the start, or a
new season with the same seed and gardeners before it has seen a week resolve. A command that's run
afterwards carries on from the season that's there.

To spot a slip in time, try a plan first. `fence try` prints your part of the open week's account, as
it would be with that plan if nobody else did anything, less any weeds that will blow in. It files
nothing.

    fence --as ann try sow tomato b2, hoe c, pay bob 3

If you'll be away, leave a plan ahead. It counts in each of its weeks that reaches the deadline
without your plan, less whatever doesn't suit the plot by then. `fence ahead` alone lists yours.

    fence --as ann ahead 5-7 pick b1, sow lettuce b1, water b, hoe b, pay bob 2 if flowers c2

Seasons that were begun before there were plans ahead carry on, and can use them. Once this copy of
the game has saved a season, older ones refuse it, so have everyone update together.

To play with others, use a folder that you can all write to, such as one of mode 770 in a group that
you share. Each of you joins from your own account, and needs no `--as`.

Somebody who may only read the folder is an onlooker. `status`, `account`, `wait`, `try` and `ahead`
alone answer them as they would a player, and a command that would change the season exits with 4.
While a week is overdue, they're refused until a player has resolved it, but their `wait` just waits.

A name may have combining marks, as राम and น้ำ do, and an accented letter is the same whether it's
typed as one character or two. An older copy of the game may refuse a season with such a name, and
call it damaged, so have everyone update first. Names that only look alike, such as ann with a Latin
a and with a Cyrillic а, are different gardeners. So are those that differ by Turkish ı, such as Işık
and IŞIK.

Whoever chooses a seed can know its weather and weeds, so leave `--seed` out of a real contest. The
game then draws one from over 10^18, which are too many to try. No command prints the seed until week
12 has resolved. Then it follows the show's table, so that you can replay the season.

The exit code is 1 if the game refuses something, 2 for a mistyped command or plan, 3 for a late
plan, and 4 for trouble with the folder.

Plans, and plans ahead, are sealed as an envelope is. No command shows or replaces another user's,
but anyone who may read the folder could peek, as by closing the week in a copy of it or by watching
its file grow, and anyone who may write to it could forge one. `ps` can also show a plan while its
command runs. The seed is kept on the same trust, since it's in the folder too. The game also trusts
your clocks: one that's ahead closes weeks early.

## What's proved
A plan is *workable* if it has at most 4 jobs, each job suits its bed once the earlier ones are done,
and its payments fit in your purse.

- **A filed plan counts whole.** A workable plan for the open week is taken if it's on time. It's
  recorded for the week that it names, and leaves the others' alone. One that's refused changes no
  plan. When its week closes, every job is done and every payment whose terms are met is made,
  whatever the others planned. It counts in no later week. `plan` only succeeds if the saved season
  has that very plan.
- **Trying a plan.** `try` saves nothing, except that it closes overdue weeks. Until week 12 has
  closed, it takes every workable plan, and refuses the rest for the same reason as filing would. Its
  lines don't depend on anyone's plan or plan ahead, or on where weeds will blow in. If the week
  closes with that plan, and nobody else joins or does anything, then the beds, sales, payments and
  purse come out as they did in the try, apart from weeds that blew in.
- **Leaving a plan ahead.** It changes all of its weeks, or none if it has more than 8 jobs. It
  changes nothing else, so it isn't filing. It's never taken for a week that has closed or whose
  deadline has come. `ahead` only succeeds if the saved season has that plan for each week. It then
  stays until you change it or its week closes.
- **Counting a plan ahead.** It counts when its own week reaches the deadline without your plan, and
  only then, even if one command closes several weeks. What's skipped is just what RULES.txt says,
  going by that week's plot, purse and weather. The rest is carried out as a filed plan is.
- **Closing a week.** Filing closes it if everyone else has filed, and only then. Otherwise it closes
  as of its deadline, and `status` and `account` never answer while a week is overdue. A week's
  deadline never moves, and the next week's is never earlier. A plan is only late if its week has
  closed or its deadline has come, and then it always is. The time that counts is when your command
  gets its turn at the folder, and not when you typed it.
- **Order.** However many plans and replacements arrive, in whatever order, the week goes by each
  gardener's latest workable plan that wasn't late, or else their plan ahead. Nothing else affects it
  but the plots, the weather and where weeds blow in. Order can make a plan late, as when a
  replacement comes after the last gardener has filed, but it can't get a plan for that week refused
  in any other way. Mixing `ahead` commands in with the plans is only tested.
- **History.** No command loses or alters a resolved week, the seed or a gardener, and a command only
  goes by a season that it has read from the folder or saved there. But if somebody puts back an older
  copy of the file `season`, later commands carry on from that. The folder is synced after each read
  of the season, before it's used.
- **Waiting.** Each remark, account and overview that `wait` prints is from a season that has the seed
  of every one that it has read, and begins with their gardeners and resolved weeks. That it exits
  with 4 for another season, and carries on with its own, is only tested.
- **Coins.** A purse changes only by its sales and the payments made from it and to it. Payments
  neither make nor lose coins, and nobody is ever in debt.
- **Sealed plans.** A command only looks up or changes a plan or plan ahead for the user who joined
  with that plot. The accounts, the show, the talk, the forecast, the list of who has yet to file and
  the others' own plans read the same whatever is in your open plan, and whether or not you have plans
  ahead for weeks that haven't closed. That nothing else that's printed gives them away is only
  tested, and one can still peek in the folder, as described above.
- **The seed.** Unless you gave it to `new`, it's the system's random draw from at least 10^18.
- **Rosettes.** Nobody wins one unless a plot beside theirs had flowers in some week of the season.
  That one can be won is only tested.
- **The show.** Each plot has one entry. Its score is its purse, every ripe crop, its heaviest
  pumpkin and the prizes that RULES.txt gives it. It's placed behind just those that scored more.

The proofs leave these parts of those rules to the tests:
- Reading what you type: a plan's words, its weeks, and which of your own plots `--as` names.
- Printing the results truly: an account's lines, with what it lists as skipped and why, a try's
  lines and the show's table.
- How crops grow and weeds spread, and so what a crop sells for. Outside the show, the proofs also
  take the code's word for when a crop is ripe and what a bed holds.
- Commands that overlap or are cut off. The proofs take commands one at a time, each running to its
  end. That none crashes is only tested too.

## What's only tested
- That the lock and the save make each change happen once or not at all. That's tried with simulated
  races, kills, power cuts and failing disks, with a lock that's deleted while it's held, and with
  sixteen real processes that are killed at random.
- That an onlooker is answered as a player is, changes nothing and is shown no week that a power cut
  could undo, and that a player who can only read `.lock` takes turns with the rest. Every command is
  tried with `.lock` writable, read-only, unreadable and missing. Real modes are tried as one user.
- That a command whose folder is removed, at any step, blames no other player.
- That a file or a link that a neighbor plants in the folder never gets one of your own files
  changed or opened up. A claim covers only the calls that write and set modes today.
- That copies with the same rules number play alike. Each number has a fingerprint of 2,424 skies,
  every kind of bed in every kind of week, 30 whole seasons and three shows, and rules 2 has
  one of 30 seasons that are planned ahead. A change that touches none of those would get past it.
- That a season of rules 1 carries on, with one that such a copy saved.
- What's skipped from a plan ahead, and why, against a separate model.
- Growth, shade, pollen and weeds, against a separate model over whole seasons.
- That every line of an account names the true cause, against a model that looks at the beds.
- That a try has the lines of the account that filing it would give, in every week of whole seasons.
- The show's table as it's printed, against a model, on plots with any mix of beds.
- That nothing a command tells another user depends on what's in an open plan, or on a plan ahead
  that hasn't counted. Every command is run on two seasons that differ only in that, by a neighbor,
  and for an open plan by a stranger too. They're simulated users, and the files' modes are checked
  on a real disk. Neither real separate accounts nor a network mount has been tried.
- That no command prints the seed before the show, in any week, and that up to week 2 every command
  answers alike for two seeds that only differ beyond the forecast.
- Which names are taken, with every mark in Unicode, and that a name means one gardener in each of
  its spellings, with every letter but Turkish ı.
- That `wait` prints the same within three seconds if inotify fails, and stays idle. The refusals
  are injected, in the simulation and in real system calls.
- Reading plans, the answer to a late one, the map and the forecast, by examples.

## What's checked as it runs
Each read checks the season's checksum and its rules number. It also checks that nobody is in debt,
that each standing plan is workable, that each plan ahead is for a week that hasn't closed and only
pays gardeners who have joined, and that no pumpkin is ahead of 3 pounds a week unless a neighbor has
had flowers.
