# Over the Garden Fence

This is a gardening game for two or more neighbors who share a folder on a Linux machine. You play
from your own terminals whenever you have a minute, and there's no server.

Each week, each of you files a sealed plan for your plot. Whoever files last, or first notices the
deadline, resolves them all at once. Your beans shade the next plot, your flowers feed it and your
weeds invade it, so a prize pumpkin takes bargaining. After twelve weeks comes the village show, and
whoever then has the most coins wins. [RULES.txt](RULES.txt) has the rules, and so does
`fence rules`.

     ╫════a═══════b═══════c════╫════a═══════b═══════c════╫
     ╫         lettuce beans   ╫ tomato                  ╫
    1╫         2       4       ╫ 4                       ╫
     ╫ ....... ░░░░░░░ v...... ╫ ░░░░░░░ ....... v...... ╫

## Playing
Build the game with `stet release -o out/fence`, and put out/ on everyone's PATH. To try it alone,
take two plots and play the first week:

    export FENCE_FOLDER=lane
    fence new --round 24h --seed 1
    fence join ann
    fence join bob
    fence start
    fence --as bob say "2 coins for flowers in c3?"
    fence --as ann plan 1 sow beans c1, sow flowers c3, sow lettuce b1
    fence --as bob plan 1 sow tomato a1, sow pumpkin a2, pay ann 2 if flowers c3
    fence account
    fence

Bob files last, so his command resolves the week. `fence account` tells what happened in it, and
draws the map, whose first row is shown above. `fence` alone shows the map, the weather and who has
filed. `fence wait` prints what's said until the open week resolves, and then its account.

To spot a slip in time, try a plan first. `fence try` prints your part of the open week's account, as
it would be with that plan if nobody else did anything, less any weeds that will blow in. It files
nothing.

    fence --as ann try sow tomato b2, hoe c, pay bob 3

If you'll be away, leave a plan ahead. It counts in each of its weeks that reaches the deadline
without your plan, less whatever doesn't suit the plot by then. `fence ahead` alone lists yours.

    fence --as ann ahead 5-7 pick b1, sow lettuce b1, water b, hoe b, pay bob 2 if flowers c2

The exit code is 1 if the game refuses something, 2 for a mistyped command or plan, 3 for a late
plan, and 4 for trouble with the folder.

## Playing with others
Use a folder that you can all write to, such as one of mode 770 in a group that you share. Name it
with `FENCE_FOLDER` or `--folder`, or run the game inside it. One of you runs `fence new`, and each
of you then joins from your own account, so nobody needs `--as`. Your name is one word, and may have
accents and combining marks, as राम and น้ำ do.

Whoever chooses a seed can know its weather and weeds, so leave `--seed` out of a real contest. The
game then draws one from over 10^18, which are too many to try. No command prints the seed until week
12 has resolved. Then it follows the show's table, so that you can replay the season.

Somebody who may only read the folder is an onlooker. `status`, `account`, `wait`, `try` and `ahead`
alone answer them as they would a player, and a command that would change the season exits with 4.
While a week is overdue, they're refused until a player has resolved it, but their `wait` just waits.

## Limits
The game keeps the season in the file `season`, and commands that change it take turns by the file
`.lock`.

**You have to trust each other.**
- Plans, and plans ahead, are sealed as an envelope is. No command shows or replaces another user's.
  But anyone who may read the folder could peek, as by closing the week in a copy of it or by
  watching its file grow, and anyone who may write to it could forge one. `ps` can also show a plan
  while its command runs. The seed is kept on the same trust, since it's in the folder too.
- Whoever holds `.lock` can make the others late, since a plan is timed when it gets its turn. Being
  able to read that file is enough to hold it.
- The game trusts your clocks, and one that's ahead closes weeks early.
- Names that only look alike, such as ann with a Latin a and with a Cyrillic а, are different
  gardeners. So are those that differ by Turkish ı, such as Işık and IŞIK.

**The lock doesn't keep everyone out.**
- Two players who can't write to `.lock` may overlap, if they're on different machines of a network
  mount. One of them is then told to try again.
- A season that's moved in by hand just as a command saves may be overwritten.
- If somebody puts back an older copy of `season`, later commands carry on from it without a
  warning.

**`wait` can't follow everything that's done to the folder.**
- If another season takes this one's place, `wait` exits with 4 and prints nothing of it. A season
  is another if its seed differs, or if it doesn't begin with the gardeners and resolved weeks that
  this `wait` has already seen. So it can't tell an older copy that only lacks talk, plans or the
  start, or a new season with the same seed and gardeners before it has seen a week resolve.
- It can take 30 seconds to notice that a link, or a folder above, now leads elsewhere.
- It may exit with 4 if its whole folder is swapped for a copy, even an identical one.

**Have everyone update the game together.**
- Seasons that were begun before there were plans ahead carry on, and can use them. But once this
  version has saved a season, those from before plans ahead refuse it, even if nobody has left one.
- An older version may refuse a season in which a name has combining marks, and call it damaged.

## What's proved
A plan is *workable* if it has at most 4 jobs, each job suits its bed once the earlier ones are done,
and its payments fit in your purse.

- **A filed plan counts whole.** A workable plan for the open week is taken if it's on time. It's
  recorded for the week that it names, and leaves the others' alone. One that's refused changes no
  plan. When its week closes, every job is done and every payment whose terms are met is made,
  whatever the others planned. It counts in no later week. `plan` only succeeds if the saved season
  has that very plan.
- **Trying a plan.** `try` saves nothing, except that it closes overdue weeks. Until week 12 has
  closed, it takes every workable plan, and refuses the rest for the same reason as filing would. Its
  lines don't depend on anyone's plan or plan ahead, or on where weeds will blow in. If the week
  closes with that plan, and nobody else joins or does anything, then the beds, sales, payments and
  purse come out as they did in the try, apart from weeds that blew in.
- **Leaving a plan ahead.** It changes all of its weeks, or none if it has more than 8 jobs. It
  changes nothing else, so it isn't filing. It's never taken for a week that has closed or whose
  deadline has come. `ahead` only succeeds if the saved season has that plan for each week. It then
  stays until you change it or its week closes.
- **Counting a plan ahead.** It counts when its own week reaches the deadline without your plan, and
  only then, even if one command closes several weeks. What's skipped is just what RULES.txt says,
  going by that week's plot, purse and weather. The rest is carried out as a filed plan is.
- **Closing a week.** Filing closes it if everyone else has filed, and only then. Otherwise it closes
  as of its deadline, and `status` and `account` never answer while a week is overdue. A week's
  deadline never moves, and the next week's is never earlier. A plan is only late if its week has
  closed or its deadline has come, and then it always is. The time that counts is when your command
  gets its turn at the folder, and not when you typed it.
- **Order.** However many plans and replacements arrive, in whatever order, the week goes by each
  gardener's latest workable plan that wasn't late, or else their plan ahead. Nothing else affects it
  but the plots, the weather and where weeds blow in. Order can make a plan late, as when a
  replacement comes after the last gardener has filed, but it can't get a plan for that week refused
  in any other way. Mixing `ahead` commands in with the plans is only tested.
- **History.** No command loses or alters a resolved week, the seed or a gardener, and a command only
  goes by a season that it has read from the folder or saved there. But if somebody puts back an older
  copy of the file `season`, later commands carry on from that. The folder is synced after each read
  of the season, before it's used.
- **Waiting.** Each remark, account and overview that `wait` prints is from a season that has the seed
  of every one that it has read, and begins with their gardeners and resolved weeks. That it exits
  with 4 for another season, and carries on with its own, is only tested.
- **Coins.** A purse changes only by its sales and the payments made from it and to it. Payments
  neither make nor lose coins, and nobody is ever in debt.
- **Sealed plans.** A command only looks up or changes a plan or plan ahead for the user who joined
  with that plot. The accounts, the show, the talk, the forecast, the list of who has yet to file
  and the others' own plans read the same whatever is in your open plan, and whether or not you have
  plans ahead for weeks that haven't closed. That nothing else that's printed gives them away is
  only tested, and one can still peek in the folder, as the limits above say.
- **The seed.** Unless you gave it to `new`, it's the system's random draw from at least 10^18.
- **Rosettes.** Nobody wins one unless a plot beside theirs had flowers in some week of the season.
  That one can be won is only tested.
- **The show.** Each plot has one entry. Its score is its purse, every ripe crop, its heaviest
  pumpkin and the prizes that RULES.txt gives it. It's placed behind just those that scored more.

The proofs leave these parts of those rules to the tests:
- They don't cover reading what you type: a plan's words, its weeks, and which of your own plots
  `--as` names.
- They don't cover printing the results truly: an account's lines, with what it lists as skipped and
  why, a try's lines and the show's table.
- They don't cover how crops grow and weeds spread, and so what a crop sells for. Outside the show,
  they also take the code's word for when a crop is ripe and what a bed holds.
- They take commands one at a time, each running to its end, and don't show that none crashes.

## What's only tested
- The lock and the save make each change happen once or not at all. That's tried with simulated
  races, kills, power cuts and failing disks, with a lock that's deleted while it's held, and with
  sixteen real processes that are killed at random.
- An onlooker is answered as a player is, changes nothing and is shown no week that a power cut
  could undo. A player who can only read `.lock` takes turns with the rest. Every command is tried
  with `.lock` writable, read-only, unreadable and missing. Real modes are tried as one user.
- A command gives up on a lock that's held for 15 seconds, but `wait` keeps trying.
- `wait` prints the same within three seconds if inotify fails, and stays idle. The refusals are
  injected, in the simulation and in real system calls.
- A command whose folder is removed, at any step, blames no other player.
- A file or a link that a neighbor plants in the folder never gets one of your own files changed or
  opened up. A claim covers only the calls that write and set modes today.
- A saved season is marked with a rules number, and versions of the game that write the same one
  play alike. Each number has a fingerprint of 2,424 skies, every kind of bed in every kind of week,
  30 whole seasons and three shows, and rules 2 has one of 30 seasons that are planned ahead. A
  change that touches none of those would get past it.
- A season of rules 1 carries on. That's tried with one that such a version saved.
- Growth, shade, pollen and weeds agree with a separate model over whole seasons. Another model
  checks what's skipped from a plan ahead, and why.
- Every line of an account names the true cause, going by a model that looks at the beds.
- A try has the lines of the account that filing it would give, in every week of whole seasons.
- The show's table, as it's printed, agrees with a model on plots with any mix of beds.
- Nothing that a command tells another user depends on what's in an open plan, or on a plan ahead
  that hasn't counted. Every command is run on two seasons that differ only in that, by a neighbor,
  and for an open plan by a stranger too. They're simulated users, and the files' modes are checked
  on a real disk.
- No command prints the seed before the show, in any week. Up to week 2, every command answers alike
  for two seeds that only differ beyond the forecast.
- The right names are taken, with every mark in Unicode. A name means one gardener in each of its
  spellings, with every letter but Turkish ı.
- Reading plans, the answer to a late one, the map and the forecast are tested by examples, and the
  commands on this page are run as they're shown.

Neither real separate accounts nor a network mount has been tried.

## What's checked as it runs
Each read checks the season's checksum and its rules number. It also checks that nobody is in debt,
that each standing plan is workable, that each plan ahead is for a week that hasn't closed and only
pays gardeners who have joined, and that no pumpkin is ahead of 3 pounds a week unless a neighbor has
had flowers.

## Finding your way in the code
Everything is in src/, with each `.tests` file beside what it tests. The scripts in test/ run the
built game. [NOTES.md](NOTES.md) has the rules that must always hold, and the finer points of play.

- main.stet has the claims that every command has to keep. command_line.stet reads the arguments,
  commands.stet carries them out, and pages.stet puts together what they print.
- shed.stet is the way into the shared folder, and shed/ has the file's format, the lock and saving.
  waiting.stet watches the folder for `wait`.
- season.stet is the state of a game, season/closing.stet says when a week closes, and week.stet
  says what happens in it.
- harness.tests has the helpers for tests that play the whole game on a simulated machine.
