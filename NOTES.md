# Notes

## Open questions
None.

## Rules that must always hold
1. The harvest is the same whichever of us filed first, and whoever resolved the week, however late.
2. Each week resolves exactly once, even after a crash and whatever each of us may do with `.lock`,
   and what happened in it never changes.
3. A plan that I file counts whole, or I'm told that it's late and what counted instead. It never
   slips into another week.
4. A week closes when we've all filed or at its deadline, and never sooner. Neither leaving a plan
   ahead nor trying one is filing.
5. Nobody else sees or changes my plan while its week is open, or my plan ahead, even by a try. They
   only learn that I had a plan ahead from the account of a week in which it counted.
6. My plan ahead counts just when its week reaches the deadline without my plan. An `ahead` changes
   all of its weeks or none, even after a crash.
7. A try changes no plan. If I file what I tried and nobody else does anything that week, my account
   has those very lines, and any weeds that blew in.
8. Until the show, the game tells whoever began the season no more of its weather and weeds than it
   tells the rest of us, and a try tells nobody where weeds will blow in.
9. Paying a neighbor neither makes nor loses coins, and nobody ends up in debt.
10. Nobody grows a prize pumpkin without a neighbor's flowers.
11. The account tells me truly whose beans, flowers or weeds reached my beds.
12. The show counts all that the rules say I've earned, and places us by that alone.
13. A name means one gardener, however its case and accents are typed. Turkish ı and İ are letters
    of their own.
14. Two copies of the game that accept the same season play by the same rules.
15. Whoever may read the season can see its map and accounts, unless a week is overdue. They're never
    shown a week that a crash could still undo.
16. `wait` only reports on the season that I began waiting for.

## Other rules
RULES.txt has the rules of play, and README.md has the limits.
- Plots run from west to east in the order of joining. Nobody joins after the start, and any
  gardener may start the season once there are two.
- A name is one word of letters, digits, - and _. A combining mark may follow a letter or another
  such mark, unless it shows nothing (a variation selector, U+034F, U+17B4 or U+17B5). A name is
  shown as it was joined.
- A seed that isn't chosen is drawn from 0 to 2^63 - 2.
- A remark is one line, with no control characters.
- A week stays open for 24 hours, or for `--round`, which is from a second to a year.
- The season doesn't wait if nobody looks. A week opens at the moment that the one before it closed,
  so one command may close several.
- A clock that's set back doesn't reopen a week that has resolved. If it shows a time before the
  week opened, the last plan closes the week as of its opening.
- Sending the very plan that counted in a closed week succeeds, and says so, even if it's what was
  left of a plan ahead. So it's safe to repeat a `plan` that was cut off. A `say` that's repeated
  may be heard twice.
- A gardener who files nothing, and has no plan ahead, does nothing that week. Their crops and weeds
  still grow.
- An `ahead` whose first week has closed is late whatever its words are, even if they're mistyped,
  too many or the very ones that counted.
- `ahead` with weeks and no words is a mistyped command, so that a slip can't remove a plan.
- A plan ahead can only pay a gardener who has already joined.
- `ahead` lists the open week's plan ahead even once I've filed, though it won't count. The overview
  shows it until I file, whole, since nothing is skipped before the deadline.
- A try has none of the others' payments, even if they've filed or planned ahead, and a payment's
  terms are judged by what's in the payee's bed now.
- After week 12, a `try` is told that the season is over, unless it's mistyped.
- Gardeners who tie share a place, and each gets the whole prize for best in show. If no pumpkin
  weighs anything, nobody gets it.
- Looking takes no joining, but it does take a folder that can be listed and isn't sticky.
- A `wait` that names no week, and begins while some are overdue, is for the one that's open once
  they've closed. That's so for an onlooker too. Their `wait` stays idle while any week is overdue,
  even a later one than it names.
- A command only needs the lock to change the season or to resolve an overdue week. It gives up if
  another holds the lock for 15 seconds, but `wait` keeps trying. It's safe to delete `.lock` then. Of
  two commands that overlap, one may have to be run again.
- A player who can only read `.lock` takes turns with the rest, and leaves it as it is. One who
  can't read it may look, but to change the season or resolve a week they're told to delete it.
- If `wait` can't watch the folder, as when inotify is used up, it looks once a second.
- A running `wait` that can't read the season tries once more after half a second, in case it's
  being copied or moved. It exits with 4 if the season is then damaged or missing.
- A folder holds one season. A sticky one, such as /tmp itself, is refused, since players couldn't
  replace each other's saves there.
- A season that's damaged, or was written under rules that this version doesn't know, is refused and
  left as it is.
- Deadlines are shown in local time, or in UTC if the time zone is unknown.
