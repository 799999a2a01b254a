# Notes

## Open questions
- **Is IŞIK the same gardener as Işık?** Not today. Case follows Unicode's default, which pairs I with
  i, so Turkish ı and İ have to be typed as they were joined. Taking all four as one letter could
  merge two gardeners of a season that's under way.
- **Should letters that show nothing be refused too?** The four Hangul fillers (U+115F, U+1160,
  U+3164 and U+FFA0) are letters, so ann followed by one can join beside ann. So can ann with a
  Cyrillic а. Seasons under way may have such names, so only `join` could refuse them.

## Rules that must always hold
1. The harvest is the same whichever of us filed first, and whoever happened to resolve the week.
2. Each week resolves exactly once, even after a crash, and what happened in it never changes.
3. My plan counts whole, or I'm told that it's late and my earlier one counts. It never slips into
   another week.
4. A week closes when we've all filed or at its deadline, and never sooner.
5. Nobody else sees or replaces my plan while the week is open.
6. Paying a neighbor neither makes nor loses coins, and nobody ends up in debt.
7. Nobody grows a prize pumpkin without a neighbor's flowers.
8. Two copies of the game that accept the same season play by the same rules.
9. The account tells me truly whose beans, flowers or weeds reached my beds.
10. Until the show, the game tells whoever began the season no more of its weather and weeds than it
    tells the rest of us.
11. A name means one gardener, however its case and accents are typed.
12. The show counts all that the rules say I've earned, and places us by that alone.

## Other rules
RULES.txt has the rules of play.
- Plots run from west to east in the order of joining. Nobody joins after the start, and any
  gardener may start the season once there are two.
- A name is one word of letters, digits, - and _. A combining mark may follow a letter or another
  such mark, unless it shows nothing (a variation selector, U+034F, U+17B4 or U+17B5). A name is
  shown as it was joined.
- A remark is one line, with no control characters.
- A week stays open for 24 hours, or for `--round`, which is from a second to a year.
- The season doesn't wait if nobody looks. A week opens at the moment that the one before it closed,
  so one visit may close several.
- A plan is late from the very moment of the deadline, by the clock as it's read once the command has
  the lock. A clock that's set back doesn't reopen a week that has resolved, and if it shows a time
  before the week opened, the last plan closes the week as of its opening.
- Sending the very plan that counted in a closed week succeeds, and says so, so it's safe to repeat
  a `plan` that was cut off. A `say` that's repeated may be heard twice.
- A gardener who files nothing does nothing that week. Their crops and weeds still grow.
- Gardeners who tie share a place, and each gets the whole prize for best in show. If no pumpkin
  weighs anything, nobody gets it.
- Anyone who can open the folder may look at the map and the accounts, without joining. One who
  can't write to it is refused while a week is overdue, until a player has resolved it.
- A command gives up if another holds the lock for 15 seconds, but `wait` keeps trying. It's safe to
  delete `.lock` then. Of two commands that overlap, one may have to be run again.
- If `wait` can't watch the folder, as when inotify is used up, it looks once a second. It still
  exits with 4 if the season is damaged or removed, or if it finds a different one in its place.
- A folder holds one season. A sticky one, such as /tmp itself, is refused, since players couldn't
  replace each other's saves there.
- A season that's damaged, or was written under other rules, is refused and left as it is.
- Deadlines are shown in local time, or in UTC if the time zone is unknown.
