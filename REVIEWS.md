# Reviews

## 2027-01-09, of f33b78d

### Bug: `wait` reports another season's week as the one that it was waiting for
With inotify working, in bash:

    fence -f lane new --seed 1; fence -f lane join ann; fence -f lane join bob; fence -f lane start
    fence -f other new --seed 9; fence -f other join cat; fence -f other join dan; fence -f other start
    fence -f other --as cat plan 1 sow beans a1; fence -f other --as dan plan 1 rest
    fence -f lane wait 1 & sleep 1
    mv other/season lane/season; wait $!

**The right answer** is exit 4, with `another season has taken this one's place`, since ann and bob's
week 1 never resolved. NOTES.md says that without a watch `wait` "still" exits with 4 if it finds a
different season in its place, and the same steps do give that when inotify is refused.

**What it did:** it printed `Week 1 was fair.`, with cat's and dan's account, and exited 0.

The same happens with `cp` for `mv`. It also happened, three times out of three, when the waiter was
suspended while somebody ran `rm lane/season` and began a new season there. It's minor: nothing is
lost, and a waiter that's running does exit with 4 when the season is only removed.

### For the owner to decide
- **A drawn seed can be worked out from the accounts.** It's one of only a million, and listing the
  first seven weeks of them all took under two seconds. The weather, the forecast and where weeds blew
  in single out 54% of seeds once week 3 has closed, 87% after week 4 and 98% after week 5, if each
  bed was clear on some plot. That tells the rest of the season, without peeking in the folder.
  README.md's advice for a real contest is just to leave out `--seed`.
- **Whoever holds the lock can make the others late.** With `--round 5s`, I opened `.lock` only for
  reading and held it for six seconds. A replacement that was sent over four seconds before the
  deadline got `late: week 1 has closed, and your earlier plan counted: rest`. That's as NOTES.md
  says, but it takes no more than the right to read the folder.
- **Putting back an older copy of `season` reopens weeks that have resolved,** with no warning, when
  everyone has seen their plans. A `wait` that was running carried on in silence. It's the trust that
  README.md describes, but restoring a backup would do it by accident.

Two more gaps are real, but the owner has settled them: closing the week in a copy of the folder shows
a sealed plan, and ann followed by an invisible U+3164 can join beside ann.

### What I tried, with no fault found
- 120 random seasons of two to five gardeners, through the built game, against a separate model of
  RULES.txt. Half had plans ahead and real deadlines. Every account, score and place agreed, and so
  did 4,560 tries.
- A kill, EIO and ENOSPC at the first eight of each file system call of `plan` and `ahead`. Each counted
  whole or not at all, an exit of 0 always meant that it had, and running it again always worked.
- 300 gardeners who join and file at once, and a lock that's held for over 15 seconds.
- A season that's cut short, or altered with a good checksum; a folder that's reached by a link,
  moved or removed; and pipes and folders planted under the game's names.
- Names such as `if`, `3`, `-x`, Straße and ΟΔΥΣΣΕΑΣ; remarks with emoji, direction marks and bad
  UTF-8; payments of 0, of 2^56 and to oneself; odd ranges, rounds, seeds and time zones.
- A plan of 136,000 payments, which took 4.4 s to try and 0.3 s to leave for twelve weeks.

I couldn't try separate user accounts or a network mount.

## 2027-01-09, a second look, of db68e3b
The code is as it was for the review above, so its findings stand. I looked where it didn't.

### Bug: somebody who may only read the folder can be refused the map and the accounts
As a user to whom file modes apply:

    fence -f lane new; fence -f lane join ann; fence -f lane join bob; fence -f lane start
    fence -f lane --as ann plan 1 rest; fence -f lane --as bob plan 1 rest
    cp -r lane kept; chmod -R a-w kept; fence -f kept account 1
    rm lane/.lock; chmod a-w lane; fence -f lane

**The right answers** are week 1's account, and then the map. NOTES.md says that "anyone who can open
the folder may look at the map and the accounts". Its only exception is an overdue week, and none is.
It also calls `.lock` safe to delete when a command has given up on it.

**What it did:** both exited with 4. The first said `"kept/.lock": access is denied`, and the second
`"lane/.season.draft.34d20819ced27527": access is denied`. So a finished season that's kept read-only
can't be read at all, and once `.lock` is deleted, onlookers are shut out until a player runs a
command. It's minor, since nothing is lost.

### Bug: `new` blames another player when the current folder has been removed
    mkdir lane; cd lane; fence new; rm -r ../lane; fence new

That's how it goes for a player whose shell is in the folder when somebody clears it away, and `fence`
alone then advises `new`. **The right answer** is exit 4, saying that the folder is missing. **What it
did:** it exited with 4, but said `another player's program is holding the folder: try again`. Nobody
is, and trying again can't help. Only the message is wrong.

### For the owner to decide
- **An onlooker's `wait` can fail just as the week ends.** If they can't write to the folder, it exits
  with 4 at the deadline, saying that access to a draft is denied. With a player's `wait` running too,
  it's a race, which the onlooker lost two times out of six. NOTES.md allows that refusal.
- **Copying the folder can shut the other players out.** `cp -r` left `.lock` with mode 644, so only
  whoever made the copy could write to it. A player who can't write to `.lock` is refused even in a
  folder that they can write to. Deleting it cures that, but the message doesn't say so.

### What I tried, with no fault found
- The map, against a separate model that's fed only by the accounts' words: plants, worth, pollen,
  shade and weeds in 27,648 beds, from 60 random seasons of two to seven gardeners. Also wide and long
  names, and four terminal settings.
- Those seasons again, begun with real builds of 09483fe, 1d47972, 2e39b67 and a64c275 and taken over
  by this one at a random point. Every account and show matched. An old copy's `wait` exits with 4 once
  this one saves.
- 612 kills and disk errors in `new`, `join`, `start`, `say`, making the lock and closing twelve
  overdue weeks, with plans ahead or from rules 1. Each counted whole or not at all, and running it
  again worked.
- File systems without `renameat2`, `openat2` or `statx`, which work, and without locks, modes or
  syncs, which are refused at `new`. Those errors were injected.
- 60 waiters, who each heard all of 40 remarks. A waiter that's suspended while 20,000 files are made,
  and one whose folder's parent is moved.
- Remarks that look like options, a file name that isn't UTF-8, parents that can't be listed, the
  largest and smallest seeds, and `say`, `plan`, `ahead` and `wait` after the show. With output
  that's closed or full, a plan is still filed, and the command exits with 101.
- 200 gardeners with plans ahead and 15 MB of talk, whose twelve weeks closed in 0.2 s.

I tried the file modes as one user, so separate accounts and a network mount are still untried. So is
a real clock that's set back.
