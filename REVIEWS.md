# Reviews

## 2027-01-09, of f33b78d

### Bug: `wait` reports another season's week as the one that it was waiting for
With inotify working, in bash:

    fence -f lane new --seed 1; fence -f lane join ann; fence -f lane join bob; fence -f lane start
    fence -f other new --seed 9; fence -f other join cat; fence -f other join dan; fence -f other start
    fence -f other --as cat plan 1 sow beans a1; fence -f other --as dan plan 1 rest
    fence -f lane wait 1 & sleep 1
    mv other/season lane/season; wait $!

**The right answer** is exit 4, with `another season has taken this one's place`, since ann and bob's
week 1 never resolved. NOTES.md says that without a watch `wait` "still" exits with 4 if it finds a
different season in its place, and the same steps do give that when inotify is refused.

**What it did:** it printed `Week 1 was fair.`, with cat's and dan's account, and exited 0.

The same happens with `cp` for `mv`. It also happened, three times out of three, when the waiter was
suspended while somebody ran `rm lane/season` and began a new season there. It's minor: nothing is
lost, and a waiter that's running does exit with 4 when the season is only removed.

### For the owner to decide
- **A drawn seed can be worked out from the accounts.** It's one of only a million, and listing the
  first seven weeks of them all took under two seconds. The weather, the forecast and where weeds blew
  in single out 54% of seeds once week 3 has closed, 87% after week 4 and 98% after week 5, if each
  bed was clear on some plot. That tells the rest of the season, without peeking in the folder.
  README.md's advice for a real contest is just to leave out `--seed`.
- **Whoever holds the lock can make the others late.** With `--round 5s`, I opened `.lock` only for
  reading and held it for six seconds. A replacement that was sent over four seconds before the
  deadline got `late: week 1 has closed, and your earlier plan counted: rest`. That's as NOTES.md
  says, but it takes no more than the right to read the folder.
- **Putting back an older copy of `season` reopens weeks that have resolved,** with no warning, when
  everyone has seen their plans. A `wait` that was running carried on in silence. It's the trust that
  README.md describes, but restoring a backup would do it by accident.

Two more gaps are real, but the owner has settled them: closing the week in a copy of the folder shows
a sealed plan, and ann followed by an invisible U+3164 can join beside ann.

### What I tried, with no fault found
- 120 random seasons of two to five gardeners, through the built game, against a separate model of
  RULES.txt. Half had plans ahead and real deadlines. Every account, score and place agreed, and so
  did 4,560 tries.
- A kill, EIO and ENOSPC at the first eight of each file system call of `plan` and `ahead`. Each counted
  whole or not at all, an exit of 0 always meant that it had, and running it again always worked.
- 300 gardeners who join and file at once, and a lock that's held for over 15 seconds.
- A season that's cut short, or altered with a good checksum; a folder that's reached by a link,
  moved or removed; and pipes and folders planted under the game's names.
- Names such as `if`, `3`, `-x`, Straße and ΟΔΥΣΣΕΑΣ; remarks with emoji, direction marks and bad
  UTF-8; payments of 0, of 2^56 and to oneself; odd ranges, rounds, seeds and time zones.
- A plan of 136,000 payments, which took 4.4 s to try and 0.3 s to leave for twelve weeks.

I couldn't try separate user accounts or a network mount.
