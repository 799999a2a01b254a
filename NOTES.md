# Notes

## Open questions
- **How sealed is a plan?** Any player may have to resolve the week while the others are away, so
  every player's copy of the program has to be able to read every plan. No command shows a plan
  before its week closes, but a player who writes their own program could read or forge the shared
  file. Stopping that takes a trusted referee, which SPEC.md rules out.
- **Does the season wait if nobody looks?** It doesn't. A week opens at the moment that the one
  before it closed, and not when somebody noticed, or the schedule would depend on who looked when.
  So several weeks can close at one visit.

## Rules that must always hold
1. The harvest is the same whichever of us filed first, and whoever happened to resolve the week.
2. Each week resolves exactly once, even after a crash, and what happened in it never changes.
3. My plan counts whole, or I'm told that it's late and my earlier one counts. It never slips into
   another week.
4. A week closes when we've all filed or at its deadline, and never sooner.
5. Nobody else sees or replaces my plan while the week is open.
6. Paying a neighbor neither makes nor loses coins, and nobody ends up in debt.
7. Nobody grows a prize pumpkin without a neighbor's flowers.
