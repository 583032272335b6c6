# Notes

## Open questions
SPEC.md leaves these open. Each says what the program does until the owner decides otherwise.

- **A start is moved back further than the issues left can cover. Which go out?** The oldest, so
  the subscriber may run out before the current issue. Those that the moved subscription would
  have covered, but that the balance couldn't, go out after a renewal and are deducted from it.
- **Should a rerun pick up changes made since the first run?** No. The first list may be in the
  post already, so a rerun gives the same copies. Whoever has become due that issue gets it with
  the next mailing, as a back issue.
- **Does a renewal with a later start date fill the gap before it?** No. It adds to what's left at
  once, but if the earlier subscription runs out first, delivery stops until that date.

## Rules that must always hold
1. Nobody gets the same issue twice, whichever subscription it first went out under.
2. Issues bought equal issues used plus issues remaining, and remaining is never below zero.
3. Running the command again for the same issue deducts nothing more, even after a crash.
4. While I'm suspended, nothing is sent to me and nothing is used up.
5. I get every issue that I'm due, including those that a backdated start adds, and none from
   before my start.
6. A copy costs me one issue and a double issue two, and never more.
7. A list is written only for a mailing that's on record, and that record is never lost.
