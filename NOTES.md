# Notes

## Open questions
SPEC.md leaves these open. Each says what the program does until the owner decides otherwise.

- **A start is moved back further than the issues left can cover. Which go out?** The oldest, so
  the subscriber may run out before the current issue. Those that the moved subscription would
  have covered, but that the balance couldn't, go out after a renewal and are deducted from it.
- **Should a rerun pick up changes made since the first run?** No. The first list may be in the
  post already, so a rerun gives the same copies. Whoever has become due that issue gets it with
  the next mailing, as a back issue.
- **Does a renewal with a later start date fill the gap before it?** No. It adds to what's left at
  once, but if the earlier subscription runs out first, delivery stops until that date.
- **Should a deleted row be noticed?** Only when a whole mailing has gone and its list is in out/.
  Otherwise the copy goes out again, which is also the only way to have a lost one replaced. A
  deleted suspension likewise makes the issues inside it due.
- **Should one row typed into mailings.csv count as a whole mailing?** Yes, if its `mailing` is
  filled in. `send` then says that the issue was already mailed, and everybody else gets it with the
  next one. For a copy sent by hand, leave `mailing` empty.
- **Should two ids with the same name and address be refused?** No. Each gets its own copies, so a
  renewal that's entered under a new id sends the issues that overlap twice.
- **Should the reports protect cells such as 007 or 1/2 from a spreadsheet?** No. It may turn them
  into numbers or dates, but the ' that prevents that would show on the labels.

## Rules that must always hold
1. Nobody gets the same issue twice, whichever subscription it first went out under.
2. Issues bought equal issues used plus issues remaining, and remaining is never below zero.
3. Running the command again for the same issue deducts nothing more, even after a crash.
4. While I'm suspended, nothing is sent to me and nothing is used up.
5. I get every issue that I'm due, including those that a backdated start adds, and none from
   before my start.
6. A copy costs me one issue and a double issue two, and never more.
7. A list is written only for a mailing that's on record, and that record is never lost.

## Other rules
- Ids, issue names and headings match whatever their case or the spaces around them.
- Any mistake in the files stops the run before anything is written, and the first is reported.
  That includes a blank name or address, a repeated id, a copy that's recorded twice, and a
  history that uses more than was bought. So to cancel a subscription, lower its `issues` no
  further than what's been used.
- A copy that was sent stays charged as recorded, even if a suspension is later entered over it, or
  the start is moved past it.
- An issue that nobody is due isn't recorded and has no list, though the entitlements are written.
  It can be sent again until a later one has gone out. After that both commands refuse it, and it
  only goes as a back issue.
- A rerun, even of an old issue, uses today's names and addresses and writes today's entitlements.
- The clock is never read. A mailing counts as happening on its issue's date.
- In the two reports, a cell that a spreadsheet would run as a formula gets a ' in front.
- A second `send` in the same folder waits for the first.
