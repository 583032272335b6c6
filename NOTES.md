# Notes

## Open questions
- **Should a list be checked if no issue in the calendar has its date?** It isn't, since the ticket
  names only each calendar issue's list. So if a mailed issue's date is changed and it isn't rerun,
  a row that's then deleted from mailings.csv goes unnoticed, and that copy is sent again.

## Rules that must always hold
1. Nobody gets the same issue twice, whichever subscription it first went out under.
2. Issues bought equal issues used plus issues remaining, and remaining is never below zero.
3. Running the command again for the same issue deducts nothing more, even after a crash.
4. While I'm suspended, nothing is sent to me and nothing is used up.
5. I get every issue that I'm due, including those that a backdated start adds, and none from
   before my start.
6. A copy costs me one issue and a double issue two, and never more.
7. A list is written only for a mailing that's on record, and that record is never lost.
8. Once I've run out, a renewal pays only for issues from its own start, and none is charged before
   it starts.
9. A copy that's on a list in out/ is never sent again.

## Other rules
- Ids, issue names and headings match whatever their case or the spaces around them.
- Any mistake in the files stops the run before anything is written, and the first is reported.
  That includes a blank name or address, a repeated id, a copy that's recorded twice, and a
  history that uses more than was bought. So to cancel a subscription, lower its `issues` no
  further than what's been used.
- A copy that was sent stays charged as recorded, even if a suspension is later entered over it, the
  start is moved past it, or it drew on a renewal that hadn't started.
- An issue that nobody is due isn't recorded and has no list, though the entitlements are written.
  It can be sent again until a later one has gone out. After that both commands refuse it, and it
  only goes as a back issue.
- A rerun, even of an old issue, lists the same copies whatever has been edited since. It uses
  today's names and addresses and writes today's entitlements.
- One row in mailings.csv with `mailing` filled in closes that issue, and whoever else is due it
  gets it as a back issue. A run for an issue that's on record says how many they are.
- A renewal with a later start adds to what's left at once, but if the earlier subscription runs out
  first, delivery waits until that date. A first run names each subscriber who misses it that way.
- Two ids with the same name and address each get their copies, and every run says so.
- Each row of a calendar issue's list in out/ needs its copy in mailings.csv, with any mailing or
  none, unless its subscriber or issue has left the files. Otherwise, or if the list can't be read,
  both commands refuse.
- The clock is never read. A mailing counts as happening on its issue's date.
- In the two reports, a cell that a spreadsheet would run as a formula gets a ' in front. One such
  as 007 or 1/2 doesn't, though a spreadsheet may turn it into a number or a date.
- A second `send` in the same folder waits for the first.
