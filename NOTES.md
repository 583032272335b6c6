# Notes

## Open questions
None.

## Rules that must always hold
1. Nobody gets the same issue twice, whichever subscription it first went out under. A copy that's
   been listed is never sent again, however issues' dates are changed.
2. Issues bought equal issues used plus issues remaining, and remaining is never below zero.
3. Running `send` again for the same issue deducts nothing more, even after a crash.
4. While someone is suspended, nothing is sent to them and nothing is used up.
5. Everyone gets every issue that they're due, including those that a backdated start adds, and none
   from before their start.
6. A copy that's due costs one issue and a double issue two, and never more. A grace copy costs
   nothing, then or after a renewal, and nor does a forecast or a notice.
7. Once someone has run out, a renewal pays only for issues from its own start. No subscription is
   charged before it starts.
8. A mailing or a notice is listed only once it's on record. A mailing's record is never lost, and
   nothing on record is called lost, however dates are changed.
9. If nothing is edited, the mailings that follow a forecast are exactly as it said.
10. Nobody gets the same notice again without buying more.
11. Nobody gets a second grace copy without being charged for a copy since the first, however dates
    are changed. "Since" goes by the order of the rows in mailings.csv.
12. Two ditto marks in a column of the manager's own never hide a row.

## Other rules
These are the ones that neither SPEC.md nor README.md gives.

**The files**
- Ids, issue names, notices, `grace` and headings match whatever their case or the spaces around them.
- Any mistake in the files stops the run before anything is written, and the first is reported.
  That includes a blank name or address, a repeated id, a copy that's recorded twice, and a
  history that uses more than was bought. So to cancel a subscription, lower its `issues` no
  further than what's been used.
- The limit on a cell in a column of the manager's own covers its heading too, and a column with a
  blank heading. The mistake names the line where the cell's row starts. The limit doesn't apply to
  the lists in out/.
- A `send` or a `remind` waits for any other that's running in the same folder.

**Mailings**
- The clock is never read. A mailing counts as happening on its issue's date, even if that's changed
  later.
- A copy that was sent stays charged as recorded, even if a suspension is later entered over it, the
  start is moved past it, or it drew on a renewal that hadn't started.
- An issue that goes to nobody isn't recorded and has no list, though the entitlements are written.
  It can be sent again until a later one has gone out. After that `send` and `preview` refuse it,
  and it only goes as a back issue.
- A rerun, even of an old issue, lists the same copies whatever has been edited since. It uses
  today's names and addresses and writes today's entitlements.
- A mailing of only grace copies is on record like any other, so notices count from it.

**Notices**
- One row in notices.csv closes that mailing's notices. A rerun lists them with `ends_with` as
  recorded, in today's order of subscribers, and `forecast` shows those too.
- A notice counts as given even if its issue has no mailing on record.

**The lists in out/**
- A listed copy counts as on record if mailings.csv has it with any mailing or none. But a list on an
  unsent issue's date counts as a lost mailing if its copies are on record only as sent by hand.
  So does one whose rows are all empty cells, though one with nothing below its headings doesn't.
- A list is also kept if one of its copies is now on record as sent by hand, and even if an identical
  one has been kept before. If the run that keeps it then fails, the rerun doesn't mention it.
- The lists of notices aren't read back. Only their names show that notices.csv has been lost.
- In the files in out/, a cell that a spreadsheet would run as a formula gets a ' in front. One
  such as 007 or 1/2 doesn't, though a spreadsheet may turn it into a number or a date.
