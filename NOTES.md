# Notes

## Open questions
None.

## Rules that must always hold
1. Nobody gets the same issue twice, whichever subscription it first went out under.
2. Issues bought equal issues used plus issues remaining, and remaining is never below zero.
3. Running the command again for the same issue deducts nothing more, even after a crash.
4. While I'm suspended, nothing is sent to me and nothing is used up.
5. I get every issue that I'm due, including those that a backdated start adds, and none from
   before my start.
6. A copy that I'm due costs me one issue and a double issue two, and never more.
7. A list is written only for a mailing that's on record, and that record is never lost.
8. Once I've run out, a renewal pays only for issues from its own start, and none is charged before
   it starts.
9. However I change issues' dates, a copy that's been listed is never sent again, and nothing on
   record is called lost.
10. If nothing is edited, the mailings that follow a forecast are exactly as it said.
11. Nobody gets the same notice again without buying more, and none is listed unless it's on record.
12. Forecasts and notices use up nobody's issues.
13. A grace copy costs nothing, then or after a renewal.
14. Nobody gets a second grace copy without being charged for a copy since the first, however dates
    are changed.
15. Two ditto marks in a column of my own never hide a row.

## Other rules
- Ids, issue names, notices, `grace` and headings match whatever their case or the spaces around
  them. `grace` is yes, no or blank, and a blank or a missing column means no.
- Any mistake in the files stops the run before anything is written, and the first is reported.
  That includes a blank name or address, a repeated id, a copy that's recorded twice, and a
  history that uses more than was bought. So to cancel a subscription, lower its `issues` no
  further than what's been used.
- The limit on a cell in a column of my own covers its heading too, and a column with a blank
  heading. It doesn't apply to the lists in out/.
- A copy that was sent stays charged as recorded, even if a suspension is later entered over it, the
  start is moved past it, or it drew on a renewal that hadn't started.
- An issue that goes to nobody isn't recorded and has no list, though the entitlements are written.
  It can be sent again until a later one has gone out. After that `send` and `preview` refuse it,
  and it only goes as a back issue.
- A rerun, even of an old issue, lists the same copies whatever has been edited since. It uses
  today's names and addresses and writes today's entitlements.
- One row in mailings.csv with `mailing` filled in closes that issue, and whoever else is due it
  gets it as a back issue. A run for an issue that's on record says how many they are.
- A renewal with a later start adds to what's left at once, but if the earlier subscription runs out
  first, delivery waits until that date. A first run names each subscriber who misses it that way.
- The first mailing of an issue whose `grace` is yes also goes, as a current copy charged 0, to
  whoever has run out on its date and whose last charged copy counts as sent on the date of the
  issue before. Marking or unmarking it afterwards changes nothing.
- Nobody is due a grace copy, so it never goes as a back issue, stops no issue from being skipped and
  isn't counted as still due. It moves nobody's ending. A mailing of only grace copies is on record
  like any other, so notices count from it.
- Two ids with the same name and address each get their copies, and `send` and `preview` say so.
- Each row of a mailing list in out/ needs its copy in mailings.csv, with any mailing or none, unless
  its subscriber or issue has left the files. Otherwise, or if the list can't be read, every command
  refuses. A list is any file named mailing-list-DATE.csv, even if no issue now has that date,
  or kept-list-DATE-N.csv.
- A list on an unsent issue's date counts as a lost mailing if its copies are on record only as sent by
  hand, since their mailing isn't on record.
- A list that can't be read is never called a lost mailing. If the issue with its date has no mailing
  on record, the advice is to mend it, since deleting it could get its copies sent again.
- A list is also kept if one of its copies is now on record as sent by hand, and even if an identical
  one has been kept before. If the run that keeps it then fails, the rerun doesn't mention it.
- Someone ends with the issue on whose date their last charged copy, past or forecast, counts as
  sent. They have no ending if they'd have issues left when the calendar ends, or are never charged.
- A notice is `early` for an ending in the three issues after the latest mailing, `final` for that
  mailing's issue, and `lapsed` for the two before it. None goes to someone who's suspended on its
  date, has bought issues that start after it, or has had that notice with as many bought or more.
- One row in notices.csv closes that mailing's notices. A rerun lists the same ones with `ends_with`
  as recorded, in today's order of subscribers, and `forecast` shows those too.
- Deleting a notice's row asks for it again, since the lists of notices in out/ aren't read back: only
  their names show that notices.csv has been lost. A notice counts as given even if its issue has no
  mailing on record.
- The clock is never read. A mailing counts as happening on its issue's date, even if that's changed
  later. But "since" in rule 14 goes by the order of the rows in mailings.csv.
- In the files in out/, a cell that a spreadsheet would run as a formula gets a ' in front. One
  such as 007 or 1/2 doesn't, though a spreadsheet may turn it into a number or a date.
- A file or out/ that's a link to somewhere outside the folder is refused, with exit code 3.
- A `send` or a `remind` waits for any other that's running in the same folder.
