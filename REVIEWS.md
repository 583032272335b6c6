# Reviews

Nothing below is still open. The bug and questions 1, 6, 7 and 8 have been mended, and the owner has
settled the other questions as they stand.

## 2027-01-06, after grace copies

**No bug found.** This was all tried on the built program:

- 1,440 random magazines, against a model written for this review. They mixed renewals, moved starts,
  suspensions, double issues, copies sent by hand, grace marks, skips and reruns. Every history,
  balance, forecast, notice and refusal agreed, with about 2,700 grace copies and 9,100 notices.
- Ids and issue names with formulas, quotes, line breaks and invisible characters. Odd line endings,
  moved or repeated columns, repeated rows, empty files, spellings of `grace`, and extreme dates and counts.
- mailings.csv cut short at every byte, reached through a link, and edited during a `send`. A copy of
  the folder inside out/, a list that can't be written, and 24 runs at once.
- 10,000 subscribers over ten years, also with a purchase every month, and with every start moved back
  ten years. Each command took seconds.

### For the owner to decide

README.md or NOTES.md allows each of these, but each could hurt a subscriber. In the examples, jan, feb
and mar are dated the first of their months in 2027, and feb and mar are marked for grace. Ann bought
one issue from 1 January. Bo bought five, and is due an `early` notice after jan.

1. **Should redating a mailed issue allow a second grace copy?** Send jan and feb, so that Ann has her
   grace copy. Change jan's date to 2027-02-10, or mistype feb's as 2026-02-01, and send mar. Ann gets
   mar free too, with no warning. The ticket says that a second needs a charge since the first.
   NOTES.md reads "since" by today's dates, and not by the order in which the copies went.
2. **Should deleting one notice's row give it again straight away?** The ticket says that's how you ask
   for it again. Send jan, run `remind`, delete Ann's `final` row, and run `remind` again. It says
   "Already recorded 1 notice" and rewrites the list without her, since Bo's row closes that mailing's
   notices. After feb she gets `lapsed`, so her `final` never comes again. Deleting all of that
   mailing's rows does bring it back, along with everybody else's.
3. **Should a run warn of a record whose list was never written?** Send jan, and let `remind` fail after
   it has saved notices.csv. (A folder named out/notices-2027-01-01.csv does that.) Send feb without
   running it again. Ann's `final` and Bo's `early` count as given, but no command will now list them,
   and none says so. Nor does `send feb` say anything if jan is on record and charged but has no list,
   though rerunning jan remakes that one.
4. **Should renaming an issue end the check on its copies?** Send jan, and rename it January in
   issues.csv and mailings.csv. If Ann's row is then lost, `send feb` sends her January again without a
   word, though it's on the list in out/. That list says jan, which counts as having left the files.
5. **Should a Check line name those who lose a grace copy to a typed row?** Send jan, type
   `feb,bo,feb,1` into mailings.csv, and send feb. That row closes feb, so Ann never gets her grace
   copy. As she isn't due it, nothing mentions her.

The open question in NOTES.md behaves as it says: if Ann is suspended on 1 February alone, she gets no
grace copy with feb or with mar.

## 2027-01-06, a second look

**One bug found.** It stops every command, but loses nothing. I looked where the review above didn't,
on the built program:

- Issues that take over each other's dates, a lost notices.csv, and erasing someone and reusing their id.
- Ditto marks, blank or misspelled headings, spreadsheet forms of numbers and dates, and issue names
  such as #1, -2 and NULL. A lost row was noticed for each of over 1,000 random ids of awkward characters.
- Odd folder names, links out of the folder, file modes, and a full or closed standard output.
- 400 runs of `send` and `remind` under real kills or file size limits, which stopped 359. Every rerun
  left the same files as an unbroken run.
- 100,000 ids that come and go, a history sent wholly by hand, 600 issues ahead, and five years of a
  daily. No command took over 22 seconds.

### Bug: every command reports a lost mailing when an unsent issue has an old list's date

**Input.** Ann bought one issue and Bo four, both from 2027-01-01. The calendar has just jan, mistyped
as 2027-02-01. Send jan. Correct its date to 2027-01-01, add feb dated 2027-02-01, and send feb.
mailings.csv is never edited, and has both `jan,ann,jan,1` and `jan,bo,jan,1`.

**Right answer.** Feb goes to Bo, as it does if it's dated 2027-02-02. NOTES.md lets a mailed issue's
date change, and README.md stops only if a list's copy or its whole mailing "has gone from
mailings.csv". Nothing has gone: the list holds two copies of jan, and they're on record with their mailing.

**What it did.** `send`, `preview`, `forecast` and `remind` all exit with 1, even a rerun of jan:

    mailing: out/mailing-list-2027-02-01.csv lists copies of a mailing that isn't in mailings.csv (issue feb): if they were posted, put their rows back, and otherwise delete that list

They were posted, but putting their rows back is refused, with "subscriber ann has already been sent this
issue". Changing their `mailing` to feb closes feb, so Bo's copy is held over. Renaming the list to jan's
new date gets past it, which nothing suggests.

### For the owner to decide

These carry on from the five above, with the same Ann and Bo as in the bug.

6. **Should a cell that swallows other rows be reported?** Add a `note` column to subscriptions.csv, and
   in a text editor end Ann's row and then Bo's with a ditto mark, `"`. That's valid CSV for one long note,
   so Bo's purchase vanishes. `send jan` leaves him out, with no warning. In suspensions.csv, the same
   marks get him mailed and charged while he's suspended. A single mark is reported.
7. **Should a missing notices.csv be noticed?** Send jan, run `remind`, lose the file, send feb and run
   `remind`. Bo gets `early` again, though it's on jan's list in out/. Deleting a row is how you ask for
   that, but here every notice is forgotten, and nothing warns.
8. **Should a rerun overwrite another issue's list?** Send jan and feb, move every date a month later, and
   rerun jan. Its list replaces feb's without a word. If Bo's row for feb is then lost, he's sent feb again.
9. **Should erasing someone reach the lists?** After erasing Ann from the records, her name and address are
   still in the old mailing and notice lists, which README.md says are "passed over". If her id is given to
   a newcomer, the old mailing list is reported as having a lost copy.
10. **Should a heading such as `grace copy` be pointed out?** It counts as a column of your own, so feb goes
    with no grace copies and no warning. Correcting it afterwards is too late, as feb is on record.
11. **Should links out of the folder work?** If out/ or subscribers.csv is a link to somewhere else, such as
    a shared drive, the run exits with 3 and advises editing package.stet. README.md doesn't mention it.
