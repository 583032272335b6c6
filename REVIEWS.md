# Reviews

## 2027-01-06, after grace copies

**No bug found.** This was all tried on the built program:

- 1,440 random magazines, against a model written for this review. They mixed renewals, moved starts,
  suspensions, double issues, copies sent by hand, grace marks, skips and reruns. Every history,
  balance, forecast, notice and refusal agreed, with about 2,700 grace copies and 9,100 notices.
- Ids and issue names with formulas, quotes, line breaks and invisible characters. Odd line endings,
  moved or repeated columns, repeated rows, empty files, spellings of `grace`, and extreme dates and counts.
- mailings.csv cut short at every byte, reached through a link, and edited during a `send`. A copy of
  the folder inside out/, a list that can't be written, and 24 runs at once.
- 10,000 subscribers over ten years, also with a purchase every month, and with every start moved back
  ten years. Each command took seconds.

### For the owner to decide

README.md or NOTES.md allows each of these, but each could hurt a subscriber. In the examples, jan, feb
and mar are dated the first of their months in 2027, and feb and mar are marked for grace. Ann bought
one issue from 1 January. Bo bought five, and is due an `early` notice after jan.

1. **Should redating a mailed issue allow a second grace copy?** Send jan and feb, so that Ann has her
   grace copy. Change jan's date to 2027-02-10, or mistype feb's as 2026-02-01, and send mar. Ann gets
   mar free too, with no warning. The ticket says that a second needs a charge since the first.
   NOTES.md reads "since" by today's dates, and not by the order in which the copies went.
2. **Should deleting one notice's row give it again straight away?** The ticket says that's how you ask
   for it again. Send jan, run `remind`, delete Ann's `final` row, and run `remind` again. It says
   "Already recorded 1 notice" and rewrites the list without her, since Bo's row closes that mailing's
   notices. After feb she gets `lapsed`, so her `final` never comes again. Deleting all of that
   mailing's rows does bring it back, along with everybody else's.
3. **Should a run warn of a record whose list was never written?** Send jan, and let `remind` fail after
   it has saved notices.csv. (A folder named out/notices-2027-01-01.csv does that.) Send feb without
   running it again. Ann's `final` and Bo's `early` count as given, but no command will now list them,
   and none says so. Nor does `send feb` say anything if jan is on record and charged but has no list,
   though rerunning jan remakes that one.
4. **Should renaming an issue end the check on its copies?** Send jan, and rename it January in
   issues.csv and mailings.csv. If Ann's row is then lost, `send feb` sends her January again without a
   word, though it's on the list in out/. That list says jan, which counts as having left the files.
5. **Should a Check line name those who lose a grace copy to a typed row?** Send jan, type
   `feb,bo,feb,1` into mailings.csv, and send feb. That row closes feb, so Ann never gets her grace
   copy. As she isn't due it, nothing mentions her.

The open question in NOTES.md behaves as it says: if Ann is suspended on 1 February alone, she gets no
grace copy with feb or with mar.
