# Issue entitlement mailing builder

This command is for the circulation manager of a small magazine. You keep your records in a folder of
CSV files and run it before each issue goes out. It writes that issue's mailing list, and works out
how many issues each subscriber is still owed, through suspensions, renewals, double issues and
backdated starts. It also forecasts when each subscription ends, and lists the renewal notices to post.

## The files

The folder needs the first five of these files, even if some have only their headings. Save them as
comma-separated UTF-8, and write dates as 2027-01-31. You can add columns of your own. There's a small
magazine in example/ to start from.

| File | Columns | What it holds |
|-|-|-|
| issues.csv | issue, date, counts_as | This is the calendar, and each issue has its own date. `counts_as` is 1, or 2 for a double issue. An optional `grace` column is for [grace copies](#grace-copies). |
| subscribers.csv | subscriber, name, address | Each person has one row, and `subscriber` is their id. |
| subscriptions.csv | subscription, subscriber, start, issues | Each purchase has one row. It covers issues dated on or after `start`. |
| suspensions.csv | subscriber, first_day, last_day | Each pause in delivery has one row, and includes both days. Leave `last_day` empty if it isn't known yet. |
| mailings.csv | mailing, subscriber, issue, charged | Each copy sent has one row. `mailing` is the issue that it went out with, or empty if you sent it by hand. `charged` is how many issues it used, and is 0 for a free copy. |
| notices.csv | mailing, subscriber, notice, ends_with, bought | Each renewal notice has one row, with at most one for a subscriber and mailing. `ends_with` is plain text, and `bought` is their total at the time. The `remind` command creates the file, and only it and `forecast` read it. |

**Keep old rows,** since balances are worked out from all of them. If you delete a finished
suspension, the issues that it held back become due. **Keep the lists** that the program writes in the
folder's out/ too, since it uses them to notice a lost record.

## An ordinary month

Build the command, and make a copy of the example to try it on. Run these from the top of this project.

    stet build
    cp -r example tmp/mag

**1. Bring the files up to date** with new subscribers, renewals and suspensions. The example is ready
for its double issue, 44/45. Close mailings.csv and notices.csv in your spreadsheet before you go on,
so that you don't save an old copy over the new one.

**2. Preview the mailing.** This changes nothing.

    $ tmp/main preview tmp/mag 44/45
    Issue 44/45 would send 5 copies (2 back issues) to 3 subscribers. Nothing was changed.

    subscriber  name         address          issue  kind        charged
    ann         Ann Reyes    1 Elm St, Ashby  44/45  current     2
    cleo        Cléo Martin  3 Quay Ln, Deal  42     back issue  1
    cleo        Cléo Martin  3 Quay Ln, Deal  43     back issue  1
    cleo        Cléo Martin  3 Quay Ln, Deal  44/45  current     2
    dev         Dev Patel    40 High St, Ely  44/45  current     1

    subscriber  name          bought  used  remaining
    ann         Ann Reyes     10      5     5
    bo          Bo Lindqvist  6       2     4
    cleo        Cléo Martin   7       5     2
    dev         Dev Patel     4       4     0

Ann renewed early, which added to what she had left. Bo is suspended, so he gets nothing and uses
nothing. Cléo's start was moved back, so she also gets the two earlier issues that she never received,
as *back issues*. Dev had one issue left, so the double issue costs him only that one.

**3. Send it.**

    $ tmp/main send tmp/mag 44/45
    Issue 44/45 is recorded as sent: 5 copies (2 back issues) to 3 subscribers.
    Wrote out/mailing-list-2027-01-01.csv and out/entitlements.csv.

This adds the mailing to mailings.csv, which puts it *on record*. The mailing list has a row for each
copy to post, and entitlements.csv has each subscriber's issues bought, used and remaining. Running
`send` again for the same issue lists the same copies and deducts nothing, so that's also what to do
after a crash.

**4. List the renewal notices** to post.

    $ tmp/main remind tmp/mag
    Recorded 2 notices after issue 44/45: 1 early, 1 final, 0 lapsed.
    Wrote out/notices-2027-01-01.csv.

    Check: add issues to the calendar, or early notices will be late.

A line that starts with `Check:` is only a warning. Here the example's calendar has just two more issues.

**5. Look ahead,** to see how many copies to print. This changes nothing either.

    $ tmp/main forecast tmp/mag
    issue  date        current  back  ending
    46     2027-03-01  3        0     0
    47     2027-04-01  3        0     1

    subscriber  name          remaining  copies  ends_with  notice
    ann         Ann Reyes     5          2       -          -
    bo          Bo Lindqvist  4          2       -          -
    cleo        Cléo Martin   2          2       47         early
    dev         Dev Patel     0          0       44/45      final

A command exits with 1 for a mistake in the records, an issue that can't be mailed or a `remind`
before any mailing, 2 for a wrong command line, and 3 if a file can't be read or written.

## Who gets what

A copy *counts as sent* on its mailing's date, or on its issue's if you sent it by hand. Someone has
*run out* on a date if the copies sent by then use up all their subscriptions that start by then.

Someone is *due* an issue that they haven't received if the subscriptions that had started by its date
weren't used up by earlier issues. But they aren't due it if they're suspended on its date, or have
run out on that date or any later one.

- **Someone renews.** Add a subscription that starts on the day they paid. It adds to what's left.
  If they had run out, it pays only for issues from its own start, so move that back if they should
  have earlier ones. A renewal that starts before they run out pays for back issues too.
- **Someone is suspended.** Issues dated inside the suspension are neither sent nor deducted, then
  or later. Any back issues wait until it's over.
- **A double issue reaches someone with one issue left.** They get it, and it costs them that one.
  A renewal that starts after the mailing isn't charged for the difference.
- **A start is moved back.** The next mailing includes the earlier issues that they never received,
  under any subscription. These go oldest first, are deducted as usual, and stop when they run out.
- **Someone is added after an issue was sent.** If their start covers it, it goes with the next one.
- **You skip an issue.** The command refuses, if anybody is due that issue, until it's been sent.
- **You sent a mailing by mistake.** If it's the latest and nothing was posted, delete its rows
  from mailings.csv and its list from out/, kept or not. Do the same for its notices, if you ran `remind`.
- **Someone asks to be erased.** Delete their rows from every file that names them, including
  notices.csv. Their rows in the lists are then passed over, and cause no list to be kept. If a
  mailing went only to them, delete its list too.

## Forecasts and notices

`forecast` supposes that you send every issue after the latest mailing, in order and with no edits.
Its first table has each one's `current` and `back` copies, and how many subscribers are `ending`
with it. The second has each subscriber's issues `remaining` today, their `copies` to come, the issue
that they end with, and the `notice` that `remind` would list now. Someone *ends with* the issue on
whose date their last charged copy counts as sent. It shows `-` if they'd have issues left when the
calendar ends, or would never have been charged.

Run `remind` after `send`. Counting a double issue as one, the notice is:

| Notice | For someone who ends with |
|-|-|
| early | one of the three issues after the latest mailing |
| final | the latest mailing's issue |
| lapsed | one of the two issues before it |

It leaves out anyone who's suspended on that mailing's date, has a subscription of one issue or more
that starts after it, or has had that notice and bought no more in all than they had then. So
renewing starts the series again, and cancelling doesn't.

It adds the notices to notices.csv, and then writes `out/notices-DATE.csv`. If none is due, it writes
nothing. Once a mailing has notices, running it again lists the same ones, with today's names and
addresses.

## Grace copies

A *grace copy* is one more issue, sent free to someone who has just run out. To send them, put `yes` in
that issue's `grace` column in issues.csv. The column holds yes, no or nothing, which means no.

The issue's first mailing then also goes to everyone who has run out on its date, and whose last
charged copy counts as sent on the date of the issue just before it. That includes someone whose
renewal starts later. It leaves out anyone who's suspended on its date, already has the issue, or has
no subscription that starts by then.

It also leaves out anyone who has a grace copy in mailings.csv with no charged row of theirs below it,
so changing dates can't give them a second. For this, a grace copy is any row whose `charged` is 0 and
whose `mailing` is its own `issue`.

The copy is `current` with `charged` 0, even for a double issue, and stays free if a renewal is moved
back over it. It's previewed, recorded, listed, counted and forecast like any other, and doesn't move
the issue that anyone ends with. Nobody is *due* one, so it never goes as a back issue, doesn't stop
you skipping an issue, and isn't counted as still due. Marking or unmarking an issue whose mailing is
on record changes nothing.

## Check lines

`preview` and `send` end with a `Check:` line for each of these. They change no file or exit code.

- Someone with issues remaining misses this one because their renewal starts later. This is said
  until the issue is on record. Move the start back if they should have it.
- The issue was already on record, as it is after even one typed row with `mailing` filled in, but
  somebody is still due it. They get it as a back issue.
- A subscriber has the same name and address as an earlier row, ignoring case and surrounding
  spaces. Both ids still get their copies.

`remind` has one, if fewer than three issues follow the latest mailing. Add some to the calendar, or
early notices will be late.

## When a record is lost

Every command reads back each `out/mailing-list-DATE.csv`, even if no issue now has that date. If a
listed copy, or its whole mailing, has gone from mailings.csv, the command stops and says so. Put the
rows back from the list, with `mailing` filled in. A list is never taken for a whole lost mailing if
any of its copies is on record with `mailing` filled in, so one issue can take over another's old date.

**`send` keeps a list that it would otherwise lose.** After you change dates, an issue's list can have
the name of another's. If the new list lacks any of the old one's copies, the old one is first renamed
`out/kept-list-DATE-N.csv`, with that date's lowest free number, and the run says so. Its rows are
checked like any list's, but it's never taken for a whole mailing.

**A list whose `subscriber` and `issue` columns can't be read** stops every command too. The message
says which of these to do:

- If the issue with the list's date has no mailing on record, and anything is below the headings, mend
  the list. Deleting it could get its copies sent again.
- If it's a kept list, no rerun can remake it. Mend it, or delete it if all of its copies are in
  mailings.csv.
- Otherwise delete the list, and run `send` again for its issue to remake it.

**If notices.csv is missing** and out/ has any `notices-DATE.csv`, `remind` and `forecast` stop and name
the earliest. Restore notices.csv, or create it with only its headings to start afresh.

## Limits

- **A person is known only by their id.** Someone who's entered under two ids gets two copies. A Check
  line says so only if the names and addresses match, so it misses Street written for St.
- **The order of mailings.csv matters.** Reordering its rows can cost or allow a grace copy, so don't
  save it sorted.
- **A typed row that closes an issue costs its grace copies, silently.** One row with `mailing` filled
  in puts that mailing on record, and no Check line names those who would have had a grace copy.
- **A misspelled `grace` heading means no.** It counts as a column of your own, so no issue is marked.
- **Ditto marks can hide a row.** Two of them (") turn the rows between them into one cell. So a cell
  in a column of your own is a mistake if it has both a line break and enough commas to be a row, which
  is the number of headings less one. The program's columns have no such check, so don't type ditto
  marks in a `name`, `address` or `ends_with`.
- **Links out of the folder are refused.** If a file or out/ is one, the command exits with 3.
- **No later run warns of a list that was never written.** If `send` or `remind` fails after saving its
  record, run it again. Do that for `remind` before the next `send`, since it only lists the latest
  mailing's notices.
- **Renaming an issue ends the check on its copies in lists already written.** They have the old name,
  so if one of those copies is lost from mailings.csv, it can be sent again.
- **An erased person's name and address stay in old lists,** both of copies and of notices, until you
  remove them yourself.
- **A deleted notice comes again only with a later mailing, if it's still due.** The exception is when
  you delete all of the latest mailing's notices, since `remind` then works them out afresh.
- **After dates change, `remind` can replace another issue's list of notices.** Those notices are still
  in notices.csv, so none is repeated.

With 10,000 subscribers and a million past copies, all of them on lists in out/, `send` takes a few
seconds and about 400 MB. With two years of a monthly ahead, `forecast` and `remind` each take 3 to 6
seconds. Five million past copies, as after ten years of a weekly, take any command from half a
minute to a little over one, and `send` about 1.7 GB.

## What's proved, and what's only tested

A proof covers every possible input, while a test covers only those that it tries. The proofs start
from the files as they're read today. They go by ids, today's dates and today's order of rows, and know
nothing of a row that's been deleted. The exact rules are in src/rules.stet and src/notice_rules.stet,
apart from the code that they judge.

**These are proved:**

- **Balances.** No id has two accounts, and no account holds the same issue twice. Issues bought equal
  issues used plus issues remaining, none of which is negative. A renewal adds exactly its issues to
  what's left.
- **Mailings.** A mailing only adds copies, and sends nothing to someone who's suspended on its date.
  Its first run charges only for issues that are out and due, sends them oldest first, and leaves
  none of those due to anyone who isn't suspended. Once it has sent anything, running it again changes
  no account.
- **Charges.** A charged copy costs one issue, or two for a double. A double may cost one only if that
  makes someone run out, on the mailing's date or later. No mailing charges a subscription before it
  starts, or charges someone who has run out on its date.
- **Refusals.** If the files and lists have no mistake, a first run is refused just when a later issue
  has gone out, or somebody is due an earlier one that comes after the last mailing. A refusal changes
  no account.
- **Grace copies.** On a first run, everyone who should get one is sent that one copy, charged 0, and
  nobody else is sent a free copy. Whatever the dates, nobody gets one unless each that they've had has
  a charged row of theirs below it.
- **Forecasts.** Forecasting one account gives exactly the copies and charges that mailing it the same
  issues would. An account's ending is as described above.
- **Notices.** Given each subscriber's ending, they get just the notice described above, unless the
  latest mailing already has some. No notice is removed, and nobody gets one that they have on record
  unless they've bought more.
- **Reports.** As tables of cells, the mailing list has exactly that mailing's copies, and the list of
  notices exactly its notices, each with its own subscriber's id, name and address. The entitlements
  have each account's own figures.
- **Saving.** Recording a mailing or notices only adds to the end of that file, and a list is written
  only after that has succeeded. A rerun adds nothing to mailings.csv, `remind` never records a mailing,
  and `preview` and `forecast` write nothing.

**This is checked on every run that adds rows:** the new rows of mailings.csv or notices.csv read back
as the same records that the lists are made from. If they didn't, the run would stop before saving.

**These are only tested:**

- Reading the files into the calendar, accounts and notices, and finding the mistakes in them. That
  includes the `grace` column and ditto marks. It also includes keeping the rows' order and refusing a
  past copy whose issue isn't in the calendar, which the proofs about a second grace copy rely on.
- Noticing that a copy on a list, or its whole mailing, has gone from mailings.csv, and keeping a list
  that would be replaced. Both are tried with dates changed at random.
- Noticing that notices.csv has been lost.
- That `preview` and `send` run the mailing, that `remind` gives the notices, and that each file is
  written, under the right name.
- That a forecast takes each account through the right issues, that its two tables and the notices
  get each subscriber's own result, and that `send` then refuses none of those issues. Forecasts are
  compared with the real mailings.
- That marking issues for grace leaves the forecast's endings and notices as they were.
- Turning the reports into CSV or a table on the screen, the counts that are printed, the messages,
  the Check lines and the exit codes.
- Kills, power cuts, disk failures and two runs at once, which are simulated.

Years of edits, copies sent by hand, grace copies, previews, reruns, skipped issues, forecasts and
reminders are run through the command and compared with a separate model. Forty of them are the same
in every run, and more are generated.

## Finding your way in the code

Start at src/main.stet, which has the four commands. `stet prove` checks the proofs, and
`stet test --scripts` runs the tests.

| Where | What it does |
|-|-|
| src/folder.stet, sheet.stet, records.stet | These read and write the files, and find the mistakes in them. |
| src/account.stet, books.stet, calendar.stet | These decide who is sent what. |
| src/forecast.stet, notices.stet | These work out endings and renewal notices. |
| src/reports.stet, warnings.stet | These make the tables and the Check lines. |
| src/lists.stet | This names the lists in out/, reads them back and keeps them. |
| src/rules.stet, notice_rules.stet, rule_proofs.stet | The first two state the rules, and the third has steps for the prover. |
| src/main.tests, src/end_to_end/ | These run the whole command on a simulated machine. The first has each command's ordinary work, and the folder has a file for each other subject. |
| src/model.tests | This is the separate model that the command is compared with. |
| test/ | These scripts run the built program on large magazines, and several times at once. |
