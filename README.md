# Issue entitlement mailing builder

Builds each magazine issue's mailing list, and works out how many issues each subscriber is still
owed, through suspensions, renewals, double issues and backdated starts. It also forecasts when
each subscription ends, lists the renewal notices to post, and can send a free grace copy to people
who have just run out.

    stet build                       # writes the command to tmp/main
    cp -r example tmp/mag
    tmp/main preview tmp/mag 44/45   # shows what would be sent, and changes nothing
    tmp/main send tmp/mag 44/45      # records the mailing, and writes the files in tmp/mag/out
    tmp/main remind tmp/mag          # records the renewal notices that are due, and lists them
    tmp/main forecast tmp/mag        # shows the mailings to come, and changes nothing

`send` adds the mailing to mailings.csv, which is what marks it as sent. Then it writes
`out/mailing-list-DATE.csv`, with a row for each copy to post, and `out/entitlements.csv`, with
each subscriber's issues bought, used and remaining. Running it again for the same issue lists the
same copies and deducts nothing, so that's also what to do after a crash.

A command exits with 1 for a mistake in the records, an issue that can't be mailed or a `remind`
before any mailing, 2 for a wrong command line, and 3 if a file can't be read or written.

## Grace copies

To send one more issue, free, to people who have just run out, put `yes` in that issue's `grace`
column in issues.csv. Its first mailing then also goes to everyone who has run out on its date, and
whose last charged copy counts as sent on the date of the issue just before it. That includes someone
whose renewal starts later. It leaves out anyone who's suspended on its date, already has the issue,
or has no subscription that starts by then.

It also leaves out anyone who has a grace copy in mailings.csv with no charged row of theirs below it,
so changing dates can't give them a second. For this, a grace copy is any row whose `charged` is 0 and
whose `mailing` is its own `issue`. **Reordering those rows can cost or allow a grace copy,** so don't
save mailings.csv sorted.

The copy is `current` with `charged` 0, even for a double issue, and stays free if a renewal is moved
back over it. It's previewed, recorded, listed, counted and forecast like any other, and doesn't move
the issue that anyone ends with. Nobody is *due* one, so it never goes as a back issue, doesn't stop
you skipping an issue, and isn't counted as still due. Marking or unmarking an issue whose mailing is
on record changes nothing.

## Forecasts and notices

`forecast` supposes that you send every issue after the latest mailing, in order and with no edits.
Its first table has each one's `current` and `back` copies, and how many subscribers are `ending`
with it. The second has each subscriber's issues `remaining` today, their `copies` to come, the issue
that they end with, and the `notice` that `remind` would list now. Someone *ends with* the issue on
whose date their last charged copy counts as sent. It shows `-` if they'd have issues left when the
calendar ends, or would never have been charged.

Run `remind` after `send`. Counting a double issue as one, the notice is:

| Notice | For someone who ends with |
|-|-|
| early | one of the three issues after the latest mailing |
| final | the latest mailing's issue |
| lapsed | one of the two issues before it |

It leaves out anyone who's suspended on that mailing's date, has a subscription of one issue or more
that starts after it, or has had that notice and bought no more in all than they had then. So
renewing starts the series again, and cancelling doesn't.

It adds the notices to notices.csv, and then writes `out/notices-DATE.csv`. If none is due, it writes
nothing. Once a mailing has notices, running it again lists the same ones, with today's names and
addresses. Do that after a crash, and before the next `send`, since it only lists the latest mailing's.

If notices.csv is missing and out/ has any `notices-DATE.csv`, `remind` and `forecast` stop and name the
earliest. Restore notices.csv, or create it with only its headings to start afresh.

## Check lines

`preview` and `send` end with a `Check:` line for each of these. They change no file or exit code.

- Someone with issues remaining misses this one because their renewal starts later. This is said
  until the issue is on record. Move the start back if they should have it.
- The issue was already on record, as it is after even one typed row with `mailing` filled in, but
  somebody is still due it. They get it as a back issue.
- A subscriber has the same name and address as an earlier row, ignoring case and surrounding
  spaces. Both ids still get their copies. Other spellings, such as Street for St, aren't noticed.

`remind` has one, if fewer than three issues follow the latest mailing. Add some to the calendar, or
early notices will be late.

## The files

The folder needs the first five, as comma-separated UTF-8, even if some have only their headings.
Dates are written as 2027-01-31. You can add columns of your own.

A cell in a column of your own can't have both a line break and enough commas to be a row, which is
the number of headings less one. That's what two ditto marks (") make of the rows between them, so
it's reported as a mistake, with the line where its row starts. Other line breaks are fine. The
columns below have no such limit, so don't type ditto marks in a `name`, `address` or `ends_with`.

| File | Columns | |
|-|-|-|
| issues.csv | issue, date, counts_as | `counts_as` is 1, or 2 for a double issue. Each issue has its own date. A `grace` column is optional, and holds yes, no or nothing, which means no. |
| subscribers.csv | subscriber, name, address | One row, and one id, for each person. |
| subscriptions.csv | subscription, subscriber, start, issues | One row for each purchase. It covers issues dated on or after `start`. |
| suspensions.csv | subscriber, first_day, last_day | Both days are included. Leave `last_day` empty if it isn't known yet. |
| mailings.csv | mailing, subscriber, issue, charged | One row for each copy sent. `mailing` is the issue that it went out with, or empty if you sent it by hand. `charged` is how many issues it used, and is 0 for a gift or a grace copy. |
| notices.csv | mailing, subscriber, notice, ends_with, bought | One row for each notice, and at most one for a subscriber and mailing. `ends_with` is plain text, and `bought` is their total at the time. `remind` creates the file, and only it and `forecast` read it. |

**Keep old rows,** since balances are worked out from all of them. If you delete a finished
suspension, the issues that it held back become due, and if you delete a notice, it can be given
again. Close mailings.csv and notices.csv in your spreadsheet before you send or remind, so that you
don't save an old copy over the new one.

**Keep the lists in out/ too.** If a copy that's on one, or its whole mailing, has gone from
mailings.csv, every command stops and says so. Put the rows back from the list, with `mailing` filled
in. It also stops at a list whose `subscriber` and `issue` columns can't be read: delete it, and
rerun its issue to remake it. The rows of every `mailing-list-DATE.csv` are checked, even if no
issue now has that date. A list is never taken for a whole lost mailing if any of its copies is on
record with `mailing` filled in, so one issue can take over another's old date.

**`send` keeps a list that it would otherwise lose.** After you change dates, an issue's list can have
the name of another's. If the new list lacks any of the old one's copies, the old one is first renamed
`out/kept-list-DATE-N.csv`, with that date's lowest free number, and the run says so. Its rows are
checked like any list's, but it's never taken for a whole mailing, and a rerun can't remake it.

## What happens when

Someone has *run out* on a date if the copies sent by then use up all their subscriptions that start
by then. A copy counts as sent on its mailing's date, or on its issue's if you sent it by hand. An
issue isn't due to someone who has run out on its date or any later one.

- **Someone renews.** Add a subscription that starts on the day they paid. It adds to what's left.
  If they had run out, it pays only for issues from its own start, so move that back if they should
  have earlier ones. A renewal that starts before they run out pays for back issues too.
- **Someone is suspended.** Issues dated inside the suspension are neither sent nor deducted, then
  or later. Any back issues wait until it's over.
- **A double issue reaches someone with one issue left.** They get it, and it costs them that one.
  A renewal that starts after the mailing isn't charged for the difference.
- **A start is moved back.** The next mailing includes the earlier issues that they never received,
  under any subscription. These go oldest first, are deducted as usual, and stop when they run out.
- **Someone is added after an issue was sent.** If their start covers it, it goes with the next one.
- **You skip an issue.** The command refuses, if anybody is due that issue, until it's been sent.
- **You sent a mailing by mistake.** If it's the latest and nothing was posted, delete its rows
  from mailings.csv and its list from out/, kept or not. Do the same for its notices, if you ran `remind`.
- **Someone asks to be erased.** Delete their rows from every file that names them, including
  notices.csv. Their rows in the lists are then passed over, and cause no list to be kept. If a
  mailing went only to them, delete its list too.

## What's proved, and what's tested

The rules are written out in src/rules.stet and src/notice_rules.stet, apart from the code that they
judge.

The proofs start from the files as they're read today. They know a person only by their id, so someone
who's entered under two ids gets two copies. They go by today's dates and today's order of rows,
and know nothing of a row that's been deleted.

**Proved of every account,** for any subscriptions, suspensions and history:

- No id has two accounts, and no account holds the same issue twice.
- Issues bought equal issues used plus issues remaining, none of which is negative, and a renewal
  adds exactly its issues to what's left.

**Proved of a mailing,** for every subscriber:

- It only adds copies. The calendar, names, addresses, subscriptions, suspensions and earlier copies
  are left alone.
- It sends nothing to someone who's suspended on its date.
- On its first run, everyone who should get a grace copy, as described above, is sent that one copy,
  charged 0. Nobody else is sent a free copy.
- Someone who has run out on its date is charged nothing. So a grace copy doesn't change what they
  have left, the issues that they're due or the date of their last charge.
- Whatever the dates, nobody gets a grace copy unless each one that they've had has a charged row of
  theirs below it. For each of an earlier issue, a charged copy also counts as sent on or after its date.
- No subscription is charged before it starts: on no date do the copies sent by then cost more than
  the subscriptions that have started. If the history already did that, it's made no worse.
- Once it has sent anything, running it again changes no account.
- If the files have no mistake, a first run is refused in just two cases: a later issue has gone out,
  or somebody is due an earlier issue that comes after the last mailing. A refusal changes no account,
  and names the earliest issue that was skipped, if any.

**Proved of the copies that a mailing charges for,** which is all but grace copies:

- Each is of an issue that's in the calendar, dated no later than the mailing, outside any suspension
  and *covered*. That means that the subscriptions that had started by the issue's date weren't used up
  by earlier issues. So nothing is charged from before a first start, or from a gap between subscriptions.
- Once someone has run out, they're sent only issues from the start of a later renewal.
- On a first run, someone who isn't suspended gets every such issue that they lack, oldest first. The
  exception is an issue on or after whose date they've run out, counting this run's copies.
- So if a first run leaves someone without an issue that's out, and no suspension is the reason, they
  have no more left than they bought with starts after that issue.
- Each costs one issue, or two for a double. A double costs one if that makes them run out, on the
  mailing's date or later.

**Proved of the two reports,** as tables of cells:

- The mailing list has one row for each copy that's marked with that mailing, and no other. Each has
  its own subscriber's id, name and address, and the copy's issue, kind and charge. On a first run,
  those are just the copies that the run added.
- The entitlements have one row for each subscriber, with their account's own three figures.

**Proved of a forecast:**

- The latest mailing is the last on record, and the issues to come are the calendar's later ones.
- Forecasting one account gives exactly the copies and charges that mailing it the same issues, one
  after another, would.
- An account ends on the date that its last charged copy counts as sent. It has no ending just when it
  has issues left or was never charged.

**Proved of the notices,** given each subscriber's ending:

- If the latest mailing has no notices yet, each subscriber is given the one that "Forecasts and
  notices" calls for, if any, with their ending and what they've bought. Otherwise nothing is added.
- No notice on record is removed, and nobody is given one that they have on record unless they've
  bought more.
- The list has a row for each of that mailing's notices, with its own subscriber's id, name and
  address, and no other.

**Proved of the files:** recording a mailing only adds to the end of mailings.csv, and a rerun adds
nothing. The reports are written only after that step has succeeded, and for the issue that was
asked for. There's no list unless a copy is on record. `preview` and `forecast` write nothing.
Likewise, `remind` only adds to the end of notices.csv, and then lists the latest mailing's notices
from what's on record. It never runs the step that records a mailing, so it uses up nobody's issues.

**Checked on every first run of `send`:** the new rows of mailings.csv read back as the same
accounts that the reports are made from. If they didn't, it would stop before saving anything. It's
proved that the check can't be skipped. `remind` checks its new rows of notices.csv in the same way.

**Only tested:**

- Reading the files into the calendar, accounts and notices, and finding the mistakes in them. That
  includes the `grace` column and ditto marks. It also includes keeping the rows' order and refusing a
  past copy whose issue isn't in the calendar, which the proofs about a second grace copy rely on.
- Noticing that a copy on a list, or its whole mailing, has gone from mailings.csv, and keeping a list
  that would be replaced. Both are tried with dates changed at random.
- Noticing that notices.csv has been lost.
- That `preview` and `send` run the mailing, that `remind` gives the notices, and that each file is
  written, under the right name.
- That a forecast takes each account through the right issues, that its two tables and the notices
  get each subscriber's own result, and that `send` then refuses none of those issues. Forecasts are
  compared with the real mailings.
- That marking issues for grace leaves the forecast's endings and notices as they were.
- Turning the reports into CSV or a table on the screen, the counts that are printed, the messages,
  the Check lines and the exit codes.
- Kills, power cuts, disk failures and two runs at once, which are simulated.

Years of edits, copies sent by hand, grace copies, previews, reruns, skipped issues, forecasts and
reminders are run through the command and compared with a separate model. Forty of them are the same
in every run, and more are generated.

With 10,000 subscribers and a million past copies, all of them on lists in out/, `send` takes a few
seconds and about 400 MB. With two years of a monthly ahead, `forecast` and `remind` each take 3 to 6
seconds. Five million past copies, as after ten years of a weekly, take any command from half a
minute to a little over one, and `send` about 1.7 GB.
