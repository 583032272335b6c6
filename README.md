# Issue entitlement mailing builder

Builds each magazine issue's mailing list, and works out how many issues each subscriber is still
owed, through suspensions, renewals, double issues and backdated starts.

    stet build                       # writes the command to tmp/main
    cp -r example tmp/mag
    tmp/main preview tmp/mag 44/45   # shows what would be sent, and changes nothing
    tmp/main send tmp/mag 44/45      # records the mailing, and writes the files in tmp/mag/out

`send` adds the mailing to mailings.csv, which is what marks it as sent. Then it writes
`out/mailing-list-DATE.csv`, with a row for each copy to post, and `out/entitlements.csv`, with
each subscriber's issues bought, used and remaining. Running it again for the same issue lists the
same copies and deducts nothing, so that's also what to do after a crash.

It exits with 1 for a mistake in the records or an issue that can't be mailed, 2 for a wrong
command line, and 3 if a file can't be read or written.

## The files

The folder needs all five, as comma-separated UTF-8, even if some have only their headings. Dates
are written as 2027-01-31. You can add columns of your own.

| File | Columns | |
|-|-|-|
| issues.csv | issue, date, counts_as | `counts_as` is 1, or 2 for a double issue. Each issue has its own date. |
| subscribers.csv | subscriber, name, address | One row, and one id, for each person. |
| subscriptions.csv | subscription, subscriber, start, issues | One row for each purchase. It covers issues dated on or after `start`. |
| suspensions.csv | subscriber, first_day, last_day | Both days are included. Leave `last_day` empty if it isn't known yet. |
| mailings.csv | mailing, subscriber, issue, charged | One row for each copy sent. `mailing` is the issue that it went out with, or empty if you sent it by hand. `charged` is how many issues it used, and may be 0 for a gift. |

**Keep old rows,** since balances are worked out from all of them. If you delete a finished
suspension, the issues that it held back become due. Close mailings.csv in your spreadsheet before
you send, so that you don't save an old copy over the new one.

## What happens when

- **Someone renews.** Add a subscription that starts on the day they paid. It adds to what's left.
  If they had run out, the issues that came out in between aren't sent.
- **Someone is suspended.** Issues dated inside the suspension are neither sent nor deducted, then
  or later. Any back issues wait until it's over.
- **A double issue reaches someone with one issue left.** They get it, and it costs them that one.
  A later renewal isn't charged for the difference.
- **A start is moved back.** The next mailing includes the earlier issues that they never received,
  under any subscription. These go oldest first, are deducted as usual, and stop when nothing's left.
- **Someone is added after an issue was sent.** If their start covers it, it goes with the next one.
- **You skip an issue.** The command refuses, if anybody is due that issue, until it's been sent.
- **You sent a mailing by mistake.** If it's the latest and nothing was posted, delete its rows
  from mailings.csv and its list from out/.

## What's proved, and what's tested

Proved of the accounts, for any subscriptions, suspensions and history:

- No account holds the same issue twice.
- Issues bought equal issues used plus issues remaining, none of which is negative, and a renewal
  adds exactly its issues to what's left.
- A mailing sends nothing to someone who's suspended on its date. It sends no issue that's dated
  inside a suspension, before the subscriber's first start or after the mailing.
- Each copy that it sends costs what the issue counts as, or else costs the subscriber's last issue.
- If all of someone's subscriptions had started by an issue's date, a mailing leaves that issue out
  only because of a suspension, or because they have it already or have nothing left.
- A mailing that has sent anything changes no account when it's run again.

Proved of the files: recording a mailing only adds to the end of mailings.csv, a list is written
only after that step has succeeded, and `preview` writes nothing.

Checked on every run: the new rows of mailings.csv read back as the same accounts, before they're
saved.

Only tested: which issues fall in a gap between subscriptions, that the oldest go first, the
refusal to skip an issue, reading the files and what the two reports say. Generated years of edits
and mailings are compared with a separate model. Kills, power cuts, disk failures and two runs at
once are simulated. With 10,000 subscribers and a million past copies, a run takes about 1.5
seconds and 400 MB.
