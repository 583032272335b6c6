// What a subscriber can expect of a mailing, in their own words, for the claims to use. These read
// only an account's fields. Keep them apart from the code, so that one slip can't change both.
// The steps that only help the prover are in rule_proofs.stet.
import time { Date }
import ./account { Account, Delivery, Issue }
import ./books { Books, Subscriber }

part rule_proofs

// ## Where I stand

pub spec fn is_away(account: Account, date: Date) -> Bool {
  any suspension in account.suspensions {
    suspension.first_day <= date and not (suspension.last_day is some(last) and last < date)
  }
}

pub spec fn has_issue(account: Account, date: Date) -> Bool {
  any delivery in account.received { delivery.issue.date == date }
}

// The subscriptions that had started by this date weren't used up by earlier issues.
pub spec fn is_covered(account: Account, date: Date) -> Bool {
  opaque

  claim if result {
    any subscription in account.subscriptions { subscription.start <= date }
  }

  account.received.filter(each => each.issue.date < date).sum(each => each.charged)
    < account.subscriptions.filter(each => each.start <= date).sum(each => each.issues)
}

// What my subscriptions that start by this day have left, after the copies sent by then. A copy
// counts as sent on its mailing's date, or on its issue's if it was sent by hand.
pub spec fn left_on(account: Account, day: Date) -> Int {
  opaque

  account.subscriptions.sum(each => if each.start <= day { each.issues } else { 0 })
    - account.received.sum(each => {
      if (each.mailing else each.issue.date) <= day { each.charged } else { 0 }
    })
}

// As `left_on`, for the day before this date.
pub spec fn left_before(account: Account, date: Date) -> Int {
  account.subscriptions.sum(each => if each.start < date { each.issues } else { 0 })
    - account.received.sum(each => {
      if (each.mailing else each.issue.date) < date { each.charged } else { 0 }
    })
}

pub spec fn has_run_out(account: Account, day: Date) -> Bool { left_on(account, day) <= 0 }

// I have more than `floor` left on this date and on every later one. With 0, I don't run out.
pub spec fn stays_above(account: Account, floor: Int, date: Date) -> Bool {
  every day: Date {
    if day >= date { left_on(account, day) > floor }
  }
}

// I'd be sent the issue with this date, if I hadn't run out.
pub spec fn is_missing(account: Account, date: Date) -> Bool {
  is_covered(account, date) and not is_away(account, date) and not has_issue(account, date)
}

pub spec fn is_owed(account: Account, date: Date) -> Bool {
  is_missing(account, date) and stays_above(account, 0, date)
}

pub spec fn was_last_charged_on(account: Account, date: Date) -> Bool {
  (any each in account.received {
    each.charged > 0 and (each.mailing else each.issue.date) == date
  })
    and every each in account.received {
      each.charged == 0 or (each.mailing else each.issue.date) <= date
    }
}

// I have nothing left, and the last copy that I was charged for counts as sent on this date.
pub spec fn ends_on(account: Account, date: Date) -> Bool {
  account.remaining == 0 and was_last_charged_on(account, date)
}

pub spec fn copies_sent(account: Account, mailing: Date) -> [Delivery] {
  account.received.filter(delivery => delivery.mailing == mailing)
}

// ## What any mailing does

// The rules below that even a rerun or a refusal keeps.
pub spec fn does_no_wrong(
  before: Account,
  after: Account,
  calendar: [Issue],
  mailing: Date,
) -> Bool {
  only_adds_copies(before, after)
    and waits_out_suspension(before, after, mailing)
    and charges_nothing_early(before, after)
    and costs_nothing_after_running_out(before, after, mailing)
    and gives_no_second_grace_by_dates(before, after, calendar, mailing)
    and gives_no_second_grace_by_rows(before, after)
    and ((gets_grace_copy(before, calendar, mailing)
        and sends_just_a_grace_copy(before, after, calendar, mailing))
      or (sends_only_what_is_owed(before, after, calendar, mailing)
        and charges_fairly(before, after, mailing)
        and keeps_renewals_for_their_own_issues(before, after)
        and sends_oldest_first(before, after, calendar)))
}

// Nothing that I bought, asked for or was sent before is changed.
pub spec fn only_adds_copies(before: Account, after: Account) -> Bool {
  after.subscriptions == before.subscriptions
    and after.suspensions == before.suspensions
    and after.received.size >= before.received.size
    and after.received[..before.received.size] == before.received
}

// While I'm suspended, nothing is sent to me and nothing is used up.
pub spec fn waits_out_suspension(before: Account, after: Account, mailing: Date) -> Bool {
  if is_away(before, mailing) {
    after.received == before.received and after.remaining == before.remaining
  }
}

// No subscription is charged before it starts: on no day am I overdrawn, or further than I was.
pub spec fn charges_nothing_early(before: Account, after: Account) -> Bool {
  every day: Date { left_on(after, day) >= min(left_on(before, day), 0) }
}

// ## What a first run does as well

// On a mailing's first run, the copies that are marked with its date are just those that it adds.
pub spec fn marks_the_new_copies(before: Account, after: Account, mailing: Date) -> Bool {
  if every delivery in before.received { delivery.mailing != mailing } {
    after.received == before.received + copies_sent(after, mailing)
  }
}

// Unless I'm suspended, I'm left waiting for no issue that's out by now.
pub spec fn leaves_nothing_owed(after: Account, calendar: [Issue], mailing: Date) -> Bool {
  every issue in calendar {
    if issue.date <= mailing and not is_away(after, mailing) { not is_owed(after, issue.date) }
  }
}

// The harm, stated without `is_covered`: apart from a suspension, I go without an issue only if all
// that I have left is from subscriptions that start after it. So a renewal can't hide the issues
// that a backdated start adds.
pub spec fn withholds_nothing_paid_for(after: Account, calendar: [Issue], mailing: Date) -> Bool {
  every issue in calendar {
    if issue.date <= mailing and not is_away(after, mailing) and not is_away(after, issue.date) {
      has_issue(after, issue.date)
        or after.remaining
          <= after.subscriptions.filter(each => each.start > issue.date).sum(each => each.issues)
    }
  }
}

// ## The copies that I'm charged for

// Each new copy is of a real issue that's out by now. It isn't dated inside a suspension, before
// my first start, or in a gap between my subscriptions.
pub spec fn sends_only_what_is_owed(
  before: Account,
  after: Account,
  calendar: [Issue],
  mailing: Date,
) -> Bool {
  every i in before.received.size..after.received.size {
    delivery = after.received[i]
    delivery.mailing == mailing
      and calendar.has(delivery.issue)
      and delivery.issue.date <= mailing
      and not is_away(after, delivery.issue.date)
      and (any subscription in after.subscriptions { subscription.start <= delivery.issue.date })
      and is_covered(after, delivery.issue.date)
      and is_owed(before, delivery.issue.date)
  }
}

// Each new copy costs what its issue counts as, except that the last may cost one if that makes me
// run out, on the mailing's date or later.
pub spec fn charges_fairly(before: Account, after: Account, mailing: Date) -> Bool {
  every i in before.received.size..after.received.size {
    delivery = after.received[i]
    delivery.charged == delivery.issue.counts_as
      or (delivery.charged == 1
        and i == after.received.size - 1
        and not stays_above(after, 0, mailing))
  }
}

// Once I've run out, I'm sent only issues from the start of a renewal that came after that.
pub spec fn keeps_renewals_for_their_own_issues(before: Account, after: Account) -> Bool {
  every i in before.received.size..after.received.size {
    every day: Date {
      if has_run_out(before, day) {
        any renewal in before.subscriptions { day < renewal.start <= after.received[i].issue.date }
      }
    }
  }
}

// I'm never sent an issue ahead of an earlier one that I'm missing, unless I had run out since.
pub spec fn sends_oldest_first(before: Account, after: Account, calendar: [Issue]) -> Bool {
  every i in before.received.size..after.received.size {
    (every j in before.received.size..i {
      after.received[j].issue.date < after.received[i].issue.date
    })
      and every issue in calendar {
        if issue.date < after.received[i].issue.date {
          not is_missing(after, issue.date) or not stays_above(before, 0, issue.date)
        }
      }
  }
}

// ## Grace copies

// The issue with this date is marked for grace, I've run out on its date, and I was last charged on
// the date of the issue before. I'm not suspended, I don't have it yet, and I had a start by then.
// Each grace copy that I've had has a charged row below it.
pub spec fn gets_grace_copy(account: Account, calendar: [Issue], mailing: Date) -> Bool {
  (any i in 1..calendar.size {
    calendar[i].date == mailing
      and calendar[i].has_grace
      and was_last_charged_on(account, calendar[i - 1].date)
  })
    and has_run_out(account, mailing)
    and not is_away(account, mailing)
    and not has_issue(account, mailing)
    and not is_uncharged_since_grace(account)
    and any subscription in account.subscriptions { subscription.start <= mailing }
}

pub spec fn is_uncharged_since_grace(account: Account) -> Bool {
  any i, delivery in account.received {
    delivery.charged == 0
      and delivery.mailing == delivery.issue.date
      and every j in i + 1..account.received.size { account.received[j].charged == 0 }
  }
}

// My only new copy is of the mailing's own issue, and it's free.
pub spec fn sends_just_a_grace_copy(
  before: Account,
  after: Account,
  calendar: [Issue],
  mailing: Date,
) -> Bool {
  after.received.last() is some(sent)
    and after.received == before.received + [sent]
    and calendar.has(sent.issue)
    and sent.issue.date == mailing
    and sent.mailing == mailing
    and sent.charged == 0
}

// The harm: once I've run out, whatever a mailing sends me takes nothing from me or from a renewal.
// I'm owed the same issues as before, and my last charge is where it was.
pub spec fn costs_nothing_after_running_out(
  before: Account,
  after: Account,
  mailing: Date,
) -> Bool {
  if has_run_out(before, mailing) {
    after.remaining == before.remaining and every date: Date {
      left_on(after, date) == left_on(before, date)
        and is_owed(after, date) == is_owed(before, date)
        and was_last_charged_on(after, date) == was_last_charged_on(before, date)
    }
  }
}

// The harm, by today's dates: I'm sent a free copy only if I've been charged since each earlier
// issue that I got free with its own mailing.
pub spec fn gives_no_second_grace_by_dates(
  before: Account,
  after: Account,
  calendar: [Issue],
  mailing: Date,
) -> Bool {
  every i in before.received.size..after.received.size {
    after.received[i].charged > 0 or every first in before.received {
      if first.charged == 0
          and first.mailing == first.issue.date
          and first.issue.date < mailing
          and calendar.has(first.issue) {
        any paid in before.received {
          paid.charged > 0 and (paid.mailing else paid.issue.date) >= first.issue.date
        }
      }
    }
  }
}

// The same harm by the order of my rows in mailings.csv, which no change of dates can alter.
pub spec fn gives_no_second_grace_by_rows(before: Account, after: Account) -> Bool {
  every i in before.received.size..after.received.size {
    after.received[i].charged > 0 or every j, first in before.received {
      if first.charged == 0 and first.mailing == first.issue.date {
        any k in j + 1..before.received.size { before.received[k].charged > 0 }
      }
    }
  }
}

// ## The whole magazine's mailings

// Each copy that's on record as part of this mailing, with whom it's for.
pub spec fn all_copies(subscribers: [Subscriber], mailing: Date) -> [(Subscriber, Delivery)] {
  subscribers.flat_map(subscriber => {
    copies_sent(subscriber.account, mailing).map(delivery => (subscriber, delivery))
  })
}

// Somebody was sent a copy with this very mailing.
pub spec fn is_on_record(books: Books, mailing: Date) -> Bool {
  any subscriber in books.subscribers {
    any delivery in subscriber.account.received { delivery.mailing == mailing }
  }
}

// Somebody was sent a copy with this mailing, or with a later one.
pub spec fn is_closed(books: Books, mailing: Date) -> Bool {
  any subscriber in books.subscribers {
    any delivery in subscriber.account.received {
      delivery.mailing is some(date) and mailing <= date
    }
  }
}

// Nobody was sent a copy with a mailing after this date, or with any mailing if it's none.
pub spec fn has_no_mailing_after(books: Books, latest: Date?) -> Bool {
  every subscriber in books.subscribers {
    every delivery in subscriber.account.received {
      if delivery.mailing is some(date) { latest is some(last) and date <= last }
    }
  }
}

// Somebody is owed the issue with this date, which has yet to have its own mailing.
pub spec fn is_waiting(books: Books, date: Date) -> Bool {
  not is_closed(books, date)
    and any subscriber in books.subscribers { is_owed(subscriber.account, date) }
}

pub spec fn skips_an_issue(books: Books, mailing: Date) -> Bool {
  any issue in books.calendar.issues { issue.date < mailing and is_waiting(books, issue.date) }
}

// Sending the issue with this date would skip none, so a refusal is never a dead end.
pub spec fn is_first_skipped(books: Books, mailing: Date, date: Date) -> Bool {
  (any issue in books.calendar.issues { issue.date == date })
    and date < mailing
    and is_waiting(books, date)
    and not skips_an_issue(books, date)
}
