// Steps that the proofs in account.stet rely on. They add no rule of their own.
part of rules

pub proof fn nothing_owed_means_nothing_withheld(after: Account, calendar: [Issue], mailing: Date) {
  require leaves_nothing_owed(after, calendar, mailing)
  claim withholds_nothing_paid_for(after, calendar, mailing)

  prove every issue in calendar {
    (is_covered(after, issue.date) and stays_above(after, 0, issue.date))
      or after.remaining
        <= after.subscriptions.filter(each => each.start > issue.date).sum(each => each.issues)
  } by {
    uncovered_leaves_only_later(after, issue.date)
    running_out_leaves_only_later(after, issue.date)
  }
}

proof fn uncovered_leaves_only_later(account: Account, date: Date) {
  claim is_covered(account, date)
    or account.remaining
      <= account.subscriptions.filter(each => each.start > date).sum(each => each.issues)

  prove account.received.filter(each => each.issue.date < date).sum(each => each.charged)
    <= account.used
  prove account.subscriptions.filter(each => each.start <= date).sum(each => each.issues)
      + account.subscriptions.filter(each => each.start > date).sum(each => each.issues)
    == account.bought
}

proof fn running_out_leaves_only_later(account: Account, date: Date) {
  claim stays_above(account, 0, date)
    or account.remaining
      <= account.subscriptions.filter(each => each.start > date).sum(each => each.issues)

  prove every day: Date {
    day < date
      or account.remaining - left_on(account, day)
        <= account.subscriptions.filter(each => each.start > date).sum(each => each.issues)
  }
}

pub proof fn owed_means_renewed_in_time(
  before: Account,
  after: Account,
  calendar: [Issue],
  mailing: Date,
) {
  require sends_only_what_is_owed(before, after, calendar, mailing)
  claim keeps_renewals_for_their_own_issues(before, after)

  prove every day: Date, later: Date {
    later < day
      or left_on(before, later) <= left_on(before, day)
      or any renewal in before.subscriptions { day < renewal.start <= later }
  }
}

// Of all the days from a date on, it's enough to look just before each start, and at the very end.
pub proof fn lowest_before_a_start(account: Account, floor: Int, date: Date) {
  claim stays_above(account, floor, date)
    == (account.remaining > floor and every each in account.subscriptions {
      each.start <= date or left_before(account, each.start) > floor
    })

  prove every day: Date {
    left_on(account, day) >= account.remaining or any each in account.subscriptions {
      each.start > day and left_on(account, day) >= left_before(account, each.start)
    }
  } by {
    falls_until_the_next_start(account, day)
  }

  prove every each in account.subscriptions {
    each.start <= date or any day: Date {
      day >= date and left_on(account, day) <= left_before(account, each.start)
    }
  } by {
    is_reached_before(account, date, each.start)
  }

  is_reached_in_the_end(account, date)
}

proof fn falls_until_the_next_start(account: Account, day: Date) {
  claim left_on(account, day) >= account.remaining or any each in account.subscriptions {
    each.start > day and left_on(account, day) >= left_before(account, each.start)
  }

  if account.subscriptions.filter(each => each.start > day).min_by(each => each.start)
      is some(next) {
    prove left_on(account, day) >= left_before(account, next.start)
  } else {
    prove left_on(account, day) >= account.remaining
  }
}

proof fn is_reached_before(account: Account, date: Date, start: Date) {
  claim start <= date or any day: Date {
    day >= date and left_on(account, day) <= left_before(account, start)
  }

  if start > date {
    eve = start.plus_days(-1) else date
    prove date <= eve < start
    prove every day: Date { (day < start) == (day <= eve) }
    prove left_on(account, eve) == left_before(account, start)
  }
}

pub proof fn is_reached_in_the_end(account: Account, date: Date) {
  claim any day: Date { day >= date and left_on(account, day) <= account.remaining }

  last = Date { year: 9999, month: 12, day: 31 }
  prove left_on(account, last) <= account.remaining
}
