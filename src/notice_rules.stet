// What a subscriber can expect of `remind`, in their own words, for the claims to use. Like the
// rules of a mailing, keep these apart from the code.
import time { Date }
import ./account { Account, Issue }
import ./calendar { Calendar }
import ./notices { Kind, Notice }
import ./rules

// It's the time for this notice, if my last issue is dated `ends_on`.
pub spec fn is_time_for(kind: Kind, calendar: [Issue], mailing: Date, ends_on: Date) -> Bool {
  match kind {
    :early => mailing < ends_on and calendar.count(issue => mailing < issue.date <= ends_on) <= 3
    :final => ends_on == mailing
    :lapsed => ends_on < mailing and calendar.count(issue => ends_on <= issue.date < mailing) <= 2
  }
}

// I'm suspended, or I've already renewed, or I've had this notice and bought no more since.
pub spec fn is_left_out(kind: Kind, account: Account, earlier: [Notice], mailing: Date) -> Bool {
  rules.is_away(account, mailing)
    or (any each in account.subscriptions { each.issues >= 1 and mailing < each.start })
    or any notice in earlier { notice.kind == kind and notice.bought >= account.bought }
}

pub spec fn is_due(
  kind: Kind,
  account: Account,
  earlier: [Notice],
  calendar: [Issue],
  mailing: Date,
  ends_on: Date?,
) -> Bool {
  ends_on is some(date)
    and is_time_for(kind, calendar, mailing, date)
    and not is_left_out(kind, account, earlier, mailing)
}

// I'm given one notice if it's due, and otherwise none. It has my ending and what I've bought.
pub spec fn gives_what_is_due(
  before: [Notice],
  after: [Notice],
  account: Account,
  calendar: Calendar,
  mailing: Date,
  ends_on: Date?,
) -> Bool {
  if after.size == before.size {
    after == before and every kind: Kind {
      not is_due(kind, account, before, calendar.issues, mailing, ends_on)
    }
  } else {
    after.last() is some(notice)
      and after == before + [notice]
      and is_due(notice.kind, account, before, calendar.issues, mailing, ends_on)
      and notice.mailing == mailing
      and notice.bought == account.bought
      and ends_on is some(date)
      and calendar.names.get(date) == notice.ends_with
  }
}

// The harm: no notice of mine is forgotten, and I never get one again without having bought more.
pub spec fn repeats_nothing(before: [Notice], after: [Notice], account: Account) -> Bool {
  after.size >= before.size
    and after[..before.size] == before
    and every i in before.size..after.size {
      after[i].bought == account.bought and every j in 0..i {
        after[j].kind != after[i].kind or after[j].bought < account.bought
      }
    }
}
