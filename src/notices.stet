// Renewal notices: who has been given which, and who is due one after the latest mailing.
import time { Date }
import ./account { Account, Count, Issue }
import ./books { Books }
import ./calendar { Calendar }
import ./forecast { Forecast }
import ./notice_rules

pub type Kind = early | final | lapsed

// How many issues after the latest mailing bring an early notice, and how many before a lapsed one.
pub const early_issues = 3
const lapsed_issues = 2

// `ends_with` is that issue's name at the time, and `bought` is the subscriber's total then.
pub data Notice { mailing: Date, kind: Kind, ends_with: Text, bought: Count }

// The notices that one subscriber has been given.
pub type Given { pub readonly notices: List<Notice> = [] }
  // Nobody has two notices after one mailing.
  claim every i in 0..@notices.size {
    every j in 0..i { @notices[i].mailing != @notices[j].mailing }
  }

pub data SecondNotice {}

pub fn Given.new() -> Given { Given {} }

pub fn Given.after(self, mailing: Date) -> Notice? {
  claim match result {
    some(notice) => notice.mailing == mailing and @notices.has(notice)
    none => every notice in @notices { notice.mailing != mailing }
  }

  @notices.first_where(notice => notice.mailing == mailing)
}

// Enters a notice from the records.
pub fn Given.record(edit self, notice: Notice) {
  if @after(notice.mailing) is not none { fail SecondNotice {} }
  @notices.push(notice)
}

// The notice after this mailing for someone whose last issue is dated `ends_on`.
fn kind_for(calendar: [Issue], mailing: Date, ends_on: Date) -> Kind? {
  claim every kind: Kind {
    (result == kind) == notice_rules.is_time_for(kind, calendar, mailing, ends_on)
  }

  if ends_on > mailing {
    if calendar.count(issue => mailing < issue.date <= ends_on) > early_issues { return none }
    :early
  } else if ends_on < mailing {
    if calendar.count(issue => ends_on <= issue.date < mailing) > lapsed_issues { return none }
    :lapsed
  } else {
    :final
  }
}

// Adds the notice that's due, if any, to someone who ends with the issue dated `ends_on`.
fn Given.remind(edit self, account: Account, ends_on: Date, calendar: Calendar, mailing: Date) {
  proved require @after(mailing) is none
  claim notice_rules.gives_what_is_due(old @notices, @notices, account, calendar, mailing, ends_on)
  claim notice_rules.repeats_nothing(old @notices, @notices, account)

  kind = kind_for(calendar.issues, mailing, ends_on) else return
  if account.is_suspended_on(mailing) { return }
  if account.subscriptions.any(each => each.issues > 0 and each.start > mailing) { return }
  if @notices.any(notice => notice.kind == kind and notice.bought >= account.bought) { return }

  ends_with = calendar.name_on(ends_on)
  @notices.push(Notice { mailing, kind, ends_with, bought: account.bought })
}

// Every subscriber's notices, in the books' order.
pub data Register { given: List<Given> }

pub fn Register.new(books: Books) -> Register {
  Register { given: List.filled(books.subscribers.size, Given.new()) }
}

pub fn Register.is_on_record(self, mailing: Date) -> Bool {
  claim result == any given in @given {
    any notice in given.notices { notice.mailing == mailing }
  }

  @given.any(given => given.after(mailing) is not none)
}

// Gives everybody the notice that they're due after the latest mailing, unless it already has some.
pub fn Register.remind(edit self, books: Books, forecast: Forecast) {
  require @given.size == books.subscribers.size == forecast.outlooks.size
  spec before = old self

  // A first run gives everybody just what they're due. Any other changes nothing.
  claim @given.size == before.given.size
  claim if forecast.latest_mailing is some(date) and not before.is_on_record(date) {
    every i, given in @given {
      notice_rules.gives_what_is_due(
        before.given[i].notices,
        given.notices,
        books.subscribers[i].account,
        books.calendar,
        date,
        forecast.outlooks[i].ends_on,
      )
    }
  } else {
    identical(self, before)
  }

  claim every i, given in @given {
    notice_rules.repeats_nothing(
      before.given[i].notices,
      given.notices,
      books.subscribers[i].account,
    )
  }

  mailing = forecast.latest_mailing else return
  if @is_on_record(mailing) { return }
  for at, subscriber in books.subscribers {
    ends_on = forecast.outlooks[at].ends_on else continue
    @given[at].remind(subscriber.account, ends_on, books.calendar, mailing)
  }
}
