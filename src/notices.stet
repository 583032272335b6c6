// Renewal notices: who has been given which, and who is due one after the latest mailing.
import time { Date }
import ./account { Account, Count, Issue }
import ./books { Books }
import ./calendar { Calendar }
import ./forecast { Forecast }

pub type Kind = early | final | lapsed

// How many issues after the latest mailing bring an early notice, and how many before a lapsed one.
pub const early_issues = 3
const lapsed_issues = 2

// `ends_with` is that issue's name at the time, and `bought` is the subscriber's total then.
pub data Notice { mailing: Date, kind: Kind, ends_with: Text, bought: Count }

// The notices that one subscriber has been given.
pub type Given { pub readonly notices: List<Notice> = [] }
  // Nobody has two notices after one mailing.
  claim every i in 0..@notices.size {
    every j in 0..i { @notices[i].mailing != @notices[j].mailing }
  }

pub data SecondNotice {}

pub fn Given.new() -> Given { Given {} }

pub fn Given.after(self, mailing: Date) -> Notice? {
  @notices.first_where(notice => notice.mailing == mailing)
}

// Enters a notice from the records.
pub fn Given.record(edit self, notice: Notice) {
  if @after(notice.mailing) is not none { fail SecondNotice {} }
  @notices.push(notice)
}

// Takes the number of issues from the latest mailing to someone's last, and returns their notice.
fn kind_at(issues_ahead: Int) -> Kind? {
  if 1 <= issues_ahead <= early_issues { return :early }
  if issues_ahead == 0 { return :final }
  if -lapsed_issues <= issues_ahead <= -1 { return :lapsed }
  none
}

fn issues_out_by(calendar: [Issue], date: Date) -> Int {
  calendar.count(issue => issue.date <= date)
}

// Adds the notice that's due, if any, to someone who ends with the issue dated `ends_on`.
fn Given.remind(edit self, account: Account, ends_on: Date, calendar: Calendar, mailing: Date) {
  proved require @after(mailing) is none

  issues_ahead = issues_out_by(calendar.issues, ends_on) - issues_out_by(calendar.issues, mailing)
  kind = kind_at(issues_ahead) else return
  if account.is_suspended_on(mailing) { return }
  if account.subscriptions.any(each => each.issues > 0 and each.start > mailing) { return }
  if @notices.any(notice => notice.kind == kind and notice.bought >= account.bought) { return }

  ends_with = calendar.name_on(ends_on)
  @notices.push(Notice { mailing, kind, ends_with, bought: account.bought })
}

// Every subscriber's notices, in the books' order.
pub data Register { given: List<Given> }

pub fn Register.new(books: Books) -> Register {
  Register { given: List.filled(books.subscribers.size, Given.new()) }
}

pub fn Register.is_on_record(self, mailing: Date) -> Bool {
  @given.any(given => given.after(mailing) is not none)
}

// Gives everybody the notice that they're due after the latest mailing, unless it already has some.
pub fn Register.remind(edit self, books: Books, forecast: Forecast) {
  mailing = forecast.latest_mailing else return
  if @is_on_record(mailing) { return }
  for at, subscriber in books.subscribers {
    ends_on = forecast.outlooks[at].ends_on else continue
    @given[at].remind(subscriber.account, ends_on, books.calendar, mailing)
  }
}
