// What would be sent, and when each subscriber would end, if every issue to come were mailed.
import time { Date }
import ./account { Delivery, Issue }
import ./books { Books }

// One subscriber's copies to come, and the date of the issue that they end with.
pub data Outlook { copies: List<Delivery>, ends_on: Date? }

// Has the issues after the latest mailing, and an outlook for each subscriber, in the books' order.
pub data Forecast { latest_mailing: Date?, issues: List<Issue>, outlooks: List<Outlook> }

pub fn Forecast.new(books: Books) -> Forecast {
  claim result.latest_mailing == books.latest_mailing()
  claim every issue in books.calendar.issues {
    result.issues.has(issue) == not (result.latest_mailing is some(latest) and issue.date <= latest)
  }

  calendar = books.calendar.issues
  latest_mailing = books.latest_mailing()
  first = if latest_mailing is some(latest) {
    calendar.partition_point(issue => issue.date <= latest)
  } else {
    0
  }

  // No account has a bearing on another, so each can go through all of the mailings in one go.
  var outlooks = List<Outlook>()
  for subscriber in books.subscribers {
    var account = copy subscriber.account
    account.mail_each(calendar, first)
    copies = account.received[subscriber.account.received.size..]
    outlooks.push(Outlook { copies, ends_on: account.ends_on() })
  }

  Forecast { latest_mailing, issues: calendar[first..], outlooks }
}
