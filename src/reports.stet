// The mailing list, the entitlements, the forecast and the notices, for the screen or for a
// spreadsheet.
import csv
import printf
import time { Date }
import unicode
import ./account { Delivery }
import ./books { Books, Subscriber }
import ./forecast { Forecast }
import ./notices { Given, Kind, Register }
import ./rules

// The first row has the headings.
pub type Report { pub readonly rows: List<List<Text>> }

// Has a row for each copy, with a subscriber's copies next to each other.
pub fn mailing_list(books: Books, mailing: Date) -> Report {
  claim is_list_of(result.rows, rules.all_copies(books.subscribers, mailing), books, mailing)

  var rows: List<List<Text>> = [["subscriber", "name", "address", "issue", "kind", "charged"]]
  for at, subscriber in books.subscribers {
    invariant is_list_of(rows, rules.all_copies(books.subscribers[..at], mailing), books, mailing)

    spec earlier = rules.all_copies(books.subscribers[..at], mailing)
    sent = subscriber.account.sent_with(mailing)
    for done, delivery in sent {
      invariant is_list_of(
        rows,
        earlier + sent[..done].map(each => (subscriber, each)),
        books,
        mailing,
      )

      rows.push([
        subscriber.id,
        subscriber.name,
        subscriber.address,
        books.calendar.name_on(delivery.issue.date),
        if delivery.issue.date == mailing { "current" } else { "back issue" },
        "{delivery.charged}",
      ])
    }
  }

  Report { rows }
}

// Below the headings there's one row for each of these copies, and no other.
spec fn is_list_of(
  rows: [List<Text>],
  copies: [(Subscriber, Delivery)],
  books: Books,
  mailing: Date,
) -> Bool {
  rows.size == 1 + copies.size
    and rows[0] == ["subscriber", "name", "address", "issue", "kind", "charged"]
    and every i in 0..copies.size {
      (subscriber, delivery) = copies[i]
      rows[i + 1] is [id, name, address, issue, kind, charged]
        and id == subscriber.id
        and name == subscriber.name
        and address == subscriber.address
        and books.calendar.names.get(delivery.issue.date) == issue
        and kind == (if delivery.issue.date == mailing { "current" } else { "back issue" })
        and charged.bytes == signed_decimal(delivery.charged)
    }
}

pub fn entitlements(books: Books) -> Report {
  claim result.rows.size == 1 + books.subscribers.size
  claim result.rows[0] == ["subscriber", "name", "bought", "used", "remaining"]
  claim every i, subscriber in books.subscribers {
    result.rows[i + 1] is [id, name, bought, used, remaining]
      and id == subscriber.id
      and name == subscriber.name
      and bought.bytes == signed_decimal(subscriber.account.bought)
      and used.bytes == signed_decimal(subscriber.account.used)
      and remaining.bytes == signed_decimal(subscriber.account.remaining)
  }

  var rows: List<List<Text>> = [["subscriber", "name", "bought", "used", "remaining"]]
  for subscriber in books.subscribers {
    account = subscriber.account
    rows.push([
      subscriber.id,
      subscriber.name,
      "{account.bought}",
      "{account.used}",
      "{account.remaining}",
    ])
  }

  Report { rows }
}

// Has a row for each issue to come.
pub fn print_order(books: Books, forecast: Forecast) -> Report {
  var current = Map<Date?, Int>(), back = Map<Date?, Int>()
  for outlook in forecast.outlooks {
    for each in outlook.copies {
      if each.mailing == each.issue.date {
        current.increment(each.mailing)
      } else {
        back.increment(each.mailing)
      }
    }
  }

  var rows: List<List<Text>> = [["issue", "date", "current", "back", "ending"]]
  for issue in forecast.issues {
    date = issue.date
    rows.push([
      books.calendar.name_on(date),
      "{date}",
      "{current.get(date) else 0}",
      "{back.get(date) else 0}",
      "{forecast.outlooks.count(outlook => outlook.ends_on == date)}",
    ])
  }

  Report { rows }
}

// Has a row for each subscriber, with any notice that `register` has after the latest mailing.
pub fn endings(books: Books, forecast: Forecast, register: Register) -> Report {
  var rows: List<List<Text>> = [
    ["subscriber", "name", "remaining", "copies", "ends_with", "notice"],
  ]
  for at, subscriber in books.subscribers {
    outlook = forecast.outlooks[at]
    notice = if forecast.latest_mailing is some(date) {
      register.given[at].after(date)
    } else {
      none
    }

    rows.push([
      subscriber.id,
      subscriber.name,
      "{subscriber.account.remaining}",
      "{outlook.copies.size}",
      if outlook.ends_on is some(date) { books.calendar.name_on(date) } else { "-" },
      notice?.kind.name else "-",
    ])
  }

  Report { rows }
}

// Has a row for each notice that's on record after this mailing.
pub fn notice_list(books: Books, register: Register, mailing: Date) -> Report {
  require register.given.size == books.subscribers.size

  // Nothing is listed unless it's on record, and with its own subscriber's address.
  claim every row in result.rows[1..] {
    any at, subscriber in books.subscribers {
      lists_notice(row, subscriber, register.given[at], mailing)
    }
  }

  // Each notice has a row, and there are no more rows than that.
  claim every at, subscriber in books.subscribers {
    register.given[at].after(mailing) is none
      or any row in result.rows[1..] { lists_notice(row, subscriber, register.given[at], mailing) }
  }

  claim result.rows.size == 1 + register.given.count(given => given.after(mailing) is not none)

  var rows: List<List<Text>> = [["subscriber", "name", "address", "notice", "ends_with"]]
  for at, subscriber in books.subscribers {
    notice = register.given[at].after(mailing) else continue
    rows.push([
      subscriber.id,
      subscriber.name,
      subscriber.address,
      notice.kind.name,
      notice.ends_with,
    ])
  }

  Report { rows }
}

spec fn lists_notice(row: [Text], subscriber: Subscriber, given: Given, mailing: Date) -> Bool {
  row is [id, name, address, kind, ends_with]
    and (id, name, address) == (subscriber.id, subscriber.name, subscriber.address)
    and any notice in given.notices {
      notice.mailing == mailing and kind == notice.kind.name and ends_with == notice.ends_with
    }
}

// Such as "after issue may".
pub fn after_issue(books: Books, mailing: Date) -> Text {
  "after issue {printf.replace_control_chars(books.calendar.name_on(mailing))}"
}

// Such as "4 notices after issue may: 2 early, 1 final, 1 lapsed".
pub fn notice_summary(books: Books, register: Register, mailing: Date) -> Text {
  kinds = register.given.filter_map(given => given.after(mailing)?.kind)
  counts = Kind.all.map(kind => "{kinds.count(each => each == kind).with_commas()} {kind.name}")
  "{kinds.size.with_noun("notice")} {after_issue(books, mailing)}: {counts.join(", ")}"
}

// Such as "5 copies (2 back issues) to 3 subscribers".
pub fn mailing_summary(books: Books, mailing: Date) -> Text {
  var copies = 0, back_issues = 0, recipients = 0
  for subscriber in books.subscribers {
    sent = subscriber.account.sent_with(mailing)
    copies += sent.size
    back_issues += sent.count(delivery => delivery.issue.date < mailing)
    if not sent.is_empty() { recipients += 1 }
  }

  back = back_issues.with_noun("back issue", "back issues")
  people = recipients.with_noun("subscriber", "subscribers")
  "{copies.with_noun("copy", "copies")} ({back}) to {people}"
}

pub fn Report.for_screen(self) -> Text { unicode.format_table(@rows, []) }

// No cell can run as a formula. The byte-order mark makes Excel show accented names correctly.
pub fn Report.for_spreadsheet(self) -> Text {
  var writer = csv.Writer.for_people(',')
  for row in @rows { writer.write_row(row) }
  "\u{feff}{writer.take_text()}"
}
