// The mailing list and the entitlements, for the screen or for a spreadsheet.
import csv
import time { Date }
import unicode
import ./books { Books }

// The first row has the headings.
pub type Report { rows: List<List<Text>> }

// Has a row for each copy, with a subscriber's copies next to each other.
pub fn mailing_list(books: Books, mailing: Date) -> Report {
  var rows: List<List<Text>> = [["subscriber", "name", "address", "issue", "kind", "charged"]]
  for subscriber in books.subscribers {
    for delivery in subscriber.account.sent_with(mailing) {
      rows.push([
        subscriber.id,
        subscriber.name,
        subscriber.address,
        books.calendar.name_on(delivery.issue.date),
        if delivery.issue.date == mailing { "current" } else { "back issue" },
        "{delivery.charged}",
      ])
    }
  }

  Report { rows }
}

pub fn entitlements(books: Books) -> Report {
  var rows: List<List<Text>> = [["subscriber", "name", "bought", "used", "remaining"]]
  for subscriber in books.subscribers {
    account = subscriber.account
    rows.push([
      subscriber.id,
      subscriber.name,
      "{account.bought}",
      "{account.used}",
      "{account.remaining}",
    ])
  }

  Report { rows }
}

// Such as "5 copies (2 back issues) to 3 subscribers".
pub fn summary(books: Books, mailing: Date) -> Text {
  var copies = 0, back_issues = 0, recipients = 0
  for subscriber in books.subscribers {
    sent = subscriber.account.sent_with(mailing)
    copies += sent.size
    back_issues += sent.count(delivery => delivery.issue.date < mailing)
    if not sent.is_empty() { recipients += 1 }
  }

  back = back_issues.with_noun("back issue", "back issues")
  people = recipients.with_noun("subscriber", "subscribers")
  "{copies.with_noun("copy", "copies")} ({back}) to {people}"
}

pub fn Report.for_screen(self) -> Text { unicode.format_table(@rows, []) }

// No cell can run as a formula. The byte-order mark makes Excel show accented names correctly.
pub fn Report.for_spreadsheet(self) -> Text {
  var writer = csv.Writer.for_people(',')
  for row in @rows { writer.write_row(row) }
  "\u{feff}{writer.take_text()}"
}
