// Reads a mailing list back, to see that the history still has each copy that was posted.
import csv { Csv }
import time { Date }
import unicode
import ./books { Books }
import ./sheet { BadRow, Sheet }

pub data ListedCopy is Csv { subscriber: Text, issue: Text }

// The books, with each subscriber's position by the key of their id.
pub type Checker { books: read Books, positions: Map<Text, Int> }

pub fn Checker.new(books: Books) -> Checker { Checker { books, positions: books.positions() } }

// A list's first copy that isn't on record, and the mailings that the others are on record with.
// Those include none, for a copy that's recorded as sent by hand.
pub data Findings { first_lost: ListedCopy? = none, mailings: List<Date?> = [] }

// It fails if the list can't be read.
pub fn Checker.look_up(self, list: Sheet) -> Findings {
  var findings = Findings {}
  list.each_report_row<ListedCopy>(row => {
    if row.subscriber.is_blank() or row.issue.is_blank() {
      fail BadRow { message: "the subscriber or the issue is blank" }
    }

    listed = ListedCopy {
      subscriber: csv.unescape_formula(row.subscriber),
      issue: csv.unescape_formula(row.issue),
    }

    // A copy whose subscriber or issue has left the files was erased on purpose.
    at = @positions.get(unicode.name_key(listed.subscriber)) else return
    issue = @books.calendar.find(listed.issue) else return

    received = @books.subscribers[at].account.received
    if received.first_where(each => each.issue.date == issue.date) is some(delivery) {
      _ = findings.mailings.push_unique(delivery.mailing)
    } else if findings.first_lost is none {
      findings.first_lost = listed
    }
  })

  findings
}
