// Reads a mailing list back, to see that the history still has each copy that was posted.
import csv { Csv }
import unicode
import ./books { Books }
import ./sheet { BadRow, Sheet }

pub data ListedCopy is Csv { subscriber: Text, issue: Text }

// The books, with each subscriber's position by the key of their id.
pub type Checker { books: read Books, positions: Map<Text, Int> }

pub fn Checker.new(books: Books) -> Checker { Checker { books, positions: books.positions() } }

// Returns the list's first copy that isn't on record. It fails if the list can't be read.
pub fn Checker.first_lost_copy(self, list: Sheet) -> ListedCopy? {
  var first: ListedCopy? = none
  list.each_row<ListedCopy>(row => {
    if row.subscriber.is_blank() or row.issue.is_blank() {
      fail BadRow { message: "the subscriber or the issue is blank" }
    }

    listed = ListedCopy {
      subscriber: csv.unescape_formula(row.subscriber),
      issue: csv.unescape_formula(row.issue),
    }

    if first is none and @is_lost(listed) { first = listed }
  }, is_report: true)

  first
}

// A copy whose subscriber or issue has left the files was erased on purpose.
fn Checker.is_lost(self, listed: ListedCopy) -> Bool {
  at = @positions.get(unicode.name_key(listed.subscriber)) else return false
  issue = @books.calendar.find(listed.issue) else return false
  not @books.subscribers[at].account.has_received(issue)
}
