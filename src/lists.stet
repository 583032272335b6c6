// The lists in out/: what they're called, what they show to be lost from the records, and keeping
// one that would be replaced. A list is written only from what's on record, so anything that's only
// on a list has been lost, and going on would send it again.
import csv { Csv }
import time { Date }
import unicode
import ./books { Books }
import ./folder
import ./records { NoticeFile, notice_header }
import ./sheet { BadRow, Mistake, Sheet }

// ## Their names

table ListKind | prefix: Str {
  mailing      | "mailing-list-"
  kept         | "kept-list-"
  notices      | "notices-"
}

fn ListKind.file_name(self, label: Str) -> Text { "{@prefix}{label}.csv" }

// Undoes `file_name`, and returns none for any other file.
fn ListKind.label_in(self, file_name: Str) -> Text? {
  file_name.strip_prefix(@prefix)?.strip_suffix(".csv")
}

// A list is named by its date, since an issue's name, such as 44/45, may not suit a file.
pub fn mailing_list_name(mailing: Date) -> Text { ListKind.mailing.file_name("{mailing}") }

fn mailing_list_date(file_name: Str) -> Date? {
  Date.parse(try ListKind.mailing.label_in(file_name))
}

pub fn notice_list_name(mailing: Date) -> Text { ListKind.notices.file_name("{mailing}") }

fn notice_list_date(file_name: Str) -> Date? {
  Date.parse(try ListKind.notices.label_in(file_name))
}

fn kept_list_name(date: Date, number: Int) -> Text { ListKind.kept.file_name("{date}-{number}") }

fn is_kept_list(file_name: Str) -> Bool {
  label = ListKind.kept.label_in(file_name) else return false
  (date, some(number)) = label.cut_last('-') else return false
  Date.parse(date) is not none and number.to_u64() is not none
}

// ## Refusing to go on when something has been lost

// Fails if a list has a copy or a whole mailing that mailings.csv lacks, or can't be read.
pub fn refuse_lost_copies(place: Path, report_names: [Text], books: Books) {
  history = History.new(books)
  for file_name in report_names {
    date = mailing_list_date(file_name)
    if date is none and not is_kept_list(file_name) { continue }

    list = folder.read_report(place, file_name)
    origin: Origin = if date is some(mailing) { origin_of(list, mailing, books) } else { :kept }
    findings = history.look_up(list) catch e { fail unreadable(e, origin) }
    if origin is :maybe_lost(issue) and not findings.has_copy_with_a_mailing() {
      fail lost_mailing(list, issue)
    }

    if findings.first_lost is some(lost) { fail lost_copy(list, lost) }
  }
}

// Fails if notices.csv is missing though notices have been listed. Those lists aren't read.
pub fn refuse_lost_notices(report_names: [Text], notice_file: NoticeFile) {
  if not notice_file.is_missing { return }
  earliest = report_names.filter_map(name => notice_list_date(name)).min() else return
  fail Mistake {
    message: "notices.csv is missing, "
      + "but out/{notice_list_name(earliest)} lists notices that were given: "
      + "restore notices.csv, or create it with only its headings ({notice_header()}) "
      + "to start afresh",
  }
}

// The mailing that a list seems to be from, before its rows have been read. Dates can change, so
// the rows may show that it's another issue's.
type Origin =
  | kept                     // Its date says nothing of its mailing, and no rerun can remake it.
  | unknown                  // No issue has its date today.
  | remakable(issue: Text)   // That issue's mailing is on record, or else nothing is listed.
  | maybe_lost(issue: Text)  // That issue has no mailing on record.

fn origin_of(list: Sheet, date: Date, books: Books) -> Origin {
  issue = books.calendar.names.get(date) else return :unknown
  if books.is_on_record(date) { return :remakable(issue) }

  // This goes by lines and not by rows, since it also decides the advice for an unreadable list.
  is_one_line = not list.bytes.trim().has('\n')
  if is_one_line { :remakable(issue) } else { :maybe_lost(issue) }
}

fn unreadable(cause: Mistake, origin: Origin) -> Mistake {
  advice = match origin {
    :kept => "mend it, or delete it if all of its copies are in mailings.csv"
    :unknown => "deleting it and rerunning its issue remakes it"
    :remakable(issue) => "deleting it and rerunning issue {issue} remakes it"
    :maybe_lost(issue) => "mend it, to show whether it lists {unrecorded_copies(issue)}"
  }

  Mistake { message: "{cause.message} (this list can't be read: {advice})" }
}

fn lost_mailing(list: Sheet, issue: Str) -> Mistake {
  Mistake {
    message: "{list.name} lists {unrecorded_copies(issue)}: "
      + "if they were posted, put their rows back, and otherwise delete that list",
  }
}

fn unrecorded_copies(issue: Str) -> Text {
  "copies of a mailing that isn't in mailings.csv (issue {issue})"
}

fn lost_copy(list: Sheet, lost: ListedCopy) -> Mistake {
  Mistake {
    message: "{list.name} lists a copy that isn't in mailings.csv "
      + "(subscriber {lost.subscriber}, issue {lost.issue}): "
      + "if it was posted, put its row back, and otherwise delete it from that list",
  }
}

// ## Keeping a list

// Moves aside the list that this mailing's is about to replace, if the new one would lack any of
// its copies, and returns its new name. A rename is one step, so a rerun after a crash can't keep
// it twice.
pub fn keep_earlier_list(place: Path, report_names: [Text], books: Books, mailing: Date) -> Text? {
  name = mailing_list_name(mailing)
  if not report_names.has(name) or not books.is_on_record(mailing) { return none }

  findings = History.new(books).look_up(folder.read_report(place, name))
  if not findings.has_copy_outside(mailing) { return none }

  var number = 1
  while report_names.has(kept_list_name(mailing, number)) { number += 1 }
  folder.rename_report(place, name, kept_list_name(mailing, number))
}

// ## Looking a list's rows up

data ListedCopy is Csv { subscriber: Text, issue: Text }

// A list's first copy that isn't on record, and how the others are recorded.
type Findings {
  first_lost: ListedCopy? = none,
  mailings: List<Date> = [],
  has_copy_sent_by_hand: Bool = false,
}

fn Findings.has_copy_with_a_mailing(self) -> Bool { not @mailings.is_empty() }

fn Findings.has_copy_outside(self, mailing: Date) -> Bool {
  @has_copy_sent_by_hand or @mailings.any(each => each != mailing)
}

// The books, with each subscriber's position by the key of their id.
type History { books: read Books, positions: Map<Text, Int> }

fn History.new(books: Books) -> History { History { books, positions: books.positions() } }

// It fails if the list can't be read.
fn History.look_up(self, list: Sheet) -> Findings {
  var findings = Findings {}
  list.each_report_row<ListedCopy>(row => {
    if row.subscriber.is_blank() or row.issue.is_blank() {
      fail BadRow { message: "the subscriber or the issue is blank" }
    }

    listed = ListedCopy {
      subscriber: csv.unescape_formula(row.subscriber),
      issue: csv.unescape_formula(row.issue),
    }

    // A copy whose subscriber or issue has left the files was erased on purpose.
    at = @positions.get(unicode.name_key(listed.subscriber)) else return
    issue = @books.calendar.find(listed.issue) else return

    received = @books.subscribers[at].account.received
    if received.first_where(each => each.issue.date == issue.date) is some(delivery) {
      match delivery.mailing {
        some(date) => _ = findings.mailings.push_unique(date)
        none => findings.has_copy_sent_by_hand = true
      }
    } else if findings.first_lost is none {
      findings.first_lost = listed
    }
  })

  findings
}
