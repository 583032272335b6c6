// The formats of the files, and the checks that they agree with each other.
import csv { Csv }
import time { Date }
import unicode
import ./account { Account, Charge, Count, Delivery, Issue, IssueSize, Subscription, Suspension }
import ./books { Books, Subscriber }
import ./calendar { Calendar }
import ./notices { Kind, Notice, Register }
import ./sheet { BadRow, Sheet }

// The five files that every command reads.
pub data Records {
  issues: Sheet,
  subscribers: Sheet,
  subscriptions: Sheet,
  suspensions: Sheet,
  mailings: Sheet,
}

// The sixth, which only `forecast` and `remind` read. It's missing until a notice has been
// recorded.
pub data NoticeFile { sheet: Sheet, is_missing: Bool = false }
  where not is_missing or sheet.bytes.is_empty()

type Filled = Text where not it.is_blank(), "can't be blank"
type YesOrNo = Text where unicode.name_key(it) is "yes" | "no" | "", "must be yes, no or blank"

data IssueRow is Csv { issue: Filled, date: Date, counts_as: IssueSize, grace: YesOrNo = "" }
data SubscriberRow is Csv { subscriber: Filled, name: Filled, address: Filled }
data SubscriptionRow is Csv { subscription: Filled, subscriber: Filled, start: Date, issues: Count }
data SuspensionRow is Csv { subscriber: Filled, first_day: Date, last_day: Date? }

data MailingRow { mailing: Text?, subscriber: Filled, issue: Filled, charged: Charge }
MailingRow is Csv { is_saved = true }

data NoticeRow {
  mailing: Filled,
  subscriber: Filled,
  notice: Filled,
  ends_with: Text,
  bought: Count,
}

NoticeRow is Csv { is_saved = true }

// The books as far as they've been read, and the ids that later rows refer to or mustn't repeat.
type Loader {
  calendar: Calendar = Calendar.new(),
  subscribers: Map<Text, Subscriber> = Map(),
  subscription_ids: Set<Text> = Set(),
}
  claim every key, subscriber in @subscribers { key == unicode.name_key(subscriber.id) }

pub fn Records.read_books(self) -> Books {
  // An id has one account however it's spelled, or its owner could be sent an issue for each.
  claim if succeeds {
    every i, subscriber in result.subscribers {
      every j in 0..i {
        unicode.name_key(result.subscribers[j].id) != unicode.name_key(subscriber.id)
      }
    }
  }

  var loader = Loader {}
  @issues.each_row<IssueRow>(row => loader.add_issue(row), optional: ["grace"])
  @subscribers.each_row<SubscriberRow>(row => loader.add_subscriber(row))
  @subscriptions.each_row<SubscriptionRow>(row => loader.add_subscription(row))
  @suspensions.each_row<SuspensionRow>(row => loader.add_suspension(row))

  // The mailings come last, since they're deducted from what was bought.
  @mailings.each_row<MailingRow>(row => loader.add_delivery(row))
  Books { calendar: loader.calendar, subscribers: loader.subscribers.values() }
}

// Returns the text to add to the past mailings, once `books` has made this mailing from these
// records. It's read back first, so that the next run is sure to find the same books.
pub fn Records.text_for_mailing(self, books: Books, mailing: Date) -> Text {
  claim @with_new_mailing(result).read_books() == books

  var rows = List<MailingRow>()
  for subscriber in books.subscribers {
    for delivery in subscriber.account.sent_with(mailing) {
      // allow(slow-guard): it only scans two short ids
      rows.push(MailingRow {
        mailing: books.calendar.name_on(mailing),
        subscriber: subscriber.id,
        issue: books.calendar.name_on(delivery.issue.date),
        charged: delivery.charged,
      })
    }
  }

  text = @mailings.text_to_append<MailingRow>(rows)
  read_back = @with_new_mailing(text).read_books() catch _ {
    panic("the new mailing can't be read back")
  }

  if read_back != books { panic("the new mailing doesn't read back as it was made") }
  text
}

// The records as the next run will find them, once `text` has been added to the past mailings.
pub fn Records.with_new_mailing(self, text: Str) -> Records {
  claim result == Records { ..self, mailings: result.mailings }
  claim result.mailings.bytes == @mailings.bytes + text.bytes

  Records { ..self, mailings: @mailings.followed_by(text) }
}

pub fn NoticeFile.read_register(self, books: Books) -> Register {
  var register = Register.new(books)
  if @is_missing { return register }

  positions = books.positions()
  @sheet.each_row<NoticeRow>(row => {
    mailing = issue_in_cell(books.calendar, row.mailing).date
    at = positions.get(unicode.name_key(row.subscriber))
      else fail unknown_subscriber(row.subscriber)
    kind = Kind.from_name(unicode.name_key(row.notice))
      else fail bad_row("notice: must be early, final or lapsed")
    notice = Notice { mailing, kind, ends_with: row.ends_with, bought: row.bought }
    register.given[at].record(notice) catch _ {
      fail bad_row("subscriber {row.subscriber} already has a notice after issue {row.mailing}")
    }
  })

  register
}

pub fn notice_header() -> Text { csv.column_names<NoticeRow>().join(",") }

// Returns the text to add to the file, once the register that was read from it has been given this
// mailing's notices. As with a mailing, it's read back first.
pub fn NoticeFile.text_for_notices(self, books: Books, register: Register, mailing: Date) -> Text {
  claim @with_new_notices(result).read_register(books) == register

  var rows = List<NoticeRow>()
  for at, subscriber in books.subscribers {
    notice = register.given[at].after(mailing) else continue

    // allow(slow-guard): it only scans three short names
    rows.push(NoticeRow {
      mailing: books.calendar.name_on(mailing),
      subscriber: subscriber.id,
      notice: notice.kind.name,
      ends_with: notice.ends_with,
      bought: notice.bought,
    })
  }

  // Rows are laid out to match the file's headings, so a new file needs those first.
  headings = if @is_missing { "{notice_header()}\n" } else { "" }
  text = headings + @sheet.followed_by(headings).text_to_append<NoticeRow>(rows)
  read_back = @with_new_notices(text).read_register(books) catch _ {
    panic("the new notices can't be read back")
  }

  if read_back != register { panic("the new notices don't read back as they were made") }
  text
}

// The file as the next run will find it, once `text` has been added.
pub fn NoticeFile.with_new_notices(self, text: Str) -> NoticeFile {
  claim not result.is_missing and result.sheet.bytes == @sheet.bytes + text.bytes

  NoticeFile { sheet: @sheet.followed_by(text) }
}

fn Loader.add_issue(edit self, row: IssueRow) {
  has_grace = unicode.name_key(row.grace) == "yes"
  @calendar.add(row.issue, Issue {
    date: row.date,
    counts_as: row.counts_as,
    has_grace,
  }) catch clash {
    fail bad_row(match clash {
      :same_name => "issue {row.issue} is listed twice"
      :same_date => "another issue is dated {row.date}"
    })
  }
}

fn Loader.add_subscriber(edit self, row: SubscriberRow) {
  key = unicode.name_key(row.subscriber)
  if @subscribers.has(key) { fail bad_row("subscriber {row.subscriber} is listed twice") }
  @subscribers[key] = Subscriber {
    id: row.subscriber,
    name: row.name,
    address: row.address,
    account: Account.new(),
  }
}

fn Loader.add_subscription(edit self, row: SubscriptionRow) {
  if not @subscription_ids.add(unicode.name_key(row.subscription)) {
    fail bad_row("subscription {row.subscription} is listed twice")
  }

  edit subscriber =
    @subscribers.get(unicode.name_key(row.subscriber)) else fail unknown_subscriber(row.subscriber)
  subscriber.account.subscribe(Subscription { start: row.start, issues: row.issues }) catch e {
    fail refused(subscriber.id, e)
  }
}

fn Loader.add_suspension(edit self, row: SuspensionRow) {
  if row.last_day is some(last_day) and last_day < row.first_day {
    fail bad_row("last_day is before first_day")
  }

  edit subscriber =
    @subscribers.get(unicode.name_key(row.subscriber)) else fail unknown_subscriber(row.subscriber)
  subscriber.account.suspend(Suspension { first_day: row.first_day, last_day: row.last_day })
}

fn Loader.add_delivery(edit self, row: MailingRow) {
  issue = issue_in_cell(@calendar, row.issue)
  mailing: Date? = if row.mailing is some(name) {
    issue_in_cell(@calendar, name).date
  } else {
    none
  }

  if mailing is some(date) and date < issue.date {
    fail bad_row("issue {row.issue} is later than the mailing that it went out with")
  }

  edit subscriber =
    @subscribers.get(unicode.name_key(row.subscriber)) else fail unknown_subscriber(row.subscriber)
  subscriber.account.record(Delivery { issue, mailing, charged: row.charged }) catch e {
    fail refused(subscriber.id, e)
  }
}

fn issue_in_cell(calendar: Calendar, name: Str) -> Issue {
  calendar.find(name) else fail bad_row("there's no issue {name} in the calendar")
}

fn bad_row(message: Str) -> BadRow { BadRow { message } }

fn unknown_subscriber(id: Str) -> BadRow { bad_row("there's no subscriber {id}") }

fn refused(id: Str, refusal: account.Refusal) -> BadRow {
  bad_row(match refusal {
    :too_many_bought => "subscriber {id} has bought more issues than can be counted"
    :already_received => "subscriber {id} has already been sent this issue"
    :overcharged => "subscriber {id} is charged more than this issue counts as"
    :overdrawn => "subscriber {id} has used more issues than their subscriptions add up to"
  })
}
