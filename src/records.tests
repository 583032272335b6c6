// Valid records, with more rows at the end of any file.
fn records_with(
  issues: Str = "",
  subscribers: Str = "",
  subscriptions: Str = "",
  suspensions: Str = "",
  mailings: Str = "",
) -> Records {
  Records {
    issues: sheet_of("i", "issue,date,counts_as\n2/3,2027-02-01,2\n1,2027-01-01,1\n{issues}"),
    subscribers: sheet_of("p", "subscriber,name,address\nann,Ann,1 Elm St\n{subscribers}"),
    subscriptions: sheet_of(
      "s",
      "subscription,subscriber,start,issues\nS1,ann,2027-01-01,2\n{subscriptions}",
    ),
    suspensions: sheet_of("h", "subscriber,first_day,last_day\nann,2027-05-01,\n{suspensions}"),
    mailings: sheet_of("m", "mailing,subscriber,issue,charged\n1,ann,1,1\n{mailings}"),
  }
}

fn sheet_of(name: Str, text: Str) -> Sheet { Sheet { name, bytes: text.bytes } }

fn mistake_in(records: Records) -> Text {
  _ = records.read_books() catch e { return e.message }
  "no mistake"
}

test "rows find their subscriber however the id is capitalized or spaced" {
  records = records_with(subscriptions: "S2, ANN ,2027-02-01,6", mailings: ",Ann,2/3,2")
  ann = records.read_books().subscribers[0].account
  expect (ann.bought, ann.used, ann.remaining) == (8, 3, 5)
  expect ann.received[1].mailing is none
  expect ann.suspensions[0].last_day is none
}

test "mistakes in the calendar and the subscribers" {
  expect mistake_in(records_with(issues: "1,2027-04-01,1")) == "i, line 4: issue 1 is listed twice"
  expect mistake_in(records_with(issues: "4,2027-01-01,1"))
    == "i, line 4: another issue is dated 2027-01-01"
  expect mistake_in(records_with(issues: "4,2027-04-01,3"))
    == "i, line 4: counts_as: must be 1, or 2 for a double issue"
  expect mistake_in(records_with(issues: "4,2027-02-30,1")).starts_with("i, line 4: date: ")
  expect mistake_in(records_with(subscribers: "Ann,Ann,2 Oak St"))
    == "p, line 3: subscriber Ann is listed twice"
  expect mistake_in(records_with(subscribers: "bo,Bo, ")) == "p, line 3: address: can't be blank"
}

// Valid records, whose second issue has this cell in a `grace` column.
fn records_with_grace(cell: Str) -> Records {
  issues = "issue, Grace ,date,counts_as\n1,,2027-01-01,1\n2,{cell},2027-02-01,1\n"
  Records { ..records_with(), issues: sheet_of("i", issues) }
}

fn Records.grace_marks(self) -> List<Bool> {
  @read_books().calendar.issues.map(issue => issue.has_grace)
}

test "grace is yes or no in any case, and a blank or a missing column means no" {
  expect records_with_grace(each("yes", " YES ", "\u{a0}Yes")).grace_marks() == [false, true]
  expect records_with_grace(each("no", " No", "", " ", "\u{a0}")).grace_marks() == [false, false]
  expect records_with().grace_marks() == [false, false]
}

test "anything else under grace is a mistake" {
  expect mistake_in(records_with_grace(each("maybe", "y", "1", "true", "y es", "yes no", "-")))
    == "i, line 3: grace: must be yes, no or blank"
}

test "mistakes in subscriptions and suspensions" {
  expect mistake_in(records_with(subscriptions: "S1,ann,2027-01-01,2"))
    == "s, line 3: subscription S1 is listed twice"
  expect mistake_in(records_with(subscriptions: "S2,bo,2027-01-01,2"))
    == "s, line 3: there's no subscriber bo"
  expect mistake_in(records_with(subscriptions: "S2,ann,2027-01-01,-1"))
    == "s, line 3: issues: can't be negative"
  expect mistake_in(records_with(subscriptions: "S2,ann,2027-01-01,{Int.max_value()}"))
    == "s, line 3: subscriber ann has bought more issues than can be counted"
  expect mistake_in(records_with(suspensions: "bo,2027-01-01,"))
    == "h, line 3: there's no subscriber bo"
  expect mistake_in(records_with(suspensions: "ann,2027-01-02,2027-01-01"))
    == "h, line 3: last_day is before first_day"
  expect mistake_in(records_with(suspensions: "ann,2027-01-02,2027-01-02")) == "no mistake"
}

test "mistakes in past mailings" {
  expect mistake_in(records_with(mailings: "2/3,ann,1,1"))
    == "m, line 3: subscriber ann has already been sent this issue"
  expect mistake_in(records_with(mailings: "2/3,ann,2/3,2"))
    == "m, line 3: subscriber ann has used more issues than their subscriptions add up to"
  expect mistake_in(records_with(issues: "4,2027-04-01,1", mailings: "4,ann,4,2"))
    == "m, line 3: subscriber ann is charged more than this issue counts as"
  expect mistake_in(records_with(mailings: "1,ann,2/3,1"))
    == "m, line 3: issue 2/3 is later than the mailing that it went out with"
  expect mistake_in(records_with(mailings: each("9,ann,2/3,1", "2/3,ann,9,1")))
    == "m, line 3: there's no issue 9 in the calendar"
  expect mistake_in(records_with(mailings: "1,bo,1,1")) == "m, line 3: there's no subscriber bo"
}

test "a mailing is written as a row for each copy, whatever is in an id" {
  records =
    records_with(subscribers: `"=b,""o""",Bo,2 Oak St`, subscriptions: `S2,"=B,""O""",2027-01-01,9`)
  var books = records.read_books()
  mailing = books.calendar.issues[1].date
  books.mail(mailing)
  expect records.text_for_mailing(books, mailing).lines()
    == ["2/3,ann,2/3,1", `2/3,"=b,""o""",1,1`, `2/3,"=b,""o""",2/3,2`]
}

// Reads these rows of notices.csv, below one that's valid.
fn register_with(rows: Str) -> Register {
  saved = sheet_of("n", "mailing,subscriber,notice,ends_with,bought\n1,ann,early,2/3,2\n{rows}")
  NoticeFile { sheet: saved }.read_register(records_with().read_books())
}

test "a notice is found however it's spelled, and its ending is any text" {
  ends_with = each("no such issue", "")
  notice = register_with(" 2/3 ,ANN, Final ,{ends_with},0").given[0].notices[1]
  expect ("{notice.mailing}", notice.kind, notice.bought) == ("2027-02-01", :final, 0)
  expect notice.ends_with == ends_with
}

test "mistakes in past notices" {
  (row, problem) = each(
    ("9,ann,final,2/3,2", "there's no issue 9 in the calendar"),
    (",ann,final,2/3,2", "mailing: can't be blank"),
    ("2/3,bo,final,2/3,2", "there's no subscriber bo"),
    ("2/3,ann,last,2/3,2", "notice: must be early, final or lapsed"),
    ("2/3,ann,final,2/3,-1", "bought: can't be negative"),
    ("2/3,ann,final,2/3,two", "bought: must be a whole number"),
    ("1,Ann,final,1,3", "subscriber Ann already has a notice after issue 1"),
  )
  expect register_with(row) fails sheet.Mistake { message } and message == "n, line 3: {problem}"
}
