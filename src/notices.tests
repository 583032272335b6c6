import ./account { Subscription, Suspension }

fn day(month: Int, day_of_month: Int) -> Date {
  Date.of(2027, month, day_of_month) else panic("the tests use real dates")
}

// Issues come out on the 15th. July's is a double, so there's none in August.
fn this_year() -> Calendar {
  var calendar = Calendar.new()
  for month in 1..=12 {
    if month == 8 { continue }
    calendar.add("{month}", Issue {
      date: day(month, 15),
      counts_as: if month == 7 { 2 } else { 1 },
    })
  }

  calendar
}

fn bought_six() -> Account {
  var account = Account.new()
  account.subscribe(Subscription { start: day(1, 1), issues: 6 })
  account
}

// The notice after June's mailing, for someone who ends with this month's issue.
fn due_in_june(account: Account, last_month: Int, earlier: [Notice] = []) -> Kind? {
  var given = Given.new()
  for notice in earlier { given.record(notice) }
  given.remind(account, day(last_month, 15), this_year(), day(6, 15))
  given.after(day(6, 15))?.kind
}

test "the notice goes by issues along the calendar, with a double as one" {
  expect [3, 4, 5, 6, 7, 9, 10, 11].map(month => due_in_june(bought_six(), month))
    == [none, :lapsed, :lapsed, :final, :early, :early, :early, none]
}

test "only a suspension over the mailing's date holds a notice back" {
  (first, last, is_due) = each((1, 14, true), (1, 15, false), (15, 30, false), (16, 30, true))
  var account = bought_six()
  account.suspend(Suspension { first_day: day(6, first), last_day: day(6, last) })
  expect (due_in_june(account, 7) == :early) == is_due
}

test "only a renewal with issues that starts after the mailing holds a notice back" {
  (start, issues, is_due) = each((15, 1, true), (16, 1, false), (16, 0, true))
  var account = bought_six()
  account.subscribe(Subscription { start: day(6, start), issues })
  expect (due_in_june(account, 7) == :early) == is_due
}

test "the same notice is given again after a renewal, but not after a cancellation" {
  (kind, bought, is_due) = each(
    (Kind.early, 5, true),
    (Kind.early, 6, false),
    (Kind.early, 7, false),
    (Kind.final, 6, true),
  )
  earlier = Notice { mailing: day(2, 15), kind, ends_with: "5", bought }
  expect (due_in_june(bought_six(), 7, [earlier]) == :early) == is_due
}
