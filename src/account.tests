fn day(month: Int, day_of_month: Int) -> Date {
  Date.of(2027, month, day_of_month) else panic("the tests use real dates")
}

// Issues come out on the 15th, and July's is a double.
fn issue_of(month: Int) -> Issue {
  Issue { date: day(month, 15), counts_as: if month == 7 { 2 } else { 1 } }
}

// Each subscription is the month that it starts in and the number of issues bought.
fn account_with(subscriptions: [(Int, Count)]) -> Account {
  var account = Account.new()
  for (month, issues) in subscriptions {
    account.subscribe(Subscription { start: day(month, 1), issues })
  }

  account
}

fn sent(month: Int, charged: Charge) -> Delivery {
  Delivery { issue: issue_of(month), mailing: day(month, 15), charged }
}

test "an early renewal adds to what's left" {
  var account = account_with([(1, 3)])
  account.record(sent(1, 1))
  account.subscribe(Subscription { start: day(2, 1), issues: 12 })
  expect (account.bought, account.used, account.remaining) == (15, 1, 14)
}

test "a history that breaks the rules is refused" {
  var account = account_with([(1, 2)])
  account.record(sent(1, 1))
  expect account.record(sent(1, 0)) fails :already_received
  expect account.record(sent(2, 2)) fails :overcharged
  expect account.record(sent(7, 2)) fails :overdrawn
  expect account.remaining == 1
}

test "a total that's too large to count is refused" {
  expect account_with([(1, Int.max_value()), (2, 1)]) fails :too_many_bought
}
