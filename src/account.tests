fn day(month: Int, day_of_month: Int) -> Date {
  Date.of(2027, month, day_of_month) else panic("the tests use real dates")
}

// Issues come out on the 15th, and July's is a double.
fn issue_of(month: Int) -> Issue {
  Issue { date: day(month, 15), counts_as: if month == 7 { 2 } else { 1 } }
}

// Each subscription is the month that it starts in and the number of issues bought.
fn account_with(subscriptions: [(Int, Count)]) -> Account {
  var account = Account.new()
  for (month, issues) in subscriptions {
    account.subscribe(Subscription { start: day(month, 1), issues })
  }

  account
}

fn sent(month: Int, charged: Charge) -> Delivery {
  Delivery { issue: issue_of(month), mailing: day(month, 15), charged }
}

test "an early renewal adds to what's left" {
  var account = account_with([(1, 3)])
  account.record(sent(1, 1))
  account.subscribe(Subscription { start: day(2, 1), issues: 12 })
  expect (account.bought, account.used, account.remaining) == (15, 1, 14)
}

test "a history that breaks the rules is refused" {
  var account = account_with([(1, 2)])
  account.record(sent(1, 1))
  expect account.record(sent(1, 0)) fails :already_received
  expect account.record(sent(2, 2)) fails :overcharged
  expect account.record(sent(7, 2)) fails :overdrawn
  expect account.remaining == 1
}

test "a total that's too large to count is refused" {
  expect account_with([(1, Int.max_value()), (2, 1)]) fails :too_many_bought
}

// Runs the mailing for a month, and returns the months of the issues that it sent.
fn Account.mail_month(edit self, month: Int, has_grace: Bool = false) -> List<Int> {
  before = @received.size
  @mail(List.filled_by(12, index => Issue { ..issue_of(index + 1), has_grace }), day(month, 15))
  @received[before..].map(delivery => Int(delivery.issue.date.month))
}

// The same subscriber after the manager has edited their subscriptions.
fn Account.amended(self, subscriptions: [(Int, Count)]) -> Account {
  var account = account_with(subscriptions)
  for suspension in @suspensions { account.suspend(suspension) }
  for delivery in @received { account.record(delivery) }
  account
}

test "delivery runs from the start until nothing is left" {
  var account = account_with([(2, 2)])
  expect account.mail_month(1) == []
  expect account.mail_month(2) == [2]
  expect account.mail_month(2) == []
  expect account.mail_month(3) == [3]
  expect account.mail_month(4) == []
}

test "a subscription includes an issue on its start date, and not one the day before" {
  var account = Account.new()
  start = each(15, 16)
  account.subscribe(Subscription { start: day(1, start), issues: 5 })
  expect account.mail_month(1).has(1) == (start == 15)
}

test "a double issue is one copy that counts as two" {
  var account = account_with([(7, 5)])
  expect account.mail_month(7) == [7]
  expect (account.used, account.remaining) == (2, 3)
}

test "a double issue costs one to someone with one left, and a later renewal doesn't pay for it" {
  var account = account_with([(7, 1)])
  expect account.mail_month(7) == [7]
  expect (account.used, account.remaining) == (1, 0)
  expect account.amended([(7, 1), (8, 6)]).remaining == 6
}

test "a double issue costs two to someone whose renewal has started, and otherwise one" {
  (renewal_month, remaining) = each((7, 5), (8, 6))
  var account = account_with([(7, 1), (renewal_month, 6)])
  expect account.mail_month(7) == [7]
  expect account.remaining == remaining
}

test "a double back issue is paid for on the mailing's date, and not on its own" {
  var account = account_with([(7, 1), (8, 6)])
  expect account.mail_month(8) == [7, 8]
  expect account.remaining == 4
}

test "a copy that's been sent ahead by hand counts on its issue's date" {
  (bought, months) = each((1, List<Int>()), (2, [7]))
  var account = account_with([(7, bought), (10, 6)])
  account.record(Delivery { issue: issue_of(9), mailing: none, charged: 1 })
  expect account.mail_month(7) == months
  expect account.remaining == 6
}

test "back issues stop where they'd draw on a renewal that hasn't started" {
  var account = account_with([(4, 3)])
  expect account.mail_month(4) == [4]
  account = account.amended([(1, 3), (6, 6)])
  expect account.mail_month(5) == [1, 2]
  expect account.mail_month(6) == [6]
}

test "a history that was overdrawn before a renewal started stays as charged" {
  var account = account_with([(7, 1), (8, 6)])
  account.record(sent(7, 2))
  expect account.mail_month(8) == [8]
  expect account.remaining == 4
}

test "the issues between two subscriptions aren't sent" {
  var account = account_with([(1, 2), (5, 3)])
  expect List.filled_by(6, index => account.mail_month(index + 1)) == [[1], [2], [], [], [5], [6]]
}

test "a backdated start skips what went out under a previous subscription" {
  var account = account_with([(1, 2), (5, 6)])
  for month in 1..=5 { _ = account.mail_month(month) }
  account = account.amended([(1, 2), (1, 6)])
  expect account.mail_month(6) == [3, 4, 6]
  expect account.remaining == 2
}

test "the oldest back issues go first, and the rest only if a renewal starts in time" {
  var account = account_with([(4, 2)])
  expect account.mail_month(4) == [4]
  account = account.amended([(1, 2)])
  expect account.mail_month(5) == [1]
  var late = account.amended([(1, 2), (6, 4)]), early = account.amended([(1, 2), (5, 4)])
  expect late.mail_month(6) == [6]
  expect early.mail_month(6) == [2, 5, 6]
}

test "a suspension includes both of its days, and the subscription runs that much longer" {
  var account = account_with([(1, 3)])
  account.suspend(Suspension { first_day: day(2, 15), last_day: day(3, 15) })
  expect List.filled_by(6, index => account.mail_month(index + 1)) == [[1], [], [], [4], [5], []]
}

test "a suspension with no last day goes on" {
  var account = account_with([(1, 3)])
  account.suspend(Suspension { first_day: day(1, 16), last_day: none })
  expect account.mail_month(1) == [1]
  expect account.mail_month(12) == []
  expect account.remaining == 2
}

test "back issues wait until a suspension is over, and leave out the issues inside it" {
  var account = account_with([(3, 9)])
  account.suspend(Suspension { first_day: day(4, 1), last_day: day(4, 30) })
  expect account.mail_month(3) == [3]
  account = account.amended([(1, 9)])
  expect account.mail_month(4) == []
  expect account.mail_month(5) == [1, 2, 5]
}

// Runs the mailings up to this month's, with every issue marked for grace.
fn Account.mail_with_grace(edit self, last_month: Int) -> List<List<Int>> {
  List.filled_by(last_month, index => @mail_month(index + 1, has_grace: true))
}

test "there's one grace copy each time that someone runs out, and none before their first charge" {
  var account = account_with([(2, 1), (6, 1)])
  expect account.mail_with_grace(9) == [[], [2], [3], [], [], [6], [7], [], []]
  expect account.received.map(delivery => Int(delivery.charged)) == [1, 0, 1, 0]
}

test "a grace copy stays free under a renewal that's moved back over it" {
  var account = account_with([(1, 1)])
  expect account.mail_with_grace(2) == [[1], [2]]
  account = account.amended([(1, 1), (1, 6)])
  expect account.mail_month(3) == [3]
  expect (account.used, account.remaining) == (2, 5)
}

test "a renewal that starts on the issue's date pays for it, and one a day later doesn't" {
  (start, charged) = each((15, 1), (16, 0))
  var account = account_with([(1, 1)])
  account.subscribe(Subscription { start: day(2, start), issues: 6 })
  expect account.mail_with_grace(2) == [[1], [2]]
  expect account.received[1].charged == charged
}

test "a grace copy follows the mailing of a last back issue, and doesn't go with it" {
  var account = account_with([(1, 2)])
  account.record(sent(3, 1))
  expect [4, 5, 6].map(month => account.mail_month(month, has_grace: true)) == [[1], [5], []]
}

test "a grace copy goes by the last charged copy's date, whatever the history's order" {
  (month, charged, months) = each((1, 1, [4]), (9, 0, [4]), (9, 1, List<Int>()))
  var account = account_with([(1, 1 + charged)])
  account.record(sent(3, 1))
  account.record(Delivery { issue: issue_of(month), mailing: none, charged })
  expect account.mail_month(4, has_grace: true) == months
}

test "someone who's suspended gets no grace copy, then or later" {
  var account = account_with([(1, 1)])
  account.suspend(Suspension { first_day: day(2, 15), last_day: day(2, 15) })
  expect account.mail_with_grace(3) == [[1], [], []]
}

test "someone who already has the issue gets no grace copy of it, or of the next" {
  var account = account_with([(1, 1)])
  account.record(Delivery { issue: issue_of(2), mailing: none, charged: 0 })
  expect account.mail_with_grace(3) == [[1], [], []]
}

test "there's no grace copy from before the first start, if that's been moved later" {
  var account = account_with([(3, 1)])
  account.record(sent(1, 1))
  expect account.mail_month(2, has_grace: true) == []
}

test "only a free row with its own mailing, and no charge below it, stops a grace copy" {
  free = sent(1, 0)
  (above, below, is_sent) = each(
    (sent(3, 1), free, false),
    (free, sent(3, 1), true),
    (sent(3, 1), Delivery { ..free, mailing: none }, true),
    (sent(3, 1), Delivery { ..free, mailing: day(3, 15) }, true),
  )
  var account = account_with([(1, 1)])
  account.record(above)
  account.record(below)
  account.record(Delivery { issue: issue_of(2), mailing: none, charged: 0 })
  expect account.mail_month(4, has_grace: true).has(4) == is_sent
}
