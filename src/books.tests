import ./account { Delivery, Issue, Subscription }

fn month(number: Int) -> Date {
  Date.of(2027, number, 1) else panic("the tests use real months")
}

fn subscriber_from(start: Int) -> Subscriber {
  var account = Account.new()
  account.subscribe(Subscription { start: month(start), issues: 6 })
  Subscriber { id: "from {start}", name: "A reader", address: "A street", account }
}

fn books_with(starts: [Int]) -> Books {
  var calendar = Calendar.new()
  for number in 1..=12 {
    calendar.add("{number}", Issue { date: month(number), counts_as: 1 })
  }

  Books { calendar, subscribers: starts.map(start => subscriber_from(start)) }
}

fn Books.used(self) -> List<Int> { @subscribers.map(subscriber => Int(subscriber.account.used)) }

test "a rerun deducts nothing, and a latecomer gets the issue with the next one" {
  var books = books_with([1])
  books.mail(month(1))
  books.subscribers.push(subscriber_from(1))
  books.mail(month(1))
  expect books.used() == [1, 0]
  books.mail(month(2))
  expect books.used() == [2, 2]
}

test "an issue that somebody is due can't be skipped" {
  var books = books_with([2, 3])
  expect books.mail(month(4)) fails SkippedIssue { .. }
  expect books.first_skipped_issue(month(4)) == month(2)

  books.mail(month(2))  // Nobody is due January's.
  expect books.first_skipped_issue(month(4)) == month(3)
  expect books.used() == [1, 0]
}

test "an issue that nobody was due is closed by the next, and can still go as a back issue" {
  var books = books_with([2])
  books.mail(month(2))
  books.subscribers.push(subscriber_from(1))
  expect books.mail(month(1)) fails PassedOver { .. }
  expect books.used() == [1, 0]
  books.mail(month(3))
  expect books.used() == [2, 3]
}

test "a copy that was sent by hand doesn't close its issue's mailing" {
  var books = books_with([1, 1])
  by_hand = Delivery { issue: books.calendar.issues[0], mailing: none, charged: 0 }
  books.subscribers[0].account.record(by_hand)
  books.mail(month(1))
  expect books.used() == [0, 1]
}
