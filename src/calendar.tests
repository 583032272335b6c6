fn issue_on(day: Int) -> Issue {
  Issue { date: Date.of(2027, 1, day) else panic("the tests use real dates"), counts_as: 1 }
}

test "issues are kept in order of date, and found by name in any case" {
  var calendar = Calendar.new()
  for day in [20, 5, 30, 10] { calendar.add("Jan {day}", issue_on(day)) }
  expect calendar.issues.map(issue => calendar.name_on(issue.date)).join(", ")
    == "Jan 5, Jan 10, Jan 20, Jan 30"
  expect calendar.find("JAN 10") == issue_on(10)
  expect calendar.find("Jan 11") is none
}

test "two issues can't share a name or a date" {
  var calendar = Calendar.new()
  calendar.add("Winter", issue_on(1))
  expect calendar.add("winter", issue_on(2)) fails :same_name
  expect calendar.add("Spring", issue_on(1)) fails :same_date
}
