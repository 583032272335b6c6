// The magazine's issues, in order of date, and the names that the files know them by.
import time { Date }
import unicode
import ./account { Issue }

pub type Calendar {
  pub readonly issues: List<Issue> = [],
  by_name: Map<Text, Issue> = Map(),
  names: Map<Date, Text> = Map(),
}

pub type Clash = same_name | same_date

pub fn Calendar.new() -> Calendar { Calendar {} }

pub fn Calendar.add(edit self, name: Str, issue: Issue) {
  if @find(name) is not none { fail Clash.same_name }
  if @names.has(issue.date) { fail Clash.same_date }

  @by_name[unicode.name_key(name)] = issue
  @names[issue.date] = name
  @issues.insert(@issues.partition_point(each => each.date < issue.date), issue)
}

pub fn Calendar.find(self, name: Str) -> Issue? { @by_name.get(unicode.name_key(name)) }

pub fn Calendar.name_on(self, date: Date) -> Text {
  @names.get(date) else panic("every date that's asked for came from this calendar")
}
