// The magazine's issues, in order of date, and the names that the files know them by.
import time { Date }
import unicode
import ./account { Issue, in_order_of_date }

pub type Calendar {
  pub readonly issues: List<Issue> = [],
  by_name: Map<Text, Issue> = Map(),
  pub readonly names: Map<Date, Text> = Map(),
}
  claim in_order_of_date(@issues)

  // The name that's written for an issue finds that same issue when it's read back.
  claim every issue in @issues {
    @names.get(issue.date) is some(name) and @by_name.get(unicode.name_key(name)) == issue
  }

  claim every _, issue in @by_name { @issues.has(issue) }

pub type Clash = same_name | same_date

pub fn Calendar.new() -> Calendar { Calendar {} }

pub fn Calendar.add(edit self, name: Str, issue: Issue) {
  claim fails == ((old self).find(name) is not none or (old @names).has(issue.date))
  claim if succeeds { @find(name) == issue and @names.get(issue.date) == name }

  // No issue is lost, and none is made up.
  claim if succeeds { is_permutation(@issues, old @issues + [issue]) }

  if @find(name) is not none { fail Clash.same_name }
  if @names.has(issue.date) { fail Clash.same_date }

  @by_name[unicode.name_key(name)] = issue
  @names[issue.date] = name
  @issues.insert(@issues.partition_point(each => each.date < issue.date), issue)
}

pub fn Calendar.find(self, name: Str) -> Issue? {
  claim if result is some(issue) { @issues.has(issue) }

  @by_name.get(unicode.name_key(name))
}

pub fn Calendar.name_on(self, date: Date) -> Text {
  claim @names.get(date) == result

  @names.get(date) else panic("every date that's asked for came from this calendar")
}
