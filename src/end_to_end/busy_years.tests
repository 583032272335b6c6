// Years of edits and commands, compared with the plain model in model.tests.
import csv
import server/scenarios { CommandResult, read_file, run_command, write_file }
import ../main { with_machine }
import ../model { Model, Month, Step }
import ./helpers {
  forecast_tables, lost_notices, not_yet_mailed, passed_over, rows_of, rows_on_screen, text_of,
}

fn write_files_of(magazine: Model) {
  for (name, text) in magazine.files() { write_file("mag/{name}", text) }
}

// ## Sending and previewing

test "a year of edits and mailings matches a plain model" (steps: List<(Month, Step)>)
    with scenarios {
  with_machine(() => play_year(steps))
}

// A quick run may give the test above only a few short lists, but it always plays all of these.
test "forty busy years match the model" with scenarios {
  for seed in 0..40 { with_machine(() => play_year(model.busy_year(u64(seed)))) }
}

test "any busy year matches the model" (seed: u64) with scenarios {
  with_machine(() => play_year(model.busy_year(seed)))
}

// Each step is taken before the mailing of the month that it's paired with.
fn play_year(steps: [(Month, Step)]) {
  var magazine = Model.new()
  for now in 1..=12 {
    for (month, step) in steps {
      if month != now { continue }
      match step {
        :change(change) => magazine.apply(change)
        :send(issue) => expect_send(edit magazine, issue)
        :preview(issue) => expect_preview(magazine, issue)
      }
    }

    // An issue that went to nobody is still open, so it's sent again in case it has readers now.
    for month in magazine.last_mailing() + 1..now { expect_send(edit magazine, month) }
    expect_send(edit magazine, now)
    expect_send(edit magazine, now)  // the rerun
  }
}

// Runs a command on the model's files, and returns what it printed above its Check lines, or none
// if it rightly refused.
fn run_on(magazine: Model, command: Str, month: Month) -> Text? {
  write_files_of(magazine)
  result = run_command("{command} mag {month}")
  if refusal_of(magazine, month) is some(expected) {
    expect result == expected
    expect text_of("mailings.csv") == magazine.history()
    return none
  }

  expect (result.exit_code, result.stderr) == (0, "")
  expected = magazine.checks(month)
  ending = if expected.is_empty() { "" } else { "\n{expected.join("\n")}\n" }
  expect result.stdout.ends_with("\n{ending}")

  printed = result.stdout.trim_suffix(ending)
  expect not printed.contains("Check:") and not printed.ends_with("\n\n")
  printed
}

fn refusal_of(magazine: Model, month: Month) -> CommandResult? {
  if month < magazine.last_mailing() and not magazine.is_on_record(month) {
    return passed_over("{month}")
  }

  skipped = try magazine.skipped_by(month)
  not_yet_mailed("{skipped}")
}

fn expect_send(edit magazine: Model, month: Month) {
  printed = run_on(magazine, "send", month) else return
  status = if magazine.is_on_record(month) { "was already mailed" } else { "is recorded as sent" }
  magazine.mail(month)

  list = "mailing-list-{model.date_of(model.issue_day(month))}.csv"
  if magazine.is_on_record(month) {
    expect printed.lines()[0] == "Issue {month} {status}: {magazine.summary(month)}."
    expect rows_of(list) == magazine.list(month)
  } else {
    expect printed.lines()[0]
      == "Issue {month} has nobody to go to, so nothing was recorded and there's no list."
    expect read_file("mag/out/{list}") is none
  }

  expect text_of("mailings.csv") == magazine.history()
  expect rows_of("entitlements.csv") == magazine.entitlements()
}

fn expect_preview(magazine: Model, month: Month) {
  printed = run_on(magazine, "preview", month) else return
  status = if magazine.is_on_record(month) { "was already mailed:" } else { "would send" }
  var mailed = copy magazine
  mailed.mail(month)

  parts = printed.split_text("\n\n").list()
  expect parts[0] == "Issue {month} {status} {mailed.summary(month)}. Nothing was changed."
  expect rows_on_screen(parts[1]) == mailed.list(month)
  expect rows_on_screen(parts[2]) == mailed.entitlements()
  expect text_of("mailings.csv") == magazine.history()
}

// ## Forecasting and reminding

test "forty busy years' forecasts and notices match the model" with scenarios {
  seed = each(0..40)
  with_machine(() => play_year_ahead(model.busy_year(u64(seed))))
}

test "any busy year's forecasts and notices match the model" (seed: u64) with scenarios {
  with_machine(() => play_year_ahead(model.busy_year(seed)))
}

// The model makes each month's mailing itself, and the steps remind and forecast in place of
// sending and previewing. So some mailings are reminded twice, with edits between, and some never.
fn play_year_ahead(steps: [(Month, Step)]) {
  var magazine = Model.new()
  for now in 1..=12 {
    for (month, step) in steps {
      if month != now { continue }
      match step {
        :change(change) => magazine.apply(change)
        :send(_) => expect_remind(edit magazine)
        :preview(_) => expect_forecast(magazine)
      }
    }

    for month in 1..=now { magazine.mail(month) }
    expect_forecast(magazine)
    if now % 3 != 0 { expect_remind(edit magazine) }
    expect_to_miss_the_notices(magazine, if now % 2 == 0 { "remind" } else { "forecast" })
  }
}

// Once any notice has been given, the command can't go on without notices.csv. It's then put back.
fn expect_to_miss_the_notices(magazine: Model, command: Str) {
  saved = magazine.notice_file() else return
  first = saved.lines()[1].cut(',').0.to_int() else panic("the model names issues by month")
  earliest = "notices-{model.date_of(model.issue_day(Month(first)))}.csv"

  scenarios.remove_file("mag/notices.csv")
  expect run_command("{command} mag") == lost_notices(earliest)
  expect read_file("mag/notices.csv") is none
  write_file("mag/notices.csv", saved)
}

fn expect_forecast(magazine: Model) {
  write_files_of(magazine)
  expect forecast_tables() == (magazine.print_order(), magazine.endings())
  expect read_file("mag/notices.csv") == magazine.notice_file()
  expect text_of("mailings.csv") == magazine.history()
}

fn expect_remind(edit magazine: Model) {
  write_files_of(magazine)
  result = run_command("remind mag")
  if Month.of(magazine.last_mailing()) is some(now) {
    expect result == CommandResult { stdout: "{magazine.remind().join("\n")}\n" }
    list = "notices-{model.date_of(model.issue_day(now))}.csv"
    if magazine.notice_list().is_empty() {
      expect read_file("mag/out/{list}") is none
    } else {
      expect rows_of(list) == magazine.notice_list()
    }
  } else {
    expect result.exit_code == 1 and result.stderr.contains("no mailing")
  }

  expect read_file("mag/notices.csv") == magazine.notice_file()
  expect text_of("mailings.csv") == magazine.history()
}

// ## Forecasts, compared with the program's own answers

// A busy year just before this month's mailing, with the next two months' edits already made.
fn model_before(seed: u64, now: Month) -> Model {
  var magazine = Model.new()
  for (month, step) in model.busy_year(seed) {
    for earlier in 1..min(month, now) { magazine.mail(earlier) }
    if month <= now + 2 and step is :change(change) { magazine.apply(change) }
  }

  magazine
}

test "in forty busy years, the mailings that follow a forecast are as it said" with scenarios {
  seed = each(0..40)
  with_machine(() => expect_forecast_to_hold(u64(seed), 1 + seed % 10))
}

test "in any busy year, the mailings that follow a forecast are as it said" (seed: u64, now: Month)
    with scenarios {
  with_machine(() => expect_forecast_to_hold(seed, now))
}

// Forecasts just before this month's mailing, and compares that with what `send` then does. The
// model only supplies the files.
fn expect_forecast_to_hold(seed: u64, now: Month) {
  write_files_of(model_before(seed, now))
  (order, endings) = forecast_tables()
  known = text_of("mailings.csv").lines().size
  for row in order {
    expect run_command("send mag {row.cut('|').0}").exit_code == 0
  }

  history = csv.rows(text_of("mailings.csv"), ',')
  for row in order {
    [issue, _, current, back, _] = row.split('|').list() else panic("a row has five cells")
    sent = history[known..].filter(cells => cells[0] == issue)
    expect "{sent.count(cells => cells[2] == issue)}" == current
    expect "{sent.count(cells => cells[2] != issue)}" == back
  }

  for at, row in endings {
    [id, _, _, copies, ends_with, _] = row.split('|').list() else panic("a row has six cells")
    expect "{history[known..].count(cells => cells[1] == id)}" == copies

    charged = history.filter(cells => cells[1] == id and cells[3] != "0")
    last = charged.filter_map(cells => cells[0].to_int() else cells[2].to_int()).max()
    has_ended = rows_of("entitlements.csv")[at].ends_with("|0")
    expect ends_with == if has_ended and last is some(month) { "{month}" } else { "-" }
  }
}

test "in forty busy years, grace copies to come change nothing but the forecast's copies"
    with scenarios {
  var years_with_grace = 0
  for seed in 0..40 {
    with_machine(() => {
      write_files_of(model_before(u64(seed), 1 + seed % 10))
      (order, endings) = forecast_tables()
      write_file("mag/issues.csv", text_of("issues.csv").replace("yes", "no"))
      (unmarked_order, unmarked_endings) = forecast_tables()

      expect without_column(order, 2) == without_column(unmarked_order, 2)
      expect without_column(endings, 3) == without_column(unmarked_endings, 3)
      if order != unmarked_order { years_with_grace += 1 }
    })
  }

  // The comparison shows nothing unless a fair share of the years have a grace copy.
  expect years_with_grace >= 10
}

fn without_column(rows: [Text], column: Int) -> List<Text> {
  rows.map(row => {
    var cells = row.split('|').list()
    _ = cells.remove(column)
    cells.join("|")
  })
}
