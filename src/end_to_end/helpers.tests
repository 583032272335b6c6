// What the end-to-end tests share. A helper that one file uses stays in that file.
import csv
import server/scenarios { CommandResult, read_file, run_command, write_file }
import ../main { with_machine }

// ## The files in mag/

pub const january_list = "mailing-list-2027-01-01.csv"
pub const february_list = "mailing-list-2027-02-01.csv"
pub const kept_list = "kept-list-2027-02-01-1.csv"
pub const list_headings = "\u{feff}subscriber,name,address,issue,kind,charged\r\n"
pub const notice_headings = "mailing,subscriber,notice,ends_with,bought"

pub fn text_of(name: Str) -> Text { read_file("mag/{name}") else "(missing)" }

pub fn add_line(name: Str, line: Str) { write_file("mag/{name}", "{text_of(name)}{line}\n") }

pub fn write_rows(name: Str, headings: Str, rows: [Text]) {
  write_file("mag/{name}", "{headings}\n{rows.map(row => "{row}\n").join("")}")
}

// Writes the five files, each from its rows.
pub fn write_magazine(
  issues: [Text],
  subscribers: [Text],
  subscriptions: [Text],
  mailings: [Text] = [],
  suspensions: [Text] = [],
) {
  write_rows("issues.csv", "issue,date,counts_as", issues)
  write_rows("subscribers.csv", "subscriber,name,address", subscribers)
  write_rows("subscriptions.csv", "subscription,subscriber,start,issues", subscriptions)
  write_rows("suspensions.csv", "subscriber,first_day,last_day", suspensions)
  write_rows("mailings.csv", "mailing,subscriber,issue,charged", mailings)
}

pub fn delete_mailing(issue: Str) {
  kept = text_of("mailings.csv").lines().filter(line => not line.starts_with("{issue},"))
  write_file("mag/mailings.csv", "{kept.join("\n")}\n")
}

// ## What a command wrote or printed

// The cells of a file in out/, below its headings.
pub fn cells_of(name: Str) -> List<List<Text>> { csv.rows(text_of("out/{name}"), ',')[1..] }

// The same, with each row's cells joined by bars.
pub fn rows_of(name: Str) -> List<Text> { cells_of(name).map(row => row.join("|")) }

// Like `rows_of`, for a table whose columns are at least two spaces apart.
pub fn rows_on_screen(table_text: Str) -> List<Text> {
  table_text.lines()[1..].map(line => {
    line.split_text("  ").filter(cell => not cell.is_blank()).map(cell => cell.trim()).join("|")
  })
}

// The rows of the forecast's two tables.
pub fn forecast_tables() -> (List<Text>, List<Text>) {
  result = run_command("forecast mag")
  expect (result.exit_code, result.stderr) == (0, "")
  [order, endings] = result.stdout.split_text("\n\n").list() else panic("there are two tables")
  (rows_on_screen(order), rows_on_screen(endings))
}

// ## Rows to make a magazine from

pub const ann = "ann,Ann Reyes,1 Elm St"
pub const bo = "bo,Bo Lind,22 Mill Rd"
pub const cy = "cy,Cy Okafor,3 Quay Ln"

// The rows of subscribers.csv for these people, who live along one street.
pub fn neighbors(names: [Text]) -> List<Text> {
  List.filled_by(names.size, at => "{names[at].lower_ascii()},{names[at]},{at + 1} Elm St")
}

pub fn issue_row(name: Str, month: Int) -> Text { "{name},2027-{month.zero_pad(2)}-01,1" }

// The rows of issues.csv for the first months of 2027. Issue n is dated the first of month n.
pub fn monthly(count: Int) -> List<Text> {
  List.filled_by(count, at => issue_row("{at + 1}", at + 1))
}

pub const month_names: List<Text> = ["jan", "feb", "mar", "apr", "may", "jun", "jul", "aug"]

// The rows of issues.csv for these months of 2027. Each issue has its month's name and first day.
pub fn named_months(first: Int, last: Int) -> List<Text> {
  List.filled_by(last - first + 1, at => issue_row(month_names[first + at - 1], first + at))
}

pub const with_a_double: List<Text> = ["1,2027-01-01,1", "2/3,2027-02-01,2", "4,2027-04-01,1"]

// The rows of mailings.csv for an issue that went to these people.
pub fn mailed_to(issue: Str, ids: Str) -> List<Text> {
  ids.words().map(id => "{issue},{id},{issue},1")
}

// ## Magazines to start from

const example = embed "../../example/"

pub fn with_example(scene: fn()) {
  with_machine(() => {
    for (name, bytes) in example { write_file("mag/{name}", bytes) }
    scene()
  })
}

// Ann bought one issue and Bo four, and nothing has been sent.
pub fn with_ann_and_bo(scene: fn()) {
  with_machine(() => {
    write_magazine(named_months(1, 3), [ann, bo], ["s1,ann,2027-01-01,1", "s2,bo,2027-01-01,4"])
    scene()
  })
}

// The same, with a calendar that goes on to May.
pub fn with_ann_and_bo_to_may(scene: fn()) {
  with_ann_and_bo(() => {
    write_rows("issues.csv", "issue,date,counts_as", named_months(1, 5))
    scene()
  })
}

// Jan was sent while it had feb's date, and that's been corrected since.
pub fn with_jan_corrected(scene: fn()) {
  with_ann_and_bo(() => {
    write_rows("issues.csv", "issue,date,counts_as", ["jan,2027-02-01,1"])
    expect run_command("send mag jan").exit_code == 0
    write_rows("issues.csv", "issue,date,counts_as", named_months(1, 3))
    scene()
  })
}

// Ten subscribers who each end in a different way, just after May's mailing.
pub fn with_ten_after_may(scene: fn()) {
  with_machine(() => {
    write_magazine(
      named_months(1, 6) + ["summer,2027-07-01,2", "sep,2027-09-01,1"],
      neighbors(["Ann", "Bo", "Cy", "Di", "Ed", "Flo", "Gus", "Hal", "Ivy", "Jo"]),
      [
        "s1,ann,2027-01-01,7",
        "s2,bo,2027-01-01,5",
        "s3,cy,2027-01-01,3",
        "s4,di,2027-01-01,2",
        "s5,ed,2027-01-01,5",
        "s6,flo,2027-03-01,4",
        "s7,gus,2027-01-01,5",
        "s8,hal,2027-01-01,6",
        "s9,ivy,2027-01-01,12",
        "s10,gus,2027-06-15,3",
      ],
      mailings: mailed_to("jan", "ann bo cy di ed gus hal ivy")
        + mailed_to("feb", "ann bo cy di ed gus hal ivy")
        + mailed_to("mar", "ann bo cy ed gus hal ivy")
        + mailed_to("apr", "ann bo ed gus hal ivy")
        + mailed_to("may", "ann bo flo gus hal ivy"),
      suspensions: ["ed,2027-04-15,2027-05-15", "hal,2027-05-20,"],
    )
    scene()
  })
}

// ## Refusals

pub fn refusal(message: Str) -> CommandResult {
  CommandResult { exit_code: 1, stderr: "mailing: {message}\n" }
}

pub fn not_yet_mailed(issue: Str) -> CommandResult {
  refusal("issue {issue} hasn't been mailed yet: send it first, or add it to mailings.csv")
}

pub fn passed_over(issue: Str) -> CommandResult {
  refusal(
    "issue {issue} has no mailing on record, and a later issue has gone out: "
      + "check its date in issues.csv, or leave it to go as a back issue"
  )
}

pub fn lost_mailing(issue: Str, list: Str) -> CommandResult {
  refusal(
    "out/{list} lists copies of a mailing that isn't in mailings.csv (issue {issue}): "
      + "if they were posted, put their rows back, and otherwise delete that list"
  )
}

pub fn lost_copy(list: Str, id: Str, issue: Str) -> CommandResult {
  refusal(
    "out/{list} lists a copy that isn't in mailings.csv (subscriber {id}, issue {issue}): "
      + "if it was posted, put its row back, and otherwise delete it from that list"
  )
}

pub fn lost_notices(list: Str) -> CommandResult {
  refusal(
    "notices.csv is missing, but out/{list} lists notices that were given: restore notices.csv, "
      + "or create it with only its headings ({notice_headings}) to start afresh"
  )
}
