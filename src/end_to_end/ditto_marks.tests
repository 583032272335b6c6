// Cells that could be hiding a row.
import server/scenarios { CommandResult, run_command, write_file }
import ../main { with_machine }
import ./helpers { ann, bo, notice_headings, refusal, text_of, with_ann_and_bo, write_rows }

fn hidden_row(file: Str, line: Int) -> CommandResult {
  refusal(
    "{file}, line {line}: a cell has a line break and enough commas to hide a row: "
      + "remove any ditto marks (\"), or else some of its commas"
  )
}

test "ditto marks don't hide a purchase or a suspension" with scenarios {
  (file, headings, anns, bos) = each(
    (
      "subscriptions.csv",
      "subscription,subscriber,start,issues",
      "s1,ann,2027-01-01,1",
      "s2,bo,2027-01-01,4",
    ),
    ("suspensions.csv", "subscriber,first_day,last_day", "ann,2027-01-01,", "bo,2027-01-01,"),
  )
  with_ann_and_bo(() => {
    write_rows(file, "{headings},note", ["{anns},\"", "{bos},\""])
    expect run_command("send mag jan") == hidden_row(file, 2)
    expect text_of("mailings.csv") == "mailing,subscriber,issue,charged\n"
  })
}

test "a note may have a line break and a few commas, or many on one line" with scenarios {
  with_ann_and_bo(() => {
    write_rows("subscribers.csv", "subscriber,name,address", [
      "ann,Ann Reyes,\"Flat 2, 1 Elm St,\nLeeds, LS1\"",
      bo,
    ])
    write_rows("subscriptions.csv", "subscription,subscriber,start,issues,note", [
      "s1,ann,2027-01-01,1,\"cheque, bank, 12 Dec,\nthanked\"",
      `s2,bo,2027-01-01,4,"a, b, c, d, e"`,
    ])
    expect run_command("send mag jan") == CommandResult {
      stdout: """
        Issue jan is recorded as sent: 2 copies (0 back issues) to 2 subscribers.
        Wrote out/mailing-list-2027-01-01.csv and out/entitlements.csv.

        """,
    }
  })
}

// The six files with three rows each, and no mistake.
const six_files: List<(Text, Text)> = [
  ("issues.csv", "issue,date,counts_as,grace 1,2027-01-01,1, 2,2027-02-01,1,no 3,2027-03-01,1,yes"),
  ("subscribers.csv", "subscriber,name,address a,A,Ashby b,B,Bath c,C,Crewe"),
  (
    "subscriptions.csv",
    "subscription,subscriber,start,issues 1,a,2027-01-01,1 2,b,2027-01-01,2 3,c,2027-01-01,3",
  ),
  ("suspensions.csv", "subscriber,first_day,last_day a,2027-06-01, b,2027-07-01, c,2027-08-01,"),
  ("mailings.csv", "mailing,subscriber,issue,charged 1,a,1,1 1,b,1,1 ,c,1,0"),
  ("notices.csv", "{notice_headings} 1,a,final,1,1 1,b,early,2,2 1,c,early,,3"),
]

// Writes one of those with another column, which has these cells from its heading down.
fn write_with_column(file: (Text, Text), column: Int, cells: [Text], line_ending: Str) {
  var text = ""
  for at, line in file.1.words().list() {
    var row = line.split(',').map(cell => copy cell)
    row.insert(min(column, row.size), cells[at])
    text += "{row.join(",")}{line_ending}"
  }

  write_file("mag/{file.0}", text)
}

test "two ditto marks are reported, in any file and any two lines of a column of my own"
    with scenarios {
  file = each(six_files)
  (heading, line_ending) = each(("note", "\n"), ("", "\r\n"))
  with_machine(() => {
    for other in six_files {
      write_with_column(other, 0, [heading, "x", "", "y"], line_ending)
    }

    expect run_command("forecast mag").exit_code == 0

    for column in 0..=5 {
      for (first, second) in [(0, 1), (0, 3), (1, 2), (1, 3), (2, 3)] {
        var cells: List<Text> = [heading, "x", "", "y"]
        (cells[first], cells[second]) = ("\"", "\"")
        write_with_column(file, column, cells, line_ending)
        result = run_command("forecast mag")

        // A mark among the headings can also spoil them, which is another mistake on that line.
        expect result.exit_code == 1 and result.stderr.contains("{file.0}, line {first + 1}: ")
        if first > 0 { expect result == hidden_row(file.0, first + 1) }
      }
    }
  })
}

test "a cell of my own is a mistake just when it has a line break and a row's commas"
    with scenarios {
  file = each(six_files)
  with_machine(() => {
    for other in six_files { write_with_column(other, 0, ["note", "", "", ""], "\n") }
    before = run_command("forecast mag")
    headings = file.1.cut(' ').0.count(",") + 2

    for line_break in ["", "\n", "\r\n", "\r"] {
      for commas in 0..=headings {
        cell = "\"a{line_break}{",".repeat(commas)}\""
        write_with_column(file, 1, ["note", "\"two\nlines\"", cell, ""], "\n")
        is_mistake = line_break != "" and commas >= headings - 1
        expect run_command("forecast mag")
          == if is_mistake { hidden_row(file.0, 4) } else { before }
      }
    }
  })
}

test "an address may have line breaks and any number of commas, even once it's on a list"
    with scenarios {
  with_ann_and_bo(() => {
    write_rows("subscribers.csv", "subscriber,name,address", [ann, "bo,Bo,\"a,b,c,\nd,e,f,g\""])
    for issue in ["jan", "feb"] { expect run_command("send mag {issue}").exit_code == 0 }
  })
}
