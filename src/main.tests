// These tests run the real main on a simulated machine, with a magazine's files in mag/.
import csv
import server/scenarios {
  CommandResult, check_all_or_nothing, check_concurrent, read_file, run_command, write_file,
}
import ./end_to_end/helpers {
  add_line, ann, bo, cells_of, cy, january_list, monthly, notice_headings, passed_over, refusal,
  rows_of, text_of, with_a_double, with_ann_and_bo, with_example, write_magazine, write_rows,
}

// The machine's disk starts empty.
pub fn with_machine(scene: fn()) { scenarios.run(main, autostart: false, scene) }

test "a preview shows the list and the entitlements, and records nothing" with scenarios {
  with_example(() => {
    history = text_of("mailings.csv")
    expect run_command("preview mag 44/45") == CommandResult {
      stdout: """
        Issue 44/45 would send 5 copies (2 back issues) to 3 subscribers. Nothing was changed.

        subscriber  name         address          issue  kind        charged
        ann         Ann Reyes    1 Elm St, Ashby  44/45  current     2
        cleo        Cléo Martin  3 Quay Ln, Deal  42     back issue  1
        cleo        Cléo Martin  3 Quay Ln, Deal  43     back issue  1
        cleo        Cléo Martin  3 Quay Ln, Deal  44/45  current     2
        dev         Dev Patel    40 High St, Ely  44/45  current     1

        subscriber  name          bought  used  remaining
        ann         Ann Reyes     10      5     5
        bo          Bo Lindqvist  6       2     4
        cleo        Cléo Martin   7       5     2
        dev         Dev Patel     4       4     0

        """,
    }

    expect text_of("mailings.csv") == history
  })
}

test "each mistake has a message and an exit code" with scenarios {
  with_example(() => {
    expect run_command("preview mag 99") == refusal("there's no issue 99 in issues.csv")
    expect run_command("preview mag 47")
      == refusal("issue 44/45 hasn't been mailed yet: send it first, or add it to mailings.csv")
    expect run_command("preview mag").exit_code == 2
    expect run_command("preview elsewhere 43") == CommandResult {
      exit_code: 3,
      stderr: "mailing: \"elsewhere/issues.csv\": no such file or folder\n",
    }

    write_file("mag/mailings.csv", "")
    expect run_command("preview mag 43")
      == refusal(`mailings.csv, line 1: there's no column "mailing"`)
  })
}

test "sending records the mailing and writes both files" with scenarios {
  with_example(() => {
    history = text_of("mailings.csv")
    expect run_command("send mag 44/45").stdout.lines() == [
      "Issue 44/45 is recorded as sent: 5 copies (2 back issues) to 3 subscribers.",
      "Wrote out/mailing-list-2027-01-01.csv and out/entitlements.csv.",
    ]
    expect text_of("mailings.csv")
      == history
        + "44/45,ann,44/45,2\n44/45,cleo,42,1\n44/45,cleo,43,1\n44/45,cleo,44/45,2\n44/45,dev,44/45,1\n"
    expect rows_of(january_list) == [
      "ann|Ann Reyes|1 Elm St, Ashby|44/45|current|2",
      "cleo|Cléo Martin|3 Quay Ln, Deal|42|back issue|1",
      "cleo|Cléo Martin|3 Quay Ln, Deal|43|back issue|1",
      "cleo|Cléo Martin|3 Quay Ln, Deal|44/45|current|2",
      "dev|Dev Patel|40 High St, Ely|44/45|current|1",
    ]
    expect rows_of("entitlements.csv") == [
      "ann|Ann Reyes|10|5|5",
      "bo|Bo Lindqvist|6|2|4",
      "cleo|Cléo Martin|7|5|2",
      "dev|Dev Patel|4|4|0",
    ]
  })
}

test "a rerun gives the same list, and what's become due waits for the next mailing"
    with scenarios {
  with_example(() => {
    _ = run_command("send mag 44/45")
    (history, list) = (text_of("mailings.csv"), rows_of(january_list))
    add_line("subscribers.csv", "eve,=Eve,5 Fen Rd")
    add_line("subscriptions.csv", "S7,eve,2027-01-01,6,")

    expect run_command("send mag 44/45").stdout.starts_with("Issue 44/45 was already mailed: 5 ")
    expect (text_of("mailings.csv"), rows_of(january_list)) == (history, list)
    expect rows_of("entitlements.csv").last() == "eve|'=Eve|6|0|6"

    _ = run_command("send mag 46")
    expect rows_of("mailing-list-2027-03-01.csv").last_items(2)
      == ["eve|'=Eve|5 Fen Rd|44/45|back issue|2", "eve|'=Eve|5 Fen Rd|46|current|1"]
  })
}

test "a refused mailing writes nothing" with scenarios {
  with_example(() => {
    history = text_of("mailings.csv")
    expect run_command("send mag 46").exit_code == 1
    expect text_of("mailings.csv") == history
    expect read_file("mag/out/entitlements.csv") is none
  })
}

test "an issue that nobody is due isn't called recorded, has no list, and can be sent later"
    with scenarios {
  with_example(() => {
    (history, suspensions) = (text_of("mailings.csv"), text_of("suspensions.csv"))
    for id in ["ann", "cleo", "dev"] { add_line("suspensions.csv", "{id},2026-12-20,") }
    expect run_command("send mag 44/45") == CommandResult {
      stdout: """
        Issue 44/45 has nobody to go to, so nothing was recorded and there's no list.
        Wrote out/entitlements.csv.

        """,
    }

    expect (text_of("mailings.csv"), text_of("out/{january_list}")) == (history, "(missing)")
    expect rows_of("entitlements.csv").first() == "ann|Ann Reyes|10|3|7"

    write_file("mag/suspensions.csv", suspensions)
    expect run_command("send mag 44/45").stdout.starts_with("Issue 44/45 is recorded as sent: 5 ")
  })
}

test "an issue that's dated before the last mailing, but never had its own, isn't called mailed"
    with scenarios {
  command = each("send", "preview")
  with_example(() => {
    _ = run_command("send mag 44/45")
    history = text_of("mailings.csv")
    write_file("mag/issues.csv", text_of("issues.csv").replace("46,2027-03-01", "46,2026-03-01"))

    expect run_command("{command} mag 46") == passed_over("46")
    expect text_of("mailings.csv") == history
    expect read_file("mag/out/mailing-list-2026-03-01.csv") is none
  })
}

test "if the list can't be written, the manager is told that the mailing is on record"
    with scenarios {
  with_example(() => {
    write_file("mag/out", "a file in the folder's way")
    result = run_command("send mag 44/45")
    expect result.exit_code == 3
    expect result.stderr.contains("the mailing is on record, so run this command again")
    expect text_of("mailings.csv").contains("44/45,ann,44/45,2")
  })
}

test "whatever fails, a mailing is recorded whole or not at all, and a rerun finishes it"
    with scenarios {
  with_example(() => check_all_or_nothing("send mag 44/45", reads: ["preview mag 44/45"]))
}

test "two commands at once act as if one ran after the other" with scenarios {
  other = each("send mag 44/45", "send mag 46", "send mag 43", "preview mag 44/45")
  with_example(() => check_concurrent("send mag 44/45", other))
}

test "a first run names whoever misses the issue because their renewal starts later"
    with scenarios {
  with_machine(() => {
    write_magazine(
      with_a_double,
      [ann, bo, cy, "di,Di Patel,40 High St"],
      [
        "S1,ann,2027-01-01,3",
        "S2,ann,2027-05-01,6",
        "S3,bo,2027-01-01,12",
        "S4,cy,2027-05-01,6",
        "S5,di,2027-01-01,3",
        "S6,di,2027-05-01,6",
      ],
      mailings: ["ann", "bo", "di"].flat_map(id => ["1,{id},1,1", "2/3,{id},2/3,2"]),
      suspensions: ["di,2027-03-20,2027-04-10"],
    )
    expect run_command("send mag 4") == CommandResult {
      stdout: """
        Issue 4 is recorded as sent: 1 copy (0 back issues) to 1 subscriber.
        Wrote out/mailing-list-2027-04-01.csv and out/entitlements.csv.

        Check: ann has 6 remaining, but misses this issue because their renewal starts later.

        """,
    }

    expect not run_command("send mag 4").stdout.contains("Check:")
  })
}

test "an issue that one typed row has closed says how many are still due it" with scenarios {
  with_machine(() => {
    write_magazine(
      monthly(2),
      [ann, bo, cy],
      ["S1,ann,2027-01-01,6", "S2,bo,2027-01-01,6", "S3,cy,2027-01-01,6"],
      mailings: ["1,ann,1,1", "1,bo,1,1", "1,cy,1,1", "2,ann,2,1"],
    )
    expect run_command("send mag 2") == CommandResult {
      stdout: """
        Issue 2 was already mailed: 1 copy (0 back issues) to 1 subscriber.
        Nothing more was deducted. Post this list only once.
        Wrote out/mailing-list-2027-02-01.csv and out/entitlements.csv.

        Check: this issue is still due to 2 subscribers, as a back issue.

        """,
    }
  })
}

test "one person under two ids gets both copies, and a Check" with scenarios {
  with_machine(() => {
    write_magazine(
      monthly(1),
      [ann, "bo,Bo Reyes,1 Elm St", "ann2,ANN REYES,1 elm st"],
      ["S1,ann,2027-01-01,6", "S2,bo,2027-01-01,6", "S3,ann2,2027-01-01,6"],
    )
    expect run_command("send mag 1") == CommandResult {
      stdout: """
        Issue 1 is recorded as sent: 3 copies (0 back issues) to 3 subscribers.
        Wrote out/mailing-list-2027-01-01.csv and out/entitlements.csv.

        Check: ann2 has the same name and address as ann.

        """,
    }
  })
}

test "repeated people come last, in the file's order, each with their first id" with scenarios {
  command = each("send", "preview")
  with_machine(() => {
    write_magazine(
      monthly(3),
      [
        "z,Cléo,3 Quay Ln",
        ann,
        "y,\u{a0}CLÉO ,3 quay ln\u{a0}",
        "moved,Ann Reyes,1 Elm Street",
        "\"ann\n2\",Ann Reyes,1 Elm St",
        "x,Cléo,3 Quay Ln",
      ],
      ["S1,x,2027-01-01,1", "S2,x,2027-04-01,6", "S3,y,2027-01-01,6"],
      mailings: ["1,x,1,1"],
    )
    repeats = [
      "Check: y has the same name and address as z.",
      "Check: ann\u{fffd}2 has the same name and address as ann.",
      "Check: x has the same name and address as z.",
    ].join("\n")

    expect run_command("{command} mag 3")
      == refusal("issue 2 hasn't been mailed yet: send it first, or add it to mailings.csv")
    expect run_command("{command} mag 1").stdout.ends_with(
      "\n\nCheck: this issue is still due to 1 subscriber, as a back issue.\n{repeats}\n"
    )
    expect run_command("{command} mag 2").stdout.ends_with(
      "\n\nCheck: x has 6 remaining, but misses this issue because their renewal starts later.\n"
        + "{repeats}\n"
    )
  })
}

test "a Check stays on one line whatever an id holds" with scenarios {
  id = "\"a{each("\n", "\r", "\u{b}", "\u{1b}", "\u{85}", "\u{2028}", "\u{2029}")}b\""
  with_machine(() => {
    write_magazine(monthly(1), ["{id},Ann,Ashby"], ["S1,{id},2027-01-01,0", "S2,{id},2027-02-01,6"])
    expect run_command("send mag 1").stdout.lines()[2..] == [
      "",
      "Check: a\u{fffd}b has 6 remaining, but misses this issue because their renewal starts later.",
    ]
  })
}

// Characters that mean something to CSV, to a spreadsheet or to the matching of names.
const awkward: List<Text> = [
  ",",
  "\"",
  "\n",
  "\r",
  "\r\n",
  " ",
  "\t",
  "\u{a0}",
  "\u{feff}",
  "=",
  "-",
  "'",
  "'=",
  ";=",
  "İ",
  "e\u{301}",
]

test "awkward text reaches the list as it was typed, and the history still reads back"
    with scenarios {
  piece = each(awkward)
  text = each("{piece}x", "x{piece}x", "x{piece}")
  with_machine(() => expect_text_survives(text))
}

test "any text reaches the list as it was typed, and the history still reads back" (text: Text)
    with scenarios {
  with_machine(() => expect_text_survives("{text}x"))
}

// Uses `text` as a subscriber's id, name and address, and as the name of a back issue.
fn expect_text_survives(text: Str) {
  cell = quoted(text)
  write_magazine(
    ["{cell},2026-11-01,1", "2,2026-12-01,1", "3,2027-01-01,2"],
    ["{cell},{cell},{cell}"],
    ["S,{cell},2026-11-01,6"],
    mailings: ["2,{cell},2,1"],
  )

  typed: Text = text.trim_chars(ascii_set(" \t"))
  for outcome in ["is recorded as sent", "was already mailed"] {
    expect run_command("send mag 3").stdout.starts_with("Issue 3 {outcome}: 2 copies ")
    expect unescaped(cells_of(january_list)) == [
      [typed, typed, typed, typed, "back issue", "1"],
      [typed, typed, typed, "3", "current", "2"],
    ]
    expect unescaped(cells_of("entitlements.csv")) == [[typed, typed, "6", "4", "2"]]
  }

  // The list's row still finds its subscriber and its issue, if the back issue's record is lost.
  write_file("mag/mailings.csv", "mailing,subscriber,issue,charged\n2,{cell},2,1\n3,{cell},3,2\n")
  result = run_command("send mag 3")
  expect result.exit_code == 1
  expect result.stderr.contains("{january_list} lists a copy that isn't in mailings.csv")
}

fn quoted(text: Str) -> Text { "\"{text.replace("\"", "\"\"")}\"" }

// Removes the marks that keep cells from running as formulas.
fn unescaped(rows: [List<Text>]) -> List<List<Text>> {
  rows.map(row => row.map(cell => csv.unescape_formula(cell)))
}

test "awkward text reaches the notices as it was typed, and they still read back" with scenarios {
  piece = each(awkward)
  text = each("{piece}x", "x{piece}x", "x{piece}")
  with_machine(() => expect_text_survives_a_notice(text))
}

test "any text reaches the notices as it was typed, and they still read back" (text: Text)
    with scenarios {
  with_machine(() => expect_text_survives_a_notice("{text}x"))
}

// Uses `text` as a subscriber's id, name and address, and as the name of their last issue.
fn expect_text_survives_a_notice(text: Str) {
  cell = quoted(text)
  write_magazine(
    ["{cell},2027-01-01,1"],
    ["{cell},{cell},{cell}"],
    ["S,{cell},2027-01-01,1"],
    mailings: ["{cell},{cell},{cell},1"],
  )

  typed: Text = text.trim_chars(ascii_set(" \t"))
  for outcome in ["Recorded", "Already recorded"] {
    printed = run_command("remind mag").stdout
    expect printed.starts_with("{outcome} 1 notice ") and printed.lines().size == 4
    expect unescaped(cells_of("notices-2027-01-01.csv")) == [[typed, typed, typed, "final", typed]]
  }
}

fn hidden_row(file: Str, line: Int) -> CommandResult {
  refusal(
    "{file}, line {line}: a cell has a line break and enough commas to hide a row: "
      + "remove any ditto marks (\"), or else some of its commas"
  )
}

test "ditto marks don't hide a purchase or a suspension" with scenarios {
  (file, headings, anns, bos) = each(
    (
      "subscriptions.csv",
      "subscription,subscriber,start,issues",
      "s1,ann,2027-01-01,1",
      "s2,bo,2027-01-01,4",
    ),
    ("suspensions.csv", "subscriber,first_day,last_day", "ann,2027-01-01,", "bo,2027-01-01,"),
  )
  with_ann_and_bo(() => {
    write_rows(file, "{headings},note", ["{anns},\"", "{bos},\""])
    expect run_command("send mag jan") == hidden_row(file, 2)
    expect text_of("mailings.csv") == "mailing,subscriber,issue,charged\n"
  })
}

test "a note may have a line break and a few commas, or many on one line" with scenarios {
  with_ann_and_bo(() => {
    write_rows("subscribers.csv", "subscriber,name,address", [
      "ann,Ann Reyes,\"Flat 2, 1 Elm St,\nLeeds, LS1\"",
      bo,
    ])
    write_rows("subscriptions.csv", "subscription,subscriber,start,issues,note", [
      "s1,ann,2027-01-01,1,\"cheque, bank, 12 Dec,\nthanked\"",
      `s2,bo,2027-01-01,4,"a, b, c, d, e"`,
    ])
    expect run_command("send mag jan") == CommandResult {
      stdout: """
        Issue jan is recorded as sent: 2 copies (0 back issues) to 2 subscribers.
        Wrote out/mailing-list-2027-01-01.csv and out/entitlements.csv.

        """,
    }
  })
}

// The six files with three rows each, and no mistake.
const six_files: List<(Text, Text)> = [
  ("issues.csv", "issue,date,counts_as,grace 1,2027-01-01,1, 2,2027-02-01,1,no 3,2027-03-01,1,yes"),
  ("subscribers.csv", "subscriber,name,address a,A,Ashby b,B,Bath c,C,Crewe"),
  (
    "subscriptions.csv",
    "subscription,subscriber,start,issues 1,a,2027-01-01,1 2,b,2027-01-01,2 3,c,2027-01-01,3",
  ),
  ("suspensions.csv", "subscriber,first_day,last_day a,2027-06-01, b,2027-07-01, c,2027-08-01,"),
  ("mailings.csv", "mailing,subscriber,issue,charged 1,a,1,1 1,b,1,1 ,c,1,0"),
  ("notices.csv", "{notice_headings} 1,a,final,1,1 1,b,early,2,2 1,c,early,,3"),
]

// Writes one of those with another column, which has these cells from its heading down.
fn write_with_column(file: (Text, Text), column: Int, cells: [Text], line_ending: Str) {
  var text = ""
  for at, line in file.1.words().list() {
    var row = line.split(',').map(cell => copy cell)
    row.insert(min(column, row.size), cells[at])
    text += "{row.join(",")}{line_ending}"
  }

  write_file("mag/{file.0}", text)
}

test "two ditto marks are reported, in any file and any two lines of a column of my own"
    with scenarios {
  file = each(six_files)
  (heading, line_ending) = each(("note", "\n"), ("", "\r\n"))
  with_machine(() => {
    for other in six_files {
      write_with_column(other, 0, [heading, "x", "", "y"], line_ending)
    }

    expect run_command("forecast mag").exit_code == 0

    for column in 0..=5 {
      for (first, second) in [(0, 1), (0, 3), (1, 2), (1, 3), (2, 3)] {
        var cells: List<Text> = [heading, "x", "", "y"]
        (cells[first], cells[second]) = ("\"", "\"")
        write_with_column(file, column, cells, line_ending)
        result = run_command("forecast mag")

        // A mark among the headings can also spoil them, which is another mistake on that line.
        expect result.exit_code == 1 and result.stderr.contains("{file.0}, line {first + 1}: ")
        if first > 0 { expect result == hidden_row(file.0, first + 1) }
      }
    }
  })
}

test "a cell of my own is a mistake just when it has a line break and a row's commas"
    with scenarios {
  file = each(six_files)
  with_machine(() => {
    for other in six_files { write_with_column(other, 0, ["note", "", "", ""], "\n") }
    before = run_command("forecast mag")
    headings = file.1.cut(' ').0.count(",") + 2

    for line_break in ["", "\n", "\r\n", "\r"] {
      for commas in 0..=headings {
        cell = "\"a{line_break}{",".repeat(commas)}\""
        write_with_column(file, 1, ["note", "\"two\nlines\"", cell, ""], "\n")
        is_mistake = line_break != "" and commas >= headings - 1
        expect run_command("forecast mag")
          == if is_mistake { hidden_row(file.0, 4) } else { before }
      }
    }
  })
}

test "an address may have line breaks and any number of commas, even once it's on a list"
    with scenarios {
  with_ann_and_bo(() => {
    write_rows("subscribers.csv", "subscriber,name,address", [ann, "bo,Bo,\"a,b,c,\nd,e,f,g\""])
    for issue in ["jan", "feb"] { expect run_command("send mag {issue}").exit_code == 0 }
  })
}
