// Ids, names and addresses that hold any text.
import csv
import server/scenarios { run_command, write_file }
import ../main { with_machine }
import ./helpers { cells_of, january_list, write_magazine }

// Characters that mean something to CSV, to a spreadsheet or to the matching of names.
const awkward: List<Text> = [
  ",",
  "\"",
  "\n",
  "\r",
  "\r\n",
  " ",
  "\t",
  "\u{a0}",
  "\u{feff}",
  "=",
  "-",
  "'",
  "'=",
  ";=",
  "İ",
  "e\u{301}",
]

fn quoted(text: Str) -> Text { "\"{text.replace("\"", "\"\"")}\"" }

// Removes the marks that keep cells from running as formulas.
fn unescaped(rows: [List<Text>]) -> List<List<Text>> {
  rows.map(row => row.map(cell => csv.unescape_formula(cell)))
}

test "awkward text reaches the list as it was typed, and the history still reads back"
    with scenarios {
  piece = each(awkward)
  text = each("{piece}x", "x{piece}x", "x{piece}")
  with_machine(() => expect_text_survives(text))
}

test "any text reaches the list as it was typed, and the history still reads back" (text: Text)
    with scenarios {
  with_machine(() => expect_text_survives("{text}x"))
}

// Uses `text` as a subscriber's id, name and address, and as the name of a back issue.
fn expect_text_survives(text: Str) {
  cell = quoted(text)
  write_magazine(
    ["{cell},2026-11-01,1", "2,2026-12-01,1", "3,2027-01-01,2"],
    ["{cell},{cell},{cell}"],
    ["S,{cell},2026-11-01,6"],
    mailings: ["2,{cell},2,1"],
  )

  typed: Text = text.trim_chars(ascii_set(" \t"))
  for outcome in ["is recorded as sent", "was already mailed"] {
    expect run_command("send mag 3").stdout.starts_with("Issue 3 {outcome}: 2 copies ")
    expect unescaped(cells_of(january_list)) == [
      [typed, typed, typed, typed, "back issue", "1"],
      [typed, typed, typed, "3", "current", "2"],
    ]
    expect unescaped(cells_of("entitlements.csv")) == [[typed, typed, "6", "4", "2"]]
  }

  // The list's row still finds its subscriber and its issue, if the back issue's record is lost.
  write_file("mag/mailings.csv", "mailing,subscriber,issue,charged\n2,{cell},2,1\n3,{cell},3,2\n")
  result = run_command("send mag 3")
  expect result.exit_code == 1
  expect result.stderr.contains("{january_list} lists a copy that isn't in mailings.csv")
}

test "awkward text reaches the notices as it was typed, and they still read back" with scenarios {
  piece = each(awkward)
  text = each("{piece}x", "x{piece}x", "x{piece}")
  with_machine(() => expect_text_survives_a_notice(text))
}

test "any text reaches the notices as it was typed, and they still read back" (text: Text)
    with scenarios {
  with_machine(() => expect_text_survives_a_notice("{text}x"))
}

// Uses `text` as a subscriber's id, name and address, and as the name of their last issue.
fn expect_text_survives_a_notice(text: Str) {
  cell = quoted(text)
  write_magazine(
    ["{cell},2027-01-01,1"],
    ["{cell},{cell},{cell}"],
    ["S,{cell},2027-01-01,1"],
    mailings: ["{cell},{cell},{cell},1"],
  )

  typed: Text = text.trim_chars(ascii_set(" \t"))
  for outcome in ["Recorded", "Already recorded"] {
    printed = run_command("remind mag").stdout
    expect printed.starts_with("{outcome} 1 notice ") and printed.lines().size == 4
    expect unescaped(cells_of("notices-2027-01-01.csv")) == [[typed, typed, typed, "final", typed]]
  }
}
