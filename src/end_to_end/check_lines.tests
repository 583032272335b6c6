// The Check lines that end `preview` and `send`.
import server/scenarios { CommandResult, run_command }
import ../main { with_machine }
import ./helpers { ann, bo, cy, monthly, not_yet_mailed, with_a_double, write_magazine }

test "a first run names whoever misses the issue because their renewal starts later"
    with scenarios {
  with_machine(() => {
    write_magazine(
      with_a_double,
      [ann, bo, cy, "di,Di Patel,40 High St"],
      [
        "S1,ann,2027-01-01,3",
        "S2,ann,2027-05-01,6",
        "S3,bo,2027-01-01,12",
        "S4,cy,2027-05-01,6",
        "S5,di,2027-01-01,3",
        "S6,di,2027-05-01,6",
      ],
      mailings: ["ann", "bo", "di"].flat_map(id => ["1,{id},1,1", "2/3,{id},2/3,2"]),
      suspensions: ["di,2027-03-20,2027-04-10"],
    )
    expect run_command("send mag 4") == CommandResult {
      stdout: """
        Issue 4 is recorded as sent: 1 copy (0 back issues) to 1 subscriber.
        Wrote out/mailing-list-2027-04-01.csv and out/entitlements.csv.

        Check: ann has 6 remaining, but misses this issue because their renewal starts later.

        """,
    }

    expect not run_command("send mag 4").stdout.contains("Check:")
  })
}

test "an issue that one typed row has closed says how many are still due it" with scenarios {
  with_machine(() => {
    write_magazine(
      monthly(2),
      [ann, bo, cy],
      ["S1,ann,2027-01-01,6", "S2,bo,2027-01-01,6", "S3,cy,2027-01-01,6"],
      mailings: ["1,ann,1,1", "1,bo,1,1", "1,cy,1,1", "2,ann,2,1"],
    )
    expect run_command("send mag 2") == CommandResult {
      stdout: """
        Issue 2 was already mailed: 1 copy (0 back issues) to 1 subscriber.
        Nothing more was deducted. Post this list only once.
        Wrote out/mailing-list-2027-02-01.csv and out/entitlements.csv.

        Check: this issue is still due to 2 subscribers, as a back issue.

        """,
    }
  })
}

test "one person under two ids gets both copies, and a Check" with scenarios {
  with_machine(() => {
    write_magazine(
      monthly(1),
      [ann, "bo,Bo Reyes,1 Elm St", "ann2,ANN REYES,1 elm st"],
      ["S1,ann,2027-01-01,6", "S2,bo,2027-01-01,6", "S3,ann2,2027-01-01,6"],
    )
    expect run_command("send mag 1") == CommandResult {
      stdout: """
        Issue 1 is recorded as sent: 3 copies (0 back issues) to 3 subscribers.
        Wrote out/mailing-list-2027-01-01.csv and out/entitlements.csv.

        Check: ann2 has the same name and address as ann.

        """,
    }
  })
}

test "repeated people come last, in the file's order, each with their first id" with scenarios {
  command = each("send", "preview")
  with_machine(() => {
    write_magazine(
      monthly(3),
      [
        "z,Cléo,3 Quay Ln",
        ann,
        "y,\u{a0}CLÉO ,3 quay ln\u{a0}",
        "moved,Ann Reyes,1 Elm Street",
        "\"ann\n2\",Ann Reyes,1 Elm St",
        "x,Cléo,3 Quay Ln",
      ],
      ["S1,x,2027-01-01,1", "S2,x,2027-04-01,6", "S3,y,2027-01-01,6"],
      mailings: ["1,x,1,1"],
    )
    repeats = [
      "Check: y has the same name and address as z.",
      "Check: ann\u{fffd}2 has the same name and address as ann.",
      "Check: x has the same name and address as z.",
    ].join("\n")

    expect run_command("{command} mag 3") == not_yet_mailed("2")
    expect run_command("{command} mag 1").stdout.ends_with(
      "\n\nCheck: this issue is still due to 1 subscriber, as a back issue.\n{repeats}\n"
    )
    expect run_command("{command} mag 2").stdout.ends_with(
      "\n\nCheck: x has 6 remaining, but misses this issue because their renewal starts later.\n"
        + "{repeats}\n"
    )
  })
}

test "a Check stays on one line whatever an id holds" with scenarios {
  id = "\"a{each("\n", "\r", "\u{b}", "\u{1b}", "\u{85}", "\u{2028}", "\u{2029}")}b\""
  with_machine(() => {
    write_magazine(monthly(1), ["{id},Ann,Ashby"], ["S1,{id},2027-01-01,0", "S2,{id},2027-02-01,6"])
    expect run_command("send mag 1").stdout.lines()[2..] == [
      "",
      "Check: a\u{fffd}b has 6 remaining, but misses this issue because their renewal starts later.",
    ]
  })
}
