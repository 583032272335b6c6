// The free copy for people who have just run out.
import server/scenarios { CommandResult, run_command }
import ../main { with_machine }
import ./helpers {
  add_line, ann, cy, forecast_tables, mailed_to, named_months, passed_over, refusal, rows_of,
  text_of, with_ann_and_bo, write_magazine, write_rows,
}

const months_to_august = named_months(1, 3) + ["apr/may,2027-04-01,2"] + named_months(6, 8)

// Writes that calendar with a `grace` column, which has these cells and then blanks.
fn mark_for_grace(cells: [Str]) {
  rows =
    List.filled_by(months_to_august.size, at => "{months_to_august[at]},{cells.get(at) else ""}")
  write_rows("issues.csv", "issue,date,counts_as,grace", rows)
}

// Ann and Dee have just run out with February's mailing, and Dee has a renewal that starts later.
fn with_six_after_february(scene: fn()) {
  with_machine(() => {
    write_magazine(
      months_to_august,
      [
        ann,
        "bo,Bo Lind,2 Mill Rd",
        cy,
        "dee,Dee Shaw,4 High St",
        "eve,Eve Marsh,5 Oak Ave",
        "fay,Fay Wong,6 Park Rd",
      ],
      [
        "s1,ann,2027-01-01,2",
        "s2,bo,2027-01-01,1",
        "s3,cy,2027-01-01,6",
        "s4,dee,2027-01-01,2",
        "s5,dee,2027-03-10,3",
        "s6,fay,2027-01-01,3",
      ],
      mailings: mailed_to("jan", "ann bo cy dee fay")
        + mailed_to("feb", "ann cy dee fay")
        + [",eve,feb,0"],
    )
    mark_for_grace(["no", "", "yes", " YES ", "No", "yes"])
    scene()
  })
}

test "a grace copy goes to those who have just run out, even if a renewal starts later"
    with scenarios {
  with_six_after_february(() => {
    expect run_command("preview mag mar") == CommandResult {
      stdout: """
        Issue mar would send 4 copies (0 back issues) to 4 subscribers. Nothing was changed.

        subscriber  name       address    issue  kind     charged
        ann         Ann Reyes  1 Elm St   mar    current  0
        cy          Cy Okafor  3 Quay Ln  mar    current  1
        dee         Dee Shaw   4 High St  mar    current  0
        fay         Fay Wong   6 Park Rd  mar    current  1

        subscriber  name       bought  used  remaining
        ann         Ann Reyes  2       2     0
        bo          Bo Lind    1       1     0
        cy          Cy Okafor  6       3     3
        dee         Dee Shaw   5       2     3
        eve         Eve Marsh  0       0     0
        fay         Fay Wong   3       3     0

        """,
    }
  })
}

test "grace copies are forecast, and move nobody's ending" with scenarios {
  with_six_after_february(() => {
    expect run_command("forecast mag") == CommandResult {
      stdout: """
        issue    date        current  back  ending
        mar      2027-03-01  4        0     1
        apr/may  2027-04-01  3        0     0
        jun      2027-06-01  2        0     2
        jul      2027-07-01  2        0     0
        aug      2027-08-01  0        0     0

        subscriber  name       remaining  copies  ends_with  notice
        ann         Ann Reyes  0          1       feb        final
        bo          Bo Lind    0          0       jan        lapsed
        cy          Cy Okafor  4          4       jun        early
        dee         Dee Shaw   3          4       jun        -
        eve         Eve Marsh  0          0       -          -
        fay         Fay Wong   1          2       mar        early

        """,
    }
  })
}

test "grace copies are recorded and listed, and a double issue's is free too" with scenarios {
  with_six_after_february(() => {
    history = text_of("mailings.csv")
    expect run_command("send mag mar") == CommandResult {
      stdout: """
        Issue mar is recorded as sent: 4 copies (0 back issues) to 4 subscribers.
        Wrote out/mailing-list-2027-03-01.csv and out/entitlements.csv.

        """,
    }

    expect text_of("mailings.csv")
      == history + "mar,ann,mar,0\nmar,cy,mar,1\nmar,dee,mar,0\nmar,fay,mar,1\n"
    expect rows_of("mailing-list-2027-03-01.csv").first() == "ann|Ann Reyes|1 Elm St|mar|current|0"
    expect run_command("preview mag apr/may") == CommandResult {
      stdout: """
        Issue apr/may would send 3 copies (0 back issues) to 3 subscribers. Nothing was changed.

        subscriber  name       address    issue    kind     charged
        cy          Cy Okafor  3 Quay Ln  apr/may  current  2
        dee         Dee Shaw   4 High St  apr/may  current  2
        fay         Fay Wong   6 Park Rd  apr/may  current  0

        subscriber  name       bought  used  remaining
        ann         Ann Reyes  2       2     0
        bo          Bo Lind    1       1     0
        cy          Cy Okafor  6       5     1
        dee         Dee Shaw   5       4     1
        eve         Eve Marsh  0       0     0
        fay         Fay Wong   3       3     0

        """,
    }
  })
}

test "a grace copy stays free after a renewal, and after its issue is unmarked" with scenarios {
  with_machine(() => {
    write_magazine(
      months_to_august,
      [ann, cy],
      ["s1,ann,2027-01-01,1", "s2,cy,2027-01-01,6", "s3,ann,2027-01-20,4"],
      mailings: mailed_to("jan", "ann cy") + ["feb,ann,feb,0", "feb,cy,feb,1"],
    )
    mark_for_grace(["", "no"])
    expect run_command("preview mag mar") == CommandResult {
      stdout: """
        Issue mar would send 2 copies (0 back issues) to 2 subscribers. Nothing was changed.

        subscriber  name       address    issue  kind     charged
        ann         Ann Reyes  1 Elm St   mar    current  1
        cy          Cy Okafor  3 Quay Ln  mar    current  1

        subscriber  name       bought  used  remaining
        ann         Ann Reyes  5       2     3
        cy          Cy Okafor  6       3     3

        """,
    }
  })
}

test "marking an issue that's on record sends nothing, then or as a back issue" with scenarios {
  with_machine(() => {
    write_magazine(
      months_to_august,
      [ann, cy],
      ["s1,ann,2027-01-01,1", "s2,cy,2027-01-01,6"],
      mailings: mailed_to("jan", "ann cy") + mailed_to("feb", "cy"),
    )
    mark_for_grace(["", "yes"])
    expect run_command("send mag feb") == CommandResult {
      stdout: """
        Issue feb was already mailed: 1 copy (0 back issues) to 1 subscriber.
        Nothing more was deducted. Post this list only once.
        Wrote out/mailing-list-2027-02-01.csv and out/entitlements.csv.

        """,
    }

    _ = run_command("send mag mar")
    expect rows_of("mailing-list-2027-03-01.csv") == ["cy|Cy Okafor|3 Quay Ln|mar|current|1"]
  })
}

test "an issue with only grace copies can be skipped, or go on record with a list" with scenarios {
  with_machine(() => {
    write_magazine(
      months_to_august,
      [ann, "bo,Bo Lind,2 Mill Rd"],
      ["s1,ann,2027-01-01,1", "s2,bo,2027-01-01,2"],
      mailings: mailed_to("jan", "ann bo") + [",bo,feb,1"],
    )
    mark_for_grace(["", "yes", "yes"])
    expect run_command("send mag mar") == CommandResult {
      stdout: """
        Issue mar is recorded as sent: 1 copy (0 back issues) to 1 subscriber.
        Wrote out/mailing-list-2027-03-01.csv and out/entitlements.csv.

        """,
    }

    expect rows_of("mailing-list-2027-03-01.csv") == ["bo|Bo Lind|2 Mill Rd|mar|current|0"]
    expect run_command("send mag feb") == passed_over("feb")
  })
}

test "a mistake under grace stops the run, even for another issue" with scenarios {
  with_machine(() => {
    write_magazine(months_to_august, [ann], ["s1,ann,2027-01-01,1"])
    mark_for_grace(["", "", "maybe"])
    expect run_command("send mag jan")
      == refusal("issues.csv, line 4: grace: must be yes, no or blank")
  })
}

test "changing a date doesn't give a second grace copy" with scenarios {
  with_ann_and_bo(() => {
    write_rows("issues.csv", "issue,date,counts_as,grace", [
      "jan,2027-02-10,1,", "feb,2027-02-01,1,yes", "mar,2027-03-01,1,yes",
    ])
    add_line("mailings.csv", "jan,ann,jan,1\njan,bo,jan,1\nfeb,ann,feb,0\nfeb,bo,feb,1")
    expect run_command("preview mag mar") == CommandResult {
      stdout: """
        Issue mar would send 1 copy (0 back issues) to 1 subscriber. Nothing was changed.

        subscriber  name     address     issue  kind     charged
        bo          Bo Lind  22 Mill Rd  mar    current  1

        subscriber  name       bought  used  remaining
        ann         Ann Reyes  1       1     0
        bo          Bo Lind    4       3     1

        """,
    }

    expect forecast_tables().0 == ["mar|2027-03-01|1|0|0"]
  })
}

test "a charge below a grace copy allows another" with scenarios {
  with_ann_and_bo(() => {
    write_rows("issues.csv", "issue,date,counts_as,grace", [
      "jan,2027-01-01,1,", "feb,2027-02-01,1,yes", "mar,2027-03-01,1,", "apr,2027-04-01,1,yes",
    ])
    add_line("subscriptions.csv", "s3,ann,2027-03-01,1")
    add_line("mailings.csv", "jan,ann,jan,1\njan,bo,jan,1\nfeb,ann,feb,0\nfeb,bo,feb,1")
    add_line("mailings.csv", "mar,ann,mar,1\nmar,bo,mar,1")
    expect run_command("preview mag apr") == CommandResult {
      stdout: """
        Issue apr would send 2 copies (0 back issues) to 2 subscribers. Nothing was changed.

        subscriber  name       address     issue  kind     charged
        ann         Ann Reyes  1 Elm St    apr    current  0
        bo          Bo Lind    22 Mill Rd  apr    current  1

        subscriber  name       bought  used  remaining
        ann         Ann Reyes  2       2     0
        bo          Bo Lind    4       4     0

        """,
    }
  })
}
