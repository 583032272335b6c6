// Which issues a renewal pays for.
import server/scenarios { CommandResult, run_command }
import ../main { with_machine }
import ./helpers { ann, bo, cy, monthly, with_a_double, write_magazine }

test "a renewal after running out doesn't pay for the old subscription's back issues"
    with scenarios {
  with_machine(() => {
    write_magazine(monthly(9), [ann], ["S1,ann,2027-01-01,4", "S2,ann,2027-08-15,6"], mailings: [
      "4,ann,4,1", "5,ann,5,1", "6,ann,6,1", "7,ann,1,1",
    ])
    expect run_command("preview mag 9") == CommandResult {
      stdout: """
        Issue 9 would send 1 copy (0 back issues) to 1 subscriber. Nothing was changed.

        subscriber  name       address   issue  kind     charged
        ann         Ann Reyes  1 Elm St  9      current  1

        subscriber  name       bought  used  remaining
        ann         Ann Reyes  10      5     5

        """,
    }
  })
}

test "an early renewal pays for back issues, and a late one only once it's moved back"
    with scenarios {
  with_machine(() => {
    write_magazine(
      monthly(7),
      [ann, bo, cy],
      [
        "S1,ann,2027-01-01,4",
        "S2,ann,2027-06-10,6",
        "S3,bo,2027-01-01,3",
        "S4,bo,2027-06-10,6",
        "S5,cy,2027-04-01,3",
        "S6,cy,2027-02-01,6",
      ],
      mailings: ["ann", "bo", "cy"].flat_map(id => [4, 5, 6].map(n => "{n},{id},{n},1")),
    )
    expect run_command("preview mag 7") == CommandResult {
      stdout: """
        Issue 7 would send 8 copies (5 back issues) to 3 subscribers. Nothing was changed.

        subscriber  name       address     issue  kind        charged
        ann         Ann Reyes  1 Elm St    1      back issue  1
        ann         Ann Reyes  1 Elm St    2      back issue  1
        ann         Ann Reyes  1 Elm St    3      back issue  1
        ann         Ann Reyes  1 Elm St    7      current     1
        bo          Bo Lind    22 Mill Rd  7      current     1
        cy          Cy Okafor  3 Quay Ln   2      back issue  1
        cy          Cy Okafor  3 Quay Ln   3      back issue  1
        cy          Cy Okafor  3 Quay Ln   7      current     1

        subscriber  name       bought  used  remaining
        ann         Ann Reyes  10      7     3
        bo          Bo Lind    9       4     5
        cy          Cy Okafor  9       6     3

        """,
    }
  })
}

test "a renewal pays for half of a double issue only if it has started" with scenarios {
  with_machine(() => {
    write_magazine(
      with_a_double,
      [ann, bo],
      ["S1,ann,2027-01-01,2", "S2,ann,2027-02-02,6", "S3,bo,2027-01-01,2", "S4,bo,2027-02-01,6"],
      mailings: ["1,ann,1,1", "1,bo,1,1"],
    )
    expect run_command("preview mag 2/3") == CommandResult {
      stdout: """
        Issue 2/3 would send 2 copies (0 back issues) to 2 subscribers. Nothing was changed.

        subscriber  name       address     issue  kind     charged
        ann         Ann Reyes  1 Elm St    2/3    current  1
        bo          Bo Lind    22 Mill Rd  2/3    current  2

        subscriber  name       bought  used  remaining
        ann         Ann Reyes  8       2     6
        bo          Bo Lind    8       3     5

        """,
    }
  })
}
