// The `forecast` command. busy_years.tests compares it with the model too.
import server/scenarios { CommandResult, run_command }
import ../main { with_machine }
import ./helpers {
  ann, bo, cy, forecast_tables, mailed_to, monthly, named_months, neighbors, notice_headings,
  text_of, with_ten_after_may, write_magazine, write_rows,
}

test "a forecast shows the print order and each subscriber's ending, and records nothing"
    with scenarios {
  with_ten_after_may(() => {
    history = text_of("mailings.csv")
    expect run_command("forecast mag") == CommandResult {
      stdout: """
        issue   date        current  back  ending
        jun     2027-06-01  4        2     2
        summer  2027-07-01  3        0     1
        sep     2027-09-01  2        0     1

        subscriber  name  remaining  copies  ends_with  notice
        ann         Ann   2          2       summer     early
        bo          Bo    0          0       may        final
        cy          Cy    0          0       mar        lapsed
        di          Di    0          0       feb        -
        ed          Ed    1          1       jun        -
        flo         Flo   3          3       jun        early
        gus         Gus   3          2       sep        -
        hal         Hal   1          0       -          -
        ivy         Ivy   7          3       -          -
        jo          Jo    0          0       -          -

        """,
    }

    expect text_of("mailings.csv") == history
  })
}

test "with no mailing, every issue is forecast, and a copy sent by hand counts on its own date"
    with scenarios {
  with_machine(() => {
    write_magazine(
      monthly(3),
      [ann, bo, cy],
      ["S1,ann,2027-01-01,2", "S2,bo,2027-01-01,1"],
      mailings: [",ann,3,1", ",bo,3,0", ",cy,1,0"],
    )
    (order, endings) = forecast_tables()
    expect order == ["1|2027-01-01|2|0|1", "2|2027-02-01|0|0|0", "3|2027-03-01|0|0|1"]
    expect endings == ["ann|Ann Reyes|1|1|3|-", "bo|Bo Lind|1|1|1|-", "cy|Cy Okafor|0|0|-|-"]
  })
}

test "an empty magazine's forecast has only its headings" with scenarios {
  with_machine(() => {
    write_magazine([], [], [])
    expect forecast_tables() == ([], [])
  })
}

test "a notice on record is repeated only for someone who has bought more" with scenarios {
  with_machine(() => {
    write_magazine(
      named_months(1, 7),
      neighbors(["Ann", "Bo", "Cy", "Di", "Ed"]),
      [
        "s1,ann,2027-01-01,4",
        "s2,bo,2027-01-01,4",
        "s3,cy,2027-01-01,4",
        "s4,di,2027-01-01,7",
        "s5,ed,2027-01-01,2",
        "s6,bo,2027-02-10,2",
        "s7,ed,2027-04-01,0",
      ],
      mailings: mailed_to("jan", "ann bo cy di ed")
        + mailed_to("feb", "ann bo cy di ed")
        + mailed_to("mar", "ann bo cy di"),
    )
    write_rows("notices.csv", notice_headings, [
      "feb,ann,early,apr,4", "feb,bo,early,apr,4", "feb,cy,early,may,5", "feb,ed,final,feb,2",
    ])
    expect run_command("forecast mag") == CommandResult {
      stdout: """
        issue  date        current  back  ending
        apr    2027-04-01  4        0     2
        may    2027-05-01  2        0     0
        jun    2027-06-01  2        0     1
        jul    2027-07-01  1        0     1

        subscriber  name  remaining  copies  ends_with  notice
        ann         Ann   1          1       apr        -
        bo          Bo    3          3       jun        early
        cy          Cy    1          1       apr        -
        di          Di    4          4       jul        -
        ed          Ed    0          0       feb        lapsed

        """,
    }
  })
}
