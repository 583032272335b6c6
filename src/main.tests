// The ordinary work of the four commands. These tests run the real main on a simulated machine,
// with a magazine's files in mag/. So do those in end_to_end/, which has a file for each subject.
import server/scenarios {
  CommandResult, check_all_or_nothing, check_concurrent, read_file, run_command, write_file,
}
import ./end_to_end/helpers {
  add_line, ann, bo, cy, forecast_tables, january_list, mailed_to, monthly, named_months, neighbors,
  not_yet_mailed, notice_headings, passed_over, refusal, rows_of, text_of, with_ann_and_bo_to_may,
  with_example, with_ten_after_may, write_magazine, write_rows,
}

// The machine's disk starts empty.
pub fn with_machine(scene: fn()) { scenarios.run(main, autostart: false, scene) }

// ## preview and send

test "a preview shows the list and the entitlements, and records nothing" with scenarios {
  with_example(() => {
    history = text_of("mailings.csv")
    expect run_command("preview mag 44/45") == CommandResult {
      stdout: """
        Issue 44/45 would send 5 copies (2 back issues) to 3 subscribers. Nothing was changed.

        subscriber  name         address          issue  kind        charged
        ann         Ann Reyes    1 Elm St, Ashby  44/45  current     2
        cleo        Cléo Martin  3 Quay Ln, Deal  42     back issue  1
        cleo        Cléo Martin  3 Quay Ln, Deal  43     back issue  1
        cleo        Cléo Martin  3 Quay Ln, Deal  44/45  current     2
        dev         Dev Patel    40 High St, Ely  44/45  current     1

        subscriber  name          bought  used  remaining
        ann         Ann Reyes     10      5     5
        bo          Bo Lindqvist  6       2     4
        cleo        Cléo Martin   7       5     2
        dev         Dev Patel     4       4     0

        """,
    }

    expect text_of("mailings.csv") == history
  })
}

test "each mistake has a message and an exit code" with scenarios {
  with_example(() => {
    expect run_command("preview mag 99") == refusal("there's no issue 99 in issues.csv")
    expect run_command("preview mag 47") == not_yet_mailed("44/45")
    expect run_command("preview mag").exit_code == 2
    expect run_command("preview elsewhere 43") == CommandResult {
      exit_code: 3,
      stderr: "mailing: \"elsewhere/issues.csv\": no such file or folder\n",
    }

    write_file("mag/mailings.csv", "")
    expect run_command("preview mag 43")
      == refusal(`mailings.csv, line 1: there's no column "mailing"`)
  })
}

test "sending records the mailing and writes both files" with scenarios {
  with_example(() => {
    history = text_of("mailings.csv")
    expect run_command("send mag 44/45").stdout.lines() == [
      "Issue 44/45 is recorded as sent: 5 copies (2 back issues) to 3 subscribers.",
      "Wrote out/mailing-list-2027-01-01.csv and out/entitlements.csv.",
    ]
    expect text_of("mailings.csv")
      == history
        + "44/45,ann,44/45,2\n44/45,cleo,42,1\n44/45,cleo,43,1\n44/45,cleo,44/45,2\n44/45,dev,44/45,1\n"
    expect rows_of(january_list) == [
      "ann|Ann Reyes|1 Elm St, Ashby|44/45|current|2",
      "cleo|Cléo Martin|3 Quay Ln, Deal|42|back issue|1",
      "cleo|Cléo Martin|3 Quay Ln, Deal|43|back issue|1",
      "cleo|Cléo Martin|3 Quay Ln, Deal|44/45|current|2",
      "dev|Dev Patel|40 High St, Ely|44/45|current|1",
    ]
    expect rows_of("entitlements.csv") == [
      "ann|Ann Reyes|10|5|5",
      "bo|Bo Lindqvist|6|2|4",
      "cleo|Cléo Martin|7|5|2",
      "dev|Dev Patel|4|4|0",
    ]
  })
}

test "a rerun gives the same list, and what's become due waits for the next mailing"
    with scenarios {
  with_example(() => {
    _ = run_command("send mag 44/45")
    (history, list) = (text_of("mailings.csv"), rows_of(january_list))
    add_line("subscribers.csv", "eve,=Eve,5 Fen Rd")
    add_line("subscriptions.csv", "S7,eve,2027-01-01,6,")

    expect run_command("send mag 44/45").stdout.starts_with("Issue 44/45 was already mailed: 5 ")
    expect (text_of("mailings.csv"), rows_of(january_list)) == (history, list)
    expect rows_of("entitlements.csv").last() == "eve|'=Eve|6|0|6"

    _ = run_command("send mag 46")
    expect rows_of("mailing-list-2027-03-01.csv").last_items(2)
      == ["eve|'=Eve|5 Fen Rd|44/45|back issue|2", "eve|'=Eve|5 Fen Rd|46|current|1"]
  })
}

test "a refused mailing writes nothing" with scenarios {
  with_example(() => {
    history = text_of("mailings.csv")
    expect run_command("send mag 46").exit_code == 1
    expect text_of("mailings.csv") == history
    expect read_file("mag/out/entitlements.csv") is none
  })
}

test "an issue that nobody is due isn't called recorded, has no list, and can be sent later"
    with scenarios {
  with_example(() => {
    (history, suspensions) = (text_of("mailings.csv"), text_of("suspensions.csv"))
    for id in ["ann", "cleo", "dev"] { add_line("suspensions.csv", "{id},2026-12-20,") }
    expect run_command("send mag 44/45") == CommandResult {
      stdout: """
        Issue 44/45 has nobody to go to, so nothing was recorded and there's no list.
        Wrote out/entitlements.csv.

        """,
    }

    expect (text_of("mailings.csv"), text_of("out/{january_list}")) == (history, "(missing)")
    expect rows_of("entitlements.csv").first() == "ann|Ann Reyes|10|3|7"

    write_file("mag/suspensions.csv", suspensions)
    expect run_command("send mag 44/45").stdout.starts_with("Issue 44/45 is recorded as sent: 5 ")
  })
}

test "an issue that's dated before the last mailing, but never had its own, isn't called mailed"
    with scenarios {
  command = each("send", "preview")
  with_example(() => {
    _ = run_command("send mag 44/45")
    history = text_of("mailings.csv")
    write_file("mag/issues.csv", text_of("issues.csv").replace("46,2027-03-01", "46,2026-03-01"))

    expect run_command("{command} mag 46") == passed_over("46")
    expect text_of("mailings.csv") == history
    expect read_file("mag/out/mailing-list-2026-03-01.csv") is none
  })
}

test "the earliest of the issues that would be skipped is named" with scenarios {
  with_ann_and_bo_to_may(() => { expect run_command("send mag mar") == not_yet_mailed("jan") })
}

test "an issue that went to nobody is refused once a later one has gone out" with scenarios {
  with_ann_and_bo_to_may(() => {
    add_line("suspensions.csv", "ann,2027-01-01,2027-01-01\nbo,2026-12-20,2027-01-15")
    expect run_command("send mag jan") == CommandResult {
      stdout: """
        Issue jan has nobody to go to, so nothing was recorded and there's no list.
        Wrote out/entitlements.csv.

        """,
    }

    add_line("mailings.csv", "feb,ann,feb,1\nfeb,bo,feb,1")
    expect run_command("preview mag jan") == passed_over("jan")
  })
}

test "if the list can't be written, the manager is told that the mailing is on record"
    with scenarios {
  with_example(() => {
    write_file("mag/out", "a file in the folder's way")
    result = run_command("send mag 44/45")
    expect result.exit_code == 3
    expect result.stderr.contains("the mailing is on record, so run this command again")
    expect text_of("mailings.csv").contains("44/45,ann,44/45,2")
  })
}

test "whatever fails, a mailing is recorded whole or not at all, and a rerun finishes it"
    with scenarios {
  with_example(() => check_all_or_nothing("send mag 44/45", reads: ["preview mag 44/45"]))
}

test "two commands at once act as if one ran after the other" with scenarios {
  other = each("send mag 44/45", "send mag 46", "send mag 43", "preview mag 44/45")
  with_example(() => check_concurrent("send mag 44/45", other))
}

// ## forecast

test "a forecast shows the print order and each subscriber's ending, and records nothing"
    with scenarios {
  with_ten_after_may(() => {
    history = text_of("mailings.csv")
    expect run_command("forecast mag") == CommandResult {
      stdout: """
        issue   date        current  back  ending
        jun     2027-06-01  4        2     2
        summer  2027-07-01  3        0     1
        sep     2027-09-01  2        0     1

        subscriber  name  remaining  copies  ends_with  notice
        ann         Ann   2          2       summer     early
        bo          Bo    0          0       may        final
        cy          Cy    0          0       mar        lapsed
        di          Di    0          0       feb        -
        ed          Ed    1          1       jun        -
        flo         Flo   3          3       jun        early
        gus         Gus   3          2       sep        -
        hal         Hal   1          0       -          -
        ivy         Ivy   7          3       -          -
        jo          Jo    0          0       -          -

        """,
    }

    expect text_of("mailings.csv") == history
  })
}

test "with no mailing, every issue is forecast, and a copy sent by hand counts on its own date"
    with scenarios {
  with_machine(() => {
    write_magazine(
      monthly(3),
      [ann, bo, cy],
      ["S1,ann,2027-01-01,2", "S2,bo,2027-01-01,1"],
      mailings: [",ann,3,1", ",bo,3,0", ",cy,1,0"],
    )
    (order, endings) = forecast_tables()
    expect order == ["1|2027-01-01|2|0|1", "2|2027-02-01|0|0|0", "3|2027-03-01|0|0|1"]
    expect endings == ["ann|Ann Reyes|1|1|3|-", "bo|Bo Lind|1|1|1|-", "cy|Cy Okafor|0|0|-|-"]
  })
}

test "an empty magazine's forecast has only its headings" with scenarios {
  with_machine(() => {
    write_magazine([], [], [])
    expect forecast_tables() == ([], [])
  })
}

test "a notice on record is repeated only for someone who has bought more" with scenarios {
  with_machine(() => {
    write_magazine(
      named_months(1, 7),
      neighbors(["Ann", "Bo", "Cy", "Di", "Ed"]),
      [
        "s1,ann,2027-01-01,4",
        "s2,bo,2027-01-01,4",
        "s3,cy,2027-01-01,4",
        "s4,di,2027-01-01,7",
        "s5,ed,2027-01-01,2",
        "s6,bo,2027-02-10,2",
        "s7,ed,2027-04-01,0",
      ],
      mailings: mailed_to("jan", "ann bo cy di ed")
        + mailed_to("feb", "ann bo cy di ed")
        + mailed_to("mar", "ann bo cy di"),
    )
    write_rows("notices.csv", notice_headings, [
      "feb,ann,early,apr,4", "feb,bo,early,apr,4", "feb,cy,early,may,5", "feb,ed,final,feb,2",
    ])
    expect run_command("forecast mag") == CommandResult {
      stdout: """
        issue  date        current  back  ending
        apr    2027-04-01  4        0     2
        may    2027-05-01  2        0     0
        jun    2027-06-01  2        0     1
        jul    2027-07-01  1        0     1

        subscriber  name  remaining  copies  ends_with  notice
        ann         Ann   1          1       apr        -
        bo          Bo    3          3       jun        early
        cy          Cy    1          1       apr        -
        di          Di    4          4       jul        -
        ed          Ed    0          0       feb        lapsed

        """,
    }
  })
}

// ## remind

const may_notices = "notices-2027-05-01.csv"

test "reminding records the notices and lists them, once for each mailing" with scenarios {
  with_ten_after_may(() => {
    history = text_of("mailings.csv")
    summary = "4 notices after issue may: 2 early, 1 final, 1 lapsed."
    after_may = """
      {notice_headings}
      may,ann,early,summer,7
      may,bo,final,may,5
      may,cy,lapsed,mar,3
      may,flo,early,jun,4

      """
    list = [
      "\u{feff}subscriber,name,address,notice,ends_with\r\n",
      "ann,Ann,1 Elm St,early,summer\r\n",
      "bo,Bo,2 Elm St,final,may\r\n",
      "cy,Cy,3 Elm St,lapsed,mar\r\n",
      "flo,Flo,6 Elm St,early,jun\r\n",
    ].join("")

    for outcome in ["Recorded {summary}", "Already recorded {summary} Post them only once."] {
      expect run_command("remind mag")
        == CommandResult { stdout: "{outcome}\nWrote out/{may_notices}.\n" }
      expect (text_of("notices.csv"), text_of("mailings.csv")) == (after_may, history)
      expect scenarios.read_file_bytes("mag/out/{may_notices}") == concat([list])
    }

    expect run_command("send mag jun") == CommandResult {
      stdout: """
        Issue jun is recorded as sent: 6 copies (2 back issues) to 4 subscribers.
        Wrote out/mailing-list-2027-06-01.csv and out/entitlements.csv.

        Check: gus has 3 remaining, but misses this issue because their renewal starts later.

        """,
    }

    expect run_command("remind mag") == CommandResult {
      stdout: """
        Recorded 3 notices after issue jun: 0 early, 2 final, 1 lapsed.
        Wrote out/notices-2027-06-01.csv.

        Check: add issues to the calendar, or early notices will be late.

        """,
    }

    expect text_of("notices.csv")
      == after_may + "jun,bo,lapsed,may,5\njun,ed,final,jun,5\njun,flo,final,jun,4\n"
  })
}

test "a second remind lists the same notices whatever was edited, with today's addresses"
    with scenarios {
  with_ten_after_may(() => {
    _ = run_command("remind mag")
    recorded = text_of("notices.csv")
    write_file("mag/issues.csv", text_of("issues.csv").replace("summer", "jul/aug"))
    write_file("mag/subscribers.csv", text_of("subscribers.csv").replace("Ann,1 Elm", "=Ann,9 Oak"))
    add_line("subscriptions.csv", "s11,bo,2027-05-02,12\ns12,jo,2027-05-01,1")

    expect run_command("remind mag").stdout.starts_with("Already recorded 4 notices ")
    expect text_of("notices.csv") == recorded
    expect rows_of(may_notices).first_items(2)
      == ["ann|'=Ann|9 Oak St|early|summer", "bo|Bo|2 Elm St|final|may"]

    (_, endings) = forecast_tables()
    expect (endings[1], endings[9]) == ("bo|Bo|12|3|-|final", "jo|Jo|1|1|jun|-")
  })
}

test "there's nobody to remind before the first mailing" with scenarios {
  by_hand = each(List<Text>(), [",ann,1,1"])
  with_machine(() => {
    write_magazine(monthly(4), [ann], ["s1,ann,2027-01-01,1"], mailings: by_hand)
    expect run_command("remind mag")
      == refusal("there's no mailing in mailings.csv yet: send an issue first")
    expect read_file("mag/notices.csv") is none
  })
}

test "if no notice is due, nothing is written, and a short calendar is still pointed out"
    with scenarios {
  (issues, ending) =
    each((4, ""), (3, "\nCheck: add issues to the calendar, or early notices will be late.\n"))
  with_machine(() => {
    write_magazine(monthly(issues), [ann], ["s1,ann,2027-01-01,9"], mailings: ["1,ann,1,1"])
    expect run_command("remind mag")
      == CommandResult { stdout: "No notices are due after issue 1.\n{ending}" }
    expect read_file("mag/notices.csv") is none
    expect read_file("mag/out/notices-2027-01-01.csv") is none
  })
}

test "new notices follow the file's own columns and line endings" with scenarios {
  typed = "Bought,note,Subscriber,notice,mailing,ends_with\r\n1,by phone,ann,early,1,2"
  with_machine(() => {
    write_magazine(monthly(5), [ann], ["s1,ann,2027-01-01,1"], mailings: ["2,ann,2,1"])
    write_file("mag/notices.csv", typed)
    expect run_command("remind mag").stdout.lines()[0]
      == "Recorded 1 notice after issue 2: 0 early, 1 final, 0 lapsed."
    expect text_of("notices.csv") == "{typed}\r\n1,,ann,final,2,2\r\n"
  })
}

test "a mistake in notices.csv stops forecast and remind, but not preview or send" with scenarios {
  command = each("forecast mag", "remind mag")
  with_example(() => {
    write_file("mag/notices.csv", "")
    expect run_command(command) == refusal(`notices.csv, line 1: there's no column "mailing"`)
    expect run_command("preview mag 44/45").exit_code == 0
    expect run_command("send mag 44/45").exit_code == 0
  })
}

test "if the notices can't be listed, the manager is told that they're on record" with scenarios {
  with_ten_after_may(() => {
    write_file("mag/out", "a file in the folder's way")
    result = run_command("remind mag")
    expect result.exit_code == 3
    expect result.stderr.contains("the notices are on record, so run this command again")
    expect text_of("notices.csv").contains("may,ann,early,summer,7")
  })
}

test "whatever fails, notices are recorded whole or not at all, and a rerun finishes them"
    with scenarios {
  has_file = each(false, true)
  with_example(() => {
    if has_file {
      write_rows("notices.csv", notice_headings, ["41,dev,early,44/45,3"])
    }

    expect run_command("forecast mag").stdout.contains("early")

    // A forecast is the same before and after, so the test goes by the files once a rerun has
    // finished. The test below looks at them before that.
    check_all_or_nothing("remind mag", reads: ["forecast mag"])
  })
}

test "whatever fails, no notice is listed unless it's on record" with scenarios {
  with_ten_after_may(() => {
    history = text_of("mailings.csv")
    simulate(() => _ = run_command("remind mag"))

    saved = read_file("mag/notices.csv")
    expect saved is none or saved?.lines().size == 5
    expect saved is not none or read_file("mag/out/{may_notices}") is none
    expect text_of("mailings.csv") == history
  })
}

test "a remind and another command at once act as if one ran after the other" with scenarios {
  (first, second) = each(
    ("remind mag", "remind mag"),
    ("remind mag", "send mag jun"),
    ("send mag jun", "remind mag"),
    ("remind mag", "forecast mag"),
    ("forecast mag", "remind mag"),
  )
  with_ten_after_may(() => check_concurrent(first, second))
}
