// The `remind` command, and notices.csv.
import server/scenarios {
  CommandResult, check_all_or_nothing, check_concurrent, read_file, run_command, write_file,
}
import ../main { with_machine }
import ./helpers {
  add_line, ann, forecast_tables, monthly, notice_headings, refusal, rows_of, text_of, with_example,
  with_ten_after_may, write_magazine, write_rows,
}

const may_notices = "notices-2027-05-01.csv"

test "reminding records the notices and lists them, once for each mailing" with scenarios {
  with_ten_after_may(() => {
    history = text_of("mailings.csv")
    summary = "4 notices after issue may: 2 early, 1 final, 1 lapsed."
    after_may = """
      {notice_headings}
      may,ann,early,summer,7
      may,bo,final,may,5
      may,cy,lapsed,mar,3
      may,flo,early,jun,4

      """
    list = [
      "\u{feff}subscriber,name,address,notice,ends_with\r\n",
      "ann,Ann,1 Elm St,early,summer\r\n",
      "bo,Bo,2 Elm St,final,may\r\n",
      "cy,Cy,3 Elm St,lapsed,mar\r\n",
      "flo,Flo,6 Elm St,early,jun\r\n",
    ].join("")

    for outcome in ["Recorded {summary}", "Already recorded {summary} Post them only once."] {
      expect run_command("remind mag")
        == CommandResult { stdout: "{outcome}\nWrote out/{may_notices}.\n" }
      expect (text_of("notices.csv"), text_of("mailings.csv")) == (after_may, history)
      expect scenarios.read_file_bytes("mag/out/{may_notices}") == concat([list])
    }

    expect run_command("send mag jun") == CommandResult {
      stdout: """
        Issue jun is recorded as sent: 6 copies (2 back issues) to 4 subscribers.
        Wrote out/mailing-list-2027-06-01.csv and out/entitlements.csv.

        Check: gus has 3 remaining, but misses this issue because their renewal starts later.

        """,
    }

    expect run_command("remind mag") == CommandResult {
      stdout: """
        Recorded 3 notices after issue jun: 0 early, 2 final, 1 lapsed.
        Wrote out/notices-2027-06-01.csv.

        Check: add issues to the calendar, or early notices will be late.

        """,
    }

    expect text_of("notices.csv")
      == after_may + "jun,bo,lapsed,may,5\njun,ed,final,jun,5\njun,flo,final,jun,4\n"
  })
}

test "a second remind lists the same notices whatever was edited, with today's addresses"
    with scenarios {
  with_ten_after_may(() => {
    _ = run_command("remind mag")
    recorded = text_of("notices.csv")
    write_file("mag/issues.csv", text_of("issues.csv").replace("summer", "jul/aug"))
    write_file("mag/subscribers.csv", text_of("subscribers.csv").replace("Ann,1 Elm", "=Ann,9 Oak"))
    add_line("subscriptions.csv", "s11,bo,2027-05-02,12\ns12,jo,2027-05-01,1")

    expect run_command("remind mag").stdout.starts_with("Already recorded 4 notices ")
    expect text_of("notices.csv") == recorded
    expect rows_of(may_notices).first_items(2)
      == ["ann|'=Ann|9 Oak St|early|summer", "bo|Bo|2 Elm St|final|may"]

    (_, endings) = forecast_tables()
    expect (endings[1], endings[9]) == ("bo|Bo|12|3|-|final", "jo|Jo|1|1|jun|-")
  })
}

test "there's nobody to remind before the first mailing" with scenarios {
  by_hand = each(List<Text>(), [",ann,1,1"])
  with_machine(() => {
    write_magazine(monthly(4), [ann], ["s1,ann,2027-01-01,1"], mailings: by_hand)
    expect run_command("remind mag")
      == refusal("there's no mailing in mailings.csv yet: send an issue first")
    expect read_file("mag/notices.csv") is none
  })
}

test "if no notice is due, nothing is written, and a short calendar is still pointed out"
    with scenarios {
  (issues, ending) =
    each((4, ""), (3, "\nCheck: add issues to the calendar, or early notices will be late.\n"))
  with_machine(() => {
    write_magazine(monthly(issues), [ann], ["s1,ann,2027-01-01,9"], mailings: ["1,ann,1,1"])
    expect run_command("remind mag")
      == CommandResult { stdout: "No notices are due after issue 1.\n{ending}" }
    expect read_file("mag/notices.csv") is none
    expect read_file("mag/out/notices-2027-01-01.csv") is none
  })
}

test "new notices follow the file's own columns and line endings" with scenarios {
  typed = "Bought,note,Subscriber,notice,mailing,ends_with\r\n1,by phone,ann,early,1,2"
  with_machine(() => {
    write_magazine(monthly(5), [ann], ["s1,ann,2027-01-01,1"], mailings: ["2,ann,2,1"])
    write_file("mag/notices.csv", typed)
    expect run_command("remind mag").stdout.lines()[0]
      == "Recorded 1 notice after issue 2: 0 early, 1 final, 0 lapsed."
    expect text_of("notices.csv") == "{typed}\r\n1,,ann,final,2,2\r\n"
  })
}

test "a mistake in notices.csv stops forecast and remind, but not preview or send" with scenarios {
  command = each("forecast mag", "remind mag")
  with_example(() => {
    write_file("mag/notices.csv", "")
    expect run_command(command) == refusal(`notices.csv, line 1: there's no column "mailing"`)
    expect run_command("preview mag 44/45").exit_code == 0
    expect run_command("send mag 44/45").exit_code == 0
  })
}

test "if the notices can't be listed, the manager is told that they're on record" with scenarios {
  with_ten_after_may(() => {
    write_file("mag/out", "a file in the folder's way")
    result = run_command("remind mag")
    expect result.exit_code == 3
    expect result.stderr.contains("the notices are on record, so run this command again")
    expect text_of("notices.csv").contains("may,ann,early,summer,7")
  })
}

test "whatever fails, notices are recorded whole or not at all, and a rerun finishes them"
    with scenarios {
  has_file = each(false, true)
  with_example(() => {
    if has_file {
      write_rows("notices.csv", notice_headings, ["41,dev,early,44/45,3"])
    }

    expect run_command("forecast mag").stdout.contains("early")

    // A forecast is the same before and after, so the test goes by the files once a rerun has
    // finished. The test below looks at them before that.
    check_all_or_nothing("remind mag", reads: ["forecast mag"])
  })
}

test "whatever fails, no notice is listed unless it's on record" with scenarios {
  with_ten_after_may(() => {
    history = text_of("mailings.csv")
    simulate(() => _ = run_command("remind mag"))

    saved = read_file("mag/notices.csv")
    expect saved is none or saved?.lines().size == 5
    expect saved is not none or read_file("mag/out/{may_notices}") is none
    expect text_of("mailings.csv") == history
  })
}

test "a remind and another command at once act as if one ran after the other" with scenarios {
  (first, second) = each(
    ("remind mag", "remind mag"),
    ("remind mag", "send mag jun"),
    ("send mag jun", "remind mag"),
    ("remind mag", "forecast mag"),
    ("forecast mag", "remind mag"),
  )
  with_ten_after_may(() => check_concurrent(first, second))
}
