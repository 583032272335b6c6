// What the lists in out/ show to be lost: a whole mailing, a copy or notices.csv.
import server/scenarios { CommandResult, check_concurrent, read_file, run_command, write_file }
import ../main { with_machine }
import ./helpers {
  add_line, ann, bo, delete_mailing, february_list, january_list, kept_list, list_headings,
  lost_copy, lost_mailing, lost_notices, monthly, named_months, notice_headings, refusal, rows_of,
  text_of, with_ann_and_bo, with_ann_and_bo_to_may, with_example, with_jan_corrected,
  write_magazine, write_rows,
}

// The example's issues that have yet to be sent, each with the name of its list.
const coming: List<(Text, Text)> = [
  ("44/45", january_list),
  ("46", "mailing-list-2027-03-01.csv"),
  ("47", "mailing-list-2027-04-01.csv"),
]

fn write_january_list(rows: Str) {
  write_file("mag/out/{january_list}", "{list_headings}{rows}")
}

// Issue 1 was posted to Ann and Bo, but only Ann's copy is in the history.
fn with_bo_unrecorded(scene: fn()) {
  with_machine(() => {
    write_magazine(monthly(2), [ann, bo], ["S1,ann,2027-01-01,6", "S2,bo,2027-01-01,6"], mailings: [
      "1,ann,1,1",
    ])
    write_january_list("{ann},1,current,1\r\n{bo},1,current,1\r\n")
    scene()
  })
}

// As `with_bo_unrecorded`, after issue 1 has been moved away from its list's date.
fn with_a_redated_list(scene: fn()) {
  with_bo_unrecorded(() => {
    write_file("mag/issues.csv", text_of("issues.csv").replace("2027-01-01", "2027-01-05"))
    scene()
  })
}

// ## A lost mailing

test "an old history that's saved over the new one doesn't get an issue mailed twice"
    with scenarios {
  with_example(() => {
    old_history = text_of("mailings.csv")
    _ = run_command("send mag 44/45")
    list = text_of("out/{january_list}")
    write_file("mag/mailings.csv", old_history)

    expect run_command("send mag 44/45") == lost_mailing("44/45", january_list)
    expect (text_of("mailings.csv"), text_of("out/{january_list}")) == (old_history, list)
  })
}

test "whichever mailings the history loses, no command goes on while their lists are there"
    with scenarios {
  lost_bits = each(1..8)
  lost = [0, 1, 2].filter(at => (lost_bits >> at) & 1 == 1).map(at => coming[at])
  command = "{each("send", "preview")} mag {each("43", "44/45", "46", "47")}"
  names = ["mailings.csv", "out/entitlements.csv"] + coming.map(((_, list)) => "out/{list}")
  with_example(() => {
    for (issue, _) in coming { expect run_command("send mag {issue}").exit_code == 0 }
    for (issue, _) in lost { delete_mailing(issue) }
    before = names.map(name => text_of(name))

    expect run_command(command) == lost_mailing(lost[0].0, lost[0].1)
    expect names.map(name => text_of(name)) == before
  })
}

test "a mailing that was sent by mistake can be undone, and an empty list is no obstacle"
    with scenarios {
  is_list_deleted = each(true, false)
  with_example(() => {
    first_run = run_command("send mag 44/45")
    delete_mailing("44/45")
    if is_list_deleted {
      scenarios.remove_file("mag/out/{january_list}")
    } else {
      write_january_list("")
    }

    expect run_command("send mag 44/45") == first_run
  })
}

test "forecast and remind refuse mistakes and lost mailings as a preview does" with scenarios {
  command = each("forecast mag", "remind mag")
  is_mailing_lost = each(true, false)
  with_example(() => {
    _ = run_command("send mag 44/45")
    if is_mailing_lost {
      delete_mailing("44/45")
    } else {
      add_line("suspensions.csv", "eve,2027-01-01,")
    }

    refused = run_command("preview mag 46")
    expect refused.exit_code == 1
    expect run_command(command) == refused
    expect read_file("mag/notices.csv") is none
  })
}

test "an issue that has taken over an old list's date isn't called lost" with scenarios {
  with_jan_corrected(() => {
    jans = text_of("out/{february_list}")
    expect run_command("send mag feb") == CommandResult {
      stdout: """
        Issue feb is recorded as sent: 1 copy (0 back issues) to 1 subscriber.
        Wrote out/mailing-list-2027-02-01.csv and out/entitlements.csv.
        Kept the earlier list as out/kept-list-2027-02-01-1.csv.

        """,
    }

    expect rows_of(february_list) == ["bo|Bo Lind|22 Mill Rd|feb|current|1"]
    expect text_of("out/{kept_list}") == jans
  })
}

test "one copy with a mailing shows that a list's isn't lost, and its rows are still checked"
    with scenarios {
  (rows, expected) = each(
    ("jan,bo,jan,1", lost_copy(february_list, "ann", "jan")),
    ("mar,ann,jan,1", lost_copy(february_list, "bo", "jan")),
    (",ann,jan,1\n,bo,jan,1", lost_mailing("feb", february_list)),
    ("", lost_mailing("feb", february_list)),
  )
  with_jan_corrected(() => {
    write_rows("mailings.csv", "mailing,subscriber,issue,charged", [rows])
    expect run_command("send mag feb") == expected
  })
}

test "a list's mailing is lost if its copies are on record only as sent by hand" with scenarios {
  with_ann_and_bo_to_may(() => {
    add_line("mailings.csv", ",ann,jan,1\n,bo,jan,1")
    write_january_list("{ann},jan,current,1\r\n{bo},jan,current,1\r\n")
    expect run_command("forecast mag") == lost_mailing("jan", january_list)
  })
}

test "a list with nothing below its headings isn't a lost mailing, but a row of commas is enough"
    with scenarios {
  nothing = each("", "\r\n\r\n")
  with_ann_and_bo_to_may(() => {
    write_january_list(",,,,,\r\n")
    expect run_command("send mag jan") == lost_mailing("jan", january_list)

    write_january_list(nothing)
    expect run_command("send mag jan") == CommandResult {
      stdout: """
        Issue jan is recorded as sent: 2 copies (0 back issues) to 2 subscribers.
        Wrote out/mailing-list-2027-01-01.csv and out/entitlements.csv.

        """,
    }
  })
}

// ## A lost copy

test "a copy whose row has been deleted from the history isn't sent again" with scenarios {
  with_bo_unrecorded(() => {
    expect run_command("send mag 2") == lost_copy(january_list, "bo", "1")
    expect text_of("mailings.csv") == "mailing,subscriber,issue,charged\n1,ann,1,1\n"
  })
}

test "whichever copy the history loses, no command goes on while it's on a list" with scenarios {
  lost = each(0..11)
  command = "{each("send", "preview")} mag {each("43", "44/45", "47")}"
  names = ["mailings.csv", "out/entitlements.csv"] + coming.map(((_, list)) => "out/{list}")
  with_example(() => {
    unlisted = text_of("mailings.csv").lines().size
    for (issue, _) in coming { expect run_command("send mag {issue}").exit_code == 0 }
    var rows = text_of("mailings.csv").lines().map(line => copy line)
    expect rows.size == unlisted + 11

    row = rows.remove(unlisted + lost)
    write_file("mag/mailings.csv", "{rows.join("\n")}\n")
    before = names.map(name => text_of(name))

    [mailing, id, issue, _] = row.split(',').list() else panic("a row has four cells")
    (_, list) = coming.first_where(((name, _)) => name == mailing) else panic("it was just sent")
    expect run_command(command) == lost_copy(list, id, issue)
    expect names.map(name => text_of(name)) == before
  })
}

test "a lost copy can be put back with any mailing or none" with scenarios {
  row = each("1,bo,1,1", ",bo,1,0", "2,bo,1,1")
  with_bo_unrecorded(() => {
    add_line("mailings.csv", row)
    expect run_command("send mag 2").exit_code == 0
  })
}

test "a list's row is passed over once its subscriber has been erased" with scenarios {
  with_bo_unrecorded(() => {
    write_magazine(monthly(2), [ann], ["S1,ann,2027-01-01,6"], mailings: ["1,ann,1,1"])
    expect run_command("send mag 2") == CommandResult {
      stdout: """
        Issue 2 is recorded as sent: 1 copy (0 back issues) to 1 subscriber.
        Wrote out/mailing-list-2027-02-01.csv and out/entitlements.csv.

        """,
    }
  })
}

test "an erased subscriber's row doesn't get a list kept, and an address isn't a hidden row"
    with scenarios {
  moved = "bo,Bo Lind,\"Flat 2, Mill House, 22 Mill Rd,\nCorby, Northants, NN17, UK\""
  with_machine(() => {
    write_magazine(named_months(1, 5), [moved], ["s2,bo,2027-01-01,4"], mailings: ["jan,bo,jan,1"])
    write_january_list("{ann},jan,current,1\r\n{moved},jan,current,1\r\n")
    expect run_command("send mag jan") == CommandResult {
      stdout: """
        Issue jan was already mailed: 1 copy (0 back issues) to 1 subscriber.
        Nothing more was deducted. Post this list only once.
        Wrote out/mailing-list-2027-01-01.csv and out/entitlements.csv.

        """,
    }
  })
}

test "a list's row is passed over if its issue has gone, and found however it's spelled"
    with scenarios {
  with_bo_unrecorded(() => {
    write_file("mag/out/{january_list}", "Issue,Subscriber\n0,bo\n1, ANN \n,\n")
    expect run_command("preview mag 2").exit_code == 0
    add_line("out/{january_list}", " 1 ,BO")
    expect run_command("preview mag 2") == lost_copy(january_list, "BO", "1")
  })
}

test "a list's rows are checked even if no issue now has its date" with scenarios {
  command = each("send mag 2", "preview mag 2", "forecast mag", "remind mag")
  with_a_redated_list(() => {
    expect run_command(command) == lost_copy(january_list, "bo", "1")
    expect text_of("mailings.csv") == "mailing,subscriber,issue,charged\n1,ann,1,1\n"

    add_line("mailings.csv", "1,bo,1,1")
    expect run_command(command).exit_code == 0
  })
}

// ## Lists that can't be read, and files that aren't lists

test "a list that can't be read is refused, and deleting it and rerunning remakes it"
    with scenarios {
  command = each("send", "preview")
  (bytes, problem) = each(
    (concat([""]), `, line 1: there's no column "subscriber"`),
    (concat(["subscriber,name\nann,Ann\n"]), `, line 1: there's no column "issue"`),
    (concat(["subscriber,issue\n\"ann,44/45\n"]), ", line 2: a quote isn't closed"),
    (concat(["subscriber,issue\nann,\n"]), ", line 2: the subscriber or the issue is blank"),
    (concat(["subscriber,issue\n", [0xe9], ",44/45\n"]), ": save this file as CSV in UTF-8"),
  )
  with_example(() => {
    _ = run_command("send mag 44/45")
    (history, list) = (text_of("mailings.csv"), text_of("out/{january_list}"))
    write_file("mag/out/{january_list}", bytes)
    expect run_command("{command} mag 46") == refusal(
      "out/{january_list}{problem} "
        + "(this list can't be read: deleting it and rerunning issue 44/45 remakes it)"
    )

    scenarios.remove_file("mag/out/{january_list}")
    expect run_command("send mag 44/45").exit_code == 0
    expect (text_of("mailings.csv"), text_of("out/{january_list}")) == (history, list)
  })
}

test "a list that can't be read is refused even if no issue now has its date" with scenarios {
  with_a_redated_list(() => {
    write_file("mag/out/{january_list}", "subscriber,name\nann,Ann\n")
    expect run_command("send mag 2") == refusal(
      "out/{january_list}, line 1: there's no column \"issue\" "
        + "(this list can't be read: deleting it and rerunning its issue remakes it)"
    )
  })
}

test "a list that can't be read, on an unsent issue's date, is neither called lost nor let go"
    with scenarios {
  with_jan_corrected(() => {
    add_line("out/{february_list}", "bo,Bo,Ely,,current,1")
    expect run_command("send mag feb") == refusal(
      "out/{february_list}, line 4: the subscriber or the issue is blank (this list can't be read: "
        + "mend it, to show whether it lists copies of a mailing that isn't in mailings.csv (issue feb))"
    )
  })
}

test "an unreadable list on an unsent issue's date may be deleted only if it's a single line"
    with scenarios {
  (rest, advice) = each(
    ("\r\n", "deleting it and rerunning issue jan remakes it"),
    (
      "\r\nann,jan\r\n",
      "mend it, to show whether it lists copies of a mailing that isn't in mailings.csv (issue jan)",
    ),
  )
  with_ann_and_bo(() => {
    write_file("mag/out/{january_list}", concat(["subscriber,issue", [0xe9], rest]))
    expect run_command("send mag jan") == refusal(
      "out/{january_list}: save this file as CSV in UTF-8 (this list can't be read: {advice})"
    )
  })
}

test "other files in out/ aren't taken for mailing lists" with scenarios {
  name = each("mailing-list-old.csv", "mailing-list-2026-01-01.csv.bak", "notices-2026-01-01.csv")
  with_example(() => {
    write_file("mag/out/{name}", "not a list")
    expect run_command("send mag 44/45").exit_code == 0
  })
}

// ## Lists that are written during a run

test "a preview that a send overtakes doesn't take the new list for a lost mailing" with scenarios {
  with_example(() => check_concurrent("preview mag 44/45", "send mag 44/45"))
}

test "a forecast that a send overtakes doesn't take the new list for a lost mailing"
    with scenarios {
  with_example(() => check_concurrent("forecast mag", "send mag 44/45"))
}

test "a preview or a forecast doesn't take a list that's just been replaced for a lost mailing"
    with scenarios {
  command = each("preview mag feb", "forecast mag")
  with_jan_corrected(() => check_concurrent(command, "send mag feb"))
}

// ## A lost notices.csv

test "a lost notices.csv doesn't repeat the notices, unless it's started afresh" with scenarios {
  command = each("remind mag", "forecast mag")
  with_ann_and_bo_to_may(() => {
    for first in ["send mag jan", "remind mag"] { expect run_command(first).exit_code == 0 }
    scenarios.remove_file("mag/notices.csv")
    for next in ["preview mag feb", "send mag feb"] { expect run_command(next).exit_code == 0 }

    expect run_command(command) == lost_notices("notices-2027-01-01.csv")
    expect read_file("mag/notices.csv") is none
    expect read_file("mag/out/notices-2027-02-01.csv") is none

    write_rows("notices.csv", notice_headings, [])
    expect run_command("remind mag").stdout.lines()[0]
      == "Recorded 2 notices after issue feb: 1 early, 0 final, 1 lapsed."
  })
}

test "a list of notices isn't read back, so those that notices.csv lacks come again"
    with scenarios {
  with_ann_and_bo_to_may(() => {
    add_line("mailings.csv", "jan,ann,jan,1\njan,bo,jan,1\nfeb,bo,feb,1")
    write_rows("notices.csv", notice_headings, [])
    write_file(
      "mag/out/notices-2027-01-01.csv",
      "\u{feff}subscriber,name,address,notice,ends_with\r\n{ann},final,jan\r\n{bo},early,apr\r\n",
    )
    expect run_command("remind mag") == CommandResult {
      stdout: """
        Recorded 2 notices after issue feb: 1 early, 0 final, 1 lapsed.
        Wrote out/notices-2027-02-01.csv.

        """,
    }
  })
}

test "any list of notices shows that notices.csv is lost, and no other file does" with scenarios {
  with_ann_and_bo(() => {
    for name in ["notices-old.csv", "notices-2026-01-01.csv.bak", "notices-2026-02-30.csv"] {
      write_file("mag/out/{name}", "not a list")
    }

    expect run_command("forecast mag").exit_code == 0

    // No issue has either date, and there's no mailing.
    for date in ["2030-01-01", "2026-12-31"] { write_file("mag/out/notices-{date}.csv", "") }
    expect run_command(each("remind mag", "forecast mag")) == lost_notices("notices-2026-12-31.csv")
  })
}
