// The ordinary work of `preview` and `send`. These tests run the real main on a simulated machine,
// with a magazine's files in mag/. So do those in end_to_end/, which has a file for each subject.
import server/scenarios {
  CommandResult, check_all_or_nothing, check_concurrent, read_file, run_command, write_file,
}
import ./end_to_end/helpers {
  add_line, january_list, not_yet_mailed, passed_over, refusal, rows_of, text_of,
  with_ann_and_bo_to_may, with_example,
}

// The machine's disk starts empty.
pub fn with_machine(scene: fn()) { scenarios.run(main, autostart: false, scene) }

test "a preview shows the list and the entitlements, and records nothing" with scenarios {
  with_example(() => {
    history = text_of("mailings.csv")
    expect run_command("preview mag 44/45") == CommandResult {
      stdout: """
        Issue 44/45 would send 5 copies (2 back issues) to 3 subscribers. Nothing was changed.

        subscriber  name         address          issue  kind        charged
        ann         Ann Reyes    1 Elm St, Ashby  44/45  current     2
        cleo        Cléo Martin  3 Quay Ln, Deal  42     back issue  1
        cleo        Cléo Martin  3 Quay Ln, Deal  43     back issue  1
        cleo        Cléo Martin  3 Quay Ln, Deal  44/45  current     2
        dev         Dev Patel    40 High St, Ely  44/45  current     1

        subscriber  name          bought  used  remaining
        ann         Ann Reyes     10      5     5
        bo          Bo Lindqvist  6       2     4
        cleo        Cléo Martin   7       5     2
        dev         Dev Patel     4       4     0

        """,
    }

    expect text_of("mailings.csv") == history
  })
}

test "each mistake has a message and an exit code" with scenarios {
  with_example(() => {
    expect run_command("preview mag 99") == refusal("there's no issue 99 in issues.csv")
    expect run_command("preview mag 47") == not_yet_mailed("44/45")
    expect run_command("preview mag").exit_code == 2
    expect run_command("preview elsewhere 43") == CommandResult {
      exit_code: 3,
      stderr: "mailing: \"elsewhere/issues.csv\": no such file or folder\n",
    }

    write_file("mag/mailings.csv", "")
    expect run_command("preview mag 43")
      == refusal(`mailings.csv, line 1: there's no column "mailing"`)
  })
}

test "sending records the mailing and writes both files" with scenarios {
  with_example(() => {
    history = text_of("mailings.csv")
    expect run_command("send mag 44/45").stdout.lines() == [
      "Issue 44/45 is recorded as sent: 5 copies (2 back issues) to 3 subscribers.",
      "Wrote out/mailing-list-2027-01-01.csv and out/entitlements.csv.",
    ]
    expect text_of("mailings.csv")
      == history
        + "44/45,ann,44/45,2\n44/45,cleo,42,1\n44/45,cleo,43,1\n44/45,cleo,44/45,2\n44/45,dev,44/45,1\n"
    expect rows_of(january_list) == [
      "ann|Ann Reyes|1 Elm St, Ashby|44/45|current|2",
      "cleo|Cléo Martin|3 Quay Ln, Deal|42|back issue|1",
      "cleo|Cléo Martin|3 Quay Ln, Deal|43|back issue|1",
      "cleo|Cléo Martin|3 Quay Ln, Deal|44/45|current|2",
      "dev|Dev Patel|40 High St, Ely|44/45|current|1",
    ]
    expect rows_of("entitlements.csv") == [
      "ann|Ann Reyes|10|5|5",
      "bo|Bo Lindqvist|6|2|4",
      "cleo|Cléo Martin|7|5|2",
      "dev|Dev Patel|4|4|0",
    ]
  })
}

test "a rerun gives the same list, and what's become due waits for the next mailing"
    with scenarios {
  with_example(() => {
    _ = run_command("send mag 44/45")
    (history, list) = (text_of("mailings.csv"), rows_of(january_list))
    add_line("subscribers.csv", "eve,=Eve,5 Fen Rd")
    add_line("subscriptions.csv", "S7,eve,2027-01-01,6,")

    expect run_command("send mag 44/45").stdout.starts_with("Issue 44/45 was already mailed: 5 ")
    expect (text_of("mailings.csv"), rows_of(january_list)) == (history, list)
    expect rows_of("entitlements.csv").last() == "eve|'=Eve|6|0|6"

    _ = run_command("send mag 46")
    expect rows_of("mailing-list-2027-03-01.csv").last_items(2)
      == ["eve|'=Eve|5 Fen Rd|44/45|back issue|2", "eve|'=Eve|5 Fen Rd|46|current|1"]
  })
}

test "a refused mailing writes nothing" with scenarios {
  with_example(() => {
    history = text_of("mailings.csv")
    expect run_command("send mag 46").exit_code == 1
    expect text_of("mailings.csv") == history
    expect read_file("mag/out/entitlements.csv") is none
  })
}

test "an issue that nobody is due isn't called recorded, has no list, and can be sent later"
    with scenarios {
  with_example(() => {
    (history, suspensions) = (text_of("mailings.csv"), text_of("suspensions.csv"))
    for id in ["ann", "cleo", "dev"] { add_line("suspensions.csv", "{id},2026-12-20,") }
    expect run_command("send mag 44/45") == CommandResult {
      stdout: """
        Issue 44/45 has nobody to go to, so nothing was recorded and there's no list.
        Wrote out/entitlements.csv.

        """,
    }

    expect (text_of("mailings.csv"), text_of("out/{january_list}")) == (history, "(missing)")
    expect rows_of("entitlements.csv").first() == "ann|Ann Reyes|10|3|7"

    write_file("mag/suspensions.csv", suspensions)
    expect run_command("send mag 44/45").stdout.starts_with("Issue 44/45 is recorded as sent: 5 ")
  })
}

test "an issue that's dated before the last mailing, but never had its own, isn't called mailed"
    with scenarios {
  command = each("send", "preview")
  with_example(() => {
    _ = run_command("send mag 44/45")
    history = text_of("mailings.csv")
    write_file("mag/issues.csv", text_of("issues.csv").replace("46,2027-03-01", "46,2026-03-01"))

    expect run_command("{command} mag 46") == passed_over("46")
    expect text_of("mailings.csv") == history
    expect read_file("mag/out/mailing-list-2026-03-01.csv") is none
  })
}

test "the earliest of the issues that would be skipped is named" with scenarios {
  with_ann_and_bo_to_may(() => { expect run_command("send mag mar") == not_yet_mailed("jan") })
}

test "an issue that went to nobody is refused once a later one has gone out" with scenarios {
  with_ann_and_bo_to_may(() => {
    add_line("suspensions.csv", "ann,2027-01-01,2027-01-01\nbo,2026-12-20,2027-01-15")
    expect run_command("send mag jan") == CommandResult {
      stdout: """
        Issue jan has nobody to go to, so nothing was recorded and there's no list.
        Wrote out/entitlements.csv.

        """,
    }

    add_line("mailings.csv", "feb,ann,feb,1\nfeb,bo,feb,1")
    expect run_command("preview mag jan") == passed_over("jan")
  })
}

test "if the list can't be written, the manager is told that the mailing is on record"
    with scenarios {
  with_example(() => {
    write_file("mag/out", "a file in the folder's way")
    result = run_command("send mag 44/45")
    expect result.exit_code == 3
    expect result.stderr.contains("the mailing is on record, so run this command again")
    expect text_of("mailings.csv").contains("44/45,ann,44/45,2")
  })
}

test "whatever fails, a mailing is recorded whole or not at all, and a rerun finishes it"
    with scenarios {
  with_example(() => check_all_or_nothing("send mag 44/45", reads: ["preview mag 44/45"]))
}

test "two commands at once act as if one ran after the other" with scenarios {
  other = each("send mag 44/45", "send mag 46", "send mag 43", "preview mag 44/45")
  with_example(() => check_concurrent("send mag 44/45", other))
}
