// Keeping a list that another issue's would replace.
import server/scenarios {
  CommandResult, check_all_or_nothing, check_concurrent, run_command, write_file,
}
import ./helpers {
  add_line, delete_mailing, february_list, january_list, kept_list, lost_copy, refusal, text_of,
  with_ann_and_bo, with_jan_corrected, write_rows,
}

// Jan and feb have been sent, and then every date has been moved a month later.
fn with_dates_moved_on(scene: fn()) {
  with_ann_and_bo(() => {
    for issue in ["jan", "feb"] { expect run_command("send mag {issue}").exit_code == 0 }
    write_rows("issues.csv", "issue,date,counts_as", [
      "jan,2027-02-01,1", "feb,2027-03-01,1", "mar,2027-04-01,1",
    ])
    scene()
  })
}

test "a list that another issue's replaces is kept, so its copies aren't sent again"
    with scenarios {
  command = each("send mag mar", "send mag feb", "preview mag mar", "forecast mag", "remind mag")
  with_dates_moved_on(() => {
    write_file("mag/out/kept-list-2027-02-01-1.csv", text_of("out/{january_list}"))
    febs = text_of("out/{february_list}")
    expect run_command("send mag jan") == CommandResult {
      stdout: """
        Issue jan was already mailed: 2 copies (0 back issues) to 2 subscribers.
        Nothing more was deducted. Post this list only once.
        Wrote out/mailing-list-2027-02-01.csv and out/entitlements.csv.
        Kept the earlier list as out/kept-list-2027-02-01-2.csv.

        """,
    }

    expect text_of("out/kept-list-2027-02-01-2.csv") == febs
    delete_mailing("feb")
    expect run_command(command) == lost_copy("kept-list-2027-02-01-2.csv", "bo", "feb")
  })
}

test "a list is kept for a copy that the new one lacks, unless its row is passed over"
    with scenarios {
  (row, is_kept) = each(
    ("bo,feb", false),
    (" BO ,Feb", false),
    ("erased,feb", false),
    ("bo,renamed", false),
    ("ann,feb", true),
    ("bo,jan", true),
  )
  with_ann_and_bo(() => {
    add_line("mailings.csv", "jan,ann,jan,1\njan,bo,jan,1\n,ann,feb,0\nfeb,bo,feb,1")
    list = "subscriber,issue\nbo,feb\n{row}\n"
    write_file("mag/out/{february_list}", list)

    expect run_command("send mag feb").stdout.contains("Kept") == is_kept
    expect text_of("out/{kept_list}") == if is_kept { list } else { "(missing)" }
  })
}

test "a kept list takes its date's lowest free number, and is announced before any Check"
    with scenarios {
  with_dates_moved_on(() => {
    febs = text_of("out/{february_list}")
    for taken in ["2027-02-01-1", "2027-02-01-3", "2027-01-01-2"] {
      write_file("mag/out/kept-list-{taken}.csv", febs)
    }

    add_line("subscribers.csv", "bo2,Bo Lind,22 Mill Rd")
    expect run_command("send mag jan").stdout.lines()[3..] == [
      "Kept the earlier list as out/kept-list-2027-02-01-2.csv.",
      "",
      "Check: bo2 has the same name and address as bo.",
    ]
    expect not run_command("send mag jan").stdout.contains("Kept")
  })
}

test "a kept list is checked only by its rows, which have to be readable" with scenarios {
  with_ann_and_bo(() => {
    for name in [
      "kept-list-old.csv",
      "kept-list-old-1.csv",
      "kept-list-2027-02-01.csv",
      "{kept_list}.bak",
    ] {
      write_file("mag/out/{name}", "not a list")
    }

    write_file("mag/out/{kept_list}", "subscriber,issue\nerased,feb\n")
    expect run_command("preview mag jan").exit_code == 0

    add_line("out/{kept_list}", "bo,feb")
    expect run_command("preview mag jan") == lost_copy(kept_list, "bo", "feb")

    add_line("out/{kept_list}", "bo,")
    expect run_command("preview mag jan") == refusal(
      "out/{kept_list}, line 4: the subscriber or the issue is blank (this list can't be read: "
        + "mend it, or delete it if all of its copies are in mailings.csv)"
    )
  })
}

test "whatever fails while a list is kept, a rerun leaves the files of an unbroken run"
    with scenarios {
  with_dates_moved_on(() => check_all_or_nothing("send mag jan", reads: ["preview mag jan"]))
}

test "whatever fails, a first run that keeps a list is finished by a rerun" with scenarios {
  with_jan_corrected(() => check_all_or_nothing("send mag feb", reads: ["preview mag feb"]))
}

test "a command that runs while a list is kept acts as if it ran before or after" with scenarios {
  command = each("preview mag mar", "forecast mag", "send mag jan")
  with_dates_moved_on(() => check_concurrent(command, "send mag jan"))
}
