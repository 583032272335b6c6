// The rules that have to hold however issues' dates are changed.
import csv
import random
import server/scenarios { read_file, run_command, write_file }
import ./helpers { text_of, with_ann_and_bo, write_rows }

// Issues that are sent, and moved among the first five months of 2027, in any order.
type Title = jan | feb | mar | apr
type Slot = Int where 1 <= it <= 5
type Turn = send(Title) | redate(Title, Slot)
type Turns = List<Turn> where it.size <= 24

// Generated lists are often short. This one sends every issue three times, among ten moves or so.
fn busy_turns(seed: u64) -> List<Turn> {
  var rng = random.new(seed), turns = List<Turn>()
  for _ in 0..3 {
    for title in Title.all {
      turns.push(:send(title))
      if rng.below(6) > 0 {
        turns.push(:redate(Title.all[rng.below(4)], 1 + rng.below(5)))
      }
    }
  }

  turns
}

// Calls `send_issue` with the title and the date of each issue to send. An issue that's moved onto
// another's date swaps with it. Every issue is marked for grace.
fn take_turns(turns: [Turn], send_issue: fn(Str, Str)) {
  with_ann_and_bo(() => {
    var slots: List<Int> = [1, 2, 3, 4]
    for turn in turns {
      match turn {
        :redate(title, slot) => {
          if slots.find(slot) is some(other) { slots[other] = slots[Int(title)] }
          slots[Int(title)] = slot
        }
        :send(title) => {
          rows = Title.all.map(each => "{each.name},2027-0{slots[Int(each)]}-01,1,yes")
          write_rows("issues.csv", "issue,date,counts_as,grace", rows)
          send_issue(title.name, "2027-0{slots[Int(title)]}-01")
        }
      }
    }
  })
}

// The subscriber and the issue of each row of a list.
fn copies_on(list: Str) -> List<(Text, Text)> {
  csv.rows(list, ',')[1..].map(row => (row[0], row[3]))
}

// Returns how many lists were kept.
fn expect_no_copy_to_leave_the_lists(turns: [Turn]) -> Int {
  var saved = Map<Text, Text>()
  take_turns(turns, (issue, date) => {
    printed = run_command("send mag {issue}").stdout.lines().map(line => copy line)
    name = "out/mailing-list-{date}.csv"
    number = 1 + saved.count((other, _) => other.contains("kept-list-{date}"))
    kept = "out/kept-list-{date}-{number}.csv"

    if printed.find("Wrote {name} and out/entitlements.csv.") is some(at) {
      list = text_of(name)
      if saved.get(name) is some(earlier)
          and copies_on(earlier).any(each => not copies_on(list).has(each)) {
        expect printed.get(at + 1) == "Kept the earlier list as {kept}."
        saved[kept] = copy earlier
      }

      saved[name] = list
    }

    expect printed.any(line => line.starts_with("Kept")) == saved.has(kept)
    expect read_file("mag/{kept}") == saved.get(kept)
    for other, text in saved { expect text_of(other) == text }

    // The harm: whichever row the history lost, nothing would be sent.
    history = text_of("mailings.csv")
    for row in history.lines()[1..] {
      write_file("mag/mailings.csv", history.replace("{row}\n", ""))
      expect run_command("forecast mag").exit_code == 1
    }

    write_file("mag/mailings.csv", history)
  })

  saved.count((name, _) => name.contains("kept-list"))
}

test "in forty runs of changing dates, every copy stays on a list" with scenarios {
  var kept = 0
  for seed in 0..40 {
    kept += expect_no_copy_to_leave_the_lists(busy_turns(u64(seed)))
  }

  // This shows nothing unless lists often take each other's place.
  expect kept >= 20
}

test "however dates are changed, every copy stays on a list" (turns: Turns) with scenarios {
  _ = expect_no_copy_to_leave_the_lists(turns)
}

// No row is ever deleted, so no command may complain of a list. New dates can still put issues out
// of turn, or a back issue after its mailing.
fn expect_nothing_to_be_called_lost(turns: [Turn]) {
  rightful = ["hasn't been mailed yet", "a later issue has gone out", "is later than the mailing"]
  take_turns(turns, (issue, _) => {
    for command in ["preview mag {issue}", "forecast mag", "send mag {issue}"] {
      result = run_command(command)
      if not rightful.any(reason => result.stderr.contains(reason)) {
        expect (result.exit_code, result.stderr) == (0, "")
      }
    }
  })
}

test "in forty runs of changing dates, nothing on record is called lost" with scenarios {
  expect_nothing_to_be_called_lost(busy_turns(u64(each(0..40))))
}

test "however dates are changed, nothing on record is called lost" (turns: Turns) with scenarios {
  expect_nothing_to_be_called_lost(turns)
}

test "in forty runs of changing dates, Ann's one purchase brings at most one grace copy"
    with scenarios {
  var runs_with_grace = 0
  for seed in 0..40 {
    var free_copies = 0
    take_turns(busy_turns(u64(seed)), (issue, _) => {
      _ = run_command("send mag {issue}")
      free_copies =
        csv.rows(text_of("mailings.csv"), ',').count(row => row[1] == "ann" and row[3] == "0")
    })

    expect free_copies <= 1
    runs_with_grace += free_copies
  }

  expect runs_with_grace >= 10
}
