import cli
import io
import system
import time { Date }
import ./account { Issue }
import ./books { Books, PassedOver, SkippedIssue }
import ./folder
import ./forecast { Forecast }
import ./lists
import ./notices { Register }
import ./records { NoticeFile, Records }
import ./reports
import ./rules
import ./sheet { Mistake }
import ./warnings

// Builds a magazine issue's mailing list, and works out what each subscriber is still owed.
// FOLDER has issues.csv, subscribers.csv, subscriptions.csv, suspensions.csv and mailings.csv.
type Command =
  | preview(folder: cli.File, issue: Text)  // show what would be sent, and change nothing
  | send(folder: cli.File, issue: Text)  // record the mailing, and write its list in FOLDER/out
  | forecast(folder: cli.File)  // show the mailings to come, and when each subscriber ends
  | remind(folder: cli.File)  // record the renewal notices that are due, and write their list

Command is cli.Cli

// A list is written only after what it lists is on record, so a crash can't leave one that isn't.
claim before save_mailing_reports(_, _, _) { folder.add_to_history returned _ }
claim before save_notice_list(_, _, _, _) { folder.add_to_notices returned _ }

claim never uses files except [
  files.read,
  folder.lock,
  folder.add_to_history,
  folder.add_to_notices,
  folder.save_report,
  folder.rename_report,
]

claim never uses folder.save_report except [save_mailing_reports, save_notice_list]
claim never uses folder.rename_report except [send]
claim never uses folder.add_to_history except [send]
claim never uses save_mailing_reports except [send]
claim never uses folder.add_to_notices except [remind]
claim never uses save_notice_list except [remind]
claim never uses folder.read_notices except [show_forecast, remind]

fn main() -> u8 {
  command = cli.read<Command>("mailing") catch e { return cli.report(e) }
  run(command) catch e {
    return match e {
      Mistake(mistake) => io.report(1, "mailing: {system.unquoted_line(mistake.message)}")
      io.Error(cause) => io.report(3, "mailing: {cause}")
    }
  }

  0
}

fn run(command: Command) {
  io.write_stdout(match command {
    :preview(place, issue) =>
      without_lock(place.path(), names => preview(place.path(), names, issue))
    :send(place, issue) => send(place.path(), issue)
    :forecast(place) => without_lock(place.path(), names => show_forecast(place.path(), names))
    :remind(place) => remind(place.path())
  })
}

// Runs a command that only reads, and passes it the names in out/. Those are read first, since
// other runs write a record and then its list. A send may also move a list aside meanwhile, which
// adds a name, so a failure stands only if the names are still the same.
fn without_lock<E>(place: Path, command: fn([Text]) -> Text fails E) -> Text {
  loop {
    report_names = folder.report_names(place)
    return command(report_names) catch e {
      if folder.report_names(place) == report_names { fail e }
      continue
    }
  }
}

fn preview(place: Path, report_names: [Text], issue: Str) -> Text {
  claim never uses files except [files.read]

  var books = folder.read_records(place).read_books()
  lists.refuse_lost_copies(place, report_names, books)
  current = requested_issue(books, issue)
  mailing = current.date
  is_rerun = books.is_on_record(mailing)
  status = if is_rerun { "was already mailed:" } else { "would send" }
  mail(edit books, mailing)

  [
    "Issue {issue} {status} {reports.mailing_summary(books, mailing)}. Nothing was changed.\n",
    reports.mailing_list(books, mailing).for_screen(),
    reports.entitlements(books).for_screen(),
  ].join("\n") + warnings.after_mailing(books, current, is_rerun)
}

fn send(place: Path, issue: Str) -> Text {
  // The records are read once, under the lock, and a rerun adds nothing to them.
  claim folder.read_records.calls.size <= 1 and folder.add_to_history.calls.size <= 1
  claim before folder.read_records(_) { folder.lock returned _ }
  claim before folder.add_to_history(_, _, _) { lists.refuse_lost_copies returned _ }
  claim before folder.add_to_history(_, _, text) {
    text.is_empty()
      or any Records.read_books(_) returned found {
        found.calendar.find(issue) is some(wanted) and not rules.is_closed(found, wanted.date)
      }
  }

  // The reports are of the issue that was asked for, in just the books that are now on disk.
  claim before save_mailing_reports(_, shown, date) { shown.calendar.find(issue)?.date == date }
  claim before save_mailing_reports(_, shown, _) {
    any folder.read_records(_) returned found {
      any folder.add_to_history(_, history, text) returned _ {
        history == found.mailings
          and ((text.is_empty() and found.read_books() == shown)
            or found.with_new_mailing(text).read_books() == shown)
      }
    }
  }

  claim if succeeds { save_mailing_reports returned _ }
  claim before save_mailing_reports(_, _, date) {
    lists.keep_earlier_list(mailing: date) returned _
  }

  _lock = folder.lock(place)
  records = folder.read_records(place)
  var books = records.read_books()
  report_names = folder.report_names(place)
  lists.refuse_lost_copies(place, report_names, books)
  current = requested_issue(books, issue)
  mailing = current.date
  is_rerun = books.is_on_record(mailing)
  mail(edit books, mailing)

  new_rows = if is_rerun { "" } else { records.text_for_mailing(books, mailing) }
  folder.add_to_history(place, records.mailings, new_rows)

  (kept, written) = {
    moved = lists.keep_earlier_list(place, report_names, books, mailing)
    (moved, save_mailing_reports(place, books, mailing))
  } catch e {
    if books.is_on_record(mailing) {
      Log.line("mailing: the mailing is on record, so run this command again to get its list")
    }

    fail e
  }

  summary = reports.mailing_summary(books, mailing)
  outcome = if is_rerun {
    "Issue {issue} was already mailed: {summary}.\nNothing more was deducted. Post this list only once."
  } else if books.is_on_record(mailing) {
    "Issue {issue} is recorded as sent: {summary}."
  } else {
    "Issue {issue} has nobody to go to, so nothing was recorded and there's no list."
  }

  kept_line = if kept is some(name) { "Kept the earlier list as {name}.\n" } else { "" }
  "{outcome}\nWrote {written}.\n{kept_line}{warnings.after_mailing(books, current, is_rerun)}"
}

fn show_forecast(place: Path, report_names: [Text]) -> Text {
  claim never uses files except [files.read]

  var (books, _, register) = read_with_notices(place, () => report_names)
  ahead = Forecast.new(books)
  register.remind(books, ahead)

  [
    reports.print_order(books, ahead).for_screen(),
    reports.endings(books, ahead, register).for_screen(),
  ].join("\n")
}

fn remind(place: Path) -> Text {
  // The notices are read once, under the lock, and a rerun adds nothing to them.
  claim folder.read_notices.calls.size <= 1 and folder.add_to_notices.calls.size <= 1
  claim before folder.read_records(_) { folder.lock returned _ }
  claim before folder.read_notices(_) { folder.lock returned _ }
  claim before folder.add_to_notices(_, _, _) { lists.refuse_lost_copies returned _ }
  claim before folder.add_to_notices(_, saved, _) { lists.refuse_lost_notices(_, saved) returned _ }

  // The list is of the latest mailing, from just the notices that are now on disk.
  claim before save_notice_list(_, books, _, date) { books.latest_mailing() == date }
  claim before save_notice_list(_, books, shown, _) {
    any folder.read_notices(_) returned found {
      any folder.add_to_notices(_, saved, text) returned _ {
        saved == found
          and ((text.is_empty() and found.read_register(books) == shown)
            or found.with_new_notices(text).read_register(books) == shown)
      }
    }
  }

  _lock = folder.lock(place)
  var (books, notice_file, register) = read_with_notices(place, () => folder.report_names(place))
  ahead = Forecast.new(books)
  mailing = ahead.latest_mailing
    else fail Mistake { message: "there's no mailing in mailings.csv yet: send an issue first" }
  is_rerun = register.is_on_record(mailing)
  register.remind(books, ahead)

  check_line = warnings.after_reminding(ahead)
  if not register.is_on_record(mailing) {
    return "No notices are due {reports.after_issue(books, mailing)}.\n{check_line}"
  }

  new_rows = if is_rerun { "" } else { notice_file.text_for_notices(books, register, mailing) }
  folder.add_to_notices(place, notice_file, new_rows)

  written = save_notice_list(place, books, register, mailing) catch e {
    Log.line("mailing: the notices are on record, so run this command again to get their list")
    fail e
  }

  summary = reports.notice_summary(books, register, mailing)
  outcome = if is_rerun {
    "Already recorded {summary}. Post them only once."
  } else {
    "Recorded {summary}."
  }

  "{outcome}\nWrote {written}.\n{check_line}"
}

// Reads all six files, and fails if the lists in out/ show that they've lost anything. It asks for
// those lists' names last, so that a mistake in the files is reported before any trouble with out/.
fn read_with_notices(
  place: Path,
  get_report_names: fn() -> List<Text> fails io.Error,
) -> (Books, NoticeFile, Register) {
  records = folder.read_records(place)
  notice_file = folder.read_notices(place)
  books = records.read_books()
  register = notice_file.read_register(books)

  report_names = get_report_names()
  lists.refuse_lost_copies(place, report_names, books)
  lists.refuse_lost_notices(report_names, notice_file)
  (books, notice_file, register)
}

// Returns the name of the file.
fn save_notice_list(place: Path, books: Books, register: Register, mailing: Date) -> Text {
  claim before folder.save_report(_, _, text) {
    text == reports.notice_list(books, register, mailing).for_spreadsheet()
  }

  list = reports.notice_list(books, register, mailing).for_spreadsheet()
  folder.save_report(place, lists.notice_list_name(mailing), list)
}

// Returns the names of the files.
fn save_mailing_reports(place: Path, books: Books, mailing: Date) -> Text {
  claim before folder.save_report(_, name, text) {
    if name == "entitlements.csv" {
      text == reports.entitlements(books).for_spreadsheet()
    } else {
      text == reports.mailing_list(books, mailing).for_spreadsheet()
    }
  }

  // There's no list for a mailing that isn't on record.
  claim before folder.save_report(_, name, _) {
    name == "entitlements.csv" or rules.is_on_record(books, mailing)
  }

  var written = List<Text>()
  if books.is_on_record(mailing) {
    list = reports.mailing_list(books, mailing).for_spreadsheet()
    written.push(folder.save_report(place, lists.mailing_list_name(mailing), list))
  }

  owed = reports.entitlements(books).for_spreadsheet()
  written.push(folder.save_report(place, "entitlements.csv", owed))
  written.join(" and ")
}

fn requested_issue(books: Books, issue: Str) -> Issue {
  books.calendar.find(issue) else fail Mistake { message: "there's no issue {issue} in issues.csv" }
}

fn mail(edit books: Books, mailing: Date) {
  books.mail(mailing) catch e {
    message = match e {
      SkippedIssue(skipped) => {
        name = books.calendar.name_on(skipped.date)
        "issue {name} hasn't been mailed yet: send it first, or add it to mailings.csv"
      }
      PassedOver(_) => {
        name = books.calendar.name_on(mailing)
        "issue {name} has no mailing on record, and a later issue has gone out: "
          + "check its date in issues.csv, or leave it to go as a back issue"
      }
    }

    fail Mistake { message }
  }
}
