import cli
import io
import system
import time { Date }
import ./books { Books, SkippedIssue }
import ./folder
import ./reports
import ./sheet { Mistake }

// Builds a magazine issue's mailing list, and works out what each subscriber is still owed.
// FOLDER has issues.csv, subscribers.csv, subscriptions.csv, suspensions.csv and mailings.csv.
type Command =
  // show the list and the entitlements, and change nothing
  | preview(folder: cli.File, issue: Text)

Command is cli.Cli

fn main() -> u8 {
  command = cli.read<Command>("mailing") catch e { return cli.report(e) }
  run(command) catch e {
    return match e {
      Mistake(mistake) => io.report(1, "mailing: {system.unquoted_line(mistake.message)}")
      io.Error(cause) => io.report(3, "mailing: {cause}")
    }
  }

  0
}

fn run(command: Command) {
  io.write_stdout(match command {
    :preview(place, issue) => preview(place.path(), issue)
  })
}

fn preview(place: Path, issue: Str) -> Text {
  var books = folder.read_records(place).read_books()
  mailing = date_of(books, issue)
  status = if books.is_closed(mailing) { "was already mailed:" } else { "would send" }
  mail(edit books, mailing)

  [
    "Issue {issue} {status} {reports.summary(books, mailing)}. Nothing was changed.\n",
    reports.mailing_list(books, mailing).for_screen(),
    reports.entitlements(books).for_screen(),
  ].join("\n")
}

fn date_of(books: Books, issue: Str) -> Date {
  books.calendar.find(issue)?.date
    else fail Mistake { message: "there's no issue {issue} in issues.csv" }
}

fn mail(edit books: Books, mailing: Date) {
  books.mail(mailing) catch SkippedIssue(skipped) {
    name = books.calendar.name_on(skipped.date)
    fail Mistake {
      message: "issue {name} hasn't been mailed yet: send it first, or add it to mailings.csv",
    }
  }
}
