// The Check lines: what the manager should look into after a run, though it doesn't stop one.
import printf
import unicode
import ./account { Issue }
import ./books { Books }
import ./forecast { Forecast }
import ./notices { early_issues }

// Returns the text that ends a command's output, which is empty if there's nothing to check.
// `books` are as the run left them.
pub fn after_mailing(books: Books, issue: Issue, is_rerun: Bool) -> Text {
  missed = if is_rerun { still_due(books, issue) } else { held_back(books, issue) }
  messages = missed + entered_twice(books)
  if messages.is_empty() { return "" }

  // An id may hold a line break.
  lines = messages.map(message => "Check: {printf.replace_control_chars(message)}\n")
  "\n{lines.join("")}"
}

// As `after_mailing`, for `remind`.
pub fn after_reminding(forecast: Forecast) -> Text {
  if forecast.issues.size >= early_issues { return "" }
  "\nCheck: add issues to the calendar, or early notices will be late.\n"
}

// After a first run, only a renewal that starts later can have kept the issue from these people.
fn held_back(books: Books, issue: Issue) -> List<Text> {
  var messages = List<Text>()
  for subscriber in books.subscribers {
    account = subscriber.account
    if account.remaining > 0
        and not account.has_received(issue)
        and not account.is_suspended_on(issue.date)
        and account.subscriptions.any(each => each.start <= issue.date) {
      messages.push(
        "{subscriber.id} has {account.remaining} remaining, "
          + "but misses this issue because their renewal starts later."
      )
    }
  }

  messages
}

fn still_due(books: Books, issue: Issue) -> List<Text> {
  waiting = books.subscribers.count(subscriber => subscriber.account.is_due(issue))
  if waiting == 0 { return [] }

  ["this issue is still due to {waiting.with_noun("subscriber")}, as a back issue."]
}

fn entered_twice(books: Books) -> List<Text> {
  var first_ids = Map<(Text, Text), Text>(), messages = List<Text>()
  for subscriber in books.subscribers {
    person = (unicode.name_key(subscriber.name), unicode.name_key(subscriber.address))
    if first_ids.get(person) is some(first_id) {
      messages.push("{subscriber.id} has the same name and address as {first_id}.")
    } else {
      first_ids[person] = subscriber.id
    }
  }

  messages
}
