// The whole magazine's circulation records, and the rules for when an issue may be mailed.
import time { Date }
import ./account { Account }
import ./calendar { Calendar }

pub data Subscriber { id: Text, name: Text, address: Text, account: Account }

pub data Books { calendar: Calendar, subscribers: List<Subscriber> }

// An earlier issue has to have its own mailing first.
pub data SkippedIssue { date: Date }

// An issue's mailing is closed once it, or a later one, is on record.
pub fn Books.is_closed(self, mailing: Date) -> Bool {
  @subscribers.any(subscriber => {
    subscriber.account.received.any(delivery => delivery.mailing is some(date) and date >= mailing)
  })
}

// Without this check, a mistyped issue would send and deduct every issue up to that one.
fn Books.first_skipped_issue(self, mailing: Date) -> Date? {
  for issue in @calendar.issues {
    if issue.date >= mailing or @is_closed(issue.date) { continue }
    if @subscribers.any(subscriber => subscriber.account.is_due(issue)) { return issue.date }
  }

  none
}

// Sends everybody what they're due, up to the issue that's dated `mailing`.
pub fn Books.mail(edit self, mailing: Date) {
  // A rerun changes nothing, whatever has been edited since, and nor does a refusal.
  claim if (old self).is_closed(mailing) { succeeds and identical(self, old self) }
  claim if fails { identical(self, old self) }

  // A run that sends anything closes the mailing, so that the next one is a rerun.
  claim @subscribers.size == old @subscribers.size
  claim every i in 0..@subscribers.size {
    @subscribers[i].account.received == (old @subscribers)[i].account.received
      or @is_closed(mailing)
  }

  // A first run leaves nobody waiting for an issue, unless they're suspended.
  claim if succeeds and not (old self).is_closed(mailing) {
    every subscriber in @subscribers {
      every issue in @calendar.issues {
        if issue.date <= mailing and not subscriber.account.is_suspended_on(mailing) {
          not subscriber.account.is_due(issue)
        }
      }
    }
  }

  if @is_closed(mailing) { return }
  if @first_skipped_issue(mailing) is some(date) { fail SkippedIssue { date } }
  for edit subscriber in @subscribers { subscriber.account.mail(@calendar.issues, mailing) }
}
