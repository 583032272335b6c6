// The whole magazine's circulation records, and the rules for when an issue may be mailed.
import time { Date }
import unicode
import ./account { Account }
import ./calendar { Calendar }
import ./rules

pub data Subscriber { id: Text, name: Text, address: Text, account: Account }

pub data Books { calendar: Calendar, subscribers: List<Subscriber> }

// An earlier issue has to have its own mailing first.
pub data SkippedIssue { date: Date }

// A later issue has gone out, so this one can only go as a back issue.
pub data PassedOver {}

// Each subscriber's position, by the key of their id.
pub fn Books.positions(self) -> Map<Text, Int> {
  var positions = Map<Text, Int>()
  for at, subscriber in @subscribers { positions[unicode.name_key(subscriber.id)] = at }
  positions
}

pub fn Books.is_on_record(self, mailing: Date) -> Bool {
  claim result == rules.is_on_record(self, mailing)

  @subscribers.any(subscriber => {
    subscriber.account.received.any(delivery => delivery.mailing == mailing)
  })
}

pub fn Books.latest_mailing(self) -> Date? {
  claim if result is some(date) { rules.is_on_record(self, date) }
  claim rules.has_no_mailing_after(self, result)

  var latest: Date? = none
  for subscriber in @subscribers {
    for delivery in subscriber.account.received {
      if delivery.mailing is some(date) { latest = max(date, latest else date) }
    }
  }

  latest
}

// An issue's mailing is closed once it, or a later one, is on record.
fn Books.is_closed(self, mailing: Date) -> Bool {
  claim result == rules.is_closed(self, mailing)

  @subscribers.any(subscriber => {
    subscriber.account.received.any(delivery => delivery.mailing is some(date) and date >= mailing)
  })
}

// Without this check, a mistyped issue would send and deduct every issue up to that one.
fn Books.first_skipped_issue(self, mailing: Date) -> Date? {
  claim match result {
    some(date) => rules.is_first_skipped(self, mailing, date)
    none => not rules.skips_an_issue(self, mailing)
  }

  for issue in @calendar.issues {
    if issue.date >= mailing or @is_closed(issue.date) { continue }
    if @subscribers.any(subscriber => subscriber.account.is_due(issue)) { return issue.date }
  }

  none
}

// Sends everybody what they're due, up to the issue that's dated `mailing`, and any grace copies.
pub fn Books.mail(edit self, mailing: Date) {
  spec before = old self
  spec is_rerun = rules.is_on_record(before, mailing)

  // A rerun changes nothing, whatever has been edited since, and nor does a refusal.
  claim if is_rerun or fails { identical(self, before) }

  // It refuses only to go back behind the last mailing, or to skip an issue, which it then names.
  claim fails
    == (not is_rerun
      and (rules.is_closed(before, mailing) or rules.skips_an_issue(before, mailing)))
  claim if fails PassedOver { .. } { rules.is_closed(before, mailing) }
  claim if fails SkippedIssue { date } { rules.is_first_skipped(before, mailing, date) }

  // Only accounts change, and each keeps the rules.
  claim identical(@calendar, before.calendar) and @subscribers.size == before.subscribers.size
  claim every i, subscriber in @subscribers {
    was = before.subscribers[i]
    (subscriber.id, subscriber.name, subscriber.address) == (was.id, was.name, was.address)
      and rules.does_no_wrong(was.account, subscriber.account, @calendar.issues, mailing)
  }

  // A run that sends anything is on record, so that the next one is a rerun.
  claim every i, subscriber in @subscribers {
    subscriber.account.received == before.subscribers[i].account.received
      or rules.is_on_record(self, mailing)
  }

  // A mistyped issue can't deduct months at once: a back issue is one whose mailing was closed.
  claim every i, subscriber in @subscribers {
    every k in before.subscribers[i].account.received.size..subscriber.account.received.size {
      date = subscriber.account.received[k].issue.date
      date == mailing or rules.is_closed(before, date)
    }
  }

  // The copies that go on the list and in the history are just the ones that a first run adds.
  claim if not is_rerun {
    every i, subscriber in @subscribers {
      subscriber.account.received
        == before.subscribers[i].account.received + rules.copies_sent(subscriber.account, mailing)
    }
  }

  // A first run leaves nobody waiting for an issue, unless they're suspended.
  claim if succeeds and not is_rerun {
    every subscriber in @subscribers {
      rules.leaves_nothing_owed(subscriber.account, @calendar.issues, mailing)
        and rules.withholds_nothing_paid_for(subscriber.account, @calendar.issues, mailing)
    }
  }

  // A first run sends a grace copy to everybody who should get one.
  claim if succeeds and not is_rerun {
    every i, subscriber in @subscribers {
      was = before.subscribers[i].account
      if rules.gets_grace_copy(was, @calendar.issues, mailing) {
        rules.sends_just_a_grace_copy(was, subscriber.account, @calendar.issues, mailing)
      }
    }
  }

  if @is_on_record(mailing) { return }
  if @is_closed(mailing) { fail PassedOver {} }
  if @first_skipped_issue(mailing) is some(date) { fail SkippedIssue { date } }
  for edit subscriber in @subscribers { subscriber.account.mail(@calendar.issues, mailing) }
}
