// One subscriber's account: what they bought, what they were sent and what they're still owed.
// All of their subscriptions share one balance and one history.
import time { Date }
import ./rules

pub type Count = Int where it >= 0, "can't be negative"
pub type IssueSize = Int where 1 <= it <= 2, "must be 1, or 2 for a double issue"
pub type Charge = Int where 0 <= it <= 2, "must be 0, 1 or 2"

// No two issues share a date, so the date identifies the issue. With `has_grace`, its own mailing
// also goes, free, to those who have just run out.
pub data Issue { date: Date, counts_as: IssueSize, has_grace: Bool = false }

pub spec fn in_order_of_date(issues: [Issue]) -> Bool {
  every i in 0..issues.size {
    every j in 0..i { issues[j].date < issues[i].date }
  }
}

pub data Subscription { start: Date, issues: Count }

// Both days are included. With no last day, it goes on until further notice.
pub data Suspension { first_day: Date, last_day: Date? }

// A copy that was sent. `mailing` is the date of the issue that it went out with, which is later
// than its own for a back issue, and none for a copy that was sent by hand.
pub data Delivery { issue: Issue, mailing: Date?, charged: Charge }

// A copy that was sent by hand counts as sent on its issue's date.
fn Delivery.sent_on(self) -> Date { @mailing else @issue.date }

pub type Refusal = too_many_bought | already_received | overcharged | overdrawn

pub type Account {
  pub readonly subscriptions: List<Subscription> = [],
  pub readonly suspensions: List<Suspension> = [],
  pub readonly received: List<Delivery> = [],
  pub readonly bought: Count = 0,
  pub readonly used: Count = 0,
  pub readonly remaining: Count = 0,
}
  // Issues bought equal issues used plus issues remaining.
  claim @bought == @used + @remaining
  claim @bought == @subscriptions.sum(subscription => subscription.issues)
  claim @used == @received.sum(delivery => delivery.charged)

  // Nobody gets the same issue twice.
  claim every i in 0..@received.size {
    every j in 0..i { @received[i].issue.date != @received[j].issue.date }
  }

  // Nobody pays more for an issue than it counts as.
  claim every delivery in @received { delivery.charged <= delivery.issue.counts_as }

pub fn Account.new() -> Account { Account {} }

pub fn Account.subscribe(edit self, subscription: Subscription) {
  // A renewal adds to what's left.
  claim if succeeds { @remaining == old @remaining + subscription.issues }
  claim fails == (old @bought + subscription.issues > Int.max_value())
  claim @received == old @received

  @bought = @bought.checked_add(subscription.issues) else fail Refusal.too_many_bought
  @remaining += subscription.issues
  @subscriptions.push(subscription)
}

pub fn Account.suspend(edit self, suspension: Suspension) {
  claim @suspensions == old @suspensions + [suspension]
  claim @remaining == old @remaining

  @suspensions.push(suspension)
}

pub fn Account.is_suspended_on(self, date: Date) -> Bool {
  claim result == any suspension in @suspensions {
    suspension.first_day <= date and not (suspension.last_day is some(last) and last < date)
  }

  @suspensions.any(each => each.first_day <= date <= (each.last_day else date))
}

pub fn Account.has_received(self, issue: Issue) -> Bool {
  @received.any(delivery => delivery.issue.date == issue.date)
}

pub fn Account.sent_with(self, mailing: Date) -> List<Delivery> {
  claim result == rules.copies_sent(self, mailing)

  @received.filter(delivery => delivery.mailing == mailing)
}

// Enters a copy from a past mailing, at the charge that was recorded then.
pub fn Account.record(edit self, delivery: Delivery) {
  claim @received == if succeeds { old @received + [delivery] } else { old @received }

  if @has_received(delivery.issue) { fail Refusal.already_received }
  if delivery.charged > delivery.issue.counts_as { fail Refusal.overcharged }
  if delivery.charged > @remaining { fail Refusal.overdrawn }
  @add_delivery(delivery)
}

fn Account.add_delivery(edit self, delivery: Delivery) {
  proved require not @has_received(delivery.issue)
  proved require delivery.charged <= min(delivery.issue.counts_as, @remaining)

  // It comes off what's left from the day that it's sent.
  claim every day: Date {
    rules.left_on(self, day)
      == rules.left_on(old self, day)
        - (if delivery.sent_on() <= day { delivery.charged } else { 0 })
  }

  // A copy can use up the cover of later issues, and has no other bearing on it.
  claim every date: Date {
    rules.is_covered(old self, date) or not rules.is_covered(self, date)
  }

  claim every date: Date {
    if date <= delivery.issue.date {
      rules.is_covered(self, date) == rules.is_covered(old self, date)
    }
  }

  @received.push(delivery)
  @used += delivery.charged
  @remaining -= delivery.charged
}

// Whether the subscriptions that had started by this date outlasted the earlier issues that were
// sent. That's false before the first start, and in the gap after a subscription has run out.
fn Account.was_subscribed_on(self, date: Date) -> Bool {
  bought = @subscriptions.sum(each => if each.start <= date { each.issues } else { 0 })
  used = @received.sum(each => if each.issue.date < date { each.charged } else { 0 })
  bought > used
}

// What's left on the day before this one, of the subscriptions that have started by then.
fn Account.left_before(self, date: Date) -> Int {
  claim result == rules.left_before(self, date)

  bought = @subscriptions.sum(each => if each.start < date { each.issues } else { 0 })
  used = @received.sum(each => if each.sent_on() < date { each.charged } else { 0 })
  bought - used
}

// Whether there's more than `floor` left on this date and on every later one. What's left only goes
// up when a subscription starts, so it's lowest just before a start, or at the very end.
fn Account.stays_above(self, floor: Int, date: Date) -> Bool {
  claim result == rules.stays_above(self, floor, date)

  proof rules.lowest_before_a_start(self, floor, date)
  @remaining > floor
    and @subscriptions.all(each => each.start <= date or @left_before(each.start) > floor)
}

pub fn Account.is_due(self, issue: Issue) -> Bool {
  claim result == rules.is_owed(self, issue.date)

  // The first test follows from the last, and is there to pass over lapsed subscribers quickly.
  proof rules.is_reached_in_the_end(self, issue.date)
  @remaining > 0
    and not @has_received(issue)
    and not @is_suspended_on(issue.date)
    and @was_subscribed_on(issue.date)
    and @stays_above(0, issue.date)
}

// A double issue costs one if that's enough to make them run out, now or before a renewal starts.
fn Account.send_copy(edit self, issue: Issue, mailing: Date) {
  proved require issue.date <= mailing and rules.is_owed(self, issue.date)
  claim rules.only_adds_copies(old self, self)
  claim @received.last() is some(sent)
    and @received == old @received + [sent]
    and sent.issue == issue
    and sent.mailing == mailing
    and (sent.charged == issue.counts_as
      or (sent.charged == 1 and not rules.stays_above(self, 0, mailing)))
  claim rules.charges_nothing_early(old self, self)

  // A copy never undoes running out, and only brings it about on the mailing's date or later.
  claim every date: Date {
    rules.stays_above(old self, 0, date) or not rules.stays_above(self, 0, date)
  }

  claim every date: Date {
    if rules.stays_above(self, 0, mailing) and rules.stays_above(old self, 0, date) {
      rules.stays_above(self, 0, date)
    }
  }

  charged: Charge = if @stays_above(1, mailing) { issue.counts_as } else { 1 }
  proof rules.is_reached_in_the_end(self, mailing)
  @add_delivery(Delivery { issue, mailing, charged })
}

// The issue dated `mailing`, if it goes to this account as a grace copy.
fn Account.grace_issue(self, calendar: [Issue], mailing: Date) -> Issue? {
  proved require in_order_of_date(calendar)
  claim if not rules.is_away(self, mailing) {
    (result is not none) == rules.gets_grace_copy(self, calendar, mailing)
  }

  claim if result is some(issue) {
    calendar.has(issue) and issue.date == mailing and not rules.has_issue(self, mailing)
  }

  at = calendar.partition_point(issue => issue.date < mailing)
  issue = try calendar.get(at)
  previous = try calendar.get(at - 1)
  if issue.date != mailing or not issue.has_grace { return none }

  // If the last charge came before this issue, all that's been used counts against what has
  // started.
  started = @subscriptions.filter(each => each.start <= mailing)
  prove if rules.was_last_charged_on(self, previous.date) {
    rules.left_on(self, mailing) == started.sum(each => each.issues) - @used
  }

  has_just_run_out =
    started.sum(each => each.issues) <= @used and @last_charged_on() == previous.date
  if not has_just_run_out { return none }

  // Even a free copy isn't sent twice, or from before the first start.
  if @has_received(issue) or started.is_empty() { return none }
  if @is_uncharged_since_grace() { return none }
  issue
}

// This goes by the order of the history's rows, since issues' dates can be changed.
fn Account.is_uncharged_since_grace(self) -> Bool {
  claim result == rules.is_uncharged_since_grace(self)

  latest = @received.find_last_where(each => each.charged > 0 or each.mailing == each.issue.date)
  latest is some(at) and @received[at].charged == 0
}

fn Account.send_grace_copy(edit self, issue: Issue) {
  proved require not @has_received(issue)
  claim rules.marks_the_new_copies(old self, self, issue.date)
  claim rules.costs_nothing_after_running_out(old self, self, issue.date)

  @add_delivery(Delivery { issue, mailing: issue.date, charged: 0 })
}

// Sends a grace copy, or else every issue that's due, up to the one dated `mailing`. The oldest go
// first when there aren't enough left for all of them.
pub fn Account.mail(edit self, calendar: [Issue], mailing: Date) {
  proved require in_order_of_date(calendar)
  claim rules.only_adds_copies(old self, self)
  claim rules.waits_out_suspension(old self, self, mailing)
  claim if rules.gets_grace_copy(old self, calendar, mailing) {
    rules.sends_just_a_grace_copy(old self, self, calendar, mailing)
  } else {
    rules.sends_only_what_is_owed(old self, self, calendar, mailing)
      and rules.charges_fairly(old self, self, mailing)
      and rules.keeps_renewals_for_their_own_issues(old self, self)
      and rules.sends_oldest_first(old self, self, calendar)
  }

  claim rules.charges_nothing_early(old self, self)
  claim rules.costs_nothing_after_running_out(old self, self, mailing)
  claim rules.gives_no_second_grace_by_dates(old self, self, calendar, mailing)
  claim rules.gives_no_second_grace_by_rows(old self, self)
  claim rules.marks_the_new_copies(old self, self, mailing)
  claim rules.leaves_nothing_owed(self, calendar, mailing)
  claim rules.withholds_nothing_paid_for(self, calendar, mailing)

  // Back issues wait too, since nobody may be there to receive them.
  if @is_suspended_on(mailing) { return }

  // Someone who has run out isn't due anything, so a grace copy goes alone.
  if @grace_issue(calendar, mailing) is some(issue) {
    @send_grace_copy(issue)
    return
  }

  spec before = self
  for at, issue in calendar {
    // Sending a copy never makes another issue due, so one pass is enough.
    invariant every date: Date { rules.is_owed(before, date) or not rules.is_owed(self, date) }
    invariant if rules.has_run_out(before, mailing) { identical(self, before) }
    invariant rules.only_adds_copies(before, self)
    invariant rules.marks_the_new_copies(before, self, mailing)
    invariant rules.leaves_nothing_owed(self, calendar[..at], mailing)
    invariant every date: Date {
      if rules.stays_above(self, 0, mailing) and rules.stays_above(before, 0, date) {
        rules.stays_above(self, 0, date)
      }
    }

    // The copies so far keep the rules, and are all older than the issues still to be looked at.
    invariant rules.sends_only_what_is_owed(before, self, calendar, mailing)
    invariant every i in before.received.size..@received.size {
      every j in at..calendar.size { @received[i].issue.date < calendar[j].date }
    }

    invariant rules.charges_fairly(before, self, mailing)
    invariant rules.charges_nothing_early(before, self)
    invariant rules.sends_oldest_first(before, self, calendar)

    if issue.date <= mailing and @is_due(issue) { @send_copy(issue, mailing) }
  }

  proof rules.owed_means_renewed_in_time(before, self, calendar, mailing)
  proof rules.nothing_owed_means_nothing_withheld(self, calendar, mailing)
}

// Makes the mailing of each issue in turn, from `calendar[first]` to the last, just as `send`
// would. It's only here for `mail_each` to be proved against, since it would take minutes for a
// weekly.
fn Account.plain_mail_each(edit self, calendar: [Issue], first: Size) {
  proved require in_order_of_date(calendar) and first <= calendar.size

  for at in first..calendar.size { @mail(calendar, calendar[at].date) }
}

// A mailing leaves nothing owed, so the next one only has to look at the issues since.
pub fn Account.mail_each(edit self, calendar: [Issue], first: Size) {
  proved require in_order_of_date(calendar) and first <= calendar.size
  claim same as Account.plain_mail_each

  var settled: Size = 0
  for at in first..calendar.size {
    invariant identical(self, Account.plain_mail_each.after(at - first).self)
    invariant settled <= at
    invariant every i in 0..settled { not rules.is_owed(self, calendar[i].date) }

    mailing = calendar[at].date
    is_away = @is_suspended_on(mailing)
    @mail_since(calendar, mailing, settled)
    if not is_away {
      prove rules.leaves_nothing_owed(self, calendar, mailing)
      prove not rules.is_away(self, mailing)
      settled = at + 1
    }
  }
}

// As `mail`, for an account that's owed none of the first `settled` issues.
fn Account.mail_since(edit self, calendar: [Issue], mailing: Date, settled: Size) {
  proved require in_order_of_date(calendar) and settled <= calendar.size
  proved require every i in 0..settled { not rules.is_owed(self, calendar[i].date) }
  claim same as Account.mail
  claim if (old self).is_suspended_on(mailing) { identical(self, old self) }

  if @is_suspended_on(mailing) { return }
  if @grace_issue(calendar, mailing) is some(issue) {
    @send_grace_copy(issue)
    return
  }

  for at, issue in calendar {
    invariant identical(self, Account.mail.after(at).self)
    invariant if at <= settled { identical(self, old self) }

    if at >= settled and issue.date <= mailing and @is_due(issue) { @send_copy(issue, mailing) }
  }
}

// When the last charged copy counts as sent. It's none if there are issues left, or no such copy.
pub fn Account.ends_on(self) -> Date? {
  claim match result {
    some(date) => rules.ends_on(self, date)
    none => @remaining > 0 or every delivery in @received { delivery.charged == 0 }
  }

  if @remaining > 0 { return none }
  @last_charged_on()
}

fn Account.last_charged_on(self) -> Date? {
  claim match result {
    some(date) => rules.was_last_charged_on(self, date)
    none => every delivery in @received { delivery.charged == 0 }
  }

  @received.filter(delivery => delivery.charged > 0).map(delivery => delivery.sent_on()).max()
}
