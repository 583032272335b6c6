// One subscriber's account: what they bought, what they were sent and what they're still owed.
// All of their subscriptions share one balance and one history.
import time { Date }

pub type Count = Int where it >= 0, "can't be negative"
pub type IssueSize = Int where 1 <= it <= 2, "must be 1, or 2 for a double issue"
pub type Charge = Int where 0 <= it <= 2, "must be 0, 1 or 2"

// No two issues share a date, so the date identifies the issue.
pub data Issue { date: Date, counts_as: IssueSize }

pub data Subscription { start: Date, issues: Count }

// A copy that was sent. `mailing` is the date of the issue that it went out with, which is later
// than its own for a back issue, and none for a copy that was sent by hand.
pub data Delivery { issue: Issue, mailing: Date?, charged: Charge }

pub type Refusal = too_many_bought | already_received | overcharged | overdrawn

pub type Account {
  pub readonly subscriptions: List<Subscription> = [],
  pub readonly received: List<Delivery> = [],
  pub readonly bought: Count = 0,
  pub readonly used: Count = 0,
  pub readonly remaining: Count = 0,
}
  // Issues bought equal issues used plus issues remaining.
  claim @bought == @used + @remaining
  claim @bought == @subscriptions.sum(subscription => subscription.issues)
  claim @used == @received.sum(delivery => delivery.charged)

  // Nobody gets the same issue twice.
  claim every i in 0..@received.size {
    every j in 0..i { @received[i].issue.date != @received[j].issue.date }
  }

  // Nobody pays more for an issue than it counts as.
  claim every delivery in @received { delivery.charged <= delivery.issue.counts_as }

pub fn Account.new() -> Account { Account {} }

pub fn Account.subscribe(edit self, subscription: Subscription) {
  // A renewal adds to what's left.
  claim if succeeds { @remaining == old @remaining + subscription.issues }
  claim fails == (old @bought + subscription.issues > Int.max_value())
  claim @received == old @received

  @bought = @bought.checked_add(subscription.issues) else fail Refusal.too_many_bought
  @remaining += subscription.issues
  @subscriptions.push(subscription)
}

fn Account.has_received(self, issue: Issue) -> Bool {
  @received.any(delivery => delivery.issue.date == issue.date)
}

// Enters a copy from a past mailing, at the charge that was recorded then.
pub fn Account.record(edit self, delivery: Delivery) {
  claim @received == if succeeds { old @received + [delivery] } else { old @received }

  if @has_received(delivery.issue) { fail Refusal.already_received }
  if delivery.charged > delivery.issue.counts_as { fail Refusal.overcharged }
  if delivery.charged > @remaining { fail Refusal.overdrawn }
  @add_delivery(delivery)
}

fn Account.add_delivery(edit self, delivery: Delivery) {
  proved require not @has_received(delivery.issue)
  proved require delivery.charged <= min(delivery.issue.counts_as, @remaining)

  @received.push(delivery)
  @used += delivery.charged
  @remaining -= delivery.charged
}
