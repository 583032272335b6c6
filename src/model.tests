// A plain model of a year at a magazine with two readers, which calls none of the program's code.
// Issue n comes out on the 15th of month n.
import random

pub type Month = Int where 1 <= it <= 12
pub type Reader = ann | bo
type Term = Int where 0 <= it <= 6
type Price = Int where 0 <= it <= 2

// The day of an issue, or one on either side of it.
type DayOfMonth = Int where 14 <= it <= 16
pub type Day = (Month, DayOfMonth)

// What the manager may change in the files between commands.
pub type Edit =
  | subscribe(Reader, start: Day, issues: Term)
  | move_start(which: u8, start: Day)
  | change_term(which: u8, issues: Term)
  | suspend(Reader, first: Day, last: Day?)
  | lift_latest_suspension
  | send_by_hand(Reader, Month, charged: Price)
  | move_house(Reader)
  | mark_for_grace(Month, is_marked: Bool)

// A command may name any issue, so it can be a rerun of an old one, or skip some.
pub type Step = change(Edit) | send(Month) | preview(Month)

// Generated lists are often too short for their steps to meet. This draws four steps a month, with
// dates mostly close to that month, and then marks or unmarks the last issue, this one or a later.
pub fn busy_year(seed: u64) -> List<(Month, Step)> {
  var rng = random.new(seed), marks = random.new(~seed), steps = List<(Month, Step)>()
  for now in 1..=12 {
    for _ in 0..4 { steps.push((now, draw_step(edit rng, now))) }
    for month in max(now - 1, 1)..=min(now + 2, 12) {
      if marks.below(2) == 0 {
        steps.push((now, :change(:mark_for_grace(month, marks.below(4) > 0))))
      }
    }
  }

  steps
}

fn draw_step(edit rng: random.Rng, now: Month) -> Step {
  reader = Reader.all[rng.below(2)]
  month = Month((now + rng.below(8) - 5).clamp(1, 12))
  day: Day = (month, 14 + rng.below(3))
  last_day: Day = (min(month + rng.below(3), 12), 14 + rng.below(3))
  match rng.below(16) {
    0..=2 => :change(:subscribe(reader, day, rng.below(5)))
    3 | 4 => :change(:move_start(u8(rng.below(256)), day))
    5 => :change(:change_term(u8(rng.below(256)), rng.below(7)))
    6 | 7 => :change(:suspend(reader, day, if rng.below(6) == 0 { none } else { last_day }))
    8 => :change(:lift_latest_suspension)
    9 | 10 => :change(:send_by_hand(reader, month, rng.below(3)))
    11 => :change(:move_house(reader))
    12 | 13 => :send(month)
    else => :preview(month)
  }
}

type Bought { reader: Reader, start: Day, issues: Int }
type Away { reader: Reader, first: Day, last: Day? }
type Sent { reader: Reader, month: Month, mailing: Month?, charged: Int }
type Noticed { mailing: Int, reader: Reader, kind: Text, ends_with: Month, bought: Int }

pub type Model {
  bought: List<Bought> = [],
  away: List<Away> = [],
  sent: List<Sent> = [],
  moves: List<Reader> = [],
  marked: Map<Int, Bool> = Map(),
  noticed: List<Noticed> = [],
}

pub fn Model.new() -> Model { Model {} }

fn weight(month: Month) -> Int {
  if month % 4 == 3 { 2 } else { 1 }
}

pub fn issue_day(month: Month) -> Day { (month, 15) }

pub fn date_of(day: Day) -> Text { "2027-{day.0.zero_pad(2)}-{day.1}" }

// An edit that would be a mistake in the files isn't made. records.tests has those.
pub fn Model.apply(edit self, change: Edit) {
  match change {
    :subscribe(reader, start, issues) => @bought.push(Bought { reader, start, issues })
    :move_start(which, start) => if not @bought.is_empty() {
      @bought[Int(which) % @bought.size].start = start
    }
    :change_term(which, issues) => if not @bought.is_empty() {
      at = Int(which) % @bought.size
      if @bought[at].issues - issues <= @left(@bought[at].reader) { @bought[at].issues = issues }
    }
    :suspend(reader, first, last) => @away.push(match last {
      some(other) if other < first => Away { reader, first: other, last: first }
      else => Away { reader, first, last }
    })
    :lift_latest_suspension => _ = @away.pop()
    :send_by_hand(reader, month, price) => if not @has(reader, month) {
      charged = min(price, min(weight(month), @left(reader)))
      @sent.push(Sent { reader, month, mailing: none, charged })
    }
    :move_house(reader) => @moves.push(reader)
    :mark_for_grace(month, is_marked) => @marked[month] = is_marked
  }
}

fn Model.address(self, reader: Reader) -> Text {
  "{@moves.count(each => each == reader) + 1} {reader.name} St"
}

// The five files, each with its name. The calendar is newest first, to make the program sort it.
pub fn Model.files(self) -> List<(Text, Text)> {
  var issues = "issue,date,counts_as,grace\n"
  for month in reverse 1..13 {
    grace = @marked.get(month).map(is_marked => if is_marked { "yes" } else { "no" }) else ""
    issues += "{month},{date_of(issue_day(month))},{weight(month)},{grace}\n"
  }

  var subscribers = "subscriber,name,address\n"
  for reader in Reader.all {
    subscribers += "{reader.name},Dr {reader.name},{@address(reader)}\n"
  }

  var subscriptions = "subscription,subscriber,start,issues\n"
  for id, each in @bought {
    subscriptions += "{id},{each.reader.name},{date_of(each.start)},{each.issues}\n"
  }

  var suspensions = "subscriber,first_day,last_day\n"
  for each in @away {
    last_day = if each.last is some(day) { date_of(day) } else { "" }
    suspensions += "{each.reader.name},{date_of(each.first)},{last_day}\n"
  }

  [
    ("issues.csv", issues),
    ("subscribers.csv", subscribers),
    ("subscriptions.csv", subscriptions),
    ("suspensions.csv", suspensions),
    ("mailings.csv", @history()),
  ]
}

pub fn Model.history(self) -> Text {
  var text = "mailing,subscriber,issue,charged\n"
  for each in @sent {
    mailing = if each.mailing is some(month) { "{month}" } else { "" }
    text += "{mailing},{each.reader.name},{each.month},{each.charged}\n"
  }

  text
}

fn Model.is_away(self, reader: Reader, month: Month) -> Bool {
  day = issue_day(month)
  @away.any(each => each.reader == reader and each.first <= day <= (each.last else (12, 16)))
}

fn Model.has(self, reader: Reader, month: Month) -> Bool {
  @sent.any(each => each.reader == reader and each.month == month)
}

fn Model.total_bought(self, reader: Reader) -> Int {
  @bought.filter(each => each.reader == reader).sum(each => each.issues)
}

fn Model.total_used(self, reader: Reader) -> Int {
  @sent.filter(each => each.reader == reader).sum(each => each.charged)
}

fn Model.left(self, reader: Reader) -> Int { @total_bought(reader) - @total_used(reader) }

// Replays the reader's year a day at a time, with a running credit, up to this month's issue.
fn Model.has_credit_for(self, reader: Reader, wanted: Month) -> Bool {
  var credit = 0
  for month in 1..=wanted {
    for day in 14..=16 {
      for each in @bought {
        if each.reader == reader and each.start == (month, day) { credit += each.issues }
      }

      if (month, day) == issue_day(wanted) { break }
      for each in @sent {
        if each.reader == reader and issue_day(each.month) == (month, day) {
          credit -= each.charged
        }
      }
    }
  }

  credit > 0
}

// The copies sent by this day use up all of the reader's subscriptions that start by then.
fn Model.has_run_out(self, reader: Reader, day: Day) -> Bool {
  started = @bought.filter(each => each.reader == reader and each.start <= day)
  sent =
    @sent.filter(each => each.reader == reader and issue_day(each.mailing else each.month) <= day)
  sent.sum(each => each.charged) >= started.sum(each => each.issues)
}

// Tries every day from this month's issue to the end of the year.
fn Model.runs_out_from(self, reader: Reader, first: Month) -> Bool {
  for month in first..=12 {
    for day in 14..=16 {
      if (month, day) >= issue_day(first) and @has_run_out(reader, (month, day)) { return true }
    }
  }

  false
}

fn Model.should_get(self, reader: Reader, month: Month) -> Bool {
  not @has(reader, month)
    and not @is_away(reader, month)
    and @left(reader) > 0
    and @has_credit_for(reader, month)
    and not @runs_out_from(reader, month)
}

// The issue on whose date the reader's last charged copy counts as sent.
fn Model.last_charged(self, reader: Reader) -> Month? {
  for month in reverse 1..13 {
    for each in @sent {
      if each.reader == reader and each.charged > 0 and (each.mailing else each.month) == month {
        return month
      }
    }
  }

  none
}

// The history has a grace copy of the reader's with no charged row of theirs below it.
fn Model.has_unpaid_grace(self, reader: Reader) -> Bool {
  var is_unpaid = false
  for each in @sent.filter(each => each.reader == reader) {
    if each.charged == 0 and each.mailing == each.month { is_unpaid = true }
    if each.charged > 0 { is_unpaid = false }
  }

  is_unpaid
}

fn Model.should_get_grace(self, reader: Reader, now: Month) -> Bool {
  @marked.get(now) == true
    and @has_run_out(reader, issue_day(now))
    and @last_charged(reader) is some(last)
    and last + 1 == now
    and not @has(reader, now)
    and not @has_unpaid_grace(reader)
    and @bought.any(each => each.reader == reader and each.start <= issue_day(now))
}

// The latest mailing that went to anybody, or 0. It and all before it are over.
pub fn Model.last_mailing(self) -> Int { @sent.map(each => Int(each.mailing else 0)).max() else 0 }

pub fn Model.is_on_record(self, now: Month) -> Bool { @sent.any(each => each.mailing == now) }

// The issue that has to be sent before this one can be.
pub fn Model.skipped_by(self, now: Month) -> Month? {
  for month in @last_mailing() + 1..now {
    if Reader.all.any(reader => @should_get(reader, month)) { return month }
  }

  none
}

pub fn Model.mail(edit self, now: Month) {
  if now <= @last_mailing() { return }
  for reader in Reader.all {
    if @is_away(reader, now) { continue }
    for month in 1..=now {
      if @should_get(reader, month) {
        @sent.push(Sent { reader, month, mailing: now, charged: 1 })
        if not @runs_out_from(reader, now) { @sent[@sent.size - 1].charged = weight(month) }
      }
    }

    if @should_get_grace(reader, now) {
      @sent.push(Sent { reader, month: now, mailing: now, charged: 0 })
    }
  }
}

// The Check lines of a run for this month's issue, from how things stand before it.
pub fn Model.checks(self, now: Month) -> List<Text> {
  if @is_on_record(now) {
    return match Reader.all.count(reader => @should_get(reader, now)) {
      0 => []
      1 => ["Check: this issue is still due to 1 subscriber, as a back issue."]
      else => ["Check: this issue is still due to 2 subscribers, as a back issue."]
    }
  }

  var after = copy self, lines = List<Text>()
  after.mail(now)
  for reader in Reader.all {
    if after.has(reader, now) or after.left(reader) == 0 or @is_away(reader, now) { continue }
    starts = @bought.filter(each => each.reader == reader).map(each => each.start)
    if starts.all(start => start > issue_day(now)) { continue }

    // The reason that the line gives has to be true.
    expect starts.any(start => start > issue_day(now))
    lines.push(
      "Check: {reader.name} has {after.left(reader)} remaining, "
        + "but misses this issue because their renewal starts later."
    )
  }

  lines
}

pub fn Model.list(self, now: Month) -> List<Text> {
  @sent.filter(each => each.mailing == now).map(each => {
    id = each.reader.name
    kind = if each.month == now { "current" } else { "back issue" }
    "{id}|Dr {id}|{@address(each.reader)}|{each.month}|{kind}|{each.charged}"
  })
}

pub fn Model.summary(self, now: Month) -> Text {
  copies = @sent.filter(each => each.mailing == now)
  back = copies.count(each => each.month != now).with_noun("back issue", "back issues")
  readers = Set.of(copies.map(each => each.reader)).size.with_noun("subscriber", "subscribers")
  "{copies.size.with_noun("copy", "copies")} ({back}) to {readers}"
}

pub fn Model.entitlements(self) -> List<Text> {
  Reader.all.map(reader => {
    id = reader.name
    "{id}|Dr {id}|{@total_bought(reader)}|{@total_used(reader)}|{@left(reader)}"
  })
}

// How things would stand once every issue after the latest mailing had been sent.
fn Model.at_year_end(self) -> Model {
  var after = copy self
  for month in @last_mailing() + 1..13 { after.mail(month) }
  after
}

// The issue that the reader ends with.
fn Model.ending(self, reader: Reader) -> Month? {
  after = @at_year_end()
  if after.left(reader) > 0 { return none }
  after.last_charged(reader)
}

fn Model.notice_due(self, reader: Reader) -> Noticed? {
  now = try Month.of(@last_mailing())
  last = try @ending(reader)
  has_renewed =
    @bought.any(each => each.reader == reader and each.issues >= 1 and each.start > issue_day(now))
  if @is_away(reader, now) or has_renewed { return none }

  kind = match last - now {
    1 | 2 | 3 => "early"
    0 => "final"
    -1 | -2 => "lapsed"
    else => return none
  }

  bought = @total_bought(reader)
  for each in @noticed {
    if each.reader == reader and each.kind == kind and each.bought >= bought { return none }
  }

  Noticed { mailing: now, reader, kind, ends_with: last, bought }
}

fn Model.latest_notices(self) -> List<Noticed> {
  @noticed.filter(each => each.mailing == @last_mailing())
}

// Returns the lines that are printed. There has to have been a mailing.
pub fn Model.remind(edit self) -> List<Text> {
  now = @last_mailing()
  is_rerun = not @latest_notices().is_empty()
  if not is_rerun {
    @noticed += Reader.all.filter_map(reader => @notice_due(reader))
  }

  listed = @latest_notices()
  counts =
    ["early", "final", "lapsed"].map(kind => "{listed.count(each => each.kind == kind)} {kind}")
  summary = "{listed.size.with_noun("notice")} after issue {now}: {counts.join(", ")}."
  wrote = "Wrote out/notices-{date_of(issue_day(now))}.csv."
  var lines: List<Text> = if is_rerun {
    ["Already recorded {summary} Post them only once.", wrote]
  } else if listed.is_empty() {
    ["No notices are due after issue {now}."]
  } else {
    ["Recorded {summary}", wrote]
  }

  if now >= 10 {
    lines += ["", "Check: add issues to the calendar, or early notices will be late."]
  }

  lines
}

// What notices.csv holds, or none if it's missing.
pub fn Model.notice_file(self) -> Text? {
  if @noticed.is_empty() { return none }
  rows = @noticed.map(
    each => "{each.mailing},{each.reader.name},{each.kind},{each.ends_with},{each.bought}\n"
  )
  "mailing,subscriber,notice,ends_with,bought\n{rows.join("")}"
}

pub fn Model.notice_list(self) -> List<Text> {
  @latest_notices().map(each => {
    id = each.reader.name
    "{id}|Dr {id}|{@address(each.reader)}|{each.kind}|{each.ends_with}"
  })
}

pub fn Model.print_order(self) -> List<Text> {
  after = @at_year_end()
  endings = Reader.all.map(reader => @ending(reader))
  var rows = List<Text>()
  for month in @last_mailing() + 1..13 {
    copies = after.sent.filter(each => each.mailing == month)
    current = copies.count(each => each.month == month)
    ending = endings.count(each => each == month)
    rows.push("{month}|{date_of(issue_day(month))}|{current}|{copies.size - current}|{ending}")
  }

  rows
}

pub fn Model.endings(self) -> List<Text> {
  to_come = copy @at_year_end().sent[@sent.size..]
  var reminded = copy self
  if @last_mailing() > 0 { _ = reminded.remind() }
  Reader.all.map(reader => {
    id = reader.name
    copies = to_come.count(each => each.reader == reader)
    ends_with = if @ending(reader) is some(month) { "{month}" } else { "-" }
    notice = reminded.latest_notices().first_where(each => each.reader == reader)?.kind else "-"
    "{id}|Dr {id}|{@left(reader)}|{copies}|{ends_with}|{notice}"
  })
}
