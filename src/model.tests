// A plain model of a year at a magazine with two readers, which calls none of the program's code.
// Time is counted in months, and issue n comes out on the first of month n.

pub type Month = Int where 1 <= it <= 12
pub type Reader = ann | bo
type Term = Int where 0 <= it <= 6

// What the manager may change in the files before a mailing.
pub type Edit =
  | subscribe(Reader, start: Month, issues: Term)
  | move_start(which: u8, start: Month)
  | suspend(Reader, first: Month, last: Month?)
  | lift_latest_suspension

type Bought { reader: Reader, start: Int, issues: Int }
type Away { reader: Reader, first: Int, last: Int? }
type Sent { reader: Reader, month: Int, charged: Int }

pub type Model { bought: List<Bought> = [], away: List<Away> = [], sent: List<Sent> = [] }

pub fn Model.new() -> Model { Model {} }

fn weight(month: Int) -> Int {
  if month % 4 == 3 { 2 } else { 1 }
}

pub fn date_in(month: Int) -> Text { "2027-{month.zero_pad(2)}-01" }

pub fn Model.apply(edit self, change: Edit) {
  match change {
    :subscribe(reader, start, issues) => @bought.push(Bought { reader, start, issues })
    :move_start(which, start) => if not @bought.is_empty() {
      @bought[Int(which) % @bought.size].start = start
    }
    :suspend(reader, first, last) => @away.push(match last {
      some(other) => Away { reader, first: min(first, other), last: max(first, other) }
      none => Away { reader, first, last: none }
    })
    :lift_latest_suspension => _ = @away.pop()
  }
}

// The files that the manager keeps, each with its name.
pub fn Model.files(self) -> List<(Text, Text)> {
  var issues = "issue,date,counts_as\n"
  for month in 1..=12 { issues += "{month},{date_in(month)},{weight(month)}\n" }

  var subscriptions = "subscription,subscriber,start,issues\n"
  for id, each in @bought {
    subscriptions += "{id},{each.reader.name},{date_in(each.start)},{each.issues}\n"
  }

  var suspensions = "subscriber,first_day,last_day\n"
  for each in @away {
    last_day = if each.last is some(month) { date_in(month) } else { "" }
    suspensions += "{each.reader.name},{date_in(each.first)},{last_day}\n"
  }

  [
    ("issues.csv", issues),
    ("subscribers.csv", "subscriber,name,address\nann,N,A\nbo,N,A\n"),
    ("subscriptions.csv", subscriptions),
    ("suspensions.csv", suspensions),
  ]
}

fn Model.is_away(self, reader: Reader, month: Int) -> Bool {
  @away.any(each => each.reader == reader and each.first <= month <= (each.last else 12))
}

fn Model.total_bought(self, reader: Reader) -> Int {
  @bought.filter(each => each.reader == reader).sum(each => each.issues)
}

fn Model.total_used(self, reader: Reader) -> Int {
  @sent.filter(each => each.reader == reader).sum(each => each.charged)
}

// Replays each reader's year with a running credit, and sends what they should have had and
// didn't. Returns the rows of the mailing list.
pub fn Model.mail(edit self, now: Int) -> List<Text> {
  var rows = List<Text>()
  for reader in Reader.all {
    if @is_away(reader, now) { continue }

    var credit = 0
    for month in 1..=now {
      for each in @bought {
        if each.reader == reader and each.start == month { credit += each.issues }
      }

      left = @total_bought(reader) - @total_used(reader)
      if @sent.first_where(each => each.reader == reader and each.month == month) is some(earlier) {
        credit -= earlier.charged
      } else if credit > 0 and left > 0 and not @is_away(reader, month) {
        charged = if left == 1 { 1 } else { weight(month) }
        credit -= charged
        @sent.push(Sent { reader, month, charged })
        kind = if month == now { "current" } else { "back issue" }
        rows.push("{reader.name}|N|A|{month}|{kind}|{charged}")
      }
    }
  }

  rows
}

pub fn Model.entitlements(self) -> List<Text> {
  Reader.all.map(reader => {
    (bought, used) = (@total_bought(reader), @total_used(reader))
    "{reader.name}|N|{bought}|{used}|{bought - used}"
  })
}
