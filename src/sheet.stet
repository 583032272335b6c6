// Reads a CSV file that a person keeps in a spreadsheet, and says where its mistakes are.
import csv
import unicode

pub data Sheet { name: Text, bytes: List<u8> }

// A mistake in the row that's being read. The sheet adds the file and the line.
pub data BadRow { message: Text }

pub data Mistake { message: Text }

fn Sheet.mistake(self, line: Int, message: Str) -> Mistake {
  Mistake { message: "{@name}, line {line}: {message}" }
}

fn Sheet.bad_csv(self, cause: csv.ParseError) -> Mistake {
  @mistake(cause.line, "{cause.kind.message()}")
}

// Reads a file that the manager keeps. It may lack the `optional` columns, whose fields then get
// their defaults. Columns that `Row` lacks are the manager's own, and may hold anything but a
// hidden row.
pub fn Sheet.each_row<Row: csv.Csv + Owned>(
  self,
  handle: fn(Row) fails BadRow,
  optional: [Str] = [],
) {
  var rows = @open()
  for heading in rows.reader.names { rows.refuse_hidden_row(heading, line: 1) }
  rows.match_columns<Row>(optional)

  own_columns = rows.columns_outside<Row>()
  while rows.advance() {
    for at in own_columns {
      rows.refuse_hidden_row(rows.reader.row[at], rows.reader.line)
    }

    rows.pass_to<Row>(handle, optional)
  }
}

// Reads back a file that the program wrote. The columns that `Row` lacks hold addresses and the
// like, so they aren't looked at.
pub fn Sheet.each_report_row<Row: csv.Csv + Owned>(self, handle: fn(Row) fails BadRow) {
  var rows = @open()
  rows.match_columns<Row>()
  while rows.advance() { rows.pass_to<Row>(handle) }
}

// Returns the text that adds these rows to the end of the file, in its own order of columns and
// with its own line endings. The sheet has to have been read without a mistake.
pub fn Sheet.text_to_append<Row: csv.Csv>(self, rows: [Row]) -> Text {
  if rows.is_empty() { return "" }

  line_ending: csv.LineEnding = if @bytes.contains("\r\n") { :crlf } else { :lf }
  var writer = csv.Writer.for_programs(',', line_ending)
  {
    var existing = @open()
    existing.match_columns<Row>()
    writer.use_header(existing.reader.names)
    for row in rows { writer.write_record(row) }
  } catch _ {
    panic("the header was read before, and has a column for each field")
  }

  line_break = if @bytes.ends_with("\n") {
    ""
  } else if line_ending is :crlf {
    "\r\n"
  } else {
    "\n"
  }

  "{line_break}{writer.take_text()}"
}

// The file as it will be once `text` has been added to its end.
pub fn Sheet.followed_by(self, text: Str) -> Sheet {
  Sheet { name: @name, bytes: concat([@bytes, text]) }
}

// A sheet that's being read. Its methods fail only with a `Mistake`.
type Rows { sheet: read Sheet, reader: csv.Reader }

// Reads the headings, as they were typed.
fn Sheet.open(self) -> Rows {
  text = @bytes.utf8() else fail Mistake { message: "{@name}: save this file as CSV in UTF-8" }
  reader = csv.named_reader(text, ',') catch e { fail @bad_csv(e) }
  Rows { sheet: self, reader }
}

// Finds each column of `Row` that isn't `optional`, whatever its heading's case or spacing.
fn Rows.match_columns<Row: csv.Csv>(edit self, optional: [Str] = []) {
  @reader.rename_columns(name => unicode.name_key(name)) catch e { fail @sheet.bad_csv(e) }
  for column in csv.column_names<Row>() {
    if optional.has(column) { continue }
    if not @reader.names.has(column) { fail @sheet.mistake(1, "there's no column \"{column}\"") }
  }
}

// The positions of the columns that `Row` has no field for, once its own have been matched.
fn Rows.columns_outside<Row: csv.Csv>(self) -> List<Int> {
  var positions = List<Int>()
  for at, heading in @reader.names {
    if not csv.column_names<Row>().has(heading) { positions.push(at) }
  }

  positions
}

// Returns false if there's no next row. It skips the rows of empty cells that spreadsheets leave.
fn Rows.advance(edit self) -> Bool {
  loop {
    has_row = @reader.next() catch e { fail @sheet.bad_csv(e) }
    if not has_row { return false }
    if @reader.row.any(cell => not cell.is_blank()) { return true }
  }
}

// Gives the current row to `handle`.
fn Rows.pass_to<Row: csv.Csv + Owned>(self, handle: fn(Row) fails BadRow, optional: [Str] = []) {
  options = csv.RecordOptions { allow_missing: optional, trim_cells: true }
  row = @reader.decode<Row>(options) catch e {
    fail @sheet.mistake(e.line, "{e.column}: {e.message}")
  }

  handle(row) catch e { fail @sheet.mistake(@reader.line, e.message) }
}

// Two ditto marks (") in one column are valid CSV for a single cell, which holds all that's between
// them. That's at least a line break, the end of one row and the start of another.
fn Rows.refuse_hidden_row(self, cell: Str, line: Int) {
  if (cell.has('\n') or cell.has('\r')) and cell.count(",") + 1 >= @reader.names.size {
    fail @sheet.mistake(
      line,
      "a cell has a line break and enough commas to hide a row: "
        + "remove any ditto marks (\"), or else some of its commas",
    )
  }
}
