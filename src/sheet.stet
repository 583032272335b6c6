// Reads a CSV file that a person keeps in a spreadsheet, and says where its mistakes are.
import csv
import unicode

pub data Sheet { name: Text, bytes: List<u8> }

// A mistake in the row that's being read. `each_row` adds the file and the line.
pub data BadRow { message: Text }

pub data Mistake { message: Text }

fn Sheet.mistake(self, line: Int, message: Str) -> Mistake {
  Mistake { message: "{@name}, line {line}: {message}" }
}

// Two ditto marks (") in one column are valid CSV for a single cell, which holds all that's between
// them. That's at least a line break, the end of one row and the start of another.
fn Sheet.refuse_hidden_row(self, cell: Str, columns: Int, line: Int) {
  if (cell.has('\n') or cell.has('\r')) and cell.count(",") + 1 >= columns {
    fail @mistake(
      line,
      "a cell has a line break and enough commas to hide a row: "
        + "remove any ditto marks (\"), or else some of its commas",
    )
  }
}

// Returns a reader that's just past the header, which has every column of `Row` that isn't
// `optional`.
fn Sheet.open<Row: csv.Csv>(self, optional: [Str] = [], is_report: Bool = false) -> csv.Reader {
  text = @bytes.utf8() else fail Mistake { message: "{@name}: save this file as CSV in UTF-8" }
  var reader = csv.named_reader(text, ',')
  if not is_report {
    for heading in reader.names { @refuse_hidden_row(heading, reader.names.size, 1) }
  }

  reader.rename_columns(name => unicode.name_key(name))
  for column in csv.column_names<Row>() {
    if optional.has(column) { continue }
    if not reader.names.has(column) { fail @mistake(1, "there's no column \"{column}\"") }
  }

  reader
}

// The rows of empty cells that spreadsheets leave behind are ignored. The file may lack the
// `optional` columns, whose fields then get their defaults. Columns that `Row` lacks are the
// manager's own, and may hold anything but a hidden row. In a report that the program wrote, they
// hold addresses and the like, so they aren't looked at.
pub fn Sheet.each_row<Row: csv.Csv + Owned>(
  self,
  handle: fn(Row) fails BadRow,
  optional: [Str] = [],
  is_report: Bool = false,
) {
  {
    var reader = @open<Row>(optional, is_report)
    var own_columns = List<Int>()
    for at, heading in reader.names {
      if not is_report and not csv.column_names<Row>().has(heading) { own_columns.push(at) }
    }

    while reader.next() {
      if reader.row.all(cell => cell.is_blank()) { continue }
      for at in own_columns {
        @refuse_hidden_row(reader.row[at], reader.names.size, reader.line)
      }

      row = reader.decode<Row>(csv.RecordOptions { allow_missing: optional, trim_cells: true })
      handle(row) catch e { fail @mistake(reader.line, e.message) }
    }
  } catch e {
    fail match e {
      Mistake(mistake) => mistake
      csv.ParseError(bad) => @mistake(bad.line, "{bad.kind.message()}")
      csv.RecordError(bad) => @mistake(bad.line, "{bad.column}: {bad.message}")
    }
  }
}

// Returns the text that adds these rows to the end of the file, in its own order of columns and
// with its own line endings. The sheet has to have been read without a mistake.
pub fn Sheet.text_to_append<Row: csv.Csv>(self, rows: [Row]) -> Text {
  if rows.is_empty() { return "" }

  line_ending: csv.LineEnding = if @bytes.contains("\r\n") { :crlf } else { :lf }
  var writer = csv.Writer.for_programs(',', line_ending)
  {
    writer.use_header(@open<Row>().names)
    for row in rows { writer.write_record(row) }
  } catch _ {
    panic("the header was read before, and has a column for each field")
  }

  line_break = if @bytes.ends_with("\n") {
    ""
  } else if line_ending is :crlf {
    "\r\n"
  } else {
    "\n"
  }

  "{line_break}{writer.take_text()}"
}
