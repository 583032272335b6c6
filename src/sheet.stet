// Reads a CSV file that a person keeps in a spreadsheet, and says where its mistakes are.
import csv
import unicode

pub data Sheet { name: Text, bytes: List<u8> }

// A mistake in the row that's being read. `each_row` adds the file and the line.
pub data BadRow { message: Text }

pub data Mistake { message: Text }

fn Sheet.mistake(self, line: Int, message: Str) -> Mistake {
  Mistake { message: "{@name}, line {line}: {message}" }
}

// Returns a reader that's just past the header, which has every column of `Row` that isn't
// `optional`.
fn Sheet.open<Row: csv.Csv>(self, optional: [Str] = []) -> csv.Reader {
  text = @bytes.utf8() else fail Mistake { message: "{@name}: save this file as CSV in UTF-8" }
  var reader = csv.named_reader(text, ',')
  reader.rename_columns(name => unicode.name_key(name))
  for column in csv.column_names<Row>() {
    if optional.has(column) { continue }
    if not reader.names.has(column) { fail @mistake(1, "there's no column \"{column}\"") }
  }

  reader
}

// Other columns are ignored, and so are the rows of empty cells that spreadsheets leave behind.
// The file may lack the `optional` columns, whose fields then get their defaults.
pub fn Sheet.each_row<Row: csv.Csv + Owned>(
  self,
  handle: fn(Row) fails BadRow,
  optional: [Str] = [],
) {
  {
    var reader = @open<Row>(optional)
    while reader.next() {
      if reader.row.all(cell => cell.is_blank()) { continue }
      row = reader.decode<Row>(csv.RecordOptions { allow_missing: optional, trim_cells: true })
      handle(row) catch e { fail @mistake(reader.line, e.message) }
    }
  } catch e {
    fail match e {
      Mistake(mistake) => mistake
      csv.ParseError(bad) => @mistake(bad.line, "{bad.kind.message()}")
      csv.RecordError(bad) => @mistake(bad.line, "{bad.column}: {bad.message}")
    }
  }
}

// Returns the text that adds these rows to the end of the file, in its own order of columns and
// with its own line endings. The sheet has to have been read without a mistake.
pub fn Sheet.text_to_append<Row: csv.Csv>(self, rows: [Row]) -> Text {
  if rows.is_empty() { return "" }

  line_ending: csv.LineEnding = if @bytes.contains("\r\n") { :crlf } else { :lf }
  var writer = csv.Writer.for_programs(',', line_ending)
  {
    writer.use_header(@open<Row>().names)
    for row in rows { writer.write_record(row) }
  } catch _ {
    panic("the header was read before, and has a column for each field")
  }

  line_break = if @bytes.ends_with("\n") {
    ""
  } else if line_ending is :crlf {
    "\r\n"
  } else {
    "\n"
  }

  "{line_break}{writer.take_text()}"
}
