data Stock is csv.Csv { item: Text, count: Int }

// Returns the rows, or the message about the first mistake.
fn read_stock(bytes: [u8]) -> Text {
  var rows = List<Text>()
  Sheet { name: "stock.csv", bytes }.each_row<Stock>(row => {
    if row.count == 13 { fail BadRow { message: "unlucky" } }
    rows.push("{row.item}={row.count}")
  }) catch e {
    return e.message
  }

  rows.join(" ")
}

test "a spreadsheet's habits are accepted" {
  expect read_stock("\u{feff}Note, Count ,ITEM\r\nx, 2 ,\"a, b\"\r\n,,\r\n\r\n,3,c") == "a, b=2 c=3"
}

test "a mistake names its file and line" {
  expect read_stock("") == `stock.csv, line 1: there's no column "item"`
  expect read_stock("item\n") == `stock.csv, line 1: there's no column "count"`
  expect read_stock("item,count\na,1\nb,13\n") == "stock.csv, line 3: unlucky"
  expect read_stock("item,count\na,x\n") == "stock.csv, line 2: count: must be a whole number"
  expect read_stock("item,count\na,1,2\n")
    == "stock.csv, line 2: a row has a different number of cells than the header"
  expect read_stock([0xe9]) == "stock.csv: save this file as CSV in UTF-8"
}

test "a heading can't be repeated, however it's spelled" {
  expect read_stock("item,count,{each("item", " ITEM")}\n").starts_with("stock.csv, line 1: ")
}

fn appended_to(text: Str, rows: [Stock]) -> Text {
  Sheet { name: "stock.csv", bytes: text.bytes }.text_to_append<Stock>(rows)
}

test "new rows follow the file's columns and line endings" {
  rows = [Stock { item: "a, b", count: 2 }]
  expect appended_to("item,count\n", rows) == "\"a, b\",2\n"
  expect appended_to("item,count", rows) == "\n\"a, b\",2\n"
  expect appended_to("Count,note,Item\r\n1,x,c", rows) == "\r\n2,,\"a, b\"\r\n"
  expect appended_to("item,count", []) == ""
}
