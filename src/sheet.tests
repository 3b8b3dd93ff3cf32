fn problem(text: Str) -> Text {
  {
    for row in rows("a.csv", text, ["item", "quantity"]) { _ = row.positive("quantity") }
  } catch e {
    return "{e}"
  }

  "none"
}

test "a file is read as a spreadsheet exports it" {
  text = "\u{feff}Quantity, Item ,Buy in,,\r\n,,,,\r\n 2.5 ,\"Rice, WHITE\",,,\r\n"
  [row] = rows("a.csv", text, ["item", "quantity", "buy_in"]) else panic("there's one row")
  expect row.line == 3 and row.key("item") == "rice, white"
  expect row.positive("quantity") == Fraction(5, 2)
}

test "a file's shape is checked" {
  expect problem("") == "a.csv, line 1: there's no item column (the header needs item,quantity)"
  expect problem("item,quantity,Item") == "a.csv, line 1: two columns are called item"
  expect problem("item,quantity\nrice,1,200")
    == "a.csv, line 2: this row has 3 cells, but the header has 2"
  expect problem("item,quantity\n\nrice")
    == "a.csv, line 3: this row has 1 cell, but the header has 2"
  expect problem("item,quantity\n\"rice,1").starts_with("a.csv, line 2: ")
}

test "a number is never guessed at" {
  cell = each("1,200", "-1", "1e3", "1.2.3", ".", "ten")
  expect problem("item,quantity\nrice,\"{cell}\"")
    == "a.csv, line 2: quantity is \"{cell}\", but must be 0 or more, written like 1200 or 2.5"
}

test "a number has to be there, and in range" {
  expect problem("item,quantity\nrice,") == "a.csv, line 2: quantity is blank"
  expect problem("item,quantity\nrice,0.0") == "a.csv, line 2: quantity must be more than 0"
  cell = each("0.0000001", "10000000000000")
  expect problem("item,quantity\nrice,{cell}")
    == "a.csv, line 2: quantity is \"{cell}\", which is too large or has over 6 decimal places"
}
