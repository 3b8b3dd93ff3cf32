// Reads the coordinator's CSV files, and says where a mistake is.
import csv
import unicode
import ./fraction { Fraction }
import ./lots { Number, Quantity }

pub data Mistake { file: Text, line: Int, message: Text }

pub Mistake is Shown {
  fn text(self) -> Text { "{@file}, line {@line}: {@message}" }
}

pub type Row { file: Text, pub readonly line: Int, cells: Map<Text, Text> }

// The header has to name each of `columns`, in any order. It may have others too.
pub fn rows(file: Str, text: Str, columns: [Str]) -> List<Row> {
  var reader = csv.reader(text, ','), found = List<Row>()
  names = column_names(file, edit reader)
  for name in names {
    if not name.is_empty() and names.count(other => other == name) > 1 {
      fail Mistake { file, line: reader.line, message: "two columns are called {name}" }
    }
  }

  if columns.first_where(column => not names.any(name => name == column)) is some(missing) {
    message = "there's no {missing} column (the header needs {columns.join(",")})"
    fail Mistake { file, line: reader.line, message }
  }

  while next_cells(file, edit reader) is some(cells) {
    if cells.size != names.size {
      message =
        "this row has {cells.size.with_noun("cell", "cells")}, but the header has {names.size}"
      fail Mistake { file, line: reader.line, message }
    }

    var row = Row { file, line: reader.line, cells: Map() }
    for at, name in names { row.cells[name] = cells[at] }
    found.push(row)
  }

  found
}

fn column_names(file: Str, edit reader: csv.Reader) -> List<Text> {
  header = next_cells(file, edit reader) else []
  header.map(name => unicode.name_key(name).replace(" ", "_"))
}

// Some of a row's cells, each with the name of its column.
pub type Cells = List<(Text, Text)>

// Replaces each row that starts on one of these lines by any number of copies, which differ from it
// in the given cells. All else stays as it was written. `rows` has to have accepted the text.
pub fn replace_rows(file: Str, text: Str, replacements: Map<Int, List<Cells>>) -> Text {
  var reader = csv.reader(text, ','), changes = List<csv.Change>()
  names = column_names(file, edit reader)
  while next_cells(file, edit reader) is not none {
    copies = replacements.get(reader.line) else continue
    if copies.is_empty() { changes.push(:remove(reader.row_number)) }
    for at, cells in copies {
      is_in_place = at == copies.size - 1
      var row = copy reader.row
      for (name, value) in cells {
        column = names.find(name) else panic("the file has that column")
        row[column] = value
        if is_in_place { changes.push(:set(reader.row_number, column, value)) }
      }

      if not is_in_place { changes.push(:insert(reader.row_number, row)) }
    }
  }

  // A writer for people would put a ' before some cells, which `rows` would read as part of them.
  csv.with_changes(text, csv.Writer.for_programs(','), changes) catch _ {
    panic("the text has just been read")
  }
}

// Skips rows of empty cells, which spreadsheets leave behind.
fn next_cells(file: Str, edit reader: csv.Reader) -> List<Text>? {
  loop {
    has_row = reader.next() catch e {
      fail Mistake { file, line: e.line, message: "{e.kind.message()}" }
    }

    if not has_row { return none }
    cells = reader.row.map(cell => Text(unicode.trim(cell)))
    if cells.any(cell => not cell.is_empty()) { return cells }
  }
}

pub fn Row.mistake(self, message: Str) -> Mistake { Mistake { file: @file, line: @line, message } }

// A column that the file doesn't have is blank.
pub fn Row.cell(self, column: Str) -> Text { @cells.get(column) else "" }

pub fn Row.required(self, column: Str) -> Text {
  cell = @cell(column)
  if cell.is_empty() { fail @mistake("{column} is blank") }
  cell
}

// A name in the form that it's compared in, so that "Rice" and "rice" are the same.
pub fn Row.key(self, column: Str) -> Text { unicode.name_key(@required(column)) }

pub fn Row.quantity(self, column: Str) -> Quantity {
  cell = @required(column)

  // A spreadsheet only writes an exponent once it has dropped digits.
  if not cell.bytes.all(byte => byte.is_digit() or byte == '.')
      or cell.count(".") > 1
      or cell == "." {
    fail @mistake("{column} is \"{cell}\", but must be 0 or more, written like 1200 or 2.5")
  }

  number = Number.read(cell)
    else fail @mistake("{column} is \"{cell}\", which is too large or has over 6 decimal places")
  Quantity.of(number) else panic("a number with no sign isn't negative")
}

pub fn Row.positive(self, column: Str) -> Fraction {
  claim if succeeds {
    result.top() > 0 and result.value().equals(lots.value_of(@quantity(column)))
  }

  quantity = @quantity(column)
  if quantity == 0 { fail @mistake("{column} must be more than 0") }
  exactly(quantity)
}

pub fn exactly(number: Number) -> Fraction {
  claim result.value().equals(lots.value_of(number))

  Fraction(number.units, 1_000_000)
}

// Returns none if it's negative, or too large for a cell.
pub fn rounded_down(amount: Fraction) -> Quantity? {
  Quantity.of(Number.units(try amount.times(Fraction(1_000_000)).floor().to_int()))
}
