// A CSV file as staff save it from a spreadsheet, with errors that name the row and the column.
import csv
import unicode
import ./amounts { hundredths }
import ./names { looks_blank, name_key }
import ./round { Cents, Score, Year }

// `row` is the number that a spreadsheet shows, or none if the whole file is at fault.
pub data Mistake { row: Int?, message: Text }

// Column names are in lower case, with underscores for spaces. Cells are trimmed, and one that
// looks blank is empty.
pub type Sheet { pub readonly columns: List<Text>, pub readonly rows: List<Row> }
pub type Row { pub readonly number: Int, cells: Map<Text, Text> }

// An unknown column is refused, since a misspelled year or restriction mustn't be passed over.
pub fn read(bytes: [u8], required: [Str], is_optional: fn(Str) -> Bool) -> Sheet {
  text = bytes.utf8() else fail Mistake { row: none, message: "it isn't UTF-8 text" }
  records = parse(text) catch e { fail Mistake { row: none, message: "{e}" } }
  (header_row, header) = records.first() else fail Mistake { row: none, message: "it's empty" }
  columns = header.map(name => name_key(name).replace(" ", "_"))
  for at, column in columns {
    if column == "" or column == "notes" { continue }
    if not required.has(column) and not is_optional(column) {
      fail Mistake { row: header_row, message: "\"{header[at]}\" isn't a known column" }
    }

    if columns[..at].has(column) {
      fail Mistake { row: header_row, message: "there are two \"{column}\" columns" }
    }
  }

  if required.first_where(name => not columns.has(name)) is some(name) {
    fail Mistake { row: header_row, message: "there's no \"{name}\" column" }
  }

  rows = records[1..].map(((number, cells)) => {
    if cells.size != columns.size {
      message = "it has {cells.size.with_noun("cell", "cells")}, but the header has {columns.size}"
      fail Mistake { row: number, message }
    }

    var row = Row { number, cells: Map() }
    for at, cell in cells {
      if columns[at] == "" and cell != "" {
        fail row.mistake("\"{cell}\" is in a column with no name")
      }

      row.cells[columns[at]] = cell
    }

    row
  })

  Sheet { columns, rows }
}

// Leaves out the rows that have nothing in them.
fn parse(text: Str) -> List<(Int, List<Text>)> {
  var reader = csv.reader(text, ','), records = List<(Int, List<Text>)>()
  while reader.next() {
    cells: List<Text> =
      reader.row.map(cell => if looks_blank(cell) { "" } else { copy unicode.trim(cell) })
    if cells.any(cell => cell != "") { records.push((reader.row_number, cells)) }
  }

  records
}

pub fn Row.mistake(self, message: Str) -> Mistake { Mistake { row: @number, message } }

// Returns none if the cell is blank, or the sheet has no such column.
pub fn Row.optional(self, column: Str) -> Str? {
  cell = try @cells.get(column)
  if cell == "" { none } else { cell }
}

pub fn Row.text(self, column: Str) -> Str {
  @optional(column) else fail @mistake("the {column} is blank")
}

pub fn Row.cents(self, column: Str) -> Cents {
  cell = @text(column)
  hundredths(cell.trim_prefix("$"))
    else fail @mistake("\"{cell}\" under {column} should be an amount such as 12500 or 12,500.75")
}

pub fn Row.score(self, column: Str) -> Score {
  cell = @text(column)
  if hundredths(cell) is some(score) and score > 0 { return score }
  fail @mistake("\"{cell}\" under {column} should be a number above 0, with two decimals at most")
}

pub fn Row.year(self, column: Str) -> Year? {
  cell = try @optional(column)
  parse_year(cell) else fail @mistake("\"{cell}\" under {column} should be a year such as 2027")
}

pub fn parse_year(text: Str) -> Year? {
  if text.size != 4 { return none }
  Year.of(try text.parse_digits(10))
}
