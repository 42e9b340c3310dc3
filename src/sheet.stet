// A CSV file as staff save it from a spreadsheet, with errors that name the row and the column.
import csv
import unicode
import ./round { Cents, Score, Year }

// `row` is the number that a spreadsheet shows, or none if the whole file is at fault.
pub data Mistake { row: Int?, message: Text }

// Column names are in lower case, with underscores for spaces. Cells are trimmed, and one that
// looks blank is empty.
pub type Sheet { pub readonly columns: List<Text>, pub readonly rows: List<Row> }
pub type Row { pub readonly number: Int, cells: Map<Text, Text> }

type Hundredths = Decimal(2)

// An unknown column is refused, since a misspelled year or restriction mustn't be passed over.
pub fn read(bytes: [u8], required: [Str], is_optional: fn(Str) -> Bool) -> Sheet {
  text = bytes.utf8() else fail Mistake { row: none, message: "it isn't UTF-8 text" }
  records = parse(text) catch e { fail Mistake { row: none, message: "{e}" } }
  (header_row, header) = records.first() else fail Mistake { row: none, message: "it's empty" }
  columns = header.map(name => name_key(name).replace(" ", "_"))
  for at, column in columns {
    if column == "" or column == "notes" { continue }
    if not required.has(column) and not is_optional(column) {
      fail Mistake { row: header_row, message: "\"{header[at]}\" isn't a known column" }
    }

    if columns[..at].has(column) {
      fail Mistake { row: header_row, message: "there are two \"{column}\" columns" }
    }
  }

  if required.first_where(name => not columns.has(name)) is some(name) {
    fail Mistake { row: header_row, message: "there's no \"{name}\" column" }
  }

  rows = records[1..].map(((number, cells)) => {
    if cells.size != columns.size {
      message = "it has {cells.size.with_noun("cell", "cells")}, but the header has {columns.size}"
      fail Mistake { row: number, message }
    }

    var row = Row { number, cells: Map() }
    for at, cell in cells {
      if columns[at] == "" and cell != "" {
        fail row.mistake("\"{cell}\" is in a column with no name")
      }

      row.cells[columns[at]] = cell
    }

    row
  })

  Sheet { columns, rows }
}

// Leaves out the rows that have nothing in them.
fn parse(text: Str) -> List<(Int, List<Text>)> {
  var reader = csv.reader(text, ','), records = List<(Int, List<Text>)>()
  while reader.next() {
    cells: List<Text> =
      reader.row.map(cell => if looks_blank(cell) { "" } else { copy unicode.trim(cell) })
    if cells.any(cell => cell != "") { records.push((reader.row_number, cells)) }
  }

  records
}

fn looks_blank(cell: Str) -> Bool {
  cell.chars.all(char => char.is_space() or is_invisible(char))
}

// Names have the same key if they differ only in case, in the spaces between their words, in
// characters that can't be seen, or in ones that look alike. Text that's pasted from a form or a
// letter often has those.
pub fn name_key(name: Str) -> Text {
  visible = unicode.split_where(name, is_invisible).join("")
  folded = unicode.nfd(unicode.name_key(unicode.words(visible).join(" ")))
  var key = "", base = ' '
  for char in folded.chars {
    plain = plain_form(char)
    if unicode.category(plain) is not :nonspacing_mark | :spacing_mark { base = plain }

    // İ has been folded to an i and a dot above, and other marks may have come between them.
    if base != 'i' or plain != '\u{307}' { key.push_char(plain) }
  }

  key
}

// Some control characters, such as a tab, are spaces.
fn is_invisible(char: Char) -> Bool {
  unicode.is_default_ignorable(char) or (unicode.category(char) is :control and not char.is_space())
}

fn plain_form(char: Char) -> Char {
  match char {
    'ı' => 'i'  // A file doesn't say whether it's Turkish, where the capital of this is I.
    '‘' | '’' => '\''
    '“' | '”' => '"'
    '\u{2010}'..='\u{2015}' => '-'
    else => char
  }
}

pub fn Row.mistake(self, message: Str) -> Mistake { Mistake { row: @number, message } }

// Returns none if the cell is blank, or the sheet has no such column.
pub fn Row.optional(self, column: Str) -> Str? {
  cell = try @cells.get(column)
  if cell == "" { none } else { cell }
}

pub fn Row.text(self, column: Str) -> Str {
  @optional(column) else fail @mistake("the {column} is blank")
}

pub fn Row.cents(self, column: Str) -> Cents {
  cell = @text(column)
  hundredths(cell.trim_prefix("$"))
    else fail @mistake("\"{cell}\" under {column} should be an amount such as 12500 or 12,500.75")
}

pub fn Row.score(self, column: Str) -> Score {
  cell = @text(column)
  if hundredths(cell) is some(score) and score > 0 { return score }
  fail @mistake("\"{cell}\" under {column} should be a number above 0, with two decimals at most")
}

pub fn Row.year(self, column: Str) -> Year? {
  cell = try @optional(column)
  parse_year(cell) else fail @mistake("\"{cell}\" under {column} should be a year such as 2027")
}

pub fn parse_year(text: Str) -> Year? {
  if text.size != 4 { return none }
  Year.of(try text.parse_digits(10))
}

// Commas have to come between thousands, so that "12,50" can't be taken for 1250. A third decimal
// is refused even if it's 0, so that "12.500" can't be taken for 12.50.
fn hundredths(text: Str) -> Cents? {
  plain = text.replace(",", "")
  if not plain.bytes.all(byte => byte.is_digit() or byte == '.') { return none }
  if text.has(',') and (plain.with_commas() != text or plain.starts_with("0")) { return none }
  if plain.cut('.').1 is some(decimals) and decimals.size > 2 { return none }
  Cents.of((try Hundredths.read(plain)).units)
}

pub fn money(cents: Int) -> Text { Hundredths.units(cents).text().with_commas() }

pub fn points(score: Int) -> Text { Hundredths.units(score).text().without_trailing_zeros() }
