fn read_pair(text: Str) -> Sheet {
  read(text, ["name", "first_year"], column => column == "size")
}

test "a spreadsheet's marks, spaces, capitals, notes and empty rows are accepted" {
  sheet = read_pair("\u{feff}Name, First Year,Notes,\r\n,,,\r\n\" A, B \",2027,x,\r\n")
  [row] = sheet.rows else panic("one row")
  expect row.number == 3 and row.text("name") == "A, B" and row.year("first_year") == 2027
  expect row.optional("size") is none
}

fn mistake_in(text: Str) -> Mistake? {
  _ = read_pair(text) catch e { return e }
  none
}

test "a sheet of the wrong shape is refused" {
  expect mistake_in("") == Mistake { row: none, message: "it's empty" }
  expect mistake_in("name") == Mistake { row: 1, message: `there's no "first_year" column` }
  expect mistake_in("name,frist_year")?.message == `"frist_year" isn't a known column`
  expect mistake_in("name,first_year,Name")?.message == `there are two "name" columns`
  expect mistake_in("name,first_year\n\na,1,000")
    == Mistake { row: 3, message: "it has 3 cells, but the header has 2" }
  expect mistake_in("name,first_year,\na,1,000")?.message == `"000" is in a column with no name`
  expect mistake_in("name,first_year\n\"a,1") is not none
}
