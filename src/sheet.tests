fn read_pair(text: Str) -> Sheet {
  read(text, ["name", "first_year"], column => column == "size")
}

test "a spreadsheet's marks, spaces, capitals, notes and empty rows are accepted" {
  sheet = read_pair("\u{feff}Name, First Year,Notes,\r\n,,,\r\n\" A, B \",2027,x,\r\n")
  [row] = sheet.rows else panic("one row")
  expect row.number == 3 and row.text("name") == "A, B" and row.year("first_year") == 2027
  expect row.optional("size") is none
}

fn mistake_in(text: Str) -> Mistake? {
  _ = read_pair(text) catch e { return e }
  none
}

test "a sheet of the wrong shape is refused" {
  expect mistake_in("") == Mistake { row: none, message: "it's empty" }
  expect mistake_in("name") == Mistake { row: 1, message: `there's no "first_year" column` }
  expect mistake_in("name,frist_year")?.message == `"frist_year" isn't a known column`
  expect mistake_in("name,first_year,Name")?.message == `there are two "name" columns`
  expect mistake_in("name,first_year\n\na,1,000")
    == Mistake { row: 3, message: "it has 3 cells, but the header has 2" }
  expect mistake_in("name,first_year,\na,1,000")?.message == `"000" is in a column with no name`
  expect mistake_in("name,first_year\n\"a,1") is not none
}

test "amounts are read exactly, or not at all" {
  expect hundredths("12500") == 12_500_00 and hundredths("12,500.7") == 12_500_70
  expect hundredths("0.01") == 1 and hundredths("1,000,000") == 1_000_000_00
  bad = each(
    "",
    ".",
    "-1",
    "1e3",
    "1.005",
    "12,50",
    "0,500",
    "1.234,50",
    "1 000",
    "92233720368547758.08",
  )
  expect hundredths(bad) is none
}

test "an amount that's printed reads back the same" (cents: Cents) {
  expect hundredths(money(cents)) == cents and hundredths(points(cents)) == cents
}

// What the text is worth, if it has commas only between thousands, and two decimals at most.
fn written_amount(text: Str) -> Int? {
  (whole, fraction) = text.cut('.')
  groups = whole.split(',').list()
  decimals = fraction else ""
  is_grouped = 1 <= groups[0].size <= 3
    and not whole.starts_with("0")
    and groups[1..].all(group => group.size == 3)
  if (groups.size > 1 and not is_grouped) or decimals.size > 2 { return none }
  if whole == "" and decimals == "" { return none }
  "{groups.join("")}{decimals.pad_end(2, '0')}".to_int()
}

test "every short run of digits, points and commas is read as it's written, or refused" {
  var texts: List<Text> = [""]
  for _ in 0..8 {
    texts = texts.flat_map(text => ["0", "5", ".", ","].map(next => "{text}{next}"))
    expect texts.filter(text => hundredths(text) != written_amount(text)).join(" ") == ""
  }
}

fn all_chars() -> List<Char> {
  List.filled_by(0x20000, code => u32(code)).filter_map(code => Char.of(code))
}

test "every letter matches itself in another case" {
  strays = all_chars().filter(char => {
    others = [unicode.upper_char(char), unicode.lower_char(char), unicode.title_char(char)]
    others.any(other => other != char and name_key("{other}") != name_key("{char}"))
  })

  expect strays == []
}

// Unicode takes İ for an I with a dot above, which other marks may come before or after.
test "the four kinds of i match under any marks, and so do names that Unicode matches" {
  var names: List<Text> = [""]
  for _ in 0..4 {
    names = names.flat_map(name => {
      ["i", "İ", "ı", "ﬁ", "z", "\u{301}", "\u{307}", "\u{323}"].map(next => "{name}{next}")
    })

    for name in names {
      expect name_key(unicode.name_key(name)) == name_key(name)
      for other in ["I", "İ", "ı"] { expect name_key(name.replace("i", other)) == name_key(name) }
    }
  }
}

test "whatever a terminal can't show counts as a space, or as nothing" {
  strays = all_chars().filter(char => {
    char.is_unsafe_to_print() and name_key("a{char}b") != if char.is_space() { "a b" } else { "ab" }
  })

  expect strays == []
}
