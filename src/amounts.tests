test "amounts are read exactly, or not at all" {
  expect hundredths("12500") == 12_500_00 and hundredths("12,500.7") == 12_500_70
  expect hundredths("0.01") == 1 and hundredths("1,000,000") == 1_000_000_00
  bad = each(
    "",
    ".",
    "-1",
    "1e3",
    "1.005",
    "12,50",
    "0,500",
    "1.234,50",
    "1 000",
    "92233720368547758.08",
  )
  expect hundredths(bad) is none
}

test "an amount that's printed reads back the same" (cents: Cents) {
  expect hundredths(money(cents)) == cents and hundredths(points(cents)) == cents
}

// What the text is worth, if it has commas only between thousands, and two decimals at most.
fn written_amount(text: Str) -> Int? {
  (whole, fraction) = text.cut('.')
  groups = whole.split(',').list()
  decimals = fraction else ""
  is_grouped = 1 <= groups[0].size <= 3
    and not whole.starts_with("0")
    and groups[1..].all(group => group.size == 3)
  if (groups.size > 1 and not is_grouped) or decimals.size > 2 { return none }
  if whole == "" and decimals == "" { return none }
  "{groups.join("")}{decimals.pad_end(2, '0')}".to_int()
}

test "every short run of digits, points and commas is read as it's written, or refused" {
  var texts: List<Text> = [""]
  for _ in 0..8 {
    texts = texts.flat_map(text => ["0", "5", ".", ","].map(next => "{text}{next}"))
    expect texts.filter(text => hundredths(text) != written_amount(text)).join(" ") == ""
  }
}
