// Reads and prints money and scores, which are both counted in hundredths.
import ./round { Cents }

type Hundredths = Decimal(2)

// Commas have to come between thousands, so that "12,50" can't be taken for 1250. A third decimal
// is refused even if it's 0, so that "12.500" can't be taken for 12.50.
pub fn hundredths(text: Str) -> Cents? {
  plain = text.replace(",", "")
  if not plain.bytes.all(byte => byte.is_digit() or byte == '.') { return none }
  if text.has(',') and (plain.with_commas() != text or plain.starts_with("0")) { return none }
  if plain.cut('.').1 is some(decimals) and decimals.size > 2 { return none }
  Cents.of((try Hundredths.read(plain)).units)
}

pub fn money(cents: Int) -> Text { Hundredths.units(cents).text().with_commas() }

pub fn points(score: Int) -> Text { Hundredths.units(score).text().without_trailing_zeros() }
