// Money is counted in whole cents, so nothing is ever rounded.

// What one line may claim, or one limit allow. The ceiling keeps a month's sums from overflowing.
pub type Amount = Int where 1 <= it <= 1_000_000_000

pub table Currency | code: Str | sign: Str {
  dollar           | "USD"     | "$"
  euro             | "EUR"     | "€"
  pound            | "GBP"     | "£"
}

// Writes an amount for a person, as in $1,234.50.
pub fn Currency.show(self, cents: Int) -> Text {
  minus = if cents < 0 { "−" } else { "" }
  "{minus}{@sign}{(cents / 100).abs().with_commas()}.{(cents % 100).abs().zero_pad(2)}"
}

// Whether a cell has just the whole units of an amount, a point, and two digits for its cents.
pub spec fn spells(cell: [u8], cents: Int) -> Bool {
  opaque

  point = cell.size - 3
  point > 0
    and cell[point] == '.'
    and cell[..point].parse_digits(10) is some(whole)
    and cell[point + 1..].parse_digits(10) is some(fraction)
    and whole * 100 + fraction == cents
}

// Writes an amount for a field or a file, as in 1234.50.
pub fn plain(cents: Int) -> Text {
  require cents >= 0
  claim spells(result, cents)

  "{cents / 100}.{(cents % 100).zero_pad(2)}"
}

expect plain(123_405) == "1234.05"
expect Currency.dollar.show(123_450) == "$1,234.50"
expect Currency.euro.show(5) == "€0.05"
expect Currency.pound.show(-99) == "−£0.99"
