// Numbers as they're written in a pasted list.
import ./scene { Shift, Words }

// Returns none if the cell is malformed, or outside a scene's limits.
pub fn read_words(cell: Str) -> Words? {
  count = try cell.replace(",", "").parse_digits(10)
  if cell.has(',') and cell != count.with_commas() { return none }
  Words.of(count)
}

pub fn read_shift(cell: Str) -> Shift? {
  if (cell.strip_prefix("-") else cell.strip_prefix("−")) is some(digits) {
    return Shift.of(-(try digits.parse_digits(10)))
  }

  Shift.of(try (cell.strip_prefix("+") else cell).parse_digits(10))
}

test "words are a whole number, with or without commas between thousands" {
  expect ["0", "007", "1200", "1,200", "1,000,000"].map(cell => read_words(cell) else -1)
    == [0, 7, 1200, 1200, 1_000_000]
  for cell in [
    "1,5", "12,00", "1000,000", ",100", "100,", "0,100", "1,,000", ",", "1.5", "1 000", "1e3",
    "1_000", "+5", "-5", "ten", "1000001", "99999999999999999999999",
  ] {
    expect read_words(cell) is none
  }
}

test "a shift may be signed with a plus, a hyphen or a minus" {
  expect ["5", "+2", "-1", "−5", "-0"].map(cell => read_shift(cell) else 99) == [5, 2, -1, -5, 0]
  for cell in ["6", "−6", "+", "−", "+-1", "--1", "+ 1", "1.0", "2+", "-99999999999999999999999"] {
    expect read_shift(cell) is none
  }
}
