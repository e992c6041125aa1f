// Reads and writes numbers of two places, whether they're money, hours or percentages.

// Reads 22.50 or 22,50.
pub fn read_number<D: Decimal>(text: Str) -> D? {
  number = text.trim().replace(",", ".")

  // 1,200 could be twelve hundred, so it mustn't pass as 1.20.
  if (number.cut('.').1 else "").size > 2 { return none }
  D.read(number)
}

// Leaves off the zeros that end a number of two places, such as 37.50.
pub fn short_text<D: Decimal>(number: D) -> Text {
  text = number.text()
  text.strip_suffix(".00") else text.strip_suffix("0") else text
}
