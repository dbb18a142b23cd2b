// Adds up each printable ASCII character's code times its width, in thousandths of the font's size.
fn checksum(style: Style) -> F64 {
  var total = 0.0
  for code in 32..127 {
    width = style.exact_width("{Char(u8(code))}")
    total += F64(code) * (width * 1000.0 / F64(style.pixels)).round()
  }

  total
}

// These sums were taken from the font files of Liberation Sans.
test "the widths of ASCII characters are the font's own" {
  style = each(Style.all)
  expect checksum(style)
    == if style is :title | :form | :marker | :abbreviation { 4_160_423.0 } else { 3_946_269.0 }
}

test "curly quotes, a long dash and other letters get about the room that they need" {
  (text, thousandths) =
    each(("’", 222.0), ("“", 333.0), ("¡", 333.0), ("¿", 611.0), ("—", 1000.0), ("…", 1000.0))
  expect 0.85 < Style.gloss.exact_width(text) / (0.012 * thousandths) < 1.15
}
