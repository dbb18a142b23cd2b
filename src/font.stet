// Measures text, which an SVG file can't do for itself.
import unicode

// These fonts all have the same widths.
pub const family = "Helvetica, Arial, 'Liberation Sans', sans-serif"

pub table Style | pixels: Int | is_bold: Bool {
  title         | 24          | true
  spelling      | 16          | false
  form          | 17          | true
  gloss         | 12          | false
  translation   | 16          | false
  blank_number  | 11          | false
  marker        | 11          | true
  abbreviation  | 12          | true
  note          | 12          | false
}

// The widths of the characters from the space to the tilde, in thousandths of the font's size.
const regular_widths: List<Int> = [
  278, 278, 355, 556, 556, 889, 667, 191, 333, 333, 389, 584, 278, 333, 278, 278, 556, 556, 556,
  556, 556, 556, 556, 556, 556, 556, 278, 278, 584, 584, 584, 556, 1015, 667, 667, 722, 722, 667,
  611, 778, 722, 278, 500, 667, 556, 833, 722, 778, 667, 778, 722, 667, 611, 722, 667, 944, 667,
  667, 611, 278, 278, 278, 469, 556, 333, 556, 556, 500, 556, 556, 278, 556, 556, 222, 222, 500,
  222, 833, 556, 556, 556, 556, 333, 500, 278, 556, 500, 722, 500, 500, 500, 334, 260, 334, 584,
]

const bold_widths: List<Int> = [
  278, 333, 474, 556, 556, 889, 722, 238, 333, 333, 389, 584, 278, 333, 278, 278, 556, 556, 556,
  556, 556, 556, 556, 556, 556, 556, 333, 333, 584, 584, 584, 611, 975, 722, 722, 722, 722, 667,
  611, 778, 722, 278, 556, 722, 611, 833, 722, 778, 667, 778, 722, 667, 611, 722, 667, 944, 667,
  667, 611, 333, 278, 333, 584, 556, 333, 556, 611, 556, 611, 556, 333, 611, 611, 278, 278, 556,
  278, 889, 611, 611, 611, 611, 389, 556, 333, 611, 556, 778, 556, 556, 500, 389, 280, 389, 584,
]

// Beyond ASCII this is an estimate. The page tells the viewer how wide each text is, so a poor
// estimate or another font stretches the letters, but never makes them overlap.
fn char_width(c: Char, is_bold: Bool) -> Int {
  match c {
    ' '..='~' => if is_bold { bold_widths[Int(c) - 32] } else { regular_widths[Int(c) - 32] }
    '‘' | '’' | 'ʼ' => 250
    '“' | '”' | '¡' | 'ʔ' => 370
    '—' | '…' => 1000
    else => [0, 600, 1000][unicode.char_width(c)]
  }
}

// Returns the width of `text` in pixels. An accented letter is as wide as its plain one.
pub fn Style.exact_width(self, text: Str) -> F64 {
  var thousandths = 0
  for c in unicode.nfd(text).chars { thousandths += char_width(c, @is_bold) }
  F64(thousandths * @pixels) / 1000.0
}

pub fn Style.width(self, text: Str) -> Size {
  @exact_width(text).ceil().to_int() else panic("a text's width is a modest number")
}

expect Style.gloss.exact_width("Wi") == 13.992
expect Style.form.width("ñan") == Style.form.width("nan")
expect Style.translation.width("家") == 16
