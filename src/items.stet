// What every page is made of: parts, glosses and words, any of which may be a blank. This measures
// and draws them too.
import markup
import ./breaks { Link }
import ./font { Style }
import ./lesson { Sentence }
import ./svg { Pen }

// `before` and `after` are the punctuation and symbols that stay beside it.
pub data Blank { before: Text, number: Size, after: Text }

// What's shown of a part, a gloss or a word.
pub type Item = text(Text) | blank(Blank)

// What's shown of a part and its gloss.
pub data Pair { form: Item, gloss: Item, is_suffix: Bool }

// All that a page may know of a sentence. It holds no answers, so a page can't give one away.
pub type View {
  pub readonly parts: List<Pair>,
  pub readonly words: List<Item>,
  pub readonly links: List<Link>,
}
  claim breaks.are_within(@links, @parts.size, @words.size)

pub fn View.new(take parts: List<Pair>, take words: List<Item>, links: [Link]) -> View {
  proved require breaks.are_within(links, parts.size, words.size)

  View { parts, words, links }
}

// A study page shows a sentence just as it was typed.
pub fn View.as_typed(sentence: Sentence) -> View {
  claim result.parts.size == sentence.parts.size and result.words.size == sentence.words.size
  claim result.links == sentence.links
  claim every at, it in sentence.parts {
    result.parts[at]
      == Pair { form: :text(it.form), gloss: :text(it.gloss), is_suffix: it.is_suffix }
  }

  claim every at, word in sentence.words { result.words[at] == :text(word) }

  View {
    parts: sentence.parts.map(it => Pair {
      form: :text(it.form),
      gloss: :text(it.gloss),
      is_suffix: it.is_suffix,
    }),
    words: sentence.words.map(word => Item.text(word)),
    links: sentence.links,
  }
}

const rule_length = 96
const gap = 2  // This keeps a blank's number and punctuation off its ruled line.

fn number_of(blank: Blank) -> Text { "[{blank.number}]" }

fn room_for(punctuation: Str, style: Style) -> Size {
  if punctuation.is_empty() { 0 } else { style.width(punctuation) + gap }
}

pub fn width(item: Item, style: Style) -> Size {
  match item {
    :text(text) => style.width(text)
    :blank(blank) => {
      room_for(blank.before, style)
        + rule_length
        + room_for(number_of(blank), :blank_number)
        + room_for(blank.after, style)
    }
  }
}

// From left to right, a blank has its opening punctuation, its ruled line, its number and its
// closing punctuation.
fn draw_blank(blank: Blank, style: Style, left: Int, y: Int) -> Html {
  number = number_of(blank)
  rule_left = left + room_for(blank.before, style)
  number_right = rule_left + rule_length + room_for(number, :blank_number)
  right = number_right + room_for(blank.after, style)

  var shapes = List<Html>()
  if not blank.before.is_empty() { shapes.push(Pen { style, x: left, y }.write(blank.before)) }
  shapes.push(
    "<rect class='blank' x='{rule_left}' y='{y}' width='{rule_length}' height='1' fill='{svg.ink}'/>\n"
  )
  shapes.push(Pen { style: :blank_number, x: number_right, y, anchor: :end }.write(number))
  if not blank.after.is_empty() {
    shapes.push(Pen { style, x: right, y, anchor: :end }.write(blank.after))
  }

  "{shapes}"
}

// The item is centered on `x`, and `y` is its baseline.
pub fn draw(item: Item, style: Style, x: Int, y: Int) -> Html {
  match item {
    :text(text) => Pen { style, x, y, anchor: :middle }.write(text)
    :blank(blank) => draw_blank(blank, style, x - width(item, style) / 2, y)
  }
}
