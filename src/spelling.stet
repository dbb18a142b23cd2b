// Writes a sentence's Quechua out whole, as a book would print it.
import ./practice { Pair }

// Returns none if any of the Quechua is hidden, since its spelling would give the answer away.
pub fn spell(shown: [Pair]) -> Text? {
  var spelled = ""
  for at, it in shown {
    :text(form) = it.form else return none
    if at > 0 and not it.is_suffix { spelled.add(" ") }

    // A suffix begins with its joining mark, which is always one byte by now.
    spelled.add(if it.is_suffix { form[1..] } else { form })
  }

  spelled
}
