// Makes up lessons for the tests, and draws them.
import sim
import ./lesson
import ./pages { Paper, Pixels }
import ./pictures { Picture }

// A sentence in which no two texts are alike.
pub data Sample {
  forms: List<Text>,
  glosses: List<Text>,
  words: List<Text>,
  links: List<(Int, Int)>,
}

pub type Count = Int where 1 <= it <= 12

pub fn any_sample(part_count: Count, word_count: Count) -> Sample {
  marks =
    List.filled_by(part_count, index => if index > 0 { sim.one_of(["", "-", "="]) } else { "" })
  Sample {
    forms: List.filled_by(part_count, index => "{marks[index]}p{index}{"ñ".repeat(Sim.below(9))}"),
    glosses: List.filled_by(
      part_count,
      index => "{marks[index]}g{index}{"m".repeat(Sim.below(9))}",
    ),
    words: List.filled_by(word_count, index => "w{index}{"m".repeat(5 + Sim.below(5))}"),
    links: List.filled_by(Sim.below(11), _ => (Sim.below(part_count), Sim.below(word_count))),
  }
}

pub fn Sample.source(self) -> Text {
  groups = @links.map(link => "#{link.0 + 1} > #{link.1 + 1}").join("; ")
  """
    quechua: {@forms.join(" ").replace(" -", "-").replace(" =", "=")}
    gloss: {@glosses.join(" ").replace(" -", "-").replace(" =", "=")}
    translation: {@words.join(" ")}
    links: {groups};

    """
}

pub fn pages_of(source: Str, paper: Paper) -> List<Picture> {
  entered = lesson.read(source)
  pages.draw(entered, pages.space_sentences(entered, paper.width), paper)
    .map(svg => pictures.read(svg))
}

pub fn page_of(source: Str, width: Pixels) -> Picture {
  pages_of(source, Paper { width, height: none })[0]
}
