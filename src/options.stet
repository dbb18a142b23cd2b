// The command line. The comments on Options and its fields are what --help prints.
import cli
import unicode
import ./papers { Paper, Pixels }
import ./practice { Hiding, Tier }

const a4_width = 794
const a4_height = 1123

// Draws Quechua sentences with their glosses and translations, as SVG study or practice pages.
pub data Options {
  file: cli.File?,           // the lesson, or standard input if it's left out
  out: cli.File?,            // save the pages in this folder, instead of printing one long page
  width: Pixels = a4_width,  // the width of a page
  height: Pixels?,           // the height of a saved page, which is A4's if it's left out
  // write each sentence out whole above its first line, unless its Quechua has a blank
  spelling: Bool,
  // make a practice page, with blanks for any of quechua,gloss,translation
  hide: Tiers?,
  // hide only the parts with these abbreviations, such as LOC,PL, and their glosses and words
  only: Abbreviations?,
  // print the answers to the blanks, and draw nothing
  answers: Bool,
}
  where height is none or out is not none, "--height needs --out",
    only is none or hide is not none, "--only needs --hide",
    not answers or hide is not none, "--answers needs --hide",
    not answers or out is none, "--answers can't be used with --out"

pub Options is cli.Cli {
  file as "FILE",
  out as "-o --out FOLDER",
  width as "--width PIXELS",
  height as "--height PIXELS",
  hide as "--hide TIERS",
  only as "--only NAMES"
}

pub type Tiers { all: List<Tier> }

pub Tiers is Shown {
  fn text(self) -> Text { @all.map(tier => copy tier.name).join(",") }
}

pub Tiers is FromText {
  misfit = "takes quechua, gloss or translation, with commas between them"

  fn read(text: Str) -> Tiers? {
    var all = List<Tier>()
    for name in text.split(',') { all.push(try Tier.from_name(name)) }
    Tiers { all }
  }
}

pub type Abbreviations { all: List<Text> }

pub Abbreviations is Shown {
  fn text(self) -> Text { @all.join(",") }
}

pub Abbreviations is FromText {
  misfit = "takes abbreviations, with commas between them, and none can be empty"

  fn read(text: Str) -> Abbreviations? {
    all = text.split(',').map(name => unicode.nfc(name))
    if all.any(name => name.is_empty()) { none } else { Abbreviations { all } }
  }
}

// Returns none for study pages.
pub fn Options.hiding(self) -> Hiding? { Hiding { tiers: try @hide?.all, only: @only?.all } }

// A printed page has no height, since it holds the whole lesson.
pub fn Options.paper(self) -> Paper {
  Paper { width: @width, height: if @out is none { none } else { @height else a4_height } }
}
