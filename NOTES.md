# Notes

## Open questions about the spec
None.

## Rules that must always hold
1. Every word part stands directly above its own gloss.
2. If my parts and glosses don't match in number, I'm told where, whichever of the three hyphens I
   used, and get no page that guesses.
3. Both languages read in the order that I wrote them, with nothing lost, repeated, overlapping or
   past the margin.
4. A sentence takes the fewest lines that it fits in, and no other breaks with that many lines cut
   fewer links.
5. The page shows exactly the links that I entered. Each is a drawn line or, if a break cuts it,
   the same marker at both ends.
6. A page's key lists each abbreviation that can be read in a gloss on that page once, and no others.
7. A practice page never gives an answer away. Two lessons that differ only in what's under the same
   blanks, with the same links, give the same pages, byte for byte.
8. Writing each printed answer in the blank with its number gives back my sentence exactly.
9. What's spelled out is my own Quechua, in my order, and loses nothing but joining marks and zero
   suffixes. It's never printed over anything else or past the margin.
10. With or without `--spelling`, each sentence has the same lines, breaks, links and markers.
11. A name with a joining mark never links some other part when the sentence has one of that name and
    mark.
12. My lesson gives the same pages, answers and messages, whether its lines end in LF, CR LF, a lone
    CR, U+0085, U+2028 or U+2029.

On a practice page, rules 1 to 5 hold with each blank standing in for its answer.

## Other rules that a user would notice
- A break may fall inside a Quechua word, between any two parts, and a line may hold only one
  language.
- A link is one word part with one word of the translation. Two parts that are both joined to three
  words make six links, though they're drawn as one bundle.
- Among breaks that tie on lines and cut links, the fewest split Quechua words win, then the most
  evenly filled lines, and then the fuller earlier line. A word counts once, however many breaks
  fall inside it.
- A page has margins of 40 pixels, and sentence numbers hang in a gutter of 32, so a line is 112
  pixels narrower than the page. Only sentence and page numbering goes into the margins.
- A part or a word that's wider than a line is a mistake, which says how much wider the page has to
  be. A word is at least 18 pixels wide for each bundle that ends on it, to leave room for markers.
  On a practice page only what's shown is measured, but the message quotes what was typed.
- The two messages about mismatched counts group only their first count in threes, as in "the
  Quechua has 1,001 words, but the gloss has 1000".
- A message quotes a Quechua word or a gloss with `-`, whichever hyphen it was typed with.
- Warnings come in the order of their lines, and from left to right within a line. One about marks
  has the gloss's line number, and one about an abbreviation has the Quechua line's. A lesson with
  mistakes gets no warnings.
- A link's name that matches several parts or words is a mistake, as `#1` is in "my #1 song". A
  repeated link counts once.
- A part or a word that's only punctuation, such as a dash, is named in full or by its position. So
  punctuation alone before a `#` is a name, and `(#2` is the second "(".
- Parts share a bundle, and its color, when they're linked to exactly the same words. A part with no
  link is gray. Colors repeat after ten bundles.
- Marker letters start again at "a" in each sentence. A part and a word with the same letter are
  always linked.
- An abbreviation is a piece of a gloss that's defined or all in capitals, apart from "I". A leading
  1, 2 or 3 is a person, so 1SG lists both 1 and SG. One that isn't defined gets a warning, and is
  listed as "(not defined)".
- An accent may be typed with its letter or as a combining mark, and the abbreviation is the same.
  The key and messages write it composed. Capitals and accents count, so ÉNF isn't ENF or Énf.
- A number is one to three digits and then groups of exactly three, each after a comma or a period.
  What's beside it is read as usual, so `3.1,000` lists 3, and `1,000PL` lists PL.
- A key is alphabetical down each column in turn, ignoring capitals and accents, so Ñ goes with N.
  It has at most one column for each 200 pixels of a line, or just one if a line is shorter.
- A title never has a page to itself, so the first sentence begins under it, even if that splits it.
- A sentence after the first starts a new page if that keeps it whole. A page that's too short for
  one line and its key, with any title and spelling, is made taller.
- A spelling is never parted from its sentence's first line or split between pages, so a very long
  one makes its page taller. It counts as part of the sentence when that's kept whole.
- After a zero sign, `ʼ` counts as punctuation, and a symbol doesn't. So `ri-0+` is spelled `ri0+`.
  A sign with punctuation before it, as in `ri-(∅)`, is spelled too.
- Saving replaces pages of the same name, one at a time. Higher-numbered pages from an earlier run
  are left alone, with a warning if they're of the same kind, study or practice.
- Saving isn't all or nothing. A run that's stopped leaves whole pages, some new and some old, and
  perhaps a hidden temporary file.
- A lesson that's itself named like a page is protected from being saved over only if it's given as
  FILE, and not on standard input.
- A blank's number comes right after its line, before any closing punctuation. A row grows taller
  only in the tiers where it has a blank.
- Beside a blank, `ʼ` counts as punctuation, as it does in a link's name. A symbol keeps any marks
  that combine with it, so an emoji is never cut in two. The zero suffix `-∅` is never hidden,
  but `-Ø`, `-ø` and `-0` are, like any letter or digit.
- A closing bracket's partner is the nearest unclosed one of its kind in the same part, gloss or
  word. An answer never has just one of a pair, even if pairs cross, so `[(a]b)` is hidden whole.
- Names in `--hide` and `--only` have to match in capitals, and a space beside a comma is part of the
  name. Accents may be typed in either way. If an option is given twice, the last one counts.
- An unused name in `--only`, or a run with no blank, is refused before any widths are measured, and
  gets no warnings. The message quotes every unused name.
- The title is never hidden, and warnings quote the lesson even where it's hidden.
