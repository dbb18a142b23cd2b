# Notes

## Open questions about the spec
None.

## Rules that must always hold
1. Every word part stands directly above its own gloss.
2. If my parts and glosses don't match in number, I'm told where, whichever of the three hyphens I
   used, and get no page that guesses.
3. Both languages read in the order that I wrote them, with nothing lost, repeated, overlapping or
   past the margin.
4. A sentence takes the fewest lines that it fits in, and no other breaks with that many lines cut
   fewer links.
5. The page shows exactly the links that I entered. Each is a drawn line or, if a break cuts it,
   the same marker at both ends.
6. A page's key lists each abbreviation that can be read in a gloss on that page once, and no
others.
7. A practice page never gives an answer away. Two lessons that differ only in what's under the same
   blanks, with the same links, give the same pages, byte for byte.
8. Writing each printed answer in the blank with its number gives back my sentence exactly.
9. What's spelled out is my own Quechua, in my order, and loses nothing but joining marks and zero
   suffixes. It's never printed over anything else or past the margin.
10. With or without `--spelling`, each sentence has the same lines, breaks, links and markers.
11. A name with a joining mark never links some other part when the sentence has one of that name
and mark.
12. My lesson gives the same pages, answers and messages, whether its lines end in LF, CR LF, a lone
    CR, U+0085, U+2028 or U+2029, or in a mix of them.

On a practice page, rules 1 to 5 hold with each blank standing in for its answer.

## Other rules that a user would notice

### Reading a lesson
- In a Quechua line or a gloss, a pasted hyphen (U+2010) or no-break hyphen (U+2011) is drawn, and
  quoted in messages, as `-`. A translation is drawn as it was typed. A link's name matches with any
  of the three hyphens.
- A link is one word part with one word of the translation, and a repeated link counts once. Two
  parts that are both joined to three words make six links, though they're drawn as one bundle.
- A name's joining mark is ignored if no part of that name has it, and always in the name of a
  translation's word. A name that still matches several parts or words is a mistake, as `#1` is in
  "my #1 song".
- A part or a word that's only punctuation, such as a dash, is named in full or by its position. So
  punctuation alone before a `#` is a name, and `(#2` is the second "(".
- The apostrophe `ʼ` counts as punctuation in a link's name, beside a blank and after a zero sign.

### Abbreviations and keys
- An abbreviation is a piece of a gloss that's defined or all in capitals, apart from "I". A leading
  1, 2 or 3 is a person, so 1SG lists both 1 and SG. One that isn't defined is listed as "(not
  defined)". `--only` reads a gloss as the key does.
- In a gloss, a definition or `--only`, an accent may be typed with its letter or as a combining
  mark. The key and messages write it composed. Capitals and accents count, so ÉNF isn't ENF or Énf.
- A number adds nothing to the key. It's one to three digits and then groups of exactly three, each
  after a comma or a period. What's beside it is read as usual, so `3.1,000` lists 3, and `1,000PL`
  lists PL.
- A key is alphabetical down each column in turn, ignoring capitals and accents, so Ñ goes with N.
  It has at most one column for each 200 pixels of a line, or just one if a line is shorter.

### Lines and pages
- A page has margins of 40 pixels, and sentence numbers hang in a gutter of 32. Only sentence and
  page numbering goes into the margins.
- A break may fall inside a Quechua word, between any two parts, and a line may hold only one
  language. Among breaks that tie on lines and cut links, the fewest split Quechua words win, then
  the most evenly filled lines, and then the fuller earlier line. A word counts once, however many
  breaks fall inside it.
- A word is at least 18 pixels wide for each bundle that ends on it, to leave room for markers. On a
  practice page, only what's shown is measured.
- Parts share a bundle, and its color, when they're linked to exactly the same words. Marker letters
  start again at "a" in each sentence, and a part and a word with the same letter are always linked.
- A sentence after the first starts a new page if that keeps it whole, with its spelling. The first
  always begins under the title, even if that splits it.

### Spelling
- A zero suffix is a part after a joining mark that's just `∅`, `Ø`, `ø` or `0`, with or without
  punctuation after it, which stays. Any other sign is spelled, so `ri-0+` gives `ri0+`, `ri-(∅)`
  gives `ri(∅)`, and a word's first part always stays, as the number `0` does.
- A spelling stands beside its sentence's number. It wraps at spaces, and a word that's wider than a
  line is squeezed. It's never split between pages, or repeated on a later one.

### Blanks
- Blanks are numbered from 1 in each sentence, through its parts, then its glosses and then its
  translation. A number comes right after its line, before any closing punctuation. A row grows
  taller only in the tiers where it has a blank.
- Symbols at either end stay beside a blank, as punctuation does, and what has nothing else, such as
  a dash, isn't hidden. A symbol keeps any marks that combine with it, so an emoji is never cut in
  two.
- A round or square bracket at either end is hidden if its partner is in the answer, and so is
  anything between it and the answer. So `(s)he`, `3(SG)` and `[(a]b)` are whole answers, while both
  brackets of `(to)` stay beside the blank. A closing bracket's partner is the nearest unclosed one
  of its kind in the same part, gloss or word.

### Options, messages and saving
- Names in `--hide` and `--only` have to match in capitals and can't be empty, and a space beside a
  comma is part of the name. If an option is given twice, the last one counts.
- A run stops at the first of these that it finds, and then gives no warnings: a wrong option, the
  lesson's mistakes, unused names in `--only` (which are all quoted), no blank, and parts or words
  that are too wide. `--answers` measures no widths.
- Warnings come in the order of their lines, and from left to right within a line. One about marks
  has the gloss's line number, and one about an abbreviation has the Quechua line's.
- The summary counts any blanks, and groups its counts in threes. A message about mismatched counts
  groups only its first, as in "the Quechua has 1,001 words, but the gloss has 1000".
- Saving replaces pages one at a time, and saves none if one would replace the lesson's FILE.
  Higher-numbered pages from an earlier run are left alone, with a warning if they're of the same
  kind, study or practice. The saved pages stay even if the summary can't be written.
