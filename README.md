# Word Parts Across Translation

`wordparts` makes SVG study pages from Quechua sentences. It sets each word part above its gloss,
and draws colored links from the parts to the words of a free translation. A long sentence is broken
into the fewest lines that hold both languages, at the places that cut the fewest links. A cut link
gets the same letter at both ends, and each page has a key to its abbreviations. The same lesson
can give practice pages, with blanks to fill in, and their answers.

## Running it

    stet build -o tmp/wordparts
    tmp/wordparts examples/lesson.txt --out tmp/pages
    tmp/wordparts examples/lesson.txt --width 500 > tmp/lesson.svg

With `--out`, it saves page-001.svg and so on, which are A4 unless you give `--width` or `--height`
in pixels. Without it, it prints one long page. With no file, it reads standard input.

Mistakes in the lesson are listed by line, nothing is drawn, and the exit code is 1. It's 2 for a
wrong option, a file that can't be read or saved, or output that can't be written. If only the
summary is lost, the saved pages stay.

## Writing a lesson

    # A line that begins with # is a comment.
    title:        At home
    abbreviation: NARR = narrative past

    quechua:     Wasi-n-kuna-pi=s puñu-sqa-ku.
    gloss:       house-3.POSS-PL-LOC=REP sleep-NARR-3PL
    translation: They say they slept in their houses.
    links:       wasi kuna > houses; n > their; pi > in
    links:       s > they#1 say; puñu sqa > slept; ku > they#2

- Each `quechua:` begins a sentence, which needs a `gloss:` and a `translation:`. The rest is
  optional.
- A line ends at LF, CR LF, a lone CR, U+0085, U+2028 or U+2029, and a lesson may mix them.
- Divide a word with `-`, or with `=` before a clitic, and divide its gloss into as many pieces. Join
  the words within one gloss with a period, as in `go.out`. A word that has `-` where its gloss
  has `=`, or the other way round, gets a warning, and is still drawn.
- In a Quechua line or a gloss, a pasted hyphen (U+2010) or no-break hyphen (U+2011) counts as `-`,
  and is drawn so. Other dashes, such as `–` and `—`, don't divide a word. A translation is drawn as
  it was typed.
- `PARTS > WORDS` links each of those parts to each of those words, and `;` separates such groups.
  Names needn't match in capitals, in which of the three hyphens they use or in the punctuation
  around them. `they#2` is the second "they", and `#2` is the second part or word of the sentence.
- A part's name that begins with `-` or `=` means only the parts of that name which have that mark,
  and `#` counts among those. In `mana=n hamu-n=chu wasi-n-man`, `=n` is the clitic, `-n#1` is the
  verb's suffix and `-n#2` is the noun's, while a plain `n#1` to `n#3` counts all three. If no part
  of that name has the mark, it's ignored, as it always is in the name of a translation's word.
  **Check an older lesson's links** if they have a name such as `-n#2`, and the sentence also has
  that name with the other mark or with none. Those used to be counted too, so the same name may now
  link another part, or be refused.
- The key knows [about 70 common abbreviations](src/abbreviations.stet). `abbreviation:` adds one,
  or changes its meaning, for the whole lesson.
- Digits that are grouped in threes, as in `1,000` or `2.500`, are a number, and add nothing to the
  key. A lone `1`, `2` or `3` is always a person, so spell out one, two and three.
- Translations are set from left to right only, so the words of Hebrew or Arabic come out reversed.

The work grows with a sentence's parts times its words, and with the square of the page's width. On
A4, a lesson of 5,000 ordinary sentences takes about 8 seconds, and one sentence of 1,000 parts and
1,000 words about 3. That sentence takes a minute at `--width 4000`, and over five at the greatest
width.

## Showing the normal spelling

    tmp/wordparts examples/lesson.txt --spelling --out tmp/pages

`--spelling` writes each sentence out whole above its first line, beside its number, on printed and
saved pages. That's your Quechua line without its joining `-` and `=`, and with one space between
words, so `"Wasi-kuna-pi=chu?" ni-n.` is spelled `"Wasikunapichu?" nin.`

A zero suffix is left out too. That's a part after a joining mark which is just `∅`, `Ø`, `ø` or `0`,
with or without punctuation after it. The punctuation stays, so `Hamu-rqa-∅.` is spelled `Hamurqa.`
A word's first part always stays, as the number `0` does.

A spelling wraps at spaces, and a word that's wider than a line is squeezed. It stays with the
sentence's first line, and isn't repeated on a later page. It takes room, so pages may end sooner or
be made taller, but each sentence keeps its lines, breaks, links and markers.

On a practice page, a sentence that has a blank in its Quechua isn't spelled, since that would give
the answer away. There's no warning of that, and the other sentences are spelled.

## Practicing

    tmp/wordparts examples/lesson.txt --hide gloss --out tmp/pages
    tmp/wordparts examples/lesson.txt --hide quechua,translation --only LOC,PL > tmp/drill.svg
    tmp/wordparts examples/lesson.txt --hide quechua,translation --only LOC,PL --answers

- `--hide` takes any of `quechua`, `gloss` and `translation`, with commas between them. Each part,
  gloss or word of those tiers becomes a blank, which is a ruled line of 96 pixels with a number.
  Punctuation and symbols at either end stay beside the blank, and what has nothing else, such as a
  dash, isn't hidden. Numbers start at 1 in each sentence, and run through its parts, then its
  glosses, then its translation.
- A round or square bracket at either end is hidden too if its partner is in the answer, and so is
  anything between it and the answer. So `(s)he` and `3(SG)` are whole answers, while both brackets
  of `(to)` stay beside the blank.
- `--only` picks the parts whose gloss uses any of the abbreviations that you list, as the key reads
  them. So `PL` picks `3PL`, and `1` picks `1.POSS` but not `1,000`. In the hidden tiers, only those
  parts, their whole glosses and the words linked to them become blanks.
- `--answers` draws nothing, and prints a line such as `(3) [1] 1.POSS [2] 3PL` for each sentence that
  has a blank. Give it the same `--hide` and `--only` as the pages.

Lines are broken afresh for what's shown, and a key lists only the abbreviations that can still be
read. With `--out`, the pages are saved as practice-001.svg and so on, and the summary counts the
blanks. They can share a folder with study pages.

These are refused, with exit code 2:
- an empty or unknown name in `--hide`, or an empty one in `--only`
- `--only` or `--answers` without `--hide`, or `--answers` with `--out`
- once the lesson has been read without mistakes, a name in `--only` that no gloss uses as an
  abbreviation, or a run that would make no blank.

## What's proved, and what's tested

The proofs cover every run that finishes. They begin once a sentence's lines have been found in the
lesson, and stop before anything is drawn, unless a rule says otherwise. Wherever a rule speaks of
widths, it trusts the program's own measurements, with their padding and gaps.

Proved:
- **Pairing.** A Quechua line and its gloss are accepted exactly when they have as many words, each
  word has as many parts as its gloss, and no part is empty. Words are divided at each of the three
  hyphens and at `=`, and nowhere else. Each part gets the gloss in its own position, and joined
  again the pieces are the words that were typed, with `-` for each hyphen. Splitting a line at its
  spaces is left to Stet's library.
- **Mistakes.** A lesson in which a mistake was found is never drawn, and reading a lesson never
  fails without listing a mistake. The messages and their line numbers are only tested.
- **Blanks.** Writing each answer in the blank with its number gives back the sentence's parts,
  glosses and words. The numbers count up from 1 through the three tiers, with one answer for each.
  Just what `--hide` and `--only` ask for becomes a blank, if an answer is found in it. Finding a
  gloss's abbreviations is only tested. So is finding the answer: that all of it is hidden, with its
  brackets' partners, and only punctuation and symbols are left beside the blank.
- **What's under a blank can't be told from the page.** Two lessons that differ only in what's under
  the same blanks give the same pages, byte for byte, if their links were typed in the same order.
  This covers the drawing too, with or without `--spelling`. The title and the warnings aren't
  hidden, so they can still show an answer.
- **Spelling.** A spelling is the words of the Quechua line, in order, with one space between them
  and with just the three hyphens, `=` and the signs of zero suffixes taken out. A sentence that has
  a blank in its Quechua has no spelling. `--spelling` doesn't change a sentence's lines or breaks.
  What counts as punctuation after a zero is only tested. So are wrapping each spelling, and putting
  it above its own sentence.
- **Breaks.** A line has the width of the page that was asked for, less 112 pixels. The chosen lines
  all fit in that. No breaks that keep both languages in order take fewer lines, and none with as
  many lines cut fewer links. A sentence is refused as too wide only if one part or word is wider
  than a line.
- **Rows.** A row is one line of a sentence, with its three tiers. The rows hold every part, with its
  gloss, and every word, or the blank that stands for it, once each and in order. Each has enough
  room, and from left to right none overlaps its neighbor or passes the margin.
- **Links.** Each link that was read joins a part and a word of its own sentence, and none counts
  twice. Links that are drawn as one branching line are a bundle, and the bundles stand for exactly
  the links that were read. An end of a bundle gets a marker exactly when one of its links leads to
  another line. A bundle has the same marker on every row, and no other bundle of the sentence has
  it. Looking up a name that's copied exactly, as `-kuna` is with its hyphen, never finds another
  part or word. If some part has a name and the joining mark that it begins with, the name never
  finds a part that lacks either. Taking off a name's number, capitals and punctuation is only
  tested. So is that the links that were read are the ones that you typed, and that each line and
  marker is drawn at the right part or word.
- **Pages.** Every row is given a place on one page, in order, and a printed lesson is one page.

Only tested:
- Finding the lesson's lines, whichever endings they have, and sorting them into sentences, and that
  every sentence that was typed is kept.
- The rest of looking up names: that a good one is accepted, and what its number, capitals, hyphens
  and punctuation do.
- The warnings: which words and abbreviations get one, and in what order.
- Reading `--hide` and `--only`, the refusals, and how the answers are printed.
- That the order in which links were typed makes no difference to a practice page.
- Measuring text. The widths of ASCII are compared with Liberation Sans's, and others are estimates.
- How ties between breaks are settled, against a search of all possible breaks.
- All of the drawing. Tests read generated study and practice pages back, with the place and color
  of every mark, and check that:
  - each row is drawn in its place
  - each part is above its gloss, and the tiers are clear of each other from top to bottom
  - no text or marker is printed over another, and only the numbering is outside the margins
  - the lines and markers show exactly the links that were entered
  - a blank is 96 pixels long, with 24 clear above it and its number beside it
  - with the printed answers written in, a practice page reads as the sentence that was typed
  - a sentence is spelled once, in lines that are filled from the left, above its first row and on
    the same page, and the rows, links and markers are the same as without it
  - each bundle has one color, a part with no link is gray, and every text has enough contrast
- The key: which abbreviations it lists, in what order and columns, and beside which meanings.
- Where pages end, against a plain model, and their numbering, and saving them.
- The exit codes.

Checked at run time: indexes and arithmetic.
