# Word Parts Across Translation

`wordparts` makes SVG study pages from Quechua sentences. It sets each word part above its gloss,
and draws colored links from the parts to the words of a free translation. A long sentence is broken
into the fewest lines that hold both languages, at the places that cut the fewest links. A cut link
gets the same letter at both ends, and each page has a key to its abbreviations.

## Running it

    stet build -o tmp/wordparts
    tmp/wordparts examples/lesson.txt --out tmp/pages
    tmp/wordparts examples/lesson.txt --width 500 > tmp/lesson.svg

With `--out`, it saves page-001.svg and so on, which are A4 unless you give `--width` or `--height`
in pixels. Without it, it prints one long page. With no file, it reads standard input.

Mistakes in the lesson are listed by line, nothing is drawn, and the exit code is 1. It's 2 for a
wrong option, or a file that can't be read or saved.

## Writing a lesson

    # A line that begins with # is a comment.
    title:        At home
    abbreviation: NARR = narrative past

    quechua:     Wasi-n-kuna-pi=s puñu-sqa-ku.
    gloss:       house-3.POSS-PL-LOC=REP sleep-NARR-3PL
    translation: They say they slept in their houses.
    links:       wasi kuna > houses; n > their; pi > in
    links:       s > they#1 say; puñu sqa > slept; ku > they#2

- Each `quechua:` begins a sentence, which needs a `gloss:` and a `translation:`. The rest is
  optional.
- Divide a word with `-`, or with `=` before a clitic, and divide its gloss into as many pieces. Join
  the words within one gloss with a period, as in `go.out`.
- `PARTS > WORDS` links each of those parts to each of those words, and `;` separates such groups.
  Names needn't match in capitals or in the punctuation around them. `they#2` is the second "they",
  and `#2` is the second part or word of the sentence.
- The key knows [about 70 common abbreviations](src/abbreviations.stet). `abbreviation:` adds one,
  or changes its meaning, for the whole lesson.

The work grows with a sentence's parts times its words. A lesson of 5,000 ordinary sentences takes
about 8 seconds, and one sentence of 1,000 parts and 1,000 words about 3.

## What's proved, and what's tested

Proved, for every sentence that the program gets through:
- Given the widths of the parts and words, the chosen lines all fit. No breaks that keep both
  languages in order take fewer lines, and none with as many lines cut fewer links.
- Those lines hold every part, with its gloss, and every word, once each and in order.
- Once the Quechua and the gloss are divided into pieces, they're paired exactly when their counts
  match in every word, and then each part gets the gloss in its own position.
- The bundles stand for exactly the sentence's links.

Only tested:
- Reading the lesson, dividing its words, looking up the names in links, and measuring text.
- How ties between breaks are settled, against a search of all possible breaks.
- The drawing. Tests read generated pages back, and check that each part is above its gloss, that
  the tiers' texts keep their order without overlapping, and that the lines and markers show exactly
  the links that were entered.
- The key, the division into pages, and saving them.

Checked at run time: indexes and arithmetic, and that every part and word fits on a line by itself.
