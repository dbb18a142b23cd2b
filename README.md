# Word Parts Across Translation

`wordparts` makes SVG study pages for someone who is learning Quechua. One Quechua word may need a
whole English phrase, so the program sets each part of a word above its gloss, and draws colored
links from the parts to the words of a free translation. The same lesson can give practice pages,
with blanks to fill in.

## A first lesson

Run these commands in the project's folder. They build the program, write a lesson and draw it.

```sh
stet build -o tmp/wordparts
cat > tmp/home.txt <<'END'
quechua:     Wasi-kuna-pi puñu-nku.
gloss:       house-PL-LOC sleep-3PL
translation: They sleep in the houses.
links:       wasi kuna > houses; pi > in; puñu > sleep; nku > they
END
tmp/wordparts tmp/home.txt --out tmp/pages
```

The last command prints this:

```text
Saved 1 page with 1 line. Breaks cut 0 of 5 links.
```

Open tmp/pages/page-001.svg in a browser to see the sentence, its links and a key to its
abbreviations. A longer sentence is broken into the fewest lines that hold both languages, at the
places that cut the fewest links, and a cut link gets the same letter at both ends. You can see that
by drawing [examples/lesson.txt](examples/lesson.txt).

## Writing a lesson

Each `quechua:` line begins a sentence, which needs a `gloss:` and a `translation:`. Everything else
is optional, and a sentence may have several `links:` lines.

```text
# A line that begins with # is a comment.
title:        At home
abbreviation: NARR = narrative past

quechua:     Wasi-n-kuna-pi=s puñu-sqa-ku.
gloss:       house-3.POSS-PL-LOC=REP sleep-NARR-3PL
translation: They say they slept in their houses.
links:       wasi kuna > houses; n > their; pi > in
links:       s > they#1 say; puñu sqa > slept; ku > they#2
```

**Parts and glosses.** Divide a word with `-`, or with `=` before a clitic, and divide its gloss
into as many pieces. Join the words within one gloss with a period, as in `go.out`.

**Links.** `PARTS > WORDS` links each of those parts to each of those words, and `;` separates such
groups. A name needn't match in capitals, or in the punctuation around it. If a name is repeated,
say which one you mean: `they#2` is the second "they", and `#2` is the second part or word of the
sentence. You can also tell parts apart by their joining marks. In `mana=n hamu-n=chu wasi-n-man`,
`=n` is the clitic, `-n#1` is the verb's suffix and `-n#2` is the noun's, while a plain `n#1` to
`n#3` counts all three.

**Abbreviations.** The key knows [about 70 common abbreviations](src/abbreviations.stet). An
`abbreviation:` line adds one, or changes its meaning, for the whole lesson.

## Making study pages

```sh
tmp/wordparts examples/lesson.txt --out tmp/pages
tmp/wordparts examples/lesson.txt --spelling --width 500 > tmp/lesson.svg
```

With `--out`, the program saves page-001.svg and so on. The pages are A4 unless you give `--width`
or `--height` in pixels. Without `--out`, it prints one long page. With no file, it reads the lesson
from standard input.

`--spelling` also writes each sentence out whole above its first line, as a book would print it. It
leaves out the joining marks, and zero suffixes such as `-∅`, so `Hamu-rqa-∅.` is spelled `Hamurqa.`

If the lesson has mistakes, the program lists them by line, draws nothing and exits with 1. It exits
with 2 for a wrong option, a file that can't be read or saved, or output that can't be written. An
abbreviation that isn't defined only gets a warning, as does a word that has `-` where its gloss has
`=` or the other way round, and the pages are still drawn.

## Making practice pages

```sh
tmp/wordparts tmp/home.txt --hide gloss --out tmp/pages
tmp/wordparts tmp/home.txt --hide quechua,translation --only LOC > tmp/drill.svg
tmp/wordparts tmp/home.txt --hide quechua,translation --only LOC --answers
```

- `--hide` takes any of `quechua`, `gloss` and `translation`, with commas between them. Each part,
  gloss or word of those tiers becomes a numbered blank, and the punctuation around it stays.
- `--only` picks the parts whose gloss uses any of the abbreviations that you list, so `PL` picks
  both `PL` and `3PL`. In the hidden tiers, only those parts, their whole glosses and the words
  linked to them become blanks.
- `--answers` draws nothing, and prints a line for each sentence that has a blank. Give it the same
  `--hide` and `--only` as the pages. The last command above prints `(1) [1] pi [2] in`.

Practice pages are saved as practice-001.svg and so on, so they can share a folder with study pages.
Their lines are broken afresh for what's shown, and their keys list only the abbreviations that can
still be read.

`--only` and `--answers` need `--hide`, and `--answers` can't be used with `--out`. The program also
refuses a name in `--only` that no gloss uses as an abbreviation, and a run that would make no
blank. [NOTES.md](NOTES.md) has the finer rules for lessons and pages.

## Limits

**Saving**
- Saving replaces any pages of the same name without a warning, even another lesson's. Give each
  lesson its own folder.
- A run that's stopped leaves whole pages, some new and some old, and perhaps a hidden temporary
  file.
- A lesson that's itself named like a page is protected only if you give it as a file. On standard
  input, it can be saved over.
- A lesson can't be read through a symbolic link that's in the output folder and leads out of it.
  The message says "access is denied".

**Typing a lesson**
- A lesson has to be in UTF-8. A byte order mark in mid-file is refused if it begins a line, as when
  two files are joined, and the message doesn't show the cause.
- An invisible character, such as a zero-width space or a soft hyphen, counts as a letter. `LOC`
  with one after it isn't `LOC`, and one that stands alone becomes a blank whose answer looks empty.
- Dashes such as `–` and `—` don't divide a word. So `wasi–kuna–pi` over `house–LOC` is drawn as one
  part, and the missing gloss isn't reported.
- A part may be only punctuation. In `wasi-kuna-.` over `house-PL-LOC`, the period is glossed as
  LOC.
- A name such as `-n#2` once counted every `n`, whatever its mark. In an older lesson it may now
  link another part, or be refused.

**Abbreviations**
- `1sg` and small capitals, as in `3ᴘʟ`, aren't abbreviations unless you define them. Until you do,
  they get no key entry or warning, and `--only` leaves them in sight.
- Only 1, 2 and 3 are persons. `4PL` isn't read as 4 and PL, even if you define 4, so `--only PL`
  misses it.
- A lone `1`, `2` or `3` is always a person, even in `1/2`, so write such numbers out in words.
- The apostrophe `ʼ` is a letter in an abbreviation, so `PLʼ` isn't `PL`.

**Pages**
- A page's width and height can be from 300 to 10,000 pixels. A part or a word that's wider than a
  line is a mistake, which says how much wider the page has to be.
- A page that's too short for one line and its key, with any title and spelling, is made taller.
- Colors repeat after ten bundles of links in a sentence.
- Translations are set from left to right only, so the words of Hebrew or Arabic come out reversed.
- The title is never hidden, and messages quote the lesson even where it's hidden. Either can show
  an answer.
- A sentence that has a blank in its Quechua isn't spelled, since that would give the answer away.
  There's no warning of that, and the other sentences are spelled.
- `--hide quechua` makes blanks of the zero suffixes `-Ø`, `-ø` and `-0`, but never of `-∅`.

**Speed**
- On a machine with four cores, 5,000 sentences like those of examples/lesson.txt took under a
  second to print, and about 2 seconds to save as 2,000 A4 pages.
- A very long sentence is slow on a wide page, since the work grows with its parts times its words,
  and with the square of the width. One of 1,000 parts and 1,000 words took about a second on A4,
  27 seconds at `--width 4000` and over two minutes at `--width 10000`.

## What's proved

The compiler proves these rules for every run that finishes. They begin once a sentence's lines have
been found in the lesson, and stop before anything is drawn, unless a rule says otherwise. Where a
rule depends on a job in the next section, such as measuring text, it takes that job's result on
trust.

- **Pairing.** A Quechua line and its gloss are accepted exactly when they have as many words, each
  word has as many parts as its gloss, and no part is empty. Words are divided at `-`, at its two
  pasted forms (U+2010 and U+2011) and at `=`, and nowhere else. Each part gets the gloss in its own
  position, and joined again the pieces are the words that were typed, with `-` for each hyphen.
- **Mistakes.** A lesson in which a mistake was found is never drawn, and reading a lesson never
  fails without listing a mistake.
- **Names.** A name that's copied exactly, as `-kuna` is with its hyphen, never finds another part
  or word. If some part has a name and the joining mark that it begins with, the name never finds a
  part that lacks either.
- **Links.** Each link that was read joins a part and a word of its own sentence, and none counts
  twice. Links that are drawn as one branching line are a bundle, and the bundles stand for exactly
  the links that were read. An end of a bundle gets a marker exactly when one of its links leads to
  another line. A bundle has the same marker on every line, and no other bundle of the sentence has
  it.
- **Breaks.** A line has the width of the page that was asked for, less 112 pixels, and the chosen
  lines all fit in that. No breaks that keep both languages in order take fewer lines, and none with
  as many lines cut fewer links. A sentence is refused as too wide only if one part or word is wider
  than a line.
- **Rows.** A row is one line of a sentence, with its three tiers. The rows hold every part, with
  its gloss, and every word, or the blank that stands for it, once each and in order. Each has
  enough room, and from left to right none overlaps its neighbor or passes the margin.
- **Pages.** Every row is given a place on one page, in order, and a printed lesson is one page.
- **Spelling.** A spelling is the words of the Quechua line, in order, with one space between them
  and with just the joining marks and the signs of zero suffixes taken out. A sentence that has a
  blank in its Quechua has no spelling. `--spelling` doesn't change a sentence's lines or breaks.
- **Blanks.** Writing each answer in the blank with its number gives back the sentence's parts,
  glosses and words. The numbers count up from 1 through the three tiers, with one answer for each.
  Just what `--hide` and `--only` ask for becomes a blank, if an answer is found in it.
- **What's under a blank can't be told from the page.** Two lessons that differ only in what's under
  the same blanks give the same pages, byte for byte, if their links were typed in the same order.
  This covers the drawing too, with or without `--spelling`.

Indexes and arithmetic are checked as the program runs.

## What's only tested

- **Reading.** Tests cover finding the lesson's lines, whichever endings they have, and sorting them
  into sentences with none lost. Splitting a line at its spaces is left to Stet's library.
- **Looking up names.** Tests check that a good name is accepted, what its number, capitals, hyphens
  and punctuation do, and that the links that were read are the ones that you typed.
- **Abbreviations.** Tests cover finding them in a gloss, and which ones a key lists, in what order
  and columns, and beside which meanings.
- **Finding an answer.** Tests check that all of it is hidden, with its brackets' partners, and that
  only punctuation and symbols are left beside the blank. They also check that the order in which
  links were typed makes no difference to a practice page.
- **Spelling.** Tests cover what counts as punctuation after a zero suffix, wrapping each spelling,
  and putting it above its own sentence.
- **Measuring text.** The widths of ASCII are compared with Liberation Sans's. Others are estimates.
- **Ties and page ends.** How ties between breaks are settled is compared with a search of all
  possible breaks. Where pages end, and their numbering, is compared with a plain model.
- **The command.** Tests cover the options and their refusals, the messages and their line numbers,
  the warnings and their order, the printed answers, the summary, saving and the exit codes.
- **All of the drawing.** Tests read generated study and practice pages back, with the place and
  color of every mark. They check these things:
  - Each row is drawn in its place, with each part above its gloss and the tiers clear of each
other.
  - No text or marker is printed over another, and only the numbering is outside the margins.
  - The lines and markers show exactly the links that were entered, at the right parts and words.
  - Each bundle has one color, a part with no link is gray, and every text has enough contrast.
  - A blank is 96 pixels long, with 24 clear above it and its number beside it.
  - With the printed answers written in, a practice page reads as the sentence that was typed.
  - A sentence is spelled once, in lines that are filled from the left, above its first row and on
    the same page. The rows, links and markers are the same as without the spelling.

To check all of this, run `stet prove --thorough` and then `stet test --thorough --scripts`.
