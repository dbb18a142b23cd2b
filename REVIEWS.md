# Reviews

## 2027-01-08, at 170047a: no bug found

### What I tried
- 2,000 random lessons through the built program, at several page sizes, as study or practice pages,
  each with and without `--spelling`. The 1,773 that weren't refused (too wide, or no blank) were
  read back by a separate script, for order, overlaps, margins, keys, spellings and blank numbers.
  Links and markers were the same either way. I looked at three pages in Chromium.
- Odd text: a byte order mark, CR LF, no-break and zero-width spaces, markup, over 100,000 Unicode
  characters in each tier, odd glosses and link names, a sentence twice, and a file cut short.
- Files: links, a folder in a page's place, a full disk, four runs at once, and its own SVG as input.
- Size: 5,000 sentences, 20,000 tiny ones, and one of 1,000 parts each took under 2 seconds.

### For the owner to decide
I saw each of these, and the worst are first. README.md or NOTES.md allows all but the last two,
which are refusals that lose nothing.

1. **Saving can lose work without a word.** A second lesson that's saved in a folder replaces the
   first one's page-001.svg. With `-o s < s/page-001.svg`, a lesson of that name is itself replaced.
2. **An en dash hides a missing gloss.** `wasi–kuna–pi` over `house–LOC` is drawn as one part, with
   no mistake or warning, and `--spelling` keeps its dashes. It looks much like a divided word.
3. **A zero suffix is spelled.** `ri-∅`, `ri-Ø` and `ri-0` are spelled `ri∅`, `riØ` and `ri0`. That's
   the ticket's rule, but a book would print `ri`.
4. **A sentence with a blank in its Quechua gets no spelling,** and no warning. So a drill such as
   `--hide quechua --only PL --spelling` spells only some sentences. This is NOTES.md's open question.
5. **A drill can leave what was asked for in sight.** `--only 1` hides `1.POSS` but not `1sg`, which
   gets no key entry or warning. `--only PL` misses `4PL`, even after `abbreviation: 4 = fourth
   person`, though `4PL` gets a warning that it isn't defined.
6. **A title or a warning can show an answer.** With `--hide quechua`, the title `wasi` is drawn, and
   `wasi=pi` over `house-LOC` is quoted in full on standard error.
7. **A fraction is read as persons.** The gloss `1/2` puts "first person" and "second person" in the key.
8. **A Hebrew translation is set with its words reversed,** with no warning.
9. **Wide pages are slow for very long sentences.** 300 parts took 10 seconds at `--width 10000`, and
   1,000 parts took 39 at `--width 4000`.
10. **A linked lesson can't be read from inside the output folder.** After `ln -s ../lesson.txt .`,
    `wordparts lesson.txt -o pages` works. But `-o .` exits with 2, "access is denied", and advice
    about package.stet that a learner can't use.
11. **Two files with byte order marks can't be joined with `cat`.** The second one's first line gets
    "expected the line to begin with one of …", even if it's a comment, and the cause can't be seen.

## 2027-01-08, at 02d708d: one small bug

### The bug: a tie between breaks can split more Quechua words than it has to
**Input.** The first sentence of examples/lesson.txt, `Wasi-cha-yki-kuna-manta=m hamu-chka-ni.`:

    wordparts examples/lesson.txt --width 380

**The right answer** splits only one word. NOTES.md says, "Among breaks that tie on lines and cut
links, the fewest split Quechua words win." These three lines cut 5 of the 9 links, and leave
`hamu-chka-ni.` whole. Each fits in the line's 268 pixels, since the widest takes 256.

    Wasi                      I
    -cha -yki -kuna -manta    am coming from your little houses.
    =m hamu -chka -ni.

**The program** also takes three lines and cuts 5 links, but it splits both words:

    Wasi -cha -yki -kuna      I
    -manta =m hamu -chka      am coming from
    -ni.                      your little houses.

Nothing is lost, and it's rare: I saw it in 2 of 4,000 random short sentences on narrow pages. Both
layouts have two breaks inside words, so if that's the count that you want, NOTES.md is what's wrong.

### What I tried
I looked where the last review didn't.
- Ties between breaks, against a separate search: those 4,000 sentences, where they took three lines
  and split two words, and eight natural ones at 44 widths each.
- 55 command lines: options in other orders and forms, pipes as the lesson, odd and non-UTF-8 names,
  a page that's a link to the lesson, and closed or full standard streams. None lost data or panicked.
- 51 odd glosses against the key, and about 30 lessons with slips in links, comments and line endings.
- Text as Chromium measures it, on three crowded pages in several scripts. None overlapped.
- Size: 5,000 sentences on the smallest and largest pages, 25,000 abbreviations, 90,000 links in a
  sentence, and a sentence of 3,000 parts. The slowest took 11 seconds, to save 23,000 pages.

### For the owner to decide
These follow on from the list above, and the worst are first. I saw each, and no rule forbids them.

12. **`-n#1` can link the clitic `=n`, with no warning.** In `mana=n hamu-n=chu wasi-n-man`, the links
    `-n#1 > she; -n#2 > his` join the evidential `=n` to "she", and the verb's `-n` to "his". A name's
    mark is ignored, so the count takes in both kinds. For the same reason, a plain `=n` is refused as
    repeated, though there's only one.
13. **A comment can swallow a sentence.** If its lines end in a lone CR or in U+2028, which some editors
    show as line breaks, a sentence after `# comment` is part of that comment. If the file has another
    sentence with ordinary line endings, only that is drawn, and the exit code is 0.
14. **An invisible character counts as a letter.** `LOC` with a pasted zero-width space after it gets
    "LOC isn't defined", and `--only LOC` leaves it in sight. Such a space or a soft hyphen that
    stands alone in a translation becomes a blank, whose printed answer looks empty.
15. **A blank can take half of a pair of brackets.** `(s)he` has the answer `s)he`, with `(` beside
    the blank, and the gloss `3(SG)` has the answer `3(SG`.
16. **Punctuation passes for a part.** `wasi-kuna-.` over `house-PL-LOC` gets no "empty part" mistake,
    and the period is glossed as LOC.
17. **Small capitals get no key entry or warning,** as in a gloss `3ᴘʟ` that's pasted from a grammar.
