# Reviews

## 2027-01-08, at 170047a: no bug found

### What I tried
- 2,000 random lessons through the built program, at several page sizes, as study or practice pages,
  each with and without `--spelling`. The 1,773 that weren't refused (too wide, or no blank) were
  read back by a separate script, for order, overlaps, margins, keys, spellings and blank numbers.
  Links and markers were the same either way. I looked at three pages in Chromium.
- Odd text: a byte order mark, CR LF, no-break and zero-width spaces, markup, over 100,000 Unicode
  characters in each tier, odd glosses and link names, a sentence twice, and a file cut short.
- Files: links, a folder in a page's place, a full disk, four runs at once, and its own SVG as input.
- Size: 5,000 sentences, 20,000 tiny ones, and one of 1,000 parts each took under 2 seconds.

### For the owner to decide
I saw each of these, and the worst are first. README.md or NOTES.md allows all but the last two,
which are refusals that lose nothing.

1. **Saving can lose work without a word.** A second lesson that's saved in a folder replaces the
   first one's page-001.svg. With `-o s < s/page-001.svg`, a lesson of that name is itself replaced.
2. **An en dash hides a missing gloss.** `wasi–kuna–pi` over `house–LOC` is drawn as one part, with
   no mistake or warning, and `--spelling` keeps its dashes. It looks much like a divided word.
3. **A zero suffix is spelled.** `ri-∅`, `ri-Ø` and `ri-0` are spelled `ri∅`, `riØ` and `ri0`. That's
   the ticket's rule, but a book would print `ri`.
4. **A sentence with a blank in its Quechua gets no spelling,** and no warning. So a drill such as
   `--hide quechua --only PL --spelling` spells only some sentences. This is NOTES.md's open question.
5. **A drill can leave what was asked for in sight.** `--only 1` hides `1.POSS` but not `1sg`, which
   gets no key entry or warning. `--only PL` misses `4PL`, even after `abbreviation: 4 = fourth
   person`, though `4PL` gets a warning that it isn't defined.
6. **A title or a warning can show an answer.** With `--hide quechua`, the title `wasi` is drawn, and
   `wasi=pi` over `house-LOC` is quoted in full on standard error.
7. **A fraction is read as persons.** The gloss `1/2` puts "first person" and "second person" in the key.
8. **A Hebrew translation is set with its words reversed,** with no warning.
9. **Wide pages are slow for very long sentences.** 300 parts took 10 seconds at `--width 10000`, and
   1,000 parts took 39 at `--width 4000`.
10. **A linked lesson can't be read from inside the output folder.** After `ln -s ../lesson.txt .`,
    `wordparts lesson.txt -o pages` works. But `-o .` exits with 2, "access is denied", and advice
    about package.stet that a learner can't use.
11. **Two files with byte order marks can't be joined with `cat`.** The second one's first line gets
    "expected the line to begin with one of …", even if it's a comment, and the cause can't be seen.
