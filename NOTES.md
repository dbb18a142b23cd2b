# Notes

## Open questions about the spec
- **May a line break fall inside a Quechua word?** The spec doesn't say. It may here, between any
  two parts, since one word can be wider than a page. A word is split only where that saves a line
  or a link.
- **May a line hold only one language?** It may. A long word with a short translation leaves no
  other choice, and elsewhere it can save a link.
- **What counts as one link?** One word part joined to one word of the translation. Two parts that
  are both joined to three words make six links, though they're drawn as one bundle.

## Rules that must always hold
1. Every word part stands directly above its own gloss.
2. If my parts and glosses don't match in number, I'm told where, and get no page that guesses.
3. Both languages read in the order that I wrote them, with nothing lost, repeated, overlapping or
   past the margin.
4. A sentence takes the fewest lines that it fits in, and no other breaks with that many lines cut
   fewer links.
5. The page shows exactly the links that I entered. Each is a drawn line or, if a break cuts it,
   the same marker at both ends.
6. A page's key lists the abbreviations used on that page, and no others.
