# Reviews

## 2027-01-07, after "a" and "an" were made to agree (f62640c)
One small bug was found. In the examples, the saying is piped to `punshop -s - WORD`.

### Bug: some words still replace themselves with another ending
Each of these should give "no puns found", as "baked" does for "Bake it" and "cup of tea" does for
"Cup of teas". NOTES.md says that a word never replaces any of itself, even with another of the
endings -s, -ed and -ing, and none of these is a pun. They're listed at the usual `--min-score`.

| Word | Saying | What the program listed |
|-|-|-|
| tie | Tying the knot | 80 Tie-ing The Knot |
| lie | Lying low | 80 Lie-ing Low |
| agreed | Agree to differ | 78 Agreed To Differ |
| puréed | Purée it | 74 Puréed It |
| iced coffee | Ice coffee | 75 Iced Coffee |
| ice cream | Iced cream | 72 Ice Cream |
| cup of tea | Cups of tea | 71 Cup Of Tea |

`--plain` also gives the first, and `--double tie thyme` gives "Tie-ing The Knot In Thyme". The tests
rightly want "dye" for "dying" and "seed" for "see" to stay puns.

### For the owner to decide
These follow the written rules, but could catch a user out.
- A letter A is taken for an article even straight after a mark, since a word starts there. So "egg"
  in "Q&A leg" gives "Q&An Egg", and in "U.S.A leg" gives "U.S.An Egg". The ticket accepts "Plan An
  Eel", but doesn't mention these.
- "Nice" in "An ice house" and "ice" in "A nice day" give no name, which is the open question in
  NOTES.md. Nor does "ocean" in "A notion", though "An Ocean" is the kind of pun that a user may want.
- Irregular plurals are misspelled with no warning: "Hot Tomatos" (67) and "Haunted Mouses" (58).
- Of "7 deadly sins" and "9 deadly sins", only the first can be listed.
- The ticket asks that no list be noticeably slower. README.md's million sayings that all have "an
  ice" took 0.4 s with "nice", where a million ordinary ones take hundredths of a second.
- `--double` with a low `--min-score` can be slower than README.md's figures suggest. With the 312
  words and a million sayings, `-n 200 --per-word 1` took 1 s at the usual score, 3 s at 50, 12 s at
  30 and about 25 s at 0. Is that too long a wait for rule 6?

### What was tried, and held
- The fast search against `--plain` on 18,000 random inputs of 20 to 130,000 lines, with and without
  `--double`, and with random counts, shares and scores. They had articles, repeats, accents, digits,
  odd spaces and marks, byte-order marks, each kind of line end and very long lines. The output and
  the exit code were always the same, and nothing panicked.
- 13,000 printed names against a separate script for the rules on wording, plurals, hyphens and
  articles. About 900 of them had an article that changed. None broke a rule.
- A 12 MB file that was cut short, emptied, added to, overwritten or replaced during a run, 240
  times, with no panic or hang. Also a pipe, input that was partly read already, a folder, an empty
  file, a full disk, the largest counts, and the program's own output as its sayings.
- A million sayings that were random, sorted or repeated, real prose by the line and by the
  paragraph, 10,000 sayings on one line, and 4,000 words. At the usual score, lists of up to 200
  names took a second at most.
