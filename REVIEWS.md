# Reviews
The three bugs below have been fixed, and so have the repeated `-t`, `-w` and `-s` and the message for
"vitamin h". The owner has decided that the other points stay as they are.

## 2027-01-07, after "a" and "an" were made to agree (f62640c)
One small bug was found. In the examples, the saying is piped to `punshop -s - WORD`.

### Bug: some words still replace themselves with another ending
Each of these should give "no puns found", as "baked" does for "Bake it" and "cup of tea" does for
"Cup of teas". NOTES.md says that a word never replaces any of itself, even with another of the
endings -s, -ed and -ing, and none of these is a pun. They're listed at the usual `--min-score`.

| Word | Saying | What the program listed |
|-|-|-|
| tie | Tying the knot | 80 Tie-ing The Knot |
| lie | Lying low | 80 Lie-ing Low |
| agreed | Agree to differ | 78 Agreed To Differ |
| puréed | Purée it | 74 Puréed It |
| iced coffee | Ice coffee | 75 Iced Coffee |
| ice cream | Iced cream | 72 Ice Cream |
| cup of tea | Cups of tea | 71 Cup Of Tea |

`--plain` also gives the first, and `--double tie thyme` gives "Tie-ing The Knot In Thyme". The tests
rightly want "dye" for "dying" and "seed" for "see" to stay puns.

### For the owner to decide
These follow the written rules, but could catch a user out.
- A letter A is taken for an article even straight after a mark, since a word starts there. So "egg"
  in "Q&A leg" gives "Q&An Egg", and in "U.S.A leg" gives "U.S.An Egg". The ticket accepts "Plan An
  Eel", but doesn't mention these.
- "Nice" in "An ice house" and "ice" in "A nice day" give no name, which is the open question in
  NOTES.md. Nor does "ocean" in "A notion", though "An Ocean" is the kind of pun that a user may want.
- Irregular plurals are misspelled with no warning: "Hot Tomatos" (67) and "Haunted Mouses" (58).
- Of "7 deadly sins" and "9 deadly sins", only the first can be listed.
- The ticket asks that no list be noticeably slower. README.md's million sayings that all have "an
  ice" took 0.4 s with "nice", where a million ordinary ones take hundredths of a second.
- `--double` with a low `--min-score` can be slower than README.md's figures suggest. With the 312
  words and a million sayings, `-n 200 --per-word 1` took 1 s at the usual score, 3 s at 50, 12 s at
  30 and about 25 s at 0. Is that too long a wait for rule 6?

### What was tried, and held
- The fast search against `--plain` on 18,000 random inputs of 20 to 130,000 lines, with and without
  `--double`, and with random counts, shares and scores. They had articles, repeats, accents, digits,
  odd spaces and marks, byte-order marks, each kind of line end and very long lines. The output and
  the exit code were always the same, and nothing panicked.
- 13,000 printed names against a separate script for the rules on wording, plurals, hyphens and
  articles. About 900 of them had an article that changed. None broke a rule.
- A 12 MB file that was cut short, emptied, added to, overwritten or replaced during a run, 240
  times, with no panic or hang. Also a pipe, input that was partly read already, a folder, an empty
  file, a full disk, the largest counts, and the program's own output as its sayings.
- A million sayings that were random, sorted or repeated, real prose by the line and by the
  paragraph, 10,000 sayings on one line, and 4,000 words. At the usual score, lists of up to 200
  names took a second at most.

## 2027-01-07, a second review of the same code (d8eb810)
Two more small bugs were found, both in how a name is written. Each shows at the usual `--min-score`,
with `--plain` and with `--double`. The saying is again piped to `punshop -s - WORD`.

### Bug: a possessive can leave a stray "e" in the name
| Word | Saying | What the program listed | The right name |
|-|-|-|-|
| plaice | The place's history | 87 The Plaice-e's History | The Plaice's History |
| hoarse | Straight from the horse's mouth | 87 Straight From The Hoarse-e's Mouth | Straight From The Hoarse's Mouth |
| fudge | The judge's decision | 67 The Fudge-e's Decision | The Fudge's Decision |

The word stands in for the whole noun, so only "'s" should follow it, as it does in "Tabby's First
Step" and "Thyme's Up". "The places' history" rightly gives "The Plaices' History". `--trade
fishmonger` lists the first name too, and `--double quince crust` gives "The Quince-e's Crust" for
"The prince's trust".

src/names.tests expects this "-e's", and it keeps to the letter of the rule that only a leftover "s"
or "es" goes. It's still counted as a bug, since the owner's ticket on plurals (ae09c70) says that a
misspelled name is no use, and gives "Going Plaice-es" as one.

### Bug: a pun runs across a single quotation mark, and deletes it
| Word | Saying | What the program listed |
|-|-|-|
| icing | There's no ‘I’ in team | 69 There's No ‘Icing Team |
| ice cream | 'I' scream for you | 90 'Ice Cream For You |
| ice cream | I 'scream' for you | 90 Ice Cream' For You |

Each should give "no puns found", as it does with double quotes, and as "I ‘scream’ for you" does.
NOTES.md says that a stretch can run across spaces and hyphens, but not across other punctuation.
These names are left with half a pair of quotes. `--double "ice cream" yew` gives "'Ice Cream For
Yew" for the second.

### For the owner to decide
These break no written rule, but could catch a user out.
- A repeated option drops the earlier one with no warning. `-t baker -t cafe` lists only the cafe's
  names, though the help says that `-t` adds words. `-w` and `-s` do the same. And `-s *.txt`
  searches just the first file, and takes "b.txt" for one of the trade's words.
- Another spelling of the same word is a top pun: "Donut Hole" for "Doughnut hole" (100), and "True
  Colors" for "True colours" (97). Does that really change the saying?
- Marks in a file of words get into the names. A CSV file with quotes gives `All You "Knead" Is
  Love`, and a list with bullets gives "All You - Knead Is Love". Words that are separated by tabs
  make one long term, and so "no puns found".
- A dash that's typed as " - " or " -- " isn't a pause, though "—" is. So "I -- scream" gives "Ice
  Cream".
- In text that's copied from a page or a PDF, an unseen soft hyphen parts words. With one in
  "Bedtime", `--double` gives what looks like "BreadThyme". A word with a ligature isn't sounded out
  or given a capital, so "flour" in "ﬂower power" gives "ﬂower Flour", and not "Flour Power".
- "vitamin h" is refused as a word with "spell it with the letters a to z", which it already is.
- `--double` is slower on a million sayings that are alike. With the 312 words, the best 200 took
  4.5 s and 235 MB where each built-in saying came with 3,400 different last words. The best 2,000
  took 8 s from 100 copies of 10,000 sayings, and 0.4 s from one copy.

### What was tried, and held
- The fast search against `--plain` on 2,000 random inputs, in the usual build and in one with
  `--no-avx512`, with `STET_CORES` from 1 to 16. This time the words were odd: whole sayings, long
  compounds, single sounds and terms with marks in them, in lists of up to 129. The sayings held near
  misses of them. The output and the exit code were always the same, and nothing panicked.
- A file of 4.4 GB, whose best pun was on its last line. It was found in 3.5 s or less, with and
  without `--double`.
- A file of sayings given as the words (6 s at most), 70,000 words (14 s), a million sayings on one
  line (20 s at most), and sayings that were numbered, had a long start in common, or had only
  no-break spaces. Also `--double` with very few words, and with lists that can't fill.
