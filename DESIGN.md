# How punshop is built
This page is for a programmer. README.md says what the program does and what's proved, and NOTES.md
has the rules that a change has to keep.

## Where things are
| Job | Files in src/ |
|-|-|
| Run the command | main, input, requests, listing, tables, stock, sample |
| Sound a text out | phrases with its parts reading and syllables, characters, spelling, sounds |
| Know a little English | articles, leftovers, endings, plurals, capitals |
| Score a pun | scoring |
| Say what a pun changes, and whether that counts | swaps, changes, word_forms |
| Search | plain, fast, rows, and for long input the files that are named below |
| Pick names with one pun | singles |
| Pick names with two | pairs, prospects, doubles |
| Spell a name | names |
| Say what the claims mean | model, singles_model, doubles_model, and the lemmas in proofs/ |

A *stretch* is the run of a saying's sounds that a word replaces. A *leftover* is the "s", "es" or
"e's" that a stretch may leave of a word, while an *ending* is -s, -ed or -ing on any word.

The models, the slow models in the tests and the loops of plain.stet look like the code that they
check, on purpose. Don't merge them with it, or one slip would change both.

The tests in src/command/ run the whole command on a simulated machine, and the scripts in test/ run
the built program on long input. Run those by `stet test --thorough --scripts`, since their time
limits are for an optimized build.

## How it's made fast
src/plain.stet is the plain search. src/fast.stet scores 64 starting places at once, from table
values that byte shuffles lay out beforehand. With more than a few kilobytes of sayings, most lines
never reach it:
- The cores take turns at pieces of the input (pieces.stet, scanner.stet).
- They share a shortlist, which says what each word now has to score to get on the list. That's a
  bet, so it's checked at the end, and the search runs again if it may have cost a name
  (shortlist.stet, cutoffs.stet).
- A sieve cuts the lines into tokens, and lets a line through only if a token or a run of them may
  score that much (sieve.stet, tokens.stet, token_index.stet).
- A core works out what a token can do the first time it meets it (vocabulary.stet, lineup.stet,
  partials.stet).

These are whole runs with 312 words, on four cores of an EPYC with AVX-512. About 2.3 MB of each is
the program's own code.

| Sayings | Best 20 | Best 200 |
|-|-|-|
| A million (31 MB), made of 500 different words | 6 ms, 4 MB | 9 ms, 5 MB |
| A million, made of 2,800 | 8 ms, 5 MB | 10 ms, 6 MB |
| A million, made of 29,000 | 25 ms, 15 MB | 30 ms, 16 MB |

With only AVX2, the first row takes 11 and 12 ms, and on one core 16 and 20 ms. `--sample` takes 3
ms, and with `--plain` 1.5 s. A list that never fills gains nothing from the shortlist. The sieve
doesn't see articles or whole terms, so a place such as "nice" in "an ice", or "iced coffee" in "ice
coffee", is searched though it doesn't count. A core skips a saying that repeats one of its last few
thousand, even with another number, case or spacing (repeats.stet).

With `--double`, the cores share a pool of sayings in place of the shortlist (pool.stet, room.stet).
The sieve lets a line through if it has a pun that's good enough to be the better of a wanted pair.
A new name can free a word that had had its share, so the input is often read a few times. These are
whole runs with 312 words on four cores of a Xeon, with other sayings than those above, where the
rows of a million take 8 to 30 ms without `--double`.

| Sayings, with `--double` | Best 20 | Best 200 |
|-|-|-|
| `--sample` | 9 ms, 5 MB | 0.16 s, 7 MB |
| A million, made of 500 different words | 19 ms, 7 MB | 0.32 s, 18 MB |
| A million, made of 2,800 | 25 ms, 11 MB | 0.44 s, 22 MB |
| A million, made of 29,000 | 40 ms, 20 MB | 0.33 s, 32 MB |

README.md lists the slow cases among its limits.
