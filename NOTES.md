# Notes

## Open questions about the spec
None.

## Rules that must always hold
1. The fast search gives me the same scores, in the same order, as checking one stretch at a time,
   ties included, on short input and long, with or without --double.
2. A word never takes the place of the end of one saying and the start of the next.
3. Every name, as it's printed, really differs from its saying, and no two on a list have the same
   letters. This outranks making an article agree.
4. Each name is shown beside the saying that it came from, and is that saying with one of my words
   slipped in. With --double, it has exactly two puns, in different words of the saying, and each is
   a real pun alone. Apart from my words and the article straight before each, a name has its
   saying's wording.
5. Better names come first, and no saying, name or word takes over the list.
6. A few hundred words against ten thousand varied sayings, or a million, doesn't keep me waiting at
   the usual score, with or without --double.
7. Every trade and file of words that I give is used.
8. A word or term never replaces any of itself, with any ending that counts.
9. A pun never removes a quotation mark from around a word.

## Other rules that a user would notice
### Words and sayings
- Typed words come first, then the files in the order given, and then the trades in the order given.
  A word that's given twice counts once, where it first comes.
- A word that makes no sound, such as "h", counts as one that can't be sounded out. If that's all
  that's wrong with a term, the refusal names the first such word as it was typed, without any marks
  around it.
- Two sayings, or two names, count as the same if they have the same letters, leaving out the words
  that can't be sounded out. So "7 deadly sins" and "9 deadly sins" count as one.
- The sample is the same on every run.

### Puns
- A stretch may be one sound longer or shorter than the word, so "bread" can stand in for "dead". It
  can't run across a word that can't be sounded out.
- An unpaired sound costs points, and so do a stretch of several words and a pun on a word as slight
  as "the". Unlike sounds cost less before the word's first vowel, where it still rhymes.
- An apostrophe, ' or ’, is inside a word if there's a letter on each side with nothing but
  apostrophes between. A stretch may start just after any other, or end just before it.
- A change of case, accents, spacing, punctuation or just an article doesn't really change a saying.
  Nor does a plural that spells it again, as "berry" would in "strawberries".
- For endings, a last "ie" becomes "ying", and a last "ee" takes "d" if the same word has an earlier
  vowel letter, which may be "y". So "agreed" for "agree", "daisy" for "daisies" and "icing" for
  "ice in" aren't puns. "Baker" for "bake", "rose" for "rise", "dye" for "dying", "seed" for "see"
  and "sugar freed" for "sugar free" are.
- A term is still itself with other endings on several of its words, or where a saying joins them
  ("passer-by" for "passersby"). But the start of the next word isn't an ending, so "ice cream" for
  "ice scream" is a pun.
- Only whole words count as the word itself, so "berry" in "Wild strawberries" gives "Wild
  Straw-Berry" at a --min-score of 63 or less.

### Ranking
- Each word keeps its best place in each saying, of those that really change it. In a tie, that's
  the first, and then the shortest.
- Equal scores go by the word with more sounds, then the earlier saying, and then the earlier word.
  An article or a dropped "e" has no effect on a score or a tie.
- The usual share is --count, or twice that with --double, divided by the number of words and
  rounded up. It's at least 2. A name counts once toward the share of each word in it.

### Names with two puns
- All of a word's places count, and each pun is spelled as it would be alone. An article that one
  pun has replaced isn't there for the other.
- Any punctuation but an apostrophe parts two words of the saying. A stretch that runs across
  several words touches them all.
- A leftover isn't part of the letters that a word replaces, so one word can replace both "time" and
  "times".
- The two puns together can't give the saying's letters back, as "Sow Hole" would for "So whole",
  either before or after their articles agree.
- Equal scores go by more sounds in the two words together, then the earlier saying, the earlier
  left word and the earlier right word.
- For each left and right word, a saying keeps its best pair. In a tie, that's the one whose left
  stretch starts first, and then is shortest, and then the same for the right. If a pair is passed
  over, its saying may still get on the list with another.

### Spelling
- Each word of a name starts with a capital, and so does the trade's word wherever it is. A word
  starts after a space, or after any punctuation or symbol except a hyphen or an apostrophe. The
  saying's other letters keep their case, as in "Well-made" and "Don't".
- After other punctuation, a hyphen still carries the word on ("U.S.-made"), and so do 's, 'd, 'll,
  're and 've ("Jr.'s"). Any other apostrophe there opens a quotation ("Knead—'Love'").
- The rules for articles, plurals and "e's" hold in either case and with either apostrophe. Any
  letters that they add are small ones, and only an article's "n" comes or goes.
- An article starts where a word does for capitals, and has no accent, so "Grade-A" and "à la mode"
  have none. It doesn't change for a pun that starts inside the next word ("A Ord-Eel").
- A leftover's accent is ignored, so the "é" of "é's" goes, and no hyphen takes its place.
- A plural is made from a term's last letters, so "fry!" becomes "Fries!". An apostrophe after the
  saying's plural stays too ("Tabbies' Day Out").
- A tab or another blank control character is printed as a space, and any other as U+FFFD.
