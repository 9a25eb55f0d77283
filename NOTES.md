# Notes

## Open questions about the spec
- With --double, should one word be able to replace both "place" and "places"? Its two stretches
  need the same letters, not counting a leftover ending. Here the ending is what a single pun
  leaves, which is "s" in "times" but "es" in "places". So "time" pairs with "times", while "place"
  doesn't pair with the "plac" of "places".

## Rules that must always hold
1. The fast search gives me the same scores, in the same order, as checking one stretch at a time,
   ties included, on short input and long, with or without --double.
2. A word never takes the place of the end of one saying and the start of the next.
3. Every name, as it's printed, really differs from its saying, and no two on a list have the same
   letters.
4. Each name is shown beside the saying that it came from, and is that saying with one of my words
   slipped in. With --double, it has exactly two puns, in different words of the saying, and each is
   a real pun alone.
5. Better names come first, and no saying, name or word takes over the list.
6. A few hundred words against ten thousand sayings, or a million, doesn't keep me waiting, with or
   without --double.

## Other rules that a user would notice
- A stretch may be one sound longer or shorter than the word, so "bread" can stand in for "dead".
- A change of case, accents, spacing or punctuation doesn't really change a saying, and a word never
  replaces any of itself, even with another of the endings -s, -ed and -ing ("daisy" for "daisies").
  Endings go by spelling, so "baker" for "bake" and "rose" for "rise" are changes, while "icing" for
  "ice in" isn't.
- Only whole words count as the word itself, so "berry" in "Wild strawberries" gives "Wild
  Straw-Berry" at a --min-score of 63 or less.
- Accents are ignored. A word with a digit or a letter of another alphabet can't be sounded out. In a
  saying it's left alone, and as one of the trade's words it's refused.
- A stretch can run across spaces and hyphens, but not across other punctuation or such a word.
- With --double, any punctuation but an apostrophe parts two words, as a hyphen does. A stretch
  that runs across several words touches them all.
- A word that's given twice counts once. Two sayings, or two names, count as the same if they have
  the same letters, leaving out the words that can't be sounded out. So sayings that differ only in
  a number, such as "7 deadly sins" and "9 deadly sins", count as one.
- Each word of a name starts with a capital, and so does the trade's word wherever it is. A word
  starts after a space, or after any punctuation or symbol except a hyphen or an apostrophe. The
  saying's other letters keep their case, as in "Well-made" and "Don't".
- After other punctuation, a hyphen still carries the word on ("U.S.-made"), and so do 's, 'd, 'll,
  're and 've ("Jr.'s"). Any other apostrophe there opens a quotation ("Knead—'Love'").
- "A" and "an" aren't adjusted.
- A plural is made from a term's last letters, and any punctuation after them stays there, so "fry!"
  becomes "Fries!".
- A tab or another blank control character is printed as a space, and any other as U+FFFD.
- The sample is the same on every run.
