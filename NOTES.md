# Notes

## Open questions about the spec
- Should a word be kept from replacing its own plural inside a longer word? Here only whole words
  count as the word itself, so "berry" in "Wild strawberries" still gives "Wild Straw-Berry". That
  scores 63, and so only shows with a lower --min-score.

## Rules that must always hold
1. The fast search gives me the same scores, in the same order, as checking one stretch at a time,
   ties included, on short input and long.
2. A word never takes the place of the end of one saying and the start of the next.
3. Every name, as it's printed, really differs from its saying, and no two on a list have the same
   letters.
4. Each name is shown beside the saying that it came from, and is that saying with one of my words
   slipped in.
5. Better names come first, and no saying, name or word takes over the list.
6. A few hundred words against ten thousand sayings, or a million, doesn't keep me waiting.

## Other rules that a user would notice
- A stretch may be one sound longer or shorter than the word, so "bread" can stand in for "dead".
- A change of case, accents, spacing or punctuation doesn't really change a saying, and a word never
  replaces any of itself, even with another of the endings -s, -ed and -ing ("daisy" for "daisies").
  Endings go by spelling, so "baker" for "bake" and "rose" for "rise" are changes, while "icing" for
  "ice in" isn't.
- Accents are ignored. A word with a digit or a letter of another alphabet can't be sounded out. In a
  saying it's left alone, and as one of the trade's words it's refused.
- A stretch can run across spaces and hyphens, but not across other punctuation or such a word.
- A word that's given twice counts once. Two sayings, or two names, count as the same if they have
  the same letters, leaving out the words that can't be sounded out. So sayings that differ only in
  a number, such as "7 deadly sins" and "9 deadly sins", count as one.
- Each word of a name starts with a capital, and so does the trade's word wherever it is. A word
  starts after a space, or after any punctuation or symbol except a hyphen or an apostrophe. The
  saying's other letters keep their case, as in "Well-made" and "Don't".
- After other punctuation, a hyphen still carries the word on ("U.S.-made"), and so do 's, 'd, 'll,
  're and 've ("Jr.'s"). Any other apostrophe there opens a quotation ("Knead—'Love'").
- "A" and "an" aren't adjusted.
- A plural is made from a term's last letters, and any punctuation after them stays there, so "fry!"
  becomes "Fries!".
- A tab or another blank control character is printed as a space, and any other as U+FFFD.
- The sample is the same on every run.
