# Notes

## Open questions about the spec
None.

## Rules that must always hold
1. The fast search gives me the same scores, in the same order, as checking one stretch at a time,
   ties included, on short input and long, with or without --double.
2. A word never takes the place of the end of one saying and the start of the next.
3. Every name, as it's printed, really differs from its saying, and no two on a list have the same
   letters. This outranks making an article agree, so "nice" in "An ice house" and "ocean" in "A
   notion" give no name.
4. Each name is shown beside the saying that it came from, and is that saying with one of my words
   slipped in. With --double, it has exactly two puns, in different words of the saying, and each is
   a real pun alone. Apart from my words and the article straight before each, a name has its
   saying's wording.
5. Better names come first, and no saying, name or word takes over the list.
6. A few hundred words against ten thousand varied sayings, or a million, doesn't keep me waiting at
   the usual score, with or without --double.
7. Every trade and file of words that I give is used.
8. A word or term never replaces any of itself, with any ending that counts.
9. A pun never removes a quotation mark from around a word.

## Other rules that a user would notice
- A stretch may be one sound longer or shorter than the word, so "bread" can stand in for "dead".
- A change of case, accents, spacing or punctuation doesn't really change a saying.
- Endings go by spelling, so "baker" for "bake" and "rose" for "rise" are changes, while "daisy" for
  "daisies" and "icing" for "ice in" aren't. The vowel letters include "y".
- A term is still itself where a saying joins its words ("passer-by" for "passersby"). But the start
  of the next word isn't an ending, so "ice cream" for "ice scream" is a pun. So is "sugar freed"
  for "sugar free", since the vowel before "ee" has to be in the same word.
- Only whole words count as the word itself, so "berry" in "Wild strawberries" gives "Wild
  Straw-Berry" at a --min-score of 63 or less.
- Accents are ignored. A word with a digit or a letter of another alphabet can't be sounded out. In a
  saying it's left alone, and as one of the trade's words it's refused.
- The same goes for a word that makes no sound, such as "h". If that's all that's wrong with a term,
  the refusal names the first such word as it was typed, without any marks around it.
- A stretch can run across spaces and hyphens, but not across other punctuation or such a word. An
  apostrophe is inside a word if there's a letter on each side with nothing but apostrophes between.
- With --double, any punctuation but an apostrophe parts two words, as a hyphen does. A stretch
  that runs across several words touches them all.
- With --double, one word doesn't replace both "place" and "places", though it does "time" and
  "times". The leftover of "places" is "es", so its stretch is "plac".
- A word that's given twice counts once. Two sayings, or two names, count as the same if they have
  the same letters, leaving out the words that can't be sounded out. So sayings that differ only in
  a number, such as "7 deadly sins" and "9 deadly sins", count as one.
- Each word of a name starts with a capital, and so does the trade's word wherever it is. A word
  starts after a space, or after any punctuation or symbol except a hyphen or an apostrophe. The
  saying's other letters keep their case, as in "Well-made" and "Don't".
- After other punctuation, a hyphen still carries the word on ("U.S.-made"), and so do 's, 'd, 'll,
  're and 've ("Jr.'s"). Any other apostrophe there opens a quotation ("Knead—'Love'").
- The saying's "a" or "an" agrees with a pun that comes straight after it, with only white space
  between them. It's "an" if my word's first sound is a vowel, and only its "n" comes or goes. An
  article starts where a word does for capitals, and has no effect on a score or on ties.
- An article has no accent, so the "à" of "à la mode" stays. Nor is it one if the other pun of a
  --double name has replaced it.
- The article isn't a pun, so a name that would differ from its saying only in an article isn't
  listed.
- A leftover's accent is ignored too, so the "é" of "é's" goes as the "e" of "e's" does.
- A plural is made from a term's last letters, and any punctuation after them stays there, so "fry!"
  becomes "Fries!".
- A tab or another blank control character is printed as a space, and any other as U+FFFD.
- The sample is the same on every run.
