# Notes

## Open questions about the spec
- The spec doesn't say how long a stretch is. Here it may be one sound longer or shorter than the
  word, since otherwise "bread" could never stand in for "dead".
- It doesn't say what "really changes" means. Here a change of case, accents, spacing or punctuation
  isn't one, and nor is adding or dropping the word's own ending ("roll" for "rolls").

## Rules that must always hold
1. The fast search gives me the same scores, in the same order, as checking one stretch at a time,
   ties included.
2. A word never takes the place of the end of one saying and the start of the next.
3. Every name really differs from its saying.
4. Each name is shown beside the saying that it came from, and is that saying with one of my words
   slipped in.
5. Better names come first, and no saying, name or word takes over the list.
6. A few hundred words against ten thousand sayings doesn't keep me waiting.
