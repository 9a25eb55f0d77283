// What a pun takes out of its saying, and what it puts in. The tests for a real change, the
// shortlist's hashes and the printed name all go by this.
import ./capitals { title_case }
import ./phrases { Phrase }
import ./scoring { Word }
import ./sounds { is_vowel }

// What becomes of the article before a pun: how many letters go from its end, and what's added.
table Agreement | dropped: Size | added: Str {
  unchanged     | 0             | ""
  gains_n       | 0             | "n"
  loses_n       | 1             | ""
}

// How to make any article agree with the word, in place of a stretch that starts here.
fn agreement_for(word: Word, saying: Phrase, start: Size) -> Agreement {
  match (saying.article_before(start), is_vowel(word.phrase.segments[0].sound)) {
    (some(:a), true) => :gains_n
    (some(:an), false) => :loses_n
    else => :unchanged
  }
}

// Out go any "n" that the article loses, the stretch, and what goes of a leftover. In go any "n"
// that the article gains, and the word or its plural.
pub type Swap {
  saying: read Phrase,
  start: Size,  // the first sound that goes
  rest: Size,   // the first that's kept after those
  written: read Phrase,
  agreement: Agreement,
}

pub fn Swap.new(word: read Word, saying: read Phrase, start: Size, end: Size) -> Swap {
  require start <= end <= saying.segments.size

  Swap {
    saying,
    start,
    rest: saying.past_leftover(end),
    written: word.written(saying, end),
    agreement: agreement_for(word, saying, start),
  }
}

pub fn Swap.changes_article(self) -> Bool { @agreement is not :unchanged }

// The same swap, with any article left as it is.
pub fn Swap.without_agreement(self) -> Swap { Swap { ..self, agreement: :unchanged } }

// The saying's letters in `from()..to()` are taken out.
fn Swap.from(self) -> Int { @saying.letters_before(@start) - @agreement.dropped }
fn Swap.to(self) -> Size { @saying.letters_before(@rest) }

spec fn Swap.put_in(self) -> [u8] { @agreement.added.bytes + @written.letters }

// If these letters start with those that are put in, returns the rest of them.
fn Swap.strip_from_start(self, letters: [u8]) -> [u8]? {
  (try letters.strip_prefix(@agreement.added)).strip_prefix(@written.letters)
}

fn Swap.strip_from_end(self, letters: [u8]) -> [u8]? {
  (try letters.strip_suffix(@written.letters)).strip_suffix(@agreement.added)
}

// Whether it puts in just the letters that it takes out.
pub fn Swap.gives_saying_back(self) -> Bool {
  @strip_from_start(@saying.letters[@from()..@to()]) is some([])
}

// The same for two swaps in one saying, along with the letters that are kept between them.
pub fn cancel_out(left: Swap, right: Swap) -> Bool {
  spec whole = left.saying.letters
  claim result
    == (whole[..left.from()]
        + left.put_in()
        + whole[left.to()..right.from()]
        + right.put_in()
        + whole[right.to()..]
      == whole)

  letters = left.saying.letters
  (replaced, between) = (letters[left.from()..right.to()], letters[left.to()..right.from()])
  after_left = left.strip_from_start(replaced) else return false
  right.strip_from_end(after_left) == between
}

// The name's letters, with up to `reach` of the saying's on each side of those that are put in.
pub fn Swap.letters_around(self, reach: Size) -> List<u8> {
  before = @saying.letters[..@from()].last_items(reach)
  after = @saying.letters[@to()..].first_items(reach)
  concat([before, @agreement.added, @written.letters, after])
}

// What a name has in place of `from..to` of its saying's text.
pub data Splice { from: Size, to: Size, text: Text }

// The swap as it's printed. A word that replaces only part of another is set off by hyphens, as in
// "Hair-itage". If the article changes, the splice starts just after its "a", and puts back the
// white space that follows.
pub fn Swap.splice(self) -> Splice {
  opening = if @saying.joint(@start) is :syllable { "-" } else { "" }
  closing = if @saying.joint(@rest) is :syllable { "-" } else { "" }
  word_from = @saying.segments[@start].text_from
  space_from = if @changes_article() { @saying.segments[@start - 1].text_to } else { word_from }

  space = @saying.text[space_from..word_from]
  Splice {
    from: space_from - @agreement.dropped,
    to: @saying.segments[@rest - 1].text_to,
    text: "{@agreement.added}{space}{opening}{title_case(@written.text)}{closing}",
  }
}
