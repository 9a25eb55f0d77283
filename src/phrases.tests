// Spells the phrase again from its segments, with a mark for each joint where it can be cut.
fn cuts(text: Str) -> Text {
  phrase = Phrase(text)
  var out = "", done = 0
  for segment in phrase.segments {
    out.add(match segment.joint {
      :pause => "|"
      :space => " "
      :syllable => "-"
      :plural => "+"
      :fused => ""
    })

    out.add(text[max(done, segment.text_from)..segment.text_to])
    done = segment.text_to
  }

  out
}

expect Phrase("All you need is love").pronunciation() == "aw.l y.oo n.ee.d i.s l.u.f"
expect Phrase("Crème brûlée").pronunciation() == Phrase("creme brulee").pronunciation()
expect Phrase("Don’t, CAFÉ").letters == "dontcafe".bytes

expect cuts("Knead, well-made cakes!") == "|Knead|well made cake+s"
expect cuts("this bus was Ann's") == "|this bus was Ann+s"
expect cuts("beautiful") == "|beau-t-i-f-ul"
expect cuts("April taxi") == "|A-p-r-il tax-i"
expect cuts("it's cafe\u{301} time") == "|its ca-f-e\u{301} time"

// Words that can't be sounded out are left alone, and no stretch can reach across them.
expect cuts("catch 22nd 寿司 now") == "|catch|now"
expect cuts("") == "" and cuts("?! h") == ""

test "the segments of any text are in order, and on its characters" (text: Text) {
  phrase = Phrase(text)
  for at, segment in phrase.segments {
    expect not text[segment.text_from..segment.text_to].is_empty()
    if at > 0 and segment.joint is not :fused {
      expect phrase.segments[at - 1].text_to <= segment.text_from
      expect phrase.letters_before(at - 1) < phrase.letters_before(at) < phrase.letters.size
    }
  }
}

expect Phrase("1. Don't  well-made, CAFÉ 2 go!").wording() == ",dont well made,cafe,go"
expect Phrase("Rock 'n’ roll o'er ' me").wording() == ",rock,n,roll oer,me"

// Each article that's found, with the text of the sound that it comes before.
fn articles(text: Str) -> Text {
  Phrase(text).segments
    .filter_map(
      next => next.article.map(found => "{found.name} {text[next.text_from..next.text_to]}")
    )
    .join(", ")
}

expect articles("A knee, an hour, AN eye, aN a a b") == "a kn, an hour, an eye, an a, a a, a b"

test "an article has only white space between it and the next word" {
  for code in 0..0x3100 {
    c = Char.of(u32(code)) else continue
    if c.is_space() {
      expect articles("a{c}leg, an {c} eye") == "a l, an eye"
    } else if not unicode.is_letter(c) and code != 0x345 {  // That mark's capital is a letter.
      expect articles("a{c} leg, an {c}eye, a {c} leg, an{c}eye") == ""
    }
  }
}

test "an article starts where a word would get a capital" {
  article = each("a", "An")
  for before in ["", "so ", "\"", "so,", "so—", "so -", "so '", "said,'", "4 ", "寿司/"] {
    expect articles("{before}{article} leg") == "{article.lower_ascii()} l"
  }

  for before in ["Sant", "Grade-", "U.S.-", "rock'", "4", "4-", "寿", "so\u{ad}", "e\u{301}"] {
    expect articles("{before}{article} leg") == ""
  }
}

expect articles("à la, a\u{300} la, a'n eye, and eye, a 4 leg, a h leg, a") == ""
expect Phrase("a leg").wording() != Phrase(each("a-leg", "a 'leg", "à leg")).wording()

test "a capital is read like its small letter" {
  for code in 0..0x2_0000 {
    c = Char.of(u32(code)) else continue
    capital = unicode.title_char(c)
    if capital != c {
      expect Phrase("a{c}b").wording() == Phrase("a{capital}b").wording()
    }
  }
}

test "every kind of space and hyphen parts two words without a pause" {
  for code in 0..0x1_0000 {
    c = Char.of(u32(code)) else continue
    if unicode.category(c).label == "Zs" or c is '-' | '\u{2010}' | '\u{2011}' {
      expect Phrase("car{c}pit").wording() == ",car pit"
    }
  }
}
