import ./repeats { wording }

// Spells the phrase again from its segments, with a mark for each joint where it can be cut.
fn cuts(text: Str) -> Text {
  phrase = Phrase(text)
  var out = "", done = 0
  for segment in phrase.segments {
    out.add(match segment.joint {
      :pause => "|"
      :space => " "
      :syllable => "-"
      :plural => "+"
      :fused => ""
    })

    out.add(text[max(done, segment.text_from)..segment.text_to])
    done = segment.text_to
  }

  out
}

expect Phrase("All you need is love").pronunciation() == "aw.l y.oo n.ee.d i.s l.u.f"
expect Phrase("Crème brûlée").pronunciation() == Phrase("creme brulee").pronunciation()
expect Phrase("Don’t, CAFÉ").letters == "dontcafe".bytes

expect cuts("Knead, well-made cakes!") == "|Knead|well made cake+s"
expect cuts("this bus was Ann's") == "|this bus was Ann+s"
expect cuts("beautiful") == "|beau-t-i-f-ul"
expect cuts("April taxi") == "|A-p-r-il tax-i"
expect cuts("it's cafe\u{301} time") == "|its ca-f-e\u{301} time"

// Words that can't be sounded out are left alone, and no stretch can reach across them.
expect cuts("catch 22nd 寿司 now") == "|catch|now"
expect cuts("") == "" and cuts("?! h") == ""

test "the segments of any text are in order, and on its characters" (text: Text) {
  phrase = Phrase(text)
  for at, segment in phrase.segments {
    expect not text[segment.text_from..segment.text_to].is_empty()
    if at > 0 and segment.joint is not :fused {
      expect phrase.segments[at - 1].text_to <= segment.text_from
      expect phrase.letters_before(at - 1) < phrase.letters_before(at) < phrase.letters.size
    }
  }
}

test "a capital is read like its small letter" {
  for code in 0..0x2_0000 {
    c = Char.of(u32(code)) else continue
    capital = unicode.title_char(c)
    if capital != c {
      expect wording(Phrase("a{c}b")) == wording(Phrase("a{capital}b"))
    }
  }
}

test "every kind of space and hyphen parts two words without a pause" {
  for code in 0..0x1_0000 {
    c = Char.of(u32(code)) else continue
    if unicode.category(c).label == "Zs" or c is '-' | '\u{2010}' | '\u{2011}' {
      expect wording(Phrase("car{c}pit")) == ",car pit"
    }
  }
}
