import unicode
import ./phrases { Phrase }

// Each article that's found, with the text of the sound that it comes before.
fn found_in(text: Str) -> Text {
  Phrase(text).segments
    .filter_map(
      next => next.article.map(found => "{found.name} {text[next.text_from..next.text_to]}")
    )
    .join(", ")
}

expect found_in("A knee, an hour, AN eye, aN a a b") == "a kn, an hour, an eye, an a, a a, a b"

test "an article has only white space between it and the next word" {
  for code in 0..0x3100 {
    c = Char.of(u32(code)) else continue
    if c.is_space() {
      expect found_in("a{c}leg, an {c} eye") == "a l, an eye"
    } else if not unicode.is_letter(c) and code != 0x345 {  // That mark's capital is a letter.
      expect found_in("a{c} leg, an {c}eye, a {c} leg, an{c}eye") == ""
    }
  }
}

test "an article starts where a word would get a capital" {
  article = each("a", "An")
  for before in ["", "so ", "\"", "so,", "so—", "so -", "so '", "said,'", "4 ", "寿司/"] {
    expect found_in("{before}{article} leg") == "{article.lower_ascii()} l"
  }

  for before in ["Sant", "Grade-", "U.S.-", "rock'", "4", "4-", "寿", "so\u{ad}", "e\u{301}"] {
    expect found_in("{before}{article} leg") == ""
  }
}

expect found_in("à la, a\u{300} la, a'n eye, and eye, a 4 leg, a h leg, a") == ""
