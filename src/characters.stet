// What each character of a text counts as.
import unicode

pub type Kind = letter(u8) | unreadable | accent | apostrophe | space | punctuation

pub fn is_apostrophe(c: Char) -> Bool { c is '\'' | '’' }

pub fn is_hyphen(c: Char) -> Bool { c is '-' | '\u{2010}' | '\u{2011}' }

// It goes by the capital, so that making "ı" into "I" in a name doesn't change its letters.
pub fn kind_of(written: Char) -> Kind {
  c = if Int(written) < 128 { written } else { unicode.title_char(written) }
  match c {
    'a'..='z' | 'A'..='Z' => :letter(u8(Int(c.lower_ascii())))
    '0'..='9' => :unreadable
    ' ' | '\t' => :space
    '\u{300}'..='\u{36f}' => :accent
    else => {
      if is_apostrophe(c) { return :apostrophe }
      if is_hyphen(c) or unicode.category(c) is :space_separator { return :space }
      if not unicode.is_letter(c) and not unicode.is_digit(c) { return :punctuation }
      base = unicode.nfd("{c}")[0]
      if base.is_letter() { :letter(base.lower_ascii()) } else { :unreadable }
    }
  }
}
