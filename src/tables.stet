// Lines text up in columns, for the terminal.
import unicode

pub fn format(rows: [List<Text>], alignments: [unicode.Align]) -> Text {
  unicode.format_table(rows.map(row => row.map(cell => with_spaces(cell))), alignments)
}

// A table shows each control character as U+FFFD, but a blank one, such as a tab, is just a space.
fn with_spaces(cell: Str) -> Text {
  var out = ""
  for c in cell.chars {
    out.push_char(if c.is_space() and c.is_unsafe_to_print() { ' ' } else { c })
  }

  out
}
