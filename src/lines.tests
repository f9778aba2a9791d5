test "every kind of line break ends a line and its comment, and counts once" {
  line_break = each("\n", "\r\n", "\r", "\u{b}", "\u{85}", "\u{2028}", "\u{2029}")
  comment = each("", " // softly")
  expect lines_of("span 4{comment}{line_break}chord 1\nfrets 9") == [
    Line { number: 1, text: "span 4" },
    Line { number: 2, text: "chord 1" },
    Line { number: 3, text: "frets 9" },
  ]
}

// Every break that Unicode makes mandatory (UAX #14), and how many lines it counts for.
table Break            | text: Str  | lines: Int {
  line_feed            | "\n"       | 1
  vertical_tab         | "\u{b}"    | 1
  form_feed            | "\u{c}"    | 0
  carriage_return      | "\r"       | 1
  return_and_line_feed | "\r\n"     | 1
  next_line            | "\u{85}"   | 1
  line_separator       | "\u{2028}" | 1
  paragraph_separator  | "\u{2029}" | 1
}

data WrittenLine { has_notes: Bool, has_comment: Bool, end: Break }

test "a comment hides nothing past the end of its line or page" (written: List<WrittenLine>) {
  var text = "", expected = List<Line>(), number = 1
  for at, line in written {
    notes = if line.has_notes { "A4:{at + 1}" } else { "" }
    text.add("{notes} {if line.has_comment { "// page {at}" } else { "" }}{line.end.text}")
    if line.has_notes { expected.push(Line { number, text: notes }) }
    number += line.end.lines
  }

  expect lines_of(text) == expected
}
