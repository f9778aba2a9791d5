test "every kind of line break ends a line and its comment, and counts once" {
  line_break = each("\n", "\r\n", "\r", "\u{b}", "\u{85}", "\u{2028}", "\u{2029}")
  comment = each("", " // softly")
  expect lines_of("span 4{comment}{line_break}chord 1\nfrets 9") == [
    Line { number: 1, text: "span 4" },
    Line { number: 2, text: "chord 1" },
    Line { number: 3, text: "frets 9" },
  ]
}
