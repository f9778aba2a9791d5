// What the score's format and the players' format have in common.

pub data InvalidLine { number: Int, message: Text }

pub InvalidLine is Shown {
  fn text(self) -> Text { "line {@number}: {@message}" }
}

// A line that has something on it, without its comment.
pub data Line { number: Int, text: Text }

// Pasted text may break its lines with any of these, and a comment mustn't run on through one.
const line_breaks: List<Text> = ["\r\n", "\r", "\u{b}", "\u{85}", "\u{2028}", "\u{2029}"]

// This ends a line too, but editors don't count it as one. So two lines can have the same number.
const page_break = "\u{c}"

pub fn lines_of(text: Str) -> List<Line> {
  var plain: Text = text.trim_prefix("\u{feff}"), lines = List<Line>()
  for line_break in line_breaks { plain = plain.replace(line_break, "\n") }

  for index, line in plain.lines() {
    for on_page in line.split_text(page_break) {
      // Chinese input methods type a full-width space.
      content = on_page.cut_text("//").0.replace("\u{3000}", " ")
      if not content.is_blank() { lines.push(Line { number: index + 1, text: content.trim() }) }
    }
  }

  lines
}

pub fn Line.invalid(self, message: Str) -> InvalidLine { InvalidLine { number: @number, message } }

// Returns the name after the line's first word. It may be several words.
pub fn Line.name(self) -> Text {
  words = @text.words().list()
  if words.size < 2 { fail @invalid("expected a name after {@text}") }
  words[1..].join(" ")
}
