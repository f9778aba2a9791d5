// Calls the library with values, and no text formats: can a pipa play a chord of Bb2 and F#4?
import playable {
  Fraction, Instrument, Item, Note, Pitch, Player, Span, Strings, grade_part, groups_of,
}

fn pitch(name: Str) -> Pitch { Pitch.parse(name) else panic("not a pitch") }

fn main() {
  strings = Strings {
    style: :plucked,
    tuning: ["A2", "D3", "E3", "A3"].map(name => pitch(name)),
    frets: 30,
    span: Span { most: 4, comfortable: 3 },
  }

  pipa = Instrument { name: "pipa", body: :strings(strings), most_notes: 4 }
  player = Player { name: "Wang", instruments: [pipa] }

  part: List<Item> = [
    :tempo(Fraction(60)),
    :chord([Note { pitch: pitch("Bb2") }, Note { pitch: pitch("F#4") }], Fraction(3, 2)),
  ]

  for verdict in grade_part(player, groups_of(part)) {
    Console.print("{verdict.grade.name}, lasting {verdict.passage.seconds()} s")
    for finding in verdict.findings { Console.print("{finding.problem}: {finding.sounds}") }
    for shift in verdict.shifts { Console.print("{shift.moved} makes it {shift.grade.name}") }
  }
}
