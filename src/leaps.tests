import ./attempt { Attempt }
import ./helpers/samples { erhu_player, fit_of, music, short_pipa_player }
import ./passage { Passage }
import ./player { Instrument }

// Gives each sound's fret, and then each finding. A beat is a second.
fn fingered(instrument: Instrument, text: Str, sides: Sides = Sides {}) -> Text {
  (fit, passage) = (fit_of(instrument, text), Passage { groups: music(text) })
  attempt = Attempt.between(instrument, passage, fit, sides)
  frets = attempt.fingerings.flat_map(fingering => fingering.stops.map(stop => stop.fret))
  findings = attempt.findings(passage).map(finding => {
    what = if finding.problem is :leap(far, _, _) { "{far} frets" } else { "chord" }
    "; {finding.grade.name} {finding.sounds.map(sound => sound.pitch)} {what}"
  })

  "{frets}{findings.join("")}"
}

fn on_erhu(text: Str, travel: Str = "5") -> Text {
  fingered(erhu_player(travel).instruments[0], text)
}

test "a note goes higher for the sake of a later one, and otherwise stays low" {
  expect on_erhu("B4 D6 B4 A4 B4") == "[9, 17, 9, 0, 2]"
  expect on_erhu("B4 D6", "11") == "[2, 17]"
  expect on_erhu("B4 D6", "11 comfortable 4") == "[9, 17]"
}

test "a move has the time from one grip's start to the next, through ties and open strings" {
  expect on_erhu(each("E4~ E4 E6", "E4 D4 E6"), "6.5").ends_with("19]")
  expect on_erhu("E4 D4 E6", "6.4") == "[2, 0, 19]; unplayable [E6] 13 frets"
}

test "a note is stopped in place of an open string if that carries the hand along" {
  expect on_erhu("E4 A4 B5", "3") == "[2, 7, 14]"
  expect on_erhu("E4 A4 B5", "4") == "[2, 0, 14]"
}

test "the fewest moves are impossible, and then the fewest frets are in them" {
  expect on_erhu("E4 B4 D7") == "[2, 9, 29]; unplayable [D7] 16 frets"
  expect on_erhu("E4 B4 D7", "2") == "[2, 2, 29]; unplayable [D7] 23 frets"
}

test "the hand starts afresh after a chord that's unplayable anyway" {
  expect on_erhu("E4 B3 E6 E4") == "[2, 19, 2]; unplayable [B3] chord; unplayable [E4] 13 frets"
}

test "a tied note is part of the grip, but only the notes that are struck are named" {
  pipa = short_pipa_player("travel 1").instruments[0]
  expect fingered(pipa, "G4~ [G4 F#3 D3] B2") == "[10, 9, 0, 2]; unplayable [B2] 4 frets"
  expect fingered(pipa, "B2 [A2~ G4] [A2 G#4 D3]") == "[2, 0, 10, 11, 0]; unplayable [G4] 4 frets"
}

test "leaps are found all through a run of tied chords, even past an unplayable one" {
  expect fingered(
    short_pipa_player("travel 1").instruments[0],
    "[D3~ B2] [D3~ G4] [D3~ C2] [D3~ B2] [D3 G4]",
  ) == "[]; unplayable [C2] chord; unplayable [G4] 4 frets; unplayable [G4] 4 frets"
}

test "a passage is fingered to suit its sides, and its whole last grip is blamed for the move out" {
  pipa = short_pipa_player("travel 1").instruments[0]
  (low, high) = (Hand { low: 1, high: 1, moment: 0 }, Hand { low: 12, high: 12, moment: 2 })
  expect fingered(pipa, "A2 B3 A2", Sides { before: low, after: high })
    == "[0, 7, 0]; unplayable [B3] 2 frets"
  expect fingered(pipa, "B2~ [B2 F3 A3] A2", Sides { after: Hand { ..high, moment: 3 } })
    == "[2, 3, 0, 0]; unplayable [B2, F3] 6 frets"
}
