// Random music as plain numbers, and the text that the program reads for it. A beat is a second.
import random

const note_names: List<Text> = ["C", "C#", "D", "Eb", "E", "F", "F#", "G", "G#", "A", "Bb", "B"]

pub fn name_of(height: Int) -> Text { "{note_names[height % 12]}{height / 12 - 1}" }

// A note that sounds from beat `from` until just before beat `to`.
pub data Held { height: Int, from: Int, to: Int }

// How long the music of `draw_notes` lasts.
pub const beats = 4

pub fn end_of(notes: [Held]) -> Int { notes.map(note => note.to).max() else 0 }

pub fn notes_text(notes: [Held]) -> Text {
  var text = ""
  for beat in 0..max(beats, end_of(notes)) {
    names = notes
      .filter(note => note.from <= beat < note.to)
      .map(note => name_of(note.height) + if note.to > beat + 1 { "~" } else { "" })
    text.add(if names.is_empty() { "r " } else { "[{names.join(" ")}] " })
  }

  text
}

// A few notes that often overlap.
pub fn draw_notes(edit rng: random.Rng) -> List<Held> {
  var notes = List<Held>()
  for _ in 0..2 + rng.below(4) {
    from = rng.below(beats)
    notes.push(Held { height: 48 + rng.below(12), from, to: min(from + 1 + rng.below(2), beats) })
  }

  notes.sorted_by(note => note.from)
}

// Up to four figures, each a note or a few that may overlap, with rests of any length between.
pub fn draw_part(edit rng: random.Rng) -> List<Held> {
  var notes = List<Held>()
  for _ in 0..2 + rng.below(3) {
    start = end_of(notes) + 1 + rng.below(4)
    for _ in 0..[1, 1, 2, 3][rng.below(4)] {
      from = start + rng.below(2)
      notes.push(Held { height: 47 + rng.below(19), from, to: from + 1 + rng.below(2) })
    }
  }

  notes.sorted_by(note => note.from)
}

// Up to seven notes, some together or tied over others, with short rests and many open strings.
pub fn draw_line(edit rng: random.Rng) -> List<Held> {
  var notes = List<Held>(), from = 0
  for _ in 0..3 + rng.below(5) {
    height = if rng.below(5) == 0 { 48 } else { 48 + rng.below(19) }
    if not notes.any(note => note.height == height and note.to > from) {
      notes.push(Held { height, from, to: from + [1, 1, 1, 2][rng.below(4)] })
    }

    from += [0, 1, 1, 1, 1, 2, 2, 3][rng.below(8)]
  }

  notes
}
