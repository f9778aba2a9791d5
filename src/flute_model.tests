// Compares the grades of flute parts with a slow model that tries every choice of flute.
//
// The model works on plain numbers, and calls nothing of the library's.
import random
import ./grading { grade_part }
import ./helpers/models { all_lists }
import ./helpers/samples { dizi_player, music }
import ./player { Grade }

// The sample dizi player's notes. A flute's column is 0 if the note is comfortable on it, 1 if it's
// demanding and 2 if it's unplayable.
table Tone | text: Str | on_d: Int | on_c: Int {
  either   | "D5"      | 0         | 0
  only_d   | "F#5"     | 0         | 2
  only_c   | "F5"      | 2         | 0
  rather_d | "E6"      | 0         | 1
  rather_c | "C5"      | 1         | 0
  neither  | "C4"      | 2         | 2
}

// Times are in quarters of a second.
data Blown { tone: Tone, length: Int, has_mark: Bool, rest: Int }
data Breath { tones: List<Tone>, from: Int, to: Int }

fn draw_melody(edit rng: random.Rng) -> List<Blown> {
  var melody = List<Blown>()
  for _ in 0..1 + rng.below(6) {
    melody.push(Blown {
      tone: Tone.all[rng.below(Tone.all.size)],
      length: [1, 2, 3, 4, 16, 32, 33][rng.below(7)],
      has_mark: rng.below(4) == 0,
      rest: [0, 0, 1, 2, 7, 8, 15, 16][rng.below(8)],
    })
  }

  melody
}

fn melody_text(melody: [Blown]) -> Text {
  var text = ""
  for note in melody {
    text.add("{note.tone.text}:{note.length}/4 ")
    if note.has_mark { text.add("' ") }
    if note.rest > 0 { text.add("r:{note.rest}/4 ") }
  }

  text
}

fn model_breaths(melody: [Blown]) -> List<Breath> {
  var breaths = List<Breath>(), now = 0, has_breathed = true
  for note in melody {
    if has_breathed { breaths.push(Breath { tones: [], from: now, to: now }) }
    edit breath = breaths[breaths.size - 1]
    breath.tones.push(note.tone)
    breath.to = now + note.length
    now += note.length + note.rest
    has_breathed = 2 * note.rest + (if note.has_mark { note.length } else { 0 }) >= 4
  }

  breaths
}

// Flute 0 is in D, flute 1 is in C, and 2 leaves the breath out. Returns each breath's grade, or
// none if the player can't follow these choices.
fn model_performance(breaths: [Breath], flutes: [Int]) -> List<Grade>? {
  var grades = List<Grade>(), held = -1, free_from = 0
  for at, breath in breaths {
    if flutes[at] == 2 {
      grades.push(:unplayable)
      continue
    }

    var levels = breath.tones.map(tone => if flutes[at] == 0 { tone.on_d } else { tone.on_c })
    (length, rest) = (breath.to - breath.from, breath.from - free_from)
    levels.push(if length > 48 { 2 } else if length > 32 { 1 } else { 0 })
    if held >= 0 and held != flutes[at] {
      levels.push(if rest < 8 { 2 } else if rest < 16 { 1 } else { 0 })
    }

    if levels.has(2) { return none }
    grades.push(if levels.has(1) { :demanding } else { :comfortable })
    held = flutes[at]
    free_from = breath.to
  }

  grades
}

test "a flute part gets the grades of a real performance, and none leaves out less" {
  var rng = random.new(2)
  player = dizi_player()
  for _ in 0..2000 {
    melody = draw_melody(edit rng)
    (text, breaths) = (melody_text(melody), model_breaths(melody))
    verdicts = grade_part(player, music(text))
    grades = verdicts.map(verdict => verdict.grade)
    flutes = verdicts.map(verdict => if verdict.grade == :unplayable {
      2
    } else {
      Int(verdict.instrument)
    })

    expect (text, verdicts.size) == (text, breaths.size)
    expect (text, model_performance(breaths, flutes) else []) == (text, grades)

    performances = all_lists(breaths.size, 3).filter_map(other => model_performance(breaths, other))
    fewest = try performances.map(other => other.count(grade => grade == :unplayable)).min()
    expect (text, grades.count(grade => grade == :unplayable)) == (text, fewest)
    if performances.any(other => other.all(grade => grade == :comfortable)) {
      expect (text, grades.all(grade => grade == :comfortable)) == (text, true)
    }
  }
}
