// Reads the library's answers in the terms that the models use.
import ../fraction { Fraction }
import ../score { Sound }
import ../verdict { Verdict }
import ./drawn_music { Held }

// Sounds start and end on whole beats here.
pub fn held_of(sounds: [Sound]) -> List<Held> {
  sounds.map(sound => {
    Held {
      height: sound.pitch.height(),
      from: whole_seconds(sound.start),
      to: whole_seconds(sound.end),
    }
  })
}

pub fn whole_seconds(seconds: Fraction) -> Int {
  "{seconds}".to_int() else panic("not a whole number")
}

// Returns the string that each sound of the passage is shown on.
pub fn strings_shown(verdict: Verdict) -> List<Int> {
  verdict.stops.flat_map(stops => stops.map(stop => Int(stop.string)))
}

pub fn is_out_of_breath(verdict: Verdict) -> Bool {
  verdict.findings.any(f => f.grade == :unplayable and f.problem is :long_breath(_, _))
}
