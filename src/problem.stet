// The things that make a passage demanding or unplayable.
import ./fraction { Fraction }
import ./pitch { Range }
import ./player { Grade }
import ./score { Sound }

// Where a case holds a limit, it's the hard one for what's unplayable, and the comfortable one for
// what's demanding.
pub type Problem =
  | outside_range(limit: Range)
  | missing_note
  | half_hole
  | no_string
  | too_many_notes(limit: Size)
  | shared_string
  | wide_stretch(needed: Int, limit: Size)
  | too_many_stopped(limit: Size)
  | strings_apart
  | blocked_by_tie
  // A move of the hand that's too fast. The limit is in frets a second.
  | leap(frets: Size, seconds: Fraction, limit: Fraction)
  | long_breath(seconds: Fraction, limit: Fraction)
  | quick_change(Change)
  // Another instrument has these notes, but not the whole passage, which has no rest to change in.
  | change_without_rest(to: Text)

// Another package can't print a variant that holds text unless it's told how. This is for
// programmers, and report.stet has the wording for composers.
pub Problem is Shown {
  fn text(self) -> Text {
    match self {
      :outside_range(limit) => "outside_range({limit})"
      :missing_note => "missing_note"
      :half_hole => "half_hole"
      :no_string => "no_string"
      :too_many_notes(limit) => "too_many_notes({limit})"
      :shared_string => "shared_string"
      :wide_stretch(needed, limit) => "wide_stretch({needed}, {limit})"
      :too_many_stopped(limit) => "too_many_stopped({limit})"
      :strings_apart => "strings_apart"
      :blocked_by_tie => "blocked_by_tie"
      :leap(frets, seconds, limit) => "leap({frets}, {seconds}, {limit})"
      :long_breath(seconds, limit) => "long_breath({seconds}, {limit})"
      :quick_change(change) => "quick_change({change})"
      :change_without_rest(to) => "change_without_rest(\"{to}\")"
    }
  }
}

pub data Change { from: Text, to: Text, seconds: Fraction, limit: Fraction }

// `sounds` are the notes responsible.
pub data Finding { grade: Grade, problem: Problem, sounds: List<Sound> } where sounds.size > 0

// A finding within one group, whose `sounds` are indexes into the group's.
pub data Fault { grade: Grade, problem: Problem, sounds: List<Size> }
