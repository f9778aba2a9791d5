// The things that make a passage demanding or unplayable.
import ./pitch { Range }

// Where a case holds a limit, it's the hard one for what's unplayable, and the comfortable one for
// what's demanding.
pub type Problem =
  | outside_range(limit: Range)
  | missing_note
  | half_hole
  | no_string
  | too_many_notes(limit: Size)
  | shared_string
  | wide_stretch(needed: Int, limit: Size)
  | strings_apart
  | blocked_by_tie
