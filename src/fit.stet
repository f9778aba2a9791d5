// The ways that a passage can lie on one instrument, before its neighbors are known.
import ./course { Course }
import ./fingering { Fingering, Trouble, finger, trouble_in }
import ./leaps { Sides, best_path, leads_along }
import ./neck { Neck }
import ./passage { Passage }
import ./player { Instrument }

// `easiest` has a fingering for each group by itself, which knows nothing of the hand's moves.
// Those are along the course.
pub type Fit { pub readonly easiest: List<Fingering>, pub readonly course: Course }

// Says that there's a fingering for each group, which makes it no easier than it is.
pub spec fn are_honest(fingerings: [Fingering], instrument: Instrument, passage: Passage) -> Bool {
  fingerings.size == passage.groups.size
    and every at, group in passage.groups { fingerings[at].is_honest(instrument, group) }
}

pub fn easiest_fingerings(instrument: Instrument, passage: Passage) -> List<Fingering> {
  claim are_honest(result, instrument, passage)

  passage.groups.map(group => finger(instrument, group))
}

// `first_moment` is the number of sounds in the part before this passage.
pub fn Fit.new(
  instrument: Instrument,
  passage: Passage,
  neck: Frozen<Neck>?,
  first_moment: Size,
) -> Fit {
  claim are_honest(result.easiest, instrument, passage)

  easiest = easiest_fingerings(instrument, passage)
  course = Course(instrument, passage, easiest, neck, first_moment)
  Fit { easiest, course }
}

// Returns the fit of the same passage with some notes in other octaves, given its fingerings.
pub fn Fit.rewritten(
  self,
  instrument: Instrument,
  shifted: Passage,
  take easiest: List<Fingering>,
) -> Fit {
  course = @course.rewritten(instrument, shifted, easiest)
  Fit { easiest, course }
}

pub fn Fit.trouble_in_notes(self) -> Trouble { trouble_in(@easiest) }

// Counts the unplayable spots in the notes, and the fewest impossible moves between these grips.
pub fn Fit.unplayable_spots(self, sides: Sides) -> Size {
  leads = leads_along(best_path(@course, sides), @course, sides)
  moves = leads.sum(lead => lead.leaps.count(leap => leap.grade == :unplayable))
  @trouble_in_notes().unplayable + moves
}
