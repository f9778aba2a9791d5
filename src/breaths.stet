// Finds where to breathe in a passage that's too long for one breath.
import ./fraction { Fraction }
import ./passage { Passage, has_time_to_inhale }
import ./player { Breathing }
import ./score { Group }

// `before` has the group that follows each new breath mark, in order, as indexes into the passage's
// groups. `longest` is the seconds that the longest phrase then lasts.
pub data BreathAdvice { before: List<Size>, longest: Fraction }

// Aims for the comfortable limit, and failing that, for a hard limit that the passage is past.
pub fn breath_advice_for(passage: Passage, breathing: Breathing) -> BreathAdvice? {
  grade = breathing.grade(passage.seconds())
  if grade == :comfortable { return none }

  in_comfort = best_marks(passage.groups, breathing, breathing.comfortable)
  if in_comfort is not none or grade == :demanding { return in_comfort }
  best_marks(passage.groups, breathing, breathing.most)
}

// A place where a phrase can end, which is before the group `at`, or after the last. The counts are
// of the marks that it takes from there on, including its own.
data Ending { at: Size, inside_bars: Int, marks: Int }

fn is_better(a: Ending, b: Ending) -> Bool {
  (a.inside_bars, a.marks, -a.at) < (b.inside_bars, b.marks, -b.at)
}

// Returns none if no marks bring every phrase within the limit.
//
// This works back from the end, and finds the best ending for a phrase that starts at each group.
// One that's too far from a group is too far from the earlier ones, so it's dropped for good. That
// keeps the search quick however many notes fit in a breath.
fn best_marks(groups: [Group], breathing: Breathing, limit: Fraction) -> BreathAdvice? {
  var endings = Heap<Ending>(), phrase_ends = List.filled(groups.size, Size(0))
  endings.push(Ending { at: groups.size, inside_bars: 0, marks: 0 }, is_better)
  for at in reverse 0..groups.size {
    while limit.is_less_than(seconds_of(groups[at..(try endings.peek()).at])) {
      endings.pop(is_better)
    }

    best = try endings.peek()
    phrase_ends[at] = best.at
    if at > 0 and has_time_to_inhale(groups[at - 1], groups[at], breathing, is_marked: true) {
      inside_bars = best.inside_bars + if is_on_beat_one(groups[at]) { 0 } else { 1 }
      endings.push(Ending { at, inside_bars, marks: best.marks + 1 }, is_better)
    }
  }

  advice_along(groups, phrase_ends)
}

// Follows the phrases from the start. `phrase_ends` says where one ends if it starts at each group.
fn advice_along(groups: [Group], phrase_ends: [Size]) -> BreathAdvice {
  var advice = BreathAdvice { before: [], longest: Fraction(0) }, at: Size = 0
  while at < groups.size {
    if at > 0 { advice.before.push(at) }
    seconds = seconds_of(groups[at..phrase_ends[at]])
    if advice.longest.is_less_than(seconds) { advice.longest = seconds }
    at = phrase_ends[at]
  }

  advice
}

fn seconds_of(phrase: [Group]) -> Fraction { phrase[phrase.size - 1].end.minus(phrase[0].start) }

fn is_on_beat_one(group: Group) -> Bool { group.chords[0].place.beat == Fraction(1) }
