// Checks breath marks, and compares the advice on them with a slow model that tries every set.
//
// The model works on plain numbers, and calls nothing of the library's. Times are in quarters of a
// second.
import random
import ./fraction { Fraction }
import ./grading { grade_part }
import ./helpers/drawn_music { Held, draw_notes, notes_text }
import ./helpers/models { all_lists }
import ./helpers/samples { music, player_with }
import ./helpers/verdicts { held_of }
import ./verdict { Verdict }

data Lungs { most: Size, comfortable: Size, inhale: Size }

// `held` is how long another note sounds before this one joins it, if one does. A bar line comes
// before the note, and a mark and a rest after it.
data Blown { starts_bar: Bool, held: Size, length: Size, has_mark: Bool, rest: Size, tempo: Size }

fn draw_lungs(edit rng: random.Rng) -> Lungs {
  comfortable = 6 + rng.below(12)
  Lungs { most: comfortable + rng.below(10), comfortable, inhale: 1 + rng.below(2) }
}

fn draw_tune(edit rng: random.Rng) -> List<Blown> {
  var tune = List<Blown>()
  for _ in 0..2 + rng.below(8) {
    tune.push(Blown {
      starts_bar: rng.below(2) == 0,
      held: [0, 0, 0, 0, 3][rng.below(5)],
      length: [1, 2, 3, 4, 4, 4, 6, 9][rng.below(8)],
      has_mark: rng.below(12) == 0,
      rest: [0, 0, 0, 0, 0, 0, 0, 1, 1, 2][rng.below(10)],
      tempo: [45, 60, 72][rng.below(3)],
    })
  }

  tune
}

fn verdicts_on(tune: [Blown], lungs: Lungs) -> List<Verdict> {
  breath = "breath {lungs.most}/4 comfortable {lungs.comfortable}/4\ninhale {lungs.inhale}/4"
  player = player_with("{breath}\nwind sheng\nrange G3..F6\nchord 2")
  grade_part(player, music(tune_text(tune))) catch _ { panic("a part is read in order") }
}

fn tune_text(tune: [Blown]) -> Text {
  var text = ""
  for note in tune {
    text.add("{if note.starts_bar { "| " } else { "" }}tempo {note.tempo} ")
    text.add(if note.held > 0 { "D4:{note.held * note.tempo}/240~ [D4 A4]" } else { "A4" })
    text.add(":{note.length * note.tempo}/240 ")
    if note.has_mark { text.add("' ") }
    if note.rest > 0 { text.add("r:{note.rest * note.tempo}/240 ") }
  }

  text
}

fn with_marks(tune: [Blown], before: [Size]) -> List<Blown> {
  List.filled_by(tune.size, at => {
    Blown { ..tune[at], has_mark: tune[at].has_mark or before.has(at + 1) }
  })
}

fn phrases_of(tune: [Blown], lungs: Lungs) -> List<List<Blown>> {
  var phrases = List<List<Blown>>(), has_breathed = true
  for note in tune {
    if has_breathed { phrases.push([]) }
    phrases[phrases.size - 1].push(note)
    has_breathed = 2 * note.rest + (if note.has_mark { note.length } else { 0 }) >= 2 * lungs.inhale
  }

  phrases
}

fn time_of(phrase: [Blown]) -> Size {
  phrase.sum(note => note.held + note.length + note.rest) - phrase[phrase.size - 1].rest
}

data Marking { before: List<Size>, longest: Size, inside_bars: Int }

// Returns each set of marks in which every mark makes a new phrase.
fn all_markings(passage: [Blown], lungs: Lungs) -> List<Marking> {
  all_lists(passage.size - 1, 2).filter_map(choices => {
    before = List.filled_by(choices.size, at => Size(at + 1)).filter(at => choices[at - 1] == 1)
    phrases = phrases_of(with_marks(passage, before), lungs)
    if phrases.size != before.size + 1 { return none }
    Marking {
      before,
      longest: try phrases.map(phrase => time_of(phrase)).max(),
      inside_bars: before.count(at => not passage[at].starts_bar),
    }
  })
}

fn best_marking(passage: [Blown], lungs: Lungs) -> Marking? {
  for limit in [lungs.comfortable, lungs.most] {
    if time_of(passage) <= limit { return none }
    enough = all_markings(passage, lungs).filter(marking => marking.longest <= limit)
    if enough.is_empty() { continue }
    return enough.min_by(way => (way.inside_bars, way.before.size, way.before.map(at => -at)))
  }

  none
}

test "the marks that are suggested are the best of all sets of marks" {
  var rng = random.new(17), with_several = 0, inside_bars = 0, past_comfort = 0, beyond_help = 0
  for _ in 0..2000 {
    (lungs, tune) = (draw_lungs(edit rng), draw_tune(edit rng))
    (passages, verdicts) = (phrases_of(tune, lungs), verdicts_on(tune, lungs))
    expect (lungs, tune, verdicts.size) == (lungs, tune, passages.size)

    for at, passage in passages {
      best = best_marking(passage, lungs)
      expect (lungs, tune, verdicts[at].breath_advice.map(found => (found.before, found.longest)))
        == (lungs, tune, best.map(way => (way.before, Fraction(way.longest, 4))))

      if best is some(way) {
        if way.before.size > 1 { with_several += 1 }
        if way.inside_bars > 0 { inside_bars += 1 }
        if way.longest > lungs.comfortable { past_comfort += 1 }
      } else if time_of(passage) > lungs.comfortable {
        beyond_help += 1
      }
    }
  }

  expect [with_several, inside_bars, past_comfort, beyond_help].all(count => count >= 100)
}

test "with the marks written in, each gives a breath, and the longest phrase is as promised" {
  var rng = random.new(18), tried = 0
  for _ in 0..2000 {
    (lungs, tune) = (draw_lungs(edit rng), draw_tune(edit rng))
    var first: Size = 0
    for at, verdict in verdicts_on(tune, lungs) {
      if verdict.breath_advice is some(advice) {
        marked = verdicts_on(with_marks(tune, advice.before.map(group => first + group)), lungs)
        phrases = marked[at..=at + advice.before.size].map(phrase => phrase.passage)
        expect (lungs, tune, phrases[phrases.size - 1].end())
          == (lungs, tune, verdict.passage.end())
        expect (lungs, tune, phrases.all(phrase => phrase.seconds().is_at_most(advice.longest)))
          == (lungs, tune, true)
        expect (lungs, tune, phrases.any(phrase => phrase.seconds() == advice.longest))
          == (lungs, tune, true)
        tried += 1
      }

      first += verdict.passage.groups.size
    }
  }

  expect tried >= 500
}

test "a breath mark ends a passage exactly when every note can keep half its length" {
  var rng = random.new(11), seen = Map<Bool, Int>()
  for _ in 0..2000 {
    drone = Held { height: 43, from: 0, to: 1 + rng.below(6) }
    (notes, quarters) = (draw_notes(edit rng) + [drone], 1 + rng.below(12))
    limits = "breath 99\ninhale {quarters}/4\nwind sheng\nrange C2..C7\nchord 6"
    text = "{notes_text(notes)} ' C6"
    verdicts = grade_part(player_with(limits), music(text))

    last = try verdicts.last()
    next_start = (try held_of(last.passage.sounds()).last()).from
    fits = notes.all(note => 2 * (note.from + note.to) + quarters <= 4 * next_start)
    expect (limits, text, last.passage.sounds().size == 1) == (limits, text, fits)
    seen.increment(fits)
  }

  expect [false, true].all(fits => (seen.get(fits) else 0) >= 100)
}
