// Compares the grades with a slow model that tries every fingering of a whole part, for players
// whose hands travel only so fast.
//
// The model works on plain numbers. A beat is a second.
import random
import ./grading { grade_part }
import ./helpers/drawn_music { Held, draw_line, draw_notes, end_of, notes_text }
import ./helpers/drawn_players {
  Fiddle, Traveler, draw_lute, draw_traveler, lute_text, traveler_text, with_stopping,
}
import ./helpers/models { all_lists, fingering_works }
import ./helpers/samples { music, player_with }
import ./helpers/verdicts { held_of, strings_shown }
import ./player { Grade }
import ./verdict { Verdict }

fn model_passages(notes: [Held]) -> List<List<Held>> {
  var passages = List<List<Held>>()
  for at, note in notes {
    if at == 0 or note.from > end_of(notes[..at]) { passages.push([]) }
    passages[passages.size - 1].push(note)
  }

  passages
}

// The stopped notes that sound at a beat when one is struck, and their frets.
data Grasp { beat: Int, notes: List<Held>, frets: List<Int> }

// One way to play a passage. `height` is how high it lies, where travel is limited.
data Take { fiddle: Int, notes: List<Held>, grasps: List<Grasp>, height: Int }

fn Take.new(traveler: Traveler, fiddle: Int, notes: [Held], strings: [Int]) -> Take {
  own = traveler.fiddles[fiddle]
  if own.travel is none {
    return Take { fiddle, notes: copy notes, grasps: [], height: 0 }
  }

  frets = List.filled_by(notes.size, i => notes[i].height - own.lute.tuning[strings[i]])
  var grasps = List<Grasp>(), height = 0
  for beat in notes[0].from..end_of(notes) {
    stopped = List
      .filled_by(notes.size, i => i)
      .filter(i => frets[i] > 0 and notes[i].from <= beat < notes[i].to)
    height += stopped.sum(i => frets[i])
    if stopped.any(i => notes[i].from == beat) {
      grasps.push(Grasp {
        beat,
        notes: stopped.map(i => notes[i]),
        frets: stopped.map(i => frets[i]),
      })
    }
  }

  Take { fiddle, notes: copy notes, grasps, height }
}

fn takes_on(traveler: Traveler, fiddle: Int, notes: [Held]) -> List<Take> {
  lute = traveler.fiddles[fiddle].lute
  all_lists(notes.size, lute.tuning.size)
    .filter(strings => fingering_works(lute, notes, strings, in_comfort: false))
    .map(strings => Take(traveler, fiddle, notes, strings))
}

// A move that's too fast, and the notes that are named for it.
data Jump { grade: Grade, frets: Int, seconds: Int, notes: List<Held> }

fn jump(fiddle: Fiddle, from: Grasp, to: Grasp) -> Jump? {
  ((most, easy), both) = (try fiddle.travel, from.frets + to.frets)
  (frets, seconds) = ((try both.max()) - (try both.min()) - fiddle.lute.span, to.beat - from.beat)
  if 2 * frets <= easy * seconds { return none }
  grade: Grade = if 2 * frets <= most * seconds { :demanding } else { :unplayable }
  Jump { grade, frets, seconds, notes: to.notes.filter(note => note.from == to.beat) }
}

// The last grip of the takes so far, unless the player has put this instrument down since.
fn last_grasp(earlier: [Take], fiddle: Int) -> Grasp? {
  for other in earlier.reversed() {
    if other.fiddle != fiddle { return none }
    if other.grasps.last() is some(grasp) { return grasp }
  }

  none
}

fn next_grasp(later: [Take], fiddle: Int) -> Grasp? {
  for other in later {
    if other.fiddle != fiddle { return none }
    if other.grasps.first() is some(grasp) { return grasp }
  }

  none
}

// The jumps into and within a take.
fn jumps_in(traveler: Traveler, earlier: [Take], own: Take) -> List<Jump> {
  var jumps = List<Jump>(), last = last_grasp(earlier, own.fiddle)
  for grasp in own.grasps {
    if last is some(from) and jump(traveler.fiddles[own.fiddle], from, grasp) is some(found) {
      jumps.push(found)
    }

    last = grasp
  }

  jumps
}

// The takes of the passages that are played so far, and what they add up to, in order of weight.
data Recital { takes: List<Take> = [], burden: Burden = Burden {} }

data Burden {
  left_out: Int = 0,
  spots: Int = 0,
  lateness: Int = 0,
  changes: Int = 0,
  dislike: Int = 0,
  height: Int = 0,
}

Burden is Ordered

// Goes on to the passage at `index`. Returns none if the player can't.
fn Recital.then(self, traveler: Traveler, index: Int, next: Take?) -> Recital? {
  var burden = @burden
  own = next
    else return Recital { ..self, burden: Burden { ..burden, left_out: burden.left_out + 1 } }
  if @takes.last() is some(last) and last.fiddle != own.fiddle {
    rest = own.notes[0].from - end_of(last.notes)
    if rest < traveler.change { return none }
    if rest == traveler.change { burden.spots += 1 }
    burden.changes += 1
  }

  jumps = jumps_in(traveler, @takes, own)
  if jumps.any(found => found.grade == :unplayable) { return none }
  burden.spots += jumps.size
  burden.lateness += index
  burden.dislike += own.fiddle
  burden.height += own.height
  Recital { takes: @takes + [own], burden }
}

fn least_burden(traveler: Traveler, passages: [List<Held>]) -> Burden? {
  var recitals: List<Recital> = [Recital {}]
  for index, notes in passages {
    var options: List<Take?> = [none]
    for fiddle in 0..traveler.fiddles.size {
      for own in takes_on(traveler, fiddle, notes) { options.push(own) }
    }

    recitals =
      recitals.flat_map(recital => options.filter_map(next => recital.then(traveler, index, next)))
  }

  recitals.map(recital => recital.burden).min()
}

fn shown_take(traveler: Traveler, verdict: Verdict) -> Take? {
  if verdict.grade == :unplayable { return none }
  strings = strings_shown(verdict)
  Take(traveler, verdict.instrument, held_of(verdict.passage.sounds()), strings)
}

fn reported_jumps(verdict: Verdict) -> List<Jump> {
  verdict.findings.filter_map(finding => {
    :leap(frets, seconds, _) = finding.problem else return none
    Jump {
      grade: finding.grade,
      frets,
      seconds: try "{seconds}".to_int(),
      notes: held_of(finding.sounds),
    }
  })
}

test "the fingerings that are shown make one performance, and no other is better" {
  set_time_limit(120s)
  var rng = random.new(21), squeezed_out = 0, demanding = 0, changed = 0
  for _ in 0..5000 {
    (traveler, notes) = (draw_traveler(edit rng), draw_line(edit rng))
    (limits, text) = (traveler_text(traveler), notes_text(notes))
    verdicts = grade_part(player_with(limits), music(text))

    var shown = Recital {}
    for index, verdict in verdicts {
      next = shown_take(traveler, verdict)
      if next is some(own) {
        expect (limits, text, reported_jumps(verdict))
          == (limits, text, jumps_in(traveler, shown.takes, own))
      }

      shown = shown.then(traveler, index, next) else panic("can't be performed: {limits}\n{text}")
    }

    expect (limits, text, shown.burden)
      == (limits, text, try least_burden(traveler, model_passages(notes)))
    if verdicts.any(v => reported_jumps(v).any(j => j.grade == :unplayable)) { squeezed_out += 1 }
    if shown.burden.spots > 0 { demanding += 1 }
    if shown.burden.changes > 0 { changed += 1 }
  }

  expect squeezed_out >= 300 and demanding >= 300 and changed >= 50
}

// The impossible jumps into, within and out of a take that's left out.
fn obstacles(traveler: Traveler, earlier: [Take], own: Take, later: [Take]) -> List<Jump> {
  var jumps = jumps_in(traveler, earlier, own)
  if own.grasps.last() is some(last) and next_grasp(later, own.fiddle) is some(next) {
    if jump(traveler.fiddles[own.fiddle], last, next) is some(out) {
      jumps.push(Jump { ..out, notes: last.notes })
    }
  }

  jumps.filter(found => found.grade == :unplayable)
}

test "an unplayable passage has the fewest impossible moves, and then the fewest frets in them" {
  set_time_limit(120s)
  var rng = random.new(22), with_several = 0, for_a_neighbor = 0
  for _ in 0..4000 {
    (traveler, notes) = (draw_traveler(edit rng), draw_line(edit rng))
    (limits, text) = (traveler_text(traveler), notes_text(notes))
    verdicts = grade_part(player_with(limits), music(text))
    for index, verdict in verdicts {
      if verdict.grade != :unplayable { continue }
      earlier = verdicts[..index].filter_map(other => shown_take(traveler, other))
      later = verdicts[index..].filter_map(other => shown_take(traveler, other))
      takes = takes_on(traveler, verdict.instrument, held_of(verdict.passage.sounds()))
      explanations = takes.map(own => obstacles(traveler, earlier, own, later))
      least = explanations.map(jumps => (jumps.size, jumps.sum(j => j.frets))).min() else continue

      reported = reported_jumps(verdict).filter(found => found.grade == :unplayable)
      expect (limits, text, explanations.has(reported), (reported.size, reported.sum(j => j.frets)))
        == (limits, text, true, least)
      if reported.size > 1 { with_several += 1 }
      if takes.any(own => obstacles(traveler, [], own, []).is_empty()) { for_a_neighbor += 1 }
    }
  }

  expect with_several >= 50 and for_a_neighbor >= 50
}

test "a limit on travel that's never reached changes nothing, unless it saves a finding in tied chords" {
  set_time_limit(120s)
  var rng = random.new(23)
  for _ in 0..3000 {
    drawn = draw_lute(edit rng)
    lute = if rng.below(2) == 0 { with_stopping(drawn, edit rng) } else { drawn }
    (limits, text) = (lute_text(lute), notes_text(draw_notes(edit rng)))
    limited = grade_part(player_with("{limits}\ntravel 9"), music(text))
    free = grade_part(player_with(limits), music(text))
    if finding_count(limited) < finding_count(free) and text.contains("~") { continue }
    expect (limits, text, limited) == (limits, text, free)
  }
}

fn finding_count(verdicts: [Verdict]) -> Int { verdicts.sum(verdict => verdict.findings.size) }

test "with a limit on travel, a stretch that's held counts once in the choice of fingering" {
  lute = "plucked lute\ntuning C3 Eb3 Eb3\nfrets 7\nspan 2 comfortable 1"
  groups = music("[Eb3~ G#3~] [Eb3 G#3 Eb3~] [Eb3 E3]")
  expect finding_count(grade_part(player_with(lute), groups)) == 2
  expect finding_count(grade_part(player_with("{lute}\ntravel 9"), groups)) == 1
}
