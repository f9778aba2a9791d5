// Checks finished verdicts against the player's limits.
//
// It's a second reading of the rules, so it takes the limits as plain numbers and calls nothing of
// the search's. Keep it that way, or one slip could fool both.
import ./breaths { BreathAdvice }
import ./fraction { Fraction }
import ./grips { Stop }
import ./pitch { Pitch }
import ./player { Breathing, Instrument, Player, Strings, Wind }
import ./score { Chord, Group }
import ./verdict { Verdict }

// Says that the verdicts cover the whole part, that each is explained, and that the playable ones
// can be played in one performance. A comfortable one is held to the comfortable limits. Any advice
// on where to breathe has to do what it says.
pub fn passes_audit(player: Player, groups: [Group], verdicts: [Verdict]) -> Bool {
  if verdicts.flat_map(verdict => verdict.passage.groups) != groups { return false }

  var last_played: Size? = none
  for index, verdict in verdicts {
    if not is_explained(verdict) or is_breathless_on_strings(player, verdict) { return false }
    if verdict.breath_advice is some(advice) and not is_true_advice(player, verdict, advice) {
      return false
    }

    if verdict.grade == :unplayable { continue }

    if not is_playable(player, verdict) { return false }
    if last_played is some(earlier) and not can_follow(player, verdicts[earlier], verdict) {
      return false
    }

    last_played = index
  }

  moves_in_time(player, verdicts)
}

// The worst finding has the verdict's grade, and every finding blames the passage's own notes.
fn is_explained(verdict: Verdict) -> Bool {
  grades = verdict.findings.map(finding => finding.grade)
  match verdict.grade {
    :comfortable => return grades.is_empty()
    :demanding => if not grades.has(:demanding) or grades.has(:unplayable) { return false }
    :unplayable => if not grades.has(:unplayable) { return false }
  }

  var unmatched = Set.of(verdict.findings.flat_map(finding => finding.sounds))
  for group in verdict.passage.groups {
    for sound in group.sounds { _ = unmatched.swap_remove(sound) }
  }

  unmatched.is_empty()
}

fn is_breathless_on_strings(player: Player, verdict: Verdict) -> Bool {
  player.instruments.get(verdict.instrument)?.body is some(:strings(_))
    and verdict.findings.any(finding => finding.problem is :long_breath(_, _))
}

fn is_playable(player: Player, verdict: Verdict) -> Bool {
  in_comfort = verdict.grade == :comfortable
  instrument = player.instruments.get(verdict.instrument) else return false
  if instrument.body is :wind(_) and player.breathing is some(breathing) {
    limit = if in_comfort { breathing.comfortable } else { breathing.most }
    if verdict.passage.start().plus(limit).is_less_than(verdict.passage.end()) { return false }
  }

  for index, group in verdict.passage.groups {
    stops = verdict.stops.get(index) else return false
    if not is_group_playable(instrument, group, stops, in_comfort) { return false }
  }

  true
}

fn can_follow(player: Player, earlier: Verdict, later: Verdict) -> Bool {
  (end, start) = (earlier.passage.end(), later.passage.start())
  last = earlier.passage.groups[earlier.passage.groups.size - 1]
  if player.breathing is some(breathing)
      and not can_breathe(breathing, last, last.has_breath_mark, start) {
    return false
  }

  changing = player.changing
  needed = if later.grade == :comfortable { changing.comfortable } else { changing.least }
  earlier.instrument == later.instrument or end.plus(needed).is_at_most(start)
}

// This works with lengths of time, which are far quicker to add than times after many tempos.
fn can_breathe(breathing: Breathing, last: Group, is_marked: Bool, next_start: Fraction) -> Bool {
  last.sounds.all(sound => {
    if next_start.is_less_than(sound.end) { return false }
    from_end = next_start.minus(sound.end)
    from_middle = next_start.minus(sound.start).plus(from_end).over(Fraction(2))
    breathing.inhale.is_at_most(if is_marked { from_middle } else { from_end })
  })
}

// Each mark gives time to inhale, and the longest phrase is as promised. That's comfortable, or
// else possible where the passage wasn't.
fn is_true_advice(player: Player, verdict: Verdict, advice: BreathAdvice) -> Bool {
  breathing = player.breathing else return false
  groups = verdict.passage.groups
  var first: Size = 0, longest = Fraction(0)
  for next in advice.before + [groups.size] {
    if not (first < next <= groups.size) { return false }
    last = groups[next - 1]
    if next < groups.size
        and not can_breathe(breathing, last, is_marked: true, next_start: groups[next].start) {
      return false
    }

    seconds = last.end.minus(groups[first].start)
    if longest.is_less_than(seconds) { longest = seconds }
    first = next
  }

  is_breathless = breathing.most.is_less_than(verdict.passage.seconds())
  limit = if is_breathless { breathing.most } else { breathing.comfortable }
  advice.longest == longest and longest.is_at_most(limit)
}

fn is_group_playable(
  instrument: Instrument,
  group: Group,
  stops: [Stop],
  in_comfort: Bool,
) -> Bool {
  if group.chords.any(chord => chord.sounds.size > instrument.most_notes) { return false }
  if instrument.range is some(compass) {
    range = if in_comfort { compass.comfortable } else { compass.most }
    (low, high) = (range.low.height(), range.high.height())
    if not group.sounds.all(sound => low <= sound.pitch.height() <= high) { return false }
  }

  match instrument.body {
    :wind(wind) => group.sounds.all(sound => has_note(wind, sound.pitch, in_comfort))
    :strings(strings) => are_strings_right(strings, group, stops)
      and group.chords.all(chord => is_in_reach(strings, chord, stops, in_comfort))
  }
}

const major_scale = [0, 2, 4, 5, 7, 9, 11]

fn has_note(wind: Wind, pitch: Pitch, in_comfort: Bool) -> Bool {
  if wind.missing.any(class => class.above(pitch.class) == 0) { return false }
  key = wind.key else return true
  not in_comfort
    or major_scale.has(pitch.class.above(key))
    or wind.easy.any(class => class.above(pitch.class) == 0)
}

// Each stop gives its sound's pitch, on a string that's silent when the sound starts.
fn are_strings_right(strings: Strings, group: Group, stops: [Stop]) -> Bool {
  if stops.size != group.sounds.size { return false }

  var free_from = List.filled(strings.tuning.size, group.start)
  for index, sound in group.sounds {
    stop = stops[index]
    open = strings.tuning.get(stop.string) else return false
    if stop.fret > strings.frets or open.height() + stop.fret != sound.pitch.height() {
      return false
    }

    if sound.start.is_less_than(free_from[stop.string]) { return false }
    free_from[stop.string] = sound.end
  }

  true
}

fn is_in_reach(strings: Strings, chord: Chord, stops: [Stop], in_comfort: Bool) -> Bool {
  grip = chord.sounds.map(sound => stops[sound])
  if strings.style == :bowed and not are_within(grip.map(stop => stop.string), grip.size - 1) {
    return false
  }

  stopped = grip.filter(stop => stop.fret > 0)
  if strings.stopping is some(stopping) {
    if stopped.size > if in_comfort { stopping.comfortable } else { stopping.most } { return false }
  }

  span = strings.span else return true
  limit = if in_comfort { span.comfortable } else { span.most }
  if strings.style != :zither { return are_within(stopped.map(stop => stop.fret), limit) }

  // One hand plucks all that it can from the lowest string up. The other takes the rest, or
  // presses.
  struck = grip[chord.held_count..].map(stop => stop.string)
  lowest = struck.min() else 0
  rest = struck.filter(string => string - lowest > limit)
  if stopped.is_empty() { return are_within(rest, limit) }
  rest.is_empty() and are_within(stopped.map(stop => stop.string), limit)
}

fn are_within(positions: [Size], distance: Int) -> Bool {
  positions.all(a => positions.all(b => a - b <= distance))
}

// The frets that are stopped at a time when a stopped note is struck.
type Placing { start: Fraction, frets: List<Size> }

// Follows the hand through the playable passages, whose stops have been checked.
fn moves_in_time(player: Player, verdicts: [Verdict]) -> Bool {
  var held: Size? = none, last: Placing? = none
  for verdict in verdicts {
    if verdict.grade == :unplayable { continue }
    if verdict.instrument != held { last = none }
    held = verdict.instrument

    :strings(strings) = player.instruments[verdict.instrument].body else continue
    (some(travel), some(span)) = (strings.travel, strings.span) else continue
    speed = if verdict.grade == :comfortable { travel.comfortable } else { travel.most }
    for next in take placings(verdict) {
      if last is some(before) and not can_move(before, next, span.most, speed) { return false }
      last = next
    }
  }

  true
}

fn placings(verdict: Verdict) -> List<Placing> {
  var found = List<Placing>()
  for index, group in verdict.passage.groups {
    stops = verdict.stops[index]
    for chord in group.chords {
      struck =
        chord.sounds[chord.held_count..].first_where(sound => stops[sound].fret > 0) else continue
      frets = chord.sounds.map(sound => stops[sound].fret).filter(fret => fret > 0)
      found.push(Placing { start: group.sounds[struck].start, frets })
    }
  }

  found
}

fn can_move(from: Placing, to: Placing, span: Size, speed: Fraction) -> Bool {
  allowance = speed.times(to.start.minus(from.start))
  frets = from.frets + to.frets
  frets.all(a => frets.all(b => a - b <= span or Fraction(a - b - span).is_at_most(allowance)))
}
