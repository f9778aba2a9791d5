// Finds how to play one group of tied chords on one instrument.
//
// A tied note stays on its string, so the grip for one chord limits the next. The search keeps the
// best way to reach each grip of each chord, which finds a fingering whenever there is one.
//
// It keeps the grips that stop too many strings too, as a last resort. So that limit is blamed only
// for chords that could be played without it.
part proofs/fingering

import ./grips {
  Grip, Stop, Touch, Voice, essential, grade_of, grips_for, is_comfortable, is_workable,
  stops_few_enough, stops_for, stops_in_comfort, why_no_grip,
}
import ./limits { grip_of, has_note, is_easy_note, is_fingering, meets_limits, voices_of }
import ./pitch { Pitch }
import ./player { Grade, Instrument, Strings, worst }
import ./problem { Fault, Problem }
import ./score { Chord, Group, Sound, struck_in }
import ./stretches { HeldStretches, WideChord }

// On strings, `stops` has one stop for each sound, unless the group is unplayable.
pub data Fingering { faults: List<Fault>, stops: List<Stop> = [] }

pub fn Fingering.grade(self) -> Grade { worst(@faults.map(fault => fault.grade)) }

pub fn Fingering.count(self, grade: Grade) -> Size { @faults.count(fault => fault.grade == grade) }

// How many spots there are of each grade. Less is better.
pub data Trouble { unplayable: Size, demanding: Size }

pub Trouble is Ordered

pub fn Fingering.trouble(self) -> Trouble {
  Trouble { unplayable: @count(:unplayable), demanding: @count(:demanding) }
}

pub fn trouble_in(fingerings: [Fingering]) -> Trouble {
  Trouble {
    unplayable: fingerings.sum(fingering => fingering.count(:unplayable)),
    demanding: fingerings.sum(fingering => fingering.count(:demanding)),
  }
}

// Returns the number of demanding spots, or none if there's an unplayable one.
pub fn Trouble.strain(self) -> Int? {
  if @unplayable > 0 { none } else { @demanding }
}

pub spec fn are_playable(faults: [Fault]) -> Bool {
  every fault in faults { fault.grade != :unplayable }
}

// Says that the fingering makes the group no easier than it is.
pub spec fn Fingering.is_honest(self, instrument: Instrument, group: Group) -> Bool {
  (if are_playable(@faults) { meets_limits(instrument, group, @stops) })
    and (every fault in @faults { fault.grade != :comfortable })
    and if @faults.is_empty() { limits.meets_comfortable_limits(instrument, group, @stops) }
}

// `wanted` may have a stop for each sound, to be used in place of the easiest if they can be
// played.
pub fn finger(instrument: Instrument, group: Group, wanted: [Stop] = []) -> Fingering {
  claim result.is_honest(instrument, group)

  // A group is never called unplayable if there's a way to play it.
  claim every stops: List<Stop> {
    if meets_limits(instrument, group, stops) { are_playable(result.faults) }
  }

  // This is a set, since a fault in held notes comes up again in each chord that they last through.
  var faults = note_faults(instrument, group)
  proof notes_are_in_reach(instrument, group)
  search = search_chords(edit faults, instrument, group, wanted)

  var stops = List<Stop>()
  if instrument.body is :strings(strings) and faults.all(fault => fault.grade != :unplayable) {
    grips = search.best_grips(proof_only(strings), proof_only(group))
    stops = stops_along(grips, proof_only(group))
    spec of_chords = faults
    var held = HeldStretches()
    for index, grip in grips {
      invariant held.is_empty() or not faults.is_empty()
      invariant every fault in faults { of_chords.has(fault) or fault.grade == :demanding }
      invariant every fault in of_chords { faults.has(fault) }
      invariant if faults.is_empty() {
        every at in 0..index {
          is_comfortable(strings, grips[at]) and stops_in_comfort(strings, grips[at])
        }
      }

      if held.play(strings, grip, group.tied_on(index)) is some(fault) { _ = faults.add(fault) }
      if stopping_fault(strings, grip) is some(fault) { _ = faults.add(fault) }
    }
  }

  Fingering { faults: faults.keys(), stops }
}

fn note_faults(instrument: Instrument, group: Group) -> Set<Fault> {
  claim tells_of_notes(result.keys(), instrument, group.sounds)

  var faults = Set<Fault>()
  for index, sound in group.sounds {
    invariant tells_of_notes(faults.keys(), instrument, group.sounds[..index])

    if note_problem(instrument, sound.pitch) is some((grade, problem)) {
      _ = faults.add(Fault { grade, problem, sounds: [index] })
    }
  }

  faults
}

// Takes the faults of single notes, and adds those of the chords that can't be played.
fn search_chords(
  edit faults: Set<Fault>,
  instrument: Instrument,
  group: Group,
  wanted: [Stop],
) -> Search {
  claim gains_only_unplayable(old faults, faults)
  claim if are_playable(faults.keys()) {
    result.has_met(instrument, group, group.chords.size) and result.has_a_clear_way()
  }

  claim every stops: List<Stop> {
    if meets_limits(instrument, group, stops) and are_playable((old faults).keys()) {
      are_playable(faults.keys())
    }
  }

  var is_impossible = List.filled(group.sounds.size, false)
  for fault in faults {
    invariant are_playable(faults.keys()) == are_playable((old faults).keys())
    invariant if are_playable(faults.keys()) { not is_impossible.has(true) }
    invariant if is_impossible.has(true) { not are_playable(faults.keys()) }

    if fault.grade == :unplayable { is_impossible[fault.sounds[0]] = true }
  }

  // After an unplayable chord the search starts afresh, so that later faults are named too.
  var search = Search {}
  for index, chord in group.chords {
    invariant gains_only_unplayable(old faults, faults)
    invariant if are_playable(faults.keys()) { search.has_met(instrument, group, index) }
    invariant every stops: List<Stop> {
      if meets_limits(instrument, group, stops) and are_playable((old faults).keys()) {
        are_playable(faults.keys())
          and if instrument.body is :strings(_) { search.includes(group, index, stops) }
      }
    }

    if chord.sounds.size > instrument.most_notes {
      faults.extend(search.start_afresh())
      _ = faults.add(unplayable(:too_many_notes(instrument.most_notes), chord.sounds))
    } else if chord.sounds.any(sound => is_impossible[sound]) {
      faults.extend(search.start_afresh())
    } else if instrument.body is :strings(strings) {
      faults.extend(search.add(strings, group, index, wanted))
    }
  }

  faults.extend(search.overstopped_chords())
  search
}

// Returns each sound's stop, given a grip for each chord of the group.
fn stops_along(grips: [Grip], group: ProofOnly<Group>) -> List<Stop> {
  proved require is_path(group, grips)
  claim result.size == group.sounds.size
  claim every at, chord in group.chords { grips[at] == grip_of(group, chord, result) }

  var stops = List<Stop>()
  for index, grip in grips {
    invariant stops.size == struck_in(group.chords[..index])
    invariant every at in 0..index { are_on(grips[at], stops) }

    spec chord = group.chords[index]
    spec before = stops
    proof held_notes_stay(group, grips, index, stops)

    // Sounds are numbered in the order that they start.
    for at, touch in grip {
      invariant stops.size == before.size + max(at - chord.held_count, 0)
      invariant before.is_prefix_of(stops) and are_on(grip[..at], stops)

      if touch.voice.sound == stops.size { stops.push(touch.stop) }
    }
  }

  stops
}

fn unplayable(problem: Problem, sounds: [Size]) -> Fault {
  Fault { grade: :unplayable, problem, sounds: sounds.sorted() }
}

// Returns the worst thing about a note by itself, or none if it's comfortable.
fn note_problem(instrument: Instrument, pitch: Pitch) -> (Grade, Problem)? {
  claim match result {
    none => is_in_reach(instrument, pitch) and is_easy_note(instrument, pitch)
    some((grade, _)) => grade
      == if is_in_reach(instrument, pitch) { Grade.demanding } else { Grade.unplayable }
  }

  if instrument.range is some(range) and range.grade(pitch) == :unplayable {
    return (:unplayable, :outside_range(range.most))
  }

  match instrument.body {
    :wind(wind) => match wind.grade(pitch.class) {
      :unplayable => return (:unplayable, :missing_note)
      :demanding => return (:demanding, :half_hole)
      :comfortable => {}
    }
    :strings(strings) => if stops_for(strings, pitch).is_empty() {
      return (:unplayable, :no_string)
    }
  }

  range = try instrument.range
  if range.grade(pitch) == :comfortable { return none }
  (:demanding, :outside_range(range.comfortable))
}

// Says what's wrong, if anything, with the number of strings that a grip stops.
pub fn stopping_fault(strings: Strings, grip: Grip) -> Fault? {
  claim match result {
    none => stops_in_comfort(strings, grip) and stops_few_enough(strings, grip)
    some(fault) => fault.sounds.size > 0
      and fault.grade
        == if stops_few_enough(strings, grip) { Grade.demanding } else { Grade.unplayable }
  }

  stopping = try strings.stopping
  stopped = grip.filter(touch => touch.stop.fret > 0)
  grade = stopping.grade(stopped.size)
  if grade == :comfortable { return none }

  limit = if grade == :unplayable { stopping.most } else { stopping.comfortable }
  sounds = stopped.map(touch => touch.voice.sound).sorted()
  Fault { grade, problem: :too_many_stopped(limit), sounds }
}

// For each chord so far, the grips that can be reached.
type Search { layers: List<List<Node>> = [], last_too_wide: WideChord? = none }

// A grip, and the best way to it. `previous` is an index into the layer before, if there is one.
// The grip has a fault if it stops more strings than the player can.
type Node { grip: Grip, effort: Effort = Effort {}, previous: Size = 0, fault: Fault? = none }
  claim if @fault is some(fault) { fault.grade == :unplayable }

// The best fingering has the fewest notes to blame for stopping too many strings, and then the
// fewest stops that aren't wanted, and then the fewest demanding spots, and then stays lowest on
// the strings.
type Effort { overstopped: Size = 0, unwanted: Int = 0, demanding_spots: Int = 0, frets: Int = 0 }

Effort is Ordered

// Adds the next chord. If that can't be played, it starts afresh and returns the faults so far.
fn Search.add(
  edit self,
  strings: Strings,
  group: Group,
  index: Size,
  wanted: [Stop],
) -> List<Fault> {
  claim every fault in result { fault.grade == :unplayable }
  claim if result.is_empty() and (old self).has_reached(strings, group, index) {
    @has_reached(strings, group, index + 1)
  }

  claim every stops: List<Stop> {
    if is_fingering(strings, group, stops) and (old self).includes(group, index, stops) {
      result.is_empty() and @includes(group, index + 1, stops)
    }
  }

  chord = group.chords[index]
  var voices = List<Voice>()
  for at, sound in chord.sounds {
    invariant voices == voices_of(group, chord)[..at]

    voices.push(Voice { sound, pitch: group.sounds[sound].pitch, is_held: at < chord.held_count })
  }

  grips = grips_for(strings, voices)
  prove every stops: List<Stop> {
    if is_fingering(strings, group, stops) and @includes(group, index, stops) {
      grips.has(grip_of(group, chord, stops)) and @can_reach(chord, grip_of(group, chord, stops))
    }
  } by {
    fingering_holds_on(group, index, stops)
  }

  if grips.is_empty() {
    (problem, sounds) = why_no_grip(strings, voices)
    var fault = unplayable(problem, sounds)
    if problem is :wide_stretch(_, _) {
      wide = WideChord.after(@last_too_wide, strings, index, voices, fault)
      (fault, @last_too_wide) = (wide.fault, wide)
    }

    return @start_afresh() + [fault]
  }

  var nodes = @nodes_for(chord, grips)
  if nodes.is_empty() {
    blocked = @blocked_notes(strings, voices).map(voice => voice.sound)
    earlier = @start_afresh()
    @layers.push(@nodes_for(chord, grips))
    return earlier + [unplayable(:blocked_by_tie, blocked)]
  }

  add_efforts(edit nodes, strings, wanted)
  @layers.push(nodes)
  []
}

// Forgets the chords so far, and returns their faults.
fn Search.start_afresh(edit self) -> List<Fault> {
  claim @layers.is_empty() and every fault in result { fault.grade == :unplayable }

  faults = @overstopped_chords()
  @layers.clear()
  faults
}

// Returns a fault for each chord that stops too many strings, on the best way so far.
fn Search.overstopped_chords(self) -> List<Fault> {
  claim every fault in result { fault.grade == :unplayable }
  claim if @is_counted() { result.is_empty() == @has_a_clear_way() }

  var faults = List<Fault>()
  var at = @layers.last()?.find_min_by(node => node.effort) else return []
  for index, layer in reverse @layers {
    invariant every fault in faults { fault.grade == :unplayable }
    invariant if @is_counted() {
      @has_a_clear_way()
        == (faults.is_empty() and if index > 0 { @layers[index - 1][at].is_clear() })
    }

    if layer[at].fault is some(fault) { faults.push(fault) }
    at = layer[at].previous
  }

  faults.reversed()
}

// Given a chord with no grip that keeps its held notes in place, returns the notes that are enough
// to cause that. Under a bow they all count, since each decides which strings the others can have.
fn Search.blocked_notes(self, strings: Strings, voices: [Voice]) -> List<Voice> {
  if strings.style == :bowed { return copy voices }

  layer = @layers.last() else panic("a held note is in the chord before")
  essential(voices, fewer => {
    held = fewer.filter(voice => voice.is_held).map(voice => voice.sound)
    reached = Set.of(layer.map(node => stops_of(node.grip, held)))
    not grips_for(strings, fewer).any(grip => reached.has(stops_of(grip, held)))
  })
}

fn add_efforts(edit nodes: List<Node>, strings: Strings, wanted: [Stop]) {
  claim nodes.size == (old nodes).size and every at, node in nodes {
    node.grip == (old nodes)[at].grip and node.previous == (old nodes)[at].previous
  }

  claim every at, node in nodes {
    before = (old nodes)[at]
    is_allowed = stops_few_enough(strings, node.grip)
    (node.fault is none) == (before.fault is none and is_allowed)
      and node.is_clear() == (before.is_clear() and is_allowed)
  }

  for edit node in nodes {
    node.effort.unwanted += departures(node.grip, wanted)
    if grade_of(strings, node.grip) == :demanding { node.effort.demanding_spots += 1 }
    node.effort.frets += node.grip.sum(touch => touch.stop.fret)

    fault = stopping_fault(strings, node.grip) else continue
    if fault.grade == :demanding {
      node.effort.demanding_spots += 1
    } else {
      node.effort.overstopped += fault.sounds.size
      node.fault = fault
    }
  }
}

// Counts the notes of a grip that aren't where these stops put them. There may be no stops at all.
pub fn departures(grip: Grip, stops: [Stop]) -> Size {
  grip.count(touch => stops.get(touch.voice.sound) is some(stop) and stop != touch.stop)
}

// Joins each grip to the best node before it that has the held notes in the same places.
fn Search.nodes_for(self, chord: Chord, grips: [Grip]) -> List<Node> {
  claim every node in result {
    grips.has(node.grip) and node.fault is none and match @layers.last() {
      some(layer) =>
        node.follows(layer, chord) and node.is_clear() == layer[node.previous].is_clear()
      none => node.is_clear()
    }
  }

  claim every grip in grips {
    if @can_reach(chord, grip) {
      any node in result { node.grip == grip and node.is_clear() }
    }
  }

  layer = @layers.last() else return grips.map(grip => Node { grip })
  held = chord.sounds[..chord.held_count]

  var best = Map<List<Stop>, Size>()
  for index, node in layer {
    invariant every stops, at in best {
      at < layer.size and stops_in(layer[at].grip, held) == stops
    }

    invariant every at in 0..index {
      best.get(stops_in(layer[at].grip, held)) is some(chosen)
        and if layer[at].is_clear() { layer[chosen].is_clear() }
    }

    edit rival = best.get_or_insert(stops_of(node.grip, held), index)
    if node.effort < layer[rival].effort { rival = index }
  }

  grips.filter_map(grip => {
    previous = try best.get(stops_of(grip, held))
    Node { grip, effort: layer[previous].effort, previous }
  })
}

fn stops_of(grip: Grip, sounds: [Size]) -> List<Stop> {
  claim result == stops_in(grip, sounds)

  sounds.map(sound => {
    grip.first_where(touch => touch.voice.sound == sound)?.stop
      else panic("a held note is in the chord before")
  })
}

// Follows the best way back from the last chord.
fn Search.best_grips(self, strings: ProofOnly<Strings>, group: ProofOnly<Group>) -> List<Grip> {
  proved require @has_reached(strings, group, group.chords.size) and @has_a_clear_way()
  claim is_path(group, result)
  claim every at, grip in result {
    is_workable(strings, grip, voices_of(group, group.chords[at]))
      and stops_few_enough(strings, grip)
  }

  var grips = List<Grip>()
  var at = @layers.last()?.find_min_by(node => node.effort) else panic("a group has a chord")
  for index, layer in reverse @layers {
    invariant grips.size == @layers.size - index
    invariant if index > 0 { @layers[index - 1][at].is_clear() }
    invariant every done in index..@layers.size {
      grip = grips[@layers.size - 1 - done]
      is_workable(strings, grip, voices_of(group, group.chords[done]))
        and stops_few_enough(strings, grip)
        and if done > index {
          holds_on(grips[@layers.size - done], grip, group.chords[done])
        }
    }

    invariant if 0 < index < @layers.size {
      holds_on(@layers[index - 1][at].grip, grips[grips.size - 1], group.chords[index])
    }

    grips.push(layer[at].grip)
    at = layer[at].previous
  }

  grips.reversed()
}
