import random
import ./grading { grade_part }
import ./helpers/drawn_music { draw_line, draw_part, name_of, notes_text }
import ./helpers/drawn_players { Doubler, doubler_text, draw_doubler, draw_traveler, traveler_text }
import ./helpers/models { all_lists, grade_on }
import ./helpers/samples {
  dizi_and_pipa_player, dizi_player, erhu_player, music, player_with, short_pipa_player,
  small_guzheng_player,
}
import ./helpers/verdicts { held_of, is_out_of_breath }
import ./player { Player, worst }
import ./verdict { Verdict }

// Returns the shifts for each passage.
fn offered(player: Player, text: Str) -> List<List<Shift>> {
  grade_part(player, music(text)).map(verdict => verdict.shifts)
}

fn whole_shifts(text: Str) -> List<Shift> {
  offered(dizi_player(), text).flat_map(shifts => shifts.filter(s => s.moved is :whole_passage(_)))
}

fn whole(octaves: Int, instrument: Size, grade: Grade) -> Shift {
  Shift { moved: :whole_passage(octaves), instrument, grade }
}

test "a whole passage shifts to the nearest octave that suits it best" {
  expect whole_shifts("D4 F#4") == [whole(1, 0, :comfortable)]
  expect whole_shifts("F#6 B6") == [whole(-1, 0, :comfortable)]
  expect whole_shifts("D7 F#7") == [whole(-2, 0, :comfortable)]
  expect whole_shifts("F#4 F#5") == [whole(1, 0, :demanding)]
}

test "nothing is offered where no octave helps" {
  expect offered(dizi_player(), each("D5", "G#5", "F#5 F5", "D5:13", "[D5 A5]")) == [List<Shift>()]
  expect offered(short_pipa_player(), "[A2 D3 E3 A3 A3]") == [List<Shift>()]
}

test "a shift may call for another flute in the passages around it" {
  expect whole_shifts("D5 r F4 r D5") == [whole(1, 1, :comfortable)]
}

test "a shift isn't offered if there's no time to change for it" {
  expect whole_shifts("F#5 r F4").is_empty()
  expect whole_shifts("F#5 r:2 F4") == [whole(1, 1, :comfortable)]
}

test "a shift that mends only some notes needs time to change too" {
  expect offered(dizi_player(), "F#5 r F4 [D5 A5] r F#5")[1].is_empty()
  expect offered(dizi_player(), "F#5 r:2 F4:1 [D5 A5] r:2 F#5")[1]
    == [notes([[NoteShift { sound: 0, octaves: 1 }], []], 1, :unplayable)]
}

test "a shift can do away with a change" {
  expect whole_shifts("F#5 r G4") == [whole(1, 0, :comfortable)]
}

test "a comfortable passage gets a shift that lets another be played" {
  expect offered(dizi_player(), "G4 r F#5") == [[whole(1, 0, :comfortable)], []]

  // Nothing is unplayable here, so the comfortable passage is left alone.
  expect offered(dizi_player(), "G4 r:2 F#5") == [List<Shift>(), []]
}

test "a passage that's also breathless still gets its shift" {
  expect whole_shifts("F#4:13") == [whole(1, 0, :comfortable)]
}

test "a shift doesn't take a passage from the pipa to a dizi that has no breath for it" {
  lin = dizi_and_pipa_player()
  expect offered(lin, "F#6 r A2:8")[1] == [whole(2, 0, :comfortable)]
  expect offered(lin, "F#6 r:{each(1, 2)} A2:13")[1].is_empty()
  expect offered(lin, "F#6 r A2:13 [A2 B2]")[1].is_empty()

  // A hard breath is better than no time to change, but no better than a hurried change.
  expect offered(lin, "F#6 r A2:9")[1] == [whole(2, 0, :comfortable)]
  expect offered(lin, "F#6 r:2 A2:9")[1].is_empty()
}

test "a shift takes a long passage to the pipa" {
  lin = dizi_and_pipa_player()
  expect offered(lin, "F#6:{each(9, 13)}") == [[whole(-1, 1, :comfortable)]]
  expect offered(lin, "F#7:{each(9, 13)}") == [[whole(-2, 1, :comfortable)]]
}

test "with no time to take up the pipa, a breathless passage still has its notes mended" {
  expect offered(dizi_and_pipa_player(), "F#6 r F#7:13 r:1 F#6")[1] == [whole(-1, 0, :comfortable)]
}

test "a shift isn't offered to ease a breath if the passage would then be left out" {
  lin = dizi_and_pipa_player()
  expect offered(lin, "F#6 r F#6:9 r:1 A2")[1].is_empty()
  expect offered(lin, "F#6 r A2 r:4 F#6:9")[2] == [whole(-1, 1, :comfortable)]
}

fn notes(mend: Mend, instrument: Size, grade: Grade) -> Shift {
  Shift { moved: :notes(mend), instrument, grade }
}

test "the notes responsible shift before the whole passage does" {
  expect offered(dizi_player(), "D4 F#4 A4") == [
    [
      notes(
        [[NoteShift { sound: 0, octaves: 1 }], [NoteShift { sound: 0, octaves: 1 }], []],
        0,
        :comfortable,
      ),
      whole(1, 0, :comfortable),
    ],
  ]
  expect offered(short_pipa_player(), "A2 [Bb2 F#4]")
    == [[notes([[], [NoteShift { sound: 1, octaves: -1 }]], 0, :comfortable)]]
}

test "a shift isn't offered twice" {
  expect offered(dizi_player(), "D4 F#4") == [[whole(1, 0, :comfortable)]]
}

test "an unplayable passage keeps its demanding notes where they are" {
  expect offered(dizi_player(), "D4 B6")
    == [[notes([[NoteShift { sound: 0, octaves: 1 }], []], 0, :demanding)]]
  expect offered(dizi_player(), "A4 B6")
    == [[notes([[], [NoteShift { sound: 0, octaves: -1 }]], 0, :comfortable)]]
}

test "a whole passage shifts to meet its neighbors, by the octave that serves best" {
  expect offered(erhu_player("3"), "E4 r E6")
    == [[whole(1, 0, :comfortable)], [whole(-1, 0, :comfortable)]]
  expect offered(erhu_player("3 comfortable 1/4"), "E4 r E6")[1] == [whole(-2, 0, :comfortable)]
}

test "a shift's grade counts the move into its passage, and not the move out" {
  lute = player_with("plucked lute\ntuning A2\nfrets 12\nspan 4\ntravel 9 comfortable 1")
  expect offered(lute, "A3 r Bb1")[1] == [whole(1, 0, :demanding)]
  expect offered(lute, "Bb1 r A3")[0] == [whole(1, 0, :comfortable)]
}

test "a shift isn't offered if the hand has no time to get to it, or away from it" {
  lute = player_with("plucked lute\ntuning A2\nfrets 12\nspan 4\ntravel 1")
  expect offered(lute, "A3 r Bb1")[1].is_empty() and offered(lute, "Bb1 r A3")[0].is_empty()
  expect offered(lute, "A3 Bb1")[0] == [notes([[by(-1)], [by(1)]], 0, :comfortable)]
  expect offered(lute, "A3 r:6 Bb1")[1] == [whole(1, 0, :comfortable)]
}

fn by(octaves: Int) -> NoteShift { NoteShift { sound: 0, octaves } }

fn note_shift_on(player: Player, text: Str) -> Shift? {
  offered(player, text)[0].first_where(s => s.moved is :notes(_))
}

test "a leap is mended by as few notes as possible, on either side of it" {
  erhu = erhu_player("5")
  expect note_shift_on(erhu, "E4 E6 F6 E6") == notes([[by(1)], [], [], []], 0, :comfortable)
  expect note_shift_on(erhu, "E4 F4 E6 F6 E4 F4")
    == notes([[], [], [by(-1)], [by(-1)], [], []], 0, :comfortable)
}

test "a leap is mended by the nearest octave that serves best, and down rather than up" {
  expect note_shift_on(erhu_player("5"), "E6 E4") == notes([[by(-1)], []], 0, :comfortable)
  expect note_shift_on(erhu_player("5 comfortable 1/2"), "E4 E6 E4")
    == notes([[], [by(-2)], []], 0, :comfortable)
}

test "a note that's out of range goes to an octave that the hand can get to" {
  expect note_shift_on(erhu_player("5"), "E6 F3 E6") == notes([[], [by(2)], []], 0, :comfortable)
}

test "a leap is mended in a run of tied chords, and beside a chord that no octave mends" {
  pipa = short_pipa_player("travel 1")
  expect note_shift_on(pipa, "[D3~ B2] [D3~ G4] [D3 B2]")
    == notes([[NoteShift { sound: 2, octaves: -1 }]], 0, :comfortable)
  expect note_shift_on(pipa, "B2 G4 B2 [A2 D3 E3 A3 A3]")
    == notes([[], [by(-1)], [], []], 0, :unplayable)
}

const flute_figures: List<Text> = [
  "D5", "F#5", "F5", "C5", "G4", "F4", "B6", "D7", "A3~ A3", "r", "r", "r r", "r r r r",
]

// Each is a passage. The pipa lacks F#6 and up, and the dizi what's under A4.
const long_figures: List<Text> = [
  "A2:2 r:1", "A2:20 r:2", "A2:26 r:4", "A4:2 r:8", "A4:20 r:2", "A4:26 r:2", "C5:20 r:4",
  "F#6:2 r:2", "F#6:20 r:2", "F#6:26 r:8", "G#6:20 r:1", "F#7:20 r:4", "F#7:26 r:2",
]

const pipa_figures: List<Text> = [
  "A2",
  "C2",
  "E5",
  "[A2 B2]",
  "[Bb2 F#4]",
  "[B2 Eb4]",
  "[A2 B2 C3]",
  "[Bb2 B3~] [B3 F4]",
  "[A2 D3 E3 A3 A3]",
  "C3~ [C3 G4~] [G4 D6]",
  "r",
]

const stopped_figures: List<Text> = [
  "C2",
  "[C4 E4]",
  "[A3 A3 F3]",
  "[C3 D4 E4]",
  "[B2 F3 B3]",
  "[C3~ G3~] [C3 G3 D4]",
  "[A3~ F4] [A3 C#3 G#3]",
  "r",
]

const gehu_figures: List<Text> = [
  "C2",
  "A1",
  "C6",
  "[C2 A3]",
  "[C2 D2]",
  "[C#2 E3]",
  "[D2 C#3]",
  "[C2 G2 D3]",
  "[C2 G2~] [G2 A3]",
  "D3~ [D3 C2~] [C2 A4]",
  "r",
]

const guzheng_figures: List<Text> = [
  "D3",
  "D2",
  "G6",
  "[D3 G4]",
  "[D3 E4 D6]",
  "[A3 Bb3]",
  "[G3 C4 G5]",
  "G3~ [G3 G5]",
  "A3~ [A3 Bb3~] [Bb3 D7]",
  "r",
]

fn gehu_player() -> Player {
  player_with("bowed gehu\ntuning C2 G2 D3 A3\nfrets 12\nspan 4 comfortable 2")
}

// A part's verdicts before and after the passage at `index` is shifted.
data Regrading { index: Size, before: List<Verdict>, after: List<Verdict> }

fn Regrading.new(
  player: Player,
  before: [Verdict],
  index: Size,
  transposition: Transposition,
) -> Regrading {
  var passages = before.map(verdict => verdict.passage)
  passages[index] = transposition.applied_to(passages[index]) else panic("it can be written")
  after = grade_part(player, passages.flat_map(passage => passage.groups))
  Regrading { index, before: copy before, after }
}

fn Regrading.written(self) -> read Verdict { @before[@index] }
fn Regrading.shifted(self) -> read Verdict { @after[@index] }

fn Regrading.has_helped(self) -> Bool {
  if @written().grade == :demanding { return burden(@after) < burden(@before) }
  burden(@after).0 < burden(@before).0
}

// How many passages are unplayable, and how many demanding spots and hurried changes the rest have.
fn burden(verdicts: [Verdict]) -> (Int, Int) {
  played = verdicts.filter(verdict => verdict.grade != :unplayable)
  (verdicts.size - played.size, played.sum(verdict => verdict.findings.size))
}

// A shift leaves its passage unplayable if it mends only some notes, or if the breath still runs
// out.
fn promises_play(player: Player, verdict: Verdict, shift: Shift) -> Bool {
  is_blown = player.instruments[shift.instrument].body is :wind(_)
  shift.grade != :unplayable and not (is_blown and is_out_of_breath(verdict))
}

// Makes each shift that's offered, and grades the part again. One that promises to get its passage
// played has to do that, and to help. `limits` is the player's text, to show if that fails.
fn made_shifts(player: Player, text: Str, limits: Str = "") -> List<(Shift, Regrading)> {
  verdicts = grade_part(player, music(text))
  var made = List<(Shift, Regrading)>()
  for index, verdict in verdicts {
    for shift in verdict.shifts {
      regrading = Regrading(player, verdicts, index, shift.moved)
      if promises_play(player, verdict, shift) {
        is_played = regrading.shifted().grade != :unplayable
        expect (limits, text, is_played and regrading.has_helped()) == (limits, text, true)
      }

      made.push((shift, regrading))
    }
  }

  made
}

// With no limit on travel, a shift has the grade of its notes alone. If it leaves its passage
// unplayable, it still has to mend some of them.
fn check_notes(player: Player, text: Str, shift: Shift, regrading: Regrading) {
  instrument = player.instruments[shift.instrument]
  written = easiest_fingerings(instrument, regrading.written().passage)
  shifted = easiest_fingerings(instrument, regrading.shifted().passage)
  expect (text, worst(shifted.map(fingering => fingering.grade()))) == (text, shift.grade)
  if not promises_play(player, regrading.written(), shift) {
    expect (text, trouble_in(shifted).unplayable < trouble_in(written).unplayable) == (text, true)
  }
}

test "every shift that's offered helps, once it's made and the part is graded again" {
  (player, figures) = each(
    (dizi_player(), flute_figures),
    (dizi_and_pipa_player(), long_figures),
    (short_pipa_player(), pipa_figures),
    (short_pipa_player("stopped 2 comfortable 1"), stopped_figures),
    (gehu_player(), gehu_figures),
    (small_guzheng_player(), guzheng_figures),
  )

  var rng = random.new(3), tried = 0
  for _ in 0..400 {
    text = List.filled_by(2 + rng.below(5), _ => figures[rng.below(figures.size)]).join(" ")
    for (shift, regrading) in made_shifts(player, "tempo 120 {text}") {
      check_notes(player, text, shift, regrading)
      tried += 1
    }
  }

  expect tried > 200
}

test "every shift helps a player of wind and strings, and has the grade that the model gives" {
  breath: Int? = each(none, 2, 3)
  var rng = random.new(6), tried = 0
  for _ in 0..1500 {
    doubler = Doubler { ..draw_doubler(edit rng), breath }
    (limits, text) = (doubler_text(doubler), notes_text(draw_part(edit rng)))
    player = player_with(limits)
    for (shift, regrading) in made_shifts(player, text, limits) {
      check_notes(player, text, shift, regrading)
      notes = held_of(regrading.shifted().passage.sounds())
      expect (text, grade_on(doubler.carried[shift.instrument], notes)) == (text, shift.grade)
      tried += 1
    }
  }

  expect tried > 500
}

fn hard_spots(verdict: Verdict) -> Int {
  verdict.findings.count(f => f.grade == :unplayable and f.problem is not :change_without_rest(_))
}

fn spots_alone(player: Player, instrument: Size, passage: Passage) -> Int {
  solo = Player { name: player.name, instruments: [player.instruments[instrument]] }
  hard_spots(grade_part(solo, passage.groups)[0])
}

// A shift that mends only some notes comes closer, counting the hand's moves, and does no harm.
fn check_partial_shift(player: Player, text: Str, shift: Shift, regrading: Regrading) {
  (written, shifted) = (regrading.written(), regrading.shifted())
  (before, after) = (burden(regrading.before), burden(regrading.after))
  had = spots_alone(player, shift.instrument, written.passage)
  left = spots_alone(player, shift.instrument, shifted.passage)
  is_closer = left < had or (left == had and written.instrument == shift.instrument)
  expect (text, is_closer and after <= before) == (text, true)

  // Rarely, another instrument comes as close afterward, and has its own findings.
  if shifted.instrument != shift.instrument { return }
  expect (text, hard_spots(shifted) < hard_spots(written)) == (text, true)
  expect (text, after) == (text, before)
}

test "every shift helps where the hand's travel is limited, and gives the grade that it promises" {
  set_time_limit(120s)
  var rng = random.new(24), seen = Map<Grade, Int>()
  for _ in 0..3000 {
    (limits, text) = (traveler_text(draw_traveler(edit rng)), notes_text(draw_line(edit rng)))
    player = player_with(limits)
    for (shift, regrading) in made_shifts(player, text, limits) {
      seen.increment(shift.grade)
      if shift.grade == :unplayable {
        check_partial_shift(player, "{limits}\n{text}", shift, regrading)
      } else if player.instruments.size == 1 {
        // With two instruments, a hurried change may make it demanding too.
        expect (limits, text, regrading.shifted().grade) == (limits, text, shift.grade)
      }
    }
  }

  expect Grade.all.all(grade => (seen.get(grade) else 0) >= 30)
}

// Returns every way to shift each of a passage's single notes by up to an octave.
fn near_shifts(passage: Passage) -> List<Transposition> {
  all_lists(passage.groups.size, 3).map(choices => {
    Transposition.notes(choices.map(choice => if choice == 1 {
      List<NoteShift>()
    } else {
      [by(choice - 1)]
    }))
  })
}

test "a line gets a shift if one helps, and no other serves better with as few notes" {
  set_time_limit(120s)
  var rng = random.new(25), with_several = 0
  for _ in 0..600 {
    // No note has more than two octaves on this instrument.
    (easy, span) = (1 + rng.below(3), rng.below(3))
    limits = "plucked lute\ntuning C3 F3\nfrets 16\nspan {span}\ntravel {easy + rng.below(3)} comfortable {easy}"
    text = List
      .filled_by(3 + rng.below(4), _ => {
        if rng.below(4) == 0 { "r" } else { name_of(48 + rng.below(22)) }
      })
      .join(" ")

    player = player_with(limits)
    verdicts = grade_part(player, music(text))
    for index, verdict in verdicts {
      if verdict.passage.groups.size > 4 { continue }
      merit = near_shifts(verdict.passage)
        .filter_map(transposition => merit_of(player, verdicts, index, transposition))
        .min()
      first =
        verdict.shifts.filter_map(shift => merit_of(player, verdicts, index, shift.moved)).min()
      expect (limits, text, index, first) == (limits, text, index, merit)
      if merit is some((_, notes, _)) and notes > 1 { with_several += 1 }
    }
  }

  expect with_several >= 20
}

// A demanding passage seeks comfort first, and any other shifts the fewest notes. Less is better.
fn merit_of(
  player: Player,
  verdicts: [Verdict],
  index: Size,
  transposition: Transposition,
) -> ((Int, Int), Int, (Int, Int))? {
  regrading = Regrading(player, verdicts, index, transposition)
  if not regrading.has_helped() { return none }
  after = burden(regrading.after)
  comfort = if verdicts[index].grade == :demanding { after } else { (0, 0) }
  (comfort, transposition.note_count(verdicts[index].passage), after)
}

test "every shift helps a player of wind and strings whose hand travels slowly" {
  set_time_limit(120s)
  breath: Int? = each(none, 2, 3)
  var rng = random.new(26), tried = 0
  for _ in 0..1000 {
    doubler = Doubler { ..draw_doubler(edit rng), breath }
    travel = "travel {1 + rng.below(4)}/2 comfortable 1/2"
    limits = doubler_text(doubler).replace("\nfrets", "\n{travel}\nfrets")
    text = notes_text(if rng.below(2) == 0 { draw_part(edit rng) } else { draw_line(edit rng) })
    player = player_with(limits)
    tried += made_shifts(player, text, limits)
      .count(((shift, regrading)) => promises_play(player, regrading.written(), shift))
  }

  expect tried > 500
}

test "a shift that mends only some notes can't get by on dodging a neighbor with another instrument" {
  player = player_with("""
    change 2 comfortable 3
    bowed first\ntuning C3 C#3 F3\nfrets 11\nspan 2\nchord 4\ntravel 1
    bowed second\ntuning C3 C3 E3\nfrets 10\nspan 0\nchord 2\ntravel 5/2 comfortable 1
    """)
  expect offered(player, "E3 r [C3 B3] [F#4 C3 Eb4]")[1].is_empty()
}

test "a shift that mends only some notes is judged on the instrument that it names" {
  player = player_with("""
    change 1 comfortable 2
    bowed first\ntuning C3 C#3 F#3\nfrets 12\nspan 0\ntravel 3/2 comfortable 1
    plucked second\ntuning C3 C#3 F3\nfrets 11\nspan 1
    """)
  verdicts = grade_part(player, music("G#3:2 G3:1 r A3~ [A3 D3~] [D3 Eb4~] Eb4"))
  [shift] = verdicts[1].shifts else panic("it has one shift")
  expect (shift.instrument, shift.grade) == (1, :unplayable)
  shifted = try shift.moved.applied_to(verdicts[1].passage)
  expect [verdicts[1].passage, shifted].map(p => spots_alone(player, 1, p)) == [2, 1]
}
