import ./fit { Fit }
import ./helpers/samples { erhu_player, music }
import ./neck { Neck }
import ./passage { passages_of }

fn changing() -> Changing { Changing { least: Fraction(2), comfortable: Fraction(4) } }

// A lane with no limit on travel.
fn lane(strain: Int?) -> Lane {
  Lane { course: Course.settled(strain else 0), is_open: strain is not none }
}

// `strains` has a digit for each instrument, or x where it can't play the stage.
fn stage(start: Size, end: Size, strains: Str) -> Stage {
  Stage {
    start: Fraction(start),
    end: Fraction(end),
    lanes: strains.bytes.map(digit => lane(digit.to_digit(10).map(n => Int(n)))),
  }
}

fn plan(stages: [Stage]) -> Text {
  Plan(stages, changing()).choices.map(choice => choice.map(i => "{i}") else "-").join("")
}

expect plan([]) == ""

test "the player keeps their first instrument unless another is better" {
  expect plan([stage(0, 1, "00"), stage(9, 10, "00")]) == "00"
  expect plan([stage(0, 1, "00"), stage(9, 10, "10")]) == "11"
}

test "a change is made early, in the only rest that's long enough" {
  expect plan([stage(0, 1, "0x"), stage(5, 6, "03"), stage(7, 8, "x0")]) == "011"
}

test "a change needs the least time, and no more" {
  expect plan([stage(0, 1, "0x"), stage(3, 4, "x0")]) == "01"
  expect plan([stage(0, 1, "0x"), stage(2, 4, "x0")]) == "0-"
}

test "a hurried change is made only to save more strain than it adds" {
  expect plan([stage(0, 1, "0x"), stage(3, 4, "10")]) == "00"
  expect plan([stage(0, 1, "0x"), stage(3, 4, "20")]) == "01"
}

test "leaving out a short passage doesn't make time that isn't there" {
  slow = Changing { least: Fraction(5), comfortable: Fraction(5) }
  stages = [stage(0, 1, "0x"), stage(1, 2, "0x"), stage(3, 4, "xx"), stage(5, 6, "x0")]
  expect Plan(stages, slow).choices == [0, 0, none, none]
}

type Few = u8 where it <= 2
data Sketch { rest: Few, length: Few, strains: [Few?; 3] }
type Sketches = List<Sketch> where it.size <= 5

// Returns the passages left out and the strain, or none if the choices can't be played.
fn tally(stages: [Stage], choices: [Size?]) -> (Int, Int)? {
  var strain = 0, before: (Size, Size)? = none
  for index, choice in choices {
    instrument = choice else continue
    own = stages[index].lanes[instrument]
    if not own.is_open { return none }
    strain += own.course.settled_spots
    if before is some((earlier, held)) and held != instrument {
      rest = stages[index].start.minus(stages[earlier].end)
      if rest.is_less_than(Fraction(2)) { return none }
      if rest.is_less_than(Fraction(4)) { strain += 1 }
    }

    before = (index, instrument)
  }

  (choices.count(choice => choice is none), strain)
}

fn strains_of(few: [Few?; 3]) -> List<Int?> { few.map(strain => strain.map(n => Int(n))) }

fn stages_of(sketches: [Sketch]) -> List<Stage> {
  var stages = List<Stage>(), now = 0
  for sketch in sketches {
    start = now + sketch.rest
    now = start + sketch.length + 1
    lanes = strains_of(sketch.strains).map(strain => lane(strain))
    stages.push(Stage { start: Fraction(start), end: Fraction(now), lanes })
  }

  stages
}

fn best_tally(stages: [Stage]) -> (Int, Int)? {
  options: List<Size?> = [none, 0, 1, 2]
  var plans: List<List<Size?>> = [[]]
  for _ in stages {
    plans = plans.flat_map(shorter => options.map(option => shorter + [option]))
  }

  plans.filter_map(choices => tally(stages, choices)).min()
}

test "no plan is better than the one that's chosen" (sketches: Sketches) {
  stages = stages_of(sketches)
  expect tally(stages, Plan(stages, changing()).choices) == best_tally(stages)
}

test "a plan foresees what rewriting one stage would bring" (sketches: Sketches, few: [Few?; 3]) {
  stages = stages_of(sketches)
  for index in 0..stages.size {
    var rewritten = copy stages
    rewritten[index].lanes = strains_of(few).map(strain => lane(strain))
    planned = Plan(stages, changing())
    var foreseen = planned.tally()
    for instrument, strain in strains_of(few) {
      foreseen = min(foreseen, planned.tally_with(index, instrument, strain else continue))
    }

    expect (foreseen.left_out, foreseen.strain)
      == min(try best_tally(stages), try best_tally(rewritten))
  }
}

// Instrument 0 is an erhu whose hand moves a fret a second, and 1 has only the open strings' notes.
fn plan_on_erhu(text: Str, least_change: Size = 99) -> Text {
  (erhu, passages) = (erhu_player("1").instruments[0], passages_of(music(text), none))
  :strings(strings) = erhu.body else panic("it has strings")
  neck = Neck.of(erhu, passages).map(own => Frozen.of(own))

  var stages = List<Stage>(), moment = 0
  for passage in passages {
    on_erhu = Lane { course: Fit(erhu, passage, neck, moment).course, is_open: true }
    has_notes = passage.sounds().all(sound => strings.tuning.has(sound.pitch))
    lanes: List<Lane> = [on_erhu, lane(if has_notes { some(0) } else { none })]
    stages.push(Stage { start: passage.start(), end: passage.end(), lanes })
    moment += passage.sounds().size
  }

  changes = Changing { least: Fraction(least_change), comfortable: Fraction(least_change) }
  Plan(stages, changes).choices.map(choice => choice.map(i => "{i}") else "-").join("")
}

test "of two passages with no time to move between them, the later is left out" {
  expect plan_on_erhu("E4 r:12 E6") == "00"
  expect plan_on_erhu("E4 r:11 E6") == "0-"
  expect plan_on_erhu("E4 r E6 r E6") == "-00"
}

test "a move crosses a passage that's left out, or that has only open strings" {
  expect plan_on_erhu("E4 r D7 r:10 E6:1") == "0-0"
  expect plan_on_erhu("E4 r D4 r E6") == "00-"
}

test "the hand starts anywhere only after another instrument has been played" {
  expect plan_on_erhu("E4 r D4 r E6", least_change: 1) == "010"
  expect plan_on_erhu("E4 r:3 E6", least_change: 1) == "0-"
}
