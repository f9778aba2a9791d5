fn changing() -> Changing { Changing { least: Fraction(2), comfortable: Fraction(4) } }

// `strains` has a digit for each instrument, or x where it can't play the stage.
fn stage(start: Size, end: Size, strains: Str) -> Stage {
  Stage {
    start: Fraction(start),
    end: Fraction(end),
    strains: strains.bytes.map(digit => digit.to_digit(10).map(n => Int(n))),
  }
}

fn plan(stages: [Stage]) -> Text {
  Plan(stages, changing()).choices.map(choice => choice.map(i => "{i}") else "-").join("")
}

expect plan([]) == ""

test "the player keeps their first instrument unless another is better" {
  expect plan([stage(0, 1, "00"), stage(9, 10, "00")]) == "00"
  expect plan([stage(0, 1, "00"), stage(9, 10, "10")]) == "11"
}

test "a change is made early, in the only rest that's long enough" {
  expect plan([stage(0, 1, "0x"), stage(5, 6, "03"), stage(7, 8, "x0")]) == "011"
}

test "a change needs the least time, and no more" {
  expect plan([stage(0, 1, "0x"), stage(3, 4, "x0")]) == "01"
  expect plan([stage(0, 1, "0x"), stage(2, 4, "x0")]) == "0-"
}

test "a hurried change is made only to save more strain than it adds" {
  expect plan([stage(0, 1, "0x"), stage(3, 4, "10")]) == "00"
  expect plan([stage(0, 1, "0x"), stage(3, 4, "20")]) == "01"
}

test "leaving out a short passage doesn't make time that isn't there" {
  slow = Changing { least: Fraction(5), comfortable: Fraction(5) }
  stages = [stage(0, 1, "0x"), stage(1, 2, "0x"), stage(3, 4, "xx"), stage(5, 6, "x0")]
  expect Plan(stages, slow).choices == [0, 0, none, none]
}

type Few = u8 where it <= 2
data Sketch { rest: Few, length: Few, strains: [Few?; 3] }
type Sketches = List<Sketch> where it.size <= 5

// Returns the passages left out and the strain, or none if the choices can't be played.
fn tally(stages: [Stage], choices: [Size?]) -> (Int, Int)? {
  var strain = 0, before: (Size, Size)? = none
  for index, choice in choices {
    instrument = choice else continue
    strain += try stages[index].strains[instrument]
    if before is some((earlier, held)) and held != instrument {
      rest = stages[index].start.minus(stages[earlier].end)
      if rest.is_less_than(Fraction(2)) { return none }
      if rest.is_less_than(Fraction(4)) { strain += 1 }
    }

    before = (index, instrument)
  }

  (choices.count(choice => choice is none), strain)
}

fn strains_of(few: [Few?; 3]) -> Strains { few.map(strain => strain.map(n => Int(n))) }

fn stages_of(sketches: [Sketch]) -> List<Stage> {
  var stages = List<Stage>(), now = 0
  for sketch in sketches {
    start = now + sketch.rest
    now = start + sketch.length + 1
    strains = strains_of(sketch.strains)
    stages.push(Stage { start: Fraction(start), end: Fraction(now), strains })
  }

  stages
}

fn best_tally(stages: [Stage]) -> (Int, Int)? {
  options: List<Size?> = [none, 0, 1, 2]
  var plans: List<List<Size?>> = [[]]
  for _ in stages {
    plans = plans.flat_map(shorter => options.map(option => shorter + [option]))
  }

  plans.filter_map(choices => tally(stages, choices)).min()
}

test "no plan is better than the one that's chosen" (sketches: Sketches) {
  stages = stages_of(sketches)
  expect tally(stages, Plan(stages, changing()).choices) == best_tally(stages)
}

test "a plan foresees what rewriting one stage would bring" (sketches: Sketches, few: [Few?; 3]) {
  stages = stages_of(sketches)
  for index in 0..stages.size {
    var rewritten = copy stages
    rewritten[index].strains = strains_of(few)
    foreseen = Plan(stages, changing()).tally_with(index, strains_of(few))
    expect (foreseen.left_out, foreseen.strain)
      == min(try best_tally(stages), try best_tally(rewritten))
  }
}
