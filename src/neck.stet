// Where the hand is along a neck, and whether it has time to move.
import ./fraction { Fraction }
import ./grips { Touch }
import ./passage { Passage }
import ./pitch { widest_interval }
import ./player { Grade, Instrument, Strings }
import ./problem { Problem }
import ./stretches { Stretch }

// The lowest and highest frets of a grip. A moment is the start of a sound, given as that sound's
// index in the whole part.
pub data Hand { low: Size, high: Size, moment: Size }

// Returns none unless a stopped note is struck, since the hand is only placed then.
pub fn Hand.of(grip: [Touch], moment: Size) -> Hand? {
  if not grip.any(touch => touch.stop.fret > 0 and not touch.voice.is_held) { return none }
  Stretch { low, high } = try Stretch.of(grip)
  Hand { low, high, moment }
}

// Says that every move from this hand is as easy as from the other, at `now` and beyond. That holds
// whichever way time is followed.
pub fn Hand.is_as_ready_as(self, other: Hand, now: Size) -> Bool {
  other.low <= @low and @high <= other.high and (other.moment - now).abs() <= (@moment - now).abs()
}

// The limits on one hand, through one part. `starts` has the seconds at each moment.
pub type Neck { span: Size, last_fret: Size, starts: List<Fraction>, hard: Pace, easy: Pace }

// `marks` has the whole frets that could be covered from the part's start to each moment, if an Int
// holds them. They settle most moves without any slow arithmetic on fractions.
type Pace { speed: Fraction, marks: List<Size?> }

fn Pace.new(speed: Fraction, starts: [Fraction]) -> Pace {
  Pace { speed, marks: starts.map(start => start.times(speed).whole_part()) }
}

// Returns none unless the instrument limits the hand's travel. The passages are the whole part's.
pub fn Neck.of(instrument: Instrument, passages: [Passage]) -> Neck? {
  :strings(strings) = instrument.body else return none
  if strings.travel is none { return none }
  Neck(strings, passages.flat_map(passage => passage.sounds().map(sound => sound.start)))
}

fn Neck.new(strings: Strings, starts: [Fraction]) -> Neck {
  travel = strings.travel else panic("a neck is only followed if its travel is limited")
  Neck {
    span: (strings.span else panic("travel needs a span")).most,
    last_fret: min(strings.frets, widest_interval),
    starts: copy starts,
    hard: Pace(travel.most, starts),
    easy: Pace(travel.comfortable, starts),
  }
}

// A move is the same in either direction, so the hands can come in either order.
pub fn Neck.frets_between(self, a: Hand, b: Hand) -> Size {
  max(max(a.high, b.high) - min(a.low, b.low) - @span, 0)
}

fn Neck.seconds_between(self, a: Size, b: Size) -> Fraction {
  @starts[max(a, b)].minus(@starts[min(a, b)])
}

fn Neck.can_cover(self, pace: Pace, frets: Size, a: Size, b: Size) -> Bool {
  if frets == 0 { return true }

  // The marks are out by less than a fret.
  if pace.marks[min(a, b)] is some(from) and pace.marks[max(a, b)] is some(to) {
    if frets != to - from { return frets < to - from }
  }

  Fraction(frets).is_at_most(pace.speed.times(@seconds_between(a, b)))
}

// Grades the move between two grips. If either is missing, there's no move.
pub fn Neck.grade(self, from: Hand?, to: Hand?) -> Grade {
  (some(a), some(b)) = (from, to) else return :comfortable
  frets = @frets_between(a, b)
  if @can_cover(@easy, frets, a.moment, b.moment) { return :comfortable }
  if @can_cover(@hard, frets, a.moment, b.moment) { :demanding } else { :unplayable }
}

// Says what's wrong with a move, if anything.
pub fn Neck.problem(self, from: Hand, to: Hand) -> (Grade, Problem)? {
  grade = @grade(from, to)
  if grade == :comfortable { return none }

  limit = if grade == :unplayable { @hard.speed } else { @easy.speed }
  (grade, :leap(@frets_between(from, to), @seconds_between(from.moment, to.moment), limit))
}

// Says that by `now` the hand could have gone anywhere in comfort.
pub fn Neck.is_free(self, hand: Hand, now: Size) -> Bool {
  furthest = max(@last_fret - hand.low, hand.high - 1) - @span
  @can_cover(@easy, max(furthest, 0), hand.moment, now)
}
