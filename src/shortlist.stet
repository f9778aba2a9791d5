// Picks out the grips of a chord that a mend could want, when each note may take any octave.
//
// Seven strings give thousands of such grips. But a grip is no use if another leaves the ties in
// the same places, lies within its frets and moves no more notes. That's often plain from a few of
// its notes, so most grips are never built.
import ./grips { Grip, Touch, suits_bow }
import ./player { Strings }

// How many of the notes that are struck are out of their written octaves, by how many octaves in
// all, and how many of them are higher.
pub data Shifting { notes: Int = 0, octaves: Int = 0, raised: Int = 0 }

pub Shifting is Ordered

pub fn Shifting.plus(self, other: Shifting) -> Shifting {
  Shifting {
    notes: @notes + other.notes,
    octaves: @octaves + other.octaves,
    raised: @raised + other.raised,
  }
}

// One way to play a note. It's demanding if it's struck outside the comfortable range.
pub data Option { touch: Touch, shifting: Shifting, is_demanding: Bool }

// A note of the chord. It lasts if its place has a bearing on a later chord.
pub data Choice { options: List<Option>, lasts: Bool }

// Returns the grips in the order of `grips_among`. One is left out only for the sake of an earlier
// one, so the first of several equal mends is always among them.
pub fn shortlist(strings: Strings, choices: [Choice]) -> List<Grip> {
  // A note that has just one option goes first, since it narrows the others and changes no order.
  order = List
    .filled_by(choices.size, at => Size(at))
    .reversed()
    .sorted_by(at => choices[at].options.size > 1)

  var search = Search {
    strings,
    choices,
    order,
    lasting_depth: order.find_last_where(at => choices[at].lasts).map(depth => depth + 1) else 0,
    picks: List.filled(choices.size, 0),
    is_taken: List.filled(strings.tuning.size, false),
  }

  var rivals = Map<List<Size>, List<Outline>>()
  search.place_lasting(0, Outline {}, edit rivals)
  search.grips
}

// All that a mend sees of a grip, apart from its ties. `low` and `high` are its frets, and it
// places the hand if a stopped note is struck.
type Outline {
  low: Int = Int.max_value(),
  high: Int = 0,
  stopped: Int = 0,
  places_hand: Bool = false,
  demanding: Int = 0,
  shifting: Shifting = Shifting {},
}

fn Outline.with_note(self, option: Option) -> Outline {
  var outline = Outline { ..self, shifting: @shifting.plus(option.shifting) }
  if option.is_demanding { outline.demanding += 1 }

  fret = option.touch.stop.fret
  if fret == 0 { return outline }
  Outline {
    ..outline,
    low: min(@low, fret),
    high: max(@high, fret),
    stopped: @stopped + 1,
    places_hand: @places_hand or not option.touch.voice.is_held,
  }
}

fn Outline.is_playable(self, strings: Strings) -> Bool {
  strings.span?.grade(@high - @low) != :unplayable
    and strings.stopping?.grade(@stopped) != :unplayable
}

// Once the other places the hand, this stays true whatever notes are added to it.
fn Outline.is_as_good_as(self, other: Outline, strings: Strings) -> Bool {
  other.low <= @low
    and @high <= other.high
    and @shifting <= other.shifting
    and @demanding <= other.demanding
    and @places_hand == other.places_hand
    and (strings.stopping is none or @stopped <= other.stopped)
}

// Notes are placed in `order`, and the first `lasting_depth` of them include all that last. `picks`
// has the option that each note has taken, and `is_taken` marks their strings.
type Search {
  strings: read Strings,
  choices: [Choice],
  order: List<Size>,
  lasting_depth: Size,
  picks: List<Size>,
  is_taken: List<Bool>,
  grips: List<Grip> = [],
}

// Takes each option that the note at this depth has left, and goes on from there.
fn Search.each_option(edit self, depth: Size, outline: Outline, go_on: fn(edit Search, Outline)) {
  at = @order[depth]
  for pick, option in @choices[at].options {
    string = option.touch.stop.string
    if @is_taken[string] { continue }
    longer = outline.with_note(option)
    if not longer.is_playable(@strings) { continue }

    @picks[at] = pick
    @is_taken[string] = true
    go_on(edit self, longer)
    @is_taken[string] = false
  }
}

// `rivals` has the grips so far, by the picks of the notes that last.
fn Search.place_lasting(
  edit self,
  depth: Size,
  outline: Outline,
  edit rivals: Map<List<Size>, List<Outline>>,
) {
  if depth < @lasting_depth {
    // allow(may-not-terminate): each call places one more of the chord's notes.
    return @each_option(
      depth,
      outline,
      (edit search, longer) => search.place_lasting(depth + 1, longer, edit rivals),
    )
  }

  lasting = @order.filter(at => @choices[at].lasts).map(at => @picks[at])
  @place_rest(depth, outline, edit rivals.get_or_insert(lasting, []))
}

fn Search.place_rest(edit self, depth: Size, outline: Outline, edit rivals: List<Outline>) {
  is_whole = depth == @order.size
  if (is_whole or outline.places_hand)
      and rivals.any(rival => rival.is_as_good_as(outline, @strings)) {
    return
  }

  if not is_whole {
    // allow(may-not-terminate): each call places one more of the chord's notes.
    return @each_option(
      depth,
      outline,
      (edit search, longer) => search.place_rest(depth + 1, longer, edit rivals),
    )
  }

  grip = List.filled_by(@choices.size, at => @choices[at].options[@picks[at]].touch)
  if not suits_bow(@strings, grip) { return }
  rivals.retain(rival => not outline.is_as_good_as(rival, @strings))
  rivals.push(outline)
  @grips.push(grip)
}
