// Random players as plain numbers, and the text that the program reads for them.
import random
import ./drawn_music { name_of }

// `stopped` is the most strings that may be stopped at once, and then the most in comfort.
pub data Lute {
  style: Text,
  tuning: List<Int>,
  frets: Int,
  span: Int,
  easy_span: Int,
  chord: Int,
  stopped: (Int, Int)? = none,
}

pub fn draw_lute(edit rng: random.Rng) -> Lute {
  easy_span = rng.below(3)
  Lute {
    style: if rng.below(2) == 0 { "plucked" } else { "bowed" },
    tuning: [48, 48 + rng.below(5), 51 + rng.below(4)],
    frets: 5 + rng.below(5),
    span: easy_span + rng.below(3),
    easy_span,
    chord: 2 + rng.below(3),
  }
}

pub fn draw_zither(edit rng: random.Rng) -> Lute {
  Lute { ..draw_lute(edit rng), style: "zither", tuning: [48, 50, 52, 55, 57], frets: 2 }
}

pub fn draw_lute_or_zither(edit rng: random.Rng) -> Lute {
  if rng.below(3) == 0 { draw_zither(edit rng) } else { draw_lute(edit rng) }
}

pub fn with_stopping(lute: Lute, edit rng: random.Rng) -> Lute {
  easy = 1 + rng.below(2)
  Lute { ..lute, stopped: (easy + rng.below(2), easy) }
}

pub fn lute_text(lute: Lute, name: Str = "lute") -> Text {
  """
    {lute.style} {name}
    tuning {lute.tuning.map(height => name_of(height)).join(" ")}
    {if lute.style == "zither" { "press" } else { "frets" }} {lute.frets}
    span {lute.span} comfortable {lute.easy_span}
    chord {lute.chord}
    {if lute.stopped is some((most, easy)) { "stopped {most} comfortable {easy}" } else { "" }}
    """
}

// `key`, `easy` and `missing` are semitones above C. The top two semitones aren't comfortable.
pub data Flute { low: Int, high: Int, key: Int, easy: Int, missing: Int, chord: Int }

pub type Carried = flute(Flute) | lute(Lute)

// One breath lasts `breath` seconds, or one less in comfort. With none, it's circular.
pub data Doubler {
  carried: List<Carried>,
  breath: Int?,
  inhale: Int,
  change: Int,
  easy_change: Int,
}

fn draw_flute(edit rng: random.Rng) -> Flute {
  Flute {
    low: 51 + rng.below(8),
    high: 62 + rng.below(6),
    key: rng.below(12),
    easy: rng.below(12),
    missing: rng.below(12),
    chord: 1 + rng.below(2),
  }
}

// There's always a wind instrument and a string one, in either order, and at times a third.
pub fn draw_doubler(edit rng: random.Rng) -> Doubler {
  var carried: List<Carried> = [:flute(draw_flute(edit rng))]
  for _ in 0..1 + rng.below(2) {
    lute = draw_lute_or_zither(edit rng)
    carried.push(:lute(if rng.below(2) == 0 { with_stopping(lute, edit rng) } else { lute }))
  }

  rng.shuffle(edit carried)
  change = 2 + rng.below(3)
  Doubler {
    carried,
    breath: if rng.below(3) == 0 { none } else { 3 + rng.below(4) },
    inhale: 1 + rng.below(2),
    change,
    easy_change: change + rng.below(2),
  }
}

fn class_name(semitones: Int) -> Text { name_of(60 + semitones).trim_suffix("4") }

fn flute_text(flute: Flute, name: Str) -> Text {
  (low, high) = (name_of(flute.low), name_of(flute.high))
  """
    wind {name}
    range {low}..{high} comfortable {low}..{name_of(flute.high - 2)}
    key {class_name(flute.key)}
    easy {class_name(flute.easy)}
    missing {class_name(flute.missing)}
    chord {flute.chord}
    """
}

pub fn doubler_text(doubler: Doubler) -> Text {
  var lines: List<Text> = ["change {doubler.change} comfortable {doubler.easy_change}"]
  lines.push(match doubler.breath {
    some(breath) => "breath {breath} comfortable {breath - 1}\ninhale {doubler.inhale}"
    none => "breath circular"
  })

  for index, instrument in doubler.carried {
    lines.push(match instrument {
      :flute(flute) => flute_text(flute, "number {index}")
      :lute(lute) => lute_text(lute, "number {index}")
    })
  }

  lines.join("\n")
}

// `travel` is the most frets in two seconds, and then the most in comfort.
pub data Fiddle { lute: Lute, travel: (Int, Int)? }

// A change takes `change` seconds, or one more in comfort.
pub data Traveler { fiddles: List<Fiddle>, change: Int }

fn draw_fiddle(edit rng: random.Rng) -> Fiddle {
  (span, easy) = (rng.below(3), 1 + rng.below(5))
  lute = Lute { ..draw_lute(edit rng), frets: 10 + rng.below(6), span, easy_span: span }
  Fiddle { lute, travel: (easy + rng.below(5), easy) }
}

// At times there's a second instrument, which may have no limit on travel.
pub fn draw_traveler(edit rng: random.Rng) -> Traveler {
  var fiddles: List<Fiddle> = [draw_fiddle(edit rng)]
  if rng.below(2) == 0 {
    second = draw_fiddle(edit rng)
    fiddles.push(if rng.below(3) == 0 { Fiddle { ..second, travel: none } } else { second })
    rng.shuffle(edit fiddles)
  }

  Traveler { fiddles, change: 1 + rng.below(2) }
}

pub fn traveler_text(traveler: Traveler) -> Text {
  var lines: List<Text> = ["change {traveler.change} comfortable {traveler.change + 1}"]
  for index, fiddle in traveler.fiddles {
    lines.push(lute_text(fiddle.lute, "number {index}"))
    if fiddle.travel is some((most, easy)) { lines.push("travel {most}/2 comfortable {easy}/2") }
  }

  lines.join("\n")
}
