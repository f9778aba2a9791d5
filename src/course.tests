import random
import ./fingering { Trouble, finger }
import ./helpers/drawn_music { draw_notes, notes_text }
import ./helpers/drawn_players { Lute, draw_lute, lute_text, with_stopping }
import ./helpers/samples { fit_of, music, player_with, short_pipa_player }

fn course_of(instrument: Instrument, text: Str) -> Course { fit_of(instrument, text).course }

// Gives each chord's grips by their frets.
fn grips_on_pipa(text: Str, more: Str = "") -> List<Text> {
  course_of(short_pipa_player("travel 9\n{more}").instruments[0], text).layers
    .map(layer => layer.steps.map(step => "{step.grip.map(touch => touch.stop.fret)}").join(" "))
}

test "a note has a step for each string, and a tied one stays on its own" {
  expect grips_on_pipa("E3 B3~ [B3 F4]") == ["[7] [2] [0]", "[9] [7] [2]", "[9, 8] [7, 8]"]
}

test "an unplayable chord has an empty step, after which its tied notes can take any string" {
  expect grips_on_pipa("C2 [A2 B2] [A2 D3 E3 A3 A3]") == ["[]", "[]", "[]"]
  expect grips_on_pipa("[C2 B3~] B3") == ["[]", "[9] [7] [2]"]
  expect grips_on_pipa("B2 [B3 F4]", "range C3..C5\nstopped 1") == ["[]", "[]"]
}

test "with no limit on travel, a course has no steps, and its spots are settled" {
  course = course_of(short_pipa_player().instruments[0], "[B2 Eb4] A3 [B2 Eb4]")
  expect course.layers.is_empty() and course.settled_spots == 2
}

// Returns the demanding spots and the stops of every way through a group's course.
fn all_ways(course: Course) -> List<(Int, List<Stop>)> {
  var ways: List<(Size, Int, List<Stop>)> = [(0, 0, [])]
  for layer in course.layers {
    ways = ways.flat_map(((knot, spots, stops)) => {
      layer.steps.filter(step => step.from == knot and not step.is_unplayable).map(step => {
        struck = step.grip.filter(touch => not touch.voice.is_held)
        (step.to, spots + step.spots, stops + struck.map(touch => touch.stop))
      })
    })
  }

  ways.map(((_, spots, stops)) => (spots, stops))
}

test "a group's course has the fingerings that work, and counts each one's findings" {
  var rng = random.new(20), demanding = 0
  for _ in 0..3000 {
    drawn = draw_lute(edit rng)
    var lute = Lute { ..drawn, span: drawn.span + 2 }
    if rng.below(2) == 0 { lute = with_stopping(lute, edit rng) }
    limits = "{lute_text(lute)}\ntravel 9\nrange C3..Bb3 comfortable C3..G#3"
    (instrument, text) = (player_with(limits).instruments[0], notes_text(draw_notes(edit rng)))
    [group] = music(text) else continue

    ways = all_ways(course_of(instrument, text))
    expect (limits, text, ways.is_empty())
      == (limits, text, finger(instrument, group).grade() == :unplayable)
    for (spots, stops) in ways {
      fingering = finger(instrument, group, stops)
      expect (limits, text, fingering.stops, fingering.trouble())
        == (limits, text, stops, Trouble { unplayable: 0, demanding: spots })
      if spots > 1 { demanding += 1 }
    }
  }

  expect demanding >= 100
}
