import ./grading { grade_part }
import ./player { Player }
import ./samples { dizi_player, music, pipa_player }

// Returns the shifts for each passage.
fn offered(player: Player, text: Str) -> List<List<Shift>> {
  grade_part(player, music(text)).map(verdict => verdict.shifts)
}

fn whole_shifts(text: Str) -> List<Shift> {
  offered(dizi_player(), text).flat_map(shifts => shifts.filter(s => s.moved is :whole_passage(_)))
}

fn whole(octaves: Int, instrument: Size, grade: Grade) -> Shift {
  Shift { moved: :whole_passage(octaves), instrument, grade }
}

test "a whole passage moves to the nearest octave that suits it best" {
  expect whole_shifts("D4 F#4") == [whole(1, 0, :comfortable)]
  expect whole_shifts("F#6 B6") == [whole(-1, 0, :comfortable)]
  expect whole_shifts("D7 F#7") == [whole(-2, 0, :comfortable)]
  expect whole_shifts("F#4 F#5") == [whole(1, 0, :demanding)]
}

test "nothing is offered where no octave helps" {
  expect offered(dizi_player(), each("D5", "G#5", "F#5 F5", "D5:13", "[D5 A5]")) == [List<Shift>()]
  expect offered(pipa_player(), "[A2 D3 E3 A3 A3]") == [List<Shift>()]
}

test "a shift may call for another flute in the passages around it" {
  expect whole_shifts("D5 r F4 r D5") == [whole(1, 1, :comfortable)]
}

test "a shift isn't offered if there's no time to change for it" {
  expect whole_shifts("F#5 r F4").is_empty()
  expect whole_shifts("F#5 r:2 F4") == [whole(1, 1, :comfortable)]
}

test "a shift can do away with a change" {
  expect whole_shifts("F#5 r G4") == [whole(1, 0, :comfortable)]
}

test "a passage that's also breathless still gets its shift" {
  expect whole_shifts("F#4:13") == [whole(1, 0, :comfortable)]
}
