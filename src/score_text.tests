fn timings(part: Part) -> List<Text> {
  part.groups.flat_map(group => group.sounds.map(s => "{s}, {s.start} to {s.end}"))
}

fn refusal(text: Str) -> Text {
  _ = read_score(text) catch e { return "{e}" }
  "accepted"
}

test "a score with everything in its format" {
  parts = read_score("""
    \u{feff}// An opening tempo is for every part.
    tempo 60
    part Lin Mei
      F#5:1/3 G5 r | A5:2~ tempo 120 A5:1.5' // The duration carries on.
      bar 12 B5
    part 王芳
      [A2~ D3]:1 [ A2 E3 ]~ |[A2\u{3000}E3]:2
    """)
  expect parts.map(part => (part.player, part.line)) == [("Lin Mei", 3), ("王芳", 6)]
  expect timings(parts[0]) == [
    "F#5 at bar 1 beat 1, 0 to 1/3",
    "G5 at bar 1 beat 1 1/3, 1/3 to 2/3",
    "A5 at bar 2 beat 1, 1 to 3 3/4",
    "B5 at bar 12 beat 1, 3 3/4 to 4 1/2",
  ]
  expect parts[0].groups.map(group => group.has_breath_mark) == [false, false, true, false]
  expect timings(parts[1])
    == ["A2 at bar 1 beat 1, 0 to 4", "D3 at bar 1 beat 1, 0 to 1", "E3 at bar 1 beat 2, 1 to 4"]
}

fn music_refusal(music: Str) -> Text { refusal("tempo 60\npart Lin\n{music}") }

test "a mistake in the music is reported with its line" {
  expect music_refusal("A4 H4") == "line 3: `H4` isn't a pitch such as F#5"
  expect music_refusal("A4]") == "line 3: `]` isn't a pitch such as F#5"
  expect music_refusal("[A4 B4\n]")
    == "line 3: a chord has to end with ] on the line where it starts"
  expect music_refusal("[]") == "line 3: a chord needs a note"
  expect music_refusal("[A4]2") == "line 3: expected : before `2`"
  expect music_refusal("A4 tempo") == "line 3: expected a number after tempo"
  expect music_refusal("bar two") == "line 3: `two` isn't a bar number"
  expect music_refusal("bar 9999999999") == "line 3: `9999999999` is too large for a bar number"
  expect music_refusal("A4\nB4~\n\nC5")
    == "line 4: a tie has to lead straight to a note of the same pitch"
}

test "durations and tempos are above 0" {
  number = each("0", "-1", "1/0", "fast")
  rule = "is a number above 0, such as 3, 3/2 or 1.5, and `{number}` isn't"
  expect music_refusal("{each("A4", "r", "[A4 B4]")}:{number}") == "line 3: a duration {rule}"
  expect music_refusal("tempo {number}") == "line 3: a tempo {rule}"
}

test "music needs a part of its own and a tempo" {
  expect refusal("A4") == "line 1: expected `part NAME` before the music"
  expect refusal("part") == "line 1: expected a name after part"
  expect refusal("part Lin\npart Lin") == "line 2: Lin already has a part"
  expect refusal("part Lin\ntempo 60 A4\npart Wang\nA4")
    == "line 4: a tempo has to come before the first note or rest"
}

test "a tempo between two parts is refused, since it would apply to neither" {
  expect refusal("tempo 120\npart Zhao\nD4\ntempo 30\npart Lin\nA4:8")
    == "line 4: this tempo ends Zhao's part, so put it after `part Lin` if it's for that one"
}

test "wherever a tempo is put, it changes some music or the score is refused" {
  (line_break, lines_in_break) = each(("\n", 1), ("\u{c}", 0))
  lines = "tempo 60;part Zhao;D4 |;r E4;| ';part Wang;part Lin;bar 3;A4~;A4".split(';').list()
  at = each(1..lines.size)
  marked = lines[..at] + ["tempo 30"] + lines[at..]
  parts = read_score(marked.join(line_break)) catch e {
    expect e.number == at * lines_in_break + 1
    expect e.message.starts_with("this tempo ends")
    return
  }

  expect parts.map(part => timings(part)) != read_score(lines.join("\n")).map(part => timings(part))
}

test "a comment ends at a lone carriage return" {
  expect timings(read_score("tempo 60\npart Zhao\nD4 // softly\rC2")[0]).size == 2
}
