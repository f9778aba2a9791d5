// These tests run the real main on a simulated machine.
import server/scenarios { CommandResult, run_command, write_file }
import ./helpers/samples { erhu_lines, guzheng_lines, pipa_lines }

const example_players: [u8] = embed "../examples/players.txt"
const example_score: [u8] = embed "../examples/score.txt"
const example_report: [u8] = embed "../examples/report.txt"

fn with_examples(scene: fn()) {
  scenarios.run(main, autostart: false, () => {
    write_file("players", example_players)
    write_file("score", example_score)
    scene()
  })
}

fn refused(message: Str) -> CommandResult {
  CommandResult { exit_code: 2, stderr: "playable: {message}\n" }
}

test "the example has unplayable passages, so it exits with 1" with scenarios {
  with_examples(() => {
    expect run_command("players score")
      == CommandResult { exit_code: 1, stdout: example_report.utf8_lossy() }
  })
}

test "a demanding part exits with 0, and the options choose what's shown" with scenarios {
  with_examples(() => {
    write_file("score", "tempo 60\npart Zhao\nE4 r B6")
    expect run_command("players score --problems --fingerings") == CommandResult {
      stdout: """
        Zhao: 1 comfortable, 1 demanding, 0 unplayable
          bar 1 beat 3: DEMANDING (erhu)
            demanding: B6 at bar 1 beat 3: out of range; the comfortable limit is D4..A6
            try: the whole passage down 1 octave; the notes are then comfortable on the erhu
            B6 at bar 1 beat 3: string 2 (A4), fret 26

        """,
    }
  })
}

test "bad input exits with 2, names its file and prints no report" with scenarios {
  with_examples(() => {
    expect run_command("players lost") == refused("lost: no such file or folder")
    expect run_command("score score") == refused("score: line 1: expected `player NAME` first")
    expect run_command("players players")
      == refused("players: line 3: expected `part NAME` before the music")

    write_file("score", "tempo 60\npart Zhao\nE4\npart Gao\nE4")
    expect run_command("players score") == refused("score: line 4: there's no player named Gao")
    write_file("score", "")
    expect run_command("players score") == refused("score: the score has no parts")
    expect run_command("players").exit_code == 2
  })
}

// Runs the command on these two files. The score starts at a beat a second.
fn graded(players: Str, score: Str, options: Str = "") -> CommandResult {
  var result = CommandResult {}
  scenarios.run(main, autostart: false, () => {
    write_file("players", players)
    write_file("score", "tempo 60\n{score}")
    result = run_command("players score {options}")
  })

  result
}

test "a name can't send commands to the terminal" with scenarios {
  players = "player A\u{1b}c\nbreath circular\nwind sheng\nrange G3..F6"
  expect graded(players, "part A\u{1b}c").stdout
    == "A\u{fffd}c: 0 comfortable, 0 demanding, 0 unplayable\n"
}

test "a bad time to inhale is refused, even with circular breathing" with scenarios {
  xu = "player Xu\nbreath circular\ninhale banana\nwind sheng\nrange G3..F#6\nchord 6"
  expect graded(xu, "part Xu\nA4") == refused("players: line 3: `banana` isn't a number of seconds")
}

const lin = """
  player Lin
    breath 12 comfortable 8
    inhale 1/2
    change 2 comfortable 4
    wind D dizi
      key D
      range A4..B6
      missing F Bb

  """

test "a passage on the pipa needs no breath, so one that's long for the dizi goes there"
    with scenarios {
  score = "part Lin\nA2:4 D3 E3 A3 | r:4 | A4:4 B4 D5 E5 | r:4 | A4:4 B4 D5:2 | r:4 | F#6:8"
  expect graded("{lin}{pipa_lines}", score) == CommandResult {
    stdout: """
      Lin: 4 comfortable, 0 demanding, 0 unplayable
        bar 1 beat 1 to bar 1 beat 13: COMFORTABLE (pipa)
        bar 3 beat 1 to bar 3 beat 13: COMFORTABLE (pipa)
        bar 5 beat 1 to bar 5 beat 9: COMFORTABLE (pipa)
        bar 7 beat 1: COMFORTABLE (D dizi)

      """,
  }

  expect graded("{lin}{pipa_lines}", "part Lin\nF#6:4 r:2 A2:13") == CommandResult {
    stdout: """
      Lin: 1 comfortable, 1 demanding, 0 unplayable
        bar 1 beat 1: COMFORTABLE (D dizi)
        bar 1 beat 7: DEMANDING (pipa)
          demanding: A2 at bar 1 beat 7: 2 s to change from D dizi to pipa; the comfortable limit is 4 s

      """,
  }
}

test "a long passage that only the dizi has the notes for is short of breath" with scenarios {
  expect graded("{lin}{guzheng_lines}press 0", "part Lin\nG5:13 | r:4 | A4:13") == CommandResult {
    exit_code: 1,
    stdout: """
      Lin: 1 comfortable, 0 demanding, 1 unplayable
        bar 1 beat 1: UNPLAYABLE (D dizi)
          unplayable: G5 at bar 1 beat 1: short of breath in a phrase of 13 s; the limit is 12 s
        bar 3 beat 1: COMFORTABLE (guzheng)

      """,
  }
}

test "a breath is refused from a player who has no wind instrument" with scenarios {
  expect graded("player Wang\nbreath 12\ninhale 1/2\n{pipa_lines}", "part Wang\nA3")
    == refused("players: line 2: `breath` doesn't apply, since Wang has no wind instrument")
}

test "the strings that are pressed at once are counted, tied or not" with scenarios {
  chen = "player Chen\n{guzheng_lines}press 3\nstopped 2"
  expect graded("{chen} comfortable 1", "part Chen\n[D3 G3 A3]:1 r | [G3 A3 C4] r | [G3 A3 C4 F4]")
    == CommandResult {
      exit_code: 1,
      stdout: """
        Chen: 1 comfortable, 1 demanding, 1 unplayable
          bar 1 beat 1: COMFORTABLE (guzheng)
          bar 2 beat 1: DEMANDING (guzheng)
            demanding: G3 C4 at bar 2 beat 1: 2 strings stopped at once; the comfortable limit is 1
          bar 3 beat 1: UNPLAYABLE (guzheng)
            unplayable: G3 C4 F4 at bar 3 beat 1: 3 strings stopped at once; the limit is 2

        """,
    }

  expect graded(chen, "part Chen\n[G3~ C4~]:1 [G3 C4 F4] r | [G3 C4] F4") == CommandResult {
    exit_code: 1,
    stdout: """
      Chen: 1 comfortable, 0 demanding, 1 unplayable
        bar 1 beat 1 to bar 1 beat 2: UNPLAYABLE (guzheng)
          unplayable: G3 C4 at bar 1 beat 1, F4 at bar 1 beat 2: 3 strings stopped at once; the limit is 2
        bar 2 beat 1 to bar 2 beat 2: COMFORTABLE (guzheng)

      """,
  }
}

test "a fingering is found that stops few enough strings" with scenarios {
  expect graded("player Wang\n{pipa_lines}stopped 1", "part Wang\n[E3 F3]", "--fingerings")
    == CommandResult {
      stdout: """
        Wang: 1 comfortable, 0 demanding, 0 unplayable
          bar 1 beat 1: COMFORTABLE (pipa)
            E3 at bar 1 beat 1: string 3 (E3), open
            F3 at bar 1 beat 1: string 2 (D3), fret 3

        """,
    }
}

test "a leap that's too fast is unplayable, and one note's shift mends it" with scenarios {
  players = "player Zhao\n{erhu_lines}travel 40"
  expect graded(players, "tempo 120\npart Zhao\nE4:1/4 E6 E4") == CommandResult {
    exit_code: 1,
    stdout: """
      Zhao: 0 comfortable, 0 demanding, 1 unplayable
        bar 1 beat 1 to bar 1 beat 1 1/2: UNPLAYABLE (erhu)
          unplayable: E6 at bar 1 beat 1 1/4: the hand moves 13 frets in 1/8 s; the limit is 40 frets a second
          unplayable: E4 at bar 1 beat 1 1/2: the hand moves 13 frets in 1/8 s; the limit is 40 frets a second
          try: E6 at bar 1 beat 1 1/4 down 1 octave; the notes are then comfortable on the erhu

      """,
  }
}

test "a note goes higher on the strings for the sake of a later one" with scenarios {
  players = "player Zhao\n{erhu_lines}travel 40"
  expect graded(
    players,
    "tempo 120\npart Zhao\nB4:1/4 D6 B4 A4 B4 r:4 | B4:1/8 r D6",
    "--fingerings",
  )
    == CommandResult {
      stdout: """
        Zhao: 3 comfortable, 0 demanding, 0 unplayable
          bar 1 beat 1 to bar 1 beat 2: COMFORTABLE (erhu)
            B4 at bar 1 beat 1: string 1 (D4), fret 9
            D6 at bar 1 beat 1 1/4: string 2 (A4), fret 17
            B4 at bar 1 beat 1 1/2: string 1 (D4), fret 9
            A4 at bar 1 beat 1 3/4: string 2 (A4), open
            B4 at bar 1 beat 2: string 2 (A4), fret 2
          bar 2 beat 1: COMFORTABLE (erhu)
            B4 at bar 2 beat 1: string 1 (D4), fret 9
          bar 2 beat 1 1/4: COMFORTABLE (erhu)
            D6 at bar 2 beat 1 1/4: string 2 (A4), fret 17

        """,
    }
}

test "a move that just meets the limit passes, across a tie, an open string or a rest"
    with scenarios {
  players = "player Zhao\n{erhu_lines}travel 52"
  expect graded(players, "tempo 120\npart Zhao\nE4:1/4~ E4 E6 r:4 | E4:1/4 D4 E6 r:4 | E4:1/4 r E6")
    == CommandResult {
      stdout: """
        Zhao: 4 comfortable, 0 demanding, 0 unplayable
          bar 1 beat 1 to bar 1 beat 1 1/2: COMFORTABLE (erhu)
          bar 2 beat 1 to bar 2 beat 1 1/2: COMFORTABLE (erhu)
          bar 3 beat 1: COMFORTABLE (erhu)
          bar 3 beat 1 1/2: COMFORTABLE (erhu)

        """,
    }
}

test "a move past the comfortable limit is demanding" with scenarios {
  players = "player Zhao\n{erhu_lines}travel 60 comfortable 51.5"
  expect graded(players, "tempo 120\npart Zhao\nE4:1/2 E6 E4") == CommandResult {
    stdout: """
      Zhao: 0 comfortable, 1 demanding, 0 unplayable
        bar 1 beat 1 to bar 1 beat 2: DEMANDING (erhu)
          demanding: E6 at bar 1 beat 1 1/2: the hand moves 13 frets in 1/4 s; the comfortable limit is 51 1/2 frets a second
          demanding: E4 at bar 1 beat 2: the hand moves 13 frets in 1/4 s; the comfortable limit is 51 1/2 frets a second
          try: E6 at bar 1 beat 1 1/2 down 1 octave; the notes are then comfortable on the erhu

      """,
  }
}

test "of two passages with no time to move between them, the later is unplayable" with scenarios {
  players = "player Zhao\n{erhu_lines}travel 40"
  expect graded(players, "tempo 120\npart Zhao\nE4:1/8 r E6") == CommandResult {
    exit_code: 1,
    stdout: """
      Zhao: 1 comfortable, 0 demanding, 1 unplayable
        bar 1 beat 1: COMFORTABLE (erhu)
          try: the whole passage up 1 octave; the notes are then comfortable on the erhu, so another passage can be played
        bar 1 beat 1 1/4: UNPLAYABLE (erhu)
          unplayable: E6 at bar 1 beat 1 1/4: the hand moves 13 frets in 1/8 s; the limit is 40 frets a second
          try: the whole passage down 1 octave; the notes are then comfortable on the erhu

      """,
  }
}

test "a tied note is part of the grip that the hand moves from" with scenarios {
  players = "player Wang\nplucked pipa\ntuning A2 D3 E3 A3\nfrets 30\nspan 4\ntravel 20"
  expect graded(players, "tempo 120\npart Wang\nA5:1/4~ [A5 C5] C#5", "--fingerings")
    == CommandResult {
      stdout: """
        Wang: 1 comfortable, 0 demanding, 0 unplayable
          bar 1 beat 1 to bar 1 beat 1 1/2: COMFORTABLE (pipa)
            A5 at bar 1 beat 1: string 4 (A3), fret 24
            C5 at bar 1 beat 1 1/4: string 3 (E3), fret 20
            C#5 at bar 1 beat 1 1/2: string 3 (E3), fret 21

        """,
    }
}

test "a passage goes to the instrument on which it has no leap" with scenarios {
  gaohu = "bowed gaohu\ntuning G4 D5\nfrets 24\nchord 1\nspan 4"
  players = "player Zhao\nchange 2\n{erhu_lines}travel 40\n{gaohu}\ntravel 40"
  expect graded(players, "tempo 120\npart Zhao\nE4:1 r:4 | G4:1/4 G6 G4") == CommandResult {
    stdout: """
      Zhao: 2 comfortable, 0 demanding, 0 unplayable
        bar 1 beat 1: COMFORTABLE (erhu)
        bar 2 beat 1 to bar 2 beat 1 1/2: COMFORTABLE (gaohu)

      """,
  }
}

test "a limit on travel needs a span, even for single notes" with scenarios {
  players = "player Zhao\nbowed erhu\ntuning D4 A4\nfrets 29\nchord 1\ntravel 40"
  expect graded(players, "tempo 120\npart Zhao\nE4:1")
    == refused("players: line 2: erhu needs a line for `span`")
}

const dizi_only =
  "player Lin\nbreath 12 comfortable 8\ninhale 1/2\nwind D dizi\nkey D\nrange A4..B6"

test "a tune with no marks is told where to breathe" with scenarios {
  score = """
    part Lin
    F#5:1 F#5:1/2 A5 B5 D6 D6 B5 | A5:1 A5:1/2 B5 A5:2 |
    F#5:1 F#5:1/2 A5 B5 D6 D6 B5 | A5:1 A5:1/2 B5 A5:2 |
    A5:1 A5 A5 F#5:1/2 A5 | B5:1 B5 A5:2 |
    """
  expect graded(dizi_only, score) == CommandResult {
    exit_code: 1,
    stdout: """
      Lin: 0 comfortable, 0 demanding, 1 unplayable
        bar 1 beat 1 to bar 6 beat 3: UNPLAYABLE (D dizi)
          unplayable: A5 at bar 4 beat 1, A5 at bar 4 beat 2, B5 at bar 4 beat 2 1/2, A5 at bar 4 beat 3, A5 at bar 5 beat 1, A5 at bar 5 beat 2, A5 at bar 5 beat 3, F#5 at bar 5 beat 4, A5 at bar 5 beat 4 1/2, B5 at bar 6 beat 1, B5 at bar 6 beat 2, A5 at bar 6 beat 3: short of breath in a phrase of 24 s; the limit is 12 s
          try: breathe before F#5 at bar 3 beat 1, A5 at bar 5 beat 1; the longest phrase is then 8 s

      """,
  }
}

test "a demanding breath gets its mark as late as it can be" with scenarios {
  score = "part Lin\nD5:1 E5 F#5 | A5 B5 A5 | F#5 E5 D5 |"
  expect graded(dizi_only, score) == CommandResult {
    stdout: """
      Lin: 0 comfortable, 1 demanding, 0 unplayable
        bar 1 beat 1 to bar 3 beat 3: DEMANDING (D dizi)
          demanding: D5 at bar 3 beat 3: short of breath in a phrase of 9 s; the comfortable limit is 8 s
          try: breathe before F#5 at bar 3 beat 1; the longest phrase is then 6 s

      """,
  }
}

test "two marks at bar lines are better than one inside a bar" with scenarios {
  score = "part Lin\nD5:1 E5 F#5 A5 B5 | A5 F#5 E5 D5 E5 | F#5 A5 F#5 E5 D5 |"
  expect graded(dizi_only, score) == CommandResult {
    exit_code: 1,
    stdout: """
      Lin: 0 comfortable, 0 demanding, 1 unplayable
        bar 1 beat 1 to bar 3 beat 5: UNPLAYABLE (D dizi)
          unplayable: F#5 at bar 3 beat 3, E5 at bar 3 beat 4, D5 at bar 3 beat 5: short of breath in a phrase of 15 s; the limit is 12 s
          try: breathe before A5 at bar 2 beat 1, F#5 at bar 3 beat 1; the longest phrase is then 5 s

      """,
  }
}

test "a mark goes inside a bar if the bar lines leave no time to inhale" with scenarios {
  score = """
    part Lin
    D5:2 E5:3/2 F#5:1/2 | A5:2 B5:3/2 A5:1/2 | F#5:3 E5:1/2 D5 | r:4 |
    D5:2 E5:3/2 F#5:1/2 | A5:2 B5:5/4 A5:1/2 r:1/4 | F#5:3 E5:1/2 D5 |
    """
  expect graded(dizi_only, score) == CommandResult {
    stdout: """
      Lin: 0 comfortable, 2 demanding, 0 unplayable
        bar 1 beat 1 to bar 3 beat 4 1/2: DEMANDING (D dizi)
          demanding: F#5 at bar 3 beat 1, E5 at bar 3 beat 4, D5 at bar 3 beat 4 1/2: short of breath in a phrase of 12 s; the comfortable limit is 8 s
          try: breathe before A5 at bar 2 beat 4 1/2; the longest phrase is then 7 1/2 s
        bar 5 beat 1 to bar 7 beat 4 1/2: DEMANDING (D dizi)
          demanding: F#5 at bar 7 beat 1, E5 at bar 7 beat 4, D5 at bar 7 beat 4 1/2: short of breath in a phrase of 12 s; the comfortable limit is 8 s
          try: breathe before F#5 at bar 7 beat 1; the longest phrase is then 7 3/4 s

      """,
  }
}

test "marks aim for the hard limit if they can't give comfort, or else aren't offered"
    with scenarios {
  score = """
    part Lin
    D5:4 | A5:9 | F#5:2 | E5:4 | r:4 |
    D5:2 | A5:9 | r:4 |
    D5:2 | A5:13 |
    """
  expect graded(dizi_only, score) == CommandResult {
    exit_code: 1,
    stdout: """
      Lin: 0 comfortable, 1 demanding, 2 unplayable
        bar 1 beat 1 to bar 4 beat 1: UNPLAYABLE (D dizi)
          unplayable: A5 at bar 2 beat 1, F#5 at bar 3 beat 1, E5 at bar 4 beat 1: short of breath in a phrase of 19 s; the limit is 12 s
          try: breathe before A5 at bar 2 beat 1, E5 at bar 4 beat 1; the longest phrase is then 11 s
        bar 6 beat 1 to bar 7 beat 1: DEMANDING (D dizi)
          demanding: A5 at bar 7 beat 1: short of breath in a phrase of 11 s; the comfortable limit is 8 s
        bar 9 beat 1 to bar 10 beat 1: UNPLAYABLE (D dizi)
          unplayable: A5 at bar 10 beat 1: short of breath in a phrase of 15 s; the limit is 12 s

      """,
  }
}

test "where to breathe comes after the shifts, even with other problems" with scenarios {
  score = "part Lin\nD5:2 E5 r:1 | D5:4 | G4 | A5 | F#5 |"
  expect graded(dizi_only, score, "--problems") == CommandResult {
    exit_code: 1,
    stdout: """
      Lin: 1 comfortable, 0 demanding, 1 unplayable
        bar 2 beat 1 to bar 5 beat 1: UNPLAYABLE (D dizi)
          unplayable: G4 at bar 3 beat 1: out of range; the limit is A4..B6
          unplayable: F#5 at bar 5 beat 1: short of breath in a phrase of 16 s; the limit is 12 s
          try: G4 at bar 3 beat 1 up 1 octave; the notes are then comfortable on the D dizi
          try: the whole passage up 1 octave; the notes are then comfortable on the D dizi
          try: breathe before A5 at bar 4 beat 1; the longest phrase is then 8 s

      """,
  }
}

test "a chord after a mark is named whole, and phrases follow the tempo" with scenarios {
  xu = "player Xu\nbreath 10\ninhale 1/2\nwind sheng\nrange G3..F#6\nchord 6"
  score = """
    part Xu
    tempo 72
    [D4 A4]:4 | [E4 B4] | [F#4 C#5] | tempo 45 [D4 A4 D5] | [E4 B4] | [D4 A4]:3 |
    """
  expect graded(xu, score) == CommandResult {
    exit_code: 1,
    stdout: """
      Xu: 0 comfortable, 0 demanding, 1 unplayable
        bar 1 beat 1 to bar 6 beat 1: UNPLAYABLE (sheng)
          unplayable: D4 A4 D5 at bar 4 beat 1, E4 B4 at bar 5 beat 1, D4 A4 at bar 6 beat 1: short of breath in a phrase of 24 2/3 s; the limit is 10 s
          try: breathe before D4 A4 D5 at bar 4 beat 1, E4 B4 at bar 5 beat 1; the longest phrase is then 10 s

      """,
  }
}

test "a page break ends a comment in either file, and isn't counted as a line" with scenarios {
  zhao = "player Zhao\nbowed erhu\ntuning D4 A4\nfrets 29\nchord 1 // page 1\u{c}    range D4..A6"
  expect graded(zhao, "part Zhao\nA4:1 r // page 1\u{c}D7") == CommandResult {
    exit_code: 1,
    stdout: """
      Zhao: 1 comfortable, 0 demanding, 1 unplayable
        bar 1 beat 1: COMFORTABLE (erhu)
        bar 1 beat 3: UNPLAYABLE (erhu)
          unplayable: D7 at bar 1 beat 3: out of range; the limit is D4..A6
          try: the whole passage down 1 octave; the notes are then comfortable on the erhu

      """,
  }

  expect graded("player Wang\n{pipa_lines}", "\u{c}part Wang\nA3 // page 2\u{c}X9")
    == refused("score: line 3: `X9` isn't a pitch such as F#5")
}

test "a stretch that's held on one of two notes is one finding, and is shifted away"
    with scenarios {
  wang = "player Wang\n{pipa_lines}{each("", "travel 40")}"
  expect graded(wang, "part Wang\n[A3~ B3~ C4 D4~]:1 [A3 B3 D4]") == CommandResult {
    stdout: """
      Wang: 0 comfortable, 1 demanding, 0 unplayable
        bar 1 beat 1 to bar 1 beat 2: DEMANDING (pipa)
          demanding: B3 C4 at bar 1 beat 1: a stretch of 4; the comfortable limit is 3
          try: B3 at bar 1 beat 1 down 1 octave, D4 at bar 1 beat 1 down 1 octave; the notes are then comfortable on the pipa

      """,
  }
}

test "the order of a held chord's notes doesn't decide which passage is unplayable" with scenarios {
  second = "bowed erhu\ntuning D4 A4\nfrets 29\nrange D4..D7 comfortable D4..A6\nchord 1"
  score = "part Wang\n[Bb2~ A3~ Bb3~]:1 {each("[Bb2 A3 Bb3]", "[Bb3 A3 Bb2]")} r:1 B6"
  expect graded("player Wang\nchange 2\n{pipa_lines}{second}", score) == CommandResult {
    exit_code: 1,
    stdout: """
      Wang: 0 comfortable, 1 demanding, 1 unplayable
        bar 1 beat 1 to bar 1 beat 2: DEMANDING (pipa)
          demanding: Bb2 A3 at bar 1 beat 1: a stretch of 4; the comfortable limit is 3
          try: Bb2 at bar 1 beat 1 up 1 octave; the notes are then comfortable on the pipa
        bar 1 beat 4: UNPLAYABLE (erhu)
          demanding: B6 at bar 1 beat 4: out of range; the comfortable limit is D4..A6
          unplayable: B6 at bar 1 beat 4: 1 s to change from pipa to erhu; the limit is 2 s
          try: the whole passage down 1 octave; the notes are then comfortable on the pipa

      """,
  }
}

test "a stretch that's let go and taken up again is a new finding" with scenarios {
  score = "part Wang\n[Bb2 A3~ Bb3~]:1 [A3 Bb3] [Bb2 A3 Bb3]"
  expect graded("player Wang\n{pipa_lines}travel 40", score) == CommandResult {
    stdout: """
      Wang: 0 comfortable, 1 demanding, 0 unplayable
        bar 1 beat 1 to bar 1 beat 3: DEMANDING (pipa)
          demanding: Bb2 A3 at bar 1 beat 1: a stretch of 4; the comfortable limit is 3
          demanding: Bb2 A3 at bar 1 beat 3: a stretch of 4; the comfortable limit is 3
          try: Bb2 at bar 1 beat 1 up 1 octave, Bb2 at bar 1 beat 3 up 1 octave; the notes are then comfortable on the pipa

      """,
  }
}

test "a stretch that comes back after a wider one is held, and so is one that's too wide"
    with scenarios {
  wang = "player Wang\nplucked pipa\ntuning A2 D3 E3 A3\nfrets 30\nspan 4 comfortable 2"
  score = "part Wang\n[B2~ D4~]:1 [B2~ D4~ Bb3] [B2 D4] r |\n[Bb2~ F#4~] [F#4 Bb2]"
  expect graded(wang, score) == CommandResult {
    exit_code: 1,
    stdout: """
      Wang: 0 comfortable, 1 demanding, 1 unplayable
        bar 1 beat 1 to bar 1 beat 3: DEMANDING (pipa)
          demanding: B2 D4 at bar 1 beat 1: a stretch of 3; the comfortable limit is 2
          demanding: B2 at bar 1 beat 1, Bb3 at bar 1 beat 2: a stretch of 4; the comfortable limit is 2
          try: D4 at bar 1 beat 1 down 1 octave; the notes are then comfortable on the pipa
        bar 2 beat 1 to bar 2 beat 2: UNPLAYABLE (pipa)
          unplayable: Bb2 F#4 at bar 2 beat 1: a stretch of 8; the limit is 4
          try: F#4 at bar 2 beat 1 down 1 octave; the notes are then comfortable on the pipa

      """,
  }
}

const two_dizis = """
  player Lin
    breath 12 comfortable 8
    inhale 1/2
    change 2 comfortable 4
    wind D dizi
      key D
      range A4..B6 comfortable A4..E6
      missing F Bb
    wind C dizi
      key C
      range G4..A6 comfortable G4..D6
      missing F# G#
  """

test "a passage that needs two flutes has no rest to change in" with scenarios {
  score = "part Lin\nF#5:1 C5 r:4 | F#5:1 F5"
  expect graded(two_dizis, score) == CommandResult {
    exit_code: 1,
    stdout: """
      Lin: 0 comfortable, 1 demanding, 1 unplayable
        bar 1 beat 1 to bar 1 beat 2: DEMANDING (D dizi)
          demanding: C5 at bar 1 beat 2: outside the instrument's key, so it needs a half hole
        bar 2 beat 1 to bar 2 beat 2: UNPLAYABLE (D dizi)
          unplayable: F5 at bar 2 beat 2: the instrument doesn't have this note
          unplayable: F5 at bar 2 beat 2: playable on the C dizi, but this passage has no rest to change in

      """,
  }
}

test "a change that takes time from unplayable music is among the problems" with scenarios {
  score = "part Lin\nF#5:1 r C3:4 r:1 F5"
  expect graded(two_dizis, score, "--problems") == CommandResult {
    exit_code: 1,
    stdout: """
      Lin: 2 comfortable, 0 demanding, 1 unplayable
        bar 1 beat 3: UNPLAYABLE (D dizi)
          unplayable: C3 at bar 1 beat 3: out of range; the limit is A4..B6
        bar 1 beat 8: COMFORTABLE (C dizi)
          note: the change to the C dizi takes time from the unplayable music before

      """,
  }
}

test "a loose tie is refused" with scenarios {
  expect graded(two_dizis, "part Lin\nD5:2 E5~ |\nF#5:4")
    == refused("score: line 3: a tie has to lead straight to a note of the same pitch")
}

test "chords that can't be played are explained, and shifted" with scenarios {
  gao = "player Gao\nbowed gehu\ntuning C2 G2 D3 A3\nfrets 24\nspan 4"
  score = "part Wang\n[A2 B2]:1 r | [Bb2 B3~] [B3 F4] r | [A2 D3 E3 A3 A3] D2\npart Gao\n[C2 A4]:2"
  expect graded("player Wang\n{pipa_lines}{gao}", score) == CommandResult {
    exit_code: 1,
    stdout: """
      Wang: 0 comfortable, 0 demanding, 3 unplayable
        bar 1 beat 1: UNPLAYABLE (pipa)
          unplayable: A2 B2 at bar 1 beat 1: these notes would have to share a string
          try: A2 at bar 1 beat 1 up 1 octave; the notes are then comfortable on the pipa
          try: the whole passage up 1 octave; the notes are then comfortable on the pipa
        bar 2 beat 1 to bar 2 beat 2: UNPLAYABLE (pipa)
          unplayable: B3 at bar 2 beat 1, F4 at bar 2 beat 2: out of reach while the tied notes stay on their strings
          try: F4 at bar 2 beat 2 down 1 octave; the notes are then comfortable on the pipa
        bar 3 beat 1 to bar 3 beat 2: UNPLAYABLE (pipa)
          unplayable: A2 D3 E3 A3 A3 at bar 3 beat 1: 5 notes at once; the limit is 4
          unplayable: D2 at bar 3 beat 2: no string reaches this note
          try: D2 at bar 3 beat 2 up 1 octave; that mends some of the unplayable notes on the pipa

      Gao: 0 comfortable, 0 demanding, 1 unplayable
        bar 1 beat 1: UNPLAYABLE (gehu)
          unplayable: C2 A4 at bar 1 beat 1: the hand can't reach these notes on strings that the bow can sound together
          try: A4 at bar 1 beat 1 down 1 octave; the notes are then comfortable on the gehu

      """,
  }
}

test "a zither's fingering says how far each string is pressed" with scenarios {
  score = "part Chen\nD3:1~ [D3 G5] r:2 | | bar 20 [A3 C4]:2"
  expect graded("player Chen\n{guzheng_lines}press 3", score, "--fingerings") == CommandResult {
    stdout: """
      Chen: 2 comfortable, 0 demanding, 0 unplayable
        bar 1 beat 1 to bar 1 beat 2: COMFORTABLE (guzheng)
          D3 at bar 1 beat 1: string 6 (D3), open
          G5 at bar 1 beat 2: string 18 (F#5), pressed up 1
        bar 20 beat 1: COMFORTABLE (guzheng)
          A3 at bar 20 beat 1: string 9 (A3), open
          C4 at bar 20 beat 1: string 10 (B3), pressed up 1

      """,
  }
}

test "a leap over a tied note is mended" with scenarios {
  score = "tempo 120\npart Wang\n[D3~ B2]:1/2 [D3~ G4] [D3 B2]"
  expect graded("player Wang\n{pipa_lines}travel 10", score) == CommandResult {
    exit_code: 1,
    stdout: """
      Wang: 0 comfortable, 0 demanding, 1 unplayable
        bar 1 beat 1 to bar 1 beat 2: UNPLAYABLE (pipa)
          unplayable: G4 at bar 1 beat 1 1/2: the hand moves 4 frets in 1/4 s; the limit is 10 frets a second
          unplayable: B2 at bar 1 beat 2: the hand moves 4 frets in 1/4 s; the limit is 10 frets a second
          try: G4 at bar 1 beat 1 1/2 down 1 octave; the notes are then comfortable on the pipa

      """,
  }
}

test "a move out of a passage is reported at its last grip" with scenarios {
  score = "part Zhao\nE4:1 r E6 F6 r E4"
  expect graded("player Zhao\n{erhu_lines}travel 2", score) == CommandResult {
    exit_code: 1,
    stdout: """
      Zhao: 2 comfortable, 0 demanding, 1 unplayable
        bar 1 beat 1: COMFORTABLE (erhu)
        bar 1 beat 3 to bar 1 beat 4: UNPLAYABLE (erhu)
          unplayable: E6 at bar 1 beat 3: the hand moves 13 frets in 2 s; the limit is 2 frets a second
          unplayable: F6 at bar 1 beat 4: the hand moves 14 frets in 2 s; the limit is 2 frets a second
          try: the whole passage down 1 octave; the notes are then comfortable on the erhu
        bar 1 beat 6: COMFORTABLE (erhu)

      """,
  }
}
