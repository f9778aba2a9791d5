// Players and music that several modules' tests share.
import ../fit { Fit }
import ../neck { Neck }
import ../passage { Passage }
import ../player { Instrument, Player }
import ../players_text { read_players }
import ../score { Group }
import ../score_text { read_score }

// Takes what follows a `player` line.
pub fn player_with(limits: Str) -> Player {
  players = read_players("player Sample\n{limits}") catch e { panic("{e}") }
  players[0]
}

// At this tempo, a beat is a second.
pub fn music(text: Str) -> List<Group> {
  parts = read_score("tempo 60\npart Sample\n{text}") catch e { panic("{e}") }
  parts[0].groups
}

// Takes all the music as one passage, which is the whole part.
pub fn fit_of(instrument: Instrument, text: Str) -> Fit {
  passage = Passage { groups: music(text) }
  Fit(instrument, passage, Neck.of(instrument, [passage]).map(neck => Frozen.of(neck)), 0)
}

// These three are the sizes of the instruments in examples/players.txt.
pub const pipa_lines = """
  plucked pipa
    tuning A2 D3 E3 A3
    frets 30
    span 4 comfortable 3

  """

pub const erhu_lines = """
  bowed erhu
    tuning D4 A4
    frets 29
    chord 1
    span 4

  """

pub const guzheng_lines = """
  zither guzheng
    tuning D2 E2 F#2 A2 B2 D3 E3 F#3 A3 B3 D4 E4 F#4 A4 B4 D5 E5 F#5 A5 B5 D6
    span 7 comfortable 5

  """

// It has just 12 frets, so that few notes have many places.
pub fn short_pipa_player(more: Str = "") -> Player {
  player_with("""
    plucked pipa
      tuning A2 D3 E3 A3
      frets 12
      span 4 comfortable 2
      {more}
    """)
}

pub fn erhu_player(travel: Str) -> Player { player_with("{erhu_lines}travel {travel}") }

// It has 16 strings, of the usual 21.
pub fn small_guzheng_player() -> Player {
  player_with("""
    zither guzheng
      tuning D3 E3 F#3 A3 B3 D4 E4 F#4 A4 B4 D5 E5 F#5 A5 B5 D6
      press 2
      span 5
    """)
}

// Only the D dizi has F#, and only the C dizi has F.
pub fn dizi_player() -> Player {
  player_with("""
    breath 12 comfortable 8
    inhale 1/2
    change 2 comfortable 4
    wind D dizi
      key D
      range A4..B6 comfortable A4..E6
      missing F
    wind C dizi
      key C
      range G4..A6 comfortable G4..D6
      missing F#
    """)
}

// Both have A4 to D6, and F#6 is past the pipa's last fret.
pub fn dizi_and_pipa_player() -> Player {
  player_with("""
    breath 12 comfortable 8
    inhale 1/2
    change 2 comfortable 4
    wind D dizi
      key D
      range A4..B6
      missing F
    {pipa_lines}
    """)
}

pub fn short_pipa() -> Instrument { short_pipa_player().instruments[0] }
pub fn d_dizi() -> Instrument { dizi_player().instruments[0] }
pub fn small_guzheng() -> Instrument { small_guzheng_player().instruments[0] }
