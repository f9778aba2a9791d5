// Grades a composer's parts against the players' own limits.
//
// This is all that another project sees of the library. The code is in src/, where each type and
// call is described.
pub module

import ./src/breaths
import ./src/fraction
import ./src/grading
import ./src/grips
import ./src/lines
import ./src/passage
import ./src/pitch
import ./src/player as players
import ./src/players_text
import ./src/problem
import ./src/report as reports
import ./src/revoice
import ./src/score
import ./src/score_text
import ./src/shifts
import ./src/verdict

// Returns a verdict for each passage, in order. The groups come from one call of `groups_of`.
pub fn grade_part(player: Player, groups: [Group]) -> List<Verdict> fails OutOfOrder {
  grading.grade_part(player, groups)
}

// Joins a part's ties, and times its notes from 0.
pub fn groups_of(items: [Item]) -> List<Group> fails InvalidPart { score.groups_of(items) }

// These two read the formats that README.md describes.
pub fn read_players(text: Str) -> List<Player> fails InvalidLine { players_text.read_players(text) }
pub fn read_score(text: Str) -> List<Part> fails InvalidLine { score_text.read_score(text) }

// Returns the lines that the command prints for a part.
pub fn report(player: Player, verdicts: [Verdict], layout: Layout = Layout {}) -> List<Text> {
  reports.report(player, verdicts, layout)
}

// Numbers and pitches.
pub type Fraction = fraction.Fraction
pub type Positive = fraction.Positive
pub type Ratio = fraction.Ratio  // Only claims use this.
pub type Pitch = pitch.Pitch
pub type PitchClass = pitch.PitchClass
pub type Letter = pitch.Letter
pub type Accidental = pitch.Accidental
pub type Octave = pitch.Octave
pub type Range = pitch.Range

// A player and their limits.
pub type Player = players.Player
pub type Breathing = players.Breathing
pub type Changing = players.Changing
pub type Instrument = players.Instrument
pub type Compass = players.Compass
pub type Body = players.Body
pub type Wind = players.Wind
pub type Strings = players.Strings
pub type Style = players.Style
pub type Span = players.Span
pub type Stopping = players.Stopping
pub type Travel = players.Travel

// A part as it's written, and as it sounds.
pub type Part = score_text.Part
pub type Item = score.Item
pub type Note = score.Note
pub type Notes = score.Notes
pub type Group = score.Group
pub type Chord = score.Chord
pub type Sound = score.Sound
pub type Place = score.Place

// What's found.
pub type Verdict = verdict.Verdict
pub type Grade = players.Grade
pub type Passage = passage.Passage
pub type Stop = grips.Stop
pub type Finding = problem.Finding
pub type Problem = problem.Problem
pub type Change = problem.Change
pub type Shift = shifts.Shift
pub type Moved = shifts.Transposition
pub type Move = revoice.NoteShift
pub type BreathAdvice = breaths.BreathAdvice
pub type Layout = reports.Layout

// The failures.
pub type InvalidLine = lines.InvalidLine
pub type InvalidPart = score.InvalidPart
pub type Mistake = score.Mistake
pub type OutOfOrder = grading.OutOfOrder
