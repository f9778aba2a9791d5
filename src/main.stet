// playable PLAYERS SCORE
//
// The command that drives the library. It's the only module that reads or prints anything.
import cli
import io
import printf
import system
import ./grading { grade_part }
import ./players_text { read_players }
import ./report { Layout, report }
import ./score_text { read_score }

// Grades each part of a score against its player's limits. Exits with 1 if a passage is unplayable.
data Options {
  players: cli.File,  // the players' limits and instruments
  score: cli.File,    // the parts to grade
  problems: Bool,     // leave out comfortable passages
  fingerings: Bool,   // show the string and fret of each note in a playable passage
}

Options is cli.Cli { players as "PLAYERS", score as "SCORE" }

table Outcome | exit_code: u8 {
  playable    | 0
  unplayable  | 1
  bad_input   | 2
  output_lost | 3
}

type Failure { outcome: Outcome, message: Text }

fn bad_input(file: cli.File, reason: Str) -> Failure {
  Failure { outcome: :bad_input, message: "{file.text()}: {reason}" }
}

fn read_file(file: cli.File) -> Text {
  io.read_text(file.path()) catch e { fail Failure { outcome: :bad_input, message: e.unquoted() } }
}

fn run(options: Options) -> Outcome {
  (players_text, score_text) = (read_file(options.players), read_file(options.score))
  players = read_players(players_text) catch e { fail bad_input(options.players, "{e}") }
  parts = read_score(score_text) catch e { fail bad_input(options.score, "{e}") }
  if parts.is_empty() { fail bad_input(options.score, "the score has no parts") }

  layout = Layout { shows_comfortable: not options.problems, shows_fingerings: options.fingerings }
  var output = "", outcome = Outcome.playable
  for part in parts {
    player = players.first_where(known => known.name == part.player)
      else fail bad_input(options.score, "line {part.line}: there's no player named {part.player}")
    verdicts = grade_part(player, part.groups) catch _ { panic("a part is read in order") }
    if verdicts.any(verdict => verdict.grade == :unplayable) { outcome = :unplayable }

    if not output.is_empty() { output.add("\n") }
    for line in report(player, verdicts, layout) {
      output.add("{printf.replace_control_chars(line)}\n")
    }
  }

  io.with_stdout(print => print(output)) catch e {
    fail Failure { outcome: :output_lost, message: "the output is incomplete: {e}" }
  }

  outcome
}

fn main() -> u8 {
  options = cli.read<Options>("playable") catch e { return cli.report(e) }
  outcome = run(options) catch failure {
    return io.report(failure.outcome.exit_code, "playable: {system.unquoted_line(failure.message)}")
  }

  outcome.exit_code
}
