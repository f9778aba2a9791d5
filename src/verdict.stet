// What's found of one passage.
import ./breaths { BreathAdvice, breath_advice_for }
import ./grips { Stop }
import ./limits { is_true_to_strings, meets_comfortable_limits, meets_limits }
import ./passage { Passage }
import ./player { Grade, Player }
import ./problem { Finding }
import ./shifts { Shift }

pub data Verdict {
  passage: Passage,
  grade: Grade,
  // An index into the player's instruments. For an unplayable passage, it's the one that comes
  // closest.
  instrument: Size,
  // For a playable passage on strings, a stop for each sound of each group.
  stops: List<List<Stop>>,
  findings: List<Finding>,
  shifts: List<Shift> = [],
  // Where to breathe, if the passage is short of breath and marks would help.
  breath_advice: BreathAdvice? = none,
  // The change to this instrument would be harder if the unplayable music before it were played.
  borrows_time: Bool,
}

// Says that, unless it's unplayable, the instrument and fingering that are shown meet the limits on
// notes and hands. Breaths, changes and moves are left to the audit.
pub spec fn Verdict.is_honest(self, player: Player) -> Bool {
  if @grade == :unplayable { return true }
  instrument = player.instruments.get(@instrument) else return false
  @stops.size == @passage.groups.size and every at, group in @passage.groups {
    meets_limits(instrument, group, @stops[at])
      and (if @grade == :comfortable { meets_comfortable_limits(instrument, group, @stops[at]) })
      and if instrument.body is :strings(strings) {
        is_true_to_strings(strings, group.sounds, @stops[at])
      }
  }
}

internal fn Verdict.add_breath_advice(edit self, player: Player) {
  claim identical(self, Verdict { ..old self, breath_advice: @breath_advice })

  if not @findings.any(finding => finding.problem is :long_breath(_, _)) { return }
  breathing = player.breathing else panic("only a player with a breathing limit is short of breath")
  @breath_advice = breath_advice_for(@passage, breathing)
}
