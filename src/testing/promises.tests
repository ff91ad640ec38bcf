// Generated runs for which rule 5 in NOTES.md promises that monitoring resumes, and by when.
import ../history { History }
import ../scenario { Cue, Scenario }
import ./storms { Storm, storm_length }
import ./timings { Timing, least_promised, patient_timing, sound_timing }

// A request counts as a fault. A delay isn't over until the last packet that it held up has
// arrived.
fn end_of(cue: Cue) -> Int {
  :fault(fault) = cue else return cue.at()
  fault.at + fault.lasts + if fault.kind is :trouble(_, :delay(extra)) { extra } else { 0 }
}

// The storm under promised settings: as drawn, with the least watchdog, with the least silence too,
// and sound and patient ones.
pub fn promised_runs(storm: Storm) -> List<Promise> {
  drawn = storm.timing
  timings = [
    drawn,
    Timing { ..drawn, watchdog: 1 },
    least_promised(drawn),
    sound_timing,
    patient_timing,
  ]

  timings.map(timing => promise_of(Storm { ..storm, timing: timing.promised() }))
}

// The run goes on for long after its deadline, and is never shorter than any other storm.
fn promise_of(storm: Storm) -> Promise {
  timing = storm.timing
  scenario = storm.scenario()
  deadline = (scenario.cues.map(end_of).max() else 0) + timing.longest_recovery()
  length = max(deadline + 50 * timing.longest_round() + timing.longest_recovery(), storm_length)
  Promise { scenario: Scenario { ..scenario, length }, deadline }
}

pub data Promise { scenario: Scenario, deadline: Int }

pub fn Promise.check(self, history: History) {
  expect history.gaps.all(gap => gap.to <= @deadline)
  expect history.events.all(((time, _)) => time <= @deadline)
}
