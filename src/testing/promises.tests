// Generated runs for which rule 5 in NOTES.md promises that monitoring resumes, and by when.
import ../history { History }
import ../scenario { Fault, Scenario }
import ./storms { Storm }
import ./timings { Timing }

// A delay isn't over until the last packet that it held up has arrived.
fn end_of(fault: Fault) -> Int {
  fault.at + fault.lasts + if fault.kind is :trouble(_, :delay(extra)) { extra } else { 0 }
}

// The storm under promised settings: as drawn, with the least watchdog, and with the least silence
// too. Each run goes on for long after its deadline.
pub fn promised_runs(storm: Storm) -> List<Promise> {
  drawn = storm.timing
  [drawn, Timing { ..drawn, watchdog: 1 }, Timing { ..drawn, watchdog: 1, silence: 1 }].map(low => {
    timing = low.promised()
    scenario = Storm { ..storm, timing }.scenario()
    deadline = (scenario.faults.map(end_of).max() else 0) + timing.longest_recovery()
    length = deadline + 50 * timing.longest_round() + timing.longest_recovery()
    Promise { scenario: Scenario { ..scenario, length }, deadline }
  })
}

pub data Promise { scenario: Scenario, deadline: Int }

pub fn Promise.check(self, history: History) {
  expect history.gaps.all(gap => gap.to <= @deadline)
  expect history.events.all(((time, _)) => time <= @deadline)
}
